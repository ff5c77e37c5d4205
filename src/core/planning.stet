// Makes a season's plan: which plants go to each site, and what to sow for the rest.
part seasons_together

import time { Date, DayNumber }
import ./counts { Count, Several }
import ./matching { Allocation, Basis, Need, Priority, Supply }
import ./outlook { Outlook }
import ./schedule { Bookings, Request, Sowing, is_in_time, seeds_sown, trays_taken }
import ./window { Window }
import ./survival

// It has one need at most for each site and species.
pub data Season { planting: Window, needs: List<Need> }

// Why sowing can't make up the rest of a need.
pub type Obstacle = no_source_for_elevation | too_late_to_sow | not_enough_seed | no_bench_space

// How one need is met. `obstacle` is none if nothing is left uncovered.
pub data Outcome {
  need: Need,
  allocations: List<Allocation>,
  uncovered: Count,
  obstacle: Obstacle?,
}

pub data Plan { outcomes: List<Outcome>, sowings: List<Sowing> }

// Seasons share the plants, the seed and the benches, so `earlier` has those that are still open
// and come first, in the order in which they end. Each takes what it needs before the next.
pub fn plan(
  outlooks: [Outlook],
  bench_trays: Count,
  earlier: [Season],
  season: Season,
  date: Date,
) -> Plan {
  // No sowing is offered that's in the past, or that can't mature before planting ends.
  claim every sowing in result.sowings { is_in_time(sowing, date.day_number(), season.planting) }

  // Each sowing takes its source's days, and has enough trays and seeds for what it promises.
  claim are_from(result.sowings, outlooks)

  // A site only gets plants of the species that it needs, from sources whose range it's in.
  claim meets(result.outcomes, season.needs, outlooks)

  // On no day do the sowings take more trays than the recorded batches leave free.
  claim fits_benches(result.sowings, outlooks, bench_trays, date.day_number())

  today = date.day_number()
  plan_after(
    outlooks,
    bench_trays,
    plan_in_turn(outlooks, bench_trays, earlier, today),
    season,
    today,
  )
}

fn plan_in_turn(
  outlooks: [Outlook],
  bench_trays: Count,
  seasons: [Season],
  today: DayNumber,
) -> List<Plan> {
  claim are_made_in_turn(result, outlooks, bench_trays, seasons, today)

  var plans = List<Plan>()
  for season in seasons {
    plans.push(plan_after(outlooks, bench_trays, plans, season, today))
  }

  plans
}

// Plans a season with what the `earlier` plans have left.
fn plan_after(
  outlooks: [Outlook],
  bench_trays: Count,
  earlier: [Plan],
  season: Season,
  today: DayNumber,
) -> Plan {
  claim every sowing in result.sowings { is_in_time(sowing, today, season.planting) }
  claim are_from(result.sowings, outlooks)
  claim meets(result.outcomes, season.needs, outlooks)
  claim every day: Int {
    if trays_taken(result.sowings, day) > 0 {
      trays_taken(sowings_of(earlier) + result.sowings, day)
          + outlook.trays_held(outlooks, day, today)
        <= bench_trays
    }
  }

  claim if has_each_source_once(outlooks) {
    has_seed_for(sowings_of(earlier) + result.sowings, outlooks)
  }

  claim if has_each_source_once(outlooks) {
    every source in outlooks {
      result.has_plants(
        earlier,
        source,
        source.ready_by(season.planting.ends.day_number() - 1, today),
      )
    }
  }

  booked = earlier.flat_map(made => made.sowings)
  room = free_trays(outlooks, bench_trays, booked, today, season.planting.ends.day_number())
  var bookings = Bookings(today, room, unsown_seed(outlooks, booked))
  stock = unpromised_stock(outlooks, earlier, season.planting, today)

  sowings = sow_by_priority(edit bookings, outlooks, stock, season)
  sown = sown_supplies(outlooks, sowings)
  proof offers_are_as_listed(stock, :stock, outlooks)
  proof offers_are_as_listed(sown, :sowing, outlooks)
  allocations = matching.allocate(stock + sown, season.needs)
  Plan { outcomes: outcomes(outlooks, bookings, season, allocations), sowings }
}

pub spec fn are_from(sowings: [Sowing], outlooks: [Outlook]) -> Bool {
  every sowing in sowings {
    any source in outlooks {
      sowing.source_id == source.source_id
        and sowing.days == source.days
        and sowing.seeds <= sowing.trays * source.seeds_per_tray
        and sowing.plants <= source.rates().plants_from(sowing.seeds)
    }
  }
}

// Each need has its outcome, which accounts for every plant that hasn't been sent yet.
pub spec fn meets(outcomes: [Outcome], needs: [Need], outlooks: [Outlook]) -> Bool {
  outcomes.size == needs.size
    and every at, outcome in outcomes { outcome.need == needs[at] and outcome.is_sound(outlooks) }
}

pub spec fn Outcome.is_sound(self, outlooks: [Outlook]) -> Bool {
  @allocations.sum(it => it.plants) + @uncovered == max(@need.plants - @need.dispatched, 0)
    and (@obstacle is none) == (@uncovered == 0)
    and every allocation in @allocations {
      allocation.supply.basis is not :seed(_) and any source in outlooks {
        source.source_id == allocation.supply.source_id
          and source.species_id == @need.species_id
          and source.range.min <= @need.elevation <= source.range.max
      }
    }
}

// A source's id is its table's primary key.
pub spec fn has_each_source_once(outlooks: [Outlook]) -> Bool {
  outlooks.all_distinct(source => source.source_id)
}

pub spec fn has_seed_for(sowings: [Sowing], outlooks: [Outlook]) -> Bool {
  every source in outlooks { seeds_sown(sowings, source.source_id) <= source.seeds_left }
}

// The plan, with the `earlier` ones, promises no more of a source's plants than will be ready
// before its planting ends. The rest of what it promises comes from its own sowings.
pub spec fn Plan.has_plants(self, earlier: [Plan], source: Outlook, ready: Int) -> Bool {
  stock_promised(earlier, source.source_id) + given(@outcomes, source.source_id, :stock) <= ready
    and given(@outcomes, source.source_id, :sowing) <= plants_sown(@sowings, source.source_id)
}

pub spec fn stock_promised(plans: [Plan], source_id: Int) -> Int {
  plans.sum(made => given(made.outcomes, source_id, :stock))
}

pub spec fn given(outcomes: [Outcome], source_id: Int, basis: Basis) -> Int {
  outcomes.sum(outcome => matching.given(outcome.allocations, source_id, basis))
}

pub spec fn plants_sown(sowings: [Sowing], source_id: Int) -> Int {
  sowings.sum(sowing => if sowing.source_id == source_id { sowing.plants } else { 0 })
}

pub spec fn sowings_of(plans: [Plan]) -> [Sowing] { plans.flat_map(made => made.sowings) }

// The benches may be over their capacity already, so this is only about the days that they add to.
pub spec fn fits_benches(
  sowings: [Sowing],
  outlooks: [Outlook],
  bench_trays: Int,
  today: Int,
) -> Bool {
  every day: Int {
    if trays_taken(sowings, day) > 0 {
      trays_taken(sowings, day) + outlook.trays_held(outlooks, day, today) <= bench_trays
    }
  }
}

// Returns the trays that the recorded batches and the `booked` sowings leave free on each day, from
// today to `last_day`.
fn free_trays(
  outlooks: [Outlook],
  bench_trays: Count,
  booked: [Sowing],
  today: DayNumber,
  last_day: DayNumber,
) -> List<Count> {
  claim result.size == last_day - today + 1
  claim every at, free in result {
    free == max(
      bench_trays
        - outlook.trays_held(outlooks, today + at, today)
        - trays_taken(booked, today + at),
      0,
    )
  }

  held = batches_on_benches(outlooks, today)
  List.filled_by(last_day - today + 1, at => {
    day = today + at
    by_batches = held.sum(((until, trays)) => if day <= until { trays } else { 0 })
    by_sowings = booked.sum(it => if it.sow_on <= day <= it.sow_on + it.days.on_benches() {
      it.trays
    } else {
      0
    })

    // The benches may be over their capacity already.
    max(bench_trays - by_batches - by_sowings, 0)
  })
}

// Returns the last day and the trays of each.
fn batches_on_benches(outlooks: [Outlook], today: Int) -> List<(Int, Several)> {
  claim every day: Int {
    if day >= today {
      result.sum(((until, trays)) => if day <= until { trays } else { 0 })
        == outlook.trays_held(outlooks, day, today)
    }
  }

  var held = List<(Int, Several)>()
  for source in outlooks {
    for batch in source.batches {
      if batch.progress.is_on_benches() {
        held.push((batch.progress.bagging_day(today), batch.trays))
      }
    }
  }

  held
}

fn unsown_seed(outlooks: [Outlook], booked: [Sowing]) -> Map<Int, Count> {
  claim if has_each_source_once(outlooks) {
    every source in outlooks {
      result.get(source.source_id) is some(left)
        and left + seeds_sown(booked, source.source_id) == source.seeds_left
    }
  }

  Map.of(outlooks, source => {
    sown = booked.sum(sowing => if sowing.source_id == source.source_id { sowing.seeds } else { 0 })
    (source.source_id, Count(source.seeds_left - sown))
  })
}

fn supply(source: Outlook, basis: Basis, plants: Count) -> Supply {
  Outlook { source_id, species_id, range, .. } = source
  Supply { source_id, species_id, range, basis, plants }
}

// There's a supply for each source, which carries that source's species and range.
spec fn lists(supplies: [Supply], basis: Basis, outlooks: [Outlook]) -> Bool {
  supplies.size == outlooks.size
    and every at, it in supplies { it == supply(outlooks[at], basis, it.plants) }
}

proof fn offers_are_as_listed(supplies: [Supply], basis: Basis, outlooks: [Outlook]) {
  require lists(supplies, basis, outlooks)
  claim every id: Int {
    every other: Basis { other == basis or matching.offered(supplies, id, other) == 0 }
  }

  claim if has_each_source_once(outlooks) {
    every at, source in outlooks {
      matching.offered(supplies, source.source_id, basis) == supplies[at].plants
    }
  }

  if not has_each_source_once(outlooks) { return }
  prove every at, source in outlooks {
    matching.offered(supplies, source.source_id, basis) == supplies[at].plants
  } by {
    prove matching.offered(supplies[..at], source.source_id, basis) == 0
    prove matching.offered(supplies[at + 1..], source.source_id, basis) == 0
  }
}

fn unpromised_stock(
  outlooks: [Outlook],
  earlier: [Plan],
  planting: Window,
  today: Int,
) -> List<Supply> {
  claim lists(result, :stock, outlooks)
  claim every at, source in outlooks {
    result[at].plants + stock_promised(earlier, source.source_id)
      == source.ready_by(planting.ends.day_number() - 1, today)
  }

  promised = promised_stock(earlier)
  outlooks.map(source => {
    ready = source.ready_by(planting.last_ready_day(), today)
    supply(source, :stock, ready - (promised.get(source.source_id) else 0))
  })
}

// Returns the plants by source.
fn promised_stock(plans: [Plan]) -> Map<Int, Int> {
  claim every source_id: Int {
    (result.get(source_id) else 0) == stock_promised(plans, source_id)
  }

  var promised = Map<Int, Int>()
  for made in plans {
    for outcome in made.outcomes {
      for allocation in outcome.allocations {
        if allocation.supply.basis is :stock {
          promised.get_or_insert(allocation.supply.source_id, 0) += allocation.plants
        }
      }
    }
  }

  promised
}

fn sown_supplies(outlooks: [Outlook], sowings: [Sowing]) -> List<Supply> {
  claim lists(result, :sowing, outlooks)
  claim every at, source in outlooks { result[at].plants == plants_sown(sowings, source.source_id) }

  var plants = Map<Int, Int>()
  for at, sowing in sowings {
    invariant every id: Int { (plants.get(id) else 0) == plants_sown(sowings[..at], id) }

    plants.get_or_insert(sowing.source_id, 0) += sowing.plants
  }

  outlooks.map(source => supply(source, :sowing, plants.get(source.source_id) else 0))
}

fn can_mature(source: Outlook, planting: Window, today: Int) -> Bool {
  today <= schedule.last_sowing_day(source.days, planting)
}

fn plants_from_seed(source: Outlook, bookings: Bookings) -> Count {
  source.rates().plants_from(bookings.seeds_left(source.source_id))
}

// Matches the needs as if all of the seed could be sown, and asks for the part that gets used. So
// the stock goes to the sites that no seed could serve.
fn requests(
  outlooks: [Outlook],
  bookings: Bookings,
  supplies: [Supply],
  season: Season,
) -> List<Request> {
  claim every it in result { is_for_one_of(it, outlooks) }

  seed = outlooks.filter_map(source => {
    if not can_mature(source, season.planting, bookings.today) { return none }
    share = source.rates().plants_from(survival.whole)
    supply(source, :seed(share), plants_from_seed(source, bookings))
  })

  var wanted = Map<(Int, Priority), Int>()
  for allocation in matching.allocate(supplies + seed, season.needs) {
    if allocation.supply.basis is :seed(_) {
      wanted.get_or_insert(
        (allocation.supply.source_id, allocation.need.priority),
        0,
      ) += allocation.plants
    }
  }

  wanted.map(((source_id, priority), plants) => request(outlooks, source_id, priority, plants))
}

fn request(outlooks: [Outlook], source_id: Int, priority: Priority, plants: Count) -> Request {
  claim is_for_one_of(result, outlooks)

  source = outlooks.first_where(it => it.source_id == source_id) else panic("it supplied the seed")
  Request {
    source_id,
    days: source.days,
    seeds_per_tray: source.seeds_per_tray,
    rates: source.rates(),
    priority,
    plants,
  }
}

spec fn is_for_one_of(request: Request, outlooks: [Outlook]) -> Bool {
  any source in outlooks {
    request.source_id == source.source_id
      and request.days == source.days
      and request.seeds_per_tray == source.seeds_per_tray
      and request.rates == source.rates()
  }
}

// One way to sow for a season. Its bookings include its sowings.
data Draft { bookings: Bookings, sowings: List<Sowing> }

spec fn Draft.is_built_on(self, unbooked: Bookings, planting: Window) -> Bool {
  @bookings.is_extension_of(unbooked, @sowings, planting)
}

// A sowing for an urgent site may only serve to free stock for one that can wait, so a request's
// priority doesn't say who gains by it. Whole drafts are compared instead, as the needs are added a
// priority at a time. A step mustn't look at the later needs, since it has to make the same plan
// as if they weren't listed.
fn sow_by_priority(
  edit bookings: Bookings,
  outlooks: [Outlook],
  stock: [Supply],
  season: Season,
) -> List<Sowing> {
  claim bookings.is_extension_of(old bookings, result, season.planting)
  claim are_from(result, outlooks)

  needs = matching.pool(stock, season.needs)  // The stock lists every source, even if it has none.
  blank = Draft { bookings, sowings: [] }
  var best = copy blank
  for priority in 1..6 {
    if not needs.any(need => need.priority == priority) { continue }
    so_far = Season { ..season, needs: needs.filter(need => need.priority <= priority) }

    // Start afresh, or move the sowings to make room, or leave them where they are. The last can
    // only add plants, so no step is worse than the one before it.
    moved = best.rescheduled(blank.bookings, outlooks, stock, so_far, priority)
    drafts = [
      blank.completed(outlooks, stock, so_far),
      moved.completed(outlooks, stock, so_far),
      best.completed(outlooks, stock, so_far),
    ]

    best = drafts.max_by(it => it.coverage(outlooks, stock, so_far)) else panic("there are three")
  }

  bookings = best.bookings
  best.sowings
}

// Schedules the draft's plants again on `unbooked`, ahead of what else the season wants, which is
// all counted as being for `priority`.
fn Draft.rescheduled(
  self,
  unbooked: Bookings,
  outlooks: [Outlook],
  stock: [Supply],
  season: Season,
  priority: Priority,
) -> Draft {
  claim result.is_built_on(unbooked, season.planting)
  claim are_from(result.sowings, outlooks)

  sown = sown_supplies(outlooks, @sowings).filter(supply => supply.plants > 0)
  kept = sown.map(supply => request(outlooks, supply.source_id, 1, supply.plants))
  added = requests(outlooks, @bookings, stock + sown, season).map(it => Request { ..it, priority })
  var bookings = copy unbooked
  sowings = bookings.schedule(kept + added, season.planting)
  Draft { bookings, sowings }
}

// Adds sowings for the shortfalls, as far as they fit.
fn Draft.completed(self, outlooks: [Outlook], stock: [Supply], season: Season) -> Draft {
  claim every unbooked: Bookings {
    if @is_built_on(unbooked, season.planting) { result.is_built_on(unbooked, season.planting) }
  }

  claim if are_from(@sowings, outlooks) { are_from(result.sowings, outlooks) }

  // Each sowing's plants are rounded down, so a source's seed can run out a little short. Another
  // round then makes that up from the next source.
  var bookings = copy @bookings, sowings = copy @sowings
  loop {
    wanted = requests(outlooks, bookings, stock + sown_supplies(outlooks, sowings), season)
    added = bookings.schedule(wanted, season.planting)
    sowings.extend(added)
    is_all_sown = added.sum(sowing => sowing.plants) == wanted.sum(request => request.plants)
    if is_all_sown or added.is_empty() { return Draft { bookings, sowings } }
  }
}

// Returns the plants that would be covered at each priority. Lists compare by their first
// difference.
fn Draft.coverage(self, outlooks: [Outlook], stock: [Supply], season: Season) -> List<Int> {
  var by_priority = List.filled(5, 0)
  for allocation in matching.allocate(stock + sown_supplies(outlooks, @sowings), season.needs) {
    by_priority[allocation.need.priority - 1] += allocation.plants
  }

  by_priority
}

fn outcomes(
  outlooks: [Outlook],
  bookings: Bookings,
  season: Season,
  allocations: [Allocation],
) -> List<Outcome> {
  claim result.size == season.needs.size
  claim every at, outcome in result {
    outcome.need == season.needs[at]
      and (every it in outcome.allocations { allocations.has(it) and it.need == outcome.need })
      and outcome.allocations.sum(it => it.plants) + outcome.uncovered == outcome.need.outstanding()
      and (outcome.obstacle is none) == (outcome.uncovered == 0)
  }

  claim every source_id: Int {
    every basis: Basis {
      given(result, source_id, basis) <= matching.given(allocations, source_id, basis)
    }
  }

  var by_need = allocations.group_by(it => it.need), made = List<Outcome>()
  proof groups_add_up(allocations, by_need)
  for need in season.needs {
    invariant every source_id: Int {
      every basis: Basis {
        given(made, source_id, basis)
            + by_need.entry_list().sum(entry => matching.given(entry.value, source_id, basis))
          == matching.given(allocations, source_id, basis)
      }
    }

    parts = by_need.swap_remove(need) else []
    uncovered = need.outstanding() - parts.sum(it => it.plants)
    obstacle = if uncovered > 0 {
      some(obstacle_to(need, outlooks, bookings, season.planting))
    } else {
      none
    }

    made.push(Outcome { need, allocations: parts, uncovered, obstacle })
  }

  made
}

proof fn groups_add_up(allocations: [Allocation], by_need: Map<Need, List<Allocation>>) {
  require every it in allocations { by_need.has(it.need) }
  require every need, parts in by_need {
    identical(parts, allocations.filter(it => it.need == need))
  }

  claim every source_id: Int {
    every basis: Basis {
      by_need.entry_list().sum(entry => matching.given(entry.value, source_id, basis))
        == matching.given(allocations, source_id, basis)
    }
  } by {
    sum_by_groups(
      allocations,
      it => it.need,
      by_need,
      it => if it.supply.source_id == source_id and it.supply.basis == basis {
        it.plants
      } else {
        0
      },
    )
  }
}

fn obstacle_to(need: Need, outlooks: [Outlook], bookings: Bookings, planting: Window) -> Obstacle {
  var obstacle = Obstacle.no_source_for_elevation
  for source in outlooks {
    if source.species_id != need.species_id or not source.range.includes(need.elevation) {
      continue
    }

    if not can_mature(source, planting, bookings.today) { return :too_late_to_sow }
    if plants_from_seed(source, bookings) > 0 { return :no_bench_space }
    obstacle = :not_enough_seed
  }

  obstacle
}
