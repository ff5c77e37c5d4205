// Makes a season's plan: which plants go to each site, and what to sow for the rest.
part planning/available
part planning/drafts
part planning/lemmas
part planning/priorities
part planning/search
part planning/seasons_together
part planning/short_benches
part planning/terms

import time { Date, DayNumber }
import ./bookings {
  Bookings, Request, Sowing, is_in_time, last_sowing_day, plants_sown, seeds_sown, trays_taken,
}
import ./counts { Count, Several }
import ./matching { Allocation, Basis, Coverage, Need, Priority, Supply }
import ./outlook { Outlook }
import ./schedule { Ranked }
import ./seed_account { Seed }
import ./window { Window }
import ./sharing
import ./survival

// It has one need at most for each site and species.
pub data Season { planting: Window, needs: List<Need> }

// Why sowing can't make up the rest of a need.
pub type Obstacle = no_source_for_elevation | too_late_to_sow | not_enough_seed | no_bench_space

// How one need is met. `obstacle` is none if nothing is left uncovered.
pub data Outcome {
  need: Need,
  allocations: List<Allocation>,
  uncovered: Count,
  obstacle: Obstacle?,
}

pub data Plan { outcomes: List<Outcome>, sowings: List<Sowing> }

// Seasons share the plants, the seed and the benches, so `earlier` has those that are still open
// and come first, in the order in which they end. Each takes what it needs before the next.
// What's proved of several plans is in planning/seasons_together.stet and planning/priorities.stet.
pub fn plan(
  outlooks: [Outlook],
  bench_trays: Count,
  earlier: [Season],
  season: Season,
  date: Date,
) -> Plan {
  // No sowing is offered that's in the past, or that can't mature before planting ends.
  claim every sowing in result.sowings { is_in_time(sowing, date.day_number(), season.planting) }

  // Each sowing takes its source's days, and has enough trays for its seeds.
  claim are_from(result.sowings, outlooks)

  // A source's sowings together promise just what their seeds would give in one sowing.
  claim if has_each_source_once(outlooks) { promise_what_seeds_give(result.sowings, outlooks) }

  // A site only gets plants of the species that it needs, from sources whose range it's in.
  claim meets(result.outcomes, season.needs, outlooks)

  // On no day do the sowings take more trays than the recorded batches leave free.
  claim fits_benches(result.sowings, outlooks, bench_trays, date.day_number())

  today = date.day_number()
  plan_after(
    outlooks,
    bench_trays,
    plan_in_turn(outlooks, bench_trays, earlier, today),
    season,
    today,
  )
}

// Returns the plans of the `earlier` seasons too. They're all as `plan` makes them, which is proved
// in planning/seasons_together.stet.
pub fn plan_with_earlier(
  outlooks: [Outlook],
  bench_trays: Count,
  earlier: [Season],
  season: Season,
  date: Date,
) -> (List<Plan>, Plan) {
  plans = plan_in_turn(outlooks, bench_trays, earlier, date.day_number())
  made = plan_after(outlooks, bench_trays, plans, season, date.day_number())
  (plans, made)
}

fn plan_in_turn(
  outlooks: [Outlook],
  bench_trays: Count,
  seasons: [Season],
  today: DayNumber,
) -> List<Plan> {
  claim are_made_in_turn(result, outlooks, bench_trays, seasons, today)

  var plans = List<Plan>()
  for season in seasons {
    plans.push(plan_after(outlooks, bench_trays, plans, season, today))
  }

  plans
}

// Plans a season with what the `earlier` plans have left.
fn plan_after(
  outlooks: [Outlook],
  bench_trays: Count,
  earlier: [Plan],
  season: Season,
  today: DayNumber,
) -> Plan {
  claim every sowing in result.sowings { is_in_time(sowing, today, season.planting) }
  claim are_from(result.sowings, outlooks)
  claim meets(result.outcomes, season.needs, outlooks)
  claim every day: Int {
    if trays_taken(result.sowings, day) > 0 {
      trays_taken(sowings_of(earlier) + result.sowings, day)
          + outlook.trays_held(outlooks, day, today)
        <= bench_trays
    }
  }

  claim if has_each_source_once(outlooks) {
    has_seed_for(sowings_of(earlier) + result.sowings, outlooks)
      and promise_what_seeds_give(result.sowings, outlooks)
  }

  claim if has_each_source_once(outlooks) {
    every source in outlooks {
      result.has_plants(
        earlier,
        source,
        source.ready_by(season.planting.ends.day_number() - 1, today),
      )
    }
  }

  // It covers just what the search found, which is what priorities.stet reasons about.
  claim result.coverage()
    == Search(
      left_to_book(outlooks, bench_trays, earlier, season.planting, today),
      outlooks,
      unpromised_stock(outlooks, earlier, season.planting, today),
      season,
    ).by_priority().covered

  unbooked = left_to_book(outlooks, bench_trays, earlier, season.planting, today)
  stock = unpromised_stock(outlooks, earlier, season.planting, today)

  choice = Search(unbooked, outlooks, stock, season).by_priority()
  (bookings, sowings) = (choice.draft, choice.draft.sowings)
  sown = sown_supplies(outlooks, sowings)
  proof offers_are_as_listed(stock, :stock, outlooks)
  proof offers_are_as_listed(sown, :sowing, outlooks)
  early_day = season.planting.last_early_day(today)
  supplies = early_and_late(stock, early_stock(outlooks, earlier, early_day, today))
    + early_and_late(sown, early_sown(outlooks, sowings, early_day))
  allocations = matching.allocate(supplies, season.needs)
  made = Plan { outcomes: outcomes(outlooks, bookings, season, allocations), sowings }

  // The rule on priorities rests on this. It's true as long as the matching is the best there is.
  if made.coverage() != choice.covered { panic("the sites are covered as far as their pools were") }
  made
}

fn Plan.coverage(self) -> Coverage {
  claim every at in 0..5 { result[at] == @covered_at(at + 1) }

  var by_priority: Coverage = [0; 5]
  for outcome in @outcomes {
    by_priority[outcome.need.priority - 1] += outcome.allocations.sum(it => it.plants)
  }

  by_priority
}

fn outcomes(
  outlooks: [Outlook],
  bookings: Bookings,
  season: Season,
  allocations: [Allocation],
) -> List<Outcome> {
  claim result.size == season.needs.size
  claim every at, outcome in result {
    outcome.need == season.needs[at]
      and (every it in outcome.allocations { allocations.has(it) and it.need == outcome.need })
      and outcome.allocations.sum(it => it.plants) + outcome.uncovered == outcome.need.outstanding()
      and (outcome.obstacle is none) == (outcome.uncovered == 0)
  }

  claim every source_id: Int {
    every basis: Basis {
      given(result, source_id, basis) <= matching.given(allocations, source_id, basis)
    }
  }

  var by_need = allocations.group_by(it => it.need), made = List<Outcome>()
  proof groups_add_up(allocations, by_need)
  for need in season.needs {
    invariant every source_id: Int {
      every basis: Basis {
        given(made, source_id, basis)
            + by_need.entry_list().sum(entry => matching.given(entry.value, source_id, basis))
          == matching.given(allocations, source_id, basis)
      }
    }

    parts = by_need.swap_remove(need) else []
    uncovered = need.outstanding() - parts.sum(it => it.plants)
    obstacle = if uncovered > 0 {
      some(obstacle_to(need, outlooks, bookings, season.planting))
    } else {
      none
    }

    made.push(Outcome { need, allocations: parts, uncovered, obstacle })
  }

  made
}

fn obstacle_to(need: Need, outlooks: [Outlook], bookings: Bookings, planting: Window) -> Obstacle {
  var obstacle = Obstacle.no_source_for_elevation
  for source in outlooks {
    if source.species_id != need.species_id or not source.range.includes(need.elevation) {
      continue
    }

    if not can_mature(source, planting, bookings.today) { return :too_late_to_sow }
    if plants_from_seed(source, bookings) > 0 { return :no_bench_space }
    obstacle = :not_enough_seed
  }

  obstacle
}
