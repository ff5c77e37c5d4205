// A batch's books. They are worked out from its entries, so there's no total that could drift.
import format { Flat }
import json { Json }
import sql { Row }
import time { Date }
import ./counts { Count, Several }

pub type Place = trays | bags
pub Place is Json
pub Place is Row

// Those that have come up since the last count, which may be none.
pub data Sprouts { count: Count }
pub data Deaths { place: Place, count: Several }
pub data Bagging { count: Several }

// A worker looked at `count` of the plants on record there, and found `alive` of them alive.
pub data Sample { place: Place, count: Several, alive: Count }
  where alive <= count, "alive can't be more than count"

pub data Dispatch { count: Several, site_id: Int, season_id: Int }

// Plants that had already left the nursery were taken on to another site.
pub data Forwarding { count: Several, season_id: Int, from_site_id: Int, to_site_id: Int }
  where from_site_id != to_site_id, "from_site_id and to_site_id have to differ"

pub type Event =
  | sprouted(Sprouts)
  | died(Deaths)
  | bagged(Bagging)
  | sampled(Sample)
  | dispatched(Dispatch)
  | forwarded(Forwarding)

pub Event is Json { tag = :member("kind") }

pub data Entry is Json { date: Date, event: Flat<Event> }

pub type Tally {
  pub readonly sprouted: Count = 0,
  pub readonly in_trays: Count = 0,
  pub readonly in_bags: Count = 0,
  pub readonly died_in_trays: Count = 0,
  pub readonly died_in_bags: Count = 0,
  pub readonly dispatched: Count = 0,
}
  // Plants, deaths and dispatches add up to the number that sprouted.
  claim @in_trays + @in_bags + @died_in_trays + @died_in_bags + @dispatched == @sprouted

pub Tally is Json

pub fn Tally.new() -> Tally { Tally {} }

pub fn Tally.plants_in(self, place: Place) -> Count {
  match place {
    :trays => @in_trays
    :bags => @in_bags
  }
}

// A site holds a batch's plants for the season that they were dispatched for.
pub data Holder { site_id: Int, season_id: Int }

pub type Problem =
  | before_sowing
  | more_sprouts_than_seeds
  | too_few_in(Place)
  | too_few_held_by(Holder)

// Says which day's entry doesn't fit the ones before it.
pub data Refusal { date: Date, problem: Problem }

// Returns why an event can't follow, in a batch that was sown with this many seeds.
fn Tally.problem_with(self, event: Event, seeds: Count) -> Problem? {
  (place, count) = match event {
    :sprouted(new) => return if new.count > seeds - @sprouted {
      :more_sprouts_than_seeds
    } else {
      none
    }
    :died(deaths) => (deaths.place, deaths.count)
    :bagged(bagging) => (Place.trays, bagging.count)
    :sampled(sample) => (sample.place, sample.count)
    :dispatched(dispatch) => (Place.bags, dispatch.count)
    :forwarded(_) => return none
  }

  if count > @plants_in(place) { :too_few_in(place) } else { none }
}

pub fn Tally.record(edit self, entry: Entry, seeds: Count) {
  event = entry.event.value
  if @problem_with(event, seeds) is some(problem) { fail Refusal { date: entry.date, problem } }

  match event {
    :sprouted(new) => {
      @sprouted += new.count
      @in_trays += new.count
    }
    :died(deaths) if deaths.place is :trays => {
      @in_trays -= deaths.count
      @died_in_trays += deaths.count
    }
    :died(deaths) => {
      @in_bags -= deaths.count
      @died_in_bags += deaths.count
    }
    :bagged(bagging) => {
      @in_trays -= bagging.count
      @in_bags += bagging.count
    }
    :sampled(_) | :forwarded(_) => {}
    :dispatched(dispatch) => {
      @in_bags -= dispatch.count
      @dispatched += dispatch.count
    }
  }
}

// A batch's sowing, and its entries in the order in which they happened.
pub data History { sown_on: Date, seeds: Several, entries: List<Entry> }

// Fails if the books wouldn't have added up at any point, and not only at the end.
pub fn History.tally(self) -> Tally {
  claim succeeds == (@adds_up() and @forwards_only_what_is_held())
  claim if succeeds { is_total_of(result, @entries) and result.sprouted <= @seeds }

  var tally = Tally {}
  for at, entry in @entries {
    invariant is_total_of(tally, @entries[..at]) and tally.sprouted <= @seeds

    if entry.date < @sown_on { fail Refusal { date: entry.date, problem: :before_sowing } }
    tally.record(entry, @seeds)
  }

  _ = @holdings()
  tally
}

// Returns the plants that each site is left with. Fails if one forwards more than it then holds.
fn History.holdings(self) -> Map<Holder, Int> {
  claim succeeds == @forwards_only_what_is_held()
  claim if succeeds { are_holdings_after(result, @entries) }

  // No site owes plants, and forwarding neither makes nor loses one.
  claim if succeeds {
    every _, plants in result { plants >= 0 }
  }

  claim if succeeds { add_up_to_dispatches(result, @entries) }

  var held = Map<Holder, Int>()
  for at, entry in @entries {
    invariant are_holdings_after(held, @entries[..at])
    invariant add_up_to_dispatches(held, @entries[..at])

    match entry.event.value {
      :dispatched(Dispatch { count, site_id, season_id }) =>
        held.get_or_insert(Holder { site_id, season_id }, 0) += count
      :forwarded(Forwarding { count, season_id, from_site_id, to_site_id }) => {
        sender = Holder { site_id: from_site_id, season_id }
        there = held.get(sender) else 0
        if count > there {
          fail Refusal { date: entry.date, problem: :too_few_held_by(sender) }
        }

        held[sender] = there - count
        held.get_or_insert(Holder { site_id: to_site_id, season_id }, 0) += count
      }
      else => {}
    }
  }

  held
}

// No entry is before the sowing, or needs more seeds or plants than the ones before it leave.
pub spec fn History.adds_up(self) -> Bool {
  every at, entry in @entries {
    entry.date >= @sown_on
      and @entries[..at + 1].sum(it => sprouts(it)) <= @seeds
      and left_in(:trays, @entries[..at + 1]) >= 0
      and left_in(:bags, @entries[..at + 1]) >= 0
      and if entry.event.value is :sampled(sample) {
        sample.count <= left_in(sample.place, @entries[..at])
      }
  }
}

spec fn History.forwards_only_what_is_held(self) -> Bool {
  every at, entry in @entries {
    if entry.event.value is :forwarded(it) {
      it.count
        <= held_by(Holder { site_id: it.from_site_id, season_id: it.season_id }, @entries[..at])
    }
  }
}

spec fn are_holdings_after(held: Map<Holder, Int>, entries: [Entry]) -> Bool {
  every holder: Holder { (held.get(holder) else 0) == held_by(holder, entries) }
}

spec fn add_up_to_dispatches(held: Map<Holder, Int>, entries: [Entry]) -> Bool {
  every season_id: Int {
    held.entry_list().sum(it => if it.key.season_id == season_id { it.value } else { 0 })
      == entries.sum(entry => dispatches_for(season_id, entry))
  }
}

// What was dispatched or forwarded to a site, less what was forwarded from it.
spec fn held_by(holder: Holder, entries: [Entry]) -> Int {
  entries.sum(entry => arrivals(holder, entry) - departures(holder, entry))
}

spec fn arrivals(holder: Holder, entry: Entry) -> Int {
  Holder { site_id, season_id } = holder
  match entry.event.value {
    :dispatched(it) if it.site_id == site_id and it.season_id == season_id => it.count
    :forwarded(it) if it.to_site_id == site_id and it.season_id == season_id => it.count
    else => 0
  }
}

spec fn departures(holder: Holder, entry: Entry) -> Int {
  Holder { site_id, season_id } = holder
  match entry.event.value {
    :forwarded(it) if it.from_site_id == site_id and it.season_id == season_id => it.count
    else => 0
  }
}

pub spec fn left_in(place: Place, entries: [Entry]) -> Int {
  died = entries.sum(entry => deaths_in(place, entry))
  bagged = entries.sum(entry => baggings(entry))
  match place {
    :trays => entries.sum(entry => sprouts(entry)) - died - bagged
    :bags => bagged - died - entries.sum(entry => dispatches(entry))
  }
}

// Each figure is just what the workers entered, so the books aren't balanced by bending one.
pub spec fn is_total_of(tally: Tally, entries: [Entry]) -> Bool {
  tally.sprouted == entries.sum(entry => sprouts(entry))
    and tally.died_in_trays == entries.sum(entry => deaths_in(:trays, entry))
    and tally.died_in_bags == entries.sum(entry => deaths_in(:bags, entry))
    and tally.dispatched == entries.sum(entry => dispatches(entry))
    and tally.in_bags + tally.died_in_bags + tally.dispatched
      == entries.sum(entry => baggings(entry))
}

pub spec fn sprouts(entry: Entry) -> Int {
  if entry.event.value is :sprouted(new) { new.count } else { 0 }
}

spec fn deaths_in(place: Place, entry: Entry) -> Int {
  if entry.event.value is :died(deaths) and deaths.place == place { deaths.count } else { 0 }
}

pub spec fn baggings(entry: Entry) -> Int {
  if entry.event.value is :bagged(bagging) { bagging.count } else { 0 }
}

spec fn dispatches(entry: Entry) -> Int {
  if entry.event.value is :dispatched(dispatch) { dispatch.count } else { 0 }
}

spec fn dispatches_for(season_id: Int, entry: Entry) -> Int {
  if entry.event.value is :dispatched(it) and it.season_id == season_id { it.count } else { 0 }
}
