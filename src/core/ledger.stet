// A batch's books. They are worked out from its entries, so there's no total that could drift.
import format { Flat }
import json { Json }
import sql { Row }
import time { Date }
import ./counts { Count, Several }

pub type Place = trays | bags
pub Place is Json
pub Place is Row

// Those that have come up since the last count, which may be none.
pub data Sprouts { count: Count }
pub data Deaths { place: Place, count: Several }
pub data Bagging { count: Several }

// A worker looked at `count` of the plants on record there, and found `alive` of them alive.
pub data Sample { place: Place, count: Several, alive: Count }
  where alive <= count, "alive can't be more than count"

pub data Dispatch { count: Several, site_id: Int, season_id: Int }

pub type Event =
  | sprouted(Sprouts)
  | died(Deaths)
  | bagged(Bagging)
  | sampled(Sample)
  | dispatched(Dispatch)

pub Event is Json { tag = :member("kind") }

pub data Entry is Json { date: Date, event: Flat<Event> }

pub type Tally {
  pub readonly sprouted: Count = 0,
  pub readonly in_trays: Count = 0,
  pub readonly in_bags: Count = 0,
  pub readonly died_in_trays: Count = 0,
  pub readonly died_in_bags: Count = 0,
  pub readonly dispatched: Count = 0,
}
  // Plants, deaths and dispatches add up to the number that sprouted.
  claim @in_trays + @in_bags + @died_in_trays + @died_in_bags + @dispatched == @sprouted

pub Tally is Json

pub fn Tally.new() -> Tally { Tally {} }

pub fn Tally.plants_in(self, place: Place) -> Count {
  match place {
    :trays => @in_trays
    :bags => @in_bags
  }
}

pub type Problem = before_sowing | more_sprouts_than_seeds | too_few_in(Place)

// Says which day's entry doesn't fit the ones before it.
pub data Refusal { date: Date, problem: Problem }

// Returns why an event can't follow, in a batch that was sown with this many seeds.
fn Tally.problem_with(self, event: Event, seeds: Count) -> Problem? {
  (place, count) = match event {
    :sprouted(new) => return if new.count > seeds - @sprouted {
      :more_sprouts_than_seeds
    } else {
      none
    }
    :died(deaths) => (deaths.place, deaths.count)
    :bagged(bagging) => (Place.trays, bagging.count)
    :sampled(sample) => (sample.place, sample.count)
    :dispatched(dispatch) => (Place.bags, dispatch.count)
  }

  if count > @plants_in(place) { :too_few_in(place) } else { none }
}

pub fn Tally.record(edit self, entry: Entry, seeds: Count) {
  event = entry.event.value
  if @problem_with(event, seeds) is some(problem) { fail Refusal { date: entry.date, problem } }

  match event {
    :sprouted(new) => {
      @sprouted += new.count
      @in_trays += new.count
    }
    :died(deaths) if deaths.place is :trays => {
      @in_trays -= deaths.count
      @died_in_trays += deaths.count
    }
    :died(deaths) => {
      @in_bags -= deaths.count
      @died_in_bags += deaths.count
    }
    :bagged(bagging) => {
      @in_trays -= bagging.count
      @in_bags += bagging.count
    }
    :sampled(_) => {}
    :dispatched(dispatch) => {
      @in_bags -= dispatch.count
      @dispatched += dispatch.count
    }
  }
}

// A batch's sowing, and its entries in the order in which they happened.
pub data History { sown_on: Date, seeds: Several, entries: List<Entry> }

// Fails if the books wouldn't have added up at any point, and not only at the end.
pub fn History.tally(self) -> Tally {
  claim succeeds == @adds_up()
  claim if succeeds { is_total_of(result, @entries) and result.sprouted <= @seeds }

  var tally = Tally {}
  for at, entry in @entries {
    invariant is_total_of(tally, @entries[..at]) and tally.sprouted <= @seeds

    if entry.date < @sown_on { fail Refusal { date: entry.date, problem: :before_sowing } }
    tally.record(entry, @seeds)
  }

  tally
}

// No entry is before the sowing, or needs more seeds or plants than the ones before it leave.
pub spec fn History.adds_up(self) -> Bool {
  every at, entry in @entries {
    entry.date >= @sown_on
      and @entries[..at + 1].sum(it => sprouts(it)) <= @seeds
      and left_in(:trays, @entries[..at + 1]) >= 0
      and left_in(:bags, @entries[..at + 1]) >= 0
      and if entry.event.value is :sampled(sample) {
        sample.count <= left_in(sample.place, @entries[..at])
      }
  }
}

pub spec fn left_in(place: Place, entries: [Entry]) -> Int {
  died = entries.sum(entry => deaths_in(place, entry))
  bagged = entries.sum(entry => baggings(entry))
  match place {
    :trays => entries.sum(entry => sprouts(entry)) - died - bagged
    :bags => bagged - died - entries.sum(entry => dispatches(entry))
  }
}

// Each figure is just what the workers entered, so the books aren't balanced by bending one.
pub spec fn is_total_of(tally: Tally, entries: [Entry]) -> Bool {
  tally.sprouted == entries.sum(entry => sprouts(entry))
    and tally.died_in_trays == entries.sum(entry => deaths_in(:trays, entry))
    and tally.died_in_bags == entries.sum(entry => deaths_in(:bags, entry))
    and tally.dispatched == entries.sum(entry => dispatches(entry))
    and tally.in_bags + tally.died_in_bags + tally.dispatched
      == entries.sum(entry => baggings(entry))
}

pub spec fn sprouts(entry: Entry) -> Int {
  if entry.event.value is :sprouted(new) { new.count } else { 0 }
}

spec fn deaths_in(place: Place, entry: Entry) -> Int {
  if entry.event.value is :died(deaths) and deaths.place == place { deaths.count } else { 0 }
}

pub spec fn baggings(entry: Entry) -> Int {
  if entry.event.value is :bagged(bagging) { bagging.count } else { 0 }
}

spec fn dispatches(entry: Entry) -> Int {
  if entry.event.value is :dispatched(dispatch) { dispatch.count } else { 0 }
}
