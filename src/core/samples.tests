// Short ways to write dates, estimates and entries in tests. Days are counted from 2027-03-01.
import format { Flat }
import time { Date }
import ./counts { Count, Several }
import ./growth { Estimates }
import ./ledger {
  Bagging, Deaths, Dispatch, Entry, Event, Forwarding, History, Place, Sample, Sprouts,
}

pub fn day(number: Int) -> Date {
  Date { year: 2027, month: 3, day: 1 }.plus_days(number) else panic("a test's day is in range")
}

pub const no_losses = Estimates { germination: 100, trays: 100, bags: 100 }

fn entry(on: Int, event: Event) -> Entry { Entry { date: day(on), event: Flat(event) } }

pub fn sprouted(on: Int, count: Count) -> Entry { entry(on, :sprouted(Sprouts { count })) }
pub fn bagged(on: Int, count: Several) -> Entry { entry(on, :bagged(Bagging { count })) }

pub fn died(on: Int, place: Place, count: Several) -> Entry {
  entry(on, :died(Deaths { place, count }))
}

pub fn sampled(on: Int, place: Place, alive: Count, count: Several) -> Entry {
  entry(on, :sampled(Sample { place, count, alive }))
}

pub fn dispatched(on: Int, count: Several, site_id: Int = 1, season_id: Int = 1) -> Entry {
  entry(on, :dispatched(Dispatch { count, site_id, season_id }))
}

pub fn forwarded(
  on: Int,
  count: Several,
  from_site_id: Int,
  to_site_id: Int,
  season_id: Int = 1,
) -> Entry {
  entry(on, :forwarded(Forwarding { count, season_id, from_site_id, to_site_id }))
}

// A batch that's sown on day 0.
pub fn sown(seeds: Several, take entries: List<Entry>) -> History {
  History { sown_on: day(0), seeds, entries }
}

pub type Tenths = Int where 0 <= it <= 10
pub type Action = sprout | die(Place) | bag | sample(Place, Tenths) | dispatch

// Does something to a share of the seeds or plants that are there, so that it always fits.
pub data Step { days_later: Tenths, action: Action, share: Tenths }

pub fn history_of(seeds: Several, steps: [Step]) -> History {
  var history = sown(seeds, []), on = 0
  for step in steps {
    tally = history.tally()
    there = match step.action {
      :sprout => seeds - tally.sprouted
      :die(place) | :sample(place, _) => tally.plants_in(place)
      :bag => tally.in_trays
      :dispatch => tally.in_bags
    }

    count = Several.of(there * step.share / 10) else continue
    on += step.days_later
    history.entries.push(match step.action {
      :sprout => sprouted(on, count)
      :die(place) => died(on, place, count)
      :bag => bagged(on, count)
      :sample(place, alive) => sampled(on, place, count * alive / 10, count)
      :dispatch => dispatched(on, count)
    })
  }

  history
}
