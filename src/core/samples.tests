// Short ways to write dates and entries in tests. Days are counted from 2027-03-01.
import format { Flat }
import time { Date }
import ./counts { Count, Several }
import ./ledger { Bagging, Deaths, Dispatch, Entry, Event, History, Place, Sample, Sprouts }

pub fn day(number: Int) -> Date {
  Date { year: 2027, month: 3, day: 1 }.plus_days(number) else panic("a test's day is in range")
}

fn entry(on: Int, event: Event) -> Entry { Entry { date: day(on), event: Flat(event) } }

pub fn sprouted(on: Int, count: Count) -> Entry { entry(on, :sprouted(Sprouts { count })) }
pub fn bagged(on: Int, count: Several) -> Entry { entry(on, :bagged(Bagging { count })) }

pub fn died(on: Int, place: Place, count: Several) -> Entry {
  entry(on, :died(Deaths { place, count }))
}

pub fn sampled(on: Int, place: Place, alive: Count, count: Several) -> Entry {
  entry(on, :sampled(Sample { place, count, alive }))
}

pub fn dispatched(on: Int, count: Several, site_id: Int = 1, season_id: Int = 1) -> Entry {
  entry(on, :dispatched(Dispatch { count, site_id, season_id }))
}

// A batch that's sown on day 0.
pub fn sown(seeds: Several, take entries: List<Entry>) -> History {
  History { sown_on: day(0), seeds, entries }
}
