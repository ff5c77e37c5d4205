// How a batch's entries are stored, and read back in the order in which they happened.
import error
import format { Flat }
import sql { Row }
import time { Date }
import server/db { Tx }
import ./access
import ./core/counts { Count, Several }
import ./core/ledger {
  Bagging, Deaths, Dispatch, Entry, Event, Forwarding, History, Holder, Place, Refusal, Sample,
  Sprouts, Tally,
}

pub type Kind = sprouted | died | bagged | sampled | dispatched | forwarded
pub Kind is Row

// The table's checks say which kinds have each of the optional columns.
pub data Columns is Row {
  date: Date,
  kind: Kind,
  count: Count,
  place: Place? = none,
  alive: Count? = none,
  site_id: Int? = none,  // Where the plants went. The database holds it to their source's range.
  season_id: Int? = none,
  from_site_id: Int? = none,
}

pub data StoredEntry is Row { id: Int, batch_id: Int, columns: Columns }

pub fn Columns.of(entry: Entry) -> Columns {
  claim result.date == entry.date and result.event() == entry.event.value

  date = entry.date
  match entry.event.value {
    :sprouted(new) => Columns { date, kind: :sprouted, count: new.count }
    :died(Deaths { place, count }) => Columns { date, kind: :died, count, place }
    :bagged(bagging) => Columns { date, kind: :bagged, count: bagging.count }
    :sampled(Sample { place, count, alive }) => Columns {
      date,
      kind: :sampled,
      count,
      place,
      alive,
    }
    :dispatched(Dispatch { count, site_id, season_id }) => Columns {
      date,
      kind: :dispatched,
      count,
      site_id,
      season_id,
    }
    :forwarded(Forwarding { count, season_id, from_site_id, to_site_id }) => Columns {
      date,
      kind: :forwarded,
      count,
      site_id: to_site_id,
      season_id,
      from_site_id,
    }
  }
}

fn Columns.event(self) -> Event? {
  match @kind {
    :sprouted => :sprouted(Sprouts { count: @count })
    :died => :died(Deaths { place: try @place, count: try Several.of(@count) })
    :bagged => :bagged(Bagging { count: try Several.of(@count) })
    :sampled =>
      :sampled(Sample { place: try @place, count: try Several.of(@count), alive: try @alive })
    :dispatched => :dispatched(Dispatch {
      count: try Several.of(@count),
      site_id: try @site_id,
      season_id: try @season_id,
    })
    :forwarded => :forwarded(Forwarding {
      count: try Several.of(@count),
      season_id: try @season_id,
      from_site_id: try @from_site_id,
      to_site_id: try @site_id,
    })
  }
}

pub fn Columns.entry(self) -> Entry {
  Entry { date: @date, event: Flat(@event() else panic("an entry has its kind's columns")) }
}

// Returns the entries of each of these batches. Those of one day are in the order they were made.
pub fn entries_of(edit tx: Tx, batch_ids: [Int]) -> Map<Int, List<Entry>> {
  var entries = Map.of(batch_ids, id => (id, List<Entry>()))
  rows = tx.all<StoredEntry>(
    "select * from {access.entries()} where batch_id = any({batch_ids}) order by batch_id, date, id"
  )
  for stored in rows {
    entries.get_or_insert(stored.batch_id, []).push(stored.columns.entry())
  }

  entries
}

// Fails with 409 if the history doesn't add up, which undoes the change that made it so.
pub fn balance(history: History) -> Tally {
  history.tally() catch refusal { fail conflict(refusal) }
}

fn conflict(refusal: Refusal) -> error.Error {
  Date { year, month, day } = refusal.date  // A Sentence takes numbers, but not a Date.
  on: error.Sentence = "on {year}-{month / 10}{month % 10}-{day / 10}{day % 10}"
  match refusal.problem {
    :before_sowing =>
      error.conflict("an entry {on} would be before the sowing", code: "before_sowing")
    :more_sprouts_than_seeds => error.conflict(
      "more would have sprouted than were sown, {on}",
      code: "more_sprouts_than_seeds",
    )
    :too_few_in(place) =>
      error.conflict("there wouldn't be enough plants in {place} {on}", code: "too_few_plants")
    :too_few_held_by(Holder { site_id, season_id }) => error.conflict(
      "site {site_id} would forward more plants than it holds for season {season_id} {on}",
      code: "too_few_plants",
    )
  }
}
