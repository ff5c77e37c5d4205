// What workers record about a batch: sprouts, deaths, bagging, samples, dispatches and forwardings.
// Each change is made and then checked against the batch's whole history, so one that's backdated
// or corrected can't leave a later entry without its plants.
import error
import format { Flat }
import json { Json }
import server/db { Page, Tx }
import server/http { Created }
import server/row
import server/verbs { Verbs }
import ./access { Worker }
import ./batches
import ./calendar
import ./core/ledger { Entry, Tally }
import ./fields { Paging }
import ./histories { Columns, StoredEntry }
import ./seasons { Season }
import ./sites { Site }

pub fn add_routes(edit router: http.Router<Text>) {
  router.query("GET /batches/:id/entries", list_entries)
  router.change("POST /batches/:id/entries", create_entry)
  router.change("PUT /batches/:id/entries/:entry_id", replace_entry)
  router.change("DELETE /batches/:id/entries/:entry_id", delete_entry)
}

data Listed is Json { id: Int, entry: Flat<Entry> }
data Recorded is Json { id: Int, tally: Tally }

fn list_entries(_: Worker, edit tx: Tx, id: Int, paging: Paging) -> Page<Listed> {
  _ = batches.find(edit tx, id)
  page = tx.page<StoredEntry>(access.entries().where("batch_id = {id}"), "date, id", paging.page())
  items = page.items.map(stored => Listed { id: stored.id, entry: Flat(stored.columns.entry()) })
  Page { items, next: page.next }
}

// The database refuses to send plants to a site outside the source's elevation range.
fn check_entry(edit tx: Tx, entry: Entry) {
  calendar.check_not_future("date", entry.date)
  match entry.event.value {
    :dispatched(dispatch) => {
      _ = fields.known("site_id", tx.find<Site>(access.sites(), dispatch.site_id))
      _ = fields.known("season_id", tx.find<Season>(access.seasons(), dispatch.season_id))
    }
    :forwarded(forwarding) => {
      _ = fields.known("from_site_id", tx.find<Site>(access.sites(), forwarding.from_site_id))
      _ = fields.known("to_site_id", tx.find<Site>(access.sites(), forwarding.to_site_id))
      _ = fields.known("season_id", tx.find<Season>(access.seasons(), forwarding.season_id))
    }
    else => {}
  }
}

fn create_entry(by: Worker, edit tx: Tx, id: Int, entry: Entry) -> Created<Recorded> {
  batch = batches.find(edit tx, id)
  check_entry(edit tx, entry)
  Columns { date, kind, count, place, alive, site_id, season_id, from_site_id } = Columns.of(entry)
  entry_id = row.required(tx.execute_one<Int>("""
    insert into {access.entries_for(by)}
      (batch_id, date, kind, count, place, alive, site_id, season_id, from_site_id)
    values ({id}, {date}, {kind}, {count}, {place}, {alive}, {site_id}, {season_id}, {from_site_id})
    returning id
    """))
  Created(Recorded { id: entry_id, tally: batches.balance(edit tx, batch) })
}

fn find_entry(edit tx: Tx, batch_id: Int, id: Int) -> StoredEntry {
  error.found(tx.find<StoredEntry>(access.entries().where("batch_id = {batch_id}"), id))
}

fn replace_entry(by: Worker, edit tx: Tx, id: Int, entry_id: Int, entry: Entry) -> Recorded {
  (batch, before) = (batches.find(edit tx, id), find_entry(edit tx, id, entry_id))
  check_entry(edit tx, entry)
  tx.save(access.entries_for(by), before, StoredEntry { ..before, columns: Columns.of(entry) })
  Recorded { id: entry_id, tally: batches.balance(edit tx, batch) }
}

fn delete_entry(by: Worker, edit tx: Tx, id: Int, entry_id: Int) {
  (batch, stored) = (batches.find(edit tx, id), find_entry(edit tx, id, entry_id))
  tx.delete(access.entries_for(by), stored)
  _ = batches.balance(edit tx, batch)
}
