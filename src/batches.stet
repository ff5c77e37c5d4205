// Batches. Each is the trays that were sown from one source on one day.
import error
import format { Flat }
import json { Json }
import sql { Row }
import time { Date }
import server/db { Page, Tx }
import server/http { Created, Patch }
import server/row
import server/verbs { Verbs }
import ./access { Worker }
import ./calendar
import ./core/counts { Several }
import ./core/ledger { Entry, History, Tally }
import ./fields { Paging }
import ./histories
import ./sources { Source }

pub fn add_routes(edit router: http.Router<Text>) {
  router.query("GET /batches", list_batches)
  router.change("POST /batches", create_batch)
  router.query("GET /batches/:id", show_batch)
  router.change("PATCH /batches/:id", change_batch)
  router.change("DELETE /batches/:id", delete_batch)
}

pub data Details is Json, Row { sown_on: Date, trays: Several, seeds: Several }
pub data Batch is Json, Row { id: Int, source_id: Int, details: Flat<Details> }

pub fn find(edit tx: Tx, id: Int) -> Batch { error.found(tx.find<Batch>(access.batches(), id)) }

// `entries` comes from `histories.entries_of`, and has to include this batch.
pub fn Batch.history(self, entries: Map<Int, List<Entry>>) -> History {
  Details { sown_on, seeds, .. } = @details.value
  History { sown_on, seeds, entries: entries.get(@id) else panic("the batch's entries were read") }
}

// Every change to a batch or its entries ends with this, which fails if they no longer add up. The
// database would refuse that change too, but couldn't tell the worker why.
pub fn balance(edit tx: Tx, batch: Batch) -> Tally {
  histories.balance(batch.history(histories.entries_of(edit tx, [batch.id])))
}

data Tallied is Json { batch: Flat<Batch>, tally: Tally }

fn list_batches(_: Worker, edit tx: Tx, filter: fields.OfSource, paging: Paging) -> Page<Tallied> {
  var rows = access.batches()
  if filter.source_id is some(source_id) { rows = rows.where("source_id = {source_id}") }
  page = tx.page<Batch>(rows, "id", paging.page())
  entries = histories.entries_of(edit tx, page.items.map(batch => batch.id))
  items = page.items.map(batch => {
    Tallied { batch: Flat(batch), tally: histories.balance(batch.history(entries)) }
  })

  Page { items, next: page.next }
}

fn show_batch(_: Worker, edit tx: Tx, id: Int) -> Tallied {
  batch = find(edit tx, id)
  Tallied { batch: Flat(batch), tally: balance(edit tx, batch) }
}

data NewBatch is Json { source_id: Int, details: Flat<Details> }

// The database refuses a sowing of more seed than is left. Full benches don't stop one, since it
// has already been sown.
fn create_batch(by: Worker, edit tx: Tx, new: NewBatch) -> Created<Batch> {
  _ = fields.known("source_id", tx.find<Source>(access.sources(), new.source_id))
  Details { sown_on, trays, seeds } = new.details.value
  calendar.check_not_future("sown_on", sown_on)
  Created(row.required(tx.execute_one<Batch>("""
    insert into {access.batches_for(by)} (source_id, sown_on, trays, seeds)
    values ({new.source_id}, {sown_on}, {trays}, {seeds}) returning *
    """)))
}

fn change_batch(by: Worker, edit tx: Tx, id: Int, patch: Patch<Details>) -> Batch {
  before = find(edit tx, id)
  after = Batch { ..before, details: Flat(patch.applied_to(before.details.value)) }
  calendar.check_not_future("sown_on", after.details.value.sown_on)
  tx.save(access.batches_for(by), before, after)
  _ = balance(edit tx, after)
  after
}

fn delete_batch(by: Worker, edit tx: Tx, id: Int) {
  if tx.one<Int>("select id from {access.entries()} where batch_id = {id} limit 1") is not none {
    fail error.conflict("a batch that has entries can't be deleted", code: "has_entries")
  }

  tx.must_change("delete from {access.batches_for(by)} where id = {id}")
}
