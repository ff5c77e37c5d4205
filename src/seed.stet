// The seed that has been collected from each source.
import json { Json }
import sql { Row }
import time { Date }
import server/db { Page, Tx }
import server/http { Created }
import server/row
import server/verbs { Verbs }
import ./access { Worker }
import ./calendar
import ./core/counts { Count, Several }
import ./fields { Paging }
import ./sources { Source }

pub fn add_routes(edit router: http.Router<Text>) {
  router.read("GET /collections", list_collections)
  router.change("POST /collections", create_collection)
  router.change("DELETE /collections/:id", delete_collection)
  router.read("GET /seed", list_stock)
}

data Collection is Json, Row { id: Int, source_id: Int, collected_on: Date, seeds: Several }

fn list_collections(_: Worker, filter: fields.OfSource, paging: Paging) -> Page<Collection> {
  var rows = access.collections()
  if filter.source_id is some(source_id) { rows = rows.where("source_id = {source_id}") }
  db.page<Collection>(rows, "id", paging.page())
}

data NewCollection is Json { source_id: Int, collected_on: Date, seeds: Several }

fn create_collection(by: Worker, edit tx: Tx, new: NewCollection) -> Created<Collection> {
  _ = fields.known("source_id", tx.find<Source>(access.sources(), new.source_id))
  calendar.check_not_future("collected_on", new.collected_on)
  Created(row.required(tx.execute_one<Collection>("""
    insert into {access.collections_for(by)} (source_id, collected_on, seeds)
    values ({new.source_id}, {new.collected_on}, {new.seeds}) returning *
    """)))
}

// The database refuses this if the seed has been sown.
fn delete_collection(by: Worker, edit tx: Tx, id: Int) {
  tx.must_change("delete from {access.collections_for(by)} where id = {id}")
}

pub data Stock is Json, Row { source_id: Int, collected: Count, sown: Count, left: Count }

// Has a row for each source.
pub fn stock() -> sql.Rows<Stock> {
  """
    select source_id, collected, sown, collected - sown as "left" from (
      select source.id as source_id,
        (select coalesce(sum(seeds), 0)::bigint from {access.collections()}
          where collection.source_id = source.id) as collected,
        (select coalesce(sum(seeds), 0)::bigint from {access.batches()}
          where batch.source_id = source.id) as sown
      from {access.sources()}) totals
    """
}

fn list_stock(_: Worker, paging: Paging) -> Page<Stock> {
  db.page<Stock>(stock(), "source_id", paging.page())
}
