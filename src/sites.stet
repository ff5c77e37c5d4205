// The harvested areas that are to be replanted.
import error
import format { Flat }
import json { Json }
import sql { Row }
import server/db { Page, Tx }
import server/http { Created, Patch }
import server/row_ids { Id }
import server/verbs { Verbs }
import ./access { Forester, Sites, Worker }
import ./core/elevation { Meters }
import ./fields { Name, Paging }

pub fn add_routes(edit router: http.Router<Text>) {
  router.read("GET /sites", list_sites)
  router.change("POST /sites", create_site)
  router.change("PATCH /sites/:id", change_site)
}

pub data Details is Json, Row { name: Name, elevation_m: Meters }
pub data Site is Json, Row { id: Id<Sites>, details: Flat<Details> }

fn list_sites(_: Worker, paging: Paging) -> Page<Site> {
  db.page<Site>(access.sites(), "id", paging.page())
}

fn create_site(by: Forester, edit tx: Tx, new: Details) -> Created<Site> {
  Created(
    tx.execute_one<Site>("""
      insert into {access.sites_for(by)} (name, elevation_m) values ({new.name}, {new.elevation_m})
      on conflict (name) do nothing returning *
      """)
      else fail fields.name_taken()
  )
}

fn change_site(by: Forester, edit tx: Tx, id: Int, patch: Patch<Details>) -> Site {
  before = error.found(tx.find<Site>(access.sites(), id))
  after = Site { id: before.id, details: Flat(patch.applied_to(before.details.value)) }
  tx.save(access.sites_for(by), before, after)
  after
}
