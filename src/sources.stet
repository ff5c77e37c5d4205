// Seed sources. Each is one species from one origin, with the elevations that its seedlings suit.
import error
import format { Flat }
import json { Json }
import sql { Row }
import server/db { Page, Tx }
import server/http { Created, Patch }
import server/row_ids { Id }
import server/verbs { Verbs }
import ./access { Forester, Sources, Worker }
import ./core/elevation
import ./fields { Name, Paging }
import ./species { Species }

pub fn add_routes(edit router: http.Router<Text>) {
  router.read("GET /sources", list_sources)
  router.change("POST /sources", create_source)
  router.change("PATCH /sources/:id", change_source)
}

pub data Details is Json, Row { origin: Name, elevation_m: elevation.Range }
pub data Source is Json, Row { id: Id<Sources>, species_id: Int, details: Flat<Details> }

fn list_sources(_: Worker, paging: Paging) -> Page<Source> {
  db.page<Source>(access.sources(), "id", paging.page())
}

data NewSource is Json { species_id: Int, details: Flat<Details> }

fn create_source(by: Forester, edit tx: Tx, new: NewSource) -> Created<Source> {
  _ = fields.known("species_id", tx.find<Species>(access.species(), new.species_id))
  Details { origin, elevation_m } = new.details.value
  Created(
    tx.execute_one<Source>("""
      insert into {access.sources_for(by)} (species_id, origin, min_elevation_m, max_elevation_m)
      values ({new.species_id}, {origin}, {elevation_m.min}, {elevation_m.max})
      on conflict (species_id, origin) do nothing returning *
      """)
      else fail error.conflict("the species already has that origin", code: "name_taken")
  )
}

fn change_source(by: Forester, edit tx: Tx, id: Int, patch: Patch<Details>) -> Source {
  before = error.found(tx.find<Source>(access.sources(), id))
  after = Source { ..before, details: Flat(patch.applied_to(before.details.value)) }
  tx.save(access.sources_for(by), before, after)
  after
}
