// Planting seasons, and the plants that each site needs in them.
import error
import format { Flat }
import json { Json }
import sql { Row }
import time { Date }
import server/db { Page, Tx }
import server/http { Created, Patch }
import server/row
import server/row_ids { Id }
import server/verbs { Verbs }
import ./access { Forester, Seasons, Worker }
import ./calendar
import ./core/counts { Several }
import ./core/matching { Priority }
import ./core/window { Window }
import ./fields { Name, Paging }
import ./sites { Site }
import ./species { Species }

pub fn add_routes(edit router: http.Router<Text>) {
  router.read("GET /seasons", list_seasons)
  router.change("POST /seasons", create_season)
  router.change("PATCH /seasons/:id", change_season)
  router.query("GET /seasons/:id/needs", list_needs)
  router.change("PUT /seasons/:id/sites/:site_id/needs/:species_id", set_need)
  router.change("DELETE /seasons/:id/sites/:site_id/needs/:species_id", delete_need)
}

pub data Details is Json, Row { name: Name, planting: Window }
pub data Season is Json, Row { id: Id<Seasons>, details: Flat<Details> }

pub fn find(edit tx: Tx, id: Int) -> Season { error.found(tx.find<Season>(access.seasons(), id)) }

// The nursery's present stock says nothing of a season that's past.
pub fn check_not_over(planting: Window, today: Date) {
  if planting.ends < today {
    fail error.conflict("its planting has ended", code: "season_over")
  }
}

fn list_seasons(_: Worker, paging: Paging) -> Page<Season> {
  db.page<Season>(access.seasons(), "id", paging.page())
}

fn check_in_reach(planting: Window) {
  if planting.ends.day_number() > calendar.today().day_number() + window.most_days_ahead {
    fail error.with_field(error.bad_request("has to be within ten years"), "planting.ends")
  }
}

fn create_season(by: Forester, edit tx: Tx, new: Details) -> Created<Season> {
  check_in_reach(new.planting)
  Created(
    tx.execute_one<Season>("""
      insert into {access.seasons_for(by)} (name, planting_starts, planting_ends)
      values ({new.name}, {new.planting.starts}, {new.planting.ends})
      on conflict (name) do nothing returning *
      """)
      else fail fields.name_taken()
  )
}

fn change_season(by: Forester, edit tx: Tx, id: Int, patch: Patch<Details>) -> Season {
  before = find(edit tx, id)
  after = Season { id: before.id, details: Flat(patch.applied_to(before.details.value)) }
  check_in_reach(after.details.value.planting)
  tx.save(access.seasons_for(by), before, after)
  after
}

data Need is Json, Row { site_id: Int, species_id: Int, plants: Several, priority: Priority }

fn list_needs(_: Worker, edit tx: Tx, id: Int, paging: Paging) -> Page<Need> {
  _ = find(edit tx, id)
  tx.page<Need>(access.needs().where("season_id = {id}"), "site_id, species_id", paging.page())
}

data Wanted is Json { plants: Several, priority: Priority = 3 }

fn set_need(
  by: Forester,
  edit tx: Tx,
  id: Int,
  site_id: Int,
  species_id: Int,
  wanted: Wanted,
) -> Need {
  _ = find(edit tx, id)
  _ = error.found(tx.find<Site>(access.sites(), site_id))
  _ = error.found(tx.find<Species>(access.species(), species_id))
  row.required(tx.execute_one<Need>("""
    insert into {access.needs_for(by)} (season_id, site_id, species_id, plants, priority)
    values ({id}, {site_id}, {species_id}, {wanted.plants}, {wanted.priority})
    on conflict (season_id, site_id, species_id)
      do update set plants = excluded.plants, priority = excluded.priority
    returning *
    """))
}

fn delete_need(by: Forester, edit tx: Tx, id: Int, site_id: Int, species_id: Int) {
  tx.must_change("""
    delete from {access.needs_for(by)}
    where season_id = {id} and site_id = {site_id} and species_id = {species_id}
    """)
}
