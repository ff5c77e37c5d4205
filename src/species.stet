// The species that the nursery raises.
import error
import format { Flat }
import json { Json }
import sql { Row }
import server/db { Page, Tx }
import server/http { Created, Patch }
import server/row_ids { Id }
import server/verbs { Verbs }
import ./access { AllSpecies, Forester, Worker }
import ./core/growth { Days, Estimates, SeedsPerTray }
import ./fields { Name, Paging }

pub fn add_routes(edit router: http.Router<Text>) {
  router.read("GET /species", list_species)
  router.change("POST /species", create_species)
  router.change("PATCH /species/:id", change_species)
}

pub data Details is Json, Row {
  name: Name,
  seeds_per_tray: SeedsPerTray,
  days: Days,
  survival_percent: Estimates,
}

pub data Species is Json, Row { id: Id<AllSpecies>, details: Flat<Details> }

fn list_species(_: Worker, paging: Paging) -> Page<Species> {
  db.page<Species>(access.species(), "id", paging.page())
}

fn create_species(by: Forester, edit tx: Tx, new: Details) -> Created<Species> {
  Details { name, seeds_per_tray, days, survival_percent } = new
  Created(
    tx.execute_one<Species>("""
      insert into {access.species_for(by)} (
        name, seeds_per_tray, germination_days, tray_days, bag_days,
        germination_percent, tray_percent, bag_percent)
      values (
        {name}, {seeds_per_tray}, {days.germination}, {days.trays}, {days.bags},
        {survival_percent.germination}, {survival_percent.trays}, {survival_percent.bags})
      on conflict (name) do nothing returning *
      """)
      else fail fields.name_taken()
  )
}

fn change_species(by: Forester, edit tx: Tx, id: Int, patch: Patch<Details>) -> Species {
  before = error.found(tx.find<Species>(access.species(), id))
  after = Species { id: before.id, details: Flat(patch.applied_to(before.details.value)) }
  tx.save(access.species_for(by), before, after)
  after
}
