// Which batch goes to which site on which day. Like the plan, it's worked out afresh from the
// records each time, and reserves nothing.
import json { Json }
import time { Date }
import server/db { Tx }
import server/http { Request }
import server/row
import server/verbs { Verbs }
import ./access { Worker }
import ./calendar
import ./core/delivery { Labor, Line, Schedule, Trip, Unplanted }
import ./core/planning
import ./core/window { Window }
import ./crews
import ./fields { Name }
import ./nursery { Label, Nursery }
import ./plans { Inputs }

pub fn add_routes(edit router: http.Router<Text>) {
  router.read("GET /seasons/:id/deliveries", show_deliveries)
}

fn load(edit tx: Tx, id: Int, today: Date) -> (Inputs, Labor) {
  inputs = plans.load(edit tx, id, today)
  dispatched_today = row.required(tx.one<Size>("""
    select coalesce(sum(count), 0) from {access.entries()}
    where season_id = {id} and date = {today} and kind = 'dispatched'
    """))
  crew = crews.of_season(edit tx, id)
  labor = Labor { planting: inputs.season.planting, crew, dispatched_today }
  (inputs, labor)
}

// It has either a `batch_id` or a `sow_on`.
data Delivery {
  date: Date,
  site_id: Int,
  site: Text,
  species_id: Int,
  species: Text,
  source_id: Int,
  origin: Text,
  plants: Int,
  batch_id: Int?,
  sow_on: Date?,
}

data Deliveries is Json {
  as_of: Date,
  planting: Window,
  deliveries: List<Delivery>,
  unplanted: List<Unplanted>,
  plants_per_day_needed: Int?,
}

fn show_deliveries(_: Worker, request: Request, id: Int) -> Deliveries {
  today = calendar.today()
  (inputs, labor) = db.snapshot(tx => load(edit tx, id, today))
  request.compute(() => Deliveries.of(inputs, labor, today))
}

fn Deliveries.of(inputs: Inputs, labor: Labor, today: Date) -> Deliveries {
  claim result.shows(schedule_for(inputs, labor, today))

  found = schedule_for(inputs, labor, today)
  site_names = Map.of(inputs.sites, site => (site.id.value, site.details.value.name))
  Deliveries {
    as_of: today,
    planting: labor.planting,
    deliveries: found.lines.map(line => Delivery.of(line, site_names, inputs.nursery)),
    unplanted: found.unplanted,
    plants_per_day_needed: found.limit_needed,
  }
}

fn schedule_for(inputs: Inputs, labor: Labor, today: Date) -> Schedule {
  claim result == delivery.schedule(
    inputs.nursery.outlooks(),
    planning.plan_with_earlier(
      inputs.nursery.outlooks(),
      inputs.bench_trays,
      inputs.earlier,
      inputs.season,
      today,
    ).0,
    planning.plan(
      inputs.nursery.outlooks(),
      inputs.bench_trays,
      inputs.earlier,
      inputs.season,
      today,
    ),
    labor,
    today.day_number(),
  )

  outlooks = inputs.nursery.outlooks()
  (earlier, made) =
    planning.plan_with_earlier(outlooks, inputs.bench_trays, inputs.earlier, inputs.season, today)
  delivery.schedule(outlooks, earlier, made, labor, today.day_number())
}

fn Delivery.of(line: Line, site_names: Map<Int, Name>, names: Nursery) -> Delivery {
  claim result.shows(line)

  Trip { day, site_id, species_id, source_id, raised } = line.trip
  Label { species, origin } = names.label(source_id)
  Delivery {
    date: Date.from_day_number(day),
    site_id,
    site: site_names.get(site_id) else panic("each need has its site"),
    species_id,
    species,
    source_id,
    origin,
    plants: line.plants,
    batch_id: if raised is :batch(id) { id } else { none },
    sow_on: if raised is :sowing(on) { Date.from_day_number(on) } else { none },
  }
}

// So what's proved of a schedule is true of the reply.
spec fn Deliveries.shows(self, found: Schedule) -> Bool {
  @unplanted == found.unplanted
    and @deliveries.size == found.lines.size
    and every at, it in @deliveries { it.shows(found.lines[at]) }
}

spec fn Delivery.shows(self, line: Line) -> Bool {
  @date.day_number() == line.trip.day
    and @site_id == line.trip.site_id
    and @species_id == line.trip.species_id
    and @source_id == line.trip.source_id
    and @plants == line.plants
    and match line.trip.raised {
      :batch(id) => @batch_id == id and @sow_on is none
      :sowing(on) => @batch_id is none and @sow_on is some(date) and date.day_number() == on
    }
}
