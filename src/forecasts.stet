// The losses that have been learned, and the plants that will be ready for a season.
import format { Flat }
import json { Json }
import time { Date }
import server/db
import server/http { Request }
import server/verbs { Verbs }
import ./access { Worker }
import ./calendar
import ./core/outlook { Outlook }
import ./core/survival { Learned }
import ./core/window { Window }
import ./nursery { Label }
import ./seasons

pub fn add_routes(edit router: http.Router<Text>) {
  router.read("GET /losses", show_losses)
  router.read("GET /seasons/:id/projection", show_projection)
}

// Says which source a line of a report is about.
data Heading { source_id: Int, species_id: Int, label: Flat<Label> }

fn heading(outlook: Outlook, label: Label) -> Flat<Heading> {
  Flat(Heading { source_id: outlook.source_id, species_id: outlook.species_id, label: Flat(label) })
}

type Percent = Decimal(2)
data Loss { loss_percent: Percent, observed: Int }
data SourceLosses { heading: Flat<Heading>, germination: Loss, trays: Loss, bags: Loss }
data Losses is Json { sources: List<SourceLosses> }

fn Loss.of(learned: Learned) -> Loss {
  Loss {
    loss_percent: Percent.units(survival.whole - learned.survival),
    observed: learned.plants_observed,
  }
}

fn show_losses(_: Worker, request: Request) -> Losses {
  records = db.snapshot(tx => nursery.load(edit tx))
  request.compute(() => Losses {
    sources: records.outlooks().map(source => SourceLosses {
      heading: heading(source, records.label(source.source_id)),
      germination: Loss.of(source.survival.germination),
      trays: Loss.of(source.survival.trays),
      bags: Loss.of(source.survival.bags),
    }),
  })
}

data SourceProjection {
  heading: Flat<Heading>,
  in_trays: Int,
  in_bags: Int,
  ready_at_start: Int,
  ready_before_end: Int,
}

data Projection is Json { as_of: Date, planting: Window, sources: List<SourceProjection> }

fn show_projection(_: Worker, request: Request, id: Int) -> Projection {
  (season, records) = db.snapshot(tx => (seasons.find(edit tx, id), nursery.load(edit tx)))
  (planting, as_of) = (season.details.value.planting, calendar.today())
  seasons.check_not_over(planting, as_of)

  today = as_of.day_number()
  lines = request.compute(() => records.outlooks().map(source => SourceProjection {
    heading: heading(source, records.label(source.source_id)),
    in_trays: source.batches.sum(batch => batch.progress.tally.in_trays),
    in_bags: source.batches.sum(batch => batch.progress.tally.in_bags),
    ready_at_start: source.ready_by(planting.ready_for_start(), today),
    ready_before_end: source.ready_by(planting.last_ready_day(), today),
  }))

  Projection { as_of, planting, sources: lines }
}
