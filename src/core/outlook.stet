// What can be expected of each seed source, going by the nursery's records.
import ./counts { Count, Several }
import ./elevation
import ./growth { Days, Estimates, SeedsPerTray }
import ./ledger { History }
import ./progress { Progress }
import ./survival { Learned, Observation, Rates }

pub data BatchRecords { id: Int, trays: Several, history: History }

pub data SourceRecords {
  id: Int,
  range: elevation.Range,
  seeds_left: Count,
  batches: List<BatchRecords>,
}

pub data SpeciesRecords {
  id: Int,
  days: Days,
  seeds_per_tray: SeedsPerTray,
  estimates: Estimates,
  sources: List<SourceRecords>,
}

pub data Growing { id: Int, trays: Several, progress: Progress }
pub data Survival { germination: Learned, trays: Learned, bags: Learned }

pub data Outlook {
  source_id: Int,
  species_id: Int,
  range: elevation.Range,
  days: Days,
  seeds_per_tray: SeedsPerTray,
  seeds_left: Count,
  batches: List<Growing>,
  survival: Survival,
}

pub fn Outlook.rates(self) -> Rates {
  Survival { germination, trays, bags } = @survival
  Rates { germination: germination.survival, trays: trays.survival, bags: bags.survival }
}

pub fn Outlook.ready_by(self, day: Int, today: Int) -> Count {
  @batches.sum(batch => batch.progress.ready_by(day, @rates(), today))
}

// The trays that the recorded batches will hold on a day that's today or later.
pub spec fn trays_held(outlooks: [Outlook], day: Int, today: Int) -> Int {
  outlooks.sum(source => source.batches.sum(batch => batch.trays_on(day, today)))
}

pub spec fn Growing.trays_on(self, day: Int, today: Int) -> Int {
  is_emptied = @progress.germination.watched == survival.whole and @progress.tally.in_trays == 0
  if not is_emptied and (day <= @progress.bagging_due or day <= today) { @trays } else { 0 }
}

// Each source starts from what the species' other sources have shown, which in turn starts from the
// forester's estimate. So a new origin borrows from the rest until it has records of its own.
fn learn_stage(
  estimate: growth.Percent,
  by_source: [List<Growing>],
  stage: fn(Progress) -> Observation,
) -> List<Learned> {
  seen = by_source.map(batches => batches.map(batch => stage(batch.progress)))
  List.filled_by(seen.size, at => {
    others = (seen[..at] + seen[at + 1..]).flat_map(observations => observations)
    expected = survival.learn(survival.from_percent(estimate), others).survival
    survival.learn(expected, seen[at])
  })
}

// Returns an outlook for each of the species' sources.
pub fn assess(species: SpeciesRecords) -> List<Outlook> {
  var by_source = List<List<Growing>>()
  for source in species.sources {
    by_source.push(source.batches.map(batch => Growing {
      id: batch.id,
      trays: batch.trays,
      progress: Progress.of(batch.history, species.days),
    }))
  }

  germination = learn_stage(species.estimates.germination, by_source, batch => batch.germination)
  trays = learn_stage(species.estimates.trays, by_source, batch => batch.trays)
  bags = learn_stage(species.estimates.bags, by_source, batch => batch.bags)
  List.filled_by(species.sources.size, at => Outlook {
    source_id: species.sources[at].id,
    species_id: species.id,
    range: species.sources[at].range,
    days: species.days,
    seeds_per_tray: species.seeds_per_tray,
    seeds_left: species.sources[at].seeds_left,
    batches: by_source[at],
    survival: Survival { germination: germination[at], trays: trays[at], bags: bags[at] },
  })
}
