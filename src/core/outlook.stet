// What can be expected of each seed source, going by the nursery's records.
import ./counts { Count, Several }
import ./elevation
import ./growth { Days, Estimates, SeedsPerTray }
import ./ledger { History }
import ./progress { Progress }
import ./survival { Learned, Observation, Rates }

pub data BatchRecords { id: Int, trays: Several, history: History }

pub data SourceRecords {
  id: Int,
  range: elevation.Range,
  seeds_left: Count,
  batches: List<BatchRecords>,
}

pub data SpeciesRecords {
  id: Int,
  days: Days,
  seeds_per_tray: SeedsPerTray,
  estimates: Estimates,
  sources: List<SourceRecords>,
}

pub data Growing { id: Int, trays: Several, progress: Progress }
pub data Survival { germination: Learned, trays: Learned, bags: Learned }

pub data Outlook {
  source_id: Int,
  species_id: Int,
  range: elevation.Range,
  days: Days,
  seeds_per_tray: SeedsPerTray,
  seeds_left: Count,
  batches: List<Growing>,
  survival: Survival,
}

pub fn Outlook.rates(self) -> Rates {
  Survival { germination, trays, bags } = @survival
  Rates { germination: germination.survival, trays: trays.survival, bags: bags.survival }
}

pub fn Outlook.ready_by(self, day: Int, today: Int) -> Count {
  @batches.sum(batch => batch.progress.ready_by(day, @rates(), today))
}

// The trays that the recorded batches will hold on a day that's today or later.
pub spec fn trays_held(outlooks: [Outlook], day: Int, today: Int) -> Int {
  outlooks.sum(source => source.batches.sum(batch => batch.trays_on(day, today)))
}

pub spec fn Growing.trays_on(self, day: Int, today: Int) -> Int {
  is_emptied = @progress.germination.watched == survival.whole and @progress.tally.in_trays == 0
  if not is_emptied and (day <= @progress.bagging_due or day <= today) { @trays } else { 0 }
}

// Each source starts from what the species' other sources have shown, which in turn starts from the
// forester's estimate. So a new origin borrows from the rest until it has records of its own.
fn learn_stage(
  estimate: growth.Percent,
  by_source: [List<Growing>],
  stage: fn(Progress) -> Observation,
) -> List<Learned> {
  seen = by_source.map(batches => batches.map(batch => stage(batch.progress)))
  List.filled_by(seen.size, at => {
    others = (seen[..at] + seen[at + 1..]).flat_map(observations => observations)
    expected = survival.learn(survival.from_percent(estimate), others).survival
    survival.learn(expected, seen[at])
  })
}

// Returns an outlook for each source, by species.
pub fn assess_all(records: [SpeciesRecords]) -> List<Outlook> {
  claim if succeeds { are_of(result, records) }
  claim if every species in records { species.adds_up() } { succeeds }

  var outlooks = List<Outlook>()
  for species in records {
    more = assess(species)
    proof holds_what_is_on_record(more, species)
    outlooks.append(more)
  }

  outlooks
}

// Returns an outlook for each of the species' sources.
pub fn assess(species: SpeciesRecords) -> List<Outlook> {
  claim if succeeds {
    result.size == species.sources.size
      and every at, it in result { it.follows(species, species.sources[at]) }
  }

  claim if species.adds_up() { succeeds }

  var by_source = List<List<Growing>>()
  for source in species.sources {
    by_source.push(source.batches.map(batch => Growing {
      id: batch.id,
      trays: batch.trays,
      progress: Progress.of(batch.history, species.days),
    }))
  }

  germination = learn_stage(species.estimates.germination, by_source, batch => batch.germination)
  trays = learn_stage(species.estimates.trays, by_source, batch => batch.trays)
  bags = learn_stage(species.estimates.bags, by_source, batch => batch.bags)
  List.filled_by(species.sources.size, at => Outlook {
    source_id: species.sources[at].id,
    species_id: species.id,
    range: species.sources[at].range,
    days: species.days,
    seeds_per_tray: species.seeds_per_tray,
    seeds_left: species.sources[at].seeds_left,
    batches: by_source[at],
    survival: Survival { germination: germination[at], trays: trays[at], bags: bags[at] },
  })
}

pub spec fn Outlook.follows(self, species: SpeciesRecords, source: SourceRecords) -> Bool {
  @source_id == source.id
    and @species_id == species.id
    and @range == source.range
    and @days == species.days
    and @seeds_per_tray == species.seeds_per_tray
    and @seeds_left == source.seeds_left
    and are_growing(@batches, source.batches, species.days)
}

spec fn are_growing(batches: [Growing], records: [BatchRecords], days: Days) -> Bool {
  batches.size == records.size and every at, batch in batches {
    batch.id == records[at].id
      and batch.trays == records[at].trays
      and batch.progress.follows(records[at].history, days)
  }
}

pub spec fn SpeciesRecords.adds_up(self) -> Bool {
  every source in @sources {
    every batch in source.batches { batch.history.adds_up() }
  }
}

// Each outlook is a source on record, and they leave out none of the trays on the benches.
pub spec fn are_of(outlooks: [Outlook], records: [SpeciesRecords]) -> Bool {
  outlooks.map(it => it.source_id)
      == records.flat_map(species => species.sources.map(source => source.id))
    and (every it in outlooks {
      any species in records {
        any source in species.sources { it.follows(species, source) }
      }
    })
    and every day: Int {
      every today: Int {
        trays_held(outlooks, day, today) == trays_on_record(records, day, today)
      }
    }
}

pub spec fn trays_on_record(records: [SpeciesRecords], day: Int, today: Int) -> Int {
  records.sum(species => species.trays_on(day, today))
}

spec fn SpeciesRecords.trays_on(self, day: Int, today: Int) -> Int {
  @sources.sum(source => source.batches.sum(batch => batch.trays_on(@days, day, today)))
}

// A batch holds all of its trays through the day that its bagging is due, or through today if that
// has passed, unless they've been emptied.
spec fn BatchRecords.trays_on(self, days: Days, day: Int, today: Int) -> Int {
  History { sown_on, entries, .. } = @history
  germination_ends = sown_on.day_number() + days.germination
  is_emptied =
    progress.is_germination_over(entries, germination_ends) and ledger.left_in(:trays, entries) == 0
  if not is_emptied and day <= max(germination_ends + days.trays, today) { @trays } else { 0 }
}

proof fn holds_what_is_on_record(outlooks: [Outlook], species: SpeciesRecords) {
  require outlooks.size == species.sources.size
  require every at, it in outlooks { it.follows(species, species.sources[at]) }
  claim every day: Int {
    every today: Int {
      trays_held(outlooks, day, today) == species.trays_on(day, today)
    }
  }
}
