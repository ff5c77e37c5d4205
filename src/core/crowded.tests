// Tries the planner on drawn nurseries that have eight sites and usually too few trays for them,
// and looks for a need that could have had more.
import random { Rng }
import ./counts { Count }
import ./drawing { Nursery, SpeciesChoices, between, exactly, random_species }
import ./elevation
import ./growth { Days }
import ./matching { Need, Priority }
import ./outlook { BatchRecords, Outlook, SourceRecords }
import ./planning { Plan, Season }
import ./samples { day }
import ./window { Window }

// Batches were sown on day 0.
const today = 300

// A species' three origins have ranges that overlap. Some have mature plants, and some have no seed
// left.
fn random_source(edit rng: Rng, id: Int) -> SourceRecords {
  var batches = List<BatchRecords>()
  if rng.chance(0.5) {
    plants = rng.between(300, 3000)
    history = samples.sown(plants * 2, [samples.sprouted(30, plants), samples.bagged(90, plants)])
    batches.push(BatchRecords { id: id % 3, trays: 1, history })
  }

  low = rng.between(1800, 2600)
  range = elevation.Range { min: low, max: low + rng.between(300, 900) }
  seeds_left = if rng.chance(0.25) { 0 } else { rng.between(1000, 20_000) }
  SourceRecords { id, range, seeds_left, batches }
}

const species_choices = SpeciesChoices {
  sources_each: 3,
  germination_days: between(10, 30),
  tray_days: between(20, 60),
  bag_days: between(60, 180),
  seeds_per_tray: between(50, 200),
  germination_percent: between(50, 95),
  bag_percent: exactly(85),
}

fn random_season(edit rng: Rng, starts: Int, sites: Int) -> Season {
  var needs = List<Need>()
  for site_id in 0..sites {
    at = rng.between(2000, 3000)
    for species_id in 0..3 {
      (priority, plants) = (rng.between(1, 5), rng.between(300, 4000))
      if rng.chance(0.7) {
        needs.push(Need {
          site_id,
          species_id,
          elevation: at,
          priority,
          plants,
          dispatched: rng.below(2) * 400,
        })
      }
    }
  }

  Season { planting: Window { starts: day(starts), ends: day(starts + 60) }, needs }
}

// Its last season is the crowded one. Some have a small one before that.
fn crowded_nursery(seed: u64) -> Nursery {
  var rng = random.new(seed), seasons = List<Season>()
  outlooks = random_species(edit rng, 3, species_choices, random_source)
  starts = rng.between(430, 630)
  if rng.chance(0.3) { seasons.push(random_season(edit rng, starts - 30, 2)) }
  trays = rng.between(40, 120)
  seasons.push(random_season(edit rng, starts, 8))
  Nursery { outlooks, trays, seasons, today }
}

// Returns the plants that the last season's plan covers at priorities 1 to 5, if it only lists
// needs up to `worst`.
fn covered(take nursery: Nursery, worst: Priority) -> List<Int> {
  last = nursery.seasons.size - 1
  nursery.seasons[last].needs.retain(need => need.priority <= worst)
  made = nursery.plan(last)
  List.filled_by(5, at => {
    made.outcomes
      .filter(outcome => outcome.need.priority == at + 1)
      .sum(outcome => outcome.allocations.sum(it => it.plants))
  })
}

test "nobody gets a better plan by hiding the less urgent needs" (seed: u64) {
  nursery = crowded_nursery(seed)
  with_all = covered(nursery, 5)
  for worst in 1..5 { expect with_all >= covered(nursery, worst) }
}

// The crowded season has the seed and the benches to itself.
fn one_crowded_season(seed: u64) -> Nursery {
  nursery = crowded_nursery(seed)
  Nursery { ..nursery, seasons: copy nursery.seasons.last_items(1) }
}

// Expects that no site would gain by one more plant, from any source that has the seed and the room
// for it.
fn Nursery.check_no_gain(self, has_room: fn(Plan, Outlook) -> Bool) {
  made = @plan(0)
  given = made.outcomes
    .flat_map(it => it.allocations)
    .map(it => matching.Supply { ..it.supply, plants: it.plants })

  for source in @outlooks {
    if source.rates().plants_from(unsown(made, source)) == 0 or not has_room(made, source) {
      continue
    }

    Outlook { source_id, species_id, range, .. } = source
    one_more = matching.Supply { source_id, species_id, range, basis: :sowing, plants: 1 }
    expect matching.allocate(given + [one_more], @seasons[0].needs).sum(it => it.plants)
      == given.sum(it => it.plants)
  }
}

fn unsown(made: Plan, source: Outlook) -> Count {
  source.seeds_left
    - made.sowings.filter(it => it.source_id == source.source_id).sum(it => it.seeds)
}

test "no need goes short while seed and a tray that would help it stand idle" (seed: u64) {
  nursery = one_crowded_season(seed)
  nursery.check_no_gain(
    (made, source) => has_idle_tray(made, nursery.trays, source.days, nursery.seasons[0].planting)
  )
}

test "no need goes short while seed that would help it fits in a tray that's offered" (seed: u64) {
  one_crowded_season(seed).check_no_gain((made, source) => made.sowings.any(sowing => {
    seeds = min(sowing.trays * source.seeds_per_tray, sowing.seeds + unsown(made, source))
    sowing.source_id == source.source_id and source.rates().plants_from(seeds) > sowing.plants
  }))
}

// Whether a tray stays empty for long enough to raise this species, in time for the season.
fn has_idle_tray(made: Plan, trays: Int, days: Days, planting: Window) -> Bool {
  var idle_days = 0
  for on in day(today).day_number()..planting.ends.day_number() - days.bags {
    there =
      made.sowings.filter(it => it.sow_on <= on <= it.sow_on + it.days.germination + it.days.trays)
    idle_days = if there.sum(it => it.trays) < trays { idle_days + 1 } else { 0 }
    if idle_days > days.germination + days.trays { return true }
  }

  false
}
