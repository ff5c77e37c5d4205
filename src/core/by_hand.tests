// Compares plans with the schedule that a nursery would try by hand, which is worked out here a
// tray at a time.
import random { Rng }
import time { Date }
import ./bookings { Sowing }
import ./counts { Count, Several }
import ./drawing { SpeciesChoices, between, exactly, random_species }
import ./elevation
import ./matching { Need }
import ./outlook { BatchRecords, Outlook, SourceRecords }
import ./planning { Plan, Season }
import ./samples { day }
import ./window { Window }

// Batches were sown on day 0.
const today = 10

// A species' first source only suits sites at 0 m, and its second those at 1 m. Both have plenty of
// seed, so there's no choice of what to sow. Some have a tray on the benches.
fn random_source(edit rng: Rng, id: Int) -> SourceRecords {
  var batches = List<BatchRecords>()
  if rng.chance(0.2) {
    batches.push(BatchRecords { id: id % 2, trays: 1, history: samples.sown(50, []) })
  }

  range = elevation.Range { min: id % 2, max: id % 2 }
  SourceRecords { id, range, seeds_left: 1_000_000, batches }
}

const species_choices = SpeciesChoices {
  sources_each: 2,
  germination_days: between(5, 30),
  tray_days: between(5, 70),
  bag_days: between(30, 150, step: 30),  // So that species often tie on these.
  seeds_per_tray: between(50, 200),
  germination_percent: between(50, 100),
  bag_percent: exactly(85),
}

fn random_need(edit rng: Rng, site_id: Int) -> Need {
  (species_id, elevation) = (rng.below(4), rng.below(2))
  (priority, plants) = (rng.between(1, 5), rng.between(1, 600))
  Need { site_id, species_id, elevation, priority, plants, dispatched: 0 }
}

// The trays that the batches and an earlier season's plan leave free on each day.
fn free_trays(outlooks: [Outlook], trays: Count, sowings: [Sowing]) -> List<Int> {
  List.filled_by(400, on => {
    number = day(on).day_number()
    booked =
      sowings.filter(it => it.sow_on <= number <= it.sow_on + it.days.germination + it.days.trays)
    held = outlooks.sum(it => if on <= it.days.germination + it.days.trays {
      it.batches.size
    } else {
      0
    })

    trays - held - booked.sum(it => it.trays)
  })
}

// Returns the plants that the season wants of a source, less its stock.
fn to_sow(source: Outlook, earlier: Plan, season: Season) -> Int {
  needs = season.needs.filter(it => it.species_id * 2 + it.elevation == source.source_id)
  promised = earlier.outcomes
    .flat_map(outcome => outcome.allocations)
    .filter(it => it.supply.source_id == source.source_id and it.supply.basis is :stock)
  ready = source.ready_by(season.planting.ends.day_number() - 1, day(today).day_number())
  needs.sum(it => it.plants) - (ready - promised.sum(it => it.plants))
}

fn fits_by_hand(outlooks: [Outlook], take free: List<Int>, earlier: Plan, season: Season) -> Bool {
  ends = season.planting.ends.day_number()
  for source in outlooks.sorted_by(it => (-it.days.bags, -it.days.germination - it.days.trays)) {
    wanted = to_sow(source, earlier, season)
    stay = source.days.germination + source.days.trays

    var seeds = 0, on = today
    while source.rates().plants_from(seeds) < wanted {
      while free[on..on + stay + 1].any(trays => trays <= 0) { on += 1 }
      if day(on + stay + source.days.bags).day_number() >= ends { return false }
      for at in on..on + stay + 1 { free[at] -= 1 }
      seeds += source.seeds_per_tray
    }
  }

  true
}

// Gives each source a second one for the same sites. That has a few leftover seeds, or else plenty
// that yield less, so by hand it's never sown.
fn worse_sources(edit rng: Rng, outlooks: [Outlook]) -> List<Outlook> {
  outlooks.map(source => {
    var worse = Outlook { ..source, source_id: -1 - source.source_id, batches: [] }
    if rng.chance(0.5) {
      worse.seeds_left = rng.below(50)
    } else {
      worse.survival.germination.survival /= 2
    }

    worse
  })
}

// `first` is the plan of the `earlier` season, and `free` the trays that it leaves.
data Trial {
  outlooks: List<Outlook>,
  worse: List<Outlook>,
  trays: Count,
  earlier: Season,
  first: Plan,
  free: List<Int>,
}

fn Trial.new(edit rng: Rng, has_worse_seed: Bool) -> Trial {
  outlooks = random_species(edit rng, 4, species_choices, random_source)
  (trays, ends) = (rng.between(4, 20), rng.between(150, 260))
  earlier = Season {
    planting: Window { starts: day(ends - 30), ends: day(ends) },
    needs: [random_need(edit rng, 0)],
  }

  worse = if has_worse_seed { worse_sources(edit rng, outlooks) } else { List<Outlook>() }
  first = planning.plan(worse + outlooks, trays, [], earlier, day(today))
  Trial { outlooks, worse, trays, earlier, first, free: free_trays(outlooks, trays, first.sowings) }
}

fn Trial.fits(self, season: Season) -> Bool { fits_by_hand(@outlooks, @free, @first, season) }

fn Trial.plan(self, season: Season) -> Plan {
  planning.plan(@worse + @outlooks, @trays, [@earlier], season, day(today))
}

// Draws a need for each site, and keeps those that still fit.
fn Trial.season_that_fits(self, edit rng: Rng, sites: Int) -> Season {
  starts = @earlier.planting.ends
  ends = Date.from_day_number(starts.day_number() + rng.between(1, 60))
  var season = Season { planting: Window { starts, ends }, needs: [] }
  for site_id in 0..sites {
    season.needs.push(random_need(edit rng, site_id))
    if not @fits(season) { _ = season.needs.pop() }
  }

  season
}

test "no need is left short if all that the season wants sown fits by hand" (seed: u64) {
  var rng = random.new(seed)
  trial = Trial(edit rng, has_worse_seed: each(false, true))

  // This many sites leave the benches nearly full.
  made = trial.plan(trial.season_that_fits(edit rng, 20))
  expect made.outcomes.sum(outcome => outcome.uncovered) == 0
}

// Returns what the need gets by adding a tray at a time, until one doesn't fit.
fn Trial.part_that_fits(self, better: Season, need: Need) -> Int {
  source = @outlooks[need.species_id * 2 + need.elevation]
  var part = 0, seeds = 0
  while part < need.plants {
    spare = source.rates().plants_from(seeds) - to_sow(source, @first, better)
    seeds += source.seeds_per_tray
    plants = Several.of(min(spare, need.plants)) else continue
    if not @fits(Season { ..better, needs: better.needs + [Need { ..need, plants }] }) { break }
    part = plants
  }

  part
}

test "the next priority gets the part that fits by hand beside the better ones" (seed: u64) {
  var rng = random.new(seed)
  trial = Trial(edit rng, has_worse_seed: each(false, true))
  var season = trial.season_that_fits(edit rng, 6)
  for edit need in season.needs { need.priority = rng.between(1, 3) }

  next = Need { ..random_need(edit rng, 6), priority: 4, plants: rng.between(1, 4000) }
  (at, part) = (season.needs.size, trial.part_that_fits(season, next))
  season.needs.push(next)
  season.needs.push(Need { ..random_need(edit rng, 7), priority: 5 })

  outcomes = trial.plan(season).outcomes
  expect outcomes[..at].all(outcome => outcome.uncovered == 0)
  expect next.plants - outcomes[at].uncovered >= part
}
