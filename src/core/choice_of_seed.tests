// Tries the planner where a species has sources of unequal yield, some with only a few seeds left.
import random { Rng }
import ./counts { Count }
import ./elevation
import ./growth { Days }
import ./matching { Need, Supply }
import ./outlook { Outlook, Survival }
import ./planning { Plan, Season }
import ./samples { day }
import ./survival { Learned, Share }
import ./window { Window }

fn learned(survival: Share) -> Learned { Learned { survival, plants_observed: 0 } }

// Three species have four sources each, which suit every site. There's only time for one turn on
// the benches, and a full tray gives a whole number of plants.
fn simple_sources(edit rng: Rng) -> List<Outlook> {
  List.filled_by(12, source_id => Outlook {
    source_id,
    species_id: source_id / 4,
    range: elevation.Range { min: 0, max: 4 },
    days: Days { germination: 20, trays: 40, bags: 120 },
    seeds_per_tray: 100,
    seeds_left: rng.below([20, 250, 2000][rng.below(3)]),
    batches: [],
    survival: Survival {
      germination: learned(rng.between(10, 100) * 100),
      trays: learned(10_000),
      bags: learned(10_000),
    },
  })
}

// Each species has one need, and each need its own priority.
fn simple_season(edit rng: Rng) -> Season {
  first = rng.below(3)
  needs = List.filled_by(3, at => {
    (species_id, plants) = ((first + at) % 3, rng.between(1, 600))
    Need { site_id: 0, species_id, elevation: 0, priority: at + 1, plants, dispatched: 0 }
  })

  Season { planting: Window { starts: day(170), ends: day(200) }, needs }
}

// Returns the plants of each tray that the species' seed could fill, with the most first.
fn best_trays(outlooks: [Outlook], species_id: Int) -> List<Int> {
  var trays = List<Int>()
  for source in outlooks.filter(it => it.species_id == species_id) {
    for sown in 0..source.seeds_left by 100 {
      trays.push(source.rates().plants_from(min(source.seeds_left - sown, 100)))
    }
  }

  trays.sorted().reversed()
}

test "each need in turn gets the trays that give it the most, and no more of them" (seed: u64) {
  var rng = random.new(seed), free = rng.between(1, 25)
  outlooks = simple_sources(edit rng)
  made = planning.plan(outlooks, free, [], simple_season(edit rng), day(0))
  for outcome in made.outcomes {
    var wanted: Int = outcome.need.plants
    for plants in best_trays(outlooks, outcome.need.species_id) {
      if wanted == 0 or free == 0 or plants == 0 { break }
      wanted -= min(plants, wanted)
      free -= 1
    }

    expect outcome.uncovered == wanted
  }
}

test "where everything fits, the best yield is used first, leftovers included" (seed: u64) {
  var rng = random.new(seed)
  (outlooks, season) = (simple_sources(edit rng), simple_season(edit rng))
  roomy = planning.plan(outlooks, 999, [], season, day(0))
  for trays in [999, roomy.sowings.sum(it => it.trays)] {
    made = planning.plan(outlooks, trays, [], season, day(0))
    for worse in outlooks.filter(it => seeds_of(made, it) > 0) {
      for better in outlooks.filter(it => it.species_id == worse.species_id) {
        rates = better.rates()
        expect rates.germination <= worse.rates().germination
          or rates.plants_from(seeds_of(made, better)) == rates.plants_from(better.seeds_left)
      }
    }
  }
}

fn seeds_of(made: Plan, source: Outlook) -> Count {
  made.sowings.filter(it => it.source_id == source.source_id).sum(it => it.seeds)
}

// Their ranges overlap, the species take different times, and plants are rounded at each stage.
fn mixed_sources(edit rng: Rng) -> List<Outlook> {
  days = List.filled_by(3, _ => {
    Days { germination: 20, trays: rng.between(10, 60), bags: rng.between(60, 180) }
  })

  simple_sources(edit rng).map(source => Outlook {
    ..source,
    range: elevation.Range { min: rng.below(3), max: 2 + rng.below(3) },
    days: days[source.species_id],
    survival: Survival { ..source.survival, trays: learned(9000), bags: learned(8500) },
  })
}

fn mixed_season(edit rng: Rng) -> Season {
  needs = List.filled_by(15, at => {
    (priority, plants) = (rng.between(1, 5), rng.between(1, 200))
    Need { site_id: at / 3, species_id: at % 3, elevation: at / 3, priority, plants, dispatched: 0 }
  })

  starts = rng.between(200, 320)
  Season { planting: Window { starts: day(starts), ends: day(starts + 60) }, needs }
}

// Returns the plants that these seeds of each source would cover, at priorities 1 to 5.
fn covered_by(seeds: [Count], outlooks: [Outlook], season: Season) -> List<Int> {
  supplies = outlooks.map(source => {
    Outlook { source_id, species_id, range, .. } = source
    plants = source.rates().plants_from(seeds[source_id])
    Supply { source_id, species_id, range, basis: :sowing, plants }
  })

  allocations = matching.allocate(supplies, season.needs)
  List.filled_by(5, at => allocations.filter(it => it.need.priority == at + 1).sum(it => it.plants))
}

test "no tray would cover more if it were sown with another source's spare seed" (seed: u64) {
  var rng = random.new(seed)
  (outlooks, season) = (mixed_sources(edit rng), mixed_season(edit rng))
  made = planning.plan(outlooks, rng.between(1, 10), [], season, day(0))
  sown = outlooks.map(source => seeds_of(made, source))
  covered = covered_by(sown, outlooks, season)
  for sowing in made.sowings {
    from = sowing.source_id
    for to, other in outlooks {
      if to == from or other.species_id != outlooks[from].species_id { continue }
      var seeds = copy sown
      seeds[from] -= sowing.seeds - (sowing.trays - 1) * 100
      seeds[to] = min(seeds[to] + 100, other.seeds_left)
      expect covered_by(seeds, outlooks, season) <= covered
    }
  }
}
