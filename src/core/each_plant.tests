// A slow model for the tests of origins, lots and deliveries. It draws a small nursery, and follows
// each plant to the need that gets it, by the rules in NOTES.md. It works from the plans alone, and
// only borrows the projection from the code.
import random { Rng }
import ./drawing { Nursery, SpeciesChoices, between, exactly, random_species }
import ./elevation
import ./matching { Basis, Need }
import ./outlook { BatchRecords, SourceRecords }
import ./planning { Plan, Season }
import ./samples { day }
import ./window { Window }

// Batches were sown on day 0.
pub const today = 30

// It's bagged a few plants at a time, so they mature from well before today to well after it.
fn random_batch(edit rng: Rng, id: Int) -> BatchRecords {
  var history = samples.sown(40, [samples.sprouted(3, rng.between(20, 30))]), on = 3
  for _ in 0..rng.below(5) {
    on = min(on + rng.below(4) * 4, today)
    history.entries.push(samples.bagged(on, rng.between(3, 4)))
    match rng.below(8) {
      0 => history.entries.push(samples.died(on, :bags, 1))
      1 => history.entries.push(samples.sampled(on, :bags, 2, 3))
      2 => history.entries.push(samples.dispatched(on, 2))
      else => {}
    }
  }

  BatchRecords { id, trays: 1, history }
}

// A species' three origins have ranges that overlap.
fn random_source(edit rng: Rng, id: Int) -> SourceRecords {
  var batches = List<BatchRecords>()
  for at in 0..rng.below(4) { batches.push(random_batch(edit rng, id * 10 - at)) }

  range = elevation.Range { min: rng.below(3), max: 2 + rng.below(3) }
  SourceRecords { id, range, seeds_left: rng.below(3) * 30, batches }
}

const quick_species = SpeciesChoices {
  sources_each: 3,
  germination_days: exactly(2),
  tray_days: between(1, 4),
  bag_days: between(4, 18),
  seeds_per_tray: between(5, 15),
  germination_percent: exactly(90),
  bag_percent: between(70, 100),
}

fn random_season(edit rng: Rng) -> Season {
  var needs = List<Need>()
  for site_id in 0..5 {
    for species_id in 0..2 {
      (priority, plants, dispatched) = (rng.between(1, 5), rng.between(1, 30), rng.below(2) * 3)
      if rng.chance(0.6) {
        needs.push(Need { site_id, species_id, elevation: site_id, priority, plants, dispatched })
      }
    }
  }

  starts = today + rng.between(-5, 20)
  ends = max(starts + rng.below(25), today)
  Season { planting: Window { starts: day(starts), ends: day(ends) }, needs }
}

pub fn small_nursery(edit rng: Rng) -> Nursery {
  outlooks = random_species(edit rng, 2, quick_species, random_source)
  seasons = List.filled_by(3, _ => random_season(edit rng)).sorted_by(it => it.planting.ends)
  Nursery { outlooks, trays: rng.below(16), seasons, today }
}

// `lot` is its batch's id, or the day of its sowing. Days are numbered as a Date's are.
pub data Plant { ready_on: Int, source_id: Int, basis: Basis, lot: Int, need: Need? = none }

// Returns all of the stock and the season's own sown plants, less what the earlier seasons get.
// Each has the need that gets it, if any.
pub fn plants_for(nursery: Nursery, at: Size) -> List<Plant> {
  var plants = List<Plant>()
  for source in nursery.outlooks {
    for batch in source.batches {
      var counted = 0
      for ready_on in day(0).day_number()..day(100).day_number() {
        while counted < batch.progress.ready_by(ready_on, source.rates(), day(today).day_number()) {
          plants.push(Plant { ready_on, source_id: source.source_id, basis: :stock, lot: batch.id })
          counted += 1
        }
      }
    }
  }

  for turn in 0..=at {
    made = nursery.plan(turn)
    plants.retain(it => it.basis is :stock and it.need is none)
    for sowing in made.sowings {
      ready_on = sowing.sow_on + sowing.days.germination + sowing.days.trays + sowing.days.bags
      sown = Plant { ready_on, source_id: sowing.source_id, basis: :sowing, lot: sowing.sow_on }
      plants.grow_by(sowing.plants, sown)
    }

    plants.sort_by(it => (it.ready_on, it.lot))
    give_out(edit plants, made)
  }

  plants
}

fn give_out(edit plants: List<Plant>, made: Plan) {
  for outcome in made.outcomes.sorted_by(it => (it.need.priority, it.need.site_id)) {
    for allocation in outcome.allocations {
      matching.Supply { source_id, basis, .. } = allocation.supply
      for _ in 0..allocation.plants {
        next = plants.find_where(it => {
          it.source_id == source_id and it.basis == basis and it.need is none
        })

        plants[next else panic("the plan promises a plant that isn't there")].need = outcome.need
      }
    }
  }
}
