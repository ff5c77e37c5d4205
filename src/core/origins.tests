// Checks which needs get the plants that are there from the start of planting.
import random
import ./drawing { Nursery }
import ./each_plant { Plant, plants_for, small_nursery, today }
import ./matching { Need }
import ./samples { day }

fn Nursery.suits(self, plant: Plant, need: Need) -> Bool {
  source = @outlooks[plant.source_id]
  source.species_id == need.species_id and source.range.min <= need.elevation <= source.range.max
}

test "no need gets a late plant while an early one is spare, or could be swapped for it" (
  seed: u64,
) {
  check_origins(seed)
}

// The solver seldom gets this wrong even if it isn't told the priorities, but here it would.
test "an early plant goes to the better priority" { check_origins(13384384178071265354) }

fn check_origins(seed: u64) {
  var rng = random.new(seed)
  drawn = small_nursery(edit rng)
  for at, season in drawn.seasons {
    early_day = max(season.planting.starts.day_number(), day(today).day_number())
    var plants = plants_for(drawn, at)
    plants.dedup()
    for late in plants.filter(it => it.ready_on > early_day) {
      need = late.need else continue
      for early in plants.filter(it => it.ready_on <= early_day and drawn.suits(it, need)) {
        expect early.need is not none or early.basis is :sowing
        other = early.need else continue
        expect other.priority <= need.priority or not drawn.suits(late, other)
      }
    }
  }
}
