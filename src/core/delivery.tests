// Compares deliveries with a slow model, which goes a day and a plant at a time.
import random { Rng }
import ./each_plant { Plant, plants_for, small_nursery, today }
import ./matching { Need }
import ./samples { day }
import ./counts

fn random_labor(edit rng: Rng, planting: Window) -> Labor {
  var crew = Crew {}
  if rng.chance(0.8) { crew.plants_per_day = rng.between(1, 20) }
  for _ in 0..rng.below(12) { crew.days_off.push(day(today + rng.between(-5, 30))) }
  Labor { planting, crew, dispatched_today: rng.below(3) * 7 }
}

fn Plant.its_need(self) -> Need { @need else panic("it was handed out") }

// Returns the lines, and the plants that are left.
fn plant_by_hand(plants: [Plant], labor: Labor) -> (List<Line>, List<Plant>) {
  var lines = List<Line>()
  var waiting = plants.sorted_by(it => {
    Need { priority, site_id, species_id, .. } = it.its_need()
    (priority, site_id, species_id, it.ready_on, it.source_id, it.basis is :sowing, it.lot)
  })

  for on in today..100 {
    date = day(on)
    if date < labor.planting.starts or date > labor.planting.ends { continue }
    if labor.crew.days_off.has(date) { continue }

    var planted = if on == today { labor.dispatched_today } else { 0 }
    while labor.crew.plants_per_day is none or planted < (labor.crew.plants_per_day else 0) {
      plant = waiting.remove(waiting.find_where(it => it.ready_on <= date.day_number()) else break)
      Need { site_id, species_id, .. } = plant.its_need()
      raised: Raised = if plant.basis is :stock { :batch(plant.lot) } else { :sowing(plant.lot) }
      trip = Trip {
        day: date.day_number(),
        site_id,
        species_id,
        source_id: plant.source_id,
        raised,
      }

      if not lines.any(line => line.trip == trip) { lines.push(Line { trip, plants: 0 }) }
      lines[lines.find_where(line => line.trip == trip) else panic("it has a line")].plants += 1
      planted += 1
    }
  }

  (lines, waiting)
}

fn is_enough(limit: counts.Several, plants: [Plant], labor: Labor) -> Bool {
  crew = Crew { plants_per_day: limit, days_off: labor.crew.days_off }
  plant_by_hand(plants, Labor { ..labor, crew }).1.is_empty()
}

test "the deliveries are those of a crew that goes a day and a plant at a time" (seed: u64) {
  var rng = random.new(seed)
  drawn = small_nursery(edit rng)
  for at, season in drawn.seasons {
    labor = random_labor(edit rng, season.planting)
    plants = plants_for(drawn, at).filter(it => it.need is not none)
    (lines, left) = plant_by_hand(plants, labor)
    unplanted = season.needs.map(need => Unplanted {
      site_id: need.site_id,
      species_id: need.species_id,
      plants: left.count(it => it.need == need),
    })

    (earlier, made) = (drawn.earlier_plans(at), drawn.plan(at))
    found = schedule(drawn.outlooks, earlier, made, labor, day(today).day_number())
    expect found.lines == lines and found.unplanted == unplanted.filter(it => it.plants > 0)
    expect (found.limit_needed is none) == not is_enough(counts.most, plants, labor)
    expect (found.limit_needed == 0) == plants.is_empty()
    if found.limit_needed is some(limit) and limit > 0 {
      expect is_enough(limit, plants, labor)
      expect limit == 1 or not is_enough(limit - 1, plants, labor)
    }
  }
}
