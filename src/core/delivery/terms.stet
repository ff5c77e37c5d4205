// What the claims about deliveries mean. None of this runs, so it's kept apart from the code that
// it judges.
part of delivery

pub spec fn delivered(lines: [Line], total: Total) -> Int {
  lines.sum(line => if counts_toward(line.trip, total) { line.plants } else { 0 })
}

spec fn counts_toward(trip: Trip, total: Total) -> Bool {
  total.includes(trip.day, trip.site_id, trip.species_id, trip.source_id, trip.raised)
}

pub spec fn left_for(unplanted: [Unplanted], site_id: Int, species_id: Int) -> Int {
  unplanted.sum(it => if it.site_id == site_id and it.species_id == species_id {
    it.plants
  } else {
    0
  })
}

// Deliveries fall only on working days, and never exceed what the crew can still plant that day.
pub spec fn Schedule.suits(self, labor: Labor, today: Int) -> Bool {
  (every line in @lines {
    line.plants > 0 and labor.crew.works_on(line.trip.day, labor.planting, today)
  })
    and every day: Int {
      gone = if day == today { labor.dispatched_today } else { 0 }
      if labor.crew.plants_per_day is some(most) {
        delivered(@lines, :on_day(day)) <= max(most - gone, 0)
      }
    }
}

// Each need's deliveries and unplanted plants add up to what the plan covers. It gets no more from
// a source's stock, or from its sowings, than the plan names.
pub spec fn Schedule.carries_out(self, made: Plan) -> Bool {
  (every site: Int {
    every species: Int {
      delivered(@lines, :to_need(site, species)) + left_for(@unplanted, site, species)
        == Total.to_need(site, species).in_plan(made)
    }
  })
    and every total: Total {
      if total.is_undated() { delivered(@lines, total) <= total.in_plan(made) }
    }
}
