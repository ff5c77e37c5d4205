// The people who plant in a season, and what they can get through. Days are counted as
// `Date.day_number` counts them.
import json { Json }
import sql { Row }
import time { Date }
import ./counts { Several }
import ./lots { Lot, Parcel }
import ./window { Window }

// There's no limit if `plants_per_day` is none.
pub data Crew is Json, Row { plants_per_day: Several? = none, days_off: List<Date> = [] }

// `planted` counts against the day's limit.
pub data Workday { day: Int, planted: Size }

pub fn Crew.workdays(self, planting: Window, today: Int, dispatched_today: Size) -> List<Workday> {
  days_off = Set.of(@days_off.map(date => date.day_number()))
  var days = List<Workday>()
  for day in max(planting.starts.day_number(), today)..planting.ends.day_number() + 1 {
    if days_off.has(day) { continue }
    days.push(Workday { day, planted: if day == today { dispatched_today } else { 0 } })
  }

  days
}

pub data Load { day: Int, parcel: Parcel }

// Both lists are in the order in which the crew goes through the parcels.
pub data Work { loads: List<Load>, unplanted: List<Parcel> }

// Each day, the crew takes as many of the plants that are ready as it can, in order. A parcel never
// waits for one that comes after it, so each in turn can be given the earliest room that's left.
pub fn Crew.work(self, parcels: [Parcel], take days: List<Workday>) -> Work {
  var work = Work { loads: [], unplanted: [] }
  for parcel in parcels.sorted_by(it => turn_of(it)) {
    var left: Int = parcel.lot.plants
    for edit workday in days {
      if workday.day < parcel.lot.ready_on { continue }
      plants = if @plants_per_day is some(most) { min(left, most - workday.planted) } else { left }
      if plants <= 0 { continue }

      work.loads.push(Load { day: workday.day, parcel: part_of(parcel, plants) })
      workday.planted += plants
      left -= plants
      if left == 0 { break }
    }

    if left > 0 { work.unplanted.push(part_of(parcel, left)) }
  }

  work
}

fn turn_of(parcel: Parcel) -> [Int; 7] {
  Parcel { need, lot } = parcel
  (kind, number) = match lot.raised {
    :batch(id) => (0, id)
    :sowing(sow_on) => (1, sow_on)
  }

  [need.priority, need.site_id, need.species_id, lot.ready_on, lot.source_id, kind, number]
}

fn part_of(parcel: Parcel, plants: Several) -> Parcel {
  Parcel { need: parcel.need, lot: Lot { ..parcel.lot, plants } }
}

// Returns the smallest daily limit that would leave none unplanted, or none if no limit would do.
// It has to be enough, from each working day on, for the plants that weren't ready before it.
pub fn limit_needed(parcels: [Parcel], days: [Workday]) -> Int? {
  var newly_ready = List.filled(days.size, 0)
  for parcel in parcels {
    first = days.partition_point(it => it.day < parcel.lot.ready_on)
    if first == days.size { return none }
    newly_ready[first] += parcel.lot.plants
  }

  var needed = 0, waiting = 0
  for at, workday in reverse days {
    waiting += newly_ready[at]
    if waiting > 0 {
      needed = max(needed, limit_for(waiting, workday, days.size - at - 1))
    }
  }

  needed
}

// Only today can have been planted on already, and it comes first. If more were dispatched than the
// limit, the later days have to do it all, but they don't make up for the excess.
fn limit_for(plants: Int, first: Workday, later_days: Size) -> Int {
  with_first = (plants + first.planted).ceil_div(later_days + 1)
  if later_days == 0 { with_first } else { min(with_first, plants.ceil_div(later_days)) }
}
