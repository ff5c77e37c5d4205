// The people who plant in a season, and what they can get through. Days are counted as
// `Date.day_number` counts them.
import json { Json }
import sql { Row }
import time { Date }
import ./counts { Count, Several }
import ./lots { Lot, Parcel, Total }
import ./window { Window }

// There's no limit if `plants_per_day` is none.
pub data Crew is Json, Row { plants_per_day: Several? = none, days_off: List<Date> = [] }

// `planted` counts against the day's limit.
pub data Workday { day: Int, planted: Size }

pub fn Crew.workdays(self, planting: Window, today: Int, dispatched_today: Size) -> List<Workday> {
  claim result.all_distinct(it => it.day)
  claim every it in result {
    @works_on(it.day, planting, today)
      and it.planted == if it.day == today { dispatched_today } else { 0 }
  }

  days_off = Set.of(@days_off.map(date => date.day_number()))
  var days = List<Workday>()
  for day in max(planting.starts.day_number(), today)..planting.ends.day_number() + 1 {
    if days_off.has(day) { continue }
    days.push(Workday { day, planted: if day == today { dispatched_today } else { 0 } })
  }

  days
}

pub spec fn Crew.works_on(self, day: Int, planting: Window, today: Int) -> Bool {
  planting.starts.day_number() <= day <= planting.ends.day_number()
    and day >= today
    and every date in @days_off { date.day_number() != day }
}

pub data Load { day: Int, parcel: Parcel }

// Loads are dated by when they're delivered.
pub spec fn loaded(loads: [Load], total: Total) -> Int {
  loads.sum(load => total.in_parcel(load.parcel, load.day))
}

// Their parcels are dated by when they're ready.
pub spec fn in_loads(loads: [Load], total: Total) -> Int {
  loads.sum(load => total.in_parcel(load.parcel, load.parcel.lot.ready_on))
}

// Both lists are in the order in which the crew goes through the parcels.
pub data Work { loads: List<Load>, unplanted: List<Parcel> }

// Each day, the crew takes as many of the plants that are ready as it can, in order. A parcel never
// waits for one that comes after it, so each in turn can be given the earliest room that's left.
pub fn Crew.work(self, parcels: [Parcel], take days: List<Workday>) -> Work {
  claim every load in result.loads {
    load.parcel.lot.ready_on <= load.day and any workday in old days { workday.day == load.day }
  }

  claim if @plants_per_day is some(most) and (old days).all_distinct(it => it.day) {
    every it in old days {
      loaded(result.loads, :on_day(it.day)) <= max(most - it.planted, 0)
    }
  }

  // No plant is lost or added.
  claim every total: Total {
    in_loads(result.loads, total) + total.in_parcels(result.unplanted) == total.in_parcels(parcels)
  }

  var work = Work { loads: [], unplanted: [] }
  in_order = parcels.sorted_by(it => turn_of(it))
  for done, parcel in in_order {
    invariant @has_filled(days, old days, work.loads)
    invariant every total: Total {
      in_loads(work.loads, total) + total.in_parcels(work.unplanted)
        == total.in_parcels(in_order[..done])
    }

    (loads, left) = @place(parcel, edit days)
    work.loads.append(loads)
    if left > 0 { work.unplanted.push(part_of(parcel, left)) }
  }

  work
}

// Gives the parcel the earliest room there is once it's ready. Also returns how many don't fit.
fn Crew.place(self, parcel: Parcel, edit days: List<Workday>) -> (List<Load>, Count) {
  claim @has_filled(days, old days, result.0)
  claim every it in result.0 { it.parcel == part_of(parcel, it.parcel.lot.plants) }
  claim result.0.sum(it => it.parcel.lot.plants) + result.1 == parcel.lot.plants

  var loads = List<Load>(), left: Count = parcel.lot.plants
  for at in 0..days.size {
    invariant @has_filled(days, old days, loads)

    Workday { day, planted } = days[at]
    plants = if @plants_per_day is some(most) { min(left, most - planted) } else { left }
    if day < parcel.lot.ready_on or plants <= 0 { continue }

    loads.push(Load { day, parcel: part_of(parcel, plants) })
    days[at].planted += plants
    left -= plants
    if left == 0 { break }
  }

  (loads, left)
}

// The loads are of plants that are ready, and are all that has been added to the days.
spec fn Crew.has_filled(self, days: [Workday], before: [Workday], loads: [Load]) -> Bool {
  days.size == before.size
    and (every load in loads {
      load.parcel.lot.ready_on <= load.day and any it in before { it.day == load.day }
    })
    and (every at, it in days {
      it.day == before[at].day
        and if @plants_per_day is some(most) { it.planted <= max(most, before[at].planted) }
    })
    and if before.all_distinct(it => it.day) {
      every at, it in days {
        it.planted == before[at].planted + loaded(loads, :on_day(it.day))
      }
    }
}

fn turn_of(parcel: Parcel) -> [Int; 7] {
  Parcel { need, lot } = parcel
  (kind, number) = lot.raised.rank()
  [need.priority, need.site_id, need.species_id, lot.ready_on, lot.source_id, kind, number]
}

fn part_of(parcel: Parcel, plants: Several) -> Parcel {
  Parcel { need: parcel.need, lot: Lot { ..parcel.lot, plants } }
}

// Returns the smallest daily limit that would leave none unplanted, or none if no limit would do.
// It has to be enough, from each working day on, for the plants that weren't ready before it.
pub fn limit_needed(parcels: [Parcel], days: [Workday]) -> Int? {
  var newly_ready = List.filled(days.size, 0)
  for parcel in parcels {
    first = days.partition_point(it => it.day < parcel.lot.ready_on)
    if first == days.size { return none }
    newly_ready[first] += parcel.lot.plants
  }

  var needed = 0, waiting = 0
  for at, workday in reverse days {
    waiting += newly_ready[at]
    if waiting > 0 {
      needed = max(needed, limit_for(waiting, workday, days.size - at - 1))
    }
  }

  needed
}

// Only today can have been planted on already, and it comes first. If more were dispatched than the
// limit, the later days have to do it all, but they don't make up for the excess.
fn limit_for(plants: Int, first: Workday, later_days: Size) -> Int {
  with_first = (plants + first.planted).ceil_div(later_days + 1)
  if later_days == 0 { with_first } else { min(with_first, plants.ceil_div(later_days)) }
}
