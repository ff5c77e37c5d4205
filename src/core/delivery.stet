// Says which of a plan's plants go to which site on which day.
part delivery/seasons_together, delivery/terms

import ./crew { Crew, Load }
import ./lots { Parcel, Raised, Total }
import ./outlook { Growing, Outlook }
import ./planning { Plan }
import ./window { Window }

// All that a line says, but for its number of plants.
pub data Trip { day: Int, site_id: Int, species_id: Int, source_id: Int, raised: Raised }

pub data Line { trip: Trip, plants: Int }
pub data Unplanted { site_id: Int, species_id: Int, plants: Int }
pub data Schedule { lines: List<Line>, unplanted: List<Unplanted>, limit_needed: Int? }

// When a season's plants can be planted, and by whom.
pub data Labor { planting: Window, crew: Crew, dispatched_today: Size }

// `earlier` has the plans of the open seasons that come before this one.
pub fn schedule(
  outlooks: [Outlook],
  earlier: [Plan],
  made: Plan,
  labor: Labor,
  today: Int,
) -> Schedule {
  claim result.suits(labor, today)
  claim result.carries_out(made)

  // By no day has more of a batch or a sowing been delivered than is ready for this season.
  claim every total: Total {
    total.is_there(delivered(result.lines, total), lots.in_stock(outlooks, today), earlier, made)
  }

  parcels = lots.hand_out(outlooks, earlier, made, today)
  days = labor.crew.workdays(labor.planting, today, labor.dispatched_today)
  work = labor.crew.work(parcels, days)
  Schedule {
    lines: lines_of(work.loads),
    unplanted: by_need(work.unplanted),
    limit_needed: crew.limit_needed(parcels, days),
  }
}

// The loads of one trip share a line, where the first of them would be.
fn lines_of(loads: [Load]) -> List<Line> {
  claim every line in result {
    line.plants > 0 and any load in loads { load.day == line.trip.day }
  }

  claim every total: Total { delivered(result, total) == crew.loaded(loads, total) }

  var by_trip = Map<Trip, Int>()
  for done, load in loads {
    invariant every trip, plants in by_trip {
      plants > 0 and any it in loads { it.day == trip.day }
    }

    invariant every total: Total {
      by_trip.entry_list().sum(it => if counts_toward(it.key, total) { it.value } else { 0 })
        == crew.loaded(loads[..done], total)
    }

    Parcel { need, lot } = load.parcel
    trip = Trip {
      day: load.day,
      site_id: need.site_id,
      species_id: need.species_id,
      source_id: lot.source_id,
      raised: lot.raised,
    }

    by_trip.get_or_insert(trip, 0) += lot.plants
  }

  by_trip.entry_list()
    .map(it => Line { trip: it.key, plants: it.value })
    .sorted_by(it => it.trip.day)
}

fn by_need(parcels: [Parcel]) -> List<Unplanted> {
  claim every site: Int {
    every species: Int {
      left_for(result, site, species) == Total.to_need(site, species).in_parcels(parcels)
    }
  }

  var totals = Map<(Int, Int), Int>()
  for done, parcel in parcels {
    invariant every site: Int {
      every species: Int {
        totals.entry_list().sum(it => if it.key == (site, species) { it.value } else { 0 })
          == Total.to_need(site, species).in_parcels(parcels[..done])
      }
    }

    totals.get_or_insert((parcel.need.site_id, parcel.need.species_id), 0) += parcel.lot.plants
  }

  totals.entry_list()
    .map(it => Unplanted { site_id: it.key.0, species_id: it.key.1, plants: it.value })
    .sorted_by(it => (it.site_id, it.species_id))
}
