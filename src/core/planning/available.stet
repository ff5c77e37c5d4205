// The trays, seed and plants that a season can use, after the records and the earlier plans.
part of planning

fn left_to_book(
  outlooks: [Outlook],
  bench_trays: Count,
  earlier: [Plan],
  planting: Window,
  today: DayNumber,
) -> Bookings {
  booked = earlier.flat_map(made => made.sowings)
  room = free_trays(outlooks, bench_trays, booked, today, planting.ends.day_number())
  Bookings(today, room, unsown_seed(outlooks, booked))
}

// Returns the trays that the recorded batches and the `booked` sowings leave free on each day, from
// today to `last_day`.
fn free_trays(
  outlooks: [Outlook],
  bench_trays: Count,
  booked: [Sowing],
  today: DayNumber,
  last_day: DayNumber,
) -> List<Count> {
  claim result.size == last_day - today + 1
  claim every at, free in result {
    free == max(
      bench_trays
        - outlook.trays_held(outlooks, today + at, today)
        - trays_taken(booked, today + at),
      0,
    )
  }

  held = batches_on_benches(outlooks, today)
  List.filled_by(last_day - today + 1, at => {
    day = today + at
    by_batches = held.sum(((until, trays)) => if day <= until { trays } else { 0 })
    by_sowings = booked.sum(it => if it.sow_on <= day <= it.sow_on + it.days.on_benches() {
      it.trays
    } else {
      0
    })

    // The benches may be over their capacity already.
    max(bench_trays - by_batches - by_sowings, 0)
  })
}

// Returns the last day and the trays of each.
fn batches_on_benches(outlooks: [Outlook], today: Int) -> List<(Int, Several)> {
  claim every day: Int {
    if day >= today {
      result.sum(((until, trays)) => if day <= until { trays } else { 0 })
        == outlook.trays_held(outlooks, day, today)
    }
  }

  var held = List<(Int, Several)>()
  for source in outlooks {
    for batch in source.batches {
      if batch.progress.is_on_benches() {
        held.push((batch.progress.bagging_day(today), batch.trays))
      }
    }
  }

  held
}

fn unsown_seed(outlooks: [Outlook], booked: [Sowing]) -> Map<Int, Seed> {
  claim if has_each_source_once(outlooks) {
    every source in outlooks {
      result.get(source.source_id) is some(left)
        and left.count + seeds_sown(booked, source.source_id) == source.seeds_left
        and left.rates == source.rates()
    }
  }

  Map.of(outlooks, source => {
    sown = booked.sum(sowing => if sowing.source_id == source.source_id { sowing.seeds } else { 0 })
    (source.source_id, Seed { count: source.seeds_left - sown, rates: source.rates() })
  })
}

fn supply(source: Outlook, basis: Basis, plants: Count) -> Supply {
  Outlook { source_id, species_id, range, .. } = source
  Supply { source_id, species_id, range, basis, plants }
}

fn unpromised_stock(
  outlooks: [Outlook],
  earlier: [Plan],
  planting: Window,
  today: Int,
) -> List<Supply> {
  claim lists(result, :stock, outlooks)
  claim every at, source in outlooks {
    result[at].plants + stock_promised(earlier, source.source_id)
      == source.ready_by(planting.ends.day_number() - 1, today)
  }

  promised = promised_stock(earlier)
  outlooks.map(source => {
    ready = source.ready_by(planting.last_ready_day(), today)
    supply(source, :stock, ready - (promised.get(source.source_id) else 0))
  })
}

// Returns the plants by source.
pub fn promised_stock(plans: [Plan]) -> Map<Int, Int> {
  claim every source_id: Int {
    (result.get(source_id) else 0) == stock_promised(plans, source_id)
  }

  var promised = Map<Int, Int>()
  for made in plans {
    for outcome in made.outcomes {
      for allocation in outcome.allocations {
        if allocation.supply.basis is :stock {
          promised.get_or_insert(allocation.supply.source_id, 0) += allocation.plants
        }
      }
    }
  }

  promised
}

fn sown_supplies(outlooks: [Outlook], sowings: [Sowing]) -> List<Supply> {
  claim lists(result, :sowing, outlooks)
  claim every at, source in outlooks { result[at].plants == plants_sown(sowings, source.source_id) }

  var plants = Map<Int, Int>()
  for at, sowing in sowings {
    invariant every id: Int { (plants.get(id) else 0) == plants_sown(sowings[..at], id) }

    plants.get_or_insert(sowing.source_id, 0) += sowing.plants
  }

  outlooks.map(source => supply(source, :sowing, plants.get(source.source_id) else 0))
}

// Returns each source's unpromised plants that are ready by `day`. The `earlier` plans get those
// that are ready first.
fn early_stock(outlooks: [Outlook], earlier: [Plan], day: Int, today: Int) -> List<Count> {
  promised = promised_stock(earlier)
  outlooks.map(source => {
    max(source.ready_by(day, today) - (promised.get(source.source_id) else 0), 0)
  })
}

fn early_sown(outlooks: [Outlook], sowings: [Sowing], day: Int) -> List<Count> {
  sown_supplies(outlooks, sowings.filter(it => it.ready_on() <= day)).map(it => it.plants)
}

// Splits each supply in two, given how many of its source's plants are early. Some of those may not
// be in the supply, since one that matures on the last day of planting is too late.
fn early_and_late(supplies: [Supply], early: [Count]) -> List<Supply> {
  claim every part in result {
    any whole in supplies {
      part == Supply { ..whole, plants: part.plants, is_late: part.is_late }
    }
  }

  claim every source_id: Int {
    every basis: Basis {
      matching.offered(result, source_id, basis) == matching.offered(supplies, source_id, basis)
    }
  }

  var parts = List<Supply>()
  for at, whole in supplies {
    plants = min(early[at], whole.plants)
    parts.push(Supply { ..whole, plants })
    parts.push(Supply { ..whole, plants: whole.plants - plants, is_late: true })
  }

  parts
}
