// Says which batch or sowing each of a plan's plants comes from. A source's plants stand in a line,
// in the order in which they're ready, and each need gets the next stretch of it.
part lots/lemmas, lots/terms

import ./bookings { Sowing }
import ./counts { Several }
import ./matching { Allocation, Need }
import ./outlook { Growing, Outlook }
import ./planning { Plan }

// A batch is known by its id, and a sowing that's offered by its day.
pub type Raised = batch(Int) | sowing(Int)

// Stock goes before sowings, and then the lower number.
pub fn Raised.rank(self) -> (Int, Int) {
  match self {
    :batch(id) => (0, id)
    :sowing(sow_on) => (1, sow_on)
  }
}

// Plants that were raised together, and are ready on the same day.
pub data Lot { source_id: Int, raised: Raised, ready_on: Int, plants: Several }

// The part of a lot that goes to one need.
pub data Parcel { need: Need, lot: Lot }

// The `earlier` plans get all of the stock that they take, and then this one's needs get theirs.
pub fn hand_out(outlooks: [Outlook], earlier: [Plan], made: Plan, today: Int) -> List<Parcel> {
  claim every total: Total {
    if total.is_undated() { total.in_parcels(result) == total.in_plan(made) }
  }

  claim every total: Total {
    total.is_there(total.in_parcels(result), in_stock(outlooks, today), earlier, made)
  }

  allocations = made.outcomes
    .flat_map(outcome => outcome.allocations)
    .sorted_by(it => (it.need.priority, it.need.site_id))
  from_stock = allocations.filter(it => it.supply.basis is :stock)
  from_sowings = allocations.filter(it => it.supply.basis is :sowing)
  prove every total: Total { total.in_allocations(allocations) == total.in_plan(made) }

  prove every total: Total {
    total.in_allocations(from_stock) + total.in_allocations(from_sowings)
      == total.in_allocations(allocations)
  }

  prove every source: Int {
    asked_of(source, allocations.filter(it => it.supply.basis is :stock))
      == planning.given(made.outcomes, source, :stock)
  } by {
    prove matching.given(allocations, source, :stock)
      == planning.given(made.outcomes, source, :stock)
  }

  (stock, sown) = (in_stock(outlooks, today), to_be_sown(made.sowings))
  of_batches = share_out(stock, planning.promised_stock(earlier), from_stock)
  of_sowings = share_out(sown, Map(), from_sowings)
  prove every total: Total {
    total.is_there(total.in_parcels(of_batches + of_sowings), stock, earlier, made)
  } by {
    if total is :by_day(source, raised, day) {
      prove total.in_parcels(of_batches) <= ready_in(stock, source, raised, day) by {
        is_among_all(
          stock,
          planning.stock_promised(earlier, source),
          asked_of(source, from_stock),
          source,
          raised,
          day,
        )
      }

      prove total.in_parcels(of_sowings) <= ready_in(sown, source, raised, day) by {
        is_among_all(sown, 0, asked_of(source, from_sowings), source, raised, day)
      }

      prove if raised is :batch(_) {
        ready_in(sown, source, raised, day) == 0
      } else {
        ready_in(stock, source, raised, day) == 0
      }
    }
  }

  of_batches + of_sowings
}

pub fn in_stock(outlooks: [Outlook], today: Int) -> List<Lot> {
  claim every lot in result { lot.raised is :batch(_) }
  claim if has_each_batch_once(outlooks) {
    every source in outlooks {
      every batch in source.batches { are_projected(result, source, batch, today) }
    }
  }

  var lots = List<Lot>()
  for done, source in outlooks {
    invariant every lot in lots {
      lot.raised is :batch(_) and any it in outlooks[..done] { it.source_id == lot.source_id }
    }

    invariant if has_each_batch_once(outlooks) {
      every it in outlooks[..done] {
        every batch in it.batches { are_projected(lots, it, batch, today) }
      }
    }

    lots.append(stock_of(source, today))
  }

  lots.sorted_by(lot => (lot.ready_on, lot.raised.rank()))
}

fn stock_of(source: Outlook, today: Int) -> List<Lot> {
  claim every lot in result {
    lot.source_id == source.source_id and lot.raised is :batch(_)
  }

  claim if source.batches.all_distinct(batch => batch.id) {
    every batch in source.batches { are_projected(result, source, batch, today) }
  }

  var lots = List<Lot>()
  for done, batch in source.batches {
    invariant every lot in lots {
      lot.source_id == source.source_id
        and any it in source.batches[..done] { lot.raised == :batch(it.id) }
    }

    invariant if source.batches.all_distinct(it => it.id) {
      every it in source.batches[..done] { are_projected(lots, source, it, today) }
    }

    lots.append(lots_of(source, batch, today))
  }

  lots
}

fn lots_of(source: Outlook, batch: Growing, today: Int) -> List<Lot> {
  claim every lot in result {
    lot.source_id == source.source_id and lot.raised == :batch(batch.id)
  }

  claim are_projected(result, source, batch, today)

  batch.progress.maturing(source.rates(), today).map(((ready_on, plants)) => {
    Lot { source_id: source.source_id, raised: :batch(batch.id), ready_on, plants }
  })
}

fn to_be_sown(sowings: [Sowing]) -> List<Lot> {
  claim every lot in result { lot.raised is :sowing(_) }
  claim every source: Int {
    every sow_on: Int {
      every day: Int {
        ready_in(result, source, :sowing(sow_on), day) == sown_for(sowings, source, sow_on, day)
      }
    }
  }

  sowings
    .map(it => Lot {
      source_id: it.source_id,
      raised: :sowing(it.sow_on),
      ready_on: it.ready_on(),
      plants: it.plants,
    })
    .sorted_by(lot => lot.ready_on)
}

// Fills the allocations in turn. `taken` has how many have already gone from each source's line.
fn share_out(lots: [Lot], take taken: Map<Int, Int>, allocations: [Allocation]) -> List<Parcel> {
  proved require every it in allocations {
    it.supply.basis is not :seed(_)
      and every lot in lots { (lot.raised is :batch(_)) == (it.supply.basis is :stock) }
  }

  claim every total: Total {
    if total.is_undated() {
      total.in_parcels(result) == total.in_allocations(allocations)
    }
  }

  claim every total: Total {
    if total is :by_day(source, raised, day) {
      total.in_parcels(result) == ready_after(
        lots,
        (old taken).get(source) else 0,
        asked_of(source, allocations),
        source,
        raised,
        day,
      )
    }
  }

  lines = lots.group_by(lot => lot.source_id)
  var parcels = List<Parcel>()
  for done, allocation in allocations {
    invariant every source: Int {
      (taken.get(source) else 0)
        == ((old taken).get(source) else 0) + asked_of(source, allocations[..done])
    }

    invariant every total: Total {
      if total is :by_day(source, raised, day) {
        total.in_parcels(parcels) == ready_after(
          lots,
          (old taken).get(source) else 0,
          asked_of(source, allocations[..done]),
          source,
          raised,
          day,
        )
      }
    }

    source_id = allocation.supply.source_id
    line = lines.get(source_id) else panic("a plan only promises plants that will be there")
    from = taken.get(source_id) else 0
    parcels.append(stretch(line, from, from + allocation.plants, allocation.need))
    taken[source_id] = from + allocation.plants
  }

  parcels
}

// Returns the plants that are among the line's first `to`, but not among its first `from`.
fn stretch(line: [Lot], from: Size, to: Size, need: Need) -> List<Parcel> {
  proved require from <= to
  claim result.sum(it => it.lot.plants) == to - from
  claim every it in result {
    it.need == need and any lot in line { it.lot == Lot { ..lot, plants: it.lot.plants } }
  }

  claim every total: Total {
    if total is :by_day(source, raised, day) {
      total.in_parcels(result)
        == ready_among(line, to, source, raised, day) - ready_among(line, from, source, raised, day)
    }
  }

  var parts = List<Parcel>(), ahead = 0
  for at, lot in line {
    invariant ahead == line[..at].sum(it => it.plants)
    invariant every total: Total {
      if total is :by_day(source, raised, day) {
        total.in_parcels(parts)
          == ready_among(line[..at], to, source, raised, day)
            - ready_among(line[..at], from, source, raised, day)
      }
    }

    invariant parts.sum(it => it.lot.plants) == max(ahead - from, 0) and ahead <= to

    plants = min(to, ahead + lot.plants) - max(from, ahead)
    if plants > 0 { parts.push(Parcel { need, lot: Lot { ..lot, plants } }) }
    ahead += lot.plants
    if ahead >= to {
      proof rest_is_ignored(line, at + 1, from)
      proof rest_is_ignored(line, at + 1, to)
      return parts
    }
  }

  panic("a plan only promises plants that will be there")
}
