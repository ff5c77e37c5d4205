// Says which batch or sowing each of a plan's plants comes from. A source's plants stand in a line,
// in the order in which they're ready, and each need gets the next stretch of it.
part lots/terms

import ./counts { Several }
import ./matching { Allocation, Need }
import ./outlook { Outlook }
import ./planning { Plan }
import ./schedule { Sowing }

// A batch is known by its id, and a sowing that's offered by its day.
pub type Raised = batch(Int) | sowing(Int)

// Plants that were raised together, and are ready on the same day.
pub data Lot { source_id: Int, raised: Raised, ready_on: Int, plants: Several }

// The part of a lot that goes to one need.
pub data Parcel { need: Need, lot: Lot }

// The `earlier` plans get all of the stock that they take, and then this one's needs get theirs.
pub fn hand_out(outlooks: [Outlook], earlier: [Plan], made: Plan, today: Int) -> List<Parcel> {
  claim every total: Total {
    if total.is_undated() { total.in_parcels(result) == total.in_plan(made) }
  }

  allocations = made.outcomes
    .flat_map(outcome => outcome.allocations)
    .sorted_by(it => (it.need.priority, it.need.site_id))
  from_stock = allocations.filter(it => it.supply.basis is :stock)
  from_sowings = allocations.filter(it => it.supply.basis is :sowing)
  prove every total: Total { total.in_allocations(allocations) == total.in_plan(made) }

  prove every total: Total {
    total.in_allocations(from_stock) + total.in_allocations(from_sowings)
      == total.in_allocations(allocations)
  }

  share_out(in_stock(outlooks, today), planning.promised_stock(earlier), from_stock)
    + share_out(to_be_sown(made.sowings), Map(), from_sowings)
}

fn in_stock(outlooks: [Outlook], today: Int) -> List<Lot> {
  claim every lot in result { lot.raised is :batch(_) }

  var lots = List<Lot>()
  for source in outlooks {
    for batch in source.batches.sorted_by(batch => batch.id) {
      for (ready_on, plants) in batch.progress.maturing(source.rates(), today) {
        lots.push(Lot { source_id: source.source_id, raised: :batch(batch.id), ready_on, plants })
      }
    }
  }

  lots.sorted_by(lot => lot.ready_on)
}

fn to_be_sown(sowings: [Sowing]) -> List<Lot> {
  claim every lot in result { lot.raised is :sowing(_) }

  sowings
    .map(it => Lot {
      source_id: it.source_id,
      raised: :sowing(it.sow_on),
      ready_on: it.ready_on(),
      plants: it.plants,
    })
    .sorted_by(lot => lot.ready_on)
}

// Fills the allocations in turn. `taken` has how many have already gone from each source's line.
fn share_out(lots: [Lot], take taken: Map<Int, Int>, allocations: [Allocation]) -> List<Parcel> {
  proved require every it in allocations {
    it.supply.basis is not :seed(_)
      and every lot in lots { (lot.raised is :batch(_)) == (it.supply.basis is :stock) }
  }

  claim every total: Total {
    if total.is_undated() {
      total.in_parcels(result) == total.in_allocations(allocations)
    }
  }

  lines = lots.group_by(lot => lot.source_id)
  var parcels = List<Parcel>()
  for allocation in allocations {
    source_id = allocation.supply.source_id
    line = lines.get(source_id) else panic("a plan only promises plants that will be there")
    from = taken.get(source_id) else 0
    parcels.append(stretch(line, from, from + allocation.plants, allocation.need))
    taken[source_id] = from + allocation.plants
  }

  parcels
}

// Returns the plants that are among the line's first `to`, but not among its first `from`.
fn stretch(line: [Lot], from: Size, to: Size, need: Need) -> List<Parcel> {
  proved require from <= to
  claim result.sum(it => it.lot.plants) == to - from
  claim every it in result {
    it.need == need and any lot in line { it.lot == Lot { ..lot, plants: it.lot.plants } }
  }

  var parts = List<Parcel>(), ahead = 0
  for lot in line {
    invariant parts.sum(it => it.lot.plants) == max(ahead - from, 0) and ahead <= to

    plants = min(to, ahead + lot.plants) - max(from, ahead)
    if plants > 0 { parts.push(Parcel { need, lot: Lot { ..lot, plants } }) }
    ahead += lot.plants
    if ahead >= to { return parts }
  }

  panic("a plan only promises plants that will be there")
}
