// What the claims about parcels mean. None of this runs.
part of lots

// The sums of plants that the rules are about. Sites, species and sources are known by their ids.
pub type Total =
  | on_day(day: Int)
  | by_day(source: Int, raised: Raised, day: Int)
  | to_need(site: Int, species: Int)
  | from_origin(site: Int, species: Int, source: Int, is_stock: Bool)

pub spec fn Total.includes(
  self,
  on: Int,
  site_id: Int,
  species_id: Int,
  source_id: Int,
  how: Raised,
) -> Bool {
  match self {
    :on_day(day) => on == day
    :by_day(source, raised, day) => source_id == source and how == raised and on <= day
    :to_need(site, species) => site_id == site and species_id == species
    :from_origin(site, species, source, is_stock) => site_id == site
      and species_id == species
      and source_id == source
      and (how is :batch(_)) == is_stock
  }
}

// The parcel's plants, if the total includes them when they're dated `on`.
pub spec fn Total.in_parcel(self, parcel: Parcel, on: Int) -> Int {
  Parcel { need, lot } = parcel
  if @includes(on, need.site_id, need.species_id, lot.source_id, lot.raised) {
    lot.plants
  } else {
    0
  }
}

// Parcels are dated by when they're ready.
pub spec fn Total.in_parcels(self, parcels: [Parcel]) -> Int {
  parcels.sum(parcel => @in_parcel(parcel, parcel.lot.ready_on))
}

// A plan has no days for its plants, so it only has the other totals.
pub spec fn Total.is_undated(self) -> Bool { self is :to_need(_, _) | :from_origin(_, _, _, _) }

pub spec fn Total.in_plan(self, made: Plan) -> Int {
  made.outcomes.sum(outcome => @in_allocations(outcome.allocations))
}

spec fn Total.in_allocations(self, allocations: [Allocation]) -> Int {
  allocations.sum(it => if @covers(it) { it.plants } else { 0 })
}

spec fn Total.covers(self, allocation: Allocation) -> Bool {
  (need, supply) = (allocation.need, allocation.supply)
  supply.basis is not :seed(_) and match self {
    :to_need(site, species) => need.site_id == site and need.species_id == species
    :from_origin(site, species, source, is_stock) => need.site_id == site
      and need.species_id == species
      and supply.source_id == source
      and (supply.basis is :stock) == is_stock
    :on_day(_) | :by_day(_, _, _) => false
  }
}

// A source's plants that were raised in one way, and are ready by `day`.
pub spec fn ready_in(lots: [Lot], source: Int, raised: Raised, day: Int) -> Int {
  lots.sum(it => if it.source_id == source and it.raised == raised and it.ready_on <= day {
    it.plants
  } else {
    0
  })
}

// The same, among the first `count` plants of a line.
pub spec fn ready_among(line: [Lot], count: Int, source: Int, raised: Raised, day: Int) -> Int {
  claim 0 <= result <= ready_in(line, source, raised, day)
  claim count > 0 or result == 0

  last = line.last() else return 0
  ahead = line[..line.size - 1]
  is_counted = last.source_id == source and last.raised == raised and last.ready_on <= day
  ready_among(ahead, count, source, raised, day)
    + if is_counted { min(max(count - ahead.sum(it => it.plants), 0), last.plants) } else { 0 }
}

// The same, among the source's plants that come after its first `taken`, as far as `more` of them.
pub spec fn ready_after(
  lots: [Lot],
  taken: Int,
  more: Int,
  source: Int,
  raised: Raised,
  day: Int,
) -> Int {
  line = lots.filter(it => it.source_id == source)
  ready_among(line, taken + more, source, raised, day)
    - ready_among(line, taken, source, raised, day)
}

// The plants of a source's sowings of one day, if they're ready by `day`.
pub spec fn sown_for(sowings: [Sowing], source: Int, sow_on: Int, day: Int) -> Int {
  sowings.sum(it => {
    ready_on = it.sow_on + it.days.germination + it.days.trays + it.days.bags
    if it.source_id == source and it.sow_on == sow_on and ready_on <= day { it.plants } else { 0 }
  })
}

// If the total is of a batch or a sowing by some day, then this many `plants` are ready by then, in
// the plan's own sowings or in its part of the `stock`.
pub spec fn Total.is_there(self, plants: Int, stock: [Lot], earlier: [Plan], made: Plan) -> Bool {
  :by_day(source, raised, day) = self else return true
  match raised {
    :batch(_) => {
      taken = planning.stock_promised(earlier, source)
      plants <= ready_after(
        stock,
        taken,
        planning.given(made.outcomes, source, :stock),
        source,
        raised,
        day,
      )
    }
    :sowing(sow_on) => plants <= sown_for(made.sowings, source, sow_on, day)
  }
}

spec fn asked_of(source: Int, allocations: [Allocation]) -> Int {
  allocations.sum(it => if it.supply.source_id == source { it.plants } else { 0 })
}

// A batch's id is its table's primary key.
pub spec fn has_each_batch_once(outlooks: [Outlook]) -> Bool {
  planning.has_each_source_once(outlooks)
    and every source in outlooks { source.batches.all_distinct(batch => batch.id) }
}

// By no day do the lots have more of this batch than its projection counts.
pub spec fn are_projected(lots: [Lot], source: Outlook, batch: Growing, today: Int) -> Bool {
  every day: Int {
    if batch.progress.ready_by(day, source.rates(), today) returns _ {
      ready_in(lots, source.source_id, :batch(batch.id), day)
        <= batch.progress.ready_by(day, source.rates(), today)
    }
  }
}
