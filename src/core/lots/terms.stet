// What the claims about parcels mean. None of this runs.
part of lots

// The sums of plants that the rules are about. Sites, species and sources are known by their ids.
pub type Total =
  | on_day(day: Int)
  | by_day(source: Int, raised: Raised, day: Int)
  | to_need(site: Int, species: Int)
  | from_origin(site: Int, species: Int, source: Int, is_stock: Bool)

pub spec fn Total.includes(
  self,
  on: Int,
  site_id: Int,
  species_id: Int,
  source_id: Int,
  how: Raised,
) -> Bool {
  match self {
    :on_day(day) => on == day
    :by_day(source, raised, day) => source_id == source and how == raised and on <= day
    :to_need(site, species) => site_id == site and species_id == species
    :from_origin(site, species, source, is_stock) => site_id == site
      and species_id == species
      and source_id == source
      and (how is :batch(_)) == is_stock
  }
}

// The parcel's plants, if the total includes them when they're dated `on`.
pub spec fn Total.in_parcel(self, parcel: Parcel, on: Int) -> Int {
  Parcel { need, lot } = parcel
  if @includes(on, need.site_id, need.species_id, lot.source_id, lot.raised) {
    lot.plants
  } else {
    0
  }
}

// Parcels are dated by when they're ready.
pub spec fn Total.in_parcels(self, parcels: [Parcel]) -> Int {
  parcels.sum(parcel => @in_parcel(parcel, parcel.lot.ready_on))
}

// A plan has no days for its plants, so it only has the other totals.
pub spec fn Total.is_undated(self) -> Bool { self is :to_need(_, _) | :from_origin(_, _, _, _) }

pub spec fn Total.in_plan(self, made: Plan) -> Int {
  made.outcomes.sum(outcome => @in_allocations(outcome.allocations))
}

spec fn Total.in_allocations(self, allocations: [Allocation]) -> Int {
  allocations.sum(it => if @covers(it) { it.plants } else { 0 })
}

spec fn Total.covers(self, allocation: Allocation) -> Bool {
  (need, supply) = (allocation.need, allocation.supply)
  supply.basis is not :seed(_) and match self {
    :to_need(site, species) => need.site_id == site and need.species_id == species
    :from_origin(site, species, source, is_stock) => need.site_id == site
      and need.species_id == species
      and supply.source_id == source
      and (supply.basis is :stock) == is_stock
    :on_day(_) | :by_day(_, _, _) => false
  }
}
