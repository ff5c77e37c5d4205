// What the claims about a plan's reply mean. None of this runs.
part of plans

// `needs` has the site's elevation.
spec fn NeedPlan.suits(self, site_id: Int, needs: [Need], records: [SpeciesRecords]) -> Bool {
  any need in needs {
    need.site_id == site_id and need.species_id == @species_id and every share in @allocations {
      any species in records {
        species.id == @species_id and any source in species.sources {
          source.id == share.source_id and source.range.min <= need.elevation <= source.range.max
        }
      }
    }
  }
}

spec fn PlannedSowing.follows(self, records: [SpeciesRecords]) -> Bool {
  any species in records {
    (any source in species.sources { source.id == @source_id })
      and @takes(species.days)
      and @seeds <= @trays * species.seeds_per_tray
  }
}

spec fn PlannedSowing.takes(self, days: Days) -> Bool {
  @bag_on.day_number() == @sow_on.day_number() + days.germination + days.trays
    and @ready_on.day_number() == @bag_on.day_number() + days.bags
}

spec fn PlannedSowing.shows(self, sowing: Sowing) -> Bool {
  @source_id == sowing.source_id
    and @sow_on.day_number() == sowing.sow_on
    and @takes(sowing.days)
    and @trays == sowing.trays
    and @seeds == sowing.seeds
    and @plants == sowing.plants
}

spec fn trays_on(sowings: [PlannedSowing], day: Int) -> Int {
  sowings.sum(it => if it.sow_on.day_number() <= day <= it.bag_on.day_number() {
    it.trays
  } else {
    0
  })
}

spec fn SitePlan.is_from(self, outcomes: [Outcome]) -> Bool {
  every need in @needs {
    any outcome in outcomes {
      outcome.need.site_id == @site.value.id.value and need.shows(outcome)
    }
  }
}

spec fn NeedPlan.shows(self, outcome: Outcome) -> Bool {
  @species_id == outcome.need.species_id
    and @priority == outcome.need.priority
    and @plants == outcome.need.plants
    and @dispatched == outcome.need.dispatched
    and @uncovered == outcome.uncovered
    and @obstacle == outcome.obstacle
    and @from_stock == @allocations.sum(share => share.from_stock)
    and @from_sowings == @allocations.sum(share => share.from_sowings)
    and are_shares_of(@allocations, outcome.allocations)
}

spec fn are_shares_of(shares: [SourceShare], allocations: [Allocation]) -> Bool {
  (every share in shares {
    any it in allocations { it.supply.source_id == share.source_id }
  })
    and (every id: Int {
      shares.sum(share => if share.source_id == id { share.from_stock } else { 0 })
        == matching.given(allocations, id, :stock)
    })
    and (every id: Int {
      shares.sum(share => if share.source_id == id { share.from_sowings } else { 0 })
        == matching.given(allocations, id, :sowing)
    })
    and shares.sum(share => share.from_stock + share.from_sowings)
      == allocations.sum(it => if it.supply.basis is :seed(_) { 0 } else { it.plants })
}

spec fn add_up_to(planned: [PlannedSowing], sowings: [Sowing]) -> Bool {
  (every day: Int { trays_on(planned, day) == bookings.trays_taken(sowings, day) })
    and every id: Int {
      planned.sum(it => if it.source_id == id { it.seeds } else { 0 })
          == bookings.seeds_sown(sowings, id)
        and planned.sum(it => if it.source_id == id { it.plants } else { 0 })
          == bookings.plants_sown(sowings, id)
    }
}

spec fn Plan.has_totals_of(self, made: planning.Plan) -> Bool {
  add_up_to(@sowings, made.sowings)
    and every total: Total { total.in_sites(@sites) == total.in_plan(made) }
}

// The sums of plants that the rules are about, for a source's id or for a priority.
type Total = from_stock(Int) | from_sowings(Int) | covered(Priority)

spec fn Total.in_plan(self, made: planning.Plan) -> Int {
  match self {
    :from_stock(id) => planning.given(made.outcomes, id, :stock)
    :from_sowings(id) => planning.given(made.outcomes, id, :sowing)
    :covered(priority) => made.covered_at(priority)
  }
}

spec fn Total.in_sites(self, sites: [SitePlan]) -> Int {
  sites.sum(listed => listed.needs.sum(need => @in_need(need)))
}

spec fn Total.in_need(self, need: NeedPlan) -> Int {
  match self {
    :from_stock(id) =>
      need.allocations.sum(share => if share.source_id == id { share.from_stock } else { 0 })
    :from_sowings(id) =>
      need.allocations.sum(share => if share.source_id == id { share.from_sowings } else { 0 })
    :covered(priority) => if need.priority == priority {
      need.from_stock + need.from_sowings
    } else {
      0
    }
  }
}

spec fn Total.in_outcomes(self, outcomes: [Outcome]) -> Int {
  outcomes.sum(outcome => @in_outcome(outcome))
}

spec fn Total.in_outcome(self, outcome: Outcome) -> Int {
  match self {
    :from_stock(id) => matching.given(outcome.allocations, id, :stock)
    :from_sowings(id) => matching.given(outcome.allocations, id, :sowing)
    :covered(priority) => if outcome.need.priority == priority {
      outcome.allocations.sum(it => if it.supply.basis is :seed(_) { 0 } else { it.plants })
    } else {
      0
    }
  }
}
