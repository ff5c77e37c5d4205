// What the claims about a plan mean. None of this runs, so it's kept apart from the code that it
// judges.
part of planning

pub spec fn are_from(sowings: [Sowing], outlooks: [Outlook]) -> Bool {
  every sowing in sowings {
    any source in outlooks {
      sowing.source_id == source.source_id
        and sowing.days == source.days
        and sowing.seeds <= sowing.trays * source.seeds_per_tray
    }
  }
}

spec fn is_for_one_of(request: Request, outlooks: [Outlook]) -> Bool {
  any source in outlooks {
    request.source_id == source.source_id
      and request.days == source.days
      and request.seeds_per_tray == source.seeds_per_tray
  }
}

// It's made from the season's trays and seed, and only adds sowings of the recorded sources.
spec fn Search.is_draft(self, draft: Bookings) -> Bool {
  draft.is_extension_of(@unbooked, @planting)
    and if are_from(@unbooked.sowings, @outlooks) { are_from(draft.sowings, @outlooks) }
}

pub spec fn promise_what_seeds_give(sowings: [Sowing], outlooks: [Outlook]) -> Bool {
  every source in outlooks {
    0 <= seeds_sown(sowings, source.source_id) <= source.seeds_left
      and plants_sown(sowings, source.source_id)
        == source.rates().plants_from(seeds_sown(sowings, source.source_id))
  }
}

// Each need has its outcome, which accounts for every plant that its site still lacks.
pub spec fn meets(outcomes: [Outcome], needs: [Need], outlooks: [Outlook]) -> Bool {
  outcomes.size == needs.size
    and every at, outcome in outcomes { outcome.need == needs[at] and outcome.is_sound(outlooks) }
}

pub spec fn Outcome.is_sound(self, outlooks: [Outlook]) -> Bool {
  @allocations.sum(it => it.plants) + @uncovered == max(@need.plants - @need.dispatched, 0)
    and (@obstacle is none) == (@uncovered == 0)
    and every allocation in @allocations {
      allocation.need == @need
        and allocation.supply.basis is not :seed(_)
        and any source in outlooks {
          source.source_id == allocation.supply.source_id
            and source.species_id == @need.species_id
            and source.range.min <= @need.elevation <= source.range.max
        }
    }
}

// A source's id is its table's primary key.
pub spec fn has_each_source_once(outlooks: [Outlook]) -> Bool {
  outlooks.all_distinct(source => source.source_id)
}

pub spec fn has_seed_for(sowings: [Sowing], outlooks: [Outlook]) -> Bool {
  every source in outlooks { seeds_sown(sowings, source.source_id) <= source.seeds_left }
}

// The plan, with the `earlier` ones, promises no more of a source's plants than will be ready
// before its planting ends. The rest of what it promises comes from its own sowings.
pub spec fn Plan.has_plants(self, earlier: [Plan], source: Outlook, ready: Int) -> Bool {
  stock_promised(earlier, source.source_id) + given(@outcomes, source.source_id, :stock) <= ready
    and given(@outcomes, source.source_id, :sowing) <= plants_sown(@sowings, source.source_id)
}

pub spec fn stock_promised(plans: [Plan], source_id: Int) -> Int {
  plans.sum(made => given(made.outcomes, source_id, :stock))
}

pub spec fn given(outcomes: [Outcome], source_id: Int, basis: Basis) -> Int {
  outcomes.sum(outcome => matching.given(outcome.allocations, source_id, basis))
}

pub spec fn sowings_of(plans: [Plan]) -> [Sowing] { plans.flat_map(made => made.sowings) }

// The benches may be over their capacity already, so this is only about the days that they add to.
pub spec fn fits_benches(
  sowings: [Sowing],
  outlooks: [Outlook],
  bench_trays: Int,
  today: Int,
) -> Bool {
  every day: Int {
    if trays_taken(sowings, day) > 0 {
      trays_taken(sowings, day) + outlook.trays_held(outlooks, day, today) <= bench_trays
    }
  }
}

// There's a supply for each source, which carries that source's species and range.
spec fn lists(supplies: [Supply], basis: Basis, outlooks: [Outlook]) -> Bool {
  supplies.size == outlooks.size
    and every at, it in supplies { it == supply(outlooks[at], basis, it.plants) }
}

pub spec fn Plan.covered_at(self, priority: Int) -> Int {
  @outcomes.sum(outcome => if outcome.need.priority == priority {
    outcome.allocations.sum(it => it.plants)
  } else {
    0
  })
}

// If it covers fewer plants at one priority, then it covers more at a more urgent one.
pub spec fn Plan.is_as_good_as(self, other: Plan) -> Bool {
  every priority in 1..6 {
    if @covered_at(priority) < other.covered_at(priority) {
      any urgent in 1..priority { @covered_at(urgent) > other.covered_at(urgent) }
    }
  }
}
