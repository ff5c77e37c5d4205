// Steps of the proofs about a plan's reply.
part of plans

proof fn sites_add_up(outcomes: [Outcome], by_site: Map<Int, List<Outcome>>) {
  require every it in outcomes { by_site.has(it.need.site_id) }
  require every id, group in by_site {
    identical(group, outcomes.filter(it => it.need.site_id == id))
  }

  claim every total: Total {
    by_site.entry_list().sum(entry => total.in_outcomes(entry.value)) == total.in_outcomes(outcomes)
  } by {
    sum_by_groups(outcomes, it => it.need.site_id, by_site, it => total.in_outcome(it))
  }
}

proof fn needs_add_up(needs: [NeedPlan], outcomes: [Outcome]) {
  require needs.size == outcomes.size and every at, need in needs { need.shows(outcomes[at]) }
  claim every total: Total {
    needs.sum(need => total.in_need(need)) == total.in_outcomes(outcomes)
  }
}

proof fn sites_suit_records(
  sites: [SitePlan],
  outcomes: [Outcome],
  needs: [Need],
  outlooks: [Outlook],
  records: [SpeciesRecords],
) {
  require outlook.are_of(outlooks, records) and planning.meets(outcomes, needs, outlooks)
  require every listed in sites { listed.is_from(outcomes) }
  claim every listed in sites {
    every need in listed.needs { need.suits(listed.site.value.id.value, needs, records) }
  }
}

proof fn sowings_follow_records(
  planned: [PlannedSowing],
  sowings: [Sowing],
  outlooks: [Outlook],
  records: [SpeciesRecords],
) {
  require outlook.are_of(outlooks, records) and planning.are_from(sowings, outlooks)
  require every it in planned {
    any sowing in sowings { it.shows(sowing) }
  }

  claim every it in planned { it.follows(records) }
}

proof fn totals_are_as_planned(made: planning.Plan, needs: [Need], outlooks: [Outlook]) {
  require planning.meets(made.outcomes, needs, outlooks)
  claim every total: Total { total.in_outcomes(made.outcomes) == total.in_plan(made) } by {
    cases total
  }

  prove every outcome in made.outcomes {
    outcome.allocations.sum(it => if it.supply.basis is :seed(_) { 0 } else { it.plants })
      == outcome.allocations.sum(it => it.plants)
  }
}
