// Steps of the proofs about a plan's reply.
part of plans

proof fn sites_add_up(outcomes: [Outcome], by_site: Map<Int, List<Outcome>>) {
  require every it in outcomes { by_site.has(it.need.site_id) }
  require every id, group in by_site {
    identical(group, outcomes.filter(it => it.need.site_id == id))
  }

  claim every total: Total {
    by_site.entry_list().sum(entry => total.in_outcomes(entry.value)) == total.in_outcomes(outcomes)
  } by {
    sum_by_groups(outcomes, it => it.need.site_id, by_site, it => total.in_outcome(it))
  }
}

proof fn needs_add_up(needs: [NeedPlan], outcomes: [Outcome]) {
  require needs.size == outcomes.size and every at, need in needs { need.shows(outcomes[at]) }
  claim every total: Total {
    needs.sum(need => total.in_need(need)) == total.in_outcomes(outcomes)
  }
}

proof fn totals_are_as_planned(made: planning.Plan, needs: [Need], outlooks: [Outlook]) {
  require planning.meets(made.outcomes, needs, outlooks)
  claim every total: Total { total.in_outcomes(made.outcomes) == total.in_plan(made) }
}
