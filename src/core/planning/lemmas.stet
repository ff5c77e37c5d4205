// Facts about sums that the planner's proofs need.
part of planning

proof fn offers_are_as_listed(supplies: [Supply], basis: Basis, outlooks: [Outlook]) {
  require lists(supplies, basis, outlooks)
  claim every id: Int {
    every other: Basis { other == basis or matching.offered(supplies, id, other) == 0 }
  }

  claim if has_each_source_once(outlooks) {
    every at, source in outlooks {
      matching.offered(supplies, source.source_id, basis) == supplies[at].plants
    }
  }
}

proof fn groups_add_up(allocations: [Allocation], by_need: Map<Need, List<Allocation>>) {
  require every it in allocations { by_need.has(it.need) }
  require every need, parts in by_need {
    identical(parts, allocations.filter(it => it.need == need))
  }

  claim every source_id: Int {
    every basis: Basis {
      by_need.entry_list().sum(entry => matching.given(entry.value, source_id, basis))
        == matching.given(allocations, source_id, basis)
    }
  } by {
    sum_by_groups(
      allocations,
      it => it.need,
      by_need,
      it => if it.supply.source_id == source_id and it.supply.basis == basis {
        it.plants
      } else {
        0
      },
    )
  }
}
