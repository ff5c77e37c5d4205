// Proves that nobody gets a better plan by hiding the less urgent needs.
part of planning

// `shorter` is the season without its needs of any priority after `worst`.
pub proof fn less_urgent_needs_do_no_harm(
  outlooks: [Outlook],
  bench_trays: Count,
  earlier: [Season],
  season: Season,
  shorter: Season,
  worst: Priority,
  date: Date,
) {
  require shorter.planting == season.planting
  require shorter.needs == season.needs.filter(need => need.priority <= worst)
  require plan(outlooks, bench_trays, earlier, season, date) returns _
  require plan(outlooks, bench_trays, earlier, shorter, date) returns _

  claim plan(outlooks, bench_trays, earlier, season, date)
    .is_as_good_as(plan(outlooks, bench_trays, earlier, shorter, date))

  today = date.day_number()
  plans = plan_in_turn(outlooks, bench_trays, earlier, today)
  unbooked = left_to_book(outlooks, bench_trays, plans, season.planting, today)
  stock = unpromised_stock(outlooks, plans, season.planting, today)
  choice_is_no_worse(
    Search(unbooked, outlooks, stock, season),
    Search(unbooked, outlooks, stock, shorter),
    worst,
  )

  made = plan_after(outlooks, bench_trays, plans, season, today)
  other = plan_after(outlooks, bench_trays, plans, shorter, today)
  first_difference_decides(made, other, made.coverage(), other.coverage())
}

proof fn first_difference_decides(made: Plan, other: Plan, more: Coverage, less: Coverage) {
  require every at in 0..5 {
    more[at] == made.covered_at(at + 1) and less[at] == other.covered_at(at + 1)
  }

  require more >= less
  claim made.is_as_good_as(other)
}

proof fn choice_is_no_worse(search: Search, shorter: Search, worst: Priority) {
  require identical(shorter, Search { ..search, needs: shorter.needs })
  require shorter.needs == search.needs.filter(need => need.priority <= worst)
  require search.by_priority() returns _
  require shorter.by_priority() returns _

  claim search.by_priority().covered >= shorter.by_priority().covered

  prove every priority in 1..6 {
    shorter.needs_of(priority) == if priority <= worst { search.needs_of(priority) } else { [] }
  } by {
    same_needs(search.needs, worst, priority)
  }

  // The two searches take the same steps up to `worst`, and then the longer one only gains.
  prove every steps in 0..worst + 1 {
    identical(
      Search.by_priority.given(search).after(steps).best,
      Search.by_priority.given(shorter).after(steps).best,
    )
      and Search.by_priority.given(search).after(steps).pools
        == Search.by_priority.given(shorter).after(steps).pools
  }

  prove every steps in worst..6 {
    Search.by_priority.given(search).after(steps).best.covered
      >= Search.by_priority.given(shorter).after(steps).best.covered
  }
}

proof fn same_needs(needs: [Need], worst: Priority, priority: Priority) {
  claim needs.filter(need => need.priority <= worst).filter(need => need.priority == priority)
    == if priority <= worst { needs.filter(need => need.priority == priority) } else { [] }
}
