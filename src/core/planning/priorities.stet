// Proves that nobody gets a better plan by hiding the less urgent needs.
part of planning

// `shorter` is the season without its needs of any priority after `worst`.
pub proof fn less_urgent_needs_do_no_harm(
  outlooks: [Outlook],
  bench_trays: Count,
  earlier: [Season],
  season: Season,
  shorter: Season,
  worst: Priority,
  date: Date,
) {
  require shorter.planting == season.planting
  require shorter.needs == season.needs.filter(need => need.priority <= worst)
  require plan(outlooks, bench_trays, earlier, season, date) returns _
  require plan(outlooks, bench_trays, earlier, shorter, date) returns _

  claim plan(outlooks, bench_trays, earlier, season, date)
    .is_as_good_as(plan(outlooks, bench_trays, earlier, shorter, date))

  today = date.day_number()
  plans = plan_in_turn(outlooks, bench_trays, earlier, today)
  unbooked = left_to_book(outlooks, bench_trays, plans, season.planting, today)
  stock = unpromised_stock(outlooks, plans, season.planting, today)
  choice_is_no_worse(unbooked, outlooks, stock, season, shorter, worst)

  made = plan_after(outlooks, bench_trays, plans, season, today)
  other = plan_after(outlooks, bench_trays, plans, shorter, today)
  first_difference_decides(made, other, made.coverage(), other.coverage())
}

proof fn first_difference_decides(made: Plan, other: Plan, more: Coverage, less: Coverage) {
  require every at in 0..5 {
    more[at] == made.covered_at(at + 1) and less[at] == other.covered_at(at + 1)
  }

  require more >= less
  claim made.is_as_good_as(other)
}

proof fn choice_is_no_worse(
  unbooked: Bookings,
  outlooks: [Outlook],
  stock: [Supply],
  season: Season,
  shorter: Season,
  worst: Priority,
) {
  require shorter.planting == season.planting
  require shorter.needs == season.needs.filter(need => need.priority <= worst)
  require sow_by_priority(unbooked, outlooks, stock, season) returns _
  require sow_by_priority(unbooked, outlooks, stock, shorter) returns _

  claim sow_by_priority(unbooked, outlooks, stock, season).covered
    >= sow_by_priority(unbooked, outlooks, stock, shorter).covered

  prove every priority in 1..6 {
    shorter.only(priority)
      == if priority <= worst {
        season.only(priority)
      } else {
        Season { planting: season.planting, needs: [] }
      }
  } by {
    same_needs(season.needs, worst, priority)
  }

  // The two searches take the same steps up to `worst`, and then the longer one only gains.
  prove every steps in 0..worst + 1 {
    identical(
      sow_by_priority.given(unbooked, outlooks, stock, season).after(steps).best,
      sow_by_priority.given(unbooked, outlooks, stock, shorter).after(steps).best,
    )
  }

  prove every steps in worst..6 {
    sow_by_priority.given(unbooked, outlooks, stock, season).after(steps).best.covered
      >= sow_by_priority.given(unbooked, outlooks, stock, shorter).after(steps).best.covered
  }
}

proof fn same_needs(needs: [Need], worst: Priority, priority: Priority) {
  claim needs.filter(need => need.priority <= worst).filter(need => need.priority == priority)
    == if priority <= worst { needs.filter(need => need.priority == priority) } else { [] }
}
