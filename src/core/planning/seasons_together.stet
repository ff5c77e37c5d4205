// Each season's plan is a request of its own. This proves that they can all be carried out.
part of planning

// `plans` has what `plan` answers for each of the open seasons, from the same records.
pub proof fn all_can_be_carried_out(
  plans: [Plan],
  outlooks: [Outlook],
  bench_trays: Count,
  seasons: [Season],
  date: Date,
) {
  require has_each_source_once(outlooks) and plans.size == seasons.size
  require every at in 0..plans.size {
    plan(outlooks, bench_trays, seasons[..at], seasons[at], date) returns _
      and plan(outlooks, bench_trays, seasons[..at], seasons[at], date) == plans[at]
  }

  // All of their sowings fit on the benches every day, beside the recorded batches.
  claim fits_benches(sowings_of(plans), outlooks, bench_trays, date.day_number())

  // No seed is sown twice.
  claim has_seed_for(sowings_of(plans), outlooks)

  // No plant is promised twice.
  claim every at, made in plans {
    every source in outlooks {
      made.has_plants(
        plans[..at],
        source,
        source.ready_by(seasons[at].planting.ends.day_number() - 1, date.day_number()),
      )
    }
  }

  answers_are_made_in_turn(plans, outlooks, bench_trays, seasons, date)
  turns_fit_together(plans, outlooks, bench_trays, seasons, date.day_number())
}

// A season's deliveries start from the same plans that its own request, and each earlier one, gets.
pub proof fn deliveries_start_from_the_plans(
  plans: [Plan],
  outlooks: [Outlook],
  bench_trays: Count,
  seasons: [Season],
  last: Size,
  date: Date,
) {
  require plans.size == seasons.size and last == plans.size - 1
  require every at in 0..plans.size {
    plan(outlooks, bench_trays, seasons[..at], seasons[at], date) returns _
      and plan(outlooks, bench_trays, seasons[..at], seasons[at], date) == plans[at]
  }

  require plan_with_earlier(outlooks, bench_trays, seasons[..last], seasons[last], date) returns _
  claim plan_with_earlier(outlooks, bench_trays, seasons[..last], seasons[last], date).0
    == plans[..last]
  claim plan_with_earlier(outlooks, bench_trays, seasons[..last], seasons[last], date).1
    == plans[last]

  today = date.day_number()
  answers_are_made_in_turn(plans[..last], outlooks, bench_trays, seasons[..last], date)
  earlier = plan_in_turn(outlooks, bench_trays, seasons[..last], today)
  turns_agree(earlier, plans[..last], outlooks, bench_trays, seasons[..last], today)
}

spec fn are_made_in_turn(
  plans: [Plan],
  outlooks: [Outlook],
  bench_trays: Count,
  seasons: [Season],
  today: DayNumber,
) -> Bool {
  plans.size == seasons.size and every at in 0..plans.size {
    plan_after(outlooks, bench_trays, plans[..at], seasons[at], today) returns _
      and plan_after(outlooks, bench_trays, plans[..at], seasons[at], today) == plans[at]
  }
}

// A request plans the earlier seasons just as their own requests do.
proof fn answers_are_made_in_turn(
  plans: [Plan],
  outlooks: [Outlook],
  bench_trays: Count,
  seasons: [Season],
  date: Date,
) {
  require plans.size == seasons.size
  require every at in 0..plans.size {
    plan(outlooks, bench_trays, seasons[..at], seasons[at], date) returns _
      and plan(outlooks, bench_trays, seasons[..at], seasons[at], date) == plans[at]
  }

  claim are_made_in_turn(plans, outlooks, bench_trays, seasons, date.day_number())

  if plans.is_empty() { return }
  last = plans.size - 1
  today = date.day_number()
  answers_are_made_in_turn(plans[..last], outlooks, bench_trays, seasons[..last], date)
  earlier = plan_in_turn(outlooks, bench_trays, seasons[..last], today)
  turns_agree(earlier, plans[..last], outlooks, bench_trays, seasons[..last], today)
}

proof fn turns_agree(
  a: [Plan],
  b: [Plan],
  outlooks: [Outlook],
  bench_trays: Count,
  seasons: [Season],
  today: DayNumber,
) {
  require are_made_in_turn(a, outlooks, bench_trays, seasons, today)
  require are_made_in_turn(b, outlooks, bench_trays, seasons, today)
  claim a == b

  if a.is_empty() { return }
  last = a.size - 1
  turns_agree(a[..last], b[..last], outlooks, bench_trays, seasons[..last], today)
}

proof fn turns_fit_together(
  plans: [Plan],
  outlooks: [Outlook],
  bench_trays: Count,
  seasons: [Season],
  today: DayNumber,
) {
  require are_made_in_turn(plans, outlooks, bench_trays, seasons, today)
  claim fits_benches(sowings_of(plans), outlooks, bench_trays, today)
  claim if has_each_source_once(outlooks) { has_seed_for(sowings_of(plans), outlooks) }

  if plans.is_empty() { return }
  last = plans.size - 1
  turns_fit_together(plans[..last], outlooks, bench_trays, seasons[..last], today)
  prove sowings_of(plans) == sowings_of(plans[..last]) + plans[last].sowings
}
