import ./samples { bagged, day, died, dispatched, forwarded, sampled, sown, sprouted }

test "a batch is followed from its trays to the truck" {
  entries: List<Entry> = [
    sprouted(10, 60),
    sprouted(14, 20),
    died(20, :trays, 5),
    bagged(30, 70),
    sampled(60, :bags, 15, 20),
    died(61, :bags, 12),
    dispatched(95, 50),
  ]
  expect sown(100, entries).tally() == Tally {
    sprouted: 80,
    in_trays: 5,
    in_bags: 8,
    died_in_trays: 5,
    died_in_bags: 12,
    dispatched: 50,
  }
}

fn after_bagging(last: Entry) -> Tally {
  sown(100, [sprouted(10, 80), bagged(30, 50), last]).tally()
}

test "an entry may use all that there is, and no more" {
  _ = after_bagging(
    each(sprouted(40, 20), died(40, :trays, 30), bagged(40, 30), dispatched(40, 50))
  )
  expect after_bagging(sprouted(40, 21)) fails Refusal { problem: :more_sprouts_than_seeds, .. }

  for entry in [died(40, :trays, 31), bagged(40, 31), sampled(40, :trays, 1, 31)] {
    expect after_bagging(entry) fails Refusal { problem: :too_few_in(:trays), .. }
  }

  for entry in [died(40, :bags, 51), dispatched(40, 51), sampled(40, :bags, 1, 51)] {
    expect after_bagging(entry) fails Refusal { problem: :too_few_in(:bags), .. }
  }
}

expect sown(9, [sprouted(0, 9)]).tally().in_trays == 9
expect sown(9, [sprouted(-1, 9)]).tally() fails Refusal { problem: :before_sowing, .. }

// These would add up in the end, but not on day 5.
expect sown(9, [bagged(5, 9), sprouted(6, 9)]).tally() fails Refusal { .. }

// Site 1 has had 30 plants for season 1, and 20 for season 2. None is left in bags.
fn after_dispatches(more: [Entry]) -> Tally {
  sent: List<Entry> = [dispatched(40, 10), dispatched(41, 20), dispatched(41, 20, season_id: 2)]
  sown(100, [sprouted(10, 80), bagged(30, 50)] + sent + more).tally()
}

test "a site may forward all that it holds for a season, and no more" {
  expect after_dispatches([
    forwarded(50, 30, 1, 2),
    forwarded(50, 30, 2, 1),
    forwarded(51, 30, 1, 3),
  ]) == after_dispatches([])

  expect after_dispatches([forwarded(50, 31, 1, 2)]) fails Refusal {
    problem: :too_few_held_by(_),
    ..,
  }

  for entry in [
    forwarded(51, 11, 1, 3),
    forwarded(51, 21, 2, 3),
    forwarded(51, 1, 2, 3, season_id: 2),
  ] {
    expect after_dispatches([forwarded(50, 20, 1, 2), entry]) fails Refusal {
      problem: :too_few_held_by(_),
      ..,
    }
  }

  // These would leave no site short in the end.
  expect after_dispatches([forwarded(50, 5, 2, 3), forwarded(50, 5, 1, 2)]) fails Refusal {
    problem: :too_few_held_by(_),
    ..,
  }
}
