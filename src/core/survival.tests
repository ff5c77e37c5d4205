fn finished(alive: Count, entered: Count) -> Observation {
  Observation { entered, alive, watched: whole }
}

expect learn(8000, []) == Learned { survival: 8000, plants_observed: 0 }

test "a large batch outweighs the expectation, and a handful doesn't" {
  expect learn(8000, [finished(4950, 9900)]) == Learned { survival: 5030, plants_observed: 9900 }
  expect learn(8000, [finished(0, 5)]).survival == 7619
}

test "a batch that nobody has checked teaches nothing" {
  unchecked = Observation { entered: 50_000, alive: 50_000, watched: 0 }
  expect learn(8000, [finished(450, 900), unchecked]) == learn(8000, [finished(450, 900)])
}

test "a few deaths just after bagging aren't taken for the pace of the whole stage" {
  shocked = Observation { entered: 100_000, alive: 99_000, watched: 100 }
  expect 7900 <= learn(8000, [shocked]).survival <= 8000
}

expect Observation { entered: 1000, alive: 900, watched: 5000 }.survivors(8000) == 810

test "more deaths never raise the rate" (
  expected: Share,
  seen: Observation,
  others: List<Observation>,
) {
  worse = Observation { ..seen, alive: seen.alive / 2 }
  expect learn(expected, others + [worse]).survival <= learn(expected, others + [seen]).survival
}

expect Rates { germination: 5000, trays: 8000, bags: 9000 }.plants_from(1000) == 360

test "seeds_for gives just enough" (rates: Rates, available: Count, wanted: Several) {
  plants = Several.of(min(wanted, rates.plants_from(available))) else return
  seeds = rates.seeds_for(plants)
  expect seeds <= available and rates.plants_from(seeds) == plants
  expect rates.plants_from(seeds - 1) < plants
}
