import ./samples { Step, Tenths, bagged, day, died, dispatched, forwarded, sampled, sown, sprouted }

const days = Days { germination: 10, trays: 20, bags: 60 }
const rates = Rates { germination: 5000, trays: 8000, bags: 9000 }

fn of_2000_seeds(take entries: List<Entry>) -> Progress { Progress.of(sown(2000, entries), days) }

fn ready(take entries: List<Entry>, by: Int = 200, today: Int = 0) -> Count {
  of_2000_seeds(entries).ready_by(day(by).day_number(), rates, day(today).day_number())
}

test "a new sowing takes every stage's losses, and all of their days" {
  expect ready([], by: 90) == 720 and ready([], by: 89) == 0
}

test "an early count of sprouts isn't taken for the last" {
  expect ready([sprouted(9, 100)]) == 720
  expect ready([sprouted(9, 1500)]) == 1080
  expect ready([sprouted(9, 100), sprouted(10, 0)]) == 72
}

test "a sowing that failed leaves the benches" {
  expect of_2000_seeds([sprouted(9, 0)]).is_on_benches()
  expect not of_2000_seeds([sprouted(10, 0)]).is_on_benches()
}

test "seedlings that are overdue still need all of their days in bags" {
  expect ready([sprouted(10, 1000)], by: 159, today: 100) == 0
  expect ready([sprouted(10, 1000)], by: 160, today: 100) == 720
}

test "a late bagging doesn't hold back the rest, and an early one gains nothing" {
  entries: List<Entry> = [sprouted(10, 1000), bagged(20, 900), bagged(50, 100)]
  expect [89, 90, 109, 110].map(by => ready(entries, by, today: 50)) == [0, 810, 810, 900]
}

fn after_bagging(more: [Entry]) -> Count { ready([sprouted(10, 1000), bagged(30, 1000)] + more) }

test "a sample takes the place of the losses that were expected up to its day" {
  expect after_bagging([]) == 900
  expect after_bagging([sampled(60, :bags, 35, 50)]) == 665
  expect after_bagging([sampled(90, :bags, 35, 50)]) == 700
  expect after_bagging([sampled(60, :bags, 0, 50), sampled(90, :bags, 50, 50)]) == 1000
}

test "the dead that a sample found aren't lost again when they're counted" {
  expect after_bagging([sampled(90, :bags, 35, 50), died(91, :bags, 300)]) == 700
  expect after_bagging([sampled(90, :bags, 35, 50), died(91, :bags, 340)]) == 660
}

test "a dispatch takes living plants" {
  expect after_bagging([sampled(90, :bags, 35, 50), dispatched(91, 600)]) == 100
  expect after_bagging([sampled(90, :bags, 35, 50), dispatched(91, 800)]) == 0
  expect after_bagging([dispatched(91, 900)]) == 0
}

test "no more are projected than are on record or could still sprout" (
  steps: List<Step>,
  any_rates: Rates,
  by: u8,
) {
  progress = Progress.of(samples.history_of(2000, steps), days)
  tally = progress.tally
  unsprouted = if progress.is_germinating() { 2000 - tally.sprouted } else { 0 }
  ready_by = [Int(by), Int(by) + 1].map(n => progress.ready_by(day(n).day_number(), any_rates, 0))
  expect ready_by[0] <= ready_by[1] <= tally.in_trays + tally.in_bags + unsprouted
}

test "seeds that haven't sprouted add nothing to an overdue batch" (
  steps: List<Step>,
  any_rates: Rates,
  days_late: u8,
) {
  history = samples.history_of(2000, steps)
  today = day(31 + Int(days_late)).day_number()
  (as_sown, with_more_seed) =
    (Progress.of(history, days), Progress.of(History { ..history, seeds: 9000 }, days))
  projected = as_sown.ready_by(today + 1000, any_rates, today)
  expect projected <= as_sown.tally.in_trays + as_sown.tally.in_bags
  expect with_more_seed.ready_by(today + 1000, any_rates, today) == projected
}

test "nothing is ready before a batch has had all of its days" (
  steps: List<Step>,
  any_rates: Rates,
) {
  progress = Progress.of(samples.history_of(2000, steps), days)
  expect progress.ready_by(day(89).day_number(), any_rates, day(0).day_number()) == 0
}

test "a good sample of young plants adds nothing to the older ones" {
  // The first 100 were three quarters through their days at the sample, and the rest a half.
  entries: List<Entry> = [
    sprouted(10, 2000),
    bagged(30, 100),
    bagged(45, 1900),
    sampled(75, :bags, 50, 50),
  ]
  expect [89, 90, 104, 105].map(by => ready(entries, by, today: 75)) == [0, 97, 97, 1902]
}

test "young plants don't stand in for older ones that died" {
  entries: List<Entry> = [
    sprouted(10, 2000),
    bagged(30, 1000),
    died(40, :bags, 1000),
    bagged(45, 1000),
    sampled(75, :bags, 50, 50),
  ]
  expect [104, 105].map(by => ready(entries, by, today: 75)) == [0, 950]
}

test "the plants that are left don't take the losses of those that had gone by the check" {
  expect after_bagging([dispatched(60, 900), sampled(60, :bags, 50, 50)]) == 95
  expect ready([sprouted(10, 1000), bagged(20, 900), sampled(20, :trays, 50, 50)]) == 810 + 81
}

test "plants that come later don't take the losses of those that had gone before" {
  expect ready([sprouted(10, 2000), bagged(30, 1800), dispatched(91, 1800), bagged(95, 200)]) == 180
  expect ready([sprouted(10, 2000), bagged(30, 1800), dispatched(91, 1750), bagged(95, 200)]) == 180
  expect after_bagging([sprouted(31, 100)]) == 900 + 72
}

// ## Whatever went before, plants that are known to be alive lose no more than a whole stage does

fn ready_in_the_end(history: History, any_rates: Rates) -> Count {
  last_day = (history.entries.last()?.date else history.sown_on).day_number()
  Progress.of(history, days).ready_by(last_day + days.to_mature(), any_rates, last_day)
}

fn after_usual_losses(in_trays: Count, in_bags: Count, any_rates: Rates) -> Int {
  share_of(share_of(in_trays, any_rates.trays), any_rates.bags) + share_of(in_bags, any_rates.bags)
}

test "plants that a sample has just found alive are counted on" (
  steps: List<Step>,
  any_rates: Rates,
) {
  looks = [Place.trays, Place.bags].map(place => Step {
    days_later: 0,
    action: :sample(place, 10),
    share: 10,
  })

  history = samples.history_of(2000, steps + looks)
  tally = history.tally()
  expect ready_in_the_end(history, any_rates)
    >= after_usual_losses(tally.in_trays, tally.in_bags, any_rates)
}

test "plants that have just sprouted or been bagged are counted on" (
  steps: List<Step>,
  share: Tenths,
  any_rates: Rates,
) {
  last = Step { days_later: 0, action: each(:sprout, :bag), share }
  history = samples.history_of(2000, steps + [last])
  (before, after) = (samples.history_of(2000, steps).tally(), history.tally())
  expect ready_in_the_end(history, any_rates) >= after_usual_losses(
    after.sprouted - before.sprouted,
    after.in_bags - before.in_bags,
    any_rates,
  )
}

// ## Counts of deaths

// Plants are in both places before the drawn steps, so that nearly all of those do something.
fn busy_history(steps: [Step]) -> History {
  start: List<Step> = [
    Step { days_later: 10, action: :sprout, share: 7 },
    Step { days_later: 10, action: :bag, share: 3 },
  ]
  samples.history_of(2000, start + steps)
}

fn History.with_entries(self, take entries: List<Entry>) -> History { History { ..self, entries } }

// What's ready by each of some days, from before any plant is mature until all are.
fn projections(history: History, any_rates: Rates) -> List<Count> {
  progress = Progress.of(history, days)
  [89, 90, 100, 120, 150, 5000].map(
    by => progress.ready_by(day(by).day_number(), any_rates, day(30).day_number())
  )
}

// The plants in a place that neither a sample nor a count has found dead.
fn living_in(place: Place, history: History) -> Count {
  var found_dead = 0, tally = Tally()
  for entry in history.entries {
    tally.record(entry, history.seeds)
    there = tally.plants_in(place)
    found_dead = match entry.event.value {
      :sampled(sample) if sample.place == place => there - there * sample.alive / sample.count
      :died(deaths) if deaths.place == place => max(found_dead - deaths.count, 0)
      else => min(found_dead, there)
    }
  }

  tally.plants_in(place) - found_dead
}

test "no death raises a projection, wherever it is among the entries" (
  steps: List<Step>,
  any_rates: Rates,
) {
  history = busy_history(steps)
  after = projections(history, any_rates)
  for at, entry in history.entries {
    if entry.event.value is not :died(_) { continue }
    without = history.with_entries(history.entries[..at] + history.entries[at + 1..])
    for by, before in projections(without, any_rates) { expect after[by] <= before }
  }
}

test "a death leaves the projection alone, unless a full check gives a lower one" (
  steps: List<Step>,
  any_rates: Rates,
) {
  history = busy_history(steps)
  for at, entry in history.entries {
    :died(deaths) = entry.event.value else continue
    before = history.with_entries(history.entries[..at])
    after = history.with_entries(history.entries[..at + 1])

    // A full check is a sample of every plant.
    place = deaths.place
    of_all = sampled(0, place, living_in(place, after), before.tally().plants_in(place))
    checked = before.with_entries(before.entries + [Entry { ..of_all, date: entry.date }])
    (was, if_checked) = (projections(before, any_rates), projections(checked, any_rates))
    for by, plants in projections(after, any_rates) {
      expect plants == min(was[by], if_checked[by])
    }
  }
}

fn taught(place: Place, history: History) -> survival.Learned {
  progress = Progress.of(history, days)
  survival.learn(8000, [if place is :trays { progress.trays } else { progress.bags }])
}

test "a place teaches what its last sample did, or the outcome once no living plant is left" (
  steps: List<Step>,
) {
  (history, place) = (busy_history(steps), each(Place.all))
  tally = history.tally()
  ever_bagged = tally.in_bags + tally.died_in_bags + tally.dispatched
  (entered, alive) = if place is :trays {
    (tally.sprouted, ever_bagged)
  } else {
    (ever_bagged, tally.dispatched)
  }

  last_sample = history.entries.find_last_where(
    it => it.event.value is :sampled(sample) and sample.place == place
  )

  expect taught(place, history)
    == if living_in(place, history) == 0 {
      survival.learn(8000, [Observation { entered, alive, watched: whole }])
    } else if last_sample is some(at) {
      taught(place, history.with_entries(history.entries[..at + 1]))
    } else {
      survival.learn(8000, [])
    }
}

// ## Forwarding

// The tally, the losses and the projections are all worked out from a batch's progress.
test "no forwarding changes a batch's progress, wherever it is among the entries" (
  steps: List<Step>,
) {
  history = busy_history([Step { days_later: 0, action: :dispatch, share: 5 }] + steps)
  for at in 3..=history.entries.size {
    entry = Entry { ..forwarded(0, 100, 1, 2), date: history.entries[at - 1].date }
    noted = history.with_entries(history.entries[..at] + [entry] + history.entries[at..])
    expect noted.tally() == history.tally()
    expect Progress.of(noted, days) == Progress.of(history, days)
  }
}
