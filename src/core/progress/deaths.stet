// Proves that recording a death never raises a projection.
part of progress

// At the same learned losses, recording a death never raises a batch's projection, even if it's
// backdated. `noted` is the history with one more entry, which is at `at`.
pub proof fn no_death_raises_a_projection(
  history: History,
  noted: History,
  at: Size,
  days: Days,
  day: Int,
  rates: Rates,
  today: Int,
) {
  require noted.sown_on == history.sown_on and noted.seeds == history.seeds
  require at < noted.entries.size and noted.entries[at].event.value is :died(_)
  require history.entries == noted.entries[..at] + noted.entries[at + 1..]
  require Progress.of(history, days) returns _ and Progress.of(noted, days) returns _
  require Progress.of(history, days).ready_by(day, rates, today) returns _
  require Progress.of(noted, days).ready_by(day, rates, today) returns _
  claim Progress.of(noted, days).ready_by(day, rates, today)
    <= Progress.of(history, days).ready_by(day, rates, today)

  (before, after) = (Progress.of(history, days), Progress.of(noted, days))
  germination_ends = history.sown_on.day_number() + days.germination
  death_changes_no_sprouts(history.entries, noted.entries, at, germination_ends)
  death_leaves_no_better(:trays, history.entries, noted.entries, at, germination_ends, days.trays)
  death_leaves_no_better(:bags, history.entries, noted.entries, at, before.bagging_due, days.bags)
  no_more_are_ready(after, before, day, rates, today)
}

spec fn Progress.has_stages_of(self, history: History, days: Days) -> Bool {
  starts = history.sown_on.day_number() + days.germination
  Stage.of(:trays, history.entries, starts, days.trays) returns _
    and Stage.of(:trays, history.entries, starts, days.trays) == @in_trays
    and Stage.of(:bags, history.entries, starts + days.trays, days.bags) returns _
    and Stage.of(:bags, history.entries, starts + days.trays, days.bags) == @in_bags
}

proof fn death_changes_no_sprouts(entries: [Entry], noted: [Entry], at: Size, last_day: Int) {
  require at < noted.size and noted[at].event.value is :died(_)
  require entries == noted[..at] + noted[at + 1..]
  claim entries.sum(entry => ledger.sprouts(entry)) == noted.sum(entry => ledger.sprouts(entry))
  claim is_germination_over(entries, last_day) == is_germination_over(noted, last_day)
}

proof fn no_more_are_ready(after: Progress, before: Progress, day: Int, rates: Rates, today: Int) {
  require after.germination.entered == before.germination.entered
  require after.is_germinating() == before.is_germinating()
  require after.tally.sprouted == before.tally.sprouted
  require after.bagging_due == before.bagging_due
  require after.in_trays.is_no_better_than(before.in_trays)
  require after.in_bags.is_no_better_than(before.in_bags)
  require after.ready_by(day, rates, today) returns _
  require before.ready_by(day, rates, today) returns _
  claim after.ready_by(day, rates, today) <= before.ready_by(day, rates, today)

  if before.bagging_day(today) + before.in_bags.days <= day {
    due = before.bagging_due
    no_more_get_through(after.in_trays, before.in_trays, due, due, rates.trays)
  }

  no_more_get_through(after.in_bags, before.in_bags, day, day, rates.bags)
}

spec fn Check.is_no_better_than(self, other: Check) -> Bool {
  @day == other.day and @moved_on == other.moved_on and @gone >= other.gone
}

// The same plants came and moved on, and it has had each of the other's checks, with as many dead.
spec fn Stage.is_no_better_than(self, other: Stage) -> Bool {
  @days == other.days
    and @cohorts == other.cohorts
    and @moved_on == other.moved_on
    and @on_record <= other.on_record
    and @living <= other.living
    and every check in other.checks {
      any own in @checks { own.is_no_better_than(check) }
    }
}

proof fn death_leaves_no_better(
  place: Place,
  entries: [Entry],
  noted: [Entry],
  at: Size,
  starts: Int,
  days: StageDays,
) {
  require at < noted.size and noted[at].event.value is :died(_)
  require entries == noted[..at] + noted[at + 1..]
  require Stage.of(place, entries, starts, days) returns _
  require Stage.of(place, noted, starts, days) returns _
  claim Stage.of(place, noted, starts, days)
    .is_no_better_than(Stage.of(place, entries, starts, days))

  prove every n in 0..at + 1 {
    Stage.of.given(place, noted, starts, days).after(n).stage
      == Stage.of.given(place, entries, starts, days).after(n).stage
  }

  prove every n in at..entries.size { entries[n] == noted[n + 1] }
  prove Stage.of.given(place, noted, starts, days)
    .after(at + 1).stage
    .is_no_better_than(Stage.of.given(place, entries, starts, days).after(at).stage)
  prove every n in at..entries.size + 1 {
    Stage.of.given(place, noted, starts, days)
      .after(n + 1).stage
      .is_no_better_than(Stage.of.given(place, entries, starts, days).after(n).stage)
  } by {
    if n > at {
      worse = Stage.of.given(place, noted, starts, days).after(n).stage
      stage = Stage.of.given(place, entries, starts, days).after(n - 1).stage
      stays_no_better(worse, stage, noted[n], place, starts)
    }
  }
}

proof fn stays_no_better(worse: Stage, stage: Stage, entry: Entry, place: Place, starts: Int) {
  require worse.is_no_better_than(stage)
  require worse.with_entry(entry, place, starts) returns _
  require stage.with_entry(entry, place, starts) returns _
  claim worse.with_entry(entry, place, starts)
    .is_no_better_than(stage.with_entry(entry, place, starts))
}

proof fn no_more_get_through(worse: Stage, stage: Stage, day: Int, later: Int, usual: Share) {
  require worse.is_no_better_than(stage) and day <= later
  require worse.through_by(day, usual) returns _ and stage.through_by(later, usual) returns _
  claim worse.through_by(day, usual) <= stage.through_by(later, usual)

  (plants, most) = (worse.through_by(day, usual), stage.through_by(later, usual))
  prove every own in worse.checks {
    every check in stage.checks {
      if own.is_no_better_than(check) and stage.leaves_at_most(most, check, later, usual) {
        plants <= most
      }
    }
  } by {
    if own.is_no_better_than(check) and stage.leaves_at_most(most, check, later, usual) {
      no_more_survive(worse, own, stage, check, day, later, usual)
    }
  }
}

// These two compare `plants` with the number that one check expects to have got through by `day`.
spec fn Stage.leaves_at_least(self, plants: Count, check: Check, day: Int, usual: Share) -> Bool {
  opaque
  @survivors(check, day, usual) returns _
    and plants <= max(@survivors(check, day, usual) - @moved_on, 0)
}

spec fn Stage.leaves_at_most(self, plants: Count, check: Check, day: Int, usual: Share) -> Bool {
  opaque
  @survivors(check, day, usual) returns _ and plants >= @survivors(check, day, usual) - @moved_on
}

proof fn no_more_survive(
  worse: Stage,
  own: Check,
  stage: Stage,
  check: Check,
  day: Int,
  later: Int,
  usual: Share,
) {
  require worse.days == stage.days and worse.cohorts == stage.cohorts
  require own.is_no_better_than(check) and day <= later
  require worse.survivors(own, day, usual) returns _
    and stage.survivors(check, later, usual) returns _
  claim worse.survivors(own, day, usual) <= stage.survivors(check, later, usual)

  prove every n in 0..stage.cohorts.size + 1 {
    Stage.survivors.given(worse, own, day, usual).after(n).gone
        >= Stage.survivors.given(stage, check, later, usual).after(n).gone
      and Stage.survivors.given(worse, own, day, usual).after(n).alive
        <= Stage.survivors.given(stage, check, later, usual).after(n).alive
  }
}
