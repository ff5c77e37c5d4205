// How far a batch has come, and how many of its plants will be ready by a given day. Days are
// counted as `Date.day_number` counts them.
part progress/deaths

import time { Date }
import ./counts { Count, Several }
import ./growth { Days, StageDays }
import ./ledger { Entry, History, Place, Tally }
import ./survival { Observation, Rates, Share, share_of, whole }

pub type Progress {
  in_trays: Stage,
  in_bags: Stage,
  pub readonly tally: Tally,
  pub readonly bagging_due: Int,
  pub readonly germination: Observation,
  pub readonly trays: Observation,
  pub readonly bags: Observation,
}
  claim @in_trays.living <= @tally.in_trays and @in_bags.living <= @tally.in_bags

// Plants that began a stage on the same day. This many had `moved_on` before they came.
data Cohort { starts: Int, count: Count, moved_on: Count }

// By `day`, this many plants had `moved_on`. With the dead, this many were `gone`.
data Check { day: Int?, moved_on: Count, gone: Count }

const unchecked = Check { day: none, moved_on: 0, gone: 0 }

// The plants that have come into one place, and what its checks have shown.
type Stage {
  days: StageDays,
  cohorts: List<Cohort> = [],
  moved_on: Count = 0,
  on_record: Count = 0,
  living: Count = 0,  // The rest are still on the books, but a sample says that they're dead.

  // The last sample, and then each count of deaths since.
  checks: List<Check> = [unchecked],
  at_last_sample: Observation = Observation { entered: 0, alive: 0, watched: 0 },
}

// The stage is due to begin on the day `starts`.
fn Stage.of(place: Place, entries: [Entry], starts: Int, days: StageDays) -> Stage {
  claim result.days == days and result.living <= ledger.left_in(place, entries)
  claim every day: Int {
    if place is :bags {
      result.too_young_on(day) == bagged_after(entries, starts, day - days)
    }
  }

  var stage = Stage { days }
  for at, entry in entries {
    invariant stage.living <= stage.on_record
      and stage.on_record == ledger.left_in(place, entries[..at])

    stage = stage.with_entry(entry, place, starts)
  }

  stage
}

spec fn bagged_after(entries: [Entry], due: Int, day: Int) -> Int {
  entries.sum(entry => if day < max(entry.date.day_number(), due) {
    ledger.baggings(entry)
  } else {
    0
  })
}

fn Stage.with_entry(take self, entry: Entry, place: Place, starts: Int) -> Stage {
  match entry.event.value {
    :sprouted(new) if place is :trays => @add(starts, new.count)
    :bagged(bagging) if place is :trays => @move_on(bagging.count)

    // Bagging early doesn't make a plant mature any sooner.
    :bagged(bagging) => @add(max(entry.date.day_number(), starts), bagging.count)
    :dispatched(dispatch) if place is :bags => @move_on(dispatch.count)
    :sampled(sample) if sample.place == place => {
      @living = @on_record * sample.alive / sample.count
      check = @check_on(entry.date)
      @checks = [check]
      @at_last_sample = @outcome() else @seen_at(check)
    }

    // These are taken to be the dead that a sample had already found, so they aren't lost twice.
    :died(deaths) if deaths.place == place => {
      @on_record -= deaths.count
      @living = min(@living, @on_record)
      @checks.push(@check_on(entry.date))
    }
    else => {}
  }

  self
}

fn Stage.add(edit self, starts: Int, count: Count) {
  @cohorts.push(Cohort { starts, count, moved_on: @moved_on })
  @on_record += count
  @living += count
}

// If more are moved on than a sample left alive, then it was too gloomy.
fn Stage.move_on(edit self, count: Count) {
  @moved_on += count
  @on_record -= count
  @living = max(@living - count, 0)
}

fn Stage.entered(self) -> Count { @cohorts.sum(cohort => cohort.count) }

fn Stage.check_on(self, date: Date) -> Check {
  Check { day: date.day_number(), moved_on: @moved_on, gone: @entered() - @living }
}

fn Check.days_watched(self, cohort: Cohort, days: StageDays) -> Size {
  if @day is some(day) { (day - cohort.starts).clamp(0, days) } else { 0 }
}

fn Stage.seen_at(self, check: Check) -> Observation {
  entered = @entered()
  plant_days = @cohorts.sum(cohort => cohort.count * check.days_watched(cohort, @days))
  Observation {
    entered,
    alive: @moved_on + @living,
    watched: plant_days * whole / (entered * @days),
  }
}

// It's known once no living plant is left here.
fn Stage.outcome(self) -> Observation? {
  if @living > 0 { return none }
  Observation { entered: @entered(), alive: @moved_on, watched: whole }
}

fn Stage.observation(self) -> Observation { @outcome() else @at_last_sample }

// Returns how many of the living plants will have got through by `day`. A count of deaths may not
// have been of all the dead, so it's only taken as a full check where that gives fewer.
fn Stage.through_by(self, day: Int, usual: Share) -> Count {
  claim result <= max(@living - @too_young_on(day), 0)
  claim every check in @checks { @leaves_at_least(result, check, day, usual) }
  claim result >= @living - @too_young_on(day)
    or any check in @checks { @leaves_at_most(result, check, day, usual) }

  old_enough = @cohorts.sum(cohort => if cohort.starts + @days <= day { cohort.count } else { 0 })
  var fewest: Int = old_enough - (@entered() - @living)
  for check in @checks {
    fewest = min(fewest, @survivors(check, day, usual) - @moved_on)
  }

  max(fewest, 0)
}

// Returns how many plants will have got through by `day` or moved on, if no death is known of after
// this check. The books don't say which plants died or left, so they're taken to be the oldest.
fn Stage.survivors(self, check: Check, day: Int, usual: Share) -> Size {
  // This is in ten-thousandths of a plant, so that many small cohorts are only rounded once.
  var alive: Size = check.moved_on * whole, gone = check.gone
  for cohort in @cohorts {
    // Those that moved on were alive, even if fewer were expected to be.
    alive = max(alive, cohort.moved_on * whole)

    if cohort.starts + @days <= day {
      watched = check.days_watched(cohort, @days) * whole / @days
      alive += max(cohort.count - gone, 0) * (whole - survival.loss_after(watched, usual))
    }

    gone = max(gone - cohort.count, 0)
  }

  alive / whole
}

spec fn Stage.too_young_on(self, day: Int) -> Int {
  @cohorts.sum(cohort => if cohort.starts + @days > day { cohort.count } else { 0 })
}

pub fn Progress.of(history: History, days: Days) -> Progress {
  // A report is never refused for a history that could be saved.
  claim if history.adds_up() { succeeds }
  claim if succeeds {
    result.follows(history, days) and result.has_stages_of(history, days)
  }

  claim if succeeds {
    result.in_bags.days == days.bags
      and ledger.is_total_of(result.tally, history.entries)
      and result.tally.sprouted <= history.seeds
  }

  claim if succeeds {
    every day: Int {
      result.in_bags.too_young_on(day)
        == bagged_too_late(history.entries, history.sown_on, days, day)
    }
  }

  germination_ends = history.sown_on.day_number() + days.germination
  bagging_due = germination_ends + days.trays
  var tally = Tally(), has_germinated = false
  for at, entry in history.entries {
    invariant ledger.is_total_of(tally, history.entries[..at])
    invariant has_germinated == is_germination_over(history.entries[..at], germination_ends)

    tally.record(entry, history.seeds)
    match entry.event.value {
      :sprouted(_) if entry.date.day_number() >= germination_ends => has_germinated = true
      :bagged(_) => has_germinated = true
      else => {}
    }
  }

  in_trays = Stage.of(:trays, history.entries, germination_ends, days.trays)
  in_bags = Stage.of(:bags, history.entries, bagging_due, days.bags)
  watched: Share = if has_germinated { whole } else { 0 }
  germination = Observation { entered: history.seeds, alive: tally.sprouted, watched }
  (trays, bags) = (in_trays.observation(), in_bags.observation())
  Progress { in_trays, in_bags, tally, bagging_due, germination, trays, bags }
}

pub spec fn Progress.follows(self, history: History, days: Days) -> Bool {
  germination_ends = history.sown_on.day_number() + days.germination
  @bagging_due == germination_ends + days.trays
    and @tally.in_trays == ledger.left_in(:trays, history.entries)
    and @tally.in_bags == ledger.left_in(:bags, history.entries)
    and @germination.entered == history.seeds
    and (@germination.watched == whole) == is_germination_over(history.entries, germination_ends)
}

// Sprouts have been counted on or after its last day, or some have been bagged.
pub spec fn is_germination_over(entries: [Entry], last_day: Int) -> Bool {
  any entry in entries {
    entry.event.value is :bagged(_)
      or (entry.event.value is :sprouted(_) and entry.date.day_number() >= last_day)
  }
}

fn Progress.is_germinating(self) -> Bool { @germination.watched < whole }

pub fn Progress.is_on_benches(self) -> Bool { @is_germinating() or @tally.in_trays > 0 }

pub fn Progress.is_overdue(self, today: Int) -> Bool { @is_on_benches() and @bagging_due < today }

// Seedlings that are overdue are expected to be bagged today.
pub fn Progress.bagging_day(self, today: Int) -> Int { max(@bagging_due, today) }

fn Progress.still_to_bag(self, rates: Rates, today: Int) -> Count {
  expected_sprouts = share_of(@germination.entered, rates.germination)
  may_sprout = @is_germinating() and not @is_overdue(today)
  still_to_sprout = if may_sprout { max(expected_sprouts - @tally.sprouted, 0) } else { 0 }
  @in_trays.through_by(@bagging_due, rates.trays) + share_of(still_to_sprout, rates.trays)
}

// Returns how many plants will be alive, mature and still in the nursery on `day`.
pub fn Progress.ready_by(self, day: Int, rates: Rates, today: Int) -> Count {
  // No plant is counted on that has died or left, or that no seed could still become.
  claim result
    <= @tally.in_trays
      + @tally.in_bags
      + if @germination.watched < whole {
        max(@germination.entered - @tally.sprouted, 0)
      } else {
        0
      }

  // Nor is one that's too young, or that can't be bagged in time.
  claim result
    <= max(@tally.in_bags - @in_bags.too_young_on(day), 0)
      + if day >= max(@bagging_due, today) + @in_bags.days {
        @tally.in_trays + max(@germination.entered - @tally.sprouted, 0)
      } else {
        0
      }

  are_trays_in_time = @bagging_day(today) + @in_bags.days <= day
  from_trays = if are_trays_in_time { share_of(@still_to_bag(rates, today), rates.bags) } else { 0 }
  @in_bags.through_by(day, rates.bags) + from_trays
}

// Returns each day on which the projection rises, and the plants that it first counts then.
pub fn Progress.maturing(self, rates: Rates, today: Int) -> List<(Int, Several)> {
  claim every day: Int {
    if @ready_by(day, rates, today) returns _ {
      result.sum(step => if step.0 <= day { step.1 } else { 0 }) <= @ready_by(day, rates, today)
    }
  }

  var starts = @in_bags.cohorts.map(cohort => cohort.starts)
  starts.push(@bagging_day(today))
  starts.sort()
  starts.dedup()

  var steps = List<(Int, Several)>(), counted = 0
  for start in starts {
    invariant counted == steps.sum(step => step.1)

    day = start + @in_bags.days
    ready = @ready_by(day, rates, today)
    prove every later: Int {
      if day <= later and @ready_by(later, rates, today) returns _ {
        ready <= @ready_by(later, rates, today)
      }
    } by {
      if day <= later and @ready_by(later, rates, today) returns _ {
        none_stop_being_ready(self, day, later, rates, today)
      }
    }

    if ready > counted {
      steps.push((day, ready - counted))
      counted = ready
    }
  }

  steps
}

// Once its bagging is overdue, a batch is never projected to give more than it has on record.
pub proof fn overdue_batch_counts_only_recorded_plants(
  history: History,
  days: Days,
  day: Int,
  rates: Rates,
  today: Int,
) {
  require today > history.sown_on.day_number() + days.germination + days.trays
  require Progress.of(history, days) returns _
  require Progress.of(history, days).ready_by(day, rates, today) returns _
  claim Progress.of(history, days).ready_by(day, rates, today)
    <= ledger.left_in(:trays, history.entries) + ledger.left_in(:bags, history.entries)
}

// A plant is never counted as ready before it has had all of its days, however well its batch does.
pub proof fn only_mature_plants_are_ready(
  history: History,
  days: Days,
  day: Int,
  rates: Rates,
  today: Int,
) {
  require Progress.of(history, days) returns _
  require Progress.of(history, days).ready_by(day, rates, today) returns _
  claim Progress.of(history, days).ready_by(day, rates, today)
    <= could_be_mature(history, days, day, today)
}

// Any of the bags that died or left may have been mature ones.
spec fn could_be_mature(history: History, days: Days, day: Int, today: Int) -> Int {
  History { sown_on, seeds, entries } = history
  in_bags = ledger.left_in(:bags, entries) - bagged_too_late(entries, sown_on, days, day)
  not_yet_bagged =
    ledger.left_in(:trays, entries) + seeds - entries.sum(entry => ledger.sprouts(entry))
  is_time_to_bag = day >= sown_on.day_number() + days.to_mature() and day >= today + days.bags
  max(in_bags, 0) + if is_time_to_bag { not_yet_bagged } else { 0 }
}

// The plants that won't have had all of their days by `day`, since they were sown or bagged.
spec fn bagged_too_late(entries: [Entry], sown_on: Date, days: Days, day: Int) -> Int {
  entries.sum(
    entry => if day < sown_on.day_number() + days.to_mature()
        or day < entry.date.day_number() + days.bags {
      ledger.baggings(entry)
    } else {
      0
    }
  )
}

// So a season always has what the earlier ones were promised.
pub proof fn none_stop_being_ready(
  progress: Progress,
  day: Int,
  later: Int,
  rates: Rates,
  today: Int,
) {
  require day <= later
  require progress.ready_by(day, rates, today) returns _
  require progress.ready_by(later, rates, today) returns _
  claim progress.ready_by(day, rates, today) <= progress.ready_by(later, rates, today)

  waiting_loses_none(progress.in_bags, day, later, rates.bags)
}

proof fn waiting_loses_none(stage: Stage, day: Int, later: Int, usual: Share) {
  require day <= later
  require stage.through_by(day, usual) returns _
  require stage.through_by(later, usual) returns _
  claim stage.through_by(day, usual) <= stage.through_by(later, usual)

  no_more_get_through(stage, stage, day, later, usual)
}
