// How far a batch has come, and how many of its plants will be ready by a given day. Days are
// counted as `Date.day_number` counts them.
import time { Date }
import ./counts { Count }
import ./growth { Days, StageDays }
import ./ledger { Entry, History, Place, Tally }
import ./survival { Observation, Rates, Share, share_of, whole }

pub type Progress {
  in_trays: Stage,
  in_bags: Stage,
  pub readonly tally: Tally,
  pub readonly bagging_due: Int,
  pub readonly germination: Observation,
  pub readonly trays: Observation,
  pub readonly bags: Observation,
}
  claim @trays.alive - @bags.entered <= @tally.in_trays
  claim @bags.alive - @tally.dispatched <= @tally.in_bags

// Plants that began a stage on the same day. `older` living plants were there when they came.
data Cohort { starts: Int, count: Count, older: Count }

// By `day`, this many `cohorts` had come, and `gone` of their plants had died or moved on.
data Check { day: Int, cohorts: Size, gone: Count }

// The plants that have come into one place, and what its checks have shown.
type Stage {
  days: StageDays,
  cohorts: List<Cohort> = [],
  last_check: Check? = none,
  unrecorded_deaths: Count = 0,  // They're still on the books, but a sample says that they're dead.
}

fn Stage.entered(self) -> Count { @cohorts.sum(cohort => cohort.count) }

// In this and `note`, `on_record` is how many plants the place has after the entry.
fn Stage.add(edit self, starts: Int, count: Count, on_record: Count) {
  @cohorts.push(Cohort { starts, count, older: on_record - count - @unrecorded_deaths })
}

fn Stage.note(edit self, place: Place, entry: Entry, on_record: Count) {
  match entry.event.value {
    :sampled(sample) if sample.place == place =>
      @unrecorded_deaths = on_record - on_record * sample.alive / sample.count

    // These are taken to be the dead that a sample had already found, so they aren't lost twice.
    :died(deaths) if deaths.place == place =>
      @unrecorded_deaths = max(@unrecorded_deaths - deaths.count, 0)

    // This is no check. If more were moved on than the sample left alive, then it was too gloomy.
    else => {
      @unrecorded_deaths = min(@unrecorded_deaths, on_record)
      return
    }
  }

  gone = @entered() - on_record + @unrecorded_deaths
  @last_check = Check { day: entry.date.day_number(), cohorts: @cohorts.size, gone }
}

fn Stage.days_watched(self, cohort: Cohort) -> Size {
  if @last_check is some(check) { (check.day - cohort.starts).clamp(0, @days) } else { 0 }
}

fn Stage.observation(self, died: Count, on_record: Count) -> Observation {
  entered = @entered()
  watched = if on_record == @unrecorded_deaths {
    whole  // No living plant is left here, so the outcome is known.
  } else {
    @cohorts.sum(cohort => cohort.count * @days_watched(cohort)) * whole / (entered * @days)
  }

  Observation { entered, alive: entered - died - @unrecorded_deaths, watched }
}

// Returns how many of the living plants won't have got through by `day`, because they're too young
// or will have died. The books don't say which plants died or left, so they're taken to be the
// oldest.
fn Stage.not_through_by(self, day: Int, usual: Share) -> Size {
  claim result >= @too_young_on(day)

  // Deaths are in ten-thousandths of a plant, so that many small cohorts are only rounded once.
  var too_young: Size = 0, deaths: Size = 0, gone = @last_check?.gone else 0
  for at, cohort in @cohorts {
    // Those that moved on after the check were alive, so the deaths were among the ones that
    // stayed.
    if at >= (@last_check?.cohorts else 0) { deaths = min(deaths, cohort.older * whole) }

    if cohort.starts + @days > day {
      too_young += cohort.count
    } else {
      watched = @days_watched(cohort) * whole / @days
      deaths += max(cohort.count - gone, 0) * survival.loss_after(watched, usual)
    }

    gone = max(gone - cohort.count, 0)
  }

  too_young + deaths.ceil_div(whole)
}

spec fn Stage.too_young_on(self, day: Int) -> Int {
  @cohorts.sum(cohort => if cohort.starts + @days > day { cohort.count } else { 0 })
}

pub fn Progress.of(history: History, days: Days) -> Progress {
  // A report is never refused for a history that could be saved.
  claim if history.adds_up() { succeeds }
  claim if succeeds { result.follows(history, days) }
  claim if succeeds {
    result.in_bags.days == days.bags
      and ledger.is_total_of(result.tally, history.entries)
      and result.tally.sprouted <= history.seeds
  }

  claim if succeeds {
    every day: Int {
      result.in_bags.too_young_on(day)
        == bagged_too_late(history.entries, history.sown_on, days, day)
    }
  }

  germination_ends = history.sown_on.day_number() + days.germination
  bagging_due = germination_ends + days.trays
  var tally = Tally(), has_germinated = false
  var in_trays = Stage { days: days.trays }, in_bags = Stage { days: days.bags }

  for at, entry in history.entries {
    invariant ledger.is_total_of(tally, history.entries[..at])
    invariant has_germinated == is_germination_over(history.entries[..at], germination_ends)
    invariant in_trays.cohorts.sum(cohort => cohort.count) == tally.sprouted
    invariant in_bags.cohorts.sum(cohort => cohort.count)
      == tally.in_bags + tally.died_in_bags + tally.dispatched
    invariant every day: Int {
      in_bags.too_young_on(day)
        == bagged_too_late(history.entries[..at], history.sown_on, days, day)
    }

    tally.record(entry, history.seeds)
    in_trays.note(:trays, entry, tally.in_trays)
    in_bags.note(:bags, entry, tally.in_bags)

    day = entry.date.day_number()
    if entry.event.value is :sprouted(new) {
      if day >= germination_ends { has_germinated = true }
      in_trays.add(germination_ends, new.count, tally.in_trays)
    }

    if entry.event.value is :bagged(bagging) {
      has_germinated = true

      // Bagging early doesn't make a plant mature any sooner.
      in_bags.add(max(day, bagging_due), bagging.count, tally.in_bags)
    }
  }

  watched: Share = if has_germinated { whole } else { 0 }
  germination = Observation { entered: history.seeds, alive: tally.sprouted, watched }
  trays = in_trays.observation(tally.died_in_trays, tally.in_trays)
  bags = in_bags.observation(tally.died_in_bags, tally.in_bags)
  Progress { in_trays, in_bags, tally, bagging_due, germination, trays, bags }
}

pub spec fn Progress.follows(self, history: History, days: Days) -> Bool {
  germination_ends = history.sown_on.day_number() + days.germination
  @bagging_due == germination_ends + days.trays
    and @tally.in_trays == ledger.left_in(:trays, history.entries)
    and @tally.in_bags == ledger.left_in(:bags, history.entries)
    and @germination.entered == history.seeds
    and (@germination.watched == whole) == is_germination_over(history.entries, germination_ends)
}

// Sprouts have been counted on or after its last day, or some have been bagged.
pub spec fn is_germination_over(entries: [Entry], last_day: Int) -> Bool {
  any entry in entries {
    entry.event.value is :bagged(_)
      or (entry.event.value is :sprouted(_) and entry.date.day_number() >= last_day)
  }
}

fn Progress.is_germinating(self) -> Bool { @germination.watched < whole }

pub fn Progress.is_on_benches(self) -> Bool { @is_germinating() or @tally.in_trays > 0 }

pub fn Progress.is_overdue(self, today: Int) -> Bool { @is_on_benches() and @bagging_due < today }

// Seedlings that are overdue are expected to be bagged today.
pub fn Progress.bagging_day(self, today: Int) -> Int { max(@bagging_due, today) }

fn Progress.still_to_bag(self, rates: Rates, today: Int) -> Count {
  expected_sprouts = share_of(@germination.entered, rates.germination)
  may_sprout = @is_germinating() and not @is_overdue(today)
  still_to_sprout = if may_sprout { max(expected_sprouts - @tally.sprouted, 0) } else { 0 }
  from_sprouts = @trays.alive - @bags.entered - @in_trays.not_through_by(@bagging_due, rates.trays)
  max(from_sprouts, 0) + share_of(still_to_sprout, rates.trays)
}

// Returns how many plants will be alive, mature and still in the nursery on `day`.
pub fn Progress.ready_by(self, day: Int, rates: Rates, today: Int) -> Count {
  // No plant is counted on that has died or left, or that no seed could still become.
  claim result
    <= @tally.in_trays
      + @tally.in_bags
      + if @germination.watched < whole {
        max(@germination.entered - @tally.sprouted, 0)
      } else {
        0
      }

  // Nor is one that's too young, or that can't be bagged in time.
  claim result
    <= max(@tally.in_bags - @in_bags.too_young_on(day), 0)
      + if day >= max(@bagging_due, today) + @in_bags.days {
        @tally.in_trays + max(@germination.entered - @tally.sprouted, 0)
      } else {
        0
      }

  from_bags = @bags.alive - @tally.dispatched - @in_bags.not_through_by(day, rates.bags)

  are_trays_in_time = @bagging_day(today) + @in_bags.days <= day
  from_trays = if are_trays_in_time { share_of(@still_to_bag(rates, today), rates.bags) } else { 0 }
  max(from_bags, 0) + from_trays
}

// Once its bagging is overdue, a batch is never projected to give more than it has on record.
pub proof fn overdue_batch_counts_only_recorded_plants(
  history: History,
  days: Days,
  day: Int,
  rates: Rates,
  today: Int,
) {
  require today > history.sown_on.day_number() + days.germination + days.trays
  require Progress.of(history, days) returns _
  require Progress.of(history, days).ready_by(day, rates, today) returns _
  claim Progress.of(history, days).ready_by(day, rates, today)
    <= ledger.left_in(:trays, history.entries) + ledger.left_in(:bags, history.entries)
}

// A plant is never counted as ready before it has had all of its days, however well its batch does.
pub proof fn only_mature_plants_are_ready(
  history: History,
  days: Days,
  day: Int,
  rates: Rates,
  today: Int,
) {
  require Progress.of(history, days) returns _
  require Progress.of(history, days).ready_by(day, rates, today) returns _
  claim Progress.of(history, days).ready_by(day, rates, today)
    <= could_be_mature(history, days, day, today)
}

// Any of the bags that died or left may have been mature ones.
spec fn could_be_mature(history: History, days: Days, day: Int, today: Int) -> Int {
  History { sown_on, seeds, entries } = history
  in_bags = ledger.left_in(:bags, entries) - bagged_too_late(entries, sown_on, days, day)
  not_yet_bagged =
    ledger.left_in(:trays, entries) + seeds - entries.sum(entry => ledger.sprouts(entry))
  is_time_to_bag = day >= sown_on.day_number() + days.to_mature() and day >= today + days.bags
  max(in_bags, 0) + if is_time_to_bag { not_yet_bagged } else { 0 }
}

// The plants that won't have had all of their days by `day`, since they were sown or bagged.
spec fn bagged_too_late(entries: [Entry], sown_on: Date, days: Days, day: Int) -> Int {
  entries.sum(
    entry => if day < sown_on.day_number() + days.to_mature()
        or day < entry.date.day_number() + days.bags {
      ledger.baggings(entry)
    } else {
      0
    }
  )
}

// So a season always has what the earlier ones were promised.
pub proof fn none_stop_being_ready(
  progress: Progress,
  day: Int,
  later: Int,
  rates: Rates,
  today: Int,
) {
  require day <= later
  require progress.ready_by(day, rates, today) returns _
  require progress.ready_by(later, rates, today) returns _
  claim progress.ready_by(day, rates, today) <= progress.ready_by(later, rates, today)

  waiting_loses_none(progress.in_bags, day, later, rates.bags)
}

proof fn waiting_loses_none(stage: Stage, day: Int, later: Int, usual: Share) {
  require day <= later
  require stage.not_through_by(day, usual) returns _
  require stage.not_through_by(later, usual) returns _
  claim stage.not_through_by(later, usual) <= stage.not_through_by(day, usual)

  prove every n in 0..stage.cohorts.size + 1 {
    Stage.not_through_by.given(stage, later, usual).after(n).gone
        == Stage.not_through_by.given(stage, day, usual).after(n).gone
      and Stage.not_through_by.given(stage, later, usual).after(n).too_young
        <= Stage.not_through_by.given(stage, day, usual).after(n).too_young
      and Stage.not_through_by.given(stage, later, usual).after(n).too_young * whole
          + Stage.not_through_by.given(stage, later, usual).after(n).deaths
        <= Stage.not_through_by.given(stage, day, usual).after(n).too_young * whole
          + Stage.not_through_by.given(stage, day, usual).after(n).deaths
  }
}

// At the same learned losses, recording a death never raises a batch's projection, even if it's
// backdated. `noted` is the history with one more entry, which is at `at`.
pub proof fn no_death_raises_a_projection(
  history: History,
  noted: History,
  at: Size,
  days: Days,
  day: Int,
  rates: Rates,
  today: Int,
) {
  require noted.sown_on == history.sown_on and noted.seeds == history.seeds
  require at < noted.entries.size and noted.entries[at].event.value is :died(_)
  require history.entries == noted.entries[..at] + noted.entries[at + 1..]
  require Progress.of(history, days) returns _ and Progress.of(noted, days) returns _
  require Progress.of(history, days).ready_by(day, rates, today) returns _
  require Progress.of(noted, days).ready_by(day, rates, today) returns _
  claim Progress.of(noted, days).ready_by(day, rates, today)
    <= Progress.of(history, days).ready_by(day, rates, today)
}
