// Tries the planner on small generated nurseries, and looks for a plan that can't be carried out.
// It works from the records and the plans alone, and only borrows the projection from the code.
import time
import ./bookings { Sowing }
import ./elevation
import ./growth { Days, Estimates }
import ./matching { Need, Priority }
import ./outlook { BatchRecords, Outlook, SourceRecords, SpeciesRecords }
import ./planning { Plan, Season }
import ./samples { Step, Tenths, day }
import ./window { Window }
import ./ledger
import ./progress
import ./counts

type Level = Int where 0 <= it <= 2

data DrawnSource { low: Level, span: Level, seed: Tenths, batch: List<Step>? }

data DrawnSpecies {
  days: [Tenths; 3],
  losses: [Tenths; 3],
  tray: Tenths,
  sources: [DrawnSource; 3],
}

data DrawnSeason { starts: Tenths, length: Tenths, needs: [(Tenths, Priority, Level); 6] }
data Drawn { species: [DrawnSpecies; 2], seasons: [DrawnSeason; 4], benches: Tenths, today: Tenths }

// Sources 0 to 2 are of species 0, and 3 to 5 of species 1. A batch has 200 seeds, in 4 trays.
fn Drawn.records(self) -> List<SpeciesRecords> {
  List.filled_by(2, id => {
    DrawnSpecies { days, losses, tray, sources } = @species[id]
    percents = losses.map(loss => 100 - loss * 9)
    SpeciesRecords {
      id,
      days: Days { germination: days[0] + 1, trays: days[1] * 2 + 1, bags: days[2] * 5 + 1 },
      seeds_per_tray: tray * 7 + 1,
      estimates: Estimates { germination: percents[0], trays: percents[1], bags: percents[2] },
      sources: List.filled_by(3, at => sources[at].records(id * 3 + at)),
    }
  })
}

fn DrawnSource.records(self, id: Int) -> SourceRecords {
  var batches = List<BatchRecords>()
  if @batch is some(steps) {
    history = samples.history_of(200, steps)
    batches.push(BatchRecords { id, trays: 4, history })
  }

  range = elevation.Range { min: @low, max: @low + @span }
  SourceRecords { id, range, seeds_left: @seed * 97, batches }
}

// Site n is at n meters.
fn DrawnSeason.season(self, today: Int) -> Season {
  starts = today + @starts * 15
  Season {
    planting: Window { starts: day(starts - 5), ends: day(starts + @length * 6) },
    needs: List.filled_by(6, at => {
      (size, priority, sent) = @needs[at]
      Need {
        site_id: at / 2,
        species_id: at % 2,
        elevation: at / 2,
        priority,
        plants: size * 31 + 1,
        dispatched: sent * 20,
      }
    }),
  }
}

fn check_sites(made: Plan, season: Season, records: [SpeciesRecords]) {
  expect made.outcomes.map(outcome => outcome.need) == season.needs
  for outcome in made.outcomes {
    need = outcome.need
    expect outcome.allocations.sum(it => it.plants) + outcome.uncovered
      == max(need.plants - need.dispatched, 0)
    expect (outcome.obstacle is none) == (outcome.uncovered == 0)
    for allocation in outcome.allocations {
      expect records[need.species_id].sources.any(source => {
        source.id == allocation.supply.source_id
          and source.range.min <= need.site_id <= source.range.max
      })
    }
  }
}

fn allocated(made: Plan, source_id: Int, basis: matching.Basis) -> Int {
  made.outcomes
    .flat_map(outcome => outcome.allocations)
    .filter(it => it.supply.source_id == source_id and it.supply.basis == basis)
    .sum(it => it.plants)
}

fn check_sowings(
  made: Plan,
  source: Outlook,
  species: SpeciesRecords,
  planting: Window,
  today: Int,
) {
  sowings = made.sowings.filter(sowing => sowing.source_id == source.source_id)
  expect sowings.sum(sowing => sowing.plants) == allocated(made, source.source_id, :sowing)
  for sowing in sowings {
    Days { germination, trays, bags } = species.days
    expect today <= sowing.sow_on < planting.ends.day_number() - germination - trays - bags
    expect sowing.seeds <= sowing.trays * species.seeds_per_tray

    // Once it's sown, the projection has to bear the offer out. The source's other sowings can
    // leave it a plant at each of the three stages that are rounded down.
    history = ledger.History {
      sown_on: time.Date.from_day_number(sowing.sow_on),
      seeds: sowing.seeds,
      entries: [],
    }

    sown = progress.Progress.of(history, species.days)
    alone = sown.ready_by(planting.ends.day_number() - 1, source.rates(), sowing.sow_on)
    expect alone <= sowing.plants <= alone + if sowings.size > 1 { 3 } else { 0 }
  }
}

fn check_benches(
  sowings: [Sowing],
  outlooks: [Outlook],
  records: [SpeciesRecords],
  trays: Int,
  today: Int,
) {
  for on in today..today + 250 {
    var offered = 0, recorded = 0
    for source in outlooks {
      days = records[source.species_id].days
      stay = days.germination + days.trays
      offered += sowings
        .filter(it => it.source_id == source.source_id and it.sow_on <= on <= it.sow_on + stay)
        .sum(it => it.trays)
      if on == today or on <= day(stay).day_number() {
        recorded += 4 * source.batches.count(batch => batch.progress.is_on_benches())
      }
    }

    expect offered == 0 or offered + recorded <= trays
  }
}

test "four seasons' plans can all be carried out" (drawn: Drawn) {
  (records, trays, date) = (drawn.records(), drawn.benches * 3, day(drawn.today * 4))
  today = date.day_number()
  outlooks = records.flat_map(species => outlook.assess(species))
  seasons = drawn.seasons.map(it => it.season(drawn.today * 4)).sorted_by(it => it.planting.ends)
  plans = List.filled_by(4, at => planning.plan(outlooks, trays, seasons[..at], seasons[at], date))
  sowings = plans.flat_map(made => made.sowings)

  check_benches(sowings, outlooks, records, trays, today)
  for at, made in plans {
    check_sites(made, seasons[at], records)
    for source in outlooks {
      check_sowings(made, source, records[source.species_id], seasons[at].planting, today)
      expect plans[..at + 1].sum(it => allocated(it, source.source_id, :stock))
        <= source.ready_by(seasons[at].planting.ends.day_number() - 1, today)
    }
  }

  for source in outlooks {
    expect sowings.filter(it => it.source_id == source.source_id).sum(it => it.seeds)
      <= source.seeds_left
  }
}

test "a source's turns give the plants and take the trays that one sowing would" (drawn: Drawn) {
  outlooks = drawn.records().flat_map(species => outlook.assess(species))
  made = planning.plan(outlooks, drawn.benches, [], drawn.seasons[0].season(40), day(40))
  for source in outlooks {
    sowings = made.sowings.filter(sowing => sowing.source_id == source.source_id)
    seeds = sowings.sum(it => it.seeds)
    expect sowings.sum(it => it.plants) == source.rates().plants_from(seeds)
    expect sowings.sum(it => it.trays) == seeds.ceil_div(source.seeds_per_tray)
  }
}

test "benches aren't blamed when there's plenty of room" (drawn: Drawn) {
  outlooks = drawn.records().flat_map(species => outlook.assess(species))
  made = planning.plan(outlooks, counts.most, [], drawn.seasons[0].season(0), day(0))
  expect made.outcomes.all(outcome => outcome.obstacle != :no_bench_space)
}
