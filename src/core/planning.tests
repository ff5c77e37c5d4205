import ./counts { Several }
import ./elevation { Meters }
import ./growth { Days, Estimates }
import ./outlook { BatchRecords, SourceRecords, SpeciesRecords }
import ./samples { day, no_losses }

fn source(
  id: Int,
  min: Meters,
  max: Meters,
  seeds_left: Count,
  take batches: List<BatchRecords> = [],
) -> SourceRecords {
  SourceRecords { id, range: elevation.Range { min, max }, seeds_left, batches }
}

// Sown on day 0, and on the benches through day 30.
fn growing(seeds: Several) -> BatchRecords {
  BatchRecords { id: 1, trays: seeds.ceil_div(100), history: samples.sown(seeds, []) }
}

// A tray of 100 seeds gives 36 plants, after 90 days.
fn pine(take sources: List<SourceRecords>) -> List<Outlook> {
  days = Days { germination: 10, trays: 20, bags: 60 }
  estimates = Estimates { germination: 50, trays: 80, bags: 90 }
  outlook.assess(SpeciesRecords { id: 1, days, seeds_per_tray: 100, estimates, sources })
}

// Each need is an elevation and a number of plants.
fn season(starts: Int, ends: Int, needs: [(Meters, Several)]) -> Season {
  Season {
    planting: Window { starts: day(starts), ends: day(ends) },
    needs: needs.map(((elevation, plants)) => {
      Need { site_id: elevation, species_id: 1, elevation, priority: 3, plants, dispatched: 0 }
    }),
  }
}

// The source, the day and the plants of each.
fn Plan.sown(self) -> List<(Int, Int, Int)> {
  @sowings.map(it => (it.source_id, it.sow_on - day(0).day_number(), Int(it.plants)))
}

fn Plan.gaps(self) -> List<(Int, Obstacle?)> {
  @outcomes.map(it => (Int(it.uncovered), it.obstacle))
}

test "the stock goes where no seed could, and the other site is sown for" {
  outlooks = pine([source(1, 2000, 3000, 0, [growing(1000)]), source(2, 2000, 2400, 5000)])
  made = plan(outlooks, 99, [], season(200, 260, [(2200, 360), (2800, 360)]), day(0))
  expect made.sown() == [(2, 110, 360)] and made.gaps() == [(0, none), (0, none)]
}

fn gap(
  seeds: Count = 1000,
  trays: Count = 10,
  ends: Int = 91,
  at: Meters = 2400,
) -> (Int, Obstacle?) {
  plan(pine([source(1, 2000, 2400, seeds)]), trays, [], season(50, ends, [(at, 360)]), day(0))
    .gaps()[0]
}

test "what can't be covered says why" {
  expect gap() == (0, none)
  expect gap(at: 2401) == (360, :no_source_for_elevation)
  expect gap(ends: 90) == (360, :too_late_to_sow)
  expect gap(seeds: 500) == (180, :not_enough_seed)
  expect gap(trays: 9) == (36, :no_bench_space)
}

test "a sowing waits for the trays on the benches, even if those are over capacity or overdue" {
  outlooks = pine([source(1, 2000, 2400, 5000, [growing(2000)])])
  wanted = season(50, 200, [(2200, 1080)])
  expect plan(outlooks, 10, [], wanted, day(0)).sown() == [(1, 31, 360)]

  // It's overdue with no sprouts on record, so it gives no plants, but has its trays for today.
  expect plan(outlooks, 10, [], wanted, day(45)).sown()
    == [(1, 46, 360), (1, 77, 360), (1, 108, 360)]
}

test "an earlier season has first call on the plants, the seed and the benches" {
  outlooks = pine([source(1, 2000, 2400, 1500, [growing(1000)])])
  (first, second) = (season(100, 130, [(2200, 720)]), season(110, 200, [(2200, 360)]))
  expect plan(outlooks, 20, [], second, day(0)).sown() == []
  expect plan(outlooks, 20, [], first, day(0)).sown() == [(1, 10, 360)]

  made = plan(outlooks, 20, [first], second, day(0))
  expect made.sown() == [(1, 31, 180)] and made.gaps() == [(180, :not_enough_seed)]
}

test "on the last day of planting, mature plants are still allocated" {
  history = samples.sown(100, [
    samples.sprouted(10, 50),
    samples.bagged(30, 50),
    samples.sampled(90, :bags, 9, 9),
  ])
  outlooks = pine([source(1, 2000, 2400, 1000, [BatchRecords { id: 1, trays: 1, history }])])
  expect plan(outlooks, 9, [], season(100, 100, [(2200, 60)]), day(100)).gaps()
    == [(10, :too_late_to_sow)]
}

test "rounding costs a source no plant when two priorities share its seed" {
  outlooks = pine([source(1, 2000, 2400, 1000), source(2, 2000, 2400, 1000)])
  var wanted = season(200, 260, [(2100, 1), (2200, 359)])
  wanted.needs[0].priority = 1
  made = plan(outlooks, 99, [], wanted, day(0))
  expect made.sown() == [(1, 110, 36), (1, 110, 324)]
  expect made.gaps() == [(0, none), (0, none)]

  // A tray of 10 seeds gives 3.6 plants, which count as 3. The next sowing shows the rest.
  in_small_trays =
    plan(outlooks.map(it => Outlook { ..it, seeds_per_tray: 10 }), 999, [], wanted, day(0))
  expect in_small_trays.sown() == [(1, 110, 3), (1, 110, 357)]
  expect in_small_trays.gaps() == [(0, none), (0, none)]
}

// ## Priorities on tight benches

// On day 200, 1,000 pines for 2,000 to 3,000 m are mature. There's seed of a pine for up to 2,400
// m, and of an oak. A tray gives 100 plants. It's on the benches for 61 days, and they take 180.
fn pine_and_oak() -> List<Outlook> {
  days = Days { germination: 20, trays: 40, bags: 120 }
  estimates = Estimates { germination: 100, trays: 100, bags: 100 }
  history = samples.sown(1000, [samples.sprouted(20, 1000), samples.bagged(60, 1000)])
  mature = source(1, 2000, 3000, 0, [BatchRecords { id: 1, trays: 10, history }])
  pines = SpeciesRecords {
    id: 1,
    days,
    seeds_per_tray: 100,
    estimates,
    sources: [mature, source(2, 2000, 2400, 5000)],
  }

  oaks = SpeciesRecords { ..pines, id: 2, sources: [source(3, 2000, 3000, 5000)] }
  outlook.assess(pines) + outlook.assess(oaks)
}

// Llano can have either pine, and Cima only the mature one. Loma wants oaks. Days count from today.
// Returns what each of Llano, Loma and Cima has from stock, has from sowings and is left short of.
fn splits(
  trays: Count,
  starts: Int = 150,
  ends: Int = 200,
  loma: Priority = 2,
  cima: Priority? = 5,
  oaks: Several = 1000,
) -> List<(Int, Int, Int)> {
  llano = Need {
    site_id: 1,
    species_id: 1,
    elevation: 2200,
    priority: 1,
    plants: 1000,
    dispatched: 0,
  }

  var needs: List<Need> = [
    llano,
    Need { ..llano, site_id: 2, species_id: 2, elevation: 2500, priority: loma, plants: oaks },
  ]
  if cima is some(priority) {
    needs.push(Need { ..llano, site_id: 3, elevation: 2800, priority })
  }

  planting = Window { starts: day(200 + starts), ends: day(200 + ends) }
  plan(pine_and_oak(), trays, [], Season { planting, needs }, day(200)).outcomes.map(outcome => {
    from_stock = outcome.allocations.filter(it => it.supply.basis is :stock).sum(it => it.plants)
    from_sowings = outcome.allocations.filter(it => it.supply.basis is :sowing).sum(it => it.plants)
    (from_stock, from_sowings, Int(outcome.uncovered))
  })
}

test "a sowing that only frees stock for a site that can wait doesn't take an urgent one's trays" {
  expect splits(10, ends: each(200, 241)) == [(1000, 0, 0), (0, 1000, 0), (0, 0, 1000)]
}

test "the site that can wait gets the trays that are left" {
  expect splits(15) == [(500, 500, 0), (0, 1000, 0), (500, 0, 500)]
}

test "an urgent sowing moves earlier if that leaves a turn for the site that can wait" {
  // Sown to be ready as planting starts, the oaks would straddle both turns.
  expect splits(6, starts: 210, ends: 242, oaks: 600) == [(400, 600, 0), (0, 600, 0), (600, 0, 400)]
}

test "with more trays, a second turn or a better priority, the stock goes where no seed could" {
  expect splits(20) == [(0, 1000, 0), (0, 1000, 0), (1000, 0, 0)]
  expect splits(10, ends: 242) == [(0, 1000, 0), (0, 1000, 0), (1000, 0, 0)]
  expect splits(10, loma: 5, cima: 2) == [(0, 1000, 0), (0, 0, 1000), (1000, 0, 0)]
}

test "the urgent site keeps the stock if nobody else wants it, or nothing can be sown" {
  expect splits(10, cima: none) == [(1000, 0, 0), (0, 1000, 0)]
  expect splits(0) == [(1000, 0, 0), (0, 0, 1000), (0, 0, 1000)]
}

// ## Trays that aren't full

test "sites of different priorities share a tray" {
  var wanted = season(50, 100, [(2100, 12), (2200, 12), (2300, 12)])
  for at in 0..3 { wanted.needs[at].priority = at + 1 }
  made = plan(pine([source(1, 2000, 2400, 1000)]), 1, [], wanted, day(0))
  expect made.sown() == [(1, 0, 36)] and made.gaps() == [(0, none), (0, none), (0, none)]
}

test "when the benches are full, a tray is filled up for a site that had another source first" {
  outlooks = pine([source(1, 2000, 2400, 1000), source(2, 2000, 3000, 1000)])
  var wanted = season(50, 100, [(2200, 30), (2800, 12)])
  wanted.needs[1].priority = 1
  made = plan(outlooks, 1, [], wanted, day(0))
  expect made.sown() == [(2, 0, 36)] and made.gaps() == [(6, :no_bench_space), (0, none)]
}

// ## The schedule that a nursery would try by hand

// Fir is the slower to mature, but oak spends far longer in bags.
const fir_days = Days { germination: 30, trays: 70, bags: 60 }
const oak_days = Days { germination: 10, trays: 10, bags: 130 }

const some_losses = Estimates { germination: 70, trays: 90, bags: 85 }

// It has a source for each of `seeds`, numbered from ten times its own id.
fn tree(id: Int, days: Days, estimates: Estimates, seeds: [Count]) -> List<Outlook> {
  sources = List.filled_by(seeds.size, at => source(id * 10 + at, 2000, 2400, seeds[at]))
  outlook.assess(SpeciesRecords { id, days, seeds_per_tray: 200, estimates, sources })
}

// Each need is a species, a priority and a number of plants.
fn plan_for(
  outlooks: [Outlook],
  trays: Count,
  starts: Int,
  ends: Int,
  wanted: [(Int, Priority, Several)],
) -> Plan {
  needs = List.filled_by(wanted.size, site_id => {
    (species_id, priority, plants) = wanted[site_id]
    Need { site_id, species_id, elevation: 2200, priority, plants, dispatched: 0 }
  })

  planting = Window { starts: day(starts), ends: day(ends) }
  plan(outlooks, trays, [], Season { planting, needs }, day(0))
}

fn on_ten_trays(outlooks: [Outlook], ends: Int, wanted: [(Int, Priority, Several)]) -> Plan {
  plan_for(outlooks, 10, 150, ends, wanted)
}

test "the species with the most days in bags goes first if everything then fits" {
  (fir, oak) = each((1, 2), (2, 1))
  firs = tree(fir, fir_days, no_losses, [20_000])
  oaks = tree(oak, oak_days, no_losses, [20_000])
  outlooks = if fir < oak { firs + oaks } else { oaks + firs }
  wanted: List<(Int, Priority, Several)> = [(1, 3, 2000), (2, 3, 2000)]

  made = on_ten_trays(outlooks, each(190, 182), wanted)
  expect made.gaps() == [(0, none), (0, none)]
  expect made.sown() == [(oak * 10, 0, 2000), (fir * 10, 21, 2000)]
  expect on_ten_trays(outlooks, 181, wanted).outcomes.sum(it => it.uncovered) == 2000
}

test "needs of two priorities don't take the extra tray that would cost another its turn" {
  // Ten trays give 1,071 oaks, but five only give 535.
  outlooks = tree(1, fir_days, no_losses, [20_000]) + tree(2, oak_days, some_losses, [20_000])
  made = on_ten_trays(outlooks, 182, [(1, 1, 2000), (2, 2, 500), (2, 3, 571)])
  expect made.sown() == [(20, 0, 1071), (10, 21, 2000)]
}

test "a source gives all of its plants in two turns, before another source is used" {
  // The first fir's seed gives 589 plants, though each turn's seeds alone would give 107 and 481.
  outlooks = tree(1, fir_days, some_losses, [1100, 200]) + tree(2, oak_days, no_losses, [20_000])
  made = on_ten_trays(outlooks, 182, [(1, 1, 640), (2, 3, 1800)])
  expect made.gaps() == [(0, none), (0, none)]
  expect made.sown() == [(20, 0, 1800), (10, 0, 107), (10, 21, 482), (11, 21, 51)]
}

test "an urgent need doesn't lose its last plant to rounding for the sake of one that can wait" {
  outlooks = tree(1, fir_days, some_losses, [1100]) + tree(2, oak_days, no_losses, [20_000])
  expect on_ten_trays(outlooks, 182, [(1, 1, 589), (2, 3, 1800)]).gaps() == [(0, none), (0, none)]
  expect on_ten_trays(outlooks, 182, [(1, 3, 589), (2, 3, 1800)]).gaps() == [(0, none), (0, none)]
}

test "if either species could go first, being ready as planting starts decides" {
  outlooks = tree(1, fir_days, no_losses, [20_000]) + tree(2, oak_days, no_losses, [20_000])
  expect on_ten_trays(outlooks, 260, [(1, 3, 2000), (2, 3, 2000)]).sown()
    == [(20, 0, 2000), (10, 21, 2000)]

  // These oaks can't be ready by then, and these firs only if they go first.
  others = tree(1, Days { ..fir_days, bags: 50 }, no_losses, [20_000])
    + tree(2, Days { ..oak_days, bags: 131 }, no_losses, [20_000])
  expect on_ten_trays(others, 260, [(1, 1, 2000), (2, 3, 2000)]).sown()
    == [(10, 0, 2000), (20, 101, 2000)]
}

// Returns what's covered of 1,500 pines at priority 1, the oaks at 2, and 500 pines at 5.
fn beside_pines(oaks: Several) -> List<Int> {
  outlooks = tree(1, pine_days, no_losses, [50_000])
    + tree(2, Days { ..pine_days, bags: 200 }, no_losses, [50_000])
  in_smaller_trays = outlooks.map(it => Outlook { ..it, seeds_per_tray: 100 })
  made = plan_for(in_smaller_trays, 10, 265, 325, [(1, 1, 1500), (2, 2, oaks), (1, 5, 500)])
  made.outcomes.map(it => it.need.plants - it.uncovered)
}

test "a need that's too large still gets the part that fits by hand" {
  expect beside_pines(each(1500, 1501, 5000)) == [1500, 1500, 0]
  expect beside_pines(1300) == [1500, 1300, 200]
}

// ## Rounding

test "a source that's sown to its last seed can go in turns, and leave room for another species" {
  cedar_days = Days { germination: 21, trays: 39, bags: 238 }
  quick_days = Days { germination: 33, trays: 67, bags: 129 }
  outlooks = tree(1, cedar_days, Estimates { ..some_losses, germination: 78 }, [50_000])
    + tree(2, quick_days, Estimates { ..some_losses, germination: 73 }, [6400])

  expect plan_for(outlooks, 22, 337, 397, [(1, 4, 2496), (2, 1, 3674)]).gaps()
    == [(0, none), (101, :not_enough_seed)]
  expect plan_for(outlooks, 22, 337, 397, [(1, 4, 2496), (2, 1, 3565)]).gaps()
    == [(0, none), (0, none)]
}

// ## Which seed gets the trays

// Its one batch had 10,000 seeds, and has left the nursery.
fn tried_source(id: Int, sprouts: Several, seeds_left: Count) -> SourceRecords {
  var history = samples.sown(10_000, [
    samples.sprouted(-380, sprouts),
    samples.bagged(-340, sprouts),
    samples.dispatched(-200, sprouts),
  ])
  history.sown_on = day(-400)
  source(id, 2000, 2400, seeds_left, [BatchRecords { id, trays: 50, history }])
}

const pine_days = Days { germination: 20, trays: 40, bags: 120 }

fn Plan.trays_of(self, source_id: Int) -> Int {
  @sowings.filter(it => it.source_id == source_id).sum(it => it.trays)
}

// Good seed yields 89.31%, and poor seed 20.69%. Either may have been added first. Returns the
// trays of each, and the plants that are covered.
fn good_and_poor(
  good: Int,
  trays: Count,
  plants: Several,
  good_seeds: Count = 1000,
) -> (Int, Int, Int) {
  poor = 1 - good
  sources =
    [tried_source(good, 9000, good_seeds), tried_source(poor, 2000, 10_000)].sorted_by(it => it.id)
  pines = SpeciesRecords {
    id: 1,
    days: pine_days,
    seeds_per_tray: 200,
    estimates: no_losses,
    sources,
  }

  made = plan_for(outlook.assess(pines), trays, 170, 200, [(1, 3, plants)])
  (made.trays_of(good), made.trays_of(poor), plants - made.outcomes[0].uncovered)
}

test "the good seed gets the trays, whichever source was added first" {
  good = each(0, 1)
  for plants in [893, 894, 1000, 1100] { expect good_and_poor(good, 5, plants) == (5, 0, 893) }
  expect good_and_poor(good, 6, 1100) == (5, 1, 934)
  expect good_and_poor(good, 40, 1100) == (5, 6, 1100)
  expect good_and_poor(good, 5, 1100, good_seeds: 10) == (0, 5, 206)
}

test "the good seed gets the trays even if it takes several of them to give a plant" {
  var outlooks = tree(1, pine_days, no_losses, [10_000, 200])
  for at, edit it in outlooks {
    it.seeds_per_tray = 1
    it.survival.germination.survival = [1000, 3500][at]
  }

  // There are two turns. The last tray of each would add no plant.
  made = plan_for(outlooks, 50, 200, 250, [(1, 1, 500)])
  expect made.sown() == [(11, 6, 17), (11, 67, 17)]
}

// Sources 10 to 14 have five seeds each, but for the `large` one.
fn pine_with_leftovers(large: Int) -> List<Outlook> {
  var seeds = List.filled(5, Count(5))
  seeds[large - 10] = 10_000
  tree(1, pine_days, no_losses, seeds)
}

test "leftover seeds only get trays if everything fits" {
  large = each(10, 14)
  for (trays, plants) in [(5, 1000), (6, 1200)] {
    made = plan_for(pine_with_leftovers(large), trays, 170, 200, [(1, 1, plants)])
    expect made.sown() == [(large, 0, plants)] and made.trays_of(large) == trays
  }

  expect plan_for(pine_with_leftovers(14), 9, 170, 200, [(1, 1, 1000)]).sown()
    == [(10, 0, 5), (11, 0, 5), (12, 0, 5), (13, 0, 5), (14, 0, 980)]
}

test "leftover seeds don't take the trays that another need lacks" {
  large = each(10, 14)
  outlooks = pine_with_leftovers(large) + tree(2, pine_days, no_losses, [10_000])
  made = plan_for(outlooks, 6, 170, 200, [(1, 1, 800), (2, 2, 400)])
  expect made.sown().sorted() == [(large, 0, 800), (20, 0, 400)]
  expect (made.trays_of(large), made.trays_of(20)) == (4, 2)
}
