import ./counts { Several }
import ./elevation { Meters }
import ./growth { Days, Estimates, SeedsPerTray }
import ./ledger { History }
import ./outlook { BatchRecords, SourceRecords, SpeciesRecords }
import ./samples { bagged, day, no_losses, sown, sprouted }

// ## Building a nursery

// How a species grows.
data Tree { days: Days, estimates: Estimates = no_losses, seeds_per_tray: SeedsPerTray = 200 }

// A tray of 100 seeds gives 36 plants, after 90 days. It's on the benches for 31 of those.
const alder = Tree {
  days: Days { germination: 10, trays: 20, bags: 60 },
  estimates: Estimates { germination: 50, trays: 80, bags: 90 },
  seeds_per_tray: 100,
}

// It takes 180 days, and is on the benches for 61.
const pine = Tree { days: Days { germination: 20, trays: 40, bags: 120 } }

// Fir is the slower to mature, but oak spends far longer in bags.
const fir = Tree { days: Days { germination: 30, trays: 70, bags: 60 } }
const oak = Tree { days: Days { germination: 10, trays: 10, bags: 130 } }

fn Tree.with_losses(self, germination: growth.Percent = 70) -> Tree {
  Tree { ..self, estimates: Estimates { germination, trays: 90, bags: 85 } }
}

fn Tree.with_bag_days(self, bags: growth.StageDays) -> Tree {
  Tree { ..self, days: Days { ..@days, bags } }
}

fn species(id: Int, tree: Tree, take sources: List<SourceRecords>) -> List<Outlook> {
  Tree { days, estimates, seeds_per_tray } = tree
  outlook.assess(SpeciesRecords { id, days, seeds_per_tray, estimates, sources })
}

// It suits sites from 2,000 m up. Its batch has a tray for each 100 seeds.
fn source(
  id: Int,
  seeds_left: Count,
  up_to: Meters = 2400,
  batch: History? = none,
) -> SourceRecords {
  var batches = List<BatchRecords>()
  if batch is some(history) {
    batches.push(BatchRecords { id, trays: history.seeds.ceil_div(100), history })
  }

  SourceRecords { id, range: elevation.Range { min: 2000, max: up_to }, seeds_left, batches }
}

fn need(plants: Several, priority: Priority = 3, of: Int = 1, at: Meters = 2200) -> Need {
  Need { site_id: 0, species_id: of, elevation: at, priority, plants, dispatched: 0 }
}

// Each need is given its own site, and those were added in this order.
fn season(starts: Int, ends: Int, needs: [Need]) -> Season {
  Season {
    planting: Window { starts: day(starts), ends: day(ends) },
    needs: List.filled_by(needs.size, site_id => Need { ..needs[site_id], site_id }),
  }
}

// ## Reading a plan

// The source, the day and the plants of each.
fn Plan.sown(self) -> List<(Int, Int, Int)> {
  @sowings.map(it => (it.source_id, it.sow_on - day(0).day_number(), Int(it.plants)))
}

fn Plan.trays_of(self, source_id: Int) -> Int {
  @sowings.filter(it => it.source_id == source_id).sum(it => it.trays)
}

fn Plan.gaps(self) -> List<(Int, Obstacle?)> {
  @outcomes.map(it => (Int(it.uncovered), it.obstacle))
}

fn Plan.covered(self) -> List<Int> { @outcomes.map(it => it.need.plants - it.uncovered) }

// What each need has from stock, has from sowings and is left short of.
fn Plan.splits(self) -> List<(Int, Int, Int)> {
  @outcomes.map(outcome => {
    from_stock = outcome.allocations.filter(it => it.supply.basis is :stock).sum(it => it.plants)
    from_sowings = outcome.allocations.filter(it => it.supply.basis is :sowing).sum(it => it.plants)
    (from_stock, from_sowings, Int(outcome.uncovered))
  })
}

// ## Stock, seed and benches

test "the stock goes where no seed could, and the other site is sown for" {
  outlooks = species(1, alder, [source(1, 0, up_to: 3000, batch: sown(1000, [])), source(2, 5000)])
  made = plan(outlooks, 99, [], season(200, 260, [need(360), need(360, at: 2800)]), day(0))
  expect made.sown() == [(2, 110, 360)] and made.gaps() == [(0, none), (0, none)]
}

fn gap(
  seeds: Count = 1000,
  trays: Count = 10,
  ends: Int = 91,
  at: Meters = 2400,
) -> (Int, Obstacle?) {
  outlooks = species(1, alder, [source(1, seeds)])
  plan(outlooks, trays, [], season(50, ends, [need(360, at: at)]), day(0)).gaps()[0]
}

test "what can't be covered says why" {
  expect gap() == (0, none)
  expect gap(at: 2401) == (360, :no_source_for_elevation)
  expect gap(ends: 90) == (360, :too_late_to_sow)
  expect gap(seeds: 500) == (180, :not_enough_seed)
  expect gap(trays: 9) == (36, :no_bench_space)
}

test "a sowing waits for the trays on the benches, even if those are over capacity or overdue" {
  outlooks = species(1, alder, [source(1, 5000, batch: sown(2000, []))])
  wanted = season(50, 200, [need(1080)])
  expect plan(outlooks, 10, [], wanted, day(0)).sown() == [(1, 31, 360)]

  // It's overdue with no sprouts on record, so it gives no plants, but has its trays for today.
  expect plan(outlooks, 10, [], wanted, day(45)).sown()
    == [(1, 46, 360), (1, 77, 360), (1, 108, 360)]
}

test "an earlier season has first call on the plants, the seed and the benches" {
  outlooks = species(1, alder, [source(1, 1500, batch: sown(1000, []))])
  (first, second) = (season(100, 130, [need(720)]), season(110, 200, [need(360)]))
  expect plan(outlooks, 20, [], second, day(0)).sown() == []
  expect plan(outlooks, 20, [], first, day(0)).sown() == [(1, 10, 360)]

  made = plan(outlooks, 20, [first], second, day(0))
  expect made.sown() == [(1, 31, 180)] and made.gaps() == [(180, :not_enough_seed)]
}

test "on the last day of planting, mature plants are still allocated" {
  mature = sown(100, [sprouted(10, 50), bagged(30, 50), samples.sampled(90, :bags, 9, 9)])
  outlooks = species(1, alder, [source(1, 1000, batch: mature)])
  expect plan(outlooks, 9, [], season(100, 100, [need(60)]), day(100)).gaps()
    == [(10, :too_late_to_sow)]
}

// ## Priorities on tight benches

// Today is day 200, and 1,000 plants of species 1 are mature. Llano can have those, or that
// species' seed, but Cima is too high for the seed. Loma wants species 2. A tray gives 100 plants.
// `starts` and `ends` count from today. Returns the splits of Llano, Loma and Cima.
fn three_sites(
  trays: Count,
  starts: Int = 150,
  ends: Int = 200,
  loma: Priority = 2,
  cima: Priority? = 5,
  for_loma: Several = 1000,
) -> List<(Int, Int, Int)> {
  tree = Tree { ..pine, seeds_per_tray: 100 }
  mature = sown(1000, [sprouted(20, 1000), bagged(60, 1000)])
  outlooks = species(1, tree, [source(1, 0, up_to: 3000, batch: mature), source(2, 5000)])
    + species(2, tree, [source(3, 5000, up_to: 3000)])

  var needs: List<Need> = [need(1000, priority: 1), need(for_loma, loma, of: 2, at: 2500)]
  if cima is some(priority) { needs.push(need(1000, priority, at: 2800)) }
  plan(outlooks, trays, [], season(200 + starts, 200 + ends, needs), day(200)).splits()
}

test "a sowing that only frees stock for a site that can wait doesn't take an urgent one's trays" {
  expect three_sites(10, ends: each(200, 241)) == [(1000, 0, 0), (0, 1000, 0), (0, 0, 1000)]
}

test "the site that can wait gets the trays that are left" {
  expect three_sites(15) == [(500, 500, 0), (0, 1000, 0), (500, 0, 500)]
}

test "an urgent sowing moves earlier if that leaves a turn for the site that can wait" {
  // Sown to be ready as planting starts, Loma's plants would straddle both turns.
  expect three_sites(6, starts: 210, ends: 242, for_loma: 600)
    == [(400, 600, 0), (0, 600, 0), (600, 0, 400)]
}

test "with more trays, a second turn or a better priority, the stock goes where no seed could" {
  expect three_sites(20) == [(0, 1000, 0), (0, 1000, 0), (1000, 0, 0)]
  expect three_sites(10, ends: 242) == [(0, 1000, 0), (0, 1000, 0), (1000, 0, 0)]
  expect three_sites(10, loma: 5, cima: 2) == [(0, 1000, 0), (0, 0, 1000), (1000, 0, 0)]
}

test "the urgent site keeps the stock if nobody else wants it, or nothing can be sown" {
  expect three_sites(10, cima: none) == [(1000, 0, 0), (0, 1000, 0)]
  expect three_sites(0) == [(1000, 0, 0), (0, 0, 1000), (0, 0, 1000)]
}

// ## Trays that aren't full

test "sites of different priorities share a tray" {
  wanted = season(50, 100, [need(12, 1, at: 2100), need(12, 2, at: 2200), need(12, 3, at: 2300)])
  made = plan(species(1, alder, [source(1, 1000)]), 1, [], wanted, day(0))
  expect made.sown() == [(1, 0, 36)] and made.gaps() == [(0, none), (0, none), (0, none)]
}

test "when the benches are full, a tray is filled up for a site that had another source first" {
  outlooks = species(1, alder, [source(1, 1000), source(2, 1000, up_to: 3000)])
  wanted = season(50, 100, [need(30), need(12, priority: 1, at: 2800)])
  made = plan(outlooks, 1, [], wanted, day(0))
  expect made.sown() == [(2, 0, 36)] and made.gaps() == [(6, :no_bench_space), (0, none)]
}

// ## The schedule that a nursery would try by hand

// Species 1 and 2 have one source each, which are 10 and 20, with plenty of seed.
fn two_species(first: Tree, second: Tree) -> List<Outlook> {
  species(1, first, [source(10, 20_000)]) + species(2, second, [source(20, 20_000)])
}

test "the species with the most days in bags goes first if everything then fits" {
  (outlooks, firs, oaks) = each((two_species(fir, oak), 10, 20), (two_species(oak, fir), 20, 10))
  needs = [need(2000), need(2000, of: 2)]

  made = plan(outlooks, 10, [], season(150, each(190, 182), needs), day(0))
  expect made.gaps() == [(0, none), (0, none)]
  expect made.sown() == [(oaks, 0, 2000), (firs, 21, 2000)]
  expect plan(outlooks, 10, [], season(150, 181, needs), day(0)).covered().sum() == 2000
}

test "if either species could go first, being ready as planting starts decides" {
  wanted = season(150, 260, [need(2000), need(2000, of: 2)])
  expect plan(two_species(fir, oak), 10, [], wanted, day(0)).sown()
    == [(20, 0, 2000), (10, 21, 2000)]

  // These oaks can't be ready by then, and these firs only if they go first.
  others = two_species(fir.with_bag_days(50), oak.with_bag_days(131))
  firs_are_urgent = season(150, 260, [need(2000, priority: 1), need(2000, of: 2)])
  expect plan(others, 10, [], firs_are_urgent, day(0)).sown() == [(10, 0, 2000), (20, 101, 2000)]
}

// Returns what's covered of 1,500 pines at priority 1, a slower species at 2, and 500 pines at 5.
fn beside_pines(plants: Several) -> List<Int> {
  tree = Tree { ..pine, seeds_per_tray: 100 }
  outlooks = species(1, tree, [source(10, 50_000)])
    + species(2, tree.with_bag_days(200), [source(20, 50_000)])
  wanted = season(265, 325, [need(1500, 1), need(plants, 2, of: 2), need(500, 5)])
  plan(outlooks, 10, [], wanted, day(0)).covered()
}

test "a need that's too large still gets the part that fits by hand" {
  expect beside_pines(each(1500, 1501, 5000)) == [1500, 1500, 0]
  expect beside_pines(1300) == [1500, 1300, 200]
}

// ## Rounding

test "rounding costs a source no plant when two priorities share its seed" {
  sources: List<SourceRecords> = [source(1, 1000), source(2, 1000)]
  wanted = season(200, 260, [need(1, priority: 1, at: 2100), need(359)])
  made = plan(species(1, alder, sources), 99, [], wanted, day(0))
  expect made.sown() == [(1, 110, 36), (1, 110, 324)]
  expect made.gaps() == [(0, none), (0, none)]

  // A tray of 10 seeds gives 3.6 plants, which count as 3. The next sowing shows the rest.
  in_small_trays =
    plan(species(1, Tree { ..alder, seeds_per_tray: 10 }, sources), 999, [], wanted, day(0))
  expect in_small_trays.sown() == [(1, 110, 3), (1, 110, 357)]
  expect in_small_trays.gaps() == [(0, none), (0, none)]
}

test "needs of two priorities don't take the extra tray that would cost another its turn" {
  // Ten trays give 1,071 oaks, but five only give 535.
  wanted = season(150, 182, [need(2000, 1), need(500, 2, of: 2), need(571, 3, of: 2)])
  expect plan(two_species(fir, oak.with_losses()), 10, [], wanted, day(0)).sown()
    == [(20, 0, 1071), (10, 21, 2000)]
}

test "a source gives all of its plants in two turns, before another source is used" {
  // The first fir's seed gives 589 plants, though each turn's seeds alone would give 107 and 481.
  outlooks = species(1, fir.with_losses(), [source(10, 1100), source(11, 200)])
    + species(2, oak, [source(20, 20_000)])
  made = plan(outlooks, 10, [], season(150, 182, [need(640, 1), need(1800, of: 2)]), day(0))
  expect made.gaps() == [(0, none), (0, none)]
  expect made.sown() == [(20, 0, 1800), (10, 0, 107), (10, 21, 482), (11, 21, 51)]
}

test "an urgent need doesn't lose its last plant to rounding for the sake of one that can wait" {
  outlooks =
    species(1, fir.with_losses(), [source(10, 1100)]) + species(2, oak, [source(20, 20_000)])
  wanted = season(150, 182, [need(589, priority: each(1, 3)), need(1800, of: 2)])
  expect plan(outlooks, 10, [], wanted, day(0)).gaps() == [(0, none), (0, none)]
}

test "a source that's sown to its last seed can go in turns, and leave room for another species" {
  cedar = Tree { days: Days { germination: 21, trays: 39, bags: 238 } }.with_losses(78)
  quick = Tree { days: Days { germination: 33, trays: 67, bags: 129 } }.with_losses(73)
  outlooks = species(1, cedar, [source(10, 50_000)]) + species(2, quick, [source(20, 6400)])

  too_many = season(337, 397, [need(2496, 4), need(3674, 1, of: 2)])
  expect plan(outlooks, 22, [], too_many, day(0)).gaps() == [(0, none), (101, :not_enough_seed)]
  fewer = season(337, 397, [need(2496, 4), need(3565, 1, of: 2)])
  expect plan(outlooks, 22, [], fewer, day(0)).gaps() == [(0, none), (0, none)]
}

// ## Which seed gets the trays

// It had 10,000 seeds, and has left the nursery.
fn past_batch(sprouts: Several) -> History {
  entries: List<ledger.Entry> = [
    sprouted(-380, sprouts),
    bagged(-340, sprouts),
    samples.dispatched(-200, sprouts),
  ]
  History { sown_on: day(-400), seeds: 10_000, entries }
}

// Good seed yields 89.31%, and poor seed 20.69%. Either may have been added first. Returns the
// trays of each, and the plants that are covered.
fn good_and_poor(
  good: Int,
  trays: Count,
  plants: Several,
  good_seeds: Count = 1000,
) -> (Int, Int, Int) {
  poor = 1 - good
  sources = [
    source(good, good_seeds, batch: past_batch(9000)),
    source(poor, 10_000, batch: past_batch(2000)),
  ]

  outlooks = species(1, pine, sources.sorted_by(it => it.id))
  made = plan(outlooks, trays, [], season(170, 200, [need(plants)]), day(0))
  (made.trays_of(good), made.trays_of(poor), made.covered()[0])
}

test "the good seed gets the trays, whichever source was added first" {
  good = each(0, 1)
  for plants in [893, 894, 1000, 1100] { expect good_and_poor(good, 5, plants) == (5, 0, 893) }
  expect good_and_poor(good, 6, 1100) == (5, 1, 934)
  expect good_and_poor(good, 40, 1100) == (5, 6, 1100)
  expect good_and_poor(good, 5, 1100, good_seeds: 10) == (0, 5, 206)
}

test "the good seed gets the trays even if it takes several of them to give a plant" {
  var outlooks =
    species(1, Tree { ..pine, seeds_per_tray: 1 }, [source(10, 10_000), source(11, 200)])
  for at, edit it in outlooks { it.survival.germination.survival = [1000, 3500][at] }

  // There are two turns. The last tray of each would add no plant.
  made = plan(outlooks, 50, [], season(200, 250, [need(500, priority: 1)]), day(0))
  expect made.sown() == [(11, 6, 17), (11, 67, 17)]
}

// Sources 10 to 14 have five seeds each, but for the `large` one.
fn pine_with_leftovers(large: Int) -> List<Outlook> {
  species(1, pine, [10, 11, 12, 13, 14].map(id => source(id, if id == large { 10_000 } else { 5 })))
}

test "leftover seeds only get trays if everything fits" {
  large = each(10, 14)
  for (trays, plants) in [(5, 1000), (6, 1200)] {
    made = plan(pine_with_leftovers(large), trays, [], season(170, 200, [need(plants, 1)]), day(0))
    expect made.sown() == [(large, 0, plants)] and made.trays_of(large) == trays
  }

  expect plan(pine_with_leftovers(14), 9, [], season(170, 200, [need(1000, 1)]), day(0)).sown()
    == [(10, 0, 5), (11, 0, 5), (12, 0, 5), (13, 0, 5), (14, 0, 980)]
}

test "leftover seeds don't take the trays that another need lacks" {
  large = each(10, 14)
  outlooks = pine_with_leftovers(large) + species(2, pine, [source(20, 10_000)])
  made = plan(outlooks, 6, [], season(170, 200, [need(800, 1), need(400, 2, of: 2)]), day(0))
  expect made.sown().sorted() == [(large, 0, 800), (20, 0, 400)]
  expect (made.trays_of(large), made.trays_of(20)) == (4, 2)
}

test "a season keeps its leftovers' trays, whatever a later one needs" {
  outlooks = pine_with_leftovers(14) + species(2, pine, [source(20, 10_000)])
  (less_urgent, urgent) = (need(800, priority: 5), need(400, priority: 1, of: 2))
  first = season(170, 200, [less_urgent])
  made = plan(outlooks, 8, [], first, day(0))
  expect made.sowings.sum(it => it.trays) == 8 and made.covered() == [800]
  expect plan(outlooks, 8, [first], season(171, 201, [urgent]), day(0)).gaps()
    == [(400, :no_bench_space)]

  together = plan(outlooks, 8, [], season(170, 200, [less_urgent, urgent]), day(0))
  expect together.sowings.sum(it => it.trays) == 6 and together.covered() == [800, 400]
}
