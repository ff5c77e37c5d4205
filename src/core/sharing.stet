// Shares one species' trays among its seed sources. Those all take the same days on the benches, so
// a tray can go from one to another without upsetting a schedule.
import ./counts { Count, Several }
import ./elevation { Meters }
import ./growth { SeedsPerTray }
import ./matching { Need }
import ./seed_account { Seed }

// A seed source that could be given trays, with the `trays` that it has so far.
pub data Candidate { id: Int, range: elevation.Range, stock: Count, seed: Seed, trays: Count }

// Looks for a use of the trays that covers more of the needs, or as much with fewer trays. Returns
// the plants that each source's trays could then give, by its id.
pub fn improve(
  sources: [Candidate],
  seeds_per_tray: SeedsPerTray,
  needs: [Need],
) -> Map<Int, Count>? {
  sharing = Sharing(sources, seeds_per_tray, needs)
  first = sharing.layout(sharing.sources.map(source => source.trays))
  var best = copy first
  loop {
    before = best.score
    sharing.move_trays(edit best)
    for source in sharing.weakest_first(best) { sharing.drop_idle_trays(edit best, source) }
    sharing.save_trays(edit best)
    if best.score == before { break }
  }

  if best.score.covered_up_to == first.score.covered_up_to and best.score.saved == 0 { return none }
  Map.of_pairs(List.filled_by(sources.size, at => {
    (sharing.sources[at].id, sharing.plants_in(at, best.trays[at]))
  }))
}

// The plants at priority 1, at 1 and 2 together, and so on up to all five. A `matching.Coverage`
// counts each priority by itself instead.
type RunningTotals = [Int; 5]

// The sites that suit the same sources.
data Band { elevation: Meters, wanted_up_to: RunningTotals }

// The sources that share the trays, and the sites that they serve. The sources are in the order in
// which their ranges end, and the bands go upward.
data Sharing { sources: List<Candidate>, seeds_per_tray: SeedsPerTray, bands: List<Band> }

fn Sharing.new(sources: [Candidate], seeds_per_tray: SeedsPerTray, needs: [Need]) -> Sharing {
  var bands = List<Band>()
  for alike in needs
      .sorted_by(need => need.elevation)
      .chunks_by(need => sources.map(source => source.range.includes(need.elevation))) {
    var wanted_up_to: RunningTotals = [0; 5]
    for need in alike {
      for at in need.priority - 1..5 { wanted_up_to[at] += need.outstanding() }
    }

    bands.push(Band { elevation: alike[0].elevation, wanted_up_to })
  }

  Sharing { sources: sources.sorted_by(source => source.range.max), seeds_per_tray, bands }
}

fn Sharing.plants_in(self, source: Size, trays: Int) -> Count {
  Seed { count, rates } = @sources[source].seed
  rates.plants_from(min(trays * @seeds_per_tray, count))
}

// The first difference decides. `saved` is in trays. More `plants` than are needed do no good yet,
// but can lead to a tray being saved.
data Score { covered_up_to: RunningTotals = [0; 5], saved: Int = 0, plants: Int = 0 }
Score is Ordered

// The trays that each source has.
data Layout { trays: List<Int>, score: Score }

// Each source serves the lowest sites that it suits. That covers as much as `matching.allocate`
// does, and is quick enough to try for every pair of sources.
fn Sharing.layout(self, take trays: List<Int>) -> Layout {
  var score = Score {}, unfilled = copy @bands
  for source_at, source in @sources {
    sown = @plants_in(source_at, trays[source_at])
    score.plants += sown
    score.saved += source.trays - trays[source_at]

    var left: RunningTotals = [source.stock + sown; 5]
    for edit band in unfilled {
      if not source.range.includes(band.elevation) { continue }
      for at in 0..5 {
        given = min(left[at], band.wanted_up_to[at])
        left[at] -= given
        band.wanted_up_to[at] -= given
        score.covered_up_to[at] += given
      }
    }
  }

  Layout { trays, score }
}

// Moves trays from one source to another wherever that covers more.
fn Sharing.move_trays(self, edit best: Layout) {
  for from in 0..@sources.size {
    for to in 0..@sources.size {
      if from == to { continue }
      @repeat(
        edit best,
        it => min(it.trays[from], @spare_trays(it, to)),
        (layout, count) => {
          var trays = copy layout.trays
          trays[from] -= count
          trays[to] += count
          moved = @layout(trays)
          if moved.score.covered_up_to > layout.score.covered_up_to { some(moved) } else { none }
        },
      )
    }
  }
}

// Gives a source more trays wherever they can stand in for at least as many that give less.
fn Sharing.save_trays(self, edit best: Layout) {
  for to in 0..@sources.size {
    @repeat(
      edit best,
      it => @spare_trays(it, to),
      (layout, count) => {
        var trays = copy layout.trays
        trays[to] += count
        var tried = @layout(trays)
        for from in @weakest_first(layout).filter(from => from != to) + [to] {
          @drop_idle_trays(edit tried, from)
        }

        is_better = tried.score.saved >= layout.score.saved and tried.score > layout.score
        if is_better { some(tried) } else { none }
      },
    )
  }
}

// Returns how many more trays the source has seed for.
fn Sharing.spare_trays(self, layout: Layout, source: Size) -> Int {
  @sources[source].seed.count.ceil_div(@seeds_per_tray) - layout.trays[source]
}

// Returns the sources that have trays, by the plants that their last one gives.
fn Sharing.weakest_first(self, layout: Layout) -> List<Size> {
  List
    .filled_by(@sources.size, at => Size(at))
    .filter(at => layout.trays[at] > 0)
    .sorted_by(at => @plants_in(at, layout.trays[at]) - @plants_in(at, layout.trays[at] - 1))
}

fn Sharing.drop_idle_trays(self, edit best: Layout, source: Size) {
  @repeat(
    edit best,
    it => it.trays[source],
    (layout, count) => {
      var trays = copy layout.trays
      trays[source] -= count
      fewer = @layout(trays)
      if fewer.score.covered_up_to == layout.score.covered_up_to { some(fewer) } else { none }
    },
  )
}

// Rounding can hide what's gained by moving fewer seeds than this.
const seeds_to_try = 100

// Makes a change to as many trays as it suits, which may be millions. It tries a few, and if that
// helps, the `most` that it can, half of that and so on. It takes the best of those and not the
// first, since going too far has to be undone, and a round may then gain just a tray or two.
fn Sharing.repeat(
  self,
  edit best: Layout,
  most: fn(Layout) -> Int,
  change: fn(Layout, Int) -> Layout?,
) {
  var count = min(seeds_to_try.ceil_div(@seeds_per_tray), most(best))
  loop {
    var found = List<Layout>()
    while count > 0 {
      if change(best, count) is some(changed) { found.push(changed) }
      count /= 2
    }

    best = copy found.max_by(it => it.score) else return
    count = most(best)
  }
}
