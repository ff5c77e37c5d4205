import ./matching { Priority, Supply }
import ./survival { Rates, Share }

fn source(id: Int, germination: Share, seeds: Count, trays: Count) -> Candidate {
  seed = Seed { count: seeds, rates: Rates { germination, trays: 10_000, bags: 10_000 } }
  Candidate { id, range: elevation.Range { min: 0, max: 9 }, stock: 0, seed, trays }
}

fn need(site_id: Int, at: Meters, plants: Several, priority: Priority = 3) -> Need {
  Need { site_id, species_id: 1, elevation: at, priority, plants, dispatched: 0 }
}

test "trays are left alone if other seed would neither cover more nor save one" {
  sources = [source(1, 10_000, 160, trays: 1), source(2, 9000, 5000, trays: 0)]
  expect improve(sources, 200, [need(1, 5, 160)]) is none
  expect improve(sources, 200, [need(1, 5, 161)])
    == some(Map.of_pairs([(1, Count(0)), (2, Count(180))]))
}

test "a leftover gives up its tray if there's room in another, even with no spare seed for more" {
  sources = [source(1, 10_000, 5, trays: 1), source(2, 9000, 200, trays: 1)]
  expect improve(sources, 200, [need(1, 5, 100)])?.get(1) == 0
}

test "a billion trays of one seed each go to the better source" {
  sources = [
    source(1, 2000, counts.most, trays: counts.most),
    source(2, 3000, counts.most, trays: 0),
  ]
  expect improve(sources, 1, [need(1, 5, counts.most)])?.get(2) == 300_000_000
}

fn Candidate.within(self, min: Meters, max: Meters) -> Candidate {
  Candidate { ..self, range: elevation.Range { min, max } }
}

// Source 1's trays can all go to source 4. They could also go by way of 2 or 3, a few at a time.
test "millions of trays reach an urgent need without running out of time" {
  sources = [
    source(1, 4782, counts.most, trays: 5_000_000).within(0, 1),
    source(2, 1792, counts.most, trays: 0).within(2, 3),
    source(3, 4625, counts.most, trays: 1000).within(2, 4),
    source(4, 2255, counts.most, trays: 0).within(5, 6),
  ]

  // Site 2 is 40 short, which is less than a tray of source 4 gives site 3.
  needs = [
    need(1, 0, counts.most),
    need(2, 2, 92_540, priority: 1),
    need(3, 5, counts.most, priority: 1),
  ]
  expect improve(sources, 200, needs)?.get(4) == 225_500_000
}

type Small = Int where 0 <= it <= 5

test "a layout covers as much at each priority as the matching does" (
  drawn: List<(Small, Small, Small, Small)>,
  sites: List<(Small, Small, Priority)>,
) {
  sources = List.filled_by(drawn.size, id => {
    (low, span, stock, trays) = drawn[id]
    Candidate {
      ..source(id, 10_000, 99, trays),
      range: elevation.Range { min: low, max: low + span },
      stock,
    }
  })

  supplies = sources.map(it => Supply {
    source_id: it.id,
    species_id: 1,
    range: it.range,
    basis: :stock,
    plants: it.stock + it.trays,
  })

  needs = List.filled_by(sites.size, at => need(at, sites[at].0 * 2, sites[at].1 + 1, sites[at].2))
  sharing = Sharing(sources, 1, needs)
  covered = sharing.layout(sharing.sources.map(it => it.trays)).score.covered_up_to
  allocations = matching.allocate(supplies, needs)
  for worst in 1..=5 {
    expect covered[worst - 1]
      == allocations.filter(it => it.need.priority <= worst).sum(it => it.plants)
  }
}
