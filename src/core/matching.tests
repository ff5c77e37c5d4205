import ./counts

fn supply(
  source_id: Int,
  min: Meters,
  max: Meters,
  plants: Count,
  basis: Basis = :stock,
) -> Supply {
  Supply { source_id, species_id: 1, range: elevation.Range { min, max }, basis, plants }
}

fn need(site_id: Int, at: Meters, plants: Several, priority: Priority = 3) -> Need {
  Need { site_id, species_id: 1, elevation: at, priority, plants, dispatched: 0 }
}

// Returns the source, site and plants of each allocation.
fn matches(supplies: [Supply], needs: [Need]) -> List<(Int, Int, Int)> {
  allocate(supplies, needs)
    .map(it => (it.supply.source_id, it.need.site_id, Int(it.plants)))
    .sorted()
}

test "a wide source is kept for the site that nothing else suits" {
  needs = [need(1, 2200, 100, priority: 1), need(2, 2800, 100)]
  wide = supply(1, 2000, 3000, 100)
  expect matches([wide, supply(2, 2000, 2400, 100, each(Basis.stock, :seed(5000)))], needs)
    == [(1, 2, 100), (2, 1, 100)]
}

test "stock is used before seed, and better seed before worse" {
  supplies = [
    supply(1, 0, 9, 50, :seed(2000)),
    supply(2, 0, 9, 50, :seed(6000)),
    supply(3, 0, 9, 50),
  ]
  expect matches(supplies, [need(1, 5, 80)]) == [(2, 1, 30), (3, 1, 50)]
}

test "when plants are short, priority decides, and then the older site" {
  needs = [need(3, 5, 40, priority: 1), need(2, 5, 40), need(1, 5, 40)]
  expect matches([supply(1, 0, 9, 100)], needs) == [(1, 1, 40), (1, 2, 20), (1, 3, 40)]
}

fn Supply.late(self) -> Supply { Supply { ..self, is_late: true } }

test "a late plant is left over, or goes to the worse priority, unless that would cost cover" {
  (late, early) = (supply(1, 0, 5, 10).late(), supply(2, 0, 9, 10))
  urgent = need(2, 5, 10, priority: each(1..5))
  expect matches([late, early], [urgent]) == [(2, 2, 10)]
  expect matches([late, early], [need(1, 5, 10, priority: 5), urgent]) == [(1, 1, 10), (2, 2, 10)]
  expect matches([late, early], [need(1, 6, 10, priority: 5), urgent]) == [(1, 2, 10), (2, 1, 10)]
}

expect matches([], [need(1, 5, 9)]) == [] and matches([supply(1, 0, 9, 9)], []) == []
expect matches([supply(1, 0, 9, 9)], [Need { ..need(1, 5, 9), species_id: 2 }]) == []
expect matches([supply(1, 0, 9, 9)], [Need { ..need(1, 5, 9), dispatched: 7 }]) == [(1, 1, 2)]
expect matches([supply(1, 0, 9, 9)], [Need { ..need(1, 5, 9), dispatched: 12 }]) == []

test "needs are pooled if they're alike, and as far as a need can hold them" {
  supplies = [supply(1, 0, 9, 0), supply(2, 0, 4, 0)]
  unlike: List<Need> = [
    need(2, 5, 9),
    need(3, 4, 9, priority: 1),
    Need { ..need(4, 4, 9), species_id: 2 },
  ]
  alike = [Need { ..need(5, 0, 9), dispatched: 7 }, Need { ..need(6, 0, 9), dispatched: 12 }]
  expect pool(supplies, [need(1, 4, 9)] + unlike + alike) == [need(1, 4, 11)] + unlike

  expect pool(supplies, [need(1, 4, 1), need(2, 4, counts.most)]).size == 2
}

type Small = Int where 0 <= it <= 5

// The most that can be planted, by a slower way: each plant goes to the lowest site that's waiting,
// from the source whose range ends soonest.
fn most_possible(supplies: [Supply], needs: [Need]) -> Int {
  var left = supplies.sorted_by(supply => supply.range.max), planted = 0
  for site in needs.sorted_by(need => need.elevation) {
    for _ in 0..site.plants {
      at = left.find_where(it => it.plants > 0 and it.range.min <= site.elevation <= it.range.max)
        else break
      left[at].plants -= 1
      planted += 1
    }
  }

  planted
}

test "no other matching plants more, uses more stock or serves a priority better" (
  sources: List<(Small, Small, Small, Basis)>,
  sites: List<(Small, Small, Priority)>,
) {
  supplies = List.filled_by(sources.size, at => {
    (low, span, plants, basis) = sources[at]
    supply(at, low, low + span, plants, basis)
  })

  needs = List.filled_by(sites.size, at => need(at, sites[at].0 * 2, sites[at].1 + 1, sites[at].2))
  allocations = allocate(supplies, each(needs, pool(supplies, needs)))

  expect allocations.filter(it => it.supply.basis is :stock).sum(it => it.plants)
    == most_possible(supplies.filter(it => it.basis is :stock), needs)
  for worst in 1..=5 {
    expect allocations.filter(it => it.need.priority <= worst).sum(it => it.plants)
      == most_possible(supplies, needs.filter(it => it.priority <= worst))
  }
}

test "lateness doesn't change how far a need is filled, or how much stock is used" (
  sources: List<(Small, Small, Small, Basis, Bool)>,
  sites: List<(Small, Small, Priority)>,
) {
  supplies = List.filled_by(sources.size, at => {
    (low, span, plants, basis, is_late) = sources[at]
    Supply { ..supply(at, low, low + span, plants, basis), is_late }
  })

  needs = List.filled_by(sites.size, at => need(at, sites[at].0 * 2, sites[at].1 + 1, sites[at].2))
  timed = allocate(supplies, needs)
  untimed = allocate(supplies.map(it => Supply { ..it, is_late: false }), needs)
  for site in needs {
    expect timed.filter(it => it.need == site).sum(it => it.plants)
      == untimed.filter(it => it.need == site).sum(it => it.plants)
  }

  expect timed.filter(it => it.supply.basis is :stock).sum(it => it.plants)
    == untimed.filter(it => it.supply.basis is :stock).sum(it => it.plants)
}
