import ./counts
import ./matching { Need, Priority }
import ./samples { day }

type Small = Int where 0 <= it <= 7

fn number(on: Int) -> Int { day(on).day_number() }

fn parcel(site_id: Int, ready_on: Int, plants: Several, priority: Priority = 3) -> Parcel {
  Parcel {
    need: Need { site_id, species_id: 1, elevation: 0, priority, plants, dispatched: 0 },
    lot: Lot { source_id: 1, raised: :batch(1), ready_on: number(ready_on), plants },
  }
}

// Today is day 0.
fn Crew.between(self, starts: Int, ends: Int, dispatched_today: Size = 0) -> List<Workday> {
  @workdays(Window { starts: day(starts), ends: day(ends) }, number(0), dispatched_today)
}

test "working days are those of planting, from today on, that aren't off" {
  crew = Crew { days_off: [day(9), day(1), day(-1)] }
  expect crew.between(-3, 2, 50)
    == [Workday { day: number(0), planted: 50 }, Workday { day: number(2), planted: 0 }]
  expect crew.between(1, 2, 50) == [Workday { day: number(2), planted: 0 }]
  expect crew.between(1, 1) == []
}

test "an urgent parcel goes first once it's ready, and the crew doesn't wait for it" {
  crew = Crew { plants_per_day: 10 }
  work = crew.work([parcel(1, -5, 25), parcel(2, 1, 12, priority: 1)], crew.between(0, 2))
  expect work.loads.map(
    it => (it.day - number(0), it.parcel.need.site_id, Int(it.parcel.lot.plants))
  ) == [(1, 2, 10), (2, 2, 2), (0, 1, 10), (2, 1, 8)]
  expect work.unplanted == [part_of(parcel(1, -5, 25), 7)]
}

test "a day can need more than a crew can be given" {
  parcels = List.filled_by(5, site_id => parcel(site_id, 0, counts.most))
  expect limit_needed(parcels, Crew {}.between(0, 0)) == 5 * counts.most
  expect Crew {}.work(parcels, Crew {}.between(0, 0)).unplanted == []
}

test "the limit that's needed leaves none unplanted, and no smaller one does" (
  drawn: List<(Small, Small, Priority)>,
  planting: (Small, Small),
  days_off: List<Small>,
  dispatched_today: Small,
) {
  parcels =
    drawn.map(((ready_on, size, priority)) => parcel(1, ready_on - 3, size * 3 + 1, priority))
  starts = planting.0 - 3
  days = Crew { days_off: days_off.first_items(3).map(on => day(on)) }.between(
    starts,
    max(starts + planting.1, 0),
    dispatched_today * 5,
  )

  needed = limit_needed(parcels, days)
  expect (needed is none) == not Crew {}.work(parcels, days).unplanted.is_empty()
  expect (needed == 0) == parcels.is_empty()
  if needed is some(limit) {
    for tried in max(limit - 3, 1)..=limit {
      expect Crew { plants_per_day: tried }.work(parcels, days).unplanted.is_empty()
        == (tried == limit)
    }
  }
}
