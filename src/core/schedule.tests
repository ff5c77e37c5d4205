import ./counts { Count }
import ./growth { Days }
import ./matching { Priority }
import ./samples { day }
import ./seed_account { Seed }
import ./survival { Rates }

const today = day(0).day_number()

// A tray gives 36 plants. It's on the benches for 31 days, and they're ready 90 days after sowing.
fn request(source_id: Int, plants: Count, priority: Priority = 3, bag_days: Int = 60) -> Ranked {
  days = Days { germination: 10, trays: 20, bags: bag_days }
  Ranked { request: Request { source_id, days, seeds_per_tray: 100, plants }, priority }
}

// Sources 1 and 2 each have this many seeds.
fn with_seed(room: [Count], seeds: Count = 100_000) -> Bookings {
  seed = Seed { count: seeds, rates: Rates { germination: 5000, trays: 8000, bags: 9000 } }
  Bookings(today, room, Map.of_pairs([(1, seed), (2, seed)]))
}

// Returns the source, the day and the trays of each sowing.
fn sowings(
  room: [Count],
  requests: [Ranked],
  starts: Int,
  ends: Int,
  seeds: Count = 100_000,
) -> List<(Int, Int, Int)> {
  var booked = with_seed(room, seeds)
  _ = by_priority(edit booked, requests, Window { starts: day(starts), ends: day(ends) })
  booked.sowings.map(sowing => (sowing.source_id, sowing.sow_on - today, Int(sowing.trays)))
}

fn benches(trays: Count) -> List<Count> { List.filled(400, trays) }

test "with room to spare, plants are sown to be ready as planting starts" {
  expect sowings(benches(99), [request(1, 360), request(2, 361)], 200, 260)
    == [(1, 110, 10), (2, 110, 11)]
}

test "a sowing has to be ready before the last day of planting" {
  expect sowings(benches(99), [request(1, 360)], 50, 91) == [(1, 0, 10)]
  expect sowings(benches(99), [request(1, 360)], 50, each(90, 50)) == []
}

test "a sowing waits for the benches to clear, but not until it's too late" {
  room = List.filled(20, Count(0)) + benches(99)
  expect sowings(room, [request(1, 360)], 50, 111) == [(1, 20, 10)]
  expect sowings(room, [request(1, 360)], 50, 110) == []
}

test "small benches are used in turns, which start early enough" {
  expect sowings(benches(4), [request(1, 360)], 200, 260) == [(1, 20, 4), (1, 51, 4), (1, 82, 2)]
}

test "a slow species goes first if both then fit, and otherwise priority decides" {
  requests = [request(1, 360, priority: 1), request(2, 360, priority: 5, bag_days: 100)]
  expect sowings(benches(10), requests, 100, 131) == [(2, 0, 10), (1, 31, 10)]

  slow_too = [
    request(2, 360, priority: 5, bag_days: 100),
    request(1, 360, priority: 1, bag_days: 90),
  ]
  expect sowings(benches(10), slow_too, 100, 131) == [(1, 0, 10)]
}

test "two requests share their source's seed" {
  requests = [request(1, 360, priority: 1), request(1, 360)]
  expect sowings(benches(99), requests, 200, 260, seeds: 1500) == [(1, 110, 10), (1, 110, 5)]
}

test "what fits by hand is booked, even if it takes every day until the furthest season" {
  planting = Window { starts: day(window.most_days_ahead), ends: day(window.most_days_ahead) }
  var booked = with_seed(List.filled(window.most_days_ahead + 1, Count(1)))

  // One tray has time for 115 turns, if the first is sown within four weeks.
  wanted = [request(1, 115 * 36).request]
  expect fits_by_hand(booked, wanted, planting)
  by_hand(edit booked, wanted, planting)
  expect booked.sowings.sum(it => it.plants) == 115 * 36
}

expect sowings(benches(0), [request(1, 360)], 200, 260) == []
