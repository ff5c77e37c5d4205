// Looks for the order and the days that get the most of some requests onto the benches.
import ./bookings { Bookings, Request }
import ./matching { Coverage, Priority }
import ./window { Window, most_days_ahead }

// A request, and the priority at which its plants count when they compete for trays.
pub data Ranked { request: Request, priority: Priority }

// Books as much of what's wanted as it can fit, and returns how many plants that adds. It tries a
// few ways and keeps the best, which isn't always the best that there is.
pub fn by_priority(edit booked: Bookings, wanted: [Ranked], planting: Window) -> Int {
  claim booked.is_extension_of(old booked, planting)
  claim booked.has_only_added(old booked, wanted.map(it => it.request))

  orders = [
    wanted.sorted_by(it => (it.priority, -it.request.days.to_mature())),
    wanted.sorted_by(it => (-it.request.days.to_mature(), it.priority)),
  ]

  keep_best(edit booked, orders, planting)
}

// The order that a nursery would try by hand. The species with the most days in bags has to be off
// the benches soonest, so it goes first.
fn order_by_hand(requests: [Request]) -> List<Request> {
  requests.sorted_by(request => (-request.days.bags, -request.days.to_mature()))
}

// Whether all of the requests fit in that order, with each tray sown as early as there's room.
pub fn fits_by_hand(booked: Bookings, requests: [Request], planting: Window) -> Bool {
  var attempt = copy booked
  for request in order_by_hand(requests) {
    if attempt.place(request, booked.today, planting) < request.plants { return false }
  }

  true
}

// Books the requests in that order. The last of the `leads` sows as early as there's room, so it
// books them all if they fit by hand.
pub fn by_hand(edit booked: Bookings, requests: [Request], planting: Window) {
  claim booked.is_extension_of(old booked, planting)
  claim booked.has_only_added(old booked, requests)

  // Every plant counts the same by hand, so any one priority would do for them all.
  order = order_by_hand(requests).map(request => Ranked { request, priority: 1 })
  _ = keep_best(edit booked, [order], planting)
}

// Plants that mature just as the rains start wait least in their bags, so that's tried first. If
// the benches need several turns, an earlier start does better. The last lead reaches back to today
// from any season.
const leads: List<Int> = [0, 7, 14, 30, 60, 90, 120, 180, 270, 365, 730, 1460, most_days_ahead]

// How well an attempt does. The first difference decides, so being ready when planting starts only
// settles a tie.
data Score { covered: Coverage = [0; 5], ready_at_start: Int = 0 }
Score is Ordered

// Tries each order with each lead, and returns how many plants the best attempt adds.
fn keep_best(edit booked: Bookings, orders: [List<Ranked>], planting: Window) -> Int {
  claim booked.is_extension_of(old booked, planting)
  claim booked.sowings == old booked.sowings or any order in orders {
    booked.has_only_added(old booked, order.map(it => it.request))
  }

  before = copy booked
  var best_score = Score {}
  for lead in leads {
    for order in orders {
      var attempt = copy before
      score = place_all(edit attempt, order, lead, planting)
      if score > best_score {
        booked = attempt
        best_score = score
      }
    }
  }

  best_score.covered.sum()
}

// Places each request in turn, aiming to have it ready `lead` days before planting starts.
fn place_all(edit booked: Bookings, order: [Ranked], lead: Int, planting: Window) -> Score {
  claim booked.is_extension_of(old booked, planting)
  claim booked.has_only_added(old booked, order.map(it => it.request))

  var score = Score {}
  for it in order {
    start = planting.ready_for_start() - it.request.days.to_mature()
    score.covered[it.priority - 1] += booked.place(it.request, start - lead, planting)
  }

  score.ready_at_start = booked.ready_at_start(planting)
  score
}
