// Fits sowings onto the benches. Days are counted as `Date.day_number` counts them.
import time { DayNumber }
import ./counts { Count, Several }
import ./growth { Days, SeedsPerTray }
import ./matching { Coverage, Priority }
import ./seed_account { Seed, SeedAccount }
import ./window { Window }

// Plants that are wanted from one source's seed.
pub data Request {
  source_id: Int,
  days: Days,
  seeds_per_tray: SeedsPerTray,
  priority: Priority,
  plants: Count,
}

// Its trays are on the benches from the day of sowing through the day of bagging.
pub data Sowing {
  source_id: Int,
  days: Days,
  sow_on: Int,
  trays: Several,
  seeds: Several,
  plants: Several,
}

pub fn Sowing.ready_on(self) -> Int { @sow_on + @days.to_mature() }

// What a season has to sow with, and the sowings that have been given some of it.
pub type Bookings {
  pub readonly today: DayNumber,
  // The trays that were free each day, from today on, at the start.
  pub readonly room: List<Count>,
  free: List<Count>,  // Those that still are.
  pub readonly seed: SeedAccount,
  pub readonly sowings: List<Sowing>,
}
  claim @free.size == @room.size

  // On no day do the sowings take more trays than were free.
  claim every at in 0..@room.size { trays_taken(@sowings, @today + at) + @free[at] == @room[at] }

  // A source's plants are rounded down once, however many sowings share its seed.
  claim every source_id: Int { seeds_sown(@sowings, source_id) == @seed.sown_of(source_id) }
  claim every source_id, seed in @seed.at_start {
    plants_sown(@sowings, source_id) == seed.rates.plants_from(@seed.sown_of(source_id))
  }

pub spec fn trays_taken(sowings: [Sowing], day: Int) -> Int {
  sowings.sum(sowing => trays_on(day, sowing))
}

pub spec fn trays_on(day: Int, sowing: Sowing) -> Int {
  bag_on = sowing.sow_on + sowing.days.germination + sowing.days.trays
  if sowing.sow_on <= day <= bag_on { sowing.trays } else { 0 }
}

pub spec fn is_in_time(sowing: Sowing, today: Int, planting: Window) -> Bool {
  ready_on = sowing.sow_on + sowing.days.germination + sowing.days.trays + sowing.days.bags
  today <= sowing.sow_on and ready_on < planting.ends.day_number()
}

pub spec fn seeds_sown(sowings: [Sowing], source_id: Int) -> Int {
  sowings.sum(sowing => if sowing.source_id == source_id { sowing.seeds } else { 0 })
}

pub spec fn plants_sown(sowings: [Sowing], source_id: Int) -> Int {
  sowings.sum(sowing => if sowing.source_id == source_id { sowing.plants } else { 0 })
}

// The sowing takes the request's days, and has trays for its seeds.
pub spec fn Sowing.answers(self, request: Request) -> Bool {
  @source_id == request.source_id
    and @days == request.days
    and @seeds <= @trays * request.seeds_per_tray
}

// `room` has to reach to the end of the season that's scheduled.
pub fn Bookings.new(today: DayNumber, room: [Count], take seeds: Map<Int, Seed>) -> Bookings {
  Bookings { today, room: copy room, free: copy room, seed: SeedAccount(seeds), sowings: [] }
}

// Returns the last day on which a species can be sown for a season.
pub fn last_sowing_day(days: Days, planting: Window) -> Int {
  planting.last_ready_day() - days.to_mature()
}

// A source's trays are filled before it's given more, so only its latest sowing can have room.
fn Bookings.latest_for(self, request: Request) -> Size? {
  @sowings.find_last_where(it => it.source_id == request.source_id and it.days == request.days)
}

// Returns how many more seeds fit in the trays that the request's source has already.
pub fn Bookings.room_in_trays(self, request: Request) -> Size {
  sowing = @sowings[@latest_for(request) else return 0]
  sowing.trays * request.seeds_per_tray - sowing.seeds
}

// Puts as many of the seeds as fit in trays that are booked already, and returns the rest.
fn Bookings.top_up(edit self, request: Request, seeds: Count, planting: Window) -> Count {
  proved require @seed.has_left(request.source_id, seeds)

  claim @is_extension_of(old self, planting)
  claim @has_only_added(old self, [request])
  claim @seed.has_left(request.source_id, result) and @free == old @free
  claim result == max(seeds - (old self).room_in_trays(request), 0)

  at = @latest_for(request) else return seeds
  added = min(seeds, @room_in_trays(request))
  plants = @seed.plants_from(request.source_id, added)
  sowing = @sowings[at]
  @sowings[at] = Sowing { ..sowing, seeds: sowing.seeds + added, plants: sowing.plants + plants }
  @seed.spend(request.source_id, added)
  seeds - added
}

// Sows as much of a request as fits in its source's trays, and in `new_trays` more on this day.
// Returns the plants.
fn Bookings.sow(
  edit self,
  request: Request,
  day: Int,
  new_trays: Count,
  planting: Window,
) -> Count {
  proved require new_trays == 0 or @today <= day <= last_sowing_day(request.days, planting)
  proved require every at, trays in @free {
    if day <= @today + at <= day + request.days.on_benches() { new_trays <= trays }
  }

  claim @is_extension_of(old self, planting)
  claim @has_only_added(old self, [request])

  Request { source_id, days, seeds_per_tray, .. } = request
  most_seeds = @room_in_trays(request) + new_trays * seeds_per_tray
  plants = Several.of(min(request.plants, @seed.plants_from(source_id, most_seeds))) else return 0
  if Several.of(@top_up(request, @seed.seeds_for(source_id, plants), planting)) is some(seeds) {
    trays = seeds.ceil_div(seeds_per_tray)
    @book(Sowing {
      source_id,
      days,
      sow_on: day,
      trays,
      seeds,
      plants: @seed.plants_from(source_id, seeds),
    })
  }

  plants
}

// Sows as much of a request as fits, and returns the plants. What needs new trays is sown from
// `start` on, each part as early as there's room for it.
pub fn Bookings.place(edit self, request: Request, start: Int, planting: Window) -> Count {
  claim @is_extension_of(old self, planting)
  claim @has_only_added(old self, [request])

  var rest = request, day = max(start, @today)
  rest.plants -= @sow(rest, day, new_trays: 0, planting: planting)
  while rest.plants > 0 and day <= last_sowing_day(request.days, planting) {
    (free_trays, days_to_fullest) = fullest(@free[day - @today..][..request.days.on_benches() + 1])
    if free_trays > 0 { rest.plants -= @sow(rest, day, free_trays, planting) }
    day += days_to_fullest + 1  // An earlier start would meet that day again.
  }

  request.plants - rest.plants
}

// Returns the fewest trays that are free on one of these days, and the last day with that few.
fn fullest(free: [Count]) -> (Count, Size) {
  claim every trays in free { result.0 <= trays }

  var at = 0
  for day, trays in free {
    if trays <= free[at] { at = day }
  }

  (free[at], at)
}

fn Bookings.book(edit self, sowing: Sowing) {
  proved require @seed.has_left(sowing.source_id, sowing.seeds)
  proved require sowing.plants == @seed.plants_from(sowing.source_id, sowing.seeds)

  // So the subtraction below never has to stop a sowing that takes too much.
  proved require every at, trays in @free { trays_on(@today + at, sowing) <= trays }

  claim @today == old @today and @room == old @room and @sowings == old @sowings + [sowing]
  claim identical(@seed.at_start, old @seed.at_start)

  @seed.spend(sowing.source_id, sowing.seeds)
  first = sowing.sow_on - @today
  for at in first..first + sowing.days.on_benches() + 1 { @free[at] -= sowing.trays }
  @sowings.push(sowing)
}

// How well a schedule does. The first difference decides, so being ready when planting starts only
// settles a tie.
data Score { covered: Coverage = [0; 5], ready_at_start: Int = 0 }
Score is Ordered

// Places each request in turn, aiming to have it ready `lead` days before planting starts.
fn Bookings.place_all(edit self, requests: [Request], lead: Int, planting: Window) -> Score {
  claim @is_extension_of(old self, planting)
  claim @has_only_added(old self, requests)

  var score = Score {}
  for request in requests {
    start = planting.ready_for_start() - request.days.to_mature()
    score.covered[request.priority - 1] += @place(request, start - lead, planting)
  }

  score.ready_at_start = @ready_at_start(planting)
  score
}

pub fn Bookings.ready_at_start(self, planting: Window) -> Int {
  @sowings.filter(it => it.ready_on() <= planting.ready_for_start()).sum(it => it.plants)
}

// Plants that mature just as the rains start wait least in their bags, so that's tried first. If
// the benches need several turns, an earlier start does better.
const leads: List<Int> = [0, 7, 14, 30, 60, 90, 120, 180, 270, 365, 730, 1460, 3653]

// Books as much of the requests as it can fit, and returns how many plants that adds. It tries a
// few ways and keeps the best, which isn't always the best that there is.
pub fn Bookings.schedule(edit self, requests: [Request], planting: Window) -> Int {
  claim @is_extension_of(old self, planting)
  claim @has_only_added(old self, requests)

  orders = [
    requests.sorted_by(request => (request.priority, -request.days.to_mature())),
    requests.sorted_by(request => (-request.days.to_mature(), request.priority)),
  ]

  @keep_best(orders, planting)
}

// The order that a nursery would try by hand. The species with the most days in bags has to be off
// the benches soonest, so it goes first.
fn order_by_hand(requests: [Request]) -> List<Request> {
  requests.sorted_by(request => (-request.days.bags, -request.days.to_mature()))
}

// Whether all of the requests fit in that order, with each tray sown as early as there's room.
pub fn Bookings.fits_by_hand(self, requests: [Request], planting: Window) -> Bool {
  var attempt = copy self
  for request in order_by_hand(requests) {
    if attempt.place(request, @today, planting) < request.plants { return false }
  }

  true
}

// Books the requests in that order. The longest lead reaches back to today, so it books them all if
// they fit by hand.
pub fn Bookings.schedule_by_hand(edit self, requests: [Request], planting: Window) {
  claim @is_extension_of(old self, planting)
  claim @has_only_added(old self, requests)

  _ = @keep_best([order_by_hand(requests)], planting)
}

// Tries each order with each lead, and returns how many plants the best attempt adds.
fn Bookings.keep_best(edit self, orders: [List<Request>], planting: Window) -> Int {
  claim @is_extension_of(old self, planting)
  claim @sowings == old @sowings or any order in orders { @has_only_added(old self, order) }

  before = copy self
  var best_score = Score {}
  for lead in leads {
    for order in orders {
      var attempt = copy before
      score = attempt.place_all(order, lead, planting)
      if score > best_score {
        self = attempt
        best_score = score
      }
    }
  }

  best_score.covered.sum()
}

// These bookings come from the same trays and seed as `earlier`, and have gained no sowing that
// isn't in time for the season.
pub spec fn Bookings.is_extension_of(self, earlier: Bookings, planting: Window) -> Bool {
  @today == earlier.today
    and @room == earlier.room
    and identical(@seed.at_start, earlier.seed.at_start)
    and if earlier.are_in_time(planting) { @are_in_time(planting) }
}

spec fn Bookings.are_in_time(self, planting: Window) -> Bool {
  every sowing in @sowings { is_in_time(sowing, @today, planting) }
}

// Each sowing that's new or has grown answers one of the requests.
pub spec fn Bookings.has_only_added(self, earlier: Bookings, requests: [Request]) -> Bool {
  every sowing in @sowings {
    earlier.sowings.has(sowing) or any request in requests { sowing.answers(request) }
  }
}
