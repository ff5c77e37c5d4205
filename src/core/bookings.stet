// Puts a season's sowings in trays on the benches, one request at a time. schedule.stet chooses
// their order and their days. Days are counted as `Date.day_number` counts them.
part bookings/terms

import time { DayNumber }
import ./counts { Count, Several }
import ./growth { Days, SeedsPerTray }
import ./seed_account { Seed, SeedAccount }
import ./window { Window }

// Plants that are wanted from one source's seed.
pub data Request { source_id: Int, days: Days, seeds_per_tray: SeedsPerTray, plants: Count }

// Its trays are on the benches from the day of sowing through the day of bagging.
pub data Sowing {
  source_id: Int,
  days: Days,
  sow_on: Int,
  trays: Several,
  seeds: Several,
  plants: Several,
}

pub fn Sowing.ready_on(self) -> Int { @sow_on + @days.to_mature() }

// What a season has to sow with, and the sowings that have been given some of it.
pub type Bookings {
  pub readonly today: DayNumber,
  // The trays that were free each day, from today on, at the start.
  pub readonly room: List<Count>,
  free: List<Count>,  // Those that still are.
  pub readonly seed: SeedAccount,
  pub readonly sowings: List<Sowing>,
}
  claim @free.size == @room.size

  // On no day do the sowings take more trays than were free.
  claim every at in 0..@room.size { trays_taken(@sowings, @today + at) + @free[at] == @room[at] }

  // A source's plants are rounded down once, however many sowings share its seed.
  claim every source_id: Int { seeds_sown(@sowings, source_id) == @seed.sown_of(source_id) }
  claim every source_id, seed in @seed.at_start {
    plants_sown(@sowings, source_id) == seed.rates.plants_from(@seed.sown_of(source_id))
  }

// `room` has to reach to the end of the season that's scheduled.
pub fn Bookings.new(today: DayNumber, room: [Count], take seeds: Map<Int, Seed>) -> Bookings {
  Bookings { today, room: copy room, free: copy room, seed: SeedAccount(seeds), sowings: [] }
}

pub fn Bookings.ready_at_start(self, planting: Window) -> Int {
  @sowings.filter(it => it.ready_on() <= planting.ready_for_start()).sum(it => it.plants)
}

// Returns the last day on which a species can be sown for a season.
pub fn last_sowing_day(days: Days, planting: Window) -> Int {
  planting.last_ready_day() - days.to_mature()
}

// A source's trays are filled before it's given more, so only its latest sowing can have room.
fn Bookings.latest_for(self, request: Request) -> Size? {
  @sowings.find_last_where(it => it.source_id == request.source_id and it.days == request.days)
}

// Returns how many more seeds fit in the trays that the request's source has already.
pub fn Bookings.room_in_trays(self, request: Request) -> Size {
  sowing = @sowings[@latest_for(request) else return 0]
  sowing.trays * request.seeds_per_tray - sowing.seeds
}

// Puts as many of the seeds as fit in trays that are booked already, and returns the rest.
fn Bookings.top_up(edit self, request: Request, seeds: Count, planting: Window) -> Count {
  proved require @seed.has_left(request.source_id, seeds)

  claim @is_extension_of(old self, planting)
  claim @has_only_added(old self, [request])
  claim @seed.has_left(request.source_id, result) and @free == old @free
  claim result == max(seeds - (old self).room_in_trays(request), 0)

  at = @latest_for(request) else return seeds
  added = min(seeds, @room_in_trays(request))
  plants = @seed.plants_from(request.source_id, added)
  sowing = @sowings[at]
  @sowings[at] = Sowing { ..sowing, seeds: sowing.seeds + added, plants: sowing.plants + plants }
  @seed.spend(request.source_id, added)
  seeds - added
}

// Sows as much of a request as fits in its source's trays, and in `new_trays` more on this day.
// Returns the plants.
fn Bookings.sow(
  edit self,
  request: Request,
  day: Int,
  new_trays: Count,
  planting: Window,
) -> Count {
  proved require new_trays == 0 or @today <= day <= last_sowing_day(request.days, planting)
  proved require every at, trays in @free {
    if day <= @today + at <= day + request.days.on_benches() { new_trays <= trays }
  }

  claim @is_extension_of(old self, planting)
  claim @has_only_added(old self, [request])

  Request { source_id, days, seeds_per_tray, .. } = request
  most_seeds = @room_in_trays(request) + new_trays * seeds_per_tray
  plants = Several.of(min(request.plants, @seed.plants_from(source_id, most_seeds))) else return 0
  if Several.of(@top_up(request, @seed.seeds_for(source_id, plants), planting)) is some(seeds) {
    trays = seeds.ceil_div(seeds_per_tray)
    @book(Sowing {
      source_id,
      days,
      sow_on: day,
      trays,
      seeds,
      plants: @seed.plants_from(source_id, seeds),
    })
  }

  plants
}

// Sows as much of a request as fits, and returns the plants. What needs new trays is sown from
// `start` on, each part as early as there's room for it.
pub fn Bookings.place(edit self, request: Request, start: Int, planting: Window) -> Count {
  claim @is_extension_of(old self, planting)
  claim @has_only_added(old self, [request])

  var rest = request, day = max(start, @today)

  // Room in the source's booked trays takes no bench space. So it's filled first, even if the loop
  // finds no free tray, or no day that's early enough.
  rest.plants -= @sow(rest, day, new_trays: 0, planting: planting)

  while rest.plants > 0 and day <= last_sowing_day(request.days, planting) {
    (free_trays, days_to_fullest) = fullest(@free[day - @today..][..request.days.on_benches() + 1])
    if free_trays > 0 { rest.plants -= @sow(rest, day, free_trays, planting) }
    day += days_to_fullest + 1  // An earlier start would meet that day again.
  }

  request.plants - rest.plants
}

// Returns the fewest trays that are free on one of these days, and the last day with that few.
fn fullest(free: [Count]) -> (Count, Size) {
  claim every trays in free { result.0 <= trays }

  var at = 0
  for day, trays in free {
    if trays <= free[at] { at = day }
  }

  (free[at], at)
}

fn Bookings.book(edit self, sowing: Sowing) {
  proved require @seed.has_left(sowing.source_id, sowing.seeds)
  proved require sowing.plants == @seed.plants_from(sowing.source_id, sowing.seeds)

  // So the subtraction below never has to stop a sowing that takes too much.
  proved require every at, trays in @free { trays_on(@today + at, sowing) <= trays }

  claim @today == old @today and @room == old @room and @sowings == old @sowings + [sowing]
  claim identical(@seed.at_start, old @seed.at_start)

  @seed.spend(sowing.source_id, sowing.seeds)
  first = sowing.sow_on - @today
  for at in first..first + sowing.days.on_benches() + 1 { @free[at] -= sowing.trays }
  @sowings.push(sowing)
}
