// Days are counted from today. Sites, sources and batches are numbered from 1, as they're added.
import keys { Keys }
import server/scenarios { Reply }
import ./core/counts { Several }
import ./core/samples { bagged, day, dispatched, sprouted }
import ./scenes { add_site, add_source, add_worker, created, forester, record, with_server }

with scenarios, Keys, KeyChecks = scenes.test_keys()

// Pine takes 20, 40 and 120 days. Its first source suits sites up to 2,400 m.
pub fn add_pine(origin: Str = "La Cumbre", bag_percent: Int = 100) {
  body = json.object()
    .put("name", "pine")
    .put("seeds_per_tray", 100)
    .object("days", json.object().put("germination", 20).put("trays", 40).put("bags", 120))
    .object(
      "survival_percent",
      json.object().put("germination", 100).put("trays", 100).put("bags", bag_percent),
    )
  _ = add_source(created(forester().post("/species", body.finish())), origin, 2000, 2400)
}

fn sow(seeds: Several, on: Int, source: Int = 1) -> Int {
  _ = created(scenes.collect(forester(), source, seeds, "{day(on)}"))
  batch = created(scenes.sow(forester(), source, seeds, "{day(on)}"))
  _ = created(record(forester(), batch, sprouted(on + 20, seeds)))
  batch
}

pub fn add_batch(plants: Several, ready_on: Int, source: Int = 1) {
  batch = sow(plants, ready_on - 180, source)
  _ = created(record(forester(), batch, bagged(ready_on - 120, plants)))
}

pub fn add_season(starts: Int, ends: Int) -> Int {
  scenes.add_season("{day(starts)}", "{day(ends)}")
}

pub fn need(site: Int, plants: Int, priority: Int = 3, season: Int = 1) {
  body = json.object().put("plants", plants).put("priority", priority).finish()
  expect forester().put("/seasons/{season}/sites/{site}/needs/1", body).status() == 200
}

pub fn set_crew(plants_per_day: Int? = none, days_off: [Int] = []) {
  var body = json.object().put("days_off", days_off.map(on => day(on)))
  if plants_per_day is some(most) { body = body.put("plants_per_day", most) }
  expect forester().put("/seasons/1/crew", body.finish()).status() == 200
}

fn deliveries(season: Int = 1) -> Reply { forester().get("/seasons/{season}/deliveries") }

// The day, site, batch and plants of each line.
pub fn lines(season: Int = 1) -> List<(Int, Int, Int, Int)> {
  reply = deliveries(season)
  List.filled_by(
    reply.int_at("deliveries.size"),
    at => (
      json.decode<Date>(reply.json_at("deliveries.{at}.date")).day_number() - day(0).day_number(),
      reply.int_at("deliveries.{at}.site_id"),
      reply.int_at("deliveries.{at}.batch_id"),
      reply.int_at("deliveries.{at}.plants"),
    ),
  )
}

// The site and plants of each.
fn unplanted(season: Int = 1) -> List<(Int, Int)> {
  reply = deliveries(season)
  List.filled_by(reply.int_at("unplanted.size"), at => {
    (reply.int_at("unplanted.{at}.site_id"), reply.int_at("unplanted.{at}.plants"))
  })
}

fn needed() -> Int { deliveries().int_at("plants_per_day_needed") }

// The plan's first need at one of its sites.
pub fn planned(site: Int, field: Str, season: Int = 1) -> Text {
  forester().get("/seasons/{season}/plan").json_at("sites.{site - 1}.needs.0.{field}")
}

test "the crew goes by priority on its working days, and doesn't change the plan" {
  with_server(() => {
    add_pine()
    add_batch(2500, -5)
    _ = add_season(10, 14)
    (a, b) = (add_site("A", 2200), add_site("B", 2200))
    need(a, 1500)
    need(b, 1000, priority: 1)

    set_crew(800, [11])
    expect lines()
      == [(10, b, 1, 800), (12, b, 1, 200), (12, a, 1, 600), (13, a, 1, 800), (14, a, 1, 100)]
    expect unplanted() == [] and needed() == 625

    set_crew(500, [11])
    expect lines() == [(10, b, 1, 500), (12, b, 1, 500), (13, a, 1, 500), (14, a, 1, 500)]
    expect unplanted() == [(a, 500)] and needed() == 625
    expect planned(a, "from_stock") == "1500" and planned(b, "from_stock") == "1000"

    expect forester().put("/seasons/1/crew", "\{}").status() == 200
    expect lines() == [(10, b, 1, 1000), (10, a, 1, 1500)] and needed() == 500
  })
}

// Batch 1 is of the origin "late", and batch 2 of "ready", which also suits higher sites.
fn start_with_two_origins() {
  add_pine("late")
  add_batch(1000, 119)
  add_batch(1000, -20, add_source(1, "ready", 2000, 3000))
  _ = add_season(30, 120)
  set_crew(300)
  need(add_site("First", 2200), 1000, priority: 1)
}

test "an urgent site gets the origin that's ready, and the late one goes to a site that can wait" {
  with_server(() => {
    start_with_two_origins()
    first: List<(Int, Int, Int, Int)> = [
      (30, 1, 2, 300),
      (31, 1, 2, 300),
      (32, 1, 2, 300),
      (33, 1, 2, 100),
    ]
    expect planned(1, "allocations")
      == `[{"source_id":2,"origin":"ready","from_stock":1000,"from_sowings":0}]`
    expect lines() == first and needed() == 11

    need(add_site("Second", 2200), 1000, priority: 5)
    expect lines() == first + [(119, 2, 1, 300), (120, 2, 1, 300)]
    expect unplanted() == [(2, 400)] and needed() == 500
  })
}

test "an urgent site gets the late origin if that's the only way to cover both" {
  with_server(() => {
    start_with_two_origins()
    need(add_site("Second", 2800), 1000, priority: 5)
    expect planned(1, "uncovered") == "0" and planned(2, "uncovered") == "0"
    second: List<(Int, Int, Int, Int)> = [
      (30, 2, 2, 300),
      (31, 2, 2, 300),
      (32, 2, 2, 300),
      (33, 2, 2, 100),
    ]
    expect lines() == second + [(119, 1, 1, 300), (120, 1, 1, 300)]
    expect unplanted() == [(1, 400)]
  })
}

test "what was dispatched today counts against today's limit, and may exceed it" {
  with_server(() => {
    add_pine()
    add_batch(1000, -10)
    add_batch(1000, 1)
    _ = add_season(-3, 2)
    need(add_site("Llano", 2200), 2000)
    set_crew(600)
    later: List<(Int, Int, Int, Int)> = [(1, 1, 1, 400), (1, 1, 2, 200), (2, 1, 2, 600)]
    expect lines() == [(0, 1, 1, 600)] + later
    expect unplanted() == [(1, 200)] and needed() == 667

    _ = created(record(forester(), 1, dispatched(0, 250)))
    expect lines() == [(0, 1, 1, 350)] + later
    expect unplanted() == [(1, 200)] and needed() == 667

    _ = created(record(forester(), 1, dispatched(0, 500)))
    expect lines() == [(1, 1, 1, 250), (1, 1, 2, 350), (2, 1, 2, 600)]
    expect unplanted() == [(1, 50)] and needed() == 625
  })
}

test "only today's dispatches for the season count against its limit, whichever site got them" {
  with_server(() => {
    add_pine()
    add_batch(1000, -10)
    (season, other) = (add_season(-3, 1), add_season(-2, 9))
    need(add_site("Llano", 2200), 500)
    set_crew(100)
    sent = [dispatched(-1, 1), dispatched(0, 2, 1, other), dispatched(0, 4, add_site("B", 2200))]
    for entry in sent { _ = created(record(forester(), 1, entry)) }
    expect lines(season) == [(0, 1, 1, 96), (1, 1, 1, 100)] and unplanted() == [(1, 303)]
  })
}

test "an earlier season gets the plants that are ready first, whatever its crew can plant" {
  with_server(() => {
    add_pine()
    add_batch(1000, 25)
    add_batch(1000, -10)
    (first, second, site) = (add_season(10, 30), add_season(20, 40), add_site("Llano", 2200))
    need(site, 1200, season: first)
    need(site, 1000, season: second)
    expect lines(first) == [(10, site, 2, 1000), (25, site, 1, 200)]
    expect lines(second) == [(25, site, 1, 800)]
    expect planned(site, "uncovered", second) == "200" and unplanted(second) == []

    before = deliveries(second).body
    set_crew(10)
    expect deliveries(second).body == before
  })
}

test "a sowing is delivered once it's ready, and no limit helps if no working day is left" {
  with_server(() => {
    add_pine(bag_percent: 85)
    add_batch(1000, 50)
    _ = created(scenes.collect(forester(), 1, 5000))
    expect forester().put("/benches", `{"trays":20}`).status() == 200
    _ = add_season(170, 182)
    need(add_site("Llano", 2200), 1700)

    heading = `{"as_of":"2027-03-01","planting":{"starts":"2027-08-18","ends":"2027-08-30"},`
    what = `"site_id":1,"site":"Llano","species_id":1,"species":"pine","source_id":1,`
      + `"origin":"La Cumbre","plants":850,`
    from_stock = `"deliveries":[{"date":"2027-08-18",` + what + `"batch_id":1}`
    from_sowing = `,{"date":"2027-08-28",` + what + `"sow_on":"2027-03-01"}`
    expect deliveries().body
      == heading + from_stock + from_sowing + `],"unplanted":[],"plants_per_day_needed":284}`

    set_crew(days_off: [180, 181, 182])
    expect deliveries().body
      == heading + from_stock + `],"unplanted":[{"site_id":1,"species_id":1,"plants":850}]}`
  })
}

test "a batch's plants share a line on one day, even if another's were ready between them" {
  with_server(() => {
    add_pine()
    batch = sow(300, -190)
    for entry in [bagged(-130, 100), bagged(-122, 200)] {
      _ = created(record(forester(), batch, entry))
    }

    add_batch(50, -5)
    _ = add_season(1, 5)
    need(add_site("Llano", 2200), 350)
    set_crew(250, [-1, 6])
    expect lines() == [(1, 1, 1, 200), (1, 1, 2, 50), (2, 1, 1, 100)] and needed() == 70
  })
}

test "a worker reads the deliveries of a season that's open, even if it has no needs" {
  with_server(() => {
    (ana, season, ended) = (add_worker("ana"), add_season(-5, 0), add_season(-9, -1))
    expect ana.get("/seasons/{season}/deliveries").body
      == `{"as_of":"2027-03-01","planting":{"starts":"2027-02-24","ends":"2027-03-01"},`
        + `"deliveries":[],"unplanted":[],"plants_per_day_needed":0}`
    expect deliveries(9).status() == 404 and deliveries(ended).status() == 409
  })
}
