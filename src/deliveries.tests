// Days are counted from today. Sites, sources and batches are numbered from 1, as they're added.
import keys { Keys }
import server/scenarios
import ./core/growth { Estimates }
import ./core/samples { bagged, dispatched, no_losses, sprouted }
import ./scenes {
  add_bagged_batch, add_batch, add_season, add_site, add_slow_pine, add_source, add_worker, created,
  date, deliveries, delivery_lines, forester, need, planned, record, set_crew, with_server,
}

with scenarios, Keys, KeyChecks = scenes.test_keys()

// The site and plants of each.
fn unplanted(season: Int = 1) -> List<(Int, Int)> {
  reply = deliveries(season)
  List.filled_by(reply.int_at("unplanted.size"), at => {
    (reply.int_at("unplanted.{at}.site_id"), reply.int_at("unplanted.{at}.plants"))
  })
}

fn needed() -> Int { deliveries().int_at("plants_per_day_needed") }

test "the crew goes by priority on its working days, and doesn't change the plan" {
  with_server(() => {
    add_slow_pine()
    add_bagged_batch(2500, -5)
    _ = add_season(date(10), date(14))
    (a, b) = (add_site("A", 2200), add_site("B", 2200))
    need(a, 1500)
    need(b, 1000, priority: 1)

    set_crew(800, [11])
    expect delivery_lines()
      == [(10, b, 1, 800), (12, b, 1, 200), (12, a, 1, 600), (13, a, 1, 800), (14, a, 1, 100)]
    expect unplanted() == [] and needed() == 625

    set_crew(500, [11])
    expect delivery_lines() == [(10, b, 1, 500), (12, b, 1, 500), (13, a, 1, 500), (14, a, 1, 500)]
    expect unplanted() == [(a, 500)] and needed() == 625
    expect planned(a, "from_stock") == "1500" and planned(b, "from_stock") == "1000"

    expect forester().put("/seasons/1/crew", "\{}").status() == 200
    expect delivery_lines() == [(10, b, 1, 1000), (10, a, 1, 1500)] and needed() == 500
  })
}

// Batch 1 is of the origin "late", and batch 2 of "ready", which also suits higher sites.
fn start_with_two_origins() {
  add_slow_pine("late")
  add_bagged_batch(1000, 119)
  add_bagged_batch(1000, -20, add_source(1, "ready", 2000, 3000))
  _ = add_season(date(30), date(120))
  set_crew(300)
  need(add_site("First", 2200), 1000, priority: 1)
}

test "an urgent site gets the origin that's ready, and the late one goes to a site that can wait" {
  with_server(() => {
    start_with_two_origins()
    first: List<(Int, Int, Int, Int)> = [
      (30, 1, 2, 300),
      (31, 1, 2, 300),
      (32, 1, 2, 300),
      (33, 1, 2, 100),
    ]
    expect planned(1, "allocations")
      == `[{"source_id":2,"origin":"ready","from_stock":1000,"from_sowings":0}]`
    expect delivery_lines() == first and needed() == 11

    need(add_site("Second", 2200), 1000, priority: 5)
    expect delivery_lines() == first + [(119, 2, 1, 300), (120, 2, 1, 300)]
    expect unplanted() == [(2, 400)] and needed() == 500
  })
}

test "an urgent site gets the late origin if that's the only way to cover both" {
  with_server(() => {
    start_with_two_origins()
    need(add_site("Second", 2800), 1000, priority: 5)
    expect planned(1, "uncovered") == "0" and planned(2, "uncovered") == "0"
    second: List<(Int, Int, Int, Int)> = [
      (30, 2, 2, 300),
      (31, 2, 2, 300),
      (32, 2, 2, 300),
      (33, 2, 2, 100),
    ]
    expect delivery_lines() == second + [(119, 1, 1, 300), (120, 1, 1, 300)]
    expect unplanted() == [(1, 400)]
  })
}

test "what was dispatched today counts against today's limit, and may exceed it" {
  with_server(() => {
    add_slow_pine()
    add_bagged_batch(1000, -10)
    add_bagged_batch(1000, 1)
    _ = add_season(date(-3), date(2))
    need(add_site("Llano", 2200), 2000)
    set_crew(600)
    later: List<(Int, Int, Int, Int)> = [(1, 1, 1, 400), (1, 1, 2, 200), (2, 1, 2, 600)]
    expect delivery_lines() == [(0, 1, 1, 600)] + later
    expect unplanted() == [(1, 200)] and needed() == 667

    _ = created(record(forester(), 1, dispatched(0, 250)))
    expect delivery_lines() == [(0, 1, 1, 350)] + later
    expect unplanted() == [(1, 200)] and needed() == 667

    _ = created(record(forester(), 1, dispatched(0, 500)))
    expect delivery_lines() == [(1, 1, 1, 250), (1, 1, 2, 350), (2, 1, 2, 600)]
    expect unplanted() == [(1, 50)] and needed() == 625
  })
}

test "only today's dispatches for the season count against its limit, whichever site got them" {
  with_server(() => {
    add_slow_pine()
    add_bagged_batch(1000, -10)
    (season, other) = (add_season(date(-3), date(1)), add_season(date(-2), date(9)))
    need(add_site("Llano", 2200), 500)
    set_crew(100)
    sent = [dispatched(-1, 1), dispatched(0, 2, 1, other), dispatched(0, 4, add_site("B", 2200))]
    for entry in sent { _ = created(record(forester(), 1, entry)) }
    expect delivery_lines(season) == [(0, 1, 1, 96), (1, 1, 1, 100)] and unplanted() == [(1, 303)]
  })
}

test "an earlier season gets the plants that are ready first, whatever its crew can plant" {
  with_server(() => {
    add_slow_pine()
    add_bagged_batch(1000, 25)
    add_bagged_batch(1000, -10)
    (first, second, site) =
      (add_season(date(10), date(30)), add_season(date(20), date(40)), add_site("Llano", 2200))
    need(site, 1200, season: first)
    need(site, 1000, season: second)
    expect delivery_lines(first) == [(10, site, 2, 1000), (25, site, 1, 200)]
    expect delivery_lines(second) == [(25, site, 1, 800)]
    expect planned(site, "uncovered", second) == "200" and unplanted(second) == []

    before = deliveries(second).body
    set_crew(10)
    expect deliveries(second).body == before
  })
}

test "a sowing is delivered once it's ready, and no limit helps if no working day is left" {
  with_server(() => {
    add_slow_pine(survival: Estimates { ..no_losses, bags: 85 })
    add_bagged_batch(1000, 50)
    _ = created(scenes.collect(forester(), 1, 5000))
    expect forester().put("/benches", `{"trays":20}`).status() == 200
    _ = add_season(date(170), date(182))
    need(add_site("Llano", 2200), 1700)

    heading = `{"as_of":"2027-03-01","planting":{"starts":"2027-08-18","ends":"2027-08-30"},`
    what = `"site_id":1,"site":"Llano","species_id":1,"species":"pine","source_id":1,`
      + `"origin":"La Cumbre","plants":850,`
    from_stock = `"deliveries":[{"date":"2027-08-18",` + what + `"batch_id":1}`
    from_sowing = `,{"date":"2027-08-28",` + what + `"sow_on":"2027-03-01"}`
    expect deliveries().body
      == heading + from_stock + from_sowing + `],"unplanted":[],"plants_per_day_needed":284}`

    set_crew(days_off: [180, 181, 182])
    expect deliveries().body
      == heading + from_stock + `],"unplanted":[{"site_id":1,"species_id":1,"plants":850}]}`
  })
}

test "a batch's plants share a line on one day, even if another's were ready between them" {
  with_server(() => {
    add_slow_pine()
    add_batch(300, -190, [sprouted(-170, 300), bagged(-130, 100), bagged(-122, 200)])
    add_bagged_batch(50, -5)
    _ = add_season(date(1), date(5))
    need(add_site("Llano", 2200), 350)
    set_crew(250, [-1, 6])
    expect delivery_lines() == [(1, 1, 1, 200), (1, 1, 2, 50), (2, 1, 1, 100)] and needed() == 70
  })
}

test "a worker reads the deliveries of a season that's open, even if it has no needs" {
  with_server(() => {
    (ana, season, ended) =
      (add_worker("ana"), add_season(date(-5), date(0)), add_season(date(-9), date(-1)))
    expect ana.get("/seasons/{season}/deliveries").body
      == `{"as_of":"2027-03-01","planting":{"starts":"2027-02-24","ends":"2027-03-01"},`
        + `"deliveries":[],"unplanted":[],"plants_per_day_needed":0}`
    expect deliveries(9).status() == 404 and deliveries(ended).status() == 409
  })
}
