import keys { Keys }
import server/scenarios { Reply }
import ./core/samples { bagged, dispatched, sampled, sprouted }
import ./scenes {
  add_batch, add_season, add_site, add_slow_pine, collect, created, date, forester, need, record,
  sow, stocked_source, with_server,
}

with scenarios, Keys, KeyChecks = scenes.test_keys()

fn plan_of(season_id: Int) -> Reply { forester().get("/seasons/{season_id}/plan") }

// What was dispatched, is in stock, is to be sown and is uncovered, for a site's first need.
fn split(plan: Reply, site: Int = 0) -> List<Int> {
  ["dispatched", "from_stock", "from_sowings", "uncovered"].map(
    name => plan.int_at("sites.{site}.needs.0.{name}")
  )
}

// Batch 1 has 360 mature pines, and bears out the forester's estimates. 4,000 seeds are left.
fn start_nursery() {
  batch = created(sow(forester(), stocked_source(5000), 1000))
  entries = [
    sprouted(-110, 500),
    samples.died(-90, :trays, 100),
    bagged(-90, 400),
    sampled(-1, :bags, 90, 100),
  ]
  for entry in entries { _ = created(record(forester(), batch, entry)) }
  expect forester().put("/benches", `{"trays":50}`).status() == 200
}

test "the plan allocates by site, and sowing what it offers closes the shortfall" {
  with_server(() => {
    start_nursery()
    season = add_season("2027-05-15", "2027-07-15")
    need(add_site("Llano", 2100), 900, season: season)
    need(add_site("Cima", 3100), 50, season: season)
    _ = add_site("Unplanted", 2200)

    plan = plan_of(season)
    expect plan.int_at("sites.size") == 2 and plan.text_at("sites.0.name") == "Llano"
    expect split(plan) == [0, 360, 540, 0] and split(plan, 1) == [0, 0, 0, 50]
    expect plan.text_at("sites.1.needs.0.obstacle") == "no_source_for_elevation"
    expect plan.json_at("sites.0.needs.0.allocations")
      == `[{"source_id":1,"origin":"La Cumbre","from_stock":360,"from_sowings":540}]`
    expect plan.json_at("sowings")
      == `[{"source_id":1,"species":"pine","origin":"La Cumbre","sow_on":"2027-03-01",`
        + `"bag_on":"2027-03-31","ready_on":"2027-05-30","trays":15,"seeds":1500,"plants":540}]`

    _ = created(sow(forester(), 1, 1500, "2027-03-01"))
    expect split(plan_of(season)) == [0, 900, 0, 0] and plan_of(season).int_at("sowings.size") == 0
  })
}

test "a dispatch counts toward its own site and season, and an open season comes before the next" {
  with_server(() => {
    start_nursery()
    (next, rains) = (add_season("2028-06-15", "2028-08-15"), add_season("2027-06-15", "2027-08-15"))
    past = add_season("2027-01-01", "2027-02-28")
    site = add_site("Llano", 2100)
    for season in [past, rains, next] { need(site, 300, season: season) }
    _ = created(record(forester(), 1, dispatched(0, 100, site, rains)))
    _ = created(record(forester(), 1, dispatched(0, 10, add_site("Other", 2100), rains)))

    expect split(plan_of(rains)) == [100, 200, 0, 0]
    expect split(plan_of(next)) == [0, 50, 250, 0]
    expect plan_of(next).text_at("sowings.0.ready_on") == "2028-06-15"
    expect plan_of(past).status() == 409 and plan_of(9).status() == 404
  })
}

test "the plan keeps to the bench space, and names the batches that should have left it" {
  with_server(() => {
    late = created(sow(forester(), stocked_source(5000), 100))
    season = add_season("2027-05-15", "2027-06-15")
    need(add_site("Llano", 2100), 900, season: season)
    expect forester().get("/benches").int_at("trays") == 0
    expect plan_of(season).text_at("sites.0.needs.0.obstacle") == "no_bench_space"

    _ = forester().put("/benches", `{"trays":10}`)
    plan = plan_of(season)
    expect plan.json_at("overdue_batch_ids") == "[{late}]"
    expect [plan.int_at("sowings.0.trays"), plan.int_at("sowings.1.trays")] == [9, 1]
    expect split(plan) == [0, 0, 360, 540]

    _ = created(record(forester(), late, sprouted(-110, 50)))
    expect split(plan_of(season)) == [0, 36, 360, 504]
  })
}

test "seasons share the plants, the seed and the benches, even if they end on the same day" {
  with_server(() => {
    start_nursery()
    expect forester().put("/benches", `{"trays":12}`).status() == 200
    site = add_site("Llano", 2100)

    // They're served in the order 2, 3, 1 and 4. A tray gives 36 plants.
    seasons = [
      add_season("2027-06-01", "2027-07-05"),
      add_season("2027-05-30", "2027-05-31"),
      add_season("2027-05-29", "2027-05-31"),
      add_season("2027-09-01", "2027-12-31"),
    ]
    for season in seasons { need(site, 600, season: season) }

    plans = seasons.map(season => plan_of(season))
    expect plans.map(plan => split(plan))
      == [[0, 0, 432, 168], [0, 360, 240, 0], [0, 0, 180, 420], [0, 0, 586, 14]]
    expect plans.map(plan => plan.text_at("sowings.0.sow_on"))
      == ["2027-04-01", "2027-03-01", "2027-03-01", "2027-05-02"]
    expect plans[3].text_at("sites.0.needs.0.obstacle") == "not_enough_seed"
  })
}

test "a plan follows a corrected range, elevation and growing time" {
  with_server(() => {
    start_nursery()
    (season, site) = (add_season("2027-05-15", "2027-07-15"), add_site("Llano", 2401))
    need(site, 900, season: season)
    expect split(plan_of(season)) == [0, 0, 0, 900]

    _ = forester().patch("/sources/1", `{"elevation_m":{"min":2401,"max":2401}}`)
    expect split(plan_of(season)) == [0, 360, 540, 0]

    _ = forester().patch("/species/1", `{"days":{"bags":105}}`)
    expect plan_of(season).text_at("sowings.0.ready_on") == "2027-07-14"
    _ = forester().patch("/species/1", `{"days":{"bags":106}}`)
    expect plan_of(season).text_at("sites.0.needs.0.obstacle") == "too_late_to_sow"

    _ = forester().patch("/sites/{site}", `{"elevation_m":2400}`)
    expect split(plan_of(season)) == [0, 0, 0, 900]
  })
}

test "seedlings that are doing well aren't promised to a season that ends before they mature" {
  with_server(() => {
    // They're bagged on January 20, and mature on March 21.
    batch = created(sow(forester(), stocked_source(8000), 8000, "2026-12-21"))
    entries = [sprouted(-60, 4000), bagged(-40, 4000), sampled(0, :bags, 200, 200)]
    for entry in entries { _ = created(record(forester(), batch, entry)) }

    season = add_season("2027-03-05", "2027-03-15")
    need(add_site("Llano", 2100), 50, season: season)
    expect split(plan_of(season)) == [0, 0, 0, 50]
    expect forester().get("/seasons/{season}/projection").int_at("sources.0.ready_before_end") == 0
  })
}

test "two seasons' projections count the same plants, but only the first one's plan gets them" {
  with_server(() => {
    add_slow_pine(seeds_per_tray: 200)
    add_batch(1000, -200, [sprouted(-180, 1000), bagged(-140, 1000)])
    (first, second) = (add_season(date(0), date(20)), add_season(date(10), date(30)))
    site = add_site("Llano", 2200)
    for season in [first, second] { need(site, 700, season: season) }

    for season in [first, second] {
      projection = forester().get("/seasons/{season}/projection")
      expect projection.int_at("sources.0.ready_before_end") == 1000
    }

    expect split(plan_of(first)) == [0, 700, 0, 0] and split(plan_of(second)) == [0, 300, 0, 400]
    expect plan_of(second).text_at("sites.0.needs.0.obstacle") == "too_late_to_sow"
  })
}

test "one seedling holds all of its batch's trays, until it's recorded as bagged" {
  with_server(() => {
    add_slow_pine(seeds_per_tray: 200)
    add_batch(1000, -50, [sprouted(-30, 1000), bagged(-1, 999)])
    expect forester().patch("/batches/1", `{"trays":5}`).status() == 200
    expect forester().put("/benches", `{"trays":5}`).status() == 200
    _ = created(collect(forester(), 1, 4000))
    season = add_season(date(170), date(185))
    need(add_site("Llano", 2200), 1999)
    expect split(plan_of(season)) == [0, 1000, 0, 999]
    expect plan_of(season).text_at("sites.0.needs.0.obstacle") == "no_bench_space"

    _ = created(record(forester(), 1, bagged(0, 1)))
    plan = plan_of(season)
    expect split(plan) == [0, 1000, 999, 0] and plan.int_at("sowings.size") == 1
    expect plan.text_at("sowings.0.sow_on") == date(0) and plan.int_at("sowings.0.trays") == 5
  })
}
