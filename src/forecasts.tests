import keys { Keys }
import server/scenarios
import ./core/counts { Several }
import ./core/growth { Estimates }
import ./core/ledger { Entry }
import ./core/samples { bagged, died, sampled, sprouted }
import ./scenes {
  add_batch, add_season, add_slow_pine, add_source, add_species, created, date, forester, record,
  sow, stocked_source, with_server,
}

with scenarios, Keys, KeyChecks = scenes.test_keys()

test "losses start at the forester's estimates, and are learned from each stage's records" {
  with_server(() => {
    source = stocked_source(9900)
    expect forester().get("/losses").json_at("sources.0.trays")
      == `{"loss_percent":20.00,"observed":0}`

    batch = created(sow(forester(), source, 9900))
    entries = [
      sprouted(-110, 2970),
      died(-95, :trays, 70),
      bagged(-90, 2900),
      sampled(-30, :bags, 60, 100),
    ]
    for entry in entries { _ = created(record(forester(), batch, entry)) }

    _ = add_source(1, "new origin", 2000, 2400)
    _ = add_source(add_species("oak"), "La Cumbre", 2000, 2400)
    losses = forester().get("/losses")
    expect losses.json_at("sources.0.germination") == `{"loss_percent":69.80,"observed":9900}`
    expect losses.json_at("sources.0.trays") == `{"loss_percent":2.94,"observed":2970}`
    expect losses.json_at("sources.0.bags") == `{"loss_percent":39.00,"observed":2900}`

    // Another origin of pine borrows from that, but oak doesn't.
    expect losses.json_at("sources.1.bags") == `{"loss_percent":39.00,"observed":0}`
    expect losses.json_at("sources.2.bags") == `{"loss_percent":10.00,"observed":0}`
  })
}

test "a projection counts what's ready when planting starts, and before its last day" {
  with_server(() => {
    source = stocked_source(9000)

    // These are ready on May 1, 2, 29 and 30.
    for on in ["2027-01-31", "2027-02-01", "2027-02-28", "2027-03-01"] {
      _ = created(sow(forester(), source, 1000, on))
    }

    // The first two are due for bagging on March 2 and 3.
    projection = forester().get("/seasons/{add_season("2027-05-01", "2027-05-30")}/projection")
    expect projection.text_at("sources.0.species") == "pine"
    expect projection.text_at("sources.0.origin") == "La Cumbre"
    expect projection.int_at("sources.0.ready_at_start") == 360
    expect projection.int_at("sources.0.ready_before_end") == 1080

    past = add_season("2027-02-01", "2027-02-28")
    expect forester().get("/seasons/{past}/projection").text_at("code") == "season_over"
    expect forester().get("/seasons/9/projection").status() == 404
  })
}

// ## One batch of the slower pine

// Sows batch 1. Season 1 is 150 to 200 days away.
fn start_batch(seeds: Several, sown_on: Int, entries: [Entry]) {
  add_slow_pine(survival: Estimates { germination: 70, trays: 90, bags: 85 })
  _ = add_season(date(150), date(200))
  add_batch(seeds, sown_on, entries)
}

fn enter(entry: Entry) { _ = created(record(forester(), 1, entry)) }

fn projected() -> Int {
  forester().get("/seasons/1/projection").int_at("sources.0.ready_before_end")
}

fn loss_in(stage: Str) -> Text {
  forester().get("/losses").json_at("sources.0.{stage}.loss_percent")
}

fn overdue() -> Text {
  forester().get("/seasons/1/plan").json_at("overdue_batch_ids")
}

test "a failed sowing doesn't come back as stock when germination is given more days" {
  with_server(() => {
    start_batch(6000, -730, [sprouted(-709, 0)])
    expect projected() == 0 and overdue() == "[]"
    expect forester().patch("/species/1", `{"days":{"germination":25}}`).status() == 200
    expect projected() == 0 and overdue() == "[1]"
  })
}

test "sprouts are still expected on the day that bagging is due" {
  with_server(() => {
    start_batch(6000, -60, [])
    expect projected() == 3213 and overdue() == "[]"
  })
}

test "an overdue batch counts only the sprouts on record, and teaches nothing of germination" {
  with_server(() => {
    start_batch(6000, -61, [])
    expect projected() == 0 and overdue() == "[1]"
    enter(sprouted(-51, 1000))
    expect projected() == 765 and overdue() == "[1]" and loss_in("germination") == "30.00"
  })
}

// 4,000 plants that have had all their days in bags, and have never been checked.
fn start_bagged_batch() {
  start_batch(4000, -200, [sprouted(-180, 4000), bagged(-140, 4000)])
}

test "deaths that are among the expected losses move neither the projection nor the losses" {
  with_server(() => {
    start_bagged_batch()
    expect projected() == 3400
    for (deaths, left) in [(1, 3400), (599, 3400), (400, 3000)] {
      enter(died(0, :bags, deaths))
      expect projected() == left and loss_in("bags") == "15.00"
    }
  })
}

test "a sample after a death is a full check" {
  with_server(() => {
    start_bagged_batch()
    enter(died(0, :bags, 1))
    enter(sampled(0, :bags, 200, 200))
    expect projected() == 3999 and loss_in("bags") == "0.40"
  })
}

test "a frost lowers the projection, and a later death doesn't raise it again" {
  with_server(() => {
    start_bagged_batch()
    for entry in [died(-80, :bags, 2000), died(0, :bags, 1)] {
      enter(entry)
      expect projected() == 1850 and loss_in("bags") == "15.00"
    }
  })
}

test "deaths in trays teach nothing until no living plant is left there" {
  with_server(() => {
    start_batch(6000, -60, [sprouted(-40, 4000), died(0, :trays, 1)])
    expect projected() == 3060 and loss_in("trays") == "10.00"
    enter(bagged(0, 3999))
    expect projected() == 3399 and loss_in("trays") == "0.28"
  })
}
