// Plants that are taken on to another site. Days are counted from today.
import json
import keys { Keys }
import tasks
import server/scenarios { Reply, TestClient, anonymous }
import ./core/counts { Several }
import ./core/ledger { Entry }
import ./core/samples { died, dispatched, forwarded, sampled }
import ./scenes {
  add_bagged_batch, add_season, add_site, add_slow_pine, add_worker, created, date, delivery_lines,
  forester, need, planned, record, set_crew, with_server,
}

with scenarios, Keys, KeyChecks = scenes.test_keys()

// The ids of the sites, and of the entry that sends site A its plants.
const a = 1
const b = 2
const c = 3
const first_dispatch = 3

// Batch 1 had 2,000 plants, of which 800 went to A on day -3. A and B each need 1,000.
fn with_nursery(scene: fn(TestClient)) {
  with_server(() => {
    add_slow_pine()
    add_bagged_batch(2000, -10)
    _ = add_season(date(-5), date(10))
    for name in ["A", "B", "C"] { _ = add_site(name, 2200) }
    for site in [a, b] { need(site, 1000) }
    ana = add_worker("ana")
    expect created(record(ana, 1, dispatched(-3, 800, a))) == first_dispatch
    scene(ana)
  })
}

fn correct(by: TestClient, id: Int, entry: Entry) -> Reply {
  by.put("/batches/1/entries/{id}", json.encode(entry))
}

fn delete(by: TestClient, id: Int) -> Reply { by.delete("/batches/1/entries/{id}") }

// The plan's `dispatched` and `from_stock`, for A and then for B.
fn cover() -> List<(Int, Int)> {
  plan = forester().get("/seasons/1/plan")
  ["sites.0.needs.0", "sites.1.needs.0"].map(
    at => (plan.int_at("{at}.dispatched"), plan.int_at("{at}.from_stock"))
  )
}

test "forwarded plants count for the second site, and leave the dispatch and the tally alone" {
  with_nursery(ana => {
    reply = record(ana, 1, forwarded(-2, 300, a, b))
    expect reply.status() == 201
    expect reply.json_at("tally")
      == `{"sprouted":2000,"in_trays":0,"in_bags":1200,"died_in_trays":0,"died_in_bags":0,"dispatched":800}`

    entries = ana.get("/batches/1/entries")
    expect entries.json_at("items.2")
      == `{"kind":"dispatched","id":3,"date":"2027-02-26","count":800,"site_id":1,"season_id":1}`
    expect entries.json_at("items.3")
      == `{"kind":"forwarded","id":4,"date":"2027-02-27","count":300,`
        + `"season_id":1,"from_site_id":1,"to_site_id":2}`
    expect cover() == [(500, 500), (300, 700)]
    expect delivery_lines() == [(0, a, 1, 500), (0, b, 1, 700)]
  })
}

test "forwarding neither uses up nor gives back any of the crew's limit" {
  with_nursery(ana => {
    set_crew(600)
    for entry in [dispatched(0, 400, a), forwarded(0, 300, a, b)] {
      _ = created(record(ana, 1, entry))
    }

    expect cover() == [(900, 100), (300, 700)]
    expect delivery_lines() == [(0, a, 1, 100), (0, b, 1, 100), (1, b, 1, 600)]
  })
}

test "a site that has no need for plants can forward them again" {
  with_nursery(ana => {
    first = created(record(ana, 1, forwarded(-2, 300, a, c)))
    expect cover() == [(500, 500), (0, 700)] and planned(b, "uncovered") == "300"

    _ = created(record(ana, 1, forwarded(-1, 300, c, b)))
    expect cover() == [(500, 500), (300, 700)] and planned(b, "uncovered") == "0"
    expect delete(ana, first).status() == 409
  })
}

test "a site only forwards what it holds by then, of that batch and for that season" {
  with_nursery(ana => {
    add_bagged_batch(100, 50)  // It's too young for the first season.
    other_season = add_season(date(100), date(110))
    for entry in [
      forwarded(0, 801, a, b),
      forwarded(-4, 1, a, b),
      forwarded(0, 1, b, a),
      forwarded(0, 1, a, b, other_season),
    ] {
      expect record(ana, 1, entry).status() == 409
    }

    refused = record(ana, 2, forwarded(0, 1, a, b))
    expect refused.status() == 409 and refused.text_at("code") == "too_few_plants"
    expect refused.text_at("error")
      == "site 1 would forward more plants than it holds for season 1 on 2027-03-01"

    _ = created(record(ana, 1, forwarded(-3, 800, a, b)))
    expect cover() == [(0, 1000), (800, 200)]
  })
}

test "a change to a dispatch has to leave its site the plants that it forwarded" {
  with_nursery(ana => {
    _ = created(record(ana, 1, forwarded(-2, 300, a, b)))
    before = ana.get("/batches/1/entries").body
    for entry in [
      dispatched(-3, 299, a),
      dispatched(-1, 800, a),
      dispatched(-3, 800, c),
      dispatched(-3, 800, a, add_season(date(100), date(110))),
      sampled(-3, :bags, 800, 800),
    ] {
      expect correct(ana, first_dispatch, entry).status() == 409
    }

    expect delete(ana, first_dispatch).status() == 409
    expect ana.get("/batches/1/entries").body == before

    expect correct(ana, first_dispatch, dispatched(-3, 300, a)).status() == 200
    expect cover() == [(0, 1000), (300, 700)]
  })
}

test "a forwarding can be corrected and deleted" {
  with_nursery(ana => {
    id = created(record(ana, 1, forwarded(-2, 300, a, b)))
    expect correct(ana, id, forwarded(-2, 801, a, b)).status() == 409
    expect correct(ana, id, forwarded(-2, 500, a, b)).status() == 200
    expect cover() == [(300, 700), (500, 500)]

    expect delete(ana, id).status() == 204
    expect cover() == [(800, 200), (0, 1000)]
  })
}

test "a forwarding with a bad field or no token records nothing" {
  with_nursery(ana => {
    good = json.encode(forwarded(0, 300, a, b))
    for body in [
      good.replace(`"count":300`, `"count":0`),
      good.replace(`"to_site_id":2`, `"to_site_id":1`),
      good.replace(`,"to_site_id":2`, ""),
      good.replace(`"to_site_id":2`, `"to_site_id":2,"site_id":2`),
    ] {
      expect ana.post("/batches/1/entries", body).status() == 400
    }

    for (field, entry) in [
      ("from_site_id", forwarded(0, 300, 9, b)),
      ("to_site_id", forwarded(0, 300, a, 9)),
      ("season_id", forwarded(0, 300, a, b, 9)),
      ("date", forwarded(1, 300, a, b)),
    ] {
      for reply in [record(ana, 1, entry), correct(ana, first_dispatch, entry)] {
        expect reply.status() == 400 and reply.text_at("field") == field
      }
    }

    expect anonymous().post("/batches/1/entries", good).status() == 401
    expect ana.get("/batches/1/entries").int_at("items.size") == 3
  })
}

test "forwarding changes neither the losses nor a projection" {
  with_nursery(ana => {
    expect forester().patch("/species/1", `{"survival_percent":{"bags":85}}`).status() == 200
    _ = created(record(ana, 1, sampled(-40, :bags, 90, 100)))
    reports = ["/losses", "/seasons/1/projection"]
    before = reports.map(path => ana.get(path).json_at("sources"))
    _ = created(record(ana, 1, forwarded(-2, 300, a, b)))
    expect reports.map(path => ana.get(path).json_at("sources")) == before
  })
}

test "when workers forward or take back the same plants at once, only one can" {
  with_nursery(ana => {
    (beto, cruz) = (add_worker("beto"), add_worker("cruz"))
    statuses = tasks.map_index(3, i => match i {
      0 => record(ana, 1, forwarded(0, 500, a, b)).status()
      1 => record(beto, 1, forwarded(-1, 500, a, c)).status()
      else => correct(cruz, first_dispatch, dispatched(-3, 400, a)).status()
    })

    expect statuses is [201, 409, 409] | [409, 201, 409] | [409, 409, 200]
  })
}

// ## Where plants may be forwarded

test "seedlings are only forwarded to a site in their source's range" {
  with_nursery(ana => {
    all_sites = [1999, 2000, 2400, 2401].map(meters => add_site("at {meters}", meters))
    expect all_sites.map(site => record(ana, 1, forwarded(-3, 10, a, site)).status())
      == [409, 201, 201, 409]

    // Nor can a correction send them there.
    (highest, too_high) = (all_sites[2], all_sites[3])
    sent = created(record(ana, 1, forwarded(-3, 5, a, highest)))
    expect correct(ana, sent, forwarded(-3, 5, a, too_high)).status() == 409

    // Once the range leaves a site out, it gets no more, but can pass on what it holds.
    expect forester().patch("/sources/1", `{"elevation_m":{"max":2300}}`).status() == 200
    expect correct(ana, sent, forwarded(-3, 6, a, highest)).status() == 409
    expect correct(ana, sent, forwarded(-2, 4, a, highest)).status() == 200
    back = created(record(ana, 1, forwarded(-1, 14, highest, a)))
    expect record(ana, 1, forwarded(0, 1, a, highest)).status() == 409
    expect correct(ana, back, forwarded(-1, 14, a, highest)).status() == 409
    expect delete(ana, back).status() == 204
  })
}

fn set_elevation(site: Int, meters: Int) {
  body = json.object().put("elevation_m", meters).finish()
  expect forester().patch("/sites/{site}", body).status() == 200
}

test "last year's forwarding can't become a dispatch to a site that's now out of range" {
  with_server(() => {
    add_slow_pine()
    add_bagged_batch(2000, -420)
    (last_year, this_year) = (add_season(date(-370), date(-340)), add_season(date(170), date(200)))
    for name in ["A", "B"] { _ = add_site(name, 2200) }
    ana = add_worker("ana")
    _ = created(record(ana, 1, dispatched(-365, 800, a, last_year)))
    forwarding = created(record(ana, 1, forwarded(-364, 300, a, b, last_year)))
    dispatch = created(record(ana, 1, dispatched(-364, 300, b, last_year)))
    set_elevation(b, 3500)

    for (id, entry) in [
      (forwarding, dispatched(0, 300, b, this_year)),
      (forwarding, dispatched(-364, 300, b, last_year)),
      (dispatch, forwarded(-364, 300, a, b, last_year)),
    ] {
      expect correct(ana, id, entry).status() == 409
      expect ana.get("/batches/1").int_at("tally.in_bags") == 900
    }

    expect correct(ana, forwarding, forwarded(-363, 299, a, b, last_year)).status() == 200
    expect correct(ana, dispatch, dispatched(-364, 300, b, this_year)).status() == 200

    set_elevation(b, 2200)
    reply = correct(ana, forwarding, dispatched(0, 300, b, this_year))
    expect reply.status() == 200 and reply.int_at("tally.in_bags") == 600
  })
}

// Each kind of entry that bagged plants can have, by its name, to each of B and C.
fn entries_of(count: Several) -> List<(Text, Entry)> {
  [
    ("died", died(0, :bags, count)),
    ("sampled", sampled(0, :bags, count, count)),
    ("dispatched", dispatched(0, count, b)),
    ("dispatched", dispatched(0, count, c)),
    ("forwarded", forwarded(0, count, a, b)),
    ("forwarded", forwarded(0, count, a, c)),
  ]
}

fn dispatched_to(site: Int) -> Int {
  entries = forester().get("/batches/1/entries")
  var plants = 0
  for at in 0..entries.int_at("items.size") {
    if entries.text_at("items.{at}.kind") != "dispatched" { continue }
    if entries.int_at("items.{at}.site_id") == site { plants += entries.int_at("items.{at}.count") }
  }

  plants
}

test "no correction sends more plants out of range, and one of kind is judged as a new entry" {
  set_time_limit(120s)
  with_nursery(ana => {
    for (old_kind, old_entry) in entries_of(2) {
      for (kind, entry) in entries_of(1) + entries_of(2) + entries_of(3) {
        id = created(record(ana, 1, old_entry))
        set_elevation(b, 3500)
        before = dispatched_to(b)
        status = correct(ana, id, entry).status()
        expect dispatched_to(b) <= before
        expect delete(ana, id).status() == 204

        if kind != old_kind {
          reply = record(ana, 1, entry)
          expect (status, reply.status()) is (200, 201) | (409, 409)
          if status == 200 { expect delete(ana, created(reply)).status() == 204 }
        }

        set_elevation(b, 2200)
      }
    }
  })
}

// ## A slow model, which follows each plant

type OneOrTwo = Int where 1 <= it <= 2
type OneToThree = Int where 1 <= it <= 3
data Plant { batch: Int, season: Int, site: Int }

// If both sites are the same, it's a dispatch.
data Move { batch: OneOrTwo, season: OneOrTwo, from: OneToThree, to: OneToThree, count: OneToThree }

// Batch 1 is of species 1, and batch 2 of species 2. Each site needs two of each, in two seasons.
fn start_with_two_species() {
  add_slow_pine()
  add_bagged_batch(2000, -10)
  add_bagged_batch(2000, -10, scenes.add_source(scenes.add_species("oak"), "La Cumbre", 2000, 2400))
  seasons = [add_season(date(-5), date(10)), add_season(date(100), date(110))]
  for name in ["A", "B", "C"] {
    site = add_site(name, 2200)
    for season in seasons {
      for species in 1..=2 { need(site, 2, season: season, species: species) }
    }
  }
}

test "a plan shows each plant at the site that it was last taken to" (moves: [Move; 40]) {
  with_server(() => {
    start_with_two_species()
    var plants = List<Plant>()
    for move in moves {
      Move { batch, season, from, to, count } = move
      if from == to {
        _ = created(record(forester(), batch, dispatched(0, count, to, season)))
        plants.grow_by(count, Plant { batch, season, site: to })
        continue
      }

      var after = copy plants, moved = 0
      for edit plant in after {
        if moved < count and plant == (Plant { batch, season, site: from }) {
          plant.site = to
          moved += 1
        }
      }

      status = record(forester(), batch, forwarded(0, count, from, to, season)).status()
      expect status == if moved == count { 201 } else { 409 }
      if status == 201 { plants = after }
    }

    for season in 1..=2 {
      plan = forester().get("/seasons/{season}/plan")
      for site in [a, b, c] {
        for batch in 1..=2 {
          expect plan.int_at("sites.{site - 1}.needs.{batch - 1}.dispatched")
            == plants.count(plant => plant == Plant { batch, season, site })
        }
      }
    }
  })
}
