// Tests of the server as a whole.
import server/access_test { Customer }
import server/request_search
import server/scenarios { anonymous }
import ./core/samples { bagged, died, dispatched, forwarded, sampled, sprouted }
import ./scenes { add_worker, created, forester, with_server, with_token }

with scenarios, Keys, KeyChecks = scenes.test_keys()

test "only a forester hands out tokens, and a new token ends the last one" {
  with_server(() => {
    ana = add_worker("ana")
    expect ana.get("/species").status() == 200 and anonymous().get("/species").status() == 401
    expect ana.post("/accounts/2/token", "").status() == 403
    expect forester().post("/accounts/2/token", "").status() == 201
    expect ana.get("/species").status() == 401
  })
}

test "someone who has left loses their token" {
  with_server(() => {
    ana = add_worker("ana")
    expect forester().get("/accounts").json_at("items.1") == `{"id":2,"name":"ana","role":"worker"}`
    expect forester().delete("/accounts/2/token").status() == 204
    expect ana.get("/species").status() == 401
  })
}

test "a token is renewed even under a used idempotency key, and ADMIN_TOKEN can't be revoked" {
  with_server(() => {
    id = created(forester().post("/accounts", `{"name":"eva","role":"forester"}`))
    asker = forester().with_header("idempotency-key", "k")
    first = with_token("eva", asker.post("/accounts/{id}/token", "").text_at("token"))
    second = with_token("eva", asker.post("/accounts/{id}/token", "").text_at("token"))
    expect first.put("/benches", `{"trays":5}`).status() == 401
    expect second.put("/benches", `{"trays":5}`).status() == 200

    expect second.delete("/accounts/1/token").status() == 204
    expect forester().get("/accounts").status() == 200
  })
}

// Takes a batch from seed to site, so that each route has something to work on.
fn set_up(name: Str) -> Customer {
  (worker, kind) = (add_worker(name), scenes.add_species(name))
  (source, site) = (scenes.add_source(kind, name, 2000, 2400), scenes.add_site(name, 2200))
  planting = `,"planting":{"starts":"2027-06-15","ends":"2027-08-15"}}`
  season = created(forester().post("/seasons", "\{\"name\":\"{name}\"" + planting))
  scenes.need(site, 50, season: season, species: kind)
  _ = forester().put("/benches", `{"trays":2}`)
  for seeds in [300, 20] { _ = created(scenes.collect(worker, source, seeds)) }

  batch = created(scenes.sow(worker, source, 20))
  entries = [
    sprouted(-110, 9),
    bagged(-90, 6),
    sampled(-9, :bags, 2, 3),
    died(-8, :bags, 1),
    dispatched(0, 2, site, season),
    forwarded(0, 1, site, scenes.add_site("beyond {name}", 2300), season),
  ]
  for entry in entries { _ = created(scenes.record(worker, batch, entry)) }
  _ = created(scenes.sow(worker, source, 20))

  // The list names what a worker may write, so a new route is taken to be the forester's.
  refused = "POST PUT PATCH DELETE /* except /collections/* /batches/*"
  Customer { people: [forester(), worker], refused: [(worker, refused), (worker, "GET /accounts")] }
}

// This finds each route by itself, including any that are added later.
test "a worker can't change what the forester sets, and a stranger can't do anything" {
  set_time_limit(5m)
  access_test.run(with_server, set_up, [:shared("/*")])
}

test "no sequence of requests gets a 500" (seed: request_search.Seed) {
  set_time_limit(5m)
  request_search.run(with_server, seed, set_up)
}
