// Helpers for tests that run the real server beside an empty database, on a simulated network and
// clock. The clock starts on 2027-03-01.
import json
import keys { FakeKeys }
import server/db { Schema }
import server/scenarios { Reply, TestClient, as_user }
import server/test_db
import ./core/ledger { Entry }
import ./database
import ./main

const admin_token: Str = "the admin's token for tests"

// The test database accepts any client, so its password is empty.
pub fn test_keys() -> FakeKeys {
  FakeKeys.with_keys([("DATABASE_URL", "".bytes), ("ADMIN_TOKEN", admin_token.bytes)])
}

pub fn with_server(scene: fn()) { test_db.run(main.main, database.Migrations.steps, scene) }

fn with_token(name: Str, token: Str) -> TestClient {
  as_user(name).with_header("authorization", "Bearer {token}")
}

pub fn forester() -> TestClient { with_token("admin", admin_token) }

pub fn add_worker(name: Str) -> TestClient {
  body = json.object().put("name", name).put("role", "worker").finish()
  id = created(forester().post("/accounts", body))
  with_token(name, forester().post("/accounts/{id}/token", "").text_at("token"))
}

// Returns the id of what a request added.
pub fn created(reply: Reply) -> Int {
  expect reply.status() == 201
  reply.int_at("id")
}

// It's on the benches for 30 days, and ready 90 days after sowing. Of 100 seeds, 36 get that far.
pub fn species_body(name: Str) -> Text {
  json.object()
    .put("name", name)
    .put("seeds_per_tray", 100)
    .object("days", json.object().put("germination", 10).put("trays", 20).put("bags", 60))
    .object(
      "survival_percent",
      json.object().put("germination", 50).put("trays", 80).put("bags", 90),
    )
    .finish()
}

pub fn add_species(name: Str) -> Int { created(forester().post("/species", species_body(name))) }

pub fn source_body(species_id: Int, origin: Str, lowest: Int, highest: Int) -> Text {
  json.object()
    .put("species_id", species_id)
    .put("origin", origin)
    .object("elevation_m", json.object().put("min", lowest).put("max", highest))
    .finish()
}

pub fn add_source(species_id: Int, origin: Str, lowest: Int, highest: Int) -> Int {
  created(forester().post("/sources", source_body(species_id, origin, lowest, highest)))
}

pub fn add_site(name: Str, elevation_m: Int) -> Int {
  body = json.object().put("name", name).put("elevation_m", elevation_m).finish()
  created(forester().post("/sites", body))
}

pub fn collect(by: TestClient, source_id: Int, seeds: Int, on: Str = "2026-10-01") -> Reply {
  body = json.object().put("source_id", source_id).put("collected_on", on).put("seeds", seeds)
  by.post("/collections", body.finish())
}

// Adds pine, and a source of it for 2,000 to 2,400 m that has this many seeds.
pub fn stocked_source(seeds: Int) -> Int {
  source = add_source(add_species("pine"), "La Cumbre", 2000, 2400)
  _ = created(collect(forester(), source, seeds))
  source
}

pub fn sow(by: TestClient, source_id: Int, seeds: Int, on: Str = "2026-11-01") -> Reply {
  body = json.object().put("source_id", source_id).put("sown_on", on)
  by.post("/batches", body.put("trays", seeds.ceil_div(100)).put("seeds", seeds).finish())
}

pub fn add_season(starts: Str, ends: Str) -> Int {
  planting = json.object().put("starts", starts).put("ends", ends)
  body = json.object().put("name", "Rains of {starts}").object("planting", planting).finish()
  created(forester().post("/seasons", body))
}

pub fn need(season_id: Int, site_id: Int, species_id: Int, plants: Int) -> Reply {
  path = "/seasons/{season_id}/sites/{site_id}/needs/{species_id}"
  forester().put(path, json.object().put("plants", plants).finish())
}

pub fn record(by: TestClient, batch_id: Int, entry: Entry) -> Reply {
  by.post("/batches/{batch_id}/entries", json.encode(entry))
}
