// Helpers for tests that run the real server beside an empty database, on a simulated network and
// clock. The clock starts on 2027-03-01, which is day 0. Each kind of record is numbered from 1.
import json
import keys { FakeKeys }
import time { Date }
import server/db { Schema }
import server/scenarios { Reply, TestClient, as_user }
import server/test_db
import ./core/counts { Several }
import ./core/growth { Days, Estimates }
import ./core/ledger { Entry }
import ./core/samples { bagged, day, no_losses, sprouted }
import ./database
import ./main

const admin_token: Str = "the admin's token for tests"

// The test database accepts any client, so its password is empty.
pub fn test_keys() -> FakeKeys {
  FakeKeys.with_keys([("DATABASE_URL", "".bytes), ("ADMIN_TOKEN", admin_token.bytes)])
}

pub fn with_server(scene: fn()) { test_db.run(main.main, database.Migrations.steps, scene) }

pub fn with_token(name: Str, token: Str) -> TestClient {
  as_user(name).with_header("authorization", "Bearer {token}")
}

pub fn forester() -> TestClient { with_token("admin", admin_token) }

pub fn add_worker(name: Str) -> TestClient {
  body = json.object().put("name", name).put("role", "worker").finish()
  id = created(forester().post("/accounts", body))
  with_token(name, forester().post("/accounts/{id}/token", "").text_at("token"))
}

// Returns the id of what a request added.
pub fn created(reply: Reply) -> Int {
  expect reply.status() == 201
  reply.int_at("id")
}

pub fn date(on: Int) -> Text { "{day(on)}" }

// ## Adding records

// By default it's on the benches for 30 days, and ready 90 days after sowing. Of 100 seeds, 36 get
// that far.
pub fn species_body(
  name: Str,
  days: Days = Days { germination: 10, trays: 20, bags: 60 },
  survival: Estimates = Estimates { germination: 50, trays: 80, bags: 90 },
  seeds_per_tray: Int = 100,
) -> Text {
  json.object()
    .put("name", name)
    .put("seeds_per_tray", seeds_per_tray)
    .put("days", days)
    .put("survival_percent", survival)
    .finish()
}

pub fn add_species(name: Str) -> Int { created(forester().post("/species", species_body(name))) }

pub fn source_body(species_id: Int, origin: Str, lowest: Int, highest: Int) -> Text {
  json.object()
    .put("species_id", species_id)
    .put("origin", origin)
    .object("elevation_m", json.object().put("min", lowest).put("max", highest))
    .finish()
}

pub fn add_source(species_id: Int, origin: Str, lowest: Int, highest: Int) -> Int {
  created(forester().post("/sources", source_body(species_id, origin, lowest, highest)))
}

pub fn add_site(name: Str, elevation_m: Int) -> Int {
  body = json.object().put("name", name).put("elevation_m", elevation_m).finish()
  created(forester().post("/sites", body))
}

pub fn collect(by: TestClient, source_id: Int, seeds: Int, on: Str = "2026-10-01") -> Reply {
  body = json.object().put("source_id", source_id).put("collected_on", on).put("seeds", seeds)
  by.post("/collections", body.finish())
}

// Adds pine, and a source of it for 2,000 to 2,400 m that has this many seeds.
pub fn stocked_source(seeds: Int) -> Int {
  source = add_source(add_species("pine"), "La Cumbre", 2000, 2400)
  _ = created(collect(forester(), source, seeds))
  source
}

pub fn sow(by: TestClient, source_id: Int, seeds: Int, on: Str = "2026-11-01") -> Reply {
  body = json.object().put("source_id", source_id).put("sown_on", on)
  by.post("/batches", body.put("trays", seeds.ceil_div(100)).put("seeds", seeds).finish())
}

pub fn add_season(starts: Str, ends: Str) -> Int {
  planting = json.object().put("starts", starts).put("ends", ends)
  body = json.object().put("name", "Rains of {starts}").object("planting", planting).finish()
  created(forester().post("/seasons", body))
}

pub fn need(site: Int, plants: Int, priority: Int = 3, season: Int = 1, species: Int = 1) {
  body = json.object().put("plants", plants).put("priority", priority).finish()
  expect forester().put("/seasons/{season}/sites/{site}/needs/{species}", body).status() == 200
}

pub fn set_crew(plants_per_day: Int? = none, days_off: [Int] = []) {
  var body = json.object().put("days_off", days_off.map(on => day(on)))
  if plants_per_day is some(most) { body = body.put("plants_per_day", most) }
  expect forester().put("/seasons/1/crew", body.finish()).status() == 200
}

pub fn record(by: TestClient, batch_id: Int, entry: Entry) -> Reply {
  by.post("/batches/{batch_id}/entries", json.encode(entry))
}

// ## A slower pine

// It takes 20, 40 and 120 days. Its first source suits 2,000 to 2,400 m, and has no seed yet.
pub fn add_slow_pine(
  origin: Str = "La Cumbre",
  survival: Estimates = no_losses,
  seeds_per_tray: Int = 100,
) {
  days = Days { germination: 20, trays: 40, bags: 120 }
  body = species_body("pine", days, survival, seeds_per_tray)
  _ = add_source(created(forester().post("/species", body)), origin, 2000, 2400)
}

// Collects just enough seed for it, and records its entries.
pub fn add_batch(seeds: Several, sown_on: Int, entries: [Entry], source: Int = 1) {
  _ = created(collect(forester(), source, seeds, date(sown_on)))
  batch = created(sow(forester(), source, seeds, date(sown_on)))
  for entry in entries { _ = created(record(forester(), batch, entry)) }
}

// All of its seeds sprouted and were bagged, on the days that the slower pine's are due.
pub fn add_bagged_batch(plants: Several, ready_on: Int, source: Int = 1) {
  entries = [sprouted(ready_on - 160, plants), bagged(ready_on - 120, plants)]
  add_batch(plants, ready_on - 180, entries, source)
}

// ## Reading the reports

// A field of the plan's first need at one of its sites.
pub fn planned(site: Int, field: Str, season: Int = 1) -> Text {
  forester().get("/seasons/{season}/plan").json_at("sites.{site - 1}.needs.0.{field}")
}

pub fn deliveries(season: Int = 1) -> Reply { forester().get("/seasons/{season}/deliveries") }

// The day, site, batch and plants of each line.
pub fn delivery_lines(season: Int = 1) -> List<(Int, Int, Int, Int)> {
  reply = deliveries(season)
  List.filled_by(
    reply.int_at("deliveries.size"),
    at => (
      json.decode<Date>(reply.json_at("deliveries.{at}.date")).day_number() - day(0).day_number(),
      reply.int_at("deliveries.{at}.site_id"),
      reply.int_at("deliveries.{at}.batch_id"),
      reply.int_at("deliveries.{at}.plants"),
    ),
  )
}
