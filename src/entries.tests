import keys { Keys }
import tasks
import server/scenarios { TestClient }
import ./core/samples { bagged, died, dispatched, sampled, sprouted }
import ./scenes {
  add_batch, add_season, add_site, add_slow_pine, add_worker, created, forester, record, sow,
  stocked_source, with_server,
}

with scenarios, Keys, KeyChecks = scenes.test_keys()

// Batch 1 is sown on day -120. Entry 1 is 80 sprouts, and entry 2 moves 70 of them into bags.
fn start_batch(worker: TestClient) {
  batch = created(sow(worker, stocked_source(1000), 100))
  for entry in [sprouted(-110, 80), bagged(-90, 70)] { _ = created(record(worker, batch, entry)) }
}

test "an entry is stored as it was made" (entry: Entry) {
  expect Columns.of(entry).entry() == entry
}

test "a batch shows the totals of its entries, which a sample doesn't change" {
  with_server(() => {
    ana = add_worker("ana")
    start_batch(ana)
    for entry in [died(-5, :bags, 7), sampled(-2, :bags, 9, 10), died(-100, :trays, 4)] {
      _ = created(record(ana, 1, entry))
    }

    tally =
      `{"sprouted":80,"in_trays":6,"in_bags":63,"died_in_trays":4,"died_in_bags":7,"dispatched":0}`
    expect ana.get("/batches/1").json_at("tally") == tally
    expect ana.get("/batches").json_at("items.0.tally") == tally
    expect ana.get("/batches/1/entries").json_at("items.1")
      == `{"kind":"died","id":5,"date":"2026-11-21","place":"trays","count":4}`
  })
}

test "an entry that doesn't fit is refused, and leaves nothing behind" {
  with_server(() => {
    ana = add_worker("ana")
    start_batch(ana)

    // There were 80 in trays that day, but 70 of them were bagged later.
    expect record(ana, 1, died(-100, :trays, 11)).text_at("error")
      == "there wouldn't be enough plants in trays on 2026-12-01"
    expect record(ana, 1, sprouted(-100, 21)).text_at("code") == "more_sprouts_than_seeds"
    expect record(ana, 1, sprouted(-121, 1)).text_at("code") == "before_sowing"
    expect record(ana, 1, sprouted(1, 1)).text_at("field") == "date"
    expect record(ana, 2, sprouted(0, 1)).status() == 404

    too_many = `{"date":"2027-03-01","kind":"sampled","place":"bags","count":5,"alive":6}`
    expect ana.post("/batches/1/entries", too_many).status() == 400
    expect ana.get("/batches/1/entries").int_at("items.size") == 2
  })
}

test "a correction has to leave the later entries their plants" {
  with_server(() => {
    ana = add_worker("ana")
    start_batch(ana)
    expect ana.put("/batches/1/entries/1", json.encode(sprouted(-110, 69))).status() == 409
    expect ana.put("/batches/1/entries/1", json.encode(sprouted(-89, 80))).status() == 409
    expect ana.put("/batches/1/entries/1", json.encode(sprouted(-110, 75))).int_at("tally.in_trays")
      == 5
    expect ana.patch("/batches/1", `{"seeds":74}`).status() == 409
    expect ana.patch("/batches/1", `{"sown_on":"2026-12-01"}`).status() == 409
    expect ana.delete("/batches/{created(sow(ana, 1, 100))}/entries/2").status() == 404

    paths = [
      "/batches/1", "/batches/1/entries/1", "/batches/1/entries/2", "/batches/1/entries/1",
      "/batches/1",
    ]
    expect paths.map(path => ana.delete(path).status()) == [409, 409, 204, 204, 204]
  })
}

test "a corrected entry keeps its place among those of its day, and a new one comes last" {
  with_server(() => {
    add_slow_pine(seeds_per_tray: 200)
    add_batch(100, -70, [sprouted(-50, 100), sampled(-5, :trays, 100, 100), bagged(-5, 100)])
    sample = sampled(-5, :trays, 90, 100)
    expect forester().put("/batches/1/entries/2", json.encode(sample)).status() == 200

    listed = forester().get("/batches/1/entries")
    expect listed.int_at("items.1.alive") == 90 and listed.text_at("items.2.kind") == "bagged"
    expect record(forester(), 1, sample).status() == 409
  })
}

test "when two workers record the same plants at once, only one can" {
  with_server(() => {
    workers = [add_worker("ana"), add_worker("beto")]
    start_batch(workers[0])
    entries = [died(0, :trays, 6), bagged(0, 6)]
    expect tasks.map_index(2, i => record(workers[i], 1, entries[i]).status()).sorted()
      == [201, 409]
    expect workers[0].get("/batches/1").int_at("tally.in_trays") == 4
  })
}

test "seedlings are only dispatched to a site in their source's range" {
  with_server(() => {
    (ana, _) = (add_worker("ana"), add_season("2027-06-15", "2027-08-15"))
    start_batch(ana)
    all_sites = [1999, 2000, 2400, 2401].map(meters => add_site("at {meters}", meters))
    expect all_sites.map(site => record(ana, 1, dispatched(0, 10, site)).status())
      == [409, 201, 201, 409]
    expect record(ana, 1, dispatched(0, 1, site_id: 9)).text_at("field") == "site_id"
    expect record(ana, 1, dispatched(0, 1, site_id: 2, season_id: 9)).text_at("field")
      == "season_id"

    // Nor can a correction send them there.
    death = "/batches/1/entries/{created(record(ana, 1, died(0, :bags, 1)))}"
    expect ana.put(death, json.encode(dispatched(0, 1, site_id: 4))).status() == 409
    sent = "/batches/1/entries/{created(record(ana, 1, dispatched(0, 5, site_id: 3)))}"
    expect ana.put(sent, json.encode(dispatched(0, 5, site_id: 4))).status() == 409

    // Once the range leaves a site out, what went there can be lowered, but not raised.
    expect forester().patch("/sources/1", `{"elevation_m":{"max":2300}}`).status() == 200
    expect ana.put(sent, json.encode(dispatched(0, 6, site_id: 3))).status() == 409
    expect ana.put(sent, json.encode(dispatched(0, 4, site_id: 3))).int_at("tally.dispatched") == 24
  })
}
