// Writes straight to the tables, as a route would if it left out its checks.
import keys { Keys }
import sql
import server/db { Db, Pool }
import server/scenarios
import server/test_db
import ./core/ledger { Entry, Place }
import ./core/samples { bagged, died, dispatched, forwarded, sampled, sprouted }
import ./histories { Columns }
import ./main
import ./scenes {
  add_season, add_site, add_source, collect, created, forester, record, sow, stocked_source,
  with_server,
}

with scenarios, Keys, KeyChecks = scenes.test_keys()

const rules: List<Text> = ["books_add_up", "sites_hold_what_they_forward", "elevation range"]

// Sends the statements in one transaction, which only a rule may refuse.
fn is_saved(statements: [sql.Statement]) -> Bool {
  with Pool = db.new_pool(), Db = test_db.of_scene() {
    db.transaction(tx => for statement in statements { tx.execute(statement) }) catch e {
      expect rules.any(rule => "{e}".contains(rule))
      return false
    }
  }

  true
}

fn insert(entry: Entry) -> sql.Statement {
  Columns { date, kind, count, place, alive, site_id, season_id, from_site_id } = Columns.of(entry)
  """
    insert into entry (batch_id, date, kind, count, place, alive, site_id, season_id, from_site_id)
    values (1, {date}, {kind}, {count}, {place}, {alive}, {site_id}, {season_id}, {from_site_id})
    """
}

// Batch 1 is ten seeds, sown on day -120. Entries 1 to 3 leave 2 in trays and 4 in bags.
fn start_batch() -> List<Entry> {
  _ = created(sow(forester(), stocked_source(1000), 10))
  _ = (add_site("Llano", 2200), add_season("2027-06-15", "2027-08-15"))
  entries: List<Entry> = [sprouted(-110, 8), bagged(-90, 6), dispatched(-10, 2)]
  for entry in entries { _ = created(record(forester(), 1, entry)) }
  entries
}

test "the database refuses a correction after which the books wouldn't add up" {
  with_server(() => {
    _ = start_batch()
    expect not is_saved(["update entry set count = 5 where id = 1"])
    expect not is_saved(["update entry set date = '2026-12-02' where id = 1"])
    expect not is_saved(["delete from entry where id = 2"])
    expect not is_saved(["update batch set seeds = 7"])
    expect not is_saved(["update batch set sown_on = '2026-11-12'"])
    expect forester().get("/batches/1").int_at("tally.in_trays") == 2

    expect is_saved(["update batch set seeds = 8, sown_on = '2026-11-11'"])
    expect is_saved(["update entry set count = 6 where id = 1"])
    expect is_saved(["delete from entry where id = 2", "delete from entry where id = 3"])
    expect forester().get("/batches/1").int_at("tally.in_trays") == 6
  })
}

fn ledger_takes(made: [Entry]) -> Bool {
  history = ledger.History {
    sown_on: samples.day(-120),
    seeds: 10,
    entries: made.sorted_by(it => it.date),
  }

  _ = history.tally() catch _ { return false }
  true
}

test "the database takes just the entries that the ledger does" {
  set_time_limit(120s)
  with_server(() => {
    saved = start_batch()

    // The day before the sowing, its own day, and the day of each saved entry.
    for on in [-121, -120, -110, -90, -10] {
      for count in 1..=9 {
        for entry in [
          sprouted(on, count),
          died(on, :trays, count),
          died(on, :bags, count),
          bagged(on, count),
          sampled(on, :trays, 0, count),
          sampled(on, :bags, 0, count),
          dispatched(on, count),
        ] {
          adds_up = ledger_takes(saved + [entry])
          expect is_saved([insert(entry)]) == adds_up
          if adds_up { expect is_saved(["delete from entry where id > 3"]) }
        }
      }
    }
  })
}

// Entry 4 takes both of site 1's plants on to site 2, and entry 5 takes one of them to site 3.
fn start_forwarding() -> List<Entry> {
  saved = start_batch()
  _ = (add_site("Loma", 2300), add_site("Cerro", 2400), add_season("2028-06-15", "2028-08-15"))
  entries: List<Entry> = [forwarded(-8, 2, 1, 2), forwarded(-6, 1, 2, 3)]
  for entry in entries { _ = created(record(forester(), 1, entry)) }
  saved + entries
}

test "the database takes just the forwardings that the ledger does" {
  set_time_limit(120s)
  with_server(() => {
    saved = start_forwarding()
    for on in [-11, -10, -8, -6] {
      for (from, to) in [(1, 2), (1, 3), (2, 1), (2, 3), (3, 1), (3, 2)] {
        for (count, season) in [(1, 1), (2, 1), (1, 2)] {
          entry = forwarded(on, count, from, to, season)
          is_held = ledger_takes(saved + [entry])
          expect is_saved([insert(entry)]) == is_held
          if is_held { expect is_saved(["delete from entry where id > 5"]) }
        }
      }
    }
  })
}

test "the database refuses a correction after which a site would forward what it doesn't hold" {
  with_server(() => {
    _ = start_forwarding()
    other = created(sow(forester(), 1, 10))
    expect not is_saved(["update entry set count = 1 where id = 3"])
    expect not is_saved(["update entry set date = '2027-02-22' where id = 3"])
    expect not is_saved(["update entry set site_id = 3 where id = 3"])
    expect not is_saved(["update entry set season_id = 2 where id = 3"])
    expect not is_saved(["update entry set from_site_id = 3 where id = 4"])
    expect not is_saved(["update entry set batch_id = {other} where id = 5"])
    expect not is_saved(["delete from entry where id = 4"])

    expect is_saved(["update entry set date = '2027-02-21' where id >= 3"])
    expect is_saved(["update entry set season_id = 2 where id >= 3"])
    expect is_saved(["delete from entry where id = 4", "delete from entry where id = 5"])
  })
}

test "a batch can't be passed to a source that doesn't suit where it was forwarded" {
  with_server(() => {
    _ = start_forwarding()
    low = add_source(1, "low", 2000, 2300)
    _ = created(collect(forester(), low, 100))
    expect not is_saved(["update batch set source_id = {low}"])
    expect is_saved(["delete from entry where id = 5", "update batch set source_id = {low}"])
  })
}

test "a dispatch can't be passed to a source or a site that doesn't suit it" {
  with_server(() => {
    _ = start_batch()
    (high, peak) = (add_source(1, "high", 3000, 3400), add_site("Cima", 3200))
    _ = created(collect(forester(), high, 100))
    other = created(sow(forester(), high, 10))
    for entry in [sprouted(-110, 8), bagged(-90, 6)] {
      _ = created(record(forester(), other, entry))
    }

    expect not is_saved([insert(dispatched(0, 1, peak))])
    expect not is_saved(["update entry set site_id = {peak} where id = 3"])
    expect not is_saved(["update entry set batch_id = {other} where id = 3"])
    expect not is_saved(["update batch set source_id = {high} where id = 1"])
    expect is_saved(["update entry set batch_id = {other}, site_id = {peak} where id = 3"])

    // Now nothing has left batch 1.
    expect is_saved(["update batch set source_id = {high} where id = 1"])
  })
}

// Returns the migrations up to the one whose statement has these words, since a step's name can't
// be read.
fn steps_before(words: Str) -> List<db.Step> {
  at = Migrations.steps.find_where(step => step.statement().with_placeholders().contains(words))
  copy Migrations.steps[..at else panic("a migration has those words")]
}

test "plants that were dispatched before there was forwarding can be forwarded" {
  old_rows: Sql = """
    insert into species values (1, 'pine', 100, 10, 20, 60, 50, 80, 90);
    insert into source values (1, 1, 'La Cumbre', 2000, 2400);
    insert into site values (1, 'Llano', 2200), (2, 'Loma', 2300);
    insert into season values (1, 'Rains', '2027-06-15', '2027-08-15');
    insert into collection values (1, 1, '2026-10-01', 10);
    insert into batch values (1, 1, '2026-11-01', 1, 10);
    insert into entry (batch_id, date, kind, count, place, alive, site_id, season_id) values
      (1, '2026-11-11', 'sprouted', 8, null, null, null, null),
      (1, '2026-11-12', 'died', 1, 'trays', null, null, null),
      (1, '2026-12-01', 'bagged', 6, null, null, null, null),
      (1, '2026-12-02', 'sampled', 6, 'bags', 5, null, null),
      (1, '2027-02-19', 'dispatched', 2, null, null, 1, 1)
    """

  test_db.run(main.main, steps_before("add column from_site_id"), inserts: [old_rows], () => {
    expect record(forester(), 1, forwarded(0, 3, 1, 2)).status() == 409
    expect record(forester(), 1, forwarded(0, 2, 1, 2)).json_at("tally")
      == `{"sprouted":8,"in_trays":1,"in_bags":4,"died_in_trays":1,"died_in_bags":0,"dispatched":2}`
  })
}
