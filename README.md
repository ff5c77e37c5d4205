# Seedlings for the Rainy Season

An HTTP service on Postgres for a community forest's nursery. Workers record seed, sowings, sprouts,
deaths, bagging, samples and dispatches. The service learns the losses at each stage, and projects
how many plants of each species and origin will be ready for the rains. It then gives the forester
allocations by site, and a sowing schedule for the shortfalls that fits on the benches.

## Running it
`stet build` writes the server to tmp/main. It needs Postgres 14 or later, and creates its tables.

    export ADMIN_TOKEN=$(openssl rand -hex 16)
    DATABASE_URL=postgres://nursery@localhost/nursery tmp/main

`ADMIN_TOKEN` signs in the first forester. `HOST` and `PORT` default to 127.0.0.1 and 8080, `HOSTS`
lists the server's public names, and `TIME_ZONE` defaults to America/Mexico_City.

## From seed to a plan
Set the season's dates to your next rains.

    call() { curl -sS -X "$1" "127.0.0.1:8080$2" -H "Authorization: Bearer $ADMIN_TOKEN" ${3:+--json "$3"}; echo; }
    call POST /species '{"name": "Pinus patula", "seeds_per_tray": 200,
      "days": {"germination": 20, "trays": 40, "bags": 120},
      "survival_percent": {"germination": 70, "trays": 90, "bags": 85}}'
    call POST /sources '{"species_id": 1, "origin": "La Cumbre", "elevation_m": {"min": 2300, "max": 2800}}'
    call POST /sites '{"name": "Llano Verde", "elevation_m": 2550}'
    call POST /seasons '{"name": "Lluvias 2027", "planting": {"starts": "2027-07-15", "ends": "2027-09-15"}}'
    call PUT /seasons/1/sites/1/needs/1 '{"plants": 5000}'
    call PUT /benches '{"trays": 40}'

    call POST /collections '{"source_id": 1, "collected_on": "2026-09-10", "seeds": 20000}'
    call POST /batches '{"source_id": 1, "sown_on": "2026-10-01", "trays": 30, "seeds": 6000}'
    call POST /batches/1/entries '{"kind": "sprouted", "date": "2026-10-22", "count": 3900}'
    call POST /batches/1/entries '{"kind": "died", "date": "2026-11-30", "place": "trays", "count": 300}'
    call POST /batches/1/entries '{"kind": "bagged", "date": "2026-11-30", "count": 3600}'
    call POST /batches/1/entries '{"kind": "sampled", "date": "2027-01-05", "place": "bags", "count": 200, "alive": 188}'

    call GET /losses
    call GET /seasons/1/projection
    call GET /seasons/1/plan

The plan splits each site's need into `dispatched`, `from_stock`, `from_sowings` and `uncovered`, and
its `allocations` say which origins to send. What's uncovered has an `obstacle`, which is
`no_source_for_elevation`, `too_late_to_sow`, `not_enough_seed` or `no_bench_space`. Each of the
`sowings` has its trays, seeds and expected plants, and the days to sow, to bag and to expect them.
List every need, with its priority: a plan is never worse than it would be with the least urgent
priorities left out.

## Routes
Every route but `/healthz` needs a bearer token. Anyone who has one can read all but the accounts.

| Path | Methods | Who writes |
|-|-|-|
| `/accounts` | GET, POST `{name, role}`, where the role is `worker` or `forester` | forester |
| `/accounts/:id/token` | POST for a new token, DELETE to revoke it | forester |
| `/species`, `/sources`, `/sites`, `/seasons` | GET, POST, and PATCH at `/:id` | forester |
| `/seasons/:id/needs` | GET | |
| `/seasons/:id/sites/:site_id/needs/:species_id` | PUT `{plants, priority}`, DELETE. Priority is 1 (first) to 5, and 3 if left out | forester |
| `/benches` | GET, PUT `{trays}`. It starts at 0 | forester |
| `/collections` | GET, POST, and DELETE at `/:id` | anyone |
| `/seed` | GET what's collected, sown and left, by source | |
| `/batches` | GET, POST, and GET, PATCH and DELETE at `/:id`. A GET includes the `tally` | anyone |
| `/batches/:id/entries` | GET, POST, and PUT and DELETE at `/:entry_id` | anyone |
| `/losses`, `/seasons/:id/projection`, `/seasons/:id/plan` | GET | |

An entry has a `kind`, a `date` and a `count`:

| Kind | `count` is | It also has |
|-|-|-|
| `sprouted` | the new sprouts since the last count, which may be 0 | |
| `died` | the dead that were found | `place`, which is `trays` or `bags` |
| `bagged` | the seedlings moved from trays into bags | |
| `sampled` | the plants that were looked at | `place`, and how many were `alive` |
| `dispatched` | the bags that were sent | `site_id`, `season_id` |

Lists come in pages of up to 100: pass a page's `next` as `?after=`. Collections and batches also
take `?source_id=`. A write that's sent again with the same `Idempotency-Key` header isn't done
twice. An error is `{"error": …}`, with 400 for a bad field and 409 for a clash with the records.
NOTES.md has the finer rules.

## How sure it is
**Proved,** of the code in src/core. Reading the records, passing along each source's range and
growing days, and writing the answers as JSON are only tested.
- A batch's plants, deaths and dispatches add up to the number that sprouted, and its sprouts, deaths
  and dispatches are the sums of its entries. That a sound entry is accepted is only tested.
- A plan only allocates a supply to a site that wants its species and is within its elevation range.
- A plan never offers a sowing in the past, or one that can't mature before planting ends.
- On no day do a plan's sowings take more trays than are free. Counting the trays that the recorded
  batches leave free is only tested.

**Checked at run time.**
- The database refuses a dispatch to a site outside the source's range, and a sowing of more seed
  than was collected.
- Each change to a batch is checked against its whole history before it's saved.
- Each plan is checked for giving out more plants or seed than there are, or more than a site needs.

**Only tested.**
- The learned losses and the projection, which are estimates.
- That the matching fills as much as can be filled from its supplies, against a slow model.
- That two seasons' plans don't share plants, seed or bench space, on generated nurseries.
- That leaving out the least urgent priorities never gives a better plan, and that no seed and tray
  stand idle that could cover another plant, on generated nurseries.
- Who may call each route, and workers who write at the same time.

The schedule is the best of a few attempts, so on tight benches a better one may exist. A plan for
5,000 sites, 10,000 batches and three seasons takes one to three seconds.
