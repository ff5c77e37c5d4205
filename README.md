# Seedlings for the Rainy Season

An HTTP service on Postgres for a community forest's nursery. Workers record seed, sowings, sprouts,
deaths, bagging, samples, dispatches and plants that are taken on to another site. The service learns
the losses at each stage, and projects how many plants of each species and origin will be ready for
the rains. It then gives the forester allocations by site, a sowing schedule for the shortfalls that
fits on the benches, and which batch goes to which site on which day.

## Running it
`stet build` writes the server to tmp/main. It needs Postgres 14 or later, and creates its tables.

    export ADMIN_TOKEN=$(openssl rand -hex 16)
    DATABASE_URL=postgres://nursery@localhost/nursery tmp/main

`ADMIN_TOKEN` signs in the first forester. `HOST` and `PORT` default to 127.0.0.1 and 8080, `HOSTS`
lists the server's public names, and `TIME_ZONE` defaults to America/Mexico_City.

## From seed to a plan
Set the season's dates to your next rains.

    call() { curl -sS -X "$1" "127.0.0.1:8080$2" -H "Authorization: Bearer $ADMIN_TOKEN" ${3:+--json "$3"}; echo; }
    call POST /species '{"name": "Pinus patula", "seeds_per_tray": 200,
      "days": {"germination": 20, "trays": 40, "bags": 120},
      "survival_percent": {"germination": 70, "trays": 90, "bags": 85}}'
    call POST /sources '{"species_id": 1, "origin": "La Cumbre", "elevation_m": {"min": 2300, "max": 2800}}'
    call POST /sites '{"name": "Llano Verde", "elevation_m": 2550}'
    call POST /seasons '{"name": "Lluvias 2027", "planting": {"starts": "2027-07-15", "ends": "2027-09-15"}}'
    call PUT /seasons/1/sites/1/needs/1 '{"plants": 5000}'
    call PUT /benches '{"trays": 40}'

    call POST /collections '{"source_id": 1, "collected_on": "2026-09-10", "seeds": 20000}'
    call POST /batches '{"source_id": 1, "sown_on": "2026-10-01", "trays": 30, "seeds": 6000}'
    call POST /batches/1/entries '{"kind": "sprouted", "date": "2026-10-22", "count": 3900}'
    call POST /batches/1/entries '{"kind": "died", "date": "2026-11-30", "place": "trays", "count": 300}'
    call POST /batches/1/entries '{"kind": "bagged", "date": "2026-11-30", "count": 3600}'
    call POST /batches/1/entries '{"kind": "sampled", "date": "2027-01-05", "place": "bags", "count": 200, "alive": 188}'

    call GET /losses
    call GET /seasons/1/projection
    call GET /seasons/1/plan

The plan splits each site's need into `dispatched`, `from_stock`, `from_sowings` and `uncovered`, and
its `allocations` say which origins to send. What's uncovered has an `obstacle`, which is
`no_source_for_elevation`, `too_late_to_sow`, `not_enough_seed` or `no_bench_space`. Each of the
`sowings` has its trays, seeds and expected plants, and the days to sow, to bag and to expect them.
List every need, with its priority: a plan is never worse than it would be with the least urgent
priorities left out. The seed with the best yield is sown first, but when trays are short they go to
the seed that gives the most plants in a tray.

`overdue_batch_ids` lists the batches that should have been bagged by now. They expect no more
sprouts, so such a batch is undercounted until its sprouts are recorded. If it failed, record 0.

## From a plan to deliveries
**The plan's cover takes no account of the crew.** A need can be covered in full by plants that
there's no day left to plant. The deliveries show that, once the season's crew is set. A crew only
affects its own season's deliveries.

    call PUT /seasons/1/crew '{"plants_per_day": 800, "days_off": ["2027-07-18"]}'
    call GET /seasons/1/deliveries

Each morning, load the `deliveries` whose `date` is the reply's `as_of`. On the first day, that's:

    {"date": "2027-07-15", "site_id": 1, "site": "Llano Verde", "species_id": 1,
      "species": "Pinus patula", "source_id": 1, "origin": "La Cumbre", "plants": 800, "batch_id": 1}

Record each as a dispatch from its batch when it leaves, which can't be done before its day:

    call POST /batches/1/entries '{"kind": "dispatched", "date": "2027-07-15", "count": 800,
      "site_id": 1, "season_id": 1}'

That counts against the day's limit, so the next reply starts on July 16. Deliveries reserve nothing,
and are worked out again on each request. Plants that are still to be sown have their sowing's
`sow_on` in place of a `batch_id`.

`unplanted` lists each need's covered plants that have no day left. `plants_per_day_needed` is the
smallest limit that would leave none. It's 0 if there's nothing to deliver, and is left out if no
limit would do, as when some plants are only ready after the last working day.

If the crew takes plants on to another site, leave their dispatch as it is, and record that too:

    call POST /sites '{"name": "El Mirador", "elevation_m": 2700}'
    call POST /batches/1/entries '{"kind": "forwarded", "date": "2027-07-16", "count": 300,
      "season_id": 1, "from_site_id": 1, "to_site_id": 2}'

A need's `dispatched` is what its site holds, so Llano Verde's is then 500. A forwarding only changes
what the two sites hold, and not the batch's tally or what's left of the crew's day. A site can only
forward what it holds of that batch for that season, and only to a site in the seed source's range.

## Routes
Every route but `/healthz` needs a bearer token. Anyone who has one can read all but the accounts.

| Path | Methods | Who writes |
|-|-|-|
| `/accounts` | GET, POST `{name, role}`, where the role is `worker` or `forester` | forester |
| `/accounts/:id/token` | POST for a new token, DELETE to revoke it | forester |
| `/species`, `/sources`, `/sites`, `/seasons` | GET, POST, and PATCH at `/:id` | forester |
| `/seasons/:id/needs` | GET | |
| `/seasons/:id/sites/:site_id/needs/:species_id` | PUT `{plants, priority}`, DELETE. Priority is 1 (first) to 5, and 3 if left out | forester |
| `/seasons/:id/crew` | GET, PUT `{plants_per_day, days_off}`. Left out, there's no limit and no day off | forester |
| `/benches` | GET, PUT `{trays}`. It starts at 0 | forester |
| `/collections` | GET, POST, and DELETE at `/:id` | anyone |
| `/seed` | GET what's collected, sown and left, by source | |
| `/batches` | GET, POST, and GET, PATCH and DELETE at `/:id`. A GET includes the `tally` | anyone |
| `/batches/:id/entries` | GET, POST, and PUT and DELETE at `/:entry_id` | anyone |
| `/losses`, `/seasons/:id/projection`, `/seasons/:id/plan`, `/seasons/:id/deliveries` | GET | |

An entry has a `kind`, a `date` and a `count`:

| Kind | `count` is | It also has |
|-|-|-|
| `sprouted` | the new sprouts since the last count, which may be 0 | |
| `died` | the dead that were found | `place`, which is `trays` or `bags` |
| `bagged` | the seedlings moved from trays into bags | |
| `sampled` | the plants that were looked at | `place`, and how many were `alive` |
| `dispatched` | the bags that were sent | `site_id`, `season_id` |
| `forwarded` | the plants taken on from one site to another | `season_id`, `from_site_id`, `to_site_id` |

**Take a sample after a frost, or after a full count of the dead.** A `died` entry can't say whether
all the dead were counted, so they're taken to be among the expected losses. It can lower a
projection, but teaches nothing until there's a sample, or no living plant is left in that place.

Lists come in pages of up to 100: pass a page's `next` as `?after=`. Collections and batches also
take `?source_id=`. A write that's sent again with the same `Idempotency-Key` header isn't done
twice. An error is `{"error": …}`, with 400 for a bad field and 409 for a clash with the records.
NOTES.md has the finer rules.

## How sure it is
What's proved holds for every input, and `stet prove` checks it. What's only tested was tried on
examples and on generated nurseries, by `stet test`.

The proofs start from today's date and the records as they were loaded, with each source and batch
listed once. They're about the answers that are given, and don't rule out a 500. They say what a
reply never does, and not that it's the best there is. A plan that covered nothing would meet them,
and so would deliveries that left everything unplanted.

**This is proved of a batch.**
- Its plants, deaths and dispatches add up to the number that sprouted, and are the sums of its
  entries.
- No site forwards more of it than the earlier entries leave that site for that season. So in its
  books, what all sites hold for a season adds up to what was dispatched for that season.
- Its entries are accepted just when, at every point, its books add up and each site holds what it
  forwards. The reports can use any entries that are accepted.
- Its projection is never more than its plants on record, plus the seeds that may yet sprout. It
  counts no plant that won't have had all of its days, and it's never lower for a later day.
- Once its bagging is overdue, its projection is never more than its plants on record.
- At the same learned losses, recording a death never raises its projection, for any day, even if
  the death is backdated.

**This is proved of a plan.**
- A site only gets the species that it needs, from sources whose recorded range it's in.
- A sowing's days to bag and to be ready follow from its species' recorded days. It's never in the
  past, and is ready before the last day of planting. Its seeds fit in its trays.
- On every day, the sowings of all open seasons fit on the benches, beside the trays that the
  recorded batches hold. Batches are taken to be bagged when that's due, or today if it's overdue.
- All open seasons together sow no more of a source's seed than is left.
- A source's sowings for a season together promise just what their seeds would give in one sowing,
  at the learned losses.

**This is proved of a plan, given a check on every call.** A library that isn't proved matches plants
to sites. So its answer is checked, and a request gets 500 if the check fails.
- A season and those before it are promised no more of a source's stock than is projected to be
  ready. A season is promised no more from sowings than its own are to give, and no site gets more
  than it needs.
- A season's plan is never worse than with all needs of its least urgent priorities left out. Plans
  are compared by the total covered at priority 1, then at 2 and so on, and not site by site. This
  doesn't say that urgent needs get all that they could. Leaving out just some of a priority's
  needs, or those of another season, can still give a better plan.

**This is proved of deliveries.**
- By no day have all open seasons together delivered more of a batch than its projection counts by
  then. A season delivers no more from its sowings than they give, and none before they're ready.
- Deliveries fall only on working days. No day has more than the crew's limit, and what has been
  dispatched today counts against today's.
- Each need's deliveries and unplanted plants add up to what the plan covers. It's delivered no more
  of a source's stock, or of its sowings, than the plan gives it. That a source has those plants to
  hand out is checked on every call.

What's proved of several seasons holds for replies that are made from the same records on the same
day. A plan reserves nothing, so two that are made at different times may overlap.

**The database checks this** at each commit, whichever route or program writes.
- A batch's books add up after every entry, and no site forwards more than it holds. The routes check
  those first, to say what's wrong.
- Plants are dispatched or forwarded to a site in their source's range. That's checked again if the
  entry is raised, changes its kind or is moved to another site or batch, or if its batch is moved to
  another source. It isn't checked again for any other correction, or when an elevation or a range
  changes.
- No more seed is recorded as sown than was collected.

**The rest is only tested.**
- Requests are sent to the real server to test finding the date, loading the records and writing the
  JSON. The loading includes which seasons come before a plan's own, each need's elevation, and what
  has been sent for the season today.
- Each route is tried with a worker's token and with none, and several workers write at the same time.
- The database's rules refuse what they should and accept the rest. Those on the books and on
  forwarding agree with the proved ones.
- A need's `dispatched` is what its site holds. A plan counts that apart from the proved books, so
  it's compared with a slow model, which follows each plant.
- The learned losses, and how many plants a projection expects to survive, are estimates. They're
  tested on examples, and so is adding up the batches for a season's days. The proofs about plans
  take those numbers as they are.
- A death lowers a projection only as far as a full check would, and teaches nothing before a sample
  or an empty place. Forwarding changes neither the losses nor a projection.
- A plan covers what it can, and scarce plants go to the better priority. The matching is compared
  with a slow model. On generated nurseries, no site is short while there's seed for it and an idle
  tray, or room in one that's offered, and the checks on every call never fail.
- No need is short if everything fits by hand, and the next priority gets the part that does. Both
  are compared with a slow model, on generated nurseries, some with leftovers and poor seed.
- On short benches, no tray would cover more with other seed, which is tried for each source. Where
  all sources suit all sites, leftovers take no trays that another need lacks, which is compared with
  a slow model. There too, the best yield goes first if everything fits.
- No sowing shows more than three plants above what its seeds alone give.
- Early plants are given before late ones, and to the better priorities, and that doesn't change how
  far a need is covered.
- The crew takes all that it can. That's compared with a slow model, which goes a day and a plant at
  a time. So are the batch that a need gets, the order of the lines and `plants_per_day_needed`.
- The names on a line, the obstacle that's named and the list of overdue batches are tested on
  examples.

## The schedule's limit
The schedule is the best of a few attempts. One is what a nursery would try by hand: the species
with the most days in bags goes first (on a tie, the slower to mature), and each tray is sown as
early as there's room. Among attempts that cover as much, being ready as planting starts decides.
- If all that a season wants sown fits that way, none of its needs is left short for bench space.
- If the better priorities fit that way, and the next wants just one species sown, it gets at least
  the part that fits beside them. That's what adding a tray at a time gives, until one doesn't fit.

Beyond that, a better schedule may exist, even where a need says `no_bench_space`. In particular,
where a priority that doesn't fit wants several species sown, or a better one doesn't fit by hand,
asking for more can still give less. The seed is improved by moving trays between two of a species'
sources at a time. Where their ranges differ, changing several at once may cover more. And if a full
tray gives less than one plant, each turn can lose a plant to rounding.

A plan for 5,000 sites, 10,000 batches and three seasons takes from one to five seconds, and so do
its deliveries. Short benches take the longest. slow/largest-nursery.sh tries that size.
