# Seedlings for the Rainy Season

This is an HTTP service for a community forest's nursery, which raises trees to plant in the rainy
season. It keeps its records in Postgres.

Workers record seed, sowings, sprouts, deaths, bagging, samples, dispatches and plants that are taken
on to another site. The service learns the losses at each stage, and projects how many plants of each
species and origin will be ready for the rains. It then tells the forester which plants go to each
site, what to sow for the shortfalls within the bench space, and which batch to deliver on which day.

## An example, from seed to site
Run these commands in order, in one shell, from the project's folder. They need `stet`, curl,
openssl and GNU `date`, and work on any day.

### Start the server
`stet run` builds the server and starts a Postgres for it. `DATA` gives it an empty database, so the
ids begin at 1. `ADMIN_TOKEN` signs in the first forester. The `curl` waits until the server is up,
and server.log says what's wrong if it doesn't start.

```sh
export ADMIN_TOKEN=$(openssl rand -hex 16) PORT=${PORT:-8080} TIME_ZONE=UTC
DATA=$(mktemp -d) stet run > server.log 2>&1 &
curl -fs --retry 300 --retry-delay 1 --retry-all-errors "127.0.0.1:$PORT/healthz"

call() { curl -sS -X "$1" "127.0.0.1:$PORT$2" -H "Authorization: Bearer $ADMIN_TOKEN" ${3:+--json} ${3:+"$3"}; echo; }
day() { date -u -d "$1 days" +'"%F"'; }
```

`call` sends a request, and `day` writes the date that many days from today.

### Describe the nursery
The forester adds a species, a seed source, a site and the bench space. This year's planting starts
today, and the site needs plants both this year and next.

```sh
call POST /species '{"name": "Pinus patula", "seeds_per_tray": 200,
  "days": {"germination": 20, "trays": 40, "bags": 120},
  "survival_percent": {"germination": 70, "trays": 90, "bags": 85}}'
call POST /sources '{"species_id": 1, "origin": "La Cumbre", "elevation_m": {"min": 2300, "max": 2800}}'
call POST /sites '{"name": "Llano Verde", "elevation_m": 2550}'
call PUT /benches '{"trays": 40}'
call POST /seasons '{"name": "This year", "planting": {"starts": '$(day 0)', "ends": '$(day 60)'}}'
call POST /seasons '{"name": "Next year", "planting": {"starts": '$(day 365)', "ends": '$(day 425)'}}'
call PUT /seasons/1/sites/1/needs/1 '{"plants": 3000}'
call PUT /seasons/2/sites/1/needs/1 '{"plants": 4000}'
```

### Record a batch
Workers record the seed that they collect, each sowing, and what then happens to that batch.

```sh
call POST /collections '{"source_id": 1, "collected_on": '$(day -220)', "seeds": 20000}'
call POST /batches '{"source_id": 1, "sown_on": '$(day -200)', "trays": 30, "seeds": 6000}'
call POST /batches/1/entries '{"kind": "sprouted", "date": '$(day -180)', "count": 3900}'
call POST /batches/1/entries '{"kind": "died", "date": '$(day -140)', "place": "trays", "count": 300}'
call POST /batches/1/entries '{"kind": "bagged", "date": '$(day -140)', "count": 3600}'
call POST /batches/1/entries '{"kind": "sampled", "date": '$(day -10)', "place": "bags", "count": 200, "alive": 188}'
```

### Get the plans
```sh
call GET /losses
call GET /seasons/1/projection
call GET /seasons/1/plan
call GET /seasons/2/plan
```

The batch is projected to give 3,384 plants. This year's plan takes 3,000 of them. Next year's takes
the other 384, and offers a sowing for the rest.

A plan splits each site's need into `dispatched`, `from_stock`, `from_sowings` and `uncovered`, and
its `allocations` say which origins to send. What's uncovered has an `obstacle`, which is
`no_source_for_elevation`, `too_late_to_sow`, `not_enough_seed` or `no_bench_space`. List every need,
with its priority: a plan is never worse than it would be with the least urgent priorities left out.

Each of the `sowings` has its trays, seeds and expected plants, and the days to sow, to bag and to
expect them. A source's sowing of one day may be several lines, so add those up. The seed with the
best yield is sown first, but when trays are short they go to the seed that gives the most plants in
a tray.

`overdue_batch_ids` lists the batches that should have been bagged by now. They expect no more
sprouts, so such a batch is undercounted until its sprouts are recorded. If it failed, record 0.

### Deliver the plants
**The plan's cover takes no account of the crew.** A need can be covered in full by plants that
there's no day left to plant. The deliveries show that, once the season's crew is set. A crew only
affects its own season's deliveries.

```sh
call PUT /seasons/1/crew '{"plants_per_day": 800, "days_off": ['$(day 3)']}'
call GET /seasons/1/deliveries
```

Each morning, load the `deliveries` whose `date` is the reply's `as_of`. Today that's 800 plants of
batch 1, for Llano Verde. Record each delivery as a dispatch from its batch when it leaves, which
can't be done before its day.

```sh
call POST /batches/1/entries '{"kind": "dispatched", "date": '$(day 0)', "count": 800,
  "site_id": 1, "season_id": 1}'
```

That counts against today's limit, so the next reply starts tomorrow. Plans and deliveries reserve
nothing, and are worked out again on each request. Plants that are still to be sown have their
sowing's `sow_on` in place of a `batch_id`.

`unplanted` lists each need's covered plants that have no day left. `plants_per_day_needed` is the
smallest limit that would leave none. It's 0 if there's nothing to deliver, and is left out if no
limit would do, as when some plants are only ready after the last working day.

### Forward some to another site
If the crew takes plants on to another site, leave their dispatch as it is, and record that too.

```sh
call POST /sites '{"name": "El Mirador", "elevation_m": 2700}'
call POST /batches/1/entries '{"kind": "forwarded", "date": '$(day 0)', "count": 300,
  "season_id": 1, "from_site_id": 1, "to_site_id": 2}'
call GET /seasons/1/plan
```

A need's `dispatched` is what its site holds, so Llano Verde's is now 500. A forwarding only changes
what the two sites hold, and not the batch's tally or what's left of the crew's day. A site can only
forward what it holds of that batch for that season, and only to a site in the seed source's range.

When you're done, stop the server.

```sh
kill $!
```

## Running it for a real nursery
`stet build` writes the server to tmp/main. It needs Postgres 14 or later, and creates its tables.
Set `ADMIN_TOKEN` to a secret of at least 16 bytes, and name the database:

    DATABASE_URL=postgres://nursery@localhost/nursery tmp/main

`HOST` and `PORT` default to 127.0.0.1 and 8080, and `HOSTS` lists the server's public names.
`TIME_ZONE` decides which day it is, and defaults to America/Mexico_City.

## Routes
Every route but `/healthz` needs a bearer token. Anyone who has one can read all but the accounts.

| Path | Methods | Who writes |
|-|-|-|
| `/accounts` | GET, POST `{name, role}`, where the role is `worker` or `forester` | forester |
| `/accounts/:id/token` | POST for a new token, DELETE to revoke it | forester |
| `/species`, `/sources`, `/sites`, `/seasons` | GET, POST, and PATCH at `/:id` | forester |
| `/seasons/:id/needs` | GET | |
| `/seasons/:id/sites/:site_id/needs/:species_id` | PUT `{plants, priority}`, DELETE. Priority is 1 (first) to 5, and 3 if left out | forester |
| `/seasons/:id/crew` | GET, PUT `{plants_per_day, days_off}`. Left out, there's no limit and no day off | forester |
| `/benches` | GET, PUT `{trays}`. It starts at 0 | forester |
| `/collections` | GET, POST, and DELETE at `/:id` | anyone |
| `/seed` | GET what's collected, sown and left, by source | |
| `/batches` | GET, POST, and GET, PATCH and DELETE at `/:id`. A GET includes the `tally` | anyone |
| `/batches/:id/entries` | GET, POST, and PUT and DELETE at `/:entry_id` | anyone |
| `/losses`, `/seasons/:id/projection`, `/seasons/:id/plan`, `/seasons/:id/deliveries` | GET | |

An entry has a `kind`, a `date` and a `count`:

| Kind | `count` is | It also has |
|-|-|-|
| `sprouted` | the new sprouts since the last count, which may be 0 | |
| `died` | the dead that were found | `place`, which is `trays` or `bags` |
| `bagged` | the seedlings moved from trays into bags | |
| `sampled` | the plants that were looked at | `place`, and how many were `alive` |
| `dispatched` | the bags that were sent | `site_id`, `season_id` |
| `forwarded` | the plants taken on from one site to another | `season_id`, `from_site_id`, `to_site_id` |

**Take a sample after a frost, or after a full count of the dead.** A `died` entry can't say whether
all the dead were counted, so they're taken to be among the expected losses. It can lower a
projection, but teaches nothing until there's a sample, or no living plant is left in that place.

Lists come in pages of up to 100: pass a page's `next` as `?after=`. Collections and batches also
take `?source_id=`. An error is `{"error": …}`, with 400 for a bad field and 409 for a clash with the
records.

A write that's sent again with the same `Idempotency-Key` header isn't done twice. A key lasts a day,
so look at the records before you retry any later. It's ignored when a token is renewed: each request
gets a new token, and ends the last one.

NOTES.md has the finer rules.

## Limits to know about
- **A small sample counts as much as a large one.** Look at plenty of plants. If a sample misleads,
  correct it or take a larger one.
- **A small batch that dies can set the losses of a large one with no sample.** Sample the large one.
- **Young plants' deaths are charged to the batch's oldest.** Record trays that will be bagged far
  apart as separate batches.
- **Trays whose seedlings all died still expect sprouts until germination is closed.** To close it,
  record 0 sprouts on or after its last day.
- **A forgotten batch stays stock, and one seedling holds all of its batch's trays.** Go through
  `overdue_batch_ids`, and record what's left in those trays as bagged or dead. Record the dead in
  old bags too, since no list shows those.
- **An earlier season takes plants that its crew can't plant, and can take a sowing recorded for a
  later one.** Lower its needs by what its deliveries leave `unplanted`. A batch can't be reserved
  for a season, so look at every open season's plan after you record a sowing.
- **Cover outranks being planted in time.** An urgent site can be given plants that are ready late,
  so that a less urgent one is covered too. If that leaves some `unplanted`, raise the crew's limit
  or leave out the less urgent need.
- **On short benches, recording the plan's own sowing can lower its cover.** Keep a copy of the
  earlier plan, since its other sowings can still be carried out.

### How good the schedule is
The schedule is the best of a few attempts. One is what a nursery would try by hand: the species
with the most days in bags goes first (on a tie, the slower to mature), and each tray is sown as
early as there's room. Among attempts that cover as much, being ready as planting starts decides.
- If all that a season wants sown fits that way, none of its needs is left short for bench space.
- If the better priorities fit that way, and the next wants just one species sown, it gets at least
  the part that fits beside them. That's what adding a tray at a time gives, until one doesn't fit.

Beyond that, a better schedule may exist, even where a need says `no_bench_space`. In particular,
where a priority that doesn't fit wants several species sown, or a better one doesn't fit by hand,
asking for more can still give less. The seed is improved by moving trays between two of a species'
sources at a time. Where their ranges differ, changing several at once may cover more. And if a full
tray gives less than one plant, each turn can lose a plant to rounding.

A plan for 5,000 sites, 10,000 batches and three seasons takes from one to five seconds, and so do
its deliveries. Short benches take the longest. slow/largest-nursery.sh tries that size.

## How sure it is
What's proved holds for every input, and `stet prove` checks it. What's only tested was tried on
examples and on generated nurseries, by `stet test`.

The proofs start from today's date and the records as they were loaded, with each source and batch
listed once. They're about the answers that are given, and don't rule out a 500. They say what a
reply never does, and not that it's the best there is. A plan that covered nothing would meet them,
and so would deliveries that left everything unplanted.

**This is proved of a batch.**
- Its plants, deaths and dispatches add up to the number that sprouted, and are the sums of its
  entries.
- No site forwards more of it than the earlier entries leave that site for that season. So in its
  books, what all sites hold for a season adds up to what was dispatched for that season.
- Its entries pass the check on the books just when, at every point, they add up and each site holds
  what it forwards. The reports accept any entries that pass.
- Its projection is never more than its plants on record, plus the seeds that may yet sprout. It
  counts no plant that won't have had all of its days, and it's never lower for a later day.
- Once its bagging is overdue, its projection is never more than its plants on record.
- At the same learned losses, recording a death never raises its projection, for any day, even if
  the death is backdated.

**This is proved of a plan.**
- A site only gets the species that it needs, from sources whose recorded range it's in.
- A sowing's days to bag and to be ready follow from its species' recorded days. It's never in the
  past, and is ready before the last day of planting. Its seeds fit in its trays.
- On every day, the sowings of all open seasons fit on the benches, beside the trays that the
  recorded batches hold. Batches are taken to be bagged when that's due, or today if it's overdue.
- All open seasons together sow no more of a source's seed than is left.
- A source's sowings for a season together promise just what their seeds would give in one sowing,
  at the learned losses.

**This is proved of a plan, given a check on every call.** A library that isn't proved matches plants
to sites. So its answer is checked, and a request gets 500 if the check fails.
- A season and those before it are promised no more of a source's stock than is projected to be
  ready. A season is promised no more from sowings than its own are to give, and no site gets more
  than it needs.
- A season's plan is never worse than with all needs of its least urgent priorities left out. Plans
  are compared by the total covered at priority 1, then at 2 and so on, and not site by site. This
  doesn't say that urgent needs get all that they could. Leaving out just some of a priority's
  needs, or those of another season, can still give a better plan.

**This is proved of deliveries.**
- By no day have all open seasons together delivered more of a batch than its projection counts by
  then. A season delivers no more from its sowings than they give, and none before they're ready.
- Deliveries fall only on working days. No day has more than the crew's limit, and what has been
  dispatched today counts against today's.
- Each need's deliveries and unplanted plants add up to what the plan covers. It's delivered no more
  of a source's stock, or of its sowings, than the plan gives it. That a source has those plants to
  hand out is checked on every call.

What's proved of several seasons holds for replies that are made from the same records on the same
day. A plan reserves nothing, so two that are made at different times may overlap.

**The database checks this** at each commit, whichever route or program writes.
- A batch's books add up after every entry, and no site forwards more than it holds. The routes check
  those first, to say what's wrong.
- Plants are dispatched or forwarded to a site in their source's range. That's checked again if the
  entry is raised, changes its kind or is moved to another site or batch, or if its batch is moved to
  another source. It isn't checked again for any other correction, or when an elevation or a range
  changes.
- No more seed is recorded as sown than was collected.

**The rest is only tested.**
- Requests are sent to the real server to test finding the date, loading the records and writing the
  JSON. The loading includes which seasons come before a plan's own, each need's elevation, and what
  has been sent for the season today.
- Each route is tried with a worker's token and with none, and several workers write at the same time.
- The database's rules refuse what they should and accept the rest. Those on the books and on
  forwarding agree with the proved ones.
- A need's `dispatched` is what its site holds. A plan counts that apart from the proved books, so
  it's compared with a slow model, which follows each plant.
- The learned losses, and how many plants a projection expects to survive, are estimates. They're
  tested on examples, and so is adding up the batches for a season's days. The proofs about plans
  take those numbers as they are.
- A death lowers a projection only as far as a full check would, and teaches nothing before a sample
  or an empty place. Forwarding changes neither the losses nor a projection.
- A plan covers what it can, and scarce plants go to the better priority. The matching is compared
  with a slow model. On generated nurseries, no site is short while there's seed for it and an idle
  tray, or room in one that's offered, and the checks on every call never fail.
- No need is short if everything fits by hand, and the next priority gets the part that does. Both
  are compared with a slow model, on generated nurseries, some with leftovers and poor seed.
- On short benches, no tray would cover more with other seed, which is tried for each source. Where
  all sources suit all sites, leftovers take no trays that another need lacks, which is compared with
  a slow model. There too, the best yield goes first if everything fits.
- No sowing shows more than three plants above what its seeds alone give.
- Early plants are given before late ones, and to the better priorities, and that doesn't change how
  far a need is covered.
- The crew takes all that it can. That's compared with a slow model, which goes a day and a plant at
  a time. So are the batch that a need gets, the order of the lines and `plants_per_day_needed`.
- The names on a line, the obstacle that's named and the list of overdue batches are tested on
  examples.
