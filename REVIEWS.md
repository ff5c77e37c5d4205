# Reviews

## 2027-01-08, of dda7d59
One bug was found. Days are counted from today. Unless a case says otherwise, pine takes 20, 40 and
120 days, all survival is 100%, and every source suits every site.

### Tried
All of it was over HTTP, on a release build with Postgres. Nothing here went wrong but what's below.
- About 2,900 drawn nurseries, with up to three seasons, samples, deaths and forwardings. A separate
  checker compared what sites hold, the use of stock and seed, who goes short, the crew's days and
  `plants_per_day_needed`. It then recorded the day's deliveries and sowings, and planned again.
- Odd names, dates and ids, unknown and repeated fields, paging, and a time zone that's a day behind.
- No token, a revoked one, and a worker on a forester's routes.
- 16 callers after the same held plants, the same seed and the same `Idempotency-Key`, and a key that
  was sent again after a restart.
- 5,000 sites with one species and with four, 40 sources of one species, and ten seasons. The slowest
  reply took a second.

### Bug: a few leftover seeds take whole trays, and leave a need short that would fit
- **Input.** Pine has 200 seeds a tray, and the benches hold 5 trays. Planting is from day 170 to 200.
  One site needs 1,000 at priority 1. Add five sources, and collect 10,000 seeds from the last. The
  plan sows 5 trays of that today, and covers all 1,000. Now collect 5 seeds from each of the other
  four, and ask again.
- **Right answer.** Still 1,000, since the first plan can still be carried out, and no source has a
  better yield. SPEC.md asks for a schedule that covers shortfalls within the bench space. README.md
  says that no need is short for bench space if the sowing fits by hand, and this one does.
- **What it did.** It covers 220, and leaves 780 uncovered with `no_bench_space`. Four of the five
  trays are offered with 5 seeds each. If the large source is added first, it covers all 1,000.

README.md allows that a better schedule may exist when the sowing doesn't fit. But here it only fails
to fit with the seed that the plan chose, and small remainders of seed are ordinary.

### For the owner to decide
README.md or NOTES.md allows each of these, but each could hurt. The worst is first.
1. **Asking for one more plant can cost an urgent site a third of its plants.** Oak takes 20, 40 and
   200 days. Both species have 100 seeds a tray and plenty of seed, the benches hold 10 trays, and
   planting is from day 265 to 325. A needs 1,500 pine at priority 1, B 1,500 oak at priority 2, and
   C 500 pine at priority 5. A and B are covered, and C gets none. Raise B's need to 1,501, and B
   gets 1,000 while C gets its 500. "The schedule's limit" in README.md allows that, and rule 7 holds.
   But NOTES.md says that worse priorities get the benches that better ones can do without.
2. **A sample's size counts for nothing.** A mature batch has 10,000 in bags, and the estimate is 85%.
   A sample of 2 with 1 alive takes its projection from 8,500 to 5,000. The loss in bags goes from
   15% to 49.66%, with `observed` at 10,000, and to 49.66% for the species' other source too.
3. **A season that ends a day sooner takes plants that its crew can't plant.** There are 2,000 ready.
   Days 0 to 20 need them at priority 5, with a crew of 10 a day, and leave 1,790 unplanted. Days 0
   to 21 need 2,000 at priority 1, and get none, with `too_late_to_sow`.
4. **Trays whose seedlings have all died still promise plants.** 2,000 seeds were sown on day -50,
   and 500 sprouts were counted on day -32. A sample on day -1 found none alive, and all 500 were
   recorded as dead. Germination's last day was a month ago, but the plan gives 249 from that stock.
5. **A forgotten batch is stock for ever.** 1,000 sprouted on day -780, with no entry since. The plan
   promises all 1,000, and sows in their trays' place tomorrow. It does list the batch as overdue.
6. **A correction can send plants to a site that's now out of range.** 300 were forwarded to B last
   year, and B's elevation was then corrected to be outside the range. Raising that entry to 301 gets
   409. Replacing it with a dispatch of 300 to B today, for this season, gets 200. That takes 300 more
   from the nursery, and the plan counts B as served.
7. **Plants that a crew has taken to a site out of range can't be recorded.** That gets 409, so the
   plan goes on treating the first site as served. It's the open question in NOTES.md.

## 2027-01-08, a second review, of 12e3810
One more bug was found. The code is that of the first review, so its bug is still there too. The
cases count days, and describe pine, as that review does.

### Tried
All of it was over HTTP, on a plain build with Postgres. Days were made to pass by moving the stored
dates back. Nothing here went wrong but what's below.
- Following the plan from the first sowing to the last bagging, in 2,000 drawn nurseries with plenty
  of seed. Of the 1,249 that began covered in full, none lost more than 10 plants at any priority.
- Following the deliveries through a whole season, with a crew of just `plants_per_day_needed`, in
  989 drawn nurseries. None ended more than 5 plants short of its first reply.
- Sources of unequal yield on full benches, two seasons after one source, and a batch that fails.
- Opening a database that the version before forwarding had filled. The replies were the same, and
  so was the one to a key that had been used before the upgrade.
- Two copies on one database, with 8 callers who retry, while the copies were killed and their
  connections cut. Each of 5,102 forwardings was recorded once, and the plans' holdings added up.
- Corrections to species, sources, seasons and batches that are in use, a billion seeds, a batch of
  2,000 entries, and a ten-year season. Those replies took about a second at most.
- Three seasons of 100,000 needs each, loaded by SQL, with 400 sources. The last plan took 14 seconds.

### Bug: the worst seed takes the benches, and the best is left unsown
- **Input.** Pine has 200 seeds a tray, and the benches hold 5 trays. Planting is from day 170 to 200.
  Add the source Poor, and then Good. Give each a past batch of 10,000 seeds, sown on day -400, of
  which 2,000 and 9,000 sprouted on day -380. All of those were bagged on day -340 and dispatched for
  a past season, so the yields are 20.69% and 89.31%. Collect 10,000 more seeds from Poor, and 1,000
  from Good. One site needs 893, and the plan covers it with 5 trays of Good. Now raise that need to
  1,100, and ask again.
- **Right answer.** The same 5 trays of Good, with 893 covered and 207 uncovered. NOTES.md says that
  the seed with the best yield is used first. Its exception for full benches is about room in trays
  that are already offered, and there's only one need and one species to choose for.
- **What it did.** It sows 5 trays of Poor and none of Good. It covers 206, and leaves 894 uncovered
  with `no_bench_space`. Asking for more gives less: a need of 894 gets 755, and one of 1,000 gets
  481. If Good is added before Poor, each of those needs gets 893.

Unlike in the first review's bug, every tray here is all but full, and no source has just a few seeds.

### For the owner to decide
README.md or NOTES.md allows the first six, but each could hurt. The worst is first.
1. **One small batch that dies takes most of a healthy one out of the plan.** Survival in bags is
   estimated at 85%, and no sample has been taken. One batch has 10,000 that were bagged on day -130,
   and another has 500 from day -10. With 499 of the 500 recorded as dead, 8,500 are projected.
   Record the last death, and 1,416 are. A sample of the large batch puts that right, but no reply
   asks for one.
2. **One seedling left in a tray puts off the next sowing until it's too late.** The benches hold 5
   trays of 200. A batch sown in them on day -70 had 1,000 sprouts, and 999 were bagged on day -10. A
   site needs 1,999 for days 170 to 185. Each day, the plan covers it in full and says to sow
   tomorrow. On day 4 it leaves 999 uncovered. It does list the batch as overdue. Any batch does this
   if its dead in trays aren't recorded.
3. **Sowing what one season's plan says can leave that season with nothing.** Low suits 1,500 to
   2,200 m, and Wide, added second, 1,500 to 3,000 m. Each has 1,000 seeds, and there's bench space.
   Days 200 to 220 need 1,000 at 2,000 m, and days 180 to 230 need 1,000 at 2,800 m. Both are covered,
   and the second plan says to sow Wide today. Record that sowing, and the first season takes it and
   leaves Low unsown. The second gets none, with `not_enough_seed`, even at priority 1 against 5.
4. **A priority 5 need can leave most of a priority 1 site unplanted.** Wide has 1,000 ready and no
   seed, and Low has 1,000 seeds. Planting is from day 150 to 181, with a crew of 100 a day. A site at
   2,000 m needs 1,000 at priority 1, and all are delivered. Add 1,000 at 2,800 m at priority 5. That
   takes the stock, the first site's sowing is ready on day 180, and 800 of it are `unplanted`. Rule 7
   holds, since it's only about cover.
5. **The deaths of young plants are charged to mature ones.** Of one batch, 1,000 were bagged on day
   -130 and 1,000 on day -90. The second lot dies on day -85. A need of 1,000 for days 0 to 20 goes
   from covered to none, and stays so after a sample finds all 1,000 of the first lot alive.
6. **Recording the plan's own sowing can lower its cover, where not everything fits.** That happened
   in 10 of the 751 such nurseries above. Three species take 20, 70 and 200 days, 20, 70 and 120, and
   20, 10 and 200. There are 10 trays of 100, and planting is from day 360 to 420. The first is needed
   for 800 at priority 1 and 1,400 at 3, the second for 800 at 3 and 1,300 at 5, and the third for
   600 and 1,500 at 3. The plan covers 4,300. Record its 10 trays for today, and it covers 3,000.
7. **README.md promises too much of `Idempotency-Key`.** `POST /accounts/:id/token` ignores it on
   purpose, so a repeat makes the first token get 401. And by `stet doc IDEMPOTENCY`, any key lasts
   only a day, so a worker's later retry would be recorded twice. That second part wasn't tried.
