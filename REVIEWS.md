# Reviews

## 2027-01-08, of dda7d59
One bug was found. Days are counted from today. Unless a case says otherwise, pine takes 20, 40 and
120 days, all survival is 100%, and every source suits every site.

### Tried
All of it was over HTTP, on a release build with Postgres. Nothing here went wrong but what's below.
- About 2,900 drawn nurseries, with up to three seasons, samples, deaths and forwardings. A separate
  checker compared what sites hold, the use of stock and seed, who goes short, the crew's days and
  `plants_per_day_needed`. It then recorded the day's deliveries and sowings, and planned again.
- Odd names, dates and ids, unknown and repeated fields, paging, and a time zone that's a day behind.
- No token, a revoked one, and a worker on a forester's routes.
- 16 callers after the same held plants, the same seed and the same `Idempotency-Key`, and a key that
  was sent again after a restart.
- 5,000 sites with one species and with four, 40 sources of one species, and ten seasons. The slowest
  reply took a second.

### Bug: a few leftover seeds take whole trays, and leave a need short that would fit
- **Input.** Pine has 200 seeds a tray, and the benches hold 5 trays. Planting is from day 170 to 200.
  One site needs 1,000 at priority 1. Add five sources, and collect 10,000 seeds from the last. The
  plan sows 5 trays of that today, and covers all 1,000. Now collect 5 seeds from each of the other
  four, and ask again.
- **Right answer.** Still 1,000, since the first plan can still be carried out, and no source has a
  better yield. SPEC.md asks for a schedule that covers shortfalls within the bench space. README.md
  says that no need is short for bench space if the sowing fits by hand, and this one does.
- **What it did.** It covers 220, and leaves 780 uncovered with `no_bench_space`. Four of the five
  trays are offered with 5 seeds each. If the large source is added first, it covers all 1,000.

README.md allows that a better schedule may exist when the sowing doesn't fit. But here it only fails
to fit with the seed that the plan chose, and small remainders of seed are ordinary.

### For the owner to decide
README.md or NOTES.md allows each of these, but each could hurt. The worst is first.
1. **Asking for one more plant can cost an urgent site a third of its plants.** Oak takes 20, 40 and
   200 days. Both species have 100 seeds a tray and plenty of seed, the benches hold 10 trays, and
   planting is from day 265 to 325. A needs 1,500 pine at priority 1, B 1,500 oak at priority 2, and
   C 500 pine at priority 5. A and B are covered, and C gets none. Raise B's need to 1,501, and B
   gets 1,000 while C gets its 500. "The schedule's limit" in README.md allows that, and rule 7 holds.
   But NOTES.md says that worse priorities get the benches that better ones can do without.
2. **A sample's size counts for nothing.** A mature batch has 10,000 in bags, and the estimate is 85%.
   A sample of 2 with 1 alive takes its projection from 8,500 to 5,000. The loss in bags goes from
   15% to 49.66%, with `observed` at 10,000, and to 49.66% for the species' other source too.
3. **A season that ends a day sooner takes plants that its crew can't plant.** There are 2,000 ready.
   Days 0 to 20 need them at priority 5, with a crew of 10 a day, and leave 1,790 unplanted. Days 0
   to 21 need 2,000 at priority 1, and get none, with `too_late_to_sow`.
4. **Trays whose seedlings have all died still promise plants.** 2,000 seeds were sown on day -50,
   and 500 sprouts were counted on day -32. A sample on day -1 found none alive, and all 500 were
   recorded as dead. Germination's last day was a month ago, but the plan gives 249 from that stock.
5. **A forgotten batch is stock for ever.** 1,000 sprouted on day -780, with no entry since. The plan
   promises all 1,000, and sows in their trays' place tomorrow. It does list the batch as overdue.
6. **A correction can send plants to a site that's now out of range.** 300 were forwarded to B last
   year, and B's elevation was then corrected to be outside the range. Raising that entry to 301 gets
   409. Replacing it with a dispatch of 300 to B today, for this season, gets 200. That takes 300 more
   from the nursery, and the plan counts B as served.
7. **Plants that a crew has taken to a site out of range can't be recorded.** That gets 409, so the
   plan goes on treating the first site as served. It's the open question in NOTES.md.
