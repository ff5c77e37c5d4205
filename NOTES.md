# Notes

## Open questions about the spec
- **May an urgent need lose a plant or two to rounding, so that the rest fits by hand?** Taken as
  no, since rule 7 is exact. Each sowing's plants are rounded down, so a source whose seed is all
  used can give one fewer in two sowings than in one. If that plant is for a better priority, the
  schedule is turned down, and a less urgent need can be thousands short for `no_bench_space`. That
  happened in about 1 of 10 drawn nurseries with scarce seed, five priorities and just enough trays.
  Giving those needs one priority avoids it. So would letting rule 7 overlook rounding.
- **What does a place teach if it was emptied, and then gets more plants?** Taken as what was known
  at its last sample, until it's empty again. So bagging 500 more, after all of the first 1,000
  died unsampled, takes those deaths out of the learned losses until the next sample.

## Rules that must always hold
1. A batch's recorded plants, deaths and dispatches add up to the number that sprouted, and none of
   them is ever below zero.
2. Seedlings go only to sites within the elevation range set for their seed source, both in a plan
   and in a dispatch.
3. A sowing that can't mature before planting ends is never offered, and nor is one in the past.
4. The sowings that are offered fit on the benches every day, beside the trays already there.
5. No plant is promised twice, and no seed is sown twice, even across seasons.
6. Only a forester changes species, seed sources, sites, seasons, bench space or accounts.
7. Listing less urgent needs never makes a season's plan worse for the more urgent ones. A plan is
   at least as good as the one with all of its needs of priority 5 deleted, or of 4 and 5, 3 to 5 or
   2 to 5. Plans are compared by the plants that they cover at priority 1, then at 2 and so on,
   across all species, and the first difference decides. Deleting just some of a priority's needs
   isn't covered, and can give a better plan.
8. Once its bagging is overdue, a batch is never projected to give more than it has on record.
9. At the same learned losses, recording a death never raises a batch's projection.

## Other rules that a user would notice
Records
- Nothing can be recorded for a future date. An entry can be backdated, corrected or deleted, if the
  batch still adds up on every day. Entries of one day count in the order they were made.
- Seed is counted in seeds, and pooled by source. Only the totals are compared, and not the dates.
- A batch can't be deleted while it has entries, nor a collection once its seed is needed for what
  was sown. Species, sources, sites and seasons can be corrected, but not deleted.
- Full benches don't stop a sowing from being recorded. Nor is a dispatch refused for being young,
  out of season or more than the site needs. Only bagged plants can be dispatched.
- An elevation can be changed after a dispatch, and applies from then on. The dispatch stays on
  record. If a site is no longer in a source's range, a past dispatch to it can be lowered but
  not raised. Its date and season can still be corrected.
- A source has at most a billion seeds, a stage lasts at most 1,095 days, and a season has to end
  within ten years.
- Names are compared exactly, including their case, their spaces and how an accent is encoded.
- `ADMIN_TOKEN` can't be revoked through the API. Change the setting.

Losses and projections
- Germination is over at the first count of sprouts on or after its last day, or at the first
  bagging. Until then the batch teaches nothing about germination, and holds its trays. To close a
  failed sowing, record 0 sprouts.
- More sprouts are expected until germination is over, or the day that bagging was due has passed,
  by the species' present days. Late records can still be entered.
- A sample is a full check of its place, and can move a projection either way. The plants are
  expected to take the usual losses for the rest of the stage.
- A count of deaths leaves a projection where it was, since they're taken to be among the expected
  losses. If taking it as a full check gives fewer plants, at the same learned losses, it falls to
  that. A backdated count takes effect at its own date.
- A batch teaches what was known of a place at its last sample, or the whole outcome once no living
  plant is left there. Until then, later deaths teach nothing, and nor do plants that came later.
- A sample is an estimate, so it changes the losses and the projection, but not a batch's books.
  Those change when the dead are counted.
- A sample replaces the one before it, so add up one day's samples of a place into one entry. Deaths
  that are counted later are taken to be those that the sample found.
- A source's rate starts from its species' other sources, which start from the forester's estimate.
  Each starting point counts as 100 plants. All years count equally.
- A plant is ready after all of its days in bags, counted from bagging or from the day bagging was
  due, whichever is later. No losses are expected after that, until a check finds some.
- The books don't say which plants died or left, so they're taken to be the oldest. Those that leave
  are taken to be alive. Losses are expected only of the plants that were there at the last check,
  or came after it.
- A projection doesn't subtract what other seasons will take. A plan does.

Plans
- A plan reserves nothing, and is worked out again on each request. A season that has ended has none.
- Seasons that are still open are served in the order in which they end, each without regard to
  the later ones. So priorities only compare the needs of one season.
- Stock is used before seed, and the seed with the best yield first. When plants are short, the
  better priority is filled first, and then the site that was added first. When trays are short,
  needs of one priority that take different sources get them in no set order.
- Worse priorities get the stock, seed and benches that the better ones can do without. Stock goes
  to a site that no seed could serve, as far as there's room to sow for the site that gives it up.
- An obstacle is about the seed that suits that site. It's `not_enough_seed` if there's none, even
  where more trays would let another site give up its stock.
- A plant that matures on the last day of planting is too late. It has to be ready a day earlier.
- Bags use no bench space. Benches hold trays, from sowing until bagging.
- A season's trays of one source are filled up before it's offered more, whatever the priorities.
  When the benches are full, a site may get a source with a worse yield whose trays have room. A
  tray never mixes sources or seasons.
- Sowings aim to be ready as planting starts. They move earlier or later if the benches require it.
  Of the schedules that are tried and cover as much, the one with the most ready by then is chosen.
- A batch holds all of its trays through the day its bagging is due, unless they're emptied sooner.
  An overdue batch is expected to be bagged today, and is listed in `overdue_batch_ids`.
