# Notes

## Rules that must always hold
1. A batch's recorded plants, deaths and dispatches add up to the number that sprouted, and none of
   them is ever below zero.
2. A site never forwards plants that it doesn't hold. Of each batch and season, it holds what was
   dispatched or forwarded to it, less what was forwarded from it, by that point in the entries. So
   what all sites hold adds up to what was dispatched.
3. Seedlings go only to sites within the elevation range set for their seed source, whether in a plan,
   in a dispatch or when they're forwarded. No correction sends more plants from the nursery to a
   site outside that range.
4. Only a forester changes species, seed sources, sites, seasons, crews, bench space or accounts.
5. Once its bagging is overdue, a batch is never projected to give more than it has on record.
6. At the same learned losses, recording a death never raises a batch's projection.
7. A sowing that can't mature before planting ends is never offered, and nor is one in the past.
8. The sowings that are offered fit on the benches every day, beside the trays already there.
9. No plant is promised or delivered twice, and no seed is sown twice, even across seasons.
10. A source's sowings for a season together promise just what their seeds would give in one sowing,
    since its plants are rounded down once. So one of them can show up to three plants more than its
    seeds alone would give.
11. Listing less urgent needs never makes a season's plan worse for the more urgent ones. A plan is
    at least as good as the one with all of its needs of priority 5 deleted, or of 4 and 5, 3 to 5 or
    2 to 5. Plans are compared by the plants that they cover at priority 1, then at 2 and so on,
    across all species, and the first difference decides. The rule is exact, so an urgent need never
    loses even a plant to rounding for the sake of a less urgent one.
12. When trays are short, they go to the seed that covers most. No need is short for bench space while
    a tray that's offered for it would cover more with spare seed from another source that suits all
    the same sites, rounding aside. Nor does a need take extra trays for leftovers while another need
    of its season lacks them, if full trays of spare seed would do. But a season keeps its leftovers'
    trays, whatever a later one needs.
13. Deliveries fall only on working days, never come before their plants are ready, and never exceed
    what the crew can still plant that day.
14. Each need's deliveries and unplanted plants add up to what the plan covers, and come from the
    origins that it names.

## Other rules that a user would notice
Records
- Nothing can be recorded for a future date. An entry can be backdated, corrected or deleted, if
  rules 1 to 3 still hold. Entries of one day count in the order they were made, even once they've
  been corrected.
- Seed is counted in seeds, and pooled by source. Only the totals are compared, and not the dates.
- A batch can't be deleted while it has entries, nor a collection once its seed is needed for what
  was sown.
- Full benches don't stop a sowing from being recorded. Nor is a dispatch refused for being young,
  out of season, or more than the site needs or the crew can plant. Only bagged plants can be
  dispatched.
- A dispatch or a forwarding to a site outside the source's range gets 409, even if a crew has already
  made it. So does a correction that changes an entry's kind to one of those, whatever its count.
- An elevation can be changed after plants have gone to a site, and applies from then on. If the site
  is then out of range, those entries can be lowered but not raised, and their dates and seasons can
  be corrected. The site can still forward what it holds, and that entry can be lowered or deleted.
- Plants can be forwarded to a site that needs fewer or none, which can forward them again. They stay
  with the season that they were dispatched for, even if it has ended.
- A source has at most a billion seeds, a stage lasts at most 1,095 days, and a season has to end
  within ten years.
- Names are compared exactly, including their case, their spaces and how an accent is encoded.
- `ADMIN_TOKEN` can't be revoked through the API. Change the setting.

Losses and projections
- Germination is over at the first count of sprouts on or after its last day, or at the first
  bagging. Until then the batch teaches nothing about germination, and holds its trays.
- More sprouts are expected until germination is over, or the day that bagging was due has passed,
  by the species' present days.
- A sample is a full check of its place, and can move a projection either way. The plants are
  expected to take the usual losses for the rest of the stage. It's an estimate, so a batch's books
  only change when the dead are counted.
- A sample replaces the one before it, so add up one day's samples of a place into one entry. Deaths
  that are counted later are taken to be those that the sample found.
- A count of deaths lowers a projection only if taking it as a full check gives fewer plants, at the
  same learned losses, and then it falls to that. A backdated count takes effect at its own date.
- A batch teaches what was known of a place at its last sample, or the whole outcome once no living
  plant is left there. Plants that came after the sample teach nothing until then. A place that was
  emptied and gets more plants teaches its last sample, until it's empty again.
- A source's rate starts from its species' other sources, which start from the forester's estimate.
  Each starting point counts as 100 plants. All years count equally.
- A plant is ready after all of its days in bags, counted from bagging or from the day bagging was
  due, whichever is later. No losses are expected after that, until a check finds some.
- The plants that leave a place are taken to be the oldest, and to be alive. Losses are expected only
  of the plants that were there at the last check, or came after it.
- A projection doesn't subtract what other seasons will take. A plan does.

Plans
- A season that has ended has no projection, plan or deliveries.
- Seasons that are still open are served in the order in which they end, each without regard to
  the later ones. So priorities only compare the needs of one season.
- Stock is used before seed. Where everything fits, even a few leftover seeds are sown before seed
  with a worse yield. When plants are short, the better priority is filled first, and then the site
  that was added first. Needs of one priority that take different sources get trays in no set order.
- Worse priorities get the stock, seed and benches that the better ones can do without. Stock goes
  to a site that no seed could serve, as far as there's room to sow for the site that gives it up.
- A plant is early if it's ready by the start of planting, or by today if that's later. No need gets
  a late plant while early stock that suits it is unallocated. Nor does it get one while a worse
  priority gets an early plant, if each plant suits the other's site. That only decides the origins,
  and a later season is planned from those that are left.
- An obstacle is about the seed that suits that site. It's `not_enough_seed` if there's none, even
  where more trays would let another site give up its stock.
- A plant that matures on the last day of planting is too late. It has to be ready a day earlier.
- Bags use no bench space. A batch holds its trays from sowing through the day its bagging is due,
  unless they're emptied sooner. An overdue batch is expected to be bagged today.
- A season's trays of one source are filled up before it's offered more, whatever the priorities.
  When the benches are full, a site may get a source with a worse yield whose trays have room. A
  tray never mixes sources or seasons.
- A sowing that wouldn't add a whole plant isn't offered. Once a sowing is recorded, it's projected
  by itself.
- Sowings aim to be ready as planting starts. They move earlier or later if the benches require it.

Crews and deliveries
- A season's crew plants 1 to a billion a day, or has no limit, as at first. Its days off are shown
  sorted, without repeats. Those outside planting are kept, and have no effect.
- Working days are the days of planting, from today on, that aren't off. All that was dispatched
  today for the season counts against today's limit, even to a site that didn't need it.
- A batch's plant is ready on the first day that its projection counts it, and a sowing's on
  `ready_on`.
- Each source's stock is handed out in the order in which it's ready, then by batch id. Earlier
  seasons get all that their plans take. Then the season's needs get theirs, by priority and then
  site id. Its own sowings are handed out in the same way.
- Each working day, the crew takes as many as it can of the plants that are ready. It goes by
  priority, site id and species id, then by which was ready first, then source id, with stock before
  sowings, and then batch id.
- Deliveries are listed by date and then in that order. Plants that agree in all of a line's other
  fields share one line, where the first would be. `unplanted` is listed by site id and species id.
- `plants_per_day_needed` may be above a billion, though no crew can be given that.
