# Notes

## Open questions about the spec
- **Do bags use bench space?** Taken as no. Benches hold trays, from sowing until bagging, and bags
  stand in beds on the ground, which aren't counted.
- **Is a plant that matures on the last day of planting in time?** Taken as no. It has to be ready
  at least a day earlier.
- **Does a sample change a batch's recorded plants?** Taken as no. A sample is an estimate, so it
  only changes the losses and the projection. The books change when the dead are counted.
- **What if an elevation is changed after a dispatch?** The change is allowed, and applies from then
  on. The dispatch stays on record, since those seedlings have already gone.

## Rules that must always hold
1. A batch's recorded plants, deaths and dispatches add up to the number that sprouted, and none of
   them is ever below zero.
2. Seedlings go only to sites within the elevation range set for their seed source, both in a plan
   and in a dispatch.
3. A sowing that can't mature before planting ends is never offered, and nor is one in the past.
4. The sowings that are offered fit on the benches every day, beside the trays already there.
5. No plant is promised twice, and no seed is sown twice, even across seasons.
6. Only a forester changes species, seed sources, sites, seasons, bench space or accounts.
