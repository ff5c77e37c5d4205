// Gets more from benches that can't hold all that a season wants. A draft asks for the seed with
// the best yield as if there were trays for all of it, so what fits of it may not be what gives
// most.
part of planning

// Chooses the seed again, and then sows what else will fit, for as long as that covers more.
// This choice is the best of the `drafts`.
fn Choice.tightened(
  self,
  drafts: [Bookings],
  unbooked: Bookings,
  outlooks: [Outlook],
  stock: [Supply],
  season: Season,
  priority: Priority,
) -> Choice {
  spec are_drafts = is_draft(@draft, unbooked, outlooks, season)
    and every draft in drafts { is_draft(draft, unbooked, outlooks, season) }
  claim if are_drafts { is_draft(result.draft, unbooked, outlooks, season) }
  claim result.covered >= @covered

  // Another draft may only have lost for the seed that it happened to sow.
  with_best_seed = drafts.map(draft => resown(draft, unbooked, outlooks, stock, season))
  draft = @best_of(with_best_seed, outlooks, stock, season).draft

  // It's only rescheduled once, since doing that again and again can gain a single tray each time.
  var starts = starts_from(draft, unbooked, outlooks, stock, season)
  starts.insert(0, rescheduled(draft, unbooked, outlooks, stock, season, priority))
  var best = copy self
  loop {
    invariant if are_drafts {
      is_draft(best.draft, unbooked, outlooks, season)
        and every start in starts { is_draft(start, unbooked, outlooks, season) }
    }

    tried = starts.map(start => completed(start, outlooks, stock, season))
    next = best.best_of(tried, outlooks, stock, season)
    if next.covered == best.covered { return best }
    best = next
    improved = resown(best.draft, unbooked, outlooks, stock, season)
    starts = starts_from(improved, unbooked, outlooks, stock, season)
  }
}

// The draft's sowings can stay where they are, or be scheduled by hand if more then fits.
fn starts_from(
  draft: Bookings,
  unbooked: Bookings,
  outlooks: [Outlook],
  stock: [Supply],
  season: Season,
) -> List<Bookings> {
  claim if is_draft(draft, unbooked, outlooks, season) {
    every start in result { is_draft(start, unbooked, outlooks, season) }
  }

  kept = already_sown(draft, outlooks)
  wanted = shortfalls(outlooks, draft, stock, season, plants_from_seed).sorted_by(it => it.priority)

  // Each species has its own search, since more of one may fit when no more of another does.
  var fitting = copy kept
  for _, alike in wanted.group_by(it => (it.priority, it.request.days)) {
    fitting.append(part_that_fits(alike.map(it => it.request), fitting, unbooked, season.planting))
  }

  if fitting.size == kept.size { return [draft] }
  var bookings = copy unbooked
  schedule.by_hand(edit bookings, one_for_each_source(fitting, outlooks), season.planting)
  [draft, bookings]
}

// Returns a part of what's wanted that fits by hand beside what's kept, where one more plant
// wouldn't. Adding a tray at a time stops at the first such part, so this one is at least as large.
fn part_that_fits(
  wanted: [Request],
  kept: [Request],
  unbooked: Bookings,
  planting: Window,
) -> List<Request> {
  if not schedule.fits_by_hand(unbooked, kept + first_plants(wanted, 1), planting) { return [] }

  var fitting = 1, too_many = wanted.sum(it => it.plants) + 1
  while too_many - fitting > 1 {
    middle = (fitting + too_many) / 2
    if schedule.fits_by_hand(unbooked, kept + first_plants(wanted, middle), planting) {
      fitting = middle
    } else {
      too_many = middle
    }
  }

  first_plants(wanted, fitting)
}

// Returns the requests as far as they add up to this many plants.
fn first_plants(wanted: [Request], total: Int) -> List<Request> {
  var first = List<Request>(), left = total
  for it in wanted {
    plants = Several.of(min(it.plants, left)) else break
    first.push(Request { ..it, plants })
    left -= plants
  }

  first
}

// Gives each species' trays to the seed that covers most, and frees those that it then doesn't
// need.
fn resown(
  draft: Bookings,
  unbooked: Bookings,
  outlooks: [Outlook],
  stock: [Supply],
  season: Season,
) -> Bookings {
  claim if is_draft(draft, unbooked, outlooks, season) {
    is_draft(result, unbooked, outlooks, season)
  }

  var bookings = copy draft
  for species_id, needs in season.needs.group_by(need => need.species_id) {
    sources = outlooks.filter(source => source.species_id == species_id)
    own = draft.sowings.filter(sowing => is_of(sowing, sources))
    start = own.map(sowing => sowing.sow_on).min() else continue
    candidates = sources.map(source => candidate(source, draft, stock))
    most = sharing.improve(candidates, sources[0].seeds_per_tray, needs) else continue
    wanted = shortfalls(sources, unbooked, stock, Season { ..season, needs }, (source, _) => {
      most.get(source.source_id) else panic("each source has its share")
    })

    var changed = copy unbooked
    for sowing in bookings.sowings.filter(sowing => not is_of(sowing, sources)) {
      kept = request_for(source_with(outlooks, sowing.source_id), sowing.plants)
      _ = changed.place(kept, sowing.sow_on, season.planting)
    }

    var unplaced = 0
    for it in one_for_each_source(wanted.map(it => it.request), outlooks) {
      unplaced += it.plants - changed.place(it, start, season.planting)
    }

    // They all fit where the old trays were, unless a tray is too small to give a whole plant.
    if unplaced == 0
        or coverage_by(changed, outlooks, stock, season)
          > coverage_by(bookings, outlooks, stock, season) {
      bookings = changed
    }
  }

  bookings
}

fn is_of(sowing: Sowing, sources: [Outlook]) -> Bool {
  sources.any(source => source.source_id == sowing.source_id)
}

fn candidate(source: Outlook, draft: Bookings, stock: [Supply]) -> sharing.Candidate {
  id = source.source_id
  sharing.Candidate {
    id,
    range: source.range,
    stock: stock.filter(it => it.source_id == id).sum(it => it.plants),
    seed: draft.seed.seed_of(id),
    trays: draft.sowings.filter(it => it.source_id == id).sum(it => it.trays),
  }
}
