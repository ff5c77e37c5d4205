// Gets more from benches that can't hold all that a season wants. A draft asks for the seed with
// the best yield as if there were trays for all of it, so what fits of it may not be what gives
// most.
part of planning

// Chooses the seed again, and sows in the trays that this saves, for as long as that covers more.
// This choice is the best of the `drafts`.
fn Choice.tightened(
  self,
  drafts: [Bookings],
  unbooked: Bookings,
  outlooks: [Outlook],
  stock: [Supply],
  season: Season,
  priority: Priority,
) -> Choice {
  spec are_drafts = is_draft(@draft, unbooked, outlooks, season)
    and every draft in drafts { is_draft(draft, unbooked, outlooks, season) }
  claim if are_drafts { is_draft(result.draft, unbooked, outlooks, season) }
  claim result.covered >= @covered

  // Another draft may only have lost for the seed that it happened to sow.
  with_best_seed = drafts.map(draft => resown(draft, unbooked, outlooks, stock, season))
  draft = @best_of(with_best_seed, outlooks, stock, season).draft

  // It's only rescheduled once, since doing that again and again can gain a single tray each time.
  var starts: List<Bookings> = [
    rescheduled(draft, unbooked, outlooks, stock, season, priority),
    draft,
  ]
  var best = copy self
  loop {
    invariant if are_drafts {
      is_draft(best.draft, unbooked, outlooks, season)
        and every start in starts { is_draft(start, unbooked, outlooks, season) }
    }

    tried = starts.map(start => completed(start, outlooks, stock, season))
    next = best.best_of(tried, outlooks, stock, season)
    if next.covered == best.covered { return best }
    best = next
    starts = [resown(best.draft, unbooked, outlooks, stock, season)]
  }
}

// Gives each species' trays to the seed that covers most, and frees those that it then doesn't
// need.
fn resown(
  draft: Bookings,
  unbooked: Bookings,
  outlooks: [Outlook],
  stock: [Supply],
  season: Season,
) -> Bookings {
  claim if is_draft(draft, unbooked, outlooks, season) {
    is_draft(result, unbooked, outlooks, season)
  }

  var bookings = copy draft
  for species_id, needs in season.needs.group_by(need => need.species_id) {
    sources = outlooks.filter(source => source.species_id == species_id)
    own = draft.sowings.filter(sowing => is_of(sowing, sources))
    start = own.map(sowing => sowing.sow_on).min() else continue
    shares = sources.map(source => share_of(source, draft, stock))
    most = sharing.improve(shares, sources[0].seeds_per_tray, needs) else continue
    wanted = requests(sources, unbooked, stock, Season { ..season, needs }, (source, _) => {
      most.get(source.source_id) else panic("each source has its share")
    })

    var changed = copy unbooked
    for sowing in bookings.sowings.filter(sowing => not is_of(sowing, sources)) {
      kept = request(outlooks, sowing.source_id, 1, sowing.plants)
      _ = changed.place(kept, sowing.sow_on, season.planting)
    }

    // They fit where the old trays were, unless a turn there is too small to give a plant.
    var unplaced = 0
    for it in one_for_each_source(wanted, outlooks) {
      unplaced += it.plants - changed.place(it, start, season.planting)
    }

    if unplaced == 0 { bookings = changed }
  }

  bookings
}

fn is_of(sowing: Sowing, sources: [Outlook]) -> Bool {
  sources.any(source => source.source_id == sowing.source_id)
}

fn share_of(source: Outlook, draft: Bookings, stock: [Supply]) -> sharing.Source {
  id = source.source_id
  sharing.Source {
    id,
    range: source.range,
    stock: stock.filter(it => it.source_id == id).sum(it => it.plants),
    seed: draft.seed(id),
    trays: draft.sowings.filter(it => it.source_id == id).sum(it => it.trays),
  }
}
