// Chooses what to sow for a season. A draft is the bookings for one way to do that.
part of planning

fn can_mature(source: Outlook, planting: Window, today: Int) -> Bool {
  today <= last_sowing_day(source.days, planting)
}

fn plants_from_seed(source: Outlook, bookings: Bookings) -> Count {
  bookings.seed.plants_from(source.source_id, counts.most)
}

fn plants_in_booked_trays(source: Outlook, bookings: Bookings) -> Count {
  room = bookings.room_in_trays(request_for(source, counts.most))
  bookings.seed.plants_from(source.source_id, room)
}

// Matches the needs as if each source's seed could give its `most` plants, and asks for the part
// that gets used. So the stock goes to the sites that no seed could serve.
fn shortfalls(
  outlooks: [Outlook],
  draft: Bookings,
  stock: [Supply],
  season: Season,
  most: fn(Outlook, Bookings) -> Count,
) -> List<Ranked> {
  claim every it in result { is_for_one_of(it.request, outlooks) }

  seed = outlooks.filter_map(source => {
    if not can_mature(source, season.planting, draft.today) { return none }
    share = source.rates().plants_from(survival.whole)
    supply(source, :seed(share), most(source, draft))
  })

  supplies = stock + sown_supplies(outlooks, draft.sowings)
  var wanted = Map<(Int, Priority), Int>()
  for allocation in matching.allocate(supplies + seed, season.needs) {
    if allocation.supply.basis is :seed(_) {
      wanted.get_or_insert(
        (allocation.supply.source_id, allocation.need.priority),
        0,
      ) += allocation.plants
    }
  }

  wanted.map(((source_id, priority), plants) => {
    Ranked { request: request_for(source_with(outlooks, source_id), plants), priority }
  })
}

fn source_with(outlooks: [Outlook], source_id: Int) -> read Outlook {
  claim outlooks.has(result)

  outlooks.first_where(it => it.source_id == source_id) else panic("it supplied the seed")
}

fn request_for(source: Outlook, plants: Count) -> Request {
  Outlook { source_id, days, seeds_per_tray, .. } = source
  Request { source_id, days, seeds_per_tray, plants }
}

spec fn is_for_one_of(request: Request, outlooks: [Outlook]) -> Bool {
  any source in outlooks {
    request.source_id == source.source_id
      and request.days == source.days
      and request.seeds_per_tray == source.seeds_per_tray
  }
}

// It's made from the season's trays and seed, and only adds sowings of the recorded sources.
spec fn is_draft(draft: Bookings, unbooked: Bookings, outlooks: [Outlook], season: Season) -> Bool {
  draft.is_extension_of(unbooked, season.planting)
    and if are_from(unbooked.sowings, outlooks) { are_from(draft.sowings, outlooks) }
}

// The best draft that has been found for some of a season's needs, and what it covers of them.
data Choice { draft: Bookings, pools: List<Need>, covered: Coverage }

// A sowing for an urgent site may only serve to free stock for one that can wait, so a request's
// priority doesn't say who gains by it. Whole drafts are compared instead, as the needs are added a
// priority at a time. A step isn't given the later needs, since it has to make the same plan as if
// they weren't listed.
fn sow_by_priority(
  unbooked: Bookings,
  outlooks: [Outlook],
  stock: [Supply],
  season: Season,
) -> Choice {
  claim result.draft.is_extension_of(unbooked, season.planting)
  claim if are_from(unbooked.sowings, outlooks) { are_from(result.draft.sowings, outlooks) }

  var best = Choice { draft: unbooked, pools: [], covered: [0; 5] }
  for priority in 1..6 {
    best = best.extended(unbooked, outlooks, stock, season.only(priority), priority)
  }

  best
}

fn Season.only(self, priority: Priority) -> Season {
  Season { planting: @planting, needs: @needs.filter(need => need.priority == priority) }
}

// Also serves the needs in `more`, which all have this priority.
fn Choice.extended(
  take self,
  unbooked: Bookings,
  outlooks: [Outlook],
  stock: [Supply],
  more: Season,
  priority: Priority,
) -> Choice {
  claim result.covered >= old @covered
  claim if more.needs.is_empty() { identical(result, old self) }
  claim if is_draft(old @draft, unbooked, outlooks, more) {
    is_draft(result.draft, unbooked, outlooks, more)
  }

  if more.needs.all(need => need.outstanding() == 0) { return self }

  // The stock lists every source, even if it has none.
  so_far = Season { ..more, needs: @pools + matching.pool(stock, more.needs) }

  // Start afresh, or move the sowings to make room, or leave them where they are, or go by hand.
  // Leaving them can only add plants, so a draft always matches the choice that this starts from.
  starts = [
    copy unbooked,
    rescheduled(@draft, unbooked, outlooks, stock, so_far, priority),
    copy @draft,
    by_hand(unbooked, outlooks, stock, so_far),
  ]

  drafts = starts.map(start => completed(start, outlooks, stock, so_far))
  best = Choice { ..self, pools: so_far.needs }.best_of(drafts, outlooks, stock, so_far)
  if shortfalls(outlooks, best.draft, stock, so_far, plants_from_seed).is_empty() { return best }
  best.tightened(drafts, unbooked, outlooks, stock, so_far, priority)
}

// Takes the best of the drafts, unless they all cover less. Being ready as planting starts settles
// a tie. Going backward, the first of them wins the rest.
fn Choice.best_of(
  self,
  drafts: [Bookings],
  outlooks: [Outlook],
  stock: [Supply],
  season: Season,
) -> Choice {
  claim result.covered >= @covered
  claim identical(result.draft, @draft) or any draft in drafts { identical(result.draft, draft) }

  var best = copy self, best_ready = 0
  for draft in reverse drafts {
    covered = coverage_by(draft, outlooks, stock, season)
    ready = draft.ready_at_start(season.planting)
    if covered > best.covered or (covered == best.covered and ready >= best_ready) {
      best = Choice { draft, pools: @pools, covered }
      best_ready = ready
    }
  }

  best
}

// Schedules the draft's plants again on `unbooked`, ahead of what else the season wants, which is
// all counted as being for `priority`.
fn rescheduled(
  draft: Bookings,
  unbooked: Bookings,
  outlooks: [Outlook],
  stock: [Supply],
  season: Season,
  priority: Priority,
) -> Bookings {
  claim result.is_extension_of(unbooked, season.planting)
  claim if are_from(unbooked.sowings, outlooks) { are_from(result.sowings, outlooks) }

  kept = already_sown(draft, outlooks).map(request => Ranked { request, priority: 1 })
  added = shortfalls(outlooks, draft, stock, season, plants_from_seed)
    .map(it => Ranked { ..it, priority })
  var bookings = copy unbooked
  _ = schedule.by_priority(edit bookings, kept + added, season.planting)
  bookings
}

// Asks again for the plants that the draft has.
fn already_sown(draft: Bookings, outlooks: [Outlook]) -> List<Request> {
  claim every it in result { is_for_one_of(it, outlooks) }

  sown = sown_supplies(outlooks, draft.sowings).filter(supply => supply.plants > 0)
  sown.map(supply => request_for(source_with(outlooks, supply.source_id), supply.plants))
}

// Schedules all that the season wants as a nursery would by hand, without regard to priorities.
fn by_hand(unbooked: Bookings, outlooks: [Outlook], stock: [Supply], season: Season) -> Bookings {
  claim result.is_extension_of(unbooked, season.planting)
  claim if are_from(unbooked.sowings, outlooks) { are_from(result.sowings, outlooks) }

  wanted = shortfalls(outlooks, unbooked, stock, season, plants_from_seed).map(it => it.request)
  var bookings = copy unbooked
  schedule.by_hand(edit bookings, one_for_each_source(wanted, outlooks), season.planting)
  bookings
}

// Joins each source's requests, whatever their priorities, so that its trays of a day are one
// sowing.
fn one_for_each_source(wanted: [Request], outlooks: [Outlook]) -> List<Request> {
  claim every it in result { is_for_one_of(it, outlooks) }

  wanted
    .group_by(it => it.source_id)
    .map(
      (source_id, parts) => request_for(
        source_with(outlooks, source_id),
        parts.sum(it => it.plants),
      )
    )
}

// Sows for the shortfalls, as far as they fit.
fn completed(start: Bookings, outlooks: [Outlook], stock: [Supply], season: Season) -> Bookings {
  claim result.is_extension_of(start, season.planting)
  claim if are_from(start.sowings, outlooks) { are_from(result.sowings, outlooks) }

  // A round's requests all start with the same lead, so another round may find room before it.
  var draft = copy start
  loop {
    wanted = shortfalls(outlooks, draft, stock, season, plants_from_seed)
    if wanted.is_empty() { return draft }
    if schedule.by_priority(edit draft, wanted, season.planting) == 0 { break }
  }

  // There are no more trays for the best seed, but another source's may have room.
  _ = schedule.by_priority(
    edit draft,
    shortfalls(outlooks, draft, stock, season, plants_in_booked_trays),
    season.planting,
  )
  draft
}

fn coverage_by(draft: Bookings, outlooks: [Outlook], stock: [Supply], season: Season) -> Coverage {
  var by_priority: Coverage = [0; 5]
  for allocation in matching.allocate(
    stock + sown_supplies(outlooks, draft.sowings),
    season.needs,
  ) {
    by_priority[allocation.need.priority - 1] += allocation.plants
  }

  by_priority
}
