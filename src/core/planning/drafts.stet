// Makes the drafts that the search compares. Each is started in its own way, and then completed.
part of planning

// ## Starting and completing a draft

// The ways to start a new draft, given an earlier one.
type Start =
  | afresh                 // Nothing is sown yet.
  | in_place               // The earlier sowings stay where they are.
  | rescheduled(Priority)  // They move to make room for needs of this priority.
  | by_hand                // All that's wanted is scheduled as a nursery would by hand.
  | part_by_hand           // So are the earlier sowings, and as much more as then fits.

// Returns a draft for each of the starts that's of any use, in the same order.
fn Search.drafts_from(self, earlier: Bookings, starts: [Start]) -> List<Bookings> {
  claim if @is_draft(earlier) {
    every draft in result { @is_draft(draft) }
  }

  var drafts = List<Bookings>()
  for start in starts {
    draft = @started(earlier, start) else continue
    drafts.push(@completed(draft))
  }

  drafts
}

fn Search.started(self, earlier: Bookings, start: Start) -> Bookings? {
  claim if @is_draft(earlier) and result is some(draft) { @is_draft(draft) }

  match start {
    :afresh => copy @unbooked
    :in_place => copy earlier
    :rescheduled(priority) => @rescheduled(earlier, priority)
    :by_hand => @by_hand(@shortfalls(@unbooked, plants_from_seed).map(it => it.request))
    :part_by_hand => @by_hand(try @with_part_that_fits(earlier))
  }
}

// Schedules the draft's plants again, along with what else is wanted. They go first, so they count
// as priority 1, and all the rest counts as being for `priority`.
fn Search.rescheduled(self, earlier: Bookings, priority: Priority) -> Bookings {
  claim @is_draft(result)

  kept = @already_sown(earlier).map(request => Ranked { request, priority: 1 })
  added = @shortfalls(earlier, plants_from_seed).map(it => Ranked { ..it, priority })
  var draft = copy @unbooked
  _ = schedule.by_priority(edit draft, kept + added, @planting)
  draft
}

fn Search.by_hand(self, wanted: [Request]) -> Bookings {
  claim @is_draft(result)

  var draft = copy @unbooked
  schedule.by_hand(edit draft, @one_for_each_source(wanted), @planting)
  draft
}

// Sows for the shortfalls, as far as they fit.
fn Search.completed(self, take draft: Bookings) -> Bookings {
  // It builds on its start just as any draft builds on the unbooked trays.
  claim Search { ..self, unbooked: old draft }.is_draft(result)

  // A round's requests all start with the same lead, so another round may find room before it.
  loop {
    wanted = @shortfalls(draft, plants_from_seed)
    if wanted.is_empty() { return draft }
    if schedule.by_priority(edit draft, wanted, @planting) == 0 { break }
  }

  // There are no more trays for the best seed, but another source's may have room.
  wanted = @shortfalls(draft, plants_in_booked_trays)
  _ = schedule.by_priority(edit draft, wanted, @planting)
  draft
}

// ## What to ask of the seed

// Returns what the draft still lacks. It matches the needs as if each source's seed could give its
// `most` plants, and asks for the part that gets used. So the stock goes to the sites that no seed
// could serve.
fn Search.shortfalls(self, draft: Bookings, most: fn(Outlook, Bookings) -> Count) -> List<Ranked> {
  claim every it in result { is_for_one_of(it.request, @outlooks) }

  seed = @outlooks.filter_map(source => {
    if not can_mature(source, @planting, draft.today) { return none }
    share = source.rates().plants_from(survival.whole)
    supply(source, :seed(share), most(source, draft))
  })

  var wanted = Map<(Int, Priority), Int>()
  for allocation in matching.allocate(@supplies_with(draft) + seed, @needs) {
    if allocation.supply.basis is :seed(_) {
      wanted.get_or_insert(
        (allocation.supply.source_id, allocation.need.priority),
        0,
      ) += allocation.plants
    }
  }

  wanted.map(((source_id, priority), plants) => {
    Ranked { request: request_for(@source(source_id), plants), priority }
  })
}

fn can_mature(source: Outlook, planting: Window, today: Int) -> Bool {
  today <= last_sowing_day(source.days, planting)
}

fn plants_from_seed(source: Outlook, draft: Bookings) -> Count {
  draft.seed.plants_from(source.source_id, counts.most)
}

fn plants_in_booked_trays(source: Outlook, draft: Bookings) -> Count {
  draft.seed.plants_from(source.source_id, draft.room_in_trays(request_for(source, counts.most)))
}

// Asks again for the plants that the draft has.
fn Search.already_sown(self, draft: Bookings) -> List<Request> {
  claim every it in result { is_for_one_of(it, @outlooks) }

  sown = sown_supplies(@outlooks, draft.sowings).filter(supply => supply.plants > 0)
  sown.map(supply => request_for(@source(supply.source_id), supply.plants))
}

// Joins each source's requests, so that its trays of a day are one sowing.
fn Search.one_for_each_source(self, wanted: [Request]) -> List<Request> {
  claim every it in result { is_for_one_of(it, @outlooks) }

  wanted
    .group_by(it => it.source_id)
    .map((source_id, parts) => request_for(@source(source_id), parts.sum(it => it.plants)))
}

fn Search.source(self, source_id: Int) -> read Outlook {
  claim @outlooks.has(result)

  @outlooks.first_where(it => it.source_id == source_id) else panic("it supplied the seed")
}

fn request_for(source: Outlook, plants: Count) -> Request {
  Outlook { source_id, days, seeds_per_tray, .. } = source
  Request { source_id, days, seeds_per_tray, plants }
}
