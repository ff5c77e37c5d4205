// Chooses what to sow for a season. A draft is the bookings for one way to do that, and the search
// makes several and keeps the best.
part of planning

// The needs to serve, and what there is to serve them with.
data Search {
  unbooked: read Bookings,  // The season's trays and seed, before anything is sown.
  outlooks: [Outlook],
  stock: [Supply],  // It lists every source, even if it has none.
  planting: Window,
  needs: [Need],
}

fn Search.new(unbooked: Bookings, outlooks: [Outlook], stock: [Supply], season: Season) -> Search {
  Search { unbooked, outlooks, stock, planting: season.planting, needs: season.needs }
}

// The best draft that has been found so far, and what it covers.
data Choice { draft: Bookings, covered: Coverage }

// A sowing for an urgent site may only serve to free stock for one that can wait, so a request's
// priority doesn't say who gains by it. Whole drafts are compared instead, as the needs are added a
// priority at a time. A step isn't given the later needs, since it has to make the same plan as if
// they weren't listed.
fn Search.by_priority(self) -> Choice {
  claim @is_draft(result.draft)

  var best = Choice { draft: @unbooked, covered: [0; 5] }, pools = List<Need>()
  for priority in 1..6 {
    added = matching.pool(@stock, @needs_of(priority))
    if added.is_empty() { continue }
    pools.append(added)
    best = Search { ..self, needs: pools }.improve(best, priority)
  }

  best
}

fn Search.needs_of(self, priority: Priority) -> List<Need> {
  @needs.filter(need => need.priority == priority)
}

// Improves on the choice that was made before the needs of this priority were added.
fn Search.improve(self, before: Choice, priority: Priority) -> Choice {
  claim result.covered >= before.covered
  claim if @is_draft(before.draft) { @is_draft(result.draft) }

  // Leaving the sowings in place can only add plants, so one of these covers as much as before.
  drafts = @drafts_from(before.draft, [:afresh, :rescheduled(priority), :in_place, :by_hand])
  var best = @best_of(drafts, before)
  if @shortfalls(best.draft, plants_from_seed).is_empty() { return best }

  // The benches are short, so choose the seed again and sow what else fits, for as long as that
  // covers more. Any of the drafts may only have lost for the seed that it happened to sow.
  var draft = @best_of(drafts.map(it => @resown(it)), best).draft
  var starts: List<Start> = [:rescheduled(priority), :in_place, :part_by_hand]
  loop {
    invariant if @is_draft(before.draft) { @is_draft(best.draft) and @is_draft(draft) }

    next = @best_of(@drafts_from(draft, starts), best)
    if next.covered == best.covered { return best }
    best = next
    draft = @resown(best.draft)

    // It's only rescheduled once, since repeating that can gain just a single tray each time.
    starts = [:in_place, :part_by_hand]
  }
}

// Takes the best of the drafts, unless they all cover less than the choice `so_far`. Being ready as
// planting starts settles a tie. Going backward, the first of them wins the rest.
fn Search.best_of(self, drafts: [Bookings], so_far: Choice) -> Choice {
  claim result.covered >= so_far.covered
  claim identical(result.draft, so_far.draft)
    or any draft in drafts { identical(result.draft, draft) }

  var best = copy so_far, best_ready = 0
  for draft in reverse drafts {
    (covered, ready) = (@coverage_by(draft), draft.ready_at_start(@planting))
    if covered > best.covered or (covered == best.covered and ready >= best_ready) {
      best = Choice { draft, covered }
      best_ready = ready
    }
  }

  best
}

fn Search.coverage_by(self, draft: Bookings) -> Coverage {
  var covered: Coverage = [0; 5]
  for allocation in matching.allocate(@supplies_with(draft), @needs) {
    covered[allocation.need.priority - 1] += allocation.plants
  }

  covered
}

fn Search.supplies_with(self, draft: Bookings) -> List<Supply> {
  @stock + sown_supplies(@outlooks, draft.sowings)
}
