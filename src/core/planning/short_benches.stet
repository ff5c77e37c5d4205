// Gets more from benches that can't hold all that a season wants. A draft asks for the seed with
// the best yield as if there were trays for all of it, so what fits of it may not be what gives
// most.
part of planning

// ## Sowing the part that fits

// Asks again for the draft's plants, and for as much of what it lacks as fits beside them by hand.
// Returns none if no more fits.
fn Search.with_part_that_fits(self, draft: Bookings) -> List<Request>? {
  kept = @already_sown(draft)
  wanted = @shortfalls(draft, plants_from_seed).sorted_by(it => it.priority)

  // Each species has its own search, since more of one may fit when no more of another does.
  var fitting = copy kept
  for _, alike in wanted.group_by(it => (it.priority, it.request.days)) {
    fitting.append(@part_that_fits(alike.map(it => it.request), fitting))
  }

  if fitting.size > kept.size { some(fitting) } else { none }
}

// Returns a part of what's wanted that fits by hand beside what's kept, where one more plant
// wouldn't. Adding a tray at a time stops at the first such part, so this one is at least as large.
fn Search.part_that_fits(self, wanted: [Request], kept: [Request]) -> List<Request> {
  if not schedule.fits_by_hand(@unbooked, kept + first_plants(wanted, 1), @planting) { return [] }

  var fitting = 1, too_many = wanted.sum(it => it.plants) + 1
  while too_many - fitting > 1 {
    middle = (fitting + too_many) / 2
    if schedule.fits_by_hand(@unbooked, kept + first_plants(wanted, middle), @planting) {
      fitting = middle
    } else {
      too_many = middle
    }
  }

  first_plants(wanted, fitting)
}

// Returns the requests as far as they add up to this many plants.
fn first_plants(wanted: [Request], total: Int) -> List<Request> {
  var first = List<Request>(), left = total
  for it in wanted {
    plants = Several.of(min(it.plants, left)) else break
    first.push(Request { ..it, plants })
    left -= plants
  }

  first
}

// ## Choosing the seed again

// Gives each species' trays to the seed that covers most, and frees those that it then doesn't
// need.
fn Search.resown(self, draft: Bookings) -> Bookings {
  claim if @is_draft(draft) { @is_draft(result) }

  var best = copy draft
  for species_id, needs in @needs.group_by(need => need.species_id) {
    sources = @outlooks.filter(source => source.species_id == species_id)
    own = draft.sowings.filter(sowing => is_of(sowing, sources))
    first_day = own.map(sowing => sowing.sow_on).min() else continue
    wanted = Search { ..self, outlooks: sources, needs }.better_seed(draft) else continue

    others = best.sowings.filter(sowing => not is_of(sowing, sources))
    (changed, all_fit) = @rebooked(others, wanted, first_day)

    // It all fits where the old trays were, unless a tray is too small to give a whole plant.
    if all_fit or @coverage_by(changed) > @coverage_by(best) { best = changed }
  }

  best
}

fn is_of(sowing: Sowing, sources: [Outlook]) -> Bool {
  sources.any(source => source.source_id == sowing.source_id)
}

// Returns what to sow in the draft's trays instead, or none if that would gain nothing. This search
// has to be of just one species' sources and needs.
fn Search.better_seed(self, draft: Bookings) -> List<Request>? {
  candidates = @outlooks.map(source => @candidate(source, draft))
  most = try sharing.improve(candidates, @outlooks[0].seeds_per_tray, @needs)
  wanted = @shortfalls(@unbooked, (source, _) => {
    most.get(source.source_id) else panic("each source was a candidate")
  })

  wanted.map(it => it.request)
}

fn Search.candidate(self, source: Outlook, draft: Bookings) -> sharing.Candidate {
  id = source.source_id
  sharing.Candidate {
    id,
    range: source.range,
    stock: @stock.filter(it => it.source_id == id).sum(it => it.plants),
    seed: draft.seed.seed_of(id),
    trays: draft.sowings.filter(it => it.source_id == id).sum(it => it.trays),
  }
}

// Books the `kept` sowings on their own days, and then what's wanted from `first_day` on. Also
// returns whether all that's wanted fitted.
fn Search.rebooked(self, kept: [Sowing], wanted: [Request], first_day: Int) -> (Bookings, Bool) {
  claim @is_draft(result.0)

  var draft = copy @unbooked, unplaced = 0
  for sowing in kept {
    _ = draft.place(request_for(@source(sowing.source_id), sowing.plants), sowing.sow_on, @planting)
  }

  for request in @one_for_each_source(wanted) {
    unplaced += request.plants - draft.place(request, first_day, @planting)
  }

  (draft, unplaced == 0)
}
