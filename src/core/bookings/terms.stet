// What the claims about bookings mean. None of this runs, so it's kept apart from the code that it
// judges.
part of bookings

pub spec fn trays_taken(sowings: [Sowing], day: Int) -> Int {
  sowings.sum(sowing => trays_on(day, sowing))
}

pub spec fn trays_on(day: Int, sowing: Sowing) -> Int {
  bag_on = sowing.sow_on + sowing.days.germination + sowing.days.trays
  if sowing.sow_on <= day <= bag_on { sowing.trays } else { 0 }
}

pub spec fn is_in_time(sowing: Sowing, today: Int, planting: Window) -> Bool {
  ready_on = sowing.sow_on + sowing.days.germination + sowing.days.trays + sowing.days.bags
  today <= sowing.sow_on and ready_on < planting.ends.day_number()
}

pub spec fn seeds_sown(sowings: [Sowing], source_id: Int) -> Int {
  sowings.sum(sowing => if sowing.source_id == source_id { sowing.seeds } else { 0 })
}

pub spec fn plants_sown(sowings: [Sowing], source_id: Int) -> Int {
  sowings.sum(sowing => if sowing.source_id == source_id { sowing.plants } else { 0 })
}

// The sowing takes the request's days, and has trays for its seeds.
pub spec fn Sowing.answers(self, request: Request) -> Bool {
  @source_id == request.source_id
    and @days == request.days
    and @seeds <= @trays * request.seeds_per_tray
}

// These bookings come from the same trays and seed as `earlier`, and have gained no sowing that
// isn't in time for the season.
pub spec fn Bookings.is_extension_of(self, earlier: Bookings, planting: Window) -> Bool {
  @today == earlier.today
    and @room == earlier.room
    and identical(@seed.at_start, earlier.seed.at_start)
    and if earlier.are_in_time(planting) { @are_in_time(planting) }
}

spec fn Bookings.are_in_time(self, planting: Window) -> Bool {
  every sowing in @sowings { is_in_time(sowing, @today, planting) }
}

// Each sowing that's new or has grown answers one of the requests.
pub spec fn Bookings.has_only_added(self, earlier: Bookings, requests: [Request]) -> Bool {
  every sowing in @sowings {
    earlier.sowings.has(sowing) or any request in requests { sowing.answers(request) }
  }
}
