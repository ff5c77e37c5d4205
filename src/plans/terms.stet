// What the claims about a plan's reply mean. None of this runs.
part of plans

// `needs` has the site's elevation.
spec fn NeedPlan.suits(self, site_id: Int, needs: [Need], records: [SpeciesRecords]) -> Bool {
  any need in needs {
    need.site_id == site_id and need.species_id == @species_id and every share in @allocations {
      any species in records {
        species.id == @species_id and any source in species.sources {
          source.id == share.source_id and source.range.min <= need.elevation <= source.range.max
        }
      }
    }
  }
}

spec fn PlannedSowing.follows(self, records: [SpeciesRecords]) -> Bool {
  any species in records {
    (any source in species.sources { source.id == @source_id })
      and @takes(species.days)
      and @seeds <= @trays * species.seeds_per_tray
  }
}

spec fn PlannedSowing.takes(self, days: Days) -> Bool {
  @bag_on.day_number() == @sow_on.day_number() + days.germination + days.trays
    and @ready_on.day_number() == @bag_on.day_number() + days.bags
}

spec fn PlannedSowing.shows(self, sowing: Sowing) -> Bool {
  @source_id == sowing.source_id
    and @sow_on.day_number() == sowing.sow_on
    and @takes(sowing.days)
    and @trays == sowing.trays
    and @seeds == sowing.seeds
    and @plants == sowing.plants
}

spec fn trays_on(sowings: [PlannedSowing], day: Int) -> Int {
  sowings.sum(it => if it.sow_on.day_number() <= day <= it.bag_on.day_number() {
    it.trays
  } else {
    0
  })
}

spec fn SitePlan.is_from(self, outcomes: [Outcome]) -> Bool {
  every need in @needs {
    any outcome in outcomes {
      outcome.need.site_id == @site.value.id.value and need.shows(outcome)
    }
  }
}

spec fn NeedPlan.shows(self, outcome: Outcome) -> Bool {
  @species_id == outcome.need.species_id and every share in @allocations {
    any it in outcome.allocations { it.supply.source_id == share.source_id }
  }
}

proof fn sites_suit_records(
  sites: [SitePlan],
  outcomes: [Outcome],
  needs: [Need],
  outlooks: [Outlook],
  records: [SpeciesRecords],
) {
  require outlook.are_of(outlooks, records) and planning.meets(outcomes, needs, outlooks)
  require every listed in sites { listed.is_from(outcomes) }
  claim every listed in sites {
    every need in listed.needs { need.suits(listed.site.value.id.value, needs, records) }
  }
}

proof fn sowings_follow_records(
  planned: [PlannedSowing],
  sowings: [Sowing],
  outlooks: [Outlook],
  records: [SpeciesRecords],
) {
  require outlook.are_of(outlooks, records) and planning.are_from(sowings, outlooks)
  require every it in planned {
    any sowing in sowings { it.shows(sowing) }
  }

  claim every it in planned { it.follows(records) }
}
