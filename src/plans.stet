// A season's plan. It's worked out afresh from the records each time, and reserves nothing.
part plans/lemmas, plans/terms

import format { Flat }
import json { Json }
import time { Date }
import server/db { Tx }
import server/http { Request }
import server/verbs { Verbs }
import ./access { Worker }
import ./benches
import ./calendar
import ./core/bookings { Sowing }
import ./core/counts { Count }
import ./core/growth { Days }
import ./core/matching { Allocation, Need, Priority }
import ./core/outlook { Outlook, SpeciesRecords }
import ./core/planning { Obstacle, Outcome }
import ./core/window { Window }
import ./nursery { Label, Nursery }
import ./seasons { Season }
import ./sites { Site }

pub fn add_routes(edit router: http.Router<Text>) {
  router.read("GET /seasons/:id/plan", show_plan)
}

// ## Reading the records

pub data Inputs {
  nursery: Nursery,
  bench_trays: Count,
  sites: List<Site>,
  earlier: List<planning.Season>,
  season: planning.Season,
}

pub fn load(edit tx: Tx, id: Int, today: Date) -> Inputs {
  season = seasons.find(edit tx, id)
  planting = season.details.value.planting
  seasons.check_not_over(planting, today)

  var earlier = List<planning.Season>()
  for other in tx.all<Season>("""
    select * from {access.seasons()}
    where planting_ends >= {today} and (planting_ends, id) < ({planting.ends}, {id})
    order by planting_ends, id
    """) {
    earlier.push(with_needs(edit tx, other))
  }

  Inputs {
    nursery: nursery.load(edit tx),
    bench_trays: benches.trays(edit tx),
    sites: tx.all<Site>("select * from {access.sites()} order by id"),
    earlier,
    season: with_needs(edit tx, season),
  }
}

// Loads the season's needs, each with what its site holds of that species as `dispatched`. Only
// dispatches and forwardings have a season. `moved` makes two rows of each: its count for the site
// that got the plants, and minus its count for the site that they left. `held` adds those up by
// site and species. A dispatch has no from_site_id, so its second row matches no need.
fn with_needs(edit tx: Tx, season: Season) -> planning.Season {
  needs = tx.all<Need>("""
    select need.site_id, need.species_id, site.elevation_m as elevation, need.priority, need.plants,
      coalesce(held.plants, 0) as dispatched
    from {access.needs()}
      join {access.sites()} on site.id = need.site_id
      left join (
        select moved.site_id, source.species_id, sum(moved.plants) as plants
        from {access.entries()}
          join {access.batches()} on batch.id = entry.batch_id
          join {access.sources()} on source.id = batch.source_id
          cross join lateral (values (entry.site_id, entry.count), (entry.from_site_id, -entry.count))
            moved (site_id, plants)
        where entry.season_id = {season.id}
        group by moved.site_id, source.species_id
      ) held on held.site_id = need.site_id and held.species_id = need.species_id
    where need.season_id = {season.id}
    order by need.site_id, need.species_id
    """)
  planning.Season { planting: season.details.value.planting, needs }
}

// ## The reply

data SourceShare { source_id: Int, origin: Text, from_stock: Int, from_sowings: Int }

data NeedPlan {
  species_id: Int,
  species: Text,
  priority: Priority,
  plants: Int,
  dispatched: Int,
  from_stock: Int,
  from_sowings: Int,
  uncovered: Int,
  obstacle: Obstacle?,
  allocations: List<SourceShare>,
}

data SitePlan { site: Flat<Site>, needs: List<NeedPlan> }

data PlannedSowing {
  source_id: Int,
  label: Flat<Label>,
  sow_on: Date,
  bag_on: Date,
  ready_on: Date,
  trays: Int,
  seeds: Int,
  plants: Int,
}

data Plan is Json {
  as_of: Date,
  planting: Window,
  bench_trays: Int,
  sites: List<SitePlan>,
  sowings: List<PlannedSowing>,
  overdue_batch_ids: List<Int>,
}

fn show_plan(_: Worker, request: Request, id: Int) -> Plan {
  today = calendar.today()
  inputs = db.snapshot(tx => load(edit tx, id, today))
  request.compute(() => inputs.plan(today))
}

fn Inputs.plan(self, today: Date) -> Plan {
  claim result.as_of == today
    and result.planting == @season.planting
    and result.bench_trays == @bench_trays

  // A site is only sent a source of the species that it needs, whose recorded range it's in.
  claim every listed in result.sites {
    every need in listed.needs {
      need.suits(listed.site.value.id.value, @season.needs, @nursery.species)
    }
  }

  // Each sowing's dates follow from its species' recorded days, and it's ready before planting
  // ends.
  claim every sowing in result.sowings {
    today.day_number() <= sowing.sow_on.day_number()
      and sowing.ready_on.day_number() < @season.planting.ends.day_number()
      and sowing.follows(@nursery.species)
  }

  // By their dates, the sowings fit on the benches beside the batches on record.
  claim every day: Int {
    trays_on(result.sowings, day) == 0
      or trays_on(result.sowings, day)
          + outlook.trays_on_record(@nursery.species, day, today.day_number())
        <= @bench_trays
  }

  // Its totals are the planner's, so what's proved of several plans is true of their replies.
  claim result.has_totals_of(
    planning.plan(@nursery.outlooks(), @bench_trays, @earlier, @season, today)
  )

  outlooks = @nursery.outlooks()
  made = planning.plan(outlooks, @bench_trays, @earlier, @season, today)
  sites = site_plans(@sites, made.outcomes, @nursery)
  sowings = planned_sowings(made.sowings, @nursery)
  proof totals_are_as_planned(made, @season.needs, outlooks)
  Plan {
    as_of: today,
    planting: @season.planting,
    bench_trays: @bench_trays,
    sites,
    sowings,
    overdue_batch_ids: overdue(outlooks, today).sorted(),
  }
}

fn site_plans(sites: [Site], outcomes: [Outcome], names: Nursery) -> List<SitePlan> {
  claim every listed in result { listed.is_from(outcomes) }
  claim every total: Total { total.in_sites(result) == total.in_outcomes(outcomes) }

  var by_site = outcomes.group_by(outcome => outcome.need.site_id), plans = List<SitePlan>()
  proof sites_add_up(outcomes, by_site)
  for site in sites {
    invariant every total: Total {
      total.in_sites(plans) + by_site.entry_list().sum(entry => total.in_outcomes(entry.value))
        == total.in_outcomes(outcomes)
    }

    invariant every id, group in by_site {
      every it in group { outcomes.has(it) and it.need.site_id == id }
    }

    group = by_site.swap_remove(site.id.value) else continue
    needs = group.map(outcome => NeedPlan.of(outcome, names))
    proof needs_add_up(needs, group)
    plans.push(SitePlan { site: Flat(site), needs })
  }

  if not by_site.is_empty() { panic("each need has its site") }
  plans
}

fn planned_sowings(sowings: [Sowing], names: Nursery) -> List<PlannedSowing> {
  claim every planned in result {
    any sowing in sowings { planned.shows(sowing) }
  }

  claim add_up_to(result, sowings)

  in_order = sowings.sorted_by(sowing => (sowing.sow_on, sowing.source_id))
  var planned = List<PlannedSowing>()
  for at, sowing in in_order {
    invariant add_up_to(planned, in_order[..at])

    planned.push(PlannedSowing.of(sowing, names))
  }

  planned
}

// The plan counts on these being bagged today.
fn overdue(outlooks: [Outlook], today: Date) -> List<Int> {
  outlooks.flat_map(source => source.batches.filter_map(batch => {
    if batch.progress.is_overdue(today.day_number()) { some(batch.id) } else { none }
  }))
}

fn shares_of(allocations: [Allocation], names: Nursery) -> List<SourceShare> {
  claim are_shares_of(result, allocations)

  var shares = List<SourceShare>()
  for done, allocation in allocations {
    invariant are_shares_of(shares, allocations[..done])

    source_id = allocation.supply.source_id
    at = shares.find_where(share => share.source_id == source_id) else shares.size
    if at == shares.size {
      shares.push(SourceShare {
        source_id,
        origin: names.label(source_id).origin,
        from_stock: 0,
        from_sowings: 0,
      })
    }

    if allocation.supply.basis is :stock { shares[at].from_stock += allocation.plants }
    if allocation.supply.basis is :sowing { shares[at].from_sowings += allocation.plants }
  }

  shares
}

fn NeedPlan.of(outcome: Outcome, names: Nursery) -> NeedPlan {
  claim result.shows(outcome)

  allocations = shares_of(outcome.allocations, names)
  Need { species_id, priority, plants, dispatched, .. } = outcome.need
  NeedPlan {
    species_id,
    species: names.species_name(species_id),
    priority,
    plants,
    dispatched,
    from_stock: allocations.sum(share => share.from_stock),
    from_sowings: allocations.sum(share => share.from_sowings),
    uncovered: outcome.uncovered,
    obstacle: outcome.obstacle,
    allocations,
  }
}

fn PlannedSowing.of(sowing: Sowing, names: Nursery) -> PlannedSowing {
  claim result.shows(sowing)

  Sowing { source_id, days, sow_on, trays, seeds, plants } = sowing
  PlannedSowing {
    source_id,
    label: Flat(names.label(source_id)),
    sow_on: Date.from_day_number(sow_on),
    bag_on: Date.from_day_number(sow_on + days.on_benches()),
    ready_on: Date.from_day_number(sow_on + days.to_mature()),
    trays,
    seeds,
    plants,
  }
}
