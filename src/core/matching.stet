// Matches plants to the sites that they suit. It's solved as a flow of least cost, because giving
// each site the first source that fits can use up the only one that suits another.
import graph
import sql { Row }
import ./counts { Count, Several }
import ./elevation { Meters }
import ./survival { Share }

// When plants are short, 1 is served first.
pub type Priority = Int where 1 <= it <= 5

// The plants that are covered at each of priorities 1 to 5. These compare by their first
// difference, so a plant at a better priority counts above any number at a worse one.
pub type Coverage = [Int; 5]

// The plants of one species that a site needs in a season.
pub data Need is Row {
  site_id: Int,
  species_id: Int,
  elevation: Meters,
  priority: Priority,
  plants: Several,
  // What the site holds: all that was dispatched or forwarded to it, less what it has forwarded.
  dispatched: Size,
}

pub fn Need.outstanding(self) -> Count { max(@plants - @dispatched, 0) }

// Plants are growing already, or come from a sowing that has its bench space, or could be raised
// from seed, of which this share would get through.
pub type Basis = stock | sowing | seed(Share)

// The cheapest is used first.
fn Basis.cost(self) -> u32 {
  match self {
    :stock => 0
    :sowing => 1
    :seed(share) => u32(2 + survival.whole - share)
  }
}

pub data Supply {
  source_id: Int,
  species_id: Int,
  range: elevation.Range,
  basis: Basis,
  plants: Count,
  is_late: Bool = false,  // They aren't there from the start of planting.
}

// Only this module can make one, so every plan is made of these.
pub type Allocation {
  pub readonly supply: Supply,
  pub readonly need: Need,
  pub readonly plants: Several,
}
  // Seedlings go only to a site that wants their species, and is within their source's range.
  claim @supply.species_id == @need.species_id
  claim @supply.range.min <= @need.elevation <= @supply.range.max

fn Supply.suits(self, need: Need) -> Bool {
  @species_id == need.species_id and @range.includes(need.elevation)
}

// Fills as much of the needs as can be filled. Where there's a choice, it uses the cheaper supply,
// and serves the need with the better priority, and then the site that was added first. Any
// choice that's left keeps late plants out, or else gives them to the worse priorities.
pub fn allocate(supplies: [Supply], needs: [Need]) -> List<Allocation> {
  claim is_within(result, supplies)

  var allocations = List<Allocation>(), unused = copy supplies
  for same_species in needs
      .sorted_by(need => (need.species_id, need.priority, need.site_id))
      .chunks_by(need => need.species_id) {
    invariant every supply in unused { supplies.has(supply) }
    invariant every source_id: Int {
      every basis: Basis {
        given(allocations, source_id, basis) + offered(unused, source_id, basis)
          <= offered(supplies, source_id, basis)
      }
    }

    species_id = same_species[0].species_id
    usable = unused.filter(supply => supply.species_id == species_id and supply.plants > 0)
    unused.retain(supply => supply.species_id != species_id)
    allocations.append(allocate_in_order(usable, same_species))
  }

  allocations
}

// The allocations are of these supplies, and give out no more than those have.
pub spec fn is_within(allocations: [Allocation], supplies: [Supply]) -> Bool {
  (every allocation in allocations { supplies.has(allocation.supply) }) and every source_id: Int {
    every basis: Basis {
      given(allocations, source_id, basis) <= offered(supplies, source_id, basis)
    }
  }
}

pub spec fn given(allocations: [Allocation], source_id: Int, basis: Basis) -> Int {
  allocations.sum(it => if it.supply.source_id == source_id and it.supply.basis == basis {
    it.plants
  } else {
    0
  })
}

pub spec fn offered(supplies: [Supply], source_id: Int, basis: Basis) -> Int {
  supplies.sum(it => if it.source_id == source_id and it.basis == basis { it.plants } else { 0 })
}

// Adds together the needs that have the same priority and suit the same supplies, each under its
// first site. They can be filled just as far, and thousands of sites are much quicker to match.
pub fn pool(supplies: [Supply], needs: [Need]) -> List<Need> {
  // No plant is lost or added, or moves to another priority or to a site that other supplies suit.
  claim every model: Need {
    wanted_like(model, result, supplies) == wanted_like(model, needs, supplies)
  }

  claim if needs.is_empty() { result.is_empty() }

  var pools = List<Need>(), latest = Map<(Priority, List<Bool>), Size>()
  for done, need in needs {
    invariant every pool in pools { pool.dispatched == 0 }
    invariant every key, at in latest {
      at < pools.size
        and key.0 == pools[at].priority
        and key.1.size == supplies.size
        and every i, supply in supplies { key.1[i] == could_go_to(supply, pools[at]) }
    }

    invariant every model: Need {
      wanted_like(model, pools, supplies) == wanted_like(model, needs[..done], supplies)
    }

    plants = Several.of(need.outstanding()) else continue
    kind = (need.priority, supplies.map(supply => supply.suits(need)))
    if latest.get(kind) is some(at) and Several.of(pools[at].plants + plants) is some(total) {
      pools[at].plants = total
    } else {
      latest[kind] = pools.size
      pools.push(Need { ..need, plants, dispatched: 0 })
    }
  }

  pools
}

// The plants that are still wanted by the needs that have the model's priority and its choice of
// supplies.
pub spec fn wanted_like(model: Need, needs: [Need], supplies: [Supply]) -> Int {
  needs.sum(need => if are_alike(need, model, supplies) {
    max(need.plants - need.dispatched, 0)
  } else {
    0
  })
}

spec fn are_alike(a: Need, b: Need, supplies: [Supply]) -> Bool {
  a.priority == b.priority
    and every supply in supplies { could_go_to(supply, a) == could_go_to(supply, b) }
}

spec fn could_go_to(supply: Supply, need: Need) -> Bool {
  supply.species_id == need.species_id and supply.range.min <= need.elevation <= supply.range.max
}

fn allocate_in_order(supplies: [Supply], needs: [Need]) -> List<Allocation> {
  claim is_within(result, supplies)

  var pairs = List<(Size, Size)>()
  for from, supply in supplies {
    for to, need in needs {
      if supply.suits(need) { pairs.push((from, to)) }
    }
  }

  // What's left is a Count, so a flow that gave out too much would stop here.
  var unused = copy supplies
  var unfilled: List<Count> = needs.map(need => need.outstanding())
  var allocations = List<Allocation>()
  for at, flow in flows_between(supplies, needs, pairs) {
    invariant every source_id: Int {
      every basis: Basis {
        given(allocations, source_id, basis) + offered(unused, source_id, basis)
          == offered(supplies, source_id, basis)
      }
    }

    plants = Several.of(flow) else continue
    (from, to) = pairs[at]
    unused[from].plants -= plants
    unfilled[to] -= plants
    allocations.push(Allocation { supply: supplies[from], need: needs[to], plants })
  }

  allocations
}

// Returns how many plants go from the supply to the need of each pair.
fn flows_between(supplies: [Supply], needs: [Need], pairs: [(Size, Size)]) -> List<u32> {
  // The nodes are the supplies, the needs, the nursery and the forest, in that order.
  nursery = supplies.size + needs.size
  forest = nursery + 1
  var edges = List<Edge>()
  for (from, to) in pairs {
    cost = if supplies[from].is_late { cost_of_being_late(needs[to].priority) } else { 0 }
    edges.push(Edge { from, to: supplies.size + to, capacity: needs[to].outstanding(), cost })
  }

  // A chain of exchanges passes each late supply once at most, so it saves less than this. Lateness
  // therefore never decides how far a need is filled, or how much stock is used.
  weight = u32(supplies.count(supply => supply.is_late)) * cost_of_being_late(1) + 1
  for at, supply in supplies {
    cost = supply.basis.cost() * weight
    edges.push(Edge { from: nursery, to: at, capacity: supply.plants, cost })
  }

  for rank, need in needs {
    edges.push(Edge {
      from: supplies.size + rank,
      to: forest,
      capacity: need.outstanding(),
      cost: u32(rank) * weight,
    })
  }

  network = graph.Network.from_edges(forest + 1, edges.map(edge => (edge.from, edge.to)))
    else panic("each edge joins two nodes")
  (capacities, costs) = (edges.map(edge => u32(edge.capacity)), edges.map(edge => edge.cost))
  flow = network.min_cost_flow(nursery, forest, capacities, costs, Int.max_value())
  copy flow.edge_flows[..pairs.size]
}

fn cost_of_being_late(priority: Priority) -> u32 { u32(6 - priority) }

data Edge { from: Int, to: Int, capacity: Count, cost: u32 }
