// Keeps account of a season's seed as it's given to sowings. A source's plants are worked out from
// all that has been sown of it, so they're rounded down once, however many sowings share its seed.
import ./counts { Count, Several }
import ./survival { Rates }

// The seed that one source has for a season.
pub data Seed { count: Count, rates: Rates }

// Both maps are by source.
pub type SeedAccount { pub readonly at_start: Map<Int, Seed>, sown: Map<Int, Count> }
  claim every source_id, seed in @at_start { @sown_of(source_id) <= seed.count }

pub fn SeedAccount.new(take at_start: Map<Int, Seed>) -> SeedAccount {
  SeedAccount { at_start, sown: Map() }
}

pub fn SeedAccount.seed_of(self, source_id: Int) -> Seed {
  @at_start.get(source_id) else panic("each source has a stock of seed")
}

pub fn SeedAccount.sown_of(self, source_id: Int) -> Count { @sown.get(source_id) else 0 }

pub spec fn SeedAccount.has_left(self, source_id: Int, seeds: Int) -> Bool {
  @at_start.get(source_id) is some(seed) and @sown_of(source_id) + seeds <= seed.count
}

// Returns the plants that this many more of a source's seeds would add, as far as it has them.
pub fn SeedAccount.plants_from(self, source_id: Int, seeds: Size) -> Count {
  Seed { count, rates } = @seed_of(source_id)
  sown = @sown_of(source_id)
  rates.plants_from(min(sown + seeds, count)) - rates.plants_from(sown)
}

// Returns the fewest seeds that add this many plants, which have to be within reach.
pub fn SeedAccount.seeds_for(self, source_id: Int, plants: Several) -> Several {
  (rates, sown) = (@seed_of(source_id).rates, @sown_of(source_id))
  rates.seeds_for(rates.plants_from(sown) + plants) - sown
}

pub fn SeedAccount.spend(edit self, source_id: Int, seeds: Count) {
  proved require @has_left(source_id, seeds)

  @sown.get_or_insert(source_id, 0) += seeds
}
