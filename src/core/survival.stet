// Learns what share of the plants get through a stage.
import ./counts { Count, Several }
import ./growth { Percent }

// A share, in hundredths of a percent.
pub const whole = 10_000
pub type Share = Int where 0 <= it <= whole

pub fn from_percent(percent: Percent) -> Share { percent * 100 }

// Rounds down, so that no plant is counted on that may not be there.
pub fn share_of(count: Count, share: Share) -> Count {
  claim result <= count

  count * share / whole
}

// What is known of one batch in one stage.
pub data Observation {
  entered: Count,
  alive: Count,    // It includes those that have moved on.
  watched: Share,  // How much of the stage had passed when they were last checked.
} where alive <= entered

// The part of a stage that nobody has watched is expected to take its share of the usual losses.
pub fn loss_after(watched: Share, usual: Share) -> Share {
  (whole - usual) * (whole - watched) / whole
}

// Returns how many will have got through by the end.
fn Observation.survivors(self, usual: Share) -> Count {
  claim result <= @alive

  share_of(@alive, whole - loss_after(@watched, usual))
}

// A batch that's halfway through the stage counts as half as many plants, so young batches, which
// haven't had time to lose any, don't flatter the rate.
fn Observation.weight(self) -> Count { share_of(@entered, @watched) }

// The expectation counts as this many plants, so that a handful can't overturn it.
const weight_of_expectation = 100

pub data Learned { survival: Share, plants_observed: Int }

pub fn learn(expected: Share, observations: [Observation]) -> Learned {
  var plants_observed = 0, total = weight_of_expectation * expected
  for seen in observations {
    if seen.entered == 0 { continue }
    plants_observed += seen.weight()
    total += seen.weight() * (seen.survivors(expected) * whole / seen.entered)
  }

  Learned { survival: total / (weight_of_expectation + plants_observed), plants_observed }
}

// The share that gets through each stage.
pub data Rates { germination: Share, trays: Share, bags: Share }

pub fn Rates.plants_from(self, seeds: Count) -> Count {
  claim result <= seeds

  share_of(share_of(share_of(seeds, @germination), @trays), @bags)
}

// Returns the fewest seeds that give this many plants, which have to be within reach.
pub fn Rates.seeds_for(self, plants: Several) -> Int {
  claim every seeds: Count { (@plants_from(seeds) >= plants) == (seeds >= result) }

  needed_for(needed_for(needed_for(plants, @bags), @trays), @germination)
}

fn needed_for(count: Int, share: Share) -> Int {
  claim every entered: Count { (share_of(entered, share) >= count) == (entered >= result) }

  (count * whole).ceil_div(share)
}
