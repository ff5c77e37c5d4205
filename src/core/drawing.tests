// What the tests on drawn nurseries share. Each says for itself what its nurseries are like.
import random { Rng }
import ./counts { Count }
import ./growth { Days, Estimates }
import ./outlook { Outlook, SourceRecords, SpeciesRecords }
import ./planning { Plan, Season }
import ./samples { day }

// The numbers from `low` to `high`, both included, that are a multiple of `step` apart.
pub data Choices { low: Int, high: Int, step: Int }

pub fn between(low: Int, high: Int, step: Int = 1) -> Choices { Choices { low, high, step } }
pub fn exactly(number: Int) -> Choices { between(number, number) }

fn Choices.draw(self, edit rng: Rng) -> Int {
  if @low == @high { return @low }
  @low + @step * rng.between(0, (@high - @low) / @step)
}

// What a test's species can be like. Nine in ten survive their trays.
pub data SpeciesChoices {
  sources_each: Size,
  germination_days: Choices,
  tray_days: Choices,
  bag_days: Choices,
  seeds_per_tray: Choices,
  germination_percent: Choices,
  bag_percent: Choices,
}

// Draws species 0, 1 and so on. `draw_source` is given each source's id, which is also its position
// in the result. origins.tests pins a seed, so keep the order of the draws.
pub fn random_species(
  edit rng: Rng,
  count: Size,
  choices: SpeciesChoices,
  draw_source: fn(edit Rng, Int) -> SourceRecords,
) -> List<Outlook> {
  var outlooks = List<Outlook>()
  for id in 0..count {
    sources = List.filled_by(choices.sources_each, at => draw_source(edit rng, outlooks.size + at))
    days = Days {
      germination: choices.germination_days.draw(edit rng),
      trays: choices.tray_days.draw(edit rng),
      bags: choices.bag_days.draw(edit rng),
    }

    seeds_per_tray = choices.seeds_per_tray.draw(edit rng)
    estimates = Estimates {
      germination: choices.germination_percent.draw(edit rng),
      trays: 90,
      bags: choices.bag_percent.draw(edit rng),
    }

    outlooks.append(outlook.assess(SpeciesRecords { id, days, seeds_per_tray, estimates, sources }))
  }

  outlooks
}

// Its seasons are in the order in which they end, and `today` is counted as `samples.day` counts.
pub data Nursery { outlooks: List<Outlook>, trays: Count, seasons: List<Season>, today: Int }

pub fn Nursery.plan(self, at: Size) -> Plan {
  planning.plan(@outlooks, @trays, @seasons[..at], @seasons[at], day(@today))
}

pub fn Nursery.earlier_plans(self, at: Size) -> List<Plan> {
  List.filled_by(at, turn => @plan(turn))
}
