// The days on which a season's planting can be done.
import json { Json }
import sql { Row }
import time { Date }

// Planting has to end within ten years of today. A plan counts the benches for each day until then,
// so this bounds its work.
pub const most_days_ahead = 3653

// It includes both days.
pub data Window { starts: Date, ends: Date } where starts <= ends, "can't end before it starts"
pub Window is Json

pub Window is Row {
  starts as "planting_starts"
  ends as "planting_ends"
}

// A plant has to mature before planting ends, so the last day itself is too late.
pub fn Window.last_ready_day(self) -> Int { @ends.day_number() - 1 }

// The last day on which a plant can mature and be there from the start.
pub fn Window.ready_for_start(self) -> Int { min(@starts.day_number(), @last_ready_day()) }

// A plant is early if it's ready by this day. Once planting has begun, that's today.
pub fn Window.last_early_day(self, today: Int) -> Int { max(@starts.day_number(), today) }
