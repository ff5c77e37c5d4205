// The days on which a season's planting can be done.
import json { Json }
import sql { Row }
import time { Date }

// It includes both days.
pub data Window { starts: Date, ends: Date } where starts <= ends, "can't end before it starts"
pub Window is Json

pub Window is Row {
  starts as "planting_starts"
  ends as "planting_ends"
}
