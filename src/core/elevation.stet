// Where the seedlings of a seed source may be planted.
import json { Json }
import sql { Row }

// Above sea level. This covers all land on which trees grow.
pub type Meters = Int where -500 <= it <= 6000

// It includes both ends.
pub data Range { min: Meters, max: Meters } where min <= max, "min can't be above max"
pub Range is Json

pub Range is Row {
  min as "min_elevation_m"
  max as "max_elevation_m"
}

pub fn Range.includes(self, elevation: Meters) -> Bool { @min <= elevation <= @max }

expect [1999, 2000, 2400, 2401].map(at => Range { min: 2000, max: 2400 }.includes(at))
  == [false, true, true, false]
