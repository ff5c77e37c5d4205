// The people who plant in a season, and what they can get through.
import json { Json }
import sql { Row }
import time { Date }
import ./counts { Several }

// There's no limit if `plants_per_day` is none.
pub data Crew is Json, Row { plants_per_day: Several? = none, days_off: List<Date> = [] }
