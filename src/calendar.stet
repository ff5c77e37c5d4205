// The date at the nursery. In Mexico's evening, it's already tomorrow in UTC.
import error
import settings
import time { Date }
import tzdata
import zone { Zone }
import server/config

pub fn zone_from_settings() -> Zone {
  name = settings.text("TIME_ZONE") else "America/Mexico_City"
  tzdata.load(name) else fail config.invalid("TIME_ZONE", "it isn't the name of a time zone")
}

pub fn today() -> Date { settings.Given<Zone>.get().to_local(Clock.now()).date }

// Workers record what has happened, so a date in the future is a mistake.
pub fn check_not_future(field: Str, date: Date) {
  if date > today() {
    fail error.with_field(error.bad_request("can't be in the future"), field)
  }
}
