// The building's days, which begin at midnight in its own time zone.
import settings
import time
import tzdata
import zone { Zone }

pub fn zone_from_settings() -> Zone {
  named = settings.parsed("TIME_ZONE", name => tzdata.load(name), "a zone such as Europe/Oslo")
  named else Zone.new_utc().named("UTC")
}

pub fn building_zone() -> Frozen<Zone> { settings.Given<Zone>.get() }

pub fn day_at(moment: Moment) -> time.Date { building_zone().to_local(moment).date }
