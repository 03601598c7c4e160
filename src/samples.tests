// Dates and notices for the tests that have no server.
import time { Date }
import tzdata
import zone { Zone }
import ./notices { Body, Floors, Notice, Title, Urgency }

pub fn march(day: Int) -> Date { Date.of(2027, 3, day) else panic("no such day") }

pub fn zone_named(name: Str) -> Zone { tzdata.load(name) else panic("no such zone") }

// A notice that runs from one day of March 2027 to another.
pub fn sample_notice(
  title: Title = "T",
  body: Body = "Hi",
  first: Int = 1,
  last: Int = 4,
  floors: Floors? = none,
  urgency: Urgency = :routine,
) -> Notice {
  Notice { title, body, first_day: march(first), last_day: march(last), floors, urgency }
}
