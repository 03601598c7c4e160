// A notice, as staff write it.
import json { Json }
import time
import unicode

pub type Title = Text
  where it.size <= 400 and unicode.display_width(it) <= 40 and is_visible(it) and is_printable(it),
    "must be one line of 1 to 40 characters"

pub type Body = Text
  where it.size <= 2_000 and is_visible(it) and it.lines().all(line => is_printable(line)),
    "must be printable text of 1 to 2,000 bytes"

fn is_visible(text: Str) -> Bool {
  text.chars.any(c => not c.is_space() and unicode.char_width(c) > 0)
}

// Some marks can be piled onto one character without end, and then it wouldn't fit on any line.
fn is_printable(line: Str) -> Bool {
  not line.chars.any(c => c.is_unsafe_to_print())
    and unicode.graphemes(line).all(character => unicode.display_width(character) <= 16)
}

// A day in the building's time zone.
pub type Day = time.Date where 2000 <= it.year <= 2999, "must be in the years 2000 to 2999"

pub type Floor = Int where -20 <= it <= 200
pub type Floors = Set<Floor> where not it.is_empty(), "must name a floor, or be left out for all"
pub type Urgency = routine | urgent

pub data Notice is Json {
  title: Title,
  body: Body,
  first_day: Day,
  last_day: Day,
  floors: Floors?,  // None is the whole building.
  urgency: Urgency = :routine,
} where first_day <= last_day, "first_day can't be after last_day"

pub spec fn Notice.affects(self, floor: Floor) -> Bool {
  if @floors is some(listed) { listed.has(floor) } else { true }
}
