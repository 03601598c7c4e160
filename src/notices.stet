// A notice, as staff write it.
import error
import json { Json }
import time
import unicode
import ./text/characters { has_width, is_direction_mark, is_visible }

// A tab has no width of its own, but it's shown as a space.
pub type Title = Text
  where it.size <= 400
      and unicode.display_width(it) + it.count("\t") <= 40
      and is_visible_by_old_rule(it)
      and first_unprintable(it) is none, "must be one line of 1 to 40 characters"

pub type Body = Text
  where it.size <= 2_000 and is_visible_by_old_rule(it) and first_unprintable_in_lines(it) is none,
    "must be printable text of 1 to 2,000 bytes"

// Earlier builds took any character with a width to be visible, except a space. What they saved has
// to open, so a Title and a Body ask no more than that.
fn is_visible_by_old_rule(text: Str) -> Bool {
  text.chars.any(c => not c.is_space() and has_width(c))
}

// New text has to be one of these.
pub type VisibleTitle = Title where is_visible(it)
pub type VisibleBody = Body where is_visible(it)

pub fn first_unprintable(line: Str) -> Char? {
  for character in unicode.graphemes(line) {
    // Some marks can be piled onto one character without end, and then it wouldn't fit on any line.
    if unicode.display_width(character) > 16 { return character.chars.first() }
    for c in character.chars {
      if c.is_unsafe_to_print() and c != '\t' and not is_direction_mark(c) { return c }
    }
  }

  none
}

pub fn first_unprintable_in_lines(body: Str) -> Char? {
  body.lines().filter_map(line => first_unprintable(line)).first()
}

// A day in the building's time zone.
pub type Day = time.Date where 2000 <= it.year <= 2999, "must be in the years 2000 to 2999"

pub type Floor = Int where -20 <= it <= 200
pub type Floors = Set<Floor> where not it.is_empty(), "must name a floor, or be left out for all"
pub type Urgency = routine | urgent

pub data Notice is Json {
  title: Title,
  body: Body,
  first_day: Day,
  last_day: Day,
  floors: Floors?,  // None is the whole building.
  urgency: Urgency = :routine,
} where first_day <= last_day, "first_day can't be after last_day"

pub spec fn Notice.affects(self, floor: Floor) -> Bool {
  if @floors is some(listed) { listed.has(floor) } else { true }
}

// The most notices that may be running or still to come, among the drafts or in a schedule. An
// approval or a take-down plans a loop for each day on which one starts or ends, while other
// writers wait, so its time grows with the square of this.
pub const max_live = 100

pub fn check_live_count(count: Int) {
  if count > max_live {
    fail error.conflict("at most {max_live} notices can be running or to come", code: "full")
  }
}
