// A screen, as the manager sets it up.
import json { Json }
import ./notices { Floor, Floors, Notice, Title }

// Unlike a notice's title, it can't have tabs or direction marks.
type Name = Title
  where not it.chars.any(c => c.is_unsafe_to_print()), "must be one line of 1 to 40 characters"

// Even the shortest of these has room for any one slide.
pub type PaceSeconds = Int where 20 <= it <= 600

pub data Screen is Json {
  name: Name,
  floors: Floors?,                       // whose residents pass it, or none for everyone's
  urgent_gap_seconds: PaceSeconds = 60,  // from one start of an urgent notice to its next
  max_loop_seconds: PaceSeconds = 300,
} where urgent_gap_seconds <= max_loop_seconds, "urgent_gap_seconds can't be over max_loop_seconds"

// The two settings that limit a loop.
pub data Pace { gap: PaceSeconds, longest_loop: PaceSeconds } where gap <= longest_loop

pub fn Screen.pace(self) -> Pace {
  Pace { gap: @urgent_gap_seconds, longest_loop: @max_loop_seconds }
}

pub spec fn Screen.serves(self, floor: Floor) -> Bool {
  if @floors is some(listed) { listed.has(floor) } else { true }
}

// Rule 4: someone on a floor that the notice affects passes this screen.
pub spec fn Screen.is_for(self, notice: Notice) -> Bool {
  any floor: Floor { notice.affects(floor) and @serves(floor) }
}

pub fn Screen.is_passed_from(self, floor: Floor) -> Bool {
  claim result == @serves(floor)

  passing = @floors else return true
  passing.has(floor)
}

pub fn Screen.carries(self, notice: Notice) -> Bool {
  claim result == @is_for(notice)

  match (@floors, notice.floors) {
    (some(passing), some(affected)) => passing.has_any(affected)
    _ => true
  }
}
