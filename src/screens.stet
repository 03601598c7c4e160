// A screen, as the manager sets it up.
import json { Json }
import ./notices { Floor, Floors, Notice, Title }

// Even the shortest of these has room for any one slide.
pub type PaceSeconds = Int where 20 <= it <= 600

pub data Screen is Json {
  name: Title,
  floors: Floors?,                       // whose residents pass it, or none for everyone's
  urgent_gap_seconds: PaceSeconds = 60,  // from one start of an urgent notice to its next
  max_loop_seconds: PaceSeconds = 300,
} where urgent_gap_seconds <= max_loop_seconds, "urgent_gap_seconds can't be over max_loop_seconds"

pub fn Screen.is_passed_from(self, floor: Floor) -> Bool {
  passing = @floors else return true
  passing.has(floor)
}

// Returns whether someone on a floor that the notice affects passes this screen.
pub fn Screen.carries(self, notice: Notice) -> Bool {
  match (@floors, notice.floors) {
    (some(passing), some(affected)) => passing.has_any(affected)
    _ => true
  }
}
