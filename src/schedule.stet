// Plans one screen's loops for all the days to come, and reports those that are overloaded.
import format
import json { Json }
import time { Date }
import zone { Zone }
import ./gaps { keeps_places }
import ./loops { Deck, Fit, joined }
import ./notices { Notice, Urgency }
import ./programs { Program }
import ./screens { Screen }

// The notice is shared, since each day's plan makes its own list of entries.
pub data Entry { id: Text, notice: Frozen<Notice>, deck: Deck }

// How the notices that compete for a screen on one day fare.
pub data Load is Json {
  notice_count: Int,
  urgent_seconds: Int,        // to read each urgent notice once
  routine_seconds: Int,       // to read each routine one once
  loop_seconds: Int? = none,  // none if the urgent notices clash
  dropped: List<Text> = [],   // the routine notices that there's no room for
  clashing: List<Text> = [],  // the urgent notices, if together they take longer than the gap
}

// Days on which the same notices compete.
pub data Stretch is Json { first_day: Date, last_day: Date, load: format.Flat<Load> }

pub data Plan {
  program: Program?,  // none if urgent notices clash on any day
  takes_effect: Int,
  stretches: List<Stretch>,
}

// Carries `current` on with these notices. If routine ones compete, those listed first get the
// room.
pub fn plan(screen: Screen, entries: [Entry], current: Program, now: Int, local: Zone) -> Plan {
  carried = entries.filter(entry => screen.carries(entry.notice))
  earliest = programs.earliest_change(now)
  days = turning_days(carried, first_open_day(now, local))

  var program = current.settled(now), takes_effect = earliest
  var stretches = List<Stretch>(), has_clash = false
  for at, day in days {
    (fitted, load) = plan_day(screen, carried, day, program)
    if fitted is some(found) {
      starts = program.change_to(found.cycle, max(earliest, local.start_of_day(day).seconds()))
      if at == 0 { takes_effect = starts }
    } else {
      has_clash = true
    }

    // A notice's end is a turning day, so the last of them has no notices.
    if load.notice_count > 0 {
      last_day = days[at + 1].plus_days(-1) else panic("it's later than another day")
      stretches.push(Stretch { first_day: day, last_day, load: format.Flat(load) })
    }
  }

  Plan { program: if has_clash { none } else { program }, takes_effect, stretches }
}

// Returns the first day that an approval can still change. That's today, except just before
// midnight.
pub fn first_open_day(now: Int, local: Zone) -> Date {
  local.to_local(Moment.from_seconds(programs.earliest_change(now))).date
}

// Returns `today`, and each later day on which a notice has just started or ended, in order.
fn turning_days(entries: [Entry], today: Date) -> List<Date> {
  var days: List<Date> = [today]
  for entry in entries {
    day_after = entry.notice.last_day.plus_days(1) else panic("notices end before the year 3000")
    for day in [entry.notice.first_day, day_after] {
      if day > today { days.push(day) }
    }
  }

  days.sort()
  days.dedup()
  days
}

spec fn Entry.is_due(self, day: Date) -> Bool { @notice.first_day <= day <= @notice.last_day }

// Returns the loop that's to follow `program` on this day, or none if the urgent notices clash.
fn plan_day(screen: Screen, entries: [Entry], day: Date, program: Program) -> (Fit?, Load) {
  claim if result.0 is some(found) {
    keeps_places(program.last_urgent(), found.cycle.urgent)
      and found.cycle.gap == screen.urgent_gap_seconds
      and joined(found.cycle.rounds) == joined(found.kept)
  }

  // Rule 5: an urgent notice is in the loop. A routine one is there too, or else it's reported.
  claim if result.0 is some(found) {
    every entry in entries {
      if entry.is_due(day) {
        match entry.notice.urgency {
          :urgent => found.cycle.urgent.has(entry.deck)
          :routine => found.kept.has(entry.deck) or result.1.dropped.has(entry.id)
        }
      }
    }
  }

  // Rule 4: the loop has nothing else.
  claim if result.0 is some(found) {
    every deck in found.cycle.urgent + found.kept {
      any entry in entries { entry.is_due(day) and entry.deck == deck }
    }
  }

  urgent = due_on(day, :urgent, entries)
  routine = due_on(day, :routine, entries)
  var load = Load {
    notice_count: urgent.size + routine.size,
    urgent_seconds: urgent.sum(due => loops.seconds_of(due.deck)),
    routine_seconds: routine.sum(due => loops.seconds_of(due.deck)),
  }

  ordered = program.order_next(urgent.map(due => due.deck))
  found = loops.fit(screen, ordered, routine.map(due => due.deck)) else {
    load.clashing = urgent.map(due => due.id)
    return (none, load)
  }

  load.loop_seconds = found.cycle.seconds
  load.dropped = routine.filter(due => not found.kept.has(due.deck)).map(due => due.id)
  (found, load)
}

fn due_on(day: Date, urgency: Urgency, entries: [Entry]) -> List<Entry> {
  entries.filter(
    entry => entry.notice.urgency == urgency
      and entry.notice.first_day <= day
      and day <= entry.notice.last_day
  )
}
