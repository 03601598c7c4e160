// Plans one screen's loops for all the days to come, and reports those that are overloaded.
part proofs/schedule

import format
import json { Json }
import time { Date, epoch_day }
import zone { Zone }
import ./agreements { Drops }
import ./briefs { Brief, brief_for, load_on }
import ./gaps { keeps_places }
import ./loops { Deck, Fit, Loop, is_same_notice, joined, length }
import ./notices { Notice, Urgency }
import ./programs { Period, Program }
import ./promises { after_warning, end_of_warning }
import ./screens { Screen }

// The notice is shared, since each day's plan makes its own list of entries.
pub data Entry { id: Text, notice: Frozen<Notice>, deck: Deck }

// How the notices that compete for a screen on one day fare.
pub data Load is Json {
  notice_count: Int,
  urgent_seconds: Int,        // to read each urgent notice once
  routine_seconds: Int,       // to read each routine one once
  loop_seconds: Int? = none,  // none if the urgent notices clash
  dropped: List<Text> = [],   // the routine notices that there's no room for
  clashing: List<Text> = [],  // the urgent notices, if together they take longer than the gap
}

// Days on which the same notices compete.
pub data Stretch is Json { first_day: Date, last_day: Date, load: format.Flat<Load> }

pub data Plan {
  program: Program?,  // none if urgent notices clash on any day
  takes_effect: Int,  // when today's loop starts, after any bridge
  stretches: List<Stretch>,
}

// Carries `current` on with these notices. If routine ones compete, those listed first get the
// room, except that one among the `accepted` drops only gets what the others leave, and none if
// it has a change `waiting`.
pub fn plan(
  screen: Screen,
  entries: [Entry],
  current: Program,
  now: Int,
  local: Zone,
  accepted: [Drops] = [],
  waiting: Set<Text> = Set(),
) -> Plan {
  // A loop could take two notices for one if they shared a first edition.
  require entries.all(entry => {
    entries.all(other => not is_same_notice(entry.deck, other.deck) or entry.deck == other.deck)
  })

  // A take-down's proof names this day, and has to know that finding it doesn't panic.
  claim first_open_day(now, local) returns _

  spec brief = brief_for(screen, entries, first_open_day(now, local), now, local)
  claim if are_distinct(entries) { brief.is_met_by(result, current) }
  claim if are_distinct(entries) and result.program is some(planned) {
    brief.has_nothing_else(planned, result.takes_effect)
  }

  carried = entries.filter(entry => screen.carries(entry.notice))
  prove if are_distinct(entries) { are_distinct(carried) }
  earliest = programs.earliest_change(now)
  days = turning_days(carried, first_open_day(now, local), agreements.turning_days(accepted))
  prove are_turning_days(days, brief)

  var program = current.settled(now), takes_effect = earliest
  var stretches = List<Stretch>(), has_clash = false
  for at, day in days {
    invariant is_reported_so_far(brief, stretches, days, at)
    invariant has_clash == briefs.has_clash(stretches)
    invariant if at == 0 { is_settled(program, current, now) }
    invariant if at > 0 and not has_clash { are_from(program.last_urgent(), entries) }
    invariant if are_distinct(carried) and not has_clash {
      Progress { program, takes_effect, stretches }.is_on_track(brief, current, days, at)
    }

    invariant if are_distinct(carried) and at > 0 and not has_clash {
      brief.has_nothing_else(program, takes_effect)
    }

    spec (earlier_program, earlier_stretches) = (program, stretches)
    (fitted, load) = plan_day(screen, carried, day, program, accepted, waiting)
    spec reported = load
    prove brief.is_load_for(load, day)

    // A notice's end is a turning day, so the last of them has no notices.
    if load.notice_count > 0 {
      last_day = days[at + 1].plus_days(-1) else panic("it's later than another day")
      stretches.push(Stretch { first_day: day, last_day, load: format.Flat(load) })
    }

    proof report_step(brief, earlier_stretches, stretches, days, at, reported)
    if fitted is some(found) and not has_clash {
      spec cycle = found.cycle
      wanted = max(earliest, local.start_of_day(day).seconds())

      // Only the first change can reword a notice.
      if at == 0 and program.bridge_to(found.cycle) is some(bridge) {
        spec bridging = bridge
        begins = program.change_to(bridge, wanted)
        spec bridged = Progress { program, takes_effect, stretches: earlier_stretches }
        prove if are_distinct(carried) { bridged.is_on_track(brief, current, days, 0) } by {
          bridge_step(
            brief,
            current,
            days,
            earlier_program,
            bridged,
            Period { starts: begins, cycle: bridging },
            cycle,
            reported.dropped,
          )
        }
      }

      prove are_from(cycle.urgent, entries)
      prove if at > 0 { program.can_lead_to(cycle) } by { needs_no_bridge(program, cycle, entries) }
      spec before = Progress { program, takes_effect, stretches: earlier_stretches }
      starts = program.change_to(found.cycle, wanted)
      if at == 0 { takes_effect = starts }
      spec after = Progress { program, takes_effect, stretches }
      prove if are_distinct(carried) { after.is_on_track(brief, current, days, at + 1) } by {
        program_step(
          brief,
          current,
          days,
          at,
          before,
          after,
          Period { starts, cycle },
          reported.dropped,
        )
      }

      prove if are_distinct(carried) { brief.has_nothing_else(program, takes_effect) } by {
        adds_nothing_else(
          brief,
          before.program,
          program,
          Period { starts, cycle },
          wanted,
          takes_effect,
          day,
          reported.dropped,
        )
      }
    } else {
      has_clash = true
    }
  }

  proof ends_as_briefed(brief, current, days, Progress { program, takes_effect, stretches })
  Plan { program: if has_clash { none } else { program }, takes_effect, stretches }
}

// Returns the first day that an approval or a take-down can still change. That's today, except just
// before midnight.
pub fn first_open_day(now: Int, local: Zone) -> Date {
  local.to_local(Moment.from_seconds(programs.earliest_change(now))).date
}

spec fn has_turns(days: [Date], entry: Entry, today: Date) -> Bool {
  (entry.notice.first_day <= today or days.has(entry.notice.first_day))
    and (entry.notice.last_day < today
      or any day in days { epoch_day(day) == epoch_day(entry.notice.last_day) + 1 })
}

// Returns `today`, and each later day that's in `others` or on which a notice has just started or
// ended, in order.
fn turning_days(entries: [Entry], today: Date, others: [Date]) -> List<Date> {
  claim result.size > 0 and result[0] == today
  claim every j in 0..result.size {
    every i in 0..j { result[i] < result[j] }
  }

  claim every entry in entries { has_turns(result, entry, today) }

  var days = others.filter(day => day > today)
  days.push(today)
  for at, entry in entries {
    invariant days.has(today) and every day in days { today <= day }
    invariant every done in entries[..at] { has_turns(days, done, today) }

    day_after = entry.notice.last_day.plus_days(1) else panic("notices end before the year 3000")
    if entry.notice.first_day > today { days.push(entry.notice.first_day) }
    if day_after > today { days.push(day_after) }
  }

  days.sort()
  days.dedup()
  days
}

pub spec fn Entry.is_due(self, day: Date) -> Bool { @notice.first_day <= day <= @notice.last_day }

pub spec fn due(entries: [Entry], day: Date, urgency: Urgency) -> [Entry] {
  entries.filter(entry => entry.notice.urgency == urgency and entry.is_due(day))
}

// No two entries could be taken for each other, in a report or in a loop.
pub spec fn are_distinct(entries: [Entry]) -> Bool {
  every j in 0..entries.size {
    every i in 0..j {
      entries[i].id != entries[j].id and entries[i].deck != entries[j].deck
    }
  }
}

// Rule 5: the load counts these notices, and only ever drops routine ones.
pub spec fn Load.describes(self, urgent: [Entry], routine: [Entry]) -> Bool {
  @notice_count == urgent.size + routine.size
    and @urgent_seconds == urgent.sum(entry => length(entry.deck))
    and @routine_seconds == routine.sum(entry => length(entry.deck))
    and (every id in @dropped {
      any entry in routine { entry.id == id }
    })
    and (@clashing.is_empty() or @clashing == urgent.map(entry => entry.id))
}

// Rules 2, 4 and 5: the loop has the urgent notices, and each routine one that isn't reported as
// dropped, whole and in order. It has nothing else.
pub spec fn holds_just(cycle: Loop, urgent: [Entry], routine: [Entry], dropped: [Text]) -> Bool {
  shown = routine.filter(entry => not dropped.has(entry.id))
  (every entry in urgent { cycle.urgent.has(entry.deck) })
    and (every deck in cycle.urgent {
      any entry in urgent { entry.deck == deck }
    })
    and joined(cycle.rounds) == joined(shown.map(entry => entry.deck))
}

// Returns the loop that's to follow `program` on this day, or none if the urgent notices clash.
fn plan_day(
  screen: Screen,
  entries: [Entry],
  day: Date,
  program: Program,
  accepted: [Drops],
  waiting: Set<Text>,
) -> (Fit?, Load) {
  claim if result.0 is some(found) {
    keeps_places(program.last_urgent(), found.cycle.urgent)
      and found.cycle.gap == screen.urgent_gap_seconds
      and found.cycle.seconds <= screen.max_loop_seconds
      and joined(found.cycle.rounds) == joined(found.kept)
  }

  // Rule 5: an urgent notice is in the loop. A routine one is there too, or else it's reported.
  claim if result.0 is some(found) {
    every entry in entries {
      if entry.is_due(day) {
        match entry.notice.urgency {
          :urgent => found.cycle.urgent.has(entry.deck)
          :routine => found.kept.has(entry.deck) or result.1.dropped.has(entry.id)
        }
      }
    }
  }

  // Rule 4: the loop has nothing else.
  claim if result.0 is some(found) {
    every deck in found.cycle.urgent + found.kept {
      any entry in entries { entry.is_due(day) and entry.deck == deck }
    }
  }

  claim result.1.describes(due(entries, day, :urgent), due(entries, day, :routine))
  claim (result.0 is none) == not result.1.clashing.is_empty()
  claim if result.0 is some(found) and are_distinct(entries) {
    holds_just(
      found.cycle,
      due(entries, day, :urgent),
      due(entries, day, :routine),
      result.1.dropped,
    )
  }

  urgent = due_on(day, :urgent, entries)
  routine = due_on(day, :routine, entries)
  var load = Load {
    notice_count: urgent.size + routine.size,
    urgent_seconds: urgent.sum(entry => loops.seconds_of(entry.deck)),
    routine_seconds: routine.sum(entry => loops.seconds_of(entry.deck)),
  }

  ordered = program.order_next(urgent.map(entry => entry.deck))
  held = agreements.held_back(accepted, waiting, day, screen, load.urgent_seconds, routine)
  offered = routine.filter_map(entry => if held.has(entry.id) { none } else { some(entry.deck) })
  found = loops.fit(screen.pace(), ordered, offered) else {
    load.clashing = urgent.map(entry => entry.id)
    return (none, load)
  }

  load.loop_seconds = found.cycle.seconds
  load.dropped = routine.filter(entry => not found.kept.has(entry.deck)).map(entry => entry.id)
  prove if are_distinct(entries) { are_distinct(routine) }
  proof keeps_their_order(routine, held, offered, found.kept)
  proof names_the_rest(routine, found.kept, load.dropped)
  (found, load)
}

fn due_on(day: Date, urgency: Urgency, entries: [Entry]) -> List<Entry> {
  claim identical(result, due(entries, day, urgency))

  entries.filter(
    entry => entry.notice.urgency == urgency
      and entry.notice.first_day <= day
      and day <= entry.notice.last_day
  )
}
