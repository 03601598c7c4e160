// Plans one screen's loops for all the days to come, and reports those that are overloaded.
part proofs/schedule

import format
import json { Json }
import time { Date, epoch_day }
import zone { Zone }
import ./agreements { Drops }
import ./briefs { Brief, brief_for, load_on }
import ./gaps { keeps_places }
import ./lineups { Entry, Lineup, Load, are_distinct, due, plan_day }
import ./loops { Deck, Loop, is_same_notice, joined, length }
import ./programs { Period, Program }
import ./promises { after_warning, end_of_warning }
import ./screens { Screen }

// Days on which the same notices compete.
pub data Stretch is Json { first_day: Date, last_day: Date, load: format.Flat<Load> }

pub data Plan {
  program: Program?,  // none if urgent notices clash on any day
  takes_effect: Int,  // when today's loop starts, after any bridge
  stretches: List<Stretch>,
}

// Carries `current` on with these notices. If routine ones compete, those listed first get the
// room, except that one among the `accepted` drops only gets what the others leave, and none if
// it has a change `waiting`.
pub fn plan(
  screen: Screen,
  entries: [Entry],
  current: Program,
  now: Int,
  local: Zone,
  accepted: [Drops] = [],
  waiting: Set<Text> = Set(),
) -> Plan {
  // A loop could take two notices for one if they shared a first edition.
  require entries.all(entry => {
    entries.all(other => not is_same_notice(entry.deck, other.deck) or entry.deck == other.deck)
  })

  // A take-down's proof names this day, and has to know that finding it doesn't panic.
  claim first_open_day(now, local) returns _

  spec brief = brief_for(screen, entries, first_open_day(now, local), now, local)
  claim if are_distinct(entries) { brief.is_met_by(result, current) }
  claim if are_distinct(entries) and result.program is some(planned) {
    brief.has_nothing_else(planned, result.takes_effect)
  }

  carried = entries.filter(entry => screen.carries(entry.notice))
  prove if are_distinct(entries) { are_distinct(carried) }
  earliest = programs.earliest_change(now)
  days = turning_days(carried, first_open_day(now, local), agreements.turning_days(accepted))
  prove are_turning_days(days, brief)

  var program = current.settled(now), takes_effect = earliest
  var stretches = List<Stretch>(), has_clash = false
  for at, day in days {
    invariant is_reported_so_far(brief, stretches, days, at)
    invariant has_clash == briefs.has_clash(stretches)
    invariant if at == 0 { is_settled(program, current, now) }
    invariant if at > 0 and not has_clash { are_from(program.last_urgent(), entries) }
    invariant if are_distinct(carried) and not has_clash {
      Progress { program, takes_effect, stretches }.is_on_track(brief, current, days, at)
    }

    invariant if are_distinct(carried) and at > 0 and not has_clash {
      brief.has_nothing_else(program, takes_effect)
    }

    spec (earlier_program, earlier_stretches) = (program, stretches)
    lineup = Lineup.on(day, carried)
    offered = agreements.offered(accepted, waiting, screen, lineup)
    (fitted, load) = plan_day(screen, lineup, offered, program)
    spec reported = load
    prove brief.is_load_for(load, day)

    // A notice's end is a turning day, so the last of them has no notices.
    if load.notice_count > 0 {
      last_day = days[at + 1].plus_days(-1) else panic("it's later than another day")
      stretches.push(Stretch { first_day: day, last_day, load: format.Flat(load) })
    }

    proof report_step(brief, earlier_stretches, stretches, days, at, reported)
    if fitted is some(found) and not has_clash {
      spec cycle = found.cycle
      wanted = max(earliest, local.start_of_day(day).seconds())

      // Only the first change can reword a notice.
      if at == 0 and program.bridge_to(found.cycle) is some(bridge) {
        spec bridging = bridge
        begins = program.change_to(bridge, wanted)
        spec bridged = Progress { program, takes_effect, stretches: earlier_stretches }
        prove if are_distinct(carried) { bridged.is_on_track(brief, current, days, 0) } by {
          bridge_step(
            brief,
            current,
            days,
            earlier_program,
            bridged,
            Period { starts: begins, cycle: bridging },
            cycle,
            reported.dropped,
          )
        }
      }

      prove are_from(cycle.urgent, entries)
      prove if at > 0 { program.can_lead_to(cycle) } by { needs_no_bridge(program, cycle, entries) }
      spec before = Progress { program, takes_effect, stretches: earlier_stretches }
      starts = program.change_to(found.cycle, wanted)
      if at == 0 { takes_effect = starts }
      spec after = Progress { program, takes_effect, stretches }
      prove if are_distinct(carried) { after.is_on_track(brief, current, days, at + 1) } by {
        program_step(
          brief,
          current,
          days,
          at,
          before,
          after,
          Period { starts, cycle },
          reported.dropped,
        )
      }

      prove if are_distinct(carried) { brief.has_nothing_else(program, takes_effect) } by {
        adds_nothing_else(
          brief,
          before.program,
          program,
          Period { starts, cycle },
          wanted,
          takes_effect,
          day,
          reported.dropped,
        )
      }
    } else {
      has_clash = true
    }
  }

  proof ends_as_briefed(brief, current, days, Progress { program, takes_effect, stretches })
  Plan { program: if has_clash { none } else { program }, takes_effect, stretches }
}

// Returns the first day that an approval or a take-down can still change. That's today, except just
// before midnight.
pub fn first_open_day(now: Int, local: Zone) -> Date {
  local.to_local(Moment.from_seconds(programs.earliest_change(now))).date
}

spec fn has_turns(days: [Date], entry: Entry, today: Date) -> Bool {
  (entry.notice.first_day <= today or days.has(entry.notice.first_day))
    and (entry.notice.last_day < today
      or any day in days { epoch_day(day) == epoch_day(entry.notice.last_day) + 1 })
}

// Returns `today`, and each later day that's in `others` or on which a notice has just started or
// ended, in order.
fn turning_days(entries: [Entry], today: Date, others: [Date]) -> List<Date> {
  claim result.size > 0 and result[0] == today
  claim every j in 0..result.size {
    every i in 0..j { result[i] < result[j] }
  }

  claim every entry in entries { has_turns(result, entry, today) }

  var days = others.filter(day => day > today)
  days.push(today)
  for at, entry in entries {
    invariant days.has(today) and every day in days { today <= day }
    invariant every done in entries[..at] { has_turns(days, done, today) }

    day_after = entry.notice.last_day.plus_days(1) else panic("notices end before the year 3000")
    if entry.notice.first_day > today { days.push(entry.notice.first_day) }
    if day_after > today { days.push(day_after) }
  }

  days.sort()
  days.dedup()
  days
}
