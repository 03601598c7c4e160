// Plans one screen's loops for all the days to come, and reports those that are overloaded.
part proofs/schedule

import format
import json { Json }
import time { Date, epoch_day }
import zone { Zone }
import ./briefs { Brief, brief_for, load_on }
import ./gaps { keeps_places }
import ./lineups { Entry, Lineup, Load, are_distinct, due, holds_just, plan_day }
import ./loops { Deck, Fit, Loop, is_same_notice, joined, length }
import ./programs { Period, Program }
import ./promises { after_warning, end_of_warning }
import ./screens { Screen }

// Days on which the same notices compete.
pub data Stretch is Json { first_day: Date, last_day: Date, load: format.Flat<Load> }

pub data Plan {
  program: Program?,  // none if urgent notices clash on any day
  takes_effect: Int,  // when today's loop starts, after any bridge
  stretches: List<Stretch>,
}

// Carries `current` on with these notices. If routine ones compete, those listed first get the
// room.
pub fn plan(screen: Screen, entries: [Entry], current: Program, now: Int, local: Zone) -> Plan {
  spec brief = brief_for(screen, entries, first_open_day(now, local), now, local)
  claim if are_distinct(entries) { brief.is_met_by(result, current) }
  claim if are_distinct(entries) and result.program is some(planned) {
    brief.has_nothing_else(planned, result.takes_effect)
  }

  var planner = Planner.new(screen, entries, current, now, local)
  while planner.next_lineup() is some(lineup) {
    invariant planner.is_on_course()

    planner.add(lineup, offered: lineup.routine.map(entry => entry.deck))
  }

  planner.finish()
}

// A plan in the making. It goes through the turning days in order, which are those on which the
// loop may have to change. Each one stands for all the days up to the next.
pub type Planner {
  screen: read Screen,
  entries: List<Entry>,  // just those for the screen's floors
  current: read Program,
  now: Int,
  local: read Zone,
  today: Date,
  days: List<Date>,

  // What it has made of the first `done` days.
  done: Size = 0,
  program: Program,
  takes_effect: Int,
  stretches: List<Stretch> = [],
  has_clash: Bool = false,
}

// `other_days` are turning days too, even if no notice starts or ends then.
pub fn Planner.new(
  screen: Screen,
  entries: [Entry],
  current: Program,
  now: Int,
  local: Zone,
  other_days: [Date] = [],
) -> Planner {
  // A loop could take two notices for one if they shared a first edition.
  require entries.all(entry => {
    entries.all(other => not is_same_notice(entry.deck, other.deck) or entry.deck == other.deck)
  })

  claim result.is_on_course()
  claim identical(
    result.brief(),
    brief_for(screen, entries, first_open_day(now, local), now, local),
  )
  claim if are_distinct(entries) { are_distinct(result.entries) }

  carried = entries.filter(entry => screen.carries(entry.notice))
  today = first_open_day(now, local)
  days = turning_days(carried, today, other_days)
  Planner {
    screen,
    entries: carried,
    current,
    now,
    local,
    today,
    days,
    program: current.settled(now),
    takes_effect: programs.earliest_change(now),
  }
}

// Returns none once every day is planned.
pub fn Planner.next_lineup(self) -> Lineup? {
  claim if result is some(lineup) { @is_next(lineup) } else { @done >= @days.size }

  Lineup.on(try @days.get(@done), @entries)
}

// Plans the next turning day: its stretch of the report, and then its loop.
pub fn Planner.add(edit self, lineup: Lineup, offered: [Deck]) {
  proved require @is_on_course(), @is_next(lineup), lineup.may_offer(offered)
  claim @is_on_course()

  (fitted, load) = plan_day(@screen, lineup, offered, @program)
  @report(load)
  proof day_is_reported(old self, self, lineup, fitted, load)
  if fitted is some(found) and not @has_clash { @play(found.cycle) } else { @has_clash = true }
  @done += 1
}

fn Planner.report(edit self, load: Load) {
  claim adds_stretch(old @stretches, @stretches, @days, @done, load)

  // A notice's end is a turning day, so the last of them has no notices.
  if load.notice_count == 0 { return }
  last_day = @days[@done + 1].plus_days(-1) else panic("it's later than another day")
  @stretches.push(Stretch { first_day: @days[@done], last_day, load: format.Flat(load) })
}

// Has the screen change to this loop as soon as it can on the turning day.
fn Planner.play(edit self, take cycle: Loop) {
  proved require @is_ready_for(cycle)
  claim @has_played(@done + 1)

  wanted = max(programs.earliest_change(@now), @local.start_of_day(@days[@done]).seconds())

  // Only the first change can reword a notice.
  if @done == 0 and @program.bridge_to(cycle) is some(bridge) {
    spec bridging = bridge
    begins = @program.change_to(bridge, wanted)
    proof bridge_is_played(old self, self, Period { starts: begins, cycle: bridging }, cycle)
  }

  spec bridged = self
  starts = @program.change_to(cycle, wanted)
  if @done == 0 { @takes_effect = starts }
  proof loop_is_played(bridged, self, Period { starts, cycle: old cycle })
}

pub fn Planner.finish(take self) -> Plan {
  proved require @is_on_course(), @done >= @days.size
  claim if are_distinct(old @entries) { (old self).brief().is_met_by(result, old @current) }
  claim if are_distinct(old @entries) and result.program is some(planned) {
    (old self).brief().has_nothing_else(planned, result.takes_effect)
  }

  Plan {
    program: if @has_clash { none } else { take @program },
    takes_effect: @takes_effect,
    stretches: take @stretches,
  }
}

// Returns the first day that an approval or a take-down can still change. That's today, except just
// before midnight.
pub fn first_open_day(now: Int, local: Zone) -> Date {
  local.to_local(Moment.from_seconds(programs.earliest_change(now))).date
}

// Returns `today`, and each later day that's in `others` or on which a notice has just started or
// ended, in order.
fn turning_days(entries: [Entry], today: Date, others: [Date]) -> List<Date> {
  claim result.size > 0 and result[0] == today
  claim every j in 0..result.size {
    every i in 0..j { result[i] < result[j] }
  }

  claim every entry in entries { has_turns(result, entry, today) }

  var days = others.filter(day => day > today)
  days.push(today)
  for at, entry in entries {
    invariant days.has(today) and every day in days { today <= day }
    invariant every done in entries[..at] { has_turns(days, done, today) }

    day_after = entry.notice.last_day.plus_days(1) else panic("notices end before the year 3000")
    if entry.notice.first_day > today { days.push(entry.notice.first_day) }
    if day_after > today { days.push(day_after) }
  }

  days.sort()
  days.dedup()
  days
}
