// What one screen's plan has to achieve, on every day to come. Only claims use this.
import time { Date }
import zone { Zone }
import ./lineups { Entry, Load, due, holds_just }
import ./loops { Loop, is_same_notice, joined, played }
import ./programs { Program }
import ./promises { after_warning, end_of_warning, longest_loop_seconds }
import ./schedule { Plan, Stretch }
import ./screens { Screen }

// `entries` has just the notices for this screen's floors.
pub spec data Brief { screen: Screen, entries: List<Entry>, today: Date, now: Int, local: Zone }

pub spec fn brief_for(
  screen: Screen,
  entries: [Entry],
  today: Date,
  now: Int,
  local: Zone,
) -> Brief {
  Brief { screen, entries: entries.filter(entry => screen.is_for(entry.notice)), today, now, local }
}

pub spec fn Brief.is_met_by(self, plan: Plan, current: Program) -> Bool {
  opaque
  @is_reported_by(plan.stretches)
    and (plan.program is none) == has_clash(plan.stretches)
    and if plan.program is some(program) {
      program.carries_on(current, @now)
        and @is_all_there_is(program, current, plan.stretches)
        and (not @has_ordinary_days() or @is_on_time(program, plan.takes_effect, plan.stretches))
    } else {
      true
    }
}

// What the report says of a day. One that it leaves out has no notices.
pub spec fn load_on(stretches: [Stretch], day: Date) -> Load {
  opaque
  found = stretches.first_where(stretch => stretch.first_day <= day <= stretch.last_day)
  found?.load.value else Load { notice_count: 0, urgent_seconds: 0, routine_seconds: 0 }
}

pub spec fn has_clash(stretches: [Stretch]) -> Bool {
  any stretch in stretches { not stretch.load.value.clashing.is_empty() }
}

// Rule 5: the report is true of each day, and its stretches don't overlap.
pub spec fn Brief.is_reported_by(self, stretches: [Stretch]) -> Bool {
  @are_in_order(stretches) and every day: Date {
    if @today <= day { @is_load_for(load_on(stretches, day), day) }
  }
}

pub spec fn Brief.are_in_order(self, stretches: [Stretch]) -> Bool {
  (every stretch in stretches { @today <= stretch.first_day <= stretch.last_day })
    and every j in 0..stretches.size {
      every i in 0..j { stretches[i].last_day < stretches[j].first_day }
    }
}

pub spec fn Brief.is_load_for(self, load: Load, day: Date) -> Bool {
  opaque
  load.describes(due(@entries, day, :urgent), due(@entries, day, :routine))
}

pub spec fn Brief.is_loop_for(self, cycle: Loop, day: Date, dropped: [Text]) -> Bool {
  opaque
  cycle.gap == @screen.urgent_gap_seconds
    and cycle.seconds <= @screen.max_loop_seconds
    and holds_just(cycle, due(@entries, day, :urgent), due(@entries, day, :routine), dropped)
}

// A bridge has only urgent notices that are due today, as drafted or as the screen had them.
pub spec fn Brief.is_bridge_from(self, cycle: Loop, current: Program) -> Bool {
  opaque
  cycle.gap == @screen.urgent_gap_seconds and cycle.is_all_urgent() and every deck in cycle.urgent {
    any entry in due(@entries, @today, :urgent) {
      entry.deck == deck
        or (is_same_notice(entry.deck, deck)
          and any period in current.periods { period.cycle.urgent.has(deck) })
    }
  }
}

// Rules 4 and 6: past the warning time, every loop is that of some day which has begun, or a bridge
// to today's.
pub spec fn Brief.is_all_there_is(
  self,
  program: Program,
  current: Program,
  stretches: [Stretch],
) -> Bool {
  opaque
  every period in program.periods {
    (current.periods.has(period) and period.starts <= end_of_warning(@now))
      or (@midnight(@today) <= period.starts and @is_bridge_from(period.cycle, current))
      or any day: Date {
        @today <= day
          and @midnight(day) <= period.starts
          and @is_loop_for(period.cycle, day, load_on(stretches, day).dropped)
      }
  }
}

// Rule 4: after the warning, the plan waits for one loop and one bridge at most, and then each day
// has its own loop.
pub spec fn Brief.is_on_time(
  self,
  program: Program,
  takes_effect: Int,
  stretches: [Stretch],
) -> Bool {
  after_warning(@now) <= takes_effect <= @latest_start()
    and @opens_at(program, takes_effect, load_on(stretches, @today).dropped)
    and every day: Date {
      if @today <= day {
        @plays_through(program, day, takes_effect, load_on(stretches, day).dropped)
      }
    }
}

// Rule 8: today's own loop is playing at this time, even if that's past midnight. It has just
// begun, unless it began before the warning was over.
pub spec fn Brief.opens_at(self, program: Program, takes_effect: Int, dropped: [Text]) -> Bool {
  program.playing(takes_effect) is some(period)
    and @is_loop_for(period.cycle, @today, dropped)
    and takes_effect == max(period.starts, after_warning(@now))
}

// Rule 10: from this time on, the screen plays nothing but these notices, on any day or between
// two.
pub spec fn Brief.has_nothing_else(self, program: Program, from: Int) -> Bool {
  opaque
  every at: Int {
    if from <= at {
      program.playing(at) is some(period) and is_made_of(period.cycle, @entries)
    }
  }
}

pub spec fn is_made_of(cycle: Loop, entries: [Entry]) -> Bool {
  opaque
  every cue in played(cycle.urgent, cycle.rounds) {
    any entry in entries { entry.deck.has(cue) }
  }
}

// After the warning come the rest of a loop, and a bridge, which is no longer than the gap.
pub spec fn Brief.latest_start(self) -> Int {
  after_warning(@now) + longest_loop_seconds() + 1 + @screen.urgent_gap_seconds
}

// The day's loop is playing from one loop after its midnight, until the next midnight.
pub spec fn Brief.plays_through(
  self,
  program: Program,
  day: Date,
  takes_effect: Int,
  dropped: [Text],
) -> Bool {
  opaque
  every at: Int {
    if @due_by(day, takes_effect) <= at and @is_before_end_of(day, at) {
      program.playing(at) is some(period) and @is_loop_for(period.cycle, day, dropped)
    }
  }
}

pub spec fn Brief.due_by(self, day: Date, takes_effect: Int) -> Int {
  if day == @today { return takes_effect }
  max(takes_effect + 1, @midnight(day)) + @screen.max_loop_seconds
}

pub spec fn Brief.is_before_end_of(self, day: Date, at: Int) -> Bool {
  every later: Date {
    if day < later { at < @midnight(later) }
  }
}

pub spec fn Brief.midnight(self, day: Date) -> Int {
  opaque
  @local.start_of_day(day).seconds()
}

// A time zone's rules could skip a day, or go back to one. This says that today lasts until the
// warning is over, and that each day to come is at least an hour long.
pub spec fn Brief.has_ordinary_days(self) -> Bool {
  opaque
  @midnight(@today) <= after_warning(@now)
    and @is_before_end_of(@today, after_warning(@now))
    and every day: Date {
      every later: Date {
        if @today <= day < later { @midnight(day) + 3_600 <= @midnight(later) }
      }
    }
}

// Rules 4 and 5: whatever a day's loop plays is part of a notice that's due, and wasn't reported as
// dropped.
pub proof fn plays_only_what_is_due(brief: Brief, cycle: Loop, day: Date, dropped: [Text]) {
  require brief.is_loop_for(cycle, day, dropped)
  claim every cue in played(cycle.urgent, cycle.rounds) {
    any entry in brief.entries {
      entry.deck.has(cue)
        and entry.is_due(day)
        and (entry.notice.urgency is :urgent or not dropped.has(entry.id))
    }
  }

  prove holds_just(
    cycle,
    due(brief.entries, day, :urgent),
    due(brief.entries, day, :routine),
    dropped,
  )
  prove every cue in played(cycle.urgent, cycle.rounds) {
    joined(cycle.urgent).has(cue) or joined(cycle.rounds).has(cue)
  }

  urgent = due(brief.entries, day, :urgent)
  shown = due(brief.entries, day, :routine).filter(entry => not dropped.has(entry.id))
  prove every cue in joined(cycle.urgent) {
    any deck in cycle.urgent { deck.has(cue) }
  }

  prove every cue in joined(cycle.urgent) {
    any entry in urgent { entry.deck.has(cue) }
  }

  prove every cue in joined(shown.map(entry => entry.deck)) {
    any entry in shown { entry.deck.has(cue) }
  }

  prove every entry in urgent + shown {
    any each in brief.entries { identical(each, entry) }
  }
}

// Rules 2 and 5: a day's loop plays every slide of a notice that's due, unless it was reported.
pub proof fn plays_all_that_is_due(brief: Brief, cycle: Loop, day: Date, dropped: [Text]) {
  require brief.is_loop_for(cycle, day, dropped)
  claim every entry in brief.entries {
    if entry.is_due(day) and (entry.notice.urgency is :urgent or not dropped.has(entry.id)) {
      every cue in entry.deck { played(cycle.urgent, cycle.rounds).has(cue) }
    }
  }

  urgent = due(brief.entries, day, :urgent)
  shown = due(brief.entries, day, :routine).filter(entry => not dropped.has(entry.id))
  prove holds_just(cycle, urgent, due(brief.entries, day, :routine), dropped)
  prove every cue in joined(cycle.urgent) { played(cycle.urgent, cycle.rounds).has(cue) }
  prove every cue in joined(cycle.rounds) { played(cycle.urgent, cycle.rounds).has(cue) }
  prove every entry in urgent {
    every cue in entry.deck { joined(cycle.urgent).has(cue) }
  }

  prove every entry in shown {
    every cue in entry.deck { joined(shown.map(each => each.deck)).has(cue) }
  }
}
