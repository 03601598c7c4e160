// Why a Planner meets its brief. A turning day can stand for all the days up to the next, since the
// same notices are due on those.
part of schedule

pub spec fn Planner.brief(self) -> Brief {
  Brief { screen: @screen, entries: @entries, today: @today, now: @now, local: @local }
}

// What holds between one turning day and the next.
pub spec fn Planner.is_on_course(self) -> Bool {
  @is_set_up()
    and @done <= @days.size
    and is_reported_so_far(@brief(), @stretches, @days, @done)
    and @has_clash == briefs.has_clash(@stretches)
    and (@has_clash or @has_played(@done))
}

spec fn Planner.is_set_up(self) -> Bool {
  are_turning_days(@days, @brief()) and every entry in @entries {
    every other in @entries {
      if is_same_notice(entry.deck, other.deck) { entry.deck == other.deck }
    }
  }
}

pub spec fn Planner.is_next(self, lineup: Lineup) -> Bool {
  @done < @days.size and lineup.day == @days[@done] and lineup.is_from(@entries)
}

spec fn Planner.progress(self) -> Progress {
  Progress { program: @program, takes_effect: @takes_effect, stretches: @stretches }
}

// The program has the loops of this many turning days.
spec fn Planner.has_played(self, done: Int) -> Bool {
  if done == 0 { return is_settled(@program, @current, @now) }
  are_from(@program.last_urgent(), @entries)
    and (not are_distinct(@entries)
      or (@progress().is_on_track(@brief(), @current, @days, done)
        and @brief().has_nothing_else(@program, @takes_effect)))
}

// The next turning day is reported, and this is a loop for it that can follow those so far.
spec fn Planner.is_ready_for(self, cycle: Loop) -> Bool {
  @has_played(@done)
    and @is_next_loop(cycle)
    and keeps_places(@program.last_urgent(), cycle.urgent)
    and (@done == 0 or @program.can_lead_to(cycle))
}

spec fn Planner.is_next_loop(self, cycle: Loop) -> Bool {
  are_turning_days(@days, @brief())
    and @done < @days.size
    and are_from(cycle.urgent, @entries)
    and keeps_drops(@stretches, @stretches, @days, @done, @next_drops())
    and (not are_distinct(@entries) or @brief().is_loop_for(cycle, @days[@done], @next_drops()))
}

spec fn Planner.next_drops(self) -> [Text] {
  day = @days.get(@done) else return []
  load_on(@stretches, day).dropped
}

spec fn Planner.wanted(self) -> Int {
  day = @days.get(@done) else return 0
  max(after_warning(@now), @brief().midnight(day))
}

proof fn day_is_reported(
  before: Planner,
  after: Planner,
  lineup: Lineup,
  fitted: Fit?,
  load: Load,
) {
  require before.is_on_course(), before.is_next(lineup)
  require load.describes(lineup.urgent, lineup.routine)
  require if fitted is some(found) {
    keeps_places(before.program.last_urgent(), found.cycle.urgent)
      and found.cycle.gap == before.screen.urgent_gap_seconds
      and found.cycle.seconds <= before.screen.max_loop_seconds
      and are_from(found.cycle.urgent, before.entries)
      and (not are_distinct(lineup.routine)
        or holds_just(found.cycle, lineup.urgent, lineup.routine, load.dropped))
  }

  require identical(after, Planner { ..before, stretches: after.stretches })
  require adds_stretch(before.stretches, after.stretches, before.days, before.done, load)
  claim is_reported_so_far(after.brief(), after.stretches, after.days, after.done + 1)
  claim briefs.has_clash(after.stretches) == (before.has_clash or not load.clashing.is_empty())
  claim if fitted is some(found) and not before.has_clash { after.is_ready_for(found.cycle) }

  (brief, days, at) = (before.brief(), before.days, before.done)
  report_step(brief, before.stretches, after.stretches, days, at, load)
  found = fitted else return
  if before.has_clash { return }
  if at > 0 { needs_no_bridge(before.program, found.cycle, before.entries) }
  if not are_distinct(before.entries) { return }
  prove are_distinct(lineup.routine)
  if at > 0 {
    stays_on_track(
      brief,
      before.current,
      days,
      at,
      before.progress(),
      after.progress(),
      load.dropped,
    )
  }
}

// Reporting a later day alters nothing that was said of the earlier ones.
proof fn stays_on_track(
  brief: Brief,
  current: Program,
  days: [Date],
  at: Int,
  before: Progress,
  after: Progress,
  dropped: [Text],
) {
  require are_turning_days(days, brief),
    0 < at < days.size,
    before.is_on_track(brief, current, days, at)
  require after.program == before.program, after.takes_effect == before.takes_effect
  require keeps_drops(before.stretches, after.stretches, days, at, dropped)
  claim after.is_on_track(brief, current, days, at)

  prove is_covered(brief.today, days, at)
}

proof fn bridge_is_played(before: Planner, after: Planner, added: Period, next: Loop) {
  require before.done == 0, before.is_ready_for(next), added.cycle.gap == next.gap
  require gaps.is_bridge(added.cycle, before.program.last_urgent(), next.urgent)
  require after.program.is_changed_from(before.program, added, before.wanted())
  claim if are_distinct(before.entries) {
    after.progress().is_on_track(before.brief(), before.current, before.days, 0)
  }

  if not are_distinct(before.entries) { return }
  bridge_step(
    before.brief(),
    before.current,
    before.days,
    before.program,
    after.progress(),
    added,
    next,
    before.next_drops(),
  )
}

proof fn loop_is_played(before: Planner, after: Planner, added: Period) {
  require before.is_next_loop(added.cycle)
  require if are_distinct(before.entries) {
    before.has_played(before.done)
      or (before.done == 0
        and before.progress().is_on_track(before.brief(), before.current, before.days, 0))
  }

  require identical(after, Planner {
    ..before,
    program: after.program,
    takes_effect: after.takes_effect,
  })

  require after.program.is_changed_from(before.program, added, before.wanted())
  require after.takes_effect == if before.done == 0 { added.starts } else { before.takes_effect }
  claim after.has_played(before.done + 1)

  if not are_distinct(before.entries) { return }
  (brief, days, at, dropped) = (before.brief(), before.days, before.done, before.next_drops())
  program_step(brief, before.current, days, at, before.progress(), after.progress(), added, dropped)
  adds_nothing_else(
    brief,
    before.program,
    after.program,
    added,
    before.wanted(),
    after.takes_effect,
    days[at],
    dropped,
  )
}

spec fn has_turns(days: [Date], entry: Entry, today: Date) -> Bool {
  (entry.notice.first_day <= today or days.has(entry.notice.first_day))
    and (entry.notice.last_day < today
      or any day in days { epoch_day(day) == epoch_day(entry.notice.last_day) + 1 })
}

spec fn are_turning_days(days: [Date], brief: Brief) -> Bool {
  days.size > 0
    and days[0] == brief.today
    and (every j in 0..days.size {
      every i in 0..j { days[i] < days[j] }
    })
    and every entry in brief.entries { has_turns(days, entry, brief.today) }
}

// Whether the first `done` turning days account for this day.
spec fn is_covered(day: Date, days: [Date], done: Int) -> Bool {
  0 < done <= days.size and days[0] <= day and (done == days.size or day < days[done])
}

spec fn stands_for(days: [Date], at: Int, day: Date) -> Bool {
  0 <= at < days.size and days[at] <= day and is_covered(day, days, at + 1)
}

proof fn same_notices_are_due(brief: Brief, days: [Date], at: Int, day: Date) {
  require are_turning_days(days, brief), stands_for(days, at, day)
  claim identical(due(brief.entries, day, :urgent), due(brief.entries, days[at], :urgent))
  claim identical(due(brief.entries, day, :routine), due(brief.entries, days[at], :routine))

  prove every each in days { each <= days[at] or day < each }
  prove every entry in brief.entries { entry.is_due(day) == entry.is_due(days[at]) }
}

spec fn is_reported_so_far(brief: Brief, stretches: [Stretch], days: [Date], done: Int) -> Bool {
  opaque
  brief.are_in_order(stretches)
    and (every stretch in stretches { is_covered(stretch.last_day, days, done) })
    and every day: Date {
      if is_covered(day, days, done) { brief.is_load_for(load_on(stretches, day), day) }
    }
}

// `after` is `before`, and then a stretch for this turning day if it has any notices.
spec fn adds_stretch(
  before: [Stretch],
  after: [Stretch],
  days: [Date],
  at: Int,
  load: Load,
) -> Bool {
  if load.notice_count == 0 { return after == before }
  after.last() is some(added)
    and after == before + [added]
    and 0 <= at < days.size - 1
    and added.first_day == days[at]
    and epoch_day(added.last_day) + 1 == epoch_day(days[at + 1])
    and added.load.value == load
}

proof fn report_step(
  brief: Brief,
  before: [Stretch],
  after: [Stretch],
  days: [Date],
  at: Int,
  load: Load,
) {
  require are_turning_days(days, brief), 0 <= at < days.size, brief.is_load_for(load, days[at])
  require is_reported_so_far(brief, before, days, at), adds_stretch(before, after, days, at, load)
  claim is_reported_so_far(brief, after, days, at + 1)
  claim keeps_drops(before, after, days, at, load.dropped)

  prove every day: Date {
    if is_covered(day, days, at) { load_on(after, day) == load_on(before, day) }
  }

  prove every day: Date {
    if stands_for(days, at, day) {
      brief.is_load_for(load_on(after, day), day) and load_on(after, day).dropped == load.dropped
    }
  } by {
    same_notices_are_due(brief, days, at, day)
    if load.notice_count == 0 {
      prove load.dropped.is_empty()
    } else {
      time.epoch_day_is_monotonic(day, days[at + 1])
    }
  }
}

spec fn keeps_drops(
  before: [Stretch],
  after: [Stretch],
  days: [Date],
  at: Int,
  dropped: [Text],
) -> Bool {
  (every day: Date {
    if is_covered(day, days, at) { load_on(after, day).dropped == load_on(before, day).dropped }
  })
    and every day: Date {
      if stands_for(days, at, day) { load_on(after, day).dropped == dropped }
    }
}

// What a Planner has made so far.
spec data Progress { program: Program, takes_effect: Int, stretches: List<Stretch> }

spec fn Progress.is_on_track(
  self,
  brief: Brief,
  current: Program,
  days: [Date],
  done: Int,
) -> Bool {
  @program.carries_on(current, brief.now)
    and @has_known_loops(brief, current, days, done)
    and (not brief.has_ordinary_days() or @is_on_time(brief, days, done))
}

// Every loop so far is settled or a bridge, or else it's that of a turning day which is done.
spec fn Progress.has_known_loops(
  self,
  brief: Brief,
  current: Program,
  days: [Date],
  done: Int,
) -> Bool {
  opaque
  every period in @program.periods {
    (current.periods.has(period) and period.starts <= end_of_warning(brief.now))
      or (brief.midnight(brief.today) <= period.starts
        and brief.is_bridge_from(period.cycle, current))
      or any day in days {
        is_covered(day, days, done)
          and brief.midnight(day) <= period.starts
          and brief.is_loop_for(period.cycle, day, load_on(@stretches, day).dropped)
      }
  }
}

spec fn Progress.is_on_time(self, brief: Brief, days: [Date], done: Int) -> Bool {
  opaque
  if done == 0 {
    last = @program.periods.last() else return true
    return max(after_warning(brief.now), last.starts + 1) + last.cycle.seconds
      <= brief.latest_start()
  }

  0 < done <= days.size
    and after_warning(brief.now) <= @takes_effect <= brief.latest_start()
    and brief.opens_at(@program, @takes_effect, load_on(@stretches, brief.today).dropped)
    and @program.periods.last() is some(last)
    and @takes_effect <= max(last.starts, after_warning(brief.now))
    and last.starts <= brief.due_by(days[done - 1], @takes_effect)
    and last.cycle.seconds <= brief.screen.max_loop_seconds
    and every day: Date {
      if is_covered(day, days, done) {
        brief.plays_through(@program, day, @takes_effect, load_on(@stretches, day).dropped)
      }
    }
}

// `program` has only what was settled, and nothing of the new plan.
spec fn is_settled(program: Program, current: Program, now: Int) -> Bool {
  program.carries_on(current, now) and every period in program.periods {
    current.periods.has(period) and period.starts <= end_of_warning(now)
  }
}

proof fn bridge_step(
  brief: Brief,
  current: Program,
  days: [Date],
  settled: Program,
  after: Progress,
  added: Period,
  next: Loop,
  dropped: [Text],
) {
  require is_settled(settled, current, brief.now), brief.is_loop_for(next, brief.today, dropped)
  require added.cycle.gap == next.gap,
    gaps.is_bridge(added.cycle, settled.last_urgent(), next.urgent)
  require after.program.is_changed_from(
    settled,
    added,
    max(after_warning(brief.now), brief.midnight(brief.today)),
  )
  claim after.is_on_track(brief, current, days, 0)

  prove brief.is_bridge_from(added.cycle, current)
  prove length(joined(added.cycle.urgent)) + length(added.cycle.rounds[0]) <= added.cycle.gap
  prove added.cycle.seconds <= brief.screen.urgent_gap_seconds
}

spec fn are_from(decks: [Deck], entries: [Entry]) -> Bool {
  every deck in decks {
    any entry in entries { entry.deck == deck }
  }
}

// From one day to the next nothing is reworded, so no bridge is needed.
proof fn needs_no_bridge(program: Program, cycle: Loop, entries: [Entry]) {
  require every entry in entries {
    every other in entries {
      if is_same_notice(entry.deck, other.deck) { entry.deck == other.deck }
    }
  }

  require are_from(program.last_urgent(), entries), are_from(cycle.urgent, entries)
  require keeps_places(program.last_urgent(), cycle.urgent)
  claim program.can_lead_to(cycle)

  last = program.periods.last() else return

  gaps.starts_no_later(last.cycle, cycle.urgent)
}

proof fn program_step(
  brief: Brief,
  current: Program,
  days: [Date],
  at: Int,
  before: Progress,
  after: Progress,
  added: Period,
  dropped: [Text],
) {
  require are_turning_days(days, brief), 0 <= at < days.size
  require before.is_on_track(brief, current, days, at)
  require keeps_drops(before.stretches, after.stretches, days, at, dropped)
  require brief.is_loop_for(added.cycle, days[at], dropped)
  require after.program.is_changed_from(
    before.program,
    added,
    max(after_warning(brief.now), brief.midnight(days[at])),
  )
  require after.takes_effect == if at == 0 { added.starts } else { before.takes_effect }
  claim after.is_on_track(brief, current, days, at + 1)

  prove stands_for(days, at, days[at])
  prove every day in days {
    if is_covered(day, days, at) { is_covered(day, days, at + 1) }
  }

  prove after.has_known_loops(brief, current, days, at + 1)

  if not brief.has_ordinary_days() { return }

  prove after_warning(brief.now) <= after.takes_effect <= brief.latest_start()
  prove added.starts <= brief.due_by(days[at], after.takes_effect)

  prove brief.opens_at(
    after.program,
    after.takes_effect,
    load_on(after.stretches, brief.today).dropped,
  )

  // The days that were done end before this change, and the ones that it adds start after it.
  prove every day: Date {
    if is_covered(day, days, at) {
      brief.plays_through(
        after.program,
        day,
        after.takes_effect,
        load_on(after.stretches, day).dropped,
      )
    }
  }

  prove every day: Date {
    if stands_for(days, at, day) {
      brief.plays_through(
        after.program,
        day,
        after.takes_effect,
        load_on(after.stretches, day).dropped,
      )
    }
  } by {
    same_notices_are_due(brief, days, at, day)
  }
}

proof fn adds_nothing_else(
  brief: Brief,
  before: Program,
  after: Program,
  added: Period,
  wanted: Int,
  from: Int,
  day: Date,
  dropped: [Text],
) {
  require after.is_changed_from(before, added, wanted), brief.is_loop_for(added.cycle, day, dropped)
  require from == added.starts or brief.has_nothing_else(before, from)
  claim brief.has_nothing_else(after, from)

  briefs.plays_only_what_is_due(brief, added.cycle, day, dropped)
}
