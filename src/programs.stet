// One screen's loops over time. Times here are whole seconds since 1970.
import server/store
import ./gaps { has_notice, is_bridge, is_seen_across, keeps_gap, keeps_places }
import ./loops { Deck, Loop }
import ./promises { end_of_warning }

// An approval or a take-down changes nothing in the next this many seconds. So a screen that asks
// every 10 seconds always hears of a change before it's due.
const warning_seconds = 15

pub fn earliest_change(now: Int) -> Int { now + warning_seconds + 1 }

// A loop that plays over and over from `starts`, until the next period does.
pub data Period { starts: Int, cycle: Loop }

// Rules 1 to 3: a loop only gives way at its end, so no slide or notice is cut short, and its
// urgent notices keep their gap into the next one. An empty loop can give way at any time.
pub spec fn Period.can_give_way_to(self, next: Period) -> Bool {
  @starts < next.starts
    and (@cycle.seconds == 0 or (next.starts - @starts) % @cycle.seconds == 0)
    and keeps_gap(@cycle, next.cycle.urgent)
}

// One pass through the loop began at `began`, and is still playing at `at`.
pub spec fn Period.has_pass(self, began: Int, at: Int) -> Bool {
  @starts <= began <= at < began + @cycle.seconds and (began - @starts) % @cycle.seconds == 0
}

// Returns when the pass that's playing at this time began, or none if the loop is empty.
pub fn Period.pass_start(self, at: Int) -> Int? {
  require at >= @starts
  claim (result is none) == (@cycle.seconds == 0)
  claim if result is some(began) { @has_pass(began, at) }

  if @cycle.seconds == 0 { none } else { at - (at - @starts) % @cycle.seconds }
}

pub type Program { pub readonly periods: List<Period> }
  // allow(slow-guard): a loop lasts ten minutes at most
  claim every i in 1..@periods.size { @periods[i - 1].can_give_way_to(@periods[i]) }

pub Program is Equal, store.Row

pub fn Program.new() -> Program { Program { periods: [] } }

// The latest period to have started by this time.
pub spec fn Program.playing(self, at: Int) -> Period? {
  @periods.last_where(period => period.starts <= at)
}

proof fn starts_in_order(program: Program) {
  claim every j in 0..program.periods.size {
    every i in 0..j { program.periods[i].starts < program.periods[j].starts }
  }
}

fn Program.count_started(self, at: Int) -> Size {
  claim result <= @periods.size
  claim every i in 0..result { @periods[i].starts <= at }
  claim every i in result..@periods.size { at < @periods[i].starts }

  @periods.find_where(period => at < period.starts) else @periods.size
}

// Returns none before the first period.
pub fn Program.period_at(self, at: Int) -> read Period? {
  claim result == @playing(at)

  @periods[..@count_started(at)].last()
}

// Every change is announced: the loop stays the same until then, and another starts just then.
pub spec fn Program.changes_next_at(self, after: Int, change: Int?) -> Bool {
  (every at: Int {
    if after <= at and (change is none or (change is some(ends) and at < ends)) {
      @playing(at) == @playing(after)
    }
  })
    and (change is none
      or (change is some(ends) and after < ends and @playing(ends)?.starts == change))
}

pub fn Program.next_change(self, after: Int) -> Int? {
  claim @changes_next_at(after, result)

  @periods.get(@count_started(after))?.starts
}

// Rules 1 to 3 across an approval or a take-down: what was to play in the warning time still does.
// That includes when its loop began, so whatever follows starts at that loop's end.
pub spec fn Program.carries_on(self, before: Program, now: Int) -> Bool {
  every at in now..=end_of_warning(now) { @playing(at) == before.playing(at) }
}

// Returns the part that a screen may be counting on, from the loop that's playing to the end of the
// warning time. A new schedule carries on from there.
pub fn Program.settled(self, now: Int) -> Program {
  claim every at in now..=now + warning_seconds { result.period_at(at) == @period_at(at) }
  claim result.carries_on(self, now)
  claim every period in result.periods {
    @periods.has(period) and period.starts <= end_of_warning(now)
  }

  first = max(@count_started(now) - 1, 0)
  Program { periods: copy @periods[first..@count_started(now + warning_seconds)] }
}

// Returns the period that's playing at this time, and those to come.
pub fn Program.periods_from(self, at: Int) -> [Period] {
  @periods[max(@count_started(at) - 1, 0)..]
}

pub spec fn Program.last_urgent(self) -> [Deck] {
  if @periods.last() is some(last) { last.cycle.urgent } else { [] }
}

// Orders the urgent notices for a loop that's to be passed to `change_to`.
pub fn Program.order_next(self, urgent: [Deck]) -> List<Deck> {
  last = @periods.last() else return gaps.order_after([], urgent)
  gaps.order_after(last.cycle.urgent, urgent)
}

// The program plays as it did until `wanted`, and it plays `next` from at most one loop later.
pub spec fn Program.is_changed_from(self, before: Program, next: Period, wanted: Int) -> Bool {
  (earliest, latest) = if before.periods.last() is some(last) {
    (max(wanted, last.starts + 1), max(wanted, last.starts + 1) + last.cycle.seconds)
  } else {
    (wanted, wanted)
  }

  wanted <= next.starts <= latest
    and (@periods == before.periods or @periods == before.periods + [next])
    and @periods.last() is some(last)
    and last.cycle == next.cycle
    and next.starts == max(wanted, last.starts)
    and (every at: Int {
      if at < earliest { @playing(at) == before.playing(at) }
    })
    and every at: Int {
      if at >= next.starts { @playing(at) == some(last) }
    }
}

pub spec fn Program.can_lead_to(self, cycle: Loop) -> Bool {
  if @periods.last() is some(last) { keeps_gap(last.cycle, cycle.urgent) } else { true }
}

// Returns a loop that has to play before `cycle`, if that would make an urgent notice late.
pub fn Program.bridge_to(self, cycle: Loop) -> Loop? {
  proved require keeps_places(@last_urgent(), cycle.urgent)
  claim (result is none) == @can_lead_to(cycle)
  claim if result is some(found) {
    @can_lead_to(found)
      and keeps_gap(found, cycle.urgent)
      and found.gap == cycle.gap
      and is_bridge(found, @last_urgent(), cycle.urgent)
  }

  last = try @periods.last()
  if gaps.is_in_time(last.cycle, cycle.urgent) { none } else { gaps.bridge(last.cycle, cycle) }
}

// Has the screen play `cycle` from `wanted` on, or as soon after as its last loop comes to an end.
// Returns when that is.
pub fn Program.change_to(edit self, take cycle: Loop, wanted: Int) -> Int {
  proved require @can_lead_to(cycle)
  claim @is_changed_from(old self, Period { starts: result, cycle: old cycle }, wanted)

  last = @periods.last() else {
    @periods.push(Period { starts: wanted, cycle })
    return wanted
  }

  if last.cycle == cycle { return max(wanted, last.starts) }

  starts = @next_opening(wanted)
  @periods.push(Period { starts, cycle })
  starts
}

// Returns the first time, from `wanted` on, at which the last loop can give way to another.
pub fn Program.next_opening(self, wanted: Int) -> Int {
  last = @periods.last() else return wanted

  // Every loop plays at least once, since the next one's order depends on it.
  last.starts + whole_passes(max(wanted - last.starts, 1), last.cycle.seconds)
}

fn whole_passes(seconds: Int, pass_seconds: Int) -> Int {
  require seconds >= 1, pass_seconds >= 0
  claim seconds <= result <= seconds + pass_seconds
  claim pass_seconds == 0 or result % pass_seconds == 0

  if pass_seconds == 0 { seconds } else { seconds.round_up(pass_seconds) }
}

// Rules 1 and 2: a pass that has begun plays to its end, and then another begins.
pub proof fn pass_plays_out(program: Program, period: Period, began: Int, at: Int) {
  require program.playing(at) == some(period), period.has_pass(began, at)

  spec ends = began + period.cycle.seconds
  claim every second in began..ends { program.playing(second) == some(period) }
  claim program.playing(ends) is some(next)
    and (next == period or (next.starts == ends and keeps_gap(period.cycle, next.cycle.urgent)))

  starts_in_order(program)
  place = program.periods.find_last_where(each => each.starts <= at) else return
  if place + 1 < program.periods.size { prove period.can_give_way_to(program.periods[place + 1]) }
}

// Rule 3, by the clock: someone walks up at `at`, and sees the rest of this pass and then the next.
pub proof fn urgent_notice_is_seen(
  program: Program,
  period: Period,
  next: Period,
  began: Int,
  at: Int,
  deck: Deck,
) {
  require program.playing(at) == some(period), period.has_pass(began, at)
  require program.playing(began + period.cycle.seconds) == some(next)
  require period.cycle.urgent.has(deck), has_notice(next.cycle.urgent, deck)
  claim is_seen_across(deck, period.cycle, next.cycle, at - began)

  pass_plays_out(program, period, began, at)
  if next == period {
    gaps.urgent_notice_repeats(period.cycle, deck, at - began)
  } else {
    gaps.urgent_notice_outlasts_change(period.cycle, next.cycle, deck, at - began)
  }
}
