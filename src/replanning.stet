// Takes a notice off a screen by planning its loops again, on the terms that were approved. The
// notices that were dropped there may get the room.
part proofs/replanning

import time { Date }
import zone { Zone }
import ./agreements { Agreement }
import ./briefs { Brief, brief_for }
import ./choices { Choice }
import ./lineups { Entry, Lineup, are_distinct }
import ./loops { Deck, Tally }
import ./programs { Program }
import ./proofs/saved_text
import ./proposals { cues_of, entries_of }
import ./revisions { Revision }
import ./schedule { Plan, Planner, first_open_day }
import ./state { Editions, State, Version, has_all_text, has_text_for_deck, never_shows }

// The approved notices that a take-down leaves, and the ids of those that have a change waiting.
pub data Staying { entries: List<Entry>, waiting: Set<Text> }

pub fn Staying.without(id: Str, state: State, now: Int) -> Staying {
  claim if state.is_valid() { are_others_than(id, result.entries, state.editions) }

  // The approved time zone may not be the present one, but no zone is a whole day behind UTC.
  yesterday = time.date(Moment.from_seconds(now) - 24h)
  approved = Choice.as_approved().scheduled(state, yesterday)
  entries = proposals.entries_for(approved).filter(entry => entry.id != id)
  waiting = Set.of(Choice.as_approved().waiting(state, yesterday).map(change => change.id))
  proof others_are_sound(id, state, approved, yesterday, entries)
  Staying { entries, waiting }
}

// Rule 5: this is none if the plan leaves out anything that the manager hasn't agreed to. Fewer
// notices fit wherever more did, so that takes a clock that's been set back past the approval's
// day.
pub fn revise(agreement: Agreement, staying: Staying, current: Program, now: Int) -> Revision? {
  claim every id: Text {
    every editions: Editions {
      if result is some(revision) and are_others_than(id, staying.entries, editions) {
        revision.is_sound(id, current, editions, now)
      }
    }
  }

  local = try agreement.zone()
  plan = replan(agreement, staying, current, now, local)
  revised = Agreement.of(agreement.screen, agreement.time_zone, plan.stretches)
  if not agreement.covers(revised.drops) { return none }

  proof plan_is_always_sound(agreement, staying.entries, current, now, local, plan, revised)
  Revision { program: try take plan.program, agreement: revised, takes_effect: plan.takes_effect }
}

// Like `schedule.plan`, except that some of the notices that were dropped are offered no room.
fn replan(agreement: Agreement, staying: Staying, current: Program, now: Int, local: Zone) -> Plan {
  // The proof of `revise` names this day, and has to know that finding it doesn't panic.
  claim first_open_day(now, local) returns _

  spec brief = brief_for(agreement.screen, staying.entries, first_open_day(now, local), now, local)
  claim if are_distinct(staying.entries) { brief.is_met_by(result, current) }
  claim if are_distinct(staying.entries) and result.program is some(planned) {
    brief.has_nothing_else(planned, result.takes_effect)
  }

  other_days = agreement.days_when_drops_change()
  var planner = Planner.new(agreement.screen, staying.entries, current, now, local, other_days)
  while planner.next_lineup() is some(lineup) {
    // The planner keeps to its brief, whichever notices it's offered.
    invariant planner.is_on_course()

    planner.add(lineup, offered: all_but(held_back(lineup, agreement, staying.waiting), lineup))
  }

  planner.finish()
}

fn all_but(held: Set<Text>, lineup: Lineup) -> List<Deck> {
  claim lineup.may_offer(result)

  proof holding_keeps_order(lineup, held)
  lineup.routine.filter_map(entry => if held.has(entry.id) { none } else { some(entry.deck) })
}

// Rules 5 and 10: returns the notices that were dropped on this day, and have a change `waiting` or
// would now get room at the cost of a later one that's playing. The rest can be fitted in the usual
// order.
fn held_back(lineup: Lineup, agreement: Agreement, waiting: Set<Text>) -> Set<Text> {
  dropped = agreement.dropped_on(lineup.day)
  if dropped.is_empty() { return Set() }

  plays = lineup.routine.map(entry => not dropped.has(entry.id))
  var held = dropped.intersection(waiting)
  var ahead = Tally.new(agreement.screen.pace(), lineup.urgent_seconds())
  for at, entry in lineup.routine {
    if held.has(entry.id) { continue }
    with_it = ahead.with_notice(entry.deck) else continue
    if plays[at] or has_room(with_it, lineup.routine[at + 1..], plays[at + 1..]) {
      ahead = with_it
    } else {
      held.add(entry.id)
    }
  }

  held
}

// Whether there's room after `ahead` for each of these notices that plays.
fn has_room(ahead: Tally, behind: [Entry], plays: [Bool]) -> Bool {
  var tally = ahead
  for at, entry in behind {
    if plays[at] { tally = tally.with_notice(entry.deck) else return false }
  }

  true
}

// They're distinct, and their slides are the saved text of notices other than this one.
pub spec fn are_others_than(id: Str, entries: [Entry], editions: Editions) -> Bool {
  are_distinct(entries) and every entry in entries {
    has_text_for_deck(editions, entry.deck) and every cue in entry.deck {
      editions.row(cue.edition) is some(edition) and edition.notice != id
    }
  }
}
