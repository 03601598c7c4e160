// Takes a notice off a screen by planning its loops again, on the terms that were approved. The
// notices that were dropped there may get the room.
part proofs/replanning

import zone { Zone }
import ./agreements { Agreement }
import ./briefs { brief_for }
import ./lineups { Entry, Lineup, are_distinct }
import ./loops { Deck, Tally }
import ./programs { Program }
import ./schedule { Plan, Planner, first_open_day }

// Like `schedule.plan`, except that some of the notices that were dropped are offered no room.
pub fn replan(
  agreement: Agreement,
  entries: [Entry],
  waiting: Set<Text>,
  current: Program,
  now: Int,
  local: Zone,
) -> Plan {
  // A take-down's proof names this day, and has to know that finding it doesn't panic.
  claim first_open_day(now, local) returns _

  spec brief = brief_for(agreement.screen, entries, first_open_day(now, local), now, local)
  claim if are_distinct(entries) { brief.is_met_by(result, current) }
  claim if are_distinct(entries) and result.program is some(planned) {
    brief.has_nothing_else(planned, result.takes_effect)
  }

  other_days = agreement.days_when_drops_change()
  var planner = Planner.new(agreement.screen, entries, current, now, local, other_days)
  while planner.next_lineup() is some(lineup) {
    invariant planner.is_on_course()

    planner.add(lineup, offered: all_but(held_back(lineup, agreement, waiting), lineup))
  }

  planner.finish()
}

fn all_but(held: Set<Text>, lineup: Lineup) -> List<Deck> {
  claim lineup.may_offer(result)

  proof holding_keeps_order(lineup, held)
  lineup.routine.filter_map(entry => if held.has(entry.id) { none } else { some(entry.deck) })
}

// Rules 5 and 10: returns the notices that were dropped on this day, and have a change `waiting` or
// would now get room at the cost of a later one that's playing. The rest can be fitted in the usual
// order.
fn held_back(lineup: Lineup, agreement: Agreement, waiting: Set<Text>) -> Set<Text> {
  dropped = agreement.dropped_on(lineup.day)
  if dropped.is_empty() { return Set() }

  plays = lineup.routine.map(entry => not dropped.has(entry.id))
  var held = dropped.intersection(waiting)
  var ahead = Tally.new(agreement.screen.pace(), lineup.urgent_seconds())
  for at, entry in lineup.routine {
    if held.has(entry.id) { continue }
    with_it = ahead.with_notice(entry.deck) else continue
    if plays[at] or has_room(with_it, lineup.routine[at + 1..], plays[at + 1..]) {
      ahead = with_it
    } else {
      held.add(entry.id)
    }
  }

  held
}

// Whether there's room after `ahead` for each of these notices that plays.
fn has_room(ahead: Tally, behind: [Entry], plays: [Bool]) -> Bool {
  var tally = ahead
  for at, entry in behind {
    if plays[at] { tally = tally.with_notice(entry.deck) else return false }
  }

  true
}
