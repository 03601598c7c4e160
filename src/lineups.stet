// Plans one screen's loop for one day, from the notices that are due then.
part proofs/lineups

import json { Json }
import time { Date }
import ./gaps { keeps_places }
import ./loops { Deck, Fit, Loop, joined, length }
import ./notices { Notice, Urgency }
import ./programs { Program }
import ./screens { Screen }

// The notice is shared, since each day's plan makes its own list of entries.
pub data Entry { id: Text, notice: Frozen<Notice>, deck: Deck }

// The notices that compete for a screen on one day. The routine ones get room in this order.
pub data Lineup { day: Date, urgent: List<Entry>, routine: List<Entry> }

// How a lineup fares.
pub data Load is Json {
  notice_count: Int,
  urgent_seconds: Int,        // to read each urgent notice once
  routine_seconds: Int,       // to read each routine one once
  loop_seconds: Int? = none,  // none if the urgent notices clash
  dropped: List<Text> = [],   // the routine notices that there's no room for
  clashing: List<Text> = [],  // the urgent notices, if together they take longer than the gap
}

pub fn Lineup.on(day: Date, entries: [Entry]) -> Lineup {
  claim result.day == day and result.is_from(entries)

  Lineup { day, urgent: due_on(day, :urgent, entries), routine: due_on(day, :routine, entries) }
}

fn due_on(day: Date, urgency: Urgency, entries: [Entry]) -> List<Entry> {
  claim identical(result, due(entries, day, urgency))

  entries.filter(
    entry => entry.notice.urgency == urgency
      and entry.notice.first_day <= day
      and day <= entry.notice.last_day
  )
}

pub fn Lineup.urgent_seconds(self) -> Int { @urgent.sum(entry => loops.seconds_of(entry.deck)) }

// Returns the loop that's to follow `program`, or none if the urgent notices clash. The routine
// notices that are `offered` get what room there is, and the rest are dropped.
pub fn plan_day(screen: Screen, lineup: Lineup, offered: [Deck], program: Program) -> (Fit?, Load) {
  proved require lineup.may_offer(offered)
  claim if result.0 is some(found) {
    keeps_places(program.last_urgent(), found.cycle.urgent)
      and found.cycle.gap == screen.urgent_gap_seconds
      and found.cycle.seconds <= screen.max_loop_seconds
      and joined(found.cycle.rounds) == joined(found.kept)
  }

  // Rule 5: an urgent notice is in the loop. A routine one is there too, or else it's reported.
  claim if result.0 is some(found) {
    (every entry in lineup.urgent { found.cycle.urgent.has(entry.deck) })
      and every entry in lineup.routine {
        found.kept.has(entry.deck) or result.1.dropped.has(entry.id)
      }
  }

  // Rule 4: the loop has nothing else.
  claim if result.0 is some(found) {
    every deck in found.cycle.urgent + found.kept {
      any entry in lineup.urgent + lineup.routine { entry.deck == deck }
    }
  }

  claim result.1.describes(lineup.urgent, lineup.routine)
  claim (result.0 is none) == not result.1.clashing.is_empty()
  claim if result.0 is some(found) and are_distinct(lineup.routine) {
    holds_just(found.cycle, lineup.urgent, lineup.routine, result.1.dropped)
  }

  Lineup { urgent, routine, .. } = lineup
  var load = Load {
    notice_count: urgent.size + routine.size,
    urgent_seconds: lineup.urgent_seconds(),
    routine_seconds: routine.sum(entry => loops.seconds_of(entry.deck)),
  }

  ordered = program.order_next(urgent.map(entry => entry.deck))
  found = loops.fit(screen.pace(), ordered, offered) else {
    load.clashing = urgent.map(entry => entry.id)
    return (none, load)
  }

  load.loop_seconds = found.cycle.seconds
  load.dropped = routine.filter(entry => not found.kept.has(entry.deck)).map(entry => entry.id)
  proof keeps_their_order(lineup, offered, found.kept)
  proof names_the_rest(routine, found.kept, load.dropped)
  (found, load)
}

pub spec fn Lineup.is_from(self, entries: [Entry]) -> Bool {
  identical(@urgent, due(entries, @day, :urgent))
    and identical(@routine, due(entries, @day, :routine))
}

// These are some or all of its routine notices, in their order.
pub spec fn Lineup.may_offer(self, offered: [Deck]) -> Bool {
  decks = @routine.map(entry => entry.deck)
  (every deck in offered { decks.has(deck) })
    and (not are_distinct(@routine) or offered == decks.filter(deck => offered.has(deck)))
}

pub spec fn Entry.is_due(self, day: Date) -> Bool { @notice.first_day <= day <= @notice.last_day }

pub spec fn due(entries: [Entry], day: Date, urgency: Urgency) -> [Entry] {
  entries.filter(entry => entry.notice.urgency == urgency and entry.is_due(day))
}

// No two entries could be taken for each other, in a report or in a loop.
pub spec fn are_distinct(entries: [Entry]) -> Bool {
  every j in 0..entries.size {
    every i in 0..j {
      entries[i].id != entries[j].id and entries[i].deck != entries[j].deck
    }
  }
}

// Rule 5: the load counts these notices, and only ever drops routine ones.
pub spec fn Load.describes(self, urgent: [Entry], routine: [Entry]) -> Bool {
  @notice_count == urgent.size + routine.size
    and @urgent_seconds == urgent.sum(entry => length(entry.deck))
    and @routine_seconds == routine.sum(entry => length(entry.deck))
    and (every id in @dropped {
      any entry in routine { entry.id == id }
    })
    and (@clashing.is_empty() or @clashing == urgent.map(entry => entry.id))
}

// Rules 2, 4 and 5: the loop has the urgent notices, and each routine one that isn't reported as
// dropped, whole and in order. It has nothing else.
pub spec fn holds_just(cycle: Loop, urgent: [Entry], routine: [Entry], dropped: [Text]) -> Bool {
  shown = routine.filter(entry => not dropped.has(entry.id))
  (every entry in urgent { cycle.urgent.has(entry.deck) })
    and (every deck in cycle.urgent {
      any entry in urgent { entry.deck == deck }
    })
    and joined(cycle.rounds) == joined(shown.map(entry => entry.deck))
}
