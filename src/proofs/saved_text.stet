// Why each slide of a plan has its text saved, if the plan's notices do. Approvals and take-downs
// both rest on this.
import time { Date }
import ../briefs { Brief, load_on }
import ../loops { Loop, joined, played }
import ../programs { Program }
import ../schedule { Stretch }
import ../state { Editions, has_all_text, has_text_for, has_text_for_deck }

pub proof fn program_has_text(
  editions: Editions,
  brief: Brief,
  program: Program,
  current: Program,
  stretches: [Stretch],
) {
  require every entry in brief.entries { has_text_for_deck(editions, entry.deck) }
  require brief.is_all_there_is(program, current, stretches)
  require has_all_text(editions, current)
  claim every period in program.periods { has_text_for(editions, period.cycle) } by {
    if brief.is_bridge_from(period.cycle, current) {
      bridge_has_text(editions, brief, period.cycle, current)
    }

    prove every day: Date {
      if brief.is_loop_for(period.cycle, day, load_on(stretches, day).dropped) {
        has_text_for(editions, period.cycle)
      }
    } by {
      loop_has_text(editions, brief, period.cycle, day, load_on(stretches, day).dropped)
    }
  }
}

proof fn loop_has_text(editions: Editions, brief: Brief, cycle: Loop, day: Date, dropped: [Text]) {
  require every entry in brief.entries { has_text_for_deck(editions, entry.deck) }
  require brief.is_loop_for(cycle, day, dropped)
  claim has_text_for(editions, cycle)

  briefs.plays_only_what_is_due(brief, cycle, day, dropped)
}

proof fn bridge_has_text(editions: Editions, brief: Brief, cycle: Loop, current: Program) {
  require every entry in brief.entries { has_text_for_deck(editions, entry.deck) }
  require brief.is_bridge_from(cycle, current)
  require has_all_text(editions, current)
  claim has_text_for(editions, cycle)

  prove every period in current.periods {
    every deck in period.cycle.urgent { has_text_for_deck(editions, deck) }
  } by {
    prove every cue in joined(period.cycle.urgent) {
      played(period.cycle.urgent, period.cycle.rounds).has(cue)
    }
  }

  prove every deck in cycle.urgent { has_text_for_deck(editions, deck) }
}
