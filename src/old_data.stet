// Takes a notice off a screen that was last approved before there were take-downs. The settings and
// the time zone that were approved weren't saved, so this cuts the notice out of the saved loops,
// and gives no room to any other.
import ./gaps
import ./loops { Cue, Loop, joined, played }
import ./programs { Program }
import ./revisions { Revision }
import ./screens { Pace }
import ./state { Editions, has_all_text, never_shows }

// Returns none if what's left couldn't keep its gap, which no loops that were planned give.
pub fn revise(id: Str, current: Program, editions: Editions, now: Int) -> Revision? {
  claim if result is some(revision) { revision.is_sound(id, current, editions, now) }

  earliest = programs.earliest_change(now)
  var program = current.settled(now), takes_effect = earliest

  // A loop that's on its last pass isn't played again.
  for at, period in current.periods_from(program.next_opening(earliest)) {
    invariant program.carries_on(current, now)
    invariant if has_all_text(editions, current) { has_all_text(editions, program) }
    invariant if at > 0 or current.periods.is_empty() {
      never_shows(program, editions, id, takes_effect)
    }

    cycle = try loop_without(id, period.cycle, editions)
    if program.periods.last() is some(last) and not gaps.is_in_time(last.cycle, cycle.urgent) {
      return none
    }

    starts = program.change_to(cycle, max(earliest, due_from(period.starts)))
    if at == 0 { takes_effect = starts }
  }

  Revision { program, agreement: none, takes_effect }
}

// A day's loop waited for the end of the one before, and would start later with each take-down if
// it now waited from then. Midnight is on a quarter hour in every time zone, and no loop lasts that
// long, so this finds it again.
fn due_from(starts: Int) -> Int { starts - starts.floor_mod(15 * 60) }

fn loop_without(id: Str, cycle: Loop, editions: Editions) -> Loop? {
  // Rule 10: the notice is gone, and nothing is put up.
  claim if result is some(found) {
    every cue in played(found.urgent, found.rounds) {
      played(cycle.urgent, cycle.rounds).has(cue) and is_of_another(id, cue, editions)
    }
  }

  urgent = cycle.urgent.filter(deck => deck.all(cue => not is_of(id, cue, editions)))
  cues = cycle.rounds.flat_map(round => round)
  routine = cues.filter(cue => not is_of(id, cue, editions))
  proof loops.plays_just_its_cues(cycle)
  prove every cue in routine {
    joined(cycle.rounds).has(cue) and is_of_another(id, cue, editions)
  }

  prove every cue in joined(urgent) {
    joined(cycle.urgent).has(cue) and is_of_another(id, cue, editions)
  }

  if urgent == cycle.urgent and routine == cues { return cycle }

  // The approved longest loop can't have been less than this.
  pace = Pace { gap: cycle.gap, longest_loop: max(cycle.gap, cycle.seconds) }
  found = try loops.fit(pace, urgent, routine.chunks_by(cue => cue.edition).map(deck => copy deck))
  proof loops.plays_just_its_cues(found.cycle)
  prove every cue in joined(found.kept) { routine.has(cue) }
  if found.dropped.is_empty() { found.cycle } else { none }
}

spec fn is_of_another(id: Str, cue: Cue, editions: Editions) -> Bool {
  editions.row(cue.edition) is some(edition) and edition.notice != id
}

fn is_of(id: Str, cue: Cue, editions: Editions) -> Bool {
  claim result == not is_of_another(id, cue, editions)

  editions.read(cue.edition, edition => edition.notice == id) else panic("a cue's text is saved")
}
