// Why a new plan is a sound revision: each of its loops is made of the other approved notices,
// whose text is saved already.
part of replanning

proof fn others_are_sound(
  id: Str,
  state: State,
  approved: [(Text, Version)],
  day: Date,
  entries: [Entry],
) {
  require Choice.as_approved().gives(approved, state, day)
  require identical(entries, entries_of(approved).filter(entry => entry.id != id))
  claim if state.is_valid() { are_others_than(id, entries, state.editions) }

  if not state.is_valid() { return }
  proposals.live_entries_differ(state, Choice.as_approved(), approved, day)
  prove every (each, version) in approved { state.has_edition_of(each, version) }
  prove every entry in entries {
    any row in approved { row.0 != id and entry.deck == cues_of(row.1) }
  }
}

proof fn plan_is_always_sound(
  agreement: Agreement,
  entries: [Entry],
  current: Program,
  now: Int,
  local: Zone,
  plan: Plan,
  revised: Agreement,
) {
  require first_open_day(now, local) returns _

  spec brief = brief_for(agreement.screen, entries, first_open_day(now, local), now, local)

  require if are_distinct(entries) { brief.is_met_by(plan, current) }
  require if are_distinct(entries) and plan.program is some(program) {
    brief.has_nothing_else(program, plan.takes_effect)
  }

  claim every id: Text {
    every editions: Editions {
      if plan.program is some(program) and are_others_than(id, entries, editions) {
        Revision { program, agreement: revised, takes_effect: plan.takes_effect }.is_sound(
          id, current, editions, now,
        )
      }
    }
  } by {
    if plan.program is some(program) and are_others_than(id, entries, editions) {
      plan_is_sound(id, editions, entries, brief, current, plan, Revision {
        program,
        agreement: revised,
        takes_effect: plan.takes_effect,
      })
    }
  }
}

proof fn plan_is_sound(
  id: Str,
  editions: Editions,
  entries: [Entry],
  brief: Brief,
  current: Program,
  plan: Plan,
  revision: Revision,
) {
  require are_others_than(id, entries, editions)
  require identical(brief.entries, entries.filter(entry => brief.screen.is_for(entry.notice)))
  require brief.is_met_by(plan, current), plan.program == some(revision.program)
  require brief.has_nothing_else(revision.program, revision.takes_effect)
  claim revision.is_sound(id, current, editions, brief.now)

  if has_all_text(editions, current) {
    saved_text.program_has_text(editions, brief, revision.program, current, plan.stretches)
  }

  prove every entry in brief.entries {
    every cue in entry.deck {
      editions.row(cue.edition) is some(edition) and edition.notice != id
    }
  }

  prove never_shows(revision.program, editions, id, revision.takes_effect)
}

// Holding some notices back doesn't reorder the others.
proof fn holding_keeps_order(lineup: Lineup, held: Set<Text>) {
  claim lineup.may_offer(offer(lineup.routine, held))

  if not are_distinct(lineup.routine) { return }
  filters_alike(lineup.routine, held, offer(lineup.routine, held))
}

proof fn filters_alike(routine: [Entry], held: Set<Text>, offered: [Deck]) {
  require every entry in routine { offered.has(entry.deck) == not held.has(entry.id) }
  claim offer(routine, held) == routine.map(entry => entry.deck).filter(deck => offered.has(deck))

  last = routine.last() else return
  rest = routine[..routine.size - 1]
  filters_alike(rest, held, offered)
  prove routine == rest + [last]
  prove offer(routine, held) == offer(rest, held) + offer([last], held)
}

spec fn offer(routine: [Entry], held: Set<Text>) -> [Deck] {
  routine.filter_map(entry => if held.has(entry.id) { none } else { some(entry.deck) })
}
