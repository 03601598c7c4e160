// Why a take-down leaves the state valid and the notice unseen: each loop that it saves is made of
// the other approved notices, whose text is saved already.
part of take_downs

spec fn are_others_than(id: Str, entries: [Entry], rows: [(Text, Version)], state: State) -> Bool {
  (every (each, version) in rows { state.has_edition_of(each, version) })
    and every entry in entries {
      any row in rows { row.0 != id and entry.deck == cues_of(row.1) }
    }
}

spec fn Revision.is_sound(self, screen_id: Str, state: State, id: Str, now: Int) -> Bool {
  opaque
  @program.carries_on(state.program_of(screen_id), now)
    and (every period in @program.periods { has_text_for(state.editions, period.cycle) })
    and never_shows(@program, state.editions, id, @takes_effect)
}

spec fn are_sound(revisions: Map<Text, Revision>, state: State, id: Str, now: Int) -> Bool {
  every screen_id, revision in revisions { revision.is_sound(screen_id, state, id, now) }
}

spec fn has_revisions(
  after: store.Table<Text, Program>,
  before: store.Table<Text, Program>,
  revisions: Map<Text, Revision>,
) -> Bool {
  every screen_id: Text {
    after.row(screen_id)
      == if revisions.get(screen_id) is some(revision) {
        some(revision.program)
      } else {
        before.row(screen_id)
      }
  }
}

proof fn plan_is_sound(
  state: State,
  screen_id: Str,
  id: Str,
  rows: [(Text, Version)],
  staying: [Entry],
  brief: Brief,
  plan: Plan,
  revision: Revision,
) {
  require state.is_valid(), are_others_than(id, staying, rows, state)
  require identical(brief.entries, staying.filter(entry => brief.screen.is_for(entry.notice)))
  require brief.is_met_by(plan, state.program_of(screen_id))
  require plan.program == some(revision.program),
    brief.has_nothing_else(revision.program, revision.takes_effect)
  claim revision.is_sound(screen_id, state, id, brief.now)

  approvals.program_has_text(
    state,
    rows,
    brief,
    revision.program,
    state.program_of(screen_id),
    plan.stretches,
  )
  prove every entry in brief.entries {
    every cue in entry.deck {
      state.editions.row(cue.edition) is some(edition) and edition.notice != id
    }
  }

  prove never_shows(revision.program, state.editions, id, revision.takes_effect)
}

proof fn stays_valid(
  before: State,
  after: State,
  id: Str,
  revisions: Map<Text, Revision>,
  now: Int,
) {
  require before.is_valid(), are_sound(revisions, before, id, now)
  require has_forgotten(id, after, before),
    has_revisions(after.programs, before.programs, revisions)
  claim after.is_valid() and after.carries_on(before, now)

  prove after.has_text_for_programs()
}
