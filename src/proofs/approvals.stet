// Why an approval leaves the state valid: each loop that it saves is made of the versions whose
// text it saves.
part of approvals

spec fn is_ready_for(proposal: Proposal, state: State) -> Bool {
  proposal.plans.all_distinct(row => row.0)
    and proposal.report.screens.all_distinct(each => each.id)
    and can_save(state, proposal.versions)
}

// These versions don't share an id or an edition, and an edition that's saved already has their
// text.
spec fn can_save(state: State, versions: [(Text, Version)]) -> Bool {
  versions.all_distinct(row => row.0)
    and versions.all_distinct(row => row.1.edition)
    and every (id, version) in versions {
      state.has_edition_of(id, version)
        or (state.editions.row(version.edition) is none and state.approved.row(id) != some(version))
    }
}

spec fn has_text(state: State, before: State, versions: [(Text, Version)]) -> Bool {
  has_editions(state, before, versions)
    and (every (id, version) in versions { state.approved.row(id) == some(version) })
    and every id: Text {
      if not versions.any(row => row.0 == id) {
        identical(state.approved.row(id), before.approved.row(id))
      }
    }
}

proof fn is_ready(
  state: State,
  choice: Choice,
  proposal: Proposal,
  today: Date,
  now: Int,
  local: Zone,
) {
  require state.is_valid(), proposal.is_made_from(state, choice, today, now, local)
  claim is_ready_for(proposal, state)
}

proof fn stays_valid(
  before: State,
  after: State,
  choice: Choice,
  proposal: Proposal,
  today: Date,
  now: Int,
  local: Zone,
) {
  require before.is_valid(),
    proposal.is_made_from(before, choice, today, now, local),
    has_saved(after, before, proposal)
  claim after.is_valid() and after.carries_on(before, now)

  prove after.has_sound_drafts()
  prove after.has_sound_editions()

  // The loops that were saved before still have their text.
  prove every id: Text {
    if before.programs.row(id) is some(program) {
      every period in program.periods { has_text_for(after.editions, period.cycle) }
    }
  }

  prove every (id, plan) in proposal.plans {
    plan.program is some(program)
      and program.carries_on(before.program_of(id), now)
      and every period in program.periods { has_text_for(after.editions, period.cycle) }
  } by {
    if before.screens.row(id) is some(screen) and plan.program is some(program) {
      brief = brief_for(screen, entries_of(proposal.versions), today, now, local)
      prove every entry in brief.entries {
        any row in proposal.versions { entry.deck == cues_of(row.1) }
      }

      saved_text.program_has_text(
        after.editions,
        brief,
        program,
        before.program_of(id),
        plan.stretches,
      )
    }
  }
}

proof fn makes_just_the_choice(
  before: State,
  after: State,
  choice: Choice,
  proposal: Proposal,
  today: Date,
) {
  require choice.gives(proposal.versions, before, today),
    proposal.report.lists(proposal.versions, before, today),
    has_saved(after, before, proposal)
  claim has_made(choice, after, before, today)
}
