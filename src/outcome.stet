// Rules 2, 4 to 6 and 9 from a resident's side, with no word of cues or loops. This joins up the
// claims of `propose`, `approve_at` and `playing_at`, from the drafts to the slides that a screen
// is sent.
import time { Date }
import zone { Zone }
import ./approvals { has_saved }
import ./briefs { Brief, brief_for, load_on }
import ./choices { Choice }
import ./loops { Loop, played }
import ./playback { ShownSlide, are_shown }
import ./proposals { Proposal, cues_of, entries_of }
import ./screens { Screen }
import ./state { State, Version }

// What one screen owes its residents on one day, if the report names these notices as dropped.
pub spec data Owed { screen: Screen, day: Date, dropped: List<Text> }

spec fn Owed.has(self, id: Str, version: Version) -> Bool {
  @screen.is_for(version.notice)
    and version.notice.first_day <= @day <= version.notice.last_day
    and (version.notice.urgency is :urgent or not @dropped.has(id))
}

// Each slide is from a notice that's owed, word for word: from its draft if it was chosen, and
// otherwise as it was approved before.
spec fn Owed.covers(self, slides: [ShownSlide], choice: Choice, before: State) -> Bool {
  every shown in slides {
    choice.version_of(shown.notice, before) is some(version)
      and @has(shown.notice, version)
      and version.slides.get(shown.part - 1) == some(shown.slide.value)
  }
}

// Every slide of every notice that's owed is there.
spec fn Owed.is_met_by(self, slides: [ShownSlide], choice: Choice, before: State) -> Bool {
  every id: Text {
    if choice.version_of(id, before) is some(version) and @has(id, version) {
      every part in 0..version.slides.size {
        any shown in slides { shown.notice == id and shown.part == part + 1 }
      }
    }
  }
}

// The manager approves a proposal, and then the screen at `place` in its report asks for its loop.
pub proof fn screen_shows_what_was_approved(
  before: State,
  after: State,
  choice: Choice,
  proposal: Proposal,
  today: Date,
  now: Int,
  local: Zone,
  place: Size,
  day: Date,
  at: Int,
  slides: [ShownSlide],
) {
  require before.is_valid(),
    proposal.is_made_from(before, choice, today, now, local),
    has_saved(after, before, proposal)
  require place < proposal.plans.size, today <= day

  spec report = proposal.report.screens[place]
  spec brief = brief_for(report.screen.value, entries_of(proposal.versions), today, now, local)

  require brief.has_ordinary_days()
  require brief.due_by(day, proposal.plans[place].1.takes_effect) <= at,
    brief.is_before_end_of(day, at)

  spec owed = Owed {
    screen: report.screen.value,
    day,
    dropped: load_on(report.stretches, day).dropped,
  }

  claim after.program_of(report.id).playing(at) is some(period)
    and (not are_shown(slides, period.cycle, after)
      or (owed.covers(slides, choice, before) and owed.is_met_by(slides, choice, before)))

  (id, plan) = proposal.plans[place]

  // The plan for this screen meets its brief.
  prove brief.is_met_by(plan, before.program_of(id))

  // And that's the plan which was saved.
  prove plan.program == some(after.program_of(id))
  prove brief.plays_through(after.program_of(id), day, plan.takes_effect, owed.dropped)
  period = after.program_of(id).playing(at) else return
  if not are_shown(slides, period.cycle, after) { return }
  shows_only_what_is_owed(
    before, after, choice, proposal.versions, brief, owed, period.cycle, slides,
  )
  shows_all_that_is_owed(
    before, after, choice, proposal.versions, brief, owed, period.cycle, slides,
  )
}

proof fn shows_only_what_is_owed(
  before: State,
  after: State,
  choice: Choice,
  versions: [(Text, Version)],
  brief: Brief,
  owed: Owed,
  cycle: Loop,
  slides: [ShownSlide],
) {
  require choice.gives(versions, before, brief.today),
    every (id, version) in versions { after.has_edition_of(id, version) }
  require identical(
    brief.entries,
    entries_of(versions).filter(entry => owed.screen.is_for(entry.notice)),
  )
  require brief.is_loop_for(cycle, owed.day, owed.dropped), are_shown(slides, cycle, after)
  claim owed.covers(slides, choice, before)

  briefs.plays_only_what_is_due(brief, cycle, owed.day, owed.dropped)
}

proof fn shows_all_that_is_owed(
  before: State,
  after: State,
  choice: Choice,
  versions: [(Text, Version)],
  brief: Brief,
  owed: Owed,
  cycle: Loop,
  slides: [ShownSlide],
) {
  require choice.gives(versions, before, brief.today),
    every (id, version) in versions { after.has_edition_of(id, version) }
  require identical(
    brief.entries,
    entries_of(versions).filter(entry => owed.screen.is_for(entry.notice)),
  )
  require brief.is_loop_for(cycle, owed.day, owed.dropped), are_shown(slides, cycle, after)
  require brief.today <= owed.day
  claim owed.is_met_by(slides, choice, before)

  briefs.plays_all_that_is_due(brief, cycle, owed.day, owed.dropped)
  cues = played(cycle.urgent, cycle.rounds)

  prove every row in versions {
    if owed.has(row.0, row.1) {
      every part in 0..row.1.slides.size {
        any shown in slides { shown.notice == row.0 and shown.part == part + 1 }
      }
    }
  } by {
    prove every part in 0..row.1.slides.size {
      any shown in slides { shown.notice == row.0 and shown.part == part + 1 }
    } by {
      prove cues.has(cues_of(row.1)[part])
    }
  }
}
