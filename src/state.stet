// The stored data, and the rules that every change to it follows.
import time { Date }
import server/saved_state { Tx }
import server/store
import ./agreements { Agreement }
import ./loops { Cue, Deck, Loop, played }
import ./notices { Notice }
import ./programs { Program }
import ./screens { Screen }
import ./slides { Slide, are_readable }

pub const manager_role = 1

// A notice and its slides, either as a draft or as it was approved. Loops refer to its text by its
// edition, so new wording always gets a new one.
pub data Version {
  notice: Notice,
  edition: Int,
  slides: List<Slide>,
  first_edition: Int? = none,  // if it has been reworded
}

// How loops know the notice, whatever its wording.
pub fn Version.known_as(self) -> Int { @first_edition else @edition }

// The key is the day's number, since a proof can't follow an index of dates.
pub data VersionIndexes { last_day: store.Index<Int> }

pub VersionIndexes is store.Indexes<Text, Version> {
  fn add_keys(edit self, _id: Text, version: Version) {
    @last_day.add(version.notice.last_day.day_number())
  }
}

pub type Versions = store.Table<Text, Version, store.InMemory, VersionIndexes>

// Text that was approved. It's kept for good, since a loop that's finishing may still show it.
pub data Edition { notice: Text, slides: List<Slide> }

pub type Editions = store.Table<Int, Edition>

pub type State {
  // What the next approval will be made from.
  pub drafts: Versions = store.Table(),
  pub screens: store.Table<Text, Screen> = store.Table(),
  pub last_edition: Int = 0,

  // What has been approved. Screens are served from `programs` and `editions` alone.
  pub approved: Versions = store.Table(),
  pub editions: store.Table<Int, Edition> = store.Table(),
  pub programs: store.Table<Text, Program> = store.Table(),  // by screen

  // By screen. One that was last approved by a build from before take-downs has none.
  pub agreements: store.Table<Text, Agreement> = store.Table(),
}

pub State is store.Tables

// A new server's state is valid, and `rules` has every change keep it so. Nothing tests this as the
// server runs.
pub spec fn State.is_valid(self) -> Bool {
  @has_sound_drafts() and @has_sound_editions() and @has_text_for_programs()
}

// A draft's edition is its own, and stands for the same text if it has been approved.
pub spec fn State.has_sound_drafts(self) -> Bool {
  (every id: Text {
    if @drafts.row(id) is some(draft) {
      are_readable(draft.slides)
        and draft.edition <= @last_edition
        and (@editions.row(draft.edition) is none or @has_edition_of(id, draft))
    }
  })
    and every id: Text {
      every other: Text {
        if id != other and @drafts.row(id) is some(draft) {
          @drafts.row(other)?.edition != some(draft.edition)
        }
      }
    }
}

pub spec fn State.has_sound_editions(self) -> Bool {
  (every number: Int {
    if @editions.row(number) is some(edition) {
      are_readable(edition.slides) and number <= @last_edition
    }
  })
    and every id: Text {
      if @approved.row(id) is some(version) { @has_edition_of(id, version) }
    }
}

pub spec fn State.has_edition_of(self, id: Str, version: Version) -> Bool {
  @editions.row(version.edition) is some(edition)
    and edition.notice == id
    and edition.slides == version.slides
}

pub spec fn State.has_text_for_programs(self) -> Bool {
  every id: Text {
    if @programs.row(id) is some(program) {
      every period in program.periods { has_text_for(@editions, period.cycle) }
    }
  }
}

// Rules 1 to 3 are proved of cues. This says that each has a slide to show, of just that length.
pub spec fn has_text_for(editions: Editions, cycle: Loop) -> Bool {
  opaque
  every cue in played(cycle.urgent, cycle.rounds) {
    editions.row(cue.edition) is some(edition) and edition.has_slide_for(cue)
  }
}

pub spec fn has_all_text(editions: Editions, program: Program) -> Bool {
  every period in program.periods { has_text_for(editions, period.cycle) }
}

pub spec fn has_text_for_deck(editions: Editions, deck: Deck) -> Bool {
  every cue in deck {
    editions.row(cue.edition) is some(edition) and edition.has_slide_for(cue)
  }
}

pub spec fn Edition.has_slide_for(self, cue: Cue) -> Bool {
  cue.part < @slides.size and @slides[cue.part].seconds == cue.seconds
}

// Rule 10: from this time on, the program has no slide of the notice.
pub spec fn never_shows(program: Program, editions: Editions, id: Str, from: Int) -> Bool {
  opaque
  every at: Int {
    if from <= at and program.playing(at) is some(period) {
      every cue in played(period.cycle.urgent, period.cycle.rounds) {
        editions.row(cue.edition) is some(edition) and edition.notice != id
      }
    }
  }
}

pub spec fn State.program_of(self, id: Str) -> Program { @programs.row(id) else Program.new() }

// Rules 1 to 3 across a change: each screen that's still there goes on with what it was told.
pub spec fn State.carries_on(self, before: State, now: Int) -> Bool {
  every id: Text {
    if @screens.row(id) is not none { @program_of(id).carries_on(before.program_of(id), now) }
  }
}

// Rule 5: each of these that's urgent has a screen that one of its floors passes.
pub spec fn State.has_screens_for_urgent(self, versions: [(Text, Version)]) -> Bool {
  every (_, version) in versions { @can_place(version.notice) }
}

pub spec fn State.can_place(self, notice: Notice) -> Bool {
  notice.urgency is :routine or any row in @screens.entries() { row.1.is_for(notice) }
}

// The change leaves all that was approved as it was, unless it deletes a screen.
spec fn State.publishes_nothing(self, before: State) -> Bool {
  identical(@approved, before.approved)
    and identical(@editions, before.editions)
    and every id: Text {
      @programs.row(id) is none
        or (identical(@programs.row(id), before.programs.row(id))
          and identical(@agreements.row(id), before.agreements.row(id)))
    }
}

pub proof fn new_state_is_valid() { claim State {}.is_valid() }

pub type Status = unapproved | approved | edited

// The same notice can get other slides when it's saved again, if an earlier build split it.
pub fn State.status_of(self, id: Str, version: Version) -> Status {
  approved = @approved.get(id) else return :unapproved
  if approved.notice == version.notice and approved.slides == version.slides {
    :approved
  } else {
    :edited
  }
}

// Returns the notice as it was last approved, unless that version has ended.
pub fn State.live_approved(self, id: Str, today: Date) -> Version? {
  approved = try @approved.get(id)
  if today <= approved.notice.last_day { approved } else { none }
}

// Whether the notice can be named in a choice or a revert. A deleted one can, while it's approved.
pub fn State.has_notice(self, id: Str, today: Date) -> Bool {
  @drafts.has(id) or @live_approved(id, today) is not none
}

pub const database = saved_state.Database<State>.new()

pub State is saved_state.Stored {
  keeps_members = true

  fn rules(before: State, after: State, edit tx: Tx) {
    // A new table won't compile until it's listed here.
    State { drafts, screens, last_edition: _, approved, editions, programs, agreements } = after

    by_staff = drafts.all_changes(before.drafts, (_, _, _) => tx.user_id != "")
    tx.guard_rule("only staff change drafts", by_staff)

    // Rule 6.
    is_manager = tx.role >= manager_role
    by_manager = screens.all_changes(before.screens, (_, _, _) => is_manager)
      and approved.all_changes(before.approved, (_, _, _) => is_manager)
      and editions.all_changes(before.editions, (_, _, _) => is_manager)
      and programs.all_changes(before.programs, (_, _, _) => is_manager)
      and agreements.all_changes(before.agreements, (_, _, _) => is_manager)
    kept_by_manager =
      tx.keeps_rule("only the manager changes screens and what they play", by_manager)
    proved require kept_by_manager

    text_is_fixed = editions.all_old_rows(before.editions, _ => false)
    tx.guard_rule("approved text never changes", text_is_fixed)

    // Only the tests of these rules skip the proof, since package.stet lets no route do so.
    if not tx.skips_proof {
      note_change(proof_only(after.publishes_nothing(before)))
      proved require if before.is_valid() { after.is_valid() }
      proved require if before.is_valid() { text_is_fixed }
      proved require if before.is_valid() { after.carries_on(before, tx.now.seconds()) }
    }
  }
}

// Does nothing, but gives the claim in main.stet a call to look at in every change.
pub fn note_change(_publishes_nothing: ProofOnly<Bool>) {}
