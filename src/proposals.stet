// What the chosen changes would come to if they were approved now, and the manager's report on
// that.
import codec
import format { Flat }
import json { Json }
import sha256
import time { Date }
import zone { Zone }
import ./briefs { brief_for }
import ./choices { Choice }
import ./lineups { Entry, are_distinct }
import ./loops { Cue, Deck }
import ./notices { Floor, Notice }
import ./programs { Program }
import ./schedule { Plan, Stretch }
import ./screens { Screen }
import ./state { State, Status, Version }

pub type Verdict = fits | drops_notices | urgent_unreached | urgent_clash

pub data Report is Json {
  verdict: Verdict,
  time_zone: Text?,
  notices: List<ProposedNotice>,
  withdrawn: List<ProposedNotice>,  // approved earlier, and to be taken down
  unreached: List<Unreached>,
  screens: List<ScreenReport>,
}

pub data ProposedNotice { id: Text, status: Status, notice: Flat<Notice> }

// A notice's floors whose residents pass no screen. It's none if the building has no screens.
pub data Unreached { notice: Text, floors: List<Floor>? }

pub data ScreenReport { id: Text, screen: Flat<Screen>, stretches: List<Stretch> }

// An approval has to quote this, which shows that the manager was given this very report.
pub fn Report.fingerprint(self) -> Text { codec.hex(sha256.sha256(json.encode(self))) }

// `versions` has each notice that's to play: as drafted if it's chosen, and otherwise as approved.
pub data Proposal { report: Report, versions: List<(Text, Version)>, plans: List<(Text, Plan)> }

// Rules 4 and 5: each screen has a plan for the choice, and the report is on those very plans.
pub spec fn Proposal.is_made_from(
  self,
  state: State,
  choice: Choice,
  today: Date,
  now: Int,
  local: Zone,
) -> Bool {
  choice.gives(@versions, state, today) and @plans_each_screen(state, today, now, local)
}

pub spec fn Proposal.plans_each_screen(
  self,
  state: State,
  today: Date,
  now: Int,
  local: Zone,
) -> Bool {
  @plans.map(row => row.0) == state.screens.entries().map(row => row.0)
    and @report.screens.size == @plans.size
    and every at, (id, plan) in @plans {
      state.screens.row(id) is some(screen)
        and identical(@report.screens[at], ScreenReport {
          id,
          screen: Flat(screen),
          stretches: plan.stretches,
        })
        and brief_for(screen, entries_of(@versions), today, now, local)
          .is_met_by(plan, state.program_of(id))
    }
}

// Rules 5 and 6: the report shows every notice that's to play, and each that's to come down.
pub spec fn Report.lists(self, versions: [(Text, Version)], state: State, today: Date) -> Bool {
  @notices.size == versions.size
    and (every at, (id, version) in versions {
      @notices[at].id == id and identical(@notices[at].notice.value, version.notice)
    })
    and (every gone in @withdrawn {
      not versions.any(row => row.0 == gone.id)
        and state.approved.row(gone.id) is some(approved)
        and today <= approved.notice.last_day
    })
    and every id: Text {
      if state.approved.row(id) is some(approved) and today <= approved.notice.last_day {
        versions.any(row => row.0 == id) or @withdrawn.any(gone => gone.id == id)
      }
    }
}

// Rule 5: a notice that the report doesn't name has a screen, and so has each floor that it lists.
pub spec fn Report.names_unreached(self, versions: [(Text, Version)], screens: [Screen]) -> Bool {
  every (id, version) in versions {
    @unreached.any(each => each.notice == id) == not is_reached(screens, version.notice)
  }
}

// What `propose` claims of a report, apart from its screens' plans.
spec fn Report.is_true_of(
  self,
  versions: [(Text, Version)],
  state: State,
  today: Date,
  local: Zone,
) -> Bool {
  @lists(versions, state, today)
    and (not versions.all_distinct(row => row.0)
      or @names_unreached(versions, state.screens.entries().map(row => row.1)))
    and @verdict == verdict_on(@screens, @unreached, state.has_screens_for_urgent(versions))
    and @time_zone == local.name()
}

spec fn is_reached(screens: [Screen], notice: Notice) -> Bool {
  opaque
  (any screen in screens { screen.is_for(notice) })
    and (notice.floors is none or every floor: Floor { not is_missed(screens, notice, floor) })
}

pub proof fn live_entries_differ(
  state: State,
  choice: Choice,
  versions: [(Text, Version)],
  today: Date,
) {
  require choice.gives(versions, state, today)
  claim if state.is_valid() { are_distinct(entries_of(versions)) }

  if not state.is_valid() { return }
  prove every row in versions {
    cues_of(row.1).size > 0 and cues_of(row.1)[0].edition == row.1.edition
  }
}

pub fn propose(state: State, choice: Choice, now: Int, local: Zone) -> Proposal {
  claim if state.is_valid() {
    result.is_made_from(state, choice, schedule.first_open_day(now, local), now, local)
  }

  claim result.report.lists(result.versions, state, schedule.first_open_day(now, local))
  claim result.report.names_unreached(result.versions, state.screens.entries().map(row => row.1))
  claim result.report.verdict == verdict_on(
    result.report.screens,
    result.report.unreached,
    state.has_screens_for_urgent(result.versions),
  )
  claim result.report.time_zone == local.name()
  claim identical(
    result,
    proposal_of(choice.scheduled(state, schedule.first_open_day(now, local)), state, now, local),
  )

  // Rule 6: the loops that are previewed for one screen are those that an approval would save.
  claim every (id, plan) in result.plans {
    state.screens.row(id) is some(screen)
      and identical(propose_for(state, choice, id, screen, now, local), (result.versions, plan))
  }

  today = schedule.first_open_day(now, local)
  versions = choice.scheduled(state, today)
  proof live_entries_differ(state, choice, versions, today)
  proposal_of(versions, state, now, local)
}

// Rule 9 rests on this never reading `state.drafts`.
fn proposal_of(
  take versions: List<(Text, Version)>,
  state: State,
  now: Int,
  local: Zone,
) -> Proposal {
  claim identical(result.versions, old versions)
  claim if are_distinct(entries_of(old versions)) {
    result.plans_each_screen(state, schedule.first_open_day(now, local), now, local)
  }

  claim result.report.is_true_of(old versions, state, schedule.first_open_day(now, local), local)
  claim every (id, plan) in result.plans {
    state.screens.row(id) is some(screen)
      and plan_for(id, screen, entries_for(old versions), state, now, local) returns _
      and identical(plan, plan_for(id, screen, entries_for(old versions), state, now, local))
  }

  entries = entries_for(versions)
  var plans = List<(Text, Plan)>(), screens = List<ScreenReport>()
  today = schedule.first_open_day(now, local)
  for (id, screen) in state.screens.all().to_list() {
    invariant if are_distinct(entries) {
      every row in plans {
        state.screens.row(row.0) is some(planned)
          and brief_for(planned, entries, today, now, local)
            .is_met_by(row.1, state.program_of(row.0))
      }
    }

    plan = plan_for(id, screen, entries, state, now, local)
    screens.push(ScreenReport { id, screen: Flat(screen), stretches: plan.stretches })
    plans.push((id, plan))
  }

  Proposal { report: report_on(versions, screens, state, today, local), versions, plans }
}

fn report_on(
  versions: [(Text, Version)],
  take screens: List<ScreenReport>,
  state: State,
  today: Date,
  local: Zone,
) -> Report {
  claim identical(result.screens, old screens) and result.is_true_of(versions, state, today, local)

  withdrawn = choices.withdrawn(state, versions, today)
  all_screens = state.screens.all().values()
  unreached = versions.filter_map(((id, version)) => unreached_by(all_screens, id, version.notice))
  reaches_urgent = versions.all(((_, version)) => {
    version.notice.urgency is :routine or all_screens.any(screen => screen.carries(version.notice))
  })

  Report {
    verdict: verdict_on(screens, unreached, reaches_urgent),
    time_zone: local.name(),
    notices: versions.map(((id, version)) => described(state, id, version)),
    withdrawn: withdrawn.map(((id, version)) => described(state, id, version)),
    unreached,
    screens,
  }
}

// Like `propose`, for one screen and with no report.
pub fn propose_for(
  state: State,
  choice: Choice,
  id: Str,
  screen: Screen,
  now: Int,
  local: Zone,
) -> (List<(Text, Version)>, Plan) {
  versions = choice.scheduled(state, schedule.first_open_day(now, local))
  plan = plan_for(id, screen, entries_for(versions), state, now, local)
  (versions, plan)
}

fn plan_for(
  id: Str,
  screen: Screen,
  entries: [Entry],
  state: State,
  now: Int,
  local: Zone,
) -> Plan {
  schedule.plan(screen, entries, state.programs.get(id) else Program.new(), now, local)
}

fn described(state: State, id: Str, version: Version) -> ProposedNotice {
  ProposedNotice { id, status: state.status_of(id, version), notice: Flat(version.notice) }
}

pub spec fn entries_of(versions: [(Text, Version)]) -> [Entry] {
  versions.map(((id, version)) => Entry {
    id,
    notice: Frozen.of(version.notice),
    deck: cues_of(version),
  })
}

pub spec fn cues_of(version: Version) -> [Cue] {
  range_list(0, version.slides.size).map(part => Cue {
    edition: version.edition,
    part,
    seconds: version.slides[part].seconds,
    first_edition: version.first_edition,
  })
}

pub fn entries_for(versions: [(Text, Version)]) -> List<Entry> {
  claim identical(result, entries_of(versions))

  versions.map(((id, version)) => Entry {
    id,
    notice: Frozen.of(version.notice),
    deck: deck_of(version),
  })
}

fn deck_of(version: Version) -> Deck {
  // Rules 1 and 2: every slide is there, in order, with all of its time.
  claim result == cues_of(version)
  claim result.size == version.slides.size
  claim every part, cue in result {
    cue.edition == version.edition
      and cue.part == part
      and cue.seconds == version.slides[part].seconds
  }

  // Rule 3: loops know the notice by the number that `drafts.save` keeps through every edit.
  claim result.is_empty() or loops.notice_of(result) == some(version.known_as())

  List.filled_by(version.slides.size, part => Cue {
    edition: version.edition,
    part,
    seconds: version.slides[part].seconds,
    first_edition: version.first_edition,
  })
}

spec fn is_missed(screens: [Screen], notice: Notice, floor: Floor) -> Bool {
  notice.affects(floor) and every screen in screens { not screen.serves(floor) }
}

fn unreached_by(screens: [Screen], id: Str, notice: Notice) -> Unreached? {
  claim if screens.is_empty() { result == some(Unreached { notice: id, floors: none }) }
  claim if result is some(found) { found.notice == id }

  // Rule 5: it names just the notice's floors that no screen serves.
  claim if not screens.is_empty() {
    (result is none)
        == (notice.floors is none or every floor: Floor { not is_missed(screens, notice, floor) })
      and if result is some(found) {
        found.floors is some(named)
          and every floor: Floor { named.has(floor) == is_missed(screens, notice, floor) }
      }
  }

  // No notice is left with nowhere to play, and nothing said.
  claim (result is none) == is_reached(screens, notice)

  if screens.is_empty() { return Unreached { notice: id, floors: none } }

  missed =
    (try notice.floors).filter(floor => not screens.any(screen => screen.is_passed_from(floor)))
  if missed.is_empty() { none } else { Unreached { notice: id, floors: missed.keys().sorted() } }
}

fn verdict_on(screens: [ScreenReport], unreached: [Unreached], reaches_urgent: Bool) -> Verdict {
  proved require reaches_urgent or not unreached.is_empty()

  // Rule 5: the manager is never told that everything fits when something is left out.
  claim (result is :fits)
    == (unreached.is_empty() and every screen in screens {
      every stretch in screen.stretches {
        stretch.load.value.dropped.is_empty() and stretch.load.value.clashing.is_empty()
      }
    })

  // Consent to drops never covers a clash, and routine notices never block an approval.
  claim (result is :urgent_clash) == any screen in screens {
    any stretch in screen.stretches { not stretch.load.value.clashing.is_empty() }
  }

  // Nor does it cover an urgent notice that no screen would carry.
  claim (result is :urgent_unreached) == (not reaches_urgent and result is not :urgent_clash)

  has_clash = screens.any(
    screen => screen.stretches.any(stretch => not stretch.load.value.clashing.is_empty())
  )
  has_drops = screens.any(
    screen => screen.stretches.any(stretch => not stretch.load.value.dropped.is_empty())
  )
  if has_clash { return :urgent_clash }
  if not reaches_urgent { return :urgent_unreached }
  if has_drops or not unreached.is_empty() { :drops_notices } else { :fits }
}

// Rule 9: what staff do to unchosen notices changes neither the report nor any plan.
pub proof fn unchosen_drafts_change_nothing(
  choice: Choice,
  state: State,
  other: State,
  now: Int,
  local: Zone,
) {
  require choice.cannot_tell(state, other)
  claim if propose(state, choice, now, local) returns first {
    if propose(other, choice, now, local) returns second { identical(first, second) }
  }

  choices.unchosen_drafts_are_ignored(choice, state, other, schedule.first_open_day(now, local))
}
