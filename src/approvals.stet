// The routes that preview the schedule and approve it.
part proofs/approvals

import error
import format { Flat }
import json { Json }
import time { Date }
import zone { Zone }
import server/http { Request, Response, SignedIn }
import server/store
import server/verbs { Verbs }
import ./accounts { Manager }
import ./agreements { Agreement }
import ./briefs { brief_for, load_on }
import ./calendar
import ./choices { Choice, Waiting }
import ./handovers { Handover, HandoverReply }
import ./notices { Day }
import ./playback { ShownSlide }
import ./programs { Program }
import ./proofs/saved_text
import ./proposals { Proposal, ProposedNotice, Report, cues_of, entries_of }
import ./schedule { Plan }
import ./state { database, Edition, State, Version, Versions, has_text_for }

pub fn add_routes(edit router: http.Router<Text>) {
  // At the limits on notices and screens, planning takes longer than a request usually may.
  router.with(http.Options { cpu: 5s }, group => {
    group.read("GET /preview", preview)
    group.read("GET /preview/:id", preview_day)
    group.write("POST /approvals", approve)
  })
}

// An empty `only=` chooses no notice, so it mustn't be read as if it were left out.
data Wanted { only: Text? }
Wanted is http.Query { null_is_none = false }

fn Wanted.choice(self) -> Choice {
  listed = @only else return :everything
  Choice.of(if listed.is_empty() { [] } else { listed.split(',').map(id => copy id) })
}

// Rule 9: `waiting` is kept out of the Report, so that it's no part of the fingerprint.
data PreviewReply is Json { fingerprint: Text, report: Flat<Report>, waiting: List<Waiting> }

fn preview(_: SignedIn<Text>, request: Request, wanted: Wanted) -> PreviewReply {
  choice = wanted.choice()
  (now, local) = (Clock.now().seconds(), calendar.building_zone())
  today = schedule.first_open_day(now, local)
  database.read(request, state => {
    choice.check(state, today)
    report = proposals.propose(state, choice, now, local).report
    PreviewReply {
      fingerprint: report.fingerprint(),
      report: Flat(report),
      waiting: choice.waiting(state, today),
    }
  })
}

data WantedDay is http.Query { day: Day }
data DayReply is Json { loop_seconds: Int, slides: List<ShownSlide> }

// Shows the loop that one screen would play on a day.
fn preview_day(
  _: SignedIn<Text>,
  request: Request,
  id: Str,
  wanted: Wanted,
  on: WantedDay,
) -> DayReply {
  choice = wanted.choice()
  (now, local) = (Clock.now().seconds(), calendar.building_zone())
  today = schedule.first_open_day(now, local)
  error.check(on.day >= today, "that day has passed", code: "already_ended")

  database.read(request, state => {
    screen = error.found(state.screens.get(id))
    choice.check(state, today)
    (versions, plan) = proposals.propose_for(state, choice, id, screen, now, local)
    program = plan.program else fail clash()

    // The day's loop has long since started by noon, unless it's today's.
    noon = (local.start_of_day(on.day) + 12h).seconds()
    period =
      program.period_at(max(noon, plan.takes_effect)) else panic("a plan has taken effect by then")
    editions = Map.of(
      versions,
      ((notice, version)) => (version.edition, Edition { notice, slides: version.slides }),
    )
    slides = playback.shown_slides(
      period.cycle,
      number => editions.get(number) else panic("the loop was made from these versions"),
    )
    DayReply { loop_seconds: period.cycle.seconds, slides }
  })
}

data Approval is Json { fingerprint: Text, accept_drops: Bool = false, only: List<Text>? }

fn Approval.choice(self) -> Choice {
  if @only is some(ids) { Choice.of(ids) } else { :everything }
}

// The schedule is planned again inside the change, so no edit can slip in after it's compared.
fn approve(caller: Manager, request: Request, approval: Approval) -> Response {
  choice = approval.choice()
  database.write(request, caller, (state, tx) => {
    screens = approve_at(edit state, approval, choice, tx.now.seconds(), calendar.building_zone())
    http.json_of(200, HandoverReply { screens })
  })
}

fn approve_at(
  edit state: State,
  approval: Approval,
  choice: Choice,
  now: Int,
  local: Zone,
) -> List<Handover> {
  // Rule 6: what's saved is the proposal that a preview at this time would give.
  spec previewed = proposals.propose(old state, choice, now, local)
  claim if succeeds and (old state).is_valid() {
    approval.fingerprint == previewed.report.fingerprint()
      and approval.consents_to(previewed.report)
      and has_saved(state, old state, previewed)
  }

  claim if succeeds and (old state).is_valid() {
    state.is_valid() and state.carries_on(old state, now)
  }

  // Rule 8: each screen is playing the approved loop at the time that the manager is given.
  claim if succeeds and (old state).is_valid() {
    are_on_time(result, state, previewed, schedule.first_open_day(now, local), now, local)
  }

  // Rule 5: whatever the manager agrees to, no urgent notice is approved with nowhere to play.
  claim if succeeds { state.has_screens_for_urgent(previewed.versions) }

  // Rule 9: the chosen changes are made, and no others.
  claim if succeeds and (old state).is_valid() {
    has_made(choice, state, old state, schedule.first_open_day(now, local))
  }

  claim if succeeds {
    choice.is_allowed(old state, schedule.first_open_day(now, local))
  }

  today = schedule.first_open_day(now, local)
  choice.check(state, today)
  proposal = proposals.propose(state, choice, now, local)
  screens = proposal.plans.map(((id, plan)) => Handover {
    id,
    takes_effect: Moment.from_seconds(plan.takes_effect),
  })

  spec before = state
  spec proposed = proposal
  prove if before.is_valid() { is_ready_for(proposed, before) } by {
    is_ready(before, choice, proposed, today, now, local)
  }

  publish(edit state, proposal, approval)
  prove if before.is_valid() { state.is_valid() and state.carries_on(before, now) } by {
    stays_valid(before, state, choice, proposed, today, now, local)
  }

  prove if before.is_valid() { has_made(choice, state, before, today) } by {
    makes_just_the_choice(before, state, choice, proposed, today)
  }

  prove if before.is_valid() { are_on_time(screens, state, proposed, today, now, local) }

  screens
}

spec fn has_made(choice: Choice, state: State, before: State, today: Date) -> Bool {
  every id: Text {
    if not choice.has(id) {
      state.approved.row(id) == before.approved.row(id)
    } else if before.drafts.row(id) is some(draft) and today <= draft.notice.last_day {
      state.approved.row(id) == some(draft)
    } else {
      state.live_approved(id, today) is none
    }
  }
}

spec fn are_on_time(
  handovers: [Handover],
  state: State,
  proposal: Proposal,
  today: Date,
  now: Int,
  local: Zone,
) -> Bool {
  handovers.size == proposal.report.screens.size and every at, report in proposal.report.screens {
    brief = brief_for(report.screen.value, entries_of(proposal.versions), today, now, local)
    dropped = load_on(report.stretches, today).dropped
    handovers[at].id == report.id
      and (not brief.has_ordinary_days()
        or brief.opens_at(
          state.program_of(report.id),
          handovers[at].takes_effect.seconds(),
          dropped,
        ))
  }
}

spec fn Approval.consents_to(self, report: Report) -> Bool {
  match report.verdict {
    :fits => true
    :drops_notices => @accept_drops
    :urgent_unreached | :urgent_clash => false
  }
}

// Rule 6: the state has the proposal's programs, text and terms, and is otherwise as it was.
pub spec fn has_saved(state: State, before: State, proposal: Proposal) -> Bool {
  has_programs(state.programs, before.programs, proposal.plans)
    and has_editions(state, before, proposal.versions)
    and has_terms_of(state.agreements, proposal.report)
    and (every (id, version) in proposal.versions { state.approved.row(id) == some(version) })
    and (every id: Text {
      if not proposal.versions.any(row => row.0 == id) {
        is_withdrawn = proposal.report.withdrawn.any(gone => gone.id == id)
        identical(state.approved.row(id), if is_withdrawn { none } else { before.approved.row(id) })
      }
    })
    and identical(state, State {
      ..before,
      approved: state.approved,
      editions: state.editions,
      programs: state.programs,
      agreements: state.agreements,
    })
}

spec fn has_terms_of(agreed: store.Table<Text, Agreement>, report: Report) -> Bool {
  every each in report.screens {
    identical(
      agreed.row(each.id),
      some(Agreement.of(each.screen.value, report.time_zone, each.stretches)),
    )
  }
}

spec fn has_programs(
  programs: store.Table<Text, Program>,
  before: store.Table<Text, Program>,
  plans: [(Text, Plan)],
) -> Bool {
  (every (id, plan) in plans {
    plan.program is not none and programs.row(id) == plan.program
  })
    and every id: Text {
      if not plans.any(row => row.0 == id) { programs.row(id) == before.row(id) }
    }
}

spec fn has_editions(state: State, before: State, versions: [(Text, Version)]) -> Bool {
  (every (id, version) in versions { state.has_edition_of(id, version) }) and every number: Int {
    if before.editions.row(number) is not none or not versions.any(row => row.1.edition == number) {
      state.editions.row(number) == before.editions.row(number)
    }
  }
}

fn publish(edit state: State, take proposal: Proposal, approval: Approval) {
  // Rules 5 and 6: the manager has this very report, and has agreed to whatever it leaves out.
  claim succeeds
    == (approval.fingerprint == (old proposal).report.fingerprint()
      and approval.consents_to((old proposal).report))

  claim if fails { identical(state, old state) }
  claim if succeeds and is_ready_for(old proposal, old state) {
    has_saved(state, old state, old proposal)
  }

  check_consent(proposal.report, approval)
  withdraw(edit state.approved, proposal.report.withdrawn)
  save_text(edit state, proposal.versions)
  save_terms(edit state.agreements, proposal.report)
  save_programs(edit state.programs, take proposal.plans)
}

fn withdraw(edit approved: Versions, withdrawn: [ProposedNotice]) {
  claim every id: Text {
    identical(
      approved.row(id),
      if withdrawn.any(gone => gone.id == id) { none } else { (old approved).row(id) },
    )
  }

  for gone in withdrawn { approved.remove(gone.id) }
}

fn save_text(edit state: State, versions: [(Text, Version)]) {
  claim identical(state, State { ..old state, approved: state.approved, editions: state.editions })
  claim if can_save(old state, versions) { has_text(state, old state, versions) }

  for at, (id, version) in versions {
    invariant if can_save(old state, versions) { has_text(state, old state, versions[..at]) }

    if state.approved.get(id) == some(version) { continue }
    state.approved.put(id, version)
    state.editions.put(version.edition, Edition { notice: id, slides: version.slides })
  }
}

fn save_terms(edit agreed: store.Table<Text, Agreement>, report: Report) {
  claim if report.screens.all_distinct(each => each.id) { has_terms_of(agreed, report) }

  for each in report.screens {
    agreed.put(each.id, Agreement.of(each.screen.value, report.time_zone, each.stretches))
  }
}

fn save_programs(edit programs: store.Table<Text, Program>, take plans: List<(Text, Plan)>) {
  claim if (old plans).all_distinct(row => row.0) {
    has_programs(programs, old programs, old plans)
  }

  for (id, plan) in take plans {
    programs.put(id, take plan.program else panic("a clash has been refused"))
  }
}

fn check_consent(report: Report, approval: Approval) {
  if approval.fingerprint != report.fingerprint() {
    fail error.conflict("the schedule has changed since that preview", code: "stale_preview")
  }

  match report.verdict {
    :fits => {}
    :drops_notices => if not approval.accept_drops {
      fail error.conflict(
        "the preview leaves notices out: edit them, or send accept_drops",
        code: "drops_notices",
      )
    }
    :urgent_unreached => fail error.conflict(
      "no screen would carry an urgent notice: see the preview",
      code: "urgent_unreached",
    )
    :urgent_clash => fail clash()
  }
}

fn clash() -> error.Error {
  error.conflict("urgent notices can't all keep their gap: see the preview", code: "urgent_clash")
}
