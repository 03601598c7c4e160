// The routes that preview the schedule and approve it.
import error
import format { Flat }
import json { Json }
import server/http { Request, Response, SignedIn }
import server/verbs { Verbs }
import ./accounts { Manager }
import ./calendar
import ./notices { Day }
import ./playback { ShownSlide }
import ./proposals { Proposal, Report }
import ./schedule
import ./state { database, Edition, State }

pub fn add_routes(edit router: http.Router<Text>) {
  // At the limits on notices and screens, planning takes longer than a request usually may.
  router.with(http.Options { cpu: 5s }, group => {
    group.read("GET /preview", preview)
    group.read("GET /preview/:id", preview_day)
    group.write("POST /approvals", approve)
  })
}

data PreviewReply is Json { fingerprint: Text, report: Flat<Report> }

fn preview(_: SignedIn<Text>, request: Request) -> PreviewReply {
  (now, local) = (Clock.now().seconds(), calendar.building_zone())
  database.read(request, state => {
    report = proposals.propose(state, now, local).report
    PreviewReply { fingerprint: report.fingerprint(), report: Flat(report) }
  })
}

data WantedDay is http.Query { day: Day }
data DayReply is Json { loop_seconds: Int, slides: List<ShownSlide> }

// Shows the loop that one screen would play on a day.
fn preview_day(_: SignedIn<Text>, request: Request, id: Str, wanted: WantedDay) -> DayReply {
  (now, local) = (Clock.now().seconds(), calendar.building_zone())
  error.check(
    wanted.day >= schedule.first_open_day(now, local),
    "that day has passed",
    code: "already_ended",
  )

  database.read(request, state => {
    screen = error.found(state.screens.get(id))
    (drafts, plan) = proposals.propose_for(state, id, screen, now, local)
    program = plan.program else fail clash()

    // The day's loop has long since started by noon, unless it's today's.
    noon = (local.start_of_day(wanted.day) + 12h).seconds()
    period =
      program.period_at(max(noon, plan.takes_effect)) else panic("a plan has taken effect by then")
    editions =
      Map.of(drafts, ((notice, draft)) => (draft.edition, Edition { notice, slides: draft.slides }))
    slides = playback.shown_slides(
      period.cycle,
      number => editions.get(number) else panic("the loop was made from these drafts"),
    )
    DayReply { loop_seconds: period.cycle.seconds, slides }
  })
}

data Approval is Json { fingerprint: Text, accept_drops: Bool = false }
data ApprovalReply is Json { screens: List<Handover> }
data Handover { id: Text, takes_effect: Moment }

// The schedule is planned again inside the change, so no edit can slip in after it's compared.
fn approve(caller: Manager, request: Request, approval: Approval) -> Response {
  database.write(request, caller, (state, tx) => {
    proposal = proposals.propose(state, tx.now.seconds(), calendar.building_zone())
    screens = proposal.plans.map(((id, plan)) => Handover {
      id,
      takes_effect: Moment.from_seconds(plan.takes_effect),
    })

    publish(edit state, proposal, approval)
    http.json_of(200, ApprovalReply { screens })
  })
}

fn publish(edit state: State, take proposal: Proposal, approval: Approval) {
  // Rules 5 and 6: the manager has this very report, and has agreed to whatever it leaves out.
  claim succeeds
    == (approval.fingerprint == (old proposal).report.fingerprint()
      and match (old proposal).report.verdict {
        :fits => true
        :drops_notices => approval.accept_drops
        :urgent_clash => false
      })

  claim if fails { identical(state, old state) }

  check_consent(proposal.report, approval)
  for withdrawn in proposal.report.withdrawn { state.approved.remove(withdrawn.id) }
  for (id, draft) in proposal.drafts {
    if state.approved.get(id) == some(draft) { continue }
    state.approved.put(id, draft)
    state.editions.put(draft.edition, Edition { notice: id, slides: draft.slides })
  }

  for (id, plan) in take proposal.plans {
    state.programs.put(id, take plan.program else panic("a clash has been refused"))
  }
}

fn check_consent(report: Report, approval: Approval) {
  if approval.fingerprint != report.fingerprint() {
    fail error.conflict("the schedule has changed since that preview", code: "stale_preview")
  }

  match report.verdict {
    :fits => {}
    :drops_notices => if not approval.accept_drops {
      fail error.conflict(
        "the preview leaves notices out: edit them, or send accept_drops",
        code: "drops_notices",
      )
    }
    :urgent_clash => fail clash()
  }
}

fn clash() -> error.Error {
  error.conflict("urgent notices can't all keep their gap: see the preview", code: "urgent_clash")
}
