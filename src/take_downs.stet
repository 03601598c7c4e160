// The route that takes an approved notice down in one step. Nobody previews it, so it plans each
// screen again on the terms that were approved, and changes nothing else.
import error
import time { Date }
import tzdata
import zone { Zone }
import server/http { Request, Response }
import server/verbs { Verbs }
import ./accounts { Manager }
import ./agreements { Agreement }
import ./approvals { ApprovalReply, Handover }
import ./calendar
import ./choices { Choice }
import ./programs { Program }
import ./proposals
import ./schedule { Entry }
import ./state { database, State }

pub fn add_routes(edit router: http.Router<Text>) {
  // It plans as much as an approval does.
  router.with(http.Options { cpu: 5s }, group => {
    group.write("POST /notices/:id/take_down", take_down)
  })
}

fn take_down(caller: Manager, request: Request, id: Str) -> Response {
  database.write(request, caller, (state, tx) => {
    screens = take_down_at(
      edit state,
      id,
      tx.now.seconds(),
      calendar.day_at(tx.now),
      calendar.building_zone(),
    )
    http.json_of(200, ApprovalReply { screens })
  })
}

// What one screen is to play once the notice is down, and on what terms.
data Revision { program: Program, agreement: Agreement, takes_effect: Int }

fn take_down_at(edit state: State, id: Str, now: Int, today: Date, local: Zone) -> List<Handover> {
  if not state.has_notice(id, today) { fail error.not_found() }
  if state.live_approved(id, today) is none {
    fail error.conflict("it has no approved version to take down", code: "not_approved")
  }

  // The approved time zone may not be the present one, but no zone is a whole day behind UTC.
  yesterday = time.date(Moment.from_seconds(now) - 24h)
  approved = proposals.entries_for(Choice.only(Set()).scheduled(state, yesterday))
  staying = approved.filter(entry => entry.id != id)

  var revisions = List<(Text, Revision)>(), handovers = List<Handover>()
  for (screen_id, screen) in state.screens.all().to_list() {
    var takes_effect = programs.earliest_change(now)

    // A screen that has never been approved stays blank.
    if state.programs.get(screen_id) is some(current) {
      agreement = state.agreements.get(screen_id)
        else Agreement.recover(screen, approved, current, now, local)
        else fail needs_approval()
      revision = revise(current, agreement, staying, now) else fail needs_approval()
      takes_effect = revision.takes_effect
      revisions.push((screen_id, revision))
    }

    handovers.push(Handover { id: screen_id, takes_effect: Moment.from_seconds(takes_effect) })
  }

  state.drafts.remove(id)
  state.approved.remove(id)
  for (screen_id, revision) in take revisions {
    state.programs.put(screen_id, take revision.program)
    state.agreements.put(screen_id, take revision.agreement)
  }

  handovers
}

// Fewer notices keep to any terms that more did. So this is none only if the approved time zone is
// no longer known, or the clock has been set back to a day that the approval didn't cover.
fn revise(current: Program, agreement: Agreement, staying: [Entry], now: Int) -> Revision? {
  local = try tzdata.load(try agreement.time_zone)
  plan = schedule.plan(agreement.screen, staying, current, now, local, agreement.drops)
  revised = Agreement.of(agreement.screen, agreement.time_zone, plan.stretches)
  if not agreement.covers(revised.drops) { return none }
  Revision { program: try take plan.program, agreement: revised, takes_effect: plan.takes_effect }
}

fn needs_approval() -> error.Error {
  error.conflict(
    "the screens' schedule has to be approved again first: preview and approve it, with `only` empty",
    code: "needs_approval",
  )
}
