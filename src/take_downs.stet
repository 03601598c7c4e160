// The route that takes an approved notice down in one step. Nobody previews it, so it plans each
// screen again on the terms that were approved, and changes nothing else.
part proofs/take_downs

import error
import time { Date }
import server/http { Request, Response }
import server/store
import server/verbs { Verbs }
import ./accounts { Manager }
import ./agreements { Agreement }
import ./approvals
import ./briefs { Brief, brief_for }
import ./calendar
import ./choices { Choice }
import ./lineups { Entry, are_distinct }
import ./programs { Program }
import ./proposals { cues_of }
import ./removals
import ./replanning
import ./schedule { Plan }
import ./state { database, State, Version, has_text_for, never_shows }
import ./handovers { Handover, HandoverReply }

pub fn add_routes(edit router: http.Router<Text>) {
  // It plans as much as an approval does.
  router.with(http.Options { cpu: 5s }, group => {
    group.write("POST /notices/:id/take_down", take_down)
  })
}

fn take_down(caller: Manager, request: Request, id: Str) -> Response {
  database.write(request, caller, (state, tx) => {
    screens = take_down_at(edit state, id, tx.now.seconds(), calendar.day_at(tx.now))
    http.json_of(200, HandoverReply { screens })
  })
}

// What one screen is to play once the notice is down, and on what terms, if those were saved.
data Revision { program: Program, agreement: Agreement?, takes_effect: Int }

fn take_down_at(edit state: State, id: Str, now: Int, today: Date) -> List<Handover> {
  // Rule 10: each screen stops showing the notice by the time that the manager is given.
  claim if succeeds and (old state).is_valid() {
    result.map(each => each.id) == state.screens.entries().map(row => row.0)
      and every each in result {
        never_shows(state.program_of(each.id), state.editions, id, each.takes_effect.seconds())
      }
  }

  // Rule 10: a refusal changes nothing.
  claim if fails { identical(state, old state) }

  claim if succeeds {
    (old state).approved.row(id) is some(was)
      and (today <= was.notice.last_day
        or (day_in_approved_zone(old state, now) is some(day) and day <= was.notice.last_day))
  }

  claim if succeeds { has_forgotten(id, state, old state) }
  claim if succeeds and (old state).is_valid() {
    state.is_valid() and state.carries_on(old state, now)
  }

  // The screens go by the approved zone, so a notice may still be playing when it has ended here.
  earlier_day = min(today, day_in_approved_zone(state, now) else today)
  if not state.has_notice(id, earlier_day) { fail error.not_found() }
  if state.live_approved(id, earlier_day) is none {
    fail error.conflict("it has no approved version to take down", code: "not_approved")
  }

  revisions = revise_all(state, id, now)
  handovers = state.screens.all().keys().map(screen_id => Handover {
    id: screen_id,
    takes_effect: Moment.from_seconds(
      revisions.get(screen_id)?.takes_effect else programs.earliest_change(now)
    ),
  })

  spec before = state
  spec revised = revisions
  state.drafts.remove(id)
  state.approved.remove(id)
  save(edit state.programs, edit state.agreements, revisions)
  prove if before.is_valid() { state.is_valid() and state.carries_on(before, now) } by {
    stays_valid(before, state, id, revised, now)
  }

  handovers
}

// An approval saves the same zone for every screen. This is none if no screen has an agreement.
fn day_in_approved_zone(state: State, now: Int) -> Date? {
  agreement = try state.agreements.all().limit(1).values().first()
  (try agreement.zone()).to_local(Moment.from_seconds(now)).date
}

// The notice has no draft and no approved version. The other notices and the screens' settings are
// as they were.
spec fn has_forgotten(id: Str, state: State, before: State) -> Bool {
  (every each: Text {
    identical(state.drafts.row(each), if each == id { none } else { before.drafts.row(each) })
      and identical(
        state.approved.row(each),
        if each == id { none } else { before.approved.row(each) },
      )
  })
    and identical(state.screens, before.screens)
    and identical(state.editions, before.editions)
    and state.last_edition == before.last_edition
}

// Returns them by screen. One that has never been approved has none, and stays blank.
fn revise_all(state: State, id: Str, now: Int) -> Map<Text, Revision> {
  claim if succeeds and state.is_valid() { are_sound(result, state, id, now) }
  claim if succeeds {
    every row in state.screens.entries() { result.has(row.0) or state.programs.row(row.0) is none }
  }

  // The approved time zone may not be the present one, but no zone is a whole day behind UTC.
  yesterday = time.date(Moment.from_seconds(now) - 24h)
  rows = Choice.as_approved().scheduled(state, yesterday)
  staying = proposals.entries_for(rows).filter(entry => entry.id != id)
  waiting = Set.of(Choice.as_approved().waiting(state, yesterday).map(change => change.id))
  proof proposals.live_entries_differ(state, Choice.as_approved(), rows, yesterday)
  prove if state.is_valid() {
    are_distinct(staying) and are_others_than(id, staying, rows, state)
  }

  var revisions = Map<Text, Revision>()
  for screen_id in state.screens.all().keys() {
    // Each screen's revision is sound by itself, however it was made.
    invariant if state.is_valid() { are_sound(revisions, state, id, now) }

    current = state.programs.get(screen_id) else continue
    agreement = state.agreements.get(screen_id) else {
      removal = removals.remove(id, current, state.editions, now) else fail needs_approval()
      revision = Revision {
        program: removal.program,
        agreement: none,
        takes_effect: removal.takes_effect,
      }

      revisions[screen_id] = revision
      continue
    }

    approved_zone = agreement.zone() else fail needs_approval()
    plan = replanning.replan(agreement, staying, waiting, current, now, approved_zone)
    spec planned = plan
    revision = revision_from(plan, agreement) else fail needs_approval()
    proof {
      if state.is_valid() and schedule.first_open_day(now, approved_zone) returns open_day {
        brief = brief_for(agreement.screen, staying, open_day, now, approved_zone)
        plan_is_sound(state, screen_id, id, rows, staying, brief, planned, revision)
      }
    }

    prove if state.is_valid() { revision.is_sound(screen_id, state, id, now) }
    revisions[screen_id] = revision
  }

  revisions
}

// Rule 5: this is none if the plan leaves out anything that the manager hasn't agreed to. Fewer
// notices fit wherever more did, so that takes a clock that's been set back past the approval's
// day.
fn revision_from(take plan: Plan, agreement: Agreement) -> Revision? {
  revised = Agreement.of(agreement.screen, agreement.time_zone, plan.stretches)
  if not agreement.covers(revised.drops) { return none }
  Revision { program: try take plan.program, agreement: revised, takes_effect: plan.takes_effect }
}

fn save(
  edit saved: store.Table<Text, Program>,
  edit agreed: store.Table<Text, Agreement>,
  revisions: Map<Text, Revision>,
) {
  claim has_revisions(saved, old saved, revisions)

  for screen_id, revision in revisions {
    saved.put(screen_id, revision.program)
    if revision.agreement is some(terms) { agreed.put(screen_id, terms) }
  }
}

fn needs_approval() -> error.Error {
  error.conflict(
    "the schedule has to be approved again first: preview and approve it, with `only` empty",
    code: "needs_approval",
  )
}
