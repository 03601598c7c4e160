// The route that takes an approved notice down in one step. Nobody previews it, so it keeps to what
// was approved, and changes nothing else.
part proofs/take_downs

import error
import time { Date }
import server/http { Request, Response }
import server/store
import server/verbs { Verbs }
import ./accounts { Manager }
import ./agreements { Agreement }
import ./calendar
import ./handovers { Handover, HandoverReply }
import ./old_data
import ./programs { Program }
import ./replanning { Staying }
import ./revisions { Revision }
import ./state { database, State, never_shows }

pub fn add_routes(edit router: http.Router<Text>) {
  // It plans as much as an approval does.
  router.with(http.Options { cpu: 5s }, group => {
    group.write("POST /notices/:id/take_down", take_down)
  })
}

fn take_down(caller: Manager, request: Request, id: Str) -> Response {
  database.write(request, caller, (state, tx) => {
    screens = take_down_at(edit state, id, tx.now.seconds(), calendar.day_at(tx.now))
    http.json_of(200, HandoverReply { screens })
  })
}

fn take_down_at(edit state: State, id: Str, now: Int, today: Date) -> List<Handover> {
  // Rule 10: each screen stops showing the notice by the time that the manager is given.
  claim if succeeds and (old state).is_valid() {
    result.map(each => each.id) == state.screens.entries().map(row => row.0)
      and every each in result {
        never_shows(state.program_of(each.id), state.editions, id, each.takes_effect.seconds())
      }
  }

  // Rule 10: a refusal changes nothing.
  claim if fails { identical(state, old state) }

  claim if succeeds {
    (old state).approved.row(id) is some(was)
      and (today <= was.notice.last_day
        or (day_in_approved_zone(old state, now) is some(day) and day <= was.notice.last_day))
  }

  claim if succeeds { has_forgotten(id, state, old state) }
  claim if succeeds and (old state).is_valid() {
    state.is_valid() and state.carries_on(old state, now)
  }

  // The screens go by the approved zone, so a notice may still be playing when it has ended here.
  earlier_day = min(today, day_in_approved_zone(state, now) else today)
  if not state.has_notice(id, earlier_day) { fail error.not_found() }
  if state.live_approved(id, earlier_day) is none {
    fail error.conflict("it has no approved version to take down", code: "not_approved")
  }

  revisions = revise_all(state, id, now)
  handovers = state.screens.all().keys().map(screen_id => Handover {
    id: screen_id,
    takes_effect: Moment.from_seconds(
      revisions.get(screen_id)?.takes_effect else programs.earliest_change(now)
    ),
  })

  spec before = state
  spec revised = revisions
  state.drafts.remove(id)
  state.approved.remove(id)
  save(edit state.programs, edit state.agreements, revisions)
  prove if before.is_valid() { state.is_valid() and state.carries_on(before, now) } by {
    stays_valid(before, state, id, revised, now)
  }

  handovers
}

// An approval saves the same zone for every screen. This is none if no screen has an agreement.
fn day_in_approved_zone(state: State, now: Int) -> Date? {
  agreement = try state.agreements.all().limit(1).values().first()
  (try agreement.zone()).to_local(Moment.from_seconds(now)).date
}

// The notice has no draft and no approved version. The other notices and the screens' settings are
// as they were.
spec fn has_forgotten(id: Str, state: State, before: State) -> Bool {
  (every each: Text {
    identical(state.drafts.row(each), if each == id { none } else { before.drafts.row(each) })
      and identical(
        state.approved.row(each),
        if each == id { none } else { before.approved.row(each) },
      )
  })
    and identical(state.screens, before.screens)
    and identical(state.editions, before.editions)
    and state.last_edition == before.last_edition
}

// Returns them by screen. One that has never been approved has none, and stays blank.
fn revise_all(state: State, id: Str, now: Int) -> Map<Text, Revision> {
  claim if succeeds and state.is_valid() { are_sound(result, state, id, now) }
  claim if succeeds {
    every row in state.screens.entries() { result.has(row.0) or state.programs.row(row.0) is none }
  }

  staying = Staying.without(id, state, now)
  var revisions = Map<Text, Revision>()
  for screen_id in state.screens.all().keys() {
    // Each screen's revision is sound by itself, however it was made.
    invariant if state.is_valid() { are_sound(revisions, state, id, now) }

    current = state.programs.get(screen_id) else continue
    revision = if state.agreements.get(screen_id) is some(agreement) {
      replanning.revise(agreement, staying, current, now)
    } else {
      old_data.revise(id, current, state.editions, now)
    }

    revisions[screen_id] = revision else fail needs_approval()
  }

  revisions
}

fn save(
  edit saved: store.Table<Text, Program>,
  edit agreed: store.Table<Text, Agreement>,
  revisions: Map<Text, Revision>,
) {
  claim has_revisions(saved, old saved, revisions)

  for screen_id, revision in revisions {
    saved.put(screen_id, revision.program)
    if revision.agreement is some(terms) { agreed.put(screen_id, terms) }
  }
}

fn needs_approval() -> error.Error {
  error.conflict(
    "the schedule has to be approved again first: preview and approve it, with `only` empty",
    code: "needs_approval",
  )
}
