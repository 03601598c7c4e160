// The routes by which staff draft notices. Nothing here changes what a screen plays.
import error
import format
import json { Json }
import time
import server/http { Created, Later, Request, Response, SignedIn }
import server/verbs { Verbs }
import ./calendar
import ./notices { Notice, VisibleBody, VisibleTitle }
import ./slides { Slide }
import ./state { database, State, Status, Version }

pub fn add_routes(edit router: http.Router<Text>) {
  router.read("GET /notices", list)
  router.read("GET /notices/:id", show)
  router.write("POST /notices", create)
  router.write("PUT /notices/:id", rewrite)
  router.write("DELETE /notices/:id", delete)
  router.write("POST /notices/:id/revert", revert)
}

data DraftReply is Json {
  id: Text,
  status: Status,
  notice: format.Flat<Notice>,
  slides: List<Slide>,
}

data DraftsReply { notices: List<DraftReply>, next: Text? }
DraftsReply is Json { writes_null = true }

fn reply_for(state: State, id: Str, draft: Version) -> DraftReply {
  DraftReply {
    id,
    status: state.status_of(id, draft),
    notice: format.Flat(draft.notice),
    slides: draft.slides,
  }
}

type PageSize = Int where 1 <= it <= 200
data Wanted is http.Query { from: Text = "", limit: PageSize = 50 }

fn list(_: SignedIn<Text>, request: Request, wanted: Wanted) -> DraftsReply {
  database.read(request, state => {
    newest_first = state.drafts.all().reversed()
    page = newest_first.page(wanted.from, wanted.limit, (id, draft) => reply_for(state, id, draft))
    DraftsReply { notices: page.items, next: page.next }
  })
}

fn show(_: SignedIn<Text>, request: Request, id: Str) -> DraftReply {
  database.read(request, state => reply_for(state, id, error.found(state.drafts.get(id))))
}

// Staff can't see a character that's refused, and a type's own message can't name it, so this does.
fn read_notice(fields: Later<json.Doc>, sent: Later<Notice>) -> Notice {
  sent.read() catch e {
    field = error.field_of(e)
    document = fields.read() catch _ { fail e }  // The first error also says where the JSON is bad.
    text = document.at(field).as_text() else fail e
    found = match field {
      "title" => notices.first_unprintable(text)
      "body" => notices.first_unprintable_in_lines(text)
      else => none
    }

    // The number is only hex digits, so none of the caller's text reaches the log.
    number = Int(found else fail e).hex(4).upper_ascii()
    fail error.with_field(
      error.bad_request(error.any_text("has U+{number}, which can't be shown")),
      field,
    )
  }
}

fn create(
  caller: SignedIn<Text>,
  request: Request,
  fields: Later<json.Doc>,
  sent: Later<Notice>,
) -> Response {
  notice = read_notice(fields, sent)
  database.write(request, caller, (state, tx) => {
    id = tx.new_id()
    Created(save(edit state, id, notice, calendar.day_at(tx.now))).respond()
  })
}

fn rewrite(
  caller: SignedIn<Text>,
  request: Request,
  id: Str,
  fields: Later<json.Doc>,
  sent: Later<Notice>,
) -> Response {
  notice = read_notice(fields, sent)
  database.write(request, caller, (state, tx) => {
    if not state.drafts.has(id) { fail error.not_found() }
    http.json_of(200, save(edit state, id, notice, calendar.day_at(tx.now)))
  })
}

fn save(edit state: State, id: Str, notice: Notice, today: time.Date) -> DraftReply {
  claim if succeeds and (old state).is_valid() { state.is_valid() }
  claim if succeeds {
    state.drafts.row(id) is some(draft)
      and identical(draft.notice, notice)
      and draft.slides == slides.split(notice.title, notice.body)
  }

  // Rule 3: no edit makes an approved notice a stranger to the loops that are playing it.
  claim if succeeds and (old state).approved.row(id) is some(approved) {
    state.drafts.row(id) is some(draft) and draft.known_as() == approved.known_as()
  }

  title = error.check_field("title", VisibleTitle.of(notice.title), "has nothing to read")
  body = error.check_field("body", VisibleBody.of(notice.body), "has nothing to read")
  error.check(notice.last_day >= today, "last_day has passed", code: "already_ended")

  deck = slides.split(title, body)
  edition = edition_for(edit state, id, deck)
  known_as = (state.approved.get(id) else state.drafts.get(id))?.known_as() else edition
  first_edition = if known_as == edition { none } else { some(known_as) }
  draft = Version { notice, edition, slides: deck, first_edition }
  state.drafts.put(id, draft)
  notices.check_live_count(live_count(state, today))
  reply_for(state, id, draft)
}

fn live_count(state: State, today: time.Date) -> Int {
  state.drafts.all_by(it => it.last_day).from(today.day_number()).count()
}

// An edit that leaves the slides as they were keeps the edition, so the loop needn't change.
fn edition_for(edit state: State, id: Str, deck: [Slide]) -> Int {
  for version in [state.approved.get(id), state.drafts.get(id)] {
    if version is some(earlier) and earlier.slides == deck { return earlier.edition }
  }

  state.last_edition += 1
  state.last_edition
}

fn delete(caller: SignedIn<Text>, request: Request, id: Str) -> Response {
  database.write(request, caller, (state, _) => {
    if not state.drafts.has(id) { fail error.not_found() }
    state.drafts.remove(id)
    http.empty(204)
  })
}

fn revert(caller: SignedIn<Text>, request: Request, id: Str) -> Response {
  database.write(request, caller, (state, tx) => {
    http.json_of(200, restore(edit state, id, calendar.day_at(tx.now)))
  })
}

// The approved row is put back whole, since splitting its text again might give other slides.
fn restore(edit state: State, id: Str, today: time.Date) -> DraftReply {
  claim if succeeds and (old state).is_valid() { state.is_valid() }
  claim if succeeds {
    identical(state.drafts.row(id), (old state).approved.row(id)) and result.status is :approved
  }

  // It touches no other draft, and nothing that a screen is served from.
  claim identical(state, State { ..old state, drafts: state.drafts })
  claim every other: Text {
    if other != id {
      identical(state.drafts.row(other), (old state).drafts.row(other))
    }
  }

  if not state.has_notice(id, today) { fail error.not_found() }
  approved = state.live_approved(id, today)
    else fail error.conflict("it has no approved version to go back to", code: "not_approved")
  state.drafts.put(id, approved)
  notices.check_live_count(live_count(state, today))
  reply_for(state, id, approved)
}
