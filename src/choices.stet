// Which notices' changes a preview or an approval takes in, and the schedule that results.
import error
import json { Json }
import time { Date }
import ./notices { Notice, Urgency }
import ./slides { Slide }
import ./state { State, Version, Versions }

pub type Choice = everything | only(Set<Text>)

// Choosing no change leaves every notice as it was approved.
pub fn Choice.as_approved() -> Choice { :only(Set()) }

// That's enough to take every approved notice down, and put as many new ones up.
const max_ids = 2 * notices.max_live

pub fn Choice.of(ids: [Text]) -> Choice {
  distinct = Set.of(ids)
  if distinct.size > max_ids {
    fail error.with_field(error.bad_request("can name at most {max_ids} notices"), "only")
  }

  :only(distinct)
}

// Each id has a draft, or an approved version that hasn't ended, and the schedule isn't too full.
pub spec fn Choice.is_allowed(self, state: State, today: Date) -> Bool {
  :only(ids) = self else return true
  @scheduled(state, today).size <= 100 and every id in ids {
    state.drafts.row(id) is not none
      or (state.approved.row(id) is some(approved) and today <= approved.notice.last_day)
  }
}

pub fn Choice.check(self, state: State, today: Date) {
  claim succeeds == @is_allowed(state, today)

  :only(ids) = self else return
  if not ids.all(id => state.has_notice(id, today)) {
    fail error.not_found("a chosen notice wasn't found")
  }

  notices.check_live_count(@scheduled(state, today).size)
}

pub fn Choice.has(self, id: Str) -> Bool {
  match self {
    :everything => true
    :only(ids) => ids.has(id)
  }
}

// Rule 9: a chosen notice is as staff have left it, and any other is as it was approved.
pub spec fn Choice.version_of(self, id: Str, state: State) -> Version? {
  match self {
    :everything => state.drafts.row(id)
    :only(ids) => if ids.has(id) { state.drafts.row(id) } else { state.approved.row(id) }
  }
}

// The list has just those versions that haven't ended, once each, in the order that they get room:
// the one that starts first, and then the one that was drafted first.
pub spec fn Choice.gives(self, listed: [(Text, Version)], state: State, today: Date) -> Bool {
  (every (id, version) in listed {
    identical(@version_of(id, state), some(version)) and today <= version.notice.last_day
  })
    and (every id: Text {
      if @version_of(id, state) is some(version) and today <= version.notice.last_day {
        any row in listed { row.0 == id }
      }
    })
    and every j in 0..listed.size {
      every i in 0..j {
        (listed[i].1.notice.first_day, listed[i].0) < (listed[j].1.notice.first_day, listed[j].0)
      }
    }
}

pub fn Choice.scheduled(self, state: State, today: Date) -> List<(Text, Version)> {
  claim @gives(result, state, today)

  chosen = live(state.drafts, today).filter(((id, _)) => @has(id))
  kept = live(state.approved, today).filter(((id, _)) => not @has(id))
  rows = chosen + kept
  prove every row in rows {
    today <= row.1.notice.last_day and identical(@version_of(row.0, state), some(row.1))
  }

  prove every id: Text {
    if @version_of(id, state) is some(version) and today <= version.notice.last_day {
      any row in rows { row.0 == id }
    }
  }

  prove rows.all_distinct(row => row.0)
  in_order_for_room(rows)
}

// Returns the approved notices that are to come down.
pub fn withdrawn(state: State, scheduled: [(Text, Version)], today: Date) -> List<(Text, Version)> {
  claim every row in result {
    today <= row.1.notice.last_day
      and identical(state.approved.row(row.0), some(row.1))
      and not scheduled.any(each => each.0 == row.0)
  }

  claim every id: Text {
    if state.approved.row(id) is some(approved) and today <= approved.notice.last_day {
      scheduled.any(row => row.0 == id) or result.any(row => row.0 == id)
    }
  }

  in_order_for_room(
    live(state.approved, today).filter(((id, _)) => not scheduled.any(row => row.0 == id))
  )
}

// A full approval would add the notice, alter it or take it down.
pub spec fn is_changed(id: Str, state: State, today: Date) -> Bool {
  as_played(state.drafts.row(id), today) != as_played(state.approved.row(id), today)
}

spec fn is_live(id: Str, state: State, today: Date) -> Bool {
  as_played(state.drafts.row(id), today) is not none
    or as_played(state.approved.row(id), today) is not none
}

spec fn as_played(row: Version?, today: Date) -> (Notice, List<Slide>)? {
  version = try row
  if today <= version.notice.last_day { (version.notice, version.slides) } else { none }
}

pub type Change = unapproved | edited | deleted
pub data Waiting is Json { id: Text, title: Text, urgency: Urgency, status: Change }

// Returns the changes that this choice leaves out, in the order that their notices were drafted.
pub fn Choice.waiting(self, state: State, today: Date) -> List<Waiting> {
  claim every id: Text {
    result.any(each => each.id == id) == (not @has(id) and is_changed(id, state, today))
  }

  if self is :everything { return [] }

  ids = Set.of((live(state.drafts, today) + live(state.approved, today)).map(((id, _)) => id))
  unchosen = ids.keys().filter(id => not @has(id)).sorted()
  prove every id: Text { ids.has(id) == is_live(id, state, today) }
  prove every id: Text {
    unchosen.has(id) == (not @has(id) and is_live(id, state, today))
  }

  prove every id in unchosen {
    (waiting_for(id, state) is not none) == is_changed(id, state, today)
  }

  unchosen.filter_map(id => waiting_for(id, state))
}

fn waiting_for(id: Str, state: State) -> Waiting? {
  claim if result is some(found) { found.id == id }

  draft = state.drafts.get(id) else {
    notice = (try state.approved.get(id)).notice
    return Waiting { id, title: notice.title, urgency: notice.urgency, status: :deleted }
  }

  status: Change = match state.status_of(id, draft) {
    :approved => return none
    :unapproved => :unapproved
    :edited => :edited
  }

  Waiting { id, title: draft.notice.title, urgency: draft.notice.urgency, status }
}

fn in_order_for_room(rows: [(Text, Version)]) -> List<(Text, Version)> {
  rows.sorted_by(((id, version)) => (version.notice.first_day, id[..]))
}

// Returns the rows that haven't ended.
fn live(versions: Versions, today: Date) -> List<(Text, Version)> {
  claim every row in result {
    today <= row.1.notice.last_day and identical(versions.row(row.0), some(row.1))
  }

  claim every id: Text {
    if versions.row(id) is some(version) and today <= version.notice.last_day {
      any row in result { row.0 == id }
    }
  }

  claim result.all_distinct(row => row.0)

  // A proof can't tell that an index gives each row once, but a map's keys are all different.
  by_id = versions.all_by(it => it.last_day).from(today.day_number()).to_map()
  by_id.map((id, version) => (id, version))
}

// Rule 9: the two states differ only in what staff have done to notices that aren't chosen.
pub spec fn Choice.cannot_tell(self, state: State, other: State) -> Bool {
  identical(other, State { ..state, drafts: other.drafts, last_edition: other.last_edition })
    and every id: Text {
      if @has(id) { identical(state.drafts.row(id), other.drafts.row(id)) }
    }
}

pub proof fn unchosen_drafts_are_ignored(choice: Choice, state: State, other: State, today: Date) {
  require choice.cannot_tell(state, other)
  claim identical(choice.scheduled(state, today), choice.scheduled(other, today))
  claim choice.is_allowed(state, today) == choice.is_allowed(other, today)

  (first, second) = (choice.scheduled(state, today), choice.scheduled(other, today))

  same_members_sorted(first, second, (a, b) => {
    (a.1.notice.first_day, a.0) < (b.1.notice.first_day, b.0)
  })
}

// Rule 9: each notice has the same words, slides, days, floors and urgency either way.
pub proof fn every_change_is_everything(choice: Choice, state: State, today: Date) {
  require every id: Text {
    if is_changed(id, state, today) { choice.has(id) }
  }

  claim every id: Text {
    as_played(choice.version_of(id, state), today)
      == as_played(Choice.everything.version_of(id, state), today)
  }
}
