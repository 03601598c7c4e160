import ./approvals { approve_in }
import ./notices { Notice }
import ./samples { march, sample_notice, zone_named }
import ./slides
import ./state { Version }
import ./states {
  Posting, Slot, add_draft, crowded_building, ids_in, lobby, loop_at, midnight_before, noon,
}

// Takes a notice down with no server. `time_zone` is the present one.
pub fn take_down_in(
  edit state: State,
  id: Str,
  now: Int,
  time_zone: Str = "UTC",
) -> List<Handover> {
  take_down_at(edit state, id, now, zone_named(time_zone).to_local(Moment.from_seconds(now)).date)
}

// Takes a notice down at noon, and returns the titles that the lobby then plays.
pub fn titles_after(edit state: State, id: Str) -> List<Text> {
  takes_effect = take_down_in(edit state, id, noon())[0].takes_effect.seconds()
  loop_at(state, "lobby", takes_effect).playlist().map(cue => {
    (state.editions.get(cue.edition) else panic("it's saved")).slides[cue.part].title
  })
}

type Edit = revert | reword | move | delete
data Round { edits: [Edit; 8], taken_down: Slot }

test "a take-down removes just its notice, and puts up only drops that have no change waiting" (
  postings: [Posting; 8],
  rounds: [Round; 3],
) {
  var state = crowded_building(postings)
  approve_in(edit state, :everything, noon() - 3_600)
  as_approved = state.agreements.all().to_list()
  for Round { edits, taken_down } in rounds {
    var unchanged = Set<Text>()
    for (id, approved) in state.approved.all().to_list() {
      match edits[approved.edition] {
        :revert => {
          state.drafts.put(id, approved)
          unchanged.add(id)
        }
        :reword => state.drafts.put(id, Version {
          ..approved,
          notice: Notice { ..approved.notice, body: "Called off" },
        })
        :move => state.drafts.put(id, Version {
          ..approved,
          notice: Notice { ..approved.notice, last_day: march(9) },
        })
        :delete => state.drafts.remove(id)
      }
    }

    gone = "{taken_down}"
    if not state.approved.has(gone) { continue }
    before = copy state
    _ = take_down_in(edit state, gone, noon())
    for (screen, agreed) in as_approved {
      for number in 1..=5 {
        evening = (march(number).start_of_day() + 18h).seconds()
        (was, now) =
          (ids_in(loop_at(before, screen, evening)), ids_in(loop_at(state, screen, evening)))
        dropped = agreed.drops
          .filter(drops => drops.first_day <= march(number) <= drops.last_day)
          .flat_map(drops => drops.notices)
        expect was.all(id => now.has(id) == (id != gone))
        expect now.difference(was).all(id => dropped.has(id) and unchanged.has(id))
      }
    }
  }
}

const time_zones: List<Str> = ["UTC", "Asia/Tokyo", "Pacific/Kiritimati", "Pacific/Pago_Pago"]

test "a notice can be taken down just until it has ended in both the present and approved zones" {
  (approved_zone, present_zone) = (each(time_zones), each(time_zones))
  var state = State {}
  state.screens.put("lobby", lobby)
  add_draft(edit state, sample_notice(last: 2))
  approve_in(edit state, :everything, noon(), approved_zone)
  is_deleted = each(false, true)
  if is_deleted { state.drafts.remove("0") }

  ends = [approved_zone, present_zone].map(name => midnight_before(3, name))
  now = each(ends) + each(-3_600, -1, 0)
  if ends.any(end => now < end) {
    takes_effect = take_down_in(edit state, "0", now, present_zone)[0].takes_effect.seconds()
    expect loop_at(state, "lobby", takes_effect).seconds == 0
  } else if is_deleted {
    expect take_down_in(edit state, "0", now, present_zone) fails error.Error { status: 404, .. }
  } else {
    expect take_down_in(edit state, "0", now, present_zone) fails error.Error {
      code: "not_approved",
      ..,
    }
  }
}

test "a notice with nothing to read, which an earlier build accepted, can be taken down" {
  var state = State { last_edition: 1 }
  state.screens.put("lobby", lobby)
  blank = sample_notice("\u{3164}", "\u{2800}")
  slide = slides.Slide { title: blank.title, lines: [blank.body], seconds: 5 }
  state.drafts.put("0", Version { notice: blank, edition: 0, slides: [slide] })
  add_draft(edit state, sample_notice("Mail"))
  approve_in(edit state, :everything, noon() - 3_600)
  if each(false, true) { state.agreements.clear() }
  expect titles_after(edit state, "0") == ["Mail"]
}
