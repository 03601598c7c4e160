// Take-downs on data that was approved before there were any.
import time
import tzdata
import ./approvals { approve_in }
import ./choices { Choice }
import ./notices { Floor, Urgency }
import ./samples { march, sample_notice, zone_named }
import ./schedule
import ./screens { Screen }
import ./slides
import ./state { State, Version }
import ./states {
  Posting, Slot, add_draft, crowded_building, ids_in, lobby, loop_at, midnight_before, noon,
}
import ./take_downs { take_down_in, titles_after }

// What an earlier build saved when it approved these, each for one floor, an hour before noon.
fn approved_by_earlier_build(screen: Screen, postings: [(Str, Floor)]) -> State {
  var state = State {}
  state.screens.put("lobby", screen)
  for (title, floor) in postings {
    add_draft(edit state, sample_notice(title, floors: some(Set.of([floor]))))
  }

  approve_in(edit state, :everything, noon() - 3_600)
  state.agreements.clear()
  state
}

test "on an earlier build's data, a take-down puts up nothing for a floor that wasn't approved" {
  screen = Screen { ..lobby, max_loop_seconds: 20 }
  var state =
    approved_by_earlier_build(screen, [("A", 1), ("B", 1), ("C", 1), ("D", 1), ("Nine", 9)])
  state.screens.put("lobby", Screen { ..screen, floors: some(Set.of([1, 9])) })
  expect titles_after(edit state, "0") == ["B", "C", "D"]
  expect loop_at(state, "lobby", noon() + 60).seconds == 15
}

test "on an earlier build's data, a screen's edit holds no take-down up, and waits for an approval" {
  screen = Screen { ..lobby, floors: none, max_loop_seconds: 20 }
  var state = approved_by_earlier_build(screen, [("A", 1), ("B", 1), ("C", 1), ("D", 1), ("E", 1)])
  state.screens.put("lobby", Screen { ..screen, max_loop_seconds: 60 })
  expect titles_after(edit state, "0") == ["B", "C", "D"]
  expect titles_after(edit state, "1") == ["C", "D"]

  approve_in(edit state, Choice.as_approved(), noon())
  expect ids_in(loop_at(state, "lobby", noon() + 60)) == Set.of(["2", "3", "4"])
}

test "on an earlier build's data, the room is given again once there has been an approval" {
  var state =
    approved_by_earlier_build(lobby, ["A", "B", "C", "D", "E", "F"].map(title => (title, 1)))
  expect titles_after(edit state, "0") == ["B", "C", "D"]
  approve_in(edit state, Choice.as_approved(), noon())
  expect titles_after(edit state, "1") == ["C", "D", "E", "F"]
}

test "on an earlier build's data, a take-down keeps a bridge that's to come, less the notice" {
  var state = State {}
  state.screens.put("lobby", Screen { ..lobby, max_loop_seconds: 20 })
  for urgency in [Urgency.urgent, :urgent, :urgent, :routine] {
    add_draft(edit state, sample_notice(urgency: urgency))
  }

  approve_in(edit state, :everything, noon() - 3_600)
  first = state.drafts.get("0") else panic("it was drafted")
  longer = slides.split("T", "x".repeat(80))
  state.drafts.put("0", Version { ..first, edition: 4, slides: longer, first_edition: 0 })
  approve_in(edit state, :everything, noon())
  state.agreements.clear()

  (gone, bridge, next) = each(("0", [1, 2], [1, 2]), ("2", [0, 1], [4, 1]))
  takes_effect = take_down_in(edit state, gone, noon())[0].takes_effect.seconds()
  expect loop_at(state, "lobby", takes_effect).playlist().map(cue => cue.edition) == bridge
  expect loop_at(state, "lobby", takes_effect + 10).playlist().map(cue => cue.edition) == next
}

// `due_from` supposes this.
test "in every time zone, midnight is on a quarter hour" {
  for name in tzdata.names() {
    local = zone_named(name)
    var moment = march(1).start_of_day()
    while time.date(moment).year <= 2037 {
      expect local.start_of_day(time.date(moment + 48h)).seconds() % 900 == 0
      moment = local.next_change(moment) else break
    }
  }
}

type NearMidnight = Int where -90 <= it <= 60
type Pause = Int where 0 <= it <= 30

test "on an earlier build's data, a take-down removes its notice and alters nothing else" (
  postings: [Posting; 8],
  edited: Screen?,
  is_in_nepal: Bool,
  start_at: NearMidnight?,
  steps: [(Slot, Pause); 4],
) {
  time_zone = if is_in_nepal { "Asia/Kathmandu" } else { "UTC" }
  var state = crowded_building(postings)
  approve_in(edit state, :everything, noon() - 3_600, time_zone)
  state.agreements.clear()
  if edited is some(screen) { state.screens.put("lobby", screen) }

  before = copy state
  var now = midnight_before(2, time_zone) + (start_at else 3_600), gone = Set<Text>()
  for (slot, pause) in steps {
    now += pause
    id = "{slot}"
    today = zone_named(time_zone).to_local(Moment.from_seconds(now)).date
    if state.live_approved(id, today) is none { continue }
    gone.add(id)
    for handover in take_down_in(edit state, id, now, time_zone) {
      takes_effect = handover.takes_effect.seconds()
      expect now + 16 <= takes_effect <= now + 16 + 45
      for at in takes_effect..takes_effect + 120 {
        expect not ids_in(loop_at(state, handover.id, at)).has_any(gone)
      }

      // Each day has its own loop, from one loop after it begins until its last second.
      for number in schedule.first_open_day(now, zone_named(time_zone)).day..=5 {
        (begins, ends) =
          (midnight_before(number, time_zone), midnight_before(number + 1, time_zone))
        was = loop_at(before, handover.id, ends - 1)
        first = if begins <= now { takes_effect } else { max(takes_effect, begins + 45) }
        for at in [first, ends - 1].filter(at => takes_effect <= at < ends) {
          cycle = loop_at(state, handover.id, at)
          expect cycle.gap == was.gap and cycle.seconds <= max(was.gap, was.seconds)
          expect Set.of(cycle.urgent)
            == Set.of(was.urgent.filter(deck => not gone.has("{deck[0].edition}")))
          expect cycle.rounds.join([])
            == was.rounds.join([]).filter(cue => not gone.has("{cue.edition}"))
        }
      }
    }
  }
}
