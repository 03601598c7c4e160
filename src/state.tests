// These break each rule in `State.rules` on purpose. The routes never do, so nothing else would
// notice if one were weakened.
import ./samples { sample_notice }

const staff_role = 0
const lobby = Screen { name: "Lobby", floors: none }

fn draft() -> Version { Version { notice: sample_notice(), edition: 1, slides: [] } }

fn is_allowed(user_id: Str, role: Int, make_edit: fn(edit State)) -> Bool {
  var before = State {}
  before.editions.put(1, Edition { notice: "a", slides: [] })
  var after = copy before, tx = saved_state.fake_tx(user_id, Moment.epoch(), role)
  make_edit(edit after)
  saved_state.run_rules(before, after, edit tx)
  tx.broken_rule is none
}

fn is_for_manager_only(make_edit: fn(edit State)) -> Bool {
  is_allowed("mia", manager_role, make_edit) and not is_allowed("bo", staff_role, make_edit)
}

test "only staff change drafts" {
  expect is_allowed("bo", staff_role, state => state.drafts.put("a", draft()))
  expect not is_allowed("", staff_role, state => state.drafts.put("a", draft()))
}

test "only the manager changes screens and what they play" {
  expect is_for_manager_only(state => state.screens.put("s", lobby))
  expect is_for_manager_only(state => state.programs.put("s", Program.new()))
  expect is_for_manager_only(state => state.agreements.put("s", Agreement.of(lobby, "UTC", [])))
  expect is_for_manager_only(state => state.approved.put("a", draft()))
  expect is_for_manager_only(state => state.editions.put(2, Edition { notice: "a", slides: [] }))
}

test "approved text never changes" {
  expect not is_allowed("mia", manager_role, state => state.editions.remove(1))
  expect not is_allowed("mia", manager_role, state => state.editions.put(1, Edition {
    notice: "b",
    slides: [],
  }))
}

test "a draft whose slides have changed needs approving, though its text hasn't" {
  var state = State {}
  state.approved.put("a", draft())
  expect state.status_of("a", draft()) == :approved

  split_again = Version {
    ..draft(),
    edition: 2,
    slides: [Slide { title: "T", lines: ["B"], seconds: 5 }],
  }

  expect state.status_of("a", split_again) == :edited
}
