import format { Flat }
import ./lineups { Load }
import ./samples { march }

fn stretch(first: Int, last: Int, dropped: List<Text>) -> Stretch {
  load = Load { notice_count: 3, urgent_seconds: 0, routine_seconds: 60, dropped }
  Stretch { first_day: march(first), last_day: march(last), load: Flat(load) }
}

const lobby = Screen { name: "Lobby", floors: none }

test "an agreement keeps just the days that have drops" {
  agreed = Agreement.of(lobby, "UTC", [stretch(1, 2, []), stretch(3, 5, ["a", "b"])])
  expect agreed.drops == [Drops { first_day: march(3), last_day: march(5), notices: ["a", "b"] }]
}

test "an agreement covers fewer drops on fewer days, and no others" {
  agreed = Agreement.of(lobby, "UTC", [stretch(3, 5, ["a", "b"])])
  expect agreed.covers(Agreement.of(lobby, "UTC", [stretch(4, 5, ["b"])]).drops)
  beyond = each(stretch(2, 5, ["a"]), stretch(3, 6, ["a"]), stretch(3, 5, ["a", "c"]))
  expect not agreed.covers(Agreement.of(lobby, "UTC", [beyond]).drops)
}
