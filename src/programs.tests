import ./loops { Cue }
import ./screens { Pace }
import ./slides { SlideSeconds }

const pace = Pace { gap: 60, longest_loop: 300 }

// Changes to a loop of one routine slide, or to an empty one.
fn Program.play(edit self, seconds: SlideSeconds?, from: Int) -> Int {
  routine: List<Deck> = if seconds is some(n) {
    [[Cue { edition: n, part: 0, seconds: n }]]
  } else {
    []
  }

  found = loops.fit(pace, [], routine) else panic("nothing is urgent")
  @change_to(found.cycle, from)
}

test "a loop plays to its end before the next one starts" {
  var program = Program.new()
  expect program.play(7, 100) == 100
  expect program.play(5, 115) == 121
  expect program.play(none, 131) == 131
  expect program.play(9, 133) == 133

  expect program.period_at(99) is none and program.next_change(99) == 100
  expect program.period_at(120)?.starts == 100 and program.next_change(120) == 121
  expect program.period_at(121)?.starts == 121 and program.next_change(121) == 131
  expect program.period_at(1_000_000)?.starts == 133 and program.next_change(133) is none
}

test "a loop plays once even if the next one is already due" {
  var program = Program.new()
  _ = program.play(7, 100)
  expect program.play(5, 90) == 107
}

test "the same loop again is no change" {
  var program = Program.new()
  _ = program.play(7, 100)
  _ = program.play(7, 200)
  expect program.next_change(100) is none
}

test "a change is settled once it's 15 seconds away" {
  var program = Program.new()
  for (seconds, from) in [(5, 0), (10, 100), (20, 200)] { _ = program.play(seconds, from) }
  expect program.settled(84).periods.map(period => period.starts) == [0]
  expect program.settled(85).periods.map(period => period.starts) == [0, 100]
  expect program.settled(100).periods.map(period => period.starts) == [100]
  expect program.settled(-16).periods.is_empty()
}
