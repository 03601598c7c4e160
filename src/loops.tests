fn deck(edition: Int, seconds: [SlideSeconds]) -> Deck {
  List.filled_by(seconds.size, part => Cue { edition, part, seconds: seconds[part] })
}

fn paced(gap: PaceSeconds, longest_loop: PaceSeconds) -> Pace { Pace { gap, longest_loop } }

// The edition of each slide that's played.
fn order(found: Fit?) -> List<Int> {
  (found else panic("it should fit")).cycle.playlist().map(cue => cue.edition)
}

test "without urgent notices, each plays once" {
  expect order(fit(paced(20, 300), [], [deck(1, [14, 14]), deck(2, [5])])) == [1, 1, 2]
  expect order(fit(paced(20, 300), [], [])) == []
}

test "urgent notices may fill the gap exactly, and no more" {
  expect order(fit(paced(20, 300), [deck(1, [10]), deck(2, [10])], [])) == [1, 2]
  expect fit(paced(20, 300), [deck(1, [10]), deck(2, [11])], []) is none
}

test "a routine notice is interrupted only if it's too long for a round, or to make room" {
  urgent = [deck(9, [10])]
  expect order(fit(paced(30, 300), urgent, [deck(1, [10, 10, 10])])) == [9, 1, 1, 9, 1]

  routine = [deck(1, [10]), deck(2, [10, 10]), deck(3, [10])]
  expect order(fit(paced(30, 70), urgent, routine)) == [9, 1, 9, 2, 2, 9, 3]
  expect order(fit(paced(30, 69), urgent, routine)) == [9, 1, 2, 9, 2, 3]
}

test "a notice that doesn't fit is dropped whole, and a later one may still fit" {
  routine = [deck(1, [10]), deck(2, [10, 10]), deck(3, [5])]
  found = fit(paced(30, 49), [deck(9, [10])], routine)
  expect order(found) == [9, 1, 3] and found?.dropped == [deck(2, [10, 10])]
}

test "a slide is never shortened to fit between urgent notices" {
  found = fit(paced(20, 600), [deck(9, [14])], [deck(1, [6, 7]), deck(2, [6])])
  expect order(found) == [9, 2] and found?.dropped == [deck(1, [6, 7])]
}

// The shortest loop that plays these slides in order, found by trying every place for a break.
fn shortest_loop(cues: [Cue], opening: Int, gap: Int) -> Int? {
  var best: List<Int?> = [0]  // for each number of slides
  for end in 1..=cues.size {
    totals = List.filled_by(end, start => start).filter_map(start => {
      round = opening + cues[start..end].sum(cue => cue.seconds)
      if round <= gap { (try best[start]) + round } else { none }
    })

    best.push(totals.min())
  }

  best[cues.size]
}

type Gap = Int where 20 <= it <= 60
type Spare = Int where 0 <= it <= 150
type Lengths = List<SlideSeconds> where 1 <= it.size <= 4

test "a notice is dropped only if it can't fit after those that were kept before it" (
  gap: Gap,
  spare: Spare,
  urgent_seconds: SlideSeconds,
  notices: List<Lengths>,
) {
  routine = List.filled_by(notices.size, at => deck(at, notices[at]))
  found = fit(paced(gap, gap + spare), [deck(-1, [urgent_seconds])], routine) else panic("it fits")

  var playing = List<Cue>(), tally = Tally.new(paced(gap, gap + spare), urgent_seconds)
  for wanted in routine {
    has_room =
      shortest_loop(playing + wanted, urgent_seconds, gap) is some(total) and total <= gap + spare
    expect found.dropped.has(wanted) == not has_room
    expect (tally.with_notice(wanted) is not none) == has_room
    tally = tally.with_notice(wanted) else continue
    playing += wanted
  }

  expect found.cycle.playlist().filter(cue => cue.edition >= 0) == playing
}
