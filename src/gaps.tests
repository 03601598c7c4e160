import ./slides { SlideSeconds }

fn decks(editions: [Int]) -> List<Deck> {
  editions.map(edition => [Cue { edition, part: 0, seconds: 5 }])
}

test "a new urgent notice goes behind those that were already playing" {
  expect order_after(decks([3, 1, 2]), decks([0, 2, 3])) == decks([3, 2, 0])
  expect order_after([], decks([2, 1])) == decks([2, 1])
  expect order_after(decks([2, 1]), []) == []
}

// One slide for each of these notices, which is known by the first number.
fn worded(edition: Int, notices: [(Int, SlideSeconds)]) -> List<Deck> {
  notices.map(((first, seconds)) => {
    [Cue { edition: edition + first, part: 0, seconds, first_edition: first }]
  })
}

test "a bridge has the notices that stay on, each in its shorter wording" {
  cycle = Loop.of_urgent(40, worded(10, [(1, 10), (2, 5), (3, 15), (4, 10)]))
  wanted = worded(20, [(5, 5), (4, 10), (3, 5), (1, 20)])
  next = Loop.of_urgent(40, order_after(cycle.urgent, wanted))
  expect next.playlist().map(cue => cue.edition) == [21, 23, 24, 25]
  expect not is_in_time(cycle, next.urgent)
  expect bridge(cycle, next).playlist().map(cue => cue.edition) == [11, 23, 24]
}
