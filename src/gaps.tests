fn decks(editions: [Int]) -> List<Deck> {
  editions.map(edition => [Cue { edition, part: 0, seconds: 5 }])
}

test "a new urgent notice goes behind those that were already playing" {
  expect order_after(decks([3, 1, 2]), decks([0, 2, 3])) == decks([3, 2, 0])
  expect order_after([], decks([2, 1])) == decks([2, 1])
  expect order_after(decks([2, 1]), []) == []
}
