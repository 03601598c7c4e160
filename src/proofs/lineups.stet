// Why a day's loop has just the routine notices that aren't reported as dropped, in their order.
part of lineups

proof fn keeps_their_order(lineup: Lineup, offered: [Deck], kept: [Deck]) {
  require lineup.may_offer(offered), every deck in kept { offered.has(deck) }
  claim if are_distinct(lineup.routine) {
    offered.all_distinct(deck => deck)
      and offered.filter(deck => kept.has(deck))
        == lineup.routine.map(entry => entry.deck).filter(deck => kept.has(deck))
  }

  filters_twice(lineup.routine.map(entry => entry.deck), offered, kept)
}

proof fn filters_twice(decks: [Deck], offered: [Deck], kept: [Deck]) {
  require every deck in kept { offered.has(deck) }
  claim decks.filter(deck => offered.has(deck)).filter(deck => kept.has(deck))
    == decks.filter(deck => kept.has(deck))

  if decks.size > 0 { filters_twice(decks[..decks.size - 1], offered, kept) }
}

proof fn names_the_rest(routine: [Entry], kept: [Deck], dropped: [Text]) {
  require dropped == routine.filter(entry => not kept.has(entry.deck)).map(entry => entry.id)
  claim if are_distinct(routine) {
    routine.map(entry => entry.deck).all_distinct(deck => deck)
      and routine.filter(entry => not dropped.has(entry.id)).map(entry => entry.deck)
        == routine.map(entry => entry.deck).filter(deck => kept.has(deck))
  }

  if not are_distinct(routine) { return }
  prove every entry in routine { dropped.has(entry.id) == not kept.has(entry.deck) }
}
