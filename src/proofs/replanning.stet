// Why holding some notices back doesn't reorder the others.
part of replanning

proof fn holding_keeps_order(lineup: Lineup, held: Set<Text>) {
  claim lineup.may_offer(offer(lineup.routine, held))

  if not are_distinct(lineup.routine) { return }
  filters_alike(lineup.routine, held, offer(lineup.routine, held))
}

proof fn filters_alike(routine: [Entry], held: Set<Text>, offered: [Deck]) {
  require every entry in routine { offered.has(entry.deck) == not held.has(entry.id) }
  claim offer(routine, held) == routine.map(entry => entry.deck).filter(deck => offered.has(deck))

  last = routine.last() else return
  rest = routine[..routine.size - 1]
  filters_alike(rest, held, offered)
  prove routine == rest + [last]
  prove offer(routine, held) == offer(rest, held) + offer([last], held)
}

spec fn offer(routine: [Entry], held: Set<Text>) -> [Deck] {
  routine.filter_map(entry => if held.has(entry.id) { none } else { some(entry.deck) })
}
