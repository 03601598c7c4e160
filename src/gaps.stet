// Rule 3: an urgent notice comes around within the gap, at a loop's end and when the loop changes.
//
// A round is never longer than the gap. So it's enough that a notice starts no later in the first
// round of the next loop than it did in the last round of this one.
import ./loops { Cue, Deck, Loop, joined, length, played }

// The urgent notices that stay on keep their order, and come before any new ones.
pub spec fn keeps_places(before: [Deck], after: [Deck]) -> Bool {
  staying = before.filter(deck => after.has(deck))
  staying.size <= after.size and after[..staying.size] == staying
}

// Orders the urgent notices for a loop that follows one which had `before`.
pub fn order_after(before: [Deck], wanted: [Deck]) -> List<Deck> {
  claim every deck in wanted { result.has(deck) }
  claim every deck in result { wanted.has(deck) }
  claim keeps_places(before, result)

  before.filter(deck => wanted.has(deck)) + wanted.filter(deck => not before.has(deck))
}

// Someone walks up `arrival` seconds into `cues`. Within `wait` seconds, `deck` starts, and it
// plays to its end without a break.
pub spec fn is_seen(deck: [Cue], cues: [Cue], arrival: Int, wait: Int) -> Bool {
  any at in 0..=cues.size {
    at + deck.size <= cues.size
      and cues[at..at + deck.size] == deck
      and arrival < length(cues[..at]) <= arrival + wait
  }
}

pub proof fn urgent_notice_repeats(cycle: Loop, deck: Deck, arrival: Int) {
  require cycle.urgent.has(deck), 0 <= arrival < cycle.seconds
  claim is_seen(deck, cycle.playlist() + cycle.playlist(), arrival, cycle.gap)

  urgent_notice_outlasts_change(cycle, cycle, deck, arrival)
}

pub proof fn urgent_notice_outlasts_change(cycle: Loop, next: Loop, deck: Deck, arrival: Int) {
  require keeps_places(cycle.urgent, next.urgent), cycle.urgent.has(deck), next.urgent.has(deck)
  require 0 <= arrival < cycle.seconds
  claim is_seen(deck, cycle.playlist() + next.playlist(), arrival, cycle.gap)

  place = cycle.urgent.find(deck) else return
  next_place = cycle.urgent[..place].filter(each => next.urgent.has(each)).size
  starts_no_later(cycle.urgent, next.urgent, place, next_place)
  joined_around(cycle.urgent, place)
  joined_around(next.urgent, next_place)
  first_round(next.urgent, next.rounds)
  loops.played_length(cycle.urgent, cycle.rounds)

  (ahead, behind) = (joined(cycle.urgent[..place]), joined(cycle.urgent[place + 1..]))
  next_ahead = joined(next.urgent[..next_place])
  next_rest =
    joined(next.urgent[next_place + 1..]) + next.rounds[0] + played(next.urgent, next.rounds[1..])
  prove length(joined(cycle.urgent)) + length(cycle.rounds[0]) <= cycle.gap
  seen_from_round(
    [],
    cycle.urgent,
    cycle.rounds,
    ahead,
    deck,
    behind,
    next_ahead,
    next_rest,
    arrival,
    cycle.gap,
  )
}

// In the next loop, all that plays ahead of a notice is what played ahead of it before and stays
// on.
proof fn starts_no_later(before: [Deck], after: [Deck], place: Int, next_place: Int) {
  require keeps_places(before, after), 0 <= place < before.size, after.has(before[place])
  require next_place == before[..place].filter(deck => after.has(deck)).size
  claim next_place < after.size and after[next_place] == before[place]
  claim length(joined(after[..next_place])) <= length(joined(before[..place]))

  (earlier, later) = (before[..place], before[place + 1..])
  prove before == earlier + [before[place]] + later
  fewer_are_shorter(earlier, after)
}

proof fn joined_around(decks: [Deck], place: Int) {
  require 0 <= place < decks.size
  claim joined(decks) == joined(decks[..place]) + decks[place] + joined(decks[place + 1..])
  claim length(joined(decks[..place])) <= length(joined(decks))
}

proof fn fewer_are_shorter(decks: [Deck], staying: [Deck]) {
  claim length(joined(decks.filter(deck => staying.has(deck)))) <= length(joined(decks))

  if decks.size > 0 { fewer_are_shorter(decks[..decks.size - 1], staying) }
}

proof fn first_round(urgent: [Deck], rounds: [List<Cue>]) {
  require rounds.size > 0
  claim played(urgent, rounds) == joined(urgent) + rounds[0] + played(urgent, rounds[1..])
}

// Walks through the rounds that are left after `past`, until it finds a start after the arrival.
proof fn seen_from_round(
  past: [Cue],
  urgent: [Deck],
  rounds: [List<Cue>],
  ahead: [Cue],
  deck: [Cue],
  behind: [Cue],
  next_ahead: [Cue],
  next_rest: [Cue],
  arrival: Int,
  gap: Int,
) {
  require joined(urgent) == ahead + deck + behind, length(next_ahead) <= length(ahead)
  require every round in rounds { length(joined(urgent)) + length(round) <= gap }
  require length(past) + length(ahead) <= arrival + gap
  require arrival < length(past) + length(played(urgent, rounds)) + length(next_ahead)
  claim is_seen(deck, past + played(urgent, rounds) + (next_ahead + deck + next_rest), arrival, gap)

  next = next_ahead + deck + next_rest
  cues = past + played(urgent, rounds) + next
  if rounds.size == 0 {
    seen_after(past + next_ahead, deck, next_rest, cues, arrival, gap)
    return
  }

  first_round(urgent, rounds)
  if arrival < length(past) + length(ahead) {
    rest = behind + rounds[0] + played(urgent, rounds[1..]) + next
    seen_after(past + ahead, deck, rest, cues, arrival, gap)
  } else {
    seen_from_round(
      past + joined(urgent) + rounds[0],
      urgent,
      rounds[1..],
      ahead,
      deck,
      behind,
      next_ahead,
      next_rest,
      arrival,
      gap,
    )
  }
}

proof fn seen_after(before: [Cue], deck: [Cue], rest: [Cue], cues: [Cue], arrival: Int, wait: Int) {
  require cues == before + deck + rest, arrival < length(before) <= arrival + wait
  claim is_seen(deck, cues, arrival, wait)
}
