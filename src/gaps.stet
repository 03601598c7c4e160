// Rule 3: an urgent notice comes around within the gap, at a loop's end and when the loop changes.
//
// A round is never longer than the gap. So it's enough that a notice starts no later in the first
// round of the next loop than it did in the last round of this one. Keeping their order sees to
// that, unless a notice is reworded and gets longer. If that would make another late, a bridge
// plays once between the two loops, with just the urgent notices. Here U grows into UU:
//
//     U V a1 a2 | U V | UU V a1 | (and so on)
import ./loops { Cue, Deck, Loop, is_same_notice, joined, length, played, seconds_of }

// The seconds from an urgent notice's start in the last round of `cycle`, to its start in a loop
// that opens with `next`.
pub spec fn wait_across(cycle: Loop, place: Int, next: [Deck], next_place: Int) -> Int {
  last_round = cycle.rounds[cycle.rounds.size - 1]
  seconds_of_all(cycle.urgent[place..]) + length(last_round) + seconds_of_all(next[..next_place])
}

// The store calls this as it reads a Program, and mustn't panic then, so the sum is an i128.
fn seconds_of_all(decks: [Deck]) -> i128 {
  claim result == length(joined(decks))

  decks.sum(deck => i128(seconds_of(deck)))
}

pub spec fn keeps_gap(cycle: Loop, next: [Deck]) -> Bool {
  every place, deck in cycle.urgent {
    if next.find_where(each => is_same_notice(each, deck)) is some(next_place) {
      wait_across(cycle, place, next, next_place) <= cycle.gap
    }
  }
}

pub fn is_in_time(cycle: Loop, next: [Deck]) -> Bool {
  claim result == keeps_gap(cycle, next)

  last_round = seconds_of(cycle.rounds[cycle.rounds.size - 1])
  for place, deck in cycle.urgent {
    next_place = next.find_where(each => is_same_notice(each, deck)) else continue
    wait = seconds_of_all(cycle.urgent[place..]) + last_round + seconds_of_all(next[..next_place])
    if wait > cycle.gap { return false }
  }

  true
}

pub spec fn has_notice(decks: [Deck], deck: Deck) -> Bool {
  any each in decks { is_same_notice(each, deck) }
}

pub spec fn staying(before: [Deck], after: [Deck]) -> [Deck] {
  before.filter(deck => has_notice(after, deck))
}

// The urgent notices that stay on keep their order, and come before any new ones.
pub spec fn keeps_places(before: [Deck], after: [Deck]) -> Bool {
  staying(before, after).size <= after.size
    and every place, deck in staying(before, after) { is_same_notice(after[place], deck) }
}

// Orders the urgent notices for a loop that follows one which had `before`.
pub fn order_after(before: [Deck], wanted: [Deck]) -> List<Deck> {
  claim every deck in wanted { result.has(deck) }
  claim every deck in result { wanted.has(deck) }
  claim keeps_places(before, result)

  ahead = before.filter_map(deck => wanted.first_where(each => is_same_notice(each, deck)))
  ahead + wanted.filter(deck => not ahead.has(deck))
}

// Returns a loop to play between these two. It has each urgent notice that stays on, in the old
// wording if that's shorter, so none starts later than it did or waits longer than it will.
pub fn bridge(cycle: Loop, next: Loop) -> Loop {
  proved require keeps_places(cycle.urgent, next.urgent)
  claim keeps_gap(cycle, result.urgent) and keeps_gap(result, next.urgent)
  claim result.gap == next.gap and is_bridge(result, cycle.urgent, next.urgent)

  before = cycle.urgent.filter(deck => next.urgent.any(each => is_same_notice(each, deck)))
  shortest = List.filled_by(before.size, place => shorter(before[place], next.urgent[place]))
  prove before == staying(cycle.urgent, next.urgent)
  proof none_is_longer(shortest, next.urgent)
  found = Loop.of_urgent(next.gap, shortest)
  prove every deck in cycle.urgent { has_notice(shortest, deck) == has_notice(next.urgent, deck) }
  proof starts_no_later(cycle, shortest)
  proof waits_no_longer(found, next.urgent)
  found
}

// It plays nothing but urgent notices that stay on, in their old wording or their new one.
pub spec fn is_bridge(cycle: Loop, before: [Deck], after: [Deck]) -> Bool {
  cycle.is_all_urgent() and every deck in cycle.urgent {
    after.has(deck) or (before.has(deck) and has_notice(after, deck))
  }
}

fn shorter(before: Deck, after: Deck) -> Deck {
  if seconds_of(before) < seconds_of(after) { before } else { after }
}

// Someone walks up `arrival` seconds into `cues`. Within `wait` seconds, `deck` starts, and it
// plays to its end without a break.
pub spec fn is_seen(deck: [Cue], cues: [Cue], arrival: Int, wait: Int) -> Bool {
  any at in 0..=cues.size {
    at + deck.size <= cues.size
      and cues[at..at + deck.size] == deck
      and arrival < length(cues[..at]) <= arrival + wait
  }
}

pub proof fn urgent_notice_repeats(cycle: Loop, deck: Deck, arrival: Int) {
  require cycle.urgent.has(deck), 0 <= arrival < cycle.seconds

  spec pass = played(cycle.urgent, cycle.rounds)
  claim is_seen(deck, pass + pass, arrival, cycle.gap)

  place = cycle.urgent.find(deck) else return
  seen_in_time(cycle, cycle, place, place, arrival)
}

// Someone who walks up during `cycle` sees the notice in time, in its old wording or its new one.
pub spec fn is_seen_across(deck: Deck, cycle: Loop, next: Loop, arrival: Int) -> Bool {
  cues = played(cycle.urgent, cycle.rounds) + played(next.urgent, next.rounds)
  is_seen(deck, cues, arrival, cycle.gap) or any reworded in next.urgent {
    is_same_notice(reworded, deck) and is_seen(reworded, cues, arrival, cycle.gap)
  }
}

pub proof fn urgent_notice_outlasts_change(cycle: Loop, next: Loop, deck: Deck, arrival: Int) {
  require keeps_gap(cycle, next.urgent), cycle.urgent.has(deck), has_notice(next.urgent, deck)
  require 0 <= arrival < cycle.seconds
  claim is_seen_across(deck, cycle, next, arrival)

  place = cycle.urgent.find(deck) else return
  next_place = next.urgent.find_where(each => is_same_notice(each, deck)) else return
  seen_in_time(cycle, next, place, next_place, arrival)
}

proof fn seen_in_time(cycle: Loop, next: Loop, place: Int, next_place: Int, arrival: Int) {
  require 0 <= place < cycle.urgent.size, 0 <= next_place < next.urgent.size
  require wait_across(cycle, place, next.urgent, next_place) <= cycle.gap
  require 0 <= arrival < cycle.seconds

  spec cues = played(cycle.urgent, cycle.rounds) + played(next.urgent, next.rounds)
  claim is_seen(cycle.urgent[place], cues, arrival, cycle.gap)
    or is_seen(next.urgent[next_place], cues, arrival, cycle.gap)

  joined_around(cycle.urgent, place)
  joined_around(next.urgent, next_place)
  first_round(next.urgent, next.rounds)
  loops.played_length(cycle.urgent, cycle.rounds)

  (ahead, behind) = (joined(cycle.urgent[..place]), joined(cycle.urgent[place + 1..]))
  next_ahead = joined(next.urgent[..next_place])
  next_rest =
    joined(next.urgent[next_place + 1..]) + next.rounds[0] + played(next.urgent, next.rounds[1..])
  prove length(joined(cycle.urgent)) + length(cycle.rounds[0]) <= cycle.gap
  seen_from_round(
    [],
    cycle.urgent,
    cycle.rounds,
    ahead,
    cycle.urgent[place],
    behind,
    next_ahead,
    next.urgent[next_place],
    next_rest,
    arrival,
    cycle.gap,
  )
}

// Keeping their places is enough, if none of the notices that stay on has grown.
pub proof fn starts_no_later(cycle: Loop, next: [Deck]) {
  require keeps_places(cycle.urgent, next)
  require every place, deck in staying(cycle.urgent, next) { length(next[place]) <= length(deck) }
  claim keeps_gap(cycle, next)

  prove every place, deck in cycle.urgent {
    if next.find_where(each => is_same_notice(each, deck)) is some(next_place) {
      wait_across(cycle, place, next, next_place) <= cycle.gap
    }
  } by {
    if next.find_where(each => is_same_notice(each, deck)) is some(next_place) {
      less_is_ahead(cycle.urgent, next, place, next_place)
    }
  }
}

proof fn less_is_ahead(before: [Deck], after: [Deck], place: Int, next_place: Int) {
  require keeps_places(before, after), 0 <= place < before.size
  require every at, deck in staying(before, after) { length(after[at]) <= length(deck) }
  require after.find_where(each => is_same_notice(each, before[place])) == some(next_place)
  claim length(joined(after[..next_place])) <= length(joined(before[..place]))

  (earlier, later) = (before[..place], before[place + 1..])
  ahead = staying(earlier, after)
  prove staying(before, after) == ahead + [before[place]] + staying(later, after)

  // Only notices that were ahead of it before can be ahead of it now.
  prove next_place <= ahead.size
  none_is_longer(after[..next_place], ahead)
  fewer_are_shorter(earlier, after)
}

// From a loop of urgent notices alone, the wait is at most one round of the next, if none shrinks.
proof fn waits_no_longer(cycle: Loop, next: [Deck]) {
  require cycle.is_all_urgent(), cycle.urgent.size <= next.size, length(joined(next)) <= cycle.gap
  require every place, deck in cycle.urgent {
    is_same_notice(next[place], deck) and length(deck) <= length(next[place])
  }

  claim keeps_gap(cycle, next)

  prove every place, deck in cycle.urgent {
    if next.find_where(each => is_same_notice(each, deck)) is some(next_place) {
      wait_across(cycle, place, next, next_place) <= cycle.gap
    }
  } by {
    if next.find_where(each => is_same_notice(each, deck)) is some(next_place) {
      none_is_longer(cycle.urgent[place..], next[place..])
      none_is_longer(next[..next_place], next[..place])
    }
  }
}

proof fn none_is_longer(decks: [Deck], others: [Deck]) {
  require decks.size <= others.size
  require every place, deck in decks { length(deck) <= length(others[place]) }
  claim length(joined(decks)) <= length(joined(others))

  if decks.size > 0 {
    none_is_longer(decks[1..], others[1..])
    joined_around(decks, 0)
  }
}

proof fn joined_around(decks: [Deck], place: Int) {
  require 0 <= place < decks.size
  claim joined(decks) == joined(decks[..place]) + decks[place] + joined(decks[place + 1..])
  claim joined(decks) == joined(decks[..place]) + joined(decks[place..])
  claim length(joined(decks[..place])) <= length(joined(decks))
}

proof fn fewer_are_shorter(decks: [Deck], after: [Deck]) {
  claim length(joined(staying(decks, after))) <= length(joined(decks))

  if decks.size > 0 { fewer_are_shorter(decks[..decks.size - 1], after) }
}

proof fn first_round(urgent: [Deck], rounds: [List<Cue>]) {
  require rounds.size > 0
  claim played(urgent, rounds) == joined(urgent) + rounds[0] + played(urgent, rounds[1..])
}

// Walks through the rounds that are left after `past`, until it finds a start after the arrival.
proof fn seen_from_round(
  past: [Cue],
  urgent: [Deck],
  rounds: [List<Cue>],
  ahead: [Cue],
  deck: [Cue],
  behind: [Cue],
  next_ahead: [Cue],
  next_deck: [Cue],
  next_rest: [Cue],
  arrival: Int,
  gap: Int,
) {
  require joined(urgent) == ahead + deck + behind
  require every round in rounds { length(joined(urgent)) + length(round) <= gap }
  require if rounds.size == 0 {
    length(past) + length(next_ahead) <= arrival + gap
  } else {
    length(past) + length(ahead) <= arrival + gap
      and length(deck + behind + rounds[rounds.size - 1] + next_ahead) <= gap
  }

  require arrival < length(past) + length(played(urgent, rounds)) + length(next_ahead)

  spec next = next_ahead + next_deck + next_rest
  spec cues = past + played(urgent, rounds) + next
  claim is_seen(deck, cues, arrival, gap) or is_seen(next_deck, cues, arrival, gap)

  if rounds.size == 0 {
    seen_after(past + next_ahead, next_deck, next_rest, cues, arrival, gap)
    return
  }

  first_round(urgent, rounds)
  if arrival < length(past) + length(ahead) {
    rest = behind + rounds[0] + played(urgent, rounds[1..]) + next
    seen_after(past + ahead, deck, rest, cues, arrival, gap)
  } else {
    seen_from_round(
      past + joined(urgent) + rounds[0],
      urgent,
      rounds[1..],
      ahead,
      deck,
      behind,
      next_ahead,
      next_deck,
      next_rest,
      arrival,
      gap,
    )
  }
}

proof fn seen_after(before: [Cue], deck: [Cue], rest: [Cue], cues: [Cue], arrival: Int, wait: Int) {
  require cues == before + deck + rest, arrival < length(before) <= arrival + wait
  claim is_seen(deck, cues, arrival, wait)
}
