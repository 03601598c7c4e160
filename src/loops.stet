// Fits notices into one screen's loop.
//
// A loop is made of rounds. Each round plays every urgent notice, and then as many routine slides
// as leave it no longer than the screen's gap. With two urgent notices U and V:
//
//     U V a1 a2 | U V b1 c1 | U V c2 c3 | (and from the start again)
//
// So an urgent notice comes back one round later, and the loop's end is like any other round's.
part proofs/loops

import server/store
import ./screens { Pace, PaceSeconds }
import ./slides { SlideSeconds }

// One slide in a loop. `edition` says whose text it is, and `part` is its place in that notice.
pub data Cue {
  edition: Int,
  part: Size,
  seconds: SlideSeconds,
  first_edition: Int? = none,  // if the notice has been reworded
}

// All of one notice's slides, in order.
pub type Deck = List<Cue>

// A notice is known by its first edition, whatever its wording is now.
pub fn notice_of(deck: Deck) -> Int? {
  cue = try deck.first()
  cue.first_edition else cue.edition
}

pub fn is_same_notice(deck: Deck, other: Deck) -> Bool { notice_of(deck) == notice_of(other) }

pub spec fn length(cues: [Cue]) -> Int { cues.sum(cue => cue.seconds) }
pub spec fn joined(lists: [List<Cue>]) -> [Cue] { lists.flat_map(cues => cues) }

pub fn seconds_of(cues: [Cue]) -> Int {
  claim result == length(cues)

  cues.sum(cue => cue.seconds)
}

pub type Loop {
  pub readonly gap: PaceSeconds,
  pub readonly urgent: List<Deck>,
  pub readonly rounds: List<List<Cue>>,  // the routine slides of each
  pub readonly seconds: Int,             // of one pass
}
  claim @seconds == @rounds.size * length(joined(@urgent)) + length(joined(@rounds))
  claim @rounds.size >= 1
  claim @seconds <= 600
  // allow(slow-guard): a loop lasts ten minutes at most
  claim every round in @rounds { length(joined(@urgent)) + length(round) <= @gap }

pub Loop is Equal, store.Row

pub spec fn played(urgent: [Deck], rounds: [List<Cue>]) -> [Cue] {
  rounds.flat_map(round => joined(urgent) + round)
}

// Returns one round of these urgent notices, with no routine slides.
pub fn Loop.of_urgent(gap: PaceSeconds, urgent: [Deck]) -> Loop {
  proved require length(joined(urgent)) <= gap
  claim result.gap == gap and result.urgent == urgent and result.is_all_urgent()

  Loop { gap, urgent, rounds: [[]], seconds: seconds_of(urgent.flat_map(deck => deck)) }
}

pub spec fn Loop.is_all_urgent(self) -> Bool { @rounds.size == 1 and @rounds[0].is_empty() }

// Returns one pass through the loop, as a screen plays it.
pub fn Loop.playlist(self) -> List<Cue> {
  claim result == played(@urgent, @rounds)
  claim length(result) == @seconds

  proof played_length(@urgent, @rounds)
  opening = @urgent.flat_map(deck => deck)
  @rounds.flat_map(round => opening + round)
}

// Counts a loop's seconds as routine slides are added to it. `fit` goes by this, so it also tells
// what would fit without building the loop.
pub type Tally {
  pace: Pace,
  opening: Int,  // the urgent notices, with which each round begins
  round: Int,    // the last round so far
  total: Int,
}
  claim @opening <= @round

pub fn Tally.new(pace: Pace, urgent_seconds: Int) -> Tally {
  Tally { pace, opening: urgent_seconds, round: urgent_seconds, total: urgent_seconds }
}

// Returns none if there's no room for the notice.
pub fn Tally.with_notice(self, deck: [Cue]) -> Tally? {
  claim if result is some(after) {
    after.follows(self, deck)
      and (deck.is_empty() or after.total <= @pace.longest_loop)
      and every cue in deck { @opening + cue.seconds <= @pace.gap }
  }

  var tally = self
  for cue in deck {
    tally = tally.with_slide(cue)
    if tally.round > @pace.gap or tally.total > @pace.longest_loop { return none }
  }

  tally
}

fn Tally.with_slide(self, cue: Cue) -> Tally {
  ready = if @is_round_full_for(cue) { @with_new_round() } else { self }
  Tally { ..ready, round: ready.round + cue.seconds, total: ready.total + cue.seconds }
}

fn Tally.with_new_round(self) -> Tally {
  Tally { ..self, round: @opening, total: @total + @opening }
}

fn Tally.is_round_full_for(self, cue: Cue) -> Bool { @round + cue.seconds > @pace.gap }

// Whether the notice is too long for the rest of this round, though not for a new one.
fn Tally.would_interrupt(self, deck: [Cue]) -> Bool {
  seconds = seconds_of(deck)
  @opening + seconds <= @pace.gap < @round + seconds
}

// A loop, and what became of each routine notice.
pub data Fit { cycle: Loop, kept: List<Deck>, dropped: List<Deck> }

// Returns none if the urgent notices alone take longer than the gap, when no order could help.
// Routine notices get room in the order given, and one that doesn't fit is dropped whole.
pub fn fit(pace: Pace, urgent: [Deck], routine: [Deck]) -> Fit? {
  claim (result is none) == (length(joined(urgent)) > pace.gap)
  claim if result is some(found) { found.is_true_to(pace, urgent, routine) }

  opening = seconds_of(urgent.flat_map(deck => deck))
  if opening > pace.gap { return none }

  // Interrupting a notice is better than dropping one.
  pack(pace, urgent, routine, opening, keeps_whole: all_fit_unbroken(pace, opening, routine))
}

// Whether they all fit if each one that's short enough for a round is kept within one.
fn all_fit_unbroken(pace: Pace, opening: Int, routine: [Deck]) -> Bool {
  var tally = Tally.new(pace, opening)
  for deck in routine {
    if tally.would_interrupt(deck) { tally = tally.with_new_round() }
    tally = tally.with_notice(deck) else return false
  }

  true
}

pub spec fn Fit.is_true_to(self, pace: Pace, urgent: [Deck], routine: [Deck]) -> Bool {
  @cycle.gap == pace.gap
    and @cycle.urgent == urgent
    // Rule 2: the rounds hold the notices that were kept, whole and in order, and nothing else.
    and joined(@cycle.rounds) == joined(@kept)
    and (every deck in @kept { routine.has(deck) })
    // Rule 5: no notice goes missing without being named.
    and (every deck in routine { @kept.has(deck) or @dropped.has(deck) })
    and @kept.size + @dropped.size == routine.size
    and (not routine.all_distinct(deck => deck) or @kept == routine.filter(deck => @kept.has(deck)))
    and @cycle.seconds <= pace.longest_loop
}

fn pack(pace: Pace, urgent: [Deck], routine: [Deck], opening: Int, keeps_whole: Bool) -> Fit {
  proved require opening == length(joined(urgent)), opening <= pace.gap
  claim result.is_true_to(pace, urgent, routine)

  var tally = Tally.new(pace, opening), rounds = List<List<Cue>>(), last_round = List<Cue>()
  var kept = List<Deck>(), dropped = List<Deck>()
  for at, deck in routine {
    invariant every each in kept { routine[..at].has(each) }
    invariant if routine.all_distinct(each => each) {
      kept == routine[..at].filter(each => kept.has(each))
    }

    invariant joined(rounds) + last_round == joined(kept)
    invariant tally.pace == pace and tally.opening == opening
    invariant tally.counts(rounds, last_round) and tally.total <= pace.longest_loop

    begins_round = keeps_whole and tally.would_interrupt(deck)
    start = if begins_round { tally.with_new_round() } else { tally }
    if start.with_notice(deck) is none {
      dropped.push(deck)
      continue
    }

    proof keeps_order(routine[..at], kept, deck)
    if begins_round { rounds.push(replace(edit last_round, [])) }
    tally = spread(deck, start, edit rounds, edit last_round)
    kept.push(deck)
  }

  rounds.push(last_round)
  Fit { cycle: Loop { gap: pace.gap, urgent, rounds, seconds: tally.total }, kept, dropped }
}

// Adds a notice to the rounds, beginning a new one wherever the tally does.
fn spread(
  deck: [Cue],
  start: Tally,
  edit rounds: List<List<Cue>>,
  edit last_round: List<Cue>,
) -> Tally {
  proved require start.counts(rounds, last_round)
  proved require every cue in deck { start.opening + cue.seconds <= start.pace.gap }
  claim joined(rounds) + last_round == joined(old rounds) + old last_round + deck
  claim result.counts(rounds, last_round) and result.follows(start, deck)

  var tally = start
  for at, cue in deck {
    invariant joined(rounds) + last_round == joined(old rounds) + old last_round + deck[..at]
    invariant tally.counts(rounds, last_round) and tally.follows(start, deck[..at])

    if tally.is_round_full_for(cue) { rounds.push(replace(edit last_round, [])) }
    last_round.push(cue)
    tally = tally.with_slide(cue)
  }

  tally
}

pub proof fn played_length(urgent: [Deck], rounds: [List<Cue>]) {
  claim length(played(urgent, rounds))
    == rounds.size * length(joined(urgent)) + length(joined(rounds))

  if rounds.size > 0 { played_length(urgent, rounds[..rounds.size - 1]) }
}

pub proof fn plays_just_its_cues(cycle: Loop) {
  claim every cue: Cue {
    played(cycle.urgent, cycle.rounds).has(cue)
      == (joined(cycle.urgent).has(cue) or joined(cycle.rounds).has(cue))
  }
}
