// Fits notices into one screen's loop.
//
// A loop is made of rounds. Each round plays every urgent notice, and then as many routine slides
// as leave it no longer than the screen's gap. With two urgent notices U and V:
//
//     U V a1 a2 | U V b1 c1 | U V c2 c3 | (and from the start again)
//
// So an urgent notice comes back one round later, and the loop's end is like any other round's.
import server/store
import ./screens { Pace, PaceSeconds }
import ./slides { SlideSeconds }

// One slide in a loop. `edition` says whose text it is, and `part` is its place in that notice.
pub data Cue {
  edition: Int,
  part: Size,
  seconds: SlideSeconds,
  first_edition: Int? = none,  // if the notice has been reworded
}

// All of one notice's slides, in order.
pub type Deck = List<Cue>

// A notice is known by its first edition, whatever its wording is now.
pub fn notice_of(deck: Deck) -> Int? {
  cue = try deck.first()
  cue.first_edition else cue.edition
}

pub fn is_same_notice(deck: Deck, other: Deck) -> Bool { notice_of(deck) == notice_of(other) }

pub spec fn length(cues: [Cue]) -> Int { cues.sum(cue => cue.seconds) }
pub spec fn joined(lists: [List<Cue>]) -> [Cue] { lists.flat_map(cues => cues) }

pub fn seconds_of(cues: [Cue]) -> Int {
  claim result == length(cues)

  cues.sum(cue => cue.seconds)
}

pub type Loop {
  pub readonly gap: PaceSeconds,
  pub readonly urgent: List<Deck>,
  pub readonly rounds: List<List<Cue>>,  // the routine slides of each
  pub readonly seconds: Int,             // of one pass
}
  claim @seconds == @rounds.size * length(joined(@urgent)) + length(joined(@rounds))
  claim @rounds.size >= 1
  claim @seconds <= 600
  // allow(slow-guard): a loop lasts ten minutes at most
  claim every round in @rounds { length(joined(@urgent)) + length(round) <= @gap }

pub Loop is Equal, store.Row

pub spec fn played(urgent: [Deck], rounds: [List<Cue>]) -> [Cue] {
  rounds.flat_map(round => joined(urgent) + round)
}

// Returns one round of these urgent notices, with no routine slides.
pub fn Loop.of_urgent(gap: PaceSeconds, urgent: [Deck]) -> Loop {
  proved require length(joined(urgent)) <= gap
  claim result.gap == gap and result.urgent == urgent and result.is_all_urgent()

  Loop { gap, urgent, rounds: [[]], seconds: seconds_of(urgent.flat_map(deck => deck)) }
}

pub spec fn Loop.is_all_urgent(self) -> Bool { @rounds.size == 1 and @rounds[0].is_empty() }

// Returns one pass through the loop, as a screen plays it.
pub fn Loop.playlist(self) -> List<Cue> {
  claim result == played(@urgent, @rounds)
  claim length(result) == @seconds

  proof played_length(@urgent, @rounds)
  opening = @urgent.flat_map(deck => deck)
  @rounds.flat_map(round => opening + round)
}

// A loop, and what became of each routine notice.
pub data Fit { cycle: Loop, kept: List<Deck>, dropped: List<Deck> }

// Returns none if the urgent notices alone take longer than the gap, when no order could help.
// Routine notices get room in the order given, and one that doesn't fit is dropped whole.
pub fn fit(pace: Pace, urgent: [Deck], routine: [Deck]) -> Fit? {
  claim (result is none) == (length(joined(urgent)) > pace.gap)
  claim if result is some(found) { found.is_true_to(pace, urgent, routine) }

  opening = seconds_of(urgent.flat_map(deck => deck))
  if opening > pace.gap { return none }

  // Interrupting a notice is better than dropping one.
  unbroken = pack(pace, urgent, routine, opening, keeps_whole: true)
  if unbroken.dropped.is_empty() { return unbroken }
  pack(pace, urgent, routine, opening, keeps_whole: false)
}

pub spec fn Fit.is_true_to(self, pace: Pace, urgent: [Deck], routine: [Deck]) -> Bool {
  @cycle.gap == pace.gap
    and @cycle.urgent == urgent
    // Rule 2: the rounds hold the notices that were kept, whole and in order, and nothing else.
    and joined(@cycle.rounds) == joined(@kept)
    and (every deck in @kept { routine.has(deck) })
    // Rule 5: no notice goes missing without being named.
    and (every deck in routine { @kept.has(deck) or @dropped.has(deck) })
    and @kept.size + @dropped.size == routine.size
    and (not routine.all_distinct(deck => deck) or @kept == routine.filter(deck => @kept.has(deck)))
    and @cycle.seconds <= pace.longest_loop
}

fn pack(pace: Pace, urgent: [Deck], routine: [Deck], opening: Int, keeps_whole: Bool) -> Fit {
  proved require opening == length(joined(urgent)), opening <= pace.gap
  claim result.is_true_to(pace, urgent, routine)

  room = pace.gap - opening
  var rounds = List<List<Cue>>(), last_round = List<Cue>(), total = opening
  var kept = List<Deck>(), dropped = List<Deck>()
  for at, deck in routine {
    invariant every each in kept { routine[..at].has(each) }
    invariant if routine.all_distinct(each => each) {
      kept == routine[..at].filter(each => kept.has(each))
    }

    invariant joined(rounds) + last_round == joined(kept)
    invariant total == (rounds.size + 1) * opening + length(joined(kept))
    invariant total <= pace.longest_loop

    least_total = total + seconds_of(deck)
    if least_total > pace.longest_loop or deck.any(cue => cue.seconds > room) {
      dropped.push(deck)
      continue
    }

    (filled, unfilled) = spread(last_round, deck, room, keeps_whole)
    new_total = least_total + filled.size * opening
    if new_total > pace.longest_loop {
      dropped.push(deck)
      continue
    }

    proof keeps_order(routine[..at], kept, deck)
    rounds.append(filled)
    last_round = unfilled
    total = new_total
    kept.push(deck)
  }

  rounds.push(last_round)
  cycle = Loop { gap: pace.gap, urgent, rounds, seconds: total }
  Fit { cycle, kept, dropped }
}

// Adds a notice to the round that's begun. Returns the rounds that this fills, and the one that it
// leaves open.
fn spread(begun: [Cue], deck: [Cue], room: Int, keeps_whole: Bool) -> (List<List<Cue>>, List<Cue>) {
  proved require length(begun) <= room, every cue in deck { cue.seconds <= room }
  claim joined(result.0) + result.1 == begun + deck
  claim length(result.1) <= room and every round in result.0 { length(round) <= room }

  var filled = List<List<Cue>>(), open = copy begun
  if keeps_whole and seconds_of(deck) <= room < seconds_of(begun) + seconds_of(deck) {
    filled.push(replace(edit open, []))
  }

  for at, cue in deck {
    invariant joined(filled) + open == begun + deck[..at]

    if seconds_of(open) + cue.seconds > room { filled.push(replace(edit open, [])) }
    open.push(cue)
  }

  (filled, open)
}

proof fn keeps_order(done: [Deck], kept: [Deck], deck: Deck) {
  claim if not done.has(deck) {
    done.filter(each => (kept + [deck]).has(each)) == done.filter(each => kept.has(each))
  }
}

pub proof fn played_length(urgent: [Deck], rounds: [List<Cue>]) {
  claim length(played(urgent, rounds))
    == rounds.size * length(joined(urgent)) + length(joined(rounds))

  if rounds.size > 0 { played_length(urgent, rounds[..rounds.size - 1]) }
}

pub proof fn plays_just_its_cues(cycle: Loop) {
  claim every cue: Cue {
    played(cycle.urgent, cycle.rounds).has(cue)
      == (joined(cycle.urgent).has(cue) or joined(cycle.rounds).has(cue))
  }
}
