// Why `pack` makes a true loop: its tally is true of the rounds that it builds.
part of loops

// The tally is true of these rounds, and none of them outlasts the gap.
spec fn Tally.counts(self, rounds: [List<Cue>], last_round: [Cue]) -> Bool {
  @round == @opening + length(last_round)
    and @total == (rounds.size + 1) * @opening + length(joined(rounds) + last_round)
    and @round <= @pace.gap
    and every round in rounds { @opening + length(round) <= @pace.gap }
}

// This is what `start` comes to after these slides, so counting them twice gives the same.
spec fn Tally.follows(self, start: Tally, cues: [Cue]) -> Bool {
  @pace == start.pace and @opening == start.opening and (@round, @total) == start.sums_after(cues)
}

spec fn Tally.sums_after(self, cues: [Cue]) -> (Int, Int) {
  cue = cues.last() else return (@round, @total)
  (round, total) = @sums_after(cues[..cues.size - 1])
  if round + cue.seconds <= @pace.gap { return (round + cue.seconds, total + cue.seconds) }
  (@opening + cue.seconds, total + @opening + cue.seconds)
}

proof fn keeps_order(done: [Deck], kept: [Deck], deck: Deck) {
  claim if not done.has(deck) {
    done.filter(each => (kept + [deck]).has(each)) == done.filter(each => kept.has(each))
  }
}
