import ./schedule { DayOfMarch, east, editions_at, entry, midnight, plan_from, summary }
import ./slides { SlideSeconds }

// Plans these notices, and then plans them again without one, keeping to the first plan's drops.
fn plan_without(gone: Int, entries: [Entry], waiting: Set<Text> = Set()) -> Plan {
  agreement = Agreement.of(east, none, plan_from(1, entries).stretches)
  rest = entries.filter(each => each.id != "{gone}")
  replan(agreement, Staying { entries: rest, waiting }, Program.new(), midnight(1), Zone.new_utc())
}

test "a dropped notice comes back only on the days when it pushes no other out" {
  entries = [
    entry(1, 1, 2, [20]),
    entry(2, 1, 4, [15, 15, 15]),
    entry(3, 1, 4, [20]),
    entry(4, 1, 4, [15, 15]),
  ]
  expect summary(plan_from(1, entries)) == ["1-2 2,4/", "3-4 3,4/"]
  expect summary(plan_without(1, entries)) == ["1-2 2/", "3-4 3,4/"]
}

type FewSeconds = List<SlideSeconds> where 1 <= it.size <= 3
data Crowding { first: DayOfMarch, last: DayOfMarch, seconds: FewSeconds }
type ShortSeconds = Int where 5 <= it <= 12
type Gone = Int where 0 <= it <= 7

test "the room that's left goes in the usual order, to each notice that pushes no other out" (
  urgent_seconds: [ShortSeconds; 2],
  samples: [Crowding; 6],
  gone: Gone,
  changed: Gone?,
) {
  entries = List.filled_by(2, at => entry(at, 1, 2 + 2 * at, [urgent_seconds[at]], :urgent))
    + List.filled_by(6, at => {
      Crowding { first, last, seconds } = samples[at]
      entry(2 + at, min(first, last), max(first, last), seconds)
    })

  rest = entries.filter(each => each.id != "{gone}")
  waiting = Set.of(if changed is some(edition) { ["{edition}"] } else { List<Text>() })
  (before, after) = (plan_from(1, entries), plan_without(gone, entries, waiting))
  for day in 1..=7 {
    noon = midnight(day) + 43_200
    var playing = Set.of(editions_at(before, noon).filter(edition => edition != gone))
    offered = rest.filter(each => playing.has(each.deck[0].edition) or not waiting.has(each.id))
    usual = plan_from(1, offered)
    if Set.of(editions_at(usual, noon)).has_all(playing) {
      expect editions_at(after, noon) == editions_at(usual, noon)
    }

    for newcomer in offered {
      wanted = playing.union(Set.of([newcomer.deck[0].edition]))
      tried = plan_from(1, rest.filter(each => wanted.has(each.deck[0].edition)))
      if Set.of(editions_at(tried, noon)) == wanted { playing = wanted }
    }

    expect Set.of(editions_at(after, noon)) == playing
  }
}
