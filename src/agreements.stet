// The terms on which a screen's loops were approved. A take-down has no preview, so it has to keep
// to these, whatever has been edited since.
import time { Date }
import tzdata
import zone { Zone }
import ./lineups { Entry, Lineup, are_distinct }
import ./loops { Deck, Tally }
import ./schedule { Stretch }
import ./screens { Screen }

pub data Agreement { screen: Screen, time_zone: Text?, drops: List<Drops> }

// The routine notices that are left out on each of these days.
pub data Drops { first_day: Date, last_day: Date, notices: List<Text> }

pub fn Agreement.of(screen: Screen, time_zone: Text?, stretches: [Stretch]) -> Agreement {
  overloaded = stretches.filter(stretch => not stretch.load.value.dropped.is_empty())
  drops = overloaded.map(stretch => Drops {
    first_day: stretch.first_day,
    last_day: stretch.last_day,
    notices: stretch.load.value.dropped,
  })

  Agreement { screen, time_zone, drops }
}

pub fn Agreement.zone(self) -> Zone? { tzdata.load(try @time_zone) }

// Whether the manager has accepted each of these drops, for all of its days.
pub fn Agreement.covers(self, needed: [Drops]) -> Bool {
  needed.all(drops => @drops.any(accepted => {
    accepted.first_day <= drops.first_day
      and drops.last_day <= accepted.last_day
      and Set.of(accepted.notices).has_all(Set.of(drops.notices))
  }))
}

// Returns the days on which some drops begin, or have just ended.
pub fn turning_days(accepted: [Drops]) -> List<Date> {
  accepted.map(drops => drops.first_day) + accepted.filter_map(drops => drops.last_day.plus_days(1))
}

// Returns the routine notices that may have room.
pub fn offered(
  accepted: [Drops],
  waiting: Set<Text>,
  screen: Screen,
  lineup: Lineup,
) -> List<Deck> {
  claim lineup.may_offer(result)

  held = held_back(accepted, waiting, screen, lineup)
  proof holding_keeps_order(lineup, held)
  lineup.routine.filter_map(entry => if held.has(entry.id) { none } else { some(entry.deck) })
}

// Rules 5 and 10: returns the notices that were dropped on this day, and have a change `waiting` or
// would now get room at the cost of a later one that's playing. The rest can be fitted in the usual
// order.
fn held_back(accepted: [Drops], waiting: Set<Text>, screen: Screen, lineup: Lineup) -> Set<Text> {
  Lineup { day, routine, .. } = lineup
  drops = accepted.first_where(each => each.first_day <= day <= each.last_day) else return Set()
  dropped = Set.of(drops.notices)
  plays = routine.map(entry => not dropped.has(entry.id))
  var held = dropped.intersection(waiting)
  var ahead = Tally.new(screen.pace(), lineup.urgent_seconds())
  for at, entry in routine {
    if held.has(entry.id) { continue }
    with_it = ahead.with_notice(entry.deck) else continue
    if plays[at] or has_room(with_it, routine[at + 1..], plays[at + 1..]) {
      ahead = with_it
    } else {
      held.add(entry.id)
    }
  }

  held
}

// Whether there's room after `ahead` for each of these notices that plays.
fn has_room(ahead: Tally, behind: [Entry], plays: [Bool]) -> Bool {
  var tally = ahead
  for at, entry in behind {
    if plays[at] { tally = tally.with_notice(entry.deck) else return false }
  }

  true
}

proof fn holding_keeps_order(lineup: Lineup, held: Set<Text>) {
  claim lineup.may_offer(offer(lineup.routine, held))

  if not are_distinct(lineup.routine) { return }
  filters_alike(lineup.routine, held, offer(lineup.routine, held))
}

proof fn filters_alike(routine: [Entry], held: Set<Text>, offered: [Deck]) {
  require every entry in routine { offered.has(entry.deck) == not held.has(entry.id) }
  claim offer(routine, held) == routine.map(entry => entry.deck).filter(deck => offered.has(deck))

  last = routine.last() else return
  rest = routine[..routine.size - 1]
  filters_alike(rest, held, offered)
  prove routine == rest + [last]
  prove offer(routine, held) == offer(rest, held) + offer([last], held)
}

spec fn offer(routine: [Entry], held: Set<Text>) -> [Deck] {
  routine.filter_map(entry => if held.has(entry.id) { none } else { some(entry.deck) })
}
