// The terms on which a screen's loops were approved. A take-down has no preview, so it has to keep
// to these, whatever has been edited since.
import time { Date }
import tzdata
import zone { Zone }
import ./schedule { Stretch }
import ./screens { Screen }

pub data Agreement { screen: Screen, time_zone: Text?, drops: List<Drops> }

// The routine notices that are left out on each of these days.
pub data Drops { first_day: Date, last_day: Date, notices: List<Text> }

pub fn Agreement.of(screen: Screen, time_zone: Text?, stretches: [Stretch]) -> Agreement {
  overloaded = stretches.filter(stretch => not stretch.load.value.dropped.is_empty())
  drops = overloaded.map(stretch => Drops {
    first_day: stretch.first_day,
    last_day: stretch.last_day,
    notices: stretch.load.value.dropped,
  })

  Agreement { screen, time_zone, drops }
}

pub fn Agreement.zone(self) -> Zone? { tzdata.load(try @time_zone) }

// Whether the manager has accepted each of these drops, for all of its days.
pub fn Agreement.covers(self, needed: [Drops]) -> Bool {
  needed.all(drops => @drops.any(accepted => {
    accepted.first_day <= drops.first_day
      and drops.last_day <= accepted.last_day
      and Set.of(accepted.notices).has_all(Set.of(drops.notices))
  }))
}

// Returns the notices that were dropped on this day.
pub fn Agreement.dropped_on(self, day: Date) -> Set<Text> {
  drops = @drops.first_where(each => each.first_day <= day <= each.last_day) else return Set()
  Set.of(drops.notices)
}

// Returns the days on which some drops begin, or have just ended.
pub fn Agreement.days_when_drops_change(self) -> List<Date> {
  @drops.map(drops => drops.first_day) + @drops.filter_map(drops => drops.last_day.plus_days(1))
}
