// The terms on which a screen's loops were approved. A take-down has no preview, so it has to keep
// to these, whatever has been edited since.
import time { Date }
import ./schedule { Stretch }
import ./screens { Screen }

pub data Agreement { screen: Screen, time_zone: Text?, drops: List<Drops> }

// The routine notices that are left out on each of these days.
pub data Drops { first_day: Date, last_day: Date, notices: List<Text> }

pub fn Agreement.of(screen: Screen, time_zone: Text?, stretches: [Stretch]) -> Agreement {
  overloaded = stretches.filter(stretch => not stretch.load.value.dropped.is_empty())
  drops = overloaded.map(stretch => Drops {
    first_day: stretch.first_day,
    last_day: stretch.last_day,
    notices: stretch.load.value.dropped,
  })

  Agreement { screen, time_zone, drops }
}
