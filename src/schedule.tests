import tzdata
import ./loops { Cue }
import ./notices { Floors, Urgency }
import ./samples { march, sample_notice, zone_named }
import ./slides { SlideSeconds }

pub const east = Screen {
  name: "East",
  floors: some(Set.of([1, 2])),
  urgent_gap_seconds: 30,
  max_loop_seconds: 60,
}

pub fn midnight(day: Int) -> Int { march(day).start_of_day().seconds() }

pub fn entry(
  edition: Int,
  first: Int,
  last: Int,
  seconds: [SlideSeconds],
  urgency: Urgency = :routine,
  floors: Floors? = none,
) -> Entry {
  notice = sample_notice(first: first, last: last, floors: floors, urgency: urgency)
  deck = List.filled_by(seconds.size, part => Cue { edition, part, seconds: seconds[part] })
  Entry { id: "{edition}", notice: Frozen.of(notice), deck }
}

pub fn plan_from(day: Int, entries: [Entry]) -> Plan {
  plan(east, entries, Program.new(), midnight(day), Zone.new_utc())
}

pub fn editions_at(planned: Plan, at: Int) -> List<Int> {
  program = planned.program else panic("urgent notices clash")
  period = program.period_at(at) else return []
  period.cycle.playlist().map(cue => cue.edition)
}

pub fn summary(planned: Plan) -> List<Text> {
  planned.stretches.map(stretch => {
    load = stretch.load.value
    "{stretch.first_day.day}-{stretch.last_day.day} {load.dropped.join(",")}/{load.clashing.join(",")}"
  })
}

test "a notice plays from its first day through its last, where its floors pass" {
  upstairs = entry(3, 1, 9, [5], floors: some(Set.of([3])))
  planned =
    plan_from(1, [entry(1, 2, 3, [5]), entry(2, 3, 3, [5], floors: some(Set.of([2, 3]))), upstairs])
  expect editions_at(planned, midnight(2) - 1) == [] and editions_at(planned, midnight(2)) == [1]
  expect editions_at(planned, midnight(4) - 1) == [1, 2] and editions_at(planned, midnight(4)) == []
  expect summary(planned) == ["2-2 /", "3-3 /"]
}

test "a notice is dropped only on the days when there's no room, and those are reported" {
  planned = plan_from(2, [entry(1, 1, 5, [20, 20]), entry(2, 4, 9, [20, 5])])
  expect summary(planned) == ["2-3 /", "4-5 2/", "6-9 /"]
  expect editions_at(planned, midnight(5)) == [1, 1] and editions_at(planned, midnight(7)) == [2, 2]
}

test "urgent notices that clash on any day leave no program" {
  planned = plan_from(1, [entry(1, 1, 20, [20], :urgent), entry(2, 20, 21, [11], :urgent)])
  expect planned.program is none
  expect summary(planned) == ["1-19 /", "20-20 /1,2", "21-21 /"]
}

test "nothing is planned for no notices, or for those that have ended" {
  expect summary(plan_from(1, [])) == []
  expect editions_at(plan_from(9, [entry(1, 1, 8, [5])]), midnight(9) + 60) == []
}

test "a day ends at the building's midnight, even when the clocks change" {
  new_york = zone_named("America/New_York")
  planned = plan(east, [entry(1, 14, 14, [5])], Program.new(), midnight(1), new_york)
  starts = planned.program?.periods.map(period => period.starts) else []
  expect starts == [midnight(1) + 16, midnight(14) + 5 * 3_600, midnight(15) + 4 * 3_600]
}

pub type DayOfMarch = Int where 1 <= it <= 6
type LowFloor = Int where 1 <= it <= 3

data Sample {
  first: DayOfMarch,
  last: DayOfMarch,
  floor: LowFloor,
  seconds: SlideSeconds,
  urgency: Urgency,
}

test "each day, a screen plays every notice that's due there and isn't reported, and no other" (
  samples: List<Sample>,
) {
  entries = List.filled_by(samples.size, at => {
    Sample { first, last, floor, seconds, urgency } = samples[at]
    entry(at, min(first, last), max(first, last), [seconds], urgency, some(Set.of([floor])))
  })

  planned = plan_from(2, entries)
  var has_clash = false
  for day in 2..=7 {
    due = List.filled_by(samples.size, at => at).filter(at => {
      Sample { first, last, floor, .. } = samples[at]
      floor != 3 and min(first, last) <= day <= max(first, last)
    })

    load = planned.stretches.first_where(
      each => each.first_day.day <= day <= each.last_day.day
    )?.load.value
    expect (load?.notice_count else 0) == due.size

    clashes =
      due.sum(at => if samples[at].urgency is :urgent { samples[at].seconds } else { 0 }) > 30
    expect load?.clashing.is_empty() == false or not clashes
    has_clash = has_clash or clashes
    if planned.program is none { continue }

    shown = due.filter(at => load?.dropped.has("{at}") != true)
    expect Set.of(editions_at(planned, midnight(day) + 120)) == Set.of(shown)
  }

  expect (planned.program is none) == has_clash
}

// The proof that each day has its own loop supposes this (`Brief.has_ordinary_days`).
test "in every time zone, today lasts past the warning, and no day to come is skipped" {
  set_time_limit(120s)
  for name in tzdata.names() {
    local = zone_named(name)
    var moment = march(1).start_of_day()
    loop {
      expect_ordinary_days(local, moment)
      moment = local.next_change(moment) else break
      if time.date(moment).year > 2037 { break }
    }
  }
}

// Tries both sides of this moment, and of the midnights around it.
fn expect_ordinary_days(local: Zone, around: Moment) {
  days = [-2, -1, 0, 1, 2].map(n => local.to_local(around).date.plus_days(n) else panic("no day"))
  midnights = days.map(day => local.start_of_day(day).seconds())
  for at in 1..midnights.size { expect midnights[at] - midnights[at - 1] >= 3_600 }
  for edge in midnights[1..4] + [around.seconds()] {
    for earliest in [edge - 1, edge] {
      today = days.find(first_open_day(earliest - 16, local)) else panic("it's another day")
      expect midnights[today] <= earliest < midnights[today + 1]
    }
  }
}
