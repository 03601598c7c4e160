// A resident watches one screen, slide by slide, while notices, the gap and the time zone change
// and midnight passes. They know only the spec and the JSON, and nothing of how loops are built.
import json { Json }
import server/scenarios { TestClient, kill, start, wait }
import ./scenes {
  add_screen, approve_drafts, connect_screen, manager, moment_in, notice, restart_in, screen_json,
  with_server,
}

with scenarios

data Seen {
  notice: Text,
  title: Text,
  lines: List<Text>,
  seconds: Int,
  part: Int,
  parts: Int,
  is_urgent: Bool,
}

data Fetched is Json {
  now: Moment,
  pass_started: Moment?,
  next_change: Moment?,
  slides: List<Seen>,
}

// The gap that the manager has approved. It holds from `takes_effect`, or from a change of loop
// between the end of the warning and then, which is a bridge.
data Promise { warning_ends: Moment, from: Moment, gap: Duration }

type Resident {
  screen: TestClient,
  latest: Fetched,
  time: Moment,  // when the next slide is due
  next_parts: Map<Text, Int> = Map(),  // by title, for the notices that are part of the way through
  urgent_due: Map<Text, Moment> = Map(),  // by id, when each has to start again
  promises: List<Promise> = [],
  taken_down: Map<Text, Moment> = Map(),  // by id, when each has to be gone
  slides_seen: Int = 0,
}

fn fetch(screen: TestClient) -> Fetched { json.decode<Fetched>(screen.get("/loop").body) }

fn Resident.watch_slide(edit self) {
  wait(max(@time - fetch(@screen).now, 0s) + 1ms)
  fetched = fetch(@screen)
  is_new_loop = @latest.next_change is some(change) and change <= @time
  expect is_new_loop or fetched.slides == @latest.slides  // Every change is announced.
  if is_new_loop {
    expect @latest.next_change == @time and @next_parts.is_empty()
    for edit promise in @promises {
      if promise.warning_ends < @time < promise.from { promise.from = @time }
    }
  }

  @latest = fetched

  @urgent_due.retain((id, _) => fetched.slides.any(slide => slide.is_urgent and slide.notice == id))
  var starts = fetched.pass_started else {
    @time = min(@time + 10s, fetched.next_change else @time + 10s)
    return
  }

  for slide in fetched.slides {
    if starts == @time { return @read(slide) }
    starts += Duration.from_seconds(slide.seconds)
  }

  panic("no slide starts when the last one ends")
}

fn Resident.read(edit self, slide: Seen) {
  characters = slide.title.size + slide.lines.sum(line => line.size)
  expect slide.seconds >= 5 and characters <= (slide.seconds - 2) * 15

  expect @time < (@taken_down.get(slide.notice) else @time + 1s)
  expect slide.part == (@next_parts.swap_remove(slide.title) else 1)
  if slide.part < slide.parts { @next_parts[slide.title] = slide.part + 1 }

  // If the gap changes during a wait, the one that was promised at its start holds.
  promise = @promises.last_where(each => each.from <= @time) else panic("nothing is approved yet")
  if slide.is_urgent and slide.part == 1 { @urgent_due[slide.notice] = @time + promise.gap }
  @time += Duration.from_seconds(slide.seconds)
  expect @urgent_due.all((_, due) => @time <= due)
  @slides_seen += 1
}

type Slot = Int where 0 <= it <= 5
type Letters = Int where 1 <= it <= 300
type SlideCount = Int where 0 <= it <= 8
type Gap = Int where 20 <= it <= 120
type Days = today | tomorrow | both

// The scene's midnight is UTC's. By then it's the next day in Tokyo, and not yet in Chicago.
table Region | zone: Str {
  utc        | "UTC"
  east       | "Asia/Tokyo"
  west       | "America/Chicago"
}

type Action =
  | write(slot: Slot, letters: Letters, days: Days, is_urgent: Bool)
  | delete(Slot)
  | take_down(Slot)
  | restart
  | set_gap(Gap)
  | move_to(Region)

// After each action but a take-down the manager approves what can be. Then the resident watches
// some slides.
data Step { action: Action, watches: SlideCount }
type Steps = List<Step> where it.size <= 12

fn watch_through(steps: [Step]) -> Resident {
  mia = manager()
  var gap: Gap = 45
  lobby = add_screen(mia, screen_json(gap: gap, longest_loop: 120))
  screen = connect_screen(mia, lobby)
  wait(14h + 56m)
  latest = fetch(screen)
  var resident = Resident { screen, latest, time: Moment.from_seconds(latest.now.seconds() + 1) }
  var ids = Map<Slot, Text>()
  for step in steps {
    match step.action {
      :write(slot, letters, days, is_urgent) => {
        (first, last) = match days {
          :today => (1, 1)
          :tomorrow => (2, 2)
          :both => (1, 2)
        }

        urgency = if is_urgent { "urgent" } else { "routine" }
        sent = notice("{slot} {letters}", "x".repeat(letters), first, last, urgency: urgency)
        reply = if ids.get(slot) is some(id) {
          mia.put("/notices/{id}", sent)
        } else {
          mia.post("/notices", sent)
        }

        if reply.status() == 400 {
          expect reply.text_at("error") == "already_ended"
        } else {
          ids[slot] = reply.text_at("id")
        }
      }
      :delete(slot) => if ids.swap_remove(slot) is some(id) { _ = mia.delete("/notices/{id}") }
      :take_down(slot) => {
        if ids.get(slot) is some(id) {
          reply = mia.post("/notices/{id}/take_down", "")
          if reply.status() == 200 {
            resident.taken_down[id] = moment_in(reply, "screens.0.takes_effect")
            _ = ids.swap_remove(slot)
          } else {
            expect reply.text_at("error") == "not_approved"
          }
        }

        for _ in 0..step.watches { resident.watch_slide() }
        continue
      }
      :restart => {
        kill()
        start([])
      }
      :set_gap(seconds) => {
        gap = seconds
        expect mia.put("/screens/{lobby}", screen_json(gap: gap, longest_loop: 120)).status() == 200
      }
      :move_to(region) => restart_in(region.zone)
    }

    approval = approve_drafts(mia, accept_drops: true)
    warning_ends = fetch(screen).now + 15s
    expect approval.status() == 200 or approval.text_at("error") == "urgent_clash"
    if approval.status() == 200 {
      from = moment_in(approval, "screens.0.takes_effect")
      resident.promises.push(Promise { warning_ends, from, gap: Duration.from_seconds(gap) })
    }

    for _ in 0..step.watches { resident.watch_slide() }
  }

  // Ten minutes take the resident past midnight, and through two whole loops after it.
  leaves = resident.time + 10m
  while resident.time < leaves { resident.watch_slide() }
  resident
}

test "a resident can read every slide, in order, and never waits too long for an urgent one" (
  steps: Steps,
) {
  set_time_limit(120s)
  with_server(() => { _ = watch_through(steps) })
}

test "a new urgent notice doesn't delay one that was already playing" {
  with_server(() => {
    resident = watch_through([
      Step { action: :write(0, 200, :tomorrow, true), watches: 0 },
      Step { action: :write(1, 100, :both, true), watches: 0 },
      Step { action: :write(2, 256, :both, false), watches: 8 },
      Step { action: :write(0, 200, :both, true), watches: 8 },
      Step { action: :restart, watches: 8 },
    ])
    expect resident.urgent_due.size == 2 and resident.slides_seen > 60
  })
}

// Any two of these fit a gap of 45 seconds, and some threes don't.
type FewLetters = Int where 1 <= it <= 200
type UrgentSlot = Int where 0 <= it <= 2
data Rewording { slot: UrgentSlot, letters: FewLetters, watches: SlideCount }
type Rewordings = List<Rewording> where it.size <= 6

test "urgent notices keep their gap, however they're reworded" (
  first_letters: [FewLetters; 3],
  rewordings: Rewordings,
) {
  set_time_limit(120s)
  var steps = List.filled_by(3, slot => Step {
    action: :write(slot, first_letters[slot], :both, true),
    watches: 0,
  })

  steps.push(Step { action: :write(3, 300, :both, false), watches: 8 })
  for Rewording { slot, letters, watches } in rewordings {
    steps.push(Step { action: :write(slot, letters, :both, true), watches })
  }

  with_server(() => { _ = watch_through(steps) })
}

test "the gap and the time zone can change while a resident is watching" {
  with_server(() => {
    resident = watch_through([
      Step { action: :write(0, 100, :tomorrow, true), watches: 0 },
      Step { action: :write(1, 50, :both, true), watches: 0 },
      Step { action: :write(2, 300, :both, false), watches: 0 },
      Step { action: :write(3, 256, :today, false), watches: 5 },
      Step { action: :set_gap(120), watches: 8 },
      Step { action: :set_gap(30), watches: each(0, 3, 8) },
      Step { action: :move_to(:east), watches: 8 },
      Step { action: :move_to(:west), watches: 8 },
      Step { action: :move_to(:utc), watches: 0 },
    ])
    expect resident.promises.size == 9 and resident.urgent_due.size == 2
    expect resident.slides_seen > 60
  })
}

test "a longer gap holds from the start of a bridge" {
  with_server(() => {
    resident = watch_through([
      Step { action: :set_gap(20), watches: 0 },
      Step { action: :write(0, 1, :both, true), watches: 0 },
      Step { action: :write(1, 1, :both, true), watches: 8 },
      Step { action: :write(0, 300, :both, true), watches: 2 },  // This clashes, for now.
      Step { action: :set_gap(60), watches: 8 },
    ])
    expect resident.promises.size == 4 and resident.urgent_due.size == 2
  })
}

test "urgent notices keep their gap when one is taken down, even with a bridge to come" {
  set_time_limit(120s)
  with_server(() => {
    resident = watch_through([
      Step { action: :write(0, 1, :both, true), watches: 0 },
      Step { action: :write(1, 1, :both, true), watches: 0 },
      Step { action: :write(2, 1, :both, true), watches: 0 },
      Step { action: :write(3, 256, :both, false), watches: 8 },
      Step { action: :write(0, 256, :both, true), watches: each(0..=8) },
      Step { action: :take_down(each(0, 1, 2)), watches: 0 },
    ])
    expect resident.taken_down.size == 1 and resident.urgent_due.size == 2
  })
}
