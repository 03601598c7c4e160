// A building with three screens lives through some days of edits and approvals. Each screen has to
// play what the manager last previewed and approved for that day, and that has to be what a plain
// list of the notices says.
import format
import json { Json }
import time { Date }
import server/scenarios { TestClient, kill, start, wait }
import ./scenes { add_screen, approve_preview, connect_screen, hire, manager, notice, with_server }

with scenarios

type Slot = Int where 0 <= it <= 4
type Place = Int where 0 <= it <= 2
type Offset = Int where 0 <= it <= 2
type Letters = Int where 1 <= it <= 400

table Reach | floors: List<Int>? {
  whole     | none
  low       | some([1, 2])
  middle    | some([2, 3])
  top       | some([4])
}

// A notice that starts some days from today, and runs for some more.
data Wording {
  letters: Letters,
  starts_in: Offset,
  more_days: Offset,
  reach: Reach,
  is_urgent: Bool,
}

type Action =
  | write(Slot, Wording)
  | delete(Slot)
  | move_screen(Place, Reach)
  | approve
  | next_day
  | restart

type Actions = List<Action> where it.size <= 16

data Page { title: Text, lines: List<Text>, seconds: Int }
data Saved is Json { id: Text, slides: List<Page> }
data Written { saved: Saved, first: Int, last: Int, reach: Reach, is_urgent: Bool }

data Shown { notice: Text, is_urgent: Bool, part: Int, parts: Int, page: format.Flat<Page> }
data Played is Json { loop_seconds: Int = 0, slides: List<Shown> = [] }

data Days { first_day: Date, last_day: Date, dropped: List<Text> }
data ScreenDays { id: Text, stretches: List<Days> }
data Reported is Json { screens: List<ScreenDays> }

data Display { id: Text, client: TestClient, reach: Reach }

type Building {
  mia: TestClient,
  bo: TestClient,
  displays: List<Display>,
  today: Int = 1,  // of March
  drafts: Map<Slot, Written> = Map(),
  promised: Map<(Int, Int), Played> = Map(),  // by screen and day
  slides_compared: Int = 0,
}

// The limits differ, so that one screen drops a notice that another has room for.
fn settings_for(place: Int, reach: Reach) -> Text {
  var fields = json.object()
    .put("name", "Screen {place}")
    .put("urgent_gap_seconds", 45 + 15 * place)
    .put("max_loop_seconds", 45 + 40 * place)
  if reach.floors is some(listed) { fields = fields.put("floors", listed) }
  fields.finish()
}

fn Building.new() -> Building {
  mia = manager()
  var displays = List<Display>()
  for place, reach in [Reach.low, :middle, :whole] {
    id = add_screen(mia, settings_for(place, reach))
    displays.push(Display { id, client: connect_screen(mia, id), reach })
  }

  Building { mia, bo: hire("bo"), displays }
}

fn Building.write(edit self, slot: Slot, wording: Wording) {
  Wording { letters, starts_in, more_days, reach, is_urgent } = wording
  (first, last) = (@today + starts_in, @today + starts_in + more_days)
  urgency = if is_urgent { "urgent" } else { "routine" }
  sent = notice("Notice {slot}", "x".repeat(letters), first, last, reach.floors, urgency)
  reply = if @drafts.get(slot) is some(earlier) {
    @bo.put("/notices/{earlier.saved.id}", sent)
  } else {
    @bo.post("/notices", sent)
  }

  @drafts[slot] = Written { saved: json.decode<Saved>(reply.body), first, last, reach, is_urgent }
}

fn Display.is_passed_by(self, reach: Reach) -> Bool {
  [1, 2, 3, 4].any(
    floor => @reach.floors?.has(floor) != false and reach.floors?.has(floor) != false
  )
}

fn Building.due(self, display: Display, day: Int) -> List<Written> {
  @drafts.values().filter(written => {
    display.is_passed_by(written.reach) and written.first <= day <= written.last
  })
}

// Expects each of these notices whole and in order, once if it's routine, and nothing else.
fn expect_just(wanted: [Written], played: Played) {
  expect played.loop_seconds == played.slides.sum(slide => slide.page.value.seconds)
  expect played.slides.all(slide => wanted.any(written => written.saved.id == slide.notice))
  for written in wanted {
    pages = written.saved.slides
    shown = played.slides.filter(slide => slide.notice == written.saved.id)
    expect shown.size == pages.size
      or (written.is_urgent and shown.size > 0 and shown.size % pages.size == 0)
    for at, slide in shown {
      expect slide.page.value == pages[at % pages.size] and slide.is_urgent == written.is_urgent
      expect slide.part == at % pages.size + 1 and slide.parts == pages.size
    }
  }
}

fn Building.has_clash(self) -> Bool {
  for place, display in @displays {
    for day in @today..=@today + 4 {
      urgent = @due(display, day).filter(written => written.is_urgent)
      seconds = urgent.sum(written => written.saved.slides.sum(page => page.seconds))
      if seconds > 45 + 15 * place { return true }
    }
  }

  false
}

fn Building.has_lost_urgent_notice(self) -> Bool {
  @drafts.values().any(written => {
    has_screen = @displays.any(display => display.is_passed_by(written.reach))
    written.is_urgent and written.last >= @today and not has_screen
  })
}

fn Building.approve(edit self) {
  preview = @mia.get("/preview")
  if @has_clash() or @has_lost_urgent_notice() {
    refusal = if @has_clash() { "urgent_clash" } else { "urgent_unreached" }
    expect approve_preview(@mia, preview, accept_drops: true).text_at("error") == refusal
    return
  }

  reported = json.decode<Reported>(preview.body)
  @promised = Map()
  for place, display in @displays {
    report = reported.screens.first_where(each => each.id == display.id) else panic("no report")
    for day in @today..=@today + 5 {
      reply = @mia.get("/preview/{display.id}?day=2027-03-{day.zero_pad(2)}")
      previewed = json.decode<Played>(reply.body)
      dropped = report.stretches
        .filter(days => days.first_day.day <= day <= days.last_day.day)
        .flat_map(days => days.dropped)
      due = @due(display, day)
      expect reply.status() == 200
      expect dropped.all(id => due.any(written => written.saved.id == id and not written.is_urgent))
      expect_just(due.filter(written => not dropped.has(written.saved.id)), previewed)
      @promised[(place, day)] = previewed
    }
  }

  expect approve_preview(@mia, preview, accept_drops: true).status() == 200
  wait(16s + 125s)  // the warning, and the longest loop
}

fn live_through(actions: [Action]) -> Building {
  var building = Building.new()
  for action in actions + [:approve, :next_day, :next_day, :next_day] {
    match action {
      :write(slot, wording) => building.write(slot, wording)
      :delete(slot) => if building.drafts.swap_remove(slot) is some(written) {
        expect building.bo.delete("/notices/{written.saved.id}").status() == 204
      }
      :move_screen(place, reach) => {
        path = "/screens/{building.displays[place].id}"
        expect building.mia.put(path, settings_for(place, reach)).status() == 200
        building.displays[place].reach = reach
      }
      :approve => building.approve()
      :next_day => {
        wait(24h)
        building.today += 1
      }
      :restart => {
        kill()
        start([])
      }
    }

    for place, display in building.displays {
      fetched = display.client.get("/loop")
      promised = building.promised.get((place, building.today)) else Played {}
      expect fetched.status() == 200 and json.decode<Played>(fetched.body) == promised
      building.slides_compared += promised.slides.size
    }
  }

  building
}

test "every screen plays, each day, the loop that was last previewed and approved for it" (
  actions: Actions,
) {
  set_time_limit(5m)
  with_server(() => { _ = live_through(actions) })
}

// Drawn actions seldom move the screen that everyone passes, so this begins by doing that.
test "an approval is refused just when urgent notices clash, or one has no screen" (
  wordings: [Wording; 3],
  reach: Reach,
) {
  set_time_limit(5m)
  writes = List.filled_by(3, slot => Action.write(slot, wordings[slot]))
  with_server(() => {
    _ = live_through(writes + [:move_screen(2, reach), :approve, :next_day])
  })
}

test "screens that drop different notices each play their own preview, despite later edits" {
  with_server(() => {
    long = Wording { letters: 400, starts_in: 0, more_days: 2, reach: :whole, is_urgent: false }
    gas = Wording { letters: 50, starts_in: 1, more_days: 0, reach: :low, is_urgent: true }
    building = live_through([
      :write(0, long),
      :write(1, Wording { ..long, starts_in: 1, reach: :middle }),
      :write(2, gas),
      :write(3, Wording { ..gas, more_days: 2, reach: :top }),
      :approve,
      :write(0, Wording { ..long, letters: 10 }),
      :delete(2),
      :move_screen(0, :top),
      :next_day,
      :restart,
      :next_day,
    ])
    expect building.slides_compared > 50
  })
}
