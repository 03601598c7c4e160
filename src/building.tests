// A building with three screens lives through some days of edits, reverts, take-downs and
// approvals, full or chosen. Each screen has to play what the manager last previewed and approved
// for that day, and that has to be what a plain list of the notices says.
import format
import json { Json }
import time { Date }
import server/scenarios { TestClient, kill, start, wait }
import ./scenes {
  add_screen, approve_preview, connect_screen, hire, manager, notice, screen_json, with_server,
}

with scenarios

type Slot = Int where 0 <= it <= 4
type Place = Int where 0 <= it <= 2
type Offset = Int where 0 <= it <= 2
type Picks = [Bool; 5]  // by slot
type Letters = Int where 1 <= it <= 400

table Reach | floors: List<Int>? {
  whole     | none
  low       | some([1, 2])
  middle    | some([2, 3])
  top       | some([4])
}

// A notice that starts some days from today, and runs for some more.
data Wording {
  letters: Letters,
  starts_in: Offset,
  more_days: Offset,
  reach: Reach,
  is_urgent: Bool,
}

type Action =
  | write(Slot, Wording)
  | delete(Slot)
  | move_screen(Place, Reach)
  | revert(Slot)
  | take_down(Slot)
  | approve
  | approve_only(Picks)
  | next_day
  | restart

type Actions = List<Action> where it.size <= 16

data Page { title: Text, lines: List<Text>, seconds: Int }
data Saved is Json { id: Text, slides: List<Page> }
data Written { saved: Saved, first: Int, last: Int, reach: Reach, is_urgent: Bool }

data Shown { notice: Text, is_urgent: Bool, part: Int, parts: Int, page: format.Flat<Page> }
data Played is Json { loop_seconds: Int = 0, slides: List<Shown> = [] }

data Days { first_day: Date, last_day: Date, dropped: List<Text> }
data ScreenDays { id: Text, stretches: List<Days> }
data Listed { id: Text, status: Text }

data Reported is Json { screens: List<ScreenDays>, withdrawn: List<Listed>, waiting: List<Listed> }

data Display { id: Text, client: TestClient, reach: Reach }

type Building {
  mia: TestClient,
  bo: TestClient,
  displays: List<Display>,
  today: Int = 1,                  // of March
  ids: List<Text> = [],            // in the order that they were drafted
  slots: Map<Slot, Text> = Map(),  // the latest id in each
  drafts: Map<Text, Written> = Map(),
  approved: Map<Text, Written> = Map(),
  promised: Map<(Int, Int), Played> = Map(),  // by screen and day
  approved_displays: List<Display> = [],
  has_taken_down: Bool = false,  // since the last approval
  slides_compared: Int = 0,
}

// The limits differ, so that one screen drops a notice that another has room for.
fn settings_for(place: Int, reach: Reach) -> Text {
  screen_json(
    "Screen {place}",
    gap: 45 + 15 * place,
    longest_loop: 45 + 40 * place,
    floors: reach.floors,
  )
}

fn Building.new() -> Building {
  mia = manager()
  var displays = List<Display>()
  for place, reach in [Reach.low, :middle, :whole] {
    id = add_screen(mia, settings_for(place, reach))
    displays.push(Display { id, client: connect_screen(mia, id), reach })
  }

  Building { mia, bo: hire("bo"), displays }
}

fn Building.write(edit self, slot: Slot, wording: Wording) {
  Wording { letters, starts_in, more_days, reach, is_urgent } = wording
  (first, last) = (@today + starts_in, @today + starts_in + more_days)
  urgency = if is_urgent { "urgent" } else { "routine" }
  sent = notice("Notice {slot}", "x".repeat(letters), first, last, reach.floors, urgency)
  reply = if @slots.get(slot) is some(id) and @drafts.has(id) {
    @bo.put("/notices/{id}", sent)
  } else {
    @bo.post("/notices", sent)
  }

  saved = json.decode<Saved>(reply.body)
  @ids.push_unique(saved.id)
  @slots[slot] = saved.id
  @drafts[saved.id] = Written { saved, first, last, reach, is_urgent }
}

fn Building.live(self, versions: Map<Text, Written>) -> Map<Text, Written> {
  Map.of(versions.values().filter(written => written.last >= @today), each => (each.saved.id, each))
}

fn Building.revert(edit self, id: Str) {
  reply = @bo.post("/notices/{id}/revert", "")
  if @live(@approved).get(id) is some(written) {
    expect reply.text_at("status") == "approved" and json.decode<Saved>(reply.body) == written.saved
    @drafts[id] = written
  } else {
    expect reply.text_at("error") == if @drafts.has(id) { "not_approved" } else { "not_found" }
  }
}

fn Building.take_down(edit self, id: Str) {
  reply = @mia.post("/notices/{id}/take_down", "")
  if not @live(@approved).has(id) {
    expect reply.text_at("error") == if @drafts.has(id) { "not_approved" } else { "not_found" }
    return
  }

  expect reply.status() == 200
  _ = @drafts.swap_remove(id)
  _ = @approved.swap_remove(id)
  @has_taken_down = true
  wait(16s + 125s)
}

// After a take-down, a screen still plays every other notice that it did or was to, and adds only
// approved ones for the floors that it was approved with.
fn Building.expect_no_loss(self, place: Int, promised: Played, played: Played) {
  ids = Set.of(played.slides.map(slide => slide.notice))
  expect promised.slides.all(slide => ids.has(slide.notice) == @approved.has(slide.notice))
  due = @approved_displays[place].due(@approved.values(), @today)
  expect_just(due.filter(written => ids.has(written.saved.id)), played)
}

// The approved notices, with these ones' changes made.
fn Building.with_changes(self, chosen: [Text]) -> Map<Text, Written> {
  var versions = copy @approved
  for id in chosen {
    if @drafts.get(id) is some(draft) { versions[id] = draft } else { _ = versions.swap_remove(id) }
  }

  @live(versions)
}

// What a full approval would add, alter or take down.
fn Building.changes(self) -> List<Listed> {
  (before, after) = (@live(@approved), @live(@drafts))
  @ids.filter(id => before.get(id) != after.get(id)).map(id => {
    is_new = not @approved.has(id)
    status = if not @drafts.has(id) { "deleted" } else if is_new { "unapproved" } else { "edited" }
    Listed { id, status }
  })
}

fn Display.is_passed_by(self, reach: Reach) -> Bool {
  [1, 2, 3, 4].any(
    floor => @reach.floors?.has(floor) != false and reach.floors?.has(floor) != false
  )
}

fn Display.due(self, wanted: [Written], day: Int) -> List<Written> {
  wanted.filter(written => {
    @is_passed_by(written.reach) and written.first <= day <= written.last
  })
}

// Expects each of these notices whole and in order, once if it's routine, and nothing else.
fn expect_just(wanted: [Written], played: Played) {
  expect played.loop_seconds == played.slides.sum(slide => slide.page.value.seconds)
  expect played.slides.all(slide => wanted.any(written => written.saved.id == slide.notice))
  for written in wanted {
    pages = written.saved.slides
    shown = played.slides.filter(slide => slide.notice == written.saved.id)
    expect shown.size == pages.size
      or (written.is_urgent and shown.size > 0 and shown.size % pages.size == 0)
    for at, slide in shown {
      expect slide.page.value == pages[at % pages.size] and slide.is_urgent == written.is_urgent
      expect slide.part == at % pages.size + 1 and slide.parts == pages.size
    }
  }
}

fn Building.has_clash(self, wanted: [Written]) -> Bool {
  for place, display in @displays {
    for day in @today..=@today + 4 {
      urgent = display.due(wanted, day).filter(written => written.is_urgent)
      seconds = urgent.sum(written => written.saved.slides.sum(page => page.seconds))
      if seconds > 45 + 15 * place { return true }
    }
  }

  false
}

fn Building.has_lost_urgent_notice(self, wanted: [Written]) -> Bool {
  wanted.any(written => {
    has_screen = @displays.any(display => display.is_passed_by(written.reach))
    written.is_urgent and not has_screen
  })
}

fn Building.approve_only(edit self, picks: Picks) {
  picked = @slots.filter_map((slot, id) => if picks[slot] { some(id) } else { none })
  known = picked.filter(id => @drafts.has(id) or @live(@approved).has(id))
  if known != picked {
    expect @mia.get("/preview?only={picked.join(",")}").status() == 404
  }

  @approve(known)
}

fn Building.approve(edit self, only: List<Text>?) {
  chosen = only else @ids
  query = if only is none { "" } else { "only={chosen.join(",")}" }
  preview = @mia.get("/preview?{query}")
  reported = json.decode<Reported>(preview.body)
  scheduled = @with_changes(chosen)
  expect reported.waiting == @changes().filter(change => not chosen.has(change.id))
  expect Set.of(reported.withdrawn.map(gone => gone.id))
    == Set.of(@live(@approved).keys().filter(id => not scheduled.has(id)))

  // Choosing every change gives the same report as a full approval.
  if only is none {
    every_change = @changes().map(change => change.id).join(",")
    expect @mia.get("/preview?only={every_change}").body == preview.body
  }

  wanted = scheduled.values()
  if @has_clash(wanted) or @has_lost_urgent_notice(wanted) {
    refusal = if @has_clash(wanted) { "urgent_clash" } else { "urgent_unreached" }
    expect approve_preview(@mia, preview, accept_drops: true, only: only).text_at("error")
      == refusal
    return
  }

  @promised = Map()
  for place, display in @displays {
    report = reported.screens.first_where(each => each.id == display.id) else panic("no report")
    for day in @today..=@today + 5 {
      reply = @mia.get("/preview/{display.id}?day=2027-03-{day.zero_pad(2)}&{query}")
      previewed = json.decode<Played>(reply.body)
      dropped = report.stretches
        .filter(days => days.first_day.day <= day <= days.last_day.day)
        .flat_map(days => days.dropped)
      due = display.due(wanted, day)
      expect reply.status() == 200
      expect dropped.all(id => due.any(written => written.saved.id == id and not written.is_urgent))
      expect_just(due.filter(written => not dropped.has(written.saved.id)), previewed)
      @promised[(place, day)] = previewed
    }
  }

  expect approve_preview(@mia, preview, accept_drops: true, only: only).status() == 200
  for gone in reported.withdrawn { _ = @approved.swap_remove(gone.id) }
  for id, written in scheduled { @approved[id] = written }
  @approved_displays = @displays
  @has_taken_down = false
  wait(16s + 125s)  // the warning, and the longest loop
}

fn live_through(actions: [Action]) -> Building {
  var building = Building.new()
  for action in actions + [:approve, :next_day, :next_day, :next_day] {
    match action {
      :write(slot, wording) => building.write(slot, wording)
      :delete(slot) => if building.slots.get(slot) is some(id)
          and building.drafts.swap_remove(id) is not none {
        expect building.bo.delete("/notices/{id}").status() == 204
      }
      :revert(slot) => if building.slots.get(slot) is some(id) { building.revert(id) }
      :take_down(slot) => if building.slots.get(slot) is some(id) { building.take_down(id) }
      :move_screen(place, reach) => {
        path = "/screens/{building.displays[place].id}"
        expect building.mia.put(path, settings_for(place, reach)).status() == 200
        building.displays[place].reach = reach
      }
      :approve => building.approve(none)
      :approve_only(picks) => building.approve_only(picks)
      :next_day => {
        wait(24h)
        building.today += 1
      }
      :restart => {
        kill()
        start([])
      }
    }

    for place, display in building.displays {
      fetched = display.client.get("/loop")
      promised = building.promised.get((place, building.today)) else Played {}
      expect fetched.status() == 200
      played = json.decode<Played>(fetched.body)
      if building.has_taken_down {
        building.expect_no_loss(place, promised, played)
        building.promised[(place, building.today)] = played
      } else {
        expect played == promised
      }

      building.slides_compared += promised.slides.size
    }
  }

  building
}

test "every screen plays, each day, the loop that was last previewed and approved for it" (
  actions: Actions,
) {
  set_time_limit(5m)
  with_server(() => { _ = live_through(actions) })
}

// Drawn actions seldom move the screen that everyone passes, so this begins by doing that.
test "an approval is refused just when urgent notices clash, or one has no screen" (
  wordings: [Wording; 3],
  reach: Reach,
) {
  set_time_limit(5m)
  writes = List.filled_by(3, slot => Action.write(slot, wordings[slot]))
  with_server(() => {
    _ = live_through(writes + [:move_screen(2, reach), :approve, :next_day])
  })
}

type Edit = keep | reword(Wording) | delete

// Drawn actions seldom choose among changes to approved notices, so this begins with some.
test "only the chosen changes reach a screen, and the others can be approved or reverted later" (
  edits: [Edit; 5],
  picks: [Picks; 2],
  waits_a_day: Bool,
  reverted: Slot,
) {
  set_time_limit(5m)
  var actions = List.filled_by(4, slot => Action.write(slot, Wording {
    letters: 100,
    starts_in: 0,
    more_days: slot % 3,
    reach: :whole,
    is_urgent: slot == 1,
  }))

  actions.push(:approve)
  for slot, change in edits {
    match change {
      :keep => {}
      :reword(wording) => actions.push(:write(slot, wording))
      :delete => actions.push(:delete(slot))
    }
  }

  if waits_a_day { actions.push(:next_day) }
  actions += [:approve_only(picks[0]), :restart, :revert(reverted), :approve_only(picks[1])]
  with_server(() => { _ = live_through(actions) })
}

// Drawn actions seldom take a notice off a crowded screen, so this begins by filling them.
test "a take-down costs no other notice its place, and approves no screen's move" (
  wordings: [Wording; 5],
  moved: Place,
  reach: Reach,
  slots: [Slot; 3],
) {
  set_time_limit(5m)
  var actions = List.filled_by(5, slot => Action.write(slot, Wording {
    ..wordings[slot],
    is_urgent: slot == 0 and wordings[slot].is_urgent,
  }))

  actions += [:approve, :move_screen(moved, reach), :take_down(slots[0]), :next_day, :restart]
  actions += [:take_down(slots[1]), :next_day, :take_down(slots[2]), :next_day]
  with_server(() => { _ = live_through(actions) })
}

test "screens that drop different notices each play their own preview, despite later edits" {
  with_server(() => {
    long = Wording { letters: 400, starts_in: 0, more_days: 2, reach: :whole, is_urgent: false }
    gas = Wording { letters: 50, starts_in: 1, more_days: 0, reach: :low, is_urgent: true }
    building = live_through([
      :write(0, long),
      :write(1, Wording { ..long, starts_in: 1, reach: :middle }),
      :write(2, gas),
      :write(3, Wording { ..gas, more_days: 2, reach: :top }),
      :approve,
      :write(0, Wording { ..long, letters: 10 }),
      :delete(2),
      :move_screen(0, :top),
      :next_day,
      :restart,
      :next_day,
    ])
    expect building.slides_compared > 50
  })
}
