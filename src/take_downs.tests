import tasks
import tzdata
import server/scenarios { Reply, day, kill, start, wait }
import ./loops { Loop }
import ./notices { Floor, Floors, Notice, Urgency }
import ./samples { march, zone_named }
import ./screens { Screen }
import ./state { Draft, Edition }
import ./scenes {
  add_screen, approve_drafts, approve_preview, moment_in, notice, playing_on, refusal, restart_in,
  screen_json, slides_of_text, titles, with_server,
}
import ./sites { Site, listed, routine, urgent }
import ./slides

with scenarios

test "an urgent notice comes down in one step, for good" {
  with_server(() => {
    site = Site.new()
    water = site.post_all([urgent("Water"), routine("Mail"), routine("Gym")])[0]
    reply = site.take_down(water)
    expect reply.status() == 200 and reply.text_at("screens.0.id") == site.lobby
    kill()
    start([])
    playing = site.loop_after(reply)
    expect titles(playing) == ["Mail 1", "Gym 1"] and playing.int_at("loop_seconds") == 10
    expect site.bo.get("/notices/{water}").status() == 404

    report = site.mia.get("/preview")
    expect listed(report, "notices") == ["Mail approved", "Gym approved"]
    expect listed(report, "withdrawn") == []
  })
}

test "a dropped notice gets the room, and the other drops needn't be accepted again" {
  with_server(() => {
    site = Site.new()
    ids = site.post_all([urgent("Water")] + ["A", "B", "C", "D", "E"].map(title => routine(title)))
    playing = site.loop_after(site.take_down(ids[0]))
    expect titles(playing) == ["A 1", "B 1", "C 1", "D 1"] and playing.int_at("loop_seconds") == 20
  })
}

test "other drafts neither hold a take-down up nor get into it" {
  with_server(() => {
    site = Site.new()
    ids = site.post_all([routine("Mail", "Parcels are at the desk."), routine("Gym")])
    site.rewrite(ids[0], routine("Mail", "TODO"))
    rent = site.draft(routine("Rent"))
    site.draft_far_off_clash()
    expect site.mia.get("/preview").text_at("verdict") == "urgent_clash"

    playing = site.loop_after(site.take_down(ids[1]))
    expect titles(playing) == ["Mail 1"] and playing.int_at("loop_seconds") == 5
    expect playing.text_at("slides.0.lines.0") == "Parcels are at the desk."
    expect site.status_of(ids[0]) == "edited" and site.status_of(rent) == "unapproved"
  })
}

test "a notice comes down though it's been edited or deleted, and can't be reverted" {
  with_server(() => {
    site = Site.new()
    ids = site.post_all([routine("Mail"), routine("Gym"), routine("Pool")])
    wait(each(0s, 20s))
    site.rewrite(ids[0], routine("Mail", "TODO"))
    site.delete(ids[1])
    expect site.take_down(ids[0]).status() == 200
    playing = site.loop_after(site.take_down(ids[1]))
    expect titles(playing) == ["Pool 1"] and playing.int_at("loop_seconds") == 5
    expect listed(site.bo.get("/notices"), "notices") == ["Pool approved"]
    for id in ids[..2] {
      expect site.bo.post("/notices/{id}/revert", "").status() == 404
    }
  })
}

test "a take-down that's refused changes nothing" {
  with_server(() => {
    site = Site.new()
    mail = site.post(routine("Mail"))
    rent = site.draft(routine("Rent"))
    wait(20s)
    (drafts, before) = (site.bo.get("/notices"), site.playing())
    expect site.bo.post("/notices/{mail}/take_down", "").status() == 403
    expect refusal(site.take_down(rent)) == "409 not_approved"
    expect refusal(site.take_down("nope")) == "404 not_found"
    expect site.bo.get("/notices").body == drafts.body
    for part in ["slides", "next_change"] {
      expect site.playing().json_at(part) == before.json_at(part)
    }

    expect titles(site.loop_after(site.take_down(mail))) == []
    expect site.take_down(mail).status() == 404
  })
}

test "a notice that hasn't started never does, and a preview that listed it is stale" {
  with_server(() => {
    site = Site.new()
    party = site.post_all([routine("Mail"), notice("Party", first: 2, last: 2)])[1]
    (seen, chosen) = (site.mia.get("/preview"), site.mia.get("/preview?only="))
    reply = site.take_down(party)
    expect refusal(approve_preview(site.mia, seen)) == "409 stale_preview"
    expect refusal(approve_preview(site.mia, chosen, only: [])) == "409 stale_preview"
    expect refusal(approve_preview(site.mia, chosen, only: [party])) == "404 not_found"
    expect titles(site.loop_after(reply)) == ["Mail 1"]
    wait(day + 3h)
    expect titles(site.playing()) == ["Mail 1"]
  })
}

test "a notice that comes back never pushes out one that's playing" {
  with_server(() => {
    site = Site.new()
    long = routine("Long", slides_of_text(1))
    ids = site.post_all([
      routine("A"),
      routine("B"),
      long,
      routine("C"),
      routine("D"),
      routine("E"),
    ])
    expect titles(site.loop_after(site.take_down(ids[0]))) == ["B 1", "C 1", "D 1", "E 1"]
    expect titles(site.loop_after(site.take_down(ids[1]))) == ["C 1", "D 1", "E 1"]
    expect titles(site.loop_after(site.take_down(ids[3]))) == ["D 1", "E 1"]
    expect titles(site.loop_after(site.take_down(ids[4]))) == ["Long 1", "E 1"]
  })
}

// Party and Quiz are dropped.
fn Site.post_six(self) -> List<Text> {
  @post_all(["A", "B", "C", "D", "Party", "Quiz"].map(title => routine(title, "Hi")))
}

test "a dropped notice that staff have deleted stays off, and one that's playing plays on" {
  with_server(() => {
    site = Site.new()
    ids = site.post_six()
    site.delete(ids[4])
    site.delete(ids[1])
    expect titles(site.loop_after(site.take_down(ids[0]))) == ["B 1", "C 1", "D 1", "Quiz 1"]
    wait(day)
    expect titles(site.playing()) == ["B 1", "C 1", "D 1", "Quiz 1"]
  })
}

test "a dropped notice that staff have reworded stays off, until a take-down after its revert" {
  with_server(() => {
    site = Site.new()
    ids = site.post_six()
    site.rewrite(ids[4], routine("Party", "Called off"))
    expect titles(site.loop_after(site.take_down(ids[0]))) == ["B 1", "C 1", "D 1", "Quiz 1"]
    expect site.status_of(ids[4]) == "edited"

    expect site.bo.post("/notices/{ids[4]}/revert", "").status() == 200
    wait(1m)
    expect titles(site.playing()) == ["B 1", "C 1", "D 1", "Quiz 1"]
    expect titles(site.loop_after(site.take_down(ids[1]))) == ["C 1", "D 1", "Party 1", "Quiz 1"]
  })
}

test "a take-down approves no edit to a screen, and no new screen" {
  with_server(() => {
    site = Site.new(floors: [1])
    upstairs = notice("Upstairs", floors: [2])
    ids = site.post_all(
      [urgent("Water", [1]), upstairs] + ["A", "B", "C", "D", "E"].map(title => routine(title))
    )
    edited = each(`{"name":"Lobby","floors":[2]}`, `{"name":"Lobby","floors":[1]}`)
    expect site.mia.put("/screens/{site.lobby}", edited).status() == 200
    east = add_screen(site.mia, `{"name":"East"}`)

    reply = site.take_down(ids[2])
    expect reply.text_at("screens.1.id") == east
    expect titles(site.loop_after(reply)) == ["Water 1", "B 1", "C 1", "D 1"]
    wait(1m)
    expect titles(playing_on(site.mia, east)) == []

    // The edits are still waiting.
    expect titles(site.loop_after(approve_drafts(site.mia, accept_drops: true))).has("E 1")
    expect titles(playing_on(site.mia, east)).has("E 1")
  })
}

test "a take-down keeps the approved time zone" {
  with_server(() => {
    site = Site.new()
    ids = site.post_all([routine("Mail"), notice("Monday", last: 1), notice("Tuesday", first: 2)])

    // It's 16:00 on Monday by UTC, and Tuesday in Tokyo.
    restart_in("Asia/Tokyo")
    wait(7h)
    expect titles(site.loop_after(site.take_down(ids[0]))) == ["Monday 1"]
    wait(8h)
    expect titles(site.playing()) == ["Tuesday 1"]
  })
}

test "a notice that has ended only in a time zone that's waiting can be taken down" {
  with_server(() => {
    site = Site.new()
    wait(7h)
    ids = site.post_all([
      notice("Water", "Hi", last: 1),
      notice("Lift", "Hi", last: 1),
      routine("Mail", "Hi"),
    ])
    site.delete(ids[1])

    // It's 16:00 on Monday by UTC, and Tuesday in Tokyo.
    restart_in("Asia/Tokyo")
    if each(false, true) {
      wait(8h)
      expect refusal(site.take_down(ids[0])) == "409 not_approved"
      expect refusal(site.take_down(ids[1])) == "404 not_found"
    } else {
      expect site.take_down(ids[0]).status() == 200
      expect titles(site.loop_after(site.take_down(ids[1]))) == ["Mail 1"]
    }
  })
}

test "an urgent notice that has lost its screen doesn't hold a take-down up" {
  with_server(() => {
    site = Site.new(floors: [1])
    roof = add_screen(site.mia, screen_json(floors: [14]))
    ids = site.post_all([urgent("Gas", [14]), routine("Mail"), routine("Gym")])
    expect site.mia.delete("/screens/{roof}").status() == 204
    expect titles(site.loop_after(site.take_down(ids[1]))) == ["Gym 1"]
    expect site.mia.get("/preview").text_at("verdict") == "urgent_unreached"
  })
}

test "a notice can be taken down until its last midnight" {
  with_server(() => {
    site = Site.new()
    ids = site.post_all(["Late", "Kept", "Gone"].map(title => notice(title, last: 1)))
    site.rewrite(ids[1], routine("Kept"))
    site.delete(ids[2])
    midnight = time.parse("2027-03-02T00:00:00Z") else panic("not a time")
    wait(midnight - moment_in(site.playing(), "now") - 5s)
    expect titles(site.loop_after(site.take_down(ids[0]))) == []
    expect site.bo.get("/notices/{ids[0]}").status() == 404
    expect refusal(site.take_down(ids[1])) == "409 not_approved"
    expect refusal(site.take_down(ids[2])) == "404 not_found"
  })
}

test "no edit, revert or approval that races with a take-down puts the notice back" {
  with_server(() => {
    site = Site.new()
    water = site.post_all([urgent("Water"), routine("Mail")])[0]
    seen = site.mia.get("/preview")
    statuses = simulate(only: [], () => tasks.map_index(5, i => match i {
      0 | 1 => site.take_down(water).status()
      2 => site.bo.put("/notices/{water}", urgent("Water on")).status()
      3 => site.bo.post("/notices/{water}/revert", "").status()
      else => approve_preview(site.mia, seen).status()
    }))

    expect statuses[..2].sorted() == [200, 404]
    wait(1m)
    expect titles(site.playing()) == ["Mail 1"]
    expect listed(site.bo.get("/notices"), "notices") == ["Mail approved"]
  })
}

test "whatever fails, a take-down is made whole or not at all, and is kept once acknowledged" {
  with_server(() => {
    site = Site.new()
    east = add_screen(site.mia, `{"name":"East"}`)
    water = site.post(urgent("Water"))
    reply = simulate(() => site.take_down(water))

    wait(1m)
    playing = [site.lobby, east].map(id => titles(playing_on(site.mia, id)))
    draft = site.bo.get("/notices/{water}").status()
    expect (playing == [[], []] and draft == 404)
      or (playing == [["Water 1"], ["Water 1"]] and draft == 200 and reply.end is not :status(200))
  })
}

const lobby = Screen {
  name: "Lobby",
  floors: some(Set.of([1])),
  urgent_gap_seconds: 20,
  max_loop_seconds: 23,
}

fn noon() -> Int { (march(1).start_of_day() + 12h).seconds() }

// The tests from here on have no server. A notice's id is its edition.
fn add_draft(edit state: State, posted: Notice) {
  edition = state.last_edition
  state.last_edition += 1
  draft = Draft { notice: posted, edition, slides: slides.split(posted.title, posted.body) }
  state.drafts.put("{edition}", draft)
}

// Saves what an approval does, whatever it drops.
fn approve(edit state: State, choice: Choice, now: Int, time_zone: Str = "UTC") {
  proposal = proposals.propose(state, choice, now, zone_named(time_zone))
  for (id, draft) in proposal.drafts {
    state.approved.put(id, draft)
    state.editions.put(draft.edition, Edition { notice: id, slides: draft.slides })
  }

  for (id, plan) in proposal.plans {
    screen = state.screens.get(id) else panic("it was planned")
    state.programs.put(id, plan.program else panic("urgent notices clash"))
    state.agreements.put(id, Agreement.of(screen, time_zone, plan.stretches))
  }
}

fn loop_at(state: State, screen: Str, at: Int) -> Loop {
  program = state.programs.get(screen) else panic("it has been approved")
  (program.period_at(at) else panic("it's playing")).cycle
}

fn ids_in(cycle: Loop) -> Set<Text> { Set.of(cycle.playlist().map(cue => "{cue.edition}")) }

type Slot = Int where 0 <= it <= 7
type DayOfMarch = Int where 1 <= it <= 4
type Letters = Int where 1 <= it <= 200
data Posting { letters: Letters, days: [DayOfMarch; 2], is_upstairs: Bool }

// Drafts eight notices for two screens that seldom have room for them. The first two are urgent.
fn crowded_building(postings: [Posting; 8]) -> State {
  var state = State {}
  state.screens.put("lobby", Screen { ..lobby, max_loop_seconds: 45 })
  state.screens.put("stairs", Screen { ..lobby, floors: none, urgent_gap_seconds: 23 })
  for slot, Posting { letters, days, is_upstairs } in postings {
    add_draft(edit state, Notice {
      title: "T",
      body: if slot < 2 { "Hi" } else { "x".repeat(letters) },
      first_day: march(min(days[0], days[1])),
      last_day: march(max(days[0], days[1])),
      floors: if is_upstairs { some(Set.of([9])) } else { none },
      urgency: if slot < 2 { :urgent } else { :routine },
    })
  }

  state
}

type Edit = revert | reword | move | delete
data Round { edits: [Edit; 8], taken_down: Slot }

test "a take-down removes just its notice, and puts up only drops that have no change waiting" (
  postings: [Posting; 8],
  rounds: [Round; 3],
) {
  var state = crowded_building(postings)
  approve(edit state, :everything, noon() - 3_600)
  as_approved = state.agreements.all().to_list()
  for Round { edits, taken_down } in rounds {
    var unchanged = Set<Text>()
    for (id, draft) in state.approved.all().to_list() {
      match edits[draft.edition] {
        :revert => {
          state.drafts.put(id, draft)
          unchanged.add(id)
        }
        :reword => state.drafts.put(id, Draft {
          ..draft,
          notice: Notice { ..draft.notice, body: "Called off" },
        })
        :move => state.drafts.put(id, Draft {
          ..draft,
          notice: Notice { ..draft.notice, last_day: march(9) },
        })
        :delete => state.drafts.remove(id)
      }
    }

    gone = "{taken_down}"
    if not state.approved.has(gone) { continue }
    before = copy state
    _ = take_down_at(edit state, gone, noon(), march(1))
    for (screen, agreed) in as_approved {
      for number in 1..=5 {
        evening = (march(number).start_of_day() + 18h).seconds()
        (was, now) =
          (ids_in(loop_at(before, screen, evening)), ids_in(loop_at(state, screen, evening)))
        dropped = agreed.drops
          .filter(drops => drops.first_day <= march(number) <= drops.last_day)
          .flat_map(drops => drops.notices)
        expect was.all(id => now.has(id) == (id != gone))
        expect now.difference(was).all(id => dropped.has(id) and unchanged.has(id))
      }
    }
  }
}

fn midnight_before(number: Int, time_zone: Str) -> Int {
  zone_named(time_zone).start_of_day(march(number)).seconds()
}

const time_zones: List<Str> = ["UTC", "Asia/Tokyo", "Pacific/Kiritimati", "Pacific/Pago_Pago"]

test "a notice can be taken down just until it has ended in both the present and approved zones" {
  (approved_zone, present_zone) = (each(time_zones), each(time_zones))
  var state = State {}
  state.screens.put("lobby", lobby)
  add_draft(edit state, Notice {
    title: "T",
    body: "Hi",
    first_day: march(1),
    last_day: march(2),
    floors: none,
  })

  approve(edit state, :everything, noon(), approved_zone)
  is_deleted = each(false, true)
  if is_deleted { state.drafts.remove("0") }

  ends = [approved_zone, present_zone].map(name => midnight_before(3, name))
  now = each(ends) + each(-3_600, -1, 0)
  today = zone_named(present_zone).to_local(Moment.from_seconds(now)).date
  if ends.any(end => now < end) {
    takes_effect = take_down_at(edit state, "0", now, today)[0].takes_effect.seconds()
    expect loop_at(state, "lobby", takes_effect).seconds == 0
  } else if is_deleted {
    expect take_down_at(edit state, "0", now, today) fails error.Error { status: 404, .. }
  } else {
    expect take_down_at(edit state, "0", now, today) fails error.Error { code: "not_approved", .. }
  }
}

// Takes a notice down at noon, and returns the titles that the lobby then plays.
fn titles_after(edit state: State, id: Str) -> List<Text> {
  takes_effect = take_down_at(edit state, id, noon(), march(1))[0].takes_effect.seconds()
  loop_at(state, "lobby", takes_effect).playlist().map(cue => {
    (state.editions.get(cue.edition) else panic("it's saved")).slides[cue.part].title
  })
}

test "a notice with nothing to read, which an earlier build accepted, can be taken down" {
  var state = State { last_edition: 1 }
  state.screens.put("lobby", lobby)
  blank = Notice {
    title: "\u{3164}",
    body: "\u{2800}",
    first_day: march(1),
    last_day: march(4),
    floors: none,
  }

  slide = slides.Slide { title: blank.title, lines: [blank.body], seconds: 5 }
  state.drafts.put("0", Draft { notice: blank, edition: 0, slides: [slide] })
  add_draft(edit state, Notice { ..blank, title: "Mail", body: "Hi" })
  approve(edit state, :everything, noon() - 3_600)
  if each(false, true) { state.agreements.clear() }
  expect titles_after(edit state, "0") == ["Mail"]
}

// What an earlier build saved when it approved these, each for one floor, an hour before noon.
fn approved_by_earlier_build(screen: Screen, postings: [(Str, Floor)]) -> State {
  var state = State {}
  state.screens.put("lobby", screen)
  for (title, floor) in postings {
    floors: Floors = Set.of([floor])
    add_draft(edit state, Notice {
      title,
      body: "Hi",
      first_day: march(1),
      last_day: march(4),
      floors,
    })
  }

  approve(edit state, :everything, noon() - 3_600)
  state.agreements.clear()
  state
}

test "on an earlier build's data, a take-down puts up nothing for a floor that wasn't approved" {
  screen = Screen { ..lobby, max_loop_seconds: 20 }
  var state =
    approved_by_earlier_build(screen, [("A", 1), ("B", 1), ("C", 1), ("D", 1), ("Nine", 9)])
  state.screens.put("lobby", Screen { ..screen, floors: some(Set.of([1, 9])) })
  expect titles_after(edit state, "0") == ["B", "C", "D"]
  expect loop_at(state, "lobby", noon() + 60).seconds == 15
}

test "on an earlier build's data, a screen's edit holds no take-down up, and waits for an approval" {
  screen = Screen { ..lobby, floors: none, max_loop_seconds: 20 }
  var state = approved_by_earlier_build(screen, [("A", 1), ("B", 1), ("C", 1), ("D", 1), ("E", 1)])
  state.screens.put("lobby", Screen { ..screen, max_loop_seconds: 60 })
  expect titles_after(edit state, "0") == ["B", "C", "D"]
  expect titles_after(edit state, "1") == ["C", "D"]

  approve(edit state, :only(Set()), noon())
  expect ids_in(loop_at(state, "lobby", noon() + 60)) == Set.of(["2", "3", "4"])
}

test "on an earlier build's data, the room is given again once there has been an approval" {
  var state =
    approved_by_earlier_build(lobby, ["A", "B", "C", "D", "E", "F"].map(title => (title, 1)))
  expect titles_after(edit state, "0") == ["B", "C", "D"]
  approve(edit state, :only(Set()), noon())
  expect titles_after(edit state, "1") == ["C", "D", "E", "F"]
}

test "on an earlier build's data, a take-down keeps a bridge that's to come, less the notice" {
  var state = State {}
  state.screens.put("lobby", Screen { ..lobby, max_loop_seconds: 20 })
  for urgency in [Urgency.urgent, :urgent, :urgent, :routine] {
    posted = Notice {
      title: "T",
      body: "Hi",
      first_day: march(1),
      last_day: march(4),
      floors: none,
      urgency,
    }

    add_draft(edit state, posted)
  }

  approve(edit state, :everything, noon() - 3_600)
  first = state.drafts.get("0") else panic("it was drafted")
  longer = slides.split("T", "x".repeat(80))
  state.drafts.put("0", Draft { ..first, edition: 4, slides: longer, first_edition: 0 })
  approve(edit state, :everything, noon())
  state.agreements.clear()

  (gone, bridge, next) = each(("0", [1, 2], [1, 2]), ("2", [0, 1], [4, 1]))
  takes_effect = take_down_at(edit state, gone, noon(), march(1))[0].takes_effect.seconds()
  expect loop_at(state, "lobby", takes_effect).playlist().map(cue => cue.edition) == bridge
  expect loop_at(state, "lobby", takes_effect + 10).playlist().map(cue => cue.edition) == next
}

// `removals.due_from` supposes this.
test "in every time zone, midnight is on a quarter hour" {
  for name in tzdata.names() {
    local = zone_named(name)
    var moment = march(1).start_of_day()
    while time.date(moment).year <= 2037 {
      expect local.start_of_day(time.date(moment + 48h)).seconds() % 900 == 0
      moment = local.next_change(moment) else break
    }
  }
}

type NearMidnight = Int where -90 <= it <= 60
type Pause = Int where 0 <= it <= 30

test "on an earlier build's data, a take-down removes its notice and alters nothing else" (
  postings: [Posting; 8],
  edited: Screen?,
  is_in_nepal: Bool,
  start_at: NearMidnight?,
  steps: [(Slot, Pause); 4],
) {
  time_zone = if is_in_nepal { "Asia/Kathmandu" } else { "UTC" }
  var state = crowded_building(postings)
  approve(edit state, :everything, noon() - 3_600, time_zone)
  state.agreements.clear()
  if edited is some(screen) { state.screens.put("lobby", screen) }

  before = copy state
  var now = midnight_before(2, time_zone) + (start_at else 3_600), gone = Set<Text>()
  for (slot, pause) in steps {
    now += pause
    id = "{slot}"
    today = zone_named(time_zone).to_local(Moment.from_seconds(now)).date
    if state.live_approved(id, today) is none { continue }
    gone.add(id)
    for handover in take_down_at(edit state, id, now, today) {
      takes_effect = handover.takes_effect.seconds()
      expect now + 16 <= takes_effect <= now + 16 + 45
      for at in takes_effect..takes_effect + 120 {
        expect not ids_in(loop_at(state, handover.id, at)).has_any(gone)
      }

      // Each day has its own loop, from one loop after it begins until its last second.
      for number in schedule.first_open_day(now, zone_named(time_zone)).day..=5 {
        (begins, ends) =
          (midnight_before(number, time_zone), midnight_before(number + 1, time_zone))
        was = loop_at(before, handover.id, ends - 1)
        first = if begins <= now { takes_effect } else { max(takes_effect, begins + 45) }
        for at in [first, ends - 1].filter(at => takes_effect <= at < ends) {
          cycle = loop_at(state, handover.id, at)
          expect cycle.gap == was.gap and cycle.seconds <= max(was.gap, was.seconds)
          expect Set.of(cycle.urgent)
            == Set.of(was.urgent.filter(deck => not gone.has("{deck[0].edition}")))
          expect cycle.rounds.join([])
            == was.rounds.join([]).filter(cue => not gone.has("{cue.edition}"))
        }
      }
    }
  }
}
