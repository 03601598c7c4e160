// Take-downs as the manager makes them, through the server. take_downs.tests and old_data.tests
// have the tests that need none.
import json
import tasks
import server/scenarios { day, kill, move_clock, start, wait }
import ./scenes {
  add_screen, approve_drafts, approve_preview, notice, playing_on, refusal, restart_in, screen_json,
  slides_of_text, titles, with_server,
}
import ./sites { Site, listed, routine, urgent }

with scenarios

test "an urgent notice comes down in one step, for good" {
  with_server(() => {
    site = Site.new()
    water = site.post_all([urgent("Water"), routine("Mail"), routine("Gym")])[0]
    reply = site.take_down(water)
    expect reply.status() == 200 and reply.text_at("screens.0.id") == site.lobby
    kill()
    start([])
    playing = site.loop_after(reply)
    expect titles(playing) == ["Mail 1", "Gym 1"] and playing.int_at("loop_seconds") == 10
    expect site.bo.get("/notices/{water}").status() == 404

    report = site.mia.get("/preview")
    expect listed(report, "notices") == ["Mail approved", "Gym approved"]
    expect listed(report, "withdrawn") == []
  })
}

test "a dropped notice gets the room, and the other drops needn't be accepted again" {
  with_server(() => {
    site = Site.new()
    ids = site.post_all([urgent("Water")] + ["A", "B", "C", "D", "E"].map(title => routine(title)))
    playing = site.loop_after(site.take_down(ids[0]))
    expect titles(playing) == ["A 1", "B 1", "C 1", "D 1"] and playing.int_at("loop_seconds") == 20
  })
}

test "other drafts neither hold a take-down up nor get into it" {
  with_server(() => {
    site = Site.new()
    ids = site.post_all([routine("Mail", "Parcels are at the desk."), routine("Gym")])
    site.rewrite(ids[0], routine("Mail", "TODO"))
    rent = site.draft(routine("Rent"))
    site.draft_far_off_clash()
    expect site.mia.get("/preview").text_at("verdict") == "urgent_clash"

    playing = site.loop_after(site.take_down(ids[1]))
    expect titles(playing) == ["Mail 1"] and playing.int_at("loop_seconds") == 5
    expect playing.text_at("slides.0.lines.0") == "Parcels are at the desk."
    expect site.status_of(ids[0]) == "edited" and site.status_of(rent) == "unapproved"
  })
}

test "a notice comes down though it's been edited or deleted, and can't be reverted" {
  with_server(() => {
    site = Site.new()
    ids = site.post_all([routine("Mail"), routine("Gym"), routine("Pool")])
    wait(each(0s, 20s))
    site.rewrite(ids[0], routine("Mail", "TODO"))
    site.delete(ids[1])
    expect site.take_down(ids[0]).status() == 200
    playing = site.loop_after(site.take_down(ids[1]))
    expect titles(playing) == ["Pool 1"] and playing.int_at("loop_seconds") == 5
    expect listed(site.bo.get("/notices"), "notices") == ["Pool approved"]
    for id in ids[..2] {
      expect site.bo.post("/notices/{id}/revert", "").status() == 404
    }
  })
}

test "a take-down that's refused changes nothing" {
  with_server(() => {
    site = Site.new()
    mail = site.post(routine("Mail"))
    rent = site.draft(routine("Rent"))
    wait(20s)
    (drafts, before) = (site.bo.get("/notices"), site.playing())
    expect site.bo.post("/notices/{mail}/take_down", "").status() == 403
    expect refusal(site.take_down(rent)) == "409 not_approved"
    expect refusal(site.take_down("nope")) == "404 not_found"
    expect site.bo.get("/notices").body == drafts.body
    for part in ["slides", "next_change"] {
      expect site.playing().json_at(part) == before.json_at(part)
    }

    expect titles(site.loop_after(site.take_down(mail))) == []
    expect site.take_down(mail).status() == 404
  })
}

test "a notice that hasn't started never does, and a preview that listed it is stale" {
  with_server(() => {
    site = Site.new()
    party = site.post_all([routine("Mail"), notice("Party", first: 2, last: 2)])[1]
    (seen, chosen) = (site.mia.get("/preview"), site.mia.get("/preview?only="))
    reply = site.take_down(party)
    expect refusal(approve_preview(site.mia, seen)) == "409 stale_preview"
    expect refusal(approve_preview(site.mia, chosen, only: [])) == "409 stale_preview"
    expect refusal(approve_preview(site.mia, chosen, only: [party])) == "404 not_found"
    expect titles(site.loop_after(reply)) == ["Mail 1"]
    wait(day + 3h)
    expect titles(site.playing()) == ["Mail 1"]
  })
}

test "a notice that comes back never pushes out one that's playing" {
  with_server(() => {
    site = Site.new()
    long = routine("Long", slides_of_text(1))
    ids = site.post_all([
      routine("A"),
      routine("B"),
      long,
      routine("C"),
      routine("D"),
      routine("E"),
    ])
    expect titles(site.loop_after(site.take_down(ids[0]))) == ["B 1", "C 1", "D 1", "E 1"]
    expect titles(site.loop_after(site.take_down(ids[1]))) == ["C 1", "D 1", "E 1"]
    expect titles(site.loop_after(site.take_down(ids[3]))) == ["D 1", "E 1"]
    expect titles(site.loop_after(site.take_down(ids[4]))) == ["Long 1", "E 1"]
  })
}

// Party and Quiz are dropped.
fn Site.post_six(self) -> List<Text> {
  @post_all(["A", "B", "C", "D", "Party", "Quiz"].map(title => routine(title, "Hi")))
}

test "a dropped notice that staff have deleted stays off, and one that's playing plays on" {
  with_server(() => {
    site = Site.new()
    ids = site.post_six()
    site.delete(ids[4])
    site.delete(ids[1])
    expect titles(site.loop_after(site.take_down(ids[0]))) == ["B 1", "C 1", "D 1", "Quiz 1"]
    wait(day)
    expect titles(site.playing()) == ["B 1", "C 1", "D 1", "Quiz 1"]
  })
}

test "a dropped notice that staff have reworded stays off, until a take-down after its revert" {
  with_server(() => {
    site = Site.new()
    ids = site.post_six()
    site.rewrite(ids[4], routine("Party", "Called off"))
    expect titles(site.loop_after(site.take_down(ids[0]))) == ["B 1", "C 1", "D 1", "Quiz 1"]
    expect site.status_of(ids[4]) == "edited"

    expect site.bo.post("/notices/{ids[4]}/revert", "").status() == 200
    wait(1m)
    expect titles(site.playing()) == ["B 1", "C 1", "D 1", "Quiz 1"]
    expect titles(site.loop_after(site.take_down(ids[1]))) == ["C 1", "D 1", "Party 1", "Quiz 1"]
  })
}

test "a take-down approves no edit to a screen, and no new screen" {
  with_server(() => {
    site = Site.new(floors: [1])
    upstairs = notice("Upstairs", floors: [2])
    ids = site.post_all(
      [urgent("Water", [1]), upstairs] + ["A", "B", "C", "D", "E"].map(title => routine(title))
    )
    edited = each(`{"name":"Lobby","floors":[2]}`, `{"name":"Lobby","floors":[1]}`)
    expect site.mia.put("/screens/{site.lobby}", edited).status() == 200
    east = add_screen(site.mia, `{"name":"East"}`)

    reply = site.take_down(ids[2])
    expect reply.text_at("screens.1.id") == east
    expect titles(site.loop_after(reply)) == ["Water 1", "B 1", "C 1", "D 1"]
    wait(1m)
    expect titles(playing_on(site.mia, east)) == []

    // The edits are still waiting.
    expect titles(site.loop_after(approve_drafts(site.mia, accept_drops: true))).has("E 1")
    expect titles(playing_on(site.mia, east)).has("E 1")
  })
}

test "a take-down keeps the approved time zone" {
  with_server(() => {
    site = Site.new()
    ids = site.post_all([routine("Mail"), notice("Monday", last: 1), notice("Tuesday", first: 2)])

    // It's 16:00 on Monday by UTC, and Tuesday in Tokyo.
    restart_in("Asia/Tokyo")
    wait(7h)
    expect titles(site.loop_after(site.take_down(ids[0]))) == ["Monday 1"]
    wait(8h)
    expect titles(site.playing()) == ["Tuesday 1"]
  })
}

test "a notice that has ended only in a time zone that's waiting can be taken down" {
  with_server(() => {
    site = Site.new()
    wait(7h)
    ids = site.post_all([
      notice("Water", "Hi", last: 1),
      notice("Lift", "Hi", last: 1),
      routine("Mail", "Hi"),
    ])
    site.delete(ids[1])

    // It's 16:00 on Monday by UTC, and Tuesday in Tokyo.
    restart_in("Asia/Tokyo")
    if each(false, true) {
      wait(8h)
      expect refusal(site.take_down(ids[0])) == "409 not_approved"
      expect refusal(site.take_down(ids[1])) == "404 not_found"
    } else {
      expect site.take_down(ids[0]).status() == 200
      expect titles(site.loop_after(site.take_down(ids[1]))) == ["Mail 1"]
    }
  })
}

test "with no approved screen left, only the present time zone says when a notice has ended" {
  with_server(() => {
    site = Site.new()
    site.wait_until("2027-03-01T16:00:00Z")
    ids = site.post_all([notice("Water", "Hi", last: 1), routine("Mail", "Hi")])
    expect site.mia.delete("/screens/{site.lobby}").status() == 204

    restart_in("Asia/Tokyo")
    expect refusal(site.take_down(ids[0])) == "409 not_approved"
    reply = site.take_down(ids[1])
    expect reply.status() == 200 and reply.body == `{"screens":[]}`
    expect site.mia.get("/notices/{ids[1]}").status() == 404
  })
}

test "a take-down that would need a new drop is refused, until there has been an approval" {
  with_server(() => {
    site = Site.new()
    site.wait_until("2027-03-02T12:00:00Z")
    ids = site.post_all(["A", "B", "C", "D", "E", "F"].map(title => routine(title, "Hi")))
    expect site.mia.get("/preview").json_at("screens.0.stretches.0.dropped")
      == json.encode(ids[4..])

    move_clock(-day)
    expect refusal(site.take_down(ids[0])) == "409 needs_approval"
    expect site.status_of(ids[0]) == "approved"

    seen = site.mia.get("/preview?only=")
    expect approve_preview(site.mia, seen, accept_drops: true, only: []).status() == 200
    reply = site.take_down(ids[0])
    expect reply.status() == 200 and titles(site.loop_after(reply)) == ["B 1", "C 1", "D 1", "E 1"]
  })
}

test "an urgent notice that has lost its screen doesn't hold a take-down up" {
  with_server(() => {
    site = Site.new(floors: [1])
    roof = add_screen(site.mia, screen_json(floors: [14]))
    ids = site.post_all([urgent("Gas", [14]), routine("Mail"), routine("Gym")])
    expect site.mia.delete("/screens/{roof}").status() == 204
    expect titles(site.loop_after(site.take_down(ids[1]))) == ["Gym 1"]
    expect site.mia.get("/preview").text_at("verdict") == "urgent_unreached"
  })
}

test "a notice can be taken down until its last midnight" {
  with_server(() => {
    site = Site.new()
    ids = site.post_all(["Late", "Kept", "Gone"].map(title => notice(title, last: 1)))
    site.rewrite(ids[1], routine("Kept"))
    site.delete(ids[2])
    site.wait_until("2027-03-01T23:59:55Z")
    expect titles(site.loop_after(site.take_down(ids[0]))) == []
    expect site.bo.get("/notices/{ids[0]}").status() == 404
    expect refusal(site.take_down(ids[1])) == "409 not_approved"
    expect refusal(site.take_down(ids[2])) == "404 not_found"
  })
}

test "no edit, revert or approval that races with a take-down puts the notice back" {
  with_server(() => {
    site = Site.new()
    water = site.post_all([urgent("Water"), routine("Mail")])[0]
    seen = site.mia.get("/preview")
    statuses = simulate(only: [], () => tasks.map_index(5, i => match i {
      0 | 1 => site.take_down(water).status()
      2 => site.bo.put("/notices/{water}", urgent("Water on")).status()
      3 => site.bo.post("/notices/{water}/revert", "").status()
      else => approve_preview(site.mia, seen).status()
    }))

    expect statuses[..2].sorted() == [200, 404]
    wait(1m)
    expect titles(site.playing()) == ["Mail 1"]
    expect listed(site.bo.get("/notices"), "notices") == ["Mail approved"]
  })
}

test "whatever fails, a take-down is made whole or not at all, and is kept once acknowledged" {
  with_server(() => {
    site = Site.new()
    east = add_screen(site.mia, `{"name":"East"}`)
    water = site.post(urgent("Water"))
    reply = simulate(() => site.take_down(water))

    wait(1m)
    playing = [site.lobby, east].map(id => titles(playing_on(site.mia, id)))
    draft = site.bo.get("/notices/{water}").status()
    expect (playing == [[], []] and draft == 404)
      or (playing == [["Water 1"], ["Water 1"]] and draft == 200 and reply.end is not :status(200))
  })
}
