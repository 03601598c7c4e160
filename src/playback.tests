import time
import server/scenarios { Reply, TestClient, anonymous, day, wait }
import ./scenes {
  add_screen, approve_drafts, approve_preview, connect_screen, hire, manager, moment_in, notice,
  restart_in, screen_json, slides_of_text, titles, with_server, with_server_in,
}

with scenarios

test "a screen plays what was approved for its floors, and is told when that changes" {
  with_server(() => {
    mia = manager()
    east =
      connect_screen(mia, add_screen(mia, `{"name":"East","floors":[1,2],"urgent_gap_seconds":30}`))
    _ = mia.post("/notices", notice("Bins", slides_of_text(3), last: 1))
    _ = mia.post("/notices", notice("Gas", last: 1, floors: [2], urgency: "urgent"))
    _ = mia.post("/notices", notice("Roof", floors: [9]))
    expect titles(east.get("/loop")) == [] and east.get("/loop").json_at("next_change") == "null"

    takes_effect = moment_in(approve_drafts(mia, accept_drops: true), "screens.0.takes_effect")
    expect moment_in(east.get("/loop"), "next_change") == takes_effect

    wait(20s)
    fetched = east.get("/loop")
    expect titles(fetched) == ["Gas 1", "Bins 1", "Bins 2", "Gas 1", "Bins 3"]
    expect fetched.json_at("slides.0.is_urgent") == "true"
      and fetched.json_at("slides.1.is_urgent") == "false"
    expect fetched.int_at("loop_seconds") == 43
      and moment_in(fetched, "pass_started") == takes_effect

    ends = moment_in(fetched, "next_change")
    midnight = time.parse("2027-03-02T00:00:00Z") else panic("not a time")
    expect midnight <= ends < midnight + 43s and (ends - takes_effect).seconds() % 43 == 0

    wait(day)
    expect titles(east.get("/loop")) == [] and east.get("/loop").json_at("next_change") == "null"
  })
}

test "an edit or a deletion reaches no screen until it's approved, and the loop has ended" {
  with_server(() => {
    mia = manager()
    path = "/screens/{add_screen(mia, `{"name":"Lobby"}`)}/loop"
    party = mia.post("/notices", notice("Party", slides_of_text(9))).text_at("id")
    bins = mia.post("/notices", notice("Bins")).text_at("id")
    _ = approve_drafts(mia)
    _ = mia.put("/notices/{party}", notice("No party"))
    _ = mia.delete("/notices/{bins}")
    wait(20s)
    before = mia.get(path)
    expect titles(before).size == 10

    _ = approve_drafts(mia)
    wait(90s)
    expect mia.get(path).json_at("slides") == before.json_at("slides")
    expect moment_in(mia.get(path), "next_change") == moment_in(before, "pass_started") + 104s
    wait(15s)
    expect titles(mia.get(path)) == ["No party 1"]
  })
}

test "a new gap applies from the end of the loop that's playing, once it's approved" {
  with_server(() => {
    mia = manager()
    id = add_screen(mia, `{"name":"Lobby","urgent_gap_seconds":60}`)
    screen = connect_screen(mia, id)
    _ = mia.post("/notices", notice("Bins", slides_of_text(4)))
    _ = mia.post("/notices", notice("Gas", urgency: "urgent"))
    _ = approve_drafts(mia)
    _ = mia.put("/screens/{id}", `{"name":"Lobby","urgent_gap_seconds":30}`)
    wait(20s)
    before = screen.get("/loop")
    expect titles(before) == ["Gas 1", "Bins 1", "Bins 2", "Bins 3", "Bins 4"]

    takes_effect = moment_in(approve_drafts(mia), "screens.0.takes_effect")
    expect takes_effect == moment_in(before, "pass_started") + 49s
    wait(44s)
    expect titles(screen.get("/loop")) == titles(before)
    wait(1s)
    expect titles(screen.get("/loop")) == ["Gas 1", "Bins 1", "Bins 2", "Gas 1", "Bins 3", "Bins 4"]
  })
}

test "a new time zone changes no screen until it has been previewed and approved" {
  with_server(() => {
    mia = manager()
    screen = connect_screen(mia, add_screen(mia, `{"name":"Lobby"}`))
    _ = mia.post("/notices", notice("Monday", first: 1, last: 1))
    _ = mia.post("/notices", notice("Tuesday", first: 2, last: 2))
    _ = approve_drafts(mia)
    wait(20s)
    (seen, before) = (mia.get("/preview"), screen.get("/loop"))

    // Tokyo's midnight is nine hours earlier, at 15:00 UTC.
    restart_in("Asia/Tokyo")
    expect approve_preview(mia, seen).text_at("error") == "stale_preview"
    wait(7h)
    expect titles(screen.get("/loop")) == ["Monday 1"]
    expect moment_in(screen.get("/loop"), "next_change") == moment_in(before, "next_change")

    expect mia.get("/preview").text_at("time_zone") == "Asia/Tokyo"
    expect approve_drafts(mia).status() == 200
    wait(21s)
    expect titles(screen.get("/loop")) == ["Tuesday 1"]
    midnight = time.parse("2027-03-03T00:00:00+09:00") else panic("not a time")
    expect midnight <= moment_in(screen.get("/loop"), "next_change") < midnight + 5s
  })
}

test "a new time zone that turns the day back brings that day's notices back" {
  // It's late on the 1st in both zones, and three hours later it's the 2nd only in the first.
  with_server_in("Pacific/Auckland", () => {
    mia = manager()
    screen = connect_screen(mia, add_screen(mia, `{"name":"Lobby"}`))
    _ = mia.post("/notices", notice("Monday", first: 1, last: 1))
    _ = mia.post("/notices", notice("Tuesday", first: 2, last: 2))
    _ = approve_drafts(mia)
    wait(3h)
    expect mia.post("/notices", notice("Late", last: 1)).text_at("error") == "already_ended"

    restart_in("Asia/Tokyo")
    expect titles(screen.get("/loop")) == ["Tuesday 1"]
    expect approve_drafts(mia).status() == 200
    wait(21s)
    expect titles(screen.get("/loop")) == ["Monday 1"]
    wait(3h)
    expect titles(screen.get("/loop")) == ["Tuesday 1"]
  })
}

test "a screen's key only fetches its loop, and ends when it's replaced or the screen is deleted" {
  with_server(() => {
    mia = manager()
    id = add_screen(mia, `{"name":"Lobby"}`)
    first = connect_screen(mia, id)
    expect first.get("/loop").status() == 200 and first.get("/notices").status() == 401
    expect anonymous().get("/loop").status() == 401

    for (outsider, refusal) in [(hire("bo"), 403), (first, 401), (anonymous(), 401)] {
      expect outsider.post("/screens/{id}/key", "").status() == refusal
    }

    second = connect_screen(mia, id)
    expect first.get("/loop").status() == 401 and second.get("/loop").status() == 200

    _ = mia.delete("/screens/{id}")
    expect second.get("/loop").status() == 401
    expect mia.post("/screens/{id}/key", "").status() == 404
  })
}

// When the notice with this title first starts in a pass.
fn seconds_before(reply: Reply, title: Str) -> Int {
  place = titles(reply).find("{title} 1") else panic("it isn't in the loop")
  List.filled_by(place, at => reply.int_at("slides.{at}.seconds")).sum()
}

test "an urgent notice keeps its gap when a typo in it is corrected" {
  with_server(() => {
    mia = manager()
    screen = connect_screen(mia, add_screen(mia, `{"name":"Lobby","urgent_gap_seconds":60}`))
    gas = mia.post("/notices", notice("Gas", "Use the stiars.", urgency: "urgent")).text_at("id")
    _ = mia.post("/notices", notice("Water", slides_of_text(4), urgency: "urgent"))
    _ = mia.post("/notices", notice("Bins", slides_of_text(1)))
    _ = approve_drafts(mia)
    wait(20s)
    before = screen.get("/loop")
    expect before.int_at("loop_seconds") == 60 and seconds_before(before, "Gas") == 0

    _ = mia.put("/notices/{gas}", notice("Gas", "Use the stairs.", urgency: "urgent"))
    takes_effect = moment_in(approve_drafts(mia), "screens.0.takes_effect")
    expect takes_effect == moment_in(before, "pass_started") + 60s
    wait(60s)
    after = screen.get("/loop")
    expect after.contains("stairs")
    expect before.int_at("loop_seconds") + seconds_before(after, "Gas") <= 60
  })
}

test "an urgent notice that grows waits one round for its new wording, if another would be late" {
  with_server(() => {
    mia = manager()
    screen = connect_screen(mia, add_screen(mia, `{"name":"Lobby","urgent_gap_seconds":60}`))
    gas = mia.post("/notices", notice("Gas", urgency: "urgent")).text_at("id")
    _ = mia.post("/notices", notice("Water", urgency: "urgent"))
    _ = mia.post("/notices", notice("Bins", slides_of_text(4)))
    _ = approve_drafts(mia)
    wait(20s)
    expect screen.get("/loop").int_at("loop_seconds") == 54

    // Six more seconds make Water wait just 60.
    _ = mia.put("/notices/{gas}", notice("Gas 2", slides_of_text(1), urgency: "urgent"))
    _ = approve_drafts(mia)
    wait(50s)
    expect titles(screen.get("/loop"))[..3] == ["Gas 2 1", "Water 1", "Bins 1"]

    _ = mia.put("/notices/{gas}", notice("Gas 3", slides_of_text(2), urgency: "urgent"))
    takes_effect = moment_in(approve_drafts(mia), "screens.0.takes_effect")
    expect moment_in(screen.get("/loop"), "next_change") == takes_effect - 16s
    wait(60s)
    bridge = screen.get("/loop")
    expect titles(bridge) == ["Gas 2 1", "Water 1"]
    expect moment_in(bridge, "next_change") == takes_effect
    wait(16s)
    expect titles(screen.get("/loop"))[..4] == ["Gas 3 1", "Gas 3 2", "Water 1", "Bins 1"]
  })
}

fn wait_until(moment: Moment, screen: TestClient) {
  wait(moment - moment_in(screen.get("/loop"), "now"))
}

test "takes_effect is when a correction starts, and not the bridge before it" {
  with_server(() => {
    mia = manager()
    screen = connect_screen(mia, add_screen(mia, screen_json()))
    water = mia.post("/notices", notice("Water", "The water is safe to drink.", urgency: "urgent"))
      .text_at("id")
    _ = mia.post("/notices", notice("Elevator", "Use the stairs.", urgency: "urgent"))
    _ = mia.post("/notices", notice("Mail"))
    gym = mia.post("/notices", notice("Gym")).text_at("id")
    _ = approve_drafts(mia)

    // After the longer wait, the bridge starts before midnight and the correction after it.
    wait(each(20s, 14h + 59m + 30s))
    correction =
      "Do not drink the water. Boil it for one minute first, or collect bottles from the desk."
    _ = mia.put("/notices/{water}", notice("Water", correction, urgency: "urgent"))
    _ = mia.delete("/notices/{gym}")
    takes_effect = moment_in(approve_drafts(mia), "screens.0.takes_effect")

    bridge_starts = moment_in(screen.get("/loop"), "next_change")
    wait_until(bridge_starts, screen)
    bridge = screen.get("/loop")
    expect bridge.int_at("loop_seconds") == 10 and bridge.contains("safe to drink")
    expect takes_effect == bridge_starts + 10s

    wait_until(takes_effect, screen)
    corrected = screen.get("/loop")
    expect corrected.contains("Do not drink") and not corrected.contains("safe to drink")
    expect corrected.int_at("loop_seconds") == 18
      and moment_in(corrected, "pass_started") == takes_effect
  })
}
