import server/scenarios { wait }
import ./samples { zone_named }
import ./scenes {
  add_screen, approve_drafts, approve_preview, hire, manager, notice, playing_on, refusal,
  slides_of_text, titles, with_server,
}
import ./sites { Site, listed }

with scenarios

// Approves the choice with no server, whatever it drops. Other files' tests use this.
pub fn approve_in(edit state: State, choice: Choice, now: Int, time_zone: Str = "UTC") {
  local = zone_named(time_zone)
  fingerprint = proposals.propose(state, choice, now, local).report.fingerprint()
  approval = Approval { fingerprint, accept_drops: true, only: none }
  _ = approve_at(edit state, approval, choice, now, local)
}

test "the preview names the days and the notices of an overload" {
  with_server(() => {
    (mia, bo) = (manager(), hire("bo"))
    _ = add_screen(mia, `{"name":"Lobby","max_loop_seconds":60}`)
    _ = bo.post("/notices", notice("A", slides_of_text(4), first: 1, last: 20))
    expect bo.get("/preview").text_at("verdict") == "fits"

    late = bo.post("/notices", notice("B", slides_of_text(2), first: 15, last: 25)).text_at("id")
    report = bo.get("/preview")
    expect report.text_at("verdict") == "drops_notices"
    expect report.int_at("screens.0.stretches.size") == 3
    expect report.json_at("screens.0.stretches.1")
      == json.object()
        .put("first_day", "2027-03-15")
        .put("last_day", "2027-03-20")
        .put("notice_count", 2)
        .put("urgent_seconds", 0)
        .put("routine_seconds", 66)
        .put("loop_seconds", 44)
        .put("dropped", [late])
        .put("clashing", List<Text>())
        .finish()
  })
}

test "room goes to the notice that starts first, and then to the one that was drafted first" {
  with_server(() => {
    mia = manager()
    _ = add_screen(mia, `{"name":"Lobby","max_loop_seconds":60}`)
    ids = [(3, 9), (2, 9), (2, 8)].map(((first, last)) => {
      mia.post("/notices", notice("A", slides_of_text(4), first, last)).text_at("id")
    })

    report = mia.get("/preview")
    expect report.text_at("screens.0.stretches.1.first_day") == "2027-03-03"
    expect report.json_at("screens.0.stretches.1.dropped") == json.encode([ids[2], ids[0]])
  })
}

test "the preview names urgent notices that clash" {
  with_server(() => {
    mia = manager()
    _ = add_screen(mia, `{"name":"Lobby"}`)
    id = mia.post("/notices", notice("A", slides_of_text(6), urgency: "urgent")).text_at("id")
    report = mia.get("/preview")
    expect report.text_at("verdict") == "urgent_clash"
    expect report.text_at("screens.0.stretches.0.clashing.0") == id
  })
}

test "the preview names floors that no screen reaches" {
  with_server(() => {
    mia = manager()
    everyone = mia.post("/notices", notice("Party")).text_at("id")
    expect mia.get("/preview").text_at("unreached.0.notice") == everyone

    _ = add_screen(mia, `{"name":"East","floors":[1,2]}`)
    expect mia.get("/preview").text_at("verdict") == "fits"

    _ = mia.post("/notices", notice("Water off", floors: [4, 2, 3]))
    report = mia.get("/preview")
    expect report.text_at("verdict") == "drops_notices" and report.int_at("unreached.size") == 1
    expect report.json_at("unreached.0.floors") == "[3,4]"
  })
}

test "only the manager approves, and the preview says what has changed since" {
  with_server(() => {
    (mia, bo) = (manager(), hire("bo"))
    _ = add_screen(mia, `{"name":"Lobby"}`)
    path = "/notices/{bo.post("/notices", notice("Party")).text_at("id")}"
    expect approve_drafts(bo).status() == 403
    expect bo.get(path).text_at("status") == "unapproved"
    expect approve_drafts(mia).status() == 200
    expect bo.get(path).text_at("status") == "approved"

    expect bo.put(path, notice("Big party")).text_at("status") == "edited"
    expect mia.get("/preview").text_at("notices.0.status") == "edited"

    _ = bo.delete(path)
    expect mia.get("/preview").text_at("withdrawn.0.title") == "Party"
    expect approve_drafts(mia).status() == 200
    expect mia.get("/preview").int_at("withdrawn.size") == 0
  })
}

test "a preview can't be approved once a notice or a screen has changed" {
  with_server(() => {
    mia = manager()
    lobby = add_screen(mia, `{"name":"Lobby"}`)
    id = mia.post("/notices", notice("Party")).text_at("id")
    seen = mia.get("/preview")
    _ = match each(0..10) {
      0 => mia.put("/notices/{id}", notice("Party", body: "Bring a hat."))
      1 => mia.post("/notices", notice("Another"))
      2 => mia.delete("/notices/{id}")
      3 => mia.put("/notices/{id}", notice("Party", first: 2))
      4 => mia.put("/notices/{id}", notice("Party", floors: [2]))
      5 => mia.put("/notices/{id}", notice("Party", urgency: "urgent"))
      6 => mia.put("/screens/{lobby}", `{"name":"Lobby","floors":[1]}`)
      7 => mia.post("/screens", `{"name":"East"}`)
      8 => mia.delete("/screens/{lobby}")
      else => mia.put("/screens/{lobby}", `{"name":"Lobby","urgent_gap_seconds":90}`)
    }

    expect approve_preview(mia, seen, accept_drops: true).text_at("error") == "stale_preview"
  })
}

test "drops need the manager's consent, and a clash can't be approved at all" {
  with_server(() => {
    mia = manager()
    _ = add_screen(mia, `{"name":"Lobby","max_loop_seconds":60}`)
    id = mia.post("/notices", notice("A", slides_of_text(6))).text_at("id")
    expect approve_drafts(mia).text_at("error") == "drops_notices"
    expect approve_drafts(mia, accept_drops: true).status() == 200
    expect approve_drafts(mia).text_at("error") == "drops_notices"  // Consent isn't remembered.

    _ = mia.put("/notices/{id}", notice("A", slides_of_text(6), urgency: "urgent"))
    expect approve_drafts(mia, accept_drops: true).text_at("error") == "urgent_clash"
  })
}

test "an urgent notice that no screen would carry can't be approved, even with consent to drops" {
  with_server(() => {
    mia = manager()
    _ = add_screen(mia, `{"name":"Lobby","floors":[1,2,3]}`)
    id = mia.post("/notices", notice("Gas", floors: [14], urgency: "urgent")).text_at("id")
    refused = approve_drafts(mia, accept_drops: each(true, false))
    expect refusal(refused) == "409 urgent_unreached"
    expect mia.get("/notices/{id}").text_at("status") == "unapproved"

    report = mia.get("/preview")
    expect report.text_at("verdict") == "urgent_unreached"
    expect report.json_at("unreached.0.floors") == "[14]"

    _ = mia.put("/notices/{id}", notice("Gas", floors: [3, 14], urgency: "urgent"))
    expect mia.get("/preview").text_at("verdict") == "drops_notices"
    expect approve_drafts(mia, accept_drops: true).status() == 200
  })
}

test "a building with no screens reaches no urgent notice" {
  with_server(() => {
    mia = manager()
    id = mia.post("/notices", notice("Gas", urgency: "urgent")).text_at("id")
    expect mia.get("/preview").text_at("verdict") == "urgent_unreached"
    _ = mia.put("/notices/{id}", notice("Gas"))
    expect mia.get("/preview").text_at("verdict") == "drops_notices"
  })
}

test "a clash outranks an urgent notice with no screen" {
  with_server(() => {
    mia = manager()
    _ = add_screen(mia, `{"name":"Lobby","floors":[1],"urgent_gap_seconds":20}`)
    ids = [1, 1, 1, 1, 1, 14].map(floor => {
      mia.post("/notices", notice("Gas", floors: [floor], urgency: "urgent")).text_at("id")
    })

    expect mia.get("/preview").text_at("verdict") == "urgent_clash"
    _ = mia.delete("/notices/{ids[0]}")
    expect mia.get("/preview").text_at("verdict") == "urgent_unreached"
  })
}

test "an urgent notice that loses its last screen holds up approvals until it ends" {
  with_server(() => {
    mia = manager()
    lobby = add_screen(mia, `{"name":"Lobby","floors":[1]}`)
    roof = add_screen(mia, `{"name":"Roof","floors":[14]}`)
    _ = mia.post("/notices", notice("Bins"))
    _ = mia.post("/notices", notice("Gas", first: 2, last: 2, floors: [14], urgency: "urgent"))
    expect approve_drafts(mia).status() == 200
    expect mia.delete("/screens/{roof}").status() == 204
    expect approve_drafts(mia, accept_drops: true).text_at("error") == "urgent_unreached"
    expect titles(mia.get("/preview/{lobby}?day=2027-03-02")) == ["Bins 1"]

    wait(48h)
    expect approve_drafts(mia).status() == 200
  })
}

test "a screen's loop can be previewed for any day to come" {
  with_server(() => {
    mia = manager()
    path = "/preview/{add_screen(mia, `{"name":"Lobby"}`)}?day="
    _ = mia.post("/notices", notice("Bins", first: 1, last: 5))
    _ = mia.post("/notices", notice("Gas", first: 5, last: 6, urgency: "urgent"))
    expect titles(mia.get(path + "2027-03-01")) == ["Bins 1"]
    expect titles(mia.get(path + "2027-03-05")) == ["Gas 1", "Bins 1"]
    expect titles(mia.get(path + "2999-12-31")) == []
    expect mia.get(path + "2027-02-28").status() == 400
    expect mia.get("/preview/nowhere?day=2027-03-01").status() == 404

    _ = mia.post("/notices", notice("Long", slides_of_text(6), urgency: "urgent"))
    expect mia.get(path + "2027-03-05").text_at("error") == "urgent_clash"
  })
}

test "today's preview is of the drafts, and not of the loop that's playing, at any hour" {
  with_server(() => {
    mia = manager()
    lobby = add_screen(mia, `{"name":"Lobby"}`)
    id = mia.post("/notices", notice("Old", slides_of_text(9))).text_at("id")
    _ = approve_drafts(mia)

    // The last of these is so late that the new loop would start after midnight.
    wait(each(1m, 4h, 14h + 59m))
    _ = mia.put("/notices/{id}", notice("New", last: 1))
    expect titles(mia.get("/preview/{lobby}?day=2027-03-01")) == ["New 1"]
    expect titles(mia.get("/preview/{lobby}?day=2027-03-02")) == []
  })
}

test "just before midnight a notice for today can be saved, but a preview takes it to have ended" {
  with_server(() => {
    site = Site.new()
    site.wait_until("2027-03-01T23:59:50Z")
    expect site.bo.post("/notices", notice("Late", "Hi", last: 1)).status() == 201
    expect listed(site.mia.get("/preview"), "notices") == []
    expect refusal(site.mia.get("/preview/{site.lobby}?day=2027-03-01")) == "400 already_ended"
  })
}

test "an urgent notice that starts playing between a preview and its approval keeps its place" {
  with_server(() => {
    mia = manager()
    lobby = add_screen(mia, `{"name":"Lobby"}`)
    wait(24h)
    long = mia.post("/notices", notice("Long", slides_of_text(9))).text_at("id")
    _ = approve_drafts(mia)
    wait(20s)
    _ = mia.delete("/notices/{long}")
    _ = mia.post("/notices", notice("Gas", first: 2, urgency: "urgent"))
    _ = approve_drafts(mia)

    _ = mia.post("/notices", notice("Water", first: 1, urgency: "urgent"))
    seen = mia.get("/preview")
    expect titles(mia.get("/preview/{lobby}?day=2027-03-02")) == ["Water 1", "Gas 1"]
    wait(2m)
    expect approve_preview(mia, seen).status() == 200
    wait(1m)
    expect titles(playing_on(mia, lobby)) == ["Gas 1", "Water 1"]
  })
}
