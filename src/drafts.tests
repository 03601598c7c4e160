import server/scenarios { anonymous, day, kill, start, wait }
import ./samples { march, sample_notice }
import ./scenes {
  add_screen, approve_drafts, hire, manager, notice, playing_on, refusal, screen_json, titles,
  with_server, with_server_in,
}

with scenarios

test "staff draft a notice, and a stranger can't" {
  with_server(() => {
    created = manager().post("/notices", notice("Water off", floors: [3, 4], urgency: "urgent"))
    expect created.status() == 201
    expect created.text_at("title") == "Water off" and created.json_at("floors") == "[3,4]"
    expect created.json_at("slides")
      == `[{"title":"Water off","lines":["See the office."],"seconds":5}]`
    expect anonymous().post("/notices", notice("Party")).status() == 401
  })
}

test "a notice that couldn't be shown is refused" {
  with_server(() => {
    mia = manager()
    for bad in [
      notice(" "),
      notice("a".repeat(41)),
      notice("水".repeat(21)),
      notice("Two\nlines"),
      notice("Blank", body: " \n\u{200b}"),
      notice("Long", body: "a".repeat(2_001)),
      notice("Bell", body: "a\u{7}"),
      notice("Backward", first: 5, last: 4),
      notice("No such day", last: 32),
      notice("Far off").replace("2027-03-10", "9999-12-31"),
      notice("Nowhere", floors: []),
      notice("Sky", floors: [201]),
      notice("Panic", urgency: "very"),
    ] {
      expect mia.post("/notices", bad).status() == 400
    }

    expect mia.post("/notices", notice("a".repeat(40), body: "a".repeat(2_000))).status() == 201
  })
}

test "a title or a body with nothing to read is refused, and a line with nothing is left out" {
  with_server(() => {
    mia = manager()
    spaced = mia.post("/notices", notice("T", "Hi{"\n\u{2800}".repeat(4)}"))
    path = "/notices/{spaced.text_at("id")}"
    for (sent, field) in [
      (notice("T", "\u{ad}"), "body"),
      (notice("T", "\u{2800}"), "body"),
      (notice("T", "\u{3164}"), "body"),
      (notice("\u{3164}"), "title"),
    ] {
      for reply in [mia.post("/notices", sent), mia.put(path, sent)] {
        expect reply.status() == 400 and reply.text_at("field") == field
      }
    }

    expect spaced.json_at("slides") == `[{"title":"T","lines":["Hi"],"seconds":5}]`
  })
}

test "drafts are edited, listed newest first and deleted, and outlast a crash" {
  with_server(() => {
    mia = manager()
    water = mia.post("/notices", notice("Water off")).text_at("id")
    party = mia.post("/notices", notice("Party")).text_at("id")
    expect mia.put("/notices/{water}", notice("Water back on")).status() == 200

    kill()
    start([])
    first_page = mia.get("/notices?limit=1")
    expect first_page.text_at("notices.0.id") == party
    expect mia.get("/notices?from={first_page.text_at("next")}").text_at("notices.0.id") == water
    expect mia.get("/notices/{water}").text_at("title") == "Water back on"

    expect mia.delete("/notices/{party}").status() == 204
    expect mia.get("/notices/{party}").status() == 404
    expect mia.put("/notices/{party}", notice("Party")).status() == 404
    expect mia.delete("/notices/{party}").status() == 404
  })
}

test "a notice that has ended is refused, by the building's own calendar" {
  february = notice("Party", last: 1).replace("2027-03-01", "2027-02-28")
  with_server(() => {
    expect manager().post("/notices", february).text_at("error") == "already_ended"
  })
}

test "a notice can be drafted until its last day ends in the building" {
  february = notice("Party", last: 1).replace("2027-03-01", "2027-02-28")
  with_server_in("Pacific/Honolulu", () => {
    expect manager().post("/notices", february).status() == 201
  })
}

test "only notices that haven't ended count toward the limit" {
  with_server(() => {
    mia = manager()
    ending = mia.post("/notices", notice("Today", last: 1)).text_at("id")
    for _ in 1..100 { expect mia.post("/notices", notice("Party")).status() == 201 }
    expect mia.post("/notices", notice("One more")).text_at("error") == "full"

    wait(day)
    expect mia.post("/notices", notice("One more")).status() == 201
    expect mia.put("/notices/{ending}", notice("Revived")).text_at("error") == "full"
  })
}

test "a pasted list with tabs is accepted, and so is Hebrew with a direction mark" {
  with_server(() => {
    mia = manager()
    keys = mia.post("/notices", notice("New\tkeys", "Bring:\n•\tPhoto ID\n•\tYour key"))
    expect keys.status() == 201 and keys.int_at("slides.size") == 1
    expect keys.text_at("slides.0.title") == "New keys"
    expect keys.json_at("slides.0.lines") == `["Bring:","• Photo ID","• Your key"]`

    hebrew = "שלום\u{200f} 555-0100"
    greeting = mia.post("/notices", notice(hebrew, hebrew))
    expect greeting.status() == 201 and greeting.int_at("slides.0.lines.size") == 1
    expect greeting.text_at("slides.0.title") == hebrew
      and greeting.text_at("slides.0.lines.0") == hebrew

    expect mia.post("/notices", notice("Blank", "\u{200f}\t")).status() == 400
  })
}

test "a refusal names the first character that has to be removed" {
  with_server(() => {
    mia = manager()
    path = "/notices/{mia.post("/notices", notice("Party")).text_at("id")}"
    for (sent, field, code) in [
      (notice("T", "a\u{7}b"), "body", "U+0007"),
      (notice("T", "a\u{202e}b"), "body", "U+202E"),
      (notice("T", "\t\u{200f}a\r\nb\u{1b}\u{7}"), "body", "U+001B"),
      (notice("T", "\u{7}"), "body", "U+0007"),
      (notice("T", "a\rb"), "body", "U+000D"),
      (notice("T", "a ก{"ำ".repeat(20)}\u{7}"), "body", "U+0E01"),
      (notice("Two\nlines", "a\u{7}b"), "title", "U+000A"),
    ] {
      for reply in [mia.post("/notices", sent), mia.put(path, sent)] {
        expect refusal(reply) == "400 bad_request"
        expect reply.text_at("field") == field and reply.text_at("message").contains(code)
      }
    }

    expect mia.post("/notices", notice("a".repeat(41))).text_at("message")
      == "title: must be one line of 1 to 40 characters"
    expect mia.post("/notices", notice("T", "?").replace("?", `\ud800`)).text_at("field") == "body"
  })
}

test "a revert puts back an edited or a deleted notice, and changes no screen" {
  with_server(() => {
    (mia, bo) = (manager(), hire("bo"))
    lobby = add_screen(mia, screen_json())
    mail = bo.post("/notices", notice("Mail", "Parcels are at the desk.", last: 4)).text_at("id")
    gym = bo.post("/notices", notice("Gym", last: 4)).text_at("id")
    expect approve_drafts(mia).status() == 200
    as_approved = bo.get("/notices/{mail}").body
    wait(20s)
    playing = playing_on(bo, lobby)

    _ = bo.put("/notices/{mail}", notice("Mail", "TODO", 2, 9, floors: [3], urgency: "urgent"))
    _ = bo.delete("/notices/{gym}")
    pool = bo.post("/notices", notice("Pool", last: 4)).text_at("id")
    for _ in 0..2 {
      reverted = bo.post("/notices/{mail}/revert", "")
      expect reverted.status() == 200 and reverted.body == as_approved
      expect reverted.text_at("body") == "Parcels are at the desk."
        and reverted.text_at("status") == "approved"
    }

    expect bo.post("/notices/{gym}/revert", "").status() == 200
    refused = bo.post("/notices/{pool}/revert", "")
    expect refusal(refused) == "409 not_approved"
    expect bo.post("/notices/nope/revert", "").status() == 404

    kill()
    start([])
    expect bo.get("/notices/{gym}").text_at("status") == "approved"
    expect bo.get("/preview").int_at("withdrawn.size") == 0
    expect titles(bo.get("/preview/{lobby}?day=2027-03-01")) == ["Mail 1", "Gym 1", "Pool 1"]
    for field in ["slides", "next_change"] {
      expect playing_on(bo, lobby).json_at(field) == playing.json_at(field)
    }
  })
}

test "a notice can't be reverted once its approved version has ended, or been taken down" {
  with_server(() => {
    mia = manager()
    _ = add_screen(mia, `{"name":"Lobby"}`)
    [extended, deleted, shortened, withdrawn] = [1, 1, 9, 9].map(last => {
      "/notices/{mia.post("/notices", notice("Party", last: last)).text_at("id")}"
    }) else panic("there are four")

    _ = approve_drafts(mia)
    _ = mia.delete(withdrawn)
    _ = approve_drafts(mia)
    expect mia.post("{withdrawn}/revert", "").status() == 404

    _ = mia.delete(deleted)
    expect mia.post("{deleted}/revert", "").status() == 200  // on its last day
    _ = mia.delete(deleted)
    _ = mia.put(extended, notice("Party", last: 9))
    _ = mia.put(shortened, notice("Party", last: 1))
    wait(day)
    expect mia.post("{deleted}/revert", "").status() == 404
    expect mia.post("{extended}/revert", "").text_at("error") == "not_approved"
    expect mia.post("{shortened}/revert", "").text_at("last_day") == "2027-03-09"
  })
}

test "a revert can't take the drafts over their limit" {
  with_server(() => {
    mia = manager()
    paths = List.filled_by(100, _ => "/notices/{mia.post("/notices", notice("A")).text_at("id")}")
    expect approve_drafts(mia, accept_drops: true).status() == 200
    _ = mia.delete(paths[0])
    added = mia.post("/notices", notice("New")).text_at("id")

    refused = mia.post("{paths[0]}/revert", "")
    expect refusal(refused) == "409 full"
    expect mia.get(paths[0]).status() == 404
    expect mia.post("{paths[1]}/revert", "").status() == 200

    _ = mia.delete("/notices/{added}")
    expect mia.post("{paths[0]}/revert", "").status() == 200
  })
}

test "a revert brings back the approved slides, though this build would split the text otherwise" {
  (today, written) = (march(1), sample_notice("T", "A B", last: 1))
  deck = [Slide { title: "T", lines: ["A", "B"], seconds: 5 }]
  var state = State { last_edition: 1 }
  state.approved.put("a", Version { notice: written, edition: 1, slides: deck })
  expect save(edit state, "a", written, today).status == :edited

  reply = restore(edit state, "a", today)
  expect reply.status == :approved and reply.slides == deck
  expect state.drafts.get("a") == state.approved.get("a")
}
