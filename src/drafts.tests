import server/scenarios { anonymous, day, kill, start, wait }
import ./scenes { manager, notice, with_server, with_server_in }

with scenarios

test "staff draft a notice, and a stranger can't" {
  with_server(() => {
    created = manager().post("/notices", notice("Water off", floors: [3, 4], urgency: "urgent"))
    expect created.status() == 201
    expect created.text_at("title") == "Water off" and created.json_at("floors") == "[3,4]"
    expect created.json_at("slides")
      == `[{"title":"Water off","lines":["See the office."],"seconds":5}]`
    expect anonymous().post("/notices", notice("Party")).status() == 401
  })
}

test "a notice that couldn't be shown is refused" {
  with_server(() => {
    mia = manager()
    for bad in [
      notice(" "),
      notice("a".repeat(41)),
      notice("水".repeat(21)),
      notice("Two\nlines"),
      notice("Blank", body: " \n\u{200b}"),
      notice("Long", body: "a".repeat(2_001)),
      notice("Bell", body: "a\u{7}"),
      notice("Backward", first: 5, last: 4),
      notice("No such day", last: 32),
      notice("Far off").replace("2027-03-10", "9999-12-31"),
      notice("Nowhere", floors: []),
      notice("Sky", floors: [201]),
      notice("Panic", urgency: "very"),
    ] {
      expect mia.post("/notices", bad).status() == 400
    }

    expect mia.post("/notices", notice("a".repeat(40), body: "a".repeat(2_000))).status() == 201
  })
}

test "drafts are edited, listed newest first and deleted, and outlast a crash" {
  with_server(() => {
    mia = manager()
    water = mia.post("/notices", notice("Water off")).text_at("id")
    party = mia.post("/notices", notice("Party")).text_at("id")
    expect mia.put("/notices/{water}", notice("Water back on")).status() == 200

    kill()
    start([])
    first_page = mia.get("/notices?limit=1")
    expect first_page.text_at("notices.0.id") == party
    expect mia.get("/notices?from={first_page.text_at("next")}").text_at("notices.0.id") == water
    expect mia.get("/notices/{water}").text_at("title") == "Water back on"

    expect mia.delete("/notices/{party}").status() == 204
    expect mia.get("/notices/{party}").status() == 404
    expect mia.put("/notices/{party}", notice("Party")).status() == 404
    expect mia.delete("/notices/{party}").status() == 404
  })
}

test "a notice that has ended is refused, by the building's own calendar" {
  february = notice("Party", last: 1).replace("2027-03-01", "2027-02-28")
  with_server(() => {
    expect manager().post("/notices", february).text_at("error") == "already_ended"
  })
}

test "a notice can be drafted until its last day ends in the building" {
  february = notice("Party", last: 1).replace("2027-03-01", "2027-02-28")
  with_server_in("Pacific/Honolulu", () => {
    expect manager().post("/notices", february).status() == 201
  })
}

test "only notices that haven't ended count toward the limit" {
  with_server(() => {
    mia = manager()
    ending = mia.post("/notices", notice("Today", last: 1)).text_at("id")
    for _ in 1..100 { expect mia.post("/notices", notice("Party")).status() == 201 }
    expect mia.post("/notices", notice("One more")).text_at("error") == "full"

    wait(day)
    expect mia.post("/notices", notice("One more")).status() == 201
    expect mia.put("/notices/{ending}", notice("Revived")).text_at("error") == "full"
  })
}
