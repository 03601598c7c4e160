import server/scenarios { anonymous }
import ./scenes { manager, notice, with_server }

with scenarios

test "staff draft a notice, and a stranger can't" {
  with_server(() => {
    created = manager().post("/notices", notice("Water off", floors: [3, 4], urgency: "urgent"))
    expect created.status() == 201
    expect created.text_at("title") == "Water off" and created.json_at("floors") == "[3,4]"
    expect anonymous().post("/notices", notice("Party")).status() == 401
  })
}

test "a notice that couldn't be shown is refused" {
  with_server(() => {
    mia = manager()
    for bad in [
      notice(" "),
      notice("a".repeat(41)),
      notice("水".repeat(21)),
      notice("Two\nlines"),
      notice("Blank", body: " \n\u{200b}"),
      notice("Long", body: "a".repeat(2_001)),
      notice("Bell", body: "a\u{7}"),
      notice("Backward", first: 5, last: 4),
      notice("No such day", last: 32),
      notice("Far off").replace("2027-03-10", "9999-12-31"),
      notice("Nowhere", floors: []),
      notice("Sky", floors: [201]),
      notice("Panic", urgency: "very"),
    ] {
      expect mia.post("/notices", bad).status() == 400
    }

    expect mia.post("/notices", notice("a".repeat(40), body: "a".repeat(2_000))).status() == 201
  })
}
