import server/scenarios
import ./scenes { add_screen, hire, manager, notice, slides_of_text, with_server }

with scenarios

test "the preview names the days and the notices of an overload" {
  with_server(() => {
    (mia, bo) = (manager(), hire("bo"))
    _ = add_screen(mia, `{"name":"Lobby","max_loop_seconds":60}`)
    _ = bo.post("/notices", notice("A", slides_of_text(4), first: 1, last: 20))
    expect bo.get("/preview").text_at("verdict") == "fits"

    late = bo.post("/notices", notice("B", slides_of_text(2), first: 15, last: 25)).text_at("id")
    report = bo.get("/preview")
    expect report.text_at("verdict") == "drops_notices"
    expect report.int_at("screens.0.stretches.size") == 3
    expect report.json_at("screens.0.stretches.1")
      == json.object()
        .put("first_day", "2027-03-15")
        .put("last_day", "2027-03-20")
        .put("notice_count", 2)
        .put("urgent_seconds", 0)
        .put("routine_seconds", 66)
        .put("loop_seconds", 44)
        .put("dropped", [late])
        .put("clashing", List<Text>())
        .finish()
  })
}

test "the preview names urgent notices that clash" {
  with_server(() => {
    mia = manager()
    _ = add_screen(mia, `{"name":"Lobby"}`)
    id = mia.post("/notices", notice("A", slides_of_text(6), urgency: "urgent")).text_at("id")
    report = mia.get("/preview")
    expect report.text_at("verdict") == "urgent_clash"
    expect report.text_at("screens.0.stretches.0.clashing.0") == id
  })
}

test "the preview names floors that no screen reaches" {
  with_server(() => {
    mia = manager()
    everyone = mia.post("/notices", notice("Party")).text_at("id")
    expect mia.get("/preview").text_at("unreached.0.notice") == everyone

    _ = add_screen(mia, `{"name":"East","floors":[1,2]}`)
    expect mia.get("/preview").text_at("verdict") == "fits"

    _ = mia.post("/notices", notice("Water off", floors: [4, 2, 3]))
    report = mia.get("/preview")
    expect report.text_at("verdict") == "drops_notices" and report.int_at("unreached.size") == 1
    expect report.json_at("unreached.0.floors") == "[3,4]"
  })
}
