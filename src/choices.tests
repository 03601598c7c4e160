import json
import server/scenarios { Reply, TestClient, day, kill, start, wait }
import ./scenes { add_screen, approve_drafts, hire, manager, notice, titles, with_server }

with scenarios

// A building whose one screen has room for four short notices.
data Site { mia: TestClient, bo: TestClient, lobby: Text }

fn lobby_for(floors: List<Int>?) -> Text {
  var fields =
    json.object().put("name", "Lobby").put("urgent_gap_seconds", 20).put("max_loop_seconds", 20)
  if floors is some(listed) { fields = fields.put("floors", listed) }
  fields.finish()
}

fn Site.new(floors: List<Int>? = none) -> Site {
  mia = manager()
  Site { mia, bo: hire("bo"), lobby: add_screen(mia, lobby_for(floors)) }
}

fn routine(title: Str, body: Str = "See the office.") -> Text { notice(title, body, last: 4) }

fn urgent(title: Str, floors: List<Int>? = none) -> Text {
  notice(title, last: 4, floors: floors, urgency: "urgent")
}

// These two return the notice's id.
fn Site.draft(self, sent: Str) -> Text { @bo.post("/notices", sent).text_at("id") }

fn Site.post(self, sent: Str) -> Text {
  id = @draft(sent)
  expect approve_drafts(@mia).status() == 200
  id
}

fn Site.rewrite(self, id: Str, sent: Str) { expect @bo.put("/notices/{id}", sent).status() == 200 }
fn Site.delete(self, id: Str) { expect @bo.delete("/notices/{id}").status() == 204 }
fn Site.preview(self, only: [Text]) -> Reply { @mia.get("/preview?only={only.join(",")}") }

fn Site.preview_today(self, only: [Text]) -> Reply {
  @mia.get("/preview/{@lobby}?day=2027-03-01&only={only.join(",")}")
}

// The title and status of each notice in one of a report's lists, as in "Mail approved".
fn listed(report: Reply, list: Str) -> List<Text> {
  List.filled_by(report.int_at("{list}.size"), at => {
    "{report.text_at("{list}.{at}.title")} {report.text_at("{list}.{at}.status")}"
  })
}

test "a clash among drafts far off doesn't hold up a burst pipe" {
  with_server(() => {
    site = Site.new()
    _ = site.post(routine("Mail"))
    _ = site.draft(routine("Rent"))
    far_off = notice("Far", first: 30, last: 30, urgency: "urgent").replace("-03-", "-05-")
    for _ in 0..5 { _ = site.draft(far_off) }
    pipe = site.draft(urgent("Pipe"))
    expect site.mia.get("/preview").text_at("verdict") == "urgent_clash"

    report = site.preview([pipe])
    expect report.text_at("verdict") == "fits"
    expect listed(report, "notices") == ["Mail approved", "Pipe unapproved"]
    today = site.preview_today([pipe])
    expect titles(today) == ["Pipe 1", "Mail 1"] and today.int_at("loop_seconds") == 10
  })
}

test "an unchosen notice stays as it was approved, though it's been edited or deleted" {
  with_server(() => {
    site = Site.new()
    mail = site.post(routine("Mail", "Parcels are at the desk."))
    gym = site.post(routine("Gym"))
    site.rewrite(mail, routine("Mail", "TODO"))
    site.delete(gym)
    pool = site.draft(routine("Pool"))

    report = site.preview([pool])
    expect listed(report, "notices") == ["Mail approved", "Gym approved", "Pool unapproved"]
    expect report.text_at("notices.0.body") == "Parcels are at the desk."
    expect listed(report, "withdrawn") == []
  })
}

test "a deletion makes room only if it's chosen" {
  with_server(() => {
    site = Site.new()
    ids = ["A", "B", "C", "D"].map(title => site.post(routine(title)))
    site.delete(ids[3])
    pipe = site.draft(urgent("Pipe"))

    crowded = site.preview([pipe])
    expect crowded.text_at("verdict") == "drops_notices"
    expect crowded.json_at("screens.0.stretches.0.dropped") == json.encode([ids[3]])

    report = site.preview([pipe, ids[3]])
    expect report.text_at("verdict") == "fits" and listed(report, "withdrawn") == ["D approved"]
    today = site.preview_today([pipe, ids[3]])
    expect titles(today) == ["Pipe 1", "A 1", "B 1", "C 1"] and today.int_at("loop_seconds") == 20
  })
}

test "an urgent notice needs a screen for its approved floors, unless its edit is chosen" {
  with_server(() => {
    site = Site.new(floors: [1, 2, 3])
    gas = site.post(urgent("Gas", [2]))
    site.rewrite(gas, urgent("Gas", [14]))
    mail = site.draft(routine("Mail"))
    expect site.preview([mail]).text_at("verdict") == "fits"
    expect site.preview([gas]).text_at("verdict") == "urgent_unreached"

    _ = site.mia.put("/screens/{site.lobby}", lobby_for([14]))
    report = site.preview([mail])
    expect report.text_at("verdict") == "urgent_unreached"
    expect report.json_at("unreached") == `[{"notice":"ID","floors":[2]}]`.replace("ID", gas)
    expect site.preview([gas]).text_at("verdict") == "fits"
  })
}

test "an empty choice takes in the screens' settings, and no draft" {
  with_server(() => {
    site = Site.new()
    _ = site.post(routine("Mail"))
    _ = site.draft(routine("Rent"))
    _ = add_screen(site.mia, `{"name":"East"}`)

    report = site.preview([])
    expect listed(report, "notices") == ["Mail approved"] and report.int_at("screens.size") == 2
    expect titles(site.preview_today([])) == ["Mail 1"]
  })
}
