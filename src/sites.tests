// The small building that the tickets' cases use.
import json
import server/scenarios { Reply, TestClient, wait }
import ./scenes { add_screen, approve_drafts, hire, manager, moment_in, notice }

// A building whose one screen has room for four short notices.
pub data Site { mia: TestClient, bo: TestClient, lobby: Text }

pub fn lobby_for(floors: List<Int>?) -> Text {
  var fields =
    json.object().put("name", "Lobby").put("urgent_gap_seconds", 20).put("max_loop_seconds", 20)
  if floors is some(listed) { fields = fields.put("floors", listed) }
  fields.finish()
}

pub fn Site.new(floors: List<Int>? = none) -> Site {
  mia = manager()
  Site { mia, bo: hire("bo"), lobby: add_screen(mia, lobby_for(floors)) }
}

pub fn routine(title: Str, body: Str = "See the office.") -> Text { notice(title, body, last: 4) }

pub fn urgent(title: Str, floors: List<Int>? = none) -> Text {
  notice(title, last: 4, floors: floors, urgency: "urgent")
}

// These two return the notice's id.
pub fn Site.draft(self, sent: Str) -> Text { @bo.post("/notices", sent).text_at("id") }

pub fn Site.post(self, sent: Str) -> Text {
  id = @draft(sent)
  expect approve_drafts(@mia).status() == 200
  id
}

pub fn Site.rewrite(self, id: Str, sent: Str) {
  expect @bo.put("/notices/{id}", sent).status() == 200
}

pub fn Site.delete(self, id: Str) { expect @bo.delete("/notices/{id}").status() == 204 }

pub fn Site.status_of(self, id: Str) -> Text { @bo.get("/notices/{id}").text_at("status") }

// Waits until an approval takes effect on the lobby's screen, and returns its loop.
pub fn Site.loop_after(self, approval: Reply) -> Reply {
  path = "/screens/{@lobby}/loop"
  wait(moment_in(approval, "screens.0.takes_effect") - moment_in(@mia.get(path), "now") + 1ms)
  @mia.get(path)
}

// The title and status of each notice in one of a report's lists, as in "Mail approved".
pub fn listed(report: Reply, list: Str) -> List<Text> {
  List.filled_by(report.int_at("{list}.size"), at => {
    "{report.text_at("{list}.{at}.title")} {report.text_at("{list}.{at}.status")}"
  })
}
