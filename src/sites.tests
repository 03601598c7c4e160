// The small building that the tickets' cases use.
import time
import server/scenarios { Reply, TestClient, wait }
import ./scenes {
  add_screen, approve_drafts, hire, manager, moment_in, notice, playing_on, screen_json,
}

// A building whose one screen has room for four short notices.
pub data Site { mia: TestClient, bo: TestClient, lobby: Text }

pub fn Site.new(floors: List<Int>? = none) -> Site {
  mia = manager()
  Site { mia, bo: hire("bo"), lobby: add_screen(mia, screen_json(floors: floors)) }
}

pub fn routine(title: Str, body: Str = "See the office.") -> Text { notice(title, body, last: 4) }

pub fn urgent(title: Str, floors: List<Int>? = none) -> Text {
  notice(title, last: 4, floors: floors, urgency: "urgent")
}

// These two return the notice's id.
pub fn Site.draft(self, sent: Str) -> Text { @bo.post("/notices", sent).text_at("id") }

pub fn Site.post(self, sent: Str) -> Text {
  id = @draft(sent)
  expect approve_drafts(@mia).status() == 200
  id
}

// Drafts these notices, approves them with any drops, and returns their ids.
pub fn Site.post_all(self, sent: [Text]) -> List<Text> {
  ids = sent.map(each => @draft(each))
  expect approve_drafts(@mia, accept_drops: true).status() == 200
  ids
}

// Drafts five urgent notices for 30 May alone, which clash on the lobby's screen.
pub fn Site.draft_far_off_clash(self) {
  far_off = notice("Far", first: 30, last: 30, urgency: "urgent").replace("-03-", "-05-")
  for _ in 0..5 { _ = @draft(far_off) }
}

pub fn Site.take_down(self, id: Str) -> Reply { @mia.post("/notices/{id}/take_down", "") }

pub fn Site.rewrite(self, id: Str, sent: Str) {
  expect @bo.put("/notices/{id}", sent).status() == 200
}

pub fn Site.delete(self, id: Str) { expect @bo.delete("/notices/{id}").status() == 204 }

pub fn Site.status_of(self, id: Str) -> Text { @bo.get("/notices/{id}").text_at("status") }

pub fn Site.playing(self) -> Reply { playing_on(@mia, @lobby) }

// Waits until a time such as "2027-03-01T16:00:00Z".
pub fn Site.wait_until(self, moment: Str) {
  wait((time.parse(moment) else panic("not a time")) - moment_in(@playing(), "now"))
}

// Waits until an approval or a take-down takes effect on the lobby's screen, and returns its loop.
pub fn Site.loop_after(self, reply: Reply) -> Reply {
  wait(moment_in(reply, "screens.0.takes_effect") - moment_in(@playing(), "now") + 1ms)
  @playing()
}

// The title and status of each notice in one of a report's lists, as in "Mail approved".
pub fn listed(report: Reply, list: Str) -> List<Text> {
  List.filled_by(report.int_at("{list}.size"), at => {
    "{report.text_at("{list}.{at}.title")} {report.text_at("{list}.{at}.status")}"
  })
}
