// Helpers for the tests that run the real server on a simulated network, disk and clock. A scene
// starts on 2027-03-01, just after 09:00 UTC.
import json
import time
import server/scenarios { Reply, TestClient, anonymous, as_user }
import ./main

pub fn with_server(scene: fn()) { with_server_in("UTC", scene) }

pub fn with_server_in(time_zone: Str, scene: fn()) {
  settings = settings_in(time_zone)
  scenarios.run(main.main, settings: settings.map(setting => setting[..]), scene)
}

pub fn restart_in(time_zone: Str) { scenarios.start(settings_in(time_zone)) }

fn settings_in(time_zone: Str) -> List<Text> {
  ["MANAGER_NAME=mia", "MANAGER_PASSWORD=mia password", "TIME_ZONE={time_zone}"]
}

pub fn log_in(name: Str) -> TestClient {
  as_user(name)
    .with_login(anonymous().post("/login", "name={name}&password={name}+password", :form))
}

pub fn manager() -> TestClient { log_in("mia") }

pub fn accept_invitation(name: Str, code: Str) -> Reply {
  fields = json.object().put("code", code).put("password", "{name} password")
  anonymous().post("/join", fields.finish())
}

// Returns a new member of staff, who is logged in.
pub fn hire(name: Str) -> TestClient {
  invited = manager().post("/staff", json.object().put("name", name).finish())
  expect accept_invitation(name, invited.text_at("code")).status() == 204
  log_in(name)
}

// The JSON of a notice, which runs from one day of March 2027 to another.
pub fn notice(
  title: Str,
  body: Str = "See the office.",
  first: Int = 1,
  last: Int = 10,
  floors: List<Int>? = none,
  urgency: Str = "routine",
) -> Text {
  var fields = json.object()
    .put("title", title)
    .put("body", body)
    .put("first_day", "2027-03-{first.zero_pad(2)}")
    .put("last_day", "2027-03-{last.zero_pad(2)}")
    .put("urgency", urgency)
  if floors is some(listed) { fields = fields.put("floors", listed) }
  fields.finish()
}

// A body that fills this many slides. Under a short title, each takes 11 seconds.
pub fn slides_of_text(count: Size) -> Text { "x".repeat(128 * count) }

// The JSON of a screen. By default it has room for four short notices.
pub fn screen_json(
  name: Str = "Lobby",
  gap: Int = 20,
  longest_loop: Int = 20,
  floors: List<Int>? = none,
) -> Text {
  var fields = json.object()
    .put("name", name)
    .put("urgent_gap_seconds", gap)
    .put("max_loop_seconds", longest_loop)
  if floors is some(listed) { fields = fields.put("floors", listed) }
  fields.finish()
}

// Returns the screen's id.
pub fn add_screen(by: TestClient, screen: Str) -> Text { by.post("/screens", screen).text_at("id") }

pub fn approve_preview(
  by: TestClient,
  preview: Reply,
  accept_drops: Bool = false,
  only: List<Text>? = none,
) -> Reply {
  var fields = json.object()
    .put("fingerprint", preview.text_at("fingerprint"))
    .put("accept_drops", accept_drops)
  if only is some(ids) { fields = fields.put("only", ids) }
  by.post("/approvals", fields.finish())
}

// Previews the drafts, and approves them.
pub fn approve_drafts(by: TestClient, accept_drops: Bool = false) -> Reply {
  approve_preview(by, by.get("/preview"), accept_drops)
}

// Gives a screen a new key, and returns a client that uses it.
pub fn connect_screen(by: TestClient, id: Str) -> TestClient {
  as_user("screen").with_login(by.post("/screens/{id}/key", ""), token_at: "key")
}

// What a screen is playing, as staff are shown it.
pub fn playing_on(by: TestClient, screen: Str) -> Reply { by.get("/screens/{screen}/loop") }

// The status and code of an error, as in "409 full".
pub fn refusal(reply: Reply) -> Text { "{reply.status()} {reply.text_at("error")}" }

pub fn moment_in(reply: Reply, path: Str) -> Moment {
  time.parse(reply.text_at(path)) else panic("not a time")
}

// The title and part of each slide in a loop, as in "Party 1".
pub fn titles(reply: Reply) -> List<Text> {
  List.filled_by(reply.int_at("slides.size"), at => {
    "{reply.text_at("slides.{at}.title")} {reply.int_at("slides.{at}.part")}"
  })
}
