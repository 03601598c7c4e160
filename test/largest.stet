// Runs the built server with as many screens and notices as it allows. Every notice starts and ends
// on days of its own, so each screen has 199 different loops to plan.
import exec
import json { Json }
import settings
import time
import web

const screen_count = 32
const notice_count = 100

data Notice is Json {
  title: Text,
  body: Text,
  first_day: time.Date,
  last_day: time.Date,
  urgency: Text,
}

// Starts the server, and waits until it says that it's ready.
fn start() -> exec.Child {
  program = settings.program("PROGRAM") else panic("PROGRAM isn't set")
  options = exec.Start {
    output: :pipe,
    error: :inherit,
    env: [
      exec.Variable { name: "MANAGER_NAME", value: "mia" },
      exec.Variable { name: "MANAGER_PASSWORD", value: "a long password" },
    ],
    overrides: exec.any_environment(),
  }

  :started(server) = exec.start(program, options) else panic("the server didn't start")
  if Exec.stream(server, :output)?.next() is none { panic("the server didn't start") }
  server
}

fn send(api: web.Client, method: Literal, path: Url, body: Str = "") -> json.Doc {
  began = Clock.monotonic()
  request = if body.is_empty() {
    web.Request { method, max_body: 100 << 20 }
  } else {
    web.Request { method, body: :bytes("application/json", body) }
  }

  reply = api.request(path, request)
  took = Clock.monotonic() - began
  if took > 100ms {
    Console.print("{method} {Str(path).first_bytes(60)}: {reply.body.size} bytes in {took}")
  }

  json.parse(reply.body)
}

fn notice(number: Int, body: Str, is_urgent: Bool) -> Text {
  today = time.date(Clock.now())
  first_day = today.plus_days(number) else panic("no such day")
  last_day = today.plus_days(2 * notice_count - number) else panic("no such day")
  urgency = if is_urgent { "urgent" } else { "routine" }
  json.encode(Notice { title: "{number}", body, first_day, last_day, urgency })
}

fn approve(api: web.Client) {
  fingerprint = send(api, "GET", "/preview").at("fingerprint").text()
  _ = send(
    api,
    "POST",
    "/approvals",
    json.object().put("fingerprint", fingerprint).put("accept_drops", true).finish(),
  )
}

fn approve_only(api: web.Client, screen: Str, chosen: List<Text>, waiting: Int) {
  only = chosen.join(",")
  _ = send(api, "GET", "/preview/{screen}?day={time.date(Clock.now() + 24h)}&only={only}")
  report = send(api, "GET", "/preview?only={only}")
  if report.at("waiting").items().count() != waiting { panic("the wrong changes are waiting") }

  approval = json.object()
    .put("fingerprint", report.at("fingerprint").text())
    .put("accept_drops", true)
    .put("only", chosen)
  _ = send(api, "POST", "/approvals", approval.finish())
}

// Takes a notice down, and then puts a new one up to keep the schedule full. Returns the new id.
fn take_down_and_replace(api: web.Client, id: Str, sent: Str) -> Text {
  reply = send(api, "POST", "/notices/{id}/take_down")
  if reply.at("screens").items().count() != screen_count { panic("a screen is missing") }

  new_id = send(api, "POST", "/notices", sent).at("id").text()
  approve(api)
  new_id
}

// Replaces every notice with a new one, by a choice that names as many ids as it may. Returns
// the new ids.
fn replace_by_choice(api: web.Client, screen: Str, ids: [Text], body: Str) -> List<Text> {
  var chosen = copy ids
  for n, id in ids {
    _ = api.request("/notices/{id}", web.Request { method: "DELETE" })
    _ = send(api, "POST", "/notices/{id}/revert")
    _ = api.request("/notices/{id}", web.Request { method: "DELETE" })
    chosen.push(send(api, "POST", "/notices", notice(n, body, false)).at("id").text())
  }

  approve_only(api, screen, [], waiting: chosen.size)
  approve_only(api, screen, chosen, waiting: 0)
  chosen.split_off(ids.size)
}

fn main() {
  url = settings.url("URL") else panic("URL isn't set")
  var api = web.Client { site: web.site(url), timeout: 60s }, server = start()
  login = send(api, "POST", "/login", `{"name":"mia","password":"a long password"}`)
  api.auth = web.bearer_from_secret(login.at("token").text(), url)

  screen = `{"name":"Lobby","urgent_gap_seconds":600,"max_loop_seconds":600}`
  screens = List.filled_by(screen_count, _ => send(api, "POST", "/screens", screen).at("id").text())
  var ids = List.filled_by(
    notice_count,
    n => send(api, "POST", "/notices", notice(n, "Hi", false)).at("id").text(),
  )

  // These give the most slides in a notice, the most text, and the most notices in a loop.
  for (body, is_urgent) in [
    ("a\n".repeat(1_000), false),
    ("word ".repeat(400), false),
    ("Hi", false),
    ("Hi", true),
  ] {
    Console.print(
      "With bodies of {body.size} bytes in {body.lines().size} lines, urgent: {is_urgent}"
    )
    for n, id in ids {
      _ = send(api, "PUT", "/notices/{id}", notice(n, body, is_urgent))
    }

    _ = send(api, "GET", "/notices?limit=200")
    approve(api)
    ids[0] = take_down_and_replace(api, ids[0], notice(0, body, is_urgent))
  }

  fullest_day = time.date(Clock.now()).plus_days(notice_count) else panic("no such day")
  previewed = send(api, "GET", "/preview/{screens[0]}?day={fullest_day}")
  if previewed.at("loop_seconds").int() != 5 * notice_count { panic("a notice is missing") }

  for body in ["a\n".repeat(1_000), "Hi"] {
    Console.print("Choosing {2 * notice_count} changes, to bodies of {body.size} bytes")
    ids = replace_by_choice(api, screens[0], ids, body)
  }

  // The schedule is really on the disk.
  _ = exec.stop(server, :kill, 0s)
  server = start()
  key = send(api, "POST", "/screens/{screens[0]}/key").at("key").text()
  api.auth = web.bearer_from_secret(key, url)
  if send(api, "GET", "/loop").at("next_change").opt_text() is none {
    panic("the schedule is lost")
  }

  if exec.stop(server, :term, 10s) is not :exited(0) { panic("the server didn't stop cleanly") }
}
