// Tests of the whole server, which find each route by themselves.
import json
import server/access_test { Customer }
import server/request_search
import server/scenarios
import ./scenes {
  add_screen, approve_drafts, connect_screen, hire, log_in, manager, notice, with_server,
}

with scenarios

// There's one building, so every "customer" is a group of its people.
fn set_up_people(name: Str) -> Customer {
  password = "{name} password"
  _ = hire(name).put(
    "/password",
    json.object().put("old_password", password).put("password", password).finish(),
  )
  (mia, clerk, spare) = (manager(), log_in(name), log_in(name))
  _ = clerk.post("/notices", notice(name))
  _ = mia.post("/staff", json.object().put("name", "{name}-invited").finish())
  screen_id = add_screen(mia, json.object().put("name", name).finish())
  screen = connect_screen(mia, screen_id)
  _ = clerk.get("/preview/{screen_id}?day=2027-03-05")
  _ = approve_drafts(mia)
  Customer {
    people: [mia, clerk, screen],
    refused: [
      (clerk, "/staff/*"),
      (clerk, "/approvals"),
      (screen, "/* except /loop /healthz /login /join"),
      (clerk, "POST PUT DELETE /screens/*"),
    ],
    leavers: [(spare, spare.new_request("POST", "/logout", ""))],
  }
}

test "each route refuses those who may not use it" {
  set_time_limit(5m)

  // Issuing a key would end the one that the test's own screen uses, so playback.tests has that
  // route.
  access_test.run(with_server, set_up_people, [:shared("/*"), :untested("POST /screens/:id/key")])
}

test "no sequence of requests breaks a rule" (seed: request_search.Seed) {
  request_search.run(with_server, seed, set_up_people)
}
