// Tests of the whole server, which find each route by themselves.
import json
import server/access_test { Customer }
import server/request_search
import server/scenarios
import ./scenes { approve_drafts, hire, log_in, manager, notice, with_server }

with scenarios

// There's one building, so every "customer" is a group of its people.
fn set_up_people(name: Str) -> Customer {
  password = "{name} password"
  _ = hire(name).put(
    "/password",
    json.object().put("old_password", password).put("password", password).finish(),
  )
  (mia, clerk, spare) = (manager(), log_in(name), log_in(name))
  _ = clerk.post("/notices", notice(name))
  _ = mia.post("/staff", json.object().put("name", "{name}-invited").finish())
  _ = mia.post("/screens", json.object().put("name", name).finish())
  _ = approve_drafts(mia)
  Customer {
    people: [mia, clerk],
    refused: [(clerk, "/staff/*"), (clerk, "/approvals"), (clerk, "POST PUT DELETE /screens/*")],
    leavers: [(spare, spare.new_request("POST", "/logout", ""))],
  }
}

test "each route refuses those who may not use it" {
  set_time_limit(5m)
  access_test.run(with_server, set_up_people, [:shared("/*")])
}

test "no sequence of requests breaks a rule" (seed: request_search.Seed) {
  request_search.run(with_server, seed, set_up_people)
}
