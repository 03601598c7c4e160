// Tests of the whole server, which find each route by themselves.
import server/access_test { Customer }
import server/request_search
import server/scenarios
import ./scenes { manager, notice, with_server }

with scenarios

// There's one building, so every "customer" is a group of its people.
fn set_up_people(name: Str) -> Customer {
  (mia, spare) = (manager(), manager())
  _ = mia.post("/notices", notice(name))
  Customer { people: [mia], leavers: [(spare, spare.new_request("POST", "/logout", ""))] }
}

test "each route refuses those who may not use it" {
  set_time_limit(5m)
  access_test.run(with_server, set_up_people, [:shared("/*")])
}

test "no sequence of requests breaks a rule" (seed: request_search.Seed) {
  request_search.run(with_server, seed, set_up_people)
}
