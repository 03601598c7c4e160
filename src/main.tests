// Tests of the whole server. The first two find each route by themselves.
import json
import tasks
import server/access_test { Customer }
import server/request_search
import server/scenarios { wait }
import ./scenes {
  add_screen, approve_drafts, approve_preview, connect_screen, hire, log_in, manager, notice,
  playing_on, titles, with_server,
}

with scenarios

// There's one building, so every "customer" is a group of its people.
fn set_up_people(name: Str) -> Customer {
  password = "{name} password"
  _ = hire(name).put(
    "/password",
    json.object().put("old_password", password).put("password", password).finish(),
  )
  (mia, clerk, spare) = (manager(), log_in(name), log_in(name))
  notice_id = clerk.post("/notices", notice(name)).text_at("id")
  _ = mia.post("/staff", json.object().put("name", "{name}-invited").finish())
  screen_id = add_screen(mia, json.object().put("name", name).finish())
  screen = connect_screen(mia, screen_id)
  _ = clerk.get("/preview/{screen_id}?day=2027-03-05")
  _ = clerk.get("/preview/{screen_id}?day=2027-03-05&only={notice_id}")
  _ = approve_preview(mia, mia.get("/preview?only={notice_id}"), only: [notice_id])
  mended = clerk.post("/notices", notice("{name} mended")).text_at("id")
  _ = approve_drafts(mia)
  _ = mia.post("/notices/{mended}/take_down", "")
  Customer {
    people: [mia, clerk, screen],
    refused: [
      (clerk, "/staff/*"),
      (clerk, "/approvals"),
      (clerk, "/notices/:id/take_down"),
      (screen, "/* except /loop /healthz /login /join"),
      (clerk, "POST PUT DELETE /screens/*"),
    ],
    leavers: [(spare, spare.new_request("POST", "/logout", ""))],
  }
}

test "each route refuses those who may not use it" {
  set_time_limit(5m)

  // Issuing a key would end the one that the test's own screen uses, so playback.tests has that
  // route.
  access_test.run(with_server, set_up_people, [:shared("/*"), :untested("POST /screens/:id/key")])
}

test "no sequence of requests breaks a rule" (seed: request_search.Seed) {
  request_search.run(with_server, seed, set_up_people)
}

test "an edit that races with an approval is never approved unseen" {
  with_server(() => {
    (mia, bo) = (manager(), hire("bo"))
    lobby = add_screen(mia, `{"name":"Lobby"}`)
    id = bo.post("/notices", notice("Seen")).text_at("id")
    seen = mia.get("/preview")
    statuses = simulate(only: [], () => tasks.map_index(3, i => {
      if i == 0 {
        bo.put("/notices/{id}", notice("Unseen")).status()
      } else {
        approve_preview(mia, seen).status()
      }
    }))

    wait(20s)
    playing = titles(playing_on(mia, lobby))
    match statuses {
      [200, 409, 409] => expect playing == []
      [200, 200, 409] | [200, 409, 200] => expect playing == ["Seen 1"]
      else => panic("the statuses were {statuses}")
    }
  })
}

test "staff who are typing during an approval can't hold it up, or get into it" {
  with_server(() => {
    (mia, bo) = (manager(), hire("bo"))
    lobby = add_screen(mia, `{"name":"Lobby"}`)
    mail = bo.post("/notices", notice("Mail")).text_at("id")
    gym = bo.post("/notices", notice("Gym")).text_at("id")
    _ = approve_drafts(mia)
    pipe = bo.post("/notices", notice("Pipe", urgency: "urgent")).text_at("id")
    seen = mia.get("/preview?only={pipe}")
    statuses = simulate(only: [], () => tasks.map_index(5, i => match i {
      0 => bo.put("/notices/{mail}", notice("TODO")).status()
      1 => bo.post("/notices/{mail}/revert", "").status()
      2 => bo.delete("/notices/{gym}").status()
      3 => bo.post("/notices", notice("Rent")).status()
      else => approve_preview(mia, seen, only: [pipe]).status()
    }))

    expect statuses == [200, 200, 204, 201, 200]
    wait(1m)
    expect titles(playing_on(mia, lobby)) == ["Pipe 1", "Mail 1", "Gym 1"]
  })
}

test "whatever fails, an approval reaches every screen or none, and is kept once acknowledged" {
  with_server(() => {
    mia = manager()
    ids = ["East", "West"].map(name => add_screen(mia, json.object().put("name", name).finish()))
    _ = mia.post("/notices", notice("Party"))
    seen = mia.get("/preview")
    approver = mia.with_header("idempotency-key", "once")
    reply = simulate(() => approve_preview(approver, seen))

    wait(20s)
    playing = ids.map(id => titles(playing_on(mia, id)))
    expect playing == [["Party 1"], ["Party 1"]]
      or (playing == [[], []] and reply.end is not :status(200))

    // A manager who got no reply tries again.
    expect approve_preview(approver, seen).status() == 200
    wait(20s)
    expect ids.all(id => titles(playing_on(mia, id)) == ["Party 1"])
  })
}
