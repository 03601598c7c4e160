import shlex
import server/scenarios {
  TestClient, anonymous, power_loss, send_sigterm, start, start_command, wait,
}
import ./scenes {
  accept_invitation, add_screen, approve_drafts, approve_preview, connect_screen, hire, manager,
  notice, titles, with_server,
}

with scenarios

test "an invitation works once, and only the manager gives one" {
  with_server(() => {
    code = manager().post("/staff", `{"name":"bo"}`).text_at("code")
    expect accept_invitation("bo", "a guess").status() == 403
    expect accept_invitation("bo", code).status() == 204
    expect accept_invitation("eve", code).status() == 403
    expect scenes.log_in("bo").post("/staff", `{"name":"eve"}`).status() == 403
  })
}

test "someone who is dismissed is locked out, and their drafts stay" {
  with_server(() => {
    (mia, bo) = (manager(), hire("bo"))
    id = bo.post("/notices", notice("Party")).text_at("id")
    staff = mia.get("/staff")
    expect staff.text_at("staff.1.name") == "bo"
    expect mia.delete("/staff/{staff.text_at("staff.1.id")}").status() == 204
    expect bo.get("/notices").status() == 401
    expect mia.get("/notices/{id}").status() == 200

    // The building always keeps its manager.
    expect mia.delete("/staff/{staff.text_at("staff.0.id")}").status() == 403
  })
}

test "a new password replaces the old one" {
  with_server(() => {
    change = `{"old_password":"bo password","password":"a better one"}`
    expect hire("bo").put("/password", change).status() == 200
    expect anonymous().post("/login", `{"name":"bo","password":"bo password"}`).status() == 401
    expect anonymous().post("/login", `{"name":"bo","password":"a better one"}`).status() == 200
  })
}

fn can_log_in(name: Str) -> Bool {
  anonymous().post("/login", "name={name}&password={name}+password", :form).status() == 200
}

fn staff_names(by: TestClient) -> List<Text> {
  reply = by.get("/staff")
  List.filled_by(reply.int_at("staff.size"), at => reply.text_at("staff.{at}.name"))
}

// Stops the server, and returns what it says as it refuses to start with these settings.
fn refusal_of(settings: [Text]) -> Text {
  send_sigterm()
  server = start_command(shlex.join(settings))
  expect server.wait_for_exit(1m) == 2
  server.stderr()
}

fn handover() -> List<Text> {
  ["MANAGER_NAME=noor", "MANAGER_PASSWORD=noor password", "REMOVE_MANAGER=mia"]
}

test "a manager who is removed is locked out for good, and what she approved plays on" {
  with_server(() => {
    mia = manager()
    screen = connect_screen(mia, add_screen(mia, `{"name":"Lobby"}`))
    id = mia.post("/notices", notice("Party")).text_at("id")
    _ = approve_drafts(mia)
    wait(20s)

    first_settings: List<Text> = [
      "MANAGER_NAME=mia",
      "MANAGER_PASSWORD=mia password",
      "REMOVE_MANAGER=",
    ]
    for settings in [handover(), handover(), first_settings] {
      start(settings)
      expect mia.get("/notices").status() == 401 and not can_log_in("mia")
      noor = scenes.log_in("noor")
      expect staff_names(noor) == ["noor"]
      expect noor.get("/notices/{id}").text_at("status") == "approved"
      expect titles(screen.get("/loop")) == ["Party 1"]
      power_loss()
    }
  })
}

test "a manager is removed however her name is typed, unless it's MANAGER_NAME, and staff never are" {
  with_server(() => {
    (mia, sam) = (manager(), hire("sam"))
    typed = each("mia", "MIA", " mia ")
    expect refusal_of(["MANAGER_NAME=mia", "REMOVE_MANAGER={typed}"]).contains("same account")
    start([])
    expect mia.get("/staff").status() == 200

    start(["REMOVE_MANAGER=sam"])
    expect sam.get("/notices").status() == 200 and can_log_in("sam")

    start(handover()[..2] + ["REMOVE_MANAGER={typed}"])
    expect mia.get("/staff").status() == 401
  })
}

test "the last manager stays if her successor can't be added" {
  with_server(() => {
    (mia, _) = (manager(), hire("sam"))
    (name, password) = each(("", ""), ("noor", "short"), ("sam", "sam password"))
    settings = ["MANAGER_NAME={name}", "MANAGER_PASSWORD={password}", "REMOVE_MANAGER=mia"]
    expect refusal_of(settings).contains("no manager")
    start([])
    expect staff_names(mia) == ["mia", "sam"]
  })
}

test "one manager can't dismiss another" {
  with_server(() => {
    start(["MANAGER_NAME=noor", "MANAGER_PASSWORD=noor password"])
    noor = scenes.log_in("noor")
    expect noor.delete("/staff/{noor.get("/staff").text_at("staff.0.id")}").status() == 403
    expect staff_names(manager()) == ["mia", "noor"]
  })
}

// At first mia is the manager, sam is on the staff, and the others have no account.
type Name = mia | noor | pat | sam
data Start { adds: Name?, removes: Name? }
type Starts = List<Start> where it.size <= 6

fn Start.settings(self) -> List<Text> {
  (added, removed) = (@adds?.name else "", @removes?.name else "")
  ["MANAGER_NAME={added}", "MANAGER_PASSWORD={added} password", "REMOVE_MANAGER={removed}"]
}

test "after any starts, there's a manager, and just those who were removed are locked out" (
  starts: Starts,
) {
  set_time_limit(5m)
  with_server(() => {
    var clients = Map.of_pairs([(Name.mia, manager()), (Name.sam, hire("sam"))])
    var managers = Set.of([Name.mia])
    for each_start in starts {
      Start { adds, removes } = each_start
      is_contrary = adds is not none and adds == removes
      if not is_contrary and adds is some(name) and not clients.has(name) { managers.add(name) }
      if is_contrary or (removes is some(name) and managers == Set.of([name])) {
        expect refusal_of(each_start.settings()).contains("REMOVE_MANAGER")
        start(Start { adds: none, removes: none }.settings())
      } else {
        if removes is some(name) { _ = managers.swap_remove(name) }
        start(each_start.settings())
      }

      for name in managers {
        _ = clients.get_or_insert_by(name, () => scenes.log_in(name.name))
      }

      expect clients.any((_, client) => client.get("/staff").status() == 200)
      for name, client in clients {
        status = if managers.has(name) { 200 } else if name is :sam { 403 } else { 401 }
        expect approve_preview(client, scenes.log_in("sam").get("/preview")).status() == status
        expect can_log_in(name.name) == (status != 401)
      }
    }
  })
}

test "whatever fails during a handover, the next start completes it" {
  set_time_limit(120s)
  with_server(() => {
    mia = manager()
    simulate(() => start(handover()))
    start(handover())
    expect mia.get("/staff").status() == 401 and staff_names(scenes.log_in("noor")) == ["noor"]
  })
}

test "a removed manager can't come back with a code that she kept, and her successor can invite again" {
  with_server(() => {
    code = manager().post("/staff", `{"name":"bo"}`).text_at("code")
    start(handover())
    expect accept_invitation("bo", code).status() == 403

    noor = scenes.log_in("noor")
    expect staff_names(noor) == ["bo", "noor"]
    new_code = noor.post("/staff", `{"name":"bo"}`).text_at("code")
    start(handover())
    expect accept_invitation("bo", new_code).status() == 204
  })
}
