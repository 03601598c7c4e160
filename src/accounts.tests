import server/scenarios { anonymous }
import ./scenes { accept_invitation, hire, manager, notice, with_server }

with scenarios

test "an invitation works once, and only the manager gives one" {
  with_server(() => {
    code = manager().post("/staff", `{"name":"bo"}`).text_at("code")
    expect accept_invitation("bo", "a guess").status() == 403
    expect accept_invitation("bo", code).status() == 204
    expect accept_invitation("eve", code).status() == 403
    expect scenes.log_in("bo").post("/staff", `{"name":"eve"}`).status() == 403
  })
}

test "someone who is dismissed is locked out, and their drafts stay" {
  with_server(() => {
    (mia, bo) = (manager(), hire("bo"))
    id = bo.post("/notices", notice("Party")).text_at("id")
    staff = mia.get("/staff")
    expect staff.text_at("staff.1.name") == "bo"
    expect mia.delete("/staff/{staff.text_at("staff.1.id")}").status() == 204
    expect bo.get("/notices").status() == 401
    expect mia.get("/notices/{id}").status() == 200

    // The building always keeps its manager.
    expect mia.delete("/staff/{staff.text_at("staff.0.id")}").status() == 403
  })
}

test "a new password replaces the old one" {
  with_server(() => {
    change = `{"old_password":"bo password","password":"a better one"}`
    expect hire("bo").put("/password", change).status() == 200
    expect anonymous().post("/login", `{"name":"bo","password":"bo password"}`).status() == 401
    expect anonymous().post("/login", `{"name":"bo","password":"a better one"}`).status() == 200
  })
}
