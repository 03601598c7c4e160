import server/scenarios
import ./scenes { hire, manager, with_server }

with scenarios

test "the manager sets screens up, and staff can only look" {
  with_server(() => {
    (mia, bo) = (manager(), hire("bo"))
    lobby = mia.post("/screens", `{"name":"Lobby"}`)
    expect lobby.int_at("urgent_gap_seconds") == 60 and lobby.int_at("max_loop_seconds") == 300

    path = "/screens/{lobby.text_at("id")}"
    expect mia.put(path, `{"name":"East","floors":[1,2]}`).status() == 200
    expect bo.put(path, `{"name":"Mine"}`).status() == 403
    expect bo.get("/screens").json_at("screens.0.floors") == "[1,2]"

    expect mia.delete(path).status() == 204
    expect mia.put(path, `{"name":"Lobby"}`).status() == 404
    expect bo.get("/screens").int_at("screens.size") == 0
  })
}

test "a screen that couldn't keep its promise is refused, and so is one too many" {
  with_server(() => {
    mia = manager()
    expect mia.post("/screens", `{"name":"A","urgent_gap_seconds":19}`).status() == 400
    expect mia.post("/screens", `{"name":"A","max_loop_seconds":59}`).status() == 400
    expect mia.post("/screens", `{"name":"A\tB"}`).status() == 400
    expect mia.post("/screens", `{"name":"A\u200f"}`).status() == 400
    for _ in 0..32 { expect mia.post("/screens", `{"name":"A"}`).status() == 201 }
    expect mia.post("/screens", `{"name":"A"}`).text_at("error") == "full"
  })
}
