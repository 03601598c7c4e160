// The routes by which the manager sets screens up.
import error
import format
import json { Json }
import server/http { Created, Request, Response, SignedIn }
import server/verbs { Verbs }
import ./accounts { Manager }
import ./screens { Screen }
import ./state { database }

const max_screens = 32

pub fn add_routes(edit router: http.Router<Text>) {
  router.read("GET /screens", list)

  // allow(mass-assignment): the manager sets every field of a screen
  router.write("POST /screens", create)

  // allow(mass-assignment): as above
  router.write("PUT /screens/:id", rewrite)
  router.write("DELETE /screens/:id", delete)
}

data ScreenReply is Json { id: Text, screen: format.Flat<Screen> }
data ScreensReply is Json { screens: List<ScreenReply> }

fn reply_for(id: Str, screen: Screen) -> ScreenReply {
  ScreenReply { id, screen: format.Flat(screen) }
}

fn list(_: SignedIn<Text>, request: Request) -> ScreensReply {
  database.read(request, state => {
    ScreensReply {
      screens: state.screens.all().to_list().map(((id, screen)) => reply_for(id, screen)),
    }
  })
}

fn create(caller: Manager, request: Request, screen: Screen) -> Response {
  database.write(request, caller, (state, tx) => {
    if state.screens.size() >= max_screens {
      fail error.conflict("a building can have at most {max_screens} screens", code: "full")
    }

    id = tx.new_id()
    state.screens.insert(id, screen)
    Created(reply_for(id, screen)).respond()
  })
}

fn rewrite(caller: Manager, request: Request, id: Str, screen: Screen) -> Response {
  database.write(request, caller, (state, _) => {
    if not state.screens.has(id) { fail error.not_found() }
    state.screens.put(id, screen)
    http.json_of(200, reply_for(id, screen))
  })
}

fn delete(caller: Manager, request: Request, id: Str) -> Response {
  database.write(request, caller, (state, _) => {
    if not state.screens.has(id) { fail error.not_found() }
    state.screens.remove(id)
    state.programs.remove(id)
    http.empty(204)
  })
}
