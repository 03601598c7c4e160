// The routes by which the manager sets screens up.
import error
import format
import json { Json }
import server/api_keys
import server/auth
import server/http { Created, Request, Response, SignedIn }
import server/verbs { HasRole, Verbs }
import ./accounts { Manager }
import ./screens { Screen }
import ./state { database, manager_role }

const max_screens = 32

pub fn add_routes(edit router: http.Router<Text>) {
  router.read("GET /screens", list)

  // allow(mass-assignment): the manager sets every field of a screen
  router.write("POST /screens", create)

  // allow(mass-assignment): as above
  router.write("PUT /screens/:id", rewrite)
  router.write("DELETE /screens/:id", delete)
  router.write("POST /screens/:id/key", issue_key)
}

data ScreenReply is Json { id: Text, screen: format.Flat<Screen> }
data ScreensReply is Json { screens: List<ScreenReply> }

fn reply_for(id: Str, screen: Screen) -> ScreenReply {
  ScreenReply { id, screen: format.Flat(screen) }
}

fn list(_: SignedIn<Text>, request: Request) -> ScreensReply {
  database.read(request, state => {
    ScreensReply {
      screens: state.screens.all().to_list().map(((id, screen)) => reply_for(id, screen)),
    }
  })
}

fn create(caller: Manager, request: Request, screen: Screen) -> Response {
  database.write(request, caller, (state, tx) => {
    if state.screens.size() >= max_screens {
      fail error.conflict("a building can have at most {max_screens} screens", code: "full")
    }

    id = tx.new_id()
    state.screens.insert(id, screen)
    Created(reply_for(id, screen)).respond()
  })
}

fn rewrite(caller: Manager, request: Request, id: Str, screen: Screen) -> Response {
  database.write(request, caller, (state, _) => {
    if not state.screens.has(id) { fail error.not_found() }
    state.screens.put(id, screen)
    http.json_of(200, reply_for(id, screen))
  })
}

// Unlike an edit, this doesn't wait for an approval.
fn delete(caller: Manager, request: Request, id: Str) -> Response {
  database.write(request, caller, (state, tx) => {
    if not state.screens.has(id) { fail error.not_found() }
    state.screens.remove(id)
    state.programs.remove(id)
    state.agreements.remove(id)
    api_keys.revoke_team_keys(edit tx, id)
    http.empty(204)
  })
}

// A screen has one key at a time, which the library keeps with the screen as its "team".
fn issue_key(manager: HasRole<Text, manager_role>, request: Request, id: Str) -> Response {
  database.write(request, manager.caller, (state, tx) => {
    screen = error.found(state.screens.get(id))
    key = auth.new_token()
    api_keys.revoke_team_keys(edit tx, id)
    _ = api_keys.add(edit tx, manager.caller, "screen", key, rights: :team(id))
    Created(reply_for(id, screen)).respond().with_token("key", key)
  })
}
