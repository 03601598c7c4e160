// The routes by which staff draft notices.
import format
import json { Json }
import server/http { Created, Request, Response, SignedIn }
import server/verbs { Verbs }
import ./notices { Notice }
import ./state { database, Draft }

pub fn add_routes(edit router: http.Router<Text>) { router.write("POST /notices", create) }

data DraftReply is Json { id: Text, notice: format.Flat<Notice> }

fn create(caller: SignedIn<Text>, request: Request, notice: Notice) -> Response {
  database.write(request, caller, (state, tx) => {
    id = tx.new_id()
    state.drafts.insert(id, Draft { notice })
    Created(DraftReply { id, notice: format.Flat(notice) }).respond()
  })
}
