// The routes that preview the schedule.
import format { Flat }
import json { Json }
import server/http { Request, SignedIn }
import server/verbs { Verbs }
import ./calendar
import ./proposals { Report }
import ./state { database }

pub fn add_routes(edit router: http.Router<Text>) { router.read("GET /preview", preview) }

data PreviewReply is Json { fingerprint: Text, report: Flat<Report> }

fn preview(_: SignedIn<Text>, request: Request) -> PreviewReply {
  (now, local) = (Clock.now().seconds(), calendar.building_zone())
  database.read(request, state => {
    report = proposals.propose(state, now, local).report
    PreviewReply { fingerprint: report.fingerprint(), report: Flat(report) }
  })
}
