import json
import server/scenarios { Reply, TestClient, day, kill, start, wait }
import ./scenes {
  add_screen, approve_preview, notice, playing_on, refusal, screen_json, titles, with_server,
}
import ./sites { Site, listed, routine, urgent }

with scenarios

fn Site.preview(self, only: [Text]) -> Reply { @mia.get("/preview?only={only.join(",")}") }

fn Site.preview_today(self, only: [Text]) -> Reply {
  @mia.get("/preview/{@lobby}?day=2027-03-01&only={only.join(",")}")
}

fn Site.approve(self, only: List<Text>) -> Reply {
  approve_preview(@mia, @preview(only), only: only)
}

test "a clash among drafts far off doesn't hold up a burst pipe" {
  with_server(() => {
    site = Site.new()
    _ = site.post(routine("Mail"))
    rent = site.draft(routine("Rent"))
    site.draft_far_off_clash()
    pipe = site.draft(urgent("Pipe"))
    full = site.mia.get("/preview")
    expect full.text_at("verdict") == "urgent_clash" and full.json_at("waiting") == "[]"

    report = site.preview([pipe])
    expect report.text_at("verdict") == "fits"
    expect listed(report, "notices") == ["Mail approved", "Pipe unapproved"]
    expect listed(report, "waiting") == ["Rent unapproved"] + List<Text>.filled(5, "Far unapproved")
    today = site.preview_today([pipe])
    expect titles(today) == ["Pipe 1", "Mail 1"] and today.int_at("loop_seconds") == 10

    approval = site.approve([pipe])
    expect approval.status() == 200
    expect site.loop_after(approval).json_at("slides") == today.json_at("slides")
    expect site.status_of(pipe) == "approved" and site.status_of(rent) == "unapproved"
    expect site.mia.get("/preview").text_at("verdict") == "urgent_clash"
  })
}

test "a clash on any day refuses a screen's preview for every day, unless it's left out" {
  with_server(() => {
    site = Site.new()
    mail = site.draft(routine("Mail", "Hi"))
    site.draft_far_off_clash()
    expect refusal(site.mia.get("/preview/{site.lobby}?day=2027-03-01")) == "409 urgent_clash"
    today = site.preview_today([mail])
    expect today.status() == 200 and titles(today) == ["Mail 1"]
  })
}

test "an approval whose `only` is null takes in every change" {
  with_server(() => {
    site = Site.new()
    ids = ["A", "B"].map(title => site.draft(routine(title, "Hi")))
    fingerprint = site.mia.get("/preview").text_at("fingerprint")
    approval = `{"fingerprint":"SEEN","only":null}`.replace("SEEN", fingerprint)
    expect site.mia.post("/approvals", approval).status() == 200
    expect ids.all(id => site.status_of(id) == "approved")
  })
}

test "an unchosen notice stays as it was approved, though it's been edited or deleted" {
  with_server(() => {
    site = Site.new()
    mail = site.post(routine("Mail", "Parcels are at the desk."))
    gym = site.post(routine("Gym"))
    site.rewrite(mail, routine("Mail", "TODO"))
    site.delete(gym)
    pool = site.draft(routine("Pool"))

    report = site.preview([pool])
    expect listed(report, "notices") == ["Mail approved", "Gym approved", "Pool unapproved"]
    expect report.text_at("notices.0.body") == "Parcels are at the desk."
    expect listed(report, "withdrawn") == []
    expect listed(report, "waiting") == ["Mail edited", "Gym deleted"]

    approval = site.approve([pool])
    kill()
    start([])
    playing = site.loop_after(approval)
    expect titles(playing) == ["Mail 1", "Gym 1", "Pool 1"] and playing.int_at("loop_seconds") == 15
    expect playing.text_at("slides.0.lines.0") == "Parcels are at the desk."
    expect site.bo.get("/notices/{mail}").text_at("body") == "TODO"
    expect site.status_of(mail) == "edited"

    expect listed(site.preview([gym]), "withdrawn") == ["Gym approved"]
    later = site.loop_after(site.approve([gym]))
    expect titles(later) == ["Mail 1", "Pool 1"] and later.int_at("loop_seconds") == 10
    expect later.text_at("slides.0.lines.0") == "Parcels are at the desk."
  })
}

test "a deletion makes room only if it's chosen" {
  with_server(() => {
    site = Site.new()
    ids = ["A", "B", "C", "D"].map(title => site.post(routine(title)))
    site.delete(ids[3])
    pipe = site.draft(urgent("Pipe"))

    crowded = site.preview([pipe])
    expect crowded.text_at("verdict") == "drops_notices"
    expect crowded.json_at("screens.0.stretches.0.dropped") == json.encode([ids[3]])
    refused = site.approve([pipe])
    expect refusal(refused) == "409 drops_notices"

    report = site.preview([pipe, ids[3]])
    expect report.text_at("verdict") == "fits" and listed(report, "withdrawn") == ["D approved"]
    expect listed(report, "waiting") == []
    today = site.preview_today([pipe, ids[3]])
    expect titles(today) == ["Pipe 1", "A 1", "B 1", "C 1"] and today.int_at("loop_seconds") == 20
  })
}

test "an urgent notice needs a screen for its approved floors, unless its edit is chosen" {
  with_server(() => {
    site = Site.new(floors: [1, 2, 3])
    gas = site.post(urgent("Gas", [2]))
    site.rewrite(gas, urgent("Gas", [14]))
    mail = site.draft(routine("Mail"))
    expect site.preview([mail]).text_at("verdict") == "fits"
    expect site.preview([gas]).text_at("verdict") == "urgent_unreached"

    _ = site.mia.put("/screens/{site.lobby}", screen_json(floors: [14]))
    report = site.preview([mail])
    expect report.text_at("verdict") == "urgent_unreached"
    expect report.json_at("unreached") == `[{"notice":"ID","floors":[2]}]`.replace("ID", gas)
    expect site.approve([mail]).text_at("error") == "urgent_unreached"
    expect site.preview([gas]).text_at("verdict") == "fits"
  })
}

test "an empty choice takes in the screens' settings, and no draft" {
  with_server(() => {
    site = Site.new()
    _ = site.post(routine("Mail"))
    _ = site.draft(routine("Rent"))
    east = add_screen(site.mia, `{"name":"East"}`)

    report = site.preview([])
    expect listed(report, "notices") == ["Mail approved"] and report.int_at("screens.size") == 2
    expect listed(report, "waiting") == ["Rent unapproved"]
    expect titles(site.preview_today([])) == ["Mail 1"]

    expect approve_preview(site.bo, report, only: []).status() == 403
    approval = approve_preview(site.mia, report, only: [])
    expect approval.status() == 200 and titles(site.loop_after(approval)) == ["Mail 1"]
    expect titles(playing_on(site.mia, east)) == ["Mail 1"]
  })
}

test "staff's work on other notices doesn't make a preview stale, but forgetting `only` does" {
  with_server(() => {
    site = Site.new()
    mail = site.post(routine("Mail"))
    (gym, bins) = (site.post(routine("Gym")), site.post(routine("Bins")))
    site.rewrite(bins, routine("Bins", "TODO"))
    pipe = site.draft(urgent("Pipe"))
    seen = site.preview([pipe])

    site.rewrite(mail, routine("Mail", "TODO"))
    _ = site.draft(routine("Rent"))
    site.delete(gym)
    expect site.bo.post("/notices/{bins}/revert", "").status() == 200
    forgetful = approve_preview(site.mia, seen)
    expect refusal(forgetful) == "409 stale_preview"
    expect approve_preview(site.mia, seen, only: [pipe, pipe]).status() == 200
  })
}

test "a preview is stale once a chosen notice or a screen has changed, or the choice has" {
  with_server(() => {
    site = Site.new()
    mail = site.post(routine("Mail"))
    site.rewrite(mail, routine("Mail", "Now at the desk."))
    (pipe, rent) = (site.draft(urgent("Pipe")), site.draft(routine("Rent")))
    var only: List<Text> = [pipe, mail]
    seen = site.preview(only)
    expect site.preview([mail, pipe, mail]).body == seen.body

    match each(0..7) {
      0 => site.rewrite(pipe, urgent("Pipes"))
      1 => site.delete(mail)
      2 => { _ = site.bo.post("/notices/{mail}/revert", "") }
      3 => {
        _ = site.mia.put("/screens/{site.lobby}", screen_json(floors: [1]))
      }
      4 => { _ = site.approve([rent]) }
      5 => only.push(rent)
      else => only = [pipe]
    }

    refused = approve_preview(site.mia, seen, accept_drops: true, only: only)
    expect refusal(refused) == "409 stale_preview"
  })
}

test "a waiting notice has its draft's title and urgency, or the approved ones if it's deleted" {
  with_server(() => {
    site = Site.new()
    (late, gas) = (site.post(notice("Late", first: 9)), site.post(urgent("Gas")))
    site.rewrite(late, notice("Later", first: 10, urgency: "urgent"))
    site.rewrite(gas, routine("No gas"))
    site.delete(gas)
    expect site.preview([]).json_at("waiting") == json.encode([
      Waiting { id: late, title: "Later", urgency: :urgent, status: :edited },
      Waiting { id: gas, title: "Gas", urgency: :urgent, status: :deleted },
    ])
  })
}

test "a change waits only while its draft or its approved version hasn't ended" {
  with_server(() => {
    site = Site.new()
    shortened = site.post(routine("Shortened"))
    extended = site.post(notice("Extended", last: 1))
    (edited, deleted) = (site.post(notice("Edited", last: 1)), site.post(notice("Gone", last: 1)))
    _ = site.draft(notice("Missed", last: 1))
    site.rewrite(shortened, notice("Shortened", last: 1))
    site.rewrite(extended, routine("Extended"))
    site.rewrite(edited, notice("Edited", "TODO", last: 1))
    site.delete(deleted)
    expect site.preview([]).int_at("waiting.size") == 5

    wait(day)
    report = site.preview([])
    expect listed(report, "waiting") == ["Shortened edited", "Extended edited"]
    expect titles(site.loop_after(site.approve([]))) == ["Shortened 1"]
    expect listed(site.preview([shortened]), "withdrawn") == ["Shortened approved"]
    expect titles(site.loop_after(site.approve([shortened, extended]))) == ["Extended 1"]
    expect listed(site.preview([]), "waiting") == []
  })
}

// What each of the three routes says to a choice. The approval has no true fingerprint.
fn Site.answers_to(self, only: List<Text>) -> List<Text> {
  approval = json.object().put("fingerprint", "").put("only", only).finish()
  [@preview(only), @preview_today(only), @mia.post("/approvals", approval)].map(reply => {
    if reply.status() == 200 { "200" } else { refusal(reply) }
  })
}

const accepted: List<Text> = ["200", "200", "409 stale_preview"]
fn from_all(answer: Text) -> List<Text> { [answer, answer, answer] }

test "an id gets 404 unless it has a draft, or an approved version that hasn't ended" {
  with_server(() => {
    site = Site.new()
    (ending, lasting) = (site.post(notice("Mail", last: 1)), site.post(routine("Gym")))
    (kept, discarded) = (site.draft(notice("Pool", last: 1)), site.draft(routine("Rent")))
    for id in [ending, lasting, discarded] { site.delete(id) }
    expect site.answers_to([ending, lasting, kept]) == accepted
    for unknown in ["nope", "", discarded] {
      expect site.answers_to([kept, unknown]) == from_all("404 not_found")
    }

    wait(day)
    expect site.preview([ending]).status() == 404 and site.preview([lasting, kept]).status() == 200
  })
}

test "a choice can name 200 notices, however often, and no more" {
  with_server(() => {
    site = Site.new()
    first = site.post_all(List.filled(100, routine("Old")))
    for id in first { site.delete(id) }
    ids = first + List.filled_by(100, _ => site.draft(routine("New")))
    expect site.answers_to(ids + [ids[0]]) == accepted
    expect site.answers_to(ids + ["nope"]) == from_all("400 bad_request")
  })
}

test "a choice that would schedule over 100 notices is refused" {
  with_server(() => {
    site = Site.new()
    ids = site.post_all(List.filled(100, routine("Old")))
    site.delete(ids[0])
    added = site.draft(routine("New"))
    expect site.answers_to([added]) == from_all("409 full")
    expect site.answers_to([]) == accepted

    report = site.preview([added, ids[0]])
    expect report.status() == 200
    expect report.int_at("notices.size") == 100 and report.int_at("withdrawn.size") == 1
  })
}
