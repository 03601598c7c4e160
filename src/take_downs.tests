import server/scenarios { Reply, day, kill, start, wait }
import ./scenes { approve_drafts, approve_preview, notice, titles, with_server }
import ./sites { Site, listed, routine, urgent }

with scenarios

fn Site.take_down(self, id: Str) -> Reply { @mia.post("/notices/{id}/take_down", "") }
fn Site.playing(self) -> Reply { @mia.get("/screens/{@lobby}/loop") }
fn refusal(reply: Reply) -> Text { "{reply.status()} {reply.text_at("error")}" }

// Drafts these notices, approves them with any drops, and returns their ids.
fn Site.post_all(self, sent: [Text]) -> List<Text> {
  ids = sent.map(each => @draft(each))
  expect approve_drafts(@mia, accept_drops: true).status() == 200
  ids
}

test "an urgent notice comes down in one step, for good" {
  with_server(() => {
    site = Site.new()
    water = site.post_all([urgent("Water"), routine("Mail"), routine("Gym")])[0]
    reply = site.take_down(water)
    expect reply.status() == 200 and reply.text_at("screens.0.id") == site.lobby
    kill()
    start([])
    playing = site.loop_after(reply)
    expect titles(playing) == ["Mail 1", "Gym 1"] and playing.int_at("loop_seconds") == 10
    expect site.bo.get("/notices/{water}").status() == 404

    report = site.mia.get("/preview")
    expect listed(report, "notices") == ["Mail approved", "Gym approved"]
    expect listed(report, "withdrawn") == []
  })
}

test "a dropped notice gets the room, and the other drops needn't be accepted again" {
  with_server(() => {
    site = Site.new()
    ids = site.post_all([urgent("Water")] + ["A", "B", "C", "D", "E"].map(title => routine(title)))
    playing = site.loop_after(site.take_down(ids[0]))
    expect titles(playing) == ["A 1", "B 1", "C 1", "D 1"] and playing.int_at("loop_seconds") == 20
  })
}

test "other drafts neither hold a take-down up nor get into it" {
  with_server(() => {
    site = Site.new()
    ids = site.post_all([routine("Mail", "Parcels are at the desk."), routine("Gym")])
    site.rewrite(ids[0], routine("Mail", "TODO"))
    rent = site.draft(routine("Rent"))
    far_off = notice("Far", first: 30, last: 30, urgency: "urgent").replace("-03-", "-05-")
    for _ in 0..5 { _ = site.draft(far_off) }
    expect site.mia.get("/preview").text_at("verdict") == "urgent_clash"

    playing = site.loop_after(site.take_down(ids[1]))
    expect titles(playing) == ["Mail 1"] and playing.int_at("loop_seconds") == 5
    expect playing.text_at("slides.0.lines.0") == "Parcels are at the desk."
    expect site.status_of(ids[0]) == "edited" and site.status_of(rent) == "unapproved"
  })
}

test "a notice comes down though it's been edited or deleted, and can't be reverted" {
  with_server(() => {
    site = Site.new()
    ids = site.post_all([routine("Mail"), routine("Gym"), routine("Pool")])
    wait(each(0s, 20s))
    site.rewrite(ids[0], routine("Mail", "TODO"))
    site.delete(ids[1])
    expect site.take_down(ids[0]).status() == 200
    playing = site.loop_after(site.take_down(ids[1]))
    expect titles(playing) == ["Pool 1"] and playing.int_at("loop_seconds") == 5
    expect listed(site.bo.get("/notices"), "notices") == ["Pool approved"]
    for id in ids[..2] {
      expect site.bo.post("/notices/{id}/revert", "").status() == 404
    }
  })
}

test "a take-down that's refused changes nothing" {
  with_server(() => {
    site = Site.new()
    mail = site.post(routine("Mail"))
    rent = site.draft(routine("Rent"))
    wait(20s)
    (drafts, before) = (site.bo.get("/notices"), site.playing())
    expect site.bo.post("/notices/{mail}/take_down", "").status() == 403
    expect refusal(site.take_down(rent)) == "409 not_approved"
    expect refusal(site.take_down("nope")) == "404 not_found"
    expect site.bo.get("/notices").body == drafts.body
    for part in ["slides", "next_change"] {
      expect site.playing().json_at(part) == before.json_at(part)
    }

    expect titles(site.loop_after(site.take_down(mail))) == []
    expect site.take_down(mail).status() == 404
  })
}

test "a notice that hasn't started never does, and a preview that listed it is stale" {
  with_server(() => {
    site = Site.new()
    party = site.post_all([routine("Mail"), notice("Party", first: 2, last: 2)])[1]
    (seen, chosen) = (site.mia.get("/preview"), site.mia.get("/preview?only="))
    reply = site.take_down(party)
    expect refusal(approve_preview(site.mia, seen)) == "409 stale_preview"
    expect refusal(approve_preview(site.mia, chosen, only: [])) == "409 stale_preview"
    expect refusal(approve_preview(site.mia, chosen, only: [party])) == "404 not_found"
    expect titles(site.loop_after(reply)) == ["Mail 1"]
    wait(day + 3h)
    expect titles(site.playing()) == ["Mail 1"]
  })
}
