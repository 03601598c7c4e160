# Notices on the Lobby Screen

An HTTP service for one building. Staff draft notices, and it splits them into timed slides and
builds a loop for each screen, for every day to come. The manager previews that schedule, with any
overloads, and approves all of its changes or just some, or takes a notice down in one step. Each
screen fetches its loop and the time of its next change.

## Run it

    stet build
    MANAGER_NAME=mia MANAGER_PASSWORD='a long password' TIME_ZONE=America/Chicago tmp/main

The manager's account is made at the first start. Days begin at midnight in `TIME_ZONE` (UTC if it
isn't set). `HOST` and `PORT` default to 127.0.0.1 and 8080, and `DATA`, the data folder, to `data`.

To replace a manager, start with a new `MANAGER_NAME` and password, and with `REMOVE_MANAGER=mia`.
That removes her account and ends her sessions for good, before any request is served. Staff,
drafts, screen keys and the approved schedule stay, but unused invitations have to be given again. A
name that isn't a manager's is ignored, so the setting can stay. If it's the same name as
`MANAGER_NAME`, or would leave no manager, the service says so and exits with 2. `MANAGER_NAME` adds
each name only once, and one manager can't dismiss another by a request.

In another shell, with curl and jq:

    url=http://127.0.0.1:8080
    token=$(curl -s $url/login --json '{"name": "mia", "password": "a long password"}' | jq -r .token)
    api() { path=$1; shift; curl -s "$url$path" -H "Authorization: Bearer $token" "$@"; }

    screen=$(api /screens --json '{"name": "Lobby"}' | jq -r .id)
    key=$(api /screens/$screen/key -X POST | jq -r .key)
    api /notices --json '{"title": "Water off", "body": "No water from 9 a.m. to noon.",
      "first_day": "2027-01-01", "last_day": "2099-12-31", "floors": [3, 4], "urgency": "urgent"}'

    preview=$(api /preview); echo "$preview" | jq .
    api /approvals --json "$(echo "$preview" | jq '{fingerprint}')"
    sleep 16; curl -s $url/loop -H "Authorization: Bearer $key" | jq .

## Routes

| Route | Who | What |
|-|-|-|
| `POST /login`, `POST /join` | anyone | `{name, password}` gives a token. `{code, password}` takes up an invitation |
| `POST /logout`, `PUT /password` | staff | The second takes `{old_password, password}` |
| `GET, POST /staff`, `DELETE /staff/:id` | manager | `{name}` gives an invitation's `code`, to hand over |
| `GET, POST /notices`, `GET, PUT, DELETE /notices/:id` | staff | Drafts, with their slides and `status`. The list takes `limit` and `from` |
| `POST /notices/:id/revert` | staff | Puts a draft back as it was last approved, even a deleted one |
| `POST /notices/:id/take_down` | manager | Takes an approved notice off every screen, and deletes its draft |
| `GET /screens`, `GET /screens/:id/loop` | staff | The screens, and what one is playing |
| `POST /screens`, `PUT, DELETE /screens/:id` | manager | Sets screens up |
| `POST /screens/:id/key` | manager | Gives a screen a new `key`, which ends its old one |
| `GET /preview` | staff | The report on the drafts, or with `only=id1,id2` on just those changes |
| `GET /preview/:screen?day=2027-03-01` | staff | The loop that the drafts would give on that day. It takes `only` too |
| `POST /approvals` | manager | `{fingerprint, accept_drops, only}` approves that report |
| `GET /loop` | a screen | Its loop and next change |
| `GET /healthz` | anyone | Whether the server is up |

The manager may do all that staff may. An error is `{"error": code, "message": text}`.

- **A notice** has a `title`, a `body`, a `first_day` and a `last_day`. Its `floors` may be left out
  for the whole building, and its `urgency` is `routine` (the default) or `urgent`. A title or body
  with nothing visible gets 400.
- **A revert** changes no screen. It gets 409 `not_approved` if the draft has no approved version,
  or that has ended, and 409 `full` if it would make over 100 drafts that haven't ended. An id gets
  404 unless it has a draft, or an approved version that hasn't ended.
- **A take-down** needs no body and no preview, and its reply is like an approval's. Dropped notices
  get the room that it leaves, but never at the cost of one that's playing, and not while they're
  `edited` or `deleted`. It approves no other change, to a draft, a screen or the time zone. It gets
  404 and 409 `not_approved` as a revert does, except that an approved version has ended only once
  it has in both the present time zone and the approved one. Afterwards the id is unknown. It gets
  409 `needs_approval` if it can't keep to what was approved (NOTES.md), which an approval with
  `"only": []` mends.
- **A screen** has a `name`, and the `floors` whose residents pass it (all, if that's left out).
  Each urgent notice starts at least every `urgent_gap_seconds` (60), and a loop lasts at most
  `max_loop_seconds` (300). Both may be from 20 to 600.
- **The report** lists the `notices` and those `withdrawn`. For each screen it has `stretches` of
  days, each with its load, the routine notices that would be `dropped` and any urgent ones that are
  `clashing`. `unreached` lists a notice's floors that no screen serves. Its `verdict` is the first
  of these that applies. An approval that it refuses gets 409 with that code, and one whose report
  has changed since gets 409 `stale_preview`.
  - `urgent_clash`: edit the notices or the screen first.
  - `urgent_unreached`: no screen at all would carry an urgent notice. Edit it or the screens first.
  - `drops_notices`: approve it with `"accept_drops": true`. That also covers an urgent notice that
    reaches only some of its floors.
  - `fits`.
- **A choice** (`only`) gives the approved schedule, with just those notices added, altered or taken
  down. The others stay as last approved, whatever staff do to their drafts, and that never makes
  the preview stale. Screen settings always go with it, so `only=` or `[]` approves those alone.
  Send the approval the same ids as the preview, in any order.
  - The report's `waiting` lists the changes that it leaves out, in the order that they were first
    drafted. Each has an `id`, `title`, `urgency` and `status`: `unapproved`, `edited` or `deleted`.
  - Over 200 different ids get 400, and an unknown one gets 404, as for a revert. A schedule that
    would have over 100 notices that haven't ended gets 409 `full`.
- **An approval's reply** says when it `takes_effect` on each screen. That's when the approved loop
  starts, after any bridge (NOTES.md), or the end of the 15 seconds' warning if the loop is
  unchanged.
- **A screen's player** shows the `slides` in order, over and over, each for its `seconds`, counting
  from `pass_started`. It fetches again at `next_change`, and every 10 seconds to hear of approvals.
  `now` is the server's clock.

## Limits

- **A stalled disk.** An approval's 15 seconds of warning count from when it's planned. If saving it
  takes over 5, a screen may hear late and cut one slide short.
- **A wrong clock.** If the clock is set back to before the loop began, a screen may be blank until
  that time comes again, or until the next approval.
- **Where a sentence ends is a guess.** Digits or a single letter that begin a line, with a full
  stop, stay with the sentence after them. Elsewhere, "12 W. Elm St." or "Ask J. Smith" may be
  parted between two slides.
- **Data from before take-downs** doesn't have the settings or the time zone that were approved.
  The next approval, even with `"only": []`, ends both of these limits.
  - Take-downs give no room. The notice comes off, the others play on their days with the same gap,
    and nothing comes back.
  - While a new `TIME_ZONE` waits, a take-down is refused if the notice has ended in that zone,
    though it may still be playing.

## What's proved

A draft's slides (src/slides.stet):
- Each new slide has at least one line, and each line has a character that isn't invisible. Which
  characters those are is only tested.

What a screen is sent (src/playback.stet, src/programs.stet and src/gaps.stet):
- Each slide is approved text, and is given at least 5 seconds: 2 to look up, and one for every 15
  columns. Every slide in a saved loop has its text, with the same seconds that were planned for it.
- Whenever someone walks up, each urgent notice in the loop starts within the gap, and plays to its
  end. That holds across the loop's end. It holds across a change of loop too, for a notice that's
  urgent in both, even if it's reworded.
- A loop only gives way to another at its end, so even a new urgent notice waits for that.
- A loop stays the same until `next_change`, unless an approval or a take-down moves that time.
- No request alters what a screen is to play in the next 15 seconds, except by deleting that screen.

The report, and the schedule that an approval saves, for every screen and every day to come
(src/briefs.stet, src/choices.stet, src/proposals.stet and src/outcome.stet). Here a notice is its
draft if it's chosen, and otherwise its approved version:
- A day's loop has just the notices that are due that day for the screen's floors, less the routine
  ones that the report drops. Each is whole, word for word, with its slides in order.
- A loop has the screen's gap, and is no longer than its `max_loop_seconds`.
- A day's loop never starts before that day. Today's plays from `takes_effect`, and a later day's
  from at most `max_loop_seconds` after it begins. Each plays until its day is over. If
  `takes_effect` is past midnight, the new day's wait counts from a second after that.
- A bridge, the short loop that may come before a new one (NOTES.md), has only today's urgent
  notices, in their old or new wording.
- A stretch's count of notices, their seconds and its drops are true of each of its days. Stretches
  don't overlap, and a day that has notices is in one.
- The report lists every notice that hasn't ended, each approved one that's to come down, and each
  one that has no screen, or lists a floor that has none.
- The verdict is `urgent_clash` exactly when a stretch has a clash. Otherwise it's
  `urgent_unreached` exactly when an urgent notice that hasn't ended has no screen, and it's `fits`
  exactly when nothing is dropped or unreached.
- The drafts of unchosen notices make no difference to the plans, to whether the choice is refused,
  or to the report, apart from `waiting`. That names just the unchosen notices that a full approval
  would add, alter or take down.
- Choosing every change gives each notice the same text, slides, days, floors and urgency as a full
  approval does.
- A choice of up to 200 ids is refused exactly when one is unknown, or the schedule would have over
  100 notices.

Approvals (src/approvals.stet, src/state.stet and src/main.stet):
- An approval whose choice isn't refused goes through exactly when it quotes the report's
  fingerprint, no urgent notices clash, each has a screen, and any drops are accepted. It saves the
  loops that were planned for that report, and their text.
- It makes each chosen change, leaves every other notice as it was approved, and alters no draft.
- At the reply's `takes_effect`, each screen is due to play today's approved loop, and not a bridge,
  even if that time is past midnight. The loop starts just then, unless it was playing already.
- Only an approval or a take-down puts anything on a screen. Only the manager can approve, take a
  notice down or change a screen's settings.
- Approved slides are never altered. New wording needs a new approval.
- A revert that succeeds makes the draft just what was approved, and changes nothing else
  (src/drafts.stet).

Take-downs (src/take_downs.stet):
- The reply names every screen. From a screen's `takes_effect` on, the schedule that's saved for it
  has no slide of the notice.
- A take-down goes through only if the notice has an approved version that hasn't ended in both
  time zones. It removes that and the draft. It alters no other draft or approved version, and no
  screen's settings.
- A take-down that's refused changes nothing.
- On data from before take-downs, a loop that the notice is taken out of gains no slide
  (src/removals.stet).

### Where the proofs stop
- A take-down makes every loop again, and the rules for an approval's schedule aren't proved of what
  it saves. So it's only tested that the other notices play on, whole and on their days and screens,
  that the approved gap and longest loop are kept, that `takes_effect` comes soon, and that it puts
  up only dropped notices that have no change waiting.
- They cover data that this build has written, starting from an empty store (`State.is_valid`). Data
  that an earlier build saved, or that was edited by hand, is taken on trust.
- The times at which loops start are proved on two conditions: that the time zone never skips a day
  or goes back to one, and that today's date is worked out rightly (`first_open_day`). Both are
  tested in every zone, at each change of its clocks until 2037.
- In a report, "ended" goes by the present `TIME_ZONE`. Until a new zone is approved, a screen may
  still play a notice that the report doesn't list. Finding the approved zone's date, for a
  take-down, is only tested.
- They end at the reply's values, before the JSON. They take the clock's word for the time, and the
  store's for its rows, and say nothing of a request that panics.
- They treat a change as instant. So a screen hears of one in time only if it's saved within 5
  seconds.

## What's only tested

- That the slides hold all of a notice's text, fit the screen, and keep sentences whole, steps with
  their numbers and joined words together. So are where Chinese and Japanese break, which text is
  refused, and the message that names a character.
- That a bridge plays just once.
- That nothing is refused or dropped needlessly: urgent notices clash only if they outlast the gap,
  and a routine notice is dropped only when it can't fit after those ahead of it.
- That a changed report has another fingerprint, and a stretch's `loop_seconds`.
- That choosing every change gives the same report as a full approval. So are the order and the
  fields of `waiting`, the reading of `only` with its limit of 200, and when a revert is refused.
- That a take-down goes through whenever it should, gives the room in the usual order, and keeps to
  the approved settings and time zone, even on data from earlier builds. So is that no later request
  brings the notice back, and that a preview which listed it is stale.
- That `GET /preview/:screen` picks the right day's loop, though it's proved to plan as an approval
  at that time would. A simulated building compares three screens with their previews, and with a
  plain list of notices, day by day (src/building.tests).
- The handlers, the JSON and the reading of `TIME_ZONE`. A simulated resident times what a screen
  shows through edits, approvals, take-downs, restarts, midnight, a new gap and a new time zone.
- Sign-in, removing a manager, screen keys, races, crashes and disk faults.
- The largest schedule, in test/largest.stet. A preview, an approval or a take-down takes a
  second or two at most. By hand, a take-down on an earlier build's data took up to 0.3 seconds.

## What's checked as it runs

- That only staff change drafts, at every write.
- That a manager is left, whenever one is removed.
- That a notice has at least one slide, whenever it's saved.
- That no two notices could be taken for rewordings of one, whenever a schedule is planned.
- That a take-down drops no notice for lack of room, on a screen and day where it had room before.
