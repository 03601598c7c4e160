# Notices on the Lobby Screen

An HTTP service for one building. Staff draft notices, and it splits them into timed slides and
builds a loop for each screen, for every day to come. The manager previews that schedule, with any
overloads, and approves it. Each screen fetches its loop and the time of its next change.

## Run it

    stet build
    MANAGER_NAME=mia MANAGER_PASSWORD='a long password' TIME_ZONE=America/Chicago tmp/main

The manager's account is made at the first start. Days begin at midnight in `TIME_ZONE` (UTC if it
isn't set). `HOST` and `PORT` default to 127.0.0.1 and 8080, and `DATA`, the data folder, to `data`.

In another shell, with curl and jq:

    url=http://127.0.0.1:8080
    token=$(curl -s $url/login --json '{"name": "mia", "password": "a long password"}' | jq -r .token)
    api() { path=$1; shift; curl -s "$url$path" -H "Authorization: Bearer $token" "$@"; }

    screen=$(api /screens --json '{"name": "Lobby"}' | jq -r .id)
    key=$(api /screens/$screen/key -X POST | jq -r .key)
    api /notices --json '{"title": "Water off", "body": "No water from 9 a.m. to noon.",
      "first_day": "2027-01-01", "last_day": "2099-12-31", "floors": [3, 4], "urgency": "urgent"}'

    preview=$(api /preview); echo "$preview" | jq .
    api /approvals --json "$(echo "$preview" | jq '{fingerprint}')"
    sleep 16; curl -s $url/loop -H "Authorization: Bearer $key" | jq .

## Routes

| Route | Who | What |
|-|-|-|
| `POST /login`, `POST /join` | anyone | `{name, password}` gives a token. `{code, password}` takes up an invitation |
| `POST /logout`, `PUT /password` | staff | The second takes `{old_password, password}` |
| `GET, POST /staff`, `DELETE /staff/:id` | manager | `{name}` gives an invitation's `code`, to hand over |
| `GET, POST /notices`, `GET, PUT, DELETE /notices/:id` | staff | Drafts, with their slides and `status`. The list takes `limit` and `from` |
| `GET /screens`, `GET /screens/:id/loop` | staff | The screens, and what one is playing |
| `POST /screens`, `PUT, DELETE /screens/:id` | manager | Sets screens up |
| `POST /screens/:id/key` | manager | Gives a screen a new `key`, which ends its old one |
| `GET /preview` | staff | The report on the drafts |
| `GET /preview/:screen?day=2027-03-01` | staff | The loop that the drafts would give on that day |
| `POST /approvals` | manager | `{fingerprint, accept_drops}` approves that report |
| `GET /loop` | a screen | Its loop and next change |
| `GET /healthz` | anyone | Whether the server is up |

The manager may do all that staff may. An error is `{"error": code, "message": text}`.

- **A notice** has a `title`, a `body`, a `first_day` and a `last_day`. Its `floors` may be left out
  for the whole building, and its `urgency` is `routine` (the default) or `urgent`.
- **A screen** has a `name`, and the `floors` whose residents pass it (all, if that's left out). Each
  urgent notice starts at least every `urgent_gap_seconds` (60), and a loop lasts at most
  `max_loop_seconds` (300). Both may be from 20 to 600.
- **The report** lists the `notices` and those `withdrawn`. For each screen it has `stretches` of
  days, each with its load, the routine notices that would be `dropped` and any urgent ones that are
  `clashing`. `unreached` lists a notice's floors that no screen serves. Its `verdict` is `fits`,
  `drops_notices` (approve it with `"accept_drops": true`) or `urgent_clash` (edit the notices or the
  screen first). If the report has changed since, an approval gets 409 `stale_preview`.
- **A screen's player** shows the `slides` in order, over and over, each for its `seconds`, counting
  from `pass_started`. It fetches again at `next_change`, and every 10 seconds to hear of approvals.
  `now` is the server's clock.

## What's proved

- Each slide is given at least 5 seconds: 2 to look up, and one for every 15 columns of text.
- A loop holds each of its notices whole, with the slides in order and at their full time, and it's
  no longer than the screen's limit.
- Whenever someone walks up, each urgent notice starts within the gap, and plays to its end. That
  holds across the loop's end, and across a change of loop for a notice that's urgent in both.
- A loop only gives way to another at its end, so no slide is cut short.
- Of the notices picked for a screen, a day's loop has only those due that day. It has every urgent
  one, and each routine one is either in it or reported as dropped.
- An approval goes through exactly when it quotes the report's fingerprint, no urgent notices clash,
  and any drops are accepted. Only the manager can change what a screen plays.

## What's only tested

- That the slides hold all of a notice's text and fit the screen.
- Picking a screen's notices by floor, finding the days on which its loop changes, and time zones.
- That an approval carries on from the loop that's playing, and gives 15 seconds' warning.
- That a routine notice is dropped only when it can't fit after those ahead of it.
- The code between those proved parts and the JSON. A simulated resident watches a screen through
  edits, approvals, restarts and midnight, and times what they see.
- Sign-in, screen keys, races, crashes and disk faults.
- The largest schedule, in test/largest.stet. Its preview and approval each take under a second.

That approved text never changes is checked at every write.
