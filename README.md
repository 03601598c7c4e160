# Notices on the Lobby Screen

This is an HTTP service that runs the notice screens of one building. Residents glance at a screen
for only as long as the elevator takes, so the service gives every notice enough time to be read,
and brings urgent ones around often.

Staff draft notices, each with its days, its floors and its urgency. The property manager previews
the schedule that they would make, and approves it. Each screen then fetches what it is to play. If
there are too many notices, the preview says so before anything is left out.

## How it works

- A notice is split into **slides**, and each slide stays up for its reading time.
- A screen plays a **loop**, which is a list of slides that it shows over and over. It has a loop
  for each day, made of the notices for that day and for the floors whose residents pass it.
- **The gap** is the longest that anyone waits for an urgent notice to start again. The manager sets
  one gap for each screen, and also the longest that its loop may last. A loop that's longer than
  the gap has each urgent notice more than once.
- A routine notice that doesn't fit in a loop is **dropped** from it, if the manager agrees. Urgent
  notices are never dropped. If together they take longer than the gap, they **clash**.
- Staff work on a notice's **draft**, and screens play its **approved version**. So an edit or a
  deletion changes no screen until it's approved. The manager can approve every change or choose
  some, and can also **take a notice down** in one step, with no preview.
- After an approval or a take-down, screens get 15 seconds of **warning**. Each one then finishes
  its loop before it starts the new one, even if that has a new urgent notice.
- If an urgent notice's new wording is so much longer that another would come late, the screen first
  plays a **bridge**. That's a short loop, played once, of just the urgent notices that stay on.

## Run it

Build the service and start it. The first build takes a few minutes.

    stet build
    MANAGER_NAME=mia MANAGER_PASSWORD='a long password' TIME_ZONE=America/Chicago tmp/main

Then put a notice on a screen. Run this in another shell, which needs curl and jq.

    # Log in as the manager.
    url=http://127.0.0.1:8080
    token=$(curl -s $url/login --json '{"name": "mia", "password": "a long password"}' | jq -r .token)
    api() { route=$1; shift; curl -s "$url$route" -H "Authorization: Bearer $token" "$@"; }

    # Add a screen, get its key, and draft a notice.
    screen=$(api /screens --json '{"name": "Lobby"}' | jq -r .id)
    key=$(api /screens/$screen/key -X POST | jq -r .key)
    api /notices --json '{"title": "Water off", "body": "No water from 9 a.m. to noon.",
      "first_day": "2027-01-01", "last_day": "2099-12-31", "floors": [3, 4], "urgency": "urgent"}' |
      jq .status

    # Preview the schedule, and approve it by quoting the preview's fingerprint.
    preview=$(api /preview)
    echo "$preview" | jq .verdict
    api /approvals --json "$(echo "$preview" | jq '{fingerprint}')" | jq '.screens | length'

    # Wait out the warning, and fetch the loop as the screen would.
    sleep 16
    curl -s $url/loop -H "Authorization: Bearer $key" | jq -c '.slides[] | {title, lines, seconds}'

It prints the draft's status, the preview's verdict, the number of screens, and the loop's one
slide:

    "unapproved"
    "fits"
    1
    {"title":"Water off","lines":["No water from 9 a.m. to noon."],"seconds":5}

### Settings

| Variable | Default | What it does |
|-|-|-|
| `MANAGER_NAME`, `MANAGER_PASSWORD` | | Adds this manager. Each name is added only once |
| `TIME_ZONE` | UTC | Says when days begin. A new zone reaches the screens at the next approval |
| `HOST`, `PORT` | 127.0.0.1, 8080 | Says where to listen |
| `DATA` | `data` | Names the data folder |
| `REMOVE_MANAGER` | | Removes this manager |

One manager can't dismiss another by a request. To replace Mia, start with a new `MANAGER_NAME` and
password, and with `REMOVE_MANAGER=mia`. That removes her account and ends her sessions for good,
before any request is served. Staff, drafts, screen keys and the approved schedule stay, but unused
invitations have to be given again. A name that isn't a manager's is ignored, so the setting can
stay. If it's the same name as `MANAGER_NAME`, or would leave no manager, the service says so and
exits with 2.

## Routes

| Route | Who | What |
|-|-|-|
| `POST /login`, `POST /join` | anyone | `{name, password}` gives a token. `{code, password}` takes up an invitation |
| `POST /logout`, `PUT /password` | staff | The second takes `{old_password, password}` |
| `GET, POST /staff`, `DELETE /staff/:id` | manager | `{name}` gives an invitation's `code`, to hand over |
| `GET, POST /notices`, `GET, PUT, DELETE /notices/:id` | staff | Drafts, with their slides and `status`. The list takes `limit` and `from` |
| `POST /notices/:id/revert` | staff | Puts a draft back as it was last approved, even a deleted one |
| `POST /notices/:id/take_down` | manager | Takes an approved notice off every screen, and deletes its draft |
| `GET /screens`, `GET /screens/:id/loop` | staff | The screens, and what one is playing |
| `POST /screens`, `PUT, DELETE /screens/:id` | manager | Sets screens up |
| `POST /screens/:id/key` | manager | Gives a screen a new `key`, which ends its old one |
| `GET /preview` | staff | The report on the drafts, or with `only=id1,id2` on just those changes |
| `GET /preview/:screen?day=2027-03-01` | staff | The loop that the drafts would give on that day. It takes `only` too |
| `POST /approvals` | manager | `{fingerprint, accept_drops, only}` approves that report |
| `GET /loop` | a screen | Its loop and next change |
| `GET /healthz` | anyone | Whether the server is up |

The manager may do all that staff may. An error is `{"error": code, "message": text}`. NOTES.md has
the finer rules, such as where lines break and which notice is dropped first.

### Notices
A notice has a `title`, a `body` of up to 2,000 bytes, a `first_day` and a `last_day`. Its `floors`
run from -20 to 200, and may be left out for the whole building. Its `urgency` is `routine` (the
default) or `urgent`. A title or body with nothing visible gets 400. There can be at most 100 drafts
that haven't ended, and one more gets 409 `full`, even if it comes of a revert.

A revert changes no screen. It gets 404 unless the id has a draft, or an approved version that
hasn't ended. It gets 409 `not_approved` if there's a draft but no such version.

### Screens
A building can have 32 screens. Each has a `name`, and the `floors` whose residents pass it (all, if
that's left out). Its gap is `urgent_gap_seconds` (60 by default), and its longest loop is
`max_loop_seconds` (300). Both may be from 20 to 600, but the gap can't be the longer of the two.

A screen's player shows the `slides` in order, over and over, each for its `seconds`, counting from
`pass_started`. It fetches again at `next_change`, and every 10 seconds to hear of approvals and
take-downs. `now` is the server's clock.

### Previews and approvals
A preview's report lists the `notices` that are to play, and those that are to be `withdrawn`. For
each screen it has `stretches` of days, each with its load, the routine notices that would be
`dropped` and any urgent ones that are `clashing`. `unreached` lists a notice's floors that no
screen serves. The report's `verdict` is the first of these that applies:

| Verdict | What it means, and what to do |
|-|-|
| `urgent_clash` | Urgent notices clash on some day. Edit them or the screen first |
| `urgent_unreached` | No screen at all would carry an urgent notice. Edit it or the screens first |
| `drops_notices` | A routine notice is dropped or has no screen, or any notice misses some of its floors. Approve it with `"accept_drops": true` |
| `fits` | Nothing is left out |

An approval quotes the report's `fingerprint`, and gets 409 `stale_preview` if the report has
changed since. One that the verdict refuses gets 409 with that code. The reply says when the
approval `takes_effect` on each screen. That's when the approved loop starts, after any bridge, or
the end of the warning if the loop is unchanged.

A clash on any day refuses that screen's preview for every day: `GET /preview/:screen` gets 409
`urgent_clash`, even for a day that has no clash. To see it, leave the clashing drafts out by
`only`.

### Choosing changes
`only` gives the approved schedule, with just those notices added, altered or withdrawn. The others
stay as they were last approved, whatever staff do to their drafts, and that never makes the preview
stale. Every screen's settings go with any approval, so `only=` or `[]` approves those alone. Send
the approval the same ids as the preview, in any order.

The report's `waiting` lists the changes that are left out, in the order that they were first
drafted. Each has an `id`, a `title`, an `urgency` and a `status`, which is `unapproved`, `edited`
or `deleted`.

Over 200 different ids get 400, and an unknown one gets 404, as for a revert. A schedule that would
have over 100 notices that haven't ended gets 409 `full`.

### Take-downs
A take-down needs no body and no preview, and its reply is like an approval's. Dropped notices get
the room that it leaves, but never at the cost of one that's playing, and not while they're `edited`
or `deleted`. It approves no other change, to a draft, a screen or the time zone. Afterwards the id
is unknown.

It gets 404 and 409 `not_approved` as a revert does, except that an approved version has ended only
once it has in both the present time zone and the approved one. It gets 409 `needs_approval` if it
can't keep to what was approved, which an approval with `"only": []` mends.

## Limits

- **A stalled disk.** The 15 seconds of warning count from when an approval or a take-down is
  planned. If saving it takes over 5, a screen may hear late and cut one slide short.
- **A wrong clock.** If the clock is set back to before the loop began, a screen may be blank until
  that time comes again, or until the next approval.
- **Where a sentence ends is a guess.** A step's number, which is digits or a single letter that
  begin a line and have a full stop, stays with the sentence after it. Elsewhere, "12 W. Elm St." or
  "Ask J. Smith" may be parted between two slides.
- **A no-break space may break in Chinese.** It joins the whole runs of text on either side, so if
  together they're wider than a line, the line may break at it.
- **A line may end in an opening mark,** such as 「, since a line of Chinese or Japanese takes as
  much as fits.
- **Old data,** which was approved before the service had take-downs, doesn't record the settings or
  the time zone that were approved. One approval, even with `"only": []`, ends all three of these
  limits.
  - A take-down gives no room. The notice comes off, the others play on their days with the same
    gap, and nothing comes back.
  - While a new `TIME_ZONE` waits, a take-down is refused if the notice has ended in that zone,
    though it may still be playing.
  - The first build that had take-downs guessed a screen's settings when it took a notice down on
    old data, and saved the guess as if it were approved. Later take-downs give room by that guess.

## What's proved

`stet prove` shows that these hold for every input. The next section says where the proofs stop.

**Residents can read what they see.**
- Every slide that a screen is sent is approved text. It stays up for at least 5 seconds, and long
  enough to allow 2 seconds for looking up and one for every 15 columns of text.
- A new slide is never empty, and each of its lines has a visible character.
- A loop plays to its end before another starts.
- A screen is told when its loop will next change, and only an approval or a take-down moves that
  time. No request alters the next 15 seconds, except one that deletes the screen.

**Urgent notices come around in time.**
- Whenever someone walks up, each urgent notice in the loop starts within the gap and plays to its
  end, even if the loop starts over meanwhile.
- The same holds when the loop changes, for a notice that's urgent in both loops, even if it has
  been reworded.

**An approved schedule has the right notices, on every screen and every day to come.**
- A day's loop has the notices for that day and that screen's floors, less the routine ones that the
  report drops. It has nothing else. Each is whole, word for word, with its slides in order.
- A loop keeps the screen's gap, and is no longer than its longest loop.
- A day's loop never starts before that day, and plays until the day is over. Today's is playing
  when `takes_effect` comes, and starts just then unless it was playing already.
- A later day's loop is at most `max_loop_seconds` late. That counts from its midnight, or from a
  second after `takes_effect` if that's later.
- A bridge has only today's urgent notices, in their old or new wording.

**The report tells the truth.**
- It lists every notice that's to play, every approved one that's to be withdrawn, and every one
  that has no screen or lists a floor that has none.
- Each day that has notices is in exactly one stretch. That stretch is right about how many there
  are, how long they take and which are dropped.
- The verdict follows the table above. It never says `fits` when something is left out.

**The manager decides what plays.**
- Only an approval or a take-down puts anything on a screen. Only the manager can make one, or
  change a screen's settings.
- An approval with a valid choice goes through exactly when it quotes the report's fingerprint, no
  urgent notices clash or lack a screen, and any drops are accepted. It saves the very loops that
  the report was about.
- It makes each chosen change, leaves every other notice as it was approved, and alters no draft.
- Approved slides are never altered, so new wording needs a new approval.
- A revert that succeeds makes the draft just what was approved, and changes nothing else.

**Changes that aren't chosen make no difference.**
- What staff do to an unchosen notice affects neither the loops nor whether the choice is refused.
  In the report it affects only `waiting`, which names exactly the changes that are left out.
- Choosing every change gives each notice the same text, slides, days, floors and urgency as a full
  approval does.
- A choice of up to 200 ids is refused exactly when one is unknown, or the schedule would have over
  100 notices.

**A notice that's taken down stays off.**
- The reply names every screen. From a screen's `takes_effect` on, the schedule that's saved for it
  has no slide of the notice.
- A take-down goes through only for an approved version that's still running or to come, in the
  present time zone or the approved one. It removes that version and the draft, and alters no other
  notice and no screen's settings.
- A take-down that's refused changes nothing.
- On old data, a loop that the notice is taken out of gains no slide.

### Where the proofs stop
- What's proved of an approved schedule isn't proved of the one that a take-down saves.
- The proofs cover data that this build has written, starting from an empty store. Data that an
  earlier build saved, or that was edited by hand, is taken on trust.
- The times at which loops start are proved on two conditions: that the time zone never skips a day
  or goes back to one, and that today's date is worked out rightly. Both are tested in every zone,
  at each change of its clocks until 2037.
- A report goes by the present `TIME_ZONE`. Until a new zone is approved, a screen may still play a
  notice that the report takes to have ended.
- The proofs end at a reply's values, before they're written as JSON. They trust the clock and the
  store, and say nothing of a request that panics.
- They treat a change as instant. So a screen hears of one in time only if it's saved within 5
  seconds.

## What's only tested

`stet test --scripts` tries these on examples, on random input and in simulations.

- **Text.** Slides hold all of a notice's text and fit the screen. Sentences stay whole, steps keep
  their numbers, joined words stay together, and Chinese and Japanese break in the right places. The
  tests also cover which characters are invisible or refused, and the message that names one.
- **Room.** Urgent notices clash only if they outlast the gap, and a routine notice is dropped only
  when it can't fit after those ahead of it. A bridge plays just once.
- **Previews.** A changed report has another fingerprint, a stretch has the right `loop_seconds`,
  and `GET /preview/:screen` picks the right day's loop. A simulated building compares three screens
  with their previews, day by day.
- **Choices and reverts.** Choosing every change gives the same report as a full approval. The tests
  also cover the order and the fields of `waiting`, the reading of `only` with its limit of 200, and
  when a revert is refused.
- **Take-downs.** One goes through whenever it should, by the date in the approved time zone, and
  takes effect soon. The other notices play on, whole and on their days and screens, with the
  approved gap and longest loop. The room goes in the usual order to dropped notices that have no
  change waiting. No later request brings the notice back, and a preview that listed it is stale.
- **The whole service.** A simulated resident times what a screen shows through edits, approvals,
  take-downs, restarts, midnight, a new gap and a new time zone. Other tests cover the JSON, signing
  in, removing a manager, screen keys, races, crashes and disk faults.
- **Size.** test/largest.stet runs the largest schedule. A preview, an approval or a take-down of it
  takes a second or two at most.

## What's checked as it runs

The service checks these rules each time, and refuses to go on with a change that would break one.

- Only staff change drafts.
- A manager is left whenever one is removed.
- A notice that's saved has at least one slide.
- No two notices in a schedule could be taken for rewordings of each other.
- A take-down drops no notice for lack of room, on a screen and day where it had room before.
