// The routes that say what a screen is playing.
import error
import format { Flat }
import json { Json }
import server/api_keys
import server/http { SignedIn }
import server/verbs { Verbs }
import ./loops { Loop }
import ./programs { Program }
import ./slides { Slide }
import ./state { database, Edition, State }

pub fn add_routes(edit router: http.Router<Text>) {
  router.read("GET /screens/:id/loop", (_: SignedIn<Text>, id: Str) => playing(id))

  // A screen's key works here and nowhere else.
  router.with(http.Options { caller_kinds: ["team_key"] }, group => group.read("GET /loop", fetch))
}

fn fetch(caller: SignedIn<Text>) -> Playing {
  playing(
    api_keys.team_of(database.members(), caller) else fail error.new(401, code: "key_revoked")
  )
}

data Playing {
  now: Moment,
  pass_started: Moment? = none,  // when the loop last began, or none if it's empty
  next_change: Moment? = none,
  loop_seconds: Int = 0,
  slides: List<ShownSlide> = [],
}

Playing is Json { writes_null = true }

fn playing(screen_id: Str) -> Playing {
  // The clock is read second, since an approval discards the loops that ended before it.
  state = database.state()
  now = Clock.now()
  if not state.screens.has(screen_id) { fail error.not_found() }

  state.programs.read(screen_id, program => playing_from(state, program, now)) else Playing { now }
}

fn playing_from(state: State, program: Program, now: Moment) -> Playing {
  second = now.seconds()
  next_change = program.next_change(second).map(at => Moment.from_seconds(at))
  period = program.period_at(second) else return Playing { now, next_change }
  Playing {
    now,
    pass_started: period.pass_start(second).map(at => Moment.from_seconds(at)),
    next_change,
    loop_seconds: period.cycle.seconds,
    slides: shown_slides(period.cycle, number => {
      state.editions.get(number) else panic("an approval saves each edition that it uses")
    }),
  }
}

// `part` counts from 1, so that a screen can show "2 of 3".
pub data ShownSlide is Json {
  notice: Text,
  is_urgent: Bool,
  part: Int,
  parts: Int,
  slide: Flat<Slide>,
}

pub fn shown_slides(cycle: Loop, edition_of: fn(Int) -> Edition) -> List<ShownSlide> {
  cycle.playlist().map(cue => {
    edition = edition_of(cue.edition)
    ShownSlide {
      notice: edition.notice,
      is_urgent: cycle.urgent.any(deck => deck.has(cue)),
      part: cue.part + 1,
      parts: edition.slides.size,
      slide: Flat(edition.slides[cue.part]),
    }
  })
}
