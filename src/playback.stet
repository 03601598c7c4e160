// The routes that say what a screen is playing.
import error
import format { Flat }
import json { Json }
import server/api_keys
import server/http { SignedIn }
import server/verbs { Verbs }
import ./loops { Cue, Loop, joined, played }
import ./programs { Program }
import ./slides { Slide }
import ./state { database, Edition, State, has_text_for }

pub fn add_routes(edit router: http.Router<Text>) {
  router.read("GET /screens/:id/loop", (_: SignedIn<Text>, id: Str) => playing(id))

  // A screen's key works here and nowhere else.
  router.with(http.Options { caller_kinds: ["team_key"] }, group => group.read("GET /loop", fetch))
}

fn fetch(caller: SignedIn<Text>) -> Playing {
  playing(
    api_keys.team_of(database.members(), caller) else fail error.new(401, code: "key_revoked")
  )
}

data Playing {
  now: Moment,
  pass_started: Moment? = none,  // when the loop last began, or none if it's empty
  next_change: Moment? = none,
  loop_seconds: Int = 0,
  slides: List<ShownSlide> = [],
}

Playing is Json { writes_null = true }

fn playing(screen_id: Str) -> Playing {
  // The clock is read second, since an approval or a take-down discards the loops that have ended.
  state = database.state()
  now = Clock.now()
  playing_at(state, screen_id, now)
}

fn playing_at(state: State, screen_id: Str, now: Moment) -> Playing {
  claim succeeds == (state.screens.row(screen_id) is not none)
  claim if succeeds {
    result.now == now and result.tells(state.program_of(screen_id), state)
  }

  // Rule 1, from the resident's side.
  claim if succeeds and state.is_valid() {
    (every shown in result.slides { shown.slide.value.can_be_read() })
      and result.slides.sum(shown => shown.slide.value.seconds) == result.loop_seconds
  }

  if not state.screens.has(screen_id) { fail error.not_found() }

  reply = state.programs.read(screen_id, program => playing_from(state, program, now))
    else Playing { now }
  proof {
    if state.is_valid() and state.program_of(screen_id).playing(now.seconds()) is some(period) {
      slides_keep_time(reply.slides, period.cycle, state)
    }
  }

  reply
}

// The reply has the loop that the program has for this time, when it last began, and the next
// change.
spec fn Playing.tells(self, program: Program, state: State) -> Bool {
  second = @now.seconds()
  program.changes_next_at(second, @next_change.map(at => at.seconds()))
    and if program.playing(second) is some(period) {
      are_shown(@slides, period.cycle, state)
        and @loop_seconds == period.cycle.seconds
        and if @pass_started is some(began) {
          period.has_pass(began.seconds(), second)
        } else {
          @loop_seconds == 0
        }
    } else {
      @slides.is_empty() and @loop_seconds == 0 and @pass_started is none
    }
}

// Rules 1 to 3: there's a slide for each of the loop's cues, in order, with the approved text.
pub spec fn are_shown(slides: [ShownSlide], cycle: Loop, state: State) -> Bool {
  cues = played(cycle.urgent, cycle.rounds)
  slides.size == cues.size and every at, cue in cues {
    state.editions.row(cue.edition) is some(edition) and slides[at].shows(cue, edition, cycle)
  }
}

pub spec fn ShownSlide.shows(self, cue: Cue, edition: Edition, cycle: Loop) -> Bool {
  @notice == edition.notice
    and @is_urgent == joined(cycle.urgent).has(cue)
    and @part == cue.part + 1
    and @parts == edition.slides.size
    and edition.slides.get(cue.part) == some(@slide.value)
}

// Each slide lasts just as long as its cue, so what's proved of cues holds of what a screen shows.
pub proof fn slides_keep_time(slides: [ShownSlide], cycle: Loop, state: State) {
  require state.is_valid(), has_text_for(state.editions, cycle), are_shown(slides, cycle, state)
  claim slides.map(shown => Int(shown.slide.value.seconds))
    == played(cycle.urgent, cycle.rounds).map(cue => Int(cue.seconds))
  claim slides.sum(shown => shown.slide.value.seconds) == cycle.seconds
  claim every shown in slides { shown.slide.value.can_be_read() }

  loops.played_length(cycle.urgent, cycle.rounds)
}

fn playing_from(state: State, program: Program, now: Moment) -> Playing {
  claim result.now == now and result.tells(program, state)

  second = now.seconds()
  next_change = program.next_change(second).map(at => Moment.from_seconds(at))
  period = program.period_at(second) else return Playing { now, next_change }

  // The code looks for a cue notice by notice, and the claim among all the urgent slides at once.
  prove every cue: Cue {
    period.cycle.urgent.any(deck => deck.has(cue)) == joined(period.cycle.urgent).has(cue)
  }

  Playing {
    now,
    pass_started: period.pass_start(second).map(at => Moment.from_seconds(at)),
    next_change,
    loop_seconds: period.cycle.seconds,
    slides: shown_slides(period.cycle, number => {
      state.editions.get(number) else panic("an approval saves each edition that it uses")
    }),
  }
}

// `part` counts from 1, so that a screen can show "2 of 3".
pub data ShownSlide is Json {
  notice: Text,
  is_urgent: Bool,
  part: Int,
  parts: Int,
  slide: Flat<Slide>,
}

pub fn shown_slides(cycle: Loop, edition_of: fn(Int) -> Edition) -> List<ShownSlide> {
  cycle.playlist().map(cue => {
    edition = edition_of(cue.edition)
    ShownSlide {
      notice: edition.notice,
      is_urgent: cycle.urgent.any(deck => deck.has(cue)),
      part: cue.part + 1,
      parts: edition.slides.size,
      slide: Flat(edition.slides[cue.part]),
    }
  })
}
