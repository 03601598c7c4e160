// Helpers for the tests that work on a State, with no server.
import ./loops { Loop }
import ./notices { Notice }
import ./samples { march, sample_notice, zone_named }
import ./screens { Screen }
import ./slides
import ./state { State, Version }

pub const lobby = Screen {
  name: "Lobby",
  floors: some(Set.of([1])),
  urgent_gap_seconds: 20,
  max_loop_seconds: 23,
}

pub fn noon() -> Int { (march(1).start_of_day() + 12h).seconds() }

// A notice's id is its edition.
pub fn add_draft(edit state: State, posted: Notice) {
  edition = state.last_edition
  state.last_edition += 1
  draft = Version { notice: posted, edition, slides: slides.split(posted.title, posted.body) }
  state.drafts.put("{edition}", draft)
}

pub fn loop_at(state: State, screen: Str, at: Int) -> Loop {
  program = state.programs.get(screen) else panic("it has been approved")
  (program.period_at(at) else panic("it's playing")).cycle
}

pub fn ids_in(cycle: Loop) -> Set<Text> { Set.of(cycle.playlist().map(cue => "{cue.edition}")) }

pub type Slot = Int where 0 <= it <= 7
type DayOfMarch = Int where 1 <= it <= 4
type Letters = Int where 1 <= it <= 200
pub data Posting { letters: Letters, days: [DayOfMarch; 2], is_upstairs: Bool }

// Drafts eight notices for two screens that seldom have room for them. The first two are urgent.
pub fn crowded_building(postings: [Posting; 8]) -> State {
  var state = State {}
  state.screens.put("lobby", Screen { ..lobby, max_loop_seconds: 45 })
  state.screens.put("stairs", Screen { ..lobby, floors: none, urgent_gap_seconds: 23 })
  for slot, Posting { letters, days, is_upstairs } in postings {
    add_draft(
      edit state,
      sample_notice(
        body: if slot < 2 { "Hi" } else { "x".repeat(letters) },
        first: min(days[0], days[1]),
        last: max(days[0], days[1]),
        floors: if is_upstairs { some(Set.of([9])) } else { none },
        urgency: if slot < 2 { :urgent } else { :routine },
      ),
    )
  }

  state
}

pub fn midnight_before(number: Int, time_zone: Str) -> Int {
  zone_named(time_zone).start_of_day(march(number)).seconds()
}
