// The stored data, and the rules that every change to it follows.
import time
import server/saved_state { Tx }
import server/store
import ./notices { Notice }
import ./screens { Screen }
import ./slides { Slide }

pub const manager_role = 1

// Loops refer to a notice's text by its edition, so new wording always gets a new one.
pub data Draft { notice: Notice, edition: Int, slides: List<Slide> }

pub data DraftIndexes { last_day: store.Index<time.Date> }

DraftIndexes is store.Indexes<Text, Draft> {
  fn add_keys(edit self, _id: Text, draft: Draft) { @last_day.add(draft.notice.last_day) }
}

pub type State {
  pub drafts: store.Table<Text, Draft, store.InMemory, DraftIndexes> = store.Table(),
  pub screens: store.Table<Text, Screen> = store.Table(),
  pub last_edition: Int = 0,
}

pub State is store.Tables

pub const database = saved_state.Database<State>.new()

pub State is saved_state.Stored {
  keeps_members = true

  fn rules(before: State, after: State, edit tx: Tx) {
    // A new table won't compile until it's listed here.
    State { drafts, screens, last_edition: _ } = after

    by_staff = drafts.all_changes(before.drafts, (_, _, _) => tx.user_id != "")
    tx.guard_rule("only staff change drafts", by_staff)

    is_manager = tx.role >= manager_role
    by_manager = screens.all_changes(before.screens, (_, _, _) => is_manager)
    tx.guard_rule("only the manager changes screens", by_manager)
  }
}
