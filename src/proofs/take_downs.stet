// Why a take-down leaves the state valid: each screen's revision is sound, however it was made.
part of take_downs

spec fn are_sound(revisions: Map<Text, Revision>, state: State, id: Str, now: Int) -> Bool {
  every screen_id, revision in revisions {
    revision.is_sound(id, state.program_of(screen_id), state.editions, now)
  }
}

spec fn has_revisions(
  after: store.Table<Text, Program>,
  before: store.Table<Text, Program>,
  revisions: Map<Text, Revision>,
) -> Bool {
  every screen_id: Text {
    after.row(screen_id)
      == if revisions.get(screen_id) is some(revision) {
        some(revision.program)
      } else {
        before.row(screen_id)
      }
  }
}

proof fn stays_valid(
  before: State,
  after: State,
  id: Str,
  revisions: Map<Text, Revision>,
  now: Int,
) {
  require before.is_valid(), are_sound(revisions, before, id, now)
  require has_forgotten(id, after, before),
    has_revisions(after.programs, before.programs, revisions)
  claim after.is_valid() and after.carries_on(before, now)

  prove after.has_text_for_programs()
}
