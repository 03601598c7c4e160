// What a take-down makes of one screen. replanning.stet makes one in the usual way, and
// old_data.stet for a screen that has no agreement.
import ./agreements { Agreement }
import ./programs { Program }
import ./state { Editions, has_all_text, never_shows }

// What the screen is to play once the notice is down, and on what terms, if it has any saved.
pub data Revision { program: Program, agreement: Agreement?, takes_effect: Int }

// Rule 10: it carries on from the `current` program, and then never shows the notice.
pub spec fn Revision.is_sound(
  self,
  id: Str,
  current: Program,
  editions: Editions,
  now: Int,
) -> Bool {
  opaque
  @program.carries_on(current, now)
    and never_shows(@program, editions, id, @takes_effect)
    and (not has_all_text(editions, current) or has_all_text(editions, @program))
}
