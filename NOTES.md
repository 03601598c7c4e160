# Notes

## Open questions about the spec
- The build before this one guessed a screen's approved settings at its first take-down on old data,
  and saved the guess. That can't be told from settings that were approved, so such a screen gives
  room by it until the next approval. If you took a notice down on old data, please approve once.
- No-break spaces work as before, so in Chinese they join the whole runs on either side, and a run
  that's wider than a line may break at one. Should they hold just the characters beside them?
- A line of Chinese takes as much as fits, so it may end in an opening mark such as 「. Should that
  go to the next line?

## Rules that must always hold
1. I have time to read every slide: it stays up for its reading time, in whole seconds, and a change
   of loop never cuts it short.
2. I see the whole of a notice, with its slides in order.
3. Whenever I walk up to a screen, each urgent notice starts within the promised gap, even if the
   loop ends or changes while I wait.
4. A notice plays on its days, on the screens that its floors pass, and on no others.
5. No notice is left out unless the manager was told first and agreed, and an urgent one is never
   left out: no approval goes through that leaves it with no screen.
6. Nothing reaches a screen but what the manager previewed and approved.
7. A removed manager can do nothing, and the last manager is never removed.
8. When an approval's `takes_effect` comes, that screen is playing what the manager approved, unless
   they've approved again or taken a notice down.
9. What staff have done to a notice that the manager didn't choose never reaches a screen, and makes
   no difference to that approval.
10. An approved notice that the manager didn't choose keeps playing as approved, but for drops that
    they were shown and accepted.
11. Choosing every change gives the same schedule as a full approval.
12. From a take-down's `takes_effect` on, that screen never shows the notice.
13. A take-down that's refused changes no screen and no draft.
14. A take-down removes only that notice, and puts up nothing but approved notices that were dropped
    there and have no change waiting.
15. Every new slide has something to read, and a sentence that fits on one slide isn't split.

## Other rules
- A slide has the title, of up to 40 columns, and up to four lines of 32. A wide character counts as
  two. Line breaks are kept, and blank lines aren't.
- Spaces, characters with no width, U+2800 and Unicode's default-ignorable characters are invisible.
  A notice whose title or body has nothing else gets 400, naming the field. A line with nothing else
  is blank, even one that comes of wrapping. Such text that an earlier build saved still opens, and
  can be approved, reverted to or taken down.
- In a title or body, a tab counts as a space. The direction marks U+200E, U+200F and U+061C have no
  width and stay with their word, and one that stands alone in a body is left out. A screen's name
  can have neither.
- In a body, no-break spaces (U+00A0 or U+202F) between two words keep them on one line, and are
  shown as one plain space. If what's joined is wider than a line, or there's a plain space too, it
  breaks there like any other text. Two sentences that are joined this way count as one.
- A line may break before or after any Chinese or Japanese character or mark, and takes as much as
  fits. It doesn't break before closing punctuation, even at a space, or inside a number or a Latin
  word. Numbers include full-width ones, and times such as `9：30`. A piece that's wider than a line
  is cut where the line ends, and starts a new line first only after a space or a sentence.
- Other control characters, line and paragraph separators, direction overrides and a character
  that's piled over 16 columns wide are refused. The message names the first in that field, as in
  `U+0007`.
- A sentence is taken to end at a full stop, question mark or exclamation mark, unless a digit or a
  small letter comes next, or it's a common abbreviation, as in "Mr. Diaz" or "9 a.m. Tuesday".
  Digits or a single letter that begin a line, with a full stop (`.`, `。` or `।`), end none. They
  belong to the sentence after them, even if that's on the next line.
- A saved draft keeps its slides until it's saved again. If that changes them, an approved notice is
  `edited`, even with the same text.
- A body is at most 2,000 bytes, and floors run from -20 to 200. A building has at most 32 screens,
  and 100 notices that haven't ended. A notice whose last day has passed can't be saved.
- The manager sets one gap for each screen, and it holds for every urgent notice there.
- The gap runs from one start of a notice to its next. When a screen's gap is changed, the old one
  holds for the wait across that change. The new one holds from the start of any bridge, which is
  before `takes_effect`.
- A schedule can't be approved if a screen's urgent notices together take longer than its gap on any
  day, or if an urgent notice has no screen. A draft that isn't chosen is no part of the schedule,
  but an approved notice is, until a change to it is chosen.
- A routine notice may be dropped with the manager's consent, and urgent ones may play between two
  of its slides.
- Routine notices get room by their first day, and then by when they were drafted. They aren't
  reordered to squeeze one more in, and one is dropped only on the screens and days that lack room.
- If every routine notice fits without it, none that's short enough to play between urgent ones is
  interrupted.
- An approval covers the notices that are chosen, or all of them, and every screen's settings.
  Accepted drops have to be accepted again at each approval. An edit or a deletion changes no screen
  until it's approved, and a revert changes none.
- An id that's repeated in a choice counts once toward the 200, and `"only": null` is the same as
  leaving it out. A choice is refused for its size (400), then for an id (404), and then as `full`,
  all before its fingerprint is looked at.
- A notice is waiting as `edited` if its draft has ended and its approved version hasn't, since a
  full approval would take it down. So too if only its approved version has ended.
- A preview or an approval counts a notice as ended 16 seconds before its last midnight, since it
  can no longer change that day. Saving or reverting a draft goes by midnight itself, in the present
  `TIME_ZONE`.
- A notice can be taken down until its last midnight has come in both the present zone and the
  approved one. That's kept with each approved screen, so with none left only the present zone
  counts.
- A take-down approves nothing else (rule 6). It goes by each screen's settings and the time zone as
  they were last approved, and a screen that's been added since stays blank. An urgent notice that
  has lost its last screen doesn't hold it up.
- After a take-down, a dropped notice comes back on each screen and day where it fits without
  pushing out one that plays there, even one that an earlier take-down let back. So a long one may
  stay dropped while a later one plays.
- A dropped notice that's `edited` or `deleted` is passed over, but plays on wherever it does
  already. Once it's reverted, the next take-down can bring it back.
- An approval whose `only` names a notice that was taken down gets 404, and not `stale_preview`.
- A take-down gets 409 `needs_approval` if it would need a new drop, which takes a clock that's been
  set back. A waiting edit to a screen never holds it up.
- Deleting a screen takes effect at once, and ends its key, even if an urgent notice loses its last
  screen. The next preview reports that. A notice for the whole building is never reported as
  unreached while any screen is left, since the service has no list of the building's floors.
- An approval changes nothing for 15 seconds, and then waits for the loop's end, even for a new
  urgent notice. So does midnight wait for the loop's end, so a notice may start or stop one loop
  late, or two and any bridge after an approval just before midnight.
- A new urgent notice goes behind those that were already playing, and a reworded one keeps its
  place. If its longer wording would make another late, the screen first plays a *bridge*: one round
  of just the urgent notices that stay on, each in the shorter of its old and new wordings. That
  isn't previewed, and puts the new loop off by one gap at most.
- If a screen's loop changes between a preview and its approval, urgent notices may play in another
  order than was previewed, since those that are playing by then keep their places.
- A new `TIME_ZONE` applies to the screens from the next approval.
- Any member of staff may edit any draft, and a dismissed one's drafts stay.
- Removing a manager ends every unused invitation, whoever gave it. Those people stay on the list,
  and inviting them again gives a new code. Screen keys stay, so one that she kept still fetches a
  loop until it's replaced.
