# Notes

## Rules that must always hold
The code's comments cite these by number. "I" is a resident.

1. I have time to read every slide: it stays up for its reading time, in whole seconds, and a change
   of loop never cuts it short.
2. I see the whole of a notice, with its slides in order.
3. Whenever I walk up to a screen, each urgent notice starts within the promised gap, even if the
   loop ends or changes while I wait.
4. A notice plays on its days, on the screens that its floors pass, and on no others.
5. No notice is left out unless the manager was told first and agreed, and an urgent one is never
   left out: no approval goes through that leaves it with no screen.
6. Nothing reaches a screen but what the manager previewed and approved.
7. A removed manager can do nothing, and the last manager is never removed.
8. When an approval's `takes_effect` comes, that screen is playing what the manager approved, unless
   they've approved again or taken a notice down.
9. An approval makes the changes that the manager chose, and no others. Any other notice keeps
   playing as it was approved, but for drops that they were shown and accepted, and what staff have
   done to it makes no difference. Choosing every change gives the same schedule as a full approval.
10. A take-down removes only its notice, which a screen never shows from its `takes_effect` on. It
    puts up nothing but approved notices that were dropped there and have no change waiting. One
    that's refused changes no screen and no draft.
11. Every new slide has something to read, and a sentence that fits on one slide isn't split.

## Other rules

### A notice's text
- A slide has the title, of up to 40 columns, and up to four lines of 32. A wide character counts as
  two. Line breaks are kept, and blank lines aren't.
- Spaces, characters with no width, U+2800 and Unicode's default-ignorable characters are invisible.
  A line with nothing else is blank, even one that comes of wrapping. A title or body with nothing
  else is refused by its field's name, but one that an earlier build saved still opens, and can be
  approved, reverted to or taken down.
- In a title or body, a tab counts as a space. The direction marks U+200E, U+200F and U+061C have no
  width and stay with their word, and one that stands alone in a body is left out. A screen's name
  can have neither.
- Other control characters, line and paragraph separators, direction overrides and a character
  that's piled over 16 columns wide are refused. The message names the first in that field, as in
  `U+0007`.
- In a body, no-break spaces (U+00A0 or U+202F) between two words keep them on one line, and are
  shown as one plain space. If what's joined is wider than a line, or there's a plain space too, it
  breaks there like any other text. Two sentences that are joined this way count as one.
- A line may break before or after any Chinese or Japanese character or mark, and takes as much as
  fits. It doesn't break before closing punctuation, even at a space, or inside a number or a Latin
  word. Numbers include full-width ones, and times such as `9：30`. A piece that's wider than a line
  is cut where the line ends, and starts a new line first only after a space or a sentence.
- A sentence is taken to end at a full stop, question mark or exclamation mark, unless a digit or a
  small letter comes next, or it's a common abbreviation, as in "Mr. Diaz" or "9 a.m. Tuesday". A
  step's number may have any of the full stops `.`, `。` and `।`, and belongs to the sentence after
  it, even if that's on the next line.
- A saved draft keeps its slides until it's saved again. If that changes them, an approved notice is
  `edited`, even with the same text.

### When a notice has ended
- A notice ends at its last midnight in the present `TIME_ZONE`, and can't be saved or reverted to
  after that. A preview or an approval counts it as ended 16 seconds sooner, since it can no longer
  change that day. A take-down can go by the approved zone only while an approved screen is left.

### Loops
- The gap runs from one start of a notice to its next. When a screen's gap is changed, the old one
  holds for the wait across that change. The new one holds from the start of any bridge, which is
  before `takes_effect`.
- Routine notices get room by their first day, and then by when they were drafted. They aren't
  reordered to squeeze one more in, and one is dropped only on the screens and days that lack room.
- Urgent notices may play between two slides of a routine one. But if every routine notice fits
  without that, none that's short enough to play between urgent ones is interrupted.
- A new urgent notice goes behind those that are playing when it's approved, even if the preview had
  another order, and a reworded one keeps its place. A bridge has each in the shorter of its old and
  new wordings. It isn't previewed, and puts the new loop off by one gap at most.
- Midnight waits for the loop's end, as an approval does. So a notice may start or stop one loop
  late, or two and any bridge after an approval just before midnight.

### Approvals
- Accepted drops have to be accepted again at each approval.
- A choice is refused for its size (400), then for an id (404), and then as `full`, all before its
  fingerprint is looked at. So one that names a notice which was taken down gets 404, and not
  `stale_preview`. A repeated id counts once, and `"only": null` is the same as leaving it out.
- A notice is waiting as `edited` if just one of its draft and its approved version has ended, since
  a full approval would take it down or put it up.

### Take-downs
- A take-down goes by each screen's settings and the time zone as they were last approved, and a
  screen that's been added since stays blank. Neither an edit to a screen nor an urgent notice that
  has lost its last screen holds it up. It gets `needs_approval` if it would need a new drop, which
  takes a clock that's been set back.
- A dropped notice comes back on each screen and day where it fits without pushing out one that
  plays there, even one that an earlier take-down let back. So a long one may stay dropped while a
  later one plays. One that's `edited` or `deleted` is passed over, but plays on wherever it does
  already, and the first take-down after its revert can bring it back.

### Screens and staff
- Deleting a screen takes effect at once, and ends its key, even if an urgent notice loses its last
  screen. The next preview reports that. A notice for the whole building is never reported as
  unreached while any screen is left, since the service has no list of the building's floors.
- Any member of staff may edit any draft, and a dismissed one's drafts stay.
- Removing a manager ends every unused invitation, whoever gave it. Those people stay on the list,
  and inviting them again gives a new code. A screen's key that she kept still fetches its loop
  until it's replaced.
