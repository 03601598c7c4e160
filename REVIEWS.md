# Reviews

## 2027-01-09, at 116eb15

I ran the built server, and found one bug. It needs data from a build before take-downs.

### Bug: on old data, a waiting screen edit blocks a take-down if a floor's notice was dropped
Input, with the build at a081527:
1. Add the screen `{"name": "L", "urgent_gap_seconds": 20, "max_loop_seconds": 20}`.
2. Draft A, B, C, D and E: routine, body "Hi", from today for four days, each with `"floors": [1]`.
   Approve them with `accept_drops`, which drops E.
3. Edit the screen to `"max_loop_seconds": 60`, and don't approve that.
4. Start this build on the same data, and send `POST /notices/A/take_down` as the manager.

The right answer is 200, and A comes off. The ticket says that a take-down "works on data that's
already saved". NOTES.md allows 409 only if the gap, floors and longest loop that the saved loops
show don't give those loops. Here they show a gap of 20, floor 1 and 20 seconds, which do.

The program answers 409 `needs_approval`, and A plays on. The way out that it names, an approval
with `"only": []`, also approves the screen edit. The same steps give 200 and B, C, D, E if the
notices have no `floors`, if step 3 is left out, or if this build made the approval.

### For the owner to decide
README.md or NOTES.md allows each of these. I saw each happen, and it could hurt a user.
1. **On old data, a take-down can approve a screen edit.** A full screen for floor 1 is edited to
   floors 1 and 9, and that isn't approved. After the upgrade, taking a notice down puts a notice
   for floor 9 on it, against rule 6. One approval straight after upgrading avoids this and the bug.
2. **After a new `TIME_ZONE`, a notice that's playing may refuse to come down.** "Water", for today
   alone, was approved in UTC, and the server restarted in Asia/Tokyo, where it was tomorrow. The
   take-down got 409 `not_approved`, with over eight hours left to play. The preview didn't list it,
   even as withdrawn, though approving that preview removed it. On old data, a new zone that isn't
   approved gave 409 `needs_approval` even for a notice with days to run.
3. **A new urgent notice, or a take-down, can wait ten minutes.** With a gap of 20 and a loop of
   600 seconds that had just begun, both had `takes_effect` 600 seconds off. With the default
   settings the longest loop is 300 seconds.
4. **A notice can first appear after its last day.** A take-down 25 seconds before midnight made
   room for "Tonight", whose last day that was. It played from 26 to 66 seconds past midnight, and
   the new day's notice waited for it.
5. **A take-down doesn't always give the room in the usual order.** With A, B, Long (15 seconds,
   dropped) and C in a loop of 20, taking A down plays B, C. Every preview, even with `only=`, then
   shows B, Long. So the next approval of anything drops C. That drop is reported, but the report
   doesn't tell it from the old ones that have to be accepted again each time.
6. **Deleting an urgent notice's last screen gives no warning.** It gets 204, and only the next
   preview says so.
7. **A removed manager's screen key still fetches the loop**, until the key is replaced.

### What I tried, and found right
- 80 random buildings of 12 screens, with 755 take-downs among edits, deletions, reverts, choices
  and kills. Half began on the build at a081527. Today's loops matched a separate model in notices
  and wording, and kept their gap and length. Data from two still earlier builds worked too.
- Take-downs at seven moments around a real midnight, on old data and new. Ten settings of
  `TIME_ZONE` that it accepts, and notices in the year 2999.
- A stranger, a screen's key and staff on twelve routes. Replacing a manager, a repeated take-down,
  and 100 races of two take-downs with an edit, a revert and an approval.
- About 110,000 random titles and bodies of marks, joiners, emoji and wide text. None panicked, and
  none that was accepted lost a letter. Misspelt fields of a notice are refused.
- 32 screens and 100 notices, in five shapes. Each preview, approval and take-down took a second at
  most, and 30 take-downs at once took 3 seconds without holding up a screen's fetch.
- A journal that's cut in half, and a second server on the same data. Both refuse to start.
