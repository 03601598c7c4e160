# Reviews

## 2027-01-09, at 116eb15

I ran the built server, and found one bug. It needs data from a build before take-downs.

### Bug: on old data, a waiting screen edit blocks a take-down if a floor's notice was dropped
Input, with the build at a081527:
1. Add the screen `{"name": "L", "urgent_gap_seconds": 20, "max_loop_seconds": 20}`.
2. Draft A, B, C, D and E: routine, body "Hi", from today for four days, each with `"floors": [1]`.
   Approve them with `accept_drops`, which drops E.
3. Edit the screen to `"max_loop_seconds": 60`, and don't approve that.
4. Start this build on the same data, and send `POST /notices/A/take_down` as the manager.

The right answer is 200, and A comes off. The ticket says that a take-down "works on data that's
already saved". NOTES.md allows 409 only if the gap, floors and longest loop that the saved loops
show don't give those loops. Here they show a gap of 20, floor 1 and 20 seconds, which do.

The program answers 409 `needs_approval`, and A plays on. The way out that it names, an approval
with `"only": []`, also approves the screen edit. The same steps give 200 and B, C, D, E if the
notices have no `floors`, if step 3 is left out, or if this build made the approval.

### For the owner to decide
README.md or NOTES.md allows each of these. I saw each happen, and it could hurt a user.
1. **On old data, a take-down can approve a screen edit.** A full screen for floor 1 is edited to
   floors 1 and 9, and that isn't approved. After the upgrade, taking a notice down puts a notice
   for floor 9 on it, against rule 6. One approval straight after upgrading avoids this and the bug.
2. **After a new `TIME_ZONE`, a notice that's playing may refuse to come down.** "Water", for today
   alone, was approved in UTC, and the server restarted in Asia/Tokyo, where it was tomorrow. The
   take-down got 409 `not_approved`, with over eight hours left to play. The preview didn't list it,
   even as withdrawn, though approving that preview removed it. On old data, a new zone that isn't
   approved gave 409 `needs_approval` even for a notice with days to run.
3. **A new urgent notice, or a take-down, can wait ten minutes.** With a gap of 20 and a loop of
   600 seconds that had just begun, both had `takes_effect` 600 seconds off. With the default
   settings the longest loop is 300 seconds.
4. **A notice can first appear after its last day.** A take-down 25 seconds before midnight made
   room for "Tonight", whose last day that was. It played from 26 to 66 seconds past midnight, and
   the new day's notice waited for it.
5. **A take-down doesn't always give the room in the usual order.** With A, B, Long (15 seconds,
   dropped) and C in a loop of 20, taking A down plays B, C. Every preview, even with `only=`, then
   shows B, Long. So the next approval of anything drops C. That drop is reported, but the report
   doesn't tell it from the old ones that have to be accepted again each time.
6. **Deleting an urgent notice's last screen gives no warning.** It gets 204, and only the next
   preview says so.
7. **A removed manager's screen key still fetches the loop**, until the key is replaced.

### What I tried, and found right
- 80 random buildings of 12 screens, with 755 take-downs among edits, deletions, reverts, choices
  and kills. Half began on the build at a081527. Today's loops matched a separate model in notices
  and wording, and kept their gap and length. Data from two still earlier builds worked too.
- Take-downs at seven moments around a real midnight, on old data and new. Ten settings of
  `TIME_ZONE` that it accepts, and notices in the year 2999.
- A stranger, a screen's key and staff on twelve routes. Replacing a manager, a repeated take-down,
  and 100 races of two take-downs with an edit, a revert and an approval.
- About 110,000 random titles and bodies of marks, joiners, emoji and wide text. None panicked, and
  none that was accepted lost a letter. Misspelt fields of a notice are refused.
- 32 screens and 100 notices, in five shapes. Each preview, approval and take-down took a second at
  most, and 30 take-downs at once took 3 seconds without holding up a screen's fetch.
- A journal that's cut in half, and a second server on the same data. Both refuse to start.

## 2027-01-09, second review, at 47d0a48

I looked where the review above didn't: at later days, real notices' text, accounts, the clock and
the disk. I found one small bug. The code hasn't changed since that review, so its bug stands too.

### Bug: a Chinese sentence with spaces is split needlessly, and can leave a slide of just "。"
Input: a notice with the title `停水` and this body. It's one sentence of 98 columns, with spaces
around its numbers, as Chinese is often typed.

    1 月 12 日上午九点至下午五点因管道维修全楼停水，请拨打 555-0100 联系物业管理处值班人员领取饮用水。

The right answer is one slide of 9 seconds. NOTES.md says that "a sentence that fits on one slide
isn't split". A slide holds 128 columns, the program itself breaks Chinese between any two
characters, and these four lines would do:
`1 月 12 日上午九点至下午五点因管`, `道维修全楼停水，请拨打 555-0100`,
`联系物业管理处值班人员领取饮用` and `水。`.

The program gives two slides, of 9 and 5 seconds. The first line has only `1 月 12`, and the second
slide has only `。`. Those 5 seconds can hold up an approval. If the notice is urgent, with two
other urgent ones of 5 seconds on a screen whose gap is 20, the verdict is `urgent_clash`. Without
its spaces, the same sentence is one slide of 9 seconds, and the verdict is `fits`.

### For the owner to decide
The documents allow each of these, or don't say. I saw each happen, and it could hurt a user.
1. **A take-down can put up a notice that staff have deleted.** A, B, C, D and "Party" are approved
   for a loop of 20 seconds, which drops Party. It's called off, and staff delete it. Taking A down
   plays B, C, D and Party. The reply doesn't say so, and `GET /notices` doesn't have Party.
2. **An urgent notice can miss a floor with no warning of its own.** One for the whole building
   isn't in `unreached` once floor 14's only screen is deleted, even while a routine notice for
   floor 14 is. One for floors 3 and 14 is listed, but the verdict is `drops_notices`, and the
   `accept_drops` that's sent for routine drops approves it too.
3. **A bridge repeats wording that the manager has corrected.** "The water is safe to drink." began
   again after the correction was approved and the loop had ended, for a round of 10 seconds.
4. **A numbered list can lose a number to the slide before.** The four lines "If you smell gas:",
   "1. Open the windows.", "2. Leave the flat." and "3. Do not light the stove until the engineer
   has visited." give a slide that ends in a bare "3.". With "3)" the step stays whole. An address
   is parted in the same way, as in "12 W." and "Elm St.".
5. **In Chinese, a number can be cut in two.** A phone number came out as `电话1380` on one line,
   and `0138000` on the next.
6. **A clash on one day hides every day's preview for that screen.** With five urgent drafts 90 days
   off, `GET /preview/:screen` for today gets 409 `urgent_clash`, though today has no clash.
7. **A clock that's put back blanks a screen, urgent notices and all.** It went blank after a step
   back of an hour, and after an approval on a clock that was a week fast and then put right. The
   preview said `fits` both times. The owner has accepted this limit, but nothing tells the manager
   that an approval is needed to end it.

### What I tried, and found right
- In simulated time, 300 random buildings of three screens, with 2,665 approvals and 1,692
  take-downs among edits, reverts, kills and new time zones. They ran over midnights and changes of
  the clocks, and on until every notice had ended. Each day's loop matched a separate model, on the
  days after a take-down too. Every change was announced, came at a loop's end and kept the gap.
- Invitations that are repeated, withdrawn or for a name that's taken, a new password, and removing
  a manager among 1,200 invitees or by another spelling. A handover that can't be made exits with 2.
- Repeats with an `Idempotency-Key`, paging while drafts are deleted, odd forms of `only`, `day` and
  a screen's fields, and a fingerprint across a restart.
- A full or failing disk, in simulation: a take-down gets `unsure`, and the screens play on. A data
  folder that's linked works, and one that's replaced in use gives 503. A journal that's altered or
  missing is refused. One that's cut short after a kill loses its last write, and the log says so.
- Seven large schedules that mix urgent, long and dropped notices. The slowest preview or approval
  took 1.7 seconds, a little over README.md's second. A restart after 25 take-downs took 2 seconds.
  With 40 large previews at once, a screen's fetch took 0.1 seconds at most.
