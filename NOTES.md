# Notes

## Open questions about the spec
- **Who promises the gap?** The spec has staff choose only an urgency. So the manager sets one gap
  for each screen, to suit the wait at its elevator, and it holds for every urgent notice there.
- **May anything be dropped at all?** "Reported before anything is dropped" is read as yes: a
  routine notice may be, once the manager has accepted the report. An urgent one never is.
- **May a notice be interrupted?** The spec only asks that its slides stay in order. So urgent
  notices may play between two slides of a routine one.
- **How soon must a newly approved notice appear?** The spec doesn't say. A screen finishes its loop
  first, so even an urgent notice may wait that long. This is no fire alarm.

## Rules that must always hold
1. I have time to read every slide: it stays up for its reading time, in whole seconds, and a change
   of loop never cuts it short.
2. I see the whole of a notice, with its slides in order.
3. Whenever I walk up to a screen, each urgent notice starts within the promised gap, even if the
   loop ends or changes while I wait.
4. A notice plays on its days, on the screens that its floors pass, and on no others.
5. No notice is left out unless the manager was told first and agreed, and an urgent one never is.
6. Nothing reaches a screen but what the manager previewed and approved.
