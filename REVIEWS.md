# Reviews

## 2027-01-07, of 62674e7
**No bug found.**

### What I tried
- On the built server: odd dates, times, names and reasons, and each reason against its log line;
  real time zones and clock changes; a stranger, a replaced PIN, guessing from many addresses, and
  connections that are half closed or reset.
- At once: 600 sign-outs with some wrong PINs, the same fix from eight callers, and nine answers to
  each of 40 fixes. Each counted once. A flood of 32,000 refusals was logged in full.
- The data: a kill and a stop during a rush, which lost no confirmed sign-out; a folder that's
  linked, in use, replaced or cut short; and the first release's data. slow/full_crew.py passes.
- On a simulated clock: the 14-day edge, a sign-out rounded past midnight, and fixes that meet
  moves, absences and someone who has left.

### For the owner to decide
README.md or NOTES.md allows each of these, but they could hurt someone. I saw each one, and the
worst are first. Ann heads camera, Cy heads grip, Bo is in camera, and rest is 10 hours.

1. **An `OUT` entered after a move brings in the new department's wrap.** On Monday grip wraps at
   18:00, Bo is out at 19:30, and camera wraps at 23:00. He's SHORT for Tuesday at 06:00, and stays
   so when he's moved to grip. He then agrees to `FIX 2 OUT 2027-03-01 19:45`, a *later* time, and
   becomes RESTED, 7 hours after his wrap. So it isn't enough to move him only after he signs out,
   as README.md advises. Likewise, with a waiting `OUT` and no sign-out, a move and a second waiting
   `OUT` turned SHORT into UNKNOWN. Should an `OUT` get the department that he was in at its time?
2. **An evening time on the 12-hour clock is taken as the morning's.** Bo left at 23:00, and camera
   wrapped at 17:00. `FIX 2 OUT 2027-03-01 11:00 pm` is saved as 11:00 with the reason "pm". Once he
   agrees, he's RESTED for 06:00. And at 19:25, `WRAP 1 111222 7:30` is saved as 07:30, so Bo, out
   at 17:06, is RESTED for 05:00. Should a reason that begins with "am" or "pm" be refused?
3. **A day with no call entered looks like a day off.** Bo and camera finish on Monday at 19:00.
   On Tuesday at 22:00, with nothing entered for that day, he's RESTED for Wednesday at 05:00, even
   if he's still on set.
4. **One head's post replaces another's.** Ann posts 23:00, and is SHORT for 06:00. A second head of
   camera then posts 18:00, as for another unit. She's RESTED, and neither head is told.
5. **A past list can change with no mark on it.** `SET 2 REST 8` on Friday turned Tuesday's SHORT
   into RESTED. So did a head's `UNWRAP` of Monday's 23:00 wrap, six hours after the call.
6. **A second call to come on a date replaces the first, and the reply doesn't say so.** A call at
   04:00, which was SHORT, and then one at 20:00 leave only the second, which is RESTED.
7. **A day that runs past the next call keeps its earlier wrap.** With 19:00 posted, and 06:30 posted
   at 07:00, Bo is still RESTED for 06:00.
8. **A journal that's cut short after a crash loses confirmed records.** With 300 bytes cut off, the
   server started with 16 of 20 sign-outs, and only logged a warning about 11 stray bytes. After a
   clean stop, the same cut kept it from starting.
9. **The guard against PINs in a reason is rough both ways.** `pin 333 444` is shown, logged and
   saved for good, while `invoice 482193` is refused. The second is NOTES.md's open question.
10. **Wrong PINs hold up the right one at the same terminal.** After five, Bo's own was refused there
    for the moment, but accepted from another address.

A restart also gives each head a fresh quota of 100 wraps, which NOTES.md doesn't say.
