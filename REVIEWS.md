# Reviews

## 2027-01-07, of 62674e7
**No bug found.**

### What I tried
- On the built server: odd dates, times, names and reasons, and each reason against its log line;
  real time zones and clock changes; a stranger, a replaced PIN, guessing from many addresses, and
  connections that are half closed or reset.
- At once: 600 sign-outs with some wrong PINs, the same fix from eight callers, and nine answers to
  each of 40 fixes. Each counted once. A flood of 32,000 refusals was logged in full.
- The data: a kill and a stop during a rush, which lost no confirmed sign-out; a folder that's
  linked, in use, replaced or cut short; and the first release's data. slow/full_crew.py passes.
- On a simulated clock: the 14-day edge, a sign-out rounded past midnight, and fixes that meet
  moves, absences and someone who has left.

### For the owner to decide
README.md or NOTES.md allows each of these, but they could hurt someone. I saw each one, and the
worst are first. Ann heads camera, Cy heads grip, Bo is in camera, and rest is 10 hours.

1. **An `OUT` entered after a move brings in the new department's wrap.** On Monday grip wraps at
   18:00, Bo is out at 19:30, and camera wraps at 23:00. He's SHORT for Tuesday at 06:00, and stays
   so when he's moved to grip. He then agrees to `FIX 2 OUT 2027-03-01 19:45`, a *later* time, and
   becomes RESTED, 7 hours after his wrap. So it isn't enough to move him only after he signs out,
   as README.md advises. Likewise, with a waiting `OUT` and no sign-out, a move and a second waiting
   `OUT` turned SHORT into UNKNOWN. Should an `OUT` get the department that he was in at its time?
2. **An evening time on the 12-hour clock is taken as the morning's.** Bo left at 23:00, and camera
   wrapped at 17:00. `FIX 2 OUT 2027-03-01 11:00 pm` is saved as 11:00 with the reason "pm". Once he
   agrees, he's RESTED for 06:00. And at 19:25, `WRAP 1 111222 7:30` is saved as 07:30, so Bo, out
   at 17:06, is RESTED for 05:00. Should a reason that begins with "am" or "pm" be refused?
3. **A day with no call entered looks like a day off.** Bo and camera finish on Monday at 19:00.
   On Tuesday at 22:00, with nothing entered for that day, he's RESTED for Wednesday at 05:00, even
   if he's still on set.
4. **One head's post replaces another's.** Ann posts 23:00, and is SHORT for 06:00. A second head of
   camera then posts 18:00, as for another unit. She's RESTED, and neither head is told.
5. **A past list can change with no mark on it.** `SET 2 REST 8` on Friday turned Tuesday's SHORT
   into RESTED. So did a head's `UNWRAP` of Monday's 23:00 wrap, six hours after the call.
6. **A second call to come on a date replaces the first, and the reply doesn't say so.** A call at
   04:00, which was SHORT, and then one at 20:00 leave only the second, which is RESTED.
7. **A day that runs past the next call keeps its earlier wrap.** With 19:00 posted, and 06:30 posted
   at 07:00, Bo is still RESTED for 06:00.
8. **A journal that's cut short after a crash loses confirmed records.** With 300 bytes cut off, the
   server started with 16 of 20 sign-outs, and only logged a warning about 11 stray bytes. After a
   clean stop, the same cut kept it from starting.
9. **The guard against PINs in a reason is rough both ways.** `pin 333 444` is shown, logged and
   saved for good, while `invoice 482193` is refused. The second is NOTES.md's open question.
10. **Wrong PINs hold up the right one at the same terminal.** After five, Bo's own was refused there
    for the moment, but accepted from another address.

A restart also gives each head a fresh quota of 100 wraps, which NOTES.md doesn't say.

## 2027-01-07, of 7dede26
**No bug found.** This review looked where the one above didn't.

### What I tried
- Releases: the data of 7bbc4c4, 3f61d3f and 0f4af6f, after a stop and after a kill. It listed the
  same in this build. Each of them refused to open data with reasons, and left it whole.
- Size: 9,999 people with 200 days of calls, and 99,500 answered fixes with the longest reasons. No
  list took 2 seconds, and four that I compared were the same after a kill. Eight more kills, among
  calls for everyone, lost none of the last calls to be confirmed, and no fix.
- The machine: a data file that can't grow and then can again, a second server on the port, ten
  values of `TZ`, and a log that nobody reads. A misspelled zone keeps the server from starting.
- Clients: telnet's bytes, a byte order mark, stray line endings, joiners and other invisible
  characters in reasons, and 200 people who each mistype once at one terminal.
- On a simulated clock: a jump of six months and back, a zone whose clocks skip or repeat midnight,
  and disputes, strikes, moves and late wraps that meet the next day's call.

### For the owner to decide
None of these breaks a rule in SPEC.md, README.md or NOTES.md, but they could hurt someone. I saw
each one, and the worst are first. The crew are as above, and the numbers go on from there.

11. **Disputing an `OUT` takes away its warning, even if he left later still.** Bo signs out at
    18:00, as camera wraps, and goes back. `FIX 2 OUT 2027-03-01 22:00` makes him SHORT for 06:00.
    After `DISPUTE 2 222333 1 I left at 23:30`, he's RESTED with no mark, though both say that he's
    short. `SHORT` and a plain `FIXES` then show nothing, so the office learns of it only from
    `FIXES 2027-03-01` or the log. Should a disputed `OUT` keep someone on the list?
12. **A `STRIKE` and the `OUT` that replaces it are answered apart.** Bo signs out at 13:00 and at
    23:00, and camera wraps at 18:00. The office strikes 23:00 and enters 22:30. He agrees to the
    first and disputes the second, and is RESTED for 06:00, marked only `; fixed`.
13. **Someone who is added after `CALL … all` isn't checked.** Di is added at 18:30, after the call
    for 06:00 was entered, and signs out at 23:00. `SHORT` says `0 short, 0 unknown, 3 rested`.
    Should it name the active people who have no call on that date?
14. **An earlier wrap on the same day passes for a night's.** Bo is called for Monday at 18:00, and
    camera's day ends at 19:00. He's out at 02:00, and is RESTED for 13:00, not UNKNOWN, while the
    night's wrap is still to come. He's SHORT once 05:00 is posted, if the office asks again.
15. **A second sign-out after a move brings in the new department's wrap,** with no fix, unlike
    in 1. Bo signs out of camera at 19:00, is moved to grip, and signs out again at 19:10. Grip
    wrapped at 18:00, so he's RESTED for 06:00, 7 hours after camera's wrap at 23:00.
16. **A late post of the morning's wrap replaces the evening's.** Camera posts 19:00, and then the
    07:00 that it had forgotten, with its date. Bo, called at 16:00 and out at 17:00, goes from SHORT
    to UNKNOWN for 04:00. The reply doesn't say that a wrap was corrected.
17. **The data doesn't remember its time zone.** With records from Berlin, a restart in UTC gave no
    warning. The same `CALL` for 03:10 then replaced a SHORT call with a RESTED one, an hour later.
    Only the zone's name in the reply shows it.
18. **Setting the clock back lets a passed call be canceled.** At 08:00, Bo's call at 07:00 had
    passed. With the clock put back to 06:00, `CANCEL` removed it for good.
19. **A line that's never ended is dropped with no reply or log line.** That goes for `3 333444` sent
    with no newline before the client closes, and for a line that's left unfinished for 2 minutes,
    which closes the connection. NOTES.md gives only the 15 silent minutes.
20. **Sign-outs can be missing from the log if it isn't read in time.** With standard error on a
    stalled pipe, 60,000 refusals crowded out a confirmed sign-out's line. The log later said how
    many lines were lost. That's the server library's way, but README.md says that each is logged.
