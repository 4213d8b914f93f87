# Notes

## Rules that must always hold
1. My out time is on a tenth of an hour. It's never earlier than when I really signed out, it's
   less than six minutes later, and a time already on a tenth stays put.
2. My rest starts at the later of my sign-out and my department's wrap, never the earlier.
3. If my call comes before my minimum rest has passed, the office's list has me on it.
4. A wrong PIN changes no record.
5. My PIN never appears in a reply, a log line or saved data.
6. Once I'm told that I've signed out, that record is never lost or changed.
7. No command erases a call of mine that has passed.
8. Moving me to another department never changes the verdict on a call whose sign-out is in, with
   its department.
9. A wrap that's taken back counts for nothing, and corrects nothing.
10. Fixes that I haven't agreed to with my PIN never give me a better verdict than I'd have without
    them. RESTED is better than UNKNOWN, which is better than SHORT.
11. A fix erases nothing. My own sign-outs stay in `OUTS`, my passed calls in `CALLS`, and every fix
    and its answer in `FIXES`.
12. A fix of mine never changes anyone else's line.
13. A reason never changes what a fix does, or any line in `OUTS` or a list of calls.
14. Once a reason is confirmed, nobody can change or remove it, and it survives a crash.
15. Disputing a fix never changes a verdict of mine.
16. Changing my minimum rest never changes the line of a call that has passed.
17. An `OUT` gets the same department, whatever moves I've had since its time.

## Other rules
- Each person has their own minimum rest, which is 10 hours until the office changes it.
- A call is judged by the person's minimum at the time of the call, whenever it was entered.
- A new minimum or department counts from the very moment on the server's clock at which it's saved.
  If the clock is put back, it overrides any of its kind that are dated later. A person's first has
  always been theirs, and so has the one that an earlier release left them with.
- Rest counts from the rounded out time, and not the real one. A wrap isn't rounded.
- If a sign-out or a wrap is missing, rest counts from the latest times that there are. If that's
  already too short, the person is listed as short. Otherwise they're unknown, and never rested.
- A post corrects any earlier post whose time is within 12 hours of its own. Further apart, both
  count, until one is taken back.
- A `WRAP`'s reply names each other time that it corrects, earlier first, unless that post had
  already been corrected or taken back.
- A connection that isn't signed in as the office is closed after three refusals in a row. Any
  connection is closed after 15 silent minutes, or a line of over 4,096 bytes.
- A wrong office password signs that connection out.
- A name, a department or a reason can't have six digits in a row, since they might be someone's
  PIN, so `invoice 482193` is refused. Nor can a fix's number, so `FIX` is refused after fix 99,999.
- Tenths of an hour are those on the local clock, even in a zone that's 45 minutes off UTC.
- A sign-out's real time is when its line was read, and not when its PIN had been checked.
- Someone may sign out more than once, and every out time is kept. A repeat within the same tenth
  adds nothing.
- An unknown crew number gets the same reply as a wrong PIN. After five wrong PINs for a number from
  one machine, even the right one has to wait there for a second or two, and after 30, for half a
  minute. So someone who keeps guessing at a shared terminal can stop that person signing out at it.
- Nobody is deleted, and a crew number isn't used again. Someone who isn't active can't sign out,
  and is left out of a call for everyone or for their department.
- A department may have several heads. Each may send `WRAP` or `UNWRAP` 100 times in a row, and is
  then held to 100 a day. One that's refused counts, if its PIN was right.
- A wrap is a record, not a forecast, so it has to be from 24 hours before now to 2 hours after. One
  that an earlier release saved from further ahead still counts.
- A wrap is refused if it's over 12 hours before one that has already happened and hasn't been
  corrected.
- `UNWRAP` takes back every post of the head's present department for exactly that time, whoever
  posted it. The time has to be within 24 hours of now, either way, and there has to be such a post
  left. Every list and every later `WRAP` is then as if those posts had never been made, though they
  stay in the saved data and the quota isn't given back. The same time may be posted anew.
- Rest is real time, not clock time. If the clocks repeat or skip a time, a wrap takes the later
  reading and a call the earlier, so that rest is never overstated.
- A call that has already passed is refused. A new call replaces one on that date that's still to
  come, and is added to any that have passed. Each has its own line, and counts in the totals.
- A call has passed if it's before the time on the server's clock as the command is saved. It stays
  on record even if the person didn't come, so they're unknown for their next call, until they agree
  that they were absent.
- Rest before a call counts from the person's last sign-out before it, and the latest uncorrected
  wrap. Only the wraps that happened or were posted before the call count, or correct another.
- It's a sign-out's real time, and not the rounded one, that puts it before or after a call. One at
  the very moment of the call is before it. Of repeats within a tenth, the first to be saved counts.
- A sign-out or a wrap is missing if there's been none since the person's previous call. A wrap is
  also missing if it's more than 12 hours before the out time that counts. A sign-out may be any
  time before the wrap, since that may be a day off.
- A sign-out keeps the department that the person was in as it was saved, and that department's wrap
  counts, even if its name was mistyped. The last sign-out counts with its own department, whatever
  an earlier one's was. If the sign-out is missing, or an earlier release saved it without a
  department, their present department's counts.
- The list for any date shows each person's present department, and so does a fix's line.
- A date in the year 9999 is refused.
- A fix's time, after any rounding, has to be before the server's clock as the fix is saved, by at
  most 14 days of 24 hours. Only an `OUT` is rounded.
- If the clocks repeat or skip a fix's time, an `OUT` takes the later reading. A `STRIKE` or an
  `ABSENT` takes the latest one in those 14 days that has something left to strike or mark. While
  that fix is waiting, the same `FIX` is refused, and doesn't go on to the earlier reading.
- A fix is refused if there's nothing left to strike or mark, if an `OUT`'s out time is already
  there unstruck, or if one of that kind is waiting for that person and time, after rounding,
  whatever the reasons. Fixes are numbered from 1, and one that's refused uses no number.
- Agreeing and disputing are refused unless the fix is waiting. Someone else's fix gets the same
  reply as one that doesn't exist.
- `WITHDRAW` takes a waiting fix or a disputed `OUT`, once. A disputed one's line keeps the dispute
  and both reasons, and adds `; withdrawn` and the time. Until then a plain `FIXES` lists it, but
  `MINE` and a sign-out's reminder don't, and the same `OUT` may be entered anew.
- `FIX` and `DISPUTE` may end with a reason, which is the rest of the line. Its words are kept as
  typed, with one space between them. So spaced, it's at most 200 bytes of printable UTF-8, with no
  double quote. Any other is refused with a message that says so, before a PIN is checked.
- A `FIX` is refused as a bad time if its reason's first word is `am` or `pm`, once case,
  punctuation and symbols are ignored, as in `(p.m.)` or `- pm`. A dispute's reason may begin so.
- A fix's line shows the office's reason after the time entered, and the person's after the time
  disputed, each in double quotes. Each is logged once, with its own fix or dispute.
- Someone who isn't active can still be given fixes, and see and answer them.
- An agreed `OUT` counts as a sign-out made at the time given, with the department that the person
  was in at that time, before rounding. One that an earlier release saved keeps the department that
  it was given. If they also have a sign-out of their own with that out time, as when it was still
  being saved, their own comes first.
- An agreed `STRIKE` covers the person's own sign-out with that out time, and every `OUT` for it
  that was entered before the strike, even a disputed one. Those count for nothing, but any that
  were in `OUTS` stay there, marked. Someone whose out times on a date are all struck isn't in its
  total.
- An absent call keeps its line and its verdict, counts in the totals, and has `; absent` at the
  very end. It no longer counts as their previous call.
- A call's line ends `; fixed` if its verdict, its rest or its missing records would differ without
  the agreed fixes. The rest includes whether it's said to be from the sign-out or the wrap.
- If counting someone's waiting and disputed `OUT`s too changes a call's line, and that line is
  short, it's listed and totaled that way. In place of any `; fixed`, it ends `; fix waiting` if the
  waiting ones alone would give that line, and `; fix disputed` if not. Otherwise a waiting or
  disputed fix counts for nothing, and a withdrawn one never does.
- Waiting and disputed `OUT`s are counted together, so the last one decides, and of those with one
  out time, the first to be entered. If someone is moved between two, and the one that decides has a
  department that wrapped earlier, it can take away the other's warning.
