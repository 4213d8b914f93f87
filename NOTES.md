# Notes

## Rules that must always hold
1. My out time is on a tenth of an hour. It's never earlier than when I really signed out, it's
   less than six minutes later, and a time already on a tenth stays put.
2. My rest starts at the later of my sign-out and my department's wrap, never the earlier.
3. If my call comes before my minimum rest has passed, the office's list has me on it.
4. A wrong PIN changes no record.
5. My PIN never appears in a reply, a log line or saved data.
6. Once I'm told that I've signed out, that record is never lost or changed.
7. No command erases a call of mine that has passed.
8. Moving me to another department never changes the verdict on a call whose sign-out is in, with
   its department, or the department that an `OUT` for an earlier time gets.
9. A wrap that's taken back counts for nothing, and corrects nothing.
10. Fixes that I haven't agreed to with my PIN never give me a better verdict than I'd have without
    them. RESTED is better than UNKNOWN, which is better than SHORT.
11. A fix erases nothing. My own sign-outs stay in `OUTS`, my passed calls in `CALLS`, and every fix
    and its answer in `FIXES`.
12. A fix of mine never changes anyone else's line.
13. A reason never changes what a fix does, or any line in `OUTS` or a list of calls.
14. Once a reason is confirmed, nobody can change or remove it, and it survives a crash.
15. Disputing a fix never changes a verdict of mine.
16. Changing my minimum rest never changes the line of a call that has passed.

## Other rules
These are the ones that neither SPEC.md nor README.md gives.

### Connections and PINs
- A connection that isn't signed in as the office is closed after three refusals in a row. Any
  connection is closed after 15 silent minutes, or a line of over 4,096 bytes.
- A wrong office password signs that connection out.
- An unknown crew number gets the same reply as a wrong PIN. After five wrong PINs for a number from
  one machine, even the right one has to wait there for a second or two, and after 30, for half a
  minute. So someone who keeps guessing at a shared terminal can stop that person signing out at it.
- Like a reason, a name, a department or a fix's number can't have six digits in a row.

### The crew
- A crew number isn't used again. Someone who isn't active can't sign out, and is left out of a call
  for everyone or for their department. They keep the calls that they had, and can still be given
  fixes, and see and answer them.
- If the clock is put back, a new minimum or department overrides any of its kind that are dated
  later. The first that's on record for a person has always been theirs.
- Every line shows the person's present name and department, whatever its date.

### Times
- Tenths of an hour are those on the local clock, even in a zone that's 45 minutes off UTC. Only a
  sign-out and an `OUT` are rounded.
- Rest is real time, not clock time. If the clocks repeat or skip a time, a wrap or an `OUT` takes
  the later reading and a call the earlier, so that rest is never overstated. A `STRIKE` or an
  `ABSENT` takes the latest one in reach that has something left to strike or mark. While that fix
  is waiting, the same `FIX` is refused, and doesn't go on to the earlier reading.
- A date in the year 9999 is refused.

### Sign-outs
- Someone may sign out more than once, and every out time is kept.
- It's a sign-out's real time, or the time that an `OUT` gives, that puts it before or after a call,
  and not the rounded one. One at the very moment of the call is before it.
- Of sign-outs and `OUT`s with one out time, the person's own counts, and then the first to be
  entered.
- A sign-out has the department that the person was in as it was saved, and an `OUT` the one at its
  time, before rounding. The last one brings its own department's wrap, even if that name was
  mistyped. Only an earlier release saved a sign-out with no department.

### Wraps
- A department may have several heads. Each has a quota of 100 `WRAP`s and `UNWRAP`s in a row, and
  is then held to 100 a day. One that's refused counts if its PIN was right, and none is given back.
- Posts that are over 12 hours apart both count. But a wrap is refused if it's over 12 hours before
  one that has already happened and hasn't been corrected.
- A `WRAP`'s reply names each other time that it corrects, earlier first, unless that post had
  already been corrected or taken back.
- `UNWRAP` goes by the head's present department, whoever made the posts, and is refused if none is
  left. Later `WRAP`s are as if those posts had never been made, so the time may be posted anew.

### Calls
- A call has passed if it's before the time on the server's clock as the command is saved, and
  `CALL` refuses such a time. So someone can have several calls on a date, each with its own line
  and its place in the totals.
- Only the wraps that happened or were posted before a call count for it, or correct another. Of
  those left uncorrected, the latest counts, and not the last to be posted.
- A sign-out or a wrap is missing if there's been none since the person's previous call, even one
  that they didn't come to, until they agree that they were absent. Rest then counts from the latest
  times that there are. A wrap is also missing if it's more than 12 hours before the out time, but a
  sign-out may be any time before the wrap, since that may be a day off.
- An absent call keeps its line and its verdict, and counts in the totals.
- For a line's note, the rest differs even if only its being from the sign-out or the wrap does.
- Waiting and disputed `OUT`s are counted together, so the last one decides. If someone is moved
  between two, and that one has a department that wrapped earlier, it can take away the other's
  warning.

### Fixes
- A fix's time, after any rounding, has to be before the server's clock as the fix is saved. Its 14
  days are of 24 hours.
- A fix is refused if there's nothing left to strike or mark, if an `OUT`'s out time is already
  there unstruck, or if one of that kind is waiting for that person and time, after rounding.
  Fixes are numbered from 1, and one that's refused uses no number.
- Someone else's fix gets the same reply as one that doesn't exist.
- A disputed `OUT` isn't in a sign-out's reminder, and the same `OUT` may be entered anew. Once it's
  withdrawn, its line adds `; withdrawn` and the time.
- An agreed `STRIKE` covers the person's own sign-out with that out time, and every `OUT` for it
  that was entered before the strike. Someone whose out times on a date are all struck isn't in the
  total of `OUTS`.
- A reason that can't be kept, or isn't UTF-8, is refused with a message that says so, before a PIN
  is checked. The test for `am` or `pm` ignores case, punctuation and symbols, as in `(p.m.)`.
