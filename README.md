# Out Time Sign Off
This server keeps an honest record of when a film crew leave the set, and warns the production
office when it calls someone back too soon. Everyone uses it by typing lines into a plain TCP
client.

At the end of the day, each crew member signs out with their crew number and PIN, and the server
rounds that *out time* up to the next tenth of an hour. Each department's head posts its *wrap*,
which is when it finished work. A person's rest counts from the later of the two. When the office
enters the next day's *calls*, which are the times to be back, the server lists everyone whose call
comes before their minimum rest has passed.

## Trying it
Build the server, and start it with an empty folder for its records. Ctrl-C stops it.

```bash
stet build
OFFICE_PASSWORD='quiet on the set' tmp/main --listen 127.0.0.1:7000 --data "$(mktemp -d)"
```

People would connect with a client such as `nc 127.0.0.1 7000`, and type. This example uses bash and
GNU `date` instead, so that it works at any time. Paste it into a second terminal. It adds Ann and
Bo, and signs Ann out now. Ann then posts that camera wrapped 4 hours ago, and the office calls them
both for 8 hours from now.

```bash
send() { exec 3<>/dev/tcp/127.0.0.1/7000; { cat; echo QUIT; } >&3; cat <&3; }
call=$(date -d '8 hours' '+%F %H:%M')
send <<END
OFFICE quiet on the set
ADD 1 111222 camera Ann
ADD 2 222333 camera Bo
SET 1 HEAD yes
1 111222
WRAP 1 111222 $(date -d '4 hours ago' +%H:%M)
CALL $call all
END
```

The server answers as follows, with your own dates and times. Ann is short of her 10 hours of rest,
and it can't tell about Bo, who hasn't signed out.

```text
Out Time Sign Off. Type HELP to see the commands.
OK Signed in as the office.
OK Added 1 Ann (camera).
OK Added 2 Bo (camera).
OK 1 Ann (camera), rest 10.0 h, head
OK 1 Ann (camera) is out at Mon 2027-03-01 22:06 UTC.
OK The wrap for camera is Mon 2027-03-01 18:02 UTC.
SHORT 1 Ann (camera): call 06:02 UTC; rest from sign-out Mon 2027-03-01 22:06 UTC to Tue 2027-03-02 08:06 UTC
UNKNOWN 2 Bo (camera): call 06:02 UTC; rest from wrap Mon 2027-03-01 18:02 UTC to Tue 2027-03-02 04:02 UTC; no sign-out
OK Called 2 for Tue 2027-03-02 06:02 UTC. On 2027-03-02: 1 short, 1 unknown, 0 rested.
OK Good night.
```

Bo forgot to sign out, so the office enters a *fix* that says when he left, and he agrees to it.

```bash
send <<END
OFFICE quiet on the set
FIX 2 OUT $(date -d '3 hours ago' '+%F %H:%M') left with the truck
AGREE 2 222333 1
CALLS ${call% *}
END
```

```text
Out Time Sign Off. Type HELP to see the commands.
OK Signed in as the office.
OK FIX 1 for 2 Bo (camera): out Mon 2027-03-01 19:06 UTC; entered Mon 2027-03-01 22:02 UTC "left with the truck"; waiting
OK FIX 1 for 2 Bo (camera): out Mon 2027-03-01 19:06 UTC; entered Mon 2027-03-01 22:02 UTC "left with the truck"; agreed Mon 2027-03-01 22:02 UTC
SHORT 1 Ann (camera): call 06:02 UTC; rest from sign-out Mon 2027-03-01 22:06 UTC to Tue 2027-03-02 08:06 UTC
RESTED 2 Bo (camera): call 06:02 UTC; rest from sign-out Mon 2027-03-01 19:06 UTC to Tue 2027-03-02 05:06 UTC; fixed
OK On 2027-03-02: 1 short, 0 unknown, 1 rested.
OK Good night.
```

## Running it for a production
Choose your own password, of 8 characters or more, with no space at either end. Set `TZ` to the
production's time zone, as in `TZ=America/Los_Angeles`, or the server uses the machine's. It keeps
its records in the folder `data`, or the one that `--data` names. It logs each sign-out, fix, answer
and refusal to standard error, as a line of JSON.

Connections aren't encrypted, so use a network that you trust. Keep the data folder private too: it
holds only a slow, salted hash of each PIN, but someone with a copy could try every short PIN.
If its journal is cut short after a crash, or in a copy of a running server's folder, the server
starts with the records that are left.

This build opens an earlier one's data. An earlier build may refuse to start once this one has saved
anything, so back up the folder before you upgrade.

## Commands
A reply's last line begins with `OK` or `ERR`. A crew number is from 1 to 9999, and a PIN is 6 to 12
digits. `HELP` lists the commands, and `QUIT` leaves.

| The crew type | To |
|-|-|
| `crew pin`, or `OUT crew pin` | sign out now |
| `WRAP crew pin [date] time` | post or correct their department's wrap, if they're a head. With no date, it's the nearest such time. It can be from 24 hours ago to 2 hours ahead. If it corrects another time, the reply ends `It replaces` and that time |
| `UNWRAP crew pin [date] time` | take back their department's posts of exactly that time, if they're a head and it's within 24 hours of now |
| `MINE crew pin` | list the fixes that are waiting for their answer |
| `AGREE crew pin fix`, or `DISPUTE crew pin fix [reason]` | answer one of those, for good |

| The office types | To |
|-|-|
| `OFFICE password` | sign in, before any of the rest |
| `ADD crew pin department name` | add someone, with a minimum rest of 10 hours |
| `SET crew PIN pin` | change their PIN. There's also `NAME name`, `DEPARTMENT department`, `REST hours`, `HEAD yes\|no` and `ACTIVE yes\|no` |
| `CREW` | list the crew |
| `OUTS date` | list a date's out times |
| `CALL date time who...` | enter or replace calls for `all`, departments or crew numbers, and list who is short |
| `SHORT date` | list who is short, as things now stand |
| `CALLS date` | list every call, with those who are rested |
| `CANCEL date who...` | cancel their calls on that date that are still to come |
| `FIX crew OUT date time [reason]` | enter that they left then. There's also `STRIKE`, for an out time that's a mistake, and `ABSENT`, for a call that they didn't work |
| `WITHDRAW fix` | withdraw a fix that's still waiting, or a disputed `OUT` |
| `FIXES [date]` | list every fix whose time is on that date, or with no date, all that can be withdrawn |

Each call gets a verdict. It's `SHORT` if the records so far leave the person too little rest.
Otherwise it's `UNKNOWN` if their sign-out or their department's wrap is still missing, so ask
`SHORT` again once those are in, and it's `RESTED` if neither is. A call that has passed stays on
record: `CALL` doesn't replace it, and `CANCEL` doesn't remove it. NOTES.md has the finer rules.

### Fixing a record
As on a time card, the office writes a fix and the person initials it. A fix can reach back 14 days.
A sign-out's reply says if there are fixes to answer.

An agreed fix counts in every list, past dates included, and erases nothing: `OUTS` marks an out
time with `(fix 1)` or `(struck by fix 2)`. To undo an agreed `OUT`, strike it, and to undo a
`STRIKE`, enter that time anew. A fix that isn't agreed counts for nothing, except that a waiting or
disputed `OUT` warns if it would leave the person short. A disputed `OUT` goes on warning, and stays
in a plain `FIXES`, until the office withdraws it.

| A call's line ends | If |
|-|-|
| `; fixed` | its verdict, rest or missing records would differ without the agreed fixes |
| `; fix waiting` | it's shown with their waiting and disputed `OUT`s counted, since those change it and it's then short. This takes the place of `; fixed` |
| `; fix disputed` | the same, but the waiting ones alone wouldn't give that line |
| `; absent` | they've agreed that they didn't work it, so it isn't their previous call. This comes last |

### Saying why
`FIX` and `DISPUTE` may end with a reason, which is the rest of the line, with one space between its
words. It's logged, and the fix's line shows it in double quotes, after the time at which it was
given. Nobody can change or remove it, and it never changes what the fix does.

A reason is up to 200 bytes of printable text, with no double quote. It can't have six digits in a
row, since they might be someone's PIN. A fix's reason can't begin with the word `am` or `pm`, so
`11:00 pm` is refused: write `23:00`.

## Limits
- The office issues the PINs, so a sign-off can't guard against an office that uses someone's PIN.
- An agreed `ABSENT` can't be undone. There can be at most 99,999 fixes.
- An agreed `STRIKE` also ends the warning of an earlier disputed `OUT` for that time.
- Times are on the 24-hour clock, so a bare `7:30` is always the morning's. `p. m.` and `pm,with`
  aren't noticed after a fix's time. In a `CALL`, `pm` is read as a department.
- A new minimum rest affects only the calls that are still to come, so a passed call's minimum can't
  be corrected.
- Move someone to another department only after they've signed out, since the wrap that counts is
  that of the department that they were in when they left.
- A head's post replaces any of that department's within 12 hours of it, whoever posted that. So two
  units need two departments.
- A day with no call entered can't be known to be open. Until someone signs out of it, they can be
  listed as rested on an earlier day's records.
- A wrap that a day overran counts until it's corrected or taken back. If a call has passed since,
  a correction may come too late to count for it, so use `UNWRAP`.
- Someone who is added after `CALL … all` has no call, so isn't checked.
- A line has to be ended within 2 minutes, or it's dropped without a reply.
- Log lines can be lost if standard error isn't read in time.
- A restart renews the quota of wraps.
- The server needs the same `TZ` at every start, and a right clock.

## How sure it is
What's *proved* holds for every input. What's *only tested* has been tried on examples, and two
tests compare every reply over several days of random commands and power failures with that of a
plain model. `stet prove --thorough` checks the proofs, and `stet test --thorough --scripts` runs
the tests.

The proofs start from a command that has been parsed, and end at the text of its reply. They take
the store's and the password library's word for what they do, and rely on the program's own reading
and showing of local times. So these are only tested throughout:
- parsing, running a connection, sending the reply, logging, and the office's sign-in
- time zones, and which day a `WRAP` or an `UNWRAP` means when it has no date
- `ADD`, and what `SET` does apart from a minimum or a department
- that a command's edit is made to the records that the store then saves
- anything in a reply that isn't called proved below, such as its totals or the time that it
  confirms

### An out time is honest
**Proved.** An out time is on a tenth, is never earlier than the real one, and is less than six
minutes later. A time on a tenth stays put. An active member's sign-out with the right PIN isn't
refused by the rules, and one that's confirmed is on record with their department and the time on
the clock before their PIN was checked, unless they already had one for that tenth.

### Whoever is short of rest is listed
**Proved.** Rest starts at the later of the out time and the wrap, and someone is short exactly when
their call comes less than their minimum rest after either. Each call is checked against that
person's minimum at the time of the call, their previous call, and the last sign-out and uncorrected
wrap from before it. The wrap is that of the department on the sign-out, or of their present one if
the sign-out is missing or has none.

So any sign-out too shortly before a call makes that person short, unless they've agreed to strike
it. So does any such wrap of that department, unless a head took it back or went on to post another
time within 12 hours of it. Nobody is rested without both a sign-out and a wrap from after any
previous call, or on a wrap that's more than 12 hours before their out time.

The reply to `CALL` or `SHORT` has a line for each call on that date that's short or unknown. The
line begins with the verdict and the crew number, and shows the start and end of rest that were
judged.

**Only tested.** The rested are left out of that reply, `CALLS` shows every call, and a line says
what's missing.

### Wraps and calls are saved as given
**Proved.** Only a head can post or take back a wrap, and only their own department's. A `WRAP` is
saved for the time given, and never for more than 2 hours ahead. An `UNWRAP` takes back every post
for the time given and no other, and each call is then judged as if those had never been posted.

A `CALL` saves its time for everyone active that it names, in place of any call of theirs that was
still to come on that date. `CANCEL` removes just the calls to come on that date of those that it
names. Neither changes any other call. The rules for these four commands refuse none that's valid.

**Only tested.** A `WRAP` is refused if it's over 24 hours ago, before a later day's or over the
quota, and its reply says which posts it replaces.

### A PIN is needed, and stays secret
**Proved.** A sign-out, a `WRAP`, an `UNWRAP` or an answer saves nothing unless the PIN's check has
passed. The compiler keeps a parsed PIN unreadable and unprintable outside src/pins.stet, and the
wording of a member's line in `CREW`, `OUTS` or a list of calls doesn't depend on its hash. The
search for six digits in a row finds any PIN that's typed in one piece, though not one that's split,
as in `482 193`. Each name, department and reason is checked by that search as it's parsed or read
from the disk.

**Only tested.** The check compares the PIN that was typed with that person's own. No reply or log
line depends on a PIN, and one that's typed in the wrong place reaches no reply, log line or file.

### A fix needs its person's agreement
**Proved.** A fix starts out waiting, under a new number, for the person that the office named. Its
time is before the time that it's marked as entered, by at most 14 days. Only that person's own
command agrees to it or disputes it, as they said, and no command of the office's does. The rules
refuse no valid answer or `WITHDRAW`.

An agreed `OUT` counts as a sign-out, a struck out time doesn't, and an absent call isn't a previous
call. A waiting or disputed `OUT` too shortly before a call makes that person short, unless they've
agreed to strike it. Their verdict is either short or the one that they'd have with only their
agreed fixes, and a dispute never changes it. One person's fixes never change what anyone else's
call is judged by.

A reason is saved as given, and the fix's line shows it in double quotes after its time. It never
changes which fixes count, what they change, or what a call is judged by.

**Only tested.** A fix has the kind and the time that were typed, and it and its answer are marked
with the time on the clock. A `FIX` is refused when it should be, as with `pm` after its time. A
call's line ends with the right note. A reason changes no line of `OUTS`, and doesn't make a
different fix.

### The past isn't rewritten
**Proved.** No command removes a member or a call that has passed, changes or removes a sign-out or
a wrap, or undoes an `UNWRAP`. None removes a fix or a reason, or changes a fix except to answer or
withdraw it, once, or to withdraw a disputed `OUT`, which keeps its dispute. These rules are also
checked at each save. The searches behind `OUTS` and `FIXES` find each of a person's own sign-outs,
struck or not, and each fix that's asked for.

A new minimum rest or department is that person's from the moment that it's saved, and changes
nobody else's, and none of theirs for an earlier time. So a new minimum never changes the line of a
call that has passed, and an `OUT` gets the department of the time given, whatever moves came later.
A move doesn't change the verdict on a call whose sign-out is already saved with its department,
though a sign-out or an `OUT` for a time after the move can.

**Only tested.** Whatever has been confirmed survives a crash, and clients who act at once lose
nothing. `CREW`, `OUTS`, `MINE` and `FIXES` show the right rows, and `OUTS` marks them rightly.
