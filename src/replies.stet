// Words every reply, apart from each refusal's message, which is in refusal.stet. A reply's last
// line begins with OK or ERR, and no other line of it does.
import time { Date }
import zone { Zone }
import ./call_sheet { Entry }
import ./crew { CrewNumber, Department, Member }
import ./fixes { FixEntry, OutTime, Reason, Step }
import ./local_time
import ./refusal { Refusal }
import ./rest { Turnaround, Verdict }
import ./state { Cancellation, PostedWrap }

fn listing(lines: [Text], summary: Str) -> Text {
  claim every line in lines { result.contains("{line}\n") }

  lines.map(line => "{line}\n").join("") + "OK {summary}"
}

fn who(number: CrewNumber, member: Member) -> Text {
  "{number} {member.name} ({member.department})"
}

// ## Connections

pub const greeting: Str = "Out Time Sign Off. Type HELP to see the commands."
pub const signed_in: Str = "OK Signed in as the office."
pub const good_night: Str = "OK Good night."

// This has to agree with what protocol.stet parses.
pub const help: Str = """
  For the crew:
    crew pin                       sign out (OUT crew pin does the same)
    WRAP crew pin [date] time      post your department's wrap, if you're its head
    UNWRAP crew pin [date] time    take back your department's posts of that time
    MINE crew pin                  list the fixes that are waiting for your answer
    AGREE crew pin fix             agree to one, so that it counts
    DISPUTE crew pin fix [reason]  dispute one, so that it doesn't, though an OUT still warns
  For the office:
    OFFICE password                sign in, before any of the rest
    ADD crew pin department name   add someone to the crew
    SET crew PIN pin               give them a new PIN
    SET crew NAME name             change their name
    SET crew DEPARTMENT department move them to another department
    SET crew REST hours            set their minimum rest, which starts at 10
    SET crew HEAD yes|no           say whether they're a head of their department
    SET crew ACTIVE yes|no         say whether they're still on the production
    CREW                           list the crew
    OUTS date                      list the out times on a date
    CALL date time who...          enter a call time, and list who is short of rest
    SHORT date                     list who is short of rest, as things now stand
    CALLS date                     list every call on a date
    CANCEL date who...             cancel the calls on a date that are still to come
    FIX crew OUT date time [reason]
                                   enter that they left then, for them to agree to
    FIX crew STRIKE date time [reason]
                                   the same, that this out time of theirs is a mistake
    FIX crew ABSENT date time [reason]
                                   the same, that they didn't work this call
    WITHDRAW fix                   withdraw a fix that's still waiting, or a disputed OUT
    FIXES [date]                   list the fixes for a date, or all that can be withdrawn
  Who is ALL, departments or crew numbers. A date is like 2027-03-02, and a time like 19:30.
  A reason is the rest of the line.
  For anyone: HELP, QUIT
  OK
  """

pub fn refused(reason: Refusal) -> Text { "ERR {reason.message}" }

// ## The crew

pub fn member_added(number: CrewNumber, member: Member) -> Text {
  "OK Added {who(number, member)}."
}

pub fn member_changed(description: Str) -> Text { "OK {description}" }

pub fn pin_changed(number: CrewNumber) -> Text { "OK Changed the PIN of {number}." }

pub fn describe(number: CrewNumber, member: Member) -> Text {
  tenths = member.minimum_rest
  var description = "{who(number, member)}, rest {tenths / 10}.{tenths % 10} h"
  if member.is_head { description += ", head" }
  if not member.is_active { description += ", not active" }
  description
}

pub fn crew_list(members: [(CrewNumber, Member)]) -> Text {
  lines = members.map(((number, member)) => "CREW {describe(number, member)}")
  listing(lines, "{members.size} on the crew.")
}

// ## Sign-outs

pub fn signed_out(
  number: CrewNumber,
  member: Member,
  out_at: Moment,
  waiting_fixes: Int,
  time_zone: Zone,
) -> Text {
  var reply = "OK {who(number, member)} is out at {local_time.show(time_zone, out_at)}."
  if waiting_fixes > 0 {
    reply += " You have {waiting_fixes.with_noun("fix", "fixes")} to answer. See MINE."
  }

  reply
}

// `times_of` returns a person's out times on the date.
pub fn outs_list(
  members: [(CrewNumber, Member)],
  date: Date,
  time_zone: Zone,
  times_of: fn(CrewNumber) -> List<OutTime>,
) -> Text {
  var lines = List<Text>(), people_out = 0
  for (number, member) in members {
    times = times_of(number)
    if not times.is_empty() { lines.push(outs_line(number, member, times, time_zone)) }
    if times.any(time => time.counts()) { people_out += 1 }
  }

  listing(lines, "{people_out} signed out on {date}.")
}

fn outs_line(number: CrewNumber, member: Member, times: [OutTime], time_zone: Zone) -> Text {
  shown = times.map(time => {
    var text = local_time.show_without_date(time_zone, time.at)
    if time.source is some(fix) { text += " (fix {fix})" }
    if time.struck_by is some(fix) { text += " (struck by fix {fix})" }
    text
  })

  "OUT {who(number, member)}: {shown.join(", ")}"
}

// ## Wraps

pub fn wrap_posted(posted: PostedWrap, at: Moment, time_zone: Zone) -> Text {
  var reply = "OK The wrap for {posted.department} is {local_time.show(time_zone, at)}."
  if not posted.replaced.is_empty() {
    times = posted.replaced.map(time => local_time.show(time_zone, time))
    reply += " It replaces {times.join(" and ")}."
  }

  reply
}

pub fn wrap_taken_back(department: Department, at: Moment, time_zone: Zone) -> Text {
  "OK Took back the wrap for {department} at {local_time.show(time_zone, at)}."
}

// ## Calls

pub fn calls_entered(people: Int, at: Moment, sheet: [Entry], date: Date, time_zone: Zone) -> Text {
  summary = "Called {people} for {local_time.show(time_zone, at)}. {totals(sheet, date)}"
  warnings(sheet, summary, time_zone)
}

pub fn calls_canceled(canceled: Cancellation, date: Date) -> Text {
  note = if canceled.left_passed_calls { " Calls that have passed stay on record." } else { "" }
  "OK Canceled {canceled.count.with_noun("call", "calls")} on {date}.{note}"
}

pub fn short_list(sheet: [Entry], date: Date, time_zone: Zone) -> Text {
  warnings(sheet, totals(sheet, date), time_zone)
}

pub fn call_list(sheet: [Entry], date: Date, time_zone: Zone) -> Text {
  listing(call_lines(sheet, time_zone), totals(sheet, date))
}

// Lists everyone on the sheet who isn't known to be rested.
fn warnings(sheet: [Entry], summary: Str, time_zone: Zone) -> Text {
  claim warns_of_all(result, sheet, time_zone)

  listing(call_lines(call_sheet.not_rested(sheet), time_zone), summary)
}

fn call_lines(sheet: [Entry], time_zone: Zone) -> List<Text> {
  // **Each entry gets its own line.**
  claim result.size == sheet.size
  claim every i in 0..sheet.size { result[i] == call_line(sheet[i], time_zone) }

  sheet.map(entry => call_line(entry, time_zone))
}

fn call_line(entry: Entry, time_zone: Zone) -> Text {
  // **A line begins with the verdict and the crew number, and shows the rest that was judged.**
  claim match entry.turnaround().verdict() {
    :short => result.starts_with("SHORT {entry.number} ")
    :unknown => result.starts_with("UNKNOWN {entry.number} ")
    :rested => result.starts_with("RESTED {entry.number} ")
  }

  claim if entry.turnaround().rest_start() is some(start)
      and entry.turnaround().rest_end() is some(end) {
    result.contains(" {local_time.show(time_zone, start)} to {local_time.show(time_zone, end)}")
  }

  turnaround = entry.turnaround()
  verdict = turnaround.verdict().name.upper_ascii()
  explanation = explain(turnaround, time_zone)
  "{verdict} {who(entry.number, entry.member)}: {explanation}{fix_notes(entry)}"
}

fn fix_notes(entry: Entry) -> Text {
  note = match entry.fix_note() {
    some(:fixed) => "; fixed"
    some(:waiting) => "; fix waiting"
    some(:disputed) => "; fix disputed"
    none => ""
  }

  if entry.is_absent { "{note}; absent" } else { note }
}

// `Turnaround.reads_like` has to compare just what this shows, so change the two together.
fn explain(turnaround: Turnaround, time_zone: Zone) -> Text {
  var text = "call {local_time.show_without_date(time_zone, turnaround.call)}"
  if turnaround.rest_start() is some(start) and turnaround.rest_end() is some(end) {
    source = if turnaround.rests_from_sign_out() { "sign-out" } else { "wrap" }
    text += "; rest from {source}"
    text += " {local_time.show(time_zone, start)} to {local_time.show(time_zone, end)}"
  }

  if turnaround.lacks_sign_out() { text += "; no sign-out" }
  if turnaround.lacks_wrap() { text += "; no wrap" }
  text
}

fn totals(sheet: [Entry], date: Date) -> Text {
  counts = Verdict.all.map(verdict => {
    "{sheet.count(entry => entry.turnaround().verdict() == verdict)} {verdict.name}"
  })

  "On {date}: {counts.join(", ")}."
}

// ## Fixes

// Confirms that a fix has been entered, answered or withdrawn.
pub fn fix_saved(entry: FixEntry, time_zone: Zone) -> Text { "OK {fix_line(entry, time_zone)}" }

pub fn fix_list(entries: [FixEntry], time_zone: Zone) -> Text {
  lines = entries.map(entry => fix_line(entry, time_zone))
  listing(lines, "{entries.size.with_noun("fix", "fixes")}.")
}

fn fix_line(entry: FixEntry, time_zone: Zone) -> Text {
  // **Each reason follows the time at which it was given, in double quotes.**
  claim if entry.fix.reason is some(reason) {
    result.contains("entered {local_time.show(time_zone, entry.fix.entered_at)} \"{reason}\"")
  }

  claim if entry.fix.answer is some(answer) and answer.reason is some(reason) {
    given = "{local_time.show(time_zone, answer.at)} \"{reason}\""
    match entry.fix.withdrawn_at {
      some(at) => result.ends_with("{given}; withdrawn {local_time.show(time_zone, at)}")
      none => result.ends_with(given)
    }
  }

  fix = entry.fix
  entered = "entered {local_time.show(time_zone, fix.entered_at)}{quoted(fix.reason)}"
  prove if fix.reason is some(reason) {
    entered == "entered {local_time.show(time_zone, fix.entered_at)} \"{reason}\""
  }

  status = match fix.steps() {
    [] => "waiting"
    [only] => show_step(only, time_zone)
    [first, second] => "{show_step(first, time_zone)}; {show_step(second, time_zone)}"
    else => panic("a fix takes at most two steps")
  }

  (kind, at) = (fix.change.kind().name, local_time.show(time_zone, fix.change.at()))
  "FIX {entry.number} for {who(fix.crew, entry.member)}: {kind} {at}; {entered}; {status}"
}

fn show_step(step: Step, time_zone: Zone) -> Text {
  "{step.outcome.name} {local_time.show(time_zone, step.at)}{quoted(step.reason)}"
}

fn quoted(reason: Reason?) -> Text {
  if reason is some(text) { " \"{text}\"" } else { "" }
}

// ## What the claims mean

// Whether the reply has the line of everyone on the sheet who is short or unknown.
pub spec fn warns_of_all(reply: Str, sheet: [Entry], time_zone: Zone) -> Bool {
  every entry in sheet {
    if entry.turnaround().verdict() is not :rested {
      reply.contains("{call_line(entry, time_zone)}\n")
    }
  }
}

// ## What a line depends on

// **No line about a member depends on their PIN's hash,** from which a short PIN could be found.
pub proof fn pin_hash_changes_no_line(
  entry: Entry,
  other: Entry,
  times: [OutTime],
  time_zone: Zone,
) {
  require other == Entry { ..entry, member: other.member }
  require other.member == Member { ..entry.member, pin_hash: other.member.pin_hash }

  spec number = entry.number
  claim who(number, entry.member) == who(number, other.member)
  claim describe(number, entry.member) == describe(number, other.member)
  claim outs_line(number, entry.member, times, time_zone)
    == outs_line(number, other.member, times, time_zone)
  claim call_line(entry, time_zone) == call_line(other, time_zone)
}

// A call's line shows only the minimum that it was judged by, and not the person's present one.
pub proof fn present_minimum_changes_no_call_line(entry: Entry, other: Entry, time_zone: Zone) {
  require other == Entry { ..entry, member: other.member }
  require other.member == Member { ..entry.member, minimum_rest: other.member.minimum_rest }

  claim call_line(entry, time_zone) == call_line(other, time_zone)
}

// Two versions of a call that `reads_like` takes for the same are shown the same. That it tells
// apart only those that are shown differently is tested, against the plain model.
pub proof fn alike_calls_are_explained_alike(one: Turnaround, other: Turnaround, time_zone: Zone) {
  require one.call == other.call, one.minimum == other.minimum, one.reads_like(other)

  claim explain(one, time_zone) == explain(other, time_zone)
}
