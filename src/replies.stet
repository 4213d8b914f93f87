// Words the replies. A reply's last line begins with OK or ERR, and no other line of it does.
import time { Date }
import zone { Zone }
import ./call_sheet { Entry }
import ./crew { CrewNumber, Member }
import ./fixes { Fix, FixEntry, OutTime, Reason }
import ./local_time
import ./rest { Turnaround, Verdict }

pub fn listing(lines: [Text], summary: Str) -> Text {
  claim every line in lines { result.contains("{line}\n") }

  lines.map(line => "{line}\n").join("") + "OK {summary}"
}

pub fn who(number: CrewNumber, member: Member) -> Text {
  "{number} {member.name} ({member.department})"
}

pub fn describe(number: CrewNumber, member: Member) -> Text {
  tenths = member.minimum_rest
  var description = "{who(number, member)}, rest {tenths / 10}.{tenths % 10} h"
  if member.is_head { description += ", head" }
  if not member.is_active { description += ", not active" }
  description
}

pub fn crew_list(members: [(CrewNumber, Member)]) -> Text {
  lines = members.map(((number, member)) => "CREW {describe(number, member)}")
  listing(lines, "{members.size} on the crew.")
}

pub fn outs_line(number: CrewNumber, member: Member, times: [OutTime], time_zone: Zone) -> Text {
  shown = times.map(time => {
    var text = local_time.show_without_date(time_zone, time.at)
    if time.source is some(fix) { text += " (fix {fix})" }
    if time.struck_by is some(fix) { text += " (struck by fix {fix})" }
    text
  })

  "OUT {who(number, member)}: {shown.join(", ")}"
}

// Lists everyone on the sheet who isn't known to be rested.
pub fn warnings(sheet: [Entry], summary: Str, time_zone: Zone) -> Text {
  claim warns_of_all(result, sheet, time_zone)

  listing(call_lines(call_sheet.not_rested(sheet), time_zone), summary)
}

// Whether the reply has the line of everyone on the sheet who is short or unknown.
pub spec fn warns_of_all(reply: Str, sheet: [Entry], time_zone: Zone) -> Bool {
  every entry in sheet {
    if entry.turnaround().verdict() is not :rested {
      reply.contains("{call_line(entry, time_zone)}\n")
    }
  }
}

pub fn call_lines(sheet: [Entry], time_zone: Zone) -> List<Text> {
  // **Each entry gets its own line.**
  claim result.size == sheet.size
  claim every i in 0..sheet.size { result[i] == call_line(sheet[i], time_zone) }

  sheet.map(entry => call_line(entry, time_zone))
}

fn call_line(entry: Entry, time_zone: Zone) -> Text {
  // **A line begins with the verdict and the crew number, and shows the rest that was judged.**
  claim match entry.turnaround().verdict() {
    :short => result.starts_with("SHORT {entry.number} ")
    :unknown => result.starts_with("UNKNOWN {entry.number} ")
    :rested => result.starts_with("RESTED {entry.number} ")
  }

  claim if entry.turnaround().rest_start() is some(start)
      and entry.turnaround().rest_end() is some(end) {
    result.contains(" {local_time.show(time_zone, start)} to {local_time.show(time_zone, end)}")
  }

  verdict = entry.turnaround().verdict().name.upper_ascii()
  explanation = explain(entry.turnaround(), time_zone)
  "{verdict} {who(entry.number, entry.member)}: {explanation}{fix_notes(entry)}"
}

fn fix_notes(entry: Entry) -> Text {
  note = match entry.fix_note() {
    some(:fixed) => "; fixed"
    some(:waiting) => "; fix waiting"
    some(:disputed) => "; fix disputed"
    none => ""
  }

  if entry.is_absent { "{note}; absent" } else { note }
}

// `Turnaround.reads_like` has to compare just what this shows, so change the two together.
fn explain(turnaround: Turnaround, time_zone: Zone) -> Text {
  var text = "call {local_time.show_without_date(time_zone, turnaround.call)}"
  if turnaround.rest_start() is some(start) and turnaround.rest_end() is some(end) {
    source = if turnaround.rests_from_sign_out() { "sign-out" } else { "wrap" }
    text += "; rest from {source}"
    text += " {local_time.show(time_zone, start)} to {local_time.show(time_zone, end)}"
  }

  if turnaround.lacks_sign_out() { text += "; no sign-out" }
  if turnaround.lacks_wrap() { text += "; no wrap" }
  text
}

pub fn totals(sheet: [Entry], date: Date) -> Text {
  counts = Verdict.all.map(verdict => {
    "{sheet.count(entry => entry.turnaround().verdict() == verdict)} {verdict.name}"
  })

  "On {date}: {counts.join(", ")}."
}

pub fn fix_line(entry: FixEntry, time_zone: Zone) -> Text {
  // **Each reason follows the time at which it was given, in double quotes.**
  claim if entry.fix.reason is some(reason) {
    result.contains("entered {local_time.show(time_zone, entry.fix.entered_at)} \"{reason}\"")
  }

  claim if entry.fix.answer is some(answer) and answer.reason is some(reason) {
    given = "{local_time.show(time_zone, answer.at)} \"{reason}\""
    match entry.fix.withdrawn_at {
      some(at) => result.ends_with("{given}; withdrawn {local_time.show(time_zone, at)}")
      none => result.ends_with(given)
    }
  }

  fix = entry.fix
  what = "{fix.change.kind().name} {local_time.show(time_zone, fix.change.at())}"
  entered = "entered {local_time.show(time_zone, fix.entered_at)}{quoted(fix.reason)}"
  prove if fix.reason is some(reason) {
    entered == "entered {local_time.show(time_zone, fix.entered_at)} \"{reason}\""
  }

  "FIX {entry.number} for {who(fix.crew, entry.member)}: {what}; {entered}; {progress(fix, time_zone)}"
}

fn progress(fix: Fix, time_zone: Zone) -> Text {
  if fix.is_waiting() { return "waiting" }
  fix.steps()
    .map(step => {
      "{step.outcome.name} {local_time.show(time_zone, step.at)}{quoted(step.reason)}"
    })
    .join("; ")
}

fn quoted(reason: Reason?) -> Text {
  if reason is some(text) { " \"{text}\"" } else { "" }
}

pub fn fix_list(entries: [FixEntry], time_zone: Zone) -> Text {
  lines = entries.map(entry => fix_line(entry, time_zone))
  listing(lines, "{entries.size.with_noun("fix", "fixes")}.")
}

// **No line about a member depends on their PIN's hash,** from which a short PIN could be found.
pub proof fn pin_hash_changes_no_line(
  entry: Entry,
  other: Entry,
  times: [OutTime],
  time_zone: Zone,
) {
  require other == Entry { ..entry, member: other.member }
  require other.member == Member { ..entry.member, pin_hash: other.member.pin_hash }

  spec number = entry.number
  claim who(number, entry.member) == who(number, other.member)
  claim describe(number, entry.member) == describe(number, other.member)
  claim outs_line(number, entry.member, times, time_zone)
    == outs_line(number, other.member, times, time_zone)
  claim call_line(entry, time_zone) == call_line(other, time_zone)
}

// A call's line shows only the minimum that it was judged by, and not the person's present one.
pub proof fn present_minimum_changes_no_call_line(entry: Entry, other: Entry, time_zone: Zone) {
  require other == Entry { ..entry, member: other.member }
  require other.member == Member { ..entry.member, minimum_rest: other.member.minimum_rest }

  claim call_line(entry, time_zone) == call_line(other, time_zone)
}

// Two versions of a call that `reads_like` takes for the same are shown the same. That it tells
// apart only those that are shown differently is tested, against the plain model.
pub proof fn alike_calls_are_explained_alike(one: Turnaround, other: Turnaround, time_zone: Zone) {
  require one.call == other.call, one.minimum == other.minimum, one.reads_like(other)

  claim explain(one, time_zone) == explain(other, time_zone)
}
