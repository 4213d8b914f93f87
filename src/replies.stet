// Words the replies. A reply's last line begins with OK or ERR, and no other line of it does.
import time { Date }
import zone { Zone }
import ./call_sheet { Entry }
import ./crew { CrewNumber, Member }
import ./local_time
import ./rest { Turnaround, Verdict }

pub fn listing(lines: [Text], summary: Str) -> Text {
  lines.map(line => "{line}\n").join("") + "OK {summary}"
}

pub fn who(number: CrewNumber, member: Member) -> Text {
  "{number} {member.name} ({member.department})"
}

pub fn describe(number: CrewNumber, member: Member) -> Text {
  tenths = member.minimum_rest
  var description = "{who(number, member)}, rest {tenths / 10}.{tenths % 10} h"
  if member.is_head { description += ", head" }
  if not member.is_active { description += ", not active" }
  description
}

pub fn crew_list(members: [(CrewNumber, Member)]) -> Text {
  lines = members.map(((number, member)) => "CREW {describe(number, member)}")
  listing(lines, "{members.size} on the crew.")
}

pub fn outs_line(number: CrewNumber, member: Member, times: [Moment], time_zone: Zone) -> Text {
  shown = times.map(at => local_time.show_without_date(time_zone, at))
  "OUT {who(number, member)}: {shown.join(", ")}"
}

pub fn call_lines(sheet: [Entry], time_zone: Zone) -> List<Text> {
  sheet.map(entry => {
    verdict = entry.turnaround.verdict().name.upper_ascii()
    "{verdict} {who(entry.number, entry.member)}: {explain(entry.turnaround, time_zone)}"
  })
}

fn explain(turnaround: Turnaround, time_zone: Zone) -> Text {
  var parts: List<Text> = ["call {local_time.show_without_date(time_zone, turnaround.call)}"]
  if turnaround.rest_start() is some(start) and turnaround.rest_end() is some(end) {
    source = if turnaround.out?.out_at == start { "sign-out" } else { "wrap" }
    parts.push(
      "rest from {source} {local_time.show(time_zone, start)} to {local_time.show(time_zone, end)}"
    )
  }

  if turnaround.lacks_sign_out() { parts.push("no sign-out") }
  if turnaround.lacks_wrap() { parts.push("no wrap") }
  parts.join("; ")
}

pub fn totals(sheet: [Entry], date: Date) -> Text {
  counts = Verdict.all.map(verdict => {
    "{sheet.count(entry => entry.turnaround.verdict() == verdict)} {verdict.name}"
  })

  "On {date}: {counts.join(", ")}."
}
