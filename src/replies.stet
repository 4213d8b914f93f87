// Words the replies. A reply's last line begins with OK or ERR, and no other line of it does.
import zone { Zone }
import ./crew { CrewNumber, Member }
import ./local_time

pub fn listing(lines: [Text], summary: Str) -> Text {
  lines.map(line => "{line}\n").join("") + "OK {summary}"
}

pub fn who(number: CrewNumber, member: Member) -> Text {
  "{number} {member.name} ({member.department})"
}

pub fn describe(number: CrewNumber, member: Member) -> Text {
  var description = who(number, member)
  if member.is_head { description += ", head" }
  if not member.is_active { description += ", not active" }
  description
}

pub fn crew_list(members: [(CrewNumber, Member)]) -> Text {
  lines = members.map(((number, member)) => "CREW {describe(number, member)}")
  listing(lines, "{members.size} on the crew.")
}

pub fn outs_line(number: CrewNumber, member: Member, times: [Moment], time_zone: Zone) -> Text {
  shown = times.map(at => local_time.show_without_date(time_zone, at))
  "OUT {who(number, member)}: {shown.join(", ")}"
}
