// Words the replies. A reply's last line begins with OK or ERR, and no other line of it does.
import ./crew { CrewNumber, Member }

pub fn who(number: CrewNumber, member: Member) -> Text {
  "{number} {member.name} ({member.department})"
}

pub fn crew_list(members: [(CrewNumber, Member)]) -> Text {
  lines = members.map(((number, member)) => "CREW {who(number, member)}\n")
  lines.join("") + "OK {members.size} on the crew."
}
