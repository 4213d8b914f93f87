// Sets each call on a date beside the records that the person's rest counts from.
import time { Date }
import ./crew { CrewNumber, Department, Member }
import ./rest { Turnaround }
import ./state { State }

pub data Entry { number: CrewNumber, member: Member, turnaround: Turnaround }

// Returns an entry for everyone who has a call on the date, in order of crew number.
pub fn entries(state: State, date: Date) -> List<Entry> {
  state.members.all().to_list().filter_map(((number, member)) => {
    call = try state.calls.get((number, date))
    turnaround = Turnaround {
      call,
      minimum: member.minimum_rest,
      out: last_out_time(state, number, call),
      wrap: last_wrap(state, member.department, call),
      previous_call: previous_call(state, number, date),
    }

    Entry { number, member, turnaround }
  })
}

pub fn not_rested(sheet: [Entry]) -> List<Entry> {
  sheet.filter(entry => entry.turnaround.verdict() is not :rested)
}

// A sign-out before the call counts even if it was rounded up past it.
fn last_out_time(state: State, number: CrewNumber, call: Moment) -> Moment? {
  keys = state.sign_outs.all().under(number).before((number, call + 6m)).reversed().limit(1).keys()
  (try keys.first()).1
}

// A wrap belongs before a call if it happened by then, or was posted by then. Of those, the last to
// be posted counts, since it's either a later day's or a correction.
fn last_wrap(state: State, department: Department, call: Moment) -> Moment? {
  for row in state.wraps.all().under(department).reversed() {
    wrap = row.value()
    if wrap.at <= call or wrap.posted_at <= call { return wrap.at }
  }

  none
}

fn previous_call(state: State, number: CrewNumber, date: Date) -> Moment? {
  state.calls.all().under(number).before((number, date)).reversed().limit(1).values().first()
}
