// Sets each call on a date beside the records that the person's rest counts from.
import time { Date }
import ./crew { CrewNumber, Department, Member }
import ./rest { Turnaround }
import ./state { State }

pub data Entry { number: CrewNumber, member: Member, turnaround: Turnaround }

// Returns an entry for everyone who has a call on the date, in order of crew number.
pub fn entries(state: State, date: Date) -> List<Entry> {
  // **Everyone who has a call is checked against their own records.**
  claim every number: CrewNumber {
    if state.members.row(number) is some(member) and state.calls.row((number, date)) is some(call) {
      any entry in result {
        entry.number == number
          and entry.turnaround.call == call
          and entry.turnaround.minimum == member.minimum_rest
          and covers_sign_outs(state, number, call, entry.turnaround.out)
          and is_recorded_before(state, number, call, entry.turnaround.out)
          and is_standing_wrap(state, member.department, call, entry.turnaround.wrap)
      }
    }
  }

  state.members.all().to_list().filter_map(((number, member)) => {
    call = try state.calls.get((number, date))
    turnaround = Turnaround {
      call,
      minimum: member.minimum_rest,
      out: last_out_time(state, number, call),
      wrap: last_wrap(state, member.department, call),
      previous_call: previous_call(state, number, date),
    }

    Entry { number, member, turnaround }
  })
}

pub fn not_rested(sheet: [Entry]) -> List<Entry> {
  // **Nobody who is short is left off the list.**
  claim every entry in sheet {
    if entry.turnaround.verdict() is :short { result.has(entry) }
  }

  sheet.filter(entry => entry.turnaround.verdict() is not :rested)
}

// A sign-out before the call counts even if it was rounded up past it.
fn last_out_time(state: State, number: CrewNumber, call: Moment) -> Moment? {
  claim covers_sign_outs(state, number, call, result)
  claim is_recorded_before(state, number, call, result)

  keys = state.sign_outs.all().under(number).before((number, call + 6m)).reversed().limit(1).keys()
  (try keys.first()).1
}

// A wrap belongs before a call if it happened by then, or was posted by then. Of those, the last to
// be posted counts, since it's either a later day's or a correction.
fn last_wrap(state: State, department: Department, call: Moment) -> Moment? {
  claim is_standing_wrap(state, department, call, result)

  for row in state.wraps.all().under(department).reversed() {
    invariant every n: Int {
      if is_wrap_before(state, department, n, call) { _rest.rows_left().has((department, n)) }
    }

    wrap = row.value()
    if wrap.at <= call or wrap.posted_at <= call { return wrap.at }
  }

  none
}

fn previous_call(state: State, number: CrewNumber, date: Date) -> Moment? {
  state.calls.all().under(number).before((number, date)).reversed().limit(1).values().first()
}

// Whether `out` is no earlier than any of the person's out times up to the call.
spec fn covers_sign_outs(state: State, number: CrewNumber, call: Moment, out: Moment?) -> Bool {
  every at: Moment {
    if at < call + 6m and state.sign_outs.row((number, at)) is not none {
      out is some(last) and last >= at
    }
  }
}

spec fn is_recorded_before(state: State, number: CrewNumber, call: Moment, out: Moment?) -> Bool {
  if out is some(at) {
    at < call + 6m and state.sign_outs.row((number, at)) is not none
  }
}

// Whether `wrap` is the time of the department's last post before the call, if there is one.
spec fn is_standing_wrap(
  state: State,
  department: Department,
  call: Moment,
  wrap: Moment?,
) -> Bool {
  every n: Int {
    if is_wrap_before(state, department, n, call) and every later: Int {
      if later > n { not is_wrap_before(state, department, later, call) }
    } {
      wrap == state.wraps.row((department, n))?.at
    }
  }
}

spec fn is_wrap_before(state: State, department: Department, n: Int, call: Moment) -> Bool {
  state.wraps.row((department, n)) is some(wrap) and min(wrap.at, wrap.posted_at) <= call
}

// **Whoever signed out too shortly before their call is on the office's list,** whatever else has
// been recorded. The last condition only leaves out the very end of what a Moment can hold.
pub proof fn late_leavers_are_listed(state: State, date: Date, number: CrewNumber, out: Moment) {
  claim if state.members.row(number) is some(member)
      and state.calls.row((number, date)) is some(call)
      and state.sign_outs.row((number, out)) is not none
      and 0 <= call.micros() - out.micros() < member.minimum_rest * 360_000_000
      and call < call + 6m {
    any entry in not_rested(entries(state, date)) {
      entry.number == number and entry.turnaround.verdict() is :short
    }
  }
}
