// Sets each call on a date beside the records that the person's rest counts from.
import time { Date }
import ./crew { CrewNumber, Department, Member }
import ./out_times { SignOut }
import ./rest { Turnaround }
import ./state { State }

pub data Entry { number: CrewNumber, member: Member, turnaround: Turnaround }

// Returns an entry for everyone who has a call on the date, in order of crew number.
pub fn entries(state: State, date: Date) -> List<Entry> {
  // **Everyone who has a call is checked against their own records.**
  claim every number: CrewNumber {
    if state.members.row(number) is some(member) and state.calls.row((number, date)) is some(call) {
      any entry in result {
        entry.number == number
          and entry.turnaround.call == call
          and entry.turnaround.minimum == member.minimum_rest
          and is_last_sign_out(state, number, call, entry.turnaround.out)
          and is_standing_wrap(state, member.department, call, entry.turnaround.wrap)
      }
    }
  }

  state.members.all().to_list().filter_map(((number, member)) => {
    call = try state.calls.get((number, date))
    turnaround = Turnaround {
      call,
      minimum: member.minimum_rest,
      out: last_sign_out(state, number, call),
      wrap: last_wrap(state, member.department, call),
      previous_call: previous_call(state, number, date),
    }

    Entry { number, member, turnaround }
  })
}

pub fn not_rested(sheet: [Entry]) -> List<Entry> {
  // **Nobody who is short is left off the list.**
  claim every entry in sheet {
    if entry.turnaround.verdict() is :short { result.has(entry) }
  }

  sheet.filter(entry => entry.turnaround.verdict() is not :rested)
}

// It's the real time that puts a sign-out before the call, and not the rounded one.
fn last_sign_out(state: State, number: CrewNumber, call: Moment) -> SignOut? {
  claim is_last_sign_out(state, number, call, result)

  for row in state.sign_outs.all().under(number).through((number, call + 6m)).reversed() {
    invariant every at: Moment {
      if is_sign_out_before(state, number, at, call) { _rest.rows_left().has((number, at)) }
    }

    record = row.value()
    if row.key().1 != record.out_at { panic("State.rules files a sign-out under its out time") }
    if record.signed_at <= call { return record }
  }

  none
}

// A wrap belongs before a call if it happened by then, or was posted by then. Of those, the last to
// be posted counts, since it's either a later day's or a correction.
fn last_wrap(state: State, department: Department, call: Moment) -> Moment? {
  claim is_standing_wrap(state, department, call, result)

  for row in state.wraps.all().under(department).reversed() {
    invariant every n: Int {
      if is_wrap_before(state, department, n, call) { _rest.rows_left().has((department, n)) }
    }

    wrap = row.value()
    if wrap.at <= call or wrap.posted_at <= call { return wrap.at }
  }

  none
}

fn previous_call(state: State, number: CrewNumber, date: Date) -> Moment? {
  state.calls.all().under(number).before((number, date)).reversed().limit(1).values().first()
}

// Whether `out` is the last sign-out that the person made by the call, or none if they made none.
spec fn is_last_sign_out(state: State, number: CrewNumber, call: Moment, out: SignOut?) -> Bool {
  is_theirs = if out is some(last) {
    state.sign_outs.row((number, last.out_at)) == last and last.signed_at <= call
  }

  is_theirs and every at: Moment {
    if is_sign_out_before(state, number, at, call) { out is some(last) and last.out_at >= at }
  }
}

// Whether the person has this out time, for a sign-out that they made by the call.
spec fn is_sign_out_before(state: State, number: CrewNumber, at: Moment, call: Moment) -> Bool {
  state.sign_outs.row((number, at)) is some(record)
    and record.out_at == at
    and record.signed_at <= call
}

// Whether `wrap` is the time of the department's last post before the call, if there is one.
spec fn is_standing_wrap(
  state: State,
  department: Department,
  call: Moment,
  wrap: Moment?,
) -> Bool {
  every n: Int {
    if is_wrap_before(state, department, n, call) and every later: Int {
      if later > n { not is_wrap_before(state, department, later, call) }
    } {
      wrap == state.wraps.row((department, n))?.at
    }
  }
}

spec fn is_wrap_before(state: State, department: Department, n: Int, call: Moment) -> Bool {
  state.wraps.row((department, n)) is some(wrap) and min(wrap.at, wrap.posted_at) <= call
}

// **Whoever signed out too shortly before their call is on the office's list,** whatever else has
// been recorded.
pub proof fn late_leavers_are_listed(state: State, date: Date, number: CrewNumber, out: Moment) {
  claim if entries(state, date) returns sheet {
    if state.members.row(number) is some(member)
        and state.calls.row((number, date)) is some(call)
        and is_sign_out_before(state, number, out, call)
        and call.micros() - out.micros() < member.minimum_rest * 360_000_000 {
      any entry in not_rested(sheet) {
        entry.number == number and entry.turnaround.verdict() is :short
      }
    }
  }
}
