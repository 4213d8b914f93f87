// What the call sheet's claims mean. These repeat the code's rules on purpose, in order to check
// them, so don't merge the two.
part of call_sheet

// ## Entries

// Whether the sheet has an entry for each of the person's calls on the date.
spec fn has_calls_of(sheet: [Entry], state: State, number: CrewNumber, date: Date) -> Bool {
  every call: Moment {
    if state.has_call(number, date, call) {
      any entry in sheet { entry.is_for(number, call) }
    }
  }
}

spec fn Entry.is_for(self, number: CrewNumber, call: Moment) -> Bool {
  @number == number and @turnaround().call == call
}

spec fn Entry.matches_records(self, state: State, date: Date) -> Bool {
  opaque
  call = @agreed.call
  state.members.row(@number) == @member
    and state.has_call(@number, date, call)
    and @unfixed.call == call
    and @with_waiting_outs.call == call
    and @with_unsettled_outs.call == call
    and is_on_record(state, @number, @member, :unfixed, date, @unfixed)
    and is_on_record(state, @number, @member, :agreed, date, @agreed)
    and is_on_record(state, @number, @member, :with_waiting_outs, date, @with_waiting_outs)
    and is_on_record(state, @number, @member, :with_unsettled_outs, date, @with_unsettled_outs)
    and @is_absent == is_absent(state, @number, :agreed, call)
}

spec fn Judge.matches_records(self) -> Bool {
  @state.members.row(@number) == @member
    and @state.has_just_these_fixes(@number, @own_fixes)
    and has_all_posts(@posts, @state)
}

spec fn Judge.would_give(self, view: View, turnaround: Turnaround) -> Bool {
  turnaround.call == @call and is_on_record(@state, @number, @member, view, @date, turnaround)
}

spec fn is_on_record(
  state: State,
  number: CrewNumber,
  member: Member,
  view: View,
  date: Date,
  turnaround: Turnaround,
) -> Bool {
  opaque
  call = turnaround.call
  state.has_minimum_at(number, call, turnaround.minimum)
    and is_last_sign_out(state, number, view, call, turnaround.out)
    and is_standing_wrap(state, department_that_counts(turnaround, member), call, turnaround.wrap)
    and is_previous_call(state, number, view, date, call, turnaround.previous_call)
}

// It's the one on the sign-out that ended their day, or else the one that they're in now.
spec fn department_that_counts(turnaround: Turnaround, member: Member) -> Department {
  out = turnaround.out else return member.department
  if turnaround.previous_call is some(previous) and out.signed_at <= previous {
    return member.department
  }

  out.department else member.department
}

// Whether there's a sign-out and a wrap from after `began`, which is when that day began.
spec fn has_ended(state: State, number: CrewNumber, department: Department, began: Moment) -> Bool {
  has_signed_out = any at: Moment {
    state.sign_outs.row((number, at)) is some(record) and record.signed_at > began
  }

  has_agreed_out = any n: FixNumber {
    state.counted_change(number, :agreed, n) is some(:out(record)) and record.signed_at > began
  }

  (has_signed_out or has_agreed_out) and any n: Int {
    state.live_wrap(department, n) is some(wrap) and wrap.at > began
  }
}

// ## Previous calls

// Whether `previous` is the person's last call before this one, or none if this is their first.
// Absent calls are left out.
spec fn is_previous_call(
  state: State,
  number: CrewNumber,
  view: View,
  date: Date,
  call: Moment,
  previous: Moment?,
) -> Bool {
  opaque
  if previous is some(at) {
    return any day: Date {
      is_last_call_before(state, number, view, day, at, date, call)
    }
  }

  every day: Date {
    every at: Moment {
      not (has_worked_call(state, number, view, day, at) and precedes(day, at, date, call))
    }
  }
}

spec fn is_last_call_before(
  state: State,
  number: CrewNumber,
  view: View,
  day: Date,
  at: Moment,
  date: Date,
  call: Moment,
) -> Bool {
  has_worked_call(state, number, view, day, at)
    and precedes(day, at, date, call)
    and every other_day: Date {
      every other_at: Moment {
        if has_worked_call(state, number, view, other_day, other_at)
            and precedes(other_day, other_at, date, call) {
          not precedes(day, at, other_day, other_at)
        }
      }
    }
}

spec fn has_worked_call(
  state: State,
  number: CrewNumber,
  view: View,
  day: Date,
  at: Moment,
) -> Bool {
  state.has_call(number, day, at) and not is_absent(state, number, view, at)
}

spec fn is_absent(state: State, number: CrewNumber, view: View, call: Moment) -> Bool {
  any n: FixNumber { state.counted_change(number, view, n) == :absent(call) }
}

// Calls go by the date that they were entered for, and then by their time.
spec fn precedes(day: Date, at: Moment, other_day: Date, other_at: Moment) -> Bool {
  day < other_day or (day == other_day and at < other_at)
}

// ## Sign-outs

// Whether `out` is the last sign-out that the person made by the call, or none if they made none.
spec fn is_last_sign_out(
  state: State,
  number: CrewNumber,
  view: View,
  call: Moment,
  out: SignOut?,
) -> Bool {
  opaque
  if out is some(last) {
    return any source: FixNumber? { is_last_from(state, number, view, source, call, last) }
  }

  every source: FixNumber? {
    every at: Moment {
      sign_out_before(state, number, view, source, at, call) is none
    }
  }
}

spec fn is_last_from(
  state: State,
  number: CrewNumber,
  view: View,
  source: FixNumber?,
  call: Moment,
  last: SignOut,
) -> Bool {
  sign_out_before(state, number, view, source, last.out_at, call) == last
    and every other: FixNumber? {
      every at: Moment {
        if sign_out_before(state, number, view, other, at, call) is not none {
          not outranks(at, other, last.out_at, source)
        }
      }
    }
}

// A later out time wins, and then the earlier source. Here and below, 0 stands for the person's own
// sign-out, which comes before fix 1.
spec fn outranks(at: Moment, source: FixNumber?, other_at: Moment, other: FixNumber?) -> Bool {
  at > other_at or (at == other_at and (source else 0) < (other else 0))
}

// The person's sign-out with this out time, if it was made by the call and isn't struck. `source`
// is the OUT that entered it, or none for their own.
spec fn sign_out_before(
  state: State,
  number: CrewNumber,
  view: View,
  source: FixNumber?,
  at: Moment,
  call: Moment,
) -> SignOut? {
  record = try match source {
    some(n) => if state.counted_change(number, view, n) is some(:out(it)) { some(it) } else { none }
    none => state.sign_outs.row((number, at))
  }

  is_struck = any n: FixNumber {
    n > (source else 0) and state.counted_change(number, view, n) == :strike(at)
  }

  if record.out_at == at and record.signed_at <= call and not is_struck { record } else { none }
}

// ## Wraps

spec fn has_all_posts(posts: PostsByDepartment, state: State) -> Bool {
  every department: Department {
    state.has_just_these_posts(department, posts.get(department) else [])
  }
}

// Whether `wrap` is the latest uncorrected wrap before the call, or none if there isn't one.
spec fn is_standing_wrap(
  state: State,
  department: Department,
  call: Moment,
  wrap: Moment?,
) -> Bool {
  opaque
  was_posted = if wrap is some(at) {
    any n: Int { uncorrected_wrap(state, department, n, call) == at }
  }

  was_posted and every n: Int {
    if uncorrected_wrap(state, department, n, call) is some(other) {
      wrap is some(at) and at >= other
    }
  }
}

spec fn uncorrected_wrap(state: State, department: Department, n: Int, call: Moment) -> Moment? {
  at = try wrap_before(state, department, n, call)
  is_corrected = any later: Int {
    later > n and wrap_before(state, department, later, call) is some(other) and are_near(at, other)
  }

  if is_corrected { none } else { at }
}

spec fn wrap_before(state: State, department: Department, n: Int, call: Moment) -> Moment? {
  wrap = try state.live_wrap(department, n)
  if min(wrap.at, wrap.posted_at) <= call { wrap.at } else { none }
}

// Whether two times are at most 12 hours apart.
spec fn are_near(one: Moment, other: Moment) -> Bool {
  -43_200_000_000 <= one.micros() - other.micros() <= 43_200_000_000
}
