// Shows that an entry depends only on that person's records, for the claims that compare two
// States.
part of call_sheet

proof fn same_changes_same_records(
  state: State,
  other: State,
  number: CrewNumber,
  member: Member,
  view: View,
  other_view: View,
  date: Date,
  turnaround: Turnaround,
) {
  require other.differs_only_in_fixes(state)
  require count_alike(state, other, number, view, other_view)
  require is_on_record(state, number, member, view, date, turnaround)
  claim is_on_record(other, number, member, other_view, date, turnaround)
}

spec fn Entry.in_view(self, view: View) -> Turnaround {
  match view {
    :unfixed => @unfixed
    :agreed => @agreed
    :with_waiting_outs => @with_waiting_outs
    :with_unsettled_outs => @with_unsettled_outs
  }
}

// Whether the same fixes of this person's count in the two states, each in its own view.
spec fn count_alike(
  state: State,
  other: State,
  number: CrewNumber,
  view: View,
  other_view: View,
) -> Bool {
  every n: FixNumber {
    state.counted_change(number, view, n) == other.counted_change(number, other_view, n)
  }
}

// Whether two states have the same sign-outs and calls, and the same wraps left.
spec fn have_same_records(state: State, other: State) -> Bool {
  identical(state.sign_outs, other.sign_outs)
    and identical(state.calls, other.calls)
    and every department: Department {
      every n: Int {
        state.live_wrap(department, n) == other.live_wrap(department, n)
      }
    }
}

proof fn same_records_same_entry(
  state: State,
  other: State,
  date: Date,
  entry: Entry,
  twin: Entry,
) {
  require have_same_records(state, other), twin.member.department == entry.member.department
  require other.keeps_minimum(state, entry.number, entry.turnaround().call)
  require every view: View { count_alike(state, other, entry.number, view, view) }
  require entry.matches_records(state, date), twin.matches_records(other, date)
  require twin.is_for(entry.number, entry.turnaround().call)
  claim twin == Entry { ..entry, member: twin.member }

  same_records_same_turnaround(state, other, date, entry, twin, :unfixed, :unfixed)
  same_records_same_turnaround(state, other, date, entry, twin, :agreed, :agreed)
  same_records_same_turnaround(
    state, other, date, entry, twin, :with_waiting_outs, :with_waiting_outs,
  )
  same_records_same_turnaround(
    state, other, date, entry, twin, :with_unsettled_outs, :with_unsettled_outs,
  )
}

proof fn same_records_same_turnaround(
  state: State,
  other: State,
  date: Date,
  entry: Entry,
  twin: Entry,
  view: View,
  twin_view: View,
) {
  require have_same_records(state, other)
  require count_alike(state, other, entry.number, view, twin_view)
  require entry.matches_records(state, date), twin.matches_records(other, date)
  require twin.is_for(entry.number, entry.turnaround().call)
  require other.keeps_minimum(state, entry.number, entry.turnaround().call)

  spec one = entry.in_view(view)
  spec two = twin.in_view(twin_view)
  claim one.out == two.out and one.previous_call == two.previous_call
  claim if department_that_counts(one, entry.member) == department_that_counts(two, twin.member) {
    one == two
  }

  same_last_sign_out(state, other, entry.number, view, twin_view, one, two)
  same_previous_call(state, other, entry.number, view, twin_view, date, one, two)
  spec department = department_that_counts(one, entry.member)
  if department == department_that_counts(two, twin.member) {
    same_standing_wrap(state, other, department, one, two)
  }
}

proof fn same_last_sign_out(
  state: State,
  other: State,
  number: CrewNumber,
  view: View,
  other_view: View,
  one: Turnaround,
  two: Turnaround,
) {
  require identical(state.sign_outs, other.sign_outs)
  require count_alike(state, other, number, view, other_view)
  require is_last_sign_out(state, number, view, one.call, one.out)
  require is_last_sign_out(other, number, other_view, one.call, two.out)
  claim one.out == two.out
}

proof fn same_previous_call(
  state: State,
  other: State,
  number: CrewNumber,
  view: View,
  other_view: View,
  date: Date,
  one: Turnaround,
  two: Turnaround,
) {
  require identical(state.calls, other.calls)
  require count_alike(state, other, number, view, other_view)
  require is_previous_call(state, number, view, date, one.call, one.previous_call)
  require is_previous_call(other, number, other_view, date, one.call, two.previous_call)
  claim one.previous_call == two.previous_call
}

proof fn same_standing_wrap(
  state: State,
  other: State,
  department: Department,
  one: Turnaround,
  two: Turnaround,
) {
  require every n: Int {
    state.live_wrap(department, n) == other.live_wrap(department, n)
  }

  require is_standing_wrap(state, department, one.call, one.wrap)
  require is_standing_wrap(other, department, one.call, two.wrap)
  claim one.wrap == two.wrap
}
