// Proves that what must never happen to a list of calls never does.
part of call_sheet

// **Whoever signed out too shortly before their call is on the office's list,** whatever else has
// been recorded, unless they agreed to strike it. That goes for an OUT too, even one that's
// waiting or disputed.
pub proof fn late_leavers_are_listed(
  state: State,
  date: Date,
  number: CrewNumber,
  call: Moment,
  source: FixNumber?,
  out: Moment,
  minimum: MinimumRest,
) {
  claim if entries(state, date) returns sheet {
    if state.has_minimum_at(number, call, minimum)
        and state.has_call(number, date, call)
        and sign_out_before(state, number, :with_unsettled_outs, source, out, call) is not none
        and call.micros() - out.micros() < minimum * 360_000_000 {
      any entry in not_rested(sheet) {
        entry.is_for(number, call) and entry.turnaround().verdict() is :short
      }
    }
  }

  prove every entry: Entry {
    if entry.matches_records(state, date)
        and entry.is_for(number, call)
        and state.has_minimum_at(number, call, minimum)
        and sign_out_before(state, number, :with_unsettled_outs, source, out, call) is not none {
      entry.with_unsettled_outs.minimum == minimum
        and entry.with_unsettled_outs.call == call
        and entry.with_unsettled_outs.out is some(last)
        and last.out_at >= out
    }
  }
}

// **Whoever's department wrapped too shortly before their call is on the office's list,** in
// whatever order its wraps were posted, unless a head took it back or gave another time for that
// day.
pub proof fn late_wraps_are_listed(state: State, date: Date, n: Int, minimum: MinimumRest) {
  claim if entries(state, date) returns sheet {
    every entry in sheet {
      department = department_that_counts(entry.agreed, entry.member)
      call = entry.turnaround().call
      if state.live_wrap(department, n) is some(wrap)
          and state.has_minimum_at(entry.number, call, minimum)
          and 0 <= call.micros() - wrap.at.micros() < minimum * 360_000_000
          and every later: Int {
            if later > n and state.live_wrap(department, later) is some(other) {
              not are_near(wrap.at, other.at)
            }
          } {
        not_rested(sheet).has(entry) and entry.turnaround().verdict() is :short
      }
    }
  }
}

// **Moving someone never changes the verdict on a call whose sign-out is in, with its department.**
// `moved` is the records after any changes to the crew list that keep that person's minimum rest.
pub proof fn moves_change_no_verdict(
  state: State,
  moved: State,
  date: Date,
  entry: Entry,
  later: Entry,
) {
  require moved.differs_only_in_members_and_histories(state)
  require later.is_for(entry.number, entry.turnaround().call)
  require moved.keeps_minimum(state, entry.number, entry.turnaround().call)
  require every it in [entry.turnaround(), entry.with_unsettled_outs] {
    it.out?.department is not none and not it.lacks_sign_out()
  }

  claim if entries(state, date) returns sheet and entries(moved, date) returns new_sheet {
    if sheet.has(entry) and new_sheet.has(later) {
      later.turnaround().verdict() == entry.turnaround().verdict()
    }
  }

  if entry.matches_records(state, date) and later.matches_records(moved, date) {
    same_records_same_turnaround(state, moved, date, entry, later, :agreed, :agreed)
    same_records_same_turnaround(
      state, moved, date, entry, later, :with_unsettled_outs, :with_unsettled_outs,
    )
  }
}

// **A new minimum never changes what a call that has passed is judged by.** `changed` is the
// records after any changes to the crew list that keep the minimum of that call's time, as
// State.set_detail does once it has passed.
pub proof fn new_minimums_change_no_passed_call(
  state: State,
  changed: State,
  date: Date,
  entry: Entry,
  later: Entry,
) {
  require changed.differs_only_in_members_and_histories(state)
  require later.is_for(entry.number, entry.turnaround().call)
  require changed.keeps_minimum(state, entry.number, entry.turnaround().call)
  require later.member.department == entry.member.department

  claim if entries(state, date) returns sheet and entries(changed, date) returns new_sheet {
    if sheet.has(entry) and new_sheet.has(later) {
      later == Entry { ..entry, member: later.member }
    }
  }

  if entry.matches_records(state, date) and later.matches_records(changed, date) {
    same_records_same_entry(state, changed, date, entry, later)
  }
}

// **A wrap that's taken back counts for nothing, and corrects nothing.** `never_made` is the
// records as they would be if those posts had never been made.
pub proof fn taken_back_wraps_change_no_entry(state: State, never_made: State, date: Date) {
  require never_made.is_without_taken_back_wraps(state)

  claim if entries(state, date) returns sheet and entries(never_made, date) returns other_sheet {
    every entry in sheet {
      every other in other_sheet {
        if other.is_for(entry.number, entry.turnaround().call) { other == entry }
      }
    }
  }

  prove every entry: Entry {
    every other: Entry {
      if entry.matches_records(state, date)
          and other.matches_records(never_made, date)
          and other.is_for(entry.number, entry.turnaround().call) {
        other == entry
      }
    }
  } by {
    same_records_same_entry(state, never_made, date, entry, other)
  }
}

// **Nobody is left off the list until they've signed out since their previous call,** and their
// department has wrapped since then.
pub proof fn open_days_are_listed(state: State, date: Date, previous: Moment) {
  claim if entries(state, date) returns sheet {
    every entry in sheet {
      if is_previous_call(state, entry.number, :agreed, date, entry.turnaround().call, previous)
          and not has_ended(
            state,
            entry.number,
            department_that_counts(entry.agreed, entry.member),
            previous,
          ) {
        not_rested(sheet).has(entry)
      }
    }
  }
}

// **Nobody is left off the list if they signed out more than 12 hours after all of their
// department's wraps,** whether or not a call was entered for that day.
pub proof fn old_wraps_rest_nobody(state: State, date: Date, source: FixNumber?, out: Moment) {
  claim if entries(state, date) returns sheet {
    every entry in sheet {
      if sign_out_before(state, entry.number, :agreed, source, out, entry.turnaround().call)
            is not none
          and every n: Int {
            if wrap_before(
              state,
              department_that_counts(entry.agreed, entry.member),
              n,
              entry.turnaround().call,
            ) is some(at) {
              at < out and not are_near(at, out)
            }
          } {
        not_rested(sheet).has(entry)
      }
    }
  }
}

// **Fixes that someone hasn't agreed to never give them a better verdict.** `without` is the
// records with only the agreed fixes.
pub proof fn unagreed_fixes_help_nobody(
  state: State,
  without: State,
  date: Date,
  entry: Entry,
  other: Entry,
) {
  require without.differs_only_in_fixes(state)
  require every n: FixNumber {
    is_agreed = state.fixes.row(n)?.answer?.outcome == :agreed
    without.fixes.row(n) == if is_agreed { state.fixes.row(n) } else { none }
  }

  require other.is_for(entry.number, entry.turnaround().call)

  claim if entries(state, date) returns sheet and entries(without, date) returns other_sheet {
    if sheet.has(entry) and other_sheet.has(other) {
      verdict = entry.turnaround().verdict()
      verdict is :short or verdict == other.turnaround().verdict()
    }
  }

  if entry.matches_records(state, date) and other.matches_records(without, date) {
    same_records_same_turnaround(state, without, date, entry, other, :agreed, :agreed)
    same_records_same_turnaround(state, without, date, entry, other, :agreed, :with_unsettled_outs)
  }
}

// **Disputing a fix never changes a verdict.** `disputed` is the records after fix `n`, which was
// waiting, got that answer.
pub proof fn disputes_change_no_verdict(
  state: State,
  disputed: State,
  n: FixNumber,
  answer: Step,
  date: Date,
  entry: Entry,
  later: Entry,
) {
  require state.fixes.row(n) is some(fix) and fix.answer is none and fix.withdrawn_at is none
  require answer.outcome is :disputed
  require disputed.has_first_step(state, n, answer)
  require later.is_for(entry.number, entry.turnaround().call)

  claim if entries(state, date) returns sheet and entries(disputed, date) returns new_sheet {
    if sheet.has(entry) and new_sheet.has(later) {
      later.turnaround().verdict() == entry.turnaround().verdict()
    }
  }

  if entry.matches_records(state, date) and later.matches_records(disputed, date) {
    same_records_same_turnaround(state, disputed, date, entry, later, :agreed, :agreed)
    same_records_same_turnaround(
      state, disputed, date, entry, later, :with_unsettled_outs, :with_unsettled_outs,
    )
  }
}

// **One person's fixes never change anyone else's entry.** `changed` is the records after any
// changes to the fixes of `number`.
pub proof fn fixes_change_nobody_else(
  state: State,
  changed: State,
  number: CrewNumber,
  date: Date,
  entry: Entry,
  later: Entry,
) {
  require changed.differs_only_in_fixes(state)
  require every n: FixNumber {
    (was, fix) = (state.fixes.row(n), changed.fixes.row(n))
    fix == was or ((was?.crew else number) == number and (fix?.crew else number) == number)
  }

  require entry.number != number, later.is_for(entry.number, entry.turnaround().call)

  claim if entries(state, date) returns sheet and entries(changed, date) returns new_sheet {
    if sheet.has(entry) and new_sheet.has(later) { later == entry }
  }

  if entry.matches_records(state, date) and later.matches_records(changed, date) {
    same_records_same_entry(state, changed, date, entry, later)
  }
}

// **A reason never changes anyone's entry.** `reworded` is the records with any reasons added,
// changed or removed.
pub proof fn reasons_change_no_entry(
  state: State,
  reworded: State,
  date: Date,
  entry: Entry,
  twin: Entry,
) {
  require reworded.differs_only_in_reasons(state)
  require twin.is_for(entry.number, entry.turnaround().call)

  claim if entries(state, date) returns sheet and entries(reworded, date) returns other_sheet {
    if sheet.has(entry) and other_sheet.has(twin) { twin == entry }
  }

  if entry.matches_records(state, date) and twin.matches_records(reworded, date) {
    same_records_same_entry(state, reworded, date, entry, twin)
  }
}
