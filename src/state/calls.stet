// Enters and cancels calls.
part of state

// A number or a department that matches nobody is refused, or a slip would leave someone unchecked.
fn State.selected(self, selection: Selection) -> List<CrewNumber> {
  claim succeeds == @knows_all(selection)
  claim if succeeds {
    every number: CrewNumber { result.has(number) == @names(selection, number) }
  }

  found = @members.all().to_list().filter(((number, member)) => selection.includes(number, member))
  departments = Set.of(found.map(((_, member)) => member.department))
  prove every number: CrewNumber {
    if @members.row(number) is some(member) and selection.departments.has(member.department) {
      found.has((number, member)) and departments.has(member.department)
    }
  }

  prove every department in departments {
    any i in 0..found.size {
      found[i].1.department == department and @members.row(found[i].0)?.department == department
    }
  }

  if not selection.numbers.all(number => @members.has(number)) { fail Refusal.no_such_member }
  if not departments.has_all(selection.departments) { fail Refusal.no_such_department }
  found.map(((number, _)) => number)
}

pub fn State.call_times(self, number: CrewNumber, date: Date) -> List<Moment> {
  claim every at: Moment { result.has(at) == @has_call(number, date, at) }

  @calls.get((number, date))?.times else []
}

// Replaces any call on that date that's still to come. Returns how many people were called.
pub fn State.set_calls(
  edit self,
  date: Date,
  at: Moment,
  selection: Selection,
  now: Moment,
) -> Int {
  // **Everyone active who is named gets the call, in place of any to come on that date, and no
  // other call changes.** So one that has passed is never erased.
  claim every number: CrewNumber {
    every day: Date {
      is_called = succeeds and day == date and @names(selection, number) and @is_active(number)
      every time: Moment {
        had_it = (old self).has_call(number, day, time)
        @has_call(number, day, time)
          == if is_called { time == at or (had_it and time < now) } else { had_it }
      }
    }
  }

  // It's refused only for a time that has passed, a stranger, an empty department, or the number of
  // someone who has left.
  claim succeeds
    == (at >= now and @knows_all(selection) and selection.numbers.all(number => @is_active(number)))

  // After midnight it's easy to give yesterday's date, and nobody would be short for that.
  if at < now { fail Refusal.call_passed }

  called = @selected(selection).filter(number => @is_active(number))
  if not selection.numbers.all(number => @is_active(number)) { fail Refusal.not_active }
  for done, number in called {
    invariant every other: CrewNumber {
      every day: Date {
        is_called = day == date and called[..done].has(other)
        every time: Moment {
          had_it = (old self).has_call(other, day, time)
          @has_call(other, day, time)
            == if is_called { time == at or (had_it and time < now) } else { had_it }
        }
      }
    }

    passed = @call_times(number, date).filter(time => time < now)
    @calls.put((number, date), Calls { times: passed + [at] })
  }

  called.size
}

pub data Cancellation { count: Int = 0, left_passed_calls: Bool = false }

pub fn State.cancel_calls(
  edit self,
  date: Date,
  selection: Selection,
  now: Moment,
) -> Cancellation {
  // **Everyone who is named loses their calls to come on that date, and no other call changes.**
  claim every number: CrewNumber {
    every day: Date {
      is_named = succeeds and day == date and @names(selection, number)
      every time: Moment {
        @has_call(number, day, time)
          == ((old self).has_call(number, day, time) and not (is_named and time >= now))
      }
    }
  }

  claim succeeds == @knows_all(selection)

  named = Set.of(@selected(selection))
  var cancellation = Cancellation {}
  for number in named {
    invariant every other: CrewNumber {
      every day: Date {
        is_named = day == date and named.has(other) and not _rest.has(other)
        every time: Moment {
          @has_call(other, day, time)
            == ((old self).has_call(other, day, time) and not (is_named and time >= now))
        }
      }
    }

    times = @call_times(number, date)
    if times.is_empty() { continue }
    passed = times.filter(time => time < now)
    cancellation.count += times.size - passed.size
    if not passed.is_empty() { cancellation.left_passed_calls = true }
    @calls.put((number, date), Calls { times: passed })
  }

  cancellation
}

// ## What the claims mean

pub spec fn State.has_call(self, number: CrewNumber, date: Date, at: Moment) -> Bool {
  @calls.row((number, date)) is some(calls) and calls.times.has(at)
}

spec fn State.names(self, selection: Selection, number: CrewNumber) -> Bool {
  @members.row(number) is some(member)
    and (selection.is_everyone
      or selection.departments.has(member.department)
      or selection.numbers.has(number))
}

// Whether each number in the selection is someone's, and each department has someone in it.
spec fn State.knows_all(self, selection: Selection) -> Bool {
  knows_numbers = every number in selection.numbers { @members.row(number) is not none }
  knows_numbers and every department in selection.departments {
    any number: CrewNumber { @members.row(number)?.department == department }
  }
}
