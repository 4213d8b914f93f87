// Sets each call on a date beside the records that the person's rest counts from. The parts in
// call_sheet/ hold only specs and proofs.
import time { Date }
import ./crew { CrewNumber, Department, Member }
import ./fixes { FixNumber, NumberedFixes, Step, View }
import ./history
import ./out_times { SignOut }
import ./rest { MinimumRest, Turnaround }
import ./state { State }
import ./wraps { Post }

part call_sheet/specs, call_sheet/guarantees, call_sheet/lemmas

// One call, in each view of the person's fixes.
pub data Entry {
  number: CrewNumber,
  member: Member,
  unfixed: Turnaround,
  agreed: Turnaround,
  with_waiting_outs: Turnaround,
  with_unsettled_outs: Turnaround,
  is_absent: Bool = false,
}

// Returns the one that's listed.
pub fn Entry.turnaround(self) -> read Turnaround {
  // **A waiting or disputed fix can make someone short, and does nothing else.**
  claim result == @agreed or (result == @with_unsettled_outs and result.verdict() is :short)
  claim if @with_unsettled_outs.verdict() is :short { result.verdict() is :short }

  if @has_warning() { @with_unsettled_outs } else { @agreed }
}

// What a call's line says about the person's fixes, apart from an absence.
pub type FixNote =
  | fixed     // The agreed fixes change the line.
  | waiting   // It's a warning, which the waiting OUTs alone would give.
  | disputed  // It's a warning, which needs the disputed OUTs too.

pub fn Entry.fix_note(self) -> FixNote? {
  if @has_warning() {
    return if @with_unsettled_outs.reads_like(@with_waiting_outs) { :waiting } else { :disputed }
  }

  if @agreed.reads_like(@unfixed) { none } else { :fixed }
}

// An OUT that's waiting or disputed only warns.
fn Entry.has_warning(self) -> Bool {
  @with_unsettled_outs.verdict() is :short and not @with_unsettled_outs.reads_like(@agreed)
}

type PostsByDepartment = Map<Department, List<Post>>

// Returns an entry for each call on the date, in order of crew number.
pub fn entries(state: State, date: Date) -> List<Entry> {
  // **Every call is checked against that person's own records.**
  claim every number: CrewNumber {
    if state.members.row(number) is not none { has_calls_of(result, state, number, date) }
  }

  claim every entry in result { entry.matches_records(state, date) }

  members = state.members.all().to_list()
  posts = posts_by_department(state)
  var sheet = List<Entry>()
  for done, (number, member) in members {
    invariant every i in 0..done { has_calls_of(sheet, state, members[i].0, date) }

    sheet.append(entries_for(state, date, number, member, posts))
  }

  sheet
}

fn entries_for(
  state: State,
  date: Date,
  number: CrewNumber,
  member: Member,
  posts: PostsByDepartment,
) -> List<Entry> {
  proved require state.members.row(number) == member
  proved require has_all_posts(posts, state)
  claim has_calls_of(result, state, number, date)
  claim every entry in result { entry.matches_records(state, date) }

  state.call_times(number, date).map(call => entry_for(state, date, number, member, posts, call))
}

// Judges the call in each view of the person's fixes.
fn entry_for(
  state: State,
  date: Date,
  number: CrewNumber,
  member: Member,
  posts: PostsByDepartment,
  call: Moment,
) -> Entry {
  proved require state.members.row(number) == member and state.has_call(number, date, call)
  proved require has_all_posts(posts, state)
  claim result.is_for(number, call) and result.matches_records(state, date)

  judge = Judge { state, posts, number, member, own_fixes: state.fixes_of(number), date, call }
  unfixed = judge.turnaround_in(:unfixed)
  agreed = judge.change_view(unfixed, :unfixed, :agreed)
  with_waiting_outs = judge.change_view(agreed, :agreed, :with_waiting_outs)
  with_unsettled_outs =
    judge.change_view(with_waiting_outs, :with_waiting_outs, :with_unsettled_outs)
  is_absent = judge.was_absent()
  Entry { number, member, unfixed, agreed, with_waiting_outs, with_unsettled_outs, is_absent }
}

// All that's needed to judge one call.
data Judge {
  state: read State,
  posts: read PostsByDepartment,
  number: CrewNumber,
  member: read Member,
  own_fixes: NumberedFixes,
  date: Date,
  call: Moment,
}

fn Judge.turnaround_in(self, view: View) -> Turnaround {
  proved require @matches_records()
  claim @would_give(view, result)

  out = last_sign_out(@state, @number, view, @call)
  previous = previous_call(@state, @number, view, @date, @call)
  department = rest.wrap_department(out, previous, @member.department)
  Turnaround {
    call: @call,
    minimum: history.value_at(@state.former_minimums, @number, @call, @member.minimum_rest),
    out,
    wrap: standing_wrap(@state, department, @posts.get(department) else [], @call),
    previous_call: previous,
  }
}

// Returns the turnaround in `view`, given the one in `known_view`. Most people have few fixes or
// none, so the two views usually count the same ones, and the records needn't be read again.
fn Judge.change_view(self, known: Turnaround, known_view: View, view: View) -> Turnaround {
  proved require @matches_records() and @would_give(known_view, known)
  claim @would_give(view, result)

  if @own_fixes.any(((_, fix)) => fix.counts_in(view) != fix.counts_in(known_view)) {
    return @turnaround_in(view)
  }

  proof same_changes_same_records(@state, @state, @number, @member, known_view, view, @date, known)
  known
}

fn Judge.was_absent(self) -> Bool {
  proved require @matches_records()
  claim result == is_absent(@state, @number, :agreed, @call)

  changes = fixes.changes_in(@own_fixes, :agreed)
  prove @state.has_just_these_changes(@number, :agreed, changes)
  fixes.is_absent(changes, @call)
}

pub fn not_rested(sheet: [Entry]) -> List<Entry> {
  // **Everyone who is short or unknown is on the list, and nobody else is.**
  claim every entry in sheet {
    if entry.turnaround().verdict() is :short | :unknown { result.has(entry) }
  }

  claim every entry in result {
    sheet.has(entry) and entry.turnaround().verdict() is not :rested
  }

  sheet.filter(entry => entry.turnaround().verdict() is not :rested)
}

// An OUT counts as a sign-out. Of those with one out time, the person's own comes first, and then
// the first to be entered.
fn last_sign_out(state: State, number: CrewNumber, view: View, call: Moment) -> SignOut? {
  claim is_last_sign_out(state, number, view, call, result)

  changes = state.changes(number, view)
  var last = last_own_sign_out(state, number, view, call), source: FixNumber? = none
  for done, (n, change) in changes {
    invariant if last is some(it) {
      sign_out_before(state, number, view, source, it.out_at, call) == it
    }

    invariant every at: Moment {
      if sign_out_before(state, number, view, none, at, call) is not none {
        last is some(it) and not outranks(at, none, it.out_at, source)
      }
    }

    invariant every i in 0..done {
      every at: Moment {
        if sign_out_before(state, number, view, changes[i].0, at, call) is not none {
          last is some(it) and not outranks(at, changes[i].0, it.out_at, source)
        }
      }
    }

    :out(record) = change else continue
    if record.signed_at > call { continue }
    if last is some(it)
        and (it.out_at > record.out_at
          or (it.out_at == record.out_at and fixes.comes_after(n, source))) {
      continue
    }

    if fixes.struck_by(changes, record.out_at, n) is none {
      last = record
      source = n
    }
  }

  last
}

// It's the real time that puts a sign-out before the call, and not the rounded one.
fn last_own_sign_out(state: State, number: CrewNumber, view: View, call: Moment) -> SignOut? {
  claim if result is some(last) {
    sign_out_before(state, number, view, none, last.out_at, call) == last
  }

  claim every at: Moment {
    if sign_out_before(state, number, view, none, at, call) is not none {
      result is some(last) and last.out_at >= at
    }
  }

  changes = state.changes(number, view)
  for row in state.sign_outs.all().under(number).through((number, call + 6m)).reversed() {
    invariant every at: Moment {
      if sign_out_before(state, number, view, none, at, call) is not none {
        _rest.rows_left().has((number, at))
      }
    }

    record = row.value()
    if row.key().1 != record.out_at { panic("State.rules files a sign-out under its out time") }
    if record.signed_at > call { continue }
    if fixes.struck_by(changes, record.out_at, none) is none { return record }
  }

  none
}

// Reads each department's wraps once, however many people are in it. One that everyone has left is
// still needed, for those who signed out of it.
fn posts_by_department(state: State) -> PostsByDepartment {
  claim has_all_posts(result, state)

  var found = PostsByDepartment()
  keys = state.wraps.all().keys()
  for done, (department, _) in keys {
    invariant every i in 0..done { found.has(keys[i].0) }
    invariant every other, posts in found { state.has_just_these_posts(other, posts) }

    if not found.has(department) { found[department] = state.posts(department) }
  }

  found
}

fn standing_wrap(state: State, department: Department, posts: [Post], call: Moment) -> Moment? {
  proved require state.has_just_these_posts(department, posts)
  claim is_standing_wrap(state, department, call, result)

  wraps.standing(posts, call)
}

fn previous_call(
  state: State,
  number: CrewNumber,
  view: View,
  date: Date,
  call: Moment,
) -> Moment? {
  claim is_previous_call(state, number, view, date, call, result)

  changes = state.changes(number, view)

  // This steps over any later calls, since a proof doesn't know where `before` a date ends a walk.
  for row in state.calls.all().under(number).reversed() {
    invariant every day: Date {
      every at: Moment {
        if has_worked_call(state, number, view, day, at) and precedes(day, at, date, call) {
          _rest.rows_left().has((number, day))
        }
      }
    }

    day = row.key().1
    if day > date { continue }
    times = row.value().times
    prove every at: Moment { times.has(at) == state.has_call(number, day, at) }
    worked = times.filter(at => (day < date or at < call) and not fixes.is_absent(changes, at))
    last = worked.max() else continue
    prove every at: Moment {
      if has_worked_call(state, number, view, day, at) and precedes(day, at, date, call) {
        at <= last
      }
    }

    prove every other: Date {
      every at: Moment {
        if has_worked_call(state, number, view, other, at) and precedes(other, at, date, call) {
          other <= day
        }
      }
    }

    prove is_last_call_before(state, number, view, day, last, date, call)
    return last
  }

  none
}
