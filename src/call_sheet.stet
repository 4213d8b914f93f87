// Sets each call on a date beside the records that the person's rest counts from.
import time { Date }
import ./crew { CrewNumber, Department, Member }
import ./fixes { FixNumber, Step, View }
import ./history
import ./out_times { SignOut }
import ./rest { MinimumRest, Turnaround }
import ./state { State }
import ./wraps { Post }

part call_sheet_lemmas

// One call, in each view of the person's fixes.
pub data Entry {
  number: CrewNumber,
  member: Member,
  unfixed: Turnaround,
  agreed: Turnaround,
  with_waiting_outs: Turnaround,
  with_unsettled_outs: Turnaround,
  is_absent: Bool = false,
}

// Returns the one that's listed.
pub fn Entry.turnaround(self) -> read Turnaround {
  // **A waiting or disputed fix can make someone short, and does nothing else.**
  claim result == @agreed or (result == @with_unsettled_outs and result.verdict() is :short)
  claim if @with_unsettled_outs.verdict() is :short { result.verdict() is :short }

  if @has_warning() { @with_unsettled_outs } else { @agreed }
}

// An OUT that's waiting or disputed only warns.
pub fn Entry.has_warning(self) -> Bool {
  @with_unsettled_outs.verdict() is :short and not @with_unsettled_outs.reads_like(@agreed)
}

// Whether the waiting OUTs alone would give another line.
pub fn Entry.needs_disputed_outs(self) -> Bool {
  not @with_unsettled_outs.reads_like(@with_waiting_outs)
}

pub fn Entry.is_fixed(self) -> Bool { not @agreed.reads_like(@unfixed) }

type PostsByDepartment = Map<Department, List<Post>>

// Returns an entry for each call on the date, in order of crew number.
pub fn entries(state: State, date: Date) -> List<Entry> {
  // **Every call is checked against that person's own records.**
  claim every number: CrewNumber {
    if state.members.row(number) is not none { has_calls_of(result, state, number, date) }
  }

  claim every entry in result { entry.matches_records(state, date) }

  members = state.members.all().to_list()
  posts = posts_by_department(state)
  var sheet = List<Entry>()
  for done, (number, member) in members {
    invariant every i in 0..done { has_calls_of(sheet, state, members[i].0, date) }

    sheet.append(entries_for(state, date, number, member, posts))
  }

  sheet
}

fn entries_for(
  state: State,
  date: Date,
  number: CrewNumber,
  member: Member,
  posts: PostsByDepartment,
) -> List<Entry> {
  proved require state.members.row(number) == member
  proved require has_all_posts(posts, state)
  claim has_calls_of(result, state, number, date)
  claim every entry in result { entry.matches_records(state, date) }

  state.call_times(number, date).map(call => entry_for(state, date, number, member, posts, call))
}

fn entry_for(
  state: State,
  date: Date,
  number: CrewNumber,
  member: Member,
  posts: PostsByDepartment,
  call: Moment,
) -> Entry {
  proved require state.members.row(number) == member and state.has_call(number, date, call)
  proved require has_all_posts(posts, state)
  claim result.is_for(number, call) and result.matches_records(state, date)

  unfixed = turnaround_in(:unfixed, state, date, number, member, posts, call)
  changes = state.changes(number, :with_unsettled_outs)
  if changes.is_empty() {
    prove every view: View { is_on_record(state, number, member, view, date, unfixed) } by {
      same_changes_same_records(state, state, number, member, :unfixed, view, date, unfixed)
    }

    return Entry {
      number,
      member,
      unfixed,
      agreed: unfixed,
      with_waiting_outs: unfixed,
      with_unsettled_outs: unfixed,
    }
  }

  with_unsettled_outs =
    turnaround_in(:with_unsettled_outs, state, date, number, member, posts, call)

  // Few people have a disputed OUT, and without one these two views are the same.
  with_waiting_outs = if changes == state.changes(number, :with_waiting_outs) {
    proof same_changes_same_records(
      state, state, number, member, :with_unsettled_outs, :with_waiting_outs, date,
      with_unsettled_outs,
    )
    with_unsettled_outs
  } else {
    turnaround_in(:with_waiting_outs, state, date, number, member, posts, call)
  }

  Entry {
    number,
    member,
    unfixed,
    agreed: turnaround_in(:agreed, state, date, number, member, posts, call),
    with_waiting_outs,
    with_unsettled_outs,
    is_absent: fixes.is_absent(state.changes(number, :agreed), call),
  }
}

fn turnaround_in(
  view: View,
  state: State,
  date: Date,
  number: CrewNumber,
  member: Member,
  posts: PostsByDepartment,
  call: Moment,
) -> Turnaround {
  proved require state.members.row(number) == member and has_all_posts(posts, state)
  claim result.call == call and is_on_record(state, number, member, view, date, result)

  out = last_sign_out(state, number, view, call)
  previous = previous_call(state, number, view, date, call)
  department = rest.wrap_department(out, previous, member.department)
  Turnaround {
    call,
    minimum: history.value_at(state.former_minimums, number, call, member.minimum_rest),
    out,
    wrap: standing_wrap(state, department, posts.get(department) else [], call),
    previous_call: previous,
  }
}

pub fn not_rested(sheet: [Entry]) -> List<Entry> {
  // **Everyone who is short or unknown is on the list, and nobody else is.**
  claim every entry in sheet {
    if entry.turnaround().verdict() is :short | :unknown { result.has(entry) }
  }

  claim every entry in result {
    sheet.has(entry) and entry.turnaround().verdict() is not :rested
  }

  sheet.filter(entry => entry.turnaround().verdict() is not :rested)
}

// An OUT counts as a sign-out. Of those with one out time, the person's own comes first, and then
// the first to be entered.
fn last_sign_out(state: State, number: CrewNumber, view: View, call: Moment) -> SignOut? {
  claim is_last_sign_out(state, number, view, call, result)

  changes = state.changes(number, view)
  var last = last_own_sign_out(state, number, view, call), source: FixNumber? = none
  for done, (n, change) in changes {
    invariant if last is some(it) {
      sign_out_before(state, number, view, source, it.out_at, call) == it
    }

    invariant every at: Moment {
      if sign_out_before(state, number, view, none, at, call) is not none {
        last is some(it) and not outranks(at, none, it.out_at, source)
      }
    }

    invariant every i in 0..done {
      every at: Moment {
        if sign_out_before(state, number, view, changes[i].0, at, call) is not none {
          last is some(it) and not outranks(at, changes[i].0, it.out_at, source)
        }
      }
    }

    :out(record) = change else continue
    if record.signed_at > call { continue }
    if last is some(it)
        and (it.out_at > record.out_at or (it.out_at == record.out_at and (source else 0) < n)) {
      continue
    }

    if fixes.struck_by(changes, record.out_at, n) is none {
      last = record
      source = n
    }
  }

  last
}

// It's the real time that puts a sign-out before the call, and not the rounded one.
fn last_own_sign_out(state: State, number: CrewNumber, view: View, call: Moment) -> SignOut? {
  claim if result is some(last) {
    sign_out_before(state, number, view, none, last.out_at, call) == last
  }

  claim every at: Moment {
    if sign_out_before(state, number, view, none, at, call) is not none {
      result is some(last) and last.out_at >= at
    }
  }

  changes = state.changes(number, view)
  for row in state.sign_outs.all().under(number).through((number, call + 6m)).reversed() {
    invariant every at: Moment {
      if sign_out_before(state, number, view, none, at, call) is not none {
        _rest.rows_left().has((number, at))
      }
    }

    record = row.value()
    if row.key().1 != record.out_at { panic("State.rules files a sign-out under its out time") }
    if record.signed_at > call { continue }
    if fixes.struck_by(changes, record.out_at, none) is none { return record }
  }

  none
}

// Reads each department's wraps once, however many people are in it. One that everyone has left is
// still needed, for those who signed out of it.
fn posts_by_department(state: State) -> PostsByDepartment {
  claim has_all_posts(result, state)

  var found = PostsByDepartment()
  keys = state.wraps.all().keys()
  for done, (department, _) in keys {
    invariant every i in 0..done { found.has(keys[i].0) }
    invariant every other, posts in found { state.has_just_these_posts(other, posts) }

    if not found.has(department) { found[department] = state.posts(department) }
  }

  found
}

fn standing_wrap(state: State, department: Department, posts: [Post], call: Moment) -> Moment? {
  proved require state.has_just_these_posts(department, posts)
  claim is_standing_wrap(state, department, call, result)

  wraps.standing(posts, call)
}

fn previous_call(
  state: State,
  number: CrewNumber,
  view: View,
  date: Date,
  call: Moment,
) -> Moment? {
  claim is_previous_call(state, number, view, date, call, result)

  changes = state.changes(number, view)

  // This steps over any later calls, since a proof doesn't know where `before` a date ends a walk.
  for row in state.calls.all().under(number).reversed() {
    invariant every day: Date {
      every at: Moment {
        if has_worked_call(state, number, view, day, at) and precedes(day, at, date, call) {
          _rest.rows_left().has((number, day))
        }
      }
    }

    day = row.key().1
    if day > date { continue }
    times = row.value().times
    prove every at: Moment { times.has(at) == state.has_call(number, day, at) }
    worked = times.filter(at => (day < date or at < call) and not fixes.is_absent(changes, at))
    last = worked.max() else continue
    prove every at: Moment {
      if has_worked_call(state, number, view, day, at) and precedes(day, at, date, call) {
        at <= last
      }
    }

    prove every other: Date {
      every at: Moment {
        if has_worked_call(state, number, view, other, at) and precedes(other, at, date, call) {
          other <= day
        }
      }
    }

    prove is_last_call_before(state, number, view, day, last, date, call)
    return last
  }

  none
}

// ## What the claims mean

// Whether the sheet has an entry for each of the person's calls on the date.
spec fn has_calls_of(sheet: [Entry], state: State, number: CrewNumber, date: Date) -> Bool {
  every call: Moment {
    if state.has_call(number, date, call) {
      any entry in sheet { entry.is_for(number, call) }
    }
  }
}

spec fn Entry.is_for(self, number: CrewNumber, call: Moment) -> Bool {
  @number == number and @turnaround().call == call
}

spec fn Entry.matches_records(self, state: State, date: Date) -> Bool {
  opaque
  call = @agreed.call
  state.members.row(@number) == @member
    and state.has_call(@number, date, call)
    and @unfixed.call == call
    and @with_waiting_outs.call == call
    and @with_unsettled_outs.call == call
    and is_on_record(state, @number, @member, :unfixed, date, @unfixed)
    and is_on_record(state, @number, @member, :agreed, date, @agreed)
    and is_on_record(state, @number, @member, :with_waiting_outs, date, @with_waiting_outs)
    and is_on_record(state, @number, @member, :with_unsettled_outs, date, @with_unsettled_outs)
    and @is_absent == is_absent(state, @number, :agreed, call)
}

spec fn is_on_record(
  state: State,
  number: CrewNumber,
  member: Member,
  view: View,
  date: Date,
  turnaround: Turnaround,
) -> Bool {
  opaque
  call = turnaround.call
  state.has_minimum_at(number, call, turnaround.minimum)
    and is_last_sign_out(state, number, view, call, turnaround.out)
    and is_standing_wrap(state, department_that_counts(turnaround, member), call, turnaround.wrap)
    and is_previous_call(state, number, view, date, call, turnaround.previous_call)
}

// It's the one on the sign-out that ended their day, or else the one that they're in now.
spec fn department_that_counts(turnaround: Turnaround, member: Member) -> Department {
  out = turnaround.out else return member.department
  if turnaround.previous_call is some(previous) and out.signed_at <= previous {
    return member.department
  }

  out.department else member.department
}

spec fn has_all_posts(posts: PostsByDepartment, state: State) -> Bool {
  every department: Department {
    state.has_just_these_posts(department, posts.get(department) else [])
  }
}

// Whether `previous` is the person's last call before this one, or none if this is their first.
// Absent calls are left out.
spec fn is_previous_call(
  state: State,
  number: CrewNumber,
  view: View,
  date: Date,
  call: Moment,
  previous: Moment?,
) -> Bool {
  opaque
  if previous is some(at) {
    return any day: Date {
      is_last_call_before(state, number, view, day, at, date, call)
    }
  }

  every day: Date {
    every at: Moment {
      not (has_worked_call(state, number, view, day, at) and precedes(day, at, date, call))
    }
  }
}

spec fn is_last_call_before(
  state: State,
  number: CrewNumber,
  view: View,
  day: Date,
  at: Moment,
  date: Date,
  call: Moment,
) -> Bool {
  has_worked_call(state, number, view, day, at)
    and precedes(day, at, date, call)
    and every other_day: Date {
      every other_at: Moment {
        if has_worked_call(state, number, view, other_day, other_at)
            and precedes(other_day, other_at, date, call) {
          not precedes(day, at, other_day, other_at)
        }
      }
    }
}

spec fn has_worked_call(
  state: State,
  number: CrewNumber,
  view: View,
  day: Date,
  at: Moment,
) -> Bool {
  state.has_call(number, day, at) and not is_absent(state, number, view, at)
}

spec fn is_absent(state: State, number: CrewNumber, view: View, call: Moment) -> Bool {
  any n: FixNumber { state.counted_change(number, view, n) == :absent(call) }
}

// Calls go by the date that they were entered for, and then by their time.
spec fn precedes(day: Date, at: Moment, other_day: Date, other_at: Moment) -> Bool {
  day < other_day or (day == other_day and at < other_at)
}

// Whether `out` is the last sign-out that the person made by the call, or none if they made none.
spec fn is_last_sign_out(
  state: State,
  number: CrewNumber,
  view: View,
  call: Moment,
  out: SignOut?,
) -> Bool {
  opaque
  if out is some(last) {
    return any source: FixNumber? { is_last_from(state, number, view, source, call, last) }
  }

  every source: FixNumber? {
    every at: Moment {
      sign_out_before(state, number, view, source, at, call) is none
    }
  }
}

spec fn is_last_from(
  state: State,
  number: CrewNumber,
  view: View,
  source: FixNumber?,
  call: Moment,
  last: SignOut,
) -> Bool {
  sign_out_before(state, number, view, source, last.out_at, call) == last
    and every other: FixNumber? {
      every at: Moment {
        if sign_out_before(state, number, view, other, at, call) is not none {
          not outranks(at, other, last.out_at, source)
        }
      }
    }
}

spec fn outranks(at: Moment, source: FixNumber?, other_at: Moment, other: FixNumber?) -> Bool {
  at > other_at or (at == other_at and (source else 0) < (other else 0))
}

// The person's sign-out with this out time, if it was made by the call and isn't struck. `source`
// is the OUT that entered it, or none for their own.
spec fn sign_out_before(
  state: State,
  number: CrewNumber,
  view: View,
  source: FixNumber?,
  at: Moment,
  call: Moment,
) -> SignOut? {
  record = try match source {
    some(n) => if state.counted_change(number, view, n) is some(:out(it)) { some(it) } else { none }
    none => state.sign_outs.row((number, at))
  }

  is_struck = any n: FixNumber {
    n > (source else 0) and state.counted_change(number, view, n) == :strike(at)
  }

  if record.out_at == at and record.signed_at <= call and not is_struck { record } else { none }
}

// Whether `wrap` is the latest uncorrected wrap before the call, or none if there isn't one.
spec fn is_standing_wrap(
  state: State,
  department: Department,
  call: Moment,
  wrap: Moment?,
) -> Bool {
  opaque
  was_posted = if wrap is some(at) {
    any n: Int { uncorrected_wrap(state, department, n, call) == at }
  }

  was_posted and every n: Int {
    if uncorrected_wrap(state, department, n, call) is some(other) {
      wrap is some(at) and at >= other
    }
  }
}

spec fn uncorrected_wrap(state: State, department: Department, n: Int, call: Moment) -> Moment? {
  at = try wrap_before(state, department, n, call)
  is_corrected = any later: Int {
    later > n and wrap_before(state, department, later, call) is some(other) and are_near(at, other)
  }

  if is_corrected { none } else { at }
}

spec fn wrap_before(state: State, department: Department, n: Int, call: Moment) -> Moment? {
  wrap = try state.live_wrap(department, n)
  if min(wrap.at, wrap.posted_at) <= call { wrap.at } else { none }
}

// Whether two times are at most 12 hours apart.
spec fn are_near(one: Moment, other: Moment) -> Bool {
  -43_200_000_000 <= one.micros() - other.micros() <= 43_200_000_000
}

// ## What must never happen

// **Whoever signed out too shortly before their call is on the office's list,** whatever else has
// been recorded, unless they agreed to strike it. That goes for an OUT too, even one that's
// waiting or disputed.
pub proof fn late_leavers_are_listed(
  state: State,
  date: Date,
  number: CrewNumber,
  call: Moment,
  source: FixNumber?,
  out: Moment,
  minimum: MinimumRest,
) {
  claim if entries(state, date) returns sheet {
    if state.has_minimum_at(number, call, minimum)
        and state.has_call(number, date, call)
        and sign_out_before(state, number, :with_unsettled_outs, source, out, call) is not none
        and call.micros() - out.micros() < minimum * 360_000_000 {
      any entry in not_rested(sheet) {
        entry.is_for(number, call) and entry.turnaround().verdict() is :short
      }
    }
  }

  prove every entry: Entry {
    if entry.matches_records(state, date)
        and entry.is_for(number, call)
        and state.has_minimum_at(number, call, minimum)
        and sign_out_before(state, number, :with_unsettled_outs, source, out, call) is not none {
      entry.with_unsettled_outs.minimum == minimum
        and entry.with_unsettled_outs.call == call
        and entry.with_unsettled_outs.out is some(last)
        and last.out_at >= out
    }
  }
}

// **Whoever's department wrapped too shortly before their call is on the office's list,** in
// whatever order its wraps were posted, unless a head took it back or gave another time for that
// day.
pub proof fn late_wraps_are_listed(state: State, date: Date, n: Int, minimum: MinimumRest) {
  claim if entries(state, date) returns sheet {
    every entry in sheet {
      department = department_that_counts(entry.agreed, entry.member)
      call = entry.turnaround().call
      if state.live_wrap(department, n) is some(wrap)
          and state.has_minimum_at(entry.number, call, minimum)
          and 0 <= call.micros() - wrap.at.micros() < minimum * 360_000_000
          and every later: Int {
            if later > n and state.live_wrap(department, later) is some(other) {
              not are_near(wrap.at, other.at)
            }
          } {
        not_rested(sheet).has(entry) and entry.turnaround().verdict() is :short
      }
    }
  }
}

// **Moving someone never changes the verdict on a call whose sign-out is in, with its department.**
// `moved` is the records after any changes to the crew list that keep that person's minimum rest.
pub proof fn moves_change_no_verdict(
  state: State,
  moved: State,
  date: Date,
  entry: Entry,
  later: Entry,
) {
  require moved.differs_only_in_members_and_histories(state)
  require later.is_for(entry.number, entry.turnaround().call)
  require moved.keeps_minimum(state, entry.number, entry.turnaround().call)
  require every it in [entry.turnaround(), entry.with_unsettled_outs] {
    it.out?.department is not none and not it.lacks_sign_out()
  }

  claim if entries(state, date) returns sheet and entries(moved, date) returns new_sheet {
    if sheet.has(entry) and new_sheet.has(later) {
      later.turnaround().verdict() == entry.turnaround().verdict()
    }
  }

  if entry.matches_records(state, date) and later.matches_records(moved, date) {
    same_records_same_turnaround(state, moved, date, entry, later, :agreed, :agreed)
    same_records_same_turnaround(
      state, moved, date, entry, later, :with_unsettled_outs, :with_unsettled_outs,
    )
  }
}

// **A new minimum never changes what a call that has passed is judged by.** `changed` is the
// records after any changes to the crew list that keep the minimum of that call's time, as
// State.set_detail does once it has passed.
pub proof fn new_minimums_change_no_passed_call(
  state: State,
  changed: State,
  date: Date,
  entry: Entry,
  later: Entry,
) {
  require changed.differs_only_in_members_and_histories(state)
  require later.is_for(entry.number, entry.turnaround().call)
  require changed.keeps_minimum(state, entry.number, entry.turnaround().call)
  require later.member.department == entry.member.department

  claim if entries(state, date) returns sheet and entries(changed, date) returns new_sheet {
    if sheet.has(entry) and new_sheet.has(later) {
      later == Entry { ..entry, member: later.member }
    }
  }

  if entry.matches_records(state, date) and later.matches_records(changed, date) {
    same_records_same_entry(state, changed, date, entry, later)
  }
}

// **A wrap that's taken back counts for nothing, and corrects nothing.** `never_made` is the
// records as they would be if those posts had never been made.
pub proof fn taken_back_wraps_change_no_entry(state: State, never_made: State, date: Date) {
  require never_made.is_without_taken_back_wraps(state)

  claim if entries(state, date) returns sheet and entries(never_made, date) returns other_sheet {
    every entry in sheet {
      every other in other_sheet {
        if other.is_for(entry.number, entry.turnaround().call) { other == entry }
      }
    }
  }

  prove every entry: Entry {
    every other: Entry {
      if entry.matches_records(state, date)
          and other.matches_records(never_made, date)
          and other.is_for(entry.number, entry.turnaround().call) {
        other == entry
      }
    }
  } by {
    same_records_same_entry(state, never_made, date, entry, other)
  }
}

// **Nobody is left off the list until they've signed out since their previous call,** and their
// department has wrapped since then.
pub proof fn open_days_are_listed(state: State, date: Date, previous: Moment) {
  claim if entries(state, date) returns sheet {
    every entry in sheet {
      if is_previous_call(state, entry.number, :agreed, date, entry.turnaround().call, previous)
          and not has_ended(
            state,
            entry.number,
            department_that_counts(entry.agreed, entry.member),
            previous,
          ) {
        not_rested(sheet).has(entry)
      }
    }
  }
}

// **Nobody is left off the list if they signed out more than 12 hours after all of their
// department's wraps,** whether or not a call was entered for that day.
pub proof fn old_wraps_rest_nobody(state: State, date: Date, source: FixNumber?, out: Moment) {
  claim if entries(state, date) returns sheet {
    every entry in sheet {
      if sign_out_before(state, entry.number, :agreed, source, out, entry.turnaround().call)
            is not none
          and every n: Int {
            if wrap_before(
              state,
              department_that_counts(entry.agreed, entry.member),
              n,
              entry.turnaround().call,
            ) is some(at) {
              at < out and not are_near(at, out)
            }
          } {
        not_rested(sheet).has(entry)
      }
    }
  }
}

// **Fixes that someone hasn't agreed to never give them a better verdict.** `without` is the
// records with only the agreed fixes.
pub proof fn unagreed_fixes_help_nobody(
  state: State,
  without: State,
  date: Date,
  entry: Entry,
  other: Entry,
) {
  require without.differs_only_in_fixes(state)
  require every n: FixNumber {
    is_agreed = state.fixes.row(n)?.answer?.outcome == :agreed
    without.fixes.row(n) == if is_agreed { state.fixes.row(n) } else { none }
  }

  require other.is_for(entry.number, entry.turnaround().call)

  claim if entries(state, date) returns sheet and entries(without, date) returns other_sheet {
    if sheet.has(entry) and other_sheet.has(other) {
      verdict = entry.turnaround().verdict()
      verdict is :short or verdict == other.turnaround().verdict()
    }
  }

  if entry.matches_records(state, date) and other.matches_records(without, date) {
    same_records_same_turnaround(state, without, date, entry, other, :agreed, :agreed)
    same_records_same_turnaround(state, without, date, entry, other, :agreed, :with_unsettled_outs)
  }
}

// **Disputing a fix never changes a verdict.** `disputed` is the records after fix `n`, which was
// waiting, got that answer.
pub proof fn disputes_change_no_verdict(
  state: State,
  disputed: State,
  n: FixNumber,
  answer: Step,
  date: Date,
  entry: Entry,
  later: Entry,
) {
  require state.fixes.row(n) is some(fix) and fix.answer is none and fix.withdrawn_at is none
  require answer.outcome is :disputed
  require disputed.has_first_step(state, n, answer)
  require later.is_for(entry.number, entry.turnaround().call)

  claim if entries(state, date) returns sheet and entries(disputed, date) returns new_sheet {
    if sheet.has(entry) and new_sheet.has(later) {
      later.turnaround().verdict() == entry.turnaround().verdict()
    }
  }

  if entry.matches_records(state, date) and later.matches_records(disputed, date) {
    same_records_same_turnaround(state, disputed, date, entry, later, :agreed, :agreed)
    same_records_same_turnaround(
      state, disputed, date, entry, later, :with_unsettled_outs, :with_unsettled_outs,
    )
  }
}

// **One person's fixes never change anyone else's entry.** `changed` is the records after any
// changes to the fixes of `number`.
pub proof fn fixes_change_nobody_else(
  state: State,
  changed: State,
  number: CrewNumber,
  date: Date,
  entry: Entry,
  later: Entry,
) {
  require changed.differs_only_in_fixes(state)
  require every n: FixNumber {
    (was, fix) = (state.fixes.row(n), changed.fixes.row(n))
    fix == was or ((was?.crew else number) == number and (fix?.crew else number) == number)
  }

  require entry.number != number, later.is_for(entry.number, entry.turnaround().call)

  claim if entries(state, date) returns sheet and entries(changed, date) returns new_sheet {
    if sheet.has(entry) and new_sheet.has(later) { later == entry }
  }

  if entry.matches_records(state, date) and later.matches_records(changed, date) {
    same_records_same_entry(state, changed, date, entry, later)
  }
}

// **A reason never changes anyone's entry.** `reworded` is the records with any reasons added,
// changed or removed.
pub proof fn reasons_change_no_entry(
  state: State,
  reworded: State,
  date: Date,
  entry: Entry,
  twin: Entry,
) {
  require reworded.differs_only_in_reasons(state)
  require twin.is_for(entry.number, entry.turnaround().call)

  claim if entries(state, date) returns sheet and entries(reworded, date) returns other_sheet {
    if sheet.has(entry) and other_sheet.has(twin) { twin == entry }
  }

  if entry.matches_records(state, date) and twin.matches_records(reworded, date) {
    same_records_same_entry(state, reworded, date, entry, twin)
  }
}

spec fn has_ended(state: State, number: CrewNumber, department: Department, began: Moment) -> Bool {
  has_signed_out = any at: Moment {
    state.sign_outs.row((number, at)) is some(record) and record.signed_at > began
  }

  has_agreed_out = any n: FixNumber {
    state.counted_change(number, :agreed, n) is some(:out(record)) and record.signed_at > began
  }

  (has_signed_out or has_agreed_out) and any n: Int {
    state.live_wrap(department, n) is some(wrap) and wrap.at > began
  }
}
