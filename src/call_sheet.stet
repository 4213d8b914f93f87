// Sets each call on a date beside the records that the person's rest counts from.
import time { Date }
import ./crew { CrewNumber, Department, Member }
import ./fixes { Changes }
import ./out_times { SignOut }
import ./rest { Turnaround }
import ./state { State }
import ./wraps { Post }

// One call, in each view of the person's fixes.
pub data Entry {
  number: CrewNumber,
  member: Member,
  unfixed: Turnaround,
  agreed: Turnaround,
  with_waiting_outs: Turnaround,
  is_absent: Bool = false,
}

// Returns the one that's listed.
pub fn Entry.turnaround(self) -> read Turnaround {
  if @has_fix_waiting() { @with_waiting_outs } else { @agreed }
}

// A waiting fix only warns.
pub fn Entry.has_fix_waiting(self) -> Bool {
  @with_waiting_outs.verdict() is :short and not @with_waiting_outs.reads_like(@agreed)
}

pub fn Entry.is_fixed(self) -> Bool { not @agreed.reads_like(@unfixed) }

type PostsByDepartment = Map<Department, List<Post>>

// Returns an entry for each call on the date, in order of crew number.
pub fn entries(state: State, date: Date) -> List<Entry> {
  // **Every call is checked against that person's own records.**
  claim every number: CrewNumber {
    if state.members.row(number) is not none { has_calls_of(result, state, number, date) }
  }

  claim every entry in result { entry.matches_records(state, date) }

  members = state.members.all().to_list()
  posts = posts_by_department(state)
  var sheet = List<Entry>()
  for done, (number, member) in members {
    invariant every i in 0..done { has_calls_of(sheet, state, members[i].0, date) }

    sheet.append(entries_for(state, date, number, member, posts))
  }

  sheet
}

fn entries_for(
  state: State,
  date: Date,
  number: CrewNumber,
  member: Member,
  posts: PostsByDepartment,
) -> List<Entry> {
  proved require state.members.row(number) == member
  proved require has_all_posts(posts, state)
  claim has_calls_of(result, state, number, date)
  claim every entry in result { entry.matches_records(state, date) }

  their_fixes = state.fixes_of(number)
  agreed = fixes.counted(their_fixes, :agreed)
  with_waiting_outs = fixes.counted(their_fixes, :with_waiting_outs)
  state.call_times(number, date).map(call => {
    unfixed = turnaround_for(state, date, number, member, posts, call, [])
    if their_fixes.is_empty() {
      return Entry { number, member, unfixed, agreed: unfixed, with_waiting_outs: unfixed }
    }

    Entry {
      number,
      member,
      unfixed,
      agreed: turnaround_for(state, date, number, member, posts, call, agreed),
      with_waiting_outs: turnaround_for(
        state, date, number, member, posts, call, with_waiting_outs,
      ),
      is_absent: fixes.is_absent(agreed, call),
    }
  })
}

fn turnaround_for(
  state: State,
  date: Date,
  number: CrewNumber,
  member: Member,
  posts: PostsByDepartment,
  call: Moment,
  changes: Changes,
) -> Turnaround {
  out = last_sign_out(state, number, changes, call)
  previous = previous_call(state, number, changes, date, call)
  department = rest.wrap_department(out, previous, member.department)
  Turnaround {
    call,
    minimum: member.minimum_rest,
    out,
    wrap: standing_wrap(state, department, posts.get(department) else [], call),
    previous_call: previous,
  }
}

pub fn not_rested(sheet: [Entry]) -> List<Entry> {
  // **Everyone who is short or unknown is on the list, and nobody else is.**
  claim every entry in sheet {
    if entry.turnaround().verdict() is :short | :unknown { result.has(entry) }
  }

  claim every entry in result {
    sheet.has(entry) and entry.turnaround().verdict() is not :rested
  }

  sheet.filter(entry => entry.turnaround().verdict() is not :rested)
}

// An OUT counts as a sign-out, but the person's own comes first if they have the same out time.
fn last_sign_out(state: State, number: CrewNumber, changes: Changes, call: Moment) -> SignOut? {
  own = last_own_sign_out(state, number, changes, call)
  entered = fixes.last_out(changes, call) else return own
  if own is some(record) and record.out_at >= entered.out_at { own } else { entered }
}

// It's the real time that puts a sign-out before the call, and not the rounded one.
fn last_own_sign_out(state: State, number: CrewNumber, changes: Changes, call: Moment) -> SignOut? {
  claim is_last_sign_out(state, number, call, result)

  for row in state.sign_outs.all().under(number).through((number, call + 6m)).reversed() {
    invariant every at: Moment {
      if is_sign_out_before(state, number, at, call) { _rest.rows_left().has((number, at)) }
    }

    record = row.value()
    if row.key().1 != record.out_at { panic("State.rules files a sign-out under its out time") }
    if record.signed_at > call { continue }
    if fixes.struck_by(changes, record.out_at, none) is none { return record }
  }

  none
}

// Reads each department's wraps once, however many people are in it. One that everyone has left is
// still needed, for those who signed out of it.
fn posts_by_department(state: State) -> PostsByDepartment {
  claim has_all_posts(result, state)

  var found = PostsByDepartment()
  keys = state.wraps.all().keys()
  for done, (department, _) in keys {
    invariant every i in 0..done { found.has(keys[i].0) }
    invariant every other, posts in found { state.has_just_these_posts(other, posts) }

    if not found.has(department) { found[department] = state.posts(department) }
  }

  found
}

fn standing_wrap(state: State, department: Department, posts: [Post], call: Moment) -> Moment? {
  proved require state.has_just_these_posts(department, posts)
  claim is_standing_wrap(state, department, call, result)

  wraps.standing(posts, call)
}

fn previous_call(
  state: State,
  number: CrewNumber,
  changes: Changes,
  date: Date,
  call: Moment,
) -> Moment? {
  claim is_previous_call(state, number, date, call, result)

  // This steps over any later calls, since a proof doesn't know where `before` a date ends a walk.
  for row in state.calls.all().under(number).reversed() {
    invariant every day: Date {
      every at: Moment {
        if state.has_call(number, day, at) and precedes(day, at, date, call) {
          _rest.rows_left().has((number, day))
        }
      }
    }

    day = row.key().1
    if day > date { continue }
    times = row.value().times
    prove every at: Moment { times.has(at) == state.has_call(number, day, at) }
    worked = times.filter(at => (day < date or at < call) and not fixes.is_absent(changes, at))
    last = worked.max() else continue
    prove every at: Moment {
      if state.has_call(number, day, at) and precedes(day, at, date, call) { at <= last }
    }

    prove every other: Date {
      every at: Moment {
        if state.has_call(number, other, at) and precedes(other, at, date, call) { other <= day }
      }
    }

    prove is_last_call_before(state, number, day, last, date, call)
    return last
  }

  none
}

// ## What the claims mean

// Whether the sheet has an entry for each of the person's calls on the date.
spec fn has_calls_of(sheet: [Entry], state: State, number: CrewNumber, date: Date) -> Bool {
  every call: Moment {
    if state.has_call(number, date, call) {
      any entry in sheet { entry.is_for(number, call) }
    }
  }
}

spec fn Entry.is_for(self, number: CrewNumber, call: Moment) -> Bool {
  @number == number and @turnaround().call == call
}

spec fn Entry.matches_records(self, state: State, date: Date) -> Bool {
  opaque
  call = @turnaround().call
  state.members.row(@number) == @member
    and state.has_call(@number, date, call)
    and @turnaround().minimum == @member.minimum_rest
    and is_last_sign_out(state, @number, call, @turnaround().out)
    and is_standing_wrap(state, @department_that_counts(), call, @turnaround().wrap)
    and is_previous_call(state, @number, date, call, @turnaround().previous_call)
}

// It's the one on the sign-out that ended their day, or else the one that they're in now.
spec fn Entry.department_that_counts(self) -> Department {
  out = @turnaround().out else return @member.department
  if @turnaround().previous_call is some(previous) and out.signed_at <= previous {
    return @member.department
  }

  out.department else @member.department
}

spec fn has_all_posts(posts: PostsByDepartment, state: State) -> Bool {
  every department: Department {
    state.has_just_these_posts(department, posts.get(department) else [])
  }
}

// Whether `previous` is the person's last call before this one, or none if this is their first.
spec fn is_previous_call(
  state: State,
  number: CrewNumber,
  date: Date,
  call: Moment,
  previous: Moment?,
) -> Bool {
  opaque
  if previous is some(at) {
    return any day: Date { is_last_call_before(state, number, day, at, date, call) }
  }

  every day: Date {
    every at: Moment {
      not (state.has_call(number, day, at) and precedes(day, at, date, call))
    }
  }
}

spec fn is_last_call_before(
  state: State,
  number: CrewNumber,
  day: Date,
  at: Moment,
  date: Date,
  call: Moment,
) -> Bool {
  state.has_call(number, day, at) and precedes(day, at, date, call) and every other_day: Date {
    every other_at: Moment {
      if state.has_call(number, other_day, other_at) and precedes(other_day, other_at, date, call) {
        not precedes(day, at, other_day, other_at)
      }
    }
  }
}

// Calls go by the date that they were entered for, and then by their time.
spec fn precedes(day: Date, at: Moment, other_day: Date, other_at: Moment) -> Bool {
  day < other_day or (day == other_day and at < other_at)
}

// Whether `out` is the last sign-out that the person made by the call, or none if they made none.
spec fn is_last_sign_out(state: State, number: CrewNumber, call: Moment, out: SignOut?) -> Bool {
  is_theirs = if out is some(last) {
    state.sign_outs.row((number, last.out_at)) == last and last.signed_at <= call
  }

  is_theirs and every at: Moment {
    if is_sign_out_before(state, number, at, call) { out is some(last) and last.out_at >= at }
  }
}

// Whether the person has this out time, for a sign-out that they made by the call.
spec fn is_sign_out_before(state: State, number: CrewNumber, at: Moment, call: Moment) -> Bool {
  state.sign_outs.row((number, at)) is some(record)
    and record.out_at == at
    and record.signed_at <= call
}

// Whether `wrap` is the latest uncorrected wrap before the call, or none if there isn't one.
spec fn is_standing_wrap(
  state: State,
  department: Department,
  call: Moment,
  wrap: Moment?,
) -> Bool {
  opaque
  was_posted = if wrap is some(at) {
    any n: Int { uncorrected_wrap(state, department, n, call) == at }
  }

  was_posted and every n: Int {
    if uncorrected_wrap(state, department, n, call) is some(other) {
      wrap is some(at) and at >= other
    }
  }
}

spec fn uncorrected_wrap(state: State, department: Department, n: Int, call: Moment) -> Moment? {
  at = try wrap_before(state, department, n, call)
  is_corrected = any later: Int {
    later > n and wrap_before(state, department, later, call) is some(other) and are_near(at, other)
  }

  if is_corrected { none } else { at }
}

spec fn wrap_before(state: State, department: Department, n: Int, call: Moment) -> Moment? {
  wrap = try state.live_wrap(department, n)
  if min(wrap.at, wrap.posted_at) <= call { wrap.at } else { none }
}

// Whether two times are at most 12 hours apart.
spec fn are_near(one: Moment, other: Moment) -> Bool {
  -43_200_000_000 <= one.micros() - other.micros() <= 43_200_000_000
}

// ## What must never happen

// **Whoever signed out too shortly before their call is on the office's list,** whatever else has
// been recorded.
pub proof fn late_leavers_are_listed(
  state: State,
  date: Date,
  number: CrewNumber,
  call: Moment,
  out: Moment,
) {
  claim if entries(state, date) returns sheet {
    if state.members.row(number) is some(member)
        and state.has_call(number, date, call)
        and is_sign_out_before(state, number, out, call)
        and call.micros() - out.micros() < member.minimum_rest * 360_000_000 {
      any entry in not_rested(sheet) {
        entry.is_for(number, call) and entry.turnaround().verdict() is :short
      }
    }
  }
}

// **Whoever's department wrapped too shortly before their call is on the office's list,** in
// whatever order its wraps were posted, unless a head took it back or gave another time for that
// day.
pub proof fn late_wraps_are_listed(state: State, date: Date, n: Int) {
  claim if entries(state, date) returns sheet {
    every entry in sheet {
      department = entry.department_that_counts()
      call = entry.turnaround().call
      if state.live_wrap(department, n) is some(wrap)
          and 0 <= call.micros() - wrap.at.micros() < entry.member.minimum_rest * 360_000_000
          and every later: Int {
            if later > n and state.live_wrap(department, later) is some(other) {
              not are_near(wrap.at, other.at)
            }
          } {
        not_rested(sheet).has(entry) and entry.turnaround().verdict() is :short
      }
    }
  }
}

// **Moving someone never changes the verdict on a call whose sign-out is in, with its department.**
// `moved` is the records after any changes to the crew list that keep that person's minimum rest.
pub proof fn moves_change_no_verdict(
  state: State,
  moved: State,
  date: Date,
  entry: Entry,
  later: Entry,
) {
  require moved.differs_only_in_members(state)
  require later.is_for(entry.number, entry.turnaround().call)
  require later.member.minimum_rest == entry.member.minimum_rest
  require entry.turnaround().out?.department is not none and not entry.turnaround().lacks_sign_out()

  claim if entries(state, date) returns sheet and entries(moved, date) returns new_sheet {
    if sheet.has(entry) and new_sheet.has(later) {
      later.turnaround().verdict() == entry.turnaround().verdict()
    }
  }
}

// **A wrap that's taken back counts for nothing, and corrects nothing.** `never_made` is the
// records as they would be if those posts had never been made.
pub proof fn taken_back_wraps_change_no_entry(state: State, never_made: State, date: Date) {
  require never_made.is_without_taken_back_wraps(state)

  claim if entries(state, date) returns sheet and entries(never_made, date) returns other_sheet {
    every entry in sheet {
      every other in other_sheet {
        if other.is_for(entry.number, entry.turnaround().call) { other == entry }
      }
    }
  }
}

// **Nobody is left off the list until they've signed out since their previous call,** and their
// department has wrapped since then.
pub proof fn open_days_are_listed(state: State, date: Date, previous: Moment) {
  claim if entries(state, date) returns sheet {
    every entry in sheet {
      if is_previous_call(state, entry.number, date, entry.turnaround().call, previous)
          and not has_ended(state, entry.number, entry.department_that_counts(), previous) {
        not_rested(sheet).has(entry)
      }
    }
  }
}

// **Nobody is left off the list if they signed out more than 12 hours after all of their
// department's wraps,** whether or not a call was entered for that day.
pub proof fn old_wraps_rest_nobody(state: State, date: Date, out: Moment) {
  claim if entries(state, date) returns sheet {
    every entry in sheet {
      if is_sign_out_before(state, entry.number, out, entry.turnaround().call) and every n: Int {
        if wrap_before(state, entry.department_that_counts(), n, entry.turnaround().call)
            is some(at) {
          at < out and not are_near(at, out)
        }
      } {
        not_rested(sheet).has(entry)
      }
    }
  }
}

spec fn has_ended(state: State, number: CrewNumber, department: Department, began: Moment) -> Bool {
  has_signed_out = any at: Moment {
    state.sign_outs.row((number, at)) is some(record) and record.signed_at > began
  }

  has_signed_out and any n: Int {
    state.live_wrap(department, n) is some(wrap) and wrap.at > began
  }
}
