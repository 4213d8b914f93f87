// The saved records, and the rules that every change to them has to follow.
import error
import logging
import time { Date }
import server/rules
import server/saved_state
import server/store
import ./crew { CrewNumber, Department, Detail, Member, Selection }
import ./fixes { Answer, Change, Changes, Fix, FixEntry, FixNumber, Outcome, OutTime, Reason, View }
import ./history { History }
import ./out_times { SignOut }
import ./pins { RightPin }
import ./refusal { Refusal }
import ./rest { MinimumRest }
import ./wraps { Post }

pub data Wrap { at: Moment, posted_at: Moment, posted_by: CrewNumber }

pub data Unwrap { taken_back_at: Moment, taken_back_by: CrewNumber }

// One person's calls on one date. There may be several, as when a morning's work is followed by a
// night shoot.
pub data Calls { times: List<Moment> }

pub Calls is store.Row {
  version = 2
  fn upgrade(take old: Moment) -> Calls { Calls { times: [old] } }
}

pub data FixIndexes { crew: store.Index<CrewNumber> }

pub FixIndexes is store.Indexes<FixNumber, Fix> {
  fn add_keys(edit self, _number: FixNumber, fix: Fix) { @crew.add(fix.crew) }
}

pub type State {
  pub readonly members: store.Table<CrewNumber, Member> = store.Table(),
  pub readonly former_minimums: History<MinimumRest> = store.Table(),
  pub readonly former_departments: History<Department> = store.Table(),
  // By person and out time, so that a sign-out that's sent twice is recorded once.
  pub readonly sign_outs: store.Table<(CrewNumber, Moment), SignOut> = store.Table(),
  // Each department's wraps are numbered in the order that they were posted.
  pub readonly wraps: store.Table<(Department, Int), Wrap> = store.Table(),
  // The wraps that have been taken back, under the keys that they still have in `wraps`.
  pub readonly unwraps: store.Table<(Department, Int), Unwrap> = store.Table(),
  pub readonly calls: store.Table<(CrewNumber, Date), Calls> = store.Table(),
  pub readonly fixes: store.Table<FixNumber, Fix, store.InMemory, FixIndexes> = store.Table(),
}

pub State is store.Tables

pub const database = saved_state.Database<State>.new()

pub State is saved_state.Stored {
  // This runs after every change, and nothing is saved if a rule is broken.
  fn rules(before: State, after: State, edit tx: saved_state.Tx) {
    // The list of a date's calls goes by the members, so it would skip one who had been removed.
    members_stay = after.members.all_changes(before.members, (_, _, member) => member is not none)
    kept_members_stay = tx.keeps_rule("a member is never removed", members_stay)
    proved require kept_members_stay

    past_is_fixed = after.former_minimums.all_changes(
      before.former_minimums,
      (key, _, _) => key.1 >= tx.now,
    )
      and after.former_departments.all_changes(before.former_departments, (key, _, _) => {
        key.1 >= tx.now
      })

    kept_past_is_fixed = tx.keeps_rule("a past minimum or department never changes", past_is_fixed)
    proved require kept_past_is_fixed

    // Otherwise the new one would count as having been theirs before now too.
    changes_are_dated = after.members.all_changes(before.members, (number, was, row) => {
      if was is none { return true }
      key = (number, tx.now)
      (was?.minimum_rest == row?.minimum_rest or after.former_minimums.has(key))
        and (was?.department == row?.department or after.former_departments.has(key))
    })

    kept_changes_are_dated =
      tx.keeps_rule("a new minimum or department starts now", changes_are_dated)
    proved require kept_changes_are_dated

    sign_outs_are_fixed = after.sign_outs.all_old_rows(before.sign_outs, _ => false)
    kept_sign_outs_are_fixed =
      tx.keeps_rule("a sign-out is never changed or removed", sign_outs_are_fixed)
    proved require kept_sign_outs_are_fixed

    filed_by_out_time = after.sign_outs.all_changes(before.sign_outs, (key, _, row) => {
      row is none or row?.out_at == key.1
    })

    kept_filed_by_out_time = tx.keeps_rule("a sign-out's key has its out time", filed_by_out_time)
    proved require kept_filed_by_out_time

    wraps_are_fixed = after.wraps.all_old_rows(before.wraps, _ => false)
    kept_wraps_are_fixed = tx.keeps_rule("a wrap is never changed or removed", wraps_are_fixed)
    proved require kept_wraps_are_fixed

    no_forecasts = after.wraps.all_changes(before.wraps, (_, _, row) => {
      if row is some(wrap) { wrap.at - wrap.posted_at <= 2h } else { true }
    })

    kept_no_forecasts = tx.keeps_rule("a new wrap is at most 2 hours ahead", no_forecasts)
    proved require kept_no_forecasts

    // One with no wrap would take back a post that's still to be made.
    unwraps_are_fixed = after.unwraps.all_changes(before.unwraps, (key, was, _) => {
      was is none and before.wraps.has(key)
    })

    kept_unwraps_are_fixed =
      tx.keeps_rule("only a saved wrap is taken back, and that's final", unwraps_are_fixed)
    proved require kept_unwraps_are_fixed

    passed_calls_stay = after.calls.all_changes(before.calls, (_, was, calls) => {
      (was?.times else []).all(time => time >= tx.now or calls?.times.has(time) == true)
    })

    kept_passed_calls_stay = tx.keeps_rule("a passed call is never removed", passed_calls_stay)
    proved require kept_passed_calls_stay

    fixes_stay = after.fixes.all_changes(before.fixes, (_, was, row) => {
      fix = row else return false
      earlier = was else return fix.is_waiting() and fix.withdrawn_at is none
      if earlier.is_in_dispute() { return earlier == Fix { ..fix, withdrawn_at: none } }
      earlier == Fix { ..fix, answer: none }
    })

    kept_fixes_stay = tx.keeps_rule(
      "a fix starts out waiting, is answered once, and only a disputed OUT is then withdrawn",
      fixes_stay,
    )
    proved require kept_fixes_stay
  }
}

// Runs `apply` on a draft of the State and the time of the change, and waits until its edits are on
// disk. If it fails, they're discarded.
pub fn save<T: Copy + Owned>(
  apply: pure fn(edit State, Moment) -> T fails Refusal uses nothing,
) -> T {
  claim if succeeds { saved_state.Database.change returned _ }

  database.change(
    rules.no_caller(),
    (state, tx) => apply(edit state, time_of(tx)),
  ) catch error.Error(e) {
    logging.error("can't save a change", [("error", "{e}")])
    fail if e.had_no_effect() { Refusal.not_saved } else { Refusal.maybe_saved }
  }
}

// This lets a claim say that a time is the change's own, which is the one that the rules go by.
pub fn time_of(tx: saved_state.Tx) -> Moment { tx.now }

// ## The crew

pub fn State.add_member(edit self, number: CrewNumber, member: Member) {
  claim identical(self, State { ..old self, members: @members })

  if @members.has(number) { fail Refusal.number_taken }
  @members.insert(number, member)
}

pub fn State.member(self, number: CrewNumber) -> Member {
  @members.get(number) else fail Refusal.no_such_member
}

fn State.is_active(self, number: CrewNumber) -> Bool {
  claim result == (@members.row(number) is some(member) and member.is_active)

  @members.get(number)?.is_active else false
}

// Returns the member as they now are.
pub fn State.set_detail(edit self, number: CrewNumber, detail: Detail, now: Moment) -> Member {
  // **A new minimum is that person's from now on. No other changes, and none before now.**
  claim every other: CrewNumber {
    every at: Moment {
      if succeeds and other == number and at >= now and detail is :minimum_rest(tenths) {
        @has_minimum_at(number, at, tenths)
      } else {
        @keeps_minimum(old self, other, at)
      }
    }
  }

  // **So is a new department.**
  claim every other: CrewNumber {
    every at: Moment {
      if succeeds and other == number and at >= now and detail is :department(department) {
        @has_department_at(number, at, department)
      } else {
        @keeps_department(old self, other, at)
      }
    }
  }

  // A new minimum changes nothing else that a call's line shows.
  claim if succeeds and detail is :minimum_rest(minimum_rest) {
    (old @members).row(number) is some(was)
      and @members.row(number) == Member { ..was, minimum_rest }
      and @members.differs_only_at(old @members, number)
  }

  claim @differs_only_in_members(old self)

  var member = @member(number)
  match detail {
    :minimum_rest(_) =>
      history.record_change(edit @former_minimums, number, now, member.minimum_rest)
    :department(_) =>
      history.record_change(edit @former_departments, number, now, member.department)
    :name(_) | :head(_) | :active(_) => {}
  }

  member.set(detail)
  @members.put(number, member)
  member
}

pub fn State.set_pin_hash(edit self, number: CrewNumber, pin_hash: Text) {
  claim identical(self, State { ..old self, members: @members })

  @members.put(number, Member { ..@member(number), pin_hash })
}

pub spec fn State.has_minimum_at(
  self,
  number: CrewNumber,
  at: Moment,
  minimum: MinimumRest,
) -> Bool {
  @members.row(number) is some(member)
    and history.is_value_at(@former_minimums, number, at, member.minimum_rest, minimum)
}

// Whether the person's minimum rest at that time is still what it was in `before`.
pub spec fn State.keeps_minimum(self, before: State, number: CrewNumber, at: Moment) -> Bool {
  every minimum: MinimumRest {
    if before.has_minimum_at(number, at, minimum) { @has_minimum_at(number, at, minimum) }
  }
}

spec fn State.has_department_at(
  self,
  number: CrewNumber,
  at: Moment,
  department: Department,
) -> Bool {
  @members.row(number) is some(member)
    and history.is_value_at(@former_departments, number, at, member.department, department)
}

spec fn State.keeps_department(self, before: State, number: CrewNumber, at: Moment) -> Bool {
  every department: Department {
    if before.has_department_at(number, at, department) {
      @has_department_at(number, at, department)
    }
  }
}

pub spec fn State.differs_only_in_members(self, other: State) -> Bool {
  identical(self, State {
    ..other,
    members: @members,
    former_minimums: @former_minimums,
    former_departments: @former_departments,
  })
}

// ## What the crew record

// The PIN was checked before this change began, so the office may have replaced it since.
fn State.pin_holder(self, signer: RightPin) -> Member {
  member = @members.get(signer.number) else fail Refusal.wrong_pin
  if member.pin_hash != signer.pin_hash { fail Refusal.wrong_pin }
  member
}

fn State.signing_member(self, signer: RightPin) -> Member {
  member = @pin_holder(signer)
  if not member.is_active { fail Refusal.not_active }
  member
}

pub spec fn State.accepts(self, signer: RightPin) -> Bool {
  @members.row(signer.number) is some(member)
    and member.pin_hash == signer.pin_hash
    and member.is_active
}

// Returns who signed out.
pub fn State.sign_out(edit self, signer: RightPin, record: SignOut) -> Member {
  // **A sign-out is accepted exactly when its PIN is an active member's, and is then on record.**
  claim succeeds == @accepts(signer)
  spec out_key = (signer.number, record.out_at)
  claim if succeeds {
    @members.row(signer.number) is some(member)
      and @sign_outs.row(out_key) is some(saved)
      and saved == ((old @sign_outs).row(out_key) else record.with_department(member.department))
  }

  claim every other: (CrewNumber, Moment) {
    if other != out_key { @sign_outs.row(other) == (old @sign_outs).row(other) }
  }

  claim identical(self, State { ..old self, sign_outs: @sign_outs })

  member = @signing_member(signer)
  key = (signer.number, record.out_at)
  if not @sign_outs.has(key) {
    @sign_outs.insert(key, record.with_department(member.department))
  }

  member
}

// Returns a person's out times from `start` up to, but not including, `end`.
pub fn State.out_times(self, number: CrewNumber, start: Moment, end: Moment) -> List<OutTime> {
  // **Each of their own sign-outs is there, whatever has been struck.**
  claim every at: Moment {
    if start <= at < end and @sign_outs.row((number, at)) is some(record) {
      any time in result { time.at == record.out_at and time.source is none }
    }
  }

  own = @sign_outs.all().from((number, start)).before((number, end)).values()
  agreed = @changes(number, :agreed)
  fixes.out_times(
    own.map(row => row.out_at),
    agreed.filter(((_, change)) => start <= change.at() < end),
  )
}

// Returns every wrap that the department has posted and not taken back, from the oldest.
pub fn State.posts(self, department: Department) -> List<Post> {
  claim @has_just_these_posts(department, result)

  @wraps.all().under(department).to_list().filter_map(((key, wrap)) => {
    if @unwraps.has(key) { return none }
    Post { number: key.1, at: wrap.at, posted_at: wrap.posted_at }
  })
}

// The department's post with this number, or none if there's none or it was taken back.
pub spec fn State.live_wrap(self, department: Department, n: Int) -> Wrap? {
  if @unwraps.row((department, n)) is none { @wraps.row((department, n)) } else { none }
}

pub spec fn State.has_just_these_posts(self, department: Department, posts: [Post]) -> Bool {
  are_all_saved = every post in posts {
    @live_wrap(department, post.number) is some(wrap)
      and wrap.at == post.at
      and wrap.posted_at == post.posted_at
  }

  are_all_saved and every n: Int {
    if @live_wrap(department, n) is not none {
      any post in posts { post.number == n }
    }
  }
}

fn State.department_headed_by(self, signer: RightPin) -> Department {
  member = @signing_member(signer)
  if not member.is_head { fail Refusal.not_head }
  member.department
}

pub data PostedWrap { department: Department, replaced: List<Moment> }

pub fn State.post_wrap(edit self, signer: RightPin, at: Moment, now: Moment) -> PostedWrap {
  // **Only a head can post a wrap. It's saved as given, as their own department's newest post.**
  claim if succeeds {
    @accepts(signer) and @heads(signer.number, result.department)
  }

  claim if succeeds {
    any n: Int {
      @wraps.row((result.department, n)) == Wrap { at, posted_at: now, posted_by: signer.number }
        and @wraps.differs_only_at(old @wraps, (result.department, n))
        and every other: Int {
          if other >= n { (old @wraps).row((result.department, other)) is none }
        }
    }
  }

  claim identical(self, State { ..old self, wraps: @wraps })

  // A head's wrap for the last day or the next 2 hours is accepted, unless a later day has already
  // wrapped.
  claim every department: Department {
    if @accepts(signer)
        and @heads(signer.number, department)
        and -24h <= at - now <= 2h
        and every n: Int {
          if (old self).live_wrap(department, n) is some(wrap) {
            wrap.at > now or wrap.at - at <= 12h
          }
        } {
      succeeds
    }
  }

  department = @department_headed_by(signer)
  if at - now > 2h { fail Refusal.wrap_ahead }
  if now - at > 24h { fail Refusal.wrap_too_far }

  // A head who posts a wrap for a day before one that has ended has probably mistyped it.
  posts = @posts(department)
  if wraps.is_too_old(posts, at, now) { fail Refusal.wrap_too_old }

  // A post that was taken back keeps its number.
  next = (@wraps.all().under(department).keys().map(key => key.1).max() else -1) + 1
  @wraps.insert((department, next), Wrap { at, posted_at: now, posted_by: signer.number })
  PostedWrap { department, replaced: wraps.replaced_by(posts, at) }
}

// Returns the department whose wrap it was.
pub fn State.take_back_wrap(edit self, signer: RightPin, at: Moment, now: Moment) -> Department {
  // **Only a head can take back a wrap. Every post of their own department's for that time goes,
  // and no other.**
  claim if succeeds { @accepts(signer) and @heads(signer.number, result) }
  claim every department: Department {
    every n: Int {
      is_named = succeeds
        and @heads(signer.number, department)
        and (old self).live_wrap(department, n)?.at == at
      @unwraps.row((department, n))
        == if is_named {
          some(Unwrap { taken_back_at: now, taken_back_by: signer.number })
        } else {
          (old @unwraps).row((department, n))
        }
    }
  }

  claim identical(self, State { ..old self, unwraps: @unwraps })

  // It's accepted exactly when that's within a day of now, and there's such a post left.
  claim every department: Department {
    if @accepts(signer) and @heads(signer.number, department) {
      has_post = any n: Int { (old self).live_wrap(department, n)?.at == at }
      succeeds == ((at - now).abs() <= 24h and has_post)
    }
  }

  department = @department_headed_by(signer)
  if (at - now).abs() > 24h { fail Refusal.wrap_too_far }

  posts = @posts(department).filter(post => post.at == at)
  if posts.is_empty() { fail Refusal.no_such_wrap }
  unwrap = Unwrap { taken_back_at: now, taken_back_by: signer.number }
  for done, post in posts {
    invariant every other: Department {
      every n: Int {
        is_named = other == department and posts[..done].any(it => it.number == n)
        @unwraps.row((other, n))
          == if is_named { some(unwrap) } else { (old @unwraps).row((other, n)) }
      }
    }

    @unwraps.insert((department, post.number), unwrap)
  }

  department
}

pub spec fn State.is_without_taken_back_wraps(self, other: State) -> Bool {
  identical(self, State { ..other, wraps: @wraps, unwraps: @unwraps })
    and every key: (Department, Int) {
      @unwraps.row(key) is none
        and @wraps.row(key)
          == if other.unwraps.row(key) is none { other.wraps.row(key) } else { none }
    }
}

pub spec fn State.heads(self, number: CrewNumber, department: Department) -> Bool {
  @members.row(number) is some(member) and member.is_head and member.department == department
}

// ## Calls

// A number or a department that matches nobody is refused, or a slip would leave someone unchecked.
fn State.selected(self, selection: Selection) -> List<CrewNumber> {
  claim succeeds == @knows_all(selection)
  claim if succeeds {
    every number: CrewNumber { result.has(number) == @names(selection, number) }
  }

  found = @members.all().to_list().filter(((number, member)) => selection.includes(number, member))
  departments = Set.of(found.map(((_, member)) => member.department))
  prove every number: CrewNumber {
    if @members.row(number) is some(member) and selection.departments.has(member.department) {
      found.has((number, member)) and departments.has(member.department)
    }
  }

  prove every department in departments {
    any i in 0..found.size {
      found[i].1.department == department and @members.row(found[i].0)?.department == department
    }
  }

  if not selection.numbers.all(number => @members.has(number)) { fail Refusal.no_such_member }
  if not departments.has_all(selection.departments) { fail Refusal.no_such_department }
  found.map(((number, _)) => number)
}

pub fn State.call_times(self, number: CrewNumber, date: Date) -> List<Moment> {
  claim every at: Moment { result.has(at) == @has_call(number, date, at) }

  @calls.get((number, date))?.times else []
}

// Replaces any call on that date that's still to come. Returns how many people were called.
pub fn State.set_calls(
  edit self,
  date: Date,
  at: Moment,
  selection: Selection,
  now: Moment,
) -> Int {
  // **Entering calls never erases one that has passed.**
  claim every number: CrewNumber {
    every day: Date {
      every time: Moment {
        if time < now and (old self).has_call(number, day, time) { @has_call(number, day, time) }
      }
    }
  }

  // **Everyone active who is named gets the call, in place of any to come on that date, and no
  // other call changes.**
  claim every number: CrewNumber {
    every day: Date {
      is_called = succeeds and day == date and @names(selection, number) and @is_active(number)
      every time: Moment {
        had_it = (old self).has_call(number, day, time)
        @has_call(number, day, time)
          == if is_called { time == at or (had_it and time < now) } else { had_it }
      }
    }
  }

  // It's refused only for a time that has passed, a stranger, an empty department, or the number of
  // someone who has left.
  claim succeeds
    == (at >= now and @knows_all(selection) and selection.numbers.all(number => @is_active(number)))

  // After midnight it's easy to give yesterday's date, and nobody would be short for that.
  if at < now { fail Refusal.call_passed }

  called = @selected(selection).filter(number => @is_active(number))
  if not selection.numbers.all(number => @is_active(number)) { fail Refusal.not_active }
  for done, number in called {
    invariant every other: CrewNumber {
      every day: Date {
        is_called = day == date and called[..done].has(other)
        every time: Moment {
          had_it = (old self).has_call(other, day, time)
          @has_call(other, day, time)
            == if is_called { time == at or (had_it and time < now) } else { had_it }
        }
      }
    }

    passed = @call_times(number, date).filter(time => time < now)
    @calls.put((number, date), Calls { times: passed + [at] })
  }

  called.size
}

pub data Cancellation { count: Int = 0, left_passed_calls: Bool = false }

pub fn State.cancel_calls(
  edit self,
  date: Date,
  selection: Selection,
  now: Moment,
) -> Cancellation {
  // **Everyone who is named loses their calls to come on that date, and no other call changes.**
  claim every number: CrewNumber {
    every day: Date {
      is_named = succeeds and day == date and @names(selection, number)
      every time: Moment {
        @has_call(number, day, time)
          == ((old self).has_call(number, day, time) and not (is_named and time >= now))
      }
    }
  }

  claim succeeds == @knows_all(selection)

  named = Set.of(@selected(selection))
  var cancellation = Cancellation {}
  for number in named {
    invariant every other: CrewNumber {
      every day: Date {
        is_named = day == date and named.has(other) and not _rest.has(other)
        every time: Moment {
          @has_call(other, day, time)
            == ((old self).has_call(other, day, time) and not (is_named and time >= now))
        }
      }
    }

    times = @call_times(number, date)
    if times.is_empty() { continue }
    passed = times.filter(time => time < now)
    cancellation.count += times.size - passed.size
    if not passed.is_empty() { cancellation.left_passed_calls = true }
    @calls.put((number, date), Calls { times: passed })
  }

  cancellation
}

pub spec fn State.has_call(self, number: CrewNumber, date: Date, at: Moment) -> Bool {
  @calls.row((number, date)) is some(calls) and calls.times.has(at)
}

spec fn State.names(self, selection: Selection, number: CrewNumber) -> Bool {
  @members.row(number) is some(member)
    and (selection.is_everyone
      or selection.departments.has(member.department)
      or selection.numbers.has(number))
}

// Whether each number in the selection is someone's, and each department has someone in it.
spec fn State.knows_all(self, selection: Selection) -> Bool {
  knows_numbers = every number in selection.numbers { @members.row(number) is not none }
  knows_numbers and every department in selection.departments {
    any number: CrewNumber { @members.row(number)?.department == department }
  }
}

// ## Fixes

// Returns the person's fixes, by number.
fn State.fixes_of(self, number: CrewNumber) -> List<(FixNumber, Fix)> {
  @fixes.all_with_key(it => it.crew, number).to_list()
}

pub fn State.changes(self, number: CrewNumber, view: View) -> Changes {
  claim @has_just_these_changes(number, view, result)

  if view is :unfixed { return [] }
  @fixes_of(number)
    .filter_map(((n, fix)) => if fix.counts_in(view) { (n, fix.change) } else { none })
}

// What fix `n` changes, or none unless it's this person's and it counts in this view.
pub spec fn State.counted_change(self, number: CrewNumber, view: View, n: FixNumber) -> Change? {
  fix = try @fixes.row(n)
  counts = match fix.answer {
    some(answer) => match answer.outcome {
      :agreed => view is not :unfixed
      :disputed =>
        fix.change is :out(_) and fix.withdrawn_at is none and view is :with_unsettled_outs
      :withdrawn => false
    }
    none => fix.change is :out(_) and view is :with_waiting_outs | :with_unsettled_outs
  }

  if fix.crew == number and counts { fix.change } else { none }
}

pub spec fn State.has_just_these_changes(
  self,
  number: CrewNumber,
  view: View,
  changes: Changes,
) -> Bool {
  all_count = every (n, change) in changes { @counted_change(number, view, n) == change }
  all_count and every n: FixNumber {
    if @counted_change(number, view, n) is some(change) { changes.has((n, change)) }
  }
}

// Returns everyone's fixes that pass the test, by number.
pub fn State.fixes_where(self, is_wanted: fn(Fix) -> Bool) -> List<FixEntry> {
  // **No fix is left out, however it was answered.**
  claim every number: FixNumber {
    if @fixes.row(number) is some(fix) and is_wanted(fix) {
      any entry in result { entry.number == number and entry.fix == fix }
    }
  }

  rows = @fixes.all().to_list()
  var entries = List<FixEntry>()
  for done, (number, fix) in rows {
    invariant every i in 0..done {
      if is_wanted(rows[i].1) {
        any entry in entries { entry.number == rows[i].0 and entry.fix == rows[i].1 }
      }
    }

    if is_wanted(fix) { entries.push(@fix_entry(number, fix)) }
  }

  entries
}

fn State.fix_entry(self, number: FixNumber, fix: Fix) -> FixEntry {
  member = @members.get(fix.crew) else panic("a fix is for a member, and none is ever removed")
  FixEntry { number, fix, member }
}

// `readings` is what the office may have meant, from the latest. It takes the first that can apply.
pub fn State.enter_fix(
  edit self,
  number: CrewNumber,
  readings: [Change],
  now: Moment,
  reason: Reason? = none,
) -> FixEntry {
  // **A fix is saved as given, under a new number, and waits.** An OUT gets the department that the
  // person was in at the time given.
  claim if succeeds {
    @members.row(number) is not none and any given in readings {
      given.is_in_reach(now) and @is_placed(number, given, result.fix.change)
    }
  }

  claim if succeeds {
    result.fix == Fix { crew: number, change: result.fix.change, entered_at: now, reason }
  }

  claim if succeeds {
    (old @fixes).row(result.number) is none
      and @fixes.row(result.number) == result.fix
      and @fixes.differs_only_at(old @fixes, result.number)
  }

  claim identical(self, State { ..old self, fixes: @fixes })

  member = @member(number)
  in_reach = readings.filter(change => change.is_in_reach(now))
  latest = in_reach.first() else fail Refusal.fix_out_of_reach
  given = in_reach.first_where(change => @can_apply(number, change)) else fail match latest {
    :out(_) => Refusal.already_out
    :strike(_) => Refusal.nothing_to_strike
    :absent(_) => Refusal.nothing_to_mark
  }

  if @fixes_of(number).any(((_, fix)) => fix.is_waiting_for(given)) { fail Refusal.fix_waiting }

  next = FixNumber.of(@fixes.size() + 1) else fail Refusal.too_many_fixes
  fix = Fix {
    crew: number,
    change: @with_department(number, member, given),
    entered_at: now,
    reason,
  }

  @fixes.insert(next, fix)
  FixEntry { number: next, fix, member }
}

// Only an OUT keeps a department.
fn State.with_department(self, number: CrewNumber, member: Member, given: Change) -> Change {
  claim if @members.row(number) == member { @is_placed(number, given, result) }

  :out(record) = given else return given
  department = history.value_at(@former_departments, number, record.signed_at, member.department)
  :out(record.with_department(department))
}

// Whether `saved` is the change that was given, with the department of its time if it's an OUT.
spec fn State.is_placed(self, number: CrewNumber, given: Change, saved: Change) -> Bool {
  :out(typed) = given else return saved == given
  saved is :out(record)
    and record.signed_at == typed.signed_at
    and record.out_at == typed.out_at
    and record.department is some(department)
    and @has_department_at(number, typed.signed_at, department)
}

// **An OUT gets the same department, whatever moves there have been since its time.** `moved` is
// the records after any changes that keep the department of that time, as later moves do.
pub proof fn later_moves_change_no_out(
  state: State,
  moved: State,
  number: CrewNumber,
  typed: SignOut,
  saved: Change,
  saved_later: Change,
) {
  require moved.keeps_department(state, number, typed.signed_at)
  require state.is_placed(number, :out(typed), saved)
  require moved.is_placed(number, :out(typed), saved_later)

  claim saved_later == saved
}

fn State.can_apply(self, number: CrewNumber, change: Change) -> Bool {
  match change {
    :out(record) => not @has_out_time(number, record.out_at)
    :strike(at) => @has_out_time(number, at)
    :absent(at) => @has_unmarked_call(number, at)
  }
}

fn State.has_out_time(self, number: CrewNumber, at: Moment) -> Bool {
  @out_times(number, at, at + 1us).any(time => time.counts())
}

// This looks under every date, since a time that the clocks skip can put a call on the day before.
fn State.has_unmarked_call(self, number: CrewNumber, at: Moment) -> Bool {
  @calls.all().under(number).values().any(calls => calls.times.has(at))
    and not fixes.is_absent(@changes(number, :agreed), at)
}

pub fn State.fixes_to_answer(self, signer: RightPin) -> List<FixEntry> {
  member = @pin_holder(signer)
  waiting = @fixes_of(signer.number).filter(((_, fix)) => fix.is_waiting())
  waiting.map(((number, fix)) => FixEntry { number, fix, member })
}

// Someone who has left the crew can still answer.
pub fn State.answer_fix(
  edit self,
  signer: RightPin,
  number: FixNumber,
  agrees: Bool,
  now: Moment,
  reason: Reason?,
) -> FixEntry {
  // **A fix can be answered exactly when it's waiting, and the PIN is its own person's.**
  claim succeeds
    == (@members.row(signer.number)?.pin_hash == signer.pin_hash
      and (old @fixes).row(number) is some(fix)
      and fix.crew == signer.number
      and fix.answer is none)
  claim if succeeds {
    outcome: Outcome = if agrees { :agreed } else { :disputed }
    @has_closed(old self, number, Answer { outcome, at: now, reason })
  }

  _ = @pin_holder(signer)
  if @fixes.get(number)?.crew != signer.number { fail Refusal.no_such_fix }
  @close_fix(number, Answer { outcome: if agrees { :agreed } else { :disputed }, at: now, reason })
}

pub fn State.withdraw_fix(edit self, number: FixNumber, now: Moment) -> FixEntry {
  // **A fix can be withdrawn exactly when it's waiting, or is a disputed OUT that hasn't been.**
  spec was = (old @fixes).row(number)
  claim succeeds
    == (was is some(fix)
      and (fix.answer is none
        or (fix.change is :out(_)
          and fix.answer?.outcome == :disputed
          and fix.withdrawn_at is none)))

  // A disputed one keeps its dispute.
  claim if succeeds and was is some(fix) {
    if fix.answer is none {
      @has_closed(old self, number, Answer { outcome: :withdrawn, at: now })
    } else {
      @has_put_fix(old self, number, Fix { ..fix, withdrawn_at: now })
    }
  }

  if @fixes.get(number) is some(fix) and fix.is_in_dispute() {
    return @put_fix(number, Fix { ..fix, withdrawn_at: now })
  }

  @close_fix(number, Answer { outcome: :withdrawn, at: now })
}

fn State.close_fix(edit self, number: FixNumber, answer: Answer) -> FixEntry {
  fix = @fixes.get(number) else fail Refusal.no_such_fix
  if not fix.is_waiting() { fail Refusal.fix_not_waiting }
  @put_fix(number, Fix { ..fix, answer })
}

fn State.put_fix(edit self, number: FixNumber, fix: Fix) -> FixEntry {
  @fixes.put(number, fix)
  @fix_entry(number, fix)
}

// Whether all that has changed since `before` is that this fix has this answer.
pub spec fn State.has_closed(self, before: State, number: FixNumber, answer: Answer) -> Bool {
  before.fixes.row(number) is some(fix) and @has_put_fix(before, number, Fix { ..fix, answer })
}

spec fn State.has_put_fix(self, before: State, number: FixNumber, fix: Fix) -> Bool {
  @fixes.row(number) == fix
    and @fixes.differs_only_at(before.fixes, number)
    and identical(self, State { ..before, fixes: @fixes })
}

pub spec fn State.differs_only_in_reasons(self, other: State) -> Bool {
  @differs_only_in_fixes(other) and every n: FixNumber {
    @fixes.row(n)?.without_reasons() == other.fixes.row(n)?.without_reasons()
  }
}

// **A reason never changes which of someone's fixes count, or what they change.**
pub proof fn reasons_change_no_fix(state: State, reworded: State, number: CrewNumber, view: View) {
  require reworded.differs_only_in_reasons(state)

  claim if state.changes(number, view) returns one
      and reworded.changes(number, view) returns other {
    every change: (FixNumber, Change) { one.has(change) == other.has(change) }
  }
}

pub spec fn State.differs_only_in_fixes(self, other: State) -> Bool {
  identical(self, State { ..other, fixes: @fixes })
}
