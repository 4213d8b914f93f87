// Finds, enters, answers and withdraws fixes.
part of state

// ## Finding fixes

// Returns the person's fixes, by number.
pub fn State.fixes_of(self, number: CrewNumber) -> NumberedFixes {
  claim @has_just_these_fixes(number, result)

  @fixes.all_with_key(it => it.crew, number).to_list()
}

pub fn State.changes(self, number: CrewNumber, view: View) -> Changes {
  claim @has_just_these_changes(number, view, result)

  if view is :unfixed { return [] }
  fixes.changes_in(@fixes_of(number), view)
}

// Returns everyone's fixes that pass the test, by number.
pub fn State.fixes_where(self, is_wanted: fn(Fix) -> Bool) -> List<FixEntry> {
  // **No fix is left out, however it was answered.**
  claim every number: FixNumber {
    if @fixes.row(number) is some(fix) and is_wanted(fix) {
      any entry in result { entry.number == number and entry.fix == fix }
    }
  }

  rows = @fixes.all().to_list()
  var entries = List<FixEntry>()
  for done, (number, fix) in rows {
    invariant every i in 0..done {
      if is_wanted(rows[i].1) {
        any entry in entries { entry.number == rows[i].0 and entry.fix == rows[i].1 }
      }
    }

    if is_wanted(fix) { entries.push(@fix_entry(number, fix)) }
  }

  entries
}

pub fn State.fixes_to_answer(self, signer: RightPin) -> List<FixEntry> {
  member = @pin_holder(signer)
  waiting = @fixes_of(signer.number).filter(((_, fix)) => fix.is_waiting())
  waiting.map(((number, fix)) => FixEntry { number, fix, member })
}

fn State.fix_entry(self, number: FixNumber, fix: Fix) -> FixEntry {
  member = @members.get(fix.crew) else panic("a fix is for a member, and none is ever removed")
  FixEntry { number, fix, member }
}

// ## Entering a fix

// `readings` is what the office may have meant, from the latest. It takes the first that can apply.
pub fn State.enter_fix(
  edit self,
  number: CrewNumber,
  readings: [Change],
  now: Moment,
  reason: Reason? = none,
) -> FixEntry {
  // **A fix is saved as given, under a new number, and waits.** An OUT gets the department that the
  // person was in at the time given.
  claim if succeeds {
    @members.row(number) is not none and any given in readings {
      given.is_in_reach(now) and @only_adds_department_to_out(number, given, result.fix.change)
    }
  }

  claim if succeeds {
    result.fix == Fix { crew: number, change: result.fix.change, entered_at: now, reason }
  }

  claim if succeeds {
    (old @fixes).row(result.number) is none
      and @fixes.row(result.number) == result.fix
      and @fixes.differs_only_at(old @fixes, result.number)
  }

  claim identical(self, State { ..old self, fixes: @fixes })

  member = @member(number)
  in_reach = readings.filter(change => change.is_in_reach(now))
  latest = in_reach.first() else fail Refusal.fix_out_of_reach
  given = in_reach.first_where(change => @can_apply(number, change)) else fail match latest {
    :out(_) => Refusal.already_out
    :strike(_) => Refusal.nothing_to_strike
    :absent(_) => Refusal.nothing_to_mark
  }

  if @fixes_of(number).any(((_, fix)) => fix.is_waiting_for(given)) { fail Refusal.fix_waiting }

  next = FixNumber.of(@fixes.size() + 1) else fail Refusal.too_many_fixes
  fix = Fix {
    crew: number,
    change: @add_department_to_out(number, member, given),
    entered_at: now,
    reason,
  }

  @fixes.insert(next, fix)
  FixEntry { number: next, fix, member }
}

// An OUT gets the department that the person was in at its time. Other changes have none.
fn State.add_department_to_out(self, number: CrewNumber, member: Member, given: Change) -> Change {
  claim if @members.row(number) == member { @only_adds_department_to_out(number, given, result) }

  :out(record) = given else return given
  department = history.value_at(@former_departments, number, record.signed_at, member.department)
  :out(record.with_department(department))
}

fn State.can_apply(self, number: CrewNumber, change: Change) -> Bool {
  match change {
    :out(record) => not @has_out_time(number, record.out_at)
    :strike(at) => @has_out_time(number, at)
    :absent(at) => @has_unmarked_call(number, at)
  }
}

fn State.has_out_time(self, number: CrewNumber, at: Moment) -> Bool {
  @out_times(number, at, at + 1us).any(time => time.counts())
}

// This looks under every date, since a time that the clocks skip can put a call on the day before.
fn State.has_unmarked_call(self, number: CrewNumber, at: Moment) -> Bool {
  @calls.all().under(number).values().any(calls => calls.times.has(at))
    and not fixes.is_absent(@changes(number, :agreed), at)
}

// ## Answering or withdrawing it

// Someone who has left the crew can still answer.
pub fn State.answer_fix(
  edit self,
  signer: RightPin,
  number: FixNumber,
  agrees: Bool,
  now: Moment,
  reason: Reason?,
) -> FixEntry {
  // **A fix can be answered exactly when it's waiting, and the PIN is its own person's.**
  claim succeeds
    == (@members.row(signer.number)?.pin_hash == signer.pin_hash
      and (old @fixes).row(number) is some(fix)
      and fix.crew == signer.number
      and fix.answer is none)
  claim if succeeds {
    outcome: Outcome = if agrees { :agreed } else { :disputed }
    @has_first_step(old self, number, Step { outcome, at: now, reason })
  }

  _ = @pin_holder(signer)
  if @fixes.get(number)?.crew != signer.number { fail Refusal.no_such_fix }
  @take_step(number, Step { outcome: if agrees { :agreed } else { :disputed }, at: now, reason })
}

pub fn State.withdraw_fix(edit self, number: FixNumber, now: Moment) -> FixEntry {
  // **A fix can be withdrawn exactly when it's waiting, or is a disputed OUT that hasn't been.**
  spec was = (old @fixes).row(number)
  claim succeeds
    == (was is some(fix)
      and (fix.answer is none
        or (fix.change is :out(_)
          and fix.answer?.outcome == :disputed
          and fix.withdrawn_at is none)))

  // A disputed one keeps its dispute.
  claim if succeeds and was is some(fix) {
    if fix.answer is none {
      @has_first_step(old self, number, Step { outcome: :withdrawn, at: now })
    } else {
      @has_put_fix(old self, number, Fix { ..fix, withdrawn_at: now })
    }
  }

  @take_step(number, Step { outcome: :withdrawn, at: now })
}

fn State.take_step(edit self, number: FixNumber, step: Step) -> FixEntry {
  var fix = @fixes.get(number) else fail Refusal.no_such_fix
  fix.take_step(step)
  @fixes.put(number, fix)
  @fix_entry(number, fix)
}

// ## What the claims mean

pub spec fn State.has_just_these_fixes(self, number: CrewNumber, own: NumberedFixes) -> Bool {
  are_all_theirs = every (n, fix) in own { @fixes.row(n) == fix and fix.crew == number }
  are_all_theirs and every n: FixNumber {
    if @fixes.row(n) is some(fix) and fix.crew == number { own.has((n, fix)) }
  }
}

// What fix `n` changes, or none unless it's this person's and it counts in this view.
pub spec fn State.counted_change(self, number: CrewNumber, view: View, n: FixNumber) -> Change? {
  fix = try @fixes.row(n)
  counts = match fix.answer {
    some(answer) => match answer.outcome {
      :agreed => view is not :unfixed
      :disputed =>
        fix.change is :out(_) and fix.withdrawn_at is none and view is :with_unsettled_outs
      :withdrawn => false
    }
    none => fix.change is :out(_) and view is :with_waiting_outs | :with_unsettled_outs
  }

  if fix.crew == number and counts { fix.change } else { none }
}

pub spec fn State.has_just_these_changes(
  self,
  number: CrewNumber,
  view: View,
  changes: Changes,
) -> Bool {
  all_count = every (n, change) in changes { @counted_change(number, view, n) == change }
  all_count and every n: FixNumber {
    if @counted_change(number, view, n) is some(change) { changes.has((n, change)) }
  }
}

// Whether `saved` is the change that was given, with the department of its time if it's an OUT.
spec fn State.only_adds_department_to_out(
  self,
  number: CrewNumber,
  given: Change,
  saved: Change,
) -> Bool {
  :out(typed) = given else return saved == given
  saved is :out(record)
    and record.signed_at == typed.signed_at
    and record.out_at == typed.out_at
    and record.department is some(department)
    and @has_department_at(number, typed.signed_at, department)
}

// Whether all that has changed since `before` is that this fix has this as its first step.
pub spec fn State.has_first_step(self, before: State, number: FixNumber, step: Step) -> Bool {
  before.fixes.row(number) is some(fix)
    and @has_put_fix(before, number, Fix { ..fix, answer: step })
}

spec fn State.has_put_fix(self, before: State, number: FixNumber, fix: Fix) -> Bool {
  @fixes.row(number) == fix
    and @fixes.differs_only_at(before.fixes, number)
    and identical(self, State { ..before, fixes: @fixes })
}

pub spec fn State.differs_only_in_fixes(self, other: State) -> Bool {
  identical(self, State { ..other, fixes: @fixes })
}

pub spec fn State.differs_only_in_reasons(self, other: State) -> Bool {
  @differs_only_in_fixes(other) and every n: FixNumber {
    @fixes.row(n)?.without_reasons() == other.fixes.row(n)?.without_reasons()
  }
}

// ## What must never happen

// **An OUT gets the same department, whatever moves there have been since its time.** `moved` is
// the records after any changes that keep the department of that time, as later moves do.
pub proof fn later_moves_change_no_out(
  state: State,
  moved: State,
  number: CrewNumber,
  typed: SignOut,
  saved: Change,
  saved_later: Change,
) {
  require moved.keeps_department(state, number, typed.signed_at)
  require state.only_adds_department_to_out(number, :out(typed), saved)
  require moved.only_adds_department_to_out(number, :out(typed), saved_later)

  claim saved_later == saved
}

// **A reason never changes which of someone's fixes count, or what they change.**
pub proof fn reasons_change_no_fix(state: State, reworded: State, number: CrewNumber, view: View) {
  require reworded.differs_only_in_reasons(state)

  claim if state.changes(number, view) returns one
      and reworded.changes(number, view) returns other {
    every change: (FixNumber, Change) { one.has(change) == other.has(change) }
  }
}
