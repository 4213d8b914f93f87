import ./call_sheet

const first_day = Date.parse("1970-01-01") else panic("not a date")

fn hour(count: Int) -> Moment { Moment.from_seconds(3_600 * count) }

// Returns whether the rules allow this edit, starting from a State with one member, one sign-out,
// one wrap, one that was taken back, a call that has just passed, one that's due now, and four
// fixes: a waiting OUT, a disputed one, one that was then withdrawn, and a disputed STRIKE.
fn is_allowed(make_edit: fn(edit State)) -> Bool {
  var before = State {}
  before.add_member(1, Member { name: "Cy", department: "grip", pin_hash: "hash" })
  before.sign_outs.insert((1, Moment.epoch()), SignOut(Moment.epoch(), 0))
  wrap = Wrap { at: Moment.epoch(), posted_at: Moment.epoch(), posted_by: 1 }
  before.wraps.insert(("grip", 0), wrap)
  before.wraps.insert(("camera", 0), wrap)
  before.unwraps.insert(("camera", 0), Unwrap { taken_back_at: hour(0), taken_back_by: 1 })
  before.calls.insert((1, first_day), Calls { times: [hour(-1), hour(0)] })
  before.fixes.insert(1, fix_with(none))
  before.fixes.insert(2, fix_with(:disputed))
  before.fixes.insert(4, Fix { ..fix_with(:disputed), withdrawn_at: hour(0) })
  before.fixes.insert(5, Fix { ..fix_with(:disputed), change: :strike(hour(-2)) })

  var after = copy before, tx = saved_state.fake_tx("", Moment.epoch())
  make_edit(edit after)
  saved_state.run_rules(before, after, edit tx)
  tx.broken_rule is none
}

test "a member can be changed, but not removed" {
  expect is_allowed(state => {
    _ = state.members.update(1, member => { member.is_active = false })
  })

  expect not is_allowed(state => state.members.remove(1))
}

test "a minimum can change only from now on" {
  expect is_allowed(state => { _ = state.set_detail(1, :minimum_rest(80), hour(0)) })
  expect not is_allowed(state => { _ = state.set_detail(1, :minimum_rest(80), hour(-1)) })
  expect not is_allowed(state => state.former_minimums.put((1, hour(-1)), 80))
  expect not is_allowed(state => {
    _ = state.members.update(1, member => { member.minimum_rest = 80 })
  })
}

test "a department can change only from now on" {
  expect is_allowed(state => { _ = state.set_detail(1, :department("camera"), hour(0)) })
  expect not is_allowed(state => { _ = state.set_detail(1, :department("camera"), hour(-1)) })
  expect not is_allowed(state => state.former_departments.put((1, hour(-1)), "camera"))
  expect not is_allowed(state => {
    _ = state.members.update(1, member => { member.department = "camera" })
  })
}

test "a sign-out can be added, but not changed or removed" {
  other = SignOut(Moment.epoch() - 1m, 0)
  expect is_allowed(state => state.sign_outs.put((2, Moment.epoch()), other))
  expect not is_allowed(state => state.sign_outs.put((1, Moment.epoch()), other))
  expect not is_allowed(state => state.sign_outs.remove((1, Moment.epoch())))
}

test "a sign-out can't be filed under another time" {
  record = SignOut(Moment.epoch() + 1m, 0)
  expect is_allowed(state => state.sign_outs.put((1, record.out_at), record))
  expect not is_allowed(state => state.sign_outs.put((1, record.signed_at), record))
}

test "a wrap can't be changed or removed" {
  expect not is_allowed(state => {
    _ = state.wraps.update(("grip", 0), wrap => { wrap.at -= 1m })
  })

  expect not is_allowed(state => state.wraps.remove(("grip", 0)))
}

test "a new wrap is at most 2 hours ahead of its post" {
  wrap = Wrap { at: hour(2), posted_at: hour(0), posted_by: 1 }
  expect is_allowed(state => state.wraps.put(("grip", 1), wrap))
  expect not is_allowed(state => state.wraps.put(("grip", 1), Wrap { ..wrap, at: hour(2) + 1ms }))
}

test "only a saved wrap can be taken back, and it stays so" {
  unwrap = Unwrap { taken_back_at: hour(0), taken_back_by: 1 }
  expect is_allowed(state => state.unwraps.put(("grip", 0), unwrap))
  expect not is_allowed(state => state.unwraps.put(("grip", 1), unwrap))
  expect not is_allowed(state => state.unwraps.remove(("camera", 0)))
}

test "a call can be removed until it has passed" {
  expect is_allowed(state => state.calls.put((1, first_day), Calls { times: [hour(-1)] }))
  expect not is_allowed(state => state.calls.put((1, first_day), Calls { times: [hour(0)] }))
  expect not is_allowed(state => state.calls.remove((1, first_day)))
}

// ## Fixes

fn left_at(at: Moment) -> Change { :out(SignOut(at, 0)) }

fn fix_with(outcome: fixes.Outcome?) -> Fix {
  reason: Reason? = if outcome == :disputed { "went back" } else { none }
  answer = outcome.map(it => fixes.Step { outcome: it, at: hour(0), reason })
  Fix {
    crew: 1,
    change: left_at(hour(-2)),
    entered_at: hour(-1),
    answer,
    reason: "seen at the gate",
  }
}

test "a fix starts out waiting, can be answered once, and can't otherwise be changed or removed" {
  expect is_allowed(state => state.fixes.put(3, fix_with(none)))
  expect is_allowed(state => state.fixes.put(1, fix_with(:agreed)))
  expect not is_allowed(state => state.fixes.put(3, fix_with(:agreed)))
  expect not is_allowed(state => state.fixes.put(2, fix_with(:agreed)))
  expect not is_allowed(state => state.fixes.put(2, fix_with(none)))
  expect not is_allowed(state => state.fixes.put(1, Fix { ..fix_with(:agreed), crew: 2 }))
  for number in [1, 2] { expect not is_allowed(state => state.fixes.remove(number)) }
}

test "only a disputed OUT can be withdrawn after its answer, and that's final" {
  withdrawn = Fix { ..fix_with(:disputed), withdrawn_at: hour(1) }
  expect is_allowed(state => state.fixes.put(2, withdrawn))
  expect not is_allowed(state => state.fixes.put(2, fix_with(:withdrawn)))
  expect not is_allowed(state => state.fixes.put(2, Fix { ..withdrawn, reason: none }))
  for number in [1, 3, 4] {
    expect not is_allowed(state => state.fixes.put(number, withdrawn))
  }

  expect not is_allowed(state => state.fixes.put(3, Fix { ..withdrawn, answer: none }))
  expect not is_allowed(state => state.fixes.put(4, fix_with(:disputed)))
  expect not is_allowed(state => state.fixes.put(5, Fix { ..withdrawn, change: :strike(hour(-2)) }))
}

test "a saved reason can't be changed or removed" {
  reason: Reason? = each(none, some("other words"))
  expect not is_allowed(state => state.fixes.put(1, Fix { ..fix_with(none), reason }))
  expect not is_allowed(state => state.fixes.put(1, Fix { ..fix_with(:agreed), reason }))
  expect not is_allowed(state => {
    answer = Step { outcome: :disputed, at: hour(0), reason }
    state.fixes.put(2, Fix { ..fix_with(none), answer })
  })
}

test "a fix's rounded time is before now, by at most 14 days" {
  var state = state_with_a_call()
  now = hour(1_000)
  expect state.enter_fix(1, [left_at(now - 5m)], now) fails :fix_out_of_reach
  expect state.enter_fix(1, [left_at(now - 5m)], now + 1us).number == 1
  expect state.enter_fix(1, [left_at(now - 336h - 5m)], now + 1us) fails :fix_out_of_reach
  expect state.enter_fix(1, [left_at(now - 336h - 5m)], now).number == 2
}

test "no fix gets a number that's long enough to be a PIN" {
  var state = state_with_a_call()
  other = Fix { crew: 2, change: left_at(hour(0)), entered_at: hour(1) }
  for number in 1..99_999 { state.fixes.insert(number, other) }

  expect state.enter_fix(1, [left_at(hour(1))], hour(3)).number == 99_999
  expect state.enter_fix(1, [left_at(hour(2))], hour(3)) fails :too_many_fixes
}

// ## Changes to a member

fn State.minimum_for_the_call(self) -> Int {
  call_sheet.entries(self, first_day)[0].turnaround().minimum
}

test "a new minimum counts for a call at that very moment, and not for one just before" {
  var state = state_with_a_call()
  for tenths in [110, 120] {
    _ = state.set_detail(1, :minimum_rest(tenths), hour(12))
    expect state.minimum_for_the_call() == tenths
  }

  for tenths in [80, 90] {
    _ = state.set_detail(1, :minimum_rest(tenths), hour(12) + 1us)
    expect state.minimum_for_the_call() == 120
  }
}

test "a move counts for an OUT at that very moment, and not for one just before" {
  var state = state_with_a_call()
  moved_at = hour(2) - 3m
  for department in ["sound", "camera"] {
    _ = state.set_detail(1, :department(department), moved_at)
  }

  (at, wanted) = each((moved_at, "camera"), (moved_at - 1us, "grip"), (hour(-300), "grip"))
  expect state.enter_fix(1, [left_at(at)], hour(3)).fix.change is :out(record)
    and record.department == wanted
}

// ## Records that an earlier release saved

// Cy, of grip, has a call at 12:00 on the first day.
fn state_with_a_call() -> State {
  var state = State {}
  state.add_member(1, Member { name: "Cy", department: "grip", pin_hash: "hash" })
  state.calls.insert((1, first_day), Calls { times: [hour(12)] })
  state
}

fn State.wrap_for_the_call(self) -> Moment? {
  call_sheet.entries(self, first_day)[0].turnaround().wrap
}

test "a sign-out with no department goes by the present one" {
  var state = state_with_a_call()
  state.sign_outs.insert((1, hour(1)), SignOut(hour(1), 0))
  state.wraps.insert(("grip", 0), Wrap { at: hour(1), posted_at: hour(1), posted_by: 1 })
  state.wraps.insert(("camera", 0), Wrap { at: hour(5), posted_at: hour(5), posted_by: 1 })
  expect state.wrap_for_the_call() == hour(1)

  _ = state.set_detail(1, :department("camera"), hour(6))
  expect state.wrap_for_the_call() == hour(5)
}

test "a saved reason may begin with pm" { expect Reason.of("pm") is not none }

test "a minimum with no history has always been theirs" {
  var state = state_with_a_call()
  _ = state.members.update(1, member => { member.minimum_rest = 115 })
  expect state.minimum_for_the_call() == 115

  _ = state.set_detail(1, :minimum_rest(80), hour(13))
  expect state.minimum_for_the_call() == 115
}

test "a saved OUT keeps its department" {
  var state = state_with_a_call()
  change: Change = :out(SignOut(hour(1), 0).with_department("camera"))
  state.fixes.insert(1, Fix { ..fix_with(:agreed), change })
  state.wraps.insert(("camera", 0), Wrap { at: hour(5), posted_at: hour(5), posted_by: 1 })
  expect state.wrap_for_the_call() == hour(5)
}

test "a wrap that was announced long ahead still counts" {
  var state = state_with_a_call()
  state.wraps.insert(("grip", 0), Wrap { at: hour(20), posted_at: hour(0), posted_by: 1 })
  expect state.wrap_for_the_call() == hour(20)
}
