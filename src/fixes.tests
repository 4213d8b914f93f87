// Returns where a new fix stands after these steps, or none if one is refused.
fn status_after(kind: Kind, outcomes: [Outcome]) -> Status? {
  now = Moment.epoch()
  change: Change = match kind {
    :out => :out(SignOut(now, 0))
    :strike => :strike(now)
    :absent => :absent(now)
  }

  var fix = Fix { crew: 1, change, entered_at: now }
  for outcome in outcomes {
    earlier = copy fix
    fix.take_step(Step { outcome, at: now }) catch :fix_not_waiting { return none }
    expect fix.may_replace(earlier)
  }

  expect fix.steps().map(step => step.outcome) == outcomes
  fix.status()
}

test "a waiting fix can take any step" {
  kind = each(Kind.all)
  expect status_after(kind, []) == :waiting
  expect status_after(kind, [:agreed]) == :agreed
  expect status_after(kind, [:withdrawn]) == :withdrawn
  expect status_after(kind, [:disputed])
    == if kind is :out { Status.disputed_out } else { :disputed_for_good }
}

test "the only second step is to withdraw a disputed OUT, and there's no third" {
  (kind, first, second) = (each(Kind.all), each(Outcome.all), each(Outcome.all))
  is_allowed = kind is :out and first is :disputed and second is :withdrawn
  expect status_after(kind, [first, second])
    == if is_allowed { some(Status.withdrawn) } else { none }
  expect status_after(kind, [first, second, each(Outcome.all)]) is none
}
