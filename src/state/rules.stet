// The rules that every change to the records has to follow.
part of state

pub State is saved_state.Stored {
  // This runs after every change, and nothing is saved if a rule is broken.
  fn rules(before: State, after: State, edit tx: saved_state.Tx) {
    kept_members = tx.keeps_rule("a member is never removed", members_stay(before, after))
    proved require kept_members

    kept_past = tx.keeps_rule(
      "a past minimum or department never changes",
      past_is_fixed(before, after, tx.now),
    )
    proved require kept_past

    kept_dates = tx.keeps_rule(
      "a new minimum or department starts now",
      changes_are_dated(before, after, tx.now),
    )
    proved require kept_dates

    kept_sign_outs =
      tx.keeps_rule("a sign-out is never changed or removed", sign_outs_are_fixed(before, after))
    proved require kept_sign_outs

    kept_keys =
      tx.keeps_rule("a sign-out's key has its out time", sign_outs_are_filed(before, after))
    proved require kept_keys

    kept_wraps = tx.keeps_rule("a wrap is never changed or removed", wraps_are_fixed(before, after))
    proved require kept_wraps

    kept_limit =
      tx.keeps_rule("a new wrap is at most 2 hours ahead", wraps_are_not_forecasts(before, after))
    proved require kept_limit

    kept_unwraps = tx.keeps_rule(
      "only a saved wrap is taken back, and that's final",
      unwraps_are_fixed(before, after),
    )
    proved require kept_unwraps

    kept_calls =
      tx.keeps_rule("a passed call is never removed", passed_calls_stay(before, after, tx.now))
    proved require kept_calls

    kept_fixes = tx.keeps_rule(
      "a fix starts out waiting, is answered once, and only a disputed OUT is then withdrawn",
      fixes_stay(before, after),
    )
    proved require kept_fixes
  }
}

// The list of a date's calls goes by the members, so it would skip one who had been removed.
fn members_stay(before: State, after: State) -> Bool {
  after.members.all_changes(before.members, (_, _, member) => member is not none)
}

fn past_is_fixed(before: State, after: State, now: Moment) -> Bool {
  after.former_minimums.all_changes(before.former_minimums, (key, _, _) => key.1 >= now)
    and after.former_departments.all_changes(before.former_departments, (key, _, _) => key.1 >= now)
}

// Otherwise a new minimum or department would count as having been theirs before now too.
fn changes_are_dated(before: State, after: State, now: Moment) -> Bool {
  after.members.all_changes(before.members, (number, was, row) => {
    if was is none { return true }
    key = (number, now)
    (was?.minimum_rest == row?.minimum_rest or after.former_minimums.has(key))
      and (was?.department == row?.department or after.former_departments.has(key))
  })
}

fn sign_outs_are_fixed(before: State, after: State) -> Bool {
  after.sign_outs.all_old_rows(before.sign_outs, _ => false)
}

fn sign_outs_are_filed(before: State, after: State) -> Bool {
  after.sign_outs.all_changes(before.sign_outs, (key, _, row) => {
    row is none or row?.out_at == key.1
  })
}

fn wraps_are_fixed(before: State, after: State) -> Bool {
  after.wraps.all_old_rows(before.wraps, _ => false)
}

fn wraps_are_not_forecasts(before: State, after: State) -> Bool {
  after.wraps.all_changes(before.wraps, (_, _, row) => {
    if row is some(wrap) { wrap.at - wrap.posted_at <= 2h } else { true }
  })
}

// One with no wrap would take back a post that's still to be made.
fn unwraps_are_fixed(before: State, after: State) -> Bool {
  after.unwraps.all_changes(before.unwraps, (key, was, _) => was is none and before.wraps.has(key))
}

fn passed_calls_stay(before: State, after: State, now: Moment) -> Bool {
  after.calls.all_changes(before.calls, (_, was, calls) => {
    (was?.times else []).all(time => time >= now or calls?.times.has(time) == true)
  })
}

fn fixes_stay(before: State, after: State) -> Bool {
  after.fixes.all_changes(before.fixes, (_, was, row) => row is some(fix) and fix.may_replace(was))
}
