// The rules that every change to the records has to follow.
part of state

pub State is saved_state.Stored {
  // This runs after every change, and nothing is saved if a rule is broken.
  fn rules(before: State, after: State, edit tx: saved_state.Tx) {
    // The list of a date's calls goes by the members, so it would skip one who had been removed.
    members_stay = after.members.all_changes(before.members, (_, _, member) => member is not none)
    kept_members_stay = tx.keeps_rule("a member is never removed", members_stay)
    proved require kept_members_stay

    past_is_fixed = after.former_minimums.all_changes(
      before.former_minimums,
      (key, _, _) => key.1 >= tx.now,
    )
      and after.former_departments.all_changes(before.former_departments, (key, _, _) => {
        key.1 >= tx.now
      })

    kept_past_is_fixed = tx.keeps_rule("a past minimum or department never changes", past_is_fixed)
    proved require kept_past_is_fixed

    // Otherwise the new one would count as having been theirs before now too.
    changes_are_dated = after.members.all_changes(before.members, (number, was, row) => {
      if was is none { return true }
      key = (number, tx.now)
      (was?.minimum_rest == row?.minimum_rest or after.former_minimums.has(key))
        and (was?.department == row?.department or after.former_departments.has(key))
    })

    kept_changes_are_dated =
      tx.keeps_rule("a new minimum or department starts now", changes_are_dated)
    proved require kept_changes_are_dated

    sign_outs_are_fixed = after.sign_outs.all_old_rows(before.sign_outs, _ => false)
    kept_sign_outs_are_fixed =
      tx.keeps_rule("a sign-out is never changed or removed", sign_outs_are_fixed)
    proved require kept_sign_outs_are_fixed

    filed_by_out_time = after.sign_outs.all_changes(before.sign_outs, (key, _, row) => {
      row is none or row?.out_at == key.1
    })

    kept_filed_by_out_time = tx.keeps_rule("a sign-out's key has its out time", filed_by_out_time)
    proved require kept_filed_by_out_time

    wraps_are_fixed = after.wraps.all_old_rows(before.wraps, _ => false)
    kept_wraps_are_fixed = tx.keeps_rule("a wrap is never changed or removed", wraps_are_fixed)
    proved require kept_wraps_are_fixed

    no_forecasts = after.wraps.all_changes(before.wraps, (_, _, row) => {
      if row is some(wrap) { wrap.at - wrap.posted_at <= 2h } else { true }
    })

    kept_no_forecasts = tx.keeps_rule("a new wrap is at most 2 hours ahead", no_forecasts)
    proved require kept_no_forecasts

    // One with no wrap would take back a post that's still to be made.
    unwraps_are_fixed = after.unwraps.all_changes(before.unwraps, (key, was, _) => {
      was is none and before.wraps.has(key)
    })

    kept_unwraps_are_fixed =
      tx.keeps_rule("only a saved wrap is taken back, and that's final", unwraps_are_fixed)
    proved require kept_unwraps_are_fixed

    passed_calls_stay = after.calls.all_changes(before.calls, (_, was, calls) => {
      (was?.times else []).all(time => time >= tx.now or calls?.times.has(time) == true)
    })

    kept_passed_calls_stay = tx.keeps_rule("a passed call is never removed", passed_calls_stay)
    proved require kept_passed_calls_stay

    fixes_stay = after.fixes.all_changes(before.fixes, (_, was, row) => {
      fix = row else return false
      earlier = was else return fix.is_waiting() and fix.withdrawn_at is none
      if earlier.is_in_dispute() { return earlier == Fix { ..fix, withdrawn_at: none } }
      earlier == Fix { ..fix, answer: none }
    })

    kept_fixes_stay = tx.keeps_rule(
      "a fix starts out waiting, is answered once, and only a disputed OUT is then withdrawn",
      fixes_stay,
    )
    proved require kept_fixes_stay
  }
}
