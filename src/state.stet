// The saved records, and how a change to them is saved. The parts in state/ have the rules that
// every change has to follow, and what can be done to each kind of record.
import error
import logging
import time { Date }
import server/rules
import server/saved_state
import server/store
import ./crew { CrewNumber, Department, Detail, Member, Selection }
import ./fixes {
  Change, Changes, Fix, FixEntry, FixNumber, NumberedFixes, Outcome, OutTime, Reason, Step, View,
}
import ./history { History }
import ./out_times { SignOut }
import ./pins { RightPin }
import ./refusal { Refusal }
import ./rest { MinimumRest }
import ./wraps { Post }

part state/rules, state/members, state/sign_outs, state/wraps, state/calls, state/fixes

pub data Wrap { at: Moment, posted_at: Moment, posted_by: CrewNumber }

pub data Unwrap { taken_back_at: Moment, taken_back_by: CrewNumber }

// One person's calls on one date. There may be several, as when a morning's work is followed by a
// night shoot.
pub data Calls { times: List<Moment> }

pub Calls is store.Row {
  version = 2
  fn upgrade(take old: Moment) -> Calls { Calls { times: [old] } }
}

pub data FixIndexes { crew: store.Index<CrewNumber> }

pub FixIndexes is store.Indexes<FixNumber, Fix> {
  fn add_keys(edit self, _number: FixNumber, fix: Fix) { @crew.add(fix.crew) }
}

pub type State {
  pub readonly members: store.Table<CrewNumber, Member> = store.Table(),
  pub readonly former_minimums: History<MinimumRest> = store.Table(),
  pub readonly former_departments: History<Department> = store.Table(),
  // By person and out time, so that a sign-out that's sent twice is recorded once.
  pub readonly sign_outs: store.Table<(CrewNumber, Moment), SignOut> = store.Table(),
  // Each department's wraps are numbered in the order that they were posted.
  pub readonly wraps: store.Table<(Department, Int), Wrap> = store.Table(),
  // The wraps that have been taken back, under the keys that they still have in `wraps`.
  pub readonly unwraps: store.Table<(Department, Int), Unwrap> = store.Table(),
  pub readonly calls: store.Table<(CrewNumber, Date), Calls> = store.Table(),
  pub readonly fixes: store.Table<FixNumber, Fix, store.InMemory, FixIndexes> = store.Table(),
}

pub State is store.Tables

pub const database = saved_state.Database<State>.new()

// Runs `apply` on a draft of the State and the time of the change, and waits until its edits are on
// disk. If it fails, they're discarded.
pub fn save<T: Copy + Owned>(
  apply: pure fn(edit State, Moment) -> T fails Refusal uses nothing,
) -> T {
  claim if succeeds { saved_state.Database.change returned _ }

  database.change(
    rules.no_caller(),
    (state, tx) => apply(edit state, time_of(tx)),
  ) catch error.Error(e) {
    logging.error("can't save a change", [("error", "{e}")])
    fail if e.had_no_effect() { Refusal.not_saved } else { Refusal.maybe_saved }
  }
}

// This lets a claim say that a time is the change's own, which is the one that the rules go by.
pub fn time_of(tx: saved_state.Tx) -> Moment { tx.now }
