// The saved records, and the rules that every change to them has to follow.
import error
import logging
import server/rules
import server/saved_state
import server/store
import ./crew { CrewNumber, Member }
import ./refusal { Refusal }

pub type State { pub readonly members: store.Table<CrewNumber, Member> = store.Table() }

pub State is store.Tables

pub const database = saved_state.Database<State>.new()

pub State is saved_state.Stored {
  fn rules(_before: State, _after: State, edit _tx: saved_state.Tx) {}
}

// Runs `apply` on a draft of the State, and waits until its edits are on disk. If it fails, they're
// discarded.
pub fn save<T: Copy + Owned>(apply: pure fn(edit State) -> T fails Refusal uses nothing) -> T {
  database.change(rules.no_caller(), (state, _) => apply(edit state)) catch error.Error(e) {
    logging.error("can't save a change", [("error", "{e}")])
    fail if e.had_no_effect() { Refusal.not_saved } else { Refusal.maybe_saved }
  }
}

// ## The crew

pub fn State.add_member(edit self, number: CrewNumber, member: Member) {
  if @members.has(number) { fail Refusal.number_taken }
  @members.insert(number, member)
}
