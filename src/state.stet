// The saved records, and the rules that every change to them has to follow.
import error
import logging
import time { Date }
import server/rules
import server/saved_state
import server/store
import ./crew { CrewNumber, Department, Detail, Member, Selection }
import ./out_times { SignOut }
import ./pins { RightPin }
import ./refusal { Refusal }
import ./wraps { Post }

pub data Wrap { at: Moment, posted_at: Moment, posted_by: CrewNumber }

pub type State {
  pub readonly members: store.Table<CrewNumber, Member> = store.Table(),
  // By person and out time, so that a sign-out that's sent twice is recorded once.
  pub readonly sign_outs: store.Table<(CrewNumber, Moment), SignOut> = store.Table(),
  // Each department's wraps are numbered in the order that they were posted.
  pub readonly wraps: store.Table<(Department, Int), Wrap> = store.Table(),
  pub readonly calls: store.Table<(CrewNumber, Date), Moment> = store.Table(),
}

pub State is store.Tables

pub const database = saved_state.Database<State>.new()

pub State is saved_state.Stored {
  // This runs after every change, and nothing is saved if a rule is broken.
  fn rules(before: State, after: State, edit tx: saved_state.Tx) {
    sign_outs_are_fixed = after.sign_outs.all_old_rows(before.sign_outs, _ => false)
    kept_sign_outs_are_fixed =
      tx.keeps_rule("a sign-out is never changed or removed", sign_outs_are_fixed)
    proved require kept_sign_outs_are_fixed

    filed_by_out_time = after.sign_outs.all_changes(before.sign_outs, (key, _, row) => {
      row is none or row?.out_at == key.1
    })

    kept_filed_by_out_time = tx.keeps_rule("a sign-out's key has its out time", filed_by_out_time)
    proved require kept_filed_by_out_time

    wraps_are_fixed = after.wraps.all_old_rows(before.wraps, _ => false)
    kept_wraps_are_fixed = tx.keeps_rule("a wrap is never changed or removed", wraps_are_fixed)
    proved require kept_wraps_are_fixed
  }
}

// Runs `apply` on a draft of the State, and waits until its edits are on disk. If it fails, they're
// discarded.
pub fn save<T: Copy + Owned>(apply: pure fn(edit State) -> T fails Refusal uses nothing) -> T {
  database.change(rules.no_caller(), (state, _) => apply(edit state)) catch error.Error(e) {
    logging.error("can't save a change", [("error", "{e}")])
    fail if e.had_no_effect() { Refusal.not_saved } else { Refusal.maybe_saved }
  }
}

// ## The crew

pub fn State.add_member(edit self, number: CrewNumber, member: Member) {
  if @members.has(number) { fail Refusal.number_taken }
  @members.insert(number, member)
}

pub fn State.member(self, number: CrewNumber) -> Member {
  @members.get(number) else fail Refusal.no_such_member
}

// Returns the member as they now are.
pub fn State.set_detail(edit self, number: CrewNumber, detail: Detail) -> Member {
  var member = @member(number)
  member.set(detail)
  @members.put(number, member)
  member
}

pub fn State.set_pin_hash(edit self, number: CrewNumber, pin_hash: Text) {
  @members.put(number, Member { ..@member(number), pin_hash })
}

// ## What the crew record

// The PIN was checked before this change began, so the office may have replaced it since.
fn State.signing_member(self, signer: RightPin) -> Member {
  member = @members.get(signer.number) else fail Refusal.wrong_pin
  if member.pin_hash != signer.pin_hash { fail Refusal.wrong_pin }
  if not member.is_active { fail Refusal.not_active }
  member
}

// Returns who signed out.
pub fn State.sign_out(edit self, signer: RightPin, record: SignOut) -> Member {
  claim if succeeds { @sign_outs.row((signer.number, record.out_at)) is not none }
  claim if succeeds {
    @members.row(signer.number) is some(member) and member.pin_hash == signer.pin_hash
  }

  member = @signing_member(signer)
  key = (signer.number, record.out_at)
  if not @sign_outs.has(key) { @sign_outs.insert(key, record) }
  member
}

// Returns a person's out times from `start` up to, but not including, `end`.
pub fn State.out_times(self, number: CrewNumber, start: Moment, end: Moment) -> List<Moment> {
  @sign_outs.all().from((number, start)).before((number, end)).values().map(row => row.out_at)
}

// Returns every wrap that the department has posted, from the oldest.
pub fn State.posts(self, department: Department) -> List<Post> {
  claim @has_just_these_posts(department, result)

  @wraps.all().under(department).to_list().map(((key, wrap)) => {
    Post { number: key.1, at: wrap.at, posted_at: wrap.posted_at }
  })
}

pub spec fn State.has_just_these_posts(self, department: Department, posts: [Post]) -> Bool {
  are_all_saved = every post in posts {
    @wraps.row((department, post.number)) is some(wrap)
      and wrap.at == post.at
      and wrap.posted_at == post.posted_at
  }

  are_all_saved and every n: Int {
    if @wraps.row((department, n)) is not none {
      any post in posts { post.number == n }
    }
  }
}

// Returns the department that wrapped.
pub fn State.post_wrap(edit self, signer: RightPin, at: Moment, now: Moment) -> Department {
  member = @signing_member(signer)
  if not member.is_head { fail Refusal.not_head }
  if (at - now).abs() > 24h { fail Refusal.wrap_too_far }

  // A head who posts a wrap for a day before one that has ended has probably mistyped it.
  posts = @posts(member.department)
  if wraps.is_too_old(posts, at, now) { fail Refusal.wrap_too_old }

  posted = posts.size
  @wraps.insert((member.department, posted), Wrap { at, posted_at: now, posted_by: signer.number })
  member.department
}

// ## Calls

// A number or a department that matches nobody is refused, or a slip would leave someone unchecked.
fn State.selected(self, selection: Selection) -> List<(CrewNumber, Member)> {
  found = @members.all().to_list().filter(((number, member)) => selection.includes(number, member))
  departments = Set.of(found.map(((_, member)) => member.department))
  if not selection.numbers.all(number => @members.has(number)) { fail Refusal.no_such_member }
  if not departments.has_all(selection.departments) { fail Refusal.no_such_department }
  found
}

// Replaces any call that they had on that date. Returns how many people were called.
pub fn State.set_calls(edit self, date: Date, at: Moment, selection: Selection) -> Int {
  var called = 0
  for (number, member) in @selected(selection) {
    if member.is_active {
      @calls.put((number, date), at)
      called += 1
    } else if selection.numbers.has(number) {
      fail Refusal.not_active
    }
  }

  called
}

// Returns how many calls were canceled.
pub fn State.cancel_calls(edit self, date: Date, selection: Selection) -> Int {
  keys = @selected(selection).map(((number, _)) => (number, date)).filter(key => @calls.has(key))
  for key in keys { @calls.remove(key) }

  keys.size
}
