// The office's fixes to a person's records, which count once that person has agreed to them.
import logging
import ./crew { CrewNumber, Member }
import ./out_times { SignOut }
import ./pins
import ./refusal { Refusal }

// A longer number might be someone's PIN, so it couldn't be shown.
pub type FixNumber = Int where 1 <= it <= 99_999

// How far back a fix can reach: 14 days.
const max_age = 336h

pub type Kind = out | strike | absent

pub type Change =
  | out(SignOut)    // They left then.
  | strike(Moment)  // That out time is a mistake.
  | absent(Moment)  // They didn't work that call.

// Why a fix was entered or disputed. It's shown in double quotes, and logged and saved for good.
pub type Reason = Text where is_reason(it)

fn is_reason(text: Str) -> Bool {
  1 <= text.size <= 200
    and text.chars.all(c => c != '"' and not c.is_unsafe_to_print())
    and not pins.may_be_in(text)
}

pub type Outcome = agreed | disputed | withdrawn

// Something that's done to a fix once it's entered: the person's answer, or the office's
// withdrawal.
pub data Step {
  outcome: Outcome,
  at: Moment,
  reason: Reason? = none,  // the person's, for a dispute
}

// `answer` and `withdrawn_at` are how its steps are saved. To read them, use `status` or `steps`.
pub data Fix {
  crew: CrewNumber,
  change: Change,
  entered_at: Moment,
  answer: Step? = none,          // its first step, even if that's a withdrawal
  reason: Reason? = none,        // the office's
  withdrawn_at: Moment? = none,  // its second step, which can only be a withdrawal
}

pub type NumberedFixes = List<(FixNumber, Fix)>

// A fix, with all that its line shows.
pub data FixEntry { number: FixNumber, fix: Fix, member: Member }

pub fn Change.kind(self) -> Kind {
  match self {
    :out(_) => :out
    :strike(_) => :strike
    :absent(_) => :absent
  }
}

// Returns its time, after any rounding.
pub fn Change.at(self) -> Moment {
  match self {
    :out(record) => record.out_at
    :strike(at) | :absent(at) => at
  }
}

pub fn Change.is_in_reach(self, now: Moment) -> Bool {
  // **A fix's time is before now, by at most 14 days.**
  claim result == (0 < now.micros() - @at().micros() <= 14 * 86_400_000_000)

  @at() < now and now - @at() <= max_age
}

pub spec fn Fix.without_reasons(self) -> Fix {
  Fix { ..self, reason: none, answer: @answer.map(answer => Step { ..answer, reason: none }) }
}

pub fn FixEntry.log(self, event: LogLine, reason: Reason? = none) {
  var fields: List<(LogLine, LogLine)> = [
    ("fix", "{@number}"),
    ("crew", "{@fix.crew}"),
    ("kind", "{@fix.change.kind().name}"),
    ("at", "{@fix.change.at()}"),
  ]
  if reason is some(text) { fields.push(("reason", "{text}")) }
  logging.info(event, fields)
}

// ## Where a fix stands

// A fix starts out waiting, and these are all the steps that it can take:
//
//   waiting       AGREE     agreed
//   waiting       DISPUTE   disputed_out if it's an OUT, and otherwise disputed_for_good
//   waiting       WITHDRAW  withdrawn
//   disputed_out  WITHDRAW  withdrawn
pub type Status =
  | waiting
  | agreed
  | disputed_out       // It goes on warning, since they may have left later still.
  | disputed_for_good  // It's a STRIKE or an ABSENT, and counts for nothing.
  | withdrawn

pub fn Fix.status(self) -> Status {
  first = @answer else return :waiting
  match first.outcome {
    :agreed => :agreed
    :withdrawn => :withdrawn
    :disputed if @withdrawn_at is not none => :withdrawn
    :disputed if @change is :out(_) => :disputed_out
    :disputed => :disputed_for_good
  }
}

// Returns the steps that it has taken, in order.
pub fn Fix.steps(self) -> List<Step> {
  first = @answer else return []
  at = @withdrawn_at else return [first]
  [first, Step { outcome: :withdrawn, at }]
}

pub fn Fix.take_step(edit self, step: Step) {
  match @status() {
    :waiting => @answer = step
    :disputed_out if step.outcome is :withdrawn => @withdrawn_at = step.at
    :disputed_out | :agreed | :disputed_for_good | :withdrawn => fail Refusal.fix_not_waiting
  }
}

// Whether a fix may be saved in place of `earlier`, which is none if it's new. The store checks
// `take_step` by this, so the two share no code but `status`.
pub fn Fix.may_replace(self, earlier: Fix?) -> Bool {
  was = earlier else return @answer is none and @withdrawn_at is none
  if was.status() is :disputed_out { return was == Fix { ..self, withdrawn_at: none } }
  was == Fix { ..self, answer: none }
}

pub fn Fix.is_waiting(self) -> Bool { @status() is :waiting }

// Whether the office can still withdraw it.
pub fn Fix.is_unsettled(self) -> Bool { @status() is :waiting | :disputed_out }

// Two OUTs are the same fix if they round to the same time.
pub fn Fix.is_waiting_for(self, change: Change) -> Bool {
  @is_waiting() and @change.kind() == change.kind() and @change.at() == change.at()
}

// ## What fixes amount to

// Which of someone's fixes are counted. A call is judged in each view, and each counts all that the
// one before it does.
pub type View =
  | unfixed              // None, to tell whether the agreed ones change a line.
  | agreed               // The agreed ones, which make the record. It's what is usually listed.
  | with_waiting_outs    // Waiting OUTs too, to tell whether a warning needs the disputed ones.
  | with_unsettled_outs  // Disputed OUTs too. It's listed as a warning, if it leaves them short.

// The changes that one person's fixes make in some view, each with its fix's number.
pub type Changes = List<(FixNumber, Change)>

pub fn Fix.counts_in(self, view: View) -> Bool {
  match @status() {
    :agreed => view is not :unfixed
    :waiting => @change is :out(_) and view is :with_waiting_outs | :with_unsettled_outs
    :disputed_out => view is :with_unsettled_outs
    :disputed_for_good | :withdrawn => false
  }
}

pub fn changes_in(own: NumberedFixes, view: View) -> Changes {
  own.filter_map(((number, fix)) => if fix.counts_in(view) { (number, fix.change) } else { none })
}

// Whether fix `number` comes after an out time. `source` is the OUT that entered that time, or none
// for the person's own sign-out. Their own comes before every fix, even one that was saved first.
// It's their own word, so no OUT for the same time displaces it, and it can't be entered anew, so
// any strike of that time means it.
pub fn comes_after(number: FixNumber, source: FixNumber?) -> Bool {
  number > (source else return true)
}

// Returns the first strike of an out time. A strike doesn't cover a later OUT, which enters that
// time anew.
pub fn struck_by(changes: Changes, at: Moment, source: FixNumber?) -> FixNumber? {
  // Fixes are numbered from 1, so in claims and specs, 0 puts their own sign-out first.
  claim (result is not none)
    == any n: FixNumber { n > (source else 0) and changes.has((n, :strike(at))) }

  changes.first_where(
    ((number, change)) => comes_after(number, source) and change == :strike(at)
  )?.0
}

pub fn is_absent(changes: Changes, call: Moment) -> Bool {
  claim result == any (_, change) in changes { change == :absent(call) }

  changes.any(((_, change)) => change is :absent(at) and at == call)
}

// An out time as OUTS shows it.
pub data OutTime {
  at: Moment,
  source: FixNumber?,  // none if it's the person's own sign-out
  struck_by: FixNumber?,
}

pub fn OutTime.counts(self) -> Bool { @struck_by is none }

// Returns someone's own out times along with those of their OUTs, in order of time and then of fix.
pub fn out_times(own: [Moment], changes: Changes) -> List<OutTime> {
  claim every at in own {
    any time in result { time.at == at and time.source is none }
  }

  var times = own.map(at => OutTime { at, source: none, struck_by: struck_by(changes, at, none) })
  for (number, change) in changes {
    :out(record) = change else continue
    at = record.out_at
    times.push(OutTime { at, source: number, struck_by: struck_by(changes, at, number) })
  }

  times.sorted_by(time => time.at)
}
