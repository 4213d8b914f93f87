// The office's fixes to a person's records, which count once that person has agreed to them.
import logging
import ./crew { CrewNumber, Member }
import ./out_times { SignOut }
import ./pins

// A longer number might be someone's PIN, so it couldn't be shown.
pub type FixNumber = Int where 1 <= it <= 99_999

// How far back a fix can reach: 14 days.
const max_age = 336h

pub type Kind = out | strike | absent

pub type Change =
  | out(SignOut)    // They left then.
  | strike(Moment)  // That out time is a mistake.
  | absent(Moment)  // They didn't work that call.

// Why a fix was entered or disputed. It's shown in double quotes, and logged and saved for good.
pub type Reason = Text where is_reason(it)

fn is_reason(text: Str) -> Bool {
  1 <= text.size <= 200
    and text.chars.all(c => c != '"' and not c.is_unsafe_to_print())
    and not pins.may_be_in(text)
}

pub type Outcome = agreed | disputed | withdrawn

pub data Answer {
  outcome: Outcome,
  at: Moment,
  reason: Reason? = none,  // the person's, for a dispute
}

pub data Fix {
  crew: CrewNumber,
  change: Change,
  entered_at: Moment,
  answer: Answer? = none,        // none while it's waiting
  reason: Reason? = none,        // the office's
  withdrawn_at: Moment? = none,  // for an OUT that was withdrawn after it was disputed
}

// A fix, with all that its line shows.
pub data FixEntry { number: FixNumber, fix: Fix, member: Member }

pub fn Change.kind(self) -> Kind {
  match self {
    :out(_) => :out
    :strike(_) => :strike
    :absent(_) => :absent
  }
}

// Returns its time, after any rounding.
pub fn Change.at(self) -> Moment {
  match self {
    :out(record) => record.out_at
    :strike(at) | :absent(at) => at
  }
}

pub fn Change.is_in_reach(self, now: Moment) -> Bool {
  // **A fix's time is before now, by at most 14 days.**
  claim result == (0 < now.micros() - @at().micros() <= 14 * 86_400_000_000)

  @at() < now and now - @at() <= max_age
}

pub fn Fix.is_waiting(self) -> Bool { @answer is none }

// A disputed OUT goes on warning until it's withdrawn, since they may have left later still.
pub fn Fix.is_in_dispute(self) -> Bool {
  @change is :out(_) and @answer?.outcome == :disputed and @withdrawn_at is none
}

// Whether the office can still withdraw it.
pub fn Fix.is_unsettled(self) -> Bool { @is_waiting() or @is_in_dispute() }

// Two OUTs are the same fix if they round to the same time.
pub fn Fix.is_waiting_for(self, change: Change) -> Bool {
  @is_waiting() and @change.kind() == change.kind() and @change.at() == change.at()
}

pub spec fn Fix.without_reasons(self) -> Fix {
  Fix { ..self, reason: none, answer: @answer.map(answer => Answer { ..answer, reason: none }) }
}

pub fn FixEntry.log(self, event: LogLine, reason: Reason? = none) {
  var fields: List<(LogLine, LogLine)> = [
    ("fix", "{@number}"),
    ("crew", "{@fix.crew}"),
    ("kind", "{@fix.change.kind().name}"),
    ("at", "{@fix.change.at()}"),
  ]
  if reason is some(text) { fields.push(("reason", "{text}")) }
  logging.info(event, fields)
}

// ## What fixes amount to

// Which of someone's fixes are counted.
pub type View = unfixed | agreed | with_waiting_outs | with_unsettled_outs

// The changes that one person's fixes make in some view, each with its fix's number.
pub type Changes = List<(FixNumber, Change)>

pub fn Fix.counts_in(self, view: View) -> Bool {
  match view {
    :unfixed => false
    :agreed => @answer?.outcome == :agreed
    :with_waiting_outs => @answer?.outcome == :agreed or (@is_waiting() and @change is :out(_))
    :with_unsettled_outs => @answer?.outcome == :agreed or (@is_unsettled() and @change is :out(_))
  }
}

// Returns the first strike of an out time. `source` is the OUT that entered it, or none for the
// person's own sign-out. A strike doesn't cover a later OUT, which enters that time anew.
pub fn struck_by(changes: Changes, at: Moment, source: FixNumber?) -> FixNumber? {
  claim (result is not none)
    == any n: FixNumber { n > (source else 0) and changes.has((n, :strike(at))) }

  changes.first_where(((number, change)) => number > (source else 0) and change == :strike(at))?.0
}

pub fn is_absent(changes: Changes, call: Moment) -> Bool {
  claim result == any (_, change) in changes { change == :absent(call) }

  changes.any(((_, change)) => change is :absent(at) and at == call)
}

// An out time as OUTS shows it.
pub data OutTime {
  at: Moment,
  source: FixNumber?,  // none if it's the person's own sign-out
  struck_by: FixNumber?,
}

pub fn OutTime.counts(self) -> Bool { @struck_by is none }

// Returns someone's own out times along with those of their OUTs, in order of time and then of fix.
pub fn out_times(own: [Moment], changes: Changes) -> List<OutTime> {
  claim every at in own {
    any time in result { time.at == at and time.source is none }
  }

  var times = own.map(at => OutTime { at, source: none, struck_by: struck_by(changes, at, none) })
  for (number, change) in changes {
    :out(record) = change else continue
    at = record.out_at
    times.push(OutTime { at, source: number, struck_by: struck_by(changes, at, number) })
  }

  times.sorted_by(time => time.at)
}
