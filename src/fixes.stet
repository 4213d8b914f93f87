// The office's fixes to a person's records, which count once that person has agreed to them.
import logging
import ./crew { CrewNumber, Member }
import ./out_times { SignOut }

// A longer number might be someone's PIN, so it couldn't be shown.
pub type FixNumber = Int where 1 <= it <= 99_999

// How far back a fix can reach: 14 days.
const max_age = 336h

pub type Kind = out

pub type Change = out(SignOut)  // They left then.

pub type Outcome = agreed | disputed | withdrawn

pub data Answer { outcome: Outcome, at: Moment }

pub data Fix {
  crew: CrewNumber,
  change: Change,
  entered_at: Moment,
  answer: Answer? = none,  // none while it's waiting
}

// A fix, with all that its line shows.
pub data FixEntry { number: FixNumber, fix: Fix, member: Member }

pub fn Change.kind(self) -> Kind {
  match self {
    :out(_) => :out
  }
}

// Returns its time, after any rounding.
pub fn Change.at(self) -> Moment {
  match self {
    :out(record) => record.out_at
  }
}

pub fn Change.is_in_reach(self, now: Moment) -> Bool {
  // **A fix's time is before now, by at most 14 days.**
  claim result == (0 < now.micros() - @at().micros() <= 14 * 86_400_000_000)

  @at() < now and now - @at() <= max_age
}

pub fn Fix.is_waiting(self) -> Bool { @answer is none }

// Two OUTs are the same fix if they round to the same time.
pub fn Fix.is_waiting_for(self, change: Change) -> Bool {
  @is_waiting() and @change.kind() == change.kind() and @change.at() == change.at()
}

pub fn FixEntry.log(self, event: LogLine) {
  logging.info(event, [
    ("fix", "{@number}"),
    ("crew", "{@fix.crew}"),
    ("kind", "{@fix.change.kind().name}"),
    ("at", "{@fix.change.at()}"),
  ])
}
