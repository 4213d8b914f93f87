// Carries out the commands that crew members give with their PINs.
import logging
import net
import time { Date, TimeOfDay }
import zone { Zone }
import server/rate
import server/saved_state
import ./crew { CrewNumber, Department }
import ./fixes { FixNumber, Reason }
import ./local_time
import ./out_times { SignOut }
import ./pins { Pin, RightPin }
import ./protocol { CrewCommand }
import ./refusal { Refusal }
import ./replies
import ./state { database, save, State }

// Every wrap is kept, so each head has a quota, which WRAP and UNWRAP share.
const wrap_quota = rate.Rate { name: "wraps", n: 100, per: 24h, burst: 100 }

// Returns the reply.
pub fn run(
  socket: net.Conn,
  number: CrewNumber,
  pin: Pin,
  command: CrewCommand,
  time_zone: Zone,
) -> Text {
  // **A wrong PIN changes no record.**
  claim before saved_state.Database.change(_, _, _) { pins.Pin.check(number: number) returned _ }

  // **A command that's accepted has been saved,** unless it only asks for a list.
  claim if succeeds and command is not :list_own_fixes {
    save returned _ and match command {
      :sign_out => State.sign_out returned _
      :wrap(_, _) => State.post_wrap returned _
      :unwrap(_, _) => State.take_back_wrap returned _
      :answer(..) => State.answer_fix returned _
      :list_own_fixes => true
    }
  }

  // **A sign-out is this person's, for the time on the clock as the command began.**
  claim before State.sign_out(_, signer, record) {
    command is :sign_out
      and signer.number == number
      and read_clock returned record.signed_at
      and record.is_rounded_for(time_zone.offset_at(record.signed_at).seconds)
  }

  // **A wrap is this person's, for the time that they gave.**
  claim before State.post_wrap(_, signer, at, posted_at) {
    command is :wrap(date, time_of_day)
      and signer.number == number
      and read_clock returned posted_at
      and is_given_time(at, date, time_of_day, posted_at, time_zone)
  }

  // **So is one that's taken back.**
  claim before State.take_back_wrap(_, signer, at, taken_back_at) {
    command is :unwrap(date, time_of_day)
      and signer.number == number
      and read_clock returned taken_back_at
      and is_given_time(at, date, time_of_day, taken_back_at, time_zone)
  }

  // **An answer is this person's, to the fix that they named, and agrees only if they did.** It
  // has the reason that they gave.
  claim before State.answer_fix(_, signer, answered, is_agreed, _, why) {
    command is :answer(fix, agrees, reason)
      and signer.number == number
      and answered == fix
      and is_agreed == agrees
      and why == reason
  }

  // The clock is read first, since checking a PIN may mean waiting in a queue.
  claim before read_clock { pins.Pin.check never called }

  now = read_clock()
  pin_hash = database.state().members.get(number)?.pin_hash
  signer = pin.check(socket, number, pin_hash)
  match command {
    :sign_out => sign_out(signer, now, time_zone)
    :wrap(date, time_of_day) =>
      post_wrap(signer, wrap_time(date, time_of_day, now, time_zone), now, time_zone)
    :unwrap(date, time_of_day) =>
      take_back_wrap(signer, wrap_time(date, time_of_day, now, time_zone), now, time_zone)
    :list_own_fixes => replies.fix_list(database.state().fixes_to_answer(signer), time_zone)
    :answer(fix, agrees, reason) => answer_fix(signer, fix, agrees, reason, time_zone)
  }
}

// The log reads the clock too, so this tells `run`'s own reading apart for its claims.
fn read_clock() -> Moment {
  claim Clock.now returned result

  Clock.now()
}

fn sign_out(signer: RightPin, now: Moment, time_zone: Zone) -> Text {
  record = SignOut(now, time_zone.offset_at(now).seconds)
  (member, waiting) =
    save((state, _) => (state.sign_out(signer, record), state.fixes_to_answer(signer).size))
  logging.info("signed out", [("crew", "{signer.number}"), ("out_at", "{record.out_at}")])
  replies.signed_out(signer.number, member, record.out_at, waiting, time_zone)
}

fn answer_fix(
  signer: RightPin,
  number: FixNumber,
  agrees: Bool,
  reason: Reason?,
  time_zone: Zone,
) -> Text {
  entry = save((state, now) => state.answer_fix(signer, number, agrees, now, reason))
  entry.log(if agrees { "fix agreed" } else { "fix disputed" }, reason)
  replies.fix_saved(entry, time_zone)
}

fn wrap_time(date: Date?, time_of_day: TimeOfDay, now: Moment, time_zone: Zone) -> Moment {
  // When the clocks change, the later reading is the one that doesn't overstate anyone's rest.
  match date {
    some(given) => local_time.readings(time_zone, given, time_of_day).1
    none => local_time.nearest(time_zone, time_of_day, now)
  }
}

fn post_wrap(signer: RightPin, at: Moment, now: Moment, time_zone: Zone) -> Text {
  spend_wrap_quota(signer)
  posted = save((state, _) => state.post_wrap(signer, at, now))
  log_wrap("wrap posted", signer, posted.department, at)
  replies.wrap_posted(posted, at, time_zone)
}

fn take_back_wrap(signer: RightPin, at: Moment, now: Moment, time_zone: Zone) -> Text {
  spend_wrap_quota(signer)
  department = save((state, _) => state.take_back_wrap(signer, at, now))
  log_wrap("wrap taken back", signer, department, at)
  replies.wrap_taken_back(department, at, time_zone)
}

fn spend_wrap_quota(signer: RightPin) {
  if not rate.spend(wrap_quota, "{signer.number}", 1) { fail Refusal.too_many_wraps }
}

fn log_wrap(event: LogLine, signer: RightPin, department: Department, at: Moment) {
  logging.info(event, [("crew", "{signer.number}"), ("department", "{department}"), ("at", "{at}")])
}

spec fn is_given_time(
  at: Moment,
  date: Date?,
  time_of_day: TimeOfDay,
  now: Moment,
  time_zone: Zone,
) -> Bool {
  at == match date {
    some(given) => local_time.readings(time_zone, given, time_of_day).1
    none => local_time.nearest(time_zone, time_of_day, now)
  }
}
