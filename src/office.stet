// Carries out the office's commands.
import logging
import net
import time { Date, TimeOfDay }
import zone { Zone }
import server/account
import server/credentials
import server/saved_state
import ./call_sheet
import ./crew { CrewNumber, Detail, Member, Selection }
import ./fixes { Change, FixNumber, Kind, Reason }
import ./local_time
import ./out_times { SignOut }
import ./pins { Pin }
import ./protocol { OfficeCommand }
import ./refusal { Refusal }
import ./replies
import ./state { database, save, time_of, State }

// Shows that a connection has given the office's password.
pub check SignedIn {}

pub fn sign_in(socket: net.Conn, password: credentials.Password, office_hash: Str) -> SignedIn {
  match account.authenticate_conn(socket, password, name => some((name, office_hash, 0))) {
    :known(_) => {}
    :down | :failed(_) => fail Refusal.cannot_check
    :bad | :bad_with_reason(_) | :unknown | :expired => fail Refusal.wrong_password
  }

  logging.info("office signed in")
  SignedIn {}
}

// Returns the reply.
pub fn run(_signed_in: SignedIn, command: OfficeCommand, time_zone: Zone) -> Text {
  // **The reply to CALL or SHORT has a line for everyone who is short or unknown on that date.**
  claim if succeeds and command is :call(date, _, _) | :list_short(date) {
    any call_sheet.entries(records, listed) returned sheet {
      listed == date and is_current(records) and replies.warns_of_all(result, sheet, time_zone)
    }
  }

  // **A CALL that's accepted has been saved, for the date, the time and the people that it gave.**
  claim if succeeds and command is :call(_, _, _) { save returned _ and State.set_calls returned _ }
  claim before State.set_calls(_, day, at, who, now) {
    command is :call(date, time_of_day, selection)
      and day == date
      and at == local_time.readings(time_zone, date, time_of_day).0
      and identical(who, selection)
      and time_of returned now
  }

  // Its list is of the records after that save.
  claim before saved_state.Database<State>.state(_) {
    command is not :call(_, _, _) or save returned _
  }

  // Only CANCEL cancels calls, and only those that it names.
  claim before State.cancel_calls(_, day, who, now) {
    command is :cancel(date, selection)
      and day == date
      and identical(who, selection)
      and time_of returned now
  }

  // A detail changes for the person that the office named, from the time of the save.
  claim before State.set_detail(_, who, what, now) {
    command is :set(number, detail) and who == number and what == detail and time_of returned now
  }

  // **The office can't agree to a fix.**
  claim State.answer_fix never called

  // A FIX or a WITHDRAW that's accepted has been saved.
  claim if succeeds and command is :fix(..) { save returned _ and State.enter_fix returned _ }
  claim if succeeds and command is :withdraw(_) {
    save returned _ and State.withdraw_fix returned _
  }

  // **A fix is for the person that the office named, with the reason that it gave.**
  claim before State.enter_fix(_, who, _, _, why) {
    command is :fix(number, _, _, _, reason) and who == number and why == reason
  }

  match command {
    :add(number, pin, department, name) =>
      add(number, Member { name, department, pin_hash: pin.hash() })
    :set_pin(number, pin) => set_pin(number, pin)
    :set(number, detail) => set(number, detail)
    :list_crew => replies.crew_list(database.state().members.all().to_list())
    :list_outs(date) => list_outs(database.state(), date, time_zone)
    :call(date, time_of_day, selection) => call(date, time_of_day, selection, time_zone)
    :cancel(date, selection) => cancel(date, selection)
    :list_short(date) =>
      replies.short_list(call_sheet.entries(database.state(), date), date, time_zone)
    :list_calls(date) =>
      replies.call_list(call_sheet.entries(database.state(), date), date, time_zone)
    :fix(number, kind, date, time_of_day, reason) =>
      enter_fix(number, kind, date, time_of_day, reason, time_zone)
    :withdraw(number) => withdraw_fix(number, time_zone)
    :list_fixes(date) => list_fixes(database.state(), date, time_zone)
    :list_unsettled_fixes =>
      replies.fix_list(database.state().fixes_where(fix => fix.is_unsettled()), time_zone)
  }
}

fn add(number: CrewNumber, member: Member) -> Text {
  save((state, _) => state.add_member(number, member))
  logging.info("member added", [("crew", "{number}")])
  replies.member_added(number, member)
}

fn set_pin(number: CrewNumber, pin: Pin) -> Text {
  pin_hash = pin.hash()
  save((state, _) => state.set_pin_hash(number, pin_hash))
  logging.info("PIN changed", [("crew", "{number}")])
  replies.pin_changed(number)
}

fn set(number: CrewNumber, detail: Detail) -> Text {
  member = save((state, now) => state.set_detail(number, detail, now))
  description = replies.describe(number, member)
  logging.info("member changed", [("crew", "{number}"), ("now", "{description}")])
  replies.member_changed(description)
}

fn list_outs(state: State, date: Date, time_zone: Zone) -> Text {
  (start, end) = local_time.span_of(time_zone, date)
  members = state.members.all().to_list()
  replies.outs_list(members, date, time_zone, number => state.out_times(number, start, end))
}

fn call(date: Date, time_of_day: TimeOfDay, selection: Selection, time_zone: Zone) -> Text {
  // When the clocks change, the earlier reading is the one that doesn't overstate anyone's rest.
  (at, _) = local_time.readings(time_zone, date, time_of_day)

  called = save((state, now) => state.set_calls(date, at, selection, now))
  logging.info("calls entered", [("at", "{at}"), ("people", "{called}")])

  sheet = call_sheet.entries(database.state(), date)
  replies.calls_entered(called, at, sheet, date, time_zone)
}

fn cancel(date: Date, selection: Selection) -> Text {
  canceled = save((state, now) => state.cancel_calls(date, selection, now))
  logging.info("calls canceled", [("date", "{date}"), ("people", "{canceled.count}")])
  replies.calls_canceled(canceled, date)
}

fn enter_fix(
  number: CrewNumber,
  kind: Kind,
  date: Date,
  time_of_day: TimeOfDay,
  reason: Reason?,
  time_zone: Zone,
) -> Text {
  // When the clocks change, the later reading is the one that doesn't overstate anyone's rest.
  (earlier, later) = local_time.readings(time_zone, date, time_of_day)
  readings: List<Change> = match kind {
    :out => [:out(SignOut(later, time_zone.offset_at(later).seconds))]
    :strike => [:strike(later), :strike(earlier)]
    :absent => [:absent(later), :absent(earlier)]
  }

  entry = save((state, now) => state.enter_fix(number, readings, now, reason))
  entry.log("fix entered", reason)
  replies.fix_saved(entry, time_zone)
}

fn withdraw_fix(number: FixNumber, time_zone: Zone) -> Text {
  entry = save((state, now) => state.withdraw_fix(number, now))
  entry.log("fix withdrawn")
  replies.fix_saved(entry, time_zone)
}

fn list_fixes(state: State, date: Date, time_zone: Zone) -> Text {
  (start, end) = local_time.span_of(time_zone, date)
  replies.fix_list(state.fixes_where(fix => start <= fix.change.at() < end), time_zone)
}

// Whether this command read these records from the store.
spec fn is_current(records: State) -> Bool {
  any saved_state.Database<State>.state(_) returned saved { identical(saved.value, records) }
}
