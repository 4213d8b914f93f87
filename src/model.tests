// A slow, plain version of the server, which scenes/against_model.tests compares with the real one.
// It follows SPEC.md, README.md and NOTES.md, and mustn't call the server's code. Times are seconds
// on the local clock since 1970, and any time in a day stands for that day.
import zone

pub const zone_name: Str = "NPT"

pub const minute = 60
pub const hour = 3_600
pub const day_length = 86_400

pub data Person {
  number: Int,
  pin: Int,
  department: Text,
  rest_tenths: Int = 100,
  is_head: Bool = false,
  is_active: Bool = true,
}

pub data Out {
  number: Int,
  real: Int,
  rounded: Int,
  department: Text,
  fix: Int? = none,
  struck_by: Int? = none,
}

pub data Wrap { department: Text, at: Int, posted_at: Int }
pub data Call { number: Int, at: Int, is_absent: Bool = false }

// Whatever its kind, a fix holds its person and its time as an OUT would.
pub data Fix {
  kind: Text,
  out: Out,
  entered_at: Int,
  remark: Text,
  status: Text = "waiting",
  is_in_dispute: Bool = false,  // true for an OUT, from its dispute until it's withdrawn
}

pub data Model {
  now: Int,
  people: List<Person> = [],
  versions: List<(Int, Person)> = [],  // each person as each SET left them, and when that was
  outs: List<Out> = [],
  wraps: List<Wrap> = [],
  calls: List<Call> = [],
  fixes: List<Fix> = [],
}

pub fn date_of(at: Int) -> Text { zone.format("%F", Moment.from_seconds(at)) }

pub fn clock_of(at: Int) -> Text { zone.format("%H:%M", Moment.from_seconds(at)) }

fn show(at: Int) -> Text {
  "{zone.format("%a %F %H:%M", Moment.from_seconds(at))} {zone_name}"
}

fn are_same_day(one: Int, other: Int) -> Bool { one / day_length == other / day_length }

fn next_tenth(at: Int) -> Int {
  var rounded = at
  while rounded % (6 * minute) != 0 { rounded += 1 }
  rounded
}

fn Person.who(self) -> Text { "{@number} Pat ({@department})" }

fn Person.is_named(self, who: [Text]) -> Bool {
  who.has("all") or who.has(@department) or who.has("{@number}")
}

fn Call.is_for(self, person: Person, day: Int) -> Bool {
  @number == person.number and are_same_day(@at, day)
}

// For a time before they were added, it's their first version.
fn Model.as_at(self, person: Person, at: Int) -> Person {
  own = @versions.filter(((_, it)) => it.number == person.number)
  own.last_where(((since, _)) => since <= at)?.1 else own[0].1
}

// ## Commands
// Each returns the reply that the server should send.

pub fn Model.set(edit self, person: Person) -> Text {
  @people[person.number - 1] = person
  @versions.push((@now, person))
  rest = "rest {person.rest_tenths / 10}.{person.rest_tenths % 10} h"
  head = if person.is_head { ", head" } else { "" }
  "OK {person.who()}, {rest}{head}{if person.is_active { "" } else { ", not active" }}"
}

pub fn Model.sign_out(edit self, person: Person, pin: Int) -> Text {
  if pin_refusal(person, pin) is some(refusal) { return refusal }
  rounded = next_tenth(@now)
  if not @outs.any(out => out.number == person.number and out.rounded == rounded) {
    @outs.push(Out { number: person.number, real: @now, rounded, department: person.department })
  }

  reminder = match @waiting_for(person).size {
    0 => ""
    1 => " You have 1 fix to answer. See MINE."
    count => " You have {count} fixes to answer. See MINE."
  }

  "OK {person.who()} is out at {show(rounded)}.{reminder}"
}

pub fn Model.wrap(edit self, person: Person, pin: Int, at: Int) -> Text {
  if pin_refusal(person, pin) is some(refusal) { return refusal }
  if not person.is_head { return "ERR Only a department's head can post its wrap." }
  if at > @now + 2 * hour {
    return "ERR A wrap can't be more than 2 hours ahead of now. An earlier wrap may need its date."
  }

  if (at - @now).abs() > 24 * hour { return "ERR A wrap has to be within 24 hours of now." }
  if @uncorrected_wraps(person.department, @now).any(other => at + 12 * hour < other <= @now) {
    return "ERR A later day's wrap has already been posted."
  }

  stood = @uncorrected_wraps(person.department, @now)
  @wraps.push(Wrap { department: person.department, at, posted_at: @now })
  standing = @uncorrected_wraps(person.department, @now)
  gone = stood.filter(time => not standing.has(time)).sorted().map(time => show(time))
  note = if gone.is_empty() { "" } else { " It replaces {gone.join(" and ")}." }
  "OK The wrap for {person.department} is {show(at)}.{note}"
}

// The model simply forgets the posts, so it goes on as if they had never been made.
pub fn Model.unwrap(edit self, person: Person, pin: Int, at: Int) -> Text {
  if pin_refusal(person, pin) is some(refusal) { return refusal }
  if not person.is_head { return "ERR Only a department's head can post its wrap." }
  if (at - @now).abs() > 24 * hour { return "ERR A wrap has to be within 24 hours of now." }
  kept = @wraps.filter(wrap => wrap.department != person.department or wrap.at != at)
  if kept.size == @wraps.size {
    return "ERR Your department has no wrap at that time to take back."
  }

  @wraps = kept
  "OK Took back the wrap for {person.department} at {show(at)}."
}

const wrong_pin = "ERR That crew number or PIN is wrong. Nothing was recorded."

fn pin_refusal(person: Person, pin: Int) -> Text? {
  if pin != person.pin { return wrong_pin }
  if person.is_active { none } else { "ERR That person is no longer on the crew." }
}

pub fn Model.call(edit self, at: Int, who: [Text]) -> Text {
  if at < @now {
    return "ERR That call time has already passed. Check the date."
  }

  if @naming_refusal(who) is some(refusal) { return refusal }
  if @people.any(person => who.has("{person.number}") and not person.is_active) {
    return "ERR That person is no longer on the crew."
  }

  called = @people.filter(person => person.is_active and person.is_named(who))
  for person in called {
    @calls.retain(call => call.at < @now or not call.is_for(person, at))
    @calls.push(Call { number: person.number, at })
  }

  @list_calls(at, with_rested: false, preface: "Called {called.size} for {show(at)}. ")
}

pub fn Model.cancel(edit self, day: Int, who: [Text]) -> Text {
  if @naming_refusal(who) is some(refusal) { return refusal }
  named = @calls.filter(call => {
    @people.any(person => person.is_named(who) and call.is_for(person, day))
  })

  canceled = named.filter(call => call.at >= @now)
  @calls.retain(call => not canceled.has(call))
  noun = if canceled.size == 1 { "call" } else { "calls" }
  note = if canceled.size < named.size { " Calls that have passed stay on record." } else { "" }
  "OK Canceled {canceled.size} {noun} on {date_of(day)}.{note}"
}

fn Model.naming_refusal(self, who: [Text]) -> Text? {
  unmatched = who.filter(word => not @people.any(person => person.is_named([word])))
  if unmatched.any(word => word[0].is_digit()) { return "ERR Nobody has that crew number." }
  if unmatched.is_empty() { none } else { "ERR Nobody is in that department." }
}

pub fn Model.list_outs(self, day: Int) -> Text {
  var reply = "", count = 0
  for person in @people {
    outs = @outs.filter(out => out.number == person.number and are_same_day(out.rounded, day))
    if outs.is_empty() { continue }
    times = outs.sorted_by(out => out.rounded).map(out => {
      source = out.fix.map(fix => " (fix {fix})") else ""
      mark = out.struck_by.map(fix => " (struck by fix {fix})") else ""
      "{clock_of(out.rounded)} {zone_name}{source}{mark}"
    })

    reply += "OUT {person.who()}: {times.join(", ")}\n"
    if outs.any(out => out.struck_by is none) { count += 1 }
  }

  "{reply}OK {count} signed out on {date_of(day)}."
}

pub fn Model.list_calls(self, day: Int, with_rested: Bool, preface: Str = "") -> Text {
  lines = @people.flat_map(person => {
    calls = @calls.filter(call => call.is_for(person, day))
    calls.sorted_by(call => call.at).map(call => @line(person, call))
  })

  shown = lines.filter(line => with_rested or not line.starts_with("RESTED")).join("")
  totals = ["short", "unknown", "rested"].map(verdict => {
    "{lines.count(line => line.lower_ascii().starts_with(verdict))} {verdict}"
  })

  "{shown}OK {preface}On {date_of(day)}: {totals.join(", ")}."
}

// ## Fixes

const bad_reason = "ERR A reason is up to 200 bytes of printable text, with no double quote, and no six digits in a row, which might be a PIN."

// Returns what the rest of a command adds to a fix's line, or none if it can't be kept.
fn remark_for(typed: Str) -> Text? {
  var reason = typed.replace("\t", " ")
  while reason.contains("  ") { reason = reason.replace("  ", " ") }
  kept = reason.trim()
  if kept.is_empty() { return "" }

  shape = kept.bytes.map(byte => if '0' <= byte <= '9' { "9" } else { "x" }).join("")
  has_bad_byte = kept.bytes.any(byte => byte < ' ' or byte == '"')
  if kept.size > 200 or has_bad_byte or shape.contains("999999") { return none }
  " \"{kept}\""
}

fn begins_with_am_or_pm(typed: Str) -> Bool {
  var bare = typed.lower_ascii()
  for mark in [".", ";", ":", "\\", "\""] { bare = bare.replace(mark, "") }
  bare.words().first() is some("am" | "pm")
}

pub fn Model.fix(edit self, person: Person, kind: Str, given: Int, reason: Str) -> Text {
  if begins_with_am_or_pm(reason) {
    return "ERR Write a time on the 24-hour clock, as in 07:00 or 19:30."
  }

  remark = remark_for(reason) else return bad_reason
  at = if kind == "out" { next_tenth(given) } else { given }
  if at >= @now or at < @now - 14 * day_length {
    return "ERR A fix's time, after any rounding, has to be before now, by at most 14 days."
  }

  is_out = @outs.any(it => it.number == person.number and it.rounded == at and it.struck_by is none)
  if kind == "out" and is_out { return "ERR That person already has that out time." }
  if kind == "strike" and not is_out {
    return "ERR That person has no such out time left to strike. OUTS lists them."
  }

  if kind == "absent" and not @calls.has(Call { number: person.number, at }) {
    return "ERR That person has no such call left to mark absent. CALLS lists them."
  }

  if @waiting_for(person).any(fix => fix.kind == kind and fix.out.rounded == at) {
    return "ERR The same fix is already waiting."
  }

  out = Out {
    number: person.number,
    real: given,
    rounded: at,
    department: @as_at(person, given).department,
    fix: @fixes.size + 1,
  }

  fix = Fix { kind, out, entered_at: @now, remark }
  @fixes.push(fix)
  "OK {@fix_line(fix)}"
}

const no_such_fix = "ERR There's no fix with that number for you to answer or withdraw."

pub fn Model.answer(
  edit self,
  person: Person,
  pin: Int,
  number: Int,
  outcome: Str,
  reason: Str = "",
) -> Text {
  remark = remark_for(reason) else return bad_reason
  if pin != person.pin { return wrong_pin }
  if @fixes.get(number - 1)?.out.number != person.number { return no_such_fix }
  @close(number, outcome, remark)
}

// The model marks its records as a fix is agreed, where the server works them out for each list.
pub fn Model.close(edit self, number: Int, outcome: Str, remark: Str = "") -> Text {
  fix = @fixes.get(number - 1) else return no_such_fix
  if fix.status == "waiting" {
    @fixes[number - 1].status = "{outcome} {show(@now)}{remark}"
  } else if fix.is_in_dispute and outcome == "withdrawn" {
    @fixes[number - 1].status += "; withdrawn {show(@now)}"
  } else {
    return "ERR That fix has already been answered or withdrawn."
  }

  @fixes[number - 1].is_in_dispute = fix.kind == "out" and outcome == "disputed"

  (who, at) = (fix.out.number, fix.out.rounded)
  match "{outcome} {fix.kind}" {
    "agreed out" => @outs.push(fix.out)
    "agreed strike" => {
      for edit out in @outs { out.strike(who, at, number) }
      for edit earlier in @fixes[..number - 1] { earlier.out.strike(who, at, number) }
    }
    "agreed absent" => for edit call in @calls {
      if call.number == who and call.at == at { call.is_absent = true }
    }
    else => {}
  }

  "OK {@fix_line(@fixes[number - 1])}"
}

fn Out.strike(edit self, who: Int, at: Int, fix: Int) {
  if @number == who and @rounded == at and @struck_by is none { @struck_by = fix }
}

pub fn Model.mine(self, person: Person, pin: Int) -> Text {
  if pin == person.pin { @listing(@waiting_for(person)) } else { wrong_pin }
}

pub fn Model.list_fixes(self, day: Int) -> Text {
  @listing(@fixes.filter(fix => are_same_day(fix.out.rounded, day)))
}

pub fn Model.list_unsettled(self) -> Text {
  @listing(@fixes.filter(fix => fix.status == "waiting" or fix.is_in_dispute))
}

pub fn Model.waiting_for(self, person: Person) -> List<Fix> {
  @fixes.filter(fix => fix.out.number == person.number and fix.status == "waiting")
}

fn Model.listing(self, fixes: [Fix]) -> Text {
  lines = fixes.map(fix => "{@fix_line(fix)}\n").join("")
  "{lines}OK {fixes.size} {if fixes.size == 1 { "fix" } else { "fixes" }}."
}

fn Model.fix_line(self, fix: Fix) -> Text {
  number = fix.out.fix else panic("a fix has a number")
  head = "FIX {number} for {@people[fix.out.number - 1].who()}"
  entered = "entered {show(fix.entered_at)}{fix.remark}"
  "{head}: {fix.kind} {show(fix.out.rounded)}; {entered}; {fix.status}"
}

// ## Rest

fn Model.line(self, person: Person, call: Call) -> Text {
  worked = @calls.filter(it => not it.is_absent)
  unstruck = @outs.filter(out => out.struck_by is none)
  waiting = @waiting_for(person).filter(fix => fix.kind == "out").map(fix => fix.out)
  disputed = @fixes.filter(fix => fix.is_in_dispute and fix.out.struck_by is none).map(it => it.out)

  unfixed = @judge(person, call.at, @calls, @outs.filter(out => out.fix is none))
  agreed = @judge(person, call.at, worked, unstruck)
  with_waiting = @judge(person, call.at, worked, unstruck + waiting)
  warned = @judge(person, call.at, worked, unstruck + waiting + disputed)

  var line = if agreed == unfixed { agreed } else { "{agreed}; fixed" }
  if warned != agreed and warned.starts_with("SHORT") {
    line = if warned == with_waiting { "{warned}; fix waiting" } else { "{warned}; fix disputed" }
  }

  if call.is_absent { "{line}; absent\n" } else { "{line}\n" }
}

fn Model.judge(self, person: Person, call: Int, calls: [Call], all_outs: [Out]) -> Text {
  previous =
    calls.filter(it => it.number == person.number and it.at < call).map(it => it.at).max() else 0
  var outs = all_outs
    .filter(out => out.number == person.number and out.real <= call)
    .sorted_by(out => (out.rounded, out.fix else 0))
  outs.dedup_by(out => out.rounded)  // Of repeats within a tenth, the first counts.
  ended_day = outs.last_where(out => out.real > previous)
  wraps = @uncorrected_wraps(ended_day?.department else person.department, call)

  var missing = ""
  if ended_day is none { missing += "; no sign-out" }
  out_time = outs.last()?.rounded else 0
  if not wraps.any(at => at > previous and at >= out_time - 12 * hour) { missing += "; no wrap" }

  var verdict = if missing.is_empty() { "RESTED" } else { "UNKNOWN" }, rest = ""
  if (outs.map(out => out.rounded) + wraps).max() is some(start) {
    end = start + @as_at(person, call).rest_tenths * 6 * minute
    source = if outs.any(out => out.rounded == start) { "sign-out" } else { "wrap" }
    rest = "; rest from {source} {show(start)} to {show(end)}"
    if call < end { verdict = "SHORT" }
  }

  "{verdict} {person.who()}: call {clock_of(call)} {zone_name}{rest}{missing}"
}

// Replays the posts, and has each one cross out those that it corrects.
fn Model.uncorrected_wraps(self, department: Str, by: Int) -> List<Int> {
  var times = List<Int>()
  for wrap in @wraps {
    if wrap.department != department or (wrap.at > by and wrap.posted_at > by) { continue }
    times.retain(at => (at - wrap.at).abs() > 12 * hour)
    times.push(wrap.at)
  }

  times
}
