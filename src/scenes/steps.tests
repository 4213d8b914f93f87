// What the scenes in this folder share. A scene runs the real main on a simulated network, disk and
// clock.
import random
import time
import server/scenarios { checkpoint, move_clock, power_loss, start }
import ../main

// ## Starting a server

// The clock starts just after 09:00 UTC on Monday 2027-03-01.
pub fn with_server(zone: Str = "UTC", scenario: fn()) {
  scenarios.run(
    main.main,
    settings: ["--listen", "127.0.0.1:8090", "OFFICE_PASSWORD=quiet on the set", "TZ={zone}"],
    scenario,
  )
}

// The same, with Ann and Bo in the camera department, and Cy in grip. Ann and Cy are heads.
pub fn with_crew(zone: Str = "UTC", scenario: fn()) {
  with_server(zone, () => {
    for member in ["1 111222 camera Ann", "2 222333 camera Bo", "3 333444 grip Cy"] {
      expect office("ADD {member}").starts_with("OK")
    }

    for head in [1, 3] { expect office("SET {head} HEAD yes").starts_with("OK") }
    scenario()
  })
}

// ## Taking a step

// Here and below, `at` is a UTC time in 2027, such as "03-01T19:02".
pub fn set_clock(at: Str, seconds: Int = 0) {
  wanted = time.parse("2027-{at}:{seconds.zero_pad(2)}Z") else panic("not a time")
  move_clock(wanted - Moment.from_ms(checkpoint().at))
}

// Sends a line on the named connection, which stays open. Returns the reply, less any greeting.
pub fn send(connection: Str, line: Str) -> Text {
  received = scenarios.write_bytes_until(connection, "{line}\n", 10s, reply => {
    reply.bytes().utf8_lossy().lines().any(it => it.starts_with("OK") or it.starts_with("ERR"))
  })

  received.bytes().utf8_lossy().lines().filter(it => not it.starts_with("Out Time")).join("\n")
}

// Sends a line on a connection that has just signed in as the office.
pub fn office(line: Str, connection: Str = "office") -> Text {
  expect send(connection, "OFFICE quiet on the set") == "OK Signed in as the office."
  send(connection, line)
}

// Sends a crew member's line at that time, on a new connection, and expects it to be accepted.
pub fn at_time(at: Str, line: Str) {
  set_clock(at)
  expect send("{at} {line}", line).starts_with("OK")
}

// Sends the office's line at that time.
pub fn office_at(at: Str, line: Str) -> Text {
  set_clock(at)
  office(line)
}

// Enters a fix for Bo, who agrees to it.
pub fn agree_to(fix: Str) {
  number = office("FIX 2 {fix}").words().list()[2]
  expect office("AGREE 2 222333 {number}").contains("; agreed ")
}

pub fn draw<T: Copy>(edit rng: random.Rng, choices: [T]) -> T { choices[rng.below(choices.size)] }

// ## Reading a list

// Returns how each line of a list of calls begins, as in "SHORT 1".
pub fn verdicts(command: Str) -> List<Text> {
  listed_lines(command).map(line => line.words().list()[..2].join(" "))
}

// Returns the number of each fix in a list of fixes.
pub fn fix_numbers(command: Str) -> List<Int> {
  listed_lines(command).map(line => {
    ["FIX", number, ..] = line.words().list() else panic("not a fix's line")
    number.to_int() else panic("not a fix's number")
  })
}

// Returns the lines before the reply's OK.
fn listed_lines(command: Str) -> List<Text> {
  lines = office(command).lines()
  expect lines.last() is some(last) and last.starts_with("OK")
  lines[..lines.size - 1].map(line => "{line}")
}

// Returns the line before the totals in the list of a date's calls.
pub fn last_call_line(date: Str = "2027-03-02", connection: Str = "office") -> Text {
  lines = office("CALLS {date}", connection).lines()
  lines[lines.size - 2]
}

// ## Failing

// Sends the line many times over, with a crash, a power failure or a bad disk at each step in turn.
// The power then fails, and `look` reads the restarted server, on a new connection. It has to find
// `kept`, or if the line wasn't confirmed, it may find `dropped`.
pub fn expect_kept_if_confirmed(
  connection: Str,
  line: Str,
  kept: Str,
  dropped: Str,
  look: fn() -> Text,
) {
  reply = simulate(() => send(connection, line))
  power_loss()
  start([])

  found = look()
  expect found == kept or (found == dropped and not reply.contains("OK"))
}

// ## Monday evenings to start from

// Ann signs out before camera's wrap at 19:30, Bo signs out after it, and Cy is still on set.
pub fn with_outs_around_the_wrap(scenario: fn()) {
  with_crew(() => {
    at_time("03-01T19:01", "1 111222")
    at_time("03-01T19:35", "WRAP 1 111222 19:30")
    at_time("03-01T20:01", "2 222333")
    scenario()
  })
}

// Bo is out on the hour, which is also camera's wrap, and it's now ten past. A line takes a moment
// to arrive, so here and elsewhere, an out time of 19:00 is sent at 18:59.
pub fn with_bo_out_at_the_wrap(hour: Int = 19, scenario: fn()) {
  with_crew(() => {
    at_time("03-01T{hour - 1}:59", "2 222333")
    at_time("03-01T{hour}:00", "WRAP 1 111222 {hour}:00")
    set_clock("03-01T{hour}:10")
    scenario()
  })
}

// Camera wraps at 19:00, and Bo, who hasn't signed out, is called for 07:00 on Tuesday.
pub fn with_bo_called_but_not_out(scenario: fn()) {
  with_crew(() => {
    at_time("03-01T19:00", "WRAP 1 111222 19:00")
    expect verdicts("CALL 2027-03-02 07:00 2") == ["UNKNOWN 2"]
    scenario()
  })
}

// ## Replies that several files expect

pub const wrong_pin = "ERR That crew number or PIN is wrong. Nothing was recorded."
pub const office_only = "ERR Only the office can do that. Sign in with OFFICE and its password."
pub const wrap_too_far = "ERR A wrap has to be within 24 hours of now."
pub const no_such_wrap = "ERR Your department has no wrap at that time to take back."
pub const already_out = "ERR That person already has that out time."

pub const nothing_to_strike =
  "ERR That person has no such out time left to strike. OUTS lists them."

pub const nothing_to_mark =
  "ERR That person has no such call left to mark absent. CALLS lists them."

pub const same_fix = "ERR The same fix is already waiting."
pub const no_such_fix = "ERR There's no fix with that number for you to answer or withdraw."
pub const not_waiting = "ERR That fix has already been answered or withdrawn."

pub const out_of_reach =
  "ERR A fix's time, after any rounding, has to be before now, by at most 14 days."

pub const bad_reason = "ERR A reason is up to 200 bytes of printable text, with no double quote, and no six digits in a row, which might be a PIN."

// Bo's line for a call at 07:00 on Tuesday, if he has no out time, is out at 19:00 or is out at
// 23:00.
pub const bo_unknown = "UNKNOWN 2 Bo (camera): call 07:00 UTC; rest from wrap Mon 2027-03-01 19:00 UTC to Tue 2027-03-02 05:00 UTC; no sign-out"
pub const bo_rested = "RESTED 2 Bo (camera): call 07:00 UTC; rest from sign-out Mon 2027-03-01 19:00 UTC to Tue 2027-03-02 05:00 UTC"
pub const bo_short = "SHORT 2 Bo (camera): call 07:00 UTC; rest from sign-out Mon 2027-03-01 23:00 UTC to Tue 2027-03-02 09:00 UTC"

// How the line of "FIX 2 OUT 2027-03-01 19:01" begins, if it's entered at 19:30.
pub const forgot =
  "FIX 1 for 2 Bo (camera): out Mon 2027-03-01 19:06 UTC; entered Mon 2027-03-01 19:30 UTC"
