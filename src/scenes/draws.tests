// Draws random commands for against_model.tests. Each is given to the plain model as it's drawn.
import random
import ../model { clock_of, date_of, day_length, hour, minute, Model, Person }
import ./steps { draw }

pub const departments: List<Text> = ["camera", "grip"]

// ## Times

// The clock often stops within a few minutes of a call, since that's where rounding matters.
pub fn draw_next_time(edit rng: random.Rng, plain: Model) -> Int {
  next_call = plain.calls.map(call => call.at).filter(at => at > plain.now).min()
  if next_call is some(at) and at - plain.now < 8 * hour and rng.below(3) == 0 {
    return max(plain.now, at + 30 - rng.below(5) * minute)
  }

  plain.now + draw(edit rng, [0, 0, 1, 1, 2, 3, 17, 60, 130, 300]) * minute
}

// Returns a time within a minute of one of the gaps after `start`, or else any time that's between
// `from` and 26 hours from now.
fn draw_time(edit rng: random.Rng, plain: Model, start: Int?, gaps: [Int], from: Int) -> Int {
  if start is some(at) and rng.below(2) == 0 {
    return at + draw(edit rng, gaps) + (rng.below(3) - 1) * minute
  }

  plain.now - 30 + from * hour + rng.below((26 - from) * 60) * minute
}

// ## Sign-outs, wraps, calls and the crew

// Gives the model a random command. Returns its line, and the model's reply.
pub fn draw_command(edit rng: random.Rng, edit plain: Model) -> (Text, Text) {
  person = draw(edit rng, plain.people)
  pin = if rng.below(12) == 0 { draw(edit rng, [111_001, 111_002]) } else { person.pin }
  day = plain.now + draw(edit rng, [-1, 0, 0, 1]) * day_length
  match rng.below(24) {
    0..=4 => ("{person.number} {pin}", plain.sign_out(person, pin))
    5..=6 => {
      at = plain.now - 30 + (rng.below(1_440) - 719) * minute
      ("WRAP {person.number} {pin} {clock_of(at)}", plain.wrap(person, pin, at))
    }
    7..=8 => {
      (start, gaps) = draw(edit rng, [
        (plain.wraps.last()?.at, [-12 * hour, 12 * hour]),
        (plain.outs.last()?.rounded, [-12 * hour, 0]),
        (some(plain.now - 30), [-24 * hour, 2 * hour]),
      ])
      at = draw_time(edit rng, plain, start, gaps, from: -26)
      ("WRAP {person.number} {pin} {date_of(at)} {clock_of(at)}", plain.wrap(person, pin, at))
    }
    9..=12 => {
      start = draw(edit rng, [plain.outs.last()?.rounded, plain.wraps.last()?.at])
      at = draw_time(edit rng, plain, start, [person.rest_tenths * 6 * minute], from: -1)
      who = draw_who(edit rng)
      ("CALL {date_of(at)} {clock_of(at)} {who.join(" ")}", plain.call(at, who))
    }
    13 => {
      who = draw_who(edit rng)
      ("CANCEL {date_of(day)} {who.join(" ")}", plain.cancel(day, who))
    }
    14 => ("OUTS {date_of(day)}", plain.list_outs(day))
    15 => ("SHORT {date_of(day)}", plain.list_calls(day, with_rested: false))
    16..=17 => ("CALLS {date_of(day)}", plain.list_calls(day, with_rested: true))
    18..=19 => {
      recent = plain.wraps.last_items(3).map(wrap => wrap.at)
      at = draw(edit rng, recent + [draw_time(edit rng, plain, recent.last(), [0], from: -26)])
      is_nearest = (at - plain.now).abs() < 12 * hour
      date = if is_nearest and rng.below(2) == 0 { "" } else { "{date_of(at)} " }
      ("UNWRAP {person.number} {pin} {date}{clock_of(at)}", plain.unwrap(person, pin, at))
    }
    20 => {
      at = plain.now - 30 - rng.below(3) * minute
      ("WRAP {person.number} {pin} {clock_of(at)}", plain.wrap(person, pin, at))
    }
    else => draw_change(edit rng, edit plain, person)
  }
}

fn draw_who(edit rng: random.Rng) -> List<Text> {
  words: List<Text> = ["all", "all", "all", "camera", "grip", "1", "2", "3"]
  var who = List.filled_by(1 + rng.below(2), _ => draw(edit rng, words))
  if rng.below(12) == 0 { who.push(draw(edit rng, ["9", "sound"])) }
  who
}

fn draw_change(edit rng: random.Rng, edit plain: Model, person: Person) -> (Text, Text) {
  set = "SET {person.number}"
  is_yes = rng.below(4) > 0
  yes_or_no = if is_yes { "yes" } else { "no" }
  match rng.below(5) {
    0 => ("{set} HEAD {yes_or_no}", plain.set(Person { ..person, is_head: is_yes }))
    1 => ("{set} ACTIVE {yes_or_no}", plain.set(Person { ..person, is_active: is_yes }))
    2 => {
      department = draw(edit rng, departments)
      ("{set} DEPARTMENT {department}", plain.set(Person { ..person, department }))
    }
    3 => {
      tenths = draw(edit rng, [1, 25, 80, 115, 300])
      line = "{set} REST {tenths / 10}.{tenths % 10}"
      (line, plain.set(Person { ..person, rest_tenths: tenths }))
    }
    else => {
      pin = 111_001 + rng.below(4)
      _ = plain.set(Person { ..person, pin })
      ("{set} PIN {pin}", "OK Changed the PIN of {person.number}.")
    }
  }
}

// ## Fixes

pub fn draw_fix_command(edit rng: random.Rng, edit plain: Model) -> (Text, Text) {
  person = draw(edit rng, plain.people)
  pin = if rng.below(20) == 0 { 111_001 } else { person.pin }
  day = plain.now + draw(edit rng, [-1, 0]) * day_length

  // It's usually one that's waiting for this person, if there is one.
  waiting = plain.waiting_for(person).filter_map(fix => fix.out.fix)
  number = draw(edit rng, waiting + waiting + [1 + rng.below(plain.fixes.size + 1)])
  match rng.below(22) {
    0..=7 => {
      kind = draw(edit rng, ["out", "out", "strike", "absent"])
      at = draw_fix_time(edit rng, plain, person, kind)
      reason = draw_reason(edit rng)
      line = "FIX {person.number} {kind} {date_of(at)} {clock_of(at)} {reason}"
      (line, plain.fix(person, kind, at, reason))
    }
    8..=12 => ("AGREE {person.number} {pin} {number}", plain.answer(person, pin, number, "agreed"))
    13..=14 => {
      reason = draw_reason(edit rng)
      line = "DISPUTE {person.number} {pin} {number} {reason}"
      (line, plain.answer(person, pin, number, "disputed", reason))
    }
    15..=16 => {
      disputed = plain.fixes.filter(fix => fix.is_in_dispute).filter_map(fix => fix.out.fix)
      withdrawn = draw(edit rng, [number] + disputed.last_items(1))
      ("WITHDRAW {withdrawn}", plain.close(withdrawn, "withdrawn"))
    }
    17 => ("MINE {person.number} {pin}", plain.mine(person, pin))
    18 => ("FIXES", plain.list_unsettled())
    else => ("CALLS {date_of(day)}", plain.list_calls(day, with_rested: true))
  }
}

// It's often empty, and seldom one that's refused. Some look like parts of a command or a reply.
fn draw_reason(edit rng: random.Rng) -> Text {
  pieces: List<Text> = ["left", "Zoë", "19:20", "4417", " ", " ", " \t ", "; agreed", "OK", "\\"]
  risky: List<Text> = ["\"", "\u{1b}", "111001", "x".repeat(196), "é".repeat(100)]
  var reason = List.filled_by(draw(edit rng, [0, 1, 5]), _ => draw(edit rng, pieces)).join("")
  if rng.below(10) == 0 { reason += draw(edit rng, risky) }
  if rng.below(20) == 0 { reason = draw(edit rng, ["am ", "P.M. ", "pm"]) + reason }
  reason
}

// It's usually one of the person's recent records, or for an OUT, near one.
fn draw_fix_time(edit rng: random.Rng, plain: Model, person: Person, kind: Str) -> Int {
  outs = plain.outs.filter(out => out.number == person.number).map(out => out.rounded)
  calls = plain.calls.filter(call => call.number == person.number).map(call => call.at)
  now = plain.now - 30
  if kind == "strike" { return draw(edit rng, [now] + outs.last_items(4)) }
  if kind == "absent" { return draw(edit rng, [now] + calls.last_items(4)) }

  near = [now, now - 14 * day_length, now - rng.below(1_440) * minute]
    + outs.last_items(2)
    + calls.last_items(2)
    + plain.wraps.last_items(1).map(wrap => wrap.at)
  draw(edit rng, near) + draw(edit rng, [-120, -6, -1, 0, 0, 1]) * minute
}
