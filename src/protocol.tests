import random

test "a crew number is from 1 to 9999" {
  expect parse("ADD 9999 482193 camera Ann") is :office(:add(9_999, ..))
  expect parse(
    "ADD {each("0", "10000", "-1", "1.0", "one", "000101")} 482193 camera Ann"
  ) fails :bad_crew_number
}

test "a department is a word with a letter in it" {
  expect parse("ADD 1 482193 2nd-Unit Ann") is :office(:add(_, _, "2nd-unit", ..))
  expect parse("ADD 1 482193 {each("12", "All", "a/b", "x".repeat(41))} Ann") fails :bad_department
}

test "a name can't control the reader's terminal" {
  expect parse("ADD 1 482193 camera Ann\u{1b}[2J") fails :bad_name
}

test "a date has to be on the calendar" {
  expect parse("OUTS {each("2027-02-29", "20270301", "03-01", "today")}") fails :bad_date
  expect parse("CALL 9999-12-31 23:59 all") fails :bad_date
}

test "a time is hours and minutes on the 24-hour clock" {
  expect parse("WRAP 1 482193 {each("07:05", "7:05")}")
    is :crew(_, _, :wrap(none, TimeOfDay { hour: 7, minute: 5, .. }))
  expect parse(
    "WRAP 1 482193 {each("24:00", "7:60", "7:5", ":05", "0700", "7pm", "07:05:30")}"
  ) fails :bad_time
}

const marks: List<Text> = ["", "", ".", ",", "(", ")", "-", "/", "~", "\"", "“", "…"]

// Spells the letters in either case, with any punctuation before, between and after them.
fn draw_spelling(edit rng: random.Rng, letters: Str) -> Text {
  var word = marks[rng.below(marks.size)]
  for letter in letters.chars {
    word += if rng.below(2) == 0 { "{letter}" } else { "{letter}".upper_ascii() }
    word += marks[rng.below(marks.size)]
  }

  word
}

test "no record is given a time that has am or pm after it, however that's spelled" (seed: u64) {
  var rng = random.new(seed)
  for half in ["am", "pm"] {
    clock = "{1 + rng.below(12)}:{rng.below(60).zero_pad(2)}"
    gap = ["", " ", " \t", " - ", " \u{a0}"][rng.below(5)]
    time = "{clock}{gap}{draw_spelling(edit rng, half)}"
    for kind in Kind.all {
      for more in ["", " with the truck", " van 482193"] {
        expect parse("FIX 2 {kind.name} 2027-03-01 {time}{more}") fails :bad_time
      }
    }

    for command in ["WRAP", "UNWRAP"] {
      for date in ["", "2027-03-01"] { expect parse("{command} 1 482193 {date} {time}") fails _ }
    }
  }
}

test "any other reason may have am or pm in it" (seed: u64) {
  var rng = random.new(seed)
  for letters in ["a", "m", "amp", "ampm", "pms", "rpm", "pm2", "amé", "the pm", "I am"] {
    reason = draw_spelling(edit rng, letters).replace("\"", "")
    expect parse("FIX 2 OUT 2027-03-01 7:00 {reason}") is :office(:fix(_, _, _, _, some(kept)))
      and kept == reason
  }
}

test "a PIN in the wrong place is refused" {
  expect parse("ADD 482193 1 camera Ann") fails :bad_crew_number
  expect parse("ADD 1 camera 482193 Ann") fails :bad_pin
  expect parse("ADD 1 482193 camera482193 Ann") fails :bad_department
  expect parse("ADD 1 482193 camera Ann 482193") fails :bad_name
}

test "a command with words missing or left over is refused" {
  expect parse(
    each("ADD", "ADD 1 482193 camera", "CREW 1", "OFFICE", "1", "OUT 1", "1 482193 19:00")
  ) fails :wrong_words
}

test "SET takes a detail that it knows, and one value unless that's a name" {
  expect parse("set 1 name Ann Lee") is :office(:set(1, :name("Ann Lee")))
  expect parse("SET 1 {each("NAME", "AGE 3", "ACTIVE maybe", "DEPARTMENT a b")}") fails :wrong_words
}

test "a minimum rest is in hours, with at most one decimal place" {
  for (word, tenths) in [("11", 110), ("10.5", 105), ("0.1", 1), ("99.9", 999)] {
    expect parse("SET 1 REST {word}") is :office(:set(1, :minimum_rest(given))) and given == tenths
  }

  expect parse(
    "SET 1 REST {each("0", "100", "10.25", "10.", ".5", "-1", "10:30", "000011")}"
  ) fails :bad_rest
}

test "a call is for any mix of everyone, departments and crew numbers" {
  :office(:call(_, _, selection)) =
    parse("CALL 2027-03-02 7:00 2nd-unit 12 Grip") else panic("not a call")
  expect selection == Selection { departments: Set.of(["2nd-unit", "grip"]), numbers: Set.of([12]) }
  expect parse("CALL 2027-03-02 7:00 All")
    is :office(:call(_, _, Selection { is_everyone: true, .. }))
  expect parse("CALL 2027-03-02 7:00") fails :wrong_words
}

test "FIX takes a crew number, a kind that it knows, a date and a time" {
  expect parse("FIX 2 Out 2027-03-01 7:00") is :office(:fix(2, :out, _, _, none))
  expect parse("FIX {each("2 OUT 7:00", "2 IN 2027-03-01 7:00")}") fails :wrong_words
}

// Returns the reason that's read when these words end a FIX, and in another run, a DISPUTE.
fn reason_in(words: Str) -> Reason? {
  match parse("{each("FIX 2 OUT 2027-03-01 7:00", "DISPUTE 2 482193 1")} {words}") {
    :office(:fix(_, _, _, _, reason)) | :crew(_, _, :answer(_, false, reason)) => reason
    else => panic("not a fix or a dispute")
  }
}

test "a reason's words are kept as typed, with one space between them" {
  expect reason_in(" \t\r") is none
  expect reason_in("1") == "1"
  expect reason_in(" Zoë's\tvan;  LATER \r") == "Zoë's van; LATER"
}

test "a reason is at most 200 bytes, once it's spaced" {
  expect reason_in("é".repeat(99) + "     x")?.size == 200
  expect reason_in("é".repeat(99) + " xx") fails :bad_reason
}

test "a reason can't end its quotes, or control the reader's terminal" {
  expect reason_in(
    "a{each("\"", "\u{0}", "\u{b}", "\u{1b}", "\u{7f}", "\u{85}", "\u{2028}", "\u{202e}")}b"
  ) fails :bad_reason
}

test "bytes that aren't UTF-8 are a bad reason if they're in one, and otherwise no command" {
  latin_1: [u8] = [0xeb]
  for start in ["FIX 2 OUT 2027-03-01 7:00 ", " dispute 2 482193 1 saw Zo"] {
    expect parse(concat([start, latin_1])) fails :bad_reason
  }

  for start in ["", "FIX 2 OUT 2027-03-01 7:00", "DISPUTE 2 482193 1", "AGREE 2 482193 1 Zo"] {
    expect parse(concat([start, latin_1, " left"])) fails :unknown_command
  }
}

test "a reason can't hold what might be a PIN" {
  expect reason_in("van 48219, 3 of us") == "van 48219, 3 of us"
  expect reason_in(each("482193", "my PIN is 482193.", "x0482193000000001y")) fails :bad_reason
}

test "a fix number is never something that could be a PIN" {
  expect parse("WITHDRAW 99999") is :office(:withdraw(99_999))
  expect parse(
    "{each("WITHDRAW", "AGREE 2 482193")} {each("0", "-1", "one", "100000", "000001")}"
  ) fails :bad_fix_number
  expect parse(
    each("WITHDRAW", "WITHDRAW 1 2", "AGREE 2 482193", "MINE 2 482193 1")
  ) fails :wrong_words
}

test "any line is parsed or refused" (line: List<u8>) {
  _ = parse(line) catch _ { return }
}
