test "a crew number is from 1 to 9999" {
  expect parse("ADD 9999 camera Ann") is :office(:add(9_999, ..))
  expect parse("ADD {each("0", "10000", "-1", "1.0", "one")} camera Ann") fails :bad_crew_number
}

test "a department is a word with a letter in it" {
  expect parse("ADD 1 2nd-Unit Ann") is :office(:add(_, "2nd-unit", ..))
  expect parse("ADD 1 {each("12", "a/b", "x".repeat(41))} Ann") fails :bad_department
}

test "a name can't control the reader's terminal" {
  expect parse("ADD 1 camera Ann\u{1b}[2J") fails :bad_name
}

test "a command with words missing or left over is refused" {
  expect parse(each("ADD", "ADD 1 camera", "CREW 1", "OFFICE")) fails :wrong_words
}

test "any line is parsed or refused" (line: List<u8>) {
  _ = parse(line) catch _ { return }
}
