test "a PIN is 6 to 12 digits" {
  expect parse(each("000000", "482193", "123456789012")) is not none
  expect parse(each("", "48219", "1234567890123", "+48219", "48219x", "４８")) is none
}

test "a PIN is noticed wherever it is in a text" (before: Text, number: u32, after: Text) {
  expect may_be_in("{before}{number.zero_pad(6)}{after}")
}

expect not may_be_in("Ann 48219 3")
