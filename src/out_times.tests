import time

fn out_time(signed_at: Str, offset: OffsetSeconds = 0) -> Text {
  time.format(SignOut(time.parse(signed_at) else panic("not a time"), offset).out_at)
}

test "an out time is rounded up to the next tenth of an hour" {
  expect out_time("2027-03-01T19:00:00Z") == "2027-03-01T19:00:00.000Z"
  expect out_time("2027-03-01T19:00:00.000001Z") == "2027-03-01T19:06:00.000Z"
  expect out_time("2027-03-01T19:05:59Z") == "2027-03-01T19:06:00.000Z"
  expect out_time("2027-03-01T19:06:00Z") == "2027-03-01T19:06:00.000Z"
  expect out_time("2027-12-31T23:54:01Z") == "2028-01-01T00:00:00.000Z"
}

test "the tenths are those on the local clock" {
  nepal = 5 * 3_600 + 45 * 60
  expect out_time("2027-03-01T19:01:00+05:45", nepal) == "2027-03-01T13:21:00.000Z"  // 19:06 there
}
