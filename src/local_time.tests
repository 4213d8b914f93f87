fn pacific() -> Zone {
  zone.parse_posix("PST8PDT,M3.2.0,M11.1.0") else panic("not a zone")
}

fn moment(text: Str) -> Moment { time.parse(text) else panic("not a time") }

fn nearest_to(now: Str, clock: Str) -> Text {
  time_of_day = TimeOfDay.parse(clock) else panic("not a time of day")
  show(pacific(), nearest(pacific(), time_of_day, moment(now)))
}

test "a time without a date is the nearest one, even across midnight" {
  expect nearest_to("2027-03-01T19:40:00-08:00", "19:30") == "Mon 2027-03-01 19:30 PST"
  expect nearest_to("2027-03-02T00:20:00-08:00", "23:50") == "Mon 2027-03-01 23:50 PST"
  expect nearest_to("2027-03-01T23:50:00-08:00", "00:20") == "Tue 2027-03-02 00:20 PST"
}

test "of two times that are equally near, it's the later" {
  expect nearest_to("2027-03-01T18:00:00-08:00", "06:00") == "Tue 2027-03-02 06:00 PST"
}

test "it's the later reading of a time that the clocks repeat or skip" {
  expect nearest_to("2027-11-07T03:00:00-08:00", "01:30") == "Sun 2027-11-07 01:30 PST"
  expect nearest_to("2027-03-14T04:00:00-07:00", "02:30") == "Sun 2027-03-14 03:30 PDT"
}
