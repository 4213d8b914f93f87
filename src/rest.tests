// Times are minutes from the start of the day, and the minimum rest is 600 of them.
fn turnaround(call: Int, out: Int?, wrap: Int?, previous_call: Int? = none) -> Turnaround {
  Turnaround {
    call: minute(call),
    minimum: usual_minimum,
    out: out.map(it => SignOut(minute(it), 0)),
    wrap: wrap.map(it => minute(it)),
    previous_call: previous_call.map(it => minute(it)),
  }
}

fn minute(count: Int) -> Moment { Moment.from_seconds(60 * count) }

test "rest runs from the later of the sign-out and the wrap" {
  (out, wrap) = each((60, 90), (90, 60), (90, 90))
  expect turnaround(0, out, wrap).rest_start() == minute(90)
  expect turnaround(0, out, wrap).rest_end() == minute(690)
}

test "a call at the very end of the minimum rest isn't short" {
  expect turnaround(689, 60, 90).verdict() == :short
  expect turnaround(690, 60, 90).verdict() == :rested
}

test "a call before rest has even begun is short" {
  expect turnaround(30, 0, 90).verdict() == :short
}

test "one record is enough to be short, but not to be rested" {
  expect turnaround(689, 90, none).verdict() == :short
  expect turnaround(689, none, 90).verdict() == :short
  expect turnaround(690, 90, none).verdict() == :unknown
  expect turnaround(690, none, 90).verdict() == :unknown
  expect turnaround(690, none, none).verdict() == :unknown
}

test "a record from before the previous call doesn't show that the day has ended" {
  expect turnaround(2_000, 60, 90, previous_call: 30).verdict() == :rested
  expect turnaround(2_000, 60, 90, previous_call: 60).verdict() == :unknown
  expect turnaround(2_000, 90, 60, previous_call: 60).verdict() == :unknown
}

test "a wrap can be up to 12 hours before the rounded out time, and any time after it" {
  expect turnaround(9_000, 775, 60).verdict() == :rested
  expect turnaround(9_000, 775, 59).verdict() == :unknown
  expect turnaround(9_000, 60, 5_000).verdict() == :rested
}
