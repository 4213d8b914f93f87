// Entering and canceling calls, and who is listed as short of rest.
import server/scenarios { power_loss, start }
import ./steps {
  at_time, expect_kept_if_confirmed, office, office_at, send, set_clock, verdicts,
  with_bo_out_at_the_wrap, with_crew, with_outs_around_the_wrap,
}

with scenarios

const stay_on_record = "Calls that have passed stay on record."

// ## Entering calls

test "entering calls lists everyone who is short of rest, from the later of the two times" {
  with_outs_around_the_wrap(() => {
    expect office("CALL 2027-03-02 05:29 all") == """
      SHORT 1 Ann (camera): call 05:29 UTC; rest from wrap Mon 2027-03-01 19:30 UTC to Tue 2027-03-02 05:30 UTC
      SHORT 2 Bo (camera): call 05:29 UTC; rest from sign-out Mon 2027-03-01 20:06 UTC to Tue 2027-03-02 06:06 UTC
      UNKNOWN 3 Cy (grip): call 05:29 UTC; no sign-out; no wrap
      OK Called 3 for Tue 2027-03-02 05:29 UTC. On 2027-03-02: 2 short, 1 unknown, 0 rested.
      """
  })
}

test "a new call replaces the old one, and the list covers the whole date" {
  with_outs_around_the_wrap(() => {
    expect verdicts("CALL 2027-03-02 05:00 camera") == ["SHORT 1", "SHORT 2"]
    expect verdicts("CALL 2027-03-02 05:30 1") == ["SHORT 2"]
    expect verdicts("CALL 2027-03-02 06:05 2") == ["SHORT 2"]
    expect verdicts("CALL 2027-03-02 06:06 2") == []
  })
}

test "a second call on a date doesn't erase one that has passed" {
  with_outs_around_the_wrap(() => {
    expect verdicts("CALL 2027-03-02 04:00 1") == ["SHORT 1"]

    // Ann is still on set when the office calls her back for that night.
    set_clock("03-02T13:00")
    expect office("CALL 2027-03-02 22:00 1") == """
      SHORT 1 Ann (camera): call 04:00 UTC; rest from wrap Mon 2027-03-01 19:30 UTC to Tue 2027-03-02 05:30 UTC
      UNKNOWN 1 Ann (camera): call 22:00 UTC; rest from wrap Mon 2027-03-01 19:30 UTC to Tue 2027-03-02 05:30 UTC; no sign-out; no wrap
      OK Called 1 for Tue 2027-03-02 22:00 UTC. On 2027-03-02: 1 short, 1 unknown, 0 rested.
      """
  })
}

test "a call is refused whole if it has passed, or names someone who isn't on the crew" {
  with_outs_around_the_wrap(() => {
    _ = office("SET 3 ACTIVE no")
    expect office("CALL 2027-03-01 07:00 1")
      == "ERR That call time has already passed. Check the date."
    expect office("CALL 2027-03-02 05:00 1 9") == "ERR Nobody has that crew number."
    expect office("CALL 2027-03-02 05:00 1 camra") == "ERR Nobody is in that department."
    expect office("CALL 2027-03-02 05:00 1 3") == "ERR That person is no longer on the crew."
    expect office("CALL 2027-03-02 07:00 2 grip")
      == "OK Called 1 for Tue 2027-03-02 07:00 UTC. On 2027-03-02: 0 short, 0 unknown, 1 rested."
  })
}

test "in a call, pm is read as a department" {
  with_crew(() => {
    expect office_at("03-01T19:00", "CALL 2027-03-02 7:00 pm 2")
      == "ERR Nobody is in that department."
    expect office("CALLS 2027-03-02") == "OK On 2027-03-02: 0 short, 0 unknown, 0 rested."
  })
}

test "someone who is added after a call for everyone has no call" {
  with_crew(() => {
    expect office_at("03-01T19:00", "CALL 2027-03-02 07:00 all").contains("OK Called 3 ")
    expect office("ADD 4 444555 camera Di") == "OK Added 4 Di (camera)."
    expect verdicts("CALLS 2027-03-02") == ["UNKNOWN 1", "UNKNOWN 2", "UNKNOWN 3"]
    expect office("CALLS 2027-03-02").ends_with("\nOK On 2027-03-02: 0 short, 3 unknown, 0 rested.")
  })
}

test "the list is the same after a power failure" {
  with_outs_around_the_wrap(() => {
    _ = office("CALL 2027-03-02 06:00 all")
    before = office("CALLS 2027-03-02")
    power_loss()
    start([])
    expect office("CALLS 2027-03-02", "later") == before
    expect before.ends_with("OK On 2027-03-02: 1 short, 1 unknown, 1 rested.")
  })
}

test "whatever fails, a confirmed call is kept, and no call is kept for only some of those named" {
  with_outs_around_the_wrap(() => {
    _ = office("CREW")
    expect_kept_if_confirmed(
      "office",
      "CALL 2027-03-02 06:00 all",
      kept: """
        RESTED 1 Ann (camera): call 06:00 UTC; rest from wrap Mon 2027-03-01 19:30 UTC to Tue 2027-03-02 05:30 UTC
        SHORT 2 Bo (camera): call 06:00 UTC; rest from sign-out Mon 2027-03-01 20:06 UTC to Tue 2027-03-02 06:06 UTC
        UNKNOWN 3 Cy (grip): call 06:00 UTC; no sign-out; no wrap
        OK On 2027-03-02: 1 short, 1 unknown, 1 rested.
        """,
      dropped: "OK On 2027-03-02: 0 short, 0 unknown, 0 rested.",
      () => office("CALLS 2027-03-02", "later"),
    )
  })
}

// ## Canceling calls

test "a canceled call is off the list" {
  with_outs_around_the_wrap(() => {
    expect verdicts("CALL 2027-03-02 05:00 camera") == ["SHORT 1", "SHORT 2"]
    expect office("CANCEL 2027-03-02 1 grip") == "OK Canceled 1 call on 2027-03-02."
    expect verdicts("CALLS 2027-03-02") == ["SHORT 2"]
  })
}

test "canceling someone's second call on a date leaves their first" {
  with_outs_around_the_wrap(() => {
    expect verdicts("CALL 2027-03-02 04:00 1") == ["SHORT 1"]
    set_clock("03-02T13:00")
    expect verdicts("CALL 2027-03-02 21:00 1") == ["SHORT 1", "UNKNOWN 1"]
    expect verdicts("CALL 2027-03-02 22:00 1") == ["SHORT 1", "UNKNOWN 1"]

    expect office("CANCEL 2027-03-02 1") == "OK Canceled 1 call on 2027-03-02. {stay_on_record}"
    expect verdicts("CALLS 2027-03-02") == ["SHORT 1"]
    expect verdicts("CALL 2027-03-03 07:00 1") == ["UNKNOWN 1"]

    expect office("CANCEL 2027-03-02 1") == "OK Canceled 0 calls on 2027-03-02. {stay_on_record}"
    expect office("CANCEL 2027-03-02 2") == "OK Canceled 0 calls on 2027-03-02."
    expect verdicts("CALLS 2027-03-03") == ["UNKNOWN 1"]
  })
}

test "CANCEL leaves a call that has passed, however often it's sent" {
  with_bo_out_at_the_wrap(() => {
    expect verdicts("CALL 2027-03-02 04:00 2") == ["SHORT 2"]
    set_clock("03-02T13:00")
    expect verdicts("CALL 2027-03-02 22:00 2") == ["SHORT 2", "UNKNOWN 2"]

    replies = [office("CANCEL 2027-03-02 2"), office("CANCEL 2027-03-02 2")]
    expect office("CALLS 2027-03-02") == """
      SHORT 2 Bo (camera): call 04:00 UTC; rest from sign-out Mon 2027-03-01 19:00 UTC to Tue 2027-03-02 05:00 UTC
      OK On 2027-03-02: 1 short, 0 unknown, 0 rested.
      """
    expect replies[0] == "OK Canceled 1 call on 2027-03-02. {stay_on_record}"
    expect replies[1] == "OK Canceled 0 calls on 2027-03-02. {stay_on_record}"
  })
}

// ## Which records a call is judged by

test "the list follows sign-outs and wraps that come after the calls were entered" {
  with_outs_around_the_wrap(() => {
    expect verdicts("CALL 2027-03-02 07:00 all") == ["UNKNOWN 3"]
    expect send("cy", "3 333444").starts_with("OK")
    expect verdicts("SHORT 2027-03-02") == ["UNKNOWN 3"]

    // Cy's wrap leaves him short, until he corrects it.
    expect send("cy", "WRAP 3 333444 22:00").starts_with("OK")
    expect verdicts("SHORT 2027-03-02") == ["SHORT 3"]
    expect send("cy", "WRAP 3 333444 20:00").starts_with("OK")
    expect verdicts("CALLS 2027-03-02") == ["RESTED 1", "RESTED 2", "RESTED 3"]

    // Ann was called back, and signs out again after midnight.
    at_time("03-02T00:31", "1 111222")
    expect verdicts("SHORT 2027-03-02") == ["SHORT 1"]
  })
}

test "each day's calls are judged by the day before's records" {
  with_outs_around_the_wrap(() => {
    expect verdicts("CALL 2027-03-02 06:00 camera") == ["SHORT 2"]
    expect verdicts("CALL 2027-03-03 06:00 camera") == ["UNKNOWN 1", "UNKNOWN 2"]

    at_time("03-02T22:01", "1 111222")
    at_time("03-02T22:01", "WRAP 1 111222 18:00")
    expect verdicts("CALLS 2027-03-02") == ["RESTED 1", "SHORT 2"]
    expect verdicts("CALLS 2027-03-03") == ["SHORT 1", "UNKNOWN 2"]
  })
}

test "a sign-out that's rounded up past the call is short, and so is a wrap announced for after it" {
  with_outs_around_the_wrap(() => {
    expect verdicts("CALL 2027-03-02 07:03 all") == ["UNKNOWN 3"]
    at_time("03-02T07:01", "2 222333")
    at_time("03-02T07:01", "WRAP 3 333444 08:00")
    expect verdicts("SHORT 2027-03-02") == ["SHORT 2", "SHORT 3"]
  })
}

test "a sign-out just after the call isn't the one that rest counts from" {
  with_outs_around_the_wrap(() => {
    expect verdicts("CALL 2027-03-02 07:15 1") == []
    at_time(each("03-02T07:16", "03-02T07:17", "03-02T07:19"), "1 111222")
    expect verdicts("CALLS 2027-03-02") == ["RESTED 1"]
  })
}

test "a sign-out that's rounded up past one call doesn't show that the day after it has ended" {
  with_outs_around_the_wrap(() => {
    expect verdicts("CALL 2027-03-02 07:03 2") == []
    at_time("03-02T07:01", "2 222333")
    at_time("03-02T19:00", "WRAP 1 111222 19:00")
    expect verdicts("CALL 2027-03-03 07:00 2") == ["UNKNOWN 2"]
  })
}

test "a late post of yesterday's wrap doesn't replace tonight's" {
  with_crew(() => {
    at_time("03-02T18:59", "3 333444")
    at_time("03-02T21:00", "WRAP 3 333444 23:00")
    at_time("03-02T21:01", "WRAP 3 333444 2027-03-01 21:30")
    expect office("CALL 2027-03-03 07:00 3") == """
      SHORT 3 Cy (grip): call 07:00 UTC; rest from wrap Tue 2027-03-02 23:00 UTC to Wed 2027-03-03 09:00 UTC
      OK Called 1 for Wed 2027-03-03 07:00 UTC. On 2027-03-03: 1 short, 0 unknown, 0 rested.
      """

    at_time("03-02T21:05", "WRAP 3 333444 19:00")
    expect verdicts("CALLS 2027-03-03") == ["RESTED 3"]
  })
}

test "Monday's wrap doesn't pass for Friday's, even before someone's first call" {
  with_crew(() => {
    at_time("03-01T19:00", "WRAP 1 111222 19:00")
    at_time("03-05T18:59", "2 222333")
    expect office("CALL 2027-03-06 07:00 2") == """
      UNKNOWN 2 Bo (camera): call 07:00 UTC; rest from sign-out Fri 2027-03-05 19:00 UTC to Sat 2027-03-06 05:00 UTC; no wrap
      OK Called 1 for Sat 2027-03-06 07:00 UTC. On 2027-03-06: 0 short, 1 unknown, 0 rested.
      """

    at_time("03-05T20:00", "WRAP 1 111222 20:00")
    expect office("CALLS 2027-03-06") == """
      RESTED 2 Bo (camera): call 07:00 UTC; rest from wrap Fri 2027-03-05 20:00 UTC to Sat 2027-03-06 06:00 UTC
      OK On 2027-03-06: 0 short, 0 unknown, 1 rested.
      """
  })
}

test "a wrap is missing once it's more than 12 hours before the out time" {
  with_crew(() => {
    at_time("03-01T07:00", "WRAP 1 111222 07:00")
    at_time("03-01T18:59", "2 222333")
    at_time("03-01T19:01", "1 111222")
    expect office("CALL 2027-03-02 07:00 camera") == """
      UNKNOWN 1 Ann (camera): call 07:00 UTC; rest from sign-out Mon 2027-03-01 19:06 UTC to Tue 2027-03-02 05:06 UTC; no wrap
      OK Called 2 for Tue 2027-03-02 07:00 UTC. On 2027-03-02: 0 short, 1 unknown, 1 rested.
      """
    expect office("CALL 2027-03-02 05:00 1") == """
      SHORT 1 Ann (camera): call 05:00 UTC; rest from sign-out Mon 2027-03-01 19:06 UTC to Tue 2027-03-02 05:06 UTC; no wrap
      OK Called 1 for Tue 2027-03-02 05:00 UTC. On 2027-03-02: 1 short, 0 unknown, 1 rested.
      """
  })
}

// ## When the clocks change

test "if the clocks repeat or skip a time, a call is the earlier reading and a wrap the later" {
  with_crew(zone: "PST8PDT,M3.2.0,M11.1.0", () => {
    set_clock("03-14T09:00")
    expect office("CALL 2027-03-14 02:30 3").contains("Called 1 for Sun 2027-03-14 01:30 PST.")
    expect office("WRAP 3 333444 2027-03-14 02:30").ends_with("Sun 2027-03-14 03:30 PDT.")

    set_clock("11-07T08:00")
    expect office("CALL 2027-11-07 01:30 3").contains("Called 1 for Sun 2027-11-07 01:30 PDT.")
    expect office("WRAP 3 333444 2027-11-07 01:30").ends_with("Sun 2027-11-07 01:30 PST.")
  })
}

test "rest is real time, so the night that the clocks go forward is an hour shorter" {
  with_crew(zone: "PST8PDT,M3.2.0,M11.1.0", () => {
    at_time("03-14T03:55", "WRAP 3 333444 19:50")
    at_time("03-14T03:55", "3 333444")  // That's out at 20:00 on Saturday.
    expect verdicts("CALL 2027-03-14 06:59 3") == ["SHORT 3"]
    expect verdicts("CALL 2027-03-14 07:00 3") == []
  })
}
