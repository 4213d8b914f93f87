// Posting a department's wrap, and taking it back.
import tasks
import server/scenarios { checkpoint, power_loss, send_sigterm, start }
import ./steps {
  at_time, expect_kept_if_confirmed, no_such_wrap, office, send, set_clock, verdicts,
  with_bo_out_at_the_wrap, with_crew, wrap_too_far, wrong_pin,
}

with scenarios

const wrap_ahead =
  "ERR A wrap can't be more than 2 hours ahead of now. An earlier wrap may need its date."

// ## Posting a wrap

test "only a head can post a wrap, and it needs their PIN" {
  with_crew(() => {
    expect send("cy", "WRAP 3 333444 8:50") == "OK The wrap for grip is Mon 2027-03-01 08:50 UTC."
    expect send("bo", "WRAP 2 222333 8:50") == "ERR Only a department's head can post its wrap."
    expect send("bo", "WRAP 1 222333 8:50") == wrong_pin
  })
}

test "a wrap may have a date, if that's within a day of now" {
  with_crew(() => {
    expect send("cy", "WRAP 3 333444 2027-02-28 19:30")
      == "OK The wrap for grip is Sun 2027-02-28 19:30 UTC."
    expect send("cy", "WRAP 3 333444 2027-02-28 08:59") == wrap_too_far
    expect send("cy", "WRAP 3 333444 2028-03-01 09:00") == wrap_ahead
  })
}

test "a wrap more than 2 hours ahead is refused" {
  with_crew(() => {
    set_clock("03-01T19:35")
    for wrap in ["07:30", "2027-03-02 19:20", "21:36"] {
      expect office("WRAP 1 111222 {wrap}") == wrap_ahead
    }

    expect scenarios.stored_rows("wraps").is_empty()
    expect office("WRAP 1 111222 21:35") == "OK The wrap for camera is Mon 2027-03-01 21:35 UTC."
  })
}

test "yesterday's wrap can be posted after one that's still to come, but not one that has happened" {
  with_crew(() => {
    for wrap in ["10:30", "2027-02-28 19:30", "08:00"] {
      expect send("cy", "WRAP 3 333444 {wrap}").starts_with("OK")
    }

    expect send("cy", "WRAP 3 333444 2027-02-28 19:30")
      == "ERR A later day's wrap has already been posted."
  })
}

test "a wrap that's still to come doesn't hide that a later day's has already happened" {
  with_crew(() => {
    for wrap in ["2027-02-28 22:00", "10:30"] {
      expect send("cy", "WRAP 3 333444 {wrap}").starts_with("OK")
    }

    expect send("cy", "WRAP 3 333444 2027-02-28 09:59")
      == "ERR A later day's wrap has already been posted."
    expect send("cy", "WRAP 3 333444 2027-02-28 10:00").starts_with("OK")

    // That corrected the wrap at 22:00, so it no longer counts.
    expect send("cy", "WRAP 3 333444 2027-02-28 09:59").starts_with("OK")
  })
}

test "a wrap's reply says which standing posts it replaces" {
  with_crew(() => {
    _ = office("SET 2 HEAD yes")
    at_time("03-01T07:00", "WRAP 1 111222 07:00")
    set_clock("03-01T23:00")
    for (line, reply) in [
      ("WRAP 1 111222 23:00", "OK The wrap for camera is Mon 2027-03-01 23:00 UTC."),
      ("WRAP 1 111222 23:00", "OK The wrap for camera is Mon 2027-03-01 23:00 UTC."),
      (
        "WRAP 2 222333 20:00",
        "OK The wrap for camera is Mon 2027-03-01 20:00 UTC. It replaces Mon 2027-03-01 23:00 UTC.",
      ),
      (
        "WRAP 2 222333 18:00",
        "OK The wrap for camera is Mon 2027-03-01 18:00 UTC. It replaces Mon 2027-03-01 07:00 UTC and Mon 2027-03-01 20:00 UTC.",
      ),
      ("UNWRAP 2 222333 18:00", "OK Took back the wrap for camera at Mon 2027-03-01 18:00 UTC."),
      (
        "WRAP 1 111222 22:00",
        "OK The wrap for camera is Mon 2027-03-01 22:00 UTC. It replaces Mon 2027-03-01 20:00 UTC.",
      ),
      ("WRAP 3 333444 22:00", "OK The wrap for grip is Mon 2027-03-01 22:00 UTC."),
    ] {
      expect send("head", line) == reply
    }
  })
}

test "of two heads who post at once, the second is told that he replaced the first" {
  with_crew(() => {
    _ = office("SET 2 HEAD yes")
    set_clock("03-01T22:00")
    lines = ["WRAP 1 111222 23:00", "WRAP 2 222333 22:30"]
    replies = simulate(only: [], () => tasks.map(lines, line => send(line, line)))

    (ann, bo) = ("Mon 2027-03-01 23:00 UTC", "Mon 2027-03-01 22:30 UTC")
    is_ann_last = office("CALL 2027-03-02 06:00 1").contains("from wrap {ann}")
    (first, last) = if is_ann_last { (bo, ann) } else { (ann, bo) }
    expect replies.has("OK The wrap for camera is {first}.")
    expect replies.has("OK The wrap for camera is {last}. It replaces {first}.")
  })
}

test "when two heads post different days' wraps while the office enters calls, none is lost" {
  with_crew(() => {
    _ = office("SET 2 HEAD yes")
    set_clock("03-01T21:30")
    lines = [
      ("ann", "WRAP 1 111222 2027-03-01 23:00"),
      ("bo", "WRAP 2 222333 2027-02-28 22:00"),
      ("office", "CALL 2027-03-02 07:00 camera"),
    ]

    replies = simulate(only: [], () => tasks.map(lines, ((client, line)) => send(client, line)))
    expect replies.all(reply => reply.lines().last()?.starts_with("OK") == true)
    expect verdicts("SHORT 2027-03-02") == ["SHORT 1", "SHORT 2"]
    expect scenarios.stored_rows("wraps").size == 2
  })
}

test "whatever fails, a confirmed wrap is kept" {
  with_crew(() => {
    set_clock("03-01T20:00")
    expect_kept_if_confirmed(
      "cy",
      "WRAP 3 333444 20:00",
      kept: "SHORT 3 Cy (grip): call 05:00 UTC; rest from wrap Mon 2027-03-01 20:00 UTC to Tue 2027-03-02 06:00 UTC; no sign-out",
      dropped: "UNKNOWN 3 Cy (grip): call 05:00 UTC; no sign-out; no wrap",
      () => office("CALL 2027-03-02 05:00 3", "later").lines()[0],
    )
  })
}

// ## Taking back a wrap

test "a head can mend a call that a mistyped wrap left short" {
  with_bo_out_at_the_wrap(() => {
    expect verdicts("CALL 2027-03-02 07:00 2") == []
    at_time("03-02T18:25", "WRAP 1 111222 06:30")
    at_time("03-02T18:25", "WRAP 1 111222 18:30")
    expect verdicts("CALLS 2027-03-02") == ["SHORT 2"]
    expect send("ann", "UNWRAP 1 111222 06:30")
      == "OK Took back the wrap for camera at Tue 2027-03-02 06:30 UTC."

    wanted = """
      RESTED 2 Bo (camera): call 07:00 UTC; rest from sign-out Mon 2027-03-01 19:00 UTC to Tue 2027-03-02 05:00 UTC
      OK On 2027-03-02: 0 short, 0 unknown, 1 rested.
      """
    expect office("CALLS 2027-03-02") == wanted
    power_loss()
    start([])
    expect office("CALLS 2027-03-02", "later") == wanted
    expect send("later", "UNWRAP 1 111222 06:30") == no_such_wrap
    expect scenarios.stored_rows("wraps").size == 3
  })
}

test "UNWRAP takes back every post of a time, what they corrected counts, and it can be posted anew" {
  with_crew(() => {
    at_time("03-01T18:59", "2 222333")
    set_clock("03-01T23:00")
    for wrap in ["23:00", "20:00", "20:00"] {
      expect send("ann", "WRAP 1 111222 {wrap}").starts_with("OK")
    }

    expect office("CALL 2027-03-02 07:00 2").ends_with("0 short, 0 unknown, 1 rested.")

    short = "SHORT 2 Bo (camera): call 07:00 UTC; rest from wrap Mon 2027-03-01 23:00 UTC"
    expect send("ann", "UNWRAP 1 111222 20:00").starts_with("OK")
    expect office("CALLS 2027-03-02").starts_with(short)

    expect send("ann", "UNWRAP 1 111222 23:00").starts_with("OK")
    line = office("CALLS 2027-03-02").lines()[0]
    expect line.starts_with("UNKNOWN 2 ") and line.ends_with("; no wrap")

    expect send("ann", "WRAP 1 111222 23:00").starts_with("OK")
    expect office("CALLS 2027-03-02").starts_with(short)
  })
}

test "UNWRAP needs a head's PIN, and a post of their own department's from within a day" {
  with_bo_out_at_the_wrap(() => {
    saved = scenarios.stored_rows()
    since = checkpoint()
    expect office("UNWRAP 1 999999 19:00") == wrong_pin
    expect office("UNWRAP 2 222333 19:00") == "ERR Only a department's head can post its wrap."
    expect office("UNWRAP 3 333444 19:00") == no_such_wrap
    expect office("UNWRAP 1 111222 19:01") == no_such_wrap
    set_clock("03-02T19:01")
    expect office("UNWRAP 1 111222 2027-03-01 19:00") == wrap_too_far

    expect scenarios.stored_rows() == saved
    expect since.log_lines().count(line => line.contains(`"msg":"refused"`)) == 5
    expect since.was_logged(`"msg":"refused","reason":"no_such_wrap","crew":"3"`)
  })
}

test "a head can take back another's post, and that's logged" {
  with_bo_out_at_the_wrap(() => {
    expect send("bo", "HELP").contains("UNWRAP crew pin [date] time")
    _ = office("SET 2 HEAD yes")
    since = checkpoint()
    expect send("bo", "unwrap 2 222333 2027-03-01 19:00").starts_with("OK")
    expect since.was_logged(
      `"msg":"wrap taken back","crew":"2","department":"camera","at":"2027-03-01T19:00:00.000Z"`
    )
  })
}

test "a wrap that's taken back doesn't make an earlier day's too old" {
  with_crew(() => {
    expect send("cy", "WRAP 3 333444 08:00").starts_with("OK")
    expect send("cy", "WRAP 3 333444 2027-02-28 19:30").starts_with("ERR A later day's")
    expect send("cy", "UNWRAP 3 333444 08:00").starts_with("OK")
    expect send("cy", "WRAP 3 333444 2027-02-28 19:30").starts_with("OK")
  })
}

test "when two heads take back a wrap while another is posted, one succeeds and the new one counts" {
  with_bo_out_at_the_wrap(() => {
    _ = office("SET 2 HEAD yes")
    lines = ["UNWRAP 1 111222 19:00", "UNWRAP 2 222333 19:00", "WRAP 1 111222 21:05"]
    replies = simulate(only: [], () => tasks.map(lines, line => send(line, line)))
    expect replies[..2].sorted()
      == [no_such_wrap, "OK Took back the wrap for camera at Mon 2027-03-01 19:00 UTC."]

    // The new post replaces the old one only if that hasn't yet been taken back.
    posted = "OK The wrap for camera is Mon 2027-03-01 21:05 UTC."
    expect replies[2] == posted or replies[2] == "{posted} It replaces Mon 2027-03-01 19:00 UTC."
    expect verdicts("CALL 2027-03-02 07:00 2") == ["SHORT 2"]
  })
}

test "whatever fails, a confirmed UNWRAP is kept, and none is kept for only some of the posts" {
  with_bo_out_at_the_wrap(() => {
    at_time("03-01T19:11", "WRAP 1 111222 19:00")
    expect_kept_if_confirmed(
      "ann",
      "UNWRAP 1 111222 19:00",
      kept: "2 taken back: 0 short, 1 unknown, 0 rested.",
      dropped: "0 taken back: 0 short, 0 unknown, 1 rested.",
      () => {
        (_, totals) = office("CALL 2027-03-02 07:00 2", "later").cut_last(':')
        "{scenarios.stored_rows("unwraps").size} taken back:{totals else ""}"
      },
    )
  })
}

// ## The quota

test "a head can't fill the disk with wraps" {
  with_crew(() => {
    for _ in 0..100 { expect send("cy", "WRAP 3 333444 8:50").starts_with("OK") }
    expect send("cy", "WRAP 3 333444 8:50") == "ERR That's too many wraps for one day."
  })
}

test "WRAP and UNWRAP share a quota" {
  with_crew(() => {
    for _ in 0..50 {
      expect send("cy", "WRAP 3 333444 8:50").starts_with("OK")
      expect send("cy", "UNWRAP 3 333444 8:50").starts_with("OK")
    }

    for command in ["WRAP", "UNWRAP"] {
      expect send("cy", "{command} 3 333444 8:50") == "ERR That's too many wraps for one day."
    }
  })
}

test "refusals use a head's own quota, and a restart renews it" {
  with_crew(() => {
    set_clock("03-01T19:00")
    for _ in 0..100 {
      expect send("office", "UNWRAP 3 333444 19:00") == no_such_wrap
    }

    expect send("office", "WRAP 3 333444 19:00") == "ERR That's too many wraps for one day."
    expect send("office", "WRAP 1 111222 19:00").starts_with("OK")

    send_sigterm()
    start([])
    expect send("later", "WRAP 3 333444 19:00").starts_with("OK")
  })
}
