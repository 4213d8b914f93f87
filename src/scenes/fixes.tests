// Entering, answering and withdrawing a fix. fix_effects.tests has what one does to the lists.
import tasks
import server/scenarios {
  checkpoint, count_writes_containing, power_loss, set_disk_fault, start, wait,
}
import ./steps {
  already_out, at_time, bo_unknown, expect_kept_if_confirmed, fix_numbers, forgot, last_call_line,
  no_such_fix, not_waiting, nothing_to_mark, nothing_to_strike, office, office_at, office_only,
  out_of_reach, same_fix, send, set_clock, verdicts, with_bo_called_but_not_out,
  with_bo_out_at_the_wrap, with_crew, wrong_pin,
}

with scenarios

// ## Entering a fix

test "an OUT is rounded and logged, and waits" {
  with_bo_called_but_not_out(() => {
    since = checkpoint()
    set_clock("03-01T19:30")
    expect office("FIX 2 OUT 2027-03-01 19:01") == "OK {forgot}; waiting"
    expect since.was_logged(
      `"msg":"fix entered","fix":"1","crew":"2","kind":"out","at":"2027-03-01T19:06:00.000Z"`
    )

    expect last_call_line() == bo_unknown
    expect office("OUTS 2027-03-01") == "OK 0 signed out on 2027-03-01."
    expect office("FIXES") == "{forgot}; waiting\nOK 1 fix."
  })
}

test "a fix that's refused uses no number" {
  with_crew(() => {
    at_time("03-01T18:59", "2 222333")

    // The scene's clock can't be held at 19:30, so state.tests has the exact limits.
    set_clock("03-01T19:29", seconds: 50)
    for (fix, refusal) in [
      ("2 OUT 2027-03-01 19:25", out_of_reach),
      ("2 OUT 2027-03-01 18:55", already_out),
      ("2 OUT 2027-02-15 19:24", out_of_reach),
      ("2 STRIKE 2027-03-01 18:59", nothing_to_strike),
      ("1 STRIKE 2027-03-01 19:00", nothing_to_strike),
      ("2 ABSENT 2027-03-01 07:00", nothing_to_mark),
      ("2 OUT 0000-01-01 00:01", out_of_reach),
      ("2 OUT 9998-12-31 23:59", out_of_reach),
      ("9 OUT 2027-03-01 18:00", "ERR Nobody has that crew number."),
    ] {
      expect office("FIX {fix}") == refusal
    }

    expect office("FIX 2 OUT 2027-02-15 19:25").starts_with("OK FIX 1 for 2 ")
    expect office("FIX 2 OUT 2027-02-15 19:30") == same_fix
    expect office("fix 1 out 2027-02-15 19:30").starts_with("OK FIX 2 for 1 ")
  })
}

test "a date's fixes go by their local time after rounding, and are listed by number" {
  with_crew(zone: "PST8", () => {
    for fix in ["3 OUT 2027-02-27 23:55", "1 OUT 2027-02-27 23:54", "2 OUT 2027-02-27 00:00"] {
      expect office("FIX {fix}").starts_with("OK")
    }

    expect fix_numbers("FIXES 2027-02-27") == [2, 3]
    expect fix_numbers("FIXES 2027-02-28") == [1]
    expect fix_numbers("FIXES") == [1, 2, 3]
    expect office("FIXES 2027-03-01") == "OK 0 fixes."
  })
}

test "fixes that are entered at once get their own numbers, and the same one is entered once" {
  with_crew(() => {
    lines = ["2 OUT 2027-02-28 19:01", "2 OUT 2027-02-28 19:02", "1 OUT 2027-02-28 19:01"]
    replies = simulate(only: [], () => tasks.map(lines, line => office("FIX {line}", line)))
    listed = office("FIXES").lines()
    expect replies.sorted() == [same_fix, "OK {listed[0]}", "OK {listed[1]}"]
    expect fix_numbers("FIXES") == [1, 2]
  })
}

test "whatever fails, a confirmed fix is kept, and its number isn't used again" {
  (reason, fix) = each(("", forgot), (" seen at the gate", forgot + ` "seen at the gate"`))
  with_crew(() => {
    _ = office_at("03-01T19:30", "CREW")
    expect_kept_if_confirmed(
      "office",
      "FIX 2 OUT 2027-03-01 19:01{reason}",
      kept: "{fix}; waiting\nOK 1 fix.\nOK FIX 2 ",
      dropped: "OK 0 fixes.\nOK FIX 1 ",
      () => {
        listing = office("FIXES", "later")
        next = office("FIX 1 OUT 2027-03-01 19:01", "later")
        "{listing}\n{next.first_bytes("OK FIX 1 ".size)}"
      },
    )
  })
}

// ## Answering or withdrawing it

test "a fix is agreed, disputed or withdrawn once, and that's logged" {
  answers = ["AGREE 2 222333 1", "DISPUTE 2 222333 1", "WITHDRAW 1"]
  (line, outcome) =
    each((answers[0], "agreed"), (answers[1], "disputed"), (answers[2], "withdrawn"))
  with_crew(() => {
    _ = office_at("03-01T19:30", "FIX 2 OUT 2027-03-01 19:01")
    since = checkpoint()
    answered = "{forgot}; {outcome} Tue 2027-03-02 06:50 UTC"
    expect office_at("03-02T06:50", line) == "OK {answered}"
    expect since.was_logged(`"msg":"fix ` + outcome + `","fix":"1","crew":"2","kind":"out"`)

    // A disputed OUT is left for the office to withdraw.
    is_disputed = outcome == "disputed"
    for again in answers[..2] { expect office(again) == not_waiting }
    if not is_disputed { expect office("WITHDRAW 1") == not_waiting }
    listed = "{answered}\nOK 1 fix."
    expect office("FIXES 2027-03-01") == listed
    expect office("FIXES") == if is_disputed { listed } else { "OK 0 fixes." }
    expect office("MINE 2 222333") == "OK 0 fixes."
  })
}

test "a sign-out's reply counts that person's waiting fixes" {
  with_crew(() => {
    for fix in ["2 OUT 2027-02-28 19:00", "1 OUT 2027-02-28 19:00", "2 OUT 2027-02-28 20:00"] {
      expect office("FIX {fix}").starts_with("OK")
    }

    out = "OK 2 Bo (camera) is out at Mon 2027-03-01 09:06 UTC."
    expect fix_numbers("MINE 2 222333") == [1, 3]
    expect send("bo", "2 222333") == "{out} You have 2 fixes to answer. See MINE."
    expect send("bo", "DISPUTE 2 222333 3").starts_with("OK")
    expect send("bo", "2 222333") == "{out} You have 1 fix to answer. See MINE."
    expect send("bo", "AGREE 2 222333 1").starts_with("OK")
    expect send("bo", "2 222333") == out
  })
}

test "a fix is answered only with its own person's PIN, and withdrawn only by the office" {
  with_crew(() => {
    since = checkpoint()
    expect office_at("03-01T19:30", "FIX 2 OUT 2027-03-01 19:00").ends_with("; waiting")
    saved = scenarios.stored_rows()
    for (line, reply) in [
      ("AGREE 2 999999 1", wrong_pin),
      ("DISPUTE 2 999999 1", wrong_pin),
      ("AGREE 1 111222 1", no_such_fix),
      ("DISPUTE 1 111222 1", no_such_fix),
      ("AGREE 2 222333 2", no_such_fix),
      ("AGREE 2 222333 222333", "ERR A fix number is from 1 to 99,999."),
      ("FIX 2 OUT 2027-03-01 18:00", office_only),
      ("FIXES", office_only),
      ("FIXES 2027-03-01", office_only),
      ("WITHDRAW 1", office_only),
      ("MINE 2 999999", wrong_pin),
      ("MINE 1 111222", "OK 0 fixes."),
    ] {
      expect send(line, line) == reply
    }

    expect office("WITHDRAW 2") == no_such_fix
    expect scenarios.stored_rows() == saved
    expect fix_numbers("FIXES") == [1]
    for pin in ["111222", "222333", "999999"] {
      expect since.places_reached(pin) == [] and count_writes_containing(pin) == 0
    }
  })
}

test "a waiting fix is answered with the person's new PIN, and shows their new name" {
  with_crew(() => {
    for line in ["FIX 2 OUT 2027-03-01 19:01", "SET 2 NAME Bo Diaz", "SET 2 PIN 999000"] {
      expect office_at("03-01T19:30", line).starts_with("OK")
    }

    expect send("bo", "AGREE 2 222333 1") == wrong_pin
    expect send("bo", "AGREE 2 999000 1")
      == "OK FIX 1 for 2 Bo Diaz (camera): out Mon 2027-03-01 19:06 UTC; entered Mon 2027-03-01 19:30 UTC; agreed Mon 2027-03-01 19:30 UTC"
  })
}

test "an old PIN can't answer a fix, even if it was checked while the new one was being saved" {
  with_crew(() => {
    expect office("FIX 2 OUT 2027-02-28 19:00").starts_with("OK")
    set_disk_fault(:slow(2s))
    (_, reply) = tasks.all(
      () => send("office", "SET 2 PIN 999000"),
      () => {
        wait(1s)
        send("bo", "AGREE 2 222333 1")
      },
    )
    expect reply == wrong_pin
  })
}

test "the office can withdraw a disputed OUT, once, and no other disputed fix" {
  with_bo_out_at_the_wrap(hour: 18, () => {
    set_clock("03-01T23:40")
    expect verdicts("CALL 2027-03-02 06:00 2") == []
    expect office("FIX 2 OUT 2027-03-01 22:00 seen at the gate").starts_with("OK")
    expect send("bo", "DISPUTE 2 222333 1 not me").starts_with("OK")

    since = checkpoint()
    fix = `FIX 1 for 2 Bo (camera): out Mon 2027-03-01 22:00 UTC; entered Mon 2027-03-01 23:40 UTC "seen at the gate"; disputed Mon 2027-03-01 23:40 UTC "not me"; withdrawn Mon 2027-03-01 23:50 UTC`
    expect office_at("03-01T23:50", "WITHDRAW 1") == "OK {fix}"
    expect since.was_logged(`"msg":"fix withdrawn","fix":"1","crew":"2","kind":"out"`)
    for connection in ["office", "later"] {
      expect office("FIXES 2027-03-01", connection) == "{fix}\nOK 1 fix."
      expect office("FIXES", connection) == "OK 0 fixes."
      expect office("WITHDRAW 1", connection) == not_waiting
      expect last_call_line("2027-03-02", connection)
        == "RESTED 2 Bo (camera): call 06:00 UTC; rest from sign-out Mon 2027-03-01 18:00 UTC to Tue 2027-03-02 04:00 UTC"
      power_loss()
      start([])
    }

    expect office("FIX 2 STRIKE 2027-03-01 18:00", "last").starts_with("OK")
    expect send("last", "DISPUTE 2 222333 2").starts_with("OK")
    expect send("last", "WITHDRAW 2") == not_waiting
    expect send("last", "FIXES") == "OK 0 fixes."
  })
}

test "when a fix is agreed, disputed and withdrawn at once, only what's confirmed counts" {
  with_bo_called_but_not_out(() => {
    _ = office_at("03-01T19:30", "FIX 2 OUT 2027-03-01 19:01")
    lines = [("a", "AGREE 2 222333 1"), ("b", "DISPUTE 2 222333 1"), ("office", "WITHDRAW 1")]
    for (client, _) in lines { _ = send(client, "MINE 2 222333") }
    replies = simulate(only: [], () => tasks.map(lines, ((client, line)) => send(client, line)))

    fix = office("FIXES 2027-03-01").lines()[0]
    if replies[1].starts_with("OK") and replies[2].starts_with("OK") {
      // The dispute came first, and the office then withdrew the disputed OUT.
      disputed = "{forgot}; disputed Mon 2027-03-01 19:30 UTC"
      expect fix == "{disputed}; withdrawn Mon 2027-03-01 19:30 UTC"
      expect replies == [not_waiting, "OK {disputed}", "OK {fix}"]
    } else {
      expect replies.sorted() == [not_waiting, not_waiting, "OK {fix}"]
      expect not fix.contains("disputed")
    }

    wanted = if replies[0].starts_with("OK") { "RESTED 2" } else { "UNKNOWN 2" }
    expect verdicts("CALLS 2027-03-02") == [wanted]
  })
}

test "whatever fails, a confirmed answer is kept" {
  (line, outcome) = each(("AGREE 2 222333 1", "agreed"), ("WITHDRAW 1", "withdrawn"))
  with_crew(() => {
    _ = office_at("03-01T19:30", "FIX 2 OUT 2027-03-01 19:01")
    expect_kept_if_confirmed(
      "office",
      line,
      kept: "{forgot}; {outcome} Mon 2027-03-01 19:30 UTC\nOK 1 fix.",
      dropped: "{forgot}; waiting\nOK 1 fix.",
      () => office("FIXES 2027-03-01", "later"),
    )
  })
}

test "whatever fails, a disputed OUT that's confirmed as withdrawn stays so, with its dispute" {
  with_crew(() => {
    _ = office_at("03-01T19:30", "FIX 2 OUT 2027-03-01 19:01")
    _ = office("DISPUTE 2 222333 1 went back")
    fix = forgot + `; disputed Mon 2027-03-01 19:30 UTC "went back"`
    expect_kept_if_confirmed(
      "office",
      "WITHDRAW 1",
      kept: "{fix}; withdrawn Mon 2027-03-01 19:30 UTC\nOK 1 fix.",
      dropped: "{fix}\nOK 1 fix.",
      () => office("FIXES 2027-03-01", "later"),
    )
  })
}
