// These tests run the real main on a simulated network, disk and clock.
import random
import tasks
import server/scenarios {
  checkpoint, count_writes_containing, power_loss, send_sigterm, set_disk_fault, start, wait,
}
import ./scenes/steps {
  agree_to, already_out, at_time, bad_reason, bo_rested, bo_short, bo_unknown, draw,
  expect_kept_if_confirmed, fix_numbers, forgot, last_call_line, no_such_fix, not_waiting,
  nothing_to_mark, nothing_to_strike, office, office_at, office_only, out_of_reach, same_fix, send,
  set_clock, verdicts, with_bo_called_but_not_out, with_bo_out_at_the_wrap, with_crew, with_server,
  wrong_pin,
}

with scenarios

test "the evening in README.md" {
  with_server(zone: "PST8PDT,M3.2.0,M11.1.0", () => {
    set_clock("03-02T03:02")
    expect office("ADD 12 482193 camera Ann Lee") == "OK Added 12 Ann Lee (camera)."
    expect office("SET 12 HEAD yes") == "OK 12 Ann Lee (camera), rest 10.0 h, head"
    expect office("12 482193") == "OK 12 Ann Lee (camera) is out at Mon 2027-03-01 19:06 PST."
    expect office("WRAP 12 482193 19:30") == "OK The wrap for camera is Mon 2027-03-01 19:30 PST."
    expect office("CALL 2027-03-02 05:00 all") == """
      SHORT 12 Ann Lee (camera): call 05:00 PST; rest from wrap Mon 2027-03-01 19:30 PST to Tue 2027-03-02 05:30 PST
      OK Called 1 for Tue 2027-03-02 05:00 PST. On 2027-03-02: 1 short, 0 unknown, 0 rested.
      """
  })
}

// ## Connections

test "a shutdown doesn't wait for an idle client" {
  with_server(() => {
    _ = send("ann", "HELP")
    since = checkpoint()
    send_sigterm()
    expect since.exit_codes() == [0]
    expect checkpoint().at - since.at < 1_000
  })
}

// ## The office

test "the server won't start without a password for the office" {
  scenarios.run(main, autostart: false, () => {
    outcome = scenarios.run_command("--listen 127.0.0.1:8090")
    expect outcome.exit_code == 2 and outcome.stderr.contains("OFFICE_PASSWORD")
  })
}

test "the server won't start with a password that ends in a space" {
  scenarios.run(main, autostart: false, settings: ["--listen", "127.0.0.1:8090"], () => {
    since = checkpoint()
    start(["OFFICE_PASSWORD=quiet on the set "])
    expect since.exit_codes() == [2] and since.was_logged("OFFICE_PASSWORD")
  })
}

test "the office can sign in with any password that the server starts with" {
  // The second is as long as a line has room for, and the third is a byte longer.
  middle = each("quiet  on the set", "ab".repeat(2_044) + "c", "ab".repeat(2_045))
  edge = each("", " ", "\t", "\u{a0}", "e\u{301}")
  password = each("{edge}{middle}", "{middle}{edge}")
  can_be_typed = password == password.trim() and "OFFICE {password}".size <= 4_096

  scenarios.run(main, autostart: false, settings: ["--listen", "127.0.0.1:8090"], () => {
    since = checkpoint()
    start(["OFFICE_PASSWORD={password}"])
    if since.exit_codes().is_empty() {
      expect send("office", "OFFICE {password}") == "OK Signed in as the office."
    } else {
      expect not can_be_typed
      expect since.exit_codes() == [2] and since.was_logged("OFFICE_PASSWORD")
      expect since.places_reached(middle) == []
    }
  })
}

// ## Entering fixes

test "an OUT is rounded and logged, and waits" {
  with_bo_called_but_not_out(() => {
    since = checkpoint()
    set_clock("03-01T19:30")
    expect office("FIX 2 OUT 2027-03-01 19:01") == "OK {forgot}; waiting"
    expect since.was_logged(
      `"msg":"fix entered","fix":"1","crew":"2","kind":"out","at":"2027-03-01T19:06:00.000Z"`
    )

    expect last_call_line() == bo_unknown
    expect office("OUTS 2027-03-01") == "OK 0 signed out on 2027-03-01."
    expect office("FIXES") == "{forgot}; waiting\nOK 1 fix."
  })
}

test "a fix that's refused uses no number" {
  with_crew(() => {
    at_time("03-01T18:59", "2 222333")

    // The scene's clock can't be held at 19:30, so state.tests has the exact limits.
    set_clock("03-01T19:29", seconds: 50)
    for (fix, refusal) in [
      ("2 OUT 2027-03-01 19:25", out_of_reach),
      ("2 OUT 2027-03-01 18:55", already_out),
      ("2 OUT 2027-02-15 19:24", out_of_reach),
      ("2 STRIKE 2027-03-01 18:59", nothing_to_strike),
      ("1 STRIKE 2027-03-01 19:00", nothing_to_strike),
      ("2 ABSENT 2027-03-01 07:00", nothing_to_mark),
      ("2 OUT 0000-01-01 00:01", out_of_reach),
      ("2 OUT 9998-12-31 23:59", out_of_reach),
      ("9 OUT 2027-03-01 18:00", "ERR Nobody has that crew number."),
    ] {
      expect office("FIX {fix}") == refusal
    }

    expect office("FIX 2 OUT 2027-02-15 19:25").starts_with("OK FIX 1 for 2 ")
    expect office("FIX 2 OUT 2027-02-15 19:30") == same_fix
    expect office("fix 1 out 2027-02-15 19:30").starts_with("OK FIX 2 for 1 ")
  })
}

test "a date's fixes go by their local time after rounding, and are listed by number" {
  with_crew(zone: "PST8", () => {
    for fix in ["3 OUT 2027-02-27 23:55", "1 OUT 2027-02-27 23:54", "2 OUT 2027-02-27 00:00"] {
      expect office("FIX {fix}").starts_with("OK")
    }

    expect fix_numbers("FIXES 2027-02-27") == [2, 3]
    expect fix_numbers("FIXES 2027-02-28") == [1]
    expect fix_numbers("FIXES") == [1, 2, 3]
    expect office("FIXES 2027-03-01") == "OK 0 fixes."
  })
}

// ## Answering fixes

test "a fix is agreed, disputed or withdrawn once, and that's logged" {
  answers = ["AGREE 2 222333 1", "DISPUTE 2 222333 1", "WITHDRAW 1"]
  (line, outcome) =
    each((answers[0], "agreed"), (answers[1], "disputed"), (answers[2], "withdrawn"))
  with_crew(() => {
    _ = office_at("03-01T19:30", "FIX 2 OUT 2027-03-01 19:01")
    since = checkpoint()
    answered = "{forgot}; {outcome} Tue 2027-03-02 06:50 UTC"
    expect office_at("03-02T06:50", line) == "OK {answered}"
    expect since.was_logged(`"msg":"fix ` + outcome + `","fix":"1","crew":"2","kind":"out"`)

    // A disputed OUT is left for the office to withdraw.
    is_disputed = outcome == "disputed"
    for again in answers[..2] { expect office(again) == not_waiting }
    if not is_disputed { expect office("WITHDRAW 1") == not_waiting }
    listed = "{answered}\nOK 1 fix."
    expect office("FIXES 2027-03-01") == listed
    expect office("FIXES") == if is_disputed { listed } else { "OK 0 fixes." }
    expect office("MINE 2 222333") == "OK 0 fixes."
  })
}

test "a sign-out's reply counts that person's waiting fixes" {
  with_crew(() => {
    for fix in ["2 OUT 2027-02-28 19:00", "1 OUT 2027-02-28 19:00", "2 OUT 2027-02-28 20:00"] {
      expect office("FIX {fix}").starts_with("OK")
    }

    out = "OK 2 Bo (camera) is out at Mon 2027-03-01 09:06 UTC."
    expect fix_numbers("MINE 2 222333") == [1, 3]
    expect send("bo", "2 222333") == "{out} You have 2 fixes to answer. See MINE."
    expect send("bo", "DISPUTE 2 222333 3").starts_with("OK")
    expect send("bo", "2 222333") == "{out} You have 1 fix to answer. See MINE."
    expect send("bo", "AGREE 2 222333 1").starts_with("OK")
    expect send("bo", "2 222333") == out
  })
}

test "a fix is answered only with its own person's PIN, and withdrawn only by the office" {
  with_crew(() => {
    since = checkpoint()
    expect office_at("03-01T19:30", "FIX 2 OUT 2027-03-01 19:00").ends_with("; waiting")
    saved = scenarios.stored_rows()
    for (line, reply) in [
      ("AGREE 2 999999 1", wrong_pin),
      ("DISPUTE 2 999999 1", wrong_pin),
      ("AGREE 1 111222 1", no_such_fix),
      ("DISPUTE 1 111222 1", no_such_fix),
      ("AGREE 2 222333 2", no_such_fix),
      ("AGREE 2 222333 222333", "ERR A fix number is from 1 to 99,999."),
      ("FIX 2 OUT 2027-03-01 18:00", office_only),
      ("FIXES", office_only),
      ("FIXES 2027-03-01", office_only),
      ("WITHDRAW 1", office_only),
      ("MINE 2 999999", wrong_pin),
      ("MINE 1 111222", "OK 0 fixes."),
    ] {
      expect send(line, line) == reply
    }

    expect office("WITHDRAW 2") == no_such_fix
    expect scenarios.stored_rows() == saved
    expect fix_numbers("FIXES") == [1]
    for pin in ["111222", "222333", "999999"] {
      expect since.places_reached(pin) == [] and count_writes_containing(pin) == 0
    }
  })
}

test "a waiting fix is answered with the person's new PIN, and shows their new name" {
  with_crew(() => {
    for line in ["FIX 2 OUT 2027-03-01 19:01", "SET 2 NAME Bo Diaz", "SET 2 PIN 999000"] {
      expect office_at("03-01T19:30", line).starts_with("OK")
    }

    expect send("bo", "AGREE 2 222333 1") == wrong_pin
    expect send("bo", "AGREE 2 999000 1")
      == "OK FIX 1 for 2 Bo Diaz (camera): out Mon 2027-03-01 19:06 UTC; entered Mon 2027-03-01 19:30 UTC; agreed Mon 2027-03-01 19:30 UTC"
  })
}

test "an old PIN can't answer a fix, even if it was checked while the new one was being saved" {
  with_crew(() => {
    expect office("FIX 2 OUT 2027-02-28 19:00").starts_with("OK")
    set_disk_fault(:slow(2s))
    (_, reply) = tasks.all(
      () => send("office", "SET 2 PIN 999000"),
      () => {
        wait(1s)
        send("bo", "AGREE 2 222333 1")
      },
    )
    expect reply == wrong_pin
  })
}

// ## Fixes that count

test "someone who forgot to sign out is rested once they agree to an OUT" {
  with_bo_called_but_not_out(() => {
    _ = office_at("03-01T19:30", "FIX 2 OUT 2027-03-01 19:01")
    for list in ["MINE 2 222333", "FIXES"] {
      expect office_at("03-02T06:50", list) == "{forgot}; waiting\nOK 1 fix."
    }

    expect send("bo", "AGREE 2 222333 1") == "OK {forgot}; agreed Tue 2027-03-02 06:50 UTC"
    for connection in ["office", "later"] {
      expect last_call_line("2027-03-02", connection)
        == "RESTED 2 Bo (camera): call 07:00 UTC; rest from sign-out Mon 2027-03-01 19:06 UTC to Tue 2027-03-02 05:06 UTC; fixed"
      expect office("OUTS 2027-03-01", connection)
        == "OUT 2 Bo (camera): 19:06 UTC (fix 1)\nOK 1 signed out on 2027-03-01."
      expect office("FIXES", connection) == "OK 0 fixes."
      expect office("FIX 2 OUT 2027-03-01 19:05", connection) == already_out
      power_loss()
      start([])
    }
  })
}

test "a line says that it's fixed only if it would otherwise read differently" {
  with_crew(() => {
    at_time("03-01T18:00", "2 222333")
    at_time("03-01T19:00", "WRAP 1 111222 19:00")
    expect verdicts("CALL 2027-03-02 07:00 2") == []
    set_clock("03-02T08:00")
    line = last_call_line()
    expect line.contains("; rest from wrap Mon 2027-03-01 19:00 UTC to ")

    // These are before the wrap, and after the call.
    for fix in ["OUT 2027-03-01 18:30", "OUT 2027-03-02 07:01"] { agree_to(fix) }
    expect last_call_line() == line

    agree_to("OUT 2027-03-01 19:00")
    expect last_call_line() == line.replace("from wrap", "from sign-out") + "; fixed"
  })
}

test "it's the time that an OUT gives, and not the rounded one, that puts it before a call" {
  with_bo_out_at_the_wrap(() => {
    expect verdicts("CALL 2027-03-02 07:03 2") == []
    set_clock("03-02T08:00")
    (clock, verdict) = each(("07:03", "SHORT 2"), ("07:04", "RESTED 2"))
    agree_to("OUT 2027-03-02 {clock}")
    expect verdicts("CALLS 2027-03-02") == [verdict]
  })
}

test "an OUT keeps its department if the person is moved before they agree" {
  with_bo_called_but_not_out(() => {
    at_time("03-01T23:00", "WRAP 3 333444 23:00")
    for line in ["FIX 2 OUT 2027-03-01 18:00", "SET 2 DEPARTMENT grip", "AGREE 2 222333 1"] {
      expect office(line).starts_with("OK")
    }

    expect last_call_line()
      == "RESTED 2 Bo (grip): call 07:00 UTC; rest from wrap Mon 2027-03-01 19:00 UTC to Tue 2027-03-02 05:00 UTC; fixed"
  })
}

test "an OUT that's entered after a move goes by the wrap of the department that they left" {
  with_crew(() => {
    at_time("03-01T18:00", "WRAP 3 333444 18:00")
    at_time("03-01T19:29", "2 222333")
    at_time("03-01T23:00", "WRAP 1 111222 23:00")
    expect verdicts("CALL 2027-03-02 06:00 2") == ["SHORT 2"]
    expect office("SET 2 DEPARTMENT grip").starts_with("OK")
    power_loss()
    start([])

    set_clock("03-01T23:10")
    for line in ["FIX 2 OUT 2027-03-01 19:45", "AGREE 2 222333 1"] {
      expect office(line, "later").starts_with("OK")
    }

    expect last_call_line(connection: "later")
      == "SHORT 2 Bo (grip): call 06:00 UTC; rest from wrap Mon 2027-03-01 23:00 UTC to Tue 2027-03-02 09:00 UTC"
  })
}

test "it's the time that an OUT gives, and not the rounded one, that puts it before a move" {
  with_crew(() => {
    at_time("03-01T18:00", "WRAP 3 333444 18:00")

    // The scene's clock can't be held at 19:45, so state.tests has the exact moment.
    set_clock("03-01T19:44", seconds: 58)
    expect office("SET 2 DEPARTMENT grip").starts_with("OK")
    at_time("03-01T23:00", "WRAP 1 111222 23:00")
    expect verdicts("CALL 2027-03-02 06:00 2") == ["UNKNOWN 2"]
    for line in ["SET 2 DEPARTMENT sound", "FIX 2 OUT 2027-03-01 19:44"] {
      expect office(line).starts_with("OK")
    }

    expect last_call_line()
      == "SHORT 2 Bo (sound): call 06:00 UTC; rest from wrap Mon 2027-03-01 23:00 UTC to Tue 2027-03-02 09:00 UTC; fix waiting"
    expect office("WITHDRAW 1").starts_with("OK")
    agree_to("OUT 2027-03-01 19:45")
    expect last_call_line()
      == "RESTED 2 Bo (sound): call 06:00 UTC; rest from sign-out Mon 2027-03-01 19:48 UTC to Tue 2027-03-02 05:48 UTC; fixed"
  })
}

// Each department wraps at its own time, so the line shows which one the OUT got. The clock goes
// back as well as forward between moves, as when it's put right.
test "whenever someone is moved, an OUT gets the department of the last move by its time" (
  seed: u64,
) {
  with_crew(() => {
    var rng = random.new(seed), wanted = "camera"
    wraps = Map.of_pairs([("camera", "21:00"), ("grip", "22:00"), ("sound", "23:00")])
    set_clock("03-01T23:00")
    for department, wrap in wraps {
      for line in ["SET 1 DEPARTMENT {department}", "WRAP 1 111222 {wrap}"] {
        expect send("office", line).starts_with("OK")
      }
    }

    // The crew were added at 09:00.
    left = draw(edit rng, ["08:00", "12:00", "19:44", "19:46"])
    for _ in 0..rng.below(6) {
      moved = draw(edit rng, ["10:00", "19:43", "19:45", "19:47", "23:00"])
      department = draw(edit rng, wraps.keys())
      expect office_at("03-01T{moved}", "SET 2 DEPARTMENT {department}").starts_with("OK")
      if moved < left { wanted = department }
    }

    expect office_at("03-01T23:30", "CALL 2027-03-02 06:00 2").contains("OK Called 1")
    agree_to("OUT 2027-03-01 {left}")
    expect last_call_line().contains("; rest from wrap Mon 2027-03-01 {wraps[wanted]} UTC ")
  })
}

// ## Fixes that warn

test "a waiting OUT that leaves someone short warns, until it's withdrawn" {
  with_bo_out_at_the_wrap(() => {
    expect verdicts("CALL 2027-03-02 07:00 2") == []
    _ = office_at("03-01T23:10", "FIX 2 OUT 2027-03-01 23:00")
    expect office("SHORT 2027-03-02")
      == "{bo_short}; fix waiting\nOK On 2027-03-02: 1 short, 0 unknown, 0 rested."

    expect office_at("03-01T23:15", "WITHDRAW 1")
      == "OK FIX 1 for 2 Bo (camera): out Mon 2027-03-01 23:00 UTC; entered Mon 2027-03-01 23:10 UTC; withdrawn Mon 2027-03-01 23:15 UTC"
    expect last_call_line() == bo_rested
    expect send("bo", "AGREE 2 222333 1") == not_waiting
  })
}

test "a warning takes the place of fixed, and only if it changes the line" {
  with_bo_called_but_not_out(() => {
    set_clock("03-01T23:10")
    agree_to("OUT 2027-03-01 22:00")
    fixed = last_call_line()
    expect fixed.starts_with("SHORT 2 ") and fixed.ends_with("08:00 UTC; fixed")

    expect office("FIX 2 OUT 2027-03-01 21:30").starts_with("OK")
    expect last_call_line() == fixed
    expect office("FIX 2 OUT 2027-03-01 23:00").starts_with("OK")
    expect last_call_line() == "{bo_short}; fix waiting"
    expect office("DISPUTE 2 222333 3").starts_with("OK")
    expect last_call_line() == "{bo_short}; fix disputed"
    expect office("WITHDRAW 3").starts_with("OK")
    expect last_call_line() == fixed
  })
}

test "a waiting OUT can't clear someone by bringing another department's earlier wrap" {
  with_bo_out_at_the_wrap(() => {
    at_time("03-01T19:00", "WRAP 3 333444 19:00")
    expect office_at("03-01T19:15", "SET 2 DEPARTMENT grip").starts_with("OK")
    at_time("03-01T23:00", "WRAP 1 111222 23:00")
    short = office("CALL 2027-03-02 07:00 2").lines()[0]
    expect office("FIX 2 OUT 2027-03-01 19:30").starts_with("OK")
    expect short.starts_with("SHORT 2 ") and last_call_line() == short
  })
}

// ## Striking an out time

test "a sign-out from the next morning is mended by a STRIKE and an OUT" {
  with_bo_called_but_not_out(() => {
    at_time("03-02T06:40", "2 222333")
    expect office_at("03-02T08:00", "FIX 2 STRIKE 2027-03-02 06:42")
      == "OK FIX 1 for 2 Bo (camera): strike Tue 2027-03-02 06:42 UTC; entered Tue 2027-03-02 08:00 UTC; waiting"
    expect office("FIX 2 STRIKE 2027-03-02 06:42") == same_fix
    expect office("FIX 2 OUT 2027-03-01 18:45").starts_with("OK FIX 2 ")
    expect last_call_line()
      == "SHORT 2 Bo (camera): call 07:00 UTC; rest from sign-out Tue 2027-03-02 06:42 UTC to Tue 2027-03-02 16:42 UTC"

    expect office_at("03-02T18:59", "2 222333")
      == "OK 2 Bo (camera) is out at Tue 2027-03-02 19:00 UTC. You have 2 fixes to answer. See MINE."
    expect send("bo", "AGREE 2 222333 1").starts_with("OK")
    expect last_call_line() == "{bo_unknown}; fixed"
    expect send("bo", "AGREE 2 222333 2").starts_with("OK")
    expect last_call_line()
      == "RESTED 2 Bo (camera): call 07:00 UTC; rest from wrap Mon 2027-03-01 19:00 UTC to Tue 2027-03-02 05:00 UTC; fixed"
    expect office("OUTS 2027-03-02")
      == "OUT 2 Bo (camera): 06:42 UTC (struck by fix 1), 19:00 UTC\nOK 1 signed out on 2027-03-02."
    expect office("FIX 2 STRIKE 2027-03-02 06:42") == nothing_to_strike
  })
}

test "someone who disputes a STRIKE stays short" {
  with_bo_called_but_not_out(() => {
    at_time("03-01T22:59", "2 222333")
    for fix in ["STRIKE 2027-03-01 23:00", "OUT 2027-03-01 19:00"] {
      expect office_at("03-01T23:10", "FIX 2 {fix}").starts_with("OK")
      expect last_call_line() == bo_short
    }

    disputed = "FIX 1 for 2 Bo (camera): strike Mon 2027-03-01 23:00 UTC; entered Mon 2027-03-01 23:10 UTC; disputed Mon 2027-03-01 23:20 UTC"
    agreed = "FIX 2 for 2 Bo (camera): out Mon 2027-03-01 19:00 UTC; entered Mon 2027-03-01 23:10 UTC; agreed Mon 2027-03-01 23:20 UTC"
    for (line, reply) in [
      ("DISPUTE 2 222333 1", "OK {disputed}"),
      ("AGREE 2 222333 2", "OK {agreed}"),
      ("WITHDRAW 1", not_waiting),
      ("AGREE 2 222333 1", not_waiting),
    ] {
      expect office_at("03-01T23:20", line) == reply
      expect last_call_line() == bo_short
    }

    power_loss()
    start([])
    expect office("FIXES 2027-03-01", "later") == "{disputed}\n{agreed}\nOK 2 fixes."
  })
}

test "an OUT can be struck and entered anew, even for someone who has left" {
  with_bo_called_but_not_out(() => {
    expect office_at("03-01T20:00", "SET 2 ACTIVE no").starts_with("OK")
    for kind in ["OUT", "STRIKE"] { agree_to("{kind} 2027-03-01 19:30") }
    struck = "OUT 2 Bo (camera): 19:30 UTC (fix 1) (struck by fix 2)"
    expect office("OUTS 2027-03-01") == "{struck}\nOK 0 signed out on 2027-03-01."
    expect last_call_line() == bo_unknown

    agree_to("OUT 2027-03-01 19:25")
    expect office("OUTS 2027-03-01")
      == "{struck}, 19:30 UTC (fix 3)\nOK 1 signed out on 2027-03-01."
    expect verdicts("CALLS 2027-03-02") == ["RESTED 2"]
    expect send("bo", "2 222333") == "ERR That person is no longer on the crew."

    expect office("FIX 2 STRIKE 2027-03-01 19:30").starts_with("OK")
    expect fix_numbers("MINE 2 222333") == [4]
    expect send("bo", "AGREE 2 222333 4").starts_with("OK")
    expect office("OUTS 2027-03-01").starts_with("{struck}, 19:30 UTC (fix 3) (struck by fix 4)\n")
  })
}

test "one STRIKE covers a sign-out and an OUT that came to have the same out time" {
  with_bo_called_but_not_out(() => {
    set_clock("03-01T19:31")
    agree_to("OUT 2027-03-01 19:30")
    at_time("03-01T19:29", "2 222333")  // The server's clock has been put back.
    expect not last_call_line().contains("fixed")

    set_clock("03-01T19:31")
    agree_to("STRIKE 2027-03-01 19:30")
    expect office("OUTS 2027-03-01").lines()[0]
      == "OUT 2 Bo (camera): 19:30 UTC (struck by fix 2), 19:30 UTC (fix 1) (struck by fix 2)"
    expect last_call_line() == "{bo_unknown}; fixed"
  })
}

test "if the clocks repeat a time, an OUT is the later reading, and a STRIKE the latest that's left" {
  with_crew(zone: "PST8PDT,M3.2.0,M11.1.0", () => {
    at_time("11-07T08:29", "2 222333")
    expect office_at("11-07T08:45", "FIX 2 OUT 2027-11-07 01:30") == out_of_reach

    set_clock("11-07T12:00")
    agree_to("OUT 2027-11-07 01:30")
    expect office("FIX 2 STRIKE 2027-11-07 01:30").contains(": strike Sun 2027-11-07 01:30 PST;")
    expect office("FIX 2 STRIKE 2027-11-07 01:30") == same_fix
    expect office("AGREE 2 222333 2").starts_with("OK")
    agree_to("STRIKE 2027-11-07 01:30")
    expect office("OUTS 2027-11-07").lines()[0]
      == "OUT 2 Bo (camera): 01:30 PDT (struck by fix 3), 01:30 PST (fix 1) (struck by fix 2)"
  })
}

// ## Absences

test "a call that someone didn't work keeps its line, and is no longer their previous call" {
  with_bo_out_at_the_wrap(() => {
    expect verdicts("CALL 2027-03-02 07:00 2") == []
    at_time("03-02T18:00", "WRAP 1 111222 18:00")
    expect verdicts("CALL 2027-03-03 07:00 2") == ["UNKNOWN 2"]
    expect office("FIX 2 ABSENT 2027-03-02 07:00")
      == "OK FIX 1 for 2 Bo (camera): absent Tue 2027-03-02 07:00 UTC; entered Tue 2027-03-02 18:00 UTC; waiting"
    expect verdicts("CALLS 2027-03-03") == ["UNKNOWN 2"]
    expect last_call_line() == bo_rested

    expect send("bo", "AGREE 2 222333 1").starts_with("OK")
    expect last_call_line("2027-03-03")
      == "RESTED 2 Bo (camera): call 07:00 UTC; rest from wrap Tue 2027-03-02 18:00 UTC to Wed 2027-03-03 04:00 UTC; fixed"
    expect office("CALLS 2027-03-02")
      == "{bo_rested}; absent\nOK On 2027-03-02: 0 short, 0 unknown, 1 rested."
    expect office("FIX 2 ABSENT 2027-03-02 07:00") == nothing_to_mark
    expect office("FIX 2 ABSENT 2027-03-03 07:00") == out_of_reach
  })
}

test "absent comes after any other note, and a short call stays on the list" {
  with_bo_called_but_not_out(() => {
    set_clock("03-02T08:00")
    agree_to("ABSENT 2027-03-02 07:00")
    expect office("FIX 2 OUT 2027-03-01 23:00").starts_with("OK")
    expect office("SHORT 2027-03-02").lines()[0] == "{bo_short}; fix waiting; absent"
    expect send("bo", "AGREE 2 222333 2").starts_with("OK")
    expect office("SHORT 2027-03-02").lines()[0] == "{bo_short}; fixed; absent"
  })
}

test "a disputed OUT warns of an absent call too, until it's withdrawn" {
  with_bo_out_at_the_wrap(() => {
    expect verdicts("CALL 2027-03-02 07:00 2") == []
    set_clock("03-02T08:00")
    agree_to("ABSENT 2027-03-02 07:00")
    for line in ["FIX 2 OUT 2027-03-01 23:00", "DISPUTE 2 222333 2"] {
      expect office(line).starts_with("OK")
    }

    expect last_call_line() == "{bo_short}; fix disputed; absent"
    expect office("WITHDRAW 2").starts_with("OK")
    expect last_call_line() == "{bo_rested}; absent"
  })
}

test "ABSENT finds a call at a time that the clocks repeat or skip" {
  (date, given, shown) = each(
    ("11-07", "2027-11-07 01:30", "Sun 2027-11-07 01:30 PDT"),
    ("03-14", "2027-03-14 02:30", "Sun 2027-03-14 01:30 PST"),
  )
  with_crew(zone: "PST8PDT,M3.2.0,M11.1.0", () => {
    expect office("CALL {given} 2").contains("OK Called 1 for {shown}.")
    expect office_at("{date}T20:00", "FIX 2 ABSENT {given}").contains(": absent {shown};")
  })
}

// ## Reasons

test "the office's reason is in the fix's line, wherever that's shown, and not in OUTS" {
  with_crew(() => {
    fix = forgot + ` "Seen at Gate 4, in van 4417"`
    expect office_at("03-01T19:30", "FIX 2 OUT 2027-03-01 19:01 Seen at Gate 4, in van 4417")
      == "OK {fix}; waiting"
    for list in ["MINE 2 222333", "FIXES", "FIXES 2027-03-01"] {
      expect office(list) == "{fix}; waiting\nOK 1 fix."
    }

    expect office_at("03-01T19:40", "AGREE 2 222333 1")
      == "OK {fix}; agreed Mon 2027-03-01 19:40 UTC"
    expect office("OUTS 2027-03-01")
      == "OUT 2 Bo (camera): 19:06 UTC (fix 1)\nOK 1 signed out on 2027-03-01."
  })
}

test "a dispute's reason stands beside the office's, for good" {
  with_crew(() => {
    since = checkpoint()
    _ = office_at("03-01T19:30", "FIX 2 OUT 2027-03-01 18:00 left with the truck")
    set_clock("03-01T19:40")
    fix = `FIX 1 for 2 Bo (camera): out Mon 2027-03-01 18:00 UTC; entered Mon 2027-03-01 19:30 UTC "left with the truck"; disputed Mon 2027-03-01 19:40 UTC "I went back; left at 19:20"`
    expect send("bo", "DISPUTE 2 222333 1 I went back; left at 19:20") == "OK {fix}"
    expect send("bo", "DISPUTE 2 222333 1 never mind") == not_waiting

    power_loss()
    start([])
    expect office("FIXES 2027-03-01", "later") == "{fix}\nOK 1 fix."

    fields = `"fix":"1","crew":"2","kind":"out","at":"2027-03-01T18:00:00.000Z","reason":`
    expect since.was_logged(`"msg":"fix entered",` + fields + `"left with the truck"}`)
    expect since.was_logged(`"msg":"fix disputed",` + fields + `"I went back; left at 19:20"}`)
    expect not since.was_logged("never mind")
  })
}

test "only a fix's own person can say why they dispute it" {
  with_crew(() => {
    since = checkpoint()
    _ = office_at("03-01T19:30", "FIX 2 OUT 2027-03-01 18:00")
    expect send("ann", "DISPUTE 2 999999 1 not me") == wrong_pin
    expect send("ann", "DISPUTE 1 111222 1 not me") == no_such_fix
    expect since.places_reached("not me") == []
    expect send("bo", "dispute 2 222333 1 Zoë   saw me  LATER")
      == `OK FIX 1 for 2 Bo (camera): out Mon 2027-03-01 18:00 UTC; entered Mon 2027-03-01 19:30 UTC; disputed Mon 2027-03-01 19:30 UTC "Zoë saw me LATER"`
  })
}

test "a reason doesn't make a different fix, and AGREE and WITHDRAW take none" {
  with_crew(() => {
    at_time("03-01T18:58", "2 222333")
    strike = "FIX 2 STRIKE 2027-03-01 19:00"
    expect office_at("03-01T19:30", "{strike} only a break").starts_with("OK FIX 1 ")
    for line in ["{strike} another reason", strike] { expect office(line) == same_fix }
    for line in ["AGREE 2 222333 1 fine", "WITHDRAW 1 my slip"] {
      expect office(line) == "ERR That command takes other words. Type HELP to see them."
    }

    expect office("WITHDRAW 1")
      == `OK FIX 1 for 2 Bo (camera): strike Mon 2027-03-01 19:00 UTC; entered Mon 2027-03-01 19:30 UTC "only a break"; withdrawn Mon 2027-03-01 19:30 UTC`
  })
}

test "the reason for an absence isn't in the list of calls" {
  with_crew(() => {
    expect office_at("03-01T05:00", "CALL 2027-03-01 07:00 2").contains("OK Called 1")
    expect office_at("03-01T19:30", "FIX 2 ABSENT 2027-03-01 07:00 sick")
      == `OK FIX 1 for 2 Bo (camera): absent Mon 2027-03-01 07:00 UTC; entered Mon 2027-03-01 19:30 UTC "sick"; waiting`
    expect send("bo", "AGREE 2 222333 1").starts_with("OK")
    expect last_call_line("2027-03-01")
      == "UNKNOWN 2 Bo (camera): call 07:00 UTC; no sign-out; no wrap; absent"
  })
}

test "a command whose reason can't be kept records nothing, and uses no number" {
  with_crew(() => {
    set_clock("03-01T19:30")
    refused = ["x".repeat(201), "é".repeat(101), `he said "bye"`, "a\u{1b}b"]
    for reason in refused {
      expect office("FIX 2 OUT 2027-03-01 18:00 {reason}") == bad_reason
    }

    expect scenarios.stored_rows("fixes").is_empty()
    expect office("FIX 2 OUT 2027-03-01 18:00 {"x".repeat(200)}").starts_with("OK FIX 1 ")

    for reason in refused { expect office("DISPUTE 2 222333 1 {reason}") == bad_reason }
    expect fix_numbers("FIXES") == [1]
    expect send("bo", "DISPUTE 2 222333 1 {"é".repeat(100)}")
      .ends_with("; disputed Mon 2027-03-01 19:30 UTC \"{"é".repeat(100)}\"")
  })
}

test "a FIX whose reason begins with am or pm is refused, and a dispute's isn't" {
  bad_time = "ERR Write a time on the 24-hour clock, as in 07:00 or 19:30."
  with_crew(() => {
    set_clock("03-01T23:30")
    for reason in ["pm", "PM", "p.m.", "A.M", "(pm)", "pm, with the truck"] {
      expect office("FIX 2 OUT 2027-03-01 11:00 {reason}") == bad_time
    }

    expect office("FIX 2 OUT 2027-03-01 23:00 pm") == bad_time
    at_time("03-01T23:29", "2 222333")
    expect office_at("03-01T23:40", "FIX 2 STRIKE 2027-03-01 23:30 pm") == bad_time
    expect office("FIX 2 OUT 2027-03-01 23:00 amended by the PM")
      == `OK FIX 1 for 2 Bo (camera): out Mon 2027-03-01 23:00 UTC; entered Mon 2027-03-01 23:40 UTC "amended by the PM"; waiting`
    expect send("bo", "DISPUTE 2 222333 1 am sure it was later").ends_with(`"am sure it was later"`)
  })
}

test "a reason is logged whole, with JSON's escapes" {
  (reason, logged) = each(
    ("sick", "sick"),
    (`Zoë's van, a\b`, `Zo\u00eb's van, a\\b`),
    ("é".repeat(100), `\u00e9`.repeat(100)),
    (`\`.repeat(200), `\`.repeat(400)),
  )
  with_crew(() => {
    since = checkpoint()
    expect office("FIX 2 OUT 2027-02-28 18:00 {reason}").starts_with("OK")
    fields = `"fix":"1","crew":"2","kind":"out","at":"2027-02-28T18:00:00.000Z"`
    expect since.was_logged(`"msg":"fix entered",` + fields + `,"reason":"` + logged + `"}`)
  })
}

// ## Disputed OUTs

test "a disputed OUT goes on warning, together with the waiting ones" {
  with_bo_out_at_the_wrap(hour: 18, () => {
    set_clock("03-01T23:40")
    expect verdicts("CALL 2027-03-02 06:00 2") == []
    expect office("FIX 2 OUT 2027-03-01 22:00").starts_with("OK")
    expect send("bo", "DISPUTE 2 222333 1 I left at 23:30").starts_with("OK")

    disputed = "SHORT 2 Bo (camera): call 06:00 UTC; rest from sign-out Mon 2027-03-01 22:00 UTC to Tue 2027-03-02 08:00 UTC; fix disputed"
    wanted = "{disputed}\nOK On 2027-03-02: 1 short, 0 unknown, 0 rested."
    expect office("SHORT 2027-03-02") == wanted
    power_loss()
    start([])
    expect office("SHORT 2027-03-02", "later") == wanted

    listing = office("FIXES", "later")
    expect listing.starts_with("FIX 1 ") and listing.ends_with("23:30\"\nOK 1 fix.")
    expect send("later", "MINE 2 222333") == "OK 0 fixes."
    for answer in ["AGREE", "DISPUTE"] {
      expect send("later", "{answer} 2 222333 1") == not_waiting
    }

    expect send("later", "FIX 2 OUT 2027-03-01 21:00").starts_with("OK")
    expect last_call_line(connection: "later") == disputed

    short = "SHORT 2 Bo (camera): call 06:00 UTC; rest from sign-out Mon 2027-03-01 23:30 UTC to Tue 2027-03-02 09:30 UTC"
    expect send("later", "FIX 2 OUT 2027-03-01 23:30").starts_with("OK")
    expect last_call_line(connection: "later") == "{short}; fix waiting"
    expect send("later", "AGREE 2 222333 3").starts_with("OK")
    expect last_call_line(connection: "later") == "{short}; fixed"
    expect send("later", "2 222333").ends_with(" You have 1 fix to answer. See MINE.")
  })
}

test "the office can withdraw a disputed OUT, once, and no other disputed fix" {
  with_bo_out_at_the_wrap(hour: 18, () => {
    set_clock("03-01T23:40")
    expect verdicts("CALL 2027-03-02 06:00 2") == []
    expect office("FIX 2 OUT 2027-03-01 22:00 seen at the gate").starts_with("OK")
    expect send("bo", "DISPUTE 2 222333 1 not me").starts_with("OK")

    since = checkpoint()
    fix = `FIX 1 for 2 Bo (camera): out Mon 2027-03-01 22:00 UTC; entered Mon 2027-03-01 23:40 UTC "seen at the gate"; disputed Mon 2027-03-01 23:40 UTC "not me"; withdrawn Mon 2027-03-01 23:50 UTC`
    expect office_at("03-01T23:50", "WITHDRAW 1") == "OK {fix}"
    expect since.was_logged(`"msg":"fix withdrawn","fix":"1","crew":"2","kind":"out"`)
    for connection in ["office", "later"] {
      expect office("FIXES 2027-03-01", connection) == "{fix}\nOK 1 fix."
      expect office("FIXES", connection) == "OK 0 fixes."
      expect office("WITHDRAW 1", connection) == not_waiting
      expect last_call_line("2027-03-02", connection)
        == "RESTED 2 Bo (camera): call 06:00 UTC; rest from sign-out Mon 2027-03-01 18:00 UTC to Tue 2027-03-02 04:00 UTC"
      power_loss()
      start([])
    }

    expect office("FIX 2 STRIKE 2027-03-01 18:00", "last").starts_with("OK")
    expect send("last", "DISPUTE 2 222333 2").starts_with("OK")
    expect send("last", "WITHDRAW 2") == not_waiting
    expect send("last", "FIXES") == "OK 0 fixes."
  })
}

test "someone who agrees to a STRIKE and disputes the OUT that replaces it stays short" {
  with_crew(() => {
    at_time("03-01T12:59", "2 222333")
    at_time("03-01T18:00", "WRAP 1 111222 18:00")
    at_time("03-01T22:59", "2 222333")
    expect office_at("03-01T23:10", "CALL 2027-03-02 06:00 2").starts_with("SHORT 2 ")
    for line in [
      "FIX 2 STRIKE 2027-03-01 23:00",
      "FIX 2 OUT 2027-03-01 22:30",
      "AGREE 2 222333 1",
      "DISPUTE 2 222333 2",
    ] {
      expect office(line).starts_with("OK")
    }

    expect last_call_line()
      == "SHORT 2 Bo (camera): call 06:00 UTC; rest from sign-out Mon 2027-03-01 22:30 UTC to Tue 2027-03-02 08:30 UTC; fix disputed"
    expect office("OUTS 2027-03-01").lines()[0]
      == "OUT 2 Bo (camera): 13:00 UTC, 23:00 UTC (struck by fix 1)"
  })
}

test "a disputed OUT can be entered anew, and a STRIKE of that time covers both" {
  with_bo_out_at_the_wrap(() => {
    expect verdicts("CALL 2027-03-02 07:00 2") == []
    _ = office_at("03-01T23:10", "FIX 2 OUT 2027-03-01 23:00")
    for (line, wanted) in [
      ("DISPUTE 2 222333 1", "{bo_short}; fix disputed"),
      ("FIX 2 OUT 2027-03-01 23:00", "{bo_short}; fix waiting"),
      ("AGREE 2 222333 2", "{bo_short}; fixed"),
      ("FIX 2 STRIKE 2027-03-01 23:00", "{bo_short}; fixed"),
      ("AGREE 2 222333 3", bo_rested),
    ] {
      expect office(line).starts_with("OK")
      expect last_call_line() == wanted
    }

    expect fix_numbers("FIXES") == [1]
  })
}

// ## Fixes under crashes and races

test "whatever fails, a confirmed fix is kept, and its number isn't used again" {
  (reason, fix) = each(("", forgot), (" seen at the gate", forgot + ` "seen at the gate"`))
  with_crew(() => {
    _ = office_at("03-01T19:30", "CREW")
    expect_kept_if_confirmed(
      "office",
      "FIX 2 OUT 2027-03-01 19:01{reason}",
      kept: "{fix}; waiting\nOK 1 fix.\nOK FIX 2 ",
      dropped: "OK 0 fixes.\nOK FIX 1 ",
      () => {
        listing = office("FIXES", "later")
        next = office("FIX 1 OUT 2027-03-01 19:01", "later")
        "{listing}\n{next.first_bytes("OK FIX 1 ".size)}"
      },
    )
  })
}

test "whatever fails, a confirmed answer is kept" {
  (line, outcome) = each(("AGREE 2 222333 1", "agreed"), ("WITHDRAW 1", "withdrawn"))
  with_crew(() => {
    _ = office_at("03-01T19:30", "FIX 2 OUT 2027-03-01 19:01")
    expect_kept_if_confirmed(
      "office",
      line,
      kept: "{forgot}; {outcome} Mon 2027-03-01 19:30 UTC\nOK 1 fix.",
      dropped: "{forgot}; waiting\nOK 1 fix.",
      () => office("FIXES 2027-03-01", "later"),
    )
  })
}

test "whatever fails, a confirmed dispute is kept with its reason, and the office's stays" {
  with_crew(() => {
    _ = office_at("03-01T19:30", "FIX 2 OUT 2027-03-01 19:01 seen at the gate")
    fix = forgot + ` "seen at the gate"`
    expect_kept_if_confirmed(
      "office",
      "DISPUTE 2 222333 1 went back",
      kept: "{fix}; disputed Mon 2027-03-01 19:30 UTC \"went back\"\nOK 1 fix.",
      dropped: "{fix}; waiting\nOK 1 fix.",
      () => office("FIXES 2027-03-01", "later"),
    )
  })
}

test "whatever fails, a disputed OUT that's confirmed as withdrawn stays so, with its dispute" {
  with_crew(() => {
    _ = office_at("03-01T19:30", "FIX 2 OUT 2027-03-01 19:01")
    _ = office("DISPUTE 2 222333 1 went back")
    fix = forgot + `; disputed Mon 2027-03-01 19:30 UTC "went back"`
    expect_kept_if_confirmed(
      "office",
      "WITHDRAW 1",
      kept: "{fix}; withdrawn Mon 2027-03-01 19:30 UTC\nOK 1 fix.",
      dropped: "{fix}\nOK 1 fix.",
      () => office("FIXES 2027-03-01", "later"),
    )
  })
}

test "of reasons that are sent at once, only the one that's confirmed is kept or logged" {
  with_crew(() => {
    since = checkpoint()
    for (command, refusal) in [
      ("FIX 2 OUT 2027-02-28 19:00", same_fix),
      ("DISPUTE 2 222333 1", not_waiting),
    ] {
      reasons = ["one", "two"].map(it => "{command[..3]} reason {it}")
      replies = simulate(only: [], () => tasks.map(reasons, it => office("{command} {it}", it)))

      fix = office("FIXES 2027-02-28").lines()[0]
      expect replies.sorted() == [refusal, "OK {fix}"]
      for i, reason in reasons {
        is_confirmed = replies[i] != refusal
        expect fix.contains(reason) == is_confirmed and since.was_logged(reason) == is_confirmed
      }
    }
  })
}

test "when a fix is agreed, disputed and withdrawn at once, only what's confirmed counts" {
  with_bo_called_but_not_out(() => {
    _ = office_at("03-01T19:30", "FIX 2 OUT 2027-03-01 19:01")
    lines = [("a", "AGREE 2 222333 1"), ("b", "DISPUTE 2 222333 1"), ("office", "WITHDRAW 1")]
    for (client, _) in lines { _ = send(client, "MINE 2 222333") }
    replies = simulate(only: [], () => tasks.map(lines, ((client, line)) => send(client, line)))

    fix = office("FIXES 2027-03-01").lines()[0]
    if replies[1].starts_with("OK") and replies[2].starts_with("OK") {
      // The dispute came first, and the office then withdrew the disputed OUT.
      disputed = "{forgot}; disputed Mon 2027-03-01 19:30 UTC"
      expect fix == "{disputed}; withdrawn Mon 2027-03-01 19:30 UTC"
      expect replies == [not_waiting, "OK {disputed}", "OK {fix}"]
    } else {
      expect replies.sorted() == [not_waiting, not_waiting, "OK {fix}"]
      expect not fix.contains("disputed")
    }

    wanted = if replies[0].starts_with("OK") { "RESTED 2" } else { "UNKNOWN 2" }
    expect verdicts("CALLS 2027-03-02") == [wanted]
  })
}

test "fixes that are entered at once get their own numbers, and the same one is entered once" {
  with_crew(() => {
    lines = ["2 OUT 2027-02-28 19:01", "2 OUT 2027-02-28 19:02", "1 OUT 2027-02-28 19:01"]
    replies = simulate(only: [], () => tasks.map(lines, line => office("FIX {line}", line)))
    listed = office("FIXES").lines()
    expect replies.sorted() == [same_fix, "OK {listed[0]}", "OK {listed[1]}"]
    expect fix_numbers("FIXES") == [1, 2]
  })
}
