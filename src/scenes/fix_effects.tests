// What a fix does to the lists of calls and of out times.
import random
import server/scenarios { power_loss, start }
import ./steps {
  agree_to, already_out, at_time, bo_rested, bo_short, bo_unknown, draw, fix_numbers, forgot,
  last_call_line, not_waiting, nothing_to_mark, nothing_to_strike, office, office_at, out_of_reach,
  same_fix, send, set_clock, verdicts, with_bo_called_but_not_out, with_bo_out_at_the_wrap,
  with_crew,
}

with scenarios

// ## Agreed OUTs

test "someone who forgot to sign out is rested once they agree to an OUT" {
  with_bo_called_but_not_out(() => {
    _ = office_at("03-01T19:30", "FIX 2 OUT 2027-03-01 19:01")
    for list in ["MINE 2 222333", "FIXES"] {
      expect office_at("03-02T06:50", list) == "{forgot}; waiting\nOK 1 fix."
    }

    expect send("bo", "AGREE 2 222333 1") == "OK {forgot}; agreed Tue 2027-03-02 06:50 UTC"
    for connection in ["office", "later"] {
      expect last_call_line("2027-03-02", connection)
        == "RESTED 2 Bo (camera): call 07:00 UTC; rest from sign-out Mon 2027-03-01 19:06 UTC to Tue 2027-03-02 05:06 UTC; fixed"
      expect office("OUTS 2027-03-01", connection)
        == "OUT 2 Bo (camera): 19:06 UTC (fix 1)\nOK 1 signed out on 2027-03-01."
      expect office("FIXES", connection) == "OK 0 fixes."
      expect office("FIX 2 OUT 2027-03-01 19:05", connection) == already_out
      power_loss()
      start([])
    }
  })
}

test "a line says that it's fixed only if it would otherwise read differently" {
  with_crew(() => {
    at_time("03-01T18:00", "2 222333")
    at_time("03-01T19:00", "WRAP 1 111222 19:00")
    expect verdicts("CALL 2027-03-02 07:00 2") == []
    set_clock("03-02T08:00")
    line = last_call_line()
    expect line.contains("; rest from wrap Mon 2027-03-01 19:00 UTC to ")

    // These are before the wrap, and after the call.
    for fix in ["OUT 2027-03-01 18:30", "OUT 2027-03-02 07:01"] { agree_to(fix) }
    expect last_call_line() == line

    agree_to("OUT 2027-03-01 19:00")
    expect last_call_line() == line.replace("from wrap", "from sign-out") + "; fixed"
  })
}

test "it's the time that an OUT gives, and not the rounded one, that puts it before a call" {
  with_bo_out_at_the_wrap(() => {
    expect verdicts("CALL 2027-03-02 07:03 2") == []
    set_clock("03-02T08:00")
    (clock, verdict) = each(("07:03", "SHORT 2"), ("07:04", "RESTED 2"))
    agree_to("OUT 2027-03-02 {clock}")
    expect verdicts("CALLS 2027-03-02") == [verdict]
  })
}

// ## An OUT's department

test "an OUT keeps its department if the person is moved before they agree" {
  with_bo_called_but_not_out(() => {
    at_time("03-01T23:00", "WRAP 3 333444 23:00")
    for line in ["FIX 2 OUT 2027-03-01 18:00", "SET 2 DEPARTMENT grip", "AGREE 2 222333 1"] {
      expect office(line).starts_with("OK")
    }

    expect last_call_line()
      == "RESTED 2 Bo (grip): call 07:00 UTC; rest from wrap Mon 2027-03-01 19:00 UTC to Tue 2027-03-02 05:00 UTC; fixed"
  })
}

test "an OUT that's entered after a move goes by the wrap of the department that they left" {
  with_crew(() => {
    at_time("03-01T18:00", "WRAP 3 333444 18:00")
    at_time("03-01T19:29", "2 222333")
    at_time("03-01T23:00", "WRAP 1 111222 23:00")
    expect verdicts("CALL 2027-03-02 06:00 2") == ["SHORT 2"]
    expect office("SET 2 DEPARTMENT grip").starts_with("OK")
    power_loss()
    start([])

    set_clock("03-01T23:10")
    for line in ["FIX 2 OUT 2027-03-01 19:45", "AGREE 2 222333 1"] {
      expect office(line, "later").starts_with("OK")
    }

    expect last_call_line(connection: "later")
      == "SHORT 2 Bo (grip): call 06:00 UTC; rest from wrap Mon 2027-03-01 23:00 UTC to Tue 2027-03-02 09:00 UTC"
  })
}

test "it's the time that an OUT gives, and not the rounded one, that puts it before a move" {
  with_crew(() => {
    at_time("03-01T18:00", "WRAP 3 333444 18:00")

    // The scene's clock can't be held at 19:45, so state.tests has the exact moment.
    set_clock("03-01T19:44", seconds: 58)
    expect office("SET 2 DEPARTMENT grip").starts_with("OK")
    at_time("03-01T23:00", "WRAP 1 111222 23:00")
    expect verdicts("CALL 2027-03-02 06:00 2") == ["UNKNOWN 2"]
    for line in ["SET 2 DEPARTMENT sound", "FIX 2 OUT 2027-03-01 19:44"] {
      expect office(line).starts_with("OK")
    }

    expect last_call_line()
      == "SHORT 2 Bo (sound): call 06:00 UTC; rest from wrap Mon 2027-03-01 23:00 UTC to Tue 2027-03-02 09:00 UTC; fix waiting"
    expect office("WITHDRAW 1").starts_with("OK")
    agree_to("OUT 2027-03-01 19:45")
    expect last_call_line()
      == "RESTED 2 Bo (sound): call 06:00 UTC; rest from sign-out Mon 2027-03-01 19:48 UTC to Tue 2027-03-02 05:48 UTC; fixed"
  })
}

// Each department wraps at its own time, so the line shows which one the OUT got. The clock goes
// back as well as forward between moves, as when it's put right.
test "whenever someone is moved, an OUT gets the department of the last move by its time" (
  seed: u64,
) {
  with_crew(() => {
    var rng = random.new(seed), wanted = "camera"
    wraps = Map.of_pairs([("camera", "21:00"), ("grip", "22:00"), ("sound", "23:00")])
    set_clock("03-01T23:00")
    for department, wrap in wraps {
      for line in ["SET 1 DEPARTMENT {department}", "WRAP 1 111222 {wrap}"] {
        expect send("office", line).starts_with("OK")
      }
    }

    // The crew were added at 09:00.
    left = draw(edit rng, ["08:00", "12:00", "19:44", "19:46"])
    for _ in 0..rng.below(6) {
      moved = draw(edit rng, ["10:00", "19:43", "19:45", "19:47", "23:00"])
      department = draw(edit rng, wraps.keys())
      expect office_at("03-01T{moved}", "SET 2 DEPARTMENT {department}").starts_with("OK")
      if moved < left { wanted = department }
    }

    expect office_at("03-01T23:30", "CALL 2027-03-02 06:00 2").contains("OK Called 1")
    agree_to("OUT 2027-03-01 {left}")
    expect last_call_line().contains("; rest from wrap Mon 2027-03-01 {wraps[wanted]} UTC ")
  })
}

// ## Waiting and disputed OUTs, which warn

test "a waiting OUT that leaves someone short warns, until it's withdrawn" {
  with_bo_out_at_the_wrap(() => {
    expect verdicts("CALL 2027-03-02 07:00 2") == []
    _ = office_at("03-01T23:10", "FIX 2 OUT 2027-03-01 23:00")
    expect office("SHORT 2027-03-02")
      == "{bo_short}; fix waiting\nOK On 2027-03-02: 1 short, 0 unknown, 0 rested."

    expect office_at("03-01T23:15", "WITHDRAW 1")
      == "OK FIX 1 for 2 Bo (camera): out Mon 2027-03-01 23:00 UTC; entered Mon 2027-03-01 23:10 UTC; withdrawn Mon 2027-03-01 23:15 UTC"
    expect last_call_line() == bo_rested
    expect send("bo", "AGREE 2 222333 1") == not_waiting
  })
}

test "a warning takes the place of fixed, and only if it changes the line" {
  with_bo_called_but_not_out(() => {
    set_clock("03-01T23:10")
    agree_to("OUT 2027-03-01 22:00")
    fixed = last_call_line()
    expect fixed.starts_with("SHORT 2 ") and fixed.ends_with("08:00 UTC; fixed")

    expect office("FIX 2 OUT 2027-03-01 21:30").starts_with("OK")
    expect last_call_line() == fixed
    expect office("FIX 2 OUT 2027-03-01 23:00").starts_with("OK")
    expect last_call_line() == "{bo_short}; fix waiting"
    expect office("DISPUTE 2 222333 3").starts_with("OK")
    expect last_call_line() == "{bo_short}; fix disputed"
    expect office("WITHDRAW 3").starts_with("OK")
    expect last_call_line() == fixed
  })
}

test "a waiting OUT can't clear someone by bringing another department's earlier wrap" {
  with_bo_out_at_the_wrap(() => {
    at_time("03-01T19:00", "WRAP 3 333444 19:00")
    expect office_at("03-01T19:15", "SET 2 DEPARTMENT grip").starts_with("OK")
    at_time("03-01T23:00", "WRAP 1 111222 23:00")
    short = office("CALL 2027-03-02 07:00 2").lines()[0]
    expect office("FIX 2 OUT 2027-03-01 19:30").starts_with("OK")
    expect short.starts_with("SHORT 2 ") and last_call_line() == short
  })
}

test "a disputed OUT goes on warning, together with the waiting ones" {
  with_bo_out_at_the_wrap(hour: 18, () => {
    set_clock("03-01T23:40")
    expect verdicts("CALL 2027-03-02 06:00 2") == []
    expect office("FIX 2 OUT 2027-03-01 22:00").starts_with("OK")
    expect send("bo", "DISPUTE 2 222333 1 I left at 23:30").starts_with("OK")

    disputed = "SHORT 2 Bo (camera): call 06:00 UTC; rest from sign-out Mon 2027-03-01 22:00 UTC to Tue 2027-03-02 08:00 UTC; fix disputed"
    wanted = "{disputed}\nOK On 2027-03-02: 1 short, 0 unknown, 0 rested."
    expect office("SHORT 2027-03-02") == wanted
    power_loss()
    start([])
    expect office("SHORT 2027-03-02", "later") == wanted

    listing = office("FIXES", "later")
    expect listing.starts_with("FIX 1 ") and listing.ends_with("23:30\"\nOK 1 fix.")
    expect send("later", "MINE 2 222333") == "OK 0 fixes."
    for answer in ["AGREE", "DISPUTE"] {
      expect send("later", "{answer} 2 222333 1") == not_waiting
    }

    expect send("later", "FIX 2 OUT 2027-03-01 21:00").starts_with("OK")
    expect last_call_line(connection: "later") == disputed

    short = "SHORT 2 Bo (camera): call 06:00 UTC; rest from sign-out Mon 2027-03-01 23:30 UTC to Tue 2027-03-02 09:30 UTC"
    expect send("later", "FIX 2 OUT 2027-03-01 23:30").starts_with("OK")
    expect last_call_line(connection: "later") == "{short}; fix waiting"
    expect send("later", "AGREE 2 222333 3").starts_with("OK")
    expect last_call_line(connection: "later") == "{short}; fixed"
    expect send("later", "2 222333").ends_with(" You have 1 fix to answer. See MINE.")
  })
}

test "someone who agrees to a STRIKE and disputes the OUT that replaces it stays short" {
  with_crew(() => {
    at_time("03-01T12:59", "2 222333")
    at_time("03-01T18:00", "WRAP 1 111222 18:00")
    at_time("03-01T22:59", "2 222333")
    expect office_at("03-01T23:10", "CALL 2027-03-02 06:00 2").starts_with("SHORT 2 ")
    for line in [
      "FIX 2 STRIKE 2027-03-01 23:00",
      "FIX 2 OUT 2027-03-01 22:30",
      "AGREE 2 222333 1",
      "DISPUTE 2 222333 2",
    ] {
      expect office(line).starts_with("OK")
    }

    expect last_call_line()
      == "SHORT 2 Bo (camera): call 06:00 UTC; rest from sign-out Mon 2027-03-01 22:30 UTC to Tue 2027-03-02 08:30 UTC; fix disputed"
    expect office("OUTS 2027-03-01").lines()[0]
      == "OUT 2 Bo (camera): 13:00 UTC, 23:00 UTC (struck by fix 1)"
  })
}

test "a disputed OUT can be entered anew, and a STRIKE of that time covers both" {
  with_bo_out_at_the_wrap(() => {
    expect verdicts("CALL 2027-03-02 07:00 2") == []
    _ = office_at("03-01T23:10", "FIX 2 OUT 2027-03-01 23:00")
    for (line, wanted) in [
      ("DISPUTE 2 222333 1", "{bo_short}; fix disputed"),
      ("FIX 2 OUT 2027-03-01 23:00", "{bo_short}; fix waiting"),
      ("AGREE 2 222333 2", "{bo_short}; fixed"),
      ("FIX 2 STRIKE 2027-03-01 23:00", "{bo_short}; fixed"),
      ("AGREE 2 222333 3", bo_rested),
    ] {
      expect office(line).starts_with("OK")
      expect last_call_line() == wanted
    }

    expect fix_numbers("FIXES") == [1]
  })
}

// ## Striking an out time

test "a sign-out from the next morning is mended by a STRIKE and an OUT" {
  with_bo_called_but_not_out(() => {
    at_time("03-02T06:40", "2 222333")
    expect office_at("03-02T08:00", "FIX 2 STRIKE 2027-03-02 06:42")
      == "OK FIX 1 for 2 Bo (camera): strike Tue 2027-03-02 06:42 UTC; entered Tue 2027-03-02 08:00 UTC; waiting"
    expect office("FIX 2 STRIKE 2027-03-02 06:42") == same_fix
    expect office("FIX 2 OUT 2027-03-01 18:45").starts_with("OK FIX 2 ")
    expect last_call_line()
      == "SHORT 2 Bo (camera): call 07:00 UTC; rest from sign-out Tue 2027-03-02 06:42 UTC to Tue 2027-03-02 16:42 UTC"

    expect office_at("03-02T18:59", "2 222333")
      == "OK 2 Bo (camera) is out at Tue 2027-03-02 19:00 UTC. You have 2 fixes to answer. See MINE."
    expect send("bo", "AGREE 2 222333 1").starts_with("OK")
    expect last_call_line() == "{bo_unknown}; fixed"
    expect send("bo", "AGREE 2 222333 2").starts_with("OK")
    expect last_call_line()
      == "RESTED 2 Bo (camera): call 07:00 UTC; rest from wrap Mon 2027-03-01 19:00 UTC to Tue 2027-03-02 05:00 UTC; fixed"
    expect office("OUTS 2027-03-02")
      == "OUT 2 Bo (camera): 06:42 UTC (struck by fix 1), 19:00 UTC\nOK 1 signed out on 2027-03-02."
    expect office("FIX 2 STRIKE 2027-03-02 06:42") == nothing_to_strike
  })
}

test "someone who disputes a STRIKE stays short" {
  with_bo_called_but_not_out(() => {
    at_time("03-01T22:59", "2 222333")
    for fix in ["STRIKE 2027-03-01 23:00", "OUT 2027-03-01 19:00"] {
      expect office_at("03-01T23:10", "FIX 2 {fix}").starts_with("OK")
      expect last_call_line() == bo_short
    }

    disputed = "FIX 1 for 2 Bo (camera): strike Mon 2027-03-01 23:00 UTC; entered Mon 2027-03-01 23:10 UTC; disputed Mon 2027-03-01 23:20 UTC"
    agreed = "FIX 2 for 2 Bo (camera): out Mon 2027-03-01 19:00 UTC; entered Mon 2027-03-01 23:10 UTC; agreed Mon 2027-03-01 23:20 UTC"
    for (line, reply) in [
      ("DISPUTE 2 222333 1", "OK {disputed}"),
      ("AGREE 2 222333 2", "OK {agreed}"),
      ("WITHDRAW 1", not_waiting),
      ("AGREE 2 222333 1", not_waiting),
    ] {
      expect office_at("03-01T23:20", line) == reply
      expect last_call_line() == bo_short
    }

    power_loss()
    start([])
    expect office("FIXES 2027-03-01", "later") == "{disputed}\n{agreed}\nOK 2 fixes."
  })
}

test "an OUT can be struck and entered anew, even for someone who has left" {
  with_bo_called_but_not_out(() => {
    expect office_at("03-01T20:00", "SET 2 ACTIVE no").starts_with("OK")
    for kind in ["OUT", "STRIKE"] { agree_to("{kind} 2027-03-01 19:30") }
    struck = "OUT 2 Bo (camera): 19:30 UTC (fix 1) (struck by fix 2)"
    expect office("OUTS 2027-03-01") == "{struck}\nOK 0 signed out on 2027-03-01."
    expect last_call_line() == bo_unknown

    agree_to("OUT 2027-03-01 19:25")
    expect office("OUTS 2027-03-01")
      == "{struck}, 19:30 UTC (fix 3)\nOK 1 signed out on 2027-03-01."
    expect verdicts("CALLS 2027-03-02") == ["RESTED 2"]
    expect send("bo", "2 222333") == "ERR That person is no longer on the crew."

    expect office("FIX 2 STRIKE 2027-03-01 19:30").starts_with("OK")
    expect fix_numbers("MINE 2 222333") == [4]
    expect send("bo", "AGREE 2 222333 4").starts_with("OK")
    expect office("OUTS 2027-03-01").starts_with("{struck}, 19:30 UTC (fix 3) (struck by fix 4)\n")
  })
}

test "one STRIKE covers a sign-out and an OUT that came to have the same out time" {
  with_bo_called_but_not_out(() => {
    set_clock("03-01T19:31")
    agree_to("OUT 2027-03-01 19:30")
    at_time("03-01T19:29", "2 222333")  // The server's clock has been put back.
    expect not last_call_line().contains("fixed")

    set_clock("03-01T19:31")
    agree_to("STRIKE 2027-03-01 19:30")
    expect office("OUTS 2027-03-01").lines()[0]
      == "OUT 2 Bo (camera): 19:30 UTC (struck by fix 2), 19:30 UTC (fix 1) (struck by fix 2)"
    expect last_call_line() == "{bo_unknown}; fixed"
  })
}

test "if the clocks repeat a time, an OUT is the later reading, and a STRIKE the latest that's left" {
  with_crew(zone: "PST8PDT,M3.2.0,M11.1.0", () => {
    at_time("11-07T08:29", "2 222333")
    expect office_at("11-07T08:45", "FIX 2 OUT 2027-11-07 01:30") == out_of_reach

    set_clock("11-07T12:00")
    agree_to("OUT 2027-11-07 01:30")
    expect office("FIX 2 STRIKE 2027-11-07 01:30").contains(": strike Sun 2027-11-07 01:30 PST;")
    expect office("FIX 2 STRIKE 2027-11-07 01:30") == same_fix
    expect office("AGREE 2 222333 2").starts_with("OK")
    agree_to("STRIKE 2027-11-07 01:30")
    expect office("OUTS 2027-11-07").lines()[0]
      == "OUT 2 Bo (camera): 01:30 PDT (struck by fix 3), 01:30 PST (fix 1) (struck by fix 2)"
  })
}

// ## Absences

test "a call that someone didn't work keeps its line, and is no longer their previous call" {
  with_bo_out_at_the_wrap(() => {
    expect verdicts("CALL 2027-03-02 07:00 2") == []
    at_time("03-02T18:00", "WRAP 1 111222 18:00")
    expect verdicts("CALL 2027-03-03 07:00 2") == ["UNKNOWN 2"]
    expect office("FIX 2 ABSENT 2027-03-02 07:00")
      == "OK FIX 1 for 2 Bo (camera): absent Tue 2027-03-02 07:00 UTC; entered Tue 2027-03-02 18:00 UTC; waiting"
    expect verdicts("CALLS 2027-03-03") == ["UNKNOWN 2"]
    expect last_call_line() == bo_rested

    expect send("bo", "AGREE 2 222333 1").starts_with("OK")
    expect last_call_line("2027-03-03")
      == "RESTED 2 Bo (camera): call 07:00 UTC; rest from wrap Tue 2027-03-02 18:00 UTC to Wed 2027-03-03 04:00 UTC; fixed"
    expect office("CALLS 2027-03-02")
      == "{bo_rested}; absent\nOK On 2027-03-02: 0 short, 0 unknown, 1 rested."
    expect office("FIX 2 ABSENT 2027-03-02 07:00") == nothing_to_mark
    expect office("FIX 2 ABSENT 2027-03-03 07:00") == out_of_reach
  })
}

test "absent comes after any other note, and a short call stays on the list" {
  with_bo_called_but_not_out(() => {
    set_clock("03-02T08:00")
    agree_to("ABSENT 2027-03-02 07:00")
    expect office("FIX 2 OUT 2027-03-01 23:00").starts_with("OK")
    expect office("SHORT 2027-03-02").lines()[0] == "{bo_short}; fix waiting; absent"
    expect send("bo", "AGREE 2 222333 2").starts_with("OK")
    expect office("SHORT 2027-03-02").lines()[0] == "{bo_short}; fixed; absent"
  })
}

test "a disputed OUT warns of an absent call too, until it's withdrawn" {
  with_bo_out_at_the_wrap(() => {
    expect verdicts("CALL 2027-03-02 07:00 2") == []
    set_clock("03-02T08:00")
    agree_to("ABSENT 2027-03-02 07:00")
    for line in ["FIX 2 OUT 2027-03-01 23:00", "DISPUTE 2 222333 2"] {
      expect office(line).starts_with("OK")
    }

    expect last_call_line() == "{bo_short}; fix disputed; absent"
    expect office("WITHDRAW 2").starts_with("OK")
    expect last_call_line() == "{bo_rested}; absent"
  })
}

test "ABSENT finds a call at a time that the clocks repeat or skip" {
  (date, given, shown) = each(
    ("11-07", "2027-11-07 01:30", "Sun 2027-11-07 01:30 PDT"),
    ("03-14", "2027-03-14 02:30", "Sun 2027-03-14 01:30 PST"),
  )
  with_crew(zone: "PST8PDT,M3.2.0,M11.1.0", () => {
    expect office("CALL {given} 2").contains("OK Called 1 for {shown}.")
    expect office_at("{date}T20:00", "FIX 2 ABSENT {given}").contains(": absent {shown};")
  })
}
