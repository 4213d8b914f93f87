// The reason that may end a fix or a dispute.
import tasks
import server/scenarios { checkpoint, power_loss, start }
import ./steps {
  at_time, bad_reason, expect_kept_if_confirmed, fix_numbers, forgot, last_call_line, no_such_fix,
  not_waiting, office, office_at, same_fix, send, set_clock, with_crew, wrong_pin,
}

with scenarios

test "the office's reason is in the fix's line, wherever that's shown, and not in OUTS" {
  with_crew(() => {
    fix = forgot + ` "Seen at Gate 4, in van 4417"`
    expect office_at("03-01T19:30", "FIX 2 OUT 2027-03-01 19:01 Seen at Gate 4, in van 4417")
      == "OK {fix}; waiting"
    for list in ["MINE 2 222333", "FIXES", "FIXES 2027-03-01"] {
      expect office(list) == "{fix}; waiting\nOK 1 fix."
    }

    expect office_at("03-01T19:40", "AGREE 2 222333 1")
      == "OK {fix}; agreed Mon 2027-03-01 19:40 UTC"
    expect office("OUTS 2027-03-01")
      == "OUT 2 Bo (camera): 19:06 UTC (fix 1)\nOK 1 signed out on 2027-03-01."
  })
}

test "a dispute's reason stands beside the office's, for good" {
  with_crew(() => {
    since = checkpoint()
    _ = office_at("03-01T19:30", "FIX 2 OUT 2027-03-01 18:00 left with the truck")
    set_clock("03-01T19:40")
    fix = `FIX 1 for 2 Bo (camera): out Mon 2027-03-01 18:00 UTC; entered Mon 2027-03-01 19:30 UTC "left with the truck"; disputed Mon 2027-03-01 19:40 UTC "I went back; left at 19:20"`
    expect send("bo", "DISPUTE 2 222333 1 I went back; left at 19:20") == "OK {fix}"
    expect send("bo", "DISPUTE 2 222333 1 never mind") == not_waiting

    power_loss()
    start([])
    expect office("FIXES 2027-03-01", "later") == "{fix}\nOK 1 fix."

    fields = `"fix":"1","crew":"2","kind":"out","at":"2027-03-01T18:00:00.000Z","reason":`
    expect since.was_logged(`"msg":"fix entered",` + fields + `"left with the truck"}`)
    expect since.was_logged(`"msg":"fix disputed",` + fields + `"I went back; left at 19:20"}`)
    expect not since.was_logged("never mind")
  })
}

test "only a fix's own person can say why they dispute it" {
  with_crew(() => {
    since = checkpoint()
    _ = office_at("03-01T19:30", "FIX 2 OUT 2027-03-01 18:00")
    expect send("ann", "DISPUTE 2 999999 1 not me") == wrong_pin
    expect send("ann", "DISPUTE 1 111222 1 not me") == no_such_fix
    expect since.places_reached("not me") == []
    expect send("bo", "dispute 2 222333 1 Zoë   saw me  LATER")
      == `OK FIX 1 for 2 Bo (camera): out Mon 2027-03-01 18:00 UTC; entered Mon 2027-03-01 19:30 UTC; disputed Mon 2027-03-01 19:30 UTC "Zoë saw me LATER"`
  })
}

test "a reason doesn't make a different fix, and AGREE and WITHDRAW take none" {
  with_crew(() => {
    at_time("03-01T18:58", "2 222333")
    strike = "FIX 2 STRIKE 2027-03-01 19:00"
    expect office_at("03-01T19:30", "{strike} only a break").starts_with("OK FIX 1 ")
    for line in ["{strike} another reason", strike] { expect office(line) == same_fix }
    for line in ["AGREE 2 222333 1 fine", "WITHDRAW 1 my slip"] {
      expect office(line) == "ERR That command takes other words. Type HELP to see them."
    }

    expect office("WITHDRAW 1")
      == `OK FIX 1 for 2 Bo (camera): strike Mon 2027-03-01 19:00 UTC; entered Mon 2027-03-01 19:30 UTC "only a break"; withdrawn Mon 2027-03-01 19:30 UTC`
  })
}

test "the reason for an absence isn't in the list of calls" {
  with_crew(() => {
    expect office_at("03-01T05:00", "CALL 2027-03-01 07:00 2").contains("OK Called 1")
    expect office_at("03-01T19:30", "FIX 2 ABSENT 2027-03-01 07:00 sick")
      == `OK FIX 1 for 2 Bo (camera): absent Mon 2027-03-01 07:00 UTC; entered Mon 2027-03-01 19:30 UTC "sick"; waiting`
    expect send("bo", "AGREE 2 222333 1").starts_with("OK")
    expect last_call_line("2027-03-01")
      == "UNKNOWN 2 Bo (camera): call 07:00 UTC; no sign-out; no wrap; absent"
  })
}

test "a command whose reason can't be kept records nothing, and uses no number" {
  with_crew(() => {
    set_clock("03-01T19:30")
    refused = ["x".repeat(201), "é".repeat(101), `he said "bye"`, "a\u{1b}b"]
    for reason in refused {
      expect office("FIX 2 OUT 2027-03-01 18:00 {reason}") == bad_reason
    }

    expect scenarios.stored_rows("fixes").is_empty()
    expect office("FIX 2 OUT 2027-03-01 18:00 {"x".repeat(200)}").starts_with("OK FIX 1 ")

    for reason in refused { expect office("DISPUTE 2 222333 1 {reason}") == bad_reason }
    expect fix_numbers("FIXES") == [1]
    expect send("bo", "DISPUTE 2 222333 1 {"é".repeat(100)}")
      .ends_with("; disputed Mon 2027-03-01 19:30 UTC \"{"é".repeat(100)}\"")
  })
}

test "a FIX whose reason begins with am or pm is refused, and a dispute's isn't" {
  bad_time = "ERR Write a time on the 24-hour clock, as in 07:00 or 19:30."
  with_crew(() => {
    set_clock("03-01T23:30")
    for reason in ["pm", "PM", "p.m.", "A.M", "(pm)", "pm, with the truck"] {
      expect office("FIX 2 OUT 2027-03-01 11:00 {reason}") == bad_time
    }

    expect office("FIX 2 OUT 2027-03-01 23:00 pm") == bad_time
    at_time("03-01T23:29", "2 222333")
    expect office_at("03-01T23:40", "FIX 2 STRIKE 2027-03-01 23:30 pm") == bad_time
    expect office("FIX 2 OUT 2027-03-01 23:00 amended by the PM")
      == `OK FIX 1 for 2 Bo (camera): out Mon 2027-03-01 23:00 UTC; entered Mon 2027-03-01 23:40 UTC "amended by the PM"; waiting`
    expect send("bo", "DISPUTE 2 222333 1 am sure it was later").ends_with(`"am sure it was later"`)
  })
}

test "a reason is logged whole, with JSON's escapes" {
  (reason, logged) = each(
    ("sick", "sick"),
    (`Zoë's van, a\b`, `Zo\u00eb's van, a\\b`),
    ("é".repeat(100), `\u00e9`.repeat(100)),
    (`\`.repeat(200), `\`.repeat(400)),
  )
  with_crew(() => {
    since = checkpoint()
    expect office("FIX 2 OUT 2027-02-28 18:00 {reason}").starts_with("OK")
    fields = `"fix":"1","crew":"2","kind":"out","at":"2027-02-28T18:00:00.000Z"`
    expect since.was_logged(`"msg":"fix entered",` + fields + `,"reason":"` + logged + `"}`)
  })
}

test "of reasons that are sent at once, only the one that's confirmed is kept or logged" {
  with_crew(() => {
    since = checkpoint()
    for (command, refusal) in [
      ("FIX 2 OUT 2027-02-28 19:00", same_fix),
      ("DISPUTE 2 222333 1", not_waiting),
    ] {
      reasons = ["one", "two"].map(it => "{command[..3]} reason {it}")
      replies = simulate(only: [], () => tasks.map(reasons, it => office("{command} {it}", it)))

      fix = office("FIXES 2027-02-28").lines()[0]
      expect replies.sorted() == [refusal, "OK {fix}"]
      for i, reason in reasons {
        is_confirmed = replies[i] != refusal
        expect fix.contains(reason) == is_confirmed and since.was_logged(reason) == is_confirmed
      }
    }
  })
}

test "whatever fails, a confirmed dispute is kept with its reason, and the office's stays" {
  with_crew(() => {
    _ = office_at("03-01T19:30", "FIX 2 OUT 2027-03-01 19:01 seen at the gate")
    fix = forgot + ` "seen at the gate"`
    expect_kept_if_confirmed(
      "office",
      "DISPUTE 2 222333 1 went back",
      kept: "{fix}; disputed Mon 2027-03-01 19:30 UTC \"went back\"\nOK 1 fix.",
      dropped: "{fix}; waiting\nOK 1 fix.",
      () => office("FIXES 2027-03-01", "later"),
    )
  })
}
