// The crew list, and what a change to it does to the lists of calls.
import random
import tasks
import server/scenarios { power_loss, start }
import ./steps {
  at_time, draw, expect_kept_if_confirmed, last_call_line, no_such_wrap, office, office_at, send,
  set_clock, verdicts, with_bo_out_at_the_wrap, with_crew, with_outs_around_the_wrap, with_server,
}

with scenarios

// ## The crew list

test "the crew list survives a power failure" {
  with_server(() => {
    expect office("ADD 20 482193 Grip Bo  Díaz") == "OK Added 20 Bo Díaz (grip)."
    expect office("add 3 482193 camera Ann") == "OK Added 3 Ann (camera)."

    power_loss()
    start([])
    expect office("CREW", "later")
      == "CREW 3 Ann (camera), rest 10.0 h\nCREW 20 Bo Díaz (grip), rest 10.0 h\nOK 2 on the crew."
  })
}

test "when two clients add the same number at once, only one succeeds" {
  with_server(() => {
    replies =
      simulate(only: [], () => tasks.map(["a", "b"], it => office("ADD 3 482193 camera Ann", it)))
    expect replies.sorted()
      == ["ERR Someone already has that crew number.", "OK Added 3 Ann (camera)."]
  })
}

test "the office can correct a member's details" {
  with_crew(() => {
    expect office("SET 1 NAME Ann Lee") == "OK 1 Ann Lee (camera), rest 10.0 h, head"
    expect office("SET 1 DEPARTMENT sound") == "OK 1 Ann Lee (sound), rest 10.0 h, head"
    expect office("CREW").starts_with("CREW 1 Ann Lee (sound), rest 10.0 h, head\n")
    expect office("SET 9 {each("NAME Di", "PIN 999000")}") == "ERR Nobody has that crew number."
  })
}

test "someone who has left can't sign out, and their records stay" {
  with_crew(() => {
    expect send("ann", "1 111222").starts_with("OK")
    expect office("SET 1 ACTIVE no") == "OK 1 Ann (camera), rest 10.0 h, head, not active"
    expect send("ann", "1 111222") == "ERR That person is no longer on the crew."
    expect office("OUTS 2027-03-01").starts_with("OUT 1 Ann (camera): 09:06 UTC\n")
  })
}

test "someone who has left keeps their number, and their call until it's canceled" {
  with_bo_out_at_the_wrap(() => {
    expect verdicts("CALL 2027-03-02 04:00 2") == ["SHORT 2"]
    expect office("SET 2 ACTIVE no").starts_with("OK")
    expect office("SHORT 2027-03-02") == """
      SHORT 2 Bo (camera): call 04:00 UTC; rest from sign-out Mon 2027-03-01 19:00 UTC to Tue 2027-03-02 05:00 UTC
      OK On 2027-03-02: 1 short, 0 unknown, 0 rested.
      """
    expect office("ADD 2 999000 grip Di") == "ERR Someone already has that crew number."
    expect office("CANCEL 2027-03-02 2") == "OK Canceled 1 call on 2027-03-02."
  })
}

// ## Changing department

test "a move doesn't change which wrap ended the day before it" {
  with_crew(() => {
    at_time("03-01T18:00", "WRAP 3 333444 18:00")
    at_time("03-01T18:59", "2 222333")
    at_time("03-01T23:00", "WRAP 1 111222 23:00")
    expect verdicts("CALL 2027-03-02 07:00 2") == ["SHORT 2"]
    expect office("SET 2 DEPARTMENT grip").starts_with("OK")

    wanted = """
      SHORT 2 Bo (grip): call 07:00 UTC; rest from wrap Mon 2027-03-01 23:00 UTC to Tue 2027-03-02 09:00 UTC
      OK On 2027-03-02: 1 short, 0 unknown, 0 rested.
      """
    expect office("CALLS 2027-03-02") == wanted
    power_loss()
    start([])
    expect office("CALLS 2027-03-02", "later") == wanted

    at_time("03-02T18:00", "WRAP 3 333444 18:00")
    at_time("03-02T18:00", "2 222333")
    at_time("03-02T23:00", "WRAP 1 111222 23:00")
    expect office("CALL 2027-03-03 07:00 2", "later")
      == "OK Called 1 for Wed 2027-03-03 07:00 UTC. On 2027-03-03: 0 short, 0 unknown, 1 rested."
  })
}

test "a head who is moved posts and takes back only their new department's wraps" {
  with_crew(() => {
    at_time("03-01T19:00", "WRAP 1 111222 19:00")
    expect office("SET 1 DEPARTMENT grip") == "OK 1 Ann (grip), rest 10.0 h, head"
    expect send("ann", "UNWRAP 1 111222 19:00") == no_such_wrap
    expect send("ann", "WRAP 1 111222 20:00") == "OK The wrap for grip is Mon 2027-03-01 20:00 UTC."
  })
}

test "the wrap of a department that everyone has left still counts" {
  with_crew(() => {
    at_time("03-01T18:59", "3 333444")
    at_time("03-01T23:00", "WRAP 3 333444 23:00")
    expect office("SET 3 DEPARTMENT sound").starts_with("OK")
    expect verdicts("CALL 2027-03-02 07:00 3") == ["SHORT 3"]
  })
}

test "while a sign-out is missing, the present department's wrap counts" {
  with_outs_around_the_wrap(() => {
    expect verdicts("CALL 2027-03-02 07:00 2") == []
    at_time("03-02T23:00", "WRAP 3 333444 23:00")
    expect verdicts("CALL 2027-03-03 07:00 2") == ["UNKNOWN 2"]
    expect office("SET 2 DEPARTMENT grip").starts_with("OK")
    expect verdicts("CALLS 2027-03-03") == ["SHORT 2"]
  })
}

test "if someone is moved as they sign out, the department in their reply is the one that counts" {
  with_crew(() => {
    at_time("03-01T18:00", "WRAP 3 333444 18:00")
    at_time("03-01T20:00", "WRAP 1 111222 21:30")
    lines = [("bo", "2 222333"), ("office", "SET 2 DEPARTMENT grip")]
    replies = simulate(only: [], () => tasks.map(lines, ((client, line)) => send(client, line)))
    expect replies.all(reply => reply.starts_with("OK"))

    wanted = if replies[0].contains("(camera)") { "SHORT 2" } else { "RESTED 2" }
    expect office("CALL 2027-03-02 07:00 2").contains("OK Called 1")
    expect verdicts("CALLS 2027-03-02") == [wanted]
  })
}

// ## Changing a minimum rest

test "each person has their own minimum rest" {
  with_outs_around_the_wrap(() => {
    expect office("SET 1 REST 11.5") == "OK 1 Ann (camera), rest 11.5 h, head"
    expect verdicts("CALL 2027-03-02 06:59 camera") == ["SHORT 1"]
    expect verdicts("CALL 2027-03-02 07:00 camera") == []
  })
}

test "a new minimum rest affects every call that's still to come, and none that has passed" {
  with_crew(() => {
    at_time("03-01T20:59", "2 222333")
    at_time("03-01T21:00", "WRAP 1 111222 21:00")
    expect verdicts("CALL 2027-03-02 06:00 2") == ["SHORT 2"]
    expect office("SET 2 REST 12").starts_with("OK")
    short = "SHORT 2 Bo (camera): call 06:00 UTC; rest from sign-out Mon 2027-03-01 21:00 UTC to Tue 2027-03-02"
    expect last_call_line() == "{short} 09:00 UTC"

    // The scene's clock can't be held at 06:00, so state.tests has the exact moment.
    set_clock("03-02T05:59", seconds: 58)
    expect office("SET 2 REST 11").starts_with("OK")
    tuesday = "{short} 08:00 UTC"
    expect last_call_line() == tuesday
    expect office_at("03-02T06:01", "SET 2 REST 8") == "OK 2 Bo (camera), rest 8.0 h"
    expect last_call_line() == tuesday
    power_loss()
    start([])
    expect last_call_line(connection: "later") == tuesday

    at_time("03-02T20:59", "2 222333")
    at_time("03-02T21:00", "WRAP 1 111222 21:00")
    expect send("later", "CALL 2027-03-03 06:00 2").starts_with("OK")
    set_clock("03-05T12:00")
    expect send("later", "SET 2 REST 12").starts_with("OK")
    expect last_call_line(connection: "later") == tuesday
    expect last_call_line("2027-03-03", "later")
      == "RESTED 2 Bo (camera): call 06:00 UTC; rest from sign-out Tue 2027-03-02 21:00 UTC to Wed 2027-03-03 05:00 UTC"
  })
}

// The clock goes back as well as forward, as when it's put right.
test "whenever minimums are set, each reaches just that person's calls to come" (seed: u64) {
  with_bo_out_at_the_wrap(() => {
    var rng = random.new(seed)
    calls = [("2027-03-02", "03-02T06:00"), ("2027-03-03", "03-03T06:00")]
    for (date, _) in calls {
      expect office("CALL {date} 06:00 camera").contains("OK Called 2")
    }

    for _ in 0..8 {
      before = calls.map(((date, _)) => send("office", "CALLS {date}").lines().map(it => "{it}"))
      now = "03-0{2 + rng.below(2)}T{draw(edit rng, ["01:00", "05:59", "06:01", "23:00"])}"
      (number, hours) = (1 + rng.below(2), 1 + rng.below(4))
      expect office_at(now, "SET {number} REST {hours}").starts_with("OK")
      for i, (date, at) in calls {
        lines = send("office", "CALLS {date}").lines()
        expect lines[2 - number] == before[i][2 - number]
        if at < now {
          expect lines[number - 1] == before[i][number - 1]
        } else {
          expect lines[number - 1].contains("19:00 UTC to Mon 2027-03-01 {19 + hours}:00 UTC")
        }
      }
    }
  })
}

test "whatever fails, a confirmed minimum is kept, and a call that has passed keeps its own" {
  with_bo_out_at_the_wrap(() => {
    expect verdicts("CALL 2027-03-02 04:00 2") == ["SHORT 2"]
    before = office_at("03-02T08:00", "CALLS 2027-03-02")
    expect_kept_if_confirmed(
      "office",
      "SET 2 REST 8",
      kept: "CREW 2 Bo (camera), rest 8.0 h",
      dropped: "CREW 2 Bo (camera), rest 10.0 h",
      () => {
        expect office("CALLS 2027-03-02", "later") == before
        office("CREW", "later").lines()[1]
      },
    )
  })
}

test "when two minimums are set at once, a call that has passed keeps the one before both" {
  with_bo_out_at_the_wrap(() => {
    expect verdicts("CALL 2027-03-02 04:00 2") == ["SHORT 2"]
    before = office_at("03-02T08:00", "CALLS 2027-03-02")
    replies = simulate(only: [], () => tasks.map(["7", "8"], it => office("SET 2 REST {it}", it)))
    expect replies.all(reply => reply.starts_with("OK"))
    expect office("CALLS 2027-03-02") == before
  })
}
