// A wrong PIN changes nothing, and no PIN gets out.
import tasks
import server/scenarios { checkpoint, count_writes_containing, set_disk_fault, wait }
import ./steps {
  bad_reason, fix_numbers, office, send, set_clock, with_crew, with_server, wrong_pin,
}

with scenarios

// ## Checking a PIN

test "a wrong PIN or an unknown number is refused and logged, and nothing is recorded" {
  with_crew(() => {
    since = checkpoint()
    expect send("ann", "1 222333") == wrong_pin
    expect send("ann", "9 111222") == wrong_pin
    expect since.was_logged(`"msg":"refused","reason":"wrong_pin","crew":"1"`)
    expect not since.was_logged("signed out")
    expect office("OUTS 2027-03-01") == "OK 0 signed out on 2027-03-01."
  })
}

test "a PIN stops working once the office has replaced it" {
  with_crew(() => {
    expect send("ann", "1 111222").starts_with("OK")
    expect office("SET 1 PIN 999000") == "OK Changed the PIN of 1."
    expect send("ann", "1 111222") == wrong_pin
    expect send("ann", "1 999000").starts_with("OK")
  })
}

test "an old PIN is refused even if it was checked while the new one was being saved" {
  with_crew(() => {
    set_disk_fault(:slow(2s))
    (_, reply) = tasks.all(
      () => send("office", "SET 1 PIN 999000"),
      () => {
        wait(1s)
        send("ann", "1 111222")
      },
    )
    expect reply == wrong_pin
  })
}

test "guessing at one person's PIN is slowed down, and doesn't hold up anyone else" {
  with_crew(() => {
    guesses = tasks.map_index(20, i => send("guesser-{i}", "1 {900_000 + i}"))
    expect guesses.all(it => it.starts_with("ERR")) and guesses.count(it => it == wrong_pin) <= 12
    expect send("bo", "2 222333").starts_with("OK")

    wait(1m)
    expect send("ann", "1 111222").starts_with("OK")
  })
}

// ## Keeping it secret

test "no PIN reaches a reply, the log or the disk, wherever it's typed" {
  with_server(() => {
    since = checkpoint()
    for line in [
      "ADD 3 482193 camera Ann",
      "CREW",
      "3 482193",
      "OUT 3 482193",
      "4 482193",
      "SET 3 PIN 482193",
      "SET 3 NAME Ann",
      "SET 3 HEAD yes",
      "SET 3 REST 11",
      "WRAP 3 482193 2027-03-01 9:00",
      "UNWRAP 3 482193 2027-03-01 9:00",
      "SET 3 DEPARTMENT grip",
      "OUTS 2027-03-01",
      "CALL 2027-03-02 7:00 3",
      "SHORT 2027-03-02",
      "CALLS 2027-03-02",
      "CANCEL 2027-03-02 3",
      "FIX 3 OUT 2027-02-28 19:00",
      "MINE 3 482193",
      "AGREE 3 482193 1",
      "FIX 3 STRIKE 2027-02-28 19:00",
      "DISPUTE 3 482193 2",
      "FIX 3 OUT 2027-02-28 20:00",
      "WITHDRAW 3",
      "FIXES 2027-02-28",
    ] {
      // Send the line with the PIN in place of each word in turn, and then after the last.
      words = line.words().list()
      for at in 0..=words.size {
        mistyped = "{words[..at].join(" ")} 482193 {words[min(at + 1, words.size)..].join(" ")}"
        expect not office(mistyped).contains("482193")
      }

      expect not office(line).contains("482193")
    }

    expect since.was_logged("fix agreed") and since.was_logged("fix withdrawn")
    expect since.was_logged("signed out") and count_writes_containing("camera") > 0
    expect since.places_reached("482193") == [] and count_writes_containing("482193") == 0
  })
}

test "a reason with a PIN in it is refused, and reaches no log line or file" {
  with_crew(() => {
    since = checkpoint()
    expect office("FIX 2 OUT 2027-02-28 19:00").starts_with("OK")
    for command in ["FIX 2 OUT 2027-02-28 20:00", "DISPUTE 2 222333 1"] {
      // The last is nobody's PIN, and the reply mustn't give that away.
      for reason in ["222333", "ask Ann (111222)", "2 222333 1", "invoice 482193"] {
        expect office("{command} {reason}") == bad_reason
      }
    }

    expect fix_numbers("FIXES") == [1]
    for pin in ["111222", "222333"] {
      expect since.places_reached(pin) == [] and count_writes_containing(pin) == 0
    }
  })
}

// Plays an evening in which Ann has this PIN. Returns every reply and log line.
fn evening_with(pin: Str) -> List<Text> {
  var seen = List<Text>()
  with_server(() => {
    since = checkpoint()
    set_clock("03-01T19:01")
    for line in [
      "ADD 3 {pin} camera Ann",
      "ADD 3 {pin} camera Ann",
      "ADD 4 482193 grip Bo",  // In one of the two evenings, that's Ann's PIN too.
      "SET 4 PIN 482193",
      "3 {pin}",
      "3 482194",
      "5 {pin}",
      "WRAP 3 {pin} 19:00",
      "SET 3 HEAD yes",
      "WRAP 3 {pin} 19:00",
      "WRAP 3 482194 19:00",
      "WRAP 3 {pin} 2027-02-28 20:00",
      "WRAP 3 {pin} 2027-03-09 19:00",
      "UNWRAP 3 482194 2027-02-28 20:00",
      "UNWRAP 3 {pin} 18:00",
      "WRAP 3 {pin} 19:01",
      "UNWRAP 3 {pin} 19:01",
      "CREW",
      "OUTS 2027-03-01",
      "CALL 2027-03-02 05:00 all",
      "SHORT 2027-03-02",
      "CALLS 2027-03-02",
      "CANCEL 2027-03-02 3",
      "FIX 3 OUT 2027-03-01 18:00",
      "FIX 3 OUT 2027-03-01 17:00",
      "MINE 3 {pin}",
      "AGREE 3 482194 1",
      "AGREE 3 {pin} {pin}",
      "AGREE 3 {pin} 1",
      "DISPUTE 3 {pin} 2 my PIN is {pin}",
      "DISPUTE 3 {pin} 2 invoice 482193",
      "DISPUTE 3 {pin} 2",
      "FIXES 2027-03-01",
      "SET 3 PIN {pin}",
      "SET 3 ACTIVE no",
      "3 {pin}",
      "CALL 2027-03-02 05:00 3",
    ] {
      seen.push(office(line))
    }

    // The simulated network's delays vary, so leave out each log line's first field, its time.
    seen.extend(since.log_lines().map(line => line.cut(',').1 else line))
  })

  seen
}

test "no reply or log line depends on what someone's PIN is" {
  (one, other) = (evening_with("482193"), evening_with("900000000001"))
  expect one == other
  expect one.has("OK 3 Ann (camera) is out at Mon 2027-03-01 19:06 UTC.")
  expect one.any(line => line.contains(`"reason":"wrong_pin"`))
}
