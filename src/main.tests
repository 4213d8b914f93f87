// Starts and stops the real main, on a simulated network, disk and clock. The scenes for its
// commands are in scenes/, by subject.
import server/scenarios { checkpoint, send_sigterm, start }
import ./scenes/steps { office, send, set_clock, with_server }

with scenarios

test "an evening runs from a new member to their SHORT line, in the zone that TZ names" {
  with_server(zone: "PST8PDT,M3.2.0,M11.1.0", () => {
    set_clock("03-02T03:02")
    expect office("ADD 12 482193 camera Ann Lee") == "OK Added 12 Ann Lee (camera)."
    expect office("SET 12 HEAD yes") == "OK 12 Ann Lee (camera), rest 10.0 h, head"
    expect office("12 482193") == "OK 12 Ann Lee (camera) is out at Mon 2027-03-01 19:06 PST."
    expect office("WRAP 12 482193 19:30") == "OK The wrap for camera is Mon 2027-03-01 19:30 PST."
    expect office("CALL 2027-03-02 05:00 all") == """
      SHORT 12 Ann Lee (camera): call 05:00 PST; rest from wrap Mon 2027-03-01 19:30 PST to Tue 2027-03-02 05:30 PST
      OK Called 1 for Tue 2027-03-02 05:00 PST. On 2027-03-02: 1 short, 0 unknown, 0 rested.
      """
  })
}

test "a shutdown doesn't wait for an idle client" {
  with_server(() => {
    _ = send("ann", "HELP")
    since = checkpoint()
    send_sigterm()
    expect since.exit_codes() == [0]
    expect checkpoint().at - since.at < 1_000
  })
}

test "the server won't start without a password for the office" {
  scenarios.run(main, autostart: false, () => {
    outcome = scenarios.run_command("--listen 127.0.0.1:8090")
    expect outcome.exit_code == 2 and outcome.stderr.contains("OFFICE_PASSWORD")
  })
}

test "the server won't start with a password that ends in a space" {
  scenarios.run(main, autostart: false, settings: ["--listen", "127.0.0.1:8090"], () => {
    since = checkpoint()
    start(["OFFICE_PASSWORD=quiet on the set "])
    expect since.exit_codes() == [2] and since.was_logged("OFFICE_PASSWORD")
  })
}

test "the office can sign in with any password that the server starts with" {
  // The second is as long as a line has room for, and the third is a byte longer.
  middle = each("quiet  on the set", "ab".repeat(2_044) + "c", "ab".repeat(2_045))
  edge = each("", " ", "\t", "\u{a0}", "e\u{301}")
  password = each("{edge}{middle}", "{middle}{edge}")
  can_be_typed = password == password.trim() and "OFFICE {password}".size <= 4_096

  scenarios.run(main, autostart: false, settings: ["--listen", "127.0.0.1:8090"], () => {
    since = checkpoint()
    start(["OFFICE_PASSWORD={password}"])
    if since.exit_codes().is_empty() {
      expect send("office", "OFFICE {password}") == "OK Signed in as the office."
    } else {
      expect not can_be_typed
      expect since.exit_codes() == [2] and since.was_logged("OFFICE_PASSWORD")
      expect since.places_reached(middle) == []
    }
  })
}
