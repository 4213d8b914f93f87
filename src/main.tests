// These tests run the real main on a simulated network, disk and clock.
import tasks
import server/scenarios {
  checkpoint, count_writes_containing, power_loss, send_sigterm, start, write_bytes,
}

with scenarios

fn with_server(scenario: fn()) {
  settings: List<Str> = ["--listen", "127.0.0.1:8090", "OFFICE_PASSWORD=quiet on the set"]
  scenarios.run(main, settings: settings, scenario)
}

// Sends a line on the named connection, which stays open. Returns the reply, less any greeting.
fn send(connection: Str, line: Str) -> Text {
  received = scenarios.write_bytes_until(connection, "{line}\n", 10s, reply => {
    reply.bytes().utf8_lossy().lines().any(it => it.starts_with("OK") or it.starts_with("ERR"))
  })

  received.bytes().utf8_lossy().lines().filter(it => not it.starts_with("Out Time")).join("\n")
}

// Sends a line on a connection that has just signed in as the office.
fn office(line: Str, connection: Str = "office") -> Text {
  expect send(connection, "OFFICE quiet on the set") == "OK Signed in as the office."
  send(connection, line)
}

// ## Connections

test "a client is greeted, can ask for help, and can leave" {
  with_server(() => {
    expect write_bytes("ann", "\r\n", 1s).bytes().starts_with("Out Time Sign Off.")
    expect send("ann", "help\r").ends_with("HELP, QUIT\nOK")
    expect send("ann", "hello") == "ERR That isn't a command. Type HELP to see them."

    reply = write_bytes("ann", "QUIT\n", 1s)
    expect reply.bytes() == "OK Good night.\n"
    expect reply.is_closed()
  })
}

test "a line that's too long is refused" {
  with_server(() => {
    expect send("ann", "x".repeat(4_097)) == "ERR That line is too long."
  })
}

test "a shutdown doesn't wait for an idle client" {
  with_server(() => {
    _ = send("ann", "HELP")
    since = checkpoint()
    send_sigterm()
    expect since.exit_codes() == [0]
    expect checkpoint().at - since.at < 1_000
  })
}

test "a stranger is cut off after three refusals in a row, and the office isn't" {
  with_server(() => {
    reply = write_bytes("stranger", "a\nb\nHELP\nc\nd\ne\nHELP\n", 1s)
    expect reply.bytes().utf8_lossy().count("ERR") == 5
    expect reply.bytes().ends_with("Type HELP to see them.\n") and reply.is_closed()

    _ = office("CREW")
    expect not write_bytes("office", "a\nb\nc\nd\n", 1s).is_closed()
  })
}

// ## The office

const office_only = "ERR Only the office can do that. Sign in with OFFICE and its password."

test "the office's commands need its password, on the same connection" {
  with_server(() => {
    expect office("CREW") == "OK 0 on the crew."
    expect send("ann", "ADD 3 482193 camera Ann") == office_only
    expect send("bo", "OFFICE loud on the set") == "ERR That isn't the office's password."
    expect send("bo", "CREW") == office_only
    expect office("CREW") == "OK 0 on the crew."
  })
}

test "a wrong password signs the office out" {
  with_server(() => {
    expect office("OFFICE loud on the set") == "ERR That isn't the office's password."
    expect send("office", "CREW") == office_only
  })
}

test "the server won't start without a password for the office" {
  scenarios.run(main, autostart: false, () => {
    outcome = scenarios.run_command("--listen 127.0.0.1:8090")
    expect outcome.exit_code == 2 and outcome.stderr.contains("OFFICE_PASSWORD")
  })
}

// ## The crew

test "the crew list survives a power failure" {
  with_server(() => {
    expect office("ADD 20 482193 Grip Bo  Díaz") == "OK Added 20 Bo Díaz (grip)."
    expect office("add 3 482193 camera Ann") == "OK Added 3 Ann (camera)."

    power_loss()
    start([])
    expect office("CREW", "later")
      == "CREW 3 Ann (camera)\nCREW 20 Bo Díaz (grip)\nOK 2 on the crew."
  })
}

test "when two clients add the same number at once, only one succeeds" {
  with_server(() => {
    replies =
      simulate(only: [], () => tasks.map(["a", "b"], it => office("ADD 3 482193 camera Ann", it)))
    expect replies.sorted()
      == ["ERR Someone already has that crew number.", "OK Added 3 Ann (camera)."]
  })
}

// ## PINs

test "no PIN reaches a reply, the log or the disk, wherever it's typed" {
  with_server(() => {
    since = checkpoint()
    for line in ["ADD 3 482193 camera Ann", "CREW"] {
      // Send the line with the PIN in place of each word in turn, and then after the last.
      words = line.words().list()
      for at in 0..=words.size {
        mistyped = "{words[..at].join(" ")} 482193 {words[min(at + 1, words.size)..].join(" ")}"
        expect not office(mistyped).contains("482193")
      }

      expect not office(line).contains("482193")
    }

    expect since.was_logged("member added") and count_writes_containing("camera") > 0
    expect since.places_reached("482193") == [] and count_writes_containing("482193") == 0
  })
}
