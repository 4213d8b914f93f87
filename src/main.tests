// These tests run the real main on a simulated network, disk and clock.
import tasks
import server/scenarios { checkpoint, power_loss, send_sigterm, start, write_bytes }

with scenarios

fn with_server(scenario: fn()) {
  scenarios.run(main, settings: ["--listen", "127.0.0.1:8090"], scenario)
}

// Sends a line on the named connection, which stays open. Returns the reply, less any greeting.
fn send(connection: Str, line: Str) -> Text {
  received = scenarios.write_bytes_until(connection, "{line}\n", 10s, reply => {
    reply.bytes().utf8_lossy().lines().any(it => it.starts_with("OK") or it.starts_with("ERR"))
  })

  received.bytes().utf8_lossy().lines().filter(it => not it.starts_with("Out Time")).join("\n")
}

// ## Connections

test "a client is greeted, can ask for help, and can leave" {
  with_server(() => {
    expect write_bytes("ann", "\r\n", 1s).bytes().starts_with("Out Time Sign Off.")
    expect send("ann", "help\r").ends_with("HELP, QUIT\nOK")
    expect send("ann", "hello") == "ERR That isn't a command. Type HELP to see them."

    reply = write_bytes("ann", "QUIT\n", 1s)
    expect reply.bytes() == "OK Good night.\n"
    expect reply.is_closed()
  })
}

test "a line that's too long is refused" {
  with_server(() => {
    expect send("ann", "x".repeat(4_097)) == "ERR That line is too long."
  })
}

test "a shutdown doesn't wait for an idle client" {
  with_server(() => {
    _ = send("ann", "HELP")
    since = checkpoint()
    send_sigterm()
    expect since.exit_codes() == [0]
    expect checkpoint().at - since.at < 1_000
  })
}

// ## The crew

test "the crew list survives a power failure" {
  with_server(() => {
    expect send("office", "ADD 20 Grip Bo  Díaz") == "OK Added 20 Bo Díaz (grip)."
    expect send("office", "add 3 camera Ann") == "OK Added 3 Ann (camera)."

    power_loss()
    start([])
    expect send("later", "CREW") == "CREW 3 Ann (camera)\nCREW 20 Bo Díaz (grip)\nOK 2 on the crew."
  })
}

test "when two clients add the same number at once, only one succeeds" {
  with_server(() => {
    replies = simulate(only: [], () => tasks.map(["a", "b"], it => send(it, "ADD 3 camera Ann")))
    expect replies.sorted()
      == ["ERR Someone already has that crew number.", "OK Added 3 Ann (camera)."]
  })
}
