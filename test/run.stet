// Tries the built server with real sockets and a real disk. It starts in an empty folder, with the
// program's path in PROGRAM and a free port in PORT. slow/full_crew.py tries the largest crew.
import exec
import net
import settings
import tasks
import unix
import zone

// Sends a line, and returns all that arrives up to the end of its reply.
fn ask(client: net.Conn, line: Str) -> Text {
  client.add("{line}\n".bytes)
  var received = List<u8>()
  loop {
    received.extend(client.next() else panic("the server closed the connection"))
    if not received.ends_with("\n") { continue }
    (_, last_line) = received.trim_end().cut_last('\n')
    last = last_line else received[..]
    if last.starts_with("OK") or last.starts_with("ERR") { return received.utf8_lossy() }
  }
}

fn expect_reply(client: net.Conn, line: Str, wanted: Str) {
  reply = ask(client, line)
  if not reply.contains(wanted) { panic("wanted {wanted}, and got {reply.last_bytes(300)}") }
}

fn main() {
  program = Env.get("PROGRAM") else panic("PROGRAM isn't set")
  port = settings.port("PORT") else panic("PORT isn't set")
  command = exec.any_program(program, ["--listen", "127.0.0.1:{port}"])
  password = exec.EnvVar { name: "OFFICE_PASSWORD", value: "quiet on the set" }
  utc = exec.EnvVar { name: "TZ", value: "UTC" }
  :started(server) = exec.start(command, exec.Start { output: :pipe, settings: [password, utc] })
    else panic("the server didn't start")
  if Exec.stream(server, :output)?.next() is none { panic("the server didn't start") }

  office = net.connect("127.0.0.1", port)
  expect_reply(office, "OFFICE quiet on the set", "OK Signed in")
  for number in 1..=100 {
    expect_reply(office, "ADD {number} 482193 camera Ann", "OK Added")
  }

  expect_reply(office, "CREW", "OK 100 on the crew.")

  // Everyone leaves at once.
  _ = tasks.map_index(100, i => {
    expect_reply(net.connect("127.0.0.1", port), "{i + 1} 482193", "Ann (camera) is out at")
  })

  now = Clock.now()
  expect_reply(office, "SET 1 HEAD yes", "head")
  expect_reply(office, "WRAP 1 482193 {zone.format("%H:%M", now)}", "OK The wrap for camera")

  early = zone.format("%F %H:%M", now + 9h)
  expect_reply(office, "CALL {early} all", "100 short, 0 unknown, 0 rested.")

  // The next call may fall on the following date, where it wouldn't replace this one.
  expect_reply(office, "CANCEL {zone.format("%F", now + 9h)} all", "OK Canceled 100 calls")

  // This line is the longest that's allowed.
  late = zone.format("%F %H:%M", now + 11h)
  longest = "CALL {late}{" camera".repeat(582)}".pad_end(4_096)
  expect_reply(office, longest, "0 short, 0 unknown, 100 rested.")

  expect_reply(office, "UNWRAP 1 482193 {zone.format("%H:%M", now)}", "OK Took back the wrap")
  expect_reply(office, "SHORT {zone.format("%F", now + 11h)}", "0 short, 100 unknown, 0 rested.")

  // An OUT for a tenth that has passed counts once it's agreed.
  left = (now - 1h).round_up(6m)
  expect_reply(office, "FIX 2 OUT {zone.format("%F %H:%M", left)}", "OK FIX 1 for 2 Ann (camera)")
  expect_reply(office, "MINE 2 482193", "OK 1 fix.")
  expect_reply(office, "AGREE 2 482193 1", "; agreed ")
  expect_reply(office, "OUTS {zone.format("%F", left)}", " UTC (fix 1)")

  // Both reasons are the longest that are allowed.
  (why, why_not) = ("x".repeat(200), "é".repeat(100))
  expect_reply(office, "FIX 2 STRIKE {zone.format("%F %H:%M", left)} {why}", "\"{why}\"; waiting")
  expect_reply(office, "DISPUTE 2 482193 2 {why_not}", "\"{why}\"; disputed ")
  expect_reply(office, "FIXES {zone.format("%F", left)}", " UTC \"{why_not}\"\nOK 2 fixes.")

  // A disputed OUT stays in a plain FIXES until it's withdrawn.
  expect_reply(office, "SET 3 DEPARTMENT grip", "OK 3 Ann (grip)")
  expect_reply(office, "FIX 3 OUT {zone.format("%F %H:%M", left)} pm", "ERR Write a time")
  expect_reply(office, "FIX 3 OUT {zone.format("%F %H:%M", left)} {why}", "OK FIX 3 ")
  expect_reply(office, "DISPUTE 3 482193 3 {why_not}", "; disputed ")
  expect_reply(office, "FIXES", "OK 1 fix.")
  expect_reply(office, "WITHDRAW 3", "\"{why_not}\"; withdrawn ")
  expect_reply(office, "FIXES", "OK 0 fixes.")

  // A new minimum reaches a call that's still to come.
  expect_reply(office, "SET 4 REST 12", "rest 12.0 h")
  expect_reply(office, "SHORT {zone.format("%F", now + 11h)}", "1 short, 99 unknown, 0 rested.")

  // On Windows, :term is a kill.
  stopped = exec.stop(server, :term, 10s)
  if stopped is not :exited(0) and Process.system() is not :windows {
    panic("the server didn't stop cleanly")
  }
}
