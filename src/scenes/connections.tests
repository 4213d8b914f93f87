// Connecting, leaving and signing in as the office.
import server/scenarios { wait, write_bytes }
import ./steps { office, office_only, send, set_clock, with_crew, with_server }

with scenarios

// ## Connections

test "a client is greeted, can ask for help, and can leave" {
  with_server(() => {
    expect write_bytes("ann", "\r\n", 1s).bytes().starts_with("Out Time Sign Off.")
    expect send("ann", "help\r").ends_with("HELP, QUIT\nOK")
    expect send("ann", "hello") == "ERR That isn't a command. Type HELP to see them."

    reply = write_bytes("ann", "QUIT\n", 1s)
    expect reply.bytes() == "OK Good night.\n"
    expect reply.is_closed()
  })
}

test "a line that's too long is refused" {
  with_server(() => {
    expect send("ann", "x".repeat(4_097)) == "ERR That line is too long."
  })
}

test "a connection is closed after 15 silent minutes" {
  with_server(() => {
    _ = send("ann", "HELP")
    wait(14m)
    expect not write_bytes("ann", "", 1s).is_closed()
    wait(2m)
    expect write_bytes("ann", "", 1s).is_closed()
  })
}

test "a line that isn't ended within 2 minutes is dropped with no reply" {
  with_crew(() => {
    set_clock("03-01T19:00")
    expect write_bytes("bo", "", 1s).bytes().starts_with("Out Time Sign Off.")
    waiting = write_bytes("bo", "2 222333", 115s)
    expect waiting.bytes().is_empty() and not waiting.is_closed()

    ended = write_bytes("bo", "", 10s)
    expect ended.bytes().is_empty() and ended.is_closed()
    expect office("OUTS 2027-03-01") == "OK 0 signed out on 2027-03-01."
  })
}

test "a stranger is cut off after three refusals in a row, and the office isn't" {
  with_server(() => {
    reply = write_bytes("stranger", "a\nb\nHELP\nc\nd\ne\nHELP\n", 1s)
    expect reply.bytes().utf8_lossy().count("ERR") == 5
    expect reply.bytes().ends_with("Type HELP to see them.\n") and reply.is_closed()

    _ = office("CREW")
    expect not write_bytes("office", "a\nb\nc\nd\n", 1s).is_closed()
  })
}

test "HELP has the commands for fixes" {
  with_server(() => {
    help = send("ann", "HELP")
    for command in ["MINE", "AGREE", "DISPUTE", "WITHDRAW", "FIXES"] {
      expect help.contains("\n  {command} ")
    }

    expect help.contains("DISPUTE crew pin fix [reason]")
    for kind in ["OUT", "STRIKE", "ABSENT"] {
      expect help.contains("FIX crew {kind} date time [reason]")
    }
  })
}

// ## The office's password

test "the office's commands need its password, on the same connection" {
  with_server(() => {
    expect office("CREW") == "OK 0 on the crew."
    expect send("ann", "ADD 3 482193 camera Ann") == office_only
    expect send("bo", "OFFICE loud on the set") == "ERR That isn't the office's password."
    expect send("bo", "CREW") == office_only
    expect office("CREW") == "OK 0 on the crew."
  })
}

test "a wrong password signs the office out" {
  with_server(() => {
    expect office("OFFICE loud on the set") == "ERR That isn't the office's password."
    expect send("office", "CREW") == office_only
  })
}
