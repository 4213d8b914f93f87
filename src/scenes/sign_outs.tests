// Signing out, and the list of out times.
import tasks
import server/scenarios { checkpoint, set_disk_fault }
import ./steps { expect_kept_if_confirmed, office, send, set_clock, with_crew }

with scenarios

test "a sign-out is rounded up, and logged" {
  with_crew(() => {
    since = checkpoint()
    set_clock("03-01T19:00", seconds: 30)
    expect send("ann", "1 111222") == "OK 1 Ann (camera) is out at Mon 2027-03-01 19:06 UTC."
    expect since.was_logged(`"msg":"signed out","crew":"1","out_at":"2027-03-01T19:06:00.000Z"`)

    set_clock("03-01T23:55")
    expect send("cy", "out 3 333444") == "OK 3 Cy (grip) is out at Tue 2027-03-02 00:00 UTC."
  })
}

test "an out time is on a tenth of the local clock" {
  with_crew(zone: "NPT-5:45", () => {
    set_clock("03-01T13:16")
    expect send("ann", "1 111222") == "OK 1 Ann (camera) is out at Mon 2027-03-01 19:06 NPT."
  })
}

test "every out time is kept, once, and listed under its local date" {
  with_crew(zone: "PST8", () => {
    for at in ["03-01T20:01", "03-02T03:01", "03-02T03:04", "03-02T07:59"] {
      set_clock(at)
      expect send(at, "1 111222").starts_with("OK")
    }

    expect office("OUTS 2027-03-01", "later")
      == "OUT 1 Ann (camera): 12:06 PST, 19:06 PST\nOK 1 signed out on 2027-03-01."
    expect office("OUTS 2027-03-02", "later")
      == "OUT 1 Ann (camera): 00:00 PST\nOK 1 signed out on 2027-03-02."
  })
}

test "people who sign out at once are each recorded once" {
  with_crew(() => {
    lines = ["1 111222", "1 111222", "2 222333", "3 111222"]
    replies = simulate(only: [], () => tasks.map_index(4, i => send("client-{i}", lines[i])))
    expect replies.map(it => it.starts_with("OK")) == [true, true, true, false]
    expect office("OUTS 2027-03-01") == """
      OUT 1 Ann (camera): 09:06 UTC
      OUT 2 Bo (camera): 09:06 UTC
      OK 2 signed out on 2027-03-01.
      """
  })
}

test "a sign-out that can't be saved isn't confirmed" {
  with_crew(() => {
    set_disk_fault(:full)
    expect send("ann", "1 111222") == "ERR That couldn't be saved, so nothing changed. Try again."
    set_disk_fault(:ok)
    expect office("OUTS 2027-03-01") == "OK 0 signed out on 2027-03-01."
  })
}

test "whatever fails, a confirmed sign-out is kept" {
  with_crew(() => {
    expect_kept_if_confirmed(
      "ann",
      "1 111222",
      kept: "OUT 1 Ann (camera): 09:06 UTC\nOK 1 signed out on 2027-03-01.",
      dropped: "OK 0 signed out on 2027-03-01.",
      () => office("OUTS 2027-03-01", "later"),
    )
  })
}
