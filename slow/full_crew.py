#!/usr/bin/env python3
"""Runs the largest crew, with the longest names and reasons, through each command, and times it.

Hashing 9,999 PINs takes minutes, so this isn't in test/. It needs the built program's path in
PROGRAM, and a free port in PORT.
"""
import datetime
import os
import socket
import subprocess
import tempfile
import time
from concurrent.futures import ThreadPoolExecutor

CREW = 9999
LEAVERS = 500
FIXES = 99999
CHANGES = 10000
REASON = "R" * 200
PORT = int(os.environ["PORT"])
PASSWORD = "quiet on the set"


def connect():
    client = socket.create_connection(("127.0.0.1", PORT), timeout=120).makefile("rw")
    client.readline()  # the greeting
    return client


def ask(client, line, wanted="OK"):
    client.write(line + "\n")
    client.flush()
    lines = []
    while not (lines and lines[-1].startswith(("OK", "ERR"))):
        lines.append(client.readline())
        assert lines[-1], "the server closed the connection"
    assert lines[-1].startswith(wanted), lines[-1]
    return lines


def timed(label, work):
    began = time.monotonic()
    result = work()
    print(f"{label}: {time.monotonic() - began:.2f} s", flush=True)
    return result


def department(number):
    return f"d{number % 50}".ljust(40, "x")


def exercise():
    office = connect()
    ask(office, f"OFFICE {PASSWORD}")
    adds = [f"ADD {n} {500000 + n} {department(n)} {'N' * 200}" for n in range(1, CREW + 1)]
    timed("ADD everyone", lambda: [ask(office, line) for line in adds])

    now = datetime.datetime.now(datetime.timezone.utc)
    for head in range(1, 51):
        ask(office, f"SET {head} HEAD yes")
        ask(connect(), f"WRAP {head} {500000 + head} {now:%H:%M}")

    with ThreadPoolExecutor(LEAVERS) as pool:
        outs = pool.map(lambda n: ask(connect(), f"{n} {500000 + n}"), range(1, LEAVERS + 1))
        timed(f"{LEAVERS} sign out at once", lambda: list(outs))

    call = now + datetime.timedelta(hours=9)
    longest = " ".join(str(n) for n in range(1000, 1814))
    for line, rows in [
        ("CREW", CREW),
        (f"CALL {call:%F %H:%M} all", CREW),
        (f"CALL {call:%F %H:%M} {longest}", CREW),
        (f"SHORT {call:%F}", CREW),
        (f"CALLS {call:%F}", CREW),
        (f"CANCEL {call:%F} all", 0),
    ]:
        assert len(timed(line[:30], lambda: ask(office, line))) == rows + 1

    # One head spends the rest of their quota on a single time, and takes back every post of it.
    for _ in range(98):
        ask(office, f"WRAP 1 500001 {now:%H:%M}")
    timed("UNWRAP 99 posts", lambda: ask(office, f"UNWRAP 1 500001 {now:%H:%M}"))

    # The sign-outs may straddle midnight.
    days = [now, now + datetime.timedelta(days=1)]
    listings = timed("OUTS", lambda: [ask(office, f"OUTS {day:%F}") for day in days])
    assert sum(len(listing) - 1 for listing in listings) == LEAVERS

    exercise_changes(office)
    exercise_fixes(office, now, call)


def exercise_changes(office):
    # Everyone gets a history, and the last person a long one, which each of their OUTs looks up.
    numbers = [*range(1, CREW + 1), *[CREW] * CHANGES]
    lines = [f"SET {n} REST {11 + i % 2}" for i, n in enumerate(numbers)]
    lines += [f"SET {n} DEPARTMENT {department(i)}" for i, n in enumerate(numbers)]
    timed(f"{len(lines)} minimums and moves", lambda: [ask(office, line) for line in lines])


def exercise_fixes(office, now, call):
    hour = now.replace(minute=0) - datetime.timedelta(hours=1)
    tenths = [f"{hour - datetime.timedelta(minutes=6 * i):%F %H:%M}" for i in range(3300)]

    # The last person agrees to an OUT for almost every tenth of 14 days, and then to its STRIKE.
    def agree_to(fix):
        number = ask(office, f"FIX {CREW} {fix} {REASON}")[0].split()[2]
        ask(office, f"AGREE {CREW} {500000 + CREW} {number}")

    own = [f"{kind} {tenth}" for kind in ["OUT", "STRIKE"] for tenth in tenths]
    timed(f"{len(own)} fixes for one person", lambda: [agree_to(fix) for fix in own])

    # The other numbers go to OUTs that are left waiting.
    waiting = FIXES - len(own)
    others = [f"FIX {1 + i % CREW} OUT {tenths[i // CREW]} {REASON}" for i in range(waiting)]
    timed(f"{waiting} more fixes", lambda: [ask(office, line) for line in others])
    ask(office, f"FIX 1 OUT {tenths[-1]}", "ERR There are no more fix numbers.")

    assert len(timed("FIXES", lambda: ask(office, "FIXES"))) == waiting + 1
    for line in [
        f"FIXES {hour:%F}",
        f"OUTS {hour:%F}",
        f"CALL {call:%F %H:%M} all",
        f"CALLS {call:%F}",
        f"MINE {CREW} {500000 + CREW}",
        f"{CREW} {500000 + CREW}",
        f"DISPUTE 1 500001 {len(own) + 1} {REASON}",
        f"CALLS {call:%F}",
        f"WITHDRAW {len(own) + 1}",
        f"WITHDRAW {FIXES}",
    ]:
        timed(f"with every fix, {line[:30]}", lambda: ask(office, line))


with tempfile.TemporaryDirectory() as folder:
    server = subprocess.Popen(
        [os.environ["PROGRAM"], "--listen", f"127.0.0.1:{PORT}", "--data", f"{folder}/data"],
        env={"OFFICE_PASSWORD": PASSWORD, "TZ": "UTC"},
        stdout=subprocess.PIPE,
        stderr=subprocess.DEVNULL,
    )
    try:
        assert server.stdout.readline(), "the server didn't start"
        exercise()
    finally:
        server.terminate()
    assert server.wait() == 0
