#!/usr/bin/env python3
"""Fills the queue to its limits, runs each command there, and prints how long each took."""
from harness import Client, Server, check, timed, views_in


def submit_all(requests):
    for request in requests:
        ann.expect(request, "OK")


def confirm_all(machine, run):
    for frame, view in views_in(run):
        assert machine.ask(f"DONE {run[1]} {frame} {view}").startswith("OK")


def render(machine):
    confirm_all(machine, machine.ask("NEXT").split())


with Server(["m0"]) as server:
    # One shot is as long as a shot may be, and the other 9,999 share the rest of the frames.
    ann, m0 = Client("ann"), Client("m0")
    check(ann, "SHOW huge 1000000 1", "OK")
    check(ann, "SHOT huge long 0 49999 sky 1", "OK")
    ends = [50_000 + 95 * i for i in range(9_999)] + [1_000_000]
    shots = (f"SHOT huge s{i} {ends[i]} {ends[i + 1] - 1} scene{i} 1" for i in range(9_999))
    timed("9,999 more shots", lambda: submit_all(shots))
    timed("999 more shows", lambda: submit_all(f"SHOW s{i} 1000000 32" for i in range(999)))
    check(ann, "SHOW extra 1 1", "ERR full")
    check(ann, "SHOT s0 extra 0 0 sky 1", "ERR full")

    timed("1,024 runs", lambda: [render(m0) for _ in range(1024)])
    assert timed("PREVIEW", lambda: ann.ask("PREVIEW huge")) == "OK 1024"
    assert len(timed("STRETCHES", lambda: ann.list("STRETCHES huge 1"))) == 1_000
    assert len(timed("SHOTS", lambda: ann.list("SHOTS huge"))) == 10_000
    assert len(timed("SHOWS", lambda: ann.list("SHOWS"))) == 1_000
    check(ann, "FRAME huge 999999", "OK s9998 1 waiting 0")
    check(ann, "EDIT huge long 0 49999 2", "OK 50000")

    # The machine gives up a frame of the long shot twice, and its failures outlast the restart.
    timed("4 NEXTs", lambda: [m0.ask("NEXT") for _ in range(4)])

    timed("a restart", server.restart)
    ann = Client("ann")
    check(ann, "PREVIEW huge 50000 999999", "OK 1024")
    assert timed("FAILED", lambda: ann.list("FAILED huge")) == ["0 long m0,m0"]
    left = 1_000_000 - sum(int(line.split()[-1]) for line in ann.list("SHOTS huge"))
    check(ann, "ETA huge", f"OK {left} 0 {left} unknown")
    check(ann, "PRIORITY huge 9 0 49999", "OK")
    check(ann, "RETRY huge long", "OK 1")

    # The machine works up to the longest run, and sends a FAIL for each of its frames.
    m0 = Client("m0")
    while len(views_in(run := m0.ask("NEXT").split())) < 256:
        confirm_all(m0, run)
    replies = timed("256 FAILs", lambda: [m0.ask(f"FAIL {run[1]} {n}") for n, _ in views_in(run)])
    assert replies == [f"OK {left}" for left in range(255, 0, -1)] + ["WAIT 5"]
    assert ann.list("FAILED huge") == [f"{n} long m0,m0" for n, _ in views_in(run)]

    check(ann, "DROP huge long", "OK")
    check(ann, "SHOT s0 extra 0 49999 sky 1", "OK")
