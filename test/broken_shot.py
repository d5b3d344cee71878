#!/usr/bin/env python3
"""Has four machines FAIL every frame of a long shot, and checks that a healthy show goes first."""
from harness import Client, Server, timed, views_in

NAMES = ["m1", "m2", "m3", "m4"]


def work_until(request, expected):
    """Lets the machines take turns, and returns how many times they were told to wait."""
    waits = 0
    while ann.ask(request) != expected:
        for machine in machines:
            run = machine.ask("NEXT bad").split()
            for frame, view in views_in(run):
                if run[4] == "bad":
                    waits += machine.ask(f"FAIL {run[1]} {frame}") == "WAIT 5"
                else:
                    assert machine.ask(f"DONE {run[1]} {frame} {view}").startswith("OK")
    return waits


with Server(NAMES):
    ann, machines = Client("ann"), [Client(name) for name in NAMES]
    for line in ["SHOW a 3000 1", "SHOT a s 0 2999 bad 1", "SHOW b 100 1", "SHOT b s 0 99 good 1"]:
        ann.expect(line, "OK")

    # A FAIL counts as one failure or two, so each machine sends ten at most before it moves on.
    waits = timed("the healthy show", lambda: work_until("PREVIEW b", "OK 1"))
    print(f"{waits} waits", flush=True)
    assert waits <= 10 * len(NAMES)

    timed("the broken shot", lambda: work_until("FRAME a 2999", "OK s 1 aside 0"))
    ann.expect("ETA a", "OK 0 3000 0 0")
