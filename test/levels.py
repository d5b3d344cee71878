#!/usr/bin/env python3
"""Pauses a million frames at once, and checks that NEXT is as quick as it is with none."""
from harness import Client, Server, check, check_speed, timed

with Server(["m0"]) as server:
    ann, m0 = Client("ann"), Client("m0")
    ann.expect("SHOW huge 1000000 32", "OK")
    for i in range(20):
        ann.expect(f"SHOT huge s{i} {i * 50_000} {i * 50_000 + 49_999} sky 1", "OK")

    check(ann, "ETA huge", "OK 1000000 0 32000000 unknown")
    check(ann, "PRIORITY huge 0", "OK")
    check_speed(m0)

    # These split the paused range into as many as a show may have.
    for number in range(1, 1999, 2):
        ann.expect(f"PRIORITY huge 5 {number} {number}", "OK")
    check(ann, "PRIORITY huge 9 999999 999999", "ERR full")

    timed("a restart", server.restart)
    m0 = Client("m0")
    ranges = [f"{number} {number} 0" for number in range(0, 1998, 2)] + ["1998 999999 0"]
    assert timed("PRIORITIES", lambda: m0.list("PRIORITIES huge")) == ranges
    check(m0, "ETA huge", f"OK 999 999001 {999 * 32} unknown")
    assert timed("NEXT", lambda: m0.ask("NEXT")).startswith("RUN 1 huge s0 sky 1 1:0,1,")
