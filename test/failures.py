#!/usr/bin/env python3
"""Has two machines fail thousands of frames, and checks that NEXT is as quick as it was."""
from harness import Client, Server, check_speed

LENGTH = 4000


def fail_everything(machine):
    """Takes each frame twice and gives it up, which is four NEXTs for each."""
    for _ in range(LENGTH * 2):
        assert machine.ask("NEXT").startswith("RUN")
        machine.expect("NEXT", "WAIT 5")


with Server(["m1", "m2", "m3"]):
    ann, m1, m2, m3 = (Client(name) for name in ["ann", "m1", "m2", "m3"])
    ann.expect(f"SHOW orion {LENGTH} 1", "OK")
    ann.expect(f"SHOT orion late 600 {LENGTH - 1} sky 1", "OK")
    ann.expect("SHOT orion early 0 599 sky 1", "OK")
    for machine in [m1, m2]:
        fail_everything(machine)
        check_speed(machine)

    lines = [f"{n} {'early' if n < 600 else 'late'} m1,m1,m2,m2" for n in range(LENGTH)]
    assert ann.list("FAILED orion") == lines[:1000]
    assert ann.list(f"FAILED orion 1000 {LENGTH - 1}") == lines[1000:2000]

    assert m3.ask("NEXT").endswith(" orion early sky 1 0:0")
    ann.expect("RETRY orion late", f"OK {LENGTH - 600}")
    assert m1.ask("NEXT").endswith(" orion late sky 1 2048:0")
