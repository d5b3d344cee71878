#!/usr/bin/env python3
"""Has machines call while minutes of PRIORITYs are waiting. Only the silent ones may lose a run.

It takes about three minutes: PROGRAM=tmp/main PORT=7400 DATA=$(mktemp -d) slow/backlog.py
"""
import os
import sys
import time
from concurrent.futures import ThreadPoolExecutor

sys.path.insert(0, os.path.join(os.path.dirname(os.path.abspath(__file__)), "..", "test"))
from harness import Client, Server


def ask_at(second, name, request):
    """Sends a request on a new connection, and waits as long as it takes."""
    time.sleep(max(began + second - time.monotonic(), 0))
    client = Client(name)
    client.socket.settimeout(600)
    reply = client.ask(request)
    print(f"{time.monotonic() - began:5.0f} s  {name}: {request} gave {reply}", flush=True)
    return reply


with Server(["m1", "m2", "m3"]):
    ann = Client("ann")
    ann.expect("SHOW a 1000000 1", "OK")
    for i in range(20):
        ann.expect(f"SHOT a s{i} {i * 50_000} {i * 50_000 + 49_999} x 1", "OK")

    began = time.monotonic()
    assert ask_at(0, "m1", "NEXT") == "RUN 1 a s0 x 1 0:0"
    assert ask_at(0, "m2", "NEXT") == "RUN 2 a s10 x 1 524288:0"
    assert ask_at(0, "m3", "NEXT") == "RUN 3 a s5 x 1 262144:0"

    pool = ThreadPoolExecutor(16)
    changes = [pool.submit(ask_at, 15 + i, "ann", f"PRIORITY a {i % 2 * 9}") for i in range(14)]
    beat = pool.submit(ask_at, 30, "m1", "BEAT 1")
    done = pool.submit(ask_at, 30, "m2", "DONE 2 524288 0")
    assert beat.result() == "RUN 1 a s0 x 1 0:0"
    assert done.result() == "OK 0"
    ann.expect("FRAME a 524288", "OK s10 1 ready")

    while any(run.startswith("m3 ") for run in ann.list("RUNS")):
        assert time.monotonic() - began < 600, "m3 still has its run"
        time.sleep(30)
        assert ask_at(0, "m1", "BEAT 1") == "RUN 1 a s0 x 1 0:0"

    assert all(change.result() == "OK" for change in changes)
    assert ask_at(0, "m1", "BEAT 1") == "RUN 1 a s0 x 1 0:0"
    assert ann.list("FAILED a") == ["262144 s5 m3"]
