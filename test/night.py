#!/usr/bin/env python3
"""Renders a show on 20 machines at once, with an edit and a kill of the server partway through."""
import time
from concurrent.futures import ThreadPoolExecutor

from harness import Client, Server, views_in

LENGTH, VIEWS, EDITED = 2000, 3, range(600, 700)
MACHINES = [f"m{i}" for i in range(20)]
deadline = time.monotonic() + 100
confirmed = []  # (frame, view, revision), for each view that the server accepted
is_over = False


def work(name):
    client = None

    def ask(request):
        """Repeats a request until it gets an answer, as the protocol allows."""
        nonlocal client
        while time.monotonic() < deadline and not server.is_gone_for_good:
            try:
                client = client or Client(name)
                return client.ask(request).split()
            except OSError:
                client = None
                time.sleep(0.05)
        raise TimeoutError(request)

    scene = ""
    while not is_over:
        run = ask(f"NEXT {scene}")
        if run[0] == "WAIT":
            time.sleep(0.05)
            continue
        scene = run[4]
        for frame, view in views_in(run):
            verdict = ask(f"DONE {run[1]} {frame} {view}")[0]
            if verdict == "OK":
                confirmed.append((frame, view, int(run[5])))
            else:
                assert verdict == "STALE" and frame in EDITED and run[5] == "1", verdict


def wait_until(condition):
    while not condition():
        assert time.monotonic() < deadline, "the show wasn't finished in time"
        for worker in workers:
            if worker.done():
                worker.result()
        time.sleep(0.005)


with Server(MACHINES) as server:
    ann = Client("ann")
    ann.expect(f"SHOW orion {LENGTH} {VIEWS}", "OK")
    for i in range(4):
        ann.expect(f"SHOT orion s{i} {i * 500} {i * 500 + 499} scene{i} 1", "OK")

    pool = ThreadPoolExecutor(len(MACHINES))
    workers = [pool.submit(work, name) for name in MACHINES]
    wait_until(lambda: len(confirmed) >= 1500)
    ann.expect("EDIT orion s1 600 699 2", "OK 100")

    wait_until(lambda: len(confirmed) >= 3000)
    server.restart()

    ann = Client("ann")
    wait_until(lambda: ann.ask("PREVIEW orion") == "OK 1")
    is_over = True
    for worker in workers:
        worker.result()

    # Every view of every frame was rendered at its current revision, and none was rendered twice.
    current = [each for each in confirmed if each[2] == 2 or each[0] not in EDITED]
    expected = [(n, view, 2 if n in EDITED else 1) for n in range(LENGTH) for view in range(VIEWS)]
    assert sorted(current) == expected
    assert ann.list("STRETCHES orion 1") == [f"0 {LENGTH - 1}"]

    server.stop()
