"""What the scripts share: starting the built server, and talking to it."""
import os
import socket
import statistics
import subprocess
import time

PORT = int(os.environ["PORT"])


def token_of(name):
    return f"0123456789abcdef-{name}"


def roster_of(names):
    return ",".join(f"{name}:{token_of(name)}" for name in names)


class Server:
    """The built server, with the artist ann and these machines. It runs for one `with` block."""

    def __init__(self, machines):
        self.env = {**os.environ, "ARTISTS": roster_of(["ann"]), "MACHINES": roster_of(machines)}
        self.is_gone_for_good = False

    def __enter__(self):
        self.start()
        return self

    def __exit__(self, *_):
        self.is_gone_for_good = True
        self.kill()

    def start(self):
        command = [os.environ["PROGRAM"], "--listen", f"127.0.0.1:{PORT}"]
        self.process = subprocess.Popen(command, env=self.env, stdout=subprocess.PIPE)
        assert self.process.stdout.readline().startswith(b"listening"), "the server didn't start"

    def kill(self):
        self.process.kill()
        self.process.wait()

    def restart(self):
        """Kills it with no warning, and starts it again on the same data."""
        self.kill()
        self.start()

    def stop(self):
        self.process.terminate()
        assert self.process.wait(20) == 0, "the server didn't stop cleanly"


class Client:
    def __init__(self, name):
        self.socket = socket.create_connection(("127.0.0.1", PORT), timeout=60)
        self.replies = self.socket.makefile("r")
        assert self.ask(f"{'ARTIST' if name == 'ann' else 'MACHINE'} {token_of(name)}") == "OK"

    def read(self):
        line = self.replies.readline()
        if not line.endswith("\n"):
            raise ConnectionError("the server hung up")
        return line[:-1]

    def ask(self, request):
        self.socket.sendall(f"{request}\n".encode())
        return self.read()

    def expect(self, request, expected):
        reply = self.ask(request)
        assert reply == expected, f"{request} gave {reply}"

    def list(self, request):
        return [self.read() for _ in range(int(self.ask(request).removeprefix("OK ")))]


def views_in(run):
    """Returns the (frame, view) pairs in the words of a RUN reply."""
    items = (item.split(":") for item in run[6:])
    return [(int(frame), int(view)) for frame, views in items for view in views.split(",")]


def time_of(client, request, expected):
    began = time.monotonic()
    client.expect(request, expected)
    return time.monotonic() - began


def check_speed(machine):
    """Compares NEXT with LEAVE, in turns. Neither has anything to save, and LEAVE reads no frame."""
    pairs = [(time_of(machine, "NEXT", "WAIT 5"), time_of(machine, "LEAVE", "OK")) for _ in range(500)]
    next_time, leave_time = (statistics.median(times) for times in zip(*pairs))
    print(f"NEXT takes {next_time * 1000:.3f} ms, and LEAVE {leave_time * 1000:.3f} ms", flush=True)
    assert next_time < leave_time * 3


def timed(label, action):
    began = time.monotonic()
    result = action()
    print(f"{time.monotonic() - began:7.3f} s  {label}", flush=True)
    return result


def check(client, request, expected):
    timed(request, lambda: client.expect(request, expected))
