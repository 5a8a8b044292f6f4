"""Starts the built server and talks to it. The test runner sets PROGRAM and PORT."""
import os
import socket
import subprocess
import time
from contextlib import contextmanager

PORT = int(os.environ["PORT"])
TOKENS = {"plant": "the-plant-token-0123", "ann": "a-supervisor-token-4567"}
ROLES = {"plant": "plant", "ann": "supervisor"}

MAX_READINGS = 100_000  # from one sensor
READINGS_PER_LINE = 2000  # about as many as fit


@contextmanager
def serving(megabytes=None, data="data", shut_down=False):
    """Runs the server, and gives the plant's client. It's then killed, or else shut down cleanly."""
    settings = {"TOKENS": ",".join(f"{name}:{token}" for name, token in TOKENS.items())}
    if megabytes:
        settings["STET_MEMORY"] = f"{megabytes}M"
    server = subprocess.Popen(
        [os.environ["PROGRAM"], "--listen", f"127.0.0.1:{PORT}", "--data", data],
        env={**os.environ, **settings},
        stdout=subprocess.PIPE,
    )
    try:
        assert server.stdout.readline().startswith(b"listening on")
        yield Client("plant")
        if shut_down:
            server.terminate()
            assert server.wait(30) == 0
    finally:
        server.kill()
        server.wait()


class Client:
    def __init__(self, name):
        self.socket = socket.create_connection(("127.0.0.1", PORT), timeout=120)
        self.lines = self.socket.makefile()
        assert self.ask(f"LOGIN {TOKENS[name]}") == f"OK role={ROLES[name]}"

    def next_line(self):
        line = self.lines.readline()
        assert line.endswith("\n"), "the server closed the connection"
        return line[:-1]

    def next_besides_forecasts(self):
        while (line := self.next_line()).startswith("FORECAST"):
            pass
        return line

    def send(self, request):
        self.socket.sendall(f"{request}\n".encode())

    def ask(self, request):
        self.send(request)
        return self.next_besides_forecasts()

    def record(self, girder, sensor, readings):
        """Sends readings, each worded as "time temperature", in full lines. Returns the replies."""
        replies = []
        for at in range(0, len(readings), READINGS_PER_LINE):
            line = " ".join(readings[at:at + READINGS_PER_LINE])
            replies.append(self.ask(f"READINGS {girder} {sensor} {line}"))
            assert replies[-1].startswith("OK"), replies[-1]
        return replies


def timestamp(seconds):
    return time.strftime("%Y-%m-%dT%H:%M:%SZ", time.gmtime(seconds))
