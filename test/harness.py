"""Starts the built server and talks to it. The test runner sets PROGRAM and PORT."""
import os
import socket
import subprocess
import time

PORT = int(os.environ["PORT"])
TOKENS = {"plant": "the-plant-token-0123", "ann": "a-supervisor-token-4567"}


def start_server(**settings):
    settings["TOKENS"] = ",".join(f"{name}:{token}" for name, token in TOKENS.items())
    server = subprocess.Popen(
        [os.environ["PROGRAM"], "--listen", f"127.0.0.1:{PORT}"],
        env={**os.environ, **settings},
        stdout=subprocess.PIPE,
    )
    assert server.stdout.readline().startswith(b"listening on")
    return server


class Client:
    def __init__(self, name):
        self.socket = socket.create_connection(("127.0.0.1", PORT), timeout=120)
        self.lines = self.socket.makefile()
        assert self.ask(f"LOGIN {TOKENS[name]}").startswith("OK")

    def next_line(self):
        line = self.lines.readline()
        assert line, "the server closed the connection"
        return line.rstrip("\n")

    def next_besides_forecasts(self):
        while (line := self.next_line()).startswith("FORECAST"):
            pass
        return line

    def ask(self, request):
        self.socket.sendall(f"{request}\n".encode())
        return self.next_besides_forecasts()


def timestamp(seconds):
    return time.strftime("%Y-%m-%dT%H:%M:%SZ", time.gmtime(seconds))
