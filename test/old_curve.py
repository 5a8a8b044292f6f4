#!/usr/bin/env python3
"""Opens a data folder that has a mix which can no longer be defined.

data/old_curve.tar.gz is the folder, without its empty `room` files, that the server at commit
051cfee saved for:

    MIX old 0 30 0:25 9000:40
    GIRDER g old 2026-01-09T06:00:00Z core
"""
import os
import socket
import subprocess
from pathlib import Path

PORT = int(os.environ["PORT"])
TOKEN = "the-plant-token-0123"

# Each request, and how the lines that follow it begin.
EXCHANGES = [
    (f"LOGIN {TOKEN}", ["OK role=plant\n"]),
    ("STATUS g", ["OK strength=25.00 weakest=core maturity=core:0\n"]),
    ("GIRDER h old 2026-01-09T06:00:00Z core", ["OK\n"]),
    ("READINGS h core 2026-01-09T06:00:00Z 20", ["OK maturity=0 before_cast=0\n"]),
    ("WAIT c h strength>=25", [
        "OK\n",
        "SENSOR c core strength=25.00 maturity=0\n",
        "READING c core 2026-01-09T06:00:00Z 20.0\n",
        "READY c ",
    ]),
    ("MIX old 0 30 0:25 9000:40", ["ERR bad_curve\n"]),
]

subprocess.run(["tar", "-xzf", Path(__file__).parent / "data/old_curve.tar.gz"], check=True)
server = subprocess.Popen(
    [os.environ["PROGRAM"], "--listen", f"127.0.0.1:{PORT}"],
    env={**os.environ, "TOKENS": f"plant:{TOKEN}"},
    stdout=subprocess.PIPE,
)
try:
    assert server.stdout.readline().startswith(b"listening on")
    client = socket.create_connection(("127.0.0.1", PORT), timeout=60)
    lines = client.makefile()
    for request, starts in EXCHANGES:
        client.sendall(f"{request}\n".encode())
        for start in starts:
            line = lines.readline()
            assert line.startswith(start), (request, line)
finally:
    server.kill()
