#!/usr/bin/env python3
"""Opens data folders that earlier servers wrote. Each is in data/, without its empty `room` files.

old_curve.tar.gz has a mix which can no longer be defined. The server at commit 051cfee saved it for:

    MIX old 0 30 0:25 9000:40
    GIRDER g old 2026-01-09T06:00:00Z core

old_readings.tar.gz has running totals from before there were strikes. The server at commit d581f29
saved it for these requests, whose times are on 2026-01-09:

    MIX m 0 30 0:0 3000:20 9000:40
    GIRDER g m 07:00 edge backup?
    READINGS g edge 07:00 40 07:20 40 07:40 120
    READINGS g backup 07:20 30 07:40 50

old_strikes.tar.gz has a span from before a cast time could be corrected. The server at commit
f905438 saved it for the same mix and girder, and:

    READINGS g edge 07:00 120 07:20 120 07:40 40 08:00 40
    READINGS g backup 07:00 30 07:20 30
    STRIKE g edge 07:00 07:20 backup

old_casts.tar.gz has a corrected cast time, and a defined one that was saved again beside an early
reading. The server at commit 29ca31a saved it for the requests of old_strikes.tar.gz, with the
girder named `moved`, and:

    CAST moved 07:20
    GIRDER early m 07:30 core
    READINGS early core 07:00 40 07:30 60 08:00 60
"""
import os
import socket
import subprocess
from pathlib import Path

PORT = int(os.environ["PORT"])
TOKEN = "the-plant-token-0123"

# Each request, and how the lines that follow it begin.
OLD_CURVE = [
    (f"LOGIN {TOKEN}", ["OK role=plant\n"]),
    ("STATUS g", ["OK strength=25.00 weakest=core maturity=core:0\n"]),
    ("GIRDER h old 2026-01-09T06:00:00Z core", ["OK\n"]),
    ("READINGS h core 2026-01-09T06:00:00Z 20", ["OK maturity=0 before_cast=0\n"]),
    ("WAIT c h strength>=25", [
        "OK\n",
        "SENSOR c core strength=25.00 maturity=0\n",
        "READING c core 2026-01-09T06:00:00Z 20.0\n",
        "READY c ",
    ]),
    ("MIX old 0 30 0:25 9000:40", ["ERR bad_curve\n"]),
]

OLD_READINGS = [
    (f"LOGIN {TOKEN}", ["OK role=plant\n"]),
    ("STATUS g", ["OK strength=16.00 weakest=edge maturity=edge:2400,backup:800\n"]),
    ("WAIT c g strength>=17", ["OK\n", "FORECAST c unknown sensor=edge why=silent\n"]),
    ("CANCEL c", ["OK\n"]),
    ("READINGS g backup 2026-01-09T07:30:00Z 60", ["OK maturity=1000 before_cast=0\n"]),
    ("STRIKE g edge 2026-01-09T07:40:00Z onward backup", ["OK maturity=1700\n"]),
    ("RESTORE g edge 2026-01-09T07:40:00Z onward", ["OK maturity=2400\n"]),
    ("READINGS g edge 2026-01-09T06:40:00Z 40", ["OK maturity=2400 before_cast=1\n"]),
    ("STATUS g", ["OK strength=16.00 weakest=edge maturity=edge:2400,backup:1000\n"]),
    ("CAST g 2026-01-09T06:40:00Z", ["OK\n"]),
    ("STATUS g", ["OK strength=20.66 weakest=edge maturity=edge:3200,backup:1000 cast="]),
]

OLD_STRIKES = [
    (f"LOGIN {TOKEN}", ["OK role=plant\n"]),
    ("STATUS g", ["OK strength=14.00 weakest=edge maturity=edge:2100,backup:600 corrected=edge\n"]),
    ("CAST g 2026-01-09T07:20:00Z", ["OK\n"]),
    ("STATUS g", [
        "OK strength=10.00 weakest=edge maturity=edge:1500,backup:0 corrected=edge"
        " cast=2026-01-09T07:20:00Z\n",
    ]),
]

OLD_CASTS = [
    (f"LOGIN {TOKEN}", ["OK role=plant\n"]),
    ("STATUS moved", [
        "OK strength=10.00 weakest=edge maturity=edge:1500,backup:0 corrected=edge"
        " cast=2026-01-09T07:20:00Z\n",
    ]),
    ("READINGS moved backup 2026-01-09T07:10:00Z 30", ["OK maturity=0 before_cast=1\n"]),
    ("CAST moved 2026-01-09T07:00:00Z", ["OK\n"]),
    ("STATUS moved", [
        "OK strength=14.00 weakest=edge maturity=edge:2100,backup:600 corrected=edge\n",
    ]),
    ("STATUS early", ["OK strength=12.00 weakest=core maturity=core:1800\n"]),
    ("RESTORE early core 2026-01-09T07:00:00Z onward", ["OK maturity=1800\n"]),
    ("CAST early 2026-01-09T07:00:00Z", ["OK\n"]),
    ("STATUS early", [
        "OK strength=21.00 weakest=core maturity=core:3300 cast=2026-01-09T07:00:00Z\n",
    ]),
]


def check(name, exchanges):
    os.mkdir(name)
    archive = Path(__file__).parent / f"data/{name}.tar.gz"
    subprocess.run(["tar", "-xzf", archive, "-C", name], check=True)
    server = subprocess.Popen(
        [os.environ["PROGRAM"], "--listen", f"127.0.0.1:{PORT}", "--data", f"{name}/data"],
        env={**os.environ, "TOKENS": f"plant:{TOKEN}"},
        stdout=subprocess.PIPE,
    )
    try:
        assert server.stdout.readline().startswith(b"listening on")
        client = socket.create_connection(("127.0.0.1", PORT), timeout=60)
        lines = client.makefile()
        for request, starts in exchanges:
            client.sendall(f"{request}\n".encode())
            for start in starts:
                line = lines.readline()
                assert line.startswith(start), (request, line)
    finally:
        server.kill()
        server.wait()


check("old_curve", OLD_CURVE)
check("old_readings", OLD_READINGS)
check("old_strikes", OLD_STRIKES)
check("old_casts", OLD_CASTS)
