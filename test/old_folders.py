#!/usr/bin/env python3
"""Opens data folders that earlier servers wrote. Each is in data/, without its empty `room` files.

old_curve.tar.gz has a mix which can no longer be defined. The server at commit 051cfee saved it for:

    MIX old 0 30 0:25 9000:40
    GIRDER g old 2026-01-09T06:00:00Z core

old_readings.tar.gz has running totals from before there were strikes. The server at commit d581f29
saved it for these requests, whose times are on 2026-01-09:

    MIX m 0 30 0:0 3000:20 9000:40
    GIRDER g m 07:00 edge backup?
    READINGS g edge 07:00 40 07:20 40 07:40 120
    READINGS g backup 07:20 30 07:40 50

old_strikes.tar.gz has a span from before a cast time could be corrected. The server at commit
f905438 saved it for the same mix and girder, and:

    READINGS g edge 07:00 120 07:20 120 07:40 40 08:00 40
    READINGS g backup 07:00 30 07:20 30
    STRIKE g edge 07:00 07:20 backup

old_casts.tar.gz has a corrected cast time, and a defined one that was saved again beside an early
reading. The server at commit 29ca31a saved it for the requests of old_strikes.tar.gz, with the
girder named `moved`, and:

    CAST moved 07:20
    GIRDER early m 07:30 core
    READINGS early core 07:00 40 07:30 60 08:00 60
"""
import os
import re
import subprocess
from fnmatch import fnmatchcase
from pathlib import Path

from harness import serving

# Each request, and the lines that follow it. A * stands for any text.
OLD_CURVE = [
    ("STATUS g", ["OK strength=25.00 weakest=core maturity=core:0"]),
    ("GIRDER h old 06:00 core", ["OK"]),
    ("READINGS h core 06:00 20", ["OK maturity=0 before_cast=0"]),
    ("WAIT c h strength>=25", [
        "OK",
        "SENSOR c core strength=25.00 maturity=0",
        "READING c core 06:00 20.0",
        "READY c *",
    ]),
    ("MIX old 0 30 0:25 9000:40", ["ERR bad_curve"]),
]

OLD_READINGS = [
    ("STATUS g", ["OK strength=16.00 weakest=edge maturity=edge:2400,backup:800"]),
    ("WAIT c g strength>=17", ["OK", "FORECAST c unknown sensor=edge why=silent"]),
    ("CANCEL c", ["OK"]),
    ("READINGS g backup 07:30 60", ["OK maturity=1000 before_cast=0"]),
    ("STRIKE g edge 07:40 onward backup", ["OK maturity=1700"]),
    ("RESTORE g edge 07:40 onward", ["OK maturity=2400"]),
    ("READINGS g edge 06:40 40", ["OK maturity=2400 before_cast=1"]),
    ("STATUS g", ["OK strength=16.00 weakest=edge maturity=edge:2400,backup:1000"]),
    ("CAST g 06:40", ["OK"]),
    ("STATUS g", ["OK strength=20.66 weakest=edge maturity=edge:3200,backup:1000 cast=06:40"]),
]

OLD_STRIKES = [
    ("STATUS g", ["OK strength=14.00 weakest=edge maturity=edge:2100,backup:600 corrected=edge"]),
    ("CAST g 07:20", ["OK"]),
    ("STATUS g", [
        "OK strength=10.00 weakest=edge maturity=edge:1500,backup:0 corrected=edge cast=07:20",
    ]),
]

OLD_CASTS = [
    ("STATUS moved", [
        "OK strength=10.00 weakest=edge maturity=edge:1500,backup:0 corrected=edge cast=07:20",
    ]),
    ("READINGS moved backup 07:10 30", ["OK maturity=0 before_cast=1"]),
    ("CAST moved 07:00", ["OK"]),
    ("STATUS moved", [
        "OK strength=14.00 weakest=edge maturity=edge:2100,backup:600 corrected=edge",
    ]),
    ("STATUS early", ["OK strength=12.00 weakest=core maturity=core:1800"]),
    ("RESTORE early core 07:00 onward", ["OK maturity=1800"]),
    ("CAST early 07:00", ["OK"]),
    ("STATUS early", ["OK strength=21.00 weakest=core maturity=core:3300 cast=07:00"]),
]


def dated(line):
    """Puts each time such as 07:40 on the day that the folders' readings are from."""
    return re.sub(r"\b\d\d:\d\d\b", r"2026-01-09T\g<0>:00Z", line)


def check(name, exchanges):
    os.mkdir(name)
    archive = Path(__file__).parent / f"data/{name}.tar.gz"
    subprocess.run(["tar", "-xzf", archive, "-C", name], check=True)
    with serving(data=f"{name}/data") as plant:
        for request, lines in exchanges:
            plant.send(dated(request))
            for expected in lines:
                line = plant.next_line()
                assert fnmatchcase(line, dated(expected)), (request, line)


check("old_curve", OLD_CURVE)
check("old_readings", OLD_READINGS)
check("old_strikes", OLD_STRIKES)
check("old_casts", OLD_CASTS)
