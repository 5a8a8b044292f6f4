#!/usr/bin/env python3
"""Runs the built server on the largest girder, with little memory to spare or a damaged file."""
import shutil
import socket
import time
from concurrent.futures import ThreadPoolExecutor
from itertools import islice
from pathlib import Path

from harness import MAX_READINGS, Client, serving, timestamp

SENSORS = [f"s{i}" for i in range(16)]
LONGEST_NAME = "n" * 64
NOW = int(time.time()) // 60 * 60


def ago(minutes):
    return timestamp(NOW - 60 * minutes)


def record_minutes(plant, girder, sensors, count):
    """Sends each sensor readings of 40 °C a minute apart, up to now."""
    words = [f"{ago(minutes)} 40" for minutes in reversed(range(count))]
    for sensor in sensors:
        plant.record(girder, sensor, words)


def make_folder(sensors, full_sensors):
    """Starts a new folder with the girder g. Its readings are quicker to save before its cast."""
    shutil.rmtree("data", ignore_errors=True)
    with serving() as plant:
        assert plant.ask("MIX m 0 30 0:0 3000:20 9000:40") == "OK"
        assert plant.ask(f"GIRDER g m {ago(MAX_READINGS)} {' '.join(sensors)}") == "OK"
        assert plant.ask(f"CAST g {ago(-1)}") == "OK"
        record_minutes(plant, "g", full_sensors, MAX_READINGS)
        assert plant.ask(f"CAST g {ago(MAX_READINGS)}") == "OK"


def last_line(client):
    while not (line := client.next_line()).startswith(("READY ", "BYE ")):
        pass
    return line


def check_cast(plant, minutes):
    assert plant.ask(f"CAST g {ago(minutes)}") == "OK"
    totals = ",".join(f"{sensor}:{40 * minutes}" for sensor in SENSORS)
    status = plant.ask("STATUS g")
    assert status.endswith(f" maturity={totals} cast={ago(minutes)}"), status


def check_cast_needs_little_memory():
    with serving(256) as plant:
        paused = Client("ann")
        assert paused.ask("WAIT w g strength>=20") == "OK"
        assert paused.next_line().startswith("SENSOR ")
        check_cast(plant, MAX_READINGS - 1)
        assert last_line(paused).endswith(" strength=40.00 weakest=s0")

    with serving(128) as plant:
        check_cast(plant, MAX_READINGS - 2)


def check_recounts_need_little_memory():
    """Each kind of write that counts again from scratch, with every sensor borrowing."""
    with serving(64) as plant:
        total = f"OK maturity={40 * (MAX_READINGS - 2)}"
        spans = [(sensor, 100 * i, SENSORS[i - 1]) for i, sensor in enumerate(SENSORS)]
        spans += [(sensor, 5000, "s0") for sensor in SENSORS[1:]]
        spans += [("s0", 10_000 + 100 * i, spare) for i, spare in enumerate(SENSORS[1:])]
        for sensor, end, spare in spans:
            assert plant.ask(f"STRIKE g {sensor} {ago(end + 50)} {ago(end)} {spare}") == total

        readings = " ".join(f"{ago(minutes)} 40" for minutes in range(2000))
        assert plant.ask(f"READINGS g s0 {readings}") == f"{total} before_cast=0"
        assert plant.ask(f"CAST g {ago(MAX_READINGS - 2)}") == "OK"
        for sensor in SENSORS:
            assert plant.ask(f"RESTORE g {sensor} {ago(MAX_READINGS)} onward") == total


def check_waiting_calls_outlast_writes():
    """The plant writes enough meanwhile for the store to let go of its earlier versions."""
    def read_slowly(client):
        assert client.ask("WAIT w L strength>=20") == "OK"
        line = client.next_line()
        if not line.startswith("SENSOR "):
            return line
        time.sleep(10)
        return last_line(client)

    with serving(64) as plant, ThreadPoolExecutor(8) as pool:
        assert plant.ask(f"GIRDER L m {ago(40_320)} a b c e") == "OK"
        assert plant.ask(f"GIRDER other m {ago(MAX_READINGS)} a b c e") == "OK"
        record_minutes(plant, "L", "abce", 40_320)
        endings = pool.map(read_slowly, [Client("ann") for _ in range(8)])
        record_minutes(plant, "other", "abce", MAX_READINGS)
        for line in endings:
            assert line.startswith("READY w ") or line == "BYE full", line


def record_under_longest_names():
    with serving(shut_down=True) as plant:
        assert plant.ask(f"GIRDER {LONGEST_NAME} m {ago(MAX_READINGS)} {LONGEST_NAME}") == "OK"
        record_minutes(plant, LONGEST_NAME, [LONGEST_NAME], MAX_READINGS)


def check_calls_take_turns_for_memory():
    """There isn't room for all of these completions at once, but each one has to arrive."""
    def complete(client):
        assert client.ask(f"WAIT lift {LONGEST_NAME} strength>=0") == "OK"
        last = next(islice(client.lines, 1 + MAX_READINGS, None))
        assert last.startswith("READY lift "), last

    clients = [Client("ann") for _ in range(12)]
    with ThreadPoolExecutor(len(clients)) as pool:
        list(pool.map(complete, clients))


def check_goodbye_when_memory_runs_out():
    """Each client stops reading its completion, until there's no memory for another."""
    clients = [Client("ann") for _ in range(40)]
    for client in clients:
        client.send(f"WAIT lift {LONGEST_NAME} strength>=0")
        client.socket.shutdown(socket.SHUT_WR)  # so that the server won't wait long for memory
        assert client.next_line() == "OK"
        line = client.next_line()
        if not line.startswith("SENSOR "):
            break
    assert line == "BYE full", line


def check_short_completion(strike_lines, corrections=""):
    """The call is met by core's last three readings, and has to complete without a wait."""
    client = Client("ann")
    assert client.ask("WAIT w g strength>=20") == "OK"
    expected = [*strike_lines, "SENSOR w core strength=22.00 maturity=3600"]
    expected += [f"READING w core {ago(minutes)} 60.0" for minutes in [60, 30, 0]]
    for line in expected:
        assert (sent := client.next_line()) == line, sent
    assert client.next_line().endswith(f" strength=22.00 weakest=core{corrections}")


def check_unlisted_readings_need_no_memory():
    with serving(64) as plant:
        assert plant.ask(f"READINGS g core {ago(60)} 60 {ago(30)} 60 {ago(0)} 60").startswith("OK")
        check_short_completion([])

        # Each long history is now a spare's, for a second in which core has no reading.
        lent = [(sensor, timestamp(NOW - 100 - i)) for i, sensor in enumerate(SENSORS[1:])][::-1]
        for spare, at in lent:
            assert plant.ask(f"STRIKE g core {at} {at} {spare}") == "OK maturity=3600"
        lines = [f"STRIKE w core {at} {at} spare={spare}" for spare, at in lent]
        check_short_completion(lines, " corrected=core")

        # Then each has one struck reading, and then only the last of many is from the cast on.
        for start, cast_at in [(60, MAX_READINGS), (MAX_READINGS, 60)]:
            assert plant.ask(f"CAST g {ago(cast_at)}") == "OK"
            struck = []
            for sensor in SENSORS[1:]:
                span = f"{sensor} {ago(start)} {ago(60)}"
                assert plant.ask(f"STRIKE g {span}").startswith("OK")
                struck += [f"STRIKE w {span}", f"STRUCK w {sensor} {ago(60)} 40.0"]
            cast = f" cast={ago(60)}" if cast_at == 60 else ""
            check_short_completion(lines + struck, f" corrected=core,{','.join(SENSORS[1:])}{cast}")


def check_early_readings_need_no_memory():
    with serving(64) as plant:
        assert plant.ask(f"CAST g {ago(2)}") == "OK"
        client = Client("ann")
        assert client.ask("WAIT w g strength>=0") == "OK"
        assert last_line(client).startswith("READY w ")


def check_writes_report_damage():
    """In a new folder, the first sensors' rows are in the first half of a table file."""
    for table in Path("data/store").glob("*.table"):
        contents = bytearray(table.read_bytes())
        for at in range(len(contents) // 100, len(contents) // 2, 500):
            contents[at] ^= 1
        table.write_bytes(contents)

    with serving():
        span = f"g s1 {ago(1)} {ago(0)}"
        readings = " ".join(f"{ago(minutes)} 20" for minutes in range(0, MAX_READINGS, 50))
        for request in [f"CAST g {ago(MAX_READINGS)}", f"STRIKE {span}", f"RESTORE {span}",
                        f"READINGS g s1 {readings}"]:
            assert Client("plant").ask(request) == "BYE store_failed", request[:40]


def main():
    make_folder(SENSORS, SENSORS)
    check_cast_needs_little_memory()
    check_waiting_calls_outlast_writes()
    check_recounts_need_little_memory()
    check_early_readings_need_no_memory()

    record_under_longest_names()
    with serving(64):
        check_calls_take_turns_for_memory()
        check_goodbye_when_memory_runs_out()

    make_folder(["core", *(f"{sensor}?" for sensor in SENSORS[1:])], SENSORS[1:])
    check_unlisted_readings_need_no_memory()
    check_writes_report_damage()


main()
