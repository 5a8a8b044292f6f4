#!/usr/bin/env python3
"""Checks the built server at and just past its limits, and that its answers there are exact.

A number of sensors may be given, from 2 to 16. Each one gets a full history, which takes a few
seconds.
"""
import random
import sys
import time
from collections import defaultdict
from fractions import Fraction

from harness import MAX_READINGS, Client, serving, timestamp

SENSORS = [f"s{i}" for i in range(int(sys.argv[1]) if len(sys.argv) > 1 else 2)]
MAX_POINTS, MAX_CALLS, MAX_SPANS = 256, 256, 64
DATUM, MAX_GAP_MINUTES = -10, 2
CAST_AT = int(time.time()) - 200 * 86_400


def make_history(rng):
    """Returns pairs of a time and tenths of a degree, with some long gaps and some frost."""
    history, seconds = [], CAST_AT
    for _ in range(MAX_READINGS):
        history.append((seconds, rng.randint(-300, 900)))
        seconds += rng.randint(1, 130)
    return history


def degree_minutes(history):
    total = Fraction(0)
    for (start, first, *_), (end, second, *_) in zip(history, history[1:]):
        if end - start <= MAX_GAP_MINUTES * 60:
            total += Fraction(end - start, 60) * max(Fraction(first + second, 20) - DATUM, 0)
    return int(total)


def words(reading):
    return f"{timestamp(reading[0])} {reading[1] / 10}"


def define_girder(plant):
    """Its curve has as many points as it may, and gives 0.01 MPa for each 1,000 degree-minutes."""
    curve = " ".join(f"{point * 100_000}:{point}" for point in range(MAX_POINTS))
    assert plant.ask(f"MIX m {DATUM} {MAX_GAP_MINUTES} {curve}") == "OK"
    assert plant.ask(f"GIRDER g m {timestamp(CAST_AT)} {' '.join(SENSORS)}") == "OK"


def check_limit_on_calls(client):
    for call in range(MAX_CALLS):
        assert client.ask(f"WAIT call-{call} g strength>=255") == "OK"
    assert client.ask("WAIT one-more g strength>=255") == "ERR too_many_calls"


def check_shuffled_totals(plant, histories, totals, rng):
    """Sends every reading out of order, and some twice."""
    for sensor, history in histories.items():
        readings = history + rng.sample(history, 1000)
        rng.shuffle(readings)
        reply = plant.record("g", sensor, [words(reading) for reading in readings])[-1]
        assert reply == f"OK maturity={totals[sensor]} before_cast=0", reply


def check_full_sensor_refuses_new_seconds(plant):
    # The first reading would lower the total, so the later checks show that it isn't kept.
    too_many = f"{timestamp(CAST_AT)} -50 {timestamp(time.time())} 20"
    for bad in ["", f"{timestamp(CAST_AT)} -127"]:
        assert plant.ask(f"READINGS g s0 {too_many} {bad}") == "ERR too_many_readings"
    assert plant.ask(f"READINGS g s0 {timestamp(CAST_AT - 1)} 20") == "ERR too_many_readings"


def check_bad_readings_take_no_room(plant, history, total):
    """A full sensor accepts a line of them."""
    left_out = [f"{timestamp(time.time())} -127", f"{timestamp(time.time() + 36_000)} 20"]
    reply = plant.ask(f"READINGS g s0 {words(history[0])} {' '.join(left_out * 1300)}")
    counts = "before_cast=0 out_of_range=1300 in_the_future=1300"
    assert reply == f"OK maturity={total} {counts}", reply


def check_completion(client, histories, totals):
    strengths = {sensor: f"{total // 1000 / 100:.2f}" for sensor, total in totals.items()}
    weakest = min(totals, key=totals.get)
    assert client.ask(f"WAIT lift g strength>={strengths[weakest]}") == "OK"
    for sensor, history in histories.items():
        summary = f"strength={strengths[sensor]} maturity={totals[sensor]}"
        assert client.next_line() == f"SENSOR lift {sensor} {summary}"
        for reading in history:
            assert client.next_line() == f"READING lift {sensor} {words(reading)}"
    ready = client.next_line()
    assert ready.startswith("READY lift "), ready
    assert ready.endswith(f" strength={strengths[weakest]} weakest={weakest}"), ready


def check_spare_stands_in(plant, histories, totals):
    """Every sensor but the last borrows from it, in as many spans as a sensor may have."""
    *borrowers, spare = SENSORS
    # Each span is the first half of a period, and the periods cover the longest history.
    period = 130 * MAX_READINGS // MAX_SPANS
    spans = [(CAST_AT + i * period, CAST_AT + i * period + period // 2) for i in range(MAX_SPANS)]

    def is_struck(reading):
        return (reading[0] - CAST_AT) % period <= period // 2

    lent = [(*reading, f" from={spare}") for reading in histories[spare] if is_struck(reading)]
    counted = {spare: [(*reading, "") for reading in histories[spare]]}
    expected, counted_totals = [], {spare: totals[spare]}
    for sensor in borrowers:
        struck = defaultdict(list)
        for reading in filter(is_struck, histories[sensor]):
            line = f"STRUCK lift {sensor} {words(reading)}"
            struck[(reading[0] - CAST_AT) // period].append(line)
        for i, (start, end) in enumerate(spans):
            span = f"{sensor} {timestamp(start)} {timestamp(end)}"
            reply = plant.ask(f"STRIKE g {span} {spare}")
            expected += [f"STRIKE lift {span} spare={spare}", *struck[i]]
        own = [(*reading, "") for reading in histories[sensor] if not is_struck(reading)]
        counted[sensor] = sorted(own + lent)
        counted_totals[sensor] = degree_minutes(counted[sensor])
        assert reply == f"OK maturity={counted_totals[sensor]}", reply

    # Struck readings still take room.
    assert plant.ask(f"READINGS g s0 {timestamp(time.time())} 20") == "ERR too_many_readings"

    # A full line of warmer readings reaches every borrower, and changes no total.
    warmer = {reading[0] for reading in lent[::len(lent) // 2000][:2000]}
    readings = " ".join(words((seconds, 1200)) for seconds in warmer)
    assert plant.ask(f"READINGS g {spare} {readings}").startswith("OK")

    assert plant.ask("WAIT lift g strength>=0") == "OK"
    for line in expected:
        assert plant.next_line() == line
    for sensor in SENSORS:
        assert plant.next_line().endswith(f" maturity={counted_totals[sensor]}")
        for seconds, tenths, end in counted[sensor]:
            is_doubled = seconds in warmer and (end or sensor == spare)
            for each in [tenths, 1200] if is_doubled else [tenths]:
                assert plant.next_line() == f"READING lift {sensor} {words((seconds, each))}{end}"
    assert plant.next_line().endswith(f" corrected={','.join(borrowers)}")

    check_cast_moves(plant, counted)

    for sensor in borrowers:
        reply = plant.ask(f"RESTORE g {sensor} {timestamp(0)} onward")
        assert reply == f"OK maturity={totals[sensor]}", reply


def check_cast_moves(plant, counted):
    """Moves the cast to the middle of the counted readings, and then back."""
    middle = counted["s0"][len(counted["s0"]) // 2][0]
    for cast_at, end in [(middle, f" cast={timestamp(middle)}"), (CAST_AT, "")]:
        assert plant.ask(f"CAST g {timestamp(cast_at)}") == "OK"
        totals = ",".join(
            f"{sensor}:{degree_minutes([each for each in counted[sensor] if each[0] >= cast_at])}"
            for sensor in SENSORS
        )
        status = plant.ask("STATUS g")
        assert status.endswith(f" maturity={totals} corrected={','.join(SENSORS[:-1])}{end}"), status

        # Readings from before the cast still take room.
        assert plant.ask(f"READINGS g s0 {timestamp(time.time())} 20") == "ERR too_many_readings"


def check_early_readings_take_room(plant):
    assert plant.ask(f"GIRDER early m {timestamp(CAST_AT)} core") == "OK"
    readings = [words((seconds, 200)) for seconds in range(CAST_AT - MAX_READINGS, CAST_AT)]
    assert set(plant.record("early", "core", readings)) == {"OK maturity=0 before_cast=2000"}
    assert plant.ask(f"READINGS early core {words((CAST_AT, 200))}") == "ERR too_many_readings"
    reply = plant.ask(f"READINGS early core {words((CAST_AT - 1, 200))}")
    assert reply == "OK maturity=0 before_cast=1", reply


def main():
    rng = random.Random(1)
    histories = {sensor: make_history(rng) for sensor in SENSORS}
    totals = {sensor: degree_minutes(history) for sensor, history in histories.items()}
    with serving() as plant:
        define_girder(plant)
        ann = Client("ann")  # Her calls stay open while the readings arrive.
        check_limit_on_calls(ann)
        check_shuffled_totals(plant, histories, totals, rng)
        check_full_sensor_refuses_new_seconds(plant)
        check_bad_readings_take_no_room(plant, histories["s0"], totals["s0"])
        check_early_readings_take_room(plant)

    # The server was killed, so these go by what it had saved.
    with serving(shut_down=True) as plant:
        check_completion(Client("ann"), histories, totals)
        check_spare_stands_in(plant, histories, totals)


main()
