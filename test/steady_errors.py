#!/usr/bin/env python3
"""Runs the built server on the most stations that it allows, some with a sensor that's steadily off.

Each error is small enough to pass the vote. Just those sensors have to be withheld as biased, and
every record has to have each set's tests once, though the server is killed while it makes the sets.
At the last cutoff a cold snap reaches every station, and has to be accepted from them all.
"""
import collections, csv, io, sys, time
from concurrent.futures import ThreadPoolExecutor

sys.dont_write_bytecode = True
from rig import COLUMNS, Server, ask, send_reports, stamp, wait_for_set

STEP, PERIOD = 300, 7200
ERRORS = {"temperature": 3.5, "pressure": -2.6, "wind_speed": 4.5, "wind_direction": -50.0}
Station = collections.namedtuple("Station", COLUMNS + ["fault"])

# The stations are on a grid, about 20 km apart.
cutoff = int(time.time()) // STEP * STEP
faults = [list(ERRORS)[i // 9 % 4] if i % 9 == 0 else None for i in range(2000)]
stations = [
    Station(f"{i:032}", 60 + i // 40 / 5, 20 + i % 40 / 2.5, 0, f"key-{i:016}",
            exempt=fault if i % 45 == 0 else "", fault=fault)
    for i, fault in enumerate(faults)
]


def values(station, measured):
    drift = (measured - cutoff) / STEP / 10
    true = {"temperature": -10, "pressure": 1000, "wind_speed": 9, "wind_direction": 20}
    if station.fault: true[station.fault] += ERRORS[station.fault]
    if measured == cutoff: true["temperature"] -= 6  # too little for a jump from before the bias
    true["wind_direction"] %= 360
    return " ".join(f"{value + drift:.1f}" for value in true.values())


def lean(station, quantity):
    return "level" if station.fault != quantity else "high" if ERRORS[quantity] > 0 else "low"


def check_set(text, is_cold):
    rows = list(csv.DictReader(io.StringIO(text)))
    assert len(rows) == 4 * len(stations)
    for row in rows:
        station = stations[int(row["station"])]
        if is_cold and row["quantity"] == "temperature":
            assert (row["status"], row["reason"]) == ("accepted", "confirmed_jump"), row
        elif station.fault == row["quantity"] and not station.exempt:
            detail = f"{lean(station, station.fault)} in 24 of 24 tests"
            assert list(row.values())[6:] == ["", "rejected", "biased", detail], row
        else:
            assert row["status"] == "accepted", row


def check_record(station):
    expected = ["cutoff,quantity,lean,offset"] + [
        f"{stamp(tested)[:-1]}.000Z,{quantity},{lean(station, quantity)},"
        f"{error if station.fault == quantity else 0.0}"
        for tested in range(cutoff - PERIOD, cutoff + 1, STEP) for quantity, error in ERRORS.items()
        if (tested, quantity) != (cutoff, "temperature")
    ]
    record = ask(f"RECORD {station.id}")
    assert record.splitlines() == expected, (station, record)


def wait_since_cutoff():
    """This wait makes `cutoff` the latest that's due, for the next five minutes."""
    return f"{int(time.time()) - cutoff}s"


with Server(stations, "--interval", f"{STEP}s", "--record", f"{PERIOD}s") as server:
    send_reports(stations, range(cutoff - PERIOD - 4 * STEP, cutoff + 1, STEP), values)

    began = time.time()
    server.kill_and_restart(wait_since_cutoff())
    wait_for_set(cutoff - PERIOD)

    server.kill_and_restart(wait_since_cutoff())
    check_set(wait_for_set(cutoff - STEP), is_cold=False)
    check_set(wait_for_set(cutoff), is_cold=True)
    print(f"caught up in {time.time() - began:.1f} s")
    with ThreadPoolExecutor(50) as technicians:
        list(technicians.map(check_record, stations))
