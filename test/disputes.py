#!/usr/bin/env python3
"""Runs the built server on the most stations that it allows, in 200 towns that are all in dispute.

Each town has a cold snap beside an iced thermometer, a wild wind speed beside a tie, and barometers
that read at random. Everything that's put back or withheld takes the vote another hearing.
"""
import collections, csv, io, itertools, random, sys, time

sys.dont_write_bytecode = True
from rig import COLUMNS, Server, send_reports, wait_for_set

# For each of a town's ten stations: what it sends, and the status and reason that it should get.
MILD = [-1, -4] + [-5] * 8
SNAP = [(0, "rejected outlier"), (-4, "accepted ")] + [(-5, "accepted ")] * 5 \
    + [(-20, "accepted confirmed_jump")] * 3
SPEEDS = [(2, "unchecked disputed"), (8, "unchecked few_neighbors"), (9, "unchecked few_neighbors"),
          (15, "unchecked disputed"), (70, "rejected outlier")] + [("-", "missing ")] * 5
Station = collections.namedtuple("Station", COLUMNS + ["place", "pressure"])

rng = random.Random(1)
cutoff = int(time.time()) // 3600 * 3600
stations = [
    Station(f"{i:04}", 50 + town // 20 * 2, town % 20 * 4, 0, f"key-{i:016}", exempt="", place=place,
            pressure=1000 + rng.randrange(12))
    for i, (town, place) in enumerate(itertools.product(range(200), range(10)))
]


def values(station, measured):
    if measured < cutoff: return f"{MILD[station.place]} - - -"
    return f"{SNAP[station.place][0]} {station.pressure} {SPEEDS[station.place][0]} -"


def is_confirmed(station, kept):
    panel = [other for other in sorted(kept) if other != station][:8]
    return sum(abs(other.pressure - station.pressure) <= 2 for other in panel) >= 2


def check_barometers(town, verdicts):
    kept = [s for s in town if verdicts[s.id, "pressure"] != "rejected outlier"]
    rejected = [s for s in town if s not in kept]
    for station in town:
        assert (verdicts[station.id, "pressure"] == "accepted ") == is_confirmed(station, kept), town
    for size in range(1, len(rejected) + 1):
        for group in itertools.combinations(rejected, size):
            assert not all(is_confirmed(member, kept + list(group)) for member in group), town


with Server(stations) as server:
    send_reports(stations, [cutoff - 3600, cutoff], values)

    began = time.time()
    server.kill_and_restart(wait="0s")
    rows = csv.DictReader(io.StringIO(wait_for_set(cutoff)))
    print(f"caught up in {time.time() - began:.1f} s")
    verdicts = {(row["station"], row["quantity"]): f"{row['status']} {row['reason']}" for row in rows}
    for station in stations:
        assert verdicts[station.id, "temperature"] == SNAP[station.place][1], station
        assert verdicts[station.id, "wind_speed"] == SPEEDS[station.place][1], station
    for first in range(0, len(stations), 10):
        check_barometers(stations[first:first + 10], verdicts)
