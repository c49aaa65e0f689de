#!/usr/bin/env python3
"""Runs the built server on the most stations that it allows, over real sockets.

A cold front crosses a made-up Finland while some sensors fail. Every faulty reading has to be
withheld, and nearly every good one accepted. Half of the stations send two decimals, and the set
has to round them. The optional arguments are the minutes between a station's reports, and the hours
of them to send.
"""
import collections, csv, io, math, random, sys, time
from concurrent.futures import ThreadPoolExecutor
from decimal import Decimal, ROUND_HALF_UP

sys.dont_write_bytecode = True
from rig import COLUMNS, Server, ask, send_reports, stamp, wait_for_set

STEP, HOURS = map(int, sys.argv[1:] or (10, 7))
QUANTITIES = ["temperature", "pressure", "wind_speed", "wind_direction"]
FAULTS = {"iced": "temperature", "jump": "temperature", "code": "temperature",
          "drift": "pressure", "cups": "wind_speed", "vane": "wind_direction"}
Station = collections.namedtuple("Station", COLUMNS + ["bias", "fault"])

rng = random.Random(1)
cutoff = int(time.time()) // 3600 * 3600
stations = [
    Station(f"{i:032}", round(rng.uniform(60, 70), 4), round(rng.uniform(21, 31), 4),
            int(rng.expovariate(1 / 120)), f"key-{i:016}", exempt="", bias=rng.gauss(0, 1),
            fault=list(FAULTS)[i % 6] if i < 180 else None)
    for i in range(2000)
]
last_sent = {}


def values(station, hours):
    """The front moves south at 55 km/h, and reaches 64 degrees north at the cutoff, hour 0."""
    behind = min(max((station.latitude - 64 + hours / 2) * 10, 0), 1)
    temperature = -4 - 15 * behind - 0.0065 * station.height + station.bias + rng.gauss(0, 0.3)
    sea_level = 1000 + 2 * (station.latitude - 60) + hours / 2 + rng.gauss(0, 0.2)
    pressure = sea_level * math.exp(-station.height / (29.27 * (273 + temperature)))
    speed = max(6 + 3 * behind + rng.gauss(0, 1), 0)
    direction = (250 + 100 * behind + rng.gauss(0, 12)) % 360
    if station.fault == "iced": temperature = 0
    if station.fault == "jump" and hours > -0.3: temperature += 30
    if station.fault == "code" and hours == 0: temperature = -99.9
    if station.fault == "drift": pressure += 12 + hours
    if station.fault == "cups": speed = 0
    if station.fault == "vane": direction = 120
    if int(station.id) // 6 % 2:
        text = f"{temperature:.2f} {pressure:.2f} {speed:.2f} {direction:.2f}"
    else:
        text = f"{temperature:.1f} {pressure:.1f} {speed:.1f} {direction:.0f}"
    last_sent[station.id] = dict(zip(QUANTITIES, text.split()))
    return text


def rounded(sent):
    tenths = Decimal(sent).quantize(Decimal("0.1"), ROUND_HALF_UP)
    return str(tenths) if tenths else "0.0"


def fetch():
    return ask(f"GET {stamp(cutoff)}")


def check(text):
    by_id = {station.id: station for station in stations}
    good = collections.Counter()
    for row in csv.DictReader(io.StringIO(text)):
        fault = by_id[row["station"]].fault
        assert (row["value"] == "") == (row["status"] == "rejected"), row
        assert row["value"] in ("", rounded(last_sent[row["station"]][row["quantity"]])), row
        assert row["status"] != "rejected" or row["reason"] and row["detail"], row
        if FAULTS.get(fault) == row["quantity"]:
            assert row["status"] == "rejected", (fault, row)
        elif row["reason"] != "calm":
            good[row["status"], row["reason"]] += 1
    print("good readings:", dict(good))
    accepted = sum(count for (status, _), count in good.items() if status == "accepted")
    assert accepted > 0.995 * sum(good.values()) > 7500
    assert good["accepted", "confirmed_jump"] > 50


with Server(stations) as server:
    began = time.time()
    send_reports(stations, range(cutoff - HOURS * 3600, cutoff + 1, STEP * 60),
                 lambda station, measured: values(station, (measured - cutoff) / 3600))
    print(f"reports sent in {time.time() - began:.1f} s")
    assert fetch() is None

    began = time.time()
    server.kill_and_restart(wait="0s")
    published = wait_for_set(cutoff)
    print(f"restarted and caught up in {time.time() - began:.1f} s; the set has {len(published)} bytes")
    check(published)
    with ThreadPoolExecutor(50) as modelers:
        assert all(modelers.map(lambda _: fetch() == published, range(200)))

    assert server.shut_down() == 0
