#!/usr/bin/env python3
"""Checks that long runs of closed or open days don't make a plan slow.

A vacant case asks about each of its objects on each closed day that's within a week of an open one.
The yardstick is a museum that's closed six days in seven and can show nothing, so it asks nearly
every day, about short stays. No other timetable should take much longer, whether its objects are
spent, nearly last, or last. Nor should one whose swap days are far apart because of days off,
or whose cases have often changed their brightness.
"""
import datetime
import itertools
import json
import os
import resource
import subprocess

CASES, APPROVED, DAYS = 40, 10, 20 * 365
MAX_SLOWDOWN = 8
START = datetime.date(2027, 3, 1)


def dates(first, count):
    return f"{START + datetime.timedelta(first)}/{START + datetime.timedelta(first + count - 1)}"


def cpu_seconds(closed_days, open_days, share, days_off=(), earlier_lux=()):
    """Plans a gallery that's closed and open in turn, and is cleaned every day. Each object's
    allowance is this share of the light from the start of one closure to the start of the next."""
    cycle = closed_days + open_days
    seasons = [dates(first, open_days) for first in range(closed_days, DAYS, cycle)]
    gallery = {
        "name": "hall",
        "opening": [{"on": seasons, "during": dates(0, DAYS), "hours": "10:00-17:00"}] if seasons else [],
        "cleaning": [{"on": [dates(0, DAYS)], "hours": "08:00-09:00", "lux": 10, "case_lights": False}],
        "days_off": days_off,
    }
    allowance = {"lux_hours": int(share * (10 * cycle + 350 * open_days)), "years": 10}
    names = [f"object {n}" for n in range(CASES * APPROVED)]
    museum = {
        "dates": dates(0, DAYS),
        "galleries": [gallery],
        "cases": [
            {"name": f"case {n}", "gallery": "hall", "lux": 50, "earlier_lux": earlier_lux, "approved": names[n::CASES]}
            for n in range(CASES)
        ],
        "objects": [{"name": name, "allowance": allowance, "rest_days": 30} for name in names],
    }

    before = resource.getrusage(resource.RUSAGE_CHILDREN).ru_utime
    subprocess.check_output([os.environ["PROGRAM"], "plan", "-"], input=json.dumps(museum).encode())
    return resource.getrusage(resource.RUSAGE_CHILDREN).ru_utime - before


yardstick = cpu_seconds(closed_days=6, open_days=1, share=0)
for timetable in itertools.product((1, 30, 150, 1500, DAYS), (6, 215, 1500), (0, 0.5, 0.9, 1.5)):
    slowdown = cpu_seconds(*timetable) / yardstick
    assert slowdown <= MAX_SLOWDOWN, f"{timetable} took {slowdown:.0f} times as long as the yardstick"

for away, share in itertools.product((30, 1500, DAYS), (0, 1.5, 50, 500)):
    days_off = [dates(first, away) for first in range(7, DAYS, away + 7)]
    slowdown = cpu_seconds(6, 1, share, days_off) / yardstick
    assert slowdown <= MAX_SLOWDOWN, f"{away} days off took {slowdown:.0f} times as long as the yardstick"

earlier_lux = [{"dates": dates(-ago, 1), "lux": ago % 80} for ago in range(1, 1000)]
slowdown = cpu_seconds(6, 1, 0, earlier_lux=earlier_lux) / yardstick
assert slowdown <= MAX_SLOWDOWN, f"earlier_lux took {slowdown:.0f} times as long as the yardstick"
