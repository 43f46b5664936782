#!/usr/bin/env python3
"""Plans 20 years for a large museum, and audits every object's allowance and rest. It does so again
with a loan for every object, and then with days off too."""
import datetime
import itertools
import json
import os
import random
import subprocess
import time

GALLERIES, CASES, OBJECTS, YEARS = 20, 500, 5000, 20
OPEN_DAYS = ["tue", "wed", "thu", "fri", "sat", "sun"]

random.seed(1)
start = datetime.date(2027, 3, 1)
days = [start + datetime.timedelta(n) for n in range(365 * YEARS)]
evenings = [set(random.sample(days, 50 * YEARS)) for _ in range(GALLERIES)]
days_off = [set() for _ in range(GALLERIES)]
galleries = [
    {
        "name": f"gallery {g}",
        "opening": [{"on": OPEN_DAYS, "hours": "10:00-17:00"}],
        "cleaning": [{"on": ["mon"], "hours": "08:00-09:00", "lux": 200, "case_lights": False}],
        "events": [
            {"on": [str(day)], "hours": "19:00-22:00", "lux": 20, "case_lights": True}
            for day in sorted(evenings[g])
        ],
    }
    for g in range(GALLERIES)
]
objects = {
    f"object {n}": {
        "name": f"object {n}",
        "allowance": {"lux_hours": random.randint(10_000, 150_000), "years": random.randint(1, 10)},
        "rest_days": random.randint(0, 1000),
    }
    for n in range(OBJECTS)
}
cases = [
    {
        "name": f"case {n}",
        "gallery": f"gallery {n % GALLERIES}",
        "lux": 30 + n % 40,
        "approved": random.sample(list(objects), 30),
    }
    for n in range(CASES)
]
museum = {
    "dates": f"{days[0]}/{days[-1]}",
    "galleries": galleries,
    "cases": cases,
    "objects": list(objects.values()),
}


def day_light(case, day):
    lux = cases[case]["lux"]
    regular = 200 * 60 if day.weekday() == 0 else lux * 420
    return regular + ((lux + 20) * 180 if day in evenings[case % GALLERIES] else 0)


def number(date):
    return (datetime.date.fromisoformat(date) - start).days


def plan():
    with open("museum.json", "w") as file:
        json.dump(museum, file)

    began = time.monotonic()
    output = subprocess.check_output([os.environ["PROGRAM"], "plan", "museum.json", "--json"])
    print(f"planned in {time.monotonic() - began:.1f} s")
    return json.loads(output)


def audit(report):
    spells = {name: [] for name in objects}
    for at, case in enumerate(report["cases"]):
        assert case["displays"], case["name"]
        off = days_off[at % GALLERIES]
        for display in case["displays"]:
            assert number(display["up"]) not in off, case["name"]
            assert number(display["down"]) not in off or display["down"] == str(days[-1]), case["name"]
            spells[display["object"]].append((number(display["up"]), number(display["down"]), at))

    for row in report["objects"]:
        name, shown = row["name"], spells[row["name"]]
        loans = objects[name].get("loans", [])
        assert [loan["dates"] for loan in row.get("loans", [])] == [loan["dates"] for loan in loans]

        # Each lit day has its date, its light, and whether it's one of our own.
        lit = [(days[n], day_light(case, days[n]), 1) for up, down, case in shown for n in range(up, down + 1)]
        away = [(up, down) for up, down, _ in shown]
        for loan in loans:
            first, last = map(number, loan["dates"].split("/"))
            dose = loan["lux"] * loan["minutes_per_day"]
            lit += [(start + datetime.timedelta(n), dose, 0) for n in range(first, last + 1)]
            away.append((first, last))

        away.sort()
        for (_, down), (up, _) in zip(away, away[1:]):
            assert up - down > objects[name]["rest_days"], name

        lit.sort()
        dates = [(day.year, day.month, day.day) for day, _, _ in lit]
        before = [0, *itertools.accumulate(light for _, light, _ in lit)]
        ours = [0, *itertools.accumulate(is_ours for _, _, is_ours in lit)]
        allowance, end = objects[name]["allowance"], 0
        for at, (first, _, _) in enumerate(lit):
            anniversary = (first.year + allowance["years"], first.month, first.day)
            while end < len(lit) and dates[end] < anniversary:
                end += 1
            if ours[end] > ours[at]:
                assert before[end] - before[at] <= allowance["lux_hours"] * 60, (name, first)


audit(plan())

for details in objects.values():
    first = start + datetime.timedelta(random.randint(-30, 365 * (YEARS + 5)))
    last = first + datetime.timedelta(random.randint(30, 180))
    details["loans"] = [{"to": "Riverside", "dates": f"{first}/{last}", "lux": 50, "minutes_per_day": 480}]

audit(plan())

# Each day off is listed by itself, in no order.
for gallery, off in zip(galleries, days_off):
    listed = random.sample(range(len(days)), 100 * YEARS)
    off.update(listed)
    gallery["days_off"] = [str(days[n]) for n in listed]

audit(plan())
