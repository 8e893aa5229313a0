#!/usr/bin/env python3
"""Runs the built program on 1,000 generators whose numbers reach their limits, and compares its
cost and its exported instructions with a model that's written from the spec."""
import json
import os
import random
import re
import signal
from decimal import ROUND_HALF_UP, Decimal

from on_terminal import run

signal.alarm(120)
rng = random.Random(1)
MAX_KW = 999_999


def rate():
    return Decimal(rng.choice([99_999_999, rng.randrange(100_000_000)])) / 10_000


def generator(number):
    return {
        "name": f"Unit-{number}",
        "min_kw": rng.randrange(400),
        "max_kw": MAX_KW if number == 999 else rng.randrange(400, 1500),
        "running_cost": rate(),
        "start_cost": Decimal("999999999.99"),
        "min_hours_on": 1,
        "min_hours_off": 1,
        "carried": {"is_on": rng.random() < 0.5, "hours": 99_999},
        "is_on": [rng.random() < 0.5 for _ in range(24)],
    }


units = [generator(number) for number in range(1000)]
grid_limit = 200_000
forecast = [
    (MAX_KW * hour // 23, rng.randrange(50_000), rate() * rng.choice([-1, 1])) for hour in range(24)
]


def model():
    """Returns the day's cost, the words of each instruction, and the warnings' amounts."""
    cost, orders, warnings = 0, [], []
    for hour, (demand, solar, price) in enumerate(forecast):
        clock = f"{hour:02}:00"
        sources = [
            (unit["running_cost"], unit["min_kw"], unit["max_kw"], unit["name"])
            for unit in units
            if unit["is_on"][hour]
        ] + [(0, solar, solar, "solar"), (price, 0, grid_limit, "grid")]
        left = demand - sum(low for _, low, _, _ in sources)
        load = {}
        for per_kwh, low, high, name in sorted(sources, key=lambda source: source[0]):
            load[name] = low + max(0, min(left, high - low))
            left -= load[name] - low
            cost += Decimal(per_kwh * load[name]).quantize(Decimal("0.01"), ROUND_HALF_UP)

        starts, sets, stops = [], [], []
        for unit in units:
            was_on = unit["is_on"][hour - 1] if hour else unit["carried"]["is_on"]
            name = unit["name"]
            if unit["is_on"][hour] and not was_on:
                cost += unit["start_cost"]
                starts.append(f"{clock} START {name} load to {load[name]:,} kW".split())
            if was_on and unit["is_on"][hour] and (hour == 0 or load[name] != last_load[name]):
                sets.append(f"{clock} set {name} load to {load[name]:,} kW".split())
            if was_on and not unit["is_on"][hour]:
                stops.append([clock, "STOP", name])
        orders += starts + sets + stops
        last_load = load

        highs = [high for _, _, high, _ in sources]
        unmet = max(demand - (sum(highs) - lost) for lost in highs)
        amounts = [(left, "short"), (unmet, "unmet"), (-left, "over")]
        warnings += [(clock, f"{kw:,}", kind) for kw, kind in amounts if kw > 0]
    return cost, orders, warnings


os.mkdir("plans")
with open("plans/2027-01-08.json", "w") as file:
    blank = {"demand_kw": 0, "solar_kw": 0, "price": 0}
    plan = {"date": "2027-01-08", "grid_limit_kw": grid_limit, "forecast": [blank] * 24}
    json.dump({**plan, "generators": units}, file, default=float)
with open("forecast.csv", "w") as file:
    file.write("hour,demand_kw,solar_kw,price\n")
    file.writelines(f"{hour},{a},{b},{c}\n" for hour, (a, b, c) in enumerate(forecast))

screen = run(b"x2341jl xq", "--forecast", "forecast.csv")
cost, _, _ = model()
assert f"Cost {cost:,}" in screen, cost

# The keys toggled the second generator at 01:00.
units[1]["is_on"][1] ^= True
_, orders, warnings = model()
with open("plans/2027-01-08-instructions.txt") as file:
    page = file.read()
assert [line.split() for line in re.findall(r"(?m)^\d\d:00 +(?:START|set|STOP) .*", page)] == orders
assert re.findall(r"(?m)^(\d\d:00) .* ([\d,]+) kW (short|unmet|over)", page) == warnings
assert {kind for _, _, kind in warnings} == {"short", "unmet", "over"}

# The day before has them all in another order, in capitals, and with other hours, which y repeats.
cost_before, _, _ = model()
for unit in units:
    unit["is_on"] = [rng.random() < 0.5 for _ in range(24)]
with open("plans/2027-01-07.json", "w") as file:
    earlier = [{**unit, "name": unit["name"].upper()} for unit in reversed(units)]
    json.dump({**plan, "date": "2027-01-07", "generators": earlier}, file, default=float)

run(b"yuq")
assert f"Cost {cost_before:,}" in run(b"yq")
cost, _, _ = model()
assert f"Cost {cost:,}" in run(b"q"), cost
