#!/usr/bin/env python3
"""Presses s in the built program, on the plans that take it longest."""
import json
import os
import random
import re
import signal
import time
from decimal import Decimal
from pathlib import Path

from on_terminal import run

signal.alarm(120)
EXAMPLE = Path(__file__).parent.parent / "example/2027-01-08.json"
SAVED = Path("plans/2027-01-08.json")


def scaled_example(times):
    plan = json.loads(EXAMPLE.read_text())
    plan["grid_limit_kw"] *= times
    for hour in plan["forecast"]:
        hour["demand_kw"] *= times
        hour["solar_kw"] *= times
    plan["generators"] = [
        {**unit, "name": f"{unit['name']} {copy}"}
        for unit in plan["generators"]
        for copy in range(times)
    ]
    return plan


def varied_plan(count, minimum):
    """Every generator is free to switch at 00:00, which leaves the most to search."""
    rng = random.Random(1)
    plan = scaled_example((count + 3) // 4)
    del plan["generators"][count:]
    for unit in plan["generators"]:
        unit["running_cost"] = rng.randrange(3000) / 10_000
        unit["min_hours_on"] = unit["min_hours_off"] = minimum
        unit["carried"] = {"is_on": rng.random() < 0.5, "hours": 99_999}
    return plan


def suggest(plan):
    """Returns the words that were drawn, and the page. The time includes starting and saving."""
    page = Path("plans/2027-01-08-instructions.txt")
    page.unlink(missing_ok=True)
    SAVED.write_text(json.dumps(plan))
    began = time.monotonic()
    drawn = run(b"s", quit_at=b"before,")
    assert time.monotonic() - began < 5
    run(b"xq")
    assert page.exists(), "a minimum time is broken"
    return " ".join(re.sub(r"\x1b\[[\d;?]*\w", " ", drawn).split()), page.read_text()


os.mkdir("plans")
screen, page = suggest(scaled_example(3))
cost = re.search(r"before, ([\d,.]+) after", screen)[1]
assert Decimal(cost.replace(",", "")) <= 21_400 and "Warnings" not in page, screen
assert "there may be a better one" in screen and "best" not in screen, screen
assert suggest(scaled_example(3))[1] == page

for count, minimum, is_best in [
    (5, 8, True),
    (6, 5, True),
    (15, 1, True),
    (6, 8, False),
    (40, 1, False),
    (40, 8, False),
]:
    screen, _ = suggest(varied_plan(count, minimum))
    assert ("the best schedule" in screen) == is_best, screen
    assert ("there may be a better one" in screen) != is_best, screen
