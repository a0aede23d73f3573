#!/usr/bin/env python3
# Runs the built program with --revisit against made-up surveys, under varied rules, and compares the
# list and the outlooks with test/model.py's. The text then has to show the same as the JSON.
import collections
import json
import os
import pathlib
import random
import re
import sys

demo = pathlib.Path(__file__).resolve().parent.parent / "demo"
sys.dont_write_bytecode = True
sys.path.append(str(demo))
import model
import surveys

plan = json.loads((demo / "plan.json").read_text())
plan["districts"].append({"name": "Azraq", "households": 500, "markets": [], "nearby": [{"market": "Mafraq", "km": 50}]})
reached = collections.Counter()


def spoil(rng, records):
    """Gives some of our own records an unusable size, and puts others on the edge of being mistakes."""
    for month in ["2026-11", "2026-12"]:
        for record in records["own", month]:
            record["fils"] = round(record["fils"] * rng.choice([0.25, 0.5, 1, 1, 1, 1, 2, 4]))
            if rng.random() < 0.05:
                record["unit"] = "bag"


def check_text(text, revisit, seed):
    def rows(heading, first):
        [section] = [section for section in text.split("\n\n") if section.startswith(heading)]
        return [re.split("  +", line.strip()) for line in section.splitlines()[first:]]

    shops = [[shop["market"], shop["survey"], shop["code"], ", ".join(shop["items"])] for shop in revisit["shops"]]
    assert rows("Shops to revisit", 2) == shops, seed

    outlooks = []
    for district in revisit["districts"]:
        summary = [district["name"], *("yes" if district[key] else "no" for key in ["total", "real_change"])]
        first, *rest = [[str(cell or "-") for cell in gap.values()] for gap in district["gaps"]] or [[]]
        outlooks += [summary + first, *rest]
    assert rows("After these visits", 5) == outlooks, seed


for seed in range(60):
    rng = random.Random(seed)
    plan["rules"] = {
        "min_shops": rng.randint(1, 5),
        "unit_mistake_factor": rng.choice([2, 4, 10]),
        "max_borrow_km": rng.choice([0, 35, 50, 200]),
        "max_borrowed_percent": rng.choice([0, 25, 50, 100]),
    }
    records = surveys.make_records(seed, visit_chance=rng.choice([0.2, 0.4, 0.7]))
    if seed % 2:
        spoil(rng, records)
    pathlib.Path("plan.json").write_text(json.dumps(plan))
    command = [os.environ["PROGRAM"], "plan.json", "2026-12", "--revisit"]
    revisit = json.loads(surveys.run(command + ["--json"], records, capture_output=True).stdout)["revisit"]
    assert revisit == model.revisit(plan, records), seed
    check_text(surveys.run(command, records, capture_output=True, text=True).stdout, revisit, seed)

    reached.update(shop["survey"] for shop in revisit["shops"])
    for district in revisit["districts"]:
        reached[district["total"], district["real_change"]] += 1
        reached.update(gap["source"] for gap in district["gaps"])

kinds = ["own", "partner", "missing", "borrowed", (True, True), (True, False), (False, False)]
assert all(reached[kind] > 10 for kind in kinds), reached
