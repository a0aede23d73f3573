#!/usr/bin/env python3
# Runs the built program against many made-up surveys, under varied rules, over real sockets, and
# compares every price, cost, total and change with test/model.py's.
import collections
import json
import os
import pathlib
import random
import sys

demo = pathlib.Path(__file__).resolve().parent.parent / "demo"
sys.dont_write_bytecode = True
sys.path.append(str(demo))
import model
import surveys

plan = json.loads((demo / "plan.json").read_text())
reached = collections.Counter()

for seed in range(60):
    rng = random.Random(seed)
    plan["rules"] = {
        "min_shops": rng.randint(1, 5),
        "unit_mistake_factor": rng.choice([2, 4, 10]),
        "max_borrow_km": rng.choice([0, 35, 50, 200]),
        "max_borrowed_percent": rng.choice([0, 25, 50, 100]),
    }
    pathlib.Path("plan.json").write_text(json.dumps(plan))
    records = surveys.make_records(seed, visit_chance=rng.choice([0.1, 0.4, 0.7, 1]))
    command = [os.environ["PROGRAM"], "plan.json", "2026-12", "--json"]
    run = surveys.run(command, records, page_size=rng.randint(30, 300), capture_output=True)
    assert run.stdout, (seed, run.stderr)
    report = json.loads(run.stdout)

    expected = model.report(plan, records)
    assert len(report["districts"]) == len(expected)
    assert run.returncode == any(None in baskets["current"][1] for baskets in expected), seed
    for district, baskets in zip(report["districts"], expected):
        where = (seed, district["name"])
        for name, (lines, totals) in baskets.items():
            items = district[name]["items"]
            assert [(i["price_fils"], i["borrowed_from"], i["cost_fils"]) for i in items] == lines, where
            assert district[name]["total_fils"] == totals, where
            for item, (price, lender, _) in zip(items, lines):
                assert item["source"] == ("borrowed" if lender else "local" if price else "missing"), where
            reached[district[name]["no_total_because"]] += 1

        for i in range(len(plan["household_sizes"])):
            total = {name: totals[i] for name, (_, totals) in baskets.items()}
            parts = (None, None)
            if total["same_shops_current"]:
                real = total["same_shops_current"] - total["same_shops_previous"]
                parts = (real, total["current"] - total["previous"] - real)
                reached["change"] += 1
            change = district["changes"][i]
            assert (change["real_fils"], change["from_shops_visited_fils"]) == parts, where

    for month in report["records"]:
        sent = len(records["own", month["month"]]) + len(records["partner", month["month"]])
        assert month["used_from_own"] + month["used_from_partner"] + len(month["set_aside"]) == sent, seed

assert all(reached[kind] > 20 for kind in [None, "missing", "too_many_borrowed", "change"]), reached
