#!/usr/bin/env -S python3 -B
# Runs the built program with --revisit against made-up surveys, under varied rules, and compares the
# list and the outlooks with test/model.py's. The text then has to show the same as the JSON.
import json
import random
import re

import drawn
import harness
import model
from harness import surveys

NO_MARKETS = {"name": "Azraq", "households": 500, "markets": [], "nearby": [{"market": "Mafraq", "km": 50}]}


def draw(seed):
    """Returns a plan and the records, which depend on nothing but the seed."""
    rng = random.Random(seed)
    plan = harness.demo_plan() | {"rules": drawn.rules(rng)}
    plan["districts"].append(NO_MARKETS)
    records = surveys.make_records(seed, visit_chance=rng.choice([0.2, 0.4, 0.7]))
    if seed % 2:
        drawn.scatter(rng, plan, records)
        drawn.spoil_sizes(rng, plan, records)
    return plan, records


def check_text(text, revisit):
    def rows(heading, first):
        [section] = [section for section in text.split("\n\n") if section.startswith(heading)]
        return [re.split("  +", line.strip()) for line in section.splitlines()[first:]]

    shops = [[shop["market"], shop["survey"], shop["code"], ", ".join(shop["items"])] for shop in revisit["shops"]]
    assert rows("Shops to revisit", 2) == shops

    outlooks = []
    for district in revisit["districts"]:
        summary = [district["name"], *("yes" if district[key] else "no" for key in ["total", "real_change"])]
        first, *rest = [[str(cell or "-") for cell in gap.values()] for gap in district["gaps"]] or [[]]
        outlooks += [summary + first, *rest]
    assert rows("After these visits", 5) == outlooks


def check(seed, reached):
    plan, records = draw(seed)
    revisit = json.loads(harness.run(plan, records, "--revisit", "--json").stdout)["revisit"]
    assert revisit == model.revisit(plan, records)
    check_text(harness.run(plan, records, "--revisit").stdout, revisit)

    reached.update(shop["survey"] for shop in revisit["shops"])
    for district in revisit["districts"]:
        reached[district["total"], district["real_change"]] += 1
        reached.update(gap["source"] for gap in district["gaps"])


kinds = ["own", "partner", "missing", "borrowed", (True, True), (True, False), (False, False)]
harness.check_seeds(range(60), check, kinds, more_than=10)
