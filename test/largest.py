#!/usr/bin/env -S python3 -B
# Runs the built program on the largest basket, for every household size, in more districts than
# Jordan has, from about half a million records.
import json
import time

import harness
from harness import surveys

items = [(f"item {i}", f"Item {i}", 500 + i, "kg", [1, 5]) for i in range(250)]
markets = [(f"market {i}", f"Market {i}", 14, []) for i in range(60)]
plan = {
    "household_sizes": list(range(1, 31)),
    "basket": [{"name": item[0], "priced_per": "1 kg", "per_person": "2 kg"} for item in items],
    "districts": [
        {"name": market[0], "households": 10_000_000 - i, "markets": [{"name": market[0]}]}
        for i, market in enumerate(markets)
    ],
}
records = surveys.make_records(1, items, markets)


def run(*options, exit_code=0):
    start = time.monotonic()
    result = harness.run(plan, records, *options, page_size=1000)
    assert result.returncode == exit_code, result.stderr[-1000:]
    print(f"{sum(map(len, records.values()))} records, {options}: {time.monotonic() - start:.1f} s")
    return result.stdout


assert run("--set-aside").count("\nTotal ") == len(markets) + 1  # One is for all districts.
assert run("--revisit").count("  yes    yes\n") == len(markets)
report = json.loads(run("--json"))
for basket in [*(district["current"] for district in report["districts"]), report["all_districts"]]:
    assert len(basket["items"]) == len(items)
    assert basket["total_fils"] == [sum(costs) for costs in zip(*[i["cost_fils"] for i in basket["items"]])]

# With a range that no price is in, every record is set aside, and every market gets a warning for
# every item in both months.
for item in plan["basket"]:
    item["plausible_fils"] = {"min": 1, "max": 1}
plan["same_shops"] = [
    {"own": f"{market[0]}-0", "partner": f"P-{market[0]}-0", "market": market[0]} for market in markets
]
assert len(json.loads(run("--json", exit_code=1))["warnings"]) == 2 * (2 + len(items) * len(markets))

# Every shop then owes what it priced this month, and none has a price to compare it with.
revisit = json.loads(run("--json", "--revisit", exit_code=1))["revisit"]
assert all(district["total"] and not district["real_change"] for district in revisit["districts"])

# If every record is from a market of its own that the plan doesn't know, one warning a month names them all.
for (survey, _), listed in records.items():
    for i, record in enumerate(listed):
        record["market"] = f"{survey} {i}"
warnings = [line for line in json.loads(run("--json", exit_code=1))["warnings"] if "unknown market" in line]
assert len(warnings) == 2
assert sum(line.count(" with 1 record") for line in warnings) == sum(map(len, records.values()))
