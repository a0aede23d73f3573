#!/usr/bin/env -S python3 -B
# Runs the built program with --revisit on about half a million shops that each owe one item, where
# every district can borrow from all the others. That's the most work for striking shops off.
import collections
import itertools
import json
import time

import harness

items = [f"item {i}" for i in range(250)]
markets = [f"market {i}" for i in range(120)]
plan = {
    "household_sizes": [1],
    "rules": {"min_shops": 15},
    "basket": [{"name": item, "priced_per": "1 kg", "per_person": "2 kg"} for item in items],
    "districts": [
        {"name": own, "markets": [{"name": own}], "nearby": [{"market": m, "km": 5} for m in markets if m != own]}
        for own in markets
    ],
}
records = collections.defaultdict(list)
records["own", "2026-11"] = [
    {"id": str(i), "date": "2026-11-05", "market": market, "shop": str(i), "item": item,
     "size": 1, "unit": "kg", "fils": 1000}
    for i, (market, item, _) in enumerate(itertools.product(markets, items, range(16)))
]

start = time.monotonic()
result = harness.run(plan, records, "--json", "--revisit", page_size=1000)
print(f"{len(records['own', '2026-11'])} shops: {time.monotonic() - start:.1f} s")
assert result.returncode == 1, result.stderr[-1000:]
revisit = json.loads(result.stdout)["revisit"]
assert all(district["total"] and district["real_change"] for district in revisit["districts"])

# A district may borrow 62 of the 250 items, and needs 15 shops for each of the others.
assert len(revisit["shops"]) == len(markets) * 188 * 15
