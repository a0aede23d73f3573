"""Draws rules at random, and varies the demo's plan and records.

Each variation takes (rng, plan, records), and changes the plan or the records in place.
"""
import model
from harness import surveys


def rules(rng):
    return {
        "min_shops": rng.randint(1, 5),
        "unit_mistake_factor": rng.choice([2, 4, 10]),
        "max_borrow_km": rng.choice([0, 35, 50, 200]),
        "max_borrowed_percent": rng.choice([0, 25, 50, 100]),
    }


def own_records(records):
    return records["own", "2026-11"] + records["own", "2026-12"]


def scatter(rng, plan, records):
    """Spreads our own survey's prices so widely that many are on the edge of being mistakes."""
    for record in own_records(records):
        record["fils"] = round(record["fils"] * rng.choice([0.25, 0.5, 1, 1, 1, 2, 4]))


def spoil_sizes(rng, plan, records):
    """Gives some of our own records an unusable size."""
    for record in own_records(records):
        if rng.random() < 0.05:
            record["unit"] = "bag"


def share_codes(rng, plan, records):
    """Numbers each market's shops from 0 in both surveys, and pairs some of them."""
    for (survey, _), listed in records.items():
        field = "shop" if survey == "own" else "outlet"
        for record in listed:
            record[field] = record[field].split("-")[-1]
    plan["same_shops"] = [{"own": "0", "partner": "0"}] + [
        {"own": rng.choice("246"), "partner": "1", "market": market[0]} for market in rng.sample(surveys.MARKETS, 3)
    ]


def add_ranges(rng, plan, records):
    """Gives most items a range, which is wide, or narrow enough to cut through the usual prices."""
    for item, (_, _, usual, unit, _) in zip(plan["basket"], surveys.ITEMS):
        if rng.random() < 0.7:
            price = usual * model.amount(item["priced_per"]) / model.amount(f"1 {unit}")
            low, high = rng.choice([0.1, 0.4, 0.95]), rng.choice([1.1, 3, 20])
            item["plausible_fils"] = {"min": round(price * low), "max": round(price * high)}


def enlarge_irbid(rng, plan, records):
    """Gives Irbid Ramtha's market too, so that a change can leave out two."""
    plan["districts"][0]["markets"].insert(0, plan["districts"][1]["markets"].pop())
