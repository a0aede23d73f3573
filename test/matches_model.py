#!/usr/bin/env python3
# Runs the built program against many made-up surveys, under varied rules, over real sockets, and
# compares every price, cost, total and change with test/model.py's. The text report then has to show
# the same figures and labels as the JSON.
import collections
import json
import os
import pathlib
import random
import re
import sys
from fractions import Fraction

demo = pathlib.Path(__file__).resolve().parent.parent / "demo"
sys.dont_write_bytecode = True
sys.path.append(str(demo))
import model
import surveys

plan = json.loads((demo / "plan.json").read_text())
reached = collections.Counter()


def scatter(rng, records):
    """Spreads our own survey's prices so widely that many are on the edge of being mistakes."""
    for month in ["2026-11", "2026-12"]:
        for record in records["own", month]:
            record["fils"] = round(record["fils"] * rng.choice([0.25, 0.5, 1, 1, 1, 2, 4]))


def share_codes(rng, records):
    """Numbers each market's shops from 0 in both surveys, and pairs some of them."""
    for (survey, _), listed in records.items():
        field = "shop" if survey == "own" else "outlet"
        for record in listed:
            record[field] = record[field].split("-")[-1]
    plan["same_shops"] = [{"own": "0", "partner": "0"}] + [
        {"own": rng.choice("246"), "partner": "1", "market": market[0]} for market in rng.sample(surveys.MARKETS, 3)
    ]


def set_ranges(rng, chance):
    """Gives some items a range, which is wide, or narrow enough to cut through the usual prices."""
    for item, (_, _, usual, unit, _) in zip(plan["basket"], surveys.ITEMS):
        item.pop("plausible_fils", None)
        if chance and rng.random() < chance:
            price = usual * model.amount(item["priced_per"]) / model.amount(f"1 {unit}")
            low, high = rng.choice([0.1, 0.4, 0.95]), rng.choice([1.1, 3, 20])
            item["plausible_fils"] = {"min": round(price * low), "max": round(price * high)}


def set_households(rng, top):
    """Gives each district up to this many households, or takes them all away."""
    for district in plan["districts"]:
        district.pop("households", None)
        if top:
            district["households"] = rng.randint(1, top)


def dinars(fils, plus=""):
    if fils is None:
        return "-"
    return f"{'-' if fils < 0 else plus if fils > 0 else ''}{abs(fils) // 1000}.{abs(fils) % 1000:03}"


def percent(before, after):
    """Returns the rise as text, to the nearest tenth of a percent, with a half rounded away from zero."""
    if before is None or after is None:
        return "-"
    tenths = int(Fraction(abs(after - before) * 1000, before) + Fraction(1, 2))
    return f"{'' if tenths == 0 else '+' if after > before else '-'}{tenths // 10}.{tenths % 10}%"


def note(basket):
    sources = [item["source"] for item in basket["items"]]
    kind = "missing" if "missing" in sources else "borrowed"
    ending = ", so no total" if None in basket["total_fils"] else ""
    return f"{sources.count(kind)} of {len(sources)} {kind}{ending}" if kind in sources else ""


def item_row(item, before, after, left_out):
    shops = f"{item['shops']} shop" + "s" * (item["shops"] != 1)
    label = f"local, {shops}" if item["price_fils"] else "MISSING"
    if lender := item["borrowed_from"]:
        label = f"BORROWED from {lender['market']}, {lender['km']} km, {shops}"
    if lender := after["borrowed_from"]:
        label += f"; change BORROWED from {lender['market']}"
    if left_out:
        label += f"; change without {', '.join(left_out)}"
    change = percent(before["price_fils"], after["price_fils"])
    return [item["name"], item["priced_per"], dinars(item["price_fils"]), change, *map(dinars, item["cost_fils"]), label]


def tables(report):
    """Returns the rows that the text should have for the totals, the changes, each district and all of them."""
    totals, changes, items = [], [], []
    for district in report["districts"]:
        name, previous, current = district["name"], district["previous"], district["current"]
        before, after = district["same_shops_previous"], district["same_shops_current"]
        summary = [*map(dinars, current["total_fils"]), note(current)]
        totals.append([name, *summary])
        left_out = {entry["item"]: entry["markets"] for entry in district["left_out_of_change"]}
        without = [left_out.get(item["name"]) for item in current["items"]]
        items.append([*map(item_row, current["items"], before["items"], after["items"], without), ["Total", *summary]])
        notes = [f"{label}: {text}" for label, text in [("2026-11", note(previous)), ("same shops", note(after))] if text]
        if left_out and district["changes"][0]["real_fils"] is not None:
            notes.append(f"a market left out for {len(left_out)} of {len(without)} items")
        reached["left out", district["changes"][0]["real_fils"] is not None] += bool(left_out)
        for i, change in enumerate(district["changes"]):
            changes.append([
                name * (i == 0), str(change["people"]), dinars(previous["total_fils"][i]),
                dinars(change["from_shops_visited_fils"], "+"), dinars(change["real_fils"], "+"),
                percent(before["total_fils"][i], after["total_fils"][i]), dinars(current["total_fils"][i]),
                "; ".join(notes) * (i == 0),
            ])
    if average := report.get("all_districts"):
        summary = [*map(dinars, average["total_fils"])]
        counted = (f"{len(average['districts'])} of {len(plan['districts'])} districts, "
                   f"{average['households']} of {sum(d['households'] for d in plan['districts'])} households")
        sources = [i["borrowed_in"] and f"BORROWED in {', '.join(i['borrowed_in'])}" for i in average["items"]]
        if any(sources):
            counted += f"; {sum(map(bool, sources))} of {len(sources)} items borrowed somewhere"
        totals.append(["All districts", *summary, counted])
        rows = [[i["name"], *map(dinars, i["cost_fils"]), source] for i, source in zip(average["items"], sources)]
        items.append([*rows, ["Total", *summary]])
    return [totals, changes, *items]


def check_text(text, report, seed):
    sections = text.split("\n\n")
    if report["warnings"]:
        assert sections.pop(0).split("\n- ") == ["Warnings", *report["warnings"]], seed
    for i, rows in enumerate(tables(report)):
        lines = sections[i].splitlines()[2 if i < 2 else 1:]
        shown = [re.split("  +", line.strip()) for line in lines]
        assert shown == [[cell for cell in row if cell] for row in rows], (seed, sections[i])


def check_average(average, expected, seed):
    counted, totals, exact_costs, borrowers = model.all_districts(plan, expected)
    assert average["districts"] == [district["name"] for district in counted], seed
    assert average["households"] == sum(district["households"] for district in counted), seed
    assert (average["household_sizes"], average["total_fils"]) == (plan["household_sizes"], totals), seed
    assert [item["name"] for item in average["items"]] == [item["name"] for item in plan["basket"]], seed
    assert [item["borrowed_in"] for item in average["items"]] == borrowers, seed
    for i, total in enumerate(totals):
        costs = [item["cost_fils"][i] for item in average["items"]]
        if counted:
            assert sum(costs) == total, seed
            assert all(abs(cost - exact[i]) < 1 for cost, exact in zip(costs, exact_costs)), seed
        else:
            assert costs == [None] * len(costs), seed
    reached["average"] += len(counted) > 1
    reached["borrowed somewhere"] += any(borrowers)
    reached["no average"] += not counted


for seed in range(180):
    rng = random.Random(seed)
    plan["rules"] = {
        "min_shops": rng.randint(1, 5),
        "unit_mistake_factor": rng.choice([2, 4, 10]),
        "max_borrow_km": rng.choice([0, 35, 50, 200]),
        "max_borrowed_percent": rng.choice([0, 25, 50, 100]),
    }
    records = surveys.make_records(seed, visit_chance=rng.choice([0.1, 0.4, 0.7, 1]))
    if seed >= 60:
        scatter(rng, records)
    if seed >= 90:
        share_codes(rng, records)
    if seed == 150:  # From here on, Irbid has Ramtha's market too, so that a change can leave out two.
        plan["districts"][0]["markets"].insert(0, plan["districts"][1]["markets"].pop())
    set_ranges(rng, chance=0.7 if seed >= 120 else 0)
    set_households(random.Random(seed), top=[None, 10, 1000, 10_000_000][seed % 4])
    pathlib.Path("plan.json").write_text(json.dumps(plan))
    command = [os.environ["PROGRAM"], "plan.json", "2026-12"]
    run = surveys.run(command + ["--json"], records, page_size=rng.randint(30, 300), capture_output=True)
    assert run.stdout, (seed, run.stderr)
    report = json.loads(run.stdout)
    check_text(surveys.run(command, records, capture_output=True, text=True).stdout, report, seed)

    expected = model.report(plan, records)
    assert len(report["districts"]) == len(expected)
    assert run.returncode == any(None in baskets["current"][1] for baskets in expected), seed
    for district, baskets in zip(report["districts"], expected):
        where = (seed, district["name"])
        for name, (lines, totals) in baskets.items():
            items = district[name]["items"]
            assert [(i["price_fils"], i["borrowed_from"], i["cost_fils"]) for i in items] == lines, where
            assert district[name]["total_fils"] == totals, where
            for item, (price, lender, _) in zip(items, lines):
                assert item["source"] == ("borrowed" if lender else "local" if price else "missing"), where
            reached[district[name]["no_total_because"]] += 1

        for i in range(len(plan["household_sizes"])):
            total = {name: totals[i] for name, (_, totals) in baskets.items()}
            parts = (None, None, None)
            if total["same_shops_current"]:
                real = total["same_shops_current"] - total["same_shops_previous"]
                rise = float(percent(total["same_shops_previous"], total["same_shops_current"])[:-1])
                parts = (real, total["current"] - total["previous"] - real, rise)
                reached["change"] += 1
            change = district["changes"][i]
            assert (change["real_fils"], change["from_shops_visited_fils"], change["real_percent"]) == parts, where

    left_out = [district["left_out_of_change"] for district in report["districts"]]
    assert left_out == model.left_out_of_change(plan, records), seed

    assert ("all_districts" in report) == ("households" in plan["districts"][0]), seed
    if "all_districts" in report:
        check_average(report["all_districts"], expected, seed)

    for month in report["records"]:
        sent = len(records["own", month["month"]]) + len(records["partner", month["month"]])
        assert month["used_from_own"] + month["used_from_partner"] + len(month["set_aside"]) == sent, seed

        mistakes = {(row["survey"], row["id"]) for row in month["set_aside"] if row["reason"] == "unit_mistake"}
        warned = [line.replace('"', "") for line in report["warnings"] if f"mistake for {month['month']}" in line]
        assert warned == list(model.mistake_warnings(plan, records, month["month"], mistakes)), seed
        reached["warning"] += bool(warned)

kinds = [None, "missing", "too_many_borrowed", "change", "warning", "average", "no average"]
kinds += [("left out", True), ("left out", False), "borrowed somewhere"]
assert all(reached[kind] > 20 for kind in kinds), reached
