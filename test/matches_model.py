#!/usr/bin/env -S python3 -B
# Runs the built program against many made-up surveys, under varied rules, over real sockets, and
# compares every price, cost, total and change with test/model.py's. The text report then has to show
# the same figures and labels as the JSON.
import json
import random
import re
from fractions import Fraction

import drawn
import harness
import model
from harness import surveys

# Each seed's variations on the demo's plan and records.
VARIATIONS = {seed: variations for seeds, variations in [
    (range(0, 60), []),
    (range(60, 90), [drawn.scatter]),
    (range(90, 120), [drawn.scatter, drawn.share_codes]),
    (range(120, 150), [drawn.scatter, drawn.share_codes, drawn.add_ranges]),
    (range(150, 180), [drawn.scatter, drawn.share_codes, drawn.add_ranges, drawn.enlarge_irbid]),
] for seed in seeds}


def draw(seed):
    """Returns a plan, the records and a page size, which depend on nothing but the seed."""
    rng = random.Random(seed)
    plan = harness.demo_plan() | {"rules": drawn.rules(rng)}
    for item in plan["basket"]:
        item.pop("plausible_fils", None)
    set_households(random.Random(seed), plan, top=[None, 10, 1000, 10_000_000][seed % 4])
    records = surveys.make_records(seed, visit_chance=rng.choice([0.1, 0.4, 0.7, 1]))
    for vary in VARIATIONS[seed]:
        vary(rng, plan, records)
    return plan, records, rng.randint(30, 300)


def set_households(rng, plan, top):
    """Gives each district up to this many households, or takes them all away."""
    for district in plan["districts"]:
        district.pop("households", None)
        if top:
            district["households"] = rng.randint(1, top)


def dinars(fils, plus=""):
    if fils is None:
        return "-"
    return f"{'-' if fils < 0 else plus if fils > 0 else ''}{abs(fils) // 1000}.{abs(fils) % 1000:03}"


def percent(before, after):
    """Returns the rise as text, to the nearest tenth of a percent, with a half rounded away from zero."""
    if before is None or after is None:
        return "-"
    tenths = int(Fraction(abs(after - before) * 1000, before) + Fraction(1, 2))
    return f"{'' if tenths == 0 else '+' if after > before else '-'}{tenths // 10}.{tenths % 10}%"


def note(basket):
    sources = [item["source"] for item in basket["items"]]
    kind = "missing" if "missing" in sources else "borrowed"
    ending = ", so no total" if None in basket["total_fils"] else ""
    return f"{sources.count(kind)} of {len(sources)} {kind}{ending}" if kind in sources else ""


def item_row(item, before, after, left_out):
    shops = f"{item['shops']} shop" + "s" * (item["shops"] != 1)
    label = f"local, {shops}" if item["price_fils"] else "MISSING"
    if lender := item["borrowed_from"]:
        label = f"BORROWED from {lender['market']}, {lender['km']} km, {shops}"
    if lender := after["borrowed_from"]:
        label += f"; change BORROWED from {lender['market']}"
    if left_out:
        label += f"; change without {', '.join(left_out)}"
    change = percent(before["price_fils"], after["price_fils"])
    return [item["name"], item["priced_per"], dinars(item["price_fils"]), change, *map(dinars, item["cost_fils"]), label]


def tables(plan, report):
    """Returns the rows that the text should have for the totals, the changes, each district and all of them."""
    totals, changes, items = [], [], []
    for district in report["districts"]:
        name, previous, current = district["name"], district["previous"], district["current"]
        before, after = district["same_shops_previous"], district["same_shops_current"]
        summary = [*map(dinars, current["total_fils"]), note(current)]
        totals.append([name, *summary])
        left_out = {entry["item"]: entry["markets"] for entry in district["left_out_of_change"]}
        without = [left_out.get(item["name"]) for item in current["items"]]
        items.append([*map(item_row, current["items"], before["items"], after["items"], without), ["Total", *summary]])
        notes = [f"{label}: {text}" for label, text in [("2026-11", note(previous)), ("same shops", note(after))] if text]
        if left_out and district["changes"][0]["real_fils"] is not None:
            notes.append(f"a market left out for {len(left_out)} of {len(without)} items")
        for i, change in enumerate(district["changes"]):
            changes.append([
                name * (i == 0), str(change["people"]), dinars(previous["total_fils"][i]),
                dinars(change["from_shops_visited_fils"], "+"), dinars(change["real_fils"], "+"),
                percent(before["total_fils"][i], after["total_fils"][i]), dinars(current["total_fils"][i]),
                "; ".join(notes) * (i == 0),
            ])
    if average := report.get("all_districts"):
        summary = [*map(dinars, average["total_fils"])]
        counted = (f"{len(average['districts'])} of {len(plan['districts'])} districts, "
                   f"{average['households']} of {sum(d['households'] for d in plan['districts'])} households")
        sources = [i["borrowed_in"] and f"BORROWED in {', '.join(i['borrowed_in'])}" for i in average["items"]]
        if any(sources):
            counted += f"; {sum(map(bool, sources))} of {len(sources)} items borrowed somewhere"
        totals.append(["All districts", *summary, counted])
        rows = [[i["name"], *map(dinars, i["cost_fils"]), source] for i, source in zip(average["items"], sources)]
        items.append([*rows, ["Total", *summary]])
    return [totals, changes, *items]


def check_text(text, plan, report):
    sections = text.split("\n\n")
    if report["warnings"]:
        assert sections.pop(0).split("\n- ") == ["Warnings", *report["warnings"]]
    for i, rows in enumerate(tables(plan, report)):
        lines = sections[i].splitlines()[2 if i < 2 else 1:]
        shown = [re.split("  +", line.strip()) for line in lines]
        assert shown == [[cell for cell in row if cell] for row in rows], sections[i]


def check_average(average, plan, expected, reached):
    counted, totals, exact_costs, borrowers = model.all_districts(plan, expected)
    assert average["districts"] == [district["name"] for district in counted]
    assert average["households"] == sum(district["households"] for district in counted)
    assert (average["household_sizes"], average["total_fils"]) == (plan["household_sizes"], totals)
    assert [item["name"] for item in average["items"]] == [item["name"] for item in plan["basket"]]
    assert [item["borrowed_in"] for item in average["items"]] == borrowers
    for i, total in enumerate(totals):
        costs = [item["cost_fils"][i] for item in average["items"]]
        if counted:
            assert sum(costs) == total
            assert all(abs(cost - exact[i]) < 1 for cost, exact in zip(costs, exact_costs))
        else:
            assert costs == [None] * len(costs)
    reached["average"] += len(counted) > 1
    reached["borrowed somewhere"] += any(borrowers)
    reached["no average"] += not counted


def check_district(district, baskets, reached):
    where = district["name"]
    for name, (lines, totals) in baskets.items():
        items = district[name]["items"]
        assert [(i["price_fils"], i["borrowed_from"], i["cost_fils"]) for i in items] == lines, where
        assert district[name]["total_fils"] == totals, where
        for item, (price, lender, _) in zip(items, lines):
            assert item["source"] == ("borrowed" if lender else "local" if price else "missing"), where
        reached[district[name]["no_total_because"]] += 1

    for i in range(len(baskets["current"][1])):
        total = {name: totals[i] for name, (_, totals) in baskets.items()}
        parts = (None, None, None)
        if total["same_shops_current"]:
            real = total["same_shops_current"] - total["same_shops_previous"]
            rise = float(percent(total["same_shops_previous"], total["same_shops_current"])[:-1])
            parts = (real, total["current"] - total["previous"] - real, rise)
            reached["change"] += 1
        change = district["changes"][i]
        assert (change["real_fils"], change["from_shops_visited_fils"], change["real_percent"]) == parts, where
    reached["left out", district["changes"][0]["real_fils"] is not None] += bool(district["left_out_of_change"])


def check_records(report, plan, records, reached):
    for month in report["records"]:
        sent = len(records["own", month["month"]]) + len(records["partner", month["month"]])
        assert month["used_from_own"] + month["used_from_partner"] + len(month["set_aside"]) == sent

        mistakes = {(row["survey"], row["id"]) for row in month["set_aside"] if row["reason"] == "unit_mistake"}
        warned = [line.replace('"', "") for line in report["warnings"] if f"mistake for {month['month']}" in line]
        assert warned == list(model.mistake_warnings(plan, records, month["month"], mistakes))
        reached["warning"] += bool(warned)


def check(seed, reached):
    plan, records, page_size = draw(seed)
    run = harness.run(plan, records, "--json", page_size=page_size)
    assert run.stdout, run.stderr
    report = json.loads(run.stdout)
    check_text(harness.run(plan, records).stdout, plan, report)

    expected = model.report(plan, records)
    assert len(report["districts"]) == len(expected)
    assert run.returncode == any(None in baskets["current"][1] for baskets in expected)
    for district, baskets in zip(report["districts"], expected):
        check_district(district, baskets, reached)

    left_out = [district["left_out_of_change"] for district in report["districts"]]
    assert left_out == model.left_out_of_change(plan, records)

    assert ("all_districts" in report) == ("households" in plan["districts"][0])
    if "all_districts" in report:
        check_average(report["all_districts"], plan, expected, reached)
    check_records(report, plan, records, reached)


kinds = [None, "missing", "too_many_borrowed", "change", "warning", "average", "no average"]
kinds += [("left out", True), ("left out", False), "borrowed somewhere"]
harness.check_seeds(VARIATIONS, check, kinds, more_than=20)
