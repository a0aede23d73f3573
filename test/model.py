"""Works out the JSON report slowly and plainly, from the rules in README.md, in exact fractions."""
import collections
import math
import statistics
from fractions import Fraction

UNITS = {"g": Fraction(1, 1000), "kg": 1, "ml": Fraction(1, 1000), "l": 1, "pieces": 1}

Shop = collections.namedtuple("Shop", "survey market code")


def amount(text):
    number, unit = text.split()
    return Fraction(number) * UNITS[unit]


def median(prices):
    return math.ceil(statistics.median(map(Fraction, prices)))


def is_called(thing, name):
    return name.lower() in [known.lower() for known in [thing["name"], *thing.get("also_called", [])]]


def shop_of(plan, survey, market, code):
    for pair in plan["same_shops"]:
        if survey == "partner" and pair["partner"] == code and pair.get("market", market) == market:
            return Shop("own", market, pair["own"])
    return Shop(survey, market, code)


def item_records(plan, records, month, item):
    """Yields an item's records as (date, is_own, shop, package, fils)."""
    markets = [market for district in plan["districts"] for market in district["markets"]]
    rows = [
        (r["date"], True, r["shop"], r["market"], r["item"], f"{r['size']} {r['unit']}", r["fils"])
        for r in records["own", month]
    ] + [
        (r["date"], False, r["outlet"], r["market"],
         r["commodity"], r["package"], Fraction(r["price"] or 0) * 1000)
        for r in records["partner", month]
    ]
    for date, is_own, code, place, name, package, fils in rows:
        if is_called(item, name):
            [market] = [market["name"] for market in markets if is_called(market, place)]
            yield date, is_own, shop_of(plan, "own" if is_own else "partner", market, code), package, fils


def visits(plan, records, month, item):
    """Returns an item's priced visits as (shop, price), from the worst claim to the best."""
    found = []
    for date, is_own, shop, package, fils in item_records(plan, records, month, item):
        if fils > 0 and package.split()[1] in UNITS:
            price = math.ceil(fils * amount(item["priced_per"]) / amount(package))
            found.append(((date, is_own, -price), (shop, price)))
    return [visit for _, visit in sorted(found, key=lambda pair: pair[0])]


def clean(plan, item, seen):
    """Returns the price of each shop."""
    if ends := item.get("plausible_fils"):
        return {shop: price for shop, price in seen if ends["min"] <= price <= ends["max"]}
    votes = dict(seen).values()
    middle = [statistics.median_low(votes), statistics.median_high(votes)] if votes else []
    factor = plan["rules"]["unit_mistake_factor"]
    return {
        shop: price for shop, price in seen
        if all(Fraction(1, factor) < Fraction(price, usual) < factor for usual in middle)
    }


def same_shops(plan, item, previous, current, supposed=()):
    """Takes an item's visits in two months, and returns both months' prices in the shops to compare.

    The supposed visits come after all the others, and are believed.
    """
    factor = plan["rules"]["unit_mistake_factor"]
    before, after = clean(plan, item, previous), clean(plan, item, current)
    after |= dict(supposed)
    current = [*current, *supposed]

    def is_disputed(shop, seen, kept, believed):
        asked = [price for visited, price in seen if visited == shop]
        passed_over = asked[::-1][:asked[::-1].index(kept[shop])]
        return any(Fraction(1, factor) < Fraction(price, believed[shop]) < factor for price in passed_over)

    shops = [
        shop for shop in before if shop in after
        and not is_disputed(shop, previous, before, after) and not is_disputed(shop, current, after, before)
    ]
    return {shop: before[shop] for shop in shops}, {shop: after[shop] for shop in shops}


def district_price(rules, district, prices):
    """Returns the price and the market that lent it, either of which may be None."""
    def market_median(name):
        seen = [price for shop, price in prices.items() if shop.market == name]
        return median(seen) if len(seen) >= rules["min_shops"] else None

    local = list(filter(None, [market_median(market["name"]) for market in district["markets"]]))
    if local:
        return median(local), None
    for nearby in sorted(district.get("nearby", []), key=lambda nearby: nearby["km"]):
        if nearby["km"] <= rules["max_borrow_km"] and market_median(nearby["market"]):
            return market_median(nearby["market"]), nearby
    return None, None


def basket(plan, district, by_item):
    """Returns each item's (price, lender, costs), and the totals."""
    lines = []
    for item, prices in zip(plan["basket"], by_item):
        price, lender = district_price(plan["rules"], district, prices)
        needs = [
            amount(item.get("per_person", "0 g")) * people + amount(item.get("per_household", "0 g"))
            for people in plan["household_sizes"]
        ]
        costs = [price and math.ceil(price * need / amount(item["priced_per"])) for need in needs]
        lines.append((price, lender, costs))

    borrowed = Fraction(sum(lender is not None for _, lender, _ in lines), len(lines))
    has_total = all(line[0] for line in lines) and borrowed * 100 <= plan["rules"]["max_borrowed_percent"]
    return lines, [sum(costs) if has_total else None for costs in zip(*[line[2] for line in lines])]


def price_views(plan, records):
    """Returns the four sets of each item's prices for 2026-12, by their baskets' names in the JSON."""
    previous, current = (
        [visits(plan, records, month, item) for item in plan["basket"]] for month in ["2026-11", "2026-12"]
    )
    same = [same_shops(plan, *item) for item in zip(plan["basket"], previous, current)]
    return {
        "current": [clean(plan, *item) for item in zip(plan["basket"], current)],
        "previous": [clean(plan, *item) for item in zip(plan["basket"], previous)],
        "same_shops_current": [after for _, after in same],
        "same_shops_previous": [before for before, _ in same],
    }


def report(plan, records):
    """Returns each district's four baskets for 2026-12, by their names in the JSON."""
    views = price_views(plan, records)
    return [
        {name: basket(plan, district, by_item) for name, by_item in views.items()}
        for district in plan["districts"]
    ]


def left_out_of_change(plan, records):
    """Returns each district's `left_out_of_change`."""
    views = price_views(plan, records)

    def with_median(district, view, item):
        places = [shop.market for shop in views[view][item]]
        return {m["name"] for m in district["markets"] if places.count(m["name"]) >= plan["rules"]["min_shops"]}

    def left_out(district):
        for i, item in enumerate(plan["basket"]):
            compared = with_median(district, "same_shops_current", i)
            lost = (with_median(district, "previous", i) | with_median(district, "current", i)) - compared
            if compared and lost:
                yield {"item": item["name"], "markets": [m["name"] for m in district["markets"] if m["name"] in lost]}

    return [list(left_out(district)) for district in plan["districts"]]


def all_districts(plan, baskets):
    """Takes what `report` returns, and returns the districts that count, the totals, and each item's exact costs and borrowers."""
    counted = [
        (district, *views["current"]) for district, views in zip(plan["districts"], baskets)
        if None not in views["current"][1]
    ]
    weights = [district["households"] for district, _, _ in counted]

    def averages(rows):
        if not counted:
            return [None] * len(plan["household_sizes"])
        return [Fraction(sum(w * fils for w, fils in zip(weights, column)), sum(weights)) for column in zip(*rows)]

    totals = [exact and math.ceil(exact) for exact in averages([totals for _, _, totals in counted])]
    costs = [averages([lines[i][2] for _, lines, _ in counted]) for i in range(len(plan["basket"]))]
    borrowers = [[district["name"] for district, lines, _ in counted if lines[i][1]] for i in range(len(costs))]
    return [district for district, _, _ in counted], totals, costs, borrowers


def mistake_warnings(plan, records, month, mistakes):
    """Takes the (survey, id) of a month's likely unit mistakes, and returns the warnings about them."""
    rows = [("own", r["id"], r["shop"], r["market"], r["item"]) for r in records["own", month]]
    rows += [("partner", str(r["id"]), r["outlet"], r["market"], r["commodity"]) for r in records["partner", month]]
    rows = [row for row in rows if row[:2] in mistakes]
    for item in plan["basket"]:
        for market in [market for district in plan["districts"] for market in district["markets"]]:
            shops = {
                shop_of(plan, survey, market["name"], code) for survey, _, code, place, name in rows
                if is_called(item, name) and is_called(market, place)
            }
            if len(shops) >= plan["rules"]["min_shops"]:
                yield (f"{len(shops)} of the shops in {market['name']} had a price for {item['name']} "
                       f"set aside as a likely unit mistake for {month}")


def revisit(plan, records):
    """Returns the JSON's `revisit`. It supposes prices, and works out every outlook again for each shop."""
    rules = plan["rules"]
    owed, views = {}, []
    for item in plan["basket"]:
        previous, current = (visits(plan, records, month, item) for month in ["2026-11", "2026-12"])
        before, after = clean(plan, item, previous), clean(plan, item, current)
        rows = list(item_records(plan, records, "2026-12", item))

        # If a shop has records with a price, and none is kept, they're mistakes or unusable sizes.
        shops = set(before) | {shop for _, _, shop, _, _ in rows}
        shops -= set(after) | {shop for _, _, shop, _, fils in rows if fils <= 0}
        for shop in shops:
            owed.setdefault(shop, []).append(item["name"])
        supposed = [(shop, before.get(shop, 1)) for shop in shops]
        after |= dict(supposed)
        views.append((shops, after, same_shops(plan, item, previous, current, supposed)[1]))

    def outlooks(listed):
        def given(prices, owing):
            return {shop: price for shop, price in prices.items() if shop in listed or shop not in owing}

        kept = [given(prices, owing) for owing, prices, _ in views]
        same = [given(prices, owing) for owing, _, prices in views]
        return [outlook(district, kept, same) for district in plan["districts"]]

    def outlook(district, kept, same):
        lines, [total, *_] = basket(for_one, district, kept)
        gaps = []
        for item, prices, (price, lender, _) in zip(plan["basket"], kept, lines):
            if total is None and (lender or not price):
                counts = {m["name"]: sum(shop.market == m["name"] for shop in prices) for m in district["markets"]}
                market = max(counts, key=counts.get, default=None)
                gaps.append({
                    "item": item["name"], "source": "borrowed" if lender else "missing",
                    "market": market, "more_shops": market and rules["min_shops"] - counts[market],
                })
        real_change = basket(for_one, district, same)[1] != [None]
        return {"name": district["name"], "total": total is not None, "real_change": real_change, "gaps": gaps}

    for_one = {**plan, "household_sizes": [1]}
    markets = [market["name"] for district in plan["districts"] for market in district["markets"]]
    listed = sorted(owed, key=lambda shop: (markets.index(shop.market), shop.survey != "own", shop.code.lower()))
    for shop in sorted(reversed(listed), key=lambda shop: len(owed[shop])):
        others = [other for other in listed if other != shop]
        if outlooks(others) == outlooks(listed):
            listed = others

    shops = [
        {"market": shop.market, "survey": shop.survey, "code": shop.code.lower(), "items": owed[shop]}
        for shop in listed
    ]
    return {"shops": shops, "districts": outlooks(listed)}
