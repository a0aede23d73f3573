// The report as JSON, for other programs. Money is in whole fils, and what isn't known is null.
import format
import json { Json }
import time
import ./averages { Average }
import ./bills
import ./changes { PercentChange }
import ./costings { Costing }
import ./intake { Month, Reason }
import ./outlooks { Outlook }
import ./plan { Nearby, Plan, PriceRange, Rules }
import ./pricing { SourceKind }
import ./reports { DistrictReport, Report }
import ./revisits
import ./surveys { Survey }

data Document is Json {
  month: time.YearMonth,
  warnings: List<Text>,
  rules: StatedRules,
  districts: List<District>,
  all_districts: AllDistricts?,  // left out unless the plan has households
  records: List<Records>,
  revisit: Revisit?,  // left out unless it's asked for
}

// The ranges go by their items' names, and are left out if there are none.
data StatedRules { thresholds: format.Flat<Rules>, plausible_fils: Map<plan.Name, PriceRange>? }

data District is Json {
  name: Text,
  current: Basket,
  previous: Basket,
  same_shops_current: Basket,
  same_shops_previous: Basket,
  changes: List<Change>,
  left_out_of_change: List<LeftOut>,
}

data LeftOut { item: Text, markets: List<Text> }

type NoTotal = missing | too_many_borrowed

// `total_fils` and each item's `cost_fils` have an entry for each of `household_sizes`.
data Basket {
  household_sizes: List<plan.People>,
  total_fils: List<Int?>,
  no_total_because: NoTotal?,
  items: List<Item>,
}

data Item {
  name: Text,
  priced_per: Text,
  price_fils: Int?,
  source: SourceKind,
  borrowed_from: Nearby?,
  shops: Int?,
  cost_fils: List<bills.Cost?>,
}

data AllDistricts {
  districts: List<Text>,
  households: Int,
  household_sizes: List<plan.People>,
  total_fils: List<Int?>,
  items: List<AverageItem>,
}

data AverageItem { name: Text, cost_fils: List<bills.Cost?>, borrowed_in: List<Text> }

data Change {
  people: Int,
  real_fils: Int?,
  real_percent: PercentChange?,
  from_shops_visited_fils: WideFils?,
}

// It's written as a number, like all the other money. A bare i128 would be in quotes.
data WideFils { fils: i128 }

WideFils is StandIn {
  fn stand_in(self) -> json.Number {
    json.Number.of("{@fils}") else panic("an integer is a JSON number")
  }

  fn from_stand_in(take value: json.Number) -> WideFils? {
    WideFils { fils: i128.parse(value.source) catch _ { return none } }
  }
}

data Records is Json {
  month: time.YearMonth,
  used_from_own: Int,
  used_from_partner: Int,
  set_aside: List<SetAside>,
}

data SetAside { survey: Survey, id: Text, reason: Reason, detail: Text }

data Revisit { shops: List<ShopToRevisit>, districts: List<Outlook> }
data ShopToRevisit { market: Text, survey: Survey, code: Text, items: List<Text> }

Basket is Json { writes_null = true }
Item is Json { writes_null = true }
Change is Json { writes_null = true }

pub fn render(report: Report, lists_revisits: Bool) -> Text {
  json.pretty(json.encode(document(report, lists_revisits))) + "\n"
}

fn document(report: Report, lists_revisits: Bool) -> Document {
  claim result.districts.size == report.districts.size
  claim every i, costed in report.districts {
    shows_district(result.districts[i], report.policy, costed)
  }

  claim if averages.of_districts(report) is some(average) {
    result.all_districts is some(shown) and shows_average(shown, report.policy, average)
  } else {
    result.all_districts is none
  }

  Document {
    month: report.months.current.month,
    warnings: report.warnings(),
    rules: stated_rules(report.policy),
    districts: report.districts.map(each_district => district(report.policy, each_district)),
    all_districts: averages.of_districts(report)
      .map(average => all_districts(report.policy, average)),
    records: [records(report.months.current), records(report.months.previous)],
    revisit: if lists_revisits { revisit(report) } else { none },
  }
}

fn stated_rules(policy: Plan) -> StatedRules {
  ranges =
    Map.of_pairs(policy.basket.filter_map(listed => (listed.name, try listed.plausible_fils)))
  StatedRules {
    thresholds: format.Flat(policy.rules),
    plausible_fils: if ranges.is_empty() { none } else { ranges },
  }
}

fn district(policy: Plan, report: DistrictReport) -> District {
  proved require report.fits(policy)

  claim shows_district(result, policy, report)

  left_out = List.filled_by(policy.basket.size, i => {
    LeftOut { item: policy.basket[i].name, markets: report.left_out[i] }
  })

  District {
    name: report.name,
    current: basket(policy, report.all_shops.current),
    previous: basket(policy, report.all_shops.previous),
    same_shops_current: basket(policy, report.same_shops.current),
    same_shops_previous: basket(policy, report.same_shops.previous),
    changes: List.filled_by(policy.household_sizes.size, i => {
      change = report.change(i)
      Change {
        people: policy.household_sizes[i],
        real_fils: change?.real,
        real_percent: report.real_percent(i),
        from_shops_visited_fils: change.map(parts => WideFils { fils: parts.from_shops_visited }),
      }
    }),
    left_out_of_change: left_out.filter(entry => not entry.markets.is_empty()),
  }
}

fn basket(policy: Plan, costing: Costing) -> Basket {
  proved require costing.fits(policy)

  claim shows_costing(result, policy, costing)

  Basket {
    household_sizes: costing.bills.map(bill => bill.people),
    total_fils: costing.bills.map(bill => bill.total),
    no_total_because: match costing.why_no_total {
      some(:missing(_)) => NoTotal.missing
      some(:too_many_borrowed(_)) => NoTotal.too_many_borrowed
      none => none
    },
    items: List.filled_by(policy.basket.size, i => item(policy, costing, i)),
  }
}

fn item(policy: Plan, costing: Costing, item_index: Size) -> Item {
  proved require costing.fits(policy) and item_index < policy.basket.size

  claim shows_item(result, policy, costing, item_index)

  found = costing.prices[item_index]
  Item {
    name: policy.basket[item_index].name,
    priced_per: "{policy.basket[item_index].priced_per}",
    price_fils: found?.price,
    source: match found?.source {
      some(:local(_)) => :local
      some(:borrowed(_)) => :borrowed
      none => :missing
    },
    borrowed_from: if found?.source is some(:borrowed(lender)) { lender } else { none },
    shops: found?.shops,
    cost_fils: costing.bills.map(bill => bill.costs[item_index]),
  }
}

fn all_districts(policy: Plan, average: Average) -> AllDistricts {
  proved require average.fits(policy)

  claim shows_average(result, policy, average)

  AllDistricts {
    districts: average.districts,
    households: average.households,
    household_sizes: average.bills.map(bill => bill.people),
    total_fils: average.bills.map(bill => bill.total),
    items: List.filled_by(policy.basket.size, i => {
      AverageItem {
        name: policy.basket[i].name,
        cost_fils: average.bills.map(bill => bill.costs[i]),
        borrowed_in: average.borrowed_in[i],
      }
    }),
  }
}

fn records(month: Month) -> Records {
  Records {
    month: month.month,
    used_from_own: month.used_from(:own),
    used_from_partner: month.used_from(:partner),
    set_aside: month.set_aside.map(row => {
      SetAside { survey: row.survey, id: row.id, reason: row.reason, detail: row.detail }
    }),
  }
}

fn revisit(report: Report) -> Revisit {
  chosen = revisits.choose(report)
  shops = chosen.shops.map(debtor => ShopToRevisit {
    market: debtor.shop.market,
    survey: debtor.shop.survey,
    code: debtor.shop.code,
    items: debtor.item_names(report.policy),
  })

  Revisit { shops, districts: chosen.outlooks }
}

// ## What the document has to show

spec fn shows_district(shown: District, policy: Plan, report: DistrictReport) -> Bool {
  shown.name == report.name
    and shows_costing(shown.current, policy, report.all_shops.current)
    and shows_costing(shown.previous, policy, report.all_shops.previous)
    and shows_costing(shown.same_shops_current, policy, report.same_shops.current)
    and shows_costing(shown.same_shops_previous, policy, report.same_shops.previous)
    and shows_left_out(shown.left_out_of_change, policy, report)
    and shown.changes.map(change => change.people) == policy.household_sizes
    and every i, change in shown.changes { splits_totals(change, shown, i) }
}

spec fn shows_left_out(shown: [LeftOut], policy: Plan, report: DistrictReport) -> Bool {
  report.left_out.size == policy.basket.size
    and (every i, markets in report.left_out {
      markets.is_empty()
        or shown.any(entry => entry.item == policy.basket[i].name and entry.markets == markets)
    })
    and every entry in shown {
      not entry.markets.is_empty() and any i, markets in report.left_out {
        entry.item == policy.basket[i].name and entry.markets == markets
      }
    }
}

// A change is worked out from the four totals that are shown beside it, and is null without them.
spec fn splits_totals(change: Change, shown: District, size_index: Int) -> Bool {
  if shown.previous.total_fils.get(size_index) is some(some(previous))
      and shown.current.total_fils.get(size_index) is some(some(current))
      and shown.same_shops_previous.total_fils.get(size_index) is some(some(same_previous))
      and shown.same_shops_current.total_fils.get(size_index) is some(some(same_current)) {
    change.real_fils is some(real)
      and real == same_current - same_previous
      and change.from_shops_visited_fils is some(rest)
      and previous + real + rest.fils == current
  } else {
    change.real_fils is none and change.from_shops_visited_fils is none
  }
}

spec fn shows_costing(shown: Basket, policy: Plan, costing: Costing) -> Bool {
  shown.household_sizes == costing.bills.map(bill => bill.people)
    and shown.total_fils == costing.bills.map(bill => bill.total)
    and (shown.no_total_because is some(:missing)) == (costing.why_no_total is some(:missing(_)))
    and (every total in shown.total_fils {
      (total is none) == (shown.no_total_because is not none)
    })
    and shown.items.size == policy.basket.size
    and every i, line in shown.items { shows_item(line, policy, costing, i) }
}

spec fn shows_item(shown: Item, policy: Plan, costing: Costing, item_index: Int) -> Bool {
  listed = policy.basket.get(item_index) else return false
  price = costing.prices.get(item_index) else return false
  is_labeled = match price?.source {
    none => shown.source == :missing and shown.borrowed_from is none
    some(:local(_)) => shown.source == :local and shown.borrowed_from is none
    some(:borrowed(lender)) => shown.source == :borrowed and shown.borrowed_from == lender
  }

  shown.name == listed.name
    and shown.price_fils == price?.price
    and is_labeled
    and shown.cost_fils.size == costing.bills.size
    and every i, bill in costing.bills { bill.costs.get(item_index) == some(shown.cost_fils[i]) }
}

spec fn shows_average(shown: AllDistricts, policy: Plan, average: Average) -> Bool {
  shown.districts == average.districts
    and shown.households == average.households
    and shown.household_sizes == average.bills.map(bill => bill.people)
    and shown.total_fils == average.bills.map(bill => bill.total)
    and shown.items.map(line => line.name) == policy.basket.map(listed => listed.name)
    and shown.items.map(line => line.borrowed_in) == average.borrowed_in
    and every item_index, line in shown.items {
      line.cost_fils.size == average.bills.size
        and every i, bill in average.bills { bill.costs.get(item_index) == some(line.cost_fils[i]) }
    }
}
