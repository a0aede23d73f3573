import ./pricing
import ./samples { SamplePlan, SampleRules, Visit, district_with, ranged_a, usual_range }

fn listed(sample: SamplePlan, visits: [Visit]) -> List<Text> {
  shops = choose(samples.report_on(sample, visits)).shops
  shops.map(debtor => "{debtor.shop.market} {debtor.shop.code}")
}

fn in_november(shops: [Str], item: Str = "rice") -> List<Visit> {
  shops.map(shop => Visit { month: 11, shop, item })
}

test "of shops that owe the same, the later ones are struck off" {
  expect listed(ranged_a, in_november(["5", "4", "3", "2", "1"])) == ["A 1", "A 2", "A 3"]
}

test "shops that owe fewer items are struck off first" {
  visits = in_november(["1", "2", "3", "4", "5"]) + in_november(["3", "4", "5"], "sugar")
  expect listed(SamplePlan { ..ranged_a, items: ["rice", "sugar"] }, visits)
    == ["A 3", "A 4", "A 5"]
}

test "a shop is listed even if it only changes which market a gap names" {
  sample = SamplePlan { ..ranged_a, districts: [district_with("A", ["A", "B"])] }
  expect listed(sample, [Visit { month: 11 }, Visit { month: 12, market: "B" }]) == ["A 1"]
}

// ## Drawn surveys

// What became of one item in one shop. The last two are disputed, and only `disputed` owes.
type History =
  | unseen
  | lapsed
  | steady
  | new
  | mistyped
  | unsized
  | sold_out
  | disputed
  | in_dispute

fn History.visits(self, usual: Visit) -> List<Visit> {
  december = Visit { ..usual, month: 12 }
  passed_over = Visit { ..usual, day: 20, fils: 399 }
  match self {
    :unseen => []
    :lapsed => [usual]
    :steady => [usual, december]
    :new => [december]
    :mistyped => [usual, Visit { ..december, fils: 399 }]
    :unsized => [Visit { ..december, package: "1 bag" }]
    :sold_out => [usual, Visit { ..december, fils: 0 }]
    :disputed => [usual, passed_over]
    :in_dispute => [usual, passed_over, december]
  }
}

type MinShops = Int where 1 <= it <= 3
type Distance = near | far | unlisted

// The last district has no markets. Each of the four markets has three shops, and three items.
data Country {
  min_shops: MinShops,
  borrowed_items: MinShops?,
  distances: [[Distance; 4]; 4],
  histories: [[[History; 3]; 3]; 4],
}

const items: List<Text> = ["rice", "sugar", "tea"]
const markets: List<Text> = ["D", "C", "B", "A"]
const home_districts = [0, 0, 1, 2]

fn Country.sample_plan(self) -> SamplePlan {
  districts = List.filled_by(4, district => {
    var own = List<Str>(), nearby = List<(Str, plan.Km)>()
    for i, market in markets {
      if home_districts[i] == district {
        own.push(market)
      } else if @distances[district][i] != :unlisted {
        nearby.push((market, if @distances[district][i] == :near { 50 } else { 51 }))
      }
    }

    district_with("{district}", own, nearby)
  })

  max_borrowed_percent = (100 * (@borrowed_items else 0)).ceil_div(items.size)
  rules = SampleRules { min_shops: @min_shops, max_borrowed_percent }
  SamplePlan { items, range: usual_range, districts, rules }
}

fn Country.visits(self) -> List<Visit> {
  var visits = List<Visit>()
  for i, market in markets {
    for shop, histories in @histories[i] {
      for j, item in items {
        visits += histories[j].visits(Visit { month: 11, market, shop: "{shop}", item })
      }
    }
  }

  visits
}

// Returns the report once these shops have given all that they owe, at last month's price.
fn Country.report_after(self, shops: [Debtor]) -> Report {
  revisits = shops.flat_map(debtor => debtor.debts.map(debt => {
    Visit {
      month: 12,
      day: 31,
      market: debtor.shop.market,
      shop: debtor.shop.code,
      item: items[debt.item_index],
    }
  }))

  samples.report_on(@sample_plan(), @visits() + revisits)
}

// Returns the outlooks from prices that were really given, with nothing supposed.
fn Country.outlooks_after(self, shops: [Debtor]) -> List<Outlook> {
  report = @report_after(shops)
  coverage = Coverage(report)
  report.policy.districts.map(district => coverage.outlook(report.policy, district))
}

test "once the listed shops give their prices, the report is as promised" (country: Country) {
  chosen = choose(country.report_after([]))
  next = country.report_after(chosen.shops)
  for i, district in next.districts {
    promised = chosen.outlooks[i]
    costing = district.all_shops.current
    expect promised.total == (costing.bills[0].total is not none)
    expect promised.real_change == (district.change(0) is not none)

    var gaps = List<(Text, pricing.SourceKind)>()
    for j, price in costing.prices {
      if price is none { gaps.push((items[j], :missing)) }
      if price?.source is some(:borrowed(_)) { gaps.push((items[j], :borrowed)) }
    }

    expect promised.gaps.map(gap => (gap.item, gap.source))
      == if promised.total { [] } else { gaps }
  }

  expect choose(next) == Revisits { shops: [], outlooks: chosen.outlooks }
}

test "no listed shop is needless, and no other would improve an outlook" (country: Country) {
  report = country.report_after([])
  chosen = choose(report)
  expect country.outlooks_after(chosen.shops) == chosen.outlooks
  for debtor in debts.debtors(report) {
    if chosen.shops.has(debtor) {
      expect country.outlooks_after(chosen.shops.filter(other => other != debtor))
        != chosen.outlooks
    } else {
      expect country.outlooks_after(chosen.shops + [debtor]) == chosen.outlooks
    }
  }
}
