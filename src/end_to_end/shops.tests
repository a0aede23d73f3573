// Which shops count toward a price.
import server/scenarios { Peers }
import ./fake_surveys { DrawnVisit, FakeSurveys, add_prices, add_visit, drawn_pair }
import ./outputs { printed }
import ../plan { SameShop }
import ../samples { SamplePlan, SampleRules, Visit, a_and_b }

with scenarios
with Peers = FakeSurveys {}

test "two markets that both number their shops from 1 each keep their prices" {
  add_prices(12, "A", [1, 2, 3])
  add_prices(12, "B", [1, 2, 3], fils: 1500)
  expect printed(a_and_b).totals() == [3000, 4500]
}

test "a pair holds only in the market that it names, or else within each market" {
  for market in ["A", "B"] {
    add_prices(12, market, [1, 2])
    add_visit(Visit { month: 12, survey: :partner, market, shop: "7" })
  }

  pair = SameShop { own: "1", partner: "7" }
  in_a = SameShop { ..pair, market: "A" }
  (same_shops, totals, shops) = each<(List<SameShop>, List<Int?>, List<Int>)>(
    ([in_a], [none, 3000], [0, 3]),
    ([pair], [none, none], [0, 0]),
    ([in_a, SameShop { own: "3", partner: "7", market: "B" }], [none, 3000], [0, 3]),
  )
  report = printed(SamplePlan { ..a_and_b, same_shops })
  expect report.totals() == totals and report.shops() == shops
}

test "one shop's code, typed in three ways, doesn't make a median" {
  for shop in ["R1", "R١", "R1\u{200f}"] { add_visit(Visit { month: 12, shop }) }
  expect printed(a_and_b).totals() == [none, none]
}

test "2 and 02 are two shops" {
  for (shop, fils) in [("1", 1000), ("2", 3000), ("02", 3000)] {
    add_visit(Visit { month: 12, shop, fils })
  }

  report = printed(SamplePlan {})
  expect report.totals() == [9000] and report.reasons() == [] and report.text.exit_code == 0
}

test "every shop that's visited counts once in its own market" (visits: List<DrawnVisit>) {
  var in_a = Set<Text>(), in_b = Set<Text>()
  for visit in visits {
    _ = visit.add(1000)
    edit seen = if visit.is_in_a { in_a } else { in_b }
    seen.add(visit.paired_shop())
  }

  sample = SamplePlan { ..a_and_b, same_shops: [drawn_pair], rules: SampleRules { min_shops: 1 } }
  expect printed(sample).shops() == [in_a.size, in_b.size]
}
