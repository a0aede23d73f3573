import time
import ./cleaning { Quote }
import ./money { Price }

const rice_plan = `
  {
    "household_sizes": [1],
    "rules": {"min_shops": 2, "max_borrowed_percent": 100},
    "basket": [{"name": "rice", "priced_per": "1 kg", "per_person": "1 kg"}],
    "districts": [
      {"name": "Irbid", "markets": [{"name": "Ramtha"}], "nearby": [{"market": "Zaatari", "km": 45}]},
      {"name": "Mafraq", "markets": [{"name": "Zaatari"}]}
    ]
  }
  `

// Shops whose names begin with R are in Ramtha, and the others are in Zaatari.
fn seen(prices: [(Str, Price)]) -> ByShop {
  date = time.Date { year: 2026, month: 12, day: 1 }
  Map.of(prices, ((shop, price)) => {
    market = if shop.starts_with("R") { "Ramtha" } else { "Zaatari" }
    ("{shop}", Quote { survey: :own, id: "", date, market, shop, price })
  })
}

fn irbid_totals(previous: ByShop, current: ByShop) -> (Int?, Int?) {
  same = same_shop_costings(plan.decode(rice_plan), [BothMonths { previous, current }])
  (same.previous[0].bills[0].total, same.current[0].bills[0].total)
}

test "only the shops that were seen both times count" {
  previous = seen([("R0", 500), ("R1", 900), ("R2", 1000)])
  current = seen([("R2", 1100), ("R1", 940), ("R3", 2000), ("R4", 2000)])
  expect irbid_totals(previous, current) == (950, 1020)
}

test "with too few of the same shops, both months borrow from the same market" {
  previous = seen([("R0", 500), ("R1", 900), ("Z1", 700), ("Z2", 700)])
  current = seen([("R1", 990), ("R2", 2000), ("Z1", 770), ("Z2", 770)])
  expect irbid_totals(previous, current) == (700, 770)
}

test "with nowhere to borrow from, there's no change, and not a change of zero" {
  expect irbid_totals(seen([("R0", 500), ("R1", 900)]), seen([("R1", 900), ("R2", 500)]))
    == (none, none)
}

test "a shop that moved isn't the same shop" {
  current = seen([("R1", 900), ("R2", 1000)])
  var previous = copy current
  previous["R2"].market = "Zaatari"
  expect irbid_totals(previous, current) == (none, none)
}

test "the two parts add up to the whole change" {
  all_shops = BothMonths<Int?> { previous: 900, current: 1550 }
  expect split(all_shops, BothMonths { previous: 950, current: 1020 })
    == Change { real: 70, from_shops_visited: 580 }
  expect split(all_shops, BothMonths { previous: none, current: none }) is none
}

fn percent_text(previous: Int?, current: Int?) -> Text {
  percent(BothMonths { previous, current }).map(change => change.text()) else "none"
}

test percent_text {
  950, 1020     => "7.4"
  1000, 500     => "-50.0"
  2000, 2001    => "0.1"
  2000, 1999    => "-0.1"
  1, 10_000_000 => "999999900.0"
  none, 5       => "none"
}
