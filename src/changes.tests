import time
import ./cleaning { Quote }
import ./money { Price }

const rice_plan = `
  {
    "household_sizes": [1],
    "rules": {"min_shops": 2, "max_borrowed_percent": 100},
    "basket": [{"name": "rice", "priced_per": "1 kg", "per_person": "1 kg"}],
    "districts": [
      {"name": "Irbid", "markets": [{"name": "Ramtha"}], "nearby": [{"market": "Zaatari", "km": 45}]},
      {"name": "Mafraq", "markets": [{"name": "Zaatari"}]}
    ]
  }
  `

// Shops whose names begin with R are in Ramtha, and the others are in Zaatari. Each price is from
// the day after the one before it.
fn seen(prices: [(Str, Price)]) -> List<Quote> {
  List.filled_by(prices.size, i => {
    (code, price) = prices[i]
    date = time.Date.of(2026, 12, i + 1) else panic("there's a day for each price")
    market = if code.starts_with("R") { "Ramtha" } else { "Zaatari" }
    Quote { survey: :own, id: "{i}", date, shop: Shop { survey: :own, market, code }, price }
  })
}

fn cleaned(previous: [Quote], current: [Quote]) -> BothMonths<Cleaned> {
  BothMonths { previous: cleaning.clean(previous, 4), current: cleaning.clean(current, 4) }
}

fn irbid_totals(previous: [Quote], current: [Quote]) -> (Int?, Int?) {
  same = same_shop_costings(plan.decode(rice_plan), [cleaned(previous, current)])
  (same.previous[0].bills[0].total, same.current[0].bills[0].total)
}

test "only the shops that were seen both times count" {
  previous = seen([("R0", 500), ("R1", 900), ("R2", 1000)])
  current = seen([("R2", 1100), ("R1", 940), ("R3", 2000), ("R4", 2000)])
  expect irbid_totals(previous, current) == (950, 1020)
}

test "with too few of the same shops, both months borrow from the same market" {
  previous = seen([("R0", 500), ("R1", 900), ("Z1", 700), ("Z2", 700)])
  current = seen([("R1", 990), ("R2", 2000), ("Z1", 770), ("Z2", 770)])
  expect irbid_totals(previous, current) == (700, 770)
}

test "with nowhere to borrow from, there's no change, and not a change of zero" {
  expect irbid_totals(seen([("R0", 500), ("R1", 900)]), seen([("R1", 900), ("R2", 500)]))
    == (none, none)
}

test "a shop that moved isn't the same shop" {
  current = seen([("R1", 900), ("R2", 1000)])
  var previous = copy current
  previous[1].shop.market = "Zaatari"
  expect irbid_totals(previous, current) == (none, none)
}

// Returns the two prices that are compared for one shop, among others that ask `usual` and aren't
// seen again.
fn compared(prices: BothMonths<List<Price>>, usual: BothMonths<Price>) -> List<Price> {
  previous =
    prices.previous.map(price => ("R", price)) + [("A", usual.previous), ("B", usual.previous)]
  current = prices.current.map(price => ("R", price)) + [("C", usual.current), ("D", usual.current)]
  matched = same_shops(cleaned(seen(previous), seen(current)), 4)
  (matched.previous + matched.current).map(shop => shop.price)
}

test "a shop is left out if its last price is believed in just one of the months" {
  usual = BothMonths<Price> { previous: 900, current: 1000 }
  current: List<Price> = each([1000, 3900], [1000, 3950], [3900])
  expect compared(BothMonths { previous: [1000, 3900], current }, usual) == []
}

test "a plain mistake on another visit doesn't leave a shop out" {
  usual = BothMonths<Price> { previous: 900, current: 1000 }
  previous: List<Price> = each([1000, 4400], [1000, 225], [1000, 1], [3900, 1000])
  expect compared(BothMonths { previous, current: [1100] }, usual) == [1000, 1100]
}

test "a fivefold rise in every shop is a real change" {
  usual = BothMonths<Price> { previous: 1000, current: 5000 }
  expect compared(BothMonths { previous: [1000], current: [5000] }, usual) == [1000, 5000]
}

// These are close enough that a price is often a mistake in just one of the months.
type Cheap = Price where it <= 20
type Visits = List<Cheap> where it.size <= 5

test "a shop with the same records never shows a change" (visits: Visits, usual: (Cheap, Cheap)) {
  prices = visits.map(price => Price(price))
  pair = compared(
    BothMonths { previous: prices, current: prices },
    BothMonths { previous: usual.0, current: usual.1 },
  )
  expect pair.first() == pair.last()
}

test "the two parts add up to the whole change" {
  all_shops = BothMonths<Total?> { previous: 900, current: 1550 }
  expect split(all_shops, BothMonths { previous: 950, current: 1020 })
    == Change { real: 70, from_shops_visited: 580 }
  expect split(all_shops, BothMonths { previous: none, current: none }) is none
}

fn percent_text(previous: Total?, current: Total?) -> Text {
  percent(BothMonths { previous, current }).map(change => change.text()) else "none"
}

test percent_text {
  950, 1020     => "7.4"
  1000, 500     => "-50.0"
  2000, 2001    => "0.1"
  2000, 1999    => "-0.1"
  1, 10_000_000 => "999999900.0"
  none, 5       => "none"
}
