fn shop_called(code: Str) -> Shop { Shop { survey: :own, market: "Ramtha", code } }

fn visit(shop: Str, price: Price, day: Int = 1, survey: Survey = :own) -> Quote {
  date = time.Date.of(2026, 12, day) else panic("that's a day of December")
  Quote { survey, id: "{shop}-{day}-{price}", date, shop: shop_called(shop), price }
}

fn kept_prices(quotes: [Quote]) -> List<Price> {
  clean(quotes, 4).kept.values().map(quote => quote.price).sorted()
}

// Gives each price to a shop of its own.
fn shops_at(prices: [Price]) -> List<Quote> {
  List.filled_by(prices.size, index => visit("shop {index}", prices[index]))
}

test "a shop's latest visit counts, then our own, and then the cheaper package" {
  expect kept_prices([visit("a", 900, 20, :partner), visit("a", 800, 3)]) == [900]
  expect kept_prices([visit("a", 800, 3, :partner), visit("a", 900, 3)]) == [900]
  expect kept_prices([visit("a", 900, 3), visit("a", 800, 3)]) == [800]
}

test "a price that's four times the usual one, or a quarter of it, is a unit mistake" {
  expect kept_prices(shops_at([250, 251, 1000, 3999, 4000])) == [251, 1000, 3999]
}

test "a mistyped last visit leaves the shop's earlier one" {
  cleaned = clean([visit("a", 800), visit("b", 820), visit("c", 790), visit("c", 790_000, 9)], 4)
  expect cleaned.kept.get(shop_called("c")) == visit("c", 790)
  expect cleaned.mistakes == [visit("c", 790_000, 9)] and cleaned.duplicates.is_empty()
}

test "a mistake that's entered many times doesn't become the usual price" {
  repeats = List.filled_by(9, index => visit("c", 800_000, index + 1))
  expect kept_prices(repeats + [visit("a", 800), visit("b", 820)]) == [800, 820]
}

test "when the shops split evenly between two units, neither half is believed" {
  expect kept_prices(shops_at([800, 810, 820, 800_000, 810_000, 820_000])) == []
}

test "no quotes, or just one" {
  expect kept_prices([]) == []
  expect kept_prices(shops_at([800])) == [800]
}

// There are few shops and days, so that repeats and ties are common.
type Few = Int where 1 <= it <= 3
type Cheap = Int where 1 <= it <= 20

test "the order of the records doesn't matter" (visits: List<(Few, Cheap, Few, Survey)>) {
  quotes = visits.map(((shop, price, day, survey)) => visit("{shop}", price, day, survey))
  expect clean(quotes, 4).kept == clean(quotes.reversed(), 4).kept
}
