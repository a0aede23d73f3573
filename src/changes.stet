// Separates real price changes from changes in which shops were visited.
//
// Each month is costed twice by the same rules: once from all of its shops, and once from just the
// shops that were seen in both months. The change in the second is real. What's left of the change
// in the first comes from the shops that came and went.
import ./cleaning { Cleaned }
import ./costings { Costing }
import ./plan { Factor, Plan }
import ./pricing { ShopPrice }

pub data BothMonths<T> { previous: T, current: T }

// Takes each item's quotes in the two months, and costs each district from the shops seen in both.
pub fn same_shop_costings(
  policy: Plan,
  by_item: [BothMonths<Cleaned>],
) -> BothMonths<List<Costing>> {
  // If no shop changed a price, nothing changes, whichever shops were visited.
  claim if by_item.all(quotes => no_shop_changed(quotes)) { result.previous == result.current }

  matched = by_item.map(quotes => same_shops(quotes, policy.rules.unit_mistake_factor))
  BothMonths {
    previous: costings.for_districts(policy, matched.map(prices => prices.previous)),
    current: costings.for_districts(policy, matched.map(prices => prices.current)),
  }
}

spec fn no_shop_changed(quotes: BothMonths<Cleaned>) -> Bool {
  every shop, current in quotes.current.kept {
    if quotes.previous.kept.get(shop) is some(previous) { previous.price == current.price }
  }
}

// A shop that has moved to another market is left out, since it would shift both markets' medians.
//
// So is one whose prices the months disagree about. What's a mistake depends on the other shops
// that were visited, so with the very same records, a shop can have its last price believed in one
// month and fall back on an earlier one in the other. That difference isn't a real change.
fn same_shops(quotes: BothMonths<Cleaned>, factor: Factor) -> BothMonths<List<ShopPrice>> {
  claim if no_shop_changed(quotes) { result.previous == result.current }

  disputed = quotes.previous.disputed_by(quotes.current, factor)
    .union(quotes.current.disputed_by(quotes.previous, factor))
  var matched = BothMonths { previous: List<ShopPrice>(), current: List<ShopPrice>() }
  for shop, current in quotes.current.kept {
    if quotes.previous.kept.get(shop) is some(previous)
        and previous.market == current.market
        and not disputed.has(shop) {
      matched.previous.push(previous.shop_price())
      matched.current.push(current.shop_price())
    }
  }

  matched
}

// The two parts of the change in a total, in fils.
pub data Change { real: Int, from_shops_visited: Int }

// Returns none unless all four totals are known.
pub fn split(all_shops: BothMonths<Int?>, same: BothMonths<Int?>) -> Change? {
  claim if all_shops.previous is some(previous)
      and all_shops.current is some(current)
      and same.previous is some(same_previous)
      and same.current is some(same_current) {
    result is some(change)
      and change.real == same_current - same_previous
      and previous + change.real + change.from_shops_visited == current
  } else {
    result is none
  }

  overall = try all_shops.current - try all_shops.previous
  real = try same.current - try same.previous
  Change { real, from_shops_visited: overall - real }
}

pub type Percent = Decimal(1)

// Returns by how much a price or a total has risen, to the nearest tenth of a percent.
pub fn percent(fils: BothMonths<Int?>) -> Percent? {
  previous = try fils.previous
  tenths = (try fils.current - previous).mul_div(1000, previous, :half_up)
    else panic("prices are positive and bounded, so their ratio is too")
  Percent.units(tenths)
}
