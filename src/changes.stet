// Separates real price changes from changes in which shops were visited.
//
// Each month is costed twice by the same rules: once from all of its shops, and once from just the
// shops that were seen in both months. The change in the second is real. What's left of the change
// in the first comes from the shops that came and went.
import ./bills { Total }
import ./cleaning { Cleaned, Quote, Shop }
import ./costings { Costing }
import ./plan { District, Factor, Plan, Rules }
import ./pricing { DistrictPrice, ShopPrice }

pub data BothMonths<T> { previous: T, current: T }

// Takes each item's quotes in the two months, and costs each district from the shops seen in both.
pub fn same_shop_costings(
  policy: Plan,
  by_item: [BothMonths<Cleaned>],
) -> BothMonths<List<Costing>> {
  proved require by_item.size == policy.basket.size

  claim result.previous.size == result.current.size == policy.districts.size
  claim every i, district in policy.districts {
    are_same_shop_costings(
      BothMonths { previous: result.previous[i], current: result.current[i] },
      policy,
      district,
      by_item,
    )
  }

  // If no shop changed a price, nothing changes, whichever shops were visited.
  claim if by_item.all(quotes => no_shop_changed(quotes)) { result.previous == result.current }
  claim if by_item.all(quotes => asked_the_same(quotes.previous.quotes, quotes.current.quotes)) {
    result.previous == result.current
  }

  matched = by_item.map(quotes => same_shops(quotes, policy.rules.unit_mistake_factor))
  prove if by_item.all(quotes => no_shop_changed(quotes))
      or by_item.all(quotes => asked_the_same(quotes.previous.quotes, quotes.current.quotes)) {
    matched.map(prices => prices.previous) == matched.map(prices => prices.current)
  }

  spec factor = policy.rules.unit_mistake_factor
  prove matched.map(prices => prices.previous)
    == by_item.map(quotes => compared_prices(quotes.previous, quotes, factor))
  prove matched.map(prices => prices.current)
    == by_item.map(quotes => compared_prices(quotes.current, quotes, factor))
  BothMonths {
    previous: costings.for_districts(policy, matched.map(prices => prices.previous)),
    current: costings.for_districts(policy, matched.map(prices => prices.current)),
  }
}

// Each month is costed by the usual rules, from its own prices in the shops that can be compared.
pub spec fn are_same_shop_costings(
  costed: BothMonths<Costing>,
  policy: Plan,
  district: District,
  by_item: [BothMonths<Cleaned>],
) -> Bool {
  opaque

  factor = policy.rules.unit_mistake_factor
  previous = by_item.map(quotes => compared_prices(quotes.previous, quotes, factor))
  current = by_item.map(quotes => compared_prices(quotes.current, quotes, factor))
  costings.is_costing(costed.previous, policy, district, previous)
    and costings.is_costing(costed.current, policy, district, current)
}

spec fn no_shop_changed(quotes: BothMonths<Cleaned>) -> Bool {
  every shop, current in quotes.current.kept {
    if quotes.previous.kept.get(shop) is some(previous) { previous.price == current.price }
  }
}

// Each shop that was seen both times asked the same. If it asked one price in one month and another
// in the other, that's because it went from one of them to the other within a month.
pub spec fn asked_the_same(previous: [Quote], current: [Quote]) -> Bool {
  every before in previous {
    every after in current {
      if before.shop == after.shop and before.price != after.price {
        went_on_to(previous, before, after.price) or went_on_to(current, after, before.price)
      }
    }
  }
}

spec fn went_on_to(quotes: [Quote], from: Quote, price: Int) -> Bool {
  any quote in quotes {
    quote.shop == from.shop and quote.price == price and cleaning.supersedes(quote, from)
  }
}

// One month's prices, in the shops that can be compared.
pub spec fn compared_prices(
  month: Cleaned,
  quotes: BothMonths<Cleaned>,
  factor: Int,
) -> [ShopPrice] {
  quotes.current.kept.entry_list().filter_map(shop => {
    if is_compared(shop.key, quotes, factor) and month.kept.get(shop.key) is some(quote) {
      ShopPrice { market: quote.shop.market, price: quote.price }
    } else {
      none
    }
  })
}

spec fn is_compared(shop: Shop, quotes: BothMonths<Cleaned>, factor: Int) -> Bool {
  quotes.previous.kept.has(shop)
    and quotes.current.kept.has(shop)
    and not quotes.previous.is_disputed(shop, quotes.current, factor)
    and not quotes.current.is_disputed(shop, quotes.previous, factor)
}

// A shop is left out if the months disagree about its prices. What's a mistake can depend on the
// other shops that were visited, so with the very same records, a shop can have its last price
// believed in one month and fall back on an earlier one in the other. That isn't a real change.
pub fn same_shops(quotes: BothMonths<Cleaned>, factor: Factor) -> BothMonths<List<ShopPrice>> {
  claim if no_shop_changed(quotes) { result.previous == result.current }
  claim if asked_the_same(quotes.previous.quotes, quotes.current.quotes) {
    result.previous == result.current
  }

  // Each shop that can be compared is there once, with each month's own price.
  claim result.previous == compared_prices(quotes.previous, quotes, factor)
  claim result.current == compared_prices(quotes.current, quotes, factor)

  disputed = quotes.previous.disputed_by(quotes.current, factor)
    .union(quotes.current.disputed_by(quotes.previous, factor))
  prove if asked_the_same(quotes.previous.quotes, quotes.current.quotes) {
    every shop, current in quotes.current.kept {
      if is_compared(shop, quotes, factor) { quotes.previous.kept[shop].price == current.price }
    }
  } by {
    prove every shop, current in quotes.current.kept {
      if is_compared(shop, quotes, factor) { quotes.previous.kept[shop].price == current.price }
    } by {
      only_real_differences_are_compared(shop, quotes, factor)
    }
  }

  prove every shop, _ in quotes.current.kept {
    is_compared(shop, quotes, factor) == (quotes.previous.kept.has(shop) and not disputed.has(shop))
  }

  var matched = BothMonths { previous: List<ShopPrice>(), current: List<ShopPrice>() }
  for shop, current in quotes.current.kept {
    if quotes.previous.kept.get(shop) is some(previous) and not disputed.has(shop) {
      matched.previous.push(previous.shop_price())
      matched.current.push(current.shop_price())
    }
  }

  matched
}

proof fn only_real_differences_are_compared(
  shop: Shop,
  quotes: BothMonths<Cleaned>,
  factor: Factor,
) {
  require asked_the_same(quotes.previous.quotes, quotes.current.quotes)
  require is_compared(shop, quotes, factor)

  claim quotes.previous.kept[shop].price == quotes.current.kept[shop].price

  before = quotes.previous.kept[shop]
  after = quotes.current.kept[shop]
  prove quotes.previous.quotes.has(before) and before.shop == shop
  prove quotes.current.quotes.has(after) and after.shop == shop

  // If the shop had gone on to the other month's price, that visit would have been passed over as a
  // mistake, and the shop would be disputed.
  prove cleaning.is_near(before.price, before.price, factor)
    and cleaning.is_near(after.price, after.price, factor)
  prove not went_on_to(quotes.previous.quotes, before, after.price)
  prove not went_on_to(quotes.current.quotes, after, before.price)
}

// Takes one item's prices, and returns the district's markets that count toward either month's but
// not toward the same shops'. What happened to prices there is put down to the shops visited.
pub fn left_out(
  district: District,
  previous: DistrictPrice?,
  current: DistrictPrice?,
  same: DistrictPrice?,
) -> List<Text> {
  // The rule is about the shops, but this is only given the district's prices. So the claim is for
  // any shops and rules that those prices could have come from, and a caller applies it to the real
  // ones.
  claim every before: List<ShopPrice>, after: List<ShopPrice>, compared: List<ShopPrice>, rules: Rules {
    if pricing.is_district_price(previous, district, before, rules.min_shops, rules.max_borrow_km)
        and pricing.is_district_price(
          current, district, after, rules.min_shops, rules.max_borrow_km,
        )
        and pricing.is_district_price(
          same, district, compared, rules.min_shops, rules.max_borrow_km,
        ) {
      are_left_out(result, district, before, after, compared, rules.min_shops)
    }
  }

  // A change that's borrowed or missing has a label of its own.
  if same?.source is not some(:local(_)) { return [] }
  district.markets
    .filter(market => {
      (is_from(previous, market.name) or is_from(current, market.name))
        and not is_from(same, market.name)
    })
    .map(market => market.name)
}

fn is_from(price: DistrictPrice?, market: Str) -> Bool {
  price?.source is some(:local(markets)) and markets.has(market)
}

// Which markets have to be named, given one item's prices in all of each month's shops, and in
// those that can be compared.
pub spec fn are_left_out(
  names: [Text],
  district: District,
  previous: [ShopPrice],
  current: [ShopPrice],
  same: [ShopPrice],
  min_shops: Int,
) -> Bool {
  opaque

  if not district.markets.any(market => pricing.has_median(same, market.name, min_shops)) {
    return names.is_empty()
  }

  names
    == district.markets
      .filter(market => {
        (pricing.has_median(previous, market.name, min_shops)
            or pricing.has_median(current, market.name, min_shops))
          and not pricing.has_median(same, market.name, min_shops)
      })
      .map(market => market.name)
}

// The two parts of the change in a total, in fils. If they go opposite ways, the second can be
// twice the largest total.
pub data Change { real: Int, from_shops_visited: i128 }

// Returns none unless all four totals are known.
pub fn split(all_shops: BothMonths<Total?>, same: BothMonths<Total?>) -> Change? {
  claim if all_shops.previous is some(previous)
      and all_shops.current is some(current)
      and same.previous is some(same_previous)
      and same.current is some(same_current) {
    result is some(change)
      and change.real == same_current - same_previous
      and previous + change.real + change.from_shops_visited == current
  } else {
    result is none
  }

  overall = try all_shops.current - try all_shops.previous
  real = try same.current - try same.previous
  Change { real, from_shops_visited: i128(overall) - real }
}

pub type PercentChange = Decimal(1)

// Returns by how much a price or a total has risen, to the nearest tenth of a percent.
pub fn percent(fils: BothMonths<Total?>) -> PercentChange? {
  previous = try fils.previous
  tenths = (try fils.current - previous).mul_div(1000, previous, :half_up)
    else panic("prices are positive and bounded, so their ratio is too")
  PercentChange.units(tenths)
}
