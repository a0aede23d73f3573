// Prices the whole basket in every district, from one set of shops' prices.
import ./bills { Bill, Gap, Prices }
import ./plan { District, Plan }
import ./pricing { MarketMedians, ShopPrice }

// One district's prices, and a bill for each of the plan's household sizes. If there's a gap, the
// bills have no totals.
pub data Costing { prices: Prices, gap: Gap?, bills: List<Bill> }

// Takes the prices of each item of the basket, and returns a costing for each district.
pub fn for_districts(policy: Plan, by_item: [List<ShopPrice>]) -> List<Costing> {
  medians = by_item.map(shops => pricing.market_medians(shops, policy.rules.min_shops))
  policy.districts.map(district => costing(policy, district, medians))
}

fn costing(policy: Plan, district: District, medians: [MarketMedians]) -> Costing {
  limit = policy.rules.max_borrowed_percent
  prices = medians.map(markets => markets.price_in(district, policy.rules.max_borrow_km))
  Costing {
    prices,
    gap: bills.gap(prices, limit),
    bills: policy.household_sizes.map(people => bills.bill(policy.basket, prices, people, limit)),
  }
}
