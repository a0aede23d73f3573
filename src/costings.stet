// Prices the whole basket in every district, from one set of shops' prices.
import ./bills { Bill, WhyNoTotal, Prices }
import ./plan { District, Plan }
import ./pricing { MarketMedians, ShopPrice }

// One district's prices, and a bill for each of the plan's household sizes. Either all of the bills
// have a total, or `why_no_total` says why none has.
pub type Costing {
  pub readonly prices: Prices,
  pub readonly why_no_total: WhyNoTotal?,
  pub readonly bills: List<Bill>,
}
  claim @bills.size > 0
  claim every bill in @bills { (bill.total is none) == (@why_no_total is not none) }
  claim every bill in @bills { bill.costs.size == @prices.size and bills.adds_up(bill) }

pub spec fn Costing.fits(self, policy: Plan) -> Bool {
  @prices.size == policy.basket.size and @bills.size == policy.household_sizes.size
}

// What a district's costing has to be, given the shops' prices for each item of the basket.
pub spec fn is_costing(
  costed: Costing,
  policy: Plan,
  district: District,
  by_item: [[ShopPrice]],
) -> Bool {
  opaque

  rules = policy.rules
  costed.prices.size == by_item.size == policy.basket.size
    and (every i, shops in by_item {
      pricing.is_district_price(
        costed.prices[i],
        district,
        shops,
        rules.min_shops,
        rules.max_borrow_km,
      )
    })
    and bills.is_true_reason(costed.why_no_total, costed.prices, rules.max_borrowed_percent)
    and costed.bills.size == policy.household_sizes.size
    and every i, people in policy.household_sizes {
      bills.is_bill(
        costed.bills[i],
        policy.basket,
        costed.prices,
        people,
        rules.max_borrowed_percent,
      )
    }
}

// Takes the prices of each item of the basket, and returns a costing for each district.
pub fn for_districts(policy: Plan, by_item: [List<ShopPrice>]) -> List<Costing> {
  proved require by_item.size == policy.basket.size

  claim result.size == policy.districts.size
  claim every i, district in policy.districts { is_costing(result[i], policy, district, by_item) }

  medians = by_item.map(shops => pricing.market_medians(shops, policy.rules.min_shops))
  policy.districts.map(district => costing(policy, district, medians))
}

fn costing(policy: Plan, district: District, medians: [MarketMedians]) -> Costing {
  proved require medians.size == policy.basket.size
  proved require medians.all(markets => markets.min_shops == policy.rules.min_shops)

  claim is_costing(result, policy, district, medians.map(markets => markets.shops))

  limit = policy.rules.max_borrowed_percent
  prices = medians.map(markets => markets.price_in(district, policy.rules.max_borrow_km))
  Costing {
    prices,
    why_no_total: bills.why_no_total(prices, limit),
    bills: policy.household_sizes.map(people => bills.bill(policy.basket, prices, people, limit)),
  }
}
