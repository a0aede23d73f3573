// All that the command reports, before it's put into words.
import ./bills { Total }
import ./changes { BothMonths, Change, PercentChange }
import ./cleaning { Cleaned }
import ./costings { Costing }
import ./intake { Month }
import ./plan { District, Plan }
import ./pricing { ShopPrice }
import ./warnings

pub data DistrictReport {
  name: Text,
  all_shops: BothMonths<Costing>,
  same_shops: BothMonths<Costing>,
  left_out: List<List<Text>>,  // for each item, the markets that its real change leaves out
}

// Each of its costings has a price for every item, and a bill for every household size.
pub spec fn DistrictReport.fits(self, policy: Plan) -> Bool {
  @all_shops.previous.fits(policy)
    and @all_shops.current.fits(policy)
    and @same_shops.previous.fits(policy)
    and @same_shops.current.fits(policy)
    and @left_out.size == policy.basket.size
}

pub type Report {
  pub readonly policy: Plan,
  pub readonly months: BothMonths<Month>,
  pub readonly districts: List<DistrictReport>,
}
  claim @months.previous.by_item.size == @policy.basket.size
  claim @months.current.by_item.size == @policy.basket.size
  claim @districts.size == @policy.districts.size
  claim every district in @districts { district.fits(@policy) }

  // Each district has its own name and figures, and each month is costed from its own prices.
  claim every i, district in @policy.districts {
    @districts[i].name == district.name
      and costings.is_costing(
        @districts[i].all_shops.previous,
        @policy,
        district,
        kept_prices(@months.previous),
      )
      and costings.is_costing(
        @districts[i].all_shops.current,
        @policy,
        district,
        kept_prices(@months.current),
      )
  }

  claim every i, district in @policy.districts {
    changes.are_same_shop_costings(@districts[i].same_shops, @policy, district, paired(@months))
  }

  // No market drops out of an item's real change without being named, and no other is named.
  claim every i, district in @policy.districts {
    names_left_out(@districts[i].left_out, @policy, district, @months)
  }

spec fn names_left_out(
  left_out: [List<Text>],
  policy: Plan,
  district: District,
  months: BothMonths<Month>,
) -> Bool {
  opaque

  left_out.size == months.previous.by_item.size == months.current.by_item.size
    and every item_index, quotes in paired(months) {
      changes.are_left_out(
        left_out[item_index],
        district,
        kept_prices(months.previous)[item_index],
        kept_prices(months.current)[item_index],
        changes.compared_prices(quotes.current, quotes, policy.rules.unit_mistake_factor),
        policy.rules.min_shops,
      )
    }
}

// Each item's prices, with one for each shop.
spec fn kept_prices(month: Month) -> [[ShopPrice]] {
  month.by_item.map(cleaned => cleaned.kept.entry_list()
    .map(shop => ShopPrice { market: shop.value.shop.market, price: shop.value.price }))
}

spec fn paired(months: BothMonths<Month>) -> [BothMonths<Cleaned>] {
  range_list(0, min(months.previous.by_item.size, months.current.by_item.size))
    .map(i => BothMonths {
      previous: months.previous.by_item[i],
      current: months.current.by_item[i],
    })
}

pub fn build(take policy: Plan, take months: BothMonths<Month>) -> Report {
  proved require months.previous.by_item.size == policy.basket.size
  proved require months.current.by_item.size == policy.basket.size

  claim result.policy == policy and identical(result.months, months)

  // If the shops that were seen both times asked the same, nothing really changed anywhere.
  claim if every i in 0..policy.basket.size {
    changes.asked_the_same(months.previous.by_item[i].quotes, months.current.by_item[i].quotes)
  } {
    every district in result.districts {
      district.same_shops.previous == district.same_shops.current
    }
  }

  previous = all_shop_costings(policy, months.previous)
  current = all_shop_costings(policy, months.current)
  by_item = List.filled_by(policy.basket.size, i => {
    BothMonths { previous: months.previous.by_item[i], current: months.current.by_item[i] }
  })

  prove identical(by_item, paired(months))
  same = changes.same_shop_costings(policy, by_item)

  // Only the proof reads this, to tie the markets that are left out to the months' own shops.
  costed_from: ProofOnly<BothMonths<Month>> = proof_only(months)
  districts = List.filled_by(policy.districts.size, i => {
    all_shops = BothMonths { previous: previous[i], current: current[i] }
    same_shops = BothMonths { previous: same.previous[i], current: same.current[i] }
    left_out = left_out_by_item(policy, policy.districts[i], all_shops, same_shops, costed_from)
    DistrictReport { name: policy.districts[i].name, all_shops, same_shops, left_out }
  })

  Report { policy, months, districts }
}

// The code only needs the costings, since a local price names its markets. But the claim speaks of
// each market's shops, so that it doesn't take those names on trust. It gets the shops from
// `costed_from`, which costs nothing when the program runs.
fn left_out_by_item(
  policy: Plan,
  district: District,
  all_shops: BothMonths<Costing>,
  same_shops: BothMonths<Costing>,
  costed_from: ProofOnly<BothMonths<Month>>,
) -> List<List<Text>> {
  proved require costings.is_costing(
    all_shops.previous,
    policy,
    district,
    kept_prices(costed_from.previous),
  )
  proved require costings.is_costing(
    all_shops.current,
    policy,
    district,
    kept_prices(costed_from.current),
  )
  proved require changes.are_same_shop_costings(same_shops, policy, district, paired(costed_from))

  claim result.size == policy.basket.size and names_left_out(result, policy, district, costed_from)

  List.filled_by(policy.basket.size, item_index => {
    changes.left_out(
      district,
      all_shops.previous.prices[item_index],
      all_shops.current.prices[item_index],
      same_shops.current.prices[item_index],
    )
  })
}

fn all_shop_costings(policy: Plan, month: Month) -> List<Costing> {
  proved require month.by_item.size == policy.basket.size

  claim result.size == policy.districts.size
  claim every i, district in policy.districts {
    costings.is_costing(result[i], policy, district, kept_prices(month))
  }

  by_item = month.by_item.map(cleaned => cleaned.kept.map((_, quote) => quote.shop_price()))
  prove by_item == kept_prices(month)
  costings.for_districts(policy, by_item)
}

pub fn Report.warnings(self) -> List<Text> {
  lines = warnings.about(@months.current, @policy) + warnings.about(@months.previous, @policy)
  lines.map(line => "{line}")
}

pub fn Report.has_every_total(self) -> Bool {
  claim result == @districts.all(
    district => district.all_shops.current.bills.all(bill => bill.total is not none)
  )

  @districts.all(district => district.all_shops.current.why_no_total is none)
}

pub fn DistrictReport.change(self, size_index: Size) -> Change? {
  proved require has_bill(@all_shops, size_index) and has_bill(@same_shops, size_index)

  claim if @all_shops.previous.bills[size_index].total is some(previous)
      and @all_shops.current.bills[size_index].total is some(current)
      and @same_shops.previous.bills[size_index].total is some(same_previous)
      and @same_shops.current.bills[size_index].total is some(same_current) {
    result is some(change)
      and change.real == same_current - same_previous
      and previous + change.real + change.from_shops_visited == current
  } else {
    result is none
  }

  changes.split(totals(@all_shops, size_index), totals(@same_shops, size_index))
}

pub fn DistrictReport.real_percent(self, size_index: Size) -> PercentChange? {
  proved require has_bill(@same_shops, size_index)

  changes.percent(totals(@same_shops, size_index))
}

pub fn DistrictReport.item_percent(self, item_index: Size) -> PercentChange? {
  proved require item_index < @same_shops.previous.prices.size
    and item_index < @same_shops.current.prices.size

  changes.percent(BothMonths {
    previous: @same_shops.previous.prices[item_index]?.price,
    current: @same_shops.current.prices[item_index]?.price,
  })
}

fn totals(costed: BothMonths<Costing>, size_index: Size) -> BothMonths<Total?> {
  proved require has_bill(costed, size_index)

  BothMonths {
    previous: costed.previous.bills[size_index].total,
    current: costed.current.bills[size_index].total,
  }
}

spec fn has_bill(costed: BothMonths<Costing>, size_index: Int) -> Bool {
  size_index < costed.previous.bills.size and size_index < costed.current.bills.size
}
