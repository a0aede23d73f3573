// Says what a district would have if some shops gave the prices that they owe.
//
// That depends only on how many shops each market would have. So this counts shops, and there's
// never a supposed price that could reach a figure.
import json { Json }
import ./changes { BothMonths }
import ./costings { Costing }
import ./debts { Debtor }
import ./plan { District, Plan, Rules }
import ./pricing { DistrictPrice, ShopPrice, SourceKind }
import ./reports { Report }
import ./bills

// An item with no local price. `market` is the district's own one that's nearest to having a
// median, if it has any markets.
pub data Gap { item: Text, source: SourceKind, market: Text?, more_shops: Int? }

pub Gap is Json { writes_null = true }

// There are gaps only if there's no total.
pub data Outlook { name: Text, total: Bool, real_change: Bool, gaps: List<Gap> }

// How many shops price one item, by market.
pub type ShopCounts = Map<Text, Size>

// Each item's counts, in the basket's order: of all shops, and of those that can be compared.
pub data Coverage { all_shops: List<ShopCounts>, same_shops: List<ShopCounts> }

pub spec fn Coverage.fits(self, policy: Plan) -> Bool {
  @all_shops.size == @same_shops.size == policy.basket.size
}

pub fn Coverage.new(report: Report) -> Coverage {
  claim result.fits(report.policy)

  var coverage = Coverage { all_shops: [], same_shops: [] }
  for item_index, current in report.months.current.by_item {
    quotes = BothMonths { previous: report.months.previous.by_item[item_index], current }
    same = changes.same_shops(quotes, report.policy.rules.unit_mistake_factor)
    coverage.all_shops.push(counted(current.kept.map((_, quote) => quote.shop_price())))
    coverage.same_shops.push(counted(same.current))
  }

  coverage
}

fn counted(shops: [ShopPrice]) -> ShopCounts {
  var counts = ShopCounts()
  for shop in shops { counts.get_or_insert(shop.market, 0) += 1 }
  counts
}

// Supposes that the shop gives every price that it owes.
pub fn Coverage.add(edit self, debtor: Debtor) {
  proved require debtor.fits(@all_shops.size) and debtor.fits(@same_shops.size)

  for debt in debtor.debts {
    @all_shops[debt.item_index].get_or_insert(debtor.shop.market, 0) += 1
    if debt.is_compared {
      @same_shops[debt.item_index].get_or_insert(debtor.shop.market, 0) += 1
    }
  }
}

// The shops that can be compared are among each month's shops. So if they give a total, both months
// have one too, and there's a real change.
pub fn Coverage.outlook(self, policy: Plan, district: District) -> Outlook {
  proved require @fits(policy)

  claim result.total == has_total(policy.rules, district, @all_shops)
  claim result.real_change == has_total(policy.rules, district, @same_shops)

  total = has_total(policy.rules, district, @all_shops)
  var gaps = List<Gap>()
  if not total {
    for i, item in policy.basket {
      if gap(policy.rules, district, item.name, @all_shops[i]) is some(found) { gaps.push(found) }
    }
  }

  real_change = has_total(policy.rules, district, @same_shops)
  Outlook { name: district.name, total, real_change, gaps }
}

fn has_total(rules: Rules, district: District, by_item: [ShopCounts]) -> Bool {
  give_total(rules, by_item.map(counts => source(rules, district, counts)))
}

// Takes the source of each item's price.
pub fn give_total(rules: Rules, sources: [SourceKind]) -> Bool {
  borrowed = sources.count(found => found == :borrowed)
  not sources.has(:missing) and borrowed * 100 <= rules.max_borrowed_percent * sources.size
}

fn source(rules: Rules, district: District, counts: ShopCounts) -> SourceKind {
  if district.markets.any(market => has_median(rules, counts, market.name)) { return :local }
  can_borrow = district.nearby.any(
    nearby => nearby.km <= rules.max_borrow_km and has_median(rules, counts, nearby.market)
  )
  if can_borrow { :borrowed } else { :missing }
}

fn gap(rules: Rules, district: District, item: Str, counts: ShopCounts) -> Gap? {
  found = source(rules, district, counts)
  if found == :local { return none }
  fullest = district.markets.min_by(market => -shops_in(counts, market.name))
  Gap {
    item,
    source: found,
    market: fullest.map(market => "{market.name}"),
    more_shops: fullest.map(market => rules.min_shops - shops_in(counts, market.name)),
  }
}

pub fn shops_in(counts: ShopCounts, market: Str) -> Size { counts.get(market) else 0 }

pub fn has_median(rules: Rules, counts: ShopCounts, market: Str) -> Bool {
  shops_in(counts, market) >= rules.min_shops
}

// Whatever the shops ask, if there are as many as were counted, then the report's own rules give
// each price the source that's foreseen here, and a total just when one is foreseen.
pub proof fn counts_foresee_the_costing(
  policy: Plan,
  district: District,
  counts: [ShopCounts],
  by_item: [List<ShopPrice>],
  costed: Costing,
) {
  require counts.size == by_item.size
  require every i, shops in by_item {
    every market: Text {
      shops_in(counts[i], market) == shops.filter(shop => shop.market == market).size
    }
  }

  require costings.is_costing(costed, policy, district, by_item)

  claim counts.map(shops => source(policy.rules, district, shops))
    == costed.prices.map(price => source_of(price))
  claim has_total(policy.rules, district, counts) == (costed.why_no_total is none)

  sources = counts.map(shops => source(policy.rules, district, shops))
  prove sources == costed.prices.map(price => source_of(price))
  prove (costed.why_no_total is none)
    == bills.deserves_total(costed.prices, policy.rules.max_borrowed_percent)
}

spec fn source_of(price: DistrictPrice?) -> SourceKind {
  found = price else return :missing
  if found.source is :local(_) { :local } else { :borrowed }
}
