// Finds the prices that shops owe for the month, which another visit could still collect.
import ./cleaning { Shop }
import ./intake { ShopItem }
import ./plan { Plan }
import ./reports { Report }

// `item` is a position in the basket. `is_compared` says whether the price would count toward the
// real change too.
pub data Debt { item: Size, is_compared: Bool }

// Its debts are in the basket's order.
pub data Debtor { shop: Shop, debts: List<Debt> }

pub fn Debtor.item_names(self, policy: Plan) -> List<Text> {
  @debts.map(debt => policy.basket[debt.item].name)
}

// Returns each shop that owes something, by market as in the plan, then by survey and code.
pub fn debtors(report: Report) -> List<Debtor> {
  current = report.months.current
  refused = current.mistaken.union(current.unsized).keys().group_by(record => record.position)
  var by_shop = Map<Shop, List<Debt>>()
  for item, previous in report.months.previous.by_item {
    // A shop is supposed to ask last month's price again, as its latest visit. So only a mistake of
    // last month's can dispute it, by being near that same price.
    disputed = previous.disputed_by(previous, report.policy.rules.unit_mistake_factor)
    var expected = Set.of(previous.kept.keys())
    if refused.get(item) is some(records) { expected.extend(records.map(record => record.shop)) }

    for shop in expected {
      if current.by_item[item].kept.has(shop) { continue }
      if current.unpriced.has(ShopItem { shop, position: item }) { continue }
      is_compared = previous.kept.has(shop) and not disputed.has(shop)
      by_shop.get_or_insert(shop, []).push(Debt { item, is_compared })
    }
  }

  by_market =
    by_shop.map((shop, debts) => Debtor { shop, debts }).group_by(debtor => debtor.shop.market)
  report.policy.districts.flat_map(district => district.markets).flat_map(market => {
    in_market = by_market.get(market.name) else return []
    in_market.sorted_by(debtor => (debtor.shop.survey != :own, debtor.shop.code[..]))
  })
}
