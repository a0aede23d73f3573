// Finds the prices that shops owe for the month, which another visit could still collect.
import ./cleaning { Shop }
import ./intake { Reason }
import ./plan { Plan }
import ./reports { Report }

// `is_compared` says whether the price would count toward the real change too.
pub data Debt { item_index: Size, is_compared: Bool }

// Its debts are in the basket's order.
pub data Debtor { shop: Shop, debts: List<Debt> }

pub spec fn Debtor.fits(self, basket_size: Int) -> Bool {
  every debt in @debts { debt.item_index < basket_size }
}

pub fn Debtor.item_names(self, policy: Plan) -> List<Text> {
  proved require @fits(policy.basket.size)

  @debts.map(debt => policy.basket[debt.item_index].name)
}

// Returns each shop that owes something, by market as in the plan, then by survey and code.
pub fn debtors(report: Report) -> List<Debtor> {
  claim every debtor in result { is_owed(debtor, report) }

  current = report.months.current
  mistaken = current.shops_set_aside(:unit_mistake)
  unsized = current.shops_set_aside(:unusable_size)
  unpriced = current.shops_set_aside(:no_price)
  var by_shop = Map<Shop, List<Debt>>()
  for item_index, previous in report.months.previous.by_item {
    invariant every shop, debts in by_shop {
      every debt in debts { owes(shop, debt.item_index, report) }
    }

    // A shop is supposed to ask last month's price again, as its latest visit. So only a mistake of
    // last month's can dispute it, by being near that same price.
    disputed = previous.disputed_by(previous, report.policy.rules.unit_mistake_factor)
    refused = mistaken[item_index].union(unsized[item_index])
    for shop in owing(item_index, refused, unpriced[item_index], report) {
      invariant every debtor, debts in by_shop {
        every debt in debts { owes(debtor, debt.item_index, report) }
      }

      is_compared = previous.kept.has(shop) and not disputed.has(shop)
      by_shop.get_or_insert(shop, []).push(Debt { item_index, is_compared })
    }
  }

  in_order(by_shop.map((shop, debts) => Debtor { shop, debts }), report.policy)
}

// Returns the shops that owe an item, given those whose price for it was refused this month, and
// those that had none.
fn owing(item_index: Size, refused: Set<Shop>, unpriced: Set<Shop>, report: Report) -> Set<Shop> {
  proved require item_index < report.policy.basket.size
  proved require every shop: Shop { refused.has(shop) == was_refused(shop, item_index, report) }
  proved require every shop: Shop {
    unpriced.has(shop) == was_set_aside(shop, item_index, :no_price, report)
  }

  claim every shop: Shop { result.has(shop) == owes(shop, item_index, report) }

  var shops = copy refused
  for shop, _ in report.months.previous.by_item[item_index].kept { shops.add(shop) }
  prove every shop: Shop {
    shops.has(shop)
      == (refused.has(shop) or report.months.previous.by_item[item_index].kept.has(shop))
  }

  kept = report.months.current.by_item[item_index].kept
  shops.retain(shop => not kept.has(shop) and not unpriced.has(shop))
  shops
}

fn in_order(unsorted: [Debtor], policy: Plan) -> List<Debtor> {
  claim every debtor in result { unsorted.has(debtor) }

  by_market = unsorted.group_by(debtor => debtor.shop.market)
  var sorted = List<Debtor>()
  for market in policy.districts.flat_map(district => district.markets) {
    if by_market.get(market.name) is some(in_market) {
      sorted += in_market.sorted_by(debtor => (debtor.shop.survey != :own, debtor.shop.code[..]))
    }
  }

  sorted
}

// The shop owes each of its debts.
pub spec fn is_owed(debtor: Debtor, report: Report) -> Bool {
  every debt in debtor.debts { owes(debtor.shop, debt.item_index, report) }
}

spec fn owes(shop: Shop, item_index: Size, report: Report) -> Bool {
  opaque

  previous = report.months.previous.by_item.get(item_index) else return false
  current = report.months.current.by_item.get(item_index) else return false
  not current.kept.has(shop)
    and not was_set_aside(shop, item_index, :no_price, report)
    and (previous.kept.has(shop) or was_refused(shop, item_index, report))
}

spec fn was_refused(shop: Shop, item_index: Size, report: Report) -> Bool {
  was_set_aside(shop, item_index, :unit_mistake, report)
    or was_set_aside(shop, item_index, :unusable_size, report)
}

spec fn was_set_aside(shop: Shop, item_index: Size, reason: Reason, report: Report) -> Bool {
  intake.lists_price(report.months.current.set_aside, shop, item_index, reason)
}
