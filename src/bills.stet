// What the basket costs a household, at one district's prices.
import ./money
import ./plan { Basket, Item, People, BorrowLimit }
import ./pricing { DistrictPrice }

// A district's price for each item, in the basket's order. A missing one is none.
pub type Prices = List<DistrictPrice?>

pub const max_cost = 31_000_000_000_000_000

pub type Cost = Int where 1 <= it <= max_cost
pub type Total = Int where it >= 0

// `costs` has an entry for each item, in the basket's order.
pub data Bill { people: People, costs: List<Cost?>, total: Total? }

// Why a district gets no total, with the number of items.
pub type WhyNoTotal = missing(Int) | too_many_borrowed(Int)

pub fn borrowed_count(prices: Prices) -> Int {
  prices.count(price => price is some(found) and found.source is :borrowed(_))
}

pub fn why_no_total(prices: Prices, max_borrowed: BorrowLimit) -> WhyNoTotal? {
  claim is_true_reason(result, prices, max_borrowed)

  missing = prices.count(price => price is none)
  if missing > 0 { return :missing(missing) }
  borrowed = borrowed_count(prices)
  if borrowed * 100 > max_borrowed * prices.size { return :too_many_borrowed(borrowed) }
  none
}

// It's the true reason, with the true number of items, or none if there should be a total.
pub spec fn is_true_reason(found: WhyNoTotal?, prices: Prices, max_borrowed: Int) -> Bool {
  missing = prices.count(price => price is none)
  match found {
    none => deserves_total(prices, max_borrowed)
    some(:missing(count)) => count == missing and missing > 0
    some(:too_many_borrowed(count)) =>
      count == not_local(prices) and missing == 0 and not deserves_total(prices, max_borrowed)
  }
}

// Every item has a price, and enough of the prices are local.
pub spec fn deserves_total(prices: Prices, max_borrowed: Int) -> Bool {
  prices.all(price => price is not none) and 100 * not_local(prices) <= max_borrowed * prices.size
}

spec fn not_local(prices: Prices) -> Int {
  prices.count(price => price is some(found) and found.source is not :local(_))
}

pub spec fn is_bill(
  billed: Bill,
  basket: Basket,
  prices: Prices,
  people: Int,
  max_borrowed: Int,
) -> Bool {
  // No item is dropped. One without a price has no cost, and any other has its right cost.
  if not (billed.people == people and billed.costs.size == prices.size == basket.size) {
    return false
  }

  has_right_costs = every i in 0..basket.size {
    if prices[i] is some(found) {
      billed.costs[i] is some(cost) and is_cost(cost, basket[i], found.price, people)
    } else {
      billed.costs[i] is none
    }
  }

  has_right_costs
    and (billed.total is not none) == deserves_total(prices, max_borrowed)
    and adds_up(billed)
}

// A total is the exact sum, and nothing in it is free.
pub spec fn adds_up(billed: Bill) -> Bool {
  total = billed.total else return true
  total == billed.costs.sum(cost => cost else 0)
    and billed.costs.all(cost => cost is some(fils) and fils > 0)
}

pub fn bill(basket: Basket, prices: Prices, people: People, max_borrowed: BorrowLimit) -> Bill {
  require prices.size == basket.size

  claim is_bill(result, basket, prices, people, max_borrowed)

  costs = List.filled_by(
    basket.size,
    i => prices[i].map(found => item_cost(basket[i], found.price, people)),
  )
  if why_no_total(prices, max_borrowed) is not none { return Bill { people, costs, total: none } }
  Bill {
    people,
    costs,
    total: costs.sum(cost => cost else panic("no price is missing, so every item has a cost")),
  }
}

fn item_cost(item: Item, price: money.Price, people: People) -> Cost {
  claim is_cost(result, item, price, people)

  var wanted = 0
  if item.per_person is some(amount) { wanted += amount.thousandths * people }
  if item.per_household is some(amount) { wanted += amount.thousandths }
  money.cost_of(wanted, price, item.priced_per.thousandths)
}

// The cost buys all that the household needs, and a fils less wouldn't.
spec fn is_cost(cost: Int, item: Item, price: Int, people: Int) -> Bool {
  needed = (item.per_person?.thousandths else 0) * people + (item.per_household?.thousandths else 0)
  (cost - 1) * item.priced_per.thousandths < price * needed <= cost * item.priced_per.thousandths
}
