// Chooses the shops to revisit, from those that owe a price.
import ./debts { Debtor }
import ./outlooks { Coverage, Outlook }
import ./plan { District, Plan }
import ./reports { Report }
import ./supplies { Supply }

// There's an outlook for each district, in the plan's order.
pub data Revisits { shops: List<Debtor>, outlooks: List<Outlook> }

pub fn choose(report: Report) -> Revisits {
  claim every debtor in result.shops { debts.is_owed(debtor, report) }

  policy = report.policy
  debtors = debts.debtors(report)
  var coverage = Coverage(report)
  for debtor in debtors { coverage.add(debtor) }
  best = policy.districts.map(district => coverage.outlook(policy, district))
  Revisits { shops: needed(debtors, policy, coverage, best), outlooks: best }
}

// Strikes off each shop that no outlook depends on. The coverage and the outlooks are those with
// all of the shops. One pass is enough: with fewer shops left, one that was needed is still needed.
fn needed(debtors: [Debtor], policy: Plan, coverage: Coverage, best: [Outlook]) -> List<Debtor> {
  proved require coverage.fits(policy) and best.size == policy.districts.size
  proved require every debtor in debtors { debtor.fits(policy.basket.size) }

  claim every debtor in result { debtors.has(debtor) }

  var with_change = List<District>(), gaps = Set<(Text, Text)>()
  for i, outlook in best {
    if outlook.real_change { with_change.push(policy.districts[i]) }
    gaps.extend(outlook.gaps.filter_map(gap => (try gap.market, gap.item)))
  }

  var all_shops = Supply(policy.rules, policy.districts, coverage.all_shops)
  var same_shops = Supply(policy.rules, with_change, coverage.same_shops)
  var is_listed = List.filled(debtors.size, true)
  for i in List.filled_by(debtors.size, i => i).sorted_by(i => (debtors[i].debts.size, -i)) {
    market = debtors[i].shop.market
    owed = debtors[i].debts.map(debt => debt.item_index)
    compared = debtors[i].debts.filter(debt => debt.is_compared).map(debt => debt.item_index)

    // A gap's number depends on every shop in the market that it names, and on no other.
    narrows_gap = owed.any(item_index => gaps.has((market, policy.basket[item_index].name)))
    if not narrows_gap
        and all_shops.can_spare(market, owed)
        and same_shops.can_spare(market, compared) {
      all_shops.remove(market, owed)
      same_shops.remove(market, compared)
      is_listed[i] = false
    }
  }

  var listed = List<Debtor>()
  for i, debtor in debtors {
    if is_listed[i] { listed.push(debtor) }
  }

  listed
}
