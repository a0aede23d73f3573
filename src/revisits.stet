// Chooses the shops to revisit, from those that owe a price.
import ./debts { Debt, Debtor }
import ./outlooks { Coverage, Outlook, ShopCounts }
import ./plan { Plan }
import ./reports { Report }

// There's an outlook for each district, in the plan's order.
pub data Revisits { shops: List<Debtor>, outlooks: List<Outlook> }

// Begins with every shop that owes something, and strikes off each that no outlook depends on. One
// pass is enough: with fewer shops left, one that was needed is still needed.
pub fn choose(report: Report) -> Revisits {
  policy = report.policy
  debtors = debts.debtors(report)
  var coverage = Coverage(report)
  for debtor in debtors { coverage.add(debtor) }
  promise = Promise(policy, coverage)

  var is_listed = List.filled(debtors.size, false)
  for i in List.filled_by(debtors.size, i => i).sorted_by(i => (debtors[i].debts.size, -i)) {
    coverage.remove(debtors[i])
    if promise.is_broken_without(debtors[i], policy, coverage) {
      coverage.add(debtors[i])
      is_listed[i] = true
    }
  }

  var shops = List<Debtor>()
  for i, debtor in debtors {
    if is_listed[i] { shops.push(debtor) }
  }

  Revisits { shops, outlooks: promise.outlooks }
}

// A district that can get its prices from a market, by its position in the plan.
data Dependent { district: Size, is_local: Bool }

// The outlooks that the list has to keep, and what each market means to them.
type Promise {
  outlooks: List<Outlook>,
  dependents: Map<Text, List<Dependent>>,  // by market
  gaps: Set<(Text, Text)>,  // the market and the item of each gap that names a market
}

fn Promise.new(policy: Plan, coverage: Coverage) -> Promise {
  var promise = Promise { outlooks: [], dependents: Map(), gaps: Set() }
  for i, district in policy.districts {
    outlook = coverage.outlook(policy, district)
    promise.gaps.extend(outlook.gaps.filter_map(gap => (try gap.market, gap.item)))
    promise.outlooks.push(outlook)

    for market in district.markets {
      promise.dependents.get_or_insert(market.name, [])
        .push(Dependent { district: i, is_local: true })
    }

    for nearby in district.nearby.filter(nearby => nearby.km <= policy.rules.max_borrow_km) {
      promise.dependents.get_or_insert(nearby.market, [])
        .push(Dependent { district: i, is_local: false })
    }
  }

  promise
}

// Returns whether any outlook has changed, now that this shop has been removed from a coverage that
// kept the promise. Working them all out again for each shop would take too long, so this looks
// only at what one shop can change: a gap's count, and the medians that needed it.
fn Promise.is_broken_without(self, debtor: Debtor, policy: Plan, coverage: Coverage) -> Bool {
  market = debtor.shop.market
  if debtor.debts.any(debt => @gaps.has((market, policy.basket[debt.item].name))) { return true }

  one_short = policy.rules.min_shops - 1
  lost = debtor.debts.filter(
    debt => outlooks.shops_in(coverage.all_shops[debt.item], market) == one_short
  )
  lost_to_compare = debtor.debts.filter(
    debt => debt.is_compared
      and outlooks.shops_in(coverage.same_shops[debt.item], market) == one_short
  )
  if lost.is_empty() and lost_to_compare.is_empty() { return false }

  @dependents[market].any(dependent => {
    dependent.is_harmed(lost, policy, coverage.all_shops)
      or (@outlooks[dependent.district].real_change
        and dependent.is_harmed(lost_to_compare, policy, coverage.same_shops))
  })
}

// Returns whether the district loses its total or gets a worse gap, now that the market has lost
// its medians for these items. Until then, none of them was missing, and all were local if the
// market is the district's own.
fn Dependent.is_harmed(self, lost: [Debt], policy: Plan, by_item: [ShopCounts]) -> Bool {
  district = policy.districts[@district]
  sources = lost.map(debt => outlooks.source(policy.rules, district, by_item[debt.item]))
  if sources.has(:missing) { return true }
  @is_local and sources.has(:borrowed) and not outlooks.has_total(policy.rules, district, by_item)
}
