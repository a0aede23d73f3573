// This month's cost for all districts: the average of those with a total, weighted by households.
import ./bills { Bill, Cost, Prices, max_cost }
import ./plan { Households, Plan }
import ./reports { Report }

// `districts` and `households` are those that count. There's a bill for each household size.
pub data Average {
  districts: List<Text>,
  households: Int,
  planned_households: Int,
  bills: List<Bill>,
  borrowed_in: List<List<Text>>,  // for each item, the districts that count and borrowed its price
}

// A district's prices and bills for this month, and how many households they stand for.
data District { name: Text, households: Households, prices: Prices, bills: List<Bill> }

// Returns none if the plan doesn't give households.
pub fn of_districts(report: Report) -> Average? {
  claim (result is none) == report.policy.districts.any(district => district.households is none)
  claim if result is some(average) {
    average.fits(report.policy)
      and average.planned_households == districts_in(report).sum(district => district.households)
      and is_average(average, districts_that_count(report), report.policy)
      and labels_borrowing(average, districts_that_count(report))
  }

  policy = report.policy
  if policy.districts.any(district => district.households is none) { return none }
  planned = List.filled_by(policy.districts.size, i => {
    District {
      name: policy.districts[i].name,
      households: policy.districts[i].households else never,
      prices: report.districts[i].all_shops.current.prices,
      bills: report.districts[i].all_shops.current.bills,
    }
  })

  prove identical(planned, districts_in(report))
  prove every i, district in planned {
    report.districts[i].all_shops.current.fits(policy) and district.fits(policy)
  }

  // A district has a total for every household size, or for none.
  counted = planned.filter(district => district.bills[0].total is not none)
  proof filter_same(
    planned,
    district => district.bills[0].total is not none,
    district => district.counts(),
  )
  prove identical(counted, districts_that_count(report))
  prove every district in counted {
    every size_index in 0..policy.household_sizes.size {
      district.has_whole_bill(size_index, policy.basket.size)
    }
  }

  borrowed_in = List.filled_by(policy.basket.size, item_index => borrowers(counted, item_index))
  Average {
    districts: counted.map(district => district.name),
    households: households_in(counted),
    planned_households: households_in(planned),
    bills: List.filled_by(
      policy.household_sizes.size,
      size_index => average_bill(counted, policy, size_index),
    ),
    borrowed_in,
  }
}

fn borrowers(counted: [District], item_index: Size) -> List<Text> {
  proved require every district in counted { item_index < district.prices.size }

  claim result
    == counted.filter(district => district.borrows(item_index)).map(district => district.name)

  counted
    .filter(district => district.prices[item_index]?.source is some(:borrowed(_)))
    .map(district => district.name)
}

fn households_in(districts: [District]) -> Int {
  claim result == districts.sum(district => district.households)

  var sum = 0
  for district in districts {
    sum = sum.checked_add(district.households)
      else panic("a plan that fits in memory has far fewer districts")
  }

  sum
}

fn average_bill(counted: [District], policy: Plan, size_index: Size) -> Bill {
  proved require size_index < policy.household_sizes.size
  proved require every district in counted {
    district.has_whole_bill(size_index, policy.basket.size)
  }

  claim result.people == policy.household_sizes[size_index]
    and result.costs.size == policy.basket.size
  claim is_average_bill(result, counted, size_index)
  claim is_among_totals(result, counted, size_index)

  people = policy.household_sizes[size_index]
  item_count = policy.basket.size
  if counted.is_empty() {
    return Bill { people, costs: List.filled(item_count, none), total: none }
  }

  households = households_in(counted)
  spent = List.filled_by(item_count, item_index => spent_on(counted, size_index, item_index))
  costs = per_household(spent, households)
  proof items_add_up(counted, size_index, item_count)
  prove spent.sum() == spent_in_all(counted, size_index)
  proof sum_bounds(costs, cost => cost, 1, max_cost)
  total = costs.sum()
  proof lies_between(counted, size_index, total)
  Bill { people, costs: costs.map(cost => some(cost)), total }
}

// Returns what an item would cost all the households together, if they were all of one size.
fn spent_on(counted: [District], size_index: Size, item_index: Size) -> i128 {
  proved require counted.sum(district => district.households) <= Int.max_value()
  proved require every district in counted {
    size_index < district.bills.size
      and district.bills[size_index].costs.get(item_index) is some(some(_))
  }

  claim result == spent_on_item(counted, size_index, item_index)
  claim counted.sum(district => district.households)
    <= result
    <= counted.sum(district => district.households) * max_cost

  var spent: i128 = 0
  for district in counted {
    spent += i128(district.households) * (district.bills[size_index].costs[item_index] else never)
  }

  spent
}

// Divides what's spent on each item among the households. If each cost were rounded up by itself,
// they could add up to more than the total. So what one is rounded up by comes off the next.
fn per_household(spent: [i128], households: Int) -> List<Cost> {
  proved require households > 0
  proved require every amount in spent { households <= amount <= households * max_cost }

  claim result.size == spent.size and is_rounded_up(result.sum(), spent.sum(), households)
  claim every i, amount in spent { is_rounded(result[i], amount, households) }

  var costs = List<Cost>(), excess: i128 = 0
  for at, amount in spent {
    invariant 0 <= excess < households and costs.sum() * households == spent[..at].sum() + excess

    due = amount - excess
    cost = (due + households - 1) / households
    excess = cost * households - due
    costs.push(Cost(cost))
  }

  costs
}

// ## What the average has to be

pub spec fn Average.fits(self, policy: Plan) -> Bool {
  @bills.size == policy.household_sizes.size
    and @borrowed_in.size == policy.basket.size
    and every bill in @bills { bill.costs.size == policy.basket.size }
}

spec fn is_average(average: Average, counted: [District], policy: Plan) -> Bool {
  average.districts == counted.map(district => district.name)
    and average.households == counted.sum(district => district.households)
    and average.bills.map(bill => bill.people) == policy.household_sizes
    and every size_index, bill in average.bills {
      is_average_bill(bill, counted, size_index) and is_among_totals(bill, counted, size_index)
    }
}

// Each item names just the districts that count and didn't price it from their own markets.
spec fn labels_borrowing(average: Average, counted: [District]) -> Bool {
  every item_index, names in average.borrowed_in {
    names == counted.filter(district => district.borrows(item_index)).map(district => district.name)
  }
}

spec fn is_average_bill(bill: Bill, counted: [District], size_index: Int) -> Bool {
  if counted.is_empty() {
    return bill.total is none and bill.costs.all(cost => cost is none)
  }

  households = counted.sum(district => district.households)
  bill.total is some(total)
    and is_rounded_up(total, spent_in_all(counted, size_index), households)
    and bills.adds_up(bill)
    and every item_index, line in bill.costs {
      line is some(cost)
        and is_rounded(cost, spent_on_item(counted, size_index, item_index), households)
    }
}

// Nobody is paid by a figure that's below every district's, or above them all.
spec fn is_among_totals(bill: Bill, counted: [District], size_index: Int) -> Bool {
  total = bill.total else return true
  counted.any(district => district.total(size_index) <= total)
    and counted.any(district => district.total(size_index) >= total)
}

spec fn is_rounded_up(fils: Int, spent: Int, households: Int) -> Bool {
  (fils - 1) * households < spent <= fils * households
}

// It's less than a fils from the exact figure, either way.
spec fn is_rounded(fils: Int, spent: Int, households: Int) -> Bool {
  (fils - 1) * households < spent < (fils + 1) * households
}

spec fn spent_in_all(counted: [District], size_index: Int) -> Int {
  counted.sum(district => district.households * district.total(size_index))
}

spec fn spent_on_item(counted: [District], size_index: Int, item_index: Int) -> Int {
  counted.sum(district => district.households * district.cost(size_index, item_index))
}

// It's only used of a plan in which every district has households.
spec fn districts_in(report: Report) -> [District] {
  range_list(0, report.districts.size).map(i => District {
    name: report.districts[i].name,
    households: report.policy.districts[i].households else 1,
    prices: report.districts[i].all_shops.current.prices,
    bills: report.districts[i].all_shops.current.bills,
  })
}

spec fn districts_that_count(report: Report) -> [District] {
  districts_in(report).filter(district => district.counts())
}

spec fn District.fits(self, policy: Plan) -> Bool {
  @prices.size == policy.basket.size
    and @bills.size == policy.household_sizes.size
    and every bill in @bills {
      bill.costs.size == policy.basket.size
        and bills.adds_up(bill)
        and (bill.total is none) == (@bills[0].total is none)
    }
}

spec fn District.counts(self) -> Bool { @bills.any(bill => bill.total is not none) }

spec fn District.borrows(self, item_index: Int) -> Bool {
  @prices.get(item_index) is some(some(found)) and found.source is not :local(_)
}

spec fn District.total(self, size_index: Int) -> Int { @bills.get(size_index)?.total else 0 }

spec fn District.cost(self, size_index: Int, item_index: Int) -> Int {
  bill = @bills.get(size_index) else return 0
  if bill.costs.get(item_index) is some(some(cost)) { cost } else { 0 }
}

spec fn District.has_whole_bill(self, size_index: Int, item_count: Int) -> Bool {
  bill = @bills.get(size_index) else return false
  bill.total is not none and bill.costs.size == item_count and bills.adds_up(bill)
}

// ## Lemmas

proof fn items_add_up(counted: [District], size_index: Int, item_count: Size) {
  require every district in counted { district.has_whole_bill(size_index, item_count) }

  claim range_list(0, item_count).sum(item_index => spent_on_item(counted, size_index, item_index))
    == spent_in_all(counted, size_index)

  item_indexes = range_list(0, item_count)
  prove every district in counted {
    district.households * district.total(size_index)
      == item_indexes.sum(item_index => district.households * district.cost(size_index, item_index))
  } by {
    prove district.total(size_index)
      == item_indexes.sum(item_index => district.cost(size_index, item_index))
    sum_scaled(
      item_indexes,
      district.households,
      item_index => district.cost(size_index, item_index),
      item_index => district.households * district.cost(size_index, item_index),
    )
  }

  sum_by_rows_or_columns(
    counted,
    item_indexes,
    (district, item_index) => district.households * district.cost(size_index, item_index),
    district => district.households * district.total(size_index),
    item_index => spent_on_item(counted, size_index, item_index),
  )
}

proof fn lies_between(counted: [District], size_index: Int, total: Int) {
  claim if counted.all(district => district.total(size_index) > total) {
    spent_in_all(counted, size_index) >= (total + 1) * counted.sum(district => district.households)
  }

  claim if counted.all(district => district.total(size_index) < total) {
    spent_in_all(counted, size_index) <= (total - 1) * counted.sum(district => district.households)
  }
}
