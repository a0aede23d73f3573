// This month's cost for all districts: the average of those with a total, weighted by households.
import ./bills { Bill, Cost, Total }
import ./plan { Households, People }
import ./reports { Report }

// `districts` and `households` are those that count. There's a bill for each household size.
pub data Average {
  districts: List<Text>,
  households: Int,
  planned_households: Int,
  bills: List<Bill>,
}

// A district's bill for one household size, and how many households it stands for.
data Weighted { households: Households, costs: List<Cost>, total: Total }

// Returns none if the plan doesn't give households.
pub fn of_districts(report: Report) -> Average? {
  policy = report.policy
  var households = List<Households>()
  for district in policy.districts { households.push(try district.households) }

  counted = List
    .filled_by(households.size, i => i)
    .filter(i => report.districts[i].all_shops.current.gap is none)
  Average {
    districts: counted.map(i => report.districts[i].name),
    households: sum_of(counted.map(i => households[i])),
    planned_households: sum_of(households),
    bills: List.filled_by(policy.household_sizes.size, size => {
      parts =
        counted.map(i => weighted(report.districts[i].all_shops.current.bills[size], households[i]))
      average_bill(parts, policy.household_sizes[size], policy.basket.size)
    }),
  }
}

fn weighted(bill: Bill, households: Households) -> Weighted {
  Weighted {
    households,
    costs: bill.costs.map(cost => cost else panic("with a total, every item has a cost")),
    total: bill.total else panic("with no gap, there's a total"),
  }
}

fn sum_of(households: [Households]) -> Int {
  var sum = 0
  for count in households {
    sum = sum.checked_add(count) else panic("a plan that fits in memory has far fewer districts")
  }

  sum
}

fn average_bill(parts: [Weighted], people: People, item_count: Size) -> Bill {
  if parts.is_empty() {
    return Bill { people, costs: List.filled(item_count, none), total: none }
  }

  households = sum_of(parts.map(part => part.households))
  spent = List.filled_by(item_count, i => parts.sum(part => i128(part.households) * part.costs[i]))
  costs = per_household(spent, households)
  Bill { people, costs: costs.map(cost => some(cost)), total: costs.sum() }
}

// Divides what's spent on each item among the households. If each cost were rounded up by itself,
// they could add up to more than the total. So what one is rounded up by comes off the next.
fn per_household(spent: [i128], households: Int) -> List<Cost> {
  var costs = List<Cost>(), excess: i128 = 0
  for amount in spent {
    due = amount - excess
    cost = (due + households - 1) / households
    excess = cost * households - due
    costs.push(Cost(cost))
  }

  costs
}
