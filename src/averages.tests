import ./samples { SampleDistrict, SamplePlan, SampleRules, Visit, usual_range }

// A district's households, and its price for each item. It has none for an item past the list's
// end.
data Place { households: Households, prices: List<Int> }

// One person needs 3 kg of each item. The districts are named 0, 1 and so on.
fn average_of(items: List<Text>, places: [Place]) -> Average {
  var districts = List<SampleDistrict>(), visits = List<Visit>()
  for at, place in places {
    districts.push(samples.district("{at}", households: place.households))
    for i, fils in place.prices {
      visits.push(Visit { month: 12, market: "{at}", item: items[i], fils })
    }
  }

  sample = SamplePlan { items, range: usual_range, districts, rules: SampleRules { min_shops: 1 } }
  of_districts(samples.report_on(sample, visits)) else panic("the plan has households")
}

test "with no households, there's no average" {
  expect of_districts(samples.report_on(samples.ranged_a, [])) is none
}

test "a district with no total doesn't count, even for the items that it has" {
  places = [
    Place { households: 300, prices: [1000, 800] },
    Place { households: 600, prices: [2000] },
    Place { households: 100, prices: [1400, 1000] },
  ]
  expect average_of(["rice", "sugar"], places) == Average {
    districts: ["0", "2"],
    households: 400,
    planned_households: 1000,
    bills: [Bill { people: 1, costs: [3300, 2550], total: 5850 }],
    borrowed_in: [[], []],
  }
}

test "if no district counts, every item keeps its line and has no cost" {
  expect average_of(["rice", "sugar"], [Place { households: 7, prices: [1000] }]) == Average {
    districts: [],
    households: 0,
    planned_households: 7,
    bills: [Bill { people: 1, costs: [none, none], total: none }],
    borrowed_in: [[], []],
  }
}

test "the items add up to the total, though each rounded up by itself wouldn't" {
  places = [
    Place { households: 9, prices: [1000, 1000, 1000, 1000] },
    Place { households: 1, prices: [1001, 1001, 1001, 1001] },
  ]

  // Each item is exactly 3000.3, and the total is 12,001.2.
  expect average_of(["rice", "sugar", "salt", "tea"], places).bills
    == [Bill { people: 1, costs: [3001, 3000, 3000, 3001], total: 12_002 }]
}

fn district_at(households: Households, cost: Cost) -> District {
  bill = Bill { people: 1, costs: List.filled(250, some(cost)), total: 250 * cost }
  District { name: "A", households, prices: [], bills: [bill] }
}

test "the largest bills and the most households don't overflow" {
  policy = SamplePlan { items: List.filled_by(250, i => "{i}") }.decoded()
  dearest = district_at(10_000_000, max_cost)
  expect average_bill(List.filled(1000, dearest), policy, 0).total == 7_750_000_000_000_000_000
  expect average_bill([dearest, district_at(1, 1)], policy, 0).total == 7_749_999_225_000_077_500
}
