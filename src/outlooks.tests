import ./samples { SamplePlan, SampleRules, Visit, district_with, usual_range }

// Irbid has the markets B and A, and can borrow from C but not D. Badia can only borrow from A.
fn sample_plan(max_borrowed_percent: Int = 50) -> SamplePlan {
  SamplePlan {
    items: ["rice", "sugar"],
    range: usual_range,
    districts: [
      district_with("Irbid", ["B", "A"], nearby: [("D", 51), ("C", 50)]),
      district_with("Mafraq", ["C", "D"]),
      district_with("Badia", [], nearby: [("A", 10)]),
    ],
    rules: SampleRules { max_borrowed_percent },
  }
}

// Shops that are numbered from 1 price the item.
fn priced(month: Int, market: Str, item: Str, shops: Int) -> List<Visit> {
  List.filled_by(shops, i => Visit { month, market, item, shop: "{i + 1}" })
}

// Returns a district's outlook if every shop gives what it owes.
fn outlook_of(district: Size, visits: [Visit], sample: SamplePlan = sample_plan()) -> Outlook {
  report = samples.report_on(sample, visits)
  var coverage = Coverage(report)
  for debtor in debts.debtors(report) { coverage.add(debtor) }
  coverage.outlook(report.policy, report.policy.districts[district])
}

test "shops that were seen last month give a total and a real change, and new ones just a total" {
  (month, real_change) = each((11, true), (12, false))
  expect outlook_of(0, priced(11, "A", "rice", 3) + priced(month, "B", "sugar", 3))
    == Outlook { name: "Irbid", total: true, real_change, gaps: [] }
}

test "a disputed shop counts toward a total but not a real change, whether or not it owes" {
  visits = priced(11, "A", "rice", 3)
    + priced(11, "A", "sugar", 3)
    + priced(12, "A", "rice", each(0, 1))
    + [Visit { month: 11, day: 20, fils: 399 }]
  expect outlook_of(0, visits)
    == Outlook { name: "Irbid", total: true, real_change: false, gaps: [] }
}

test "a borrowed item is a gap only if there's no total" {
  visits = priced(11, "A", "rice", 3) + priced(11, "C", "sugar", 3)
  expect outlook_of(0, visits)
    == Outlook { name: "Irbid", total: true, real_change: true, gaps: [] }
  expect outlook_of(0, visits, sample_plan(49)) == Outlook {
    name: "Irbid",
    total: false,
    real_change: false,
    gaps: [Gap { item: "sugar", source: :borrowed, market: "B", more_shops: 3 }],
  }
}

test "a gap names the district's own market with the most shops, or the first listed on a tie" {
  (in_b, in_a, market, more_shops) = each((1, 2, "A", 1), (2, 2, "B", 1), (1, 0, "B", 2))
  visits = priced(12, "A", "rice", 3)
    + priced(11, "A", "sugar", in_a)
    + priced(12, "B", "sugar", in_b)
    + priced(12, "D", "sugar", 3)
  expect outlook_of(0, visits).gaps
    == [Gap { item: "sugar", source: :missing, market: "{market}", more_shops }]
}

test "a district with no markets has gaps with no market, and can't borrow what was borrowed" {
  expect outlook_of(2, priced(11, "C", "rice", 3) + priced(11, "A", "sugar", 3)).gaps == [
    Gap { item: "rice", source: :missing, market: none, more_shops: none },
    Gap { item: "sugar", source: :borrowed, market: none, more_shops: none },
  ]
}
