import ./plan { SameShop }
import ./samples { SamplePlan, Visit, district_with, usual_range }

// Market B is listed first, and our own 4 is the partner's P9.
fn debtors_after(visits: [Visit]) -> List<Debtor> {
  sample = SamplePlan {
    items: ["rice", "sugar"],
    range: usual_range,
    districts: [district_with("Irbid", ["B", "A"])],
    same_shops: [SameShop { own: "4", partner: "P9" }],
  }

  debtors(samples.report_on(sample, visits))
}

fn owed(visits: [Visit]) -> List<Debt> { debtors_after(visits).flat_map(debtor => debtor.debts) }

fn november() -> Visit { Visit { month: 11 } }
fn december() -> Visit { Visit { month: 12 } }

fn refused_visit() -> Visit {
  (package, fils) = each(("1 kg", 399), ("1 kg", 6001), ("1 kg", 10_000_001), ("1 bag", 1000))
  Visit { month: 12, package, fils }
}

test "a shop owes what it priced last month, until it has a kept price" {
  expect owed([november()]) == [Debt { item_index: 0, is_compared: true }]
  expect owed([november(), december(), Visit { ..refused_visit(), day: 20 }]) == []
}

test "a shop owes what was refused this month, and not what was refused last month" {
  refused = refused_visit()
  expect owed([refused]) == [Debt { item_index: 0, is_compared: false }]
  expect owed([november(), refused]) == [Debt { item_index: 0, is_compared: true }]
  expect owed([Visit { ..refused, month: 11 }]) == []
}

test "a shop doesn't owe an item that it had no price for this month" {
  none_left = Visit { month: 12, day: each(1, 20), package: each("1 kg", "1 bag"), fils: 0 }
  expect owed([november(), refused_visit(), none_left]) == []
  expect owed([november(), Visit { ..none_left, month: 11 }]).size == 1
  expect owed([november(), Visit { ..none_left, item: "sugar" }]).size == 1
  expect owed([november(), Visit { ..none_left, market: "B" }]).size == 1
}

test "an owed price isn't compared if a later one last month was set aside, and was near it" {
  (day, fils, is_compared) = each((20, 6001, false), (1, 6001, true), (20, 20_000, true))
  expect owed([Visit { month: 11, fils: 5000 }, Visit { month: 11, day, fils }])
    == [Debt { item_index: 0, is_compared }]
}

test "a paired shop owes once, under our own code, with its items in the basket's order" {
  visits = [
    Visit { month: 11, shop: "4", item: "sugar" },
    Visit { month: 12, survey: :partner, shop: "P9", package: "1 bag" },
  ]
  expect debtors_after(visits) == [
    Debtor {
      shop: Shop { survey: :own, market: "A", code: "4" },
      debts: [
        Debt { item_index: 0, is_compared: false },
        Debt { item_index: 1, is_compared: true },
      ],
    },
  ]
}

test "shops go by the plan's markets, then our own survey first, then by code as text" {
  visits = [
    Visit { month: 11, survey: :partner, shop: "1" },
    Visit { month: 11, shop: " R١" },
    Visit { month: 11, shop: "2" },
    Visit { month: 11, shop: "10" },
    Visit { month: 11, survey: :partner, market: "B", shop: "9" },
  ]
  shops = debtors_after(visits).map(debtor => debtor.shop)
  expect shops.map(shop => "{shop.market} {shop.survey} {shop.code}")
    == ["B partner 9", "A own 10", "A own 2", "A own r1", "A partner 1"]
}
