import ./amounts { Amount }

fn grams(n: amounts.Thousandths) -> Amount { Amount { measure: :weight, thousandths: n } }

fn sample_basket() -> Basket {
  [
    Item { name: "rice", priced_per: grams(1000), per_person: grams(2500) },
    Item { name: "gas", priced_per: grams(12_500), per_household: grams(25_000) },
    Item { name: "soap", priced_per: grams(100), per_person: grams(50), per_household: grams(200) },
    Item { name: "salt", priced_per: grams(1000), per_person: grams(1) },
  ]
}

fn local(price: money.Price) -> DistrictPrice? {
  DistrictPrice { price, source: :local(Set.of(["Irbid"])), shops: 3 }
}

fn borrowed(price: money.Price) -> DistrictPrice? {
  DistrictPrice { price, source: :borrowed(plan.Nearby { market: "Ramtha", km: 9 }), shops: 3 }
}

test "each item is rounded up to a whole fils, and the total is their sum" {
  prices: Prices = [local(1001), local(7000), local(250), local(200)]
  expect bill(sample_basket(), prices, 1, 25)
    == Bill { people: 1, costs: [2503, 14_000, 625, 1], total: 17_129 }
  expect bill(sample_basket(), prices, 6, 25)
    == Bill { people: 6, costs: [15_015, 14_000, 1250, 2], total: 30_267 }
}

test "a missing item keeps its line, and takes away the total" {
  prices: Prices = [local(1000), local(7000), local(250), none]
  expect bill(sample_basket(), prices, 1, 100)
    == Bill { people: 1, costs: [2500, 14_000, 625, none], total: none }
  expect why_no_total(prices, 100) == :missing(1)
}

test "the limit on borrowed prices can be reached, but not passed" {
  prices: Prices = [borrowed(1000), local(7000), local(250), local(200)]
  expect bill(sample_basket(), prices, 1, 25).total == 17_126
  expect bill(sample_basket(), prices, 1, 24).total is none
  expect why_no_total(prices, 24) == :too_many_borrowed(1)
}

test "the largest basket at the highest prices doesn't overflow" {
  most = grams(100_000_000)
  item = Item { name: "gold", priced_per: grams(1), per_person: most, per_household: most }
  expect bill(List.filled(250, item), List.filled(250, local(10_000_000)), 30, 0).total
    == 7_750_000_000_000_000_000
}
