import ./plan { Market }

// Returns the medians of markets whose shops charge these prices, if a median takes three shops.
fn medians_of(markets: [(Str, List<Price>)]) -> MarketMedians {
  var shops = List<ShopPrice>()
  for (market, prices) in markets {
    for price in prices { shops.push(ShopPrice { market, price }) }
  }

  market_medians(shops, 3)
}

fn district(markets: [Str], nearby: [(Str, Km)] = []) -> District {
  District {
    name: "Mafraq",
    markets: markets.map(name => Market { name: "{name}" }),
    nearby: nearby.map(((market, km)) => Nearby { market: "{market}", km }),
  }
}

test "each market counts once, however many of its shops were visited" {
  seen = medians_of([("a", [700, 700, 700, 700, 700, 700, 700]), ("b", [890, 900, 990])])
  expect seen.price_in(district(["a", "b"]), 50)
    == DistrictPrice { price: 800, source: :local(Set.of(["a", "b"])), shops: 10 }
}

test "a market with too few shops is left out, and a local price beats a nearby one" {
  seen = medians_of([("a", [100, 100]), ("b", [890, 900, 990]), ("c", [500, 500, 500])])
  expect seen.price_in(district(["a", "b"], [("c", 0)]), 50)
    == DistrictPrice { price: 900, source: :local(Set.of(["b"])), shops: 3 }
}

test "a gap is filled from the nearest market that has a median, or the first listed in a tie" {
  seen = medians_of([("thin", [1, 1]), ("far", [7, 7, 7]), ("b", [8, 8, 8]), ("a", [9, 9, 9])])
  expect seen.price_in(district([], [("far", 40), ("thin", 5), ("a", 20), ("b", 20)]), 50)
    == DistrictPrice { price: 9, source: :borrowed(Nearby { market: "a", km: 20 }), shops: 3 }
}

test "a market can be at the greatest distance, but not beyond it" {
  seen = medians_of([("a", [9, 9, 9])])
  expect seen.price_in(district([], [("a", 50)]), 50)?.price == 9
  expect seen.price_in(district([], [("a", 51)]), 50) is none
}

test "a district that borrowed a price can't lend it" {
  seen = medians_of([("a", [9, 9, 9])])
  expect seen.price_in(district(["b"], [("a", 10)]), 50)?.price == 9
  expect seen.price_in(district(["c"], [("b", 10)]), 50) is none
}
