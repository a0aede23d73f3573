// Works out one item's price in each market, and from those its price in a district.
import ./medians
import ./money { Price }
import ./plan { District, Km, Name, Nearby, ShopCount }

// One shop's price, with nothing else about the visit.
pub data ShopPrice { market: Text, price: Price }

pub data MarketMedian { price: Price, shops: Size }

// The field is private, so that a price can only get in here from its own market's shops. That's
// what keeps a borrowed price from being borrowed again.
pub type MarketMedians {
  by_market: Map<Text, MarketMedian>,
  pub readonly shops: ProofOnly<List<ShopPrice>>,
  pub readonly min_shops: ProofOnly<ShopCount>,
}
  claim every market: Text {
    @by_market.has(market) == has_median(@shops, market, @min_shops)
  }
  claim every market, median in @by_market {
    median.price == median_in(@shops, market) and median.shops == shops_in(@shops, market).size
  }

// A local price is from those of the district's markets that have a median.
pub type Source = local(markets: Set<Name>) | borrowed(Nearby)

// Which kind of source a price has, or would have, with no markets named.
pub type SourceKind = local | borrowed | missing

pub data DistrictPrice { price: Price, source: Source, shops: Int }

// A market with too few shops has no median.
pub fn market_medians(shops: [ShopPrice], min_shops: ShopCount) -> MarketMedians {
  claim result.shops == shops and result.min_shops == min_shops
  claim every market: Text {
    result.has(market) == (shops_in(shops, market).size >= min_shops)
  }

  claim every market, median in result.by_market {
    is_median(median.price, shops_in(shops, market).map(shop => shop.price))
  }

  var by_market = Map<Text, MarketMedian>()
  for market, seen in shops.group_by(shop => shop.market) {
    if seen.size >= min_shops {
      price = medians.median(seen.map(shop => shop.price))
      by_market[market] = MarketMedian { price, shops: seen.size }
    }
  }

  MarketMedians { by_market, shops: proof_only(shops), min_shops: proof_only(min_shops) }
}

spec fn shops_in(shops: [ShopPrice], market: Text) -> [ShopPrice] {
  shops.filter(shop => shop.market == market)
}

pub spec fn has_median(shops: [ShopPrice], market: Text, min_shops: Int) -> Bool {
  shops_in(shops, market).size >= min_shops
}

spec fn median_in(shops: [ShopPrice], market: Text) -> Price {
  medians.median_of(shops_in(shops, market).map(shop => shop.price))
}

// What a district's price has to be, given the shops' prices. It only speaks of a market's own
// shops, so a borrowed price was never borrowed before.
pub spec fn is_district_price(
  price: DistrictPrice?,
  district: District,
  shops: [ShopPrice],
  min_shops: Int,
  max_km: Int,
) -> Bool {
  opaque

  local = district.markets.filter(market => has_median(shops, market.name, min_shops))
  lenders = district.nearby.filter(
    nearby => nearby.km <= max_km and has_median(shops, nearby.market, min_shops)
  )

  // A price is only missing if there's nowhere to borrow it from.
  found = price else return local.is_empty() and lenders.is_empty()
  match found.source {
    // It's labeled local just when one of the district's own markets has a median.
    :local(markets) => not local.is_empty()
      and district.markets.all(
        market => markets.has(market.name) == has_median(shops, market.name, min_shops)
      )
      and found.price == medians.median_of(local.map(market => median_in(shops, market.name)))
      and found.shops == local.sum(market => shops_in(shops, market.name).size)
    // A borrowed price is the median of the market that its label names, and none is nearer.
    :borrowed(lender) => local.is_empty()
      and lenders.has(lender)
      and lenders.all(other => other.km >= lender.km)
      and found.price == median_in(shops, lender.market)
      and found.shops == shops_in(shops, lender.market).size
  }
}

spec fn is_median(middle: Int, prices: [Price]) -> Bool {
  2 * prices.count(price => price < middle) <= prices.size
    and 2 * prices.count(price => price > middle) <= prices.size
}

fn MarketMedians.has(self, market: Str) -> Bool { @by_market.has(market) }

// Returns the median of the district's own markets' medians, so that a market doesn't count for
// more because more of its shops were visited. If there are none, it borrows.
pub fn MarketMedians.price_in(self, district: District, max_km: Km) -> DistrictPrice? {
  claim is_district_price(result, district, @shops, @min_shops, max_km)

  local = district.markets.filter_map(market => @by_market.get(market.name))
  spec with_medians = district.markets.filter(market => has_median(@shops, market.name, @min_shops))
  prove local == with_medians.map(market => @by_market[market.name])
  prove local.map(median => median.price)
    == with_medians.map(market => median_in(@shops, market.name))
  prove local.sum(median => median.shops)
    == with_medians.sum(market => shops_in(@shops, market.name).size)
  if not local.is_empty() {
    price = medians.median(local.map(median => median.price))
    shops = Int.of(local.sum(median => i128(median.shops)))
      else panic("a shop is in one market, so there are no more shops than records")
    markets = district.markets.filter(market => @has(market.name)).map(market => market.name)
    return DistrictPrice { price, source: :local(Set.of(markets)), shops }
  }

  lenders = district.nearby.filter(nearby => nearby.km <= max_km and @has(nearby.market))
  lender = try lenders.min_by(nearby => nearby.km)
  median = @by_market[lender.market]
  DistrictPrice { price: median.price, source: :borrowed(lender), shops: median.shops }
}
