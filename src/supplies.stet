// Says whether some districts can spare a shop, as one shop after another is taken away.
//
// Working out every outlook again for each shop would take too long. So this keeps count of the
// medians that each district can use, and only looks at those that the shop would take with it.
import ./outlooks { ShopCounts }
import ./plan { District, Rules }
import ./pricing { SourceKind }

// How many markets could give one district a price for one item.
data Medians { own: Size, nearby: Size }

fn Medians.source(self) -> SourceKind {
  if @own > 0 { :local } else if @nearby > 0 { :borrowed } else { :missing }
}

fn Medians.less_one(self, is_own: Bool) -> Medians {
  if is_own {
    Medians { ..self, own: one_fewer(@own) }
  } else {
    Medians { ..self, nearby: one_fewer(@nearby) }
  }
}

fn one_fewer(count: Size) -> Size {
  Size.of(count - 1) else panic("a shop or a median is only taken away if it was counted")
}

// A district that can use a market's medians, by its position.
data User { district: Size, is_own: Bool }

pub type Supply {
  rules: Rules,
  shops: List<ShopCounts>,       // by item
  medians: List<List<Medians>>,  // by district, and then by item
  users: Map<Text, List<User>>,  // by market
}
  claim every district in @medians { district.size == @shops.size }
  claim every _, users in @users { users.all(user => user.district < @medians.size) }

pub spec fn Supply.basket_size(self) -> Int { @shops.size }

pub fn Supply.new(rules: Rules, districts: [District], shops: [ShopCounts]) -> Supply {
  claim result.basket_size() == shops.size

  var medians = List<List<Medians>>(), users = Map<Text, List<User>>()
  for i, district in districts {
    own = district.markets.map(market => market.name)
    nearby =
      district.nearby.filter(other => other.km <= rules.max_borrow_km).map(other => other.market)
    for market in own {
      users.get_or_insert(market, []).push(User { district: i, is_own: true })
    }

    for market in nearby {
      users.get_or_insert(market, []).push(User { district: i, is_own: false })
    }

    medians.push(shops.map(counts => Medians {
      own: own.count(market => outlooks.has_median(rules, counts, market)),
      nearby: nearby.count(market => outlooks.has_median(rules, counts, market)),
    }))
  }

  Supply { rules, shops, medians, users }
}

// Takes a shop's market, and the items that it prices. Without it, each district has to keep its
// total, or if it has none, the source of every price.
pub fn Supply.can_spare(self, market: Str, item_indexes: [Size]) -> Bool {
  proved require item_indexes.all(item_index => item_index < @basket_size())

  lost = @lost_medians(market, item_indexes)
  if lost.is_empty() { return true }
  users = @users.get(market) else return true
  users.all(user => {
    medians = @medians[user.district]
    if lost.all(i => medians[i].less_one(user.is_own).source() == medians[i].source()) {
      return true
    }

    var sources = medians.map(each_item => each_item.source())
    for i in lost { sources[i] = medians[i].less_one(user.is_own).source() }
    outlooks.give_total(@rules, sources)
  })
}

pub fn Supply.remove(edit self, market: Str, item_indexes: [Size]) {
  proved require item_indexes.all(item_index => item_index < @basket_size())

  claim @basket_size() == (old self).basket_size()

  if @users.get(market) is some(users) {
    for item_index in @lost_medians(market, item_indexes) {
      for user in users {
        edit medians = @medians[user.district][item_index]
        medians = medians.less_one(user.is_own)
      }
    }
  }

  for item_index in item_indexes {
    @shops[item_index][market] = one_fewer(outlooks.shops_in(@shops[item_index], market))
  }
}

// Returns the items for which the market has only just enough shops.
fn Supply.lost_medians(self, market: Str, item_indexes: [Size]) -> List<Size> {
  proved require item_indexes.all(item_index => item_index < @basket_size())

  item_indexes.filter(i => outlooks.shops_in(@shops[i], market) == @rules.min_shops)
}
