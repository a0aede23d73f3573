// The plan file, which holds the agency's policy: the basket, the districts and the rules.
import json { Json }
import unicode
import ./amounts { Amount }
import ./money { Price }

pub type Name = Text where not key(it).is_empty(), "can't be blank"
pub type Km = Int where it >= 0

// The tops of these two keep every total within an Int.
pub type People = Int where 1 <= it <= 30
pub type Basket = List<Item> where 1 <= it.size <= 250, "must have 1 to 250 items"

pub type HouseholdSizes = List<People> where it.size > 0, "can't be empty"
pub type Districts = List<District> where it.size > 0, "can't be empty"
pub type ShopCount = Int where it >= 1
pub type Factor = Int where 2 <= it <= 1000
pub type BorrowLimit = Int where 0 <= it <= 100  // a percentage of the basket's items
pub type Households = Int where 1 <= it <= 10_000_000

// Other modules call a place in the basket an `item_index`, and one in the household sizes a
// `size_index`.
pub data Plan {
  household_sizes: HouseholdSizes,
  rules: Rules = Rules {},
  basket: Basket,
  districts: Districts,
  same_shops: List<SameShop> = [],
}

pub Plan is Json

pub data Rules {
  min_shops: ShopCount = 3,
  unit_mistake_factor: Factor = 4,
  max_borrow_km: Km = 50,
  max_borrowed_percent: BorrowLimit = 25,
}

// Prices are compared for the size `priced_per`. The two quantities are for a month.
pub data Item {
  name: Name,
  also_called: List<Name> = [],
  priced_per: Amount,
  per_person: Amount? = none,
  per_household: Amount? = none,
  plausible_fils: PriceRange? = none,
} where per_person is not none or per_household is not none, "needs per_person or per_household"

// The prices that are believed for an item's `priced_per`, including both ends.
pub data PriceRange { min: Price, max: Price } where min <= max, "min can't be above max"

pub data District {
  name: Name,
  households: Households? = none,  // its weight in the cost for all districts
  markets: List<Market>,
  nearby: List<Nearby> = [],
}

pub data Market { name: Name, also_called: List<Name> = [] }

// A market in another district, from which this one may borrow.
pub data Nearby { market: Name, km: Km }

// A shop that both surveys visit, under each one's code for it. With no market, the pair holds
// within each market.
pub data SameShop { own: Name, partner: Name, market: Name? = none }

pub data Invalid { message: Text }

// Names are typed by many people on many keyboards, so they're compared without case, invisible
// marks or the spaces around them, and with one kind of digit.
pub fn key(name: Str) -> Text {
  if name.is_ascii() { return unicode.name_key(name) }

  // The marks go first, or they'd shield a space from being trimmed.
  var plain = ""
  for c in name.chars {
    match c {
      '\u{660}'..='\u{669}' => plain.add_int(Int(c) - 0x660)  // Arabic
      '\u{6f0}'..='\u{6f9}' => plain.add_int(Int(c) - 0x6f0)  // Persian
      '\u{61c}' | '\u{200b}'..='\u{200f}' | '\u{202a}'..='\u{202e}' => {}
      '\u{2066}'..='\u{2069}' | '\u{feff}' => {}
      else => plain.push_char(c)
    }
  }

  unicode.name_key(plain)
}

pub fn decode(file: [u8]) -> Plan {
  plan = json.decode_strict<Plan>(file) catch e { fail Invalid { message: e.text().unquoted() } }

  markets = plan.districts.flat_map(district => district.markets)
  check_unique("household size", plan.household_sizes.map(size => "{size}"))
  check_unique("item", plan.basket.flat_map(item => spellings(item.name, item.also_called)))
  check_unique("district", plan.districts.map(district => key(district.name)))
  check_unique("market", markets.flat_map(market => spellings(market.name, market.also_called)))
  check_pairs(plan.same_shops, markets)
  check_households(plan.districts)
  for item in plan.basket { check_measures(item) }
  for district in plan.districts { check_nearby(district, markets) }

  plan
}

// Returns the keys by which a survey may refer to an item or a market.
pub fn spellings(name: Str, also_called: [Name]) -> List<Text> {
  var keys = also_called.map(other => key(other))
  keys.push(key(name))
  Set.of(keys).keys()
}

fn check_unique(kind: Str, keys: [Text]) {
  var seen = Set<Text>()
  for name in keys {
    if not seen.add(name) { fail listed_twice(kind, name) }
  }
}

fn listed_twice(kind: Str, name: Str) -> Invalid {
  Invalid { message: "the {kind} \"{name}\" is listed twice" }
}

fn check_pairs(pairs: [SameShop], all_markets: [Market]) {
  for pair in pairs {
    if pair.market is some(name) and not all_markets.any(market => market.name == name) {
      fail Invalid { message: "\"{name}\" is in same_shops, but isn't a market's name" }
    }
  }

  // Only one pair may hold for a code in any market, and one with no market holds in them all.
  for code, with_code in pairs.group_by(pair => key(pair.partner)) {
    named_markets = Set.of(with_code.filter_map(pair => pair.market))
    if with_code.size > 1 and named_markets.size < with_code.size {
      fail listed_twice("partner's shop", code)
    }
  }
}

fn check_households(districts: [District]) {
  lacking = districts.first_where(district => district.households is none) else return
  if districts.any(district => district.households is not none) {
    fail Invalid { message: "{lacking.name} needs households, since another district has it" }
  }
}

fn check_measures(item: Item) {
  for quantity in [item.per_person, item.per_household] {
    if quantity is some(amount) and amount.measure != item.priced_per.measure {
      fail Invalid {
        message: "{item.name} is priced per {item.priced_per}, so it can't be {amount}",
      }
    }
  }
}

fn check_nearby(district: District, all_markets: [Market]) {
  check_unique("nearby market", district.nearby.map(nearby => key(nearby.market)))
  for nearby in district.nearby {
    is_other = all_markets.any(market => market.name == nearby.market)
      and not district.markets.any(market => market.name == nearby.market)
    if not is_other {
      fail Invalid {
        message: "\"{nearby.market}\" is near {district.name}, but isn't another district's market",
      }
    }
  }
}
