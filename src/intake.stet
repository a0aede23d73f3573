// Turns a month's rows from both surveys into clean quotes, and says why each other row isn't one.
import time
import ./amounts
import ./cleaning { Cleaned, Quote, Shop }
import ./money { Price }
import ./plan { Item, Plan }
import ./surveys { Row, Survey }

pub table Reason | label: Str {
  duplicate      | "duplicate visit"
  unit_mistake   | "likely unit mistake"
  no_price       | "no price"
  unusable_size  | "unusable package size"
  not_in_basket  | "not in the basket"
  unknown_market | "unknown market"
  other_month    | "dated in another month"
  unreadable     | "unreadable"
}

// The `detail` of an unknown market is its name, as the survey wrote it.
pub data SetAside { survey: Survey, id: Text, reason: Reason, detail: Text }

// A shop, and the position in the basket of an item that it was asked about.
pub data ShopItem { shop: Shop, position: Size }

pub data Month {
  month: time.YearMonth,
  by_item: List<Cleaned>,  // in the basket's order
  set_aside: List<SetAside>,
  mistaken: Set<ShopItem>,  // where a price was set aside as a likely unit mistake, by any rule
  unsized: Set<ShopItem>,   // where one was set aside for its package size
  unpriced: Set<ShopItem>,  // where a record had no price
}

pub fn assemble(policy: Plan, month: time.YearMonth, rows: [Row]) -> Month {
  // Every row is either used or set aside.
  claim result.by_item.sum(cleaned => cleaned.kept.size) + result.set_aside.size == rows.size
  claim result.by_item.size == policy.basket.size and result.month == month

  // Each item is cleaned by the plan's factor and its own range, from just the rows that price it.
  claim every position, cleaned in result.by_item {
    cleaned.quotes == quotes_for(position, policy, month, rows)
      and cleaned.factor == policy.rules.unit_mistake_factor
      and cleaned.range == policy.basket[position].plausible_fils
  }

  // A row that gives no quote is listed, and so is each quote that isn't kept, with its reason.
  claim every row in rows {
    read_as(row, policy, month) is not none
      or result.set_aside.any(entry => entry.survey == row.survey and entry.id == row.id)
  }

  claim every cleaned in result.by_item {
    are_listed(cleaned.duplicates, :duplicate, result.set_aside)
      and are_listed(cleaned.mistakes, :unit_mistake, result.set_aside)
  }

  names = Names.new(policy)
  var quotes = List.filled(policy.basket.size, List<Quote>()), set_aside = List<SetAside>()
  var mistaken = Set<ShopItem>(), unsized = Set<ShopItem>(), unpriced = Set<ShopItem>()
  for done, row in rows {
    invariant quotes.sum(seen => seen.size) + set_aside.size == done
    invariant every earlier in rows[..done] {
      read_as(earlier, policy, month) is not none
        or set_aside.any(entry => entry.survey == earlier.survey and entry.id == earlier.id)
    }

    invariant every position, seen in quotes {
      seen == quotes_for(position, policy, month, rows[..done])
    }

    (position, quote) = quote_from(
      row, month, policy.basket, names,
    ) catch Refusal { reason, detail, source } {
      set_aside.push(SetAside { survey: row.survey, id: row.id, reason, detail })
      if source is some(known) {
        if reason == :unit_mistake { mistaken.add(known) }
        if reason == :unusable_size { unsized.add(known) }
        if reason == :no_price { unpriced.add(known) }
      }

      continue
    }

    quotes[position].push(quote)
  }

  spec refused = set_aside
  var by_item = List<Cleaned>()
  for position, item in policy.basket {
    invariant by_item.sum(cleaned => cleaned.kept.size)
        + quotes[position..].sum(seen => seen.size)
        + set_aside.size
      == rows.size
    invariant by_item.size == position
    invariant refused.is_prefix_of(set_aside)
    invariant every cleaned in by_item {
      are_listed(cleaned.duplicates, :duplicate, set_aside)
        and are_listed(cleaned.mistakes, :unit_mistake, set_aside)
    }

    invariant every i, cleaned in by_item {
      cleaned.quotes == quotes[i]
        and cleaned.factor == policy.rules.unit_mistake_factor
        and cleaned.range == policy.basket[i].plausible_fils
    }

    cleaned =
      cleaning.clean(quotes[position], policy.rules.unit_mistake_factor, item.plausible_fils)
    set_aside.append(cleaned.duplicates.map(quote => left_out(quote, item, :duplicate)))
    set_aside.append(cleaned.mistakes.map(quote => left_out(quote, item, :unit_mistake)))
    mistaken.extend(cleaned.mistakes.map(quote => ShopItem { shop: quote.shop, position }))
    by_item.push(cleaned)
  }

  Month { month, by_item, set_aside, mistaken, unsized, unpriced }
}

spec fn are_listed(quotes: [Quote], reason: Reason, set_aside: [SetAside]) -> Bool {
  every quote in quotes {
    set_aside.any(
      entry => entry.survey == quote.survey and entry.id == quote.id and entry.reason == reason
    )
  }
}

fn left_out(quote: Quote, item: Item, reason: Reason) -> SetAside {
  detail = "{item.name} in {quote.shop.market} at {money.dinars(quote.price)} per {item.priced_per}"
  SetAside { survey: quote.survey, id: quote.id, reason, detail }
}

// Returns how many of a survey's rows were used.
pub fn Month.used_from(self, survey: Survey) -> Int {
  var used = 0
  for cleaned in @by_item {
    for _, quote in cleaned.kept {
      if quote.survey == survey { used += 1 }
    }
  }

  used
}

// There's a source if the row's shop and item are known, and its price is what's refused.
data Refusal { reason: Reason, detail: Text, source: ShopItem? = none }

fn refuse(reason: Reason, detail: Str) -> Refusal { Refusal { reason, detail } }

// Returns the item's position in the basket, and the row's price for it.
fn quote_from(row: Row, month: time.YearMonth, basket: [Item], names: Names) -> (Size, Quote) {
  proved require every _, position in names.items { position < basket.size }

  claim if succeeds { reading(row, month, basket, names) == result }
  claim if fails { reading(row, month, basket, names) is none }

  record = match row.content {
    :record(record) => record
    :unreadable(why) => fail refuse(:unreadable, why)
  }

  if record.date.year_month() != month { fail refuse(:other_month, "{record.date}") }
  position = names.items.get(plan.key(record.item)) else fail refuse(:not_in_basket, record.item)
  market =
    names.markets.get(plan.key(record.market)) else fail refuse(:unknown_market, record.market)
  shop =
    names.shop(row.survey, market, record.shop) else fail refuse(:unreadable, "the shop is blank")
  price = converted_price(record, basket[position]) catch refusal {
    fail Refusal { ..refusal, source: ShopItem { shop, position } }
  }

  (position, Quote { survey: row.survey, id: row.id, date: record.date, shop, price })
}

// The item and the quote that a row gives. It takes the matching of names and the reading of
// package sizes from the code, so those are only tested.
spec fn reading(row: Row, month: time.YearMonth, basket: [Item], names: Names) -> (Size, Quote)? {
  opaque

  :record(record) = row.content else return none
  if record.date.year != month.year or record.date.month != month.month { return none }
  position = try names.items.get(plan.key(record.item))
  market = try names.markets.get(plan.key(record.market))
  shop = try names.shop(row.survey, market, record.shop)
  price = try price_for(try basket.get(position), record)
  (position, Quote { survey: row.survey, id: row.id, date: record.date, shop, price })
}

pub spec fn read_as(row: Row, policy: Plan, month: time.YearMonth) -> (Size, Quote)? {
  reading(row, month, policy.basket, Names.new(policy))
}

// The quotes that the rows give for the item at this position in the basket.
pub spec fn quotes_for(position: Int, policy: Plan, month: time.YearMonth, rows: [Row]) -> [Quote] {
  rows.filter_map(row => {
    if read_as(row, policy, month) is some((at, quote)) and at == position { quote } else { none }
  })
}

// Returns the record's price for the size that the item is priced per.
fn converted_price(record: surveys.Record, item: Item) -> Price {
  // A price is accepted just when it can be converted, and the same amount of the item then costs
  // the same at both prices, to within the fils that it's rounded up by.
  claim succeeds == (price_for(item, record) is not none)
  claim if succeeds { price_for(item, record) == result }
  claim if succeeds {
    record.fils is some(paid)
      and amounts.parse(record.package) is some(size)
      and size.measure == item.priced_per.measure
      and (result - 1) * size.thousandths
        < paid * item.priced_per.thousandths
        <= result * size.thousandths
  }

  // Enumerators write 0 for an item that's out of stock.
  fils = record.fils else 0
  if fils <= 0 { fail refuse(:no_price, "{item.name} in {record.market}") }

  size = comparable_size(record.package, item) else {
    detail = "{record.package} of {item.name}, which is priced per {item.priced_per}"
    fail refuse(:unusable_size, detail)
  }

  if Price.of(fils) is some(paid) {
    converted = money.cost_of(item.priced_per.thousandths, paid, size.thousandths)
    if Price.of(converted) is some(price) { return price }
  }

  fail refuse(:unit_mistake, "{item.name} in {record.market} at {money.dinars(fils)} per {size}")
}

spec fn price_for(item: Item, record: surveys.Record) -> Price? {
  paid = try record.fils
  size = try amounts.parse(record.package)
  price = (paid * item.priced_per.thousandths).ceil_div(size.thousandths)
  if size.measure == item.priced_per.measure
      and 1 <= paid <= 10_000_000
      and 1 <= price <= 10_000_000 {
    price
  } else {
    none
  }
}

fn comparable_size(package: Str, item: Item) -> amounts.Amount? {
  size = try amounts.parse(package)
  if size.measure == item.priced_per.measure { size } else { none }
}

// What the surveys' names mean, by their keys.
type Names {
  items: Map<Text, Size>,
  markets: Map<Text, Text>,
  own_codes: Map<(Text?, Text), Text>,  // by a pair's market, if it has one, and its partner's code
}

fn Names.new(policy: Plan) -> Names {
  var items = Map<Text, Size>(), markets = Map<Text, Text>()
  for position, item in policy.basket {
    for key in plan.spellings(item.name, item.also_called) { items[key] = position }
  }

  for market in policy.districts.flat_map(district => district.markets) {
    for key in plan.spellings(market.name, market.also_called) { markets[key] = market.name }
  }

  own_codes: Map<(Text?, Text), Text> =
    Map.of(policy.same_shops, pair => ((pair.market, plan.key(pair.partner)), plan.key(pair.own)))
  Names { items, markets, own_codes }
}

// Returns the same shop whichever survey visited it. The surveys number their shops separately, so
// equal codes are different shops unless the plan says otherwise.
fn Names.shop(self, survey: Survey, market: Text, typed_code: Str) -> Shop? {
  code = plan.key(typed_code)
  if code.is_empty() { return none }
  if survey == :partner
      and (@own_codes.get((market, code)) else @own_codes.get((none, code))) is some(own) {
    return Shop { survey: :own, market, code: own }
  }

  Shop { survey, market, code }
}

// The shop that a row is from, whether or not its price can be used.
pub spec fn shop_of(row: Row, policy: Plan) -> Shop? {
  :record(record) = row.content else return none
  names = Names.new(policy)
  names.shop(row.survey, try names.markets.get(plan.key(record.market)), record.shop)
}
