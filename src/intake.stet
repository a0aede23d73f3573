// Turns a month's rows from both surveys into clean quotes, and says why each other row isn't one.
import time
import ./amounts
import ./cleaning { Cleaned, Quote, Shop }
import ./money { Price }
import ./plan { Item, Plan }
import ./surveys { Row, Survey }

pub table Reason | label: Str {
  duplicate      | "duplicate visit"
  unit_mistake   | "likely unit mistake"
  no_price       | "no price"
  unusable_size  | "unusable package size"
  not_in_basket  | "not in the basket"
  unknown_market | "unknown market"
  other_month    | "dated in another month"
  unreadable     | "unreadable"
}

// A row that isn't used. `detail` is for people to read, and code goes by the `subject`.
pub data SetAside { survey: Survey, id: Text, reason: Reason, detail: Text, subject: Subject }

// What it is about a row that can't be used.
pub type Subject =
  | whole_row
  | market(key: Text)                    // a market that the plan doesn't know, as it's matched
  | price(shop: Shop, item_index: Size)  // a known shop's price for an item of the basket

pub data Month {
  month: time.YearMonth,
  by_item: List<Cleaned>,  // in the basket's order
  set_aside: List<SetAside>,
}

// Returns how many of a survey's rows were used.
pub fn Month.used_from(self, survey: Survey) -> Int {
  var used = 0
  for cleaned in @by_item {
    for _, quote in cleaned.kept {
      if quote.survey == survey { used += 1 }
    }
  }

  used
}

// Returns, for each item of the basket, the shops that had a price for it set aside for this
// reason.
pub fn Month.shops_set_aside(self, reason: Reason) -> List<Set<Shop>> {
  claim result.size == @by_item.size
  claim every item_index, shops in result {
    every shop: Shop {
      shops.has(shop) == lists_price(@set_aside, shop, item_index, reason)
    }
  }

  var by_item = List.filled(@by_item.size, Set<Shop>())
  for done, entry in @set_aside {
    invariant every item_index, shops in by_item {
      every shop: Shop {
        shops.has(shop) == lists_price(@set_aside[..done], shop, item_index, reason)
      }
    }

    if entry.reason == reason and entry.subject is :price(shop, item_index) {
      edit shops = by_item.get(item_index) else panic("a price is for an item of the basket")
      shops.add(shop)
    }
  }

  by_item
}

pub spec fn lists_price(
  set_aside: [SetAside],
  shop: Shop,
  item_index: Size,
  reason: Reason,
) -> Bool {
  set_aside.any(entry => entry.reason == reason and entry.subject == :price(shop, item_index))
}

// ## Assembling a month

pub fn assemble(policy: Plan, month: time.YearMonth, rows: [Row]) -> Month {
  // Every row is either used or set aside.
  claim result.by_item.sum(cleaned => cleaned.kept.size) + result.set_aside.size == rows.size
  claim result.by_item.size == policy.basket.size and result.month == month

  // Each item is cleaned by the plan's factor and its own range, from just the rows that price it.
  claim every item_index, cleaned in result.by_item {
    cleaned.quotes == quotes_for(item_index, policy, month, rows)
      and cleaned.factor == policy.rules.unit_mistake_factor
      and cleaned.range == policy.basket[item_index].plausible_fils
  }

  // A row that gives no quote is listed, and so is each quote that isn't kept, with its reason.
  claim lists_unquoted(result.set_aside, rows, policy, month)
  claim every cleaned in result.by_item { lists_not_kept(result.set_aside, cleaned) }

  Readings { quotes, unquoted } = read_rows(policy, month, rows)
  by_item = List.filled_by(policy.basket.size, item_index => {
    cleaning.clean(
      quotes[item_index],
      policy.rules.unit_mistake_factor,
      policy.basket[item_index].plausible_fils,
    )
  })

  set_aside = unquoted + not_kept(by_item, policy.basket)
  Month { month, by_item, set_aside }
}

// Each item's quotes, in the basket's order, and the rows that give none.
data Readings { quotes: List<List<Quote>>, unquoted: List<SetAside> }

fn read_rows(policy: Plan, month: time.YearMonth, rows: [Row]) -> Readings {
  claim result.quotes.sum(seen => seen.size) + result.unquoted.size == rows.size
  claim result.quotes.size == policy.basket.size
  claim every item_index, seen in result.quotes {
    seen == quotes_for(item_index, policy, month, rows)
  }

  claim lists_unquoted(result.unquoted, rows, policy, month)

  names = Names.new(policy)
  var quotes = List.filled(policy.basket.size, List<Quote>()), unquoted = List<SetAside>()
  for done, row in rows {
    invariant quotes.sum(seen => seen.size) + unquoted.size == done
    invariant lists_unquoted(unquoted, rows[..done], policy, month)
    invariant every item_index, seen in quotes {
      seen == quotes_for(item_index, policy, month, rows[..done])
    }

    (item_index, quote) = quote_from(row, month, policy.basket, names) catch entry {
      unquoted.push(entry)
      continue
    }

    quotes[item_index].push(quote)
  }

  Readings { quotes, unquoted }
}

// Lists each item's duplicates and then its mistakes.
fn not_kept(by_item: [Cleaned], basket: [Item]) -> List<SetAside> {
  proved require by_item.size == basket.size

  claim result.size == by_item.sum(cleaned => cleaned.duplicates.size + cleaned.mistakes.size)
  claim every cleaned in by_item { lists_not_kept(result, cleaned) }

  var entries = List<SetAside>()
  for item_index, cleaned in by_item {
    invariant entries.size
      == by_item[..item_index].sum(earlier => earlier.duplicates.size + earlier.mistakes.size)
    invariant every earlier in by_item[..item_index] { lists_not_kept(entries, earlier) }

    item = basket[item_index]
    entries.append(unused_quotes(cleaned.duplicates, item, item_index, :duplicate))
    entries.append(unused_quotes(cleaned.mistakes, item, item_index, :unit_mistake))
  }

  entries
}

fn unused_quotes(quotes: [Quote], item: Item, item_index: Size, reason: Reason) -> List<SetAside> {
  priced_per = "{item.priced_per}"
  quotes.map(quote => SetAside {
    survey: quote.survey,
    id: quote.id,
    reason,
    detail: "{item.name} in {quote.shop.market} at {money.dinars(quote.price)} per {priced_per}",
    subject: :price(quote.shop, item_index),
  })
}

spec fn lists_unquoted(
  set_aside: [SetAside],
  rows: [Row],
  policy: Plan,
  month: time.YearMonth,
) -> Bool {
  every row in rows {
    read_as(row, policy, month) is not none
      or set_aside.any(entry => entry.survey == row.survey and entry.id == row.id)
  }
}

spec fn lists_not_kept(set_aside: [SetAside], cleaned: Cleaned) -> Bool {
  are_listed(cleaned.duplicates, :duplicate, set_aside)
    and are_listed(cleaned.mistakes, :unit_mistake, set_aside)
}

spec fn are_listed(quotes: [Quote], reason: Reason, set_aside: [SetAside]) -> Bool {
  every quote in quotes {
    set_aside.any(
      entry => entry.survey == quote.survey and entry.id == quote.id and entry.reason == reason
    )
  }
}

// ## Reading one row

fn unused_row(
  row: Row,
  reason: Reason,
  take detail: Text,
  take subject: Subject = :whole_row,
) -> SetAside {
  SetAside { survey: row.survey, id: row.id, reason, detail, subject }
}

// Returns the item's index in the basket, and the row's price for it.
fn quote_from(row: Row, month: time.YearMonth, basket: [Item], names: Names) -> (Size, Quote) {
  proved require every _, item_index in names.items { item_index < basket.size }

  claim if succeeds { reading(row, month, basket, names) == result }
  claim if fails { reading(row, month, basket, names) is none }

  record = match row.content {
    :record(record) => record
    :unreadable(why) => fail unused_row(row, :unreadable, why)
  }

  if record.date.year_month() != month { fail unused_row(row, :other_month, "{record.date}") }
  item_index =
    names.items.get(plan.key(record.item)) else fail unused_row(row, :not_in_basket, record.item)
  market_key = plan.key(record.market)
  market = names.markets.get(market_key)
    else fail unused_row(row, :unknown_market, record.market, :market(market_key))
  shop = names.shop(row.survey, market, record.shop)
    else fail unused_row(row, :unreadable, "the shop is blank")
  price = converted_price(record, basket[item_index]) catch BadPrice { reason, detail } {
    fail unused_row(row, reason, detail, :price(shop, item_index))
  }

  (item_index, Quote { survey: row.survey, id: row.id, date: record.date, shop, price })
}

// The item and the quote that a row gives. It takes the matching of names and the reading of
// package sizes from the code, so those are only tested.
spec fn reading(row: Row, month: time.YearMonth, basket: [Item], names: Names) -> (Size, Quote)? {
  opaque

  :record(record) = row.content else return none
  if record.date.year != month.year or record.date.month != month.month { return none }
  item_index = try names.items.get(plan.key(record.item))
  market = try names.markets.get(plan.key(record.market))
  shop = try names.shop(row.survey, market, record.shop)
  price = try price_for(try basket.get(item_index), record)
  (item_index, Quote { survey: row.survey, id: row.id, date: record.date, shop, price })
}

pub spec fn read_as(row: Row, policy: Plan, month: time.YearMonth) -> (Size, Quote)? {
  reading(row, month, policy.basket, Names.new(policy))
}

// The quotes that the rows give for the item at this index in the basket.
pub spec fn quotes_for(
  item_index: Int,
  policy: Plan,
  month: time.YearMonth,
  rows: [Row],
) -> [Quote] {
  rows.filter_map(row => {
    if read_as(row, policy, month) is some((at, quote)) and at == item_index { quote } else { none }
  })
}

data BadPrice { reason: Reason, detail: Text }

// Returns the record's price for the size that the item is priced per.
fn converted_price(record: surveys.Record, item: Item) -> Price {
  // A price is accepted just when it can be converted, and the same amount of the item then costs
  // the same at both prices, to within the fils that it's rounded up by.
  claim succeeds == (price_for(item, record) is not none)
  claim if succeeds { price_for(item, record) == result }
  claim if succeeds {
    record.fils is some(paid)
      and amounts.parse(record.package) is some(size)
      and size.measure == item.priced_per.measure
      and (result - 1) * size.thousandths
        < paid * item.priced_per.thousandths
        <= result * size.thousandths
  }

  // Enumerators write 0 for an item that's out of stock.
  fils = record.fils else 0
  if fils <= 0 {
    fail BadPrice { reason: :no_price, detail: "{item.name} in {record.market}" }
  }

  size = comparable_size(record.package, item) else {
    detail = "{record.package} of {item.name}, which is priced per {item.priced_per}"
    fail BadPrice { reason: :unusable_size, detail }
  }

  if Price.of(fils) is some(paid) {
    converted = money.cost_of(item.priced_per.thousandths, paid, size.thousandths)
    if Price.of(converted) is some(price) { return price }
  }

  detail = "{item.name} in {record.market} at {money.dinars(fils)} per {size}"
  fail BadPrice { reason: :unit_mistake, detail }
}

spec fn price_for(item: Item, record: surveys.Record) -> Price? {
  paid = try record.fils
  size = try amounts.parse(record.package)
  price = (paid * item.priced_per.thousandths).ceil_div(size.thousandths)
  if size.measure == item.priced_per.measure
      and 1 <= paid <= 10_000_000
      and 1 <= price <= 10_000_000 {
    price
  } else {
    none
  }
}

fn comparable_size(package: Str, item: Item) -> amounts.Amount? {
  size = try amounts.parse(package)
  if size.measure == item.priced_per.measure { size } else { none }
}

// ## Matching names

// What the surveys' names mean, by their keys.
type Names {
  items: Map<Text, Size>,
  markets: Map<Text, Text>,
  own_codes: Map<(Text?, Text), Text>,  // by a pair's market, if it has one, and its partner's code
}

fn Names.new(policy: Plan) -> Names {
  var items = Map<Text, Size>(), markets = Map<Text, Text>()
  for item_index, item in policy.basket {
    for key in plan.spellings(item.name, item.also_called) { items[key] = item_index }
  }

  for market in policy.districts.flat_map(district => district.markets) {
    for key in plan.spellings(market.name, market.also_called) { markets[key] = market.name }
  }

  own_codes: Map<(Text?, Text), Text> =
    Map.of(policy.same_shops, pair => ((pair.market, plan.key(pair.partner)), plan.key(pair.own)))
  Names { items, markets, own_codes }
}

// Returns the same shop whichever survey visited it. The surveys number their shops separately, so
// equal codes are different shops unless the plan says otherwise.
fn Names.shop(self, survey: Survey, market: Text, typed_code: Str) -> Shop? {
  code = plan.key(typed_code)
  if code.is_empty() { return none }
  if survey == :partner
      and (@own_codes.get((market, code)) else @own_codes.get((none, code))) is some(own) {
    return Shop { survey: :own, market, code: own }
  }

  Shop { survey, market, code }
}

// The shop that a row is from, whether or not its price can be used.
pub spec fn shop_of(row: Row, policy: Plan) -> Shop? {
  :record(record) = row.content else return none
  names = Names.new(policy)
  names.shop(row.survey, try names.markets.get(plan.key(record.market)), record.shop)
}
