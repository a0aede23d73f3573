// What a reader should know before relying on a month's figures.
import ./intake { Month }
import ./money
import ./plan { Plan }
import ./surveys { Survey }

// Returns a sentence for each warning. A LogLine quotes and escapes the names in it, so the same
// sentence is safe on standard error and in the report.
pub fn about(assembled: Month, policy: Plan) -> List<LogLine> {
  proved require assembled.by_item.size == policy.basket.size

  month = assembled.month
  var warnings = List<LogLine>()

  // A survey that has changed its names or its format would otherwise drop out quietly.
  for survey in Survey.all {
    if assembled.used_from(survey) == 0 {
      warnings.push("no price from the {survey} survey was used for {month}")
    }
  }

  if unknown_markets(assembled) is some(warning) { warnings.push(warning) }

  for i, item in policy.basket {
    if assembled.by_item[i].kept.any((_, quote) => quote.price < money.min_accurate_price) {
      warnings.push(
        "rounding may overstate the cost of {item.name} for {month}, so give it a larger priced_per"
      )
    }
  }

  warnings + many_mistakes(assembled, policy)
}

// So many mistakes in one market may be a real shortage, or the only prices that are right.
fn many_mistakes(assembled: Month, policy: Plan) -> List<LogLine> {
  // Every record may be a mistake, so this borrows each shop's names rather than copying them.
  var mistaken = Map<(Size, Str), Set<(Survey, Str)>>()
  for row in assembled.set_aside {
    if row.reason == :unit_mistake and row.subject is :price(shop, item_index) {
      mistaken.get_or_insert((item_index, shop.market), Set()).add((shop.survey, shop.code))
    }
  }

  var warnings = List<LogLine>()
  markets = policy.districts.flat_map(district => district.markets)
  for i, item in policy.basket {
    for market in markets {
      shops = mistaken.get((i, market.name))?.size else 0
      if shops >= policy.rules.min_shops {
        warnings.push(
          "{shops} of the shops in {market.name} had a price for {item.name} set aside as a likely unit mistake for {assembled.month}"
        )
      }
    }
  }

  warnings
}

// A market that a survey spells in another way would otherwise drop out quietly.
fn unknown_markets(assembled: Month) -> LogLine? {
  var records = Map<Text, Int>()
  for row in assembled.set_aside {
    if row.subject is :market(key) { records.increment(key) }
  }

  if records.is_empty() { return none }
  var warning: LogLine = "records for {assembled.month} were set aside as from an unknown market"
  for i, market in records.keys().sorted() {
    warning.add(if i == 0 { ":" } else { "," })

    // Without a word between them, a number would be shown on the wrong side of an Arabic name.
    noun: LogLine = if records[market] == 1 { "record" } else { "records" }
    warning.add(" {market} with {records[market]} {noun}")
  }

  warning
}
