// What a reader should know before relying on a month's figures.
import ./intake { Month }
import ./money
import ./plan { Plan }
import ./surveys { Survey }

// Returns a sentence for each warning. A LogLine quotes and escapes the names in it, so the same
// sentence is safe on standard error and in the report.
pub fn about(assembled: Month, policy: Plan) -> List<LogLine> {
  proved require assembled.by_item.size == policy.basket.size

  month = assembled.month
  var warnings = List<LogLine>()

  // A survey that has changed its names or its format would otherwise drop out quietly.
  for survey in Survey.all {
    if assembled.used_from(survey) == 0 {
      warnings.push("no price from the {survey} survey was used for {month}")
    }
  }

  for i, item in policy.basket {
    if assembled.by_item[i].kept.any((_, quote) => quote.price < money.min_accurate_price) {
      warnings.push(
        "rounding may overstate the cost of {item.name} for {month}, so give it a larger priced_per"
      )
    }
  }

  // So many mistakes in one market may be a real shortage, or the only prices that are right.
  var mistaken_shops = Map<(Size, Text), Int>()
  for mistake in assembled.mistaken {
    mistaken_shops.increment((mistake.position, mistake.shop.market))
  }

  markets = policy.districts.flat_map(district => district.markets)
  for i, item in policy.basket {
    for market in markets {
      if mistaken_shops.get((i, market.name)) is some(shops) and shops >= policy.rules.min_shops {
        warnings.push(
          "{shops} of the shops in {market.name} had a price for {item.name} set aside as a likely unit mistake for {month}"
        )
      }
    }
  }

  warnings
}
