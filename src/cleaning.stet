// Removes repeat visits and likely unit mistakes from one item's prices for one month.
import time
import ./medians
import ./money { Price }
import ./plan { Factor }
import ./pricing { ShopPrice }
import ./surveys { Survey }

// One shop's price on one visit, converted to the size that the item is priced per.
pub data Quote { survey: Survey, id: Text, date: time.Date, market: Text, shop: Text, price: Price }

pub fn Quote.shop_price(self) -> ShopPrice { ShopPrice { market: @market, price: @price } }

// The one quote that counts for each shop.
pub type ByShop = Map<Text, Quote>

pub data Cleaned { kept: ByShop, duplicates: List<Quote>, mistakes: List<Quote> }

pub fn clean(quotes: [Quote], factor: Factor) -> Cleaned {
  // Every quote is accounted for, and the one that's kept for a shop is that shop's own.
  claim result.kept.size + result.duplicates.size + result.mistakes.size == quotes.size
  claim every shop, quote in result.kept { quote.shop == shop and quotes.has(quote) }

  // Prices in two different units are never both believed.
  claim every _, cheap in result.kept {
    every _, dear in result.kept { dear.price < cheap.price * factor * factor }
  }

  if quotes.is_empty() { return Cleaned { kept: Map(), duplicates: [], mistakes: [] } }

  // Each shop has one vote on what's usual, however often it was visited.
  (votes, _) = one_per_shop(quotes)
  usual = medians.middle_two(votes.values().map(quote => quote.price))

  // Mistakes go first, so that a shop whose last visit was mistyped still has its earlier one.
  var plausible = List<Quote>(), mistakes = List<Quote>()
  for quote in quotes {
    if is_unit_mistake(quote.price, usual, factor) {
      mistakes.push(quote)
    } else {
      plausible.push(quote)
    }
  }

  (kept, duplicates) = one_per_shop(plausible)
  Cleaned { kept, duplicates, mistakes }
}

// A price has to be near both of the middle prices, and not just their mean. If half of the shops
// are a thousand times too high, the mean is too, and only the mistakes would be near it.
fn is_unit_mistake(price: Price, middle: (Price, Price), factor: Factor) -> Bool {
  (low, high) = middle
  price >= low * factor or price * factor <= high
}

// Returns the shops that fell back on an earlier price, when the one that they passed over as a
// mistake is near to what counts for them in the other month.
pub fn Cleaned.disputed_by(self, other_month: Cleaned, factor: Factor) -> Set<Text> {
  var shops = Set<Text>()
  for mistake in @mistakes {
    if @kept.get(mistake.shop) is some(fallback)
        and other_month.kept.get(mistake.shop) is some(believed)
        and mistake.is_better_than(fallback)
        and not is_unit_mistake(mistake.price, (believed.price, believed.price), factor) {
      shops.add(mistake.shop)
    }
  }

  shops
}

// Returns each shop's best quote, and all the others.
fn one_per_shop(quotes: [Quote]) -> (ByShop, List<Quote>) {
  claim result.0.size + result.1.size == quotes.size
  claim every shop, quote in result.0 { quote.shop == shop and quotes.has(quote) }
  claim every quote in quotes { result.0.has(quote.shop) }

  var best = Map<Text, Quote>(), others = List<Quote>()
  for quote in quotes {
    if best.get(quote.shop) is some(earlier) {
      if not quote.is_better_than(earlier) {
        others.push(quote)
        continue
      }

      others.push(earlier)
    }

    best[quote.shop] = quote
  }

  (best, others)
}

// The later visit wins, then our own survey, and then the cheaper package. The id settles what's
// left, so that the order of a survey's pages doesn't matter.
fn Quote.is_better_than(self, other: Quote) -> Bool {
  (@date, @survey == :own, -@price, @id[..])
    > (other.date, other.survey == :own, -other.price, other.id[..])
}
