// Removes repeat visits and likely unit mistakes from one item's prices for one month.
import time
import ./medians
import ./money { Price }
import ./plan { Factor, PriceRange }
import ./pricing { ShopPrice }
import ./surveys { Survey }

// A code only means something within one survey and one market. If both surveys visit a shop, it
// goes by our own code.
pub data Shop { survey: Survey, market: Text, code: Text }

// One shop's price on one visit, converted to the size that the item is priced per.
pub data Quote { survey: Survey, id: Text, date: time.Date, shop: Shop, price: Price }

pub fn Quote.shop_price(self) -> ShopPrice { ShopPrice { market: @shop.market, price: @price } }

// The one quote that counts for each shop.
pub type ByShop = Map<Shop, Quote>

// One item's quotes for a month, sorted out. The last five fields say how, for the claims.
pub type Cleaned {
  pub readonly kept: ByShop = Map(),
  pub readonly duplicates: List<Quote> = [],
  pub readonly mistakes: List<Quote> = [],
  pub readonly quotes: ProofOnly<List<Quote>> = proof_only([]),
  pub readonly factor: ProofOnly<Factor>,
  pub readonly range: ProofOnly<PriceRange?>,
  votes: ProofOnly<ByShop> = proof_only(Map()),
  usual: ProofOnly<(Price, Price)> = proof_only((1, 1)),
}
  // The usual prices are the middle ones, where each shop votes with its best quote.
  claim is_best_of_each_shop(@votes, @quotes)
  claim @quotes.is_empty()
    or medians.are_middle(@usual.0, @usual.1, @votes.entry_list().map(vote => vote.value.price))

  // The mistakes are just the quotes that are outside the range, or with no range, far from those.
  claim @mistakes == @quotes.filter(quote => not is_believed(quote.price, @range, @usual, @factor))

  // Every shop that has any other quote keeps the best of them.
  claim is_best_of_each_shop(
    @kept,
    @quotes.filter(quote => is_believed(quote.price, @range, @usual, @factor)),
  )

  // Any quote that's neither kept nor a mistake is listed as a duplicate, and no mistake is.
  claim every quote in @quotes {
    @kept.get(quote.shop) == quote or @duplicates.has(quote) or @mistakes.has(quote)
  }
  claim every quote in @duplicates {
    @quotes.has(quote) and is_believed(quote.price, @range, @usual, @factor)
  }

pub spec fn is_near(price: Int, other: Int, factor: Int) -> Bool {
  price < other * factor and other < price * factor
}

spec fn is_believed(price: Int, range: PriceRange?, usual: (Price, Price), factor: Int) -> Bool {
  if range is some(plausible) { return plausible.min <= price <= plausible.max }
  is_near(price, usual.0, factor) and is_near(price, usual.1, factor)
}

// The later visit wins, then our own survey, and then the cheaper package.
pub spec fn supersedes(quote: Quote, other: Quote) -> Bool {
  if quote.date != other.date { return quote.date > other.date }
  if quote.survey != other.survey { return quote.survey == :own }
  quote.price < other.price
}

spec fn is_best_of_each_shop(best: ByShop, quotes: [Quote]) -> Bool {
  (every shop, quote in best { quote.shop == shop and quotes.has(quote) })
    and every quote in quotes {
      best.get(quote.shop) is some(winner) and not supersedes(quote, winner)
    }
}

pub fn clean(quotes: [Quote], factor: Factor, range: PriceRange? = none) -> Cleaned {
  claim result.quotes == quotes and result.factor == factor and result.range == range

  // Every quote is accounted for, and the one that's kept for a shop is that shop's own.
  claim result.kept.size + result.duplicates.size + result.mistakes.size == quotes.size
  claim every shop, quote in result.kept { quote.shop == shop and quotes.has(quote) }

  // A quote only gives way to one from the same shop in the same market.
  claim every quote in result.duplicates {
    result.kept.get(quote.shop) is some(winner) and winner.shop.market == quote.shop.market
  }

  // No price outside the range is used, and other shops never make one inside it a mistake.
  claim if range is some(ends) {
    (every _, quote in result.kept { ends.min <= quote.price <= ends.max })
      and every quote in quotes {
        if ends.min <= quote.price <= ends.max {
          result.kept.has(quote.shop) and not result.mistakes.has(quote)
        }
      }
  }

  // With no range, prices in two different units are never both believed.
  claim if range is none {
    every _, cheap in result.kept {
      every _, dear in result.kept { dear.price < cheap.price * factor * factor }
    }
  }

  // With no range, if the prices agree with each other, every shop counts.
  claim if range is none and quotes.all(a => quotes.all(b => a.price < b.price * factor)) {
    result.mistakes.is_empty() and quotes.all(quote => result.kept.has(quote.shop))
  }

  if quotes.is_empty() {
    return Cleaned { factor: proof_only(factor), range: proof_only(range) }
  }

  // Each shop has one vote on what's usual, however often it was visited.
  (votes, _) = one_per_shop(quotes)
  usual = medians.middle_two(votes.values().map(quote => quote.price))

  // Mistakes go first, so that a shop whose last visit was mistyped still has its earlier one.
  var plausible = List<Quote>(), mistakes = List<Quote>()
  for quote in quotes {
    is_mistake = match range {
      some(ends) => quote.price < ends.min or quote.price > ends.max
      none => is_far_from(quote.price, usual, factor)
    }

    if is_mistake { mistakes.push(quote) } else { plausible.push(quote) }
  }

  prove plausible == quotes.filter(quote => is_believed(quote.price, range, usual, factor))
  prove mistakes == quotes.filter(quote => not is_believed(quote.price, range, usual, factor))
  prove every quote in mistakes { not is_believed(quote.price, range, usual, factor) }
  prove quotes.any(quote => quote.price == usual.0) and quotes.any(quote => quote.price == usual.1)
  prove if range is none and quotes.all(a => quotes.all(b => a.price < b.price * factor)) {
    quotes.all(quote => is_believed(quote.price, range, usual, factor)) and plausible == quotes
  }

  (kept, duplicates) = one_per_shop(plausible)
  prove every _, quote in kept { is_believed(quote.price, range, usual, factor) }
  Cleaned {
    kept,
    duplicates,
    mistakes,
    quotes: proof_only(quotes),
    factor: proof_only(factor),
    range: proof_only(range),
    votes: proof_only(votes),
    usual: proof_only(usual),
  }
}

// A price has to be near both of the middle prices, and not just their mean. If half of the shops
// are a thousand times too high, the mean is too, and only the mistakes would be near it.
fn is_far_from(price: Price, middle: (Price, Price), factor: Factor) -> Bool {
  (low, high) = middle
  price >= low * factor or price * factor <= high
}

// Returns the shops that fell back on an earlier price, when the one that they passed over as a
// mistake is near to what counts for them in the other month.
pub fn Cleaned.disputed_by(self, other_month: Cleaned, factor: Factor) -> Set<Shop> {
  claim every shop: Shop { result.has(shop) == @is_disputed(shop, other_month, factor) }

  var shops = Set<Shop>()
  for done, mistake in @mistakes {
    invariant every shop: Shop {
      shops.has(shop) == any earlier in @mistakes[..done] {
        earlier.shop == shop and @disputes(earlier, other_month, factor)
      }
    }

    prove not is_believed(mistake.price, @range, @usual, @factor)
    prove if @kept.get(mistake.shop) is some(fallback) {
      is_believed(fallback.price, @range, @usual, @factor) and fallback.price != mistake.price
    }

    if @kept.get(mistake.shop) is some(fallback)
        and other_month.kept.get(mistake.shop) is some(believed)
        and mistake.is_better_than(fallback)
        and not is_far_from(mistake.price, (believed.price, believed.price), factor) {
      shops.add(mistake.shop)
    }
  }

  shops
}

pub spec fn Cleaned.is_disputed(self, shop: Shop, other_month: Cleaned, factor: Int) -> Bool {
  any mistake in @mistakes {
    mistake.shop == shop and @disputes(mistake, other_month, factor)
  }
}

spec fn Cleaned.disputes(self, mistake: Quote, other_month: Cleaned, factor: Int) -> Bool {
  @kept.get(mistake.shop) is some(fallback)
    and other_month.kept.get(mistake.shop) is some(believed)
    and supersedes(mistake, fallback)
    and is_near(mistake.price, believed.price, factor)
}

// Returns each shop's best quote, and all the others.
fn one_per_shop(quotes: [Quote]) -> (ByShop, List<Quote>) {
  claim result.0.size + result.1.size == quotes.size
  claim is_best_of_each_shop(result.0, quotes)
  claim every quote in quotes { result.0.get(quote.shop) == quote or result.1.has(quote) }
  claim every quote in result.1 { quotes.has(quote) }

  var best = Map<Shop, Quote>(), others = List<Quote>()
  for quote in quotes {
    if best.get(quote.shop) is some(earlier) {
      if not quote.is_better_than(earlier) {
        others.push(quote)
        continue
      }

      others.push(earlier)
    }

    best[quote.shop] = quote
  }

  (best, others)
}

// The later visit wins, then our own survey, and then the cheaper package. The id settles what's
// left, so that the order of a survey's pages doesn't matter.
fn Quote.is_better_than(self, other: Quote) -> Bool {
  (@date, @survey == :own, -@price, @id[..])
    > (other.date, other.survey == :own, -other.price, other.id[..])
}
