import ./money { Price }

// `low` and `high` are the two prices in the middle, which are the same one if there's an odd
// number.
pub spec fn are_middle(low: Int, high: Int, prices: [Price]) -> Bool {
  2 * prices.count(price => price < low) < prices.size
    and 2 * prices.count(price => price > high) < prices.size
    and 2 * prices.count(price => price <= low) >= prices.size
    and 2 * prices.count(price => price >= high) >= prices.size
}

pub fn middle_two(prices: [Price]) -> (Price, Price) {
  proved require prices.size > 0

  claim prices.has(result.0) and prices.has(result.1) and result.0 <= result.1
  claim are_middle(result.0, result.1, prices)

  sorted = prices.sorted()
  (sorted[(sorted.size - 1) / 2], sorted[sorted.size / 2])
}

// Returns the middle price, or the mean of the middle two, rounded up.
pub fn median(prices: [Price]) -> Price {
  proved require prices.size > 0

  // At most half of the prices are below it, and at most half are above it.
  claim 2 * prices.count(price => price < result) <= prices.size
  claim 2 * prices.count(price => price > result) <= prices.size

  (low, high) = middle_two(prices)
  (low + high + 1) / 2
}

test median {
  [700]                 => 700
  [900, 700, 800]       => 800
  [700, 800, 9_000_000] => 800
  [900, 700, 800, 600]  => 750
  [700, 701]            => 701
  [5, 5, 5, 5]          => 5
}
