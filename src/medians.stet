import ./money { Price }

// `low` and `high` are the two prices in the middle, which are the same one if there's an odd
// number.
pub spec fn are_middle(low: Int, high: Int, prices: [Price]) -> Bool {
  2 * prices.count(price => price < low) < prices.size
    and 2 * prices.count(price => price > high) < prices.size
    and 2 * prices.count(price => price <= low) >= prices.size
    and 2 * prices.count(price => price >= high) >= prices.size
}

pub fn middle_two(prices: [Price]) -> (Price, Price) {
  proved require prices.size > 0

  claim prices.has(result.0) and prices.has(result.1) and result.0 <= result.1
  claim are_middle(result.0, result.1, prices)
  claim (result.0 + result.1).ceil_div(2) == median_of(prices)

  sorted = prices.sorted()
  (sorted[(sorted.size - 1) / 2], sorted[sorted.size / 2])
}

// The middle price, or the mean of the middle two, rounded up. It means nothing for a list that's
// empty, or too long to exist.
pub spec fn median_of(prices: [Price]) -> Price {
  opaque

  if not (1 <= prices.size <= Size.max_items()) { return 1 }
  sorted = prices.sorted()
  middle = sorted.size / 2
  if sorted.size % 2 == 1 {
    sorted[middle]
  } else {
    (sorted[middle - 1] + sorted[middle]).ceil_div(2)
  }
}

pub fn median(prices: [Price]) -> Price {
  proved require prices.size > 0

  claim result == median_of(prices)

  // At most half of the prices are below it, and at most half are above it.
  claim 2 * prices.count(price => price < result) <= prices.size
  claim 2 * prices.count(price => price > result) <= prices.size

  (low, high) = middle_two(prices)
  (low + high + 1) / 2
}

test median {
  [700]                 => 700
  [900, 700, 800]       => 800
  [700, 800, 9_000_000] => 800
  [900, 700, 800, 600]  => 750
  [700, 701]            => 701
  [5, 5, 5, 5]          => 5
}
