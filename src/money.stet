// Jordanian money, counted in fils. A dinar is 1,000 fils.
//
// A part of a fils is always rounded up, so nothing that a household needs can come to zero.
import ./amounts { Thousandths }

// A price is never zero. The top, 10,000 dinars, keeps every cost within an Int.
pub type Price = Int where 1 <= it <= 10_000_000

pub type Dinars = Decimal(3)

// Returns what `wanted` costs, if `size` costs `price`.
pub fn cost_of(wanted: Int, price: Price, size: Thousandths) -> Int {
  proved require 1 <= wanted <= 10_000_000_000

  // It's the exact cost, rounded up by less than a fils.
  claim (result - 1) * size < price * wanted <= result * size
  claim 1 <= result <= price * wanted

  (price * wanted).ceil_div(size)
}

// Converting a price and taking two medians round it up by less than 2 fils in all. From this price
// up, that's about 2% at most. Below it, a large quantity can come out far too dear.
pub const min_accurate_price = 100

// Returns an amount of fils in dinars, such as "1.250".
pub fn dinars(fils: i128) -> Text {
  sign = if fils < 0 { "-" } else { "" }
  "{sign}{(fils / 1000).abs()}.{Int(fils % 1000).abs().zero_pad(3)}"
}
