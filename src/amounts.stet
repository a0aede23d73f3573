// Package sizes and basket quantities, such as "900 g", "6 x 1.5 l" and "30 pieces".

// Amounts can only be compared within one measure, since a liter of oil doesn't weigh a kilogram.
pub table Measure | symbol: Str {
  weight          | "kg"
  volume          | "l"
  count           | "pc"
}

// Thousandths of a kilogram, a liter or a piece. The top, 100,000 whole ones, is several water
// tankers, and keeps every cost within an Int.
pub type Thousandths = Int where 1 <= it <= 100_000_000

pub data Amount { measure: Measure, thousandths: Thousandths }

pub type Number = Decimal(3)

// Returns how much one of the named unit is.
fn unit_named(name: Str) -> Amount? {
  match name {
    "g" | "gram" | "grams" => Amount { measure: :weight, thousandths: 1 }
    "kg" | "kilo" | "kilos" => Amount { measure: :weight, thousandths: 1000 }
    "ml" => Amount { measure: :volume, thousandths: 1 }
    "l" | "liter" | "liters" | "litre" | "litres" => Amount { measure: :volume, thousandths: 1000 }
    "m3" => Amount { measure: :volume, thousandths: 1_000_000 }
    "pc" | "pcs" | "piece" | "pieces" => Amount { measure: :count, thousandths: 1000 }
    "dozen" => Amount { measure: :count, thousandths: 12_000 }
    else => none
  }
}

const number_chars = ascii_set("0123456789.")

// Reads "[PACKS x] NUMBER UNIT". Returns none for anything else, and for an amount that's zero, too
// large or finer than a thousandth. A comma is refused, since "1,500 g" can be read in two ways.
pub fn parse(text: Str) -> Amount? {
  lower = text.lower_ascii()
  (before, after) = lower.cut('x')
  packs = if after is none { 1 } else { try before.trim().parse_digits(10) }
  pack = (after else before).trim()

  unit_start = pack.skip(0, number_chars)
  number = try Number.read(pack[..unit_start])
  unit = try unit_named(pack[unit_start..].trim())

  millionths = try (try number.units.checked_mul(unit.thousandths)).checked_mul(packs)
  if millionths % 1000 != 0 { return none }
  Amount { measure: unit.measure, thousandths: try Thousandths.of(millionths / 1000) }
}

pub Amount is Shown {
  fn text(self) -> Text {
    "{Number.units(@thousandths).text().without_trailing_zeros()} {@measure.symbol}"
  }
}

pub Amount is FromText {
  misfit = "must be an amount such as 900 g, 1.5 l or 30 pieces"

  fn read(text: Str) -> Amount? { parse(text) }
}
