test parse {
  "5 kg"       => Amount { measure: :weight, thousandths: 5000 }
  "900g"       => Amount { measure: :weight, thousandths: 900 }
  " 12.5 KG "  => Amount { measure: :weight, thousandths: 12_500 }
  "4 x 62.5 g" => Amount { measure: :weight, thousandths: 250 }
  "6X1.5 L"    => Amount { measure: :volume, thousandths: 9000 }
  "750 ml"     => Amount { measure: :volume, thousandths: 750 }
  "100 m3"     => Amount { measure: :volume, thousandths: 100_000_000 }
  "30 pieces"  => Amount { measure: :count, thousandths: 30_000 }
  "2.5 dozen"  => Amount { measure: :count, thousandths: 30_000 }
  "0.5 pc"     => Amount { measure: :count, thousandths: 500 }
}

test "each spelling of a unit means the same" {
  expect parse("2 {each("g", "gram", "grams")}") == Amount { measure: :weight, thousandths: 2 }
  expect parse("2 {each("kg", "kilo", "kilos")}") == Amount { measure: :weight, thousandths: 2000 }
  expect parse("2 {each("l", "liter", "liters", "litre", "litres")}")
    == Amount { measure: :volume, thousandths: 2000 }
  expect parse("2 {each("pc", "pcs", "piece", "pieces")}")
    == Amount { measure: :count, thousandths: 2000 }
}

test "a size that's unclear, empty or out of range is refused, and never guessed" {
  expect parse(each("", "kg", "5", "1 bag", "1 box", "1,500 g", "1.2.3 kg", "x 1 kg", "2 x"))
    is none
  expect parse(each("2 x 3 x 1 l", "1.5 x 2 kg", "٥ kg", "5 كغ")) is none
  expect parse(each("0 kg", "0 x 1 kg", "-1 kg", "0.5 g", "1.0005 kg", "100.001 m3")) is none
  expect parse(each("9000000000000000 m3", "9000000000000000000 x 9 kg")) is none
}

test "an amount reads back from its text" (amount: Amount) { expect parse("{amount}") == amount }
