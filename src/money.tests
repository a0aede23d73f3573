test cost_of {
  1000, 4250, 5000 => 850   // a kilogram from a 5 kg sack
  1000, 1150, 900  => 1278  // 1277.8 is rounded up
  3000, 1150, 1000 => 3450
  1, 1, 1_000_000  => 1  // never zero
}

test dinars {
  1250    => "1.250"
  5       => "0.005"
  -40     => "-0.040"
  123_000 => "123.000"
}

test "dinars are written as a decimal is" (fils: Int) {
  expect dinars(fils) == Dinars.units(fils).text()
}
