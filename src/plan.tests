const sample = `
  {
    "household_sizes": [1, 5],
    "basket": [
      {"name": "rice", "also_called": ["Rice", "Medium rice"], "priced_per": "1 kg", "per_person": "3 kg"},
      {"name": "gas", "priced_per": "12.5 kg", "per_household": "25 kg"}
    ],
    "districts": [
      {"name": "Irbid", "markets": [{"name": "Ramtha"}]},
      {"name": "Mafraq", "markets": [{"name": "Zaatari"}], "nearby": [{"market": "Ramtha", "km": 45}]}
    ],
    "same_shops": [{"own": "Z1", "partner": "P1"}, {"own": "Z2", "partner": "P2"}]
  }
  `

// Returns why the sample is refused after an edit.
fn refusal(from: Str, to: Str) -> Text {
  _ = decode(sample.replace(from, to)) catch e { return e.message }
  "accepted"
}

test "a plan is read, with the default rules" {
  plan = decode(sample)
  expect plan.basket[1].per_household == Amount { measure: :weight, thousandths: 25_000 }
  expect plan.districts[1].nearby == [Nearby { market: "Ramtha", km: 45 }]
  expect plan.rules
    == Rules { min_shops: 3, unit_mistake_factor: 4, max_borrow_km: 50, max_borrowed_percent: 25 }
}

test "a name can only mean one thing" {
  expect refusal("[1, 5]", "[5, 5]") == `the household size "5" is listed twice`
  expect refusal("Medium rice", " GAS") == `the item "gas" is listed twice`
  expect refusal("Mafraq", "irbid") == `the district "irbid" is listed twice`
  expect refusal("Zaatari", "ramtha") == `the market "ramtha" is listed twice`
  expect refusal("P2", "p1") == `the partner's shop "p1" is listed twice`
}

test "a name or a code in other digits, or with an invisible mark, is the same one" {
  expect refusal("P2", each("P١", "P۱", "P1\u{200f}")) == `the partner's shop "p1" is listed twice`
  expect refusal("Mafraq", "\u{feff}Irbid") == `the district "irbid" is listed twice`
}

test "a name or a code can't be blank, or only invisible marks" {
  expect refusal(each("Medium rice", "Z1"), each(" ", "\u{200f}")).contains("can't be blank")
}

test "the characters next to those digits and marks still count" {
  c = each(
    "\u{61b}",
    "\u{65f}",
    "\u{66a}",
    "\u{6ef}",
    "\u{6fa}",
    "\u{2010}",
    "\u{202f}",
    "\u{206a}",
  )
  expect key("A{c}B") == "a{c}b"
}

// Returns why the sample is refused if both of its pairs have the partner's P1, in these markets.
fn refusal_of_repeat(first: Str?, second: Str?) -> Text {
  fields = [first, second].map(market => market.map(name => ", \"market\": \"{name}\"") else "")
  refusal(
    `"P1"}, {"own": "Z2", "partner": "P2"`,
    "\"P1\"{fields[0]}\}, \{\"own\": \"Z2\", \"partner\": \"p1\"{fields[1]}",
  )
}

test "a partner's code is in several pairs only if each names a different market" {
  twice = `the partner's shop "p1" is listed twice`
  expect refusal_of_repeat("Ramtha", "Zaatari") == "accepted"
  expect refusal_of_repeat("Ramtha", "Ramtha") == twice
  expect refusal_of_repeat("Ramtha", none) == twice
  expect refusal_of_repeat(none, "Ramtha") == twice
}

test "one of our own shops can have two of the partner's codes" {
  expect refusal("Z2", "Z1") == "accepted"
}

test "a pair's market is written exactly as its name is" {
  name = each("Zarqa", "ramtha", "Irbid")
  expect refusal(`"P1"`, "\"P1\", \"market\": \"{name}\"")
    == "\"{name}\" is in same_shops, but isn't a market's name"
}

test "an item needs a quantity, in the measure that it's priced by" {
  expect refusal(`, "per_person": "3 kg"`, "").contains("needs per_person or per_household")
  expect refusal("3 kg", "0 kg").contains("must be an amount")
  expect refusal("3 kg", "3 l") == "rice is priced per 1 kg, so it can't be 3 l"
  expect refusal("25 kg", "2 pc") == "gas is priced per 12.5 kg, so it can't be 2 pc"
}

fn refusal_of_range(fields: Str) -> Text {
  refusal(`"3 kg"`, "\"3 kg\", \"plausible_fils\": \{{fields}\}")
}

test "a range goes up, in whole fils from 1 to 10,000,000" {
  expect refusal_of_range(each(`"min": 400, "max": 400`, `"min": 1, "max": 10000000`)) == "accepted"
  expect refusal_of_range(
    each(
      `"min": 401, "max": 400`,
      `"min": 0, "max": 400`,
      `"min": -1, "max": 400`,
      `"min": 1, "max": 10000001`,
      `"min": 1, "max": 99999999999999999999`,
      `"min": 0.5, "max": 400`,
      `"min": "1", "max": 400`,
      `"min": 400`,
      `"min": 1, "max": 400, "usual": 9`,
    )
  ).contains("plausible_fils")
}

test "a nearby market has to be another district's" {
  name = each("Zaatari", "Amman")
  expect refusal(`"market": "Ramtha"`, "\"market\": \"{name}\"")
    == "\"{name}\" is near Mafraq, but isn't another district's market"
}

test "if one district has households, they all need it" {
  (having, lacking) = each(("Irbid", "Mafraq"), ("Mafraq", "Irbid"))
  expect refusal("{having}\"", "{having}\", \"households\": 300")
    == "{lacking} needs households, since another district has it"
}

fn refusal_of_households(number: Str) -> Text {
  refusal(`"markets"`, "\"households\": {number}, \"markets\"")
}

test "households is a whole number from 1 to 10,000,000" {
  expect refusal_of_households(each("1", "10000000", "null")) == "accepted"
  expect refusal_of_households(each("0", "-1", "10000001", "99999999999999999999", "1.5", `"300"`))
    .contains("households")
}

test "a misspelled field or a number out of range is refused" {
  expect refusal("same_shops", "same_shop").contains("same_shop")
  expect refusal("[1, 5]", each("[]", "[0]", "[31]")).contains("household_sizes")
  expect refusal("45", "-1").contains("km")
}
