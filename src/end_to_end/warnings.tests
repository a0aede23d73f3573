// The warnings, apart from the one about unit mistakes.
import json
import server/scenarios { Peers, run_command }
import ./fake_surveys { FakeSurveys, Price, add_prices, add_visit }
import ./outputs { printed }
import ../main { with_plan }
import ../plan { Market }
import ../samples {
  SampleDistrict, SamplePlan, SampleRules, Visit, a_and_b, district_with, ranged_a,
}
import ../surveys

with scenarios
with Peers = FakeSurveys {}

table ItemName | text: Str {
  plain        | "rice"
  two_words    | "long rice"
  arabic       | "أرز"
  hostile      | "\"rice\"\n\u{1b}[2J\u{202e}"
}

// Three shops of each survey ask the same in each month, which gives every kind of warning or none.
test "whatever is warned of is in both forms of the report" (name: ItemName, asked: [Price; 4]) {
  for i, month in [11, 12] {
    for shop in 1..=3 {
      visit = Visit { month, shop: "{shop}", item: name.text, fils: asked[i].fils }
      add_visit(visit)
      add_visit(Visit { ..visit, survey: :partner, market: "B", fils: asked[i + 2].fils })
    }
  }

  report = printed(SamplePlan { ..a_and_b, items: [name.text] })
  warnings = report.warnings()
  if asked.all(price => price == :fair) { expect warnings.is_empty() }
  if asked.has(:absent) { expect not warnings.is_empty() }
  expect report.text.exit_code == if report.totals().has(none) { 1 } else { 0 }
  expect not report.text.stdout.contains("\u{1b}")
}

// ## Rounding

// Returns the total that's reported if four shops ask these prices for 1,000 liters, and whether
// there was a warning about rounding.
fn water_total(priced_per: Str, prices: [Int]) -> (Int, Bool) {
  tanker = Visit { month: 12, survey: :partner, item: "water", package: "1 m3" }
  for shop, fils in prices {
    add_visit(Visit { ..tanker, market: "A{shop / 2}", shop: "{shop}", fils })
  }

  water = SamplePlan {
    items: ["water"],
    priced_per,
    per_person: "1 m3",
    districts: [district_with("A", ["A0", "A1"])],
    rules: SampleRules { min_shops: 2 },
  }

  var total = 0, is_warned = false
  with_plan(water.text(), () => {
    result = run_command("plan.json 2026-12 --json")
    report = json.parse(result.stdout)
    total = report.at("districts").item(0).at("current").at("total_fils").item(0).int()
    is_warned = result.stderr.contains("warning: rounding may overstate the cost of water")
  })

  (total, is_warned)
}

test "water that's priced by the liter isn't rounded up by 29% without a warning" {
  (priced_per, fils, expected) = each(
    ("1 l", 3100, (4000, true)),
    ("1 m3", 3100, (3100, false)),
    ("1 l", 99_000, (99_000, true)),
    ("1 l", 100_000, (100_000, false)),
  )
  expect water_total(priced_per, [fils; 4]) == expected
}

type Milliliters = Int where 1 <= it <= 50_000
type Tanker = Int where 3000 <= it <= 9000

test "a cost is within about 2% of what the shops charge, or there's a warning" (
  priced_per: Milliliters,
  prices: [Tanker; 4],
) {
  (total, is_warned) = water_total("{priced_per} ml", prices.map(fils => Int(fils)))

  // With two shops in each of two markets, the exact median is the mean of all four.
  exact_times_four = prices.sum(fils => Int(fils))
  expect 4 * total >= exact_times_four
  expect is_warned or 4 * (total - 1) * 98 <= exact_times_four * 100
}

test "a saved report says that rounding may have inflated it" {
  add_prices(12, "A", [1, 2, 3], fils: 1050)
  add_prices(12, "B", [1, 2, 3], fils: 1050)
  report = printed(SamplePlan { ..a_and_b, priced_per: "1 g" })
  expect report.totals() == [6000, 6000] and report.text.exit_code == 0

  warning = "rounding may overstate the cost of rice for 2026-12"
  expect report.text.stdout.contains(warning) and report.json.stdout.contains(warning)
}

// ## Unknown markets

// The district has the markets إربد, which the surveys may also call by these names, and B.
fn irbid(also_called: List<plan.Name> = []) -> SamplePlan {
  markets = [Market { name: "إربد", also_called }, Market { name: "B" }]
  SamplePlan { ..ranged_a, districts: [SampleDistrict { name: "Irbid", markets }] }
}

fn market_warning(month: Str, markets: Str) -> Text {
  "records for {month} were set aside as from an unknown market: {markets}"
}

test "a market doesn't drop out over a spelling without a warning" {
  add_prices(12, "اربد", [1, 2, 3], fils: 2000)
  add_prices(12, "B", [1, 2, 3])
  add_prices(12, "Zarqa", [1])
  add_visit(Visit { month: 12, survey: :partner, market: " ZARQA " })
  add_visit(Visit { month: 12, survey: :partner, market: "Aqaba", item: "tea" })

  (also_called, total, markets) = each<(List<plan.Name>, Int, Str)>(
    ([], 3000, `zarqa with 2 records, "اربد" with 3 records`),
    (["اربد"], 4500, "zarqa with 2 records"),
  )
  report = printed(irbid(also_called))
  expect report.totals() == [total] and report.text.exit_code == 0
  expect report.warnings_about("unknown market") == [market_warning("2026-12", markets)]
}

// What a survey writes for a market, and how a warning names it if it's unknown. They're in the
// order of their characters, as they're matched.
table Spelling | typed: Str            | named: Str {
  blank        | " \u{200f}"           | `""`
  hostile      | "\u{1b}[2J\n\"b\", c" | `"\x1b[2j\x0a\x22b\x22, c"`
  ten          | "10"                  | "10"
  arabic_ten   | "١٠"                  | "10"
  two          | "2"                   | "2"
  aqaba        | "aqaba"               | "aqaba"
  zarqa        | "Zarqa"               | "zarqa"
  loud_zarqa   | " ZARQA "             | "zarqa"
  no_hamza     | "اربد"                | `"اربد"`
  irbid        | "إربد"                | ""
  small_b      | "b "                  | ""
}

data Sighting { survey: surveys.Survey, is_december: Bool, market: Spelling, is_rice: Bool }

test "every market that the plan doesn't know is named once a month, with its records" (
  sightings: List<Sighting>,
) {
  for seen in sightings {
    month = if seen.is_december { 12 } else { 11 }
    item = if seen.is_rice { "rice" } else { "tea" }
    add_visit(Visit { month, survey: seen.survey, market: seen.market.typed, item })
  }

  names = Set.of(Spelling.all.map(market => "{market.named}")).keys().filter(name => name != "")
  var expected = List<Text>()
  for (month, is_december) in [("2026-12", true), ("2026-11", false)] {
    of_rice = sightings.filter(seen => seen.is_rice and seen.is_december == is_december)
    var markets = List<Text>()
    for name in names {
      count = of_rice.count(seen => seen.market.named == name)
      if count > 0 {
        markets.push("{name} with {count.with_noun("record", "records")}")
      }
    }

    if not markets.is_empty() { expected.push(market_warning(month, markets.join(", "))) }
  }

  expect printed(irbid()).warnings_about("unknown market") == expected
}
