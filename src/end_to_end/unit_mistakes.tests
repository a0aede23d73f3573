// Which prices are believed.
import server/scenarios { Peers }
import ./fake_surveys {
  Code, DrawnVisit, FakeSurveys, Price, add_prices, add_visit, drawn_pair, numbered,
}
import ./outputs { printed }
import ../samples {
  SamplePlan, SampleRange, SampleRules, Visit, a_and_b, ranged_a_and_b, usual_range,
}

with scenarios
with Peers = FakeSurveys {}

// Most of the shops are recorded in dinars where fils were meant.
fn add_majority_mistake() {
  for month in [11, 12] {
    add_prices(month, "A", numbered(6))
    add_prices(month, "B", numbered(7), fils: 1_000_000)
  }
}

fn add_shortage() {
  for month in [11, 12] {
    add_prices(month, "A", numbered(6))
    add_prices(month, "B", [1, 2, 3])
  }

  add_prices(12, "B", [1, 2, 3], fils: 4200, day: 20)
}

test "with a range, a mistake isn't believed just because most shops share it" {
  add_majority_mistake()
  report = printed(ranged_a_and_b)
  expect report.text.exit_code == 1
  expect report.totals() == [3000, none] and report.real_change(0) == "0, 0.0%"
}

test "with a range, a shortage in one district is a real change" {
  add_shortage()
  report = printed(ranged_a_and_b)
  expect report.text.exit_code == 0
  expect report.totals() == [3000, 12_600] and report.real_change(1) == "9600, 320.0%"
}

test "a range includes its ends, and is for the converted price" {
  for shop, (size, fils) in [(1, 399), (1, 400), (1, 1000), (1, 6000), (5, 30_001)] {
    add_visit(Visit { month: 12, shop: "{shop}", package: "{size} kg", fils })
  }

  report = printed(ranged_a_and_b)
  expect report.mistakes() == ["own v0", "own v4"]
  expect report.totals() == [3000, none] and report.shops() == [3, 0]
  expect not report.warnings().any(warning => warning.contains("A"))
}

test "a package of over 10,000 dinars is a mistake even if its converted price is in range" {
  add_visit(Visit { month: 12, shop: "1", package: "10000 kg", fils: 10_000_000 })
  add_visit(Visit { month: 12, shop: "2", package: "10000 kg", fils: 10_000_001 })
  expect printed(ranged_a_and_b).mistakes() == ["own v1"]
}

test "with a range, a shop that the months disagree about is still left out of the real change" {
  add_prices(11, "A", [1, 2, 3], fils: 5000)
  add_prices(12, "A", [1, 2, 3], fils: 5000)
  (fils, change) = each((6001, "null, null%"), (20_000, "0, 0.0%"))
  add_prices(12, "A", [1], fils: fils, day: 20)
  report = printed(ranged_a_and_b)
  expect report.totals() == [15_000, none] and report.real_change(0) == change
}

test "the report's rules state each range" {
  report = printed(ranged_a_and_b)
  expect report.text.stdout.contains(
    "mistake.\n- For rice, a likely unit mistake is instead any price outside 0.400 to 6.000 per 1 kg.\n- A"
  )

  document = report.document()
  expect document.at("rules").at("plausible_fils").json() == `{"rice":{"min":400,"max":6000}}`
  expect document.at("rules").at("min_shops").int() == 3
}

// These are often on a range's ends, and often many times apart.
type Fils = Int where 1 <= it <= 20

test "with a range, just the prices outside it are mistakes, whatever other shops ask" (
  ends: (Fils, Fils),
  visits: List<(DrawnVisit, Fils)>,
) {
  (low, high) = (min(ends.0, ends.1), max(ends.0, ends.1))
  var outside = Set<Text>(), in_a = Set<Text>(), in_b = Set<Text>()
  for (visit, fils) in visits {
    id = visit.add(fils)
    edit believed = if visit.is_in_a { in_a } else { in_b }
    if low <= fils <= high { believed.add("{visit.survey} {visit.code}") } else { outside.add(id) }
  }

  range = SampleRange { min: low, max: high }
  report = printed(SamplePlan { ..a_and_b, range, rules: SampleRules { min_shops: 1 } })
  expect report.text.exit_code == if in_a.is_empty() or in_b.is_empty() { 1 } else { 0 }
  expect Set.of(report.mistakes()) == outside and report.shops() == [in_a.size, in_b.size]
  for total in report.totals() {
    if total is some(fils) { expect 3 * low <= fils <= 3 * high }
  }
}

// ## The warning about them

fn mistake_warning(shops: Int, market: Str, month: Str) -> Text {
  "{shops} of the shops in {market} had a price for rice set aside as a likely unit mistake for {month}"
}

test "with no range, a shortage that's set aside gets a warning" {
  add_shortage()
  report = printed(a_and_b)
  expect report.text.exit_code == 0
  expect report.totals() == [3000, 3000] and report.real_change(1) == "0, 0.0%"
  expect report.warnings_about("unit mistake") == [mistake_warning(3, "B", "2026-12")]
}

test "with a range, a shortage gets no such warning" {
  add_shortage()
  expect printed(ranged_a_and_b).warnings_about("unit mistake") == []
}

test "a market whose prices are all set aside gets a warning for each month" {
  add_majority_mistake()
  (sample, shops, market) = each((ranged_a_and_b, 7, "B"), (a_and_b, 6, "A"))
  expect printed(sample).warnings_about("unit mistake")
    == [mistake_warning(shops, market, "2026-12"), mistake_warning(shops, market, "2026-11")]
}

test "shops count toward that warning once each, even for a price of over 10,000 dinars" {
  add_prices(12, "A", [1, 2], fils: 1_000_000)
  add_prices(12, "A", [1, 2], fils: 20_000_000, day: 6)
  add_prices(12, "B", [1, 2], fils: 1_000_000)
  add_visit(Visit { month: 12, survey: :partner, market: "B", package: "25 kg", fils: 25_000_000 })
  expect printed(ranged_a_and_b).warnings_about("unit mistake")
    == [mistake_warning(3, "B", "2026-12")]
}

test "there's a warning just when enough of a market's shops had a price set aside as a mistake" (
  has_range: Bool,
  min_shops: Code,
  visits: List<(DrawnVisit, Price)>,
) {
  ids = visits.map(((visit, price)) => visit.add(price.fils))
  report = printed(SamplePlan {
    ..a_and_b,
    range: if has_range { usual_range } else { none },
    same_shops: [drawn_pair],
    rules: SampleRules { min_shops },
  })

  mistakes = report.mistakes()
  var expected = List<Text>()
  for market in ["A", "B"] {
    var shops = Set<Text>()
    for i, (visit, _) in visits {
      if visit.is_in_a == (market == "A") and mistakes.has(ids[i]) {
        shops.add(visit.paired_shop())
      }
    }

    if shops.size >= min_shops {
      expected.push(mistake_warning(shops.size, market, "2026-12"))
    }
  }

  expect report.warnings_about("unit mistake") == expected
}
