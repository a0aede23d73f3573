// These tests run the real main against two fake surveys, on a simulated network and clock.
import json
import server/scenarios {
  Behavior, CommandResult, PeerResponse, Peers, peer_address, run_command, set_peer,
  set_peer_behavior, start_command, write_file,
}
import ./end_to_end/fake_surveys {
  Code, DrawnVisit, FakeSurveys, Price, add_prices, add_visit, drawn_pair, numbered, page_size,
  secrets, urls,
}
import ./end_to_end/outputs { Printed, printed }
import ./plan { Market, SameShop }
import ./samples {
  SampleDistrict, SamplePlan, SampleRange, SampleRules, Visit, district, district_with, usual_range,
}

with scenarios
with Peers = FakeSurveys {}

// ## A small country

// Irbid sells both items. Mafraq has no eggs, and borrows Irbid's. Ruwaished is only near Mafraq.
const small_country = `
  {
    "household_sizes": [1, 5],
    "rules": {"min_shops": 2, "max_borrowed_percent": 50},
    "basket": [
      {"name": "rice", "also_called": ["Medium rice"], "priced_per": "1 kg", "per_person": "2.5 kg"},
      {"name": "eggs", "priced_per": "30 pieces", "per_person": "10 pieces", "per_household": "6 pieces"}
    ],
    "districts": [
      {"name": "Irbid", "markets": [{"name": "Ramtha"}]},
      {"name": "Mafraq", "markets": [{"name": "Zaatari"}], "nearby": [{"market": "Ramtha", "km": 45}]},
      {"name": "Ruwaished", "markets": [{"name": "Karama"}], "nearby": [{"market": "Zaatari", "km": 50}]}
    ],
    "same_shops": [{"own": "R1", "partner": "P1"}]
  }
  `

// Ramtha's cheapest shop isn't visited again, and only one of Zaatari's is.
fn add_november() {
  Peers.add_own("2026-11-04", "Ramtha", "R1", "rice", "1 kg", 800)
  Peers.add_own("2026-11-04", "Ramtha", "R1", "eggs", "30 pc", 3000)
  Peers.add_own("2026-11-04", "Ramtha", "R2", "rice", "1 kg", 1000)
  Peers.add_own("2026-11-04", "Ramtha", "R2", "eggs", "30 pc", 3300)
  Peers.add_own("2026-11-06", "Zaatari", "Z1", "rice", "1 kg", 1100)
  Peers.add_own("2026-11-06", "Zaatari", "Z2", "rice", "1 kg", 900)
  Peers.add_partner("2026-11-30", "Ramtha", "P5", "Medium rice", "1 kg", "0.700")
}

fn add_december() {
  Peers.add_own("2026-12-03", "Ramtha", "R1", "rice", "5 kg", 4500)
  Peers.add_own("2026-12-03", "Ramtha", "R1", "eggs", "30 pc", 3000)
  Peers.add_own("2026-12-03", "Ramtha", "R2", "rice", "1 kg", 1000)
  Peers.add_own("2026-12-03", "Ramtha", "R2", "eggs", "12 pc", 1320)
  Peers.add_own("2026-12-05", "Zaatari", "Z1", "rice", "1 kg", 1100)
  Peers.add_own("2026-12-05", "Zaatari", "Z1", "eggs", "30 pc", 0)
  Peers.add_partner("2026-12-01", "Ramtha", "P1", "Medium rice", "1 kg", "0.700")  // R1, earlier
  Peers.add_partner("2026-12-08", "Ramtha", "P2", "Medium rice", "900 g", "1.350")
  Peers.add_partner("2026-12-08", "Ramtha", "P3", "Medium rice", "1 kg", "950")  // fils, not dinars
  Peers.add_partner("2026-12-09", "Zaatari", "P4", "Medium rice", "2 x 1 kg", "2.402")
  Peers.add_partner("2026-12-09", "Zaatari", "P4", "Tea", "250 g", "1.900")
}

// Runs the scene on a machine that has the command, these settings and the file plan.json.
pub fn with_settings(variables: [Text], plan_text: Str, scene: fn()) {
  lines = variables.map(line => line[..])
  scenarios.run(main, autostart: false, settings: lines, files: [("plan.json", plan_text)], scene)
}

pub fn with_plan(plan_text: Str, scene: fn()) {
  with_settings(urls() + secrets(), plan_text, scene)
}

fn with_small_country(scene: fn()) {
  add_november()
  add_december()
  with_plan(small_country, scene)
}

// ## Tests

const sample_report: Str = embed "../test/golden/report.txt"

test "the report on a small country" {
  with_small_country(() => {
    expect run_command("plan.json 2026-12") == CommandResult { exit_code: 1, stdout: sample_report }
  })
}

test "it exits with 0 if every district has a total" {
  with_small_country(() => {
    for shop in ["K1", "K2"] {
      Peers.add_own("2026-12-20", "Karama", shop, "eggs", "30 pc", 4000)
    }

    expect run_command("plan.json 2026-12").exit_code == 0
  })
}

test "without last month's records there are still totals, but no changes" {
  add_december()
  with_plan(small_country, () => {
    row = run_command("plan.json 2026-12").stdout
      .lines()
      .filter(line => line.starts_with("Irbid"))[1]
    expect row.words().list()[..7] == ["Irbid", "1", "-", "-", "-", "-", "4.180"]
  })
}

test "other shops can't turn a district's unchanged records into a real change" {
  // B's shops set the usual price, so A's 3.900 is a mistake in just one of the months.
  (november, december) = each((900, 1000), (1000, 900))
  for (month, usual) in [(11, november), (12, december)] {
    for shop in 0..5 {
      add_visit(Visit { month, day: 10, market: "B", shop: "{shop} in {month}", fils: usual })
    }

    add_prices(month, "A", [1, 2, 3], day: 1)
    add_prices(month, "A", [1, 2, 3], fils: 3900, day: 20)
  }

  with_plan(SamplePlan { ..a_and_b, per_person: "1 kg" }.text(), () => {
    report = json.parse(run_command("plan.json 2026-12 --json").stdout)
    expect report.at("districts").item(0).at("changes").json()
      == `[{"people":1,"real_fils":null,"real_percent":null,"from_shops_visited_fils":null}]`
  })
}

test "the JSON has the same figures, with nulls for what's missing" {
  with_small_country(() => {
    result = run_command("plan.json 2026-12 --json")
    expect result.exit_code == 1

    report = json.parse(result.stdout)
    irbid = report.at("districts").item(0)
    expect irbid.at("current").at("total_fils").json() == "[4180,18380]"
    expect irbid.at("changes").item(1).json()
      == `{"people":5,"real_fils":625,"real_percent":3.6,"from_shops_visited_fils":1875}`

    ruwaished = report.at("districts").item(2).at("current")
    expect ruwaished.at("total_fils").json() == "[null,null]"
    expect ruwaished.at("no_total_because").text() == "missing"
    expect ruwaished.at("items").item(0).at("borrowed_from").json()
      == `{"market":"Zaatari","km":50}`
    expect ruwaished.at("items").item(1).at("cost_fils").json() == "[null,null]"

    expect report.at("records").item(0).at("set_aside").item(1).json()
      == `{"survey":"partner","id":"5","reason":"not_in_basket","detail":"Tea"}`
  })
}

test "it can list the records that were set aside" {
  listed = """
    Set aside for 2026-12
    own      v11  no price             eggs in Zaatari
    partner  5    not in the basket    Tea
    partner  1    duplicate visit      rice in Ramtha at 0.700 per 1 kg
    partner  3    likely unit mistake  rice in Ramtha at 950.000 per 1 kg
    """
  with_small_country(() => {
    expect run_command("plan.json 2026-12 --set-aside").stdout.contains("\n\n{listed}\n\n")
  })
}

test "a record that can't be read is listed, and changes no figure" {
  with_small_country(() => {
    Peers.own.push(("2026-12", `{"id": "torn"}`))
    Peers.partner.push(("2026-12", `{"id": 99, "date": "yesterday"}`))
    result = run_command("plan.json 2026-12 --set-aside")
    (figures, _) = sample_report.cut_text("Records for")
    expect result.exit_code == 1 and result.stdout.starts_with(figures)

    unreadable = result.stdout.lines().filter(line => line.contains("unreadable"))
    expect unreadable.map(line => line.words().list()[..3].join(" "))
      == ["unreadable 1 1", "own torn unreadable", "partner 99 unreadable"]
  })
}

test "January is compared with December, and a fall has its sign" {
  with_small_country(() => {
    for shop in ["R1", "R2"] {
      Peers.add_own("2027-01-31", "Ramtha", shop, "rice", "1 kg", 850)
      Peers.add_own("2027-01-31", "Ramtha", shop, "eggs", "30 pc", 3150)
    }

    lines = run_command("plan.json 2027-01").stdout.lines()
    expect lines.has("Change since 2026-12, in dinars")
    expect lines.filter(line => line.starts_with("Irbid"))[1].words().list()
      == ["Irbid", "1", "4.180", "-0.125", "-0.250", "-6.2%", "3.805"]
  })
}

test "the largest basket is reported, even when the two parts of its change pull apart" {
  set_time_limit(120s)
  largest = SamplePlan {
    household_sizes: [30],
    items: List.filled_by(250, i => "{i}"),
    priced_per: "1 g",
    per_person: "100000 kg",
    per_household: "100000 kg",
    rules: SampleRules { min_shops: 1, unit_mistake_factor: 1000 },
  }

  // One shop is seen both times, and goes the opposite way from the others.
  (first, second, sign) = each(("10000", "20", "+"), ("20", "10000", "-"))
  for (month, same, others) in [("2026-11", first, second), ("2026-12", second, first)] {
    for item in 0..250 {
      Peers.add_partner("{month}-10", "A", "same", "{item}", "1 g", same)
      for shop in 0..2 {
        Peers.add_partner("{month}-10", "A", "{shop} in {month}", "{item}", "1 g", others)
      }
    }
  }

  with_plan(largest.text(), () => {
    expect run_command("plan.json 2026-12").stdout.contains("  {sign}15469000000000000.000  ")
    expect run_command("plan.json 2026-12 --json").stdout
      .contains("\"from_shops_visited_fils\": {sign.trim_prefix("+")}15469000000000000000\n")
  })
}

test "a survey's text can't send control codes to the terminal" {
  with_small_country(() => {
    Peers.add_own("2026-12-03", "Ramtha", "R1", "\u{1b}[2Jtea", "1 kg", 900)
    listing = run_command("plan.json 2026-12 --set-aside").stdout
    expect listing.contains("[2Jtea") and not listing.contains("\u{1b}")
  })
}

test "a month with no records has no totals, and a warning for each survey" {
  with_small_country(() => {
    result = run_command("plan.json 2025-06")
    expect result.exit_code == 1 and result.stdout.count("MISSING") == 6
    expect result.stderr.contains("no price from the own survey was used for 2025-06")
    expect result.stderr.contains("no price from the partner survey was used for 2025-06")
  })
}

// Returns the total that's reported if four shops ask these prices for 1,000 liters, and whether
// there was a warning about rounding.
fn water_total(priced_per: Str, prices: [Int]) -> (Int, Bool) {
  tanker = Visit { month: 12, survey: :partner, item: "water", package: "1 m3" }
  for shop, fils in prices {
    add_visit(Visit { ..tanker, market: "A{shop / 2}", shop: "{shop}", fils })
  }

  water = SamplePlan {
    items: ["water"],
    priced_per,
    per_person: "1 m3",
    districts: [district_with("A", ["A0", "A1"])],
    rules: SampleRules { min_shops: 2 },
  }

  var total = 0, is_warned = false
  with_plan(water.text(), () => {
    result = run_command("plan.json 2026-12 --json")
    report = json.parse(result.stdout)
    total = report.at("districts").item(0).at("current").at("total_fils").item(0).int()
    is_warned = result.stderr.contains("warning: rounding may overstate the cost of water")
  })

  (total, is_warned)
}

test "water that's priced by the liter isn't rounded up by 29% without a warning" {
  (priced_per, fils, expected) = each(
    ("1 l", 3100, (4000, true)),
    ("1 m3", 3100, (3100, false)),
    ("1 l", 99_000, (99_000, true)),
    ("1 l", 100_000, (100_000, false)),
  )
  expect water_total(priced_per, [fils; 4]) == expected
}

type Milliliters = Int where 1 <= it <= 50_000
type Tanker = Int where 3000 <= it <= 9000

test "a cost is within about 2% of what the shops charge, or there's a warning" (
  priced_per: Milliliters,
  prices: [Tanker; 4],
) {
  (total, is_warned) = water_total("{priced_per} ml", prices.map(fils => Int(fils)))

  // With two shops in each of two markets, the exact median is the mean of all four.
  exact_times_four = prices.sum(fils => Int(fils))
  expect 4 * total >= exact_times_four
  expect is_warned or 4 * (total - 1) * 98 <= exact_times_four * 100
}

test "a wrong month or plan is refused" {
  with_small_country(() => {
    expect run_command("plan.json 2026-13").exit_code == 2
    expect run_command("plan.json 0000-01")
      == CommandResult { exit_code: 2, stderr: "basics: there's no month before 0000-01\n" }
    expect run_command("none.json 2026-12")
      == CommandResult { exit_code: 2, stderr: "basics: \"none.json\": no such file or folder\n" }

    write_file("plan.json", small_country.replace("2.5 kg", "2.5 l"))
    expect run_command("plan.json 2026-12") == CommandResult {
      exit_code: 2,
      stderr: "basics: in the plan, rice is priced per 1 kg, so it can't be 2.5 l\n",
    }
  })
}

// Runs the command with no settings, and returns what it complains of.
fn complaint(sample: SamplePlan, arguments: Str = "2026-12") -> Text {
  var message = ""
  with_settings([], sample.text(), () => {
    result = run_command("plan.json {arguments}")
    expect result.exit_code == 2 and result.stdout == ""
    message = result.stderr
  })

  message
}

fn with_pairs(same_shops: List<SameShop>) -> SamplePlan { SamplePlan { ..a_and_b, same_shops } }

fn with_households(counts: [Int?]) -> SamplePlan {
  names = ["Irbid", "Mafraq", "Ramtha"]
  districts = List.filled_by(counts.size, i => district(names[i], households: counts[i]))
  SamplePlan { ..two_sizes, districts }
}

fn with_markets(markets: List<Market>, others: List<SampleDistrict> = []) -> SamplePlan {
  SamplePlan { ..only_a, districts: [SampleDistrict { name: "Irbid", markets }] + others }
}

// If all else is right, the first thing that's wrong is this setting.
const accepted = "OWN_SURVEY_URL"

test "a plan is checked before any setting is needed" {
  in_a = SameShop { own: "1", partner: "7", market: "A" }
  in_b = SameShop { own: "2", partner: "7", market: "B" }
  with_hamza = Market { name: "إربد" }
  without_hamza = Market { name: "اربد" }
  either = Market { ..with_hamza, also_called: [without_hamza.name] }
  (sample, named) = each<(SamplePlan, Str)>(
    (
      SamplePlan { ..with_pairs([in_a, in_b]), range: SampleRange { min: 400, max: 400 } },
      accepted,
    ),
    (SamplePlan { ..a_and_b, range: SampleRange { min: 401, max: 400 } }, "plausible_fils"),
    (with_pairs([SameShop { ..in_a, market: "Zarqa" }]), "Zarqa"),
    (with_pairs([in_a, SameShop { own: "2", partner: "٧" }]), "twice"),
    (with_households([1, 10_000_000]), accepted),
    (with_households([300, none, none]), "Mafraq"),
    (with_households([300, 0]), "households"),
    (with_households([10_000_001, 100]), "households"),
    (with_markets([either, Market { name: "B" }]), accepted),
    (with_markets([with_hamza, without_hamza]), accepted),
    (with_markets([either, without_hamza]), "twice"),
    (with_markets([either], [district("Ramtha", nearby: [("اربد", 20)])]), "اربد"),
  )
  expect complaint(sample).contains(named)
}

test "with --revisit, the month, the plan and the settings are still checked" {
  near_zarqa = SamplePlan { ..only_a, districts: [district("A", nearby: [("Zarqa", 10)])] }
  (sample, arguments, named) = each(
    (only_a, "2026-12 --revisit", accepted),
    (only_a, "2026-12 --json --revisit --set-aside", accepted),
    (only_a, "2026-13 --revisit", "MONTH"),
    (near_zarqa, "2026-12 --revisit", "Zarqa"),
  )
  expect complaint(sample, arguments).contains(named)
}

test "a setting that's missing is named" {
  name = each("OWN_SURVEY_URL", "OWN_SURVEY_TOKEN", "PARTNER_SURVEY_URL", "PARTNER_SURVEY_KEY")
  with_settings(
    (urls() + secrets()).filter(line => not line.starts_with(name)),
    small_country,
    () => {
      result = run_command("plan.json 2026-12")
      expect result.exit_code == 2 and result.stdout == "" and result.stderr.contains(name)
    },
  )
}

// ## Which shops count

const a_and_b = SamplePlan { districts: [district("A"), district("B")] }
const with_range = SamplePlan { ..a_and_b, range: usual_range }

test "two markets that both number their shops from 1 each keep their prices" {
  add_prices(12, "A", [1, 2, 3])
  add_prices(12, "B", [1, 2, 3], fils: 1500)
  expect printed(a_and_b).totals() == [3000, 4500]
}

test "a pair holds only in the market that it names, or else within each market" {
  for market in ["A", "B"] {
    add_prices(12, market, [1, 2])
    add_visit(Visit { month: 12, survey: :partner, market, shop: "7" })
  }

  pair = SameShop { own: "1", partner: "7" }
  in_a = SameShop { ..pair, market: "A" }
  (same_shops, totals, shops) = each<(List<SameShop>, List<Int?>, List<Int>)>(
    ([in_a], [none, 3000], [0, 3]),
    ([pair], [none, none], [0, 0]),
    ([in_a, SameShop { own: "3", partner: "7", market: "B" }], [none, 3000], [0, 3]),
  )
  report = printed(SamplePlan { ..a_and_b, same_shops })
  expect report.totals() == totals and report.shops() == shops
}

test "one shop's code, typed in three ways, doesn't make a median" {
  for shop in ["R1", "R١", "R1\u{200f}"] { add_visit(Visit { month: 12, shop }) }
  expect printed(a_and_b).totals() == [none, none]
}

test "every shop that's visited counts once in its own market" (visits: List<DrawnVisit>) {
  var in_a = Set<Text>(), in_b = Set<Text>()
  for visit in visits {
    _ = visit.add(1000)
    edit seen = if visit.is_in_a { in_a } else { in_b }
    seen.add(visit.paired_shop())
  }

  sample = SamplePlan { ..a_and_b, same_shops: [drawn_pair], rules: SampleRules { min_shops: 1 } }
  expect printed(sample).shops() == [in_a.size, in_b.size]
}

// ## Which prices are believed

// Most of the shops are recorded in dinars where fils were meant.
fn add_majority_mistake() {
  for month in [11, 12] {
    add_prices(month, "A", numbered(6))
    add_prices(month, "B", numbered(7), fils: 1_000_000)
  }
}

fn add_shortage() {
  for month in [11, 12] {
    add_prices(month, "A", numbered(6))
    add_prices(month, "B", [1, 2, 3])
  }

  add_prices(12, "B", [1, 2, 3], fils: 4200, day: 20)
}

test "with a range, a mistake isn't believed just because most shops share it" {
  add_majority_mistake()
  report = printed(with_range)
  expect report.text.exit_code == 1
  expect report.totals() == [3000, none] and report.real_change(0) == "0, 0.0%"
}

test "with a range, a shortage in one district is a real change" {
  add_shortage()
  report = printed(with_range)
  expect report.text.exit_code == 0
  expect report.totals() == [3000, 12_600] and report.real_change(1) == "9600, 320.0%"
}

test "a range includes its ends, and is for the converted price" {
  for shop, (size, fils) in [(1, 399), (1, 400), (1, 1000), (1, 6000), (5, 30_001)] {
    add_visit(Visit { month: 12, shop: "{shop}", package: "{size} kg", fils })
  }

  report = printed(with_range)
  expect report.mistakes() == ["own v0", "own v4"]
  expect report.totals() == [3000, none] and report.shops() == [3, 0]
  expect not report.warnings().any(warning => warning.contains("A"))
}

test "a package of over 10,000 dinars is a mistake even if its converted price is in range" {
  add_visit(Visit { month: 12, shop: "1", package: "10000 kg", fils: 10_000_000 })
  add_visit(Visit { month: 12, shop: "2", package: "10000 kg", fils: 10_000_001 })
  expect printed(with_range).mistakes() == ["own v1"]
}

test "with a range, a shop that the months disagree about is still left out of the real change" {
  add_prices(11, "A", [1, 2, 3], fils: 5000)
  add_prices(12, "A", [1, 2, 3], fils: 5000)
  (fils, change) = each((6001, "null, null%"), (20_000, "0, 0.0%"))
  add_prices(12, "A", [1], fils: fils, day: 20)
  report = printed(with_range)
  expect report.totals() == [15_000, none] and report.real_change(0) == change
}

test "the report's rules state each range" {
  report = printed(with_range)
  expect report.text.stdout.contains(
    "mistake.\n- For rice, a likely unit mistake is instead any price outside 0.400 to 6.000 per 1 kg.\n- A"
  )

  document = report.document()
  expect document.at("rules").at("plausible_fils").json() == `{"rice":{"min":400,"max":6000}}`
  expect document.at("rules").at("min_shops").int() == 3
}

// These are often on a range's ends, and often many times apart.
type Fils = Int where 1 <= it <= 20

test "with a range, just the prices outside it are mistakes, whatever other shops ask" (
  ends: (Fils, Fils),
  visits: List<(DrawnVisit, Fils)>,
) {
  (low, high) = (min(ends.0, ends.1), max(ends.0, ends.1))
  var outside = Set<Text>(), in_a = Set<Text>(), in_b = Set<Text>()
  for (visit, fils) in visits {
    id = visit.add(fils)
    edit believed = if visit.is_in_a { in_a } else { in_b }
    if low <= fils <= high { believed.add("{visit.survey} {visit.code}") } else { outside.add(id) }
  }

  range = SampleRange { min: low, max: high }
  report = printed(SamplePlan { ..a_and_b, range, rules: SampleRules { min_shops: 1 } })
  expect report.text.exit_code == if in_a.is_empty() or in_b.is_empty() { 1 } else { 0 }
  expect Set.of(report.mistakes()) == outside and report.shops() == [in_a.size, in_b.size]
  for total in report.totals() {
    if total is some(fils) { expect 3 * low <= fils <= 3 * high }
  }
}

// ## Warnings

test "a saved report says that rounding may have inflated it" {
  add_prices(12, "A", [1, 2, 3], fils: 1050)
  add_prices(12, "B", [1, 2, 3], fils: 1050)
  report = printed(SamplePlan { ..a_and_b, priced_per: "1 g" })
  expect report.totals() == [6000, 6000] and report.text.exit_code == 0

  warning = "rounding may overstate the cost of rice for 2026-12"
  expect report.text.stdout.contains(warning) and report.json.stdout.contains(warning)
}

fn mistake_warning(shops: Int, market: Str, month: Str) -> Text {
  "{shops} of the shops in {market} had a price for rice set aside as a likely unit mistake for {month}"
}

test "with no range, a shortage that's set aside gets a warning" {
  add_shortage()
  report = printed(a_and_b)
  expect report.text.exit_code == 0
  expect report.totals() == [3000, 3000] and report.real_change(1) == "0, 0.0%"
  expect report.warnings_about("unit mistake") == [mistake_warning(3, "B", "2026-12")]
}

test "with a range, a shortage gets no such warning" {
  add_shortage()
  expect printed(with_range).warnings_about("unit mistake") == []
}

test "a market whose prices are all set aside gets a warning for each month" {
  add_majority_mistake()
  (sample, shops, market) = each((with_range, 7, "B"), (a_and_b, 6, "A"))
  expect printed(sample).warnings_about("unit mistake")
    == [mistake_warning(shops, market, "2026-12"), mistake_warning(shops, market, "2026-11")]
}

test "shops count toward that warning once each, even for a price of over 10,000 dinars" {
  add_prices(12, "A", [1, 2], fils: 1_000_000)
  add_prices(12, "A", [1, 2], fils: 20_000_000, day: 6)
  add_prices(12, "B", [1, 2], fils: 1_000_000)
  add_visit(Visit { month: 12, survey: :partner, market: "B", package: "25 kg", fils: 25_000_000 })
  expect printed(with_range).warnings_about("unit mistake") == [mistake_warning(3, "B", "2026-12")]
}

test "there's a warning just when enough of a market's shops had a price set aside as a mistake" (
  has_range: Bool,
  min_shops: Code,
  visits: List<(DrawnVisit, Price)>,
) {
  ids = visits.map(((visit, price)) => visit.add(price.fils))
  report = printed(SamplePlan {
    ..a_and_b,
    range: if has_range { usual_range } else { none },
    same_shops: [drawn_pair],
    rules: SampleRules { min_shops },
  })

  mistakes = report.mistakes()
  var expected = List<Text>()
  for market in ["A", "B"] {
    var shops = Set<Text>()
    for i, (visit, _) in visits {
      if visit.is_in_a == (market == "A") and mistakes.has(ids[i]) {
        shops.add(visit.paired_shop())
      }
    }

    if shops.size >= min_shops {
      expected.push(mistake_warning(shops.size, market, "2026-12"))
    }
  }

  expect report.warnings_about("unit mistake") == expected
}

// The district has the markets إربد, which the surveys may also call by these names, and B.
fn irbid(also_called: List<plan.Name> = []) -> SamplePlan {
  with_markets([Market { name: "إربد", also_called }, Market { name: "B" }])
}

fn market_warning(month: Str, markets: Str) -> Text {
  "records for {month} were set aside as from an unknown market: {markets}"
}

test "a market doesn't drop out over a spelling without a warning" {
  add_prices(12, "اربد", [1, 2, 3], fils: 2000)
  add_prices(12, "B", [1, 2, 3])
  add_prices(12, "Zarqa", [1])
  add_visit(Visit { month: 12, survey: :partner, market: " ZARQA " })
  add_visit(Visit { month: 12, survey: :partner, market: "Aqaba", item: "tea" })

  (also_called, total, markets) = each<(List<plan.Name>, Int, Str)>(
    ([], 3000, `zarqa with 2 records, "اربد" with 3 records`),
    (["اربد"], 4500, "zarqa with 2 records"),
  )
  report = printed(irbid(also_called))
  expect report.totals() == [total] and report.text.exit_code == 0
  expect report.warnings_about("unknown market") == [market_warning("2026-12", markets)]
}

// What a survey writes for a market, and how a warning names it if it's unknown. They're in the
// order of their characters, as they're matched.
table Spelling | typed: Str            | named: Str {
  blank        | " \u{200f}"           | `""`
  hostile      | "\u{1b}[2J\n\"b\", c" | `"\x1b[2j\x0a\x22b\x22, c"`
  ten          | "10"                  | "10"
  arabic_ten   | "١٠"                  | "10"
  two          | "2"                   | "2"
  aqaba        | "aqaba"               | "aqaba"
  zarqa        | "Zarqa"               | "zarqa"
  loud_zarqa   | " ZARQA "             | "zarqa"
  no_hamza     | "اربد"                | `"اربد"`
  irbid        | "إربد"                | ""
  small_b      | "b "                  | ""
}

data Sighting { survey: surveys.Survey, is_december: Bool, market: Spelling, is_rice: Bool }

test "every market that the plan doesn't know is named once a month, with its records" (
  sightings: List<Sighting>,
) {
  for seen in sightings {
    month = if seen.is_december { 12 } else { 11 }
    item = if seen.is_rice { "rice" } else { "tea" }
    add_visit(Visit { month, survey: seen.survey, market: seen.market.typed, item })
  }

  names = Set.of(Spelling.all.map(market => "{market.named}")).keys().filter(name => name != "")
  var expected = List<Text>()
  for (month, is_december) in [("2026-12", true), ("2026-11", false)] {
    of_rice = sightings.filter(seen => seen.is_rice and seen.is_december == is_december)
    var markets = List<Text>()
    for name in names {
      count = of_rice.count(seen => seen.market.named == name)
      if count > 0 {
        markets.push("{name} with {count.with_noun("record", "records")}")
      }
    }

    if not markets.is_empty() { expected.push(market_warning(month, markets.join(", "))) }
  }

  expect printed(irbid()).warnings_about("unknown market") == expected
}

table ItemName | text: Str {
  plain        | "rice"
  two_words    | "long rice"
  arabic       | "أرز"
  hostile      | "\"rice\"\n\u{1b}[2J\u{202e}"
}

// Three shops of each survey ask the same in each month, which gives every kind of warning or none.
test "whatever is warned of is in both forms of the report" (name: ItemName, asked: [Price; 4]) {
  for i, month in [11, 12] {
    for shop in 1..=3 {
      visit = Visit { month, shop: "{shop}", item: name.text, fils: asked[i].fils }
      add_visit(visit)
      add_visit(Visit { ..visit, survey: :partner, market: "B", fils: asked[i + 2].fils })
    }
  }

  report = printed(SamplePlan { ..a_and_b, items: [name.text] })
  warnings = report.warnings()
  if asked.all(price => price == :fair) { expect warnings.is_empty() }
  if asked.has(:absent) { expect not warnings.is_empty() }
  expect report.text.exit_code == if report.totals().has(none) { 1 } else { 0 }
  expect not report.text.stdout.contains("\u{1b}")
}

// ## Shops to revisit

const only_a = SamplePlan { range: usual_range }

test "one visit can give a total and a real change, and then there's no shop to revisit" {
  add_prices(11, "A", [1, 2, 3, 4, 5], ["rice", "sugar"])
  add_prices(12, "A", [1, 2], ["rice", "sugar"])
  add_prices(12, "A", [3])
  is_revisited = each(false, true)
  if is_revisited { add_prices(12, "A", [4], ["rice", "sugar"]) }

  report = printed(SamplePlan { ..only_a, items: ["rice", "sugar"] }, "--revisit")
  expect report.revisit("districts") == [`{"name":"A","total":true,"real_change":true,"gaps":[]}`]
  if is_revisited {
    expect report.revisit("shops") == []
    expect report.text.stdout.contains(
      "\n\nShops to revisit\nThere are none.\n\nAfter these visits\n"
    )
    expect report.totals() == [6000] and report.json.exit_code == 0
  } else {
    expect report.revisit("shops")
      == [`{"market":"A","survey":"own","code":"4","items":["rice","sugar"]}`]
    expect report.totals() == [none] and report.json.exit_code == 1
  }
}

test "a mistyped shop and a paired one are listed, and a disputed one gives no real change" {
  add_prices(11, "A", [1, 2, 3])
  paired = Visit { month: 11, survey: :partner, shop: "P9", fils: 5000 }
  add_visit(paired)
  for i, fils in [1000, 0, 1_000_000] { add_visit(Visit { month: 12, shop: "{i + 1}", fils }) }

  is_disputed = each(false, true)
  if is_disputed { add_visit(Visit { ..paired, day: 20, fils: 6001 }) }

  same_shops = [SameShop { own: "4", partner: "P9" }]
  report = printed(SamplePlan { ..only_a, same_shops }, "--revisit")
  expect report.revisit("shops") == [
    `{"market":"A","survey":"own","code":"3","items":["rice"]}`,
    `{"market":"A","survey":"own","code":"4","items":["rice"]}`,
  ]
  expect report.revisit("districts") == [
    `{"name":"A","total":true,"real_change":REAL,"gaps":[]}`.replace("REAL", "{not is_disputed}"),
  ]
}

test "a visit helps the district that borrows from its market, and not the next one" {
  for market in ["A", "B", "C"] {
    for month in [11, 12] { add_prices(month, market, [1, 2, 3]) }
  }

  add_prices(11, "A", [1, 2, 3], ["sugar"])
  add_prices(12, "A", [1, 2], ["sugar"])
  chain = SamplePlan {
    items: ["rice", "sugar"],
    range: usual_range,
    districts: [
      district("A"),
      district("B", nearby: [("A", 10)]),
      district("C", nearby: [("B", 10)]),
    ],
    rules: SampleRules { max_borrowed_percent: 50 },
  }

  report = printed(chain, "--revisit")
  expect report.revisit("shops") == [`{"market":"A","survey":"own","code":"3","items":["sugar"]}`]
  expect report.revisit("districts") == [
    `{"name":"A","total":true,"real_change":true,"gaps":[]}`,
    `{"name":"B","total":true,"real_change":true,"gaps":[]}`,
    `{"name":"C","total":false,"real_change":false,"gaps":[{"item":"sugar","source":"missing","market":"C","more_shops":3}]}`,
  ]
}

test "a shop is listed for an unusable size, or if it only narrows a gap" {
  for market in ["A", "B"] {
    add_prices(11, market, [1])
    add_prices(12, market, [2])
  }

  add_visit(Visit { month: 12, shop: "3", package: "1 bag" })
  report = printed(with_range, "--revisit")
  expect report.revisit("shops") == [
    `{"market":"A","survey":"own","code":"1","items":["rice"]}`,
    `{"market":"A","survey":"own","code":"3","items":["rice"]}`,
    `{"market":"B","survey":"own","code":"1","items":["rice"]}`,
  ]
  expect report.revisit("districts") == [
    `{"name":"A","total":true,"real_change":false,"gaps":[]}`,
    `{"name":"B","total":false,"real_change":false,"gaps":[{"item":"rice","source":"missing","market":"B","more_shops":1}]}`,
  ]
}

test "a district with no markets has nulls in its gaps" {
  report = printed(SamplePlan { ..only_a, districts: [district_with("A", [])] }, "--revisit")
  expect report.document().at("revisit").json()
    == `{"shops":[],"districts":[{"name":"A","total":false,"real_change":false,"gaps":[{"item":"rice","source":"missing","market":null,"more_shops":null}]}]}`
}

test "the rest of the report is the same with or without --revisit" (
  visits: List<(DrawnVisit, Price)>,
) {
  add_november()
  add_december()
  for (visit, price) in visits { _ = visit.add(price.fils) }
  add_prices(11, "A", [1, 2, 3])

  policy = each("{small_country}", a_and_b.text())
  with_plan(policy, () => {
    for form in ["--set-aside", "--json"] {
      plain = run_command("plan.json 2026-12 {form}")
      result = run_command("plan.json 2026-12 {form} --revisit")
      expect result.stdout != plain.stdout
      expect CommandResult { ..result, stdout: without_revisits(result.stdout) } == plain
    }
  })
}

fn without_revisits(output: Str) -> Text {
  if output.cut_text(",\n  \"revisit\": ") is (rest, some(_)) { return "{rest}\n}\n" }
  output.split_text("\n\n")
    .filter(part => not (part.starts_with("Shops to revisit") or part.starts_with("After these")))
    .join("\n\n")
}

// ## All districts

const two_sizes = SamplePlan { household_sizes: [1, 4] }

fn printed_for(items: List<Text>, households: [Int]) -> Printed {
  districts =
    List.filled_by(households.size, i => district(["A", "B", "C"][i], households: households[i]))
  printed(SamplePlan { ..two_sizes, items, districts })
}

const average_of_a_and_b = `{"districts":["A","B"],"households":400,"household_sizes":[1,4],"total_fils":[5850,23400],"items":[{"name":"rice","cost_fils":[3300,13200],"borrowed_in":[]},{"name":"sugar","cost_fils":[2550,10200],"borrowed_in":[]}]}`

test "the cost for all districts is weighted by their households" {
  add_prices(12, "A", [1, 2, 3], ["rice"], fils: 1000)
  add_prices(12, "A", [1, 2, 3], ["sugar"], fils: 800)
  add_prices(12, "B", [1, 2, 3], ["rice"], fils: 1400)
  add_prices(12, "B", [1, 2, 3], ["sugar"], fils: 1000)
  report = printed_for(["rice", "sugar"], [300, 100])
  expect report.all_districts() == average_of_a_and_b
  expect report.last_row() == "All districts 5.850 23.400 2 of 2 districts, 400 of 400 households"
  expect report.json.exit_code == 0 and report.text.exit_code == 0

  after_districts = """
    7.200    28.800

    All districts  1 person  4 people
    rice              3.300    13.200
    sugar             2.550    10.200
    Total             5.850    23.400

    Records for 2026-12
    """
  expect report.text.stdout.contains(after_districts)
  expect report.text.stdout.contains("those with a total this month, weighted by households.\n")
}

test "a district with no total is left out of the cost for all districts" {
  add_prices(12, "A", [1, 2, 3], ["rice"], fils: 1000)
  add_prices(12, "A", [1, 2, 3], ["sugar"], fils: 800)
  add_prices(12, "B", [1, 2, 3], ["rice"], fils: 1400)
  add_prices(12, "B", [1, 2, 3], ["sugar"], fils: 1000)
  add_prices(12, "C", [1, 2, 3], ["rice"], fils: 2000)
  report = printed_for(["rice", "sugar"], [300, 100, 600])
  expect report.all_districts() == average_of_a_and_b
  expect report.last_row() == "All districts 5.850 23.400 2 of 3 districts, 400 of 1000 households"
  expect report.json.exit_code == 1 and report.text.exit_code == 1
}

test "if no district has a total, there's no cost for all districts" {
  add_prices(12, "A", [1, 2, 3], ["rice"], fils: 1000)
  add_prices(12, "B", [1, 2, 3], ["rice"], fils: 1400)
  add_prices(12, "C", [1, 2, 3], ["rice"], fils: 2000)
  report = printed_for(["rice", "sugar"], [300, 100, 600])
  expect report.all_districts()
    == `{"districts":[],"households":0,"household_sizes":[1,4],"total_fils":[null,null],"items":[{"name":"rice","cost_fils":[null,null],"borrowed_in":[]},{"name":"sugar","cost_fils":[null,null],"borrowed_in":[]}]}`
  expect report.last_row() == "All districts - - 0 of 3 districts, 0 of 1000 households"
  expect report.json.exit_code == 1 and report.text.exit_code == 1

  no_costs = """
    All districts  1 person  4 people
    rice                  -         -
    sugar                 -         -
    Total                 -         -
    """
  expect report.text.stdout.contains("\n\n{no_costs}\n\n")
}

test "the total for all districts is rounded up" {
  add_prices(12, "A", [1, 2, 3], ["rice"], fils: 1000)
  add_prices(12, "B", [1, 2, 3], ["rice"], fils: 1001)
  report = printed_for(["rice"], [9, 1])
  expect json.parse(report.all_districts()).at("total_fils").json() == "[3001,12002]"
  expect report.last_row() == "All districts 3.001 12.002 2 of 2 districts, 10 of 10 households"
  expect report.json.exit_code == 0 and report.text.exit_code == 0
}

// B and C can borrow from A.
const near_a: List<SampleDistrict> = [
  district("A", households: 100),
  district("B", nearby: [("A", 10)], households: 900),
  district("C", nearby: [("A", 10)], households: 500),
]

test "the cost for all districts says where it's borrowed, in the districts that count" {
  items: List<Text> = ["rice", "sugar", "oil", "meat"]
  for (market, sold) in [("A", 4), ("B", 3), ("C", 2)] {
    for item in items[..sold] {
      fils = if item == "meat" { 9000 } else { 100 }
      add_prices(12, market, [1, 2, 3], [item], fils)
    }
  }

  report = printed(SamplePlan { ..two_sizes, items, districts: near_a })
  expect report.last_row()
    == "All districts 27.900 111.600 2 of 3 districts, 1000 of 1500 households; 1 of 4 items borrowed somewhere"
  expect report.json.exit_code == 1 and report.text.exit_code == 1

  labeled = """
    All districts  1 person  4 people  Source
    rice              0.300     1.200
    sugar             0.300     1.200
    oil               0.300     1.200
    meat             27.000   108.000  BORROWED in B
    Total            27.900   111.600
    """
  expect report.text.stdout.contains("\n\n{labeled}\n\n")

  average = json.parse(report.all_districts())
  expect List.filled_by(4, i => average.at("items").item(i).at("borrowed_in").json())
    == ["[]", "[]", "[]", `["B"]`]
}

// The lender's own district sells nothing else, so it doesn't count. Its price can only reach the
// cost for all districts by being borrowed.
test "an item's cost for all districts is labeled just when a borrowed price is part of it" (
  sells_rice: [Bool; 2],
  sells_sugar: [Bool; 2],
) {
  items: List<Text> = ["rice", "sugar", "oil", "salt"]
  add_prices(12, "A", [1, 2, 3], fils: 2000)
  for i, market in ["B", "C"] {
    add_prices(12, market, [1, 2, 3], items[2..])
    if sells_rice[i] { add_prices(12, market, [1, 2, 3]) }
    if sells_sugar[i] { add_prices(12, market, [1, 2, 3], ["sugar"]) }
  }

  report = printed(SamplePlan { ..two_sizes, items, districts: near_a })
  average = json.parse(report.all_districts())
  rice = average.at("items").item(0)
  is_borrowed = rice.at("cost_fils").item(0).opt_int() is some(fils) and fils != 3000
  expect report.row("All districts", "rice").any(cell => cell.contains("BORROWED")) == is_borrowed
  expect report.last_row().ends_with("; 1 of 4 items borrowed somewhere") == is_borrowed
  expect (rice.at("borrowed_in").json() != "[]") == is_borrowed
}

test "every other figure is the same with or without households" (
  visits: List<(DrawnVisit, Price)>,
  households: [plan.Households; 2],
) {
  add_prices(11, "A", [1, 2, 3])
  for (visit, price) in visits { _ = visit.add(price.fils) }

  plain = SamplePlan { ..two_sizes, districts: [district("A"), district("B")] }
  weighted = SamplePlan {
    ..two_sizes,
    districts: [district("A", households: households[0]), district("B", households: households[1])],
  }

  with_plan(plain.text(), () => {
    for form in ["--set-aside", "--json"] {
      write_file("plan.json", plain.text())
      before = run_command("plan.json 2026-12 --revisit {form}")
      write_file("plan.json", weighted.text())
      after = run_command("plan.json 2026-12 --revisit {form}")
      expect after.stdout != before.stdout
      expect after.exit_code == before.exit_code and after.stderr == before.stderr
      expect words_by_line(without_average(after.stdout)) == words_by_line(before.stdout)
    }
  })
}

fn without_average(output: Str) -> Text {
  if output.cut_text("\n  \"all_districts\": ") is (start, some(rest)) {
    return start + (rest.cut_text("\n  \},").1 else panic("the records come after it"))
  }

  added_rules = ["- The cost for all districts ", "- Its total is "]
  output.split('\n')
    .filter(line => not added_rules.any(rule => line.starts_with(rule)))
    .join("\n")
    .split_text("\n\n")
    .filter(part => not part.starts_with("All districts"))
    .map(part => part.cut_text("\nAll districts").0)
    .join("\n\n")
}

// The row for all districts can widen the first table's columns.
fn words_by_line(output: Str) -> List<Text> {
  output.lines().map(line => line.words().list().join(" "))
}

// ## Markets that are left out of a change

const four_markets = SamplePlan {
  range: usual_range,
  districts: [district_with("A", ["A1", "A2", "A3", "A4"])],
}

test "a rise isn't put down to the shops visited without naming the market that was left out" {
  for market in ["A1", "A2"] { add_prices(11, market, [1, 2, 3]) }
  add_prices(12, "A1", [1, 2, 4], fils: 2000)
  add_prices(12, "A2", [1, 2, 3])

  report = printed(four_markets)
  expect report.source("rice") == "local, 6 shops; change without A1"
  expect report.row("Change since", "A")
    == ["A", "1", "3.000", "+1.500", "0.000", "0.0%", "4.500", "a market left out for 1 of 1 items"]
  expect report.left_out() == `[{"item":"rice","markets":["A1"]}]`
}

test "a new market is left out too, but not a thin one, nor any if there's no month before" {
  has_november = each(true, false)
  if has_november {
    for market in ["A1", "A2"] { add_prices(11, market, [1, 2, 3], ["rice", "sugar"]) }
    add_prices(11, "A4", [1], ["rice", "sugar"])
  }

  add_prices(12, "A1", [1, 2, 4], fils: 2000)
  add_prices(12, "A1", [1, 2, 3], ["sugar"])
  add_prices(12, "A2", [1, 2, 3], ["rice", "sugar"])
  add_prices(12, "A3", [1, 2, 3], fils: 1500)
  add_prices(12, "A4", [1], ["rice", "sugar"])

  report = printed(SamplePlan { ..four_markets, items: ["rice", "sugar"] })
  expect report.totals() == [7500] and report.source("sugar") == "local, 6 shops"
  if has_november {
    note = "a market left out for 1 of 2 items"
    expect report.row("Change since", "A")
      == ["A", "1", "6.000", "+1.500", "0.000", "0.0%", "7.500", note]
    expect report.source("rice") == "local, 9 shops; change without A1, A3"
    expect report.left_out() == `[{"item":"rice","markets":["A1","A3"]}]`
  } else {
    expect report.source("rice") == "local, 9 shops" and not report.text.stdout.contains("left out")
    expect report.left_out() == "[]"
  }
}

// The shops of a market that are visited in a month.
table Round | first: Int | last: Int {
  usual     | 1          | 3
  full      | 1          | 4
  swapped   | 2          | 4
  thin      | 1          | 2
  missed    | 1          | 0
}

type Level = Int where 500 <= it <= 5000

// A market's shops all ask one price in a month, so it makes no difference which are visited.
test "a rise or a fall is only put down to the shops visited if a market is named as left out" (
  markets: [[(Round, Level); 2]; 4],
) {
  for at, months in markets {
    for i, (round, fils) in months {
      for shop in round.first..=round.last {
        add_visit(Visit { month: 11 + i, market: "A{at + 1}", shop: "{shop}", fils })
      }
    }
  }

  report = printed(four_markets)
  change = report.document().at("districts").item(0).at("changes").item(0).json()
  if json.parse(change).at("from_shops_visited_fils").opt_int() is some(fils) and fils != 0 {
    expect report.source("rice").contains("; change without A")
    expect report.row("Change since", "A").last() == "a market left out for 1 of 1 items"
    expect report.left_out().contains("rice")
  }
}

// ## When things fail

test "if either survey can't be read, there's no report" {
  survey = each("own", "partner")
  trouble = each<PeerResponse>(:status(401), :status(404), :status(503), :stall, :drop, :down)
  with_small_country(() => {
    set_peer(survey, trouble)
    result = run_command("plan.json 2026-12")
    expect result.exit_code == 3 and result.stdout == ""
    expect result.stderr.contains("basics: can't read the {survey} survey")
    expect not result.stderr.contains("-secret")
  })
}

test "if a later page or the month before can't be read in four tries, there's no report" {
  (name, value, which) = each(
    ("cursor", "4", "own survey for 2026-12"),
    ("page", "2", "partner survey for 2026-12"),
    ("month", "2026-11", "own survey for 2026-11"),
    ("from", "2026-11-01", "partner survey for 2026-11"),
  )
  with_small_country(() => {
    Peers.broken_page = ("{name}", "{value}")
    result = run_command("plan.json 2026-12")
    expect result.exit_code == 3 and result.stdout == ""
    expect result.stderr.contains("basics: can't read the {which}")
    expect Peers.broken_calls == 4
  })
}

test "a survey that's busy for a moment is asked again" {
  with_small_country(() => {
    Peers.refusals = [429, 500, 503]
    expect run_command("plan.json 2026-12") == CommandResult { exit_code: 1, stdout: sample_report }
  })
}

// Each survey has this many pages for 2026-12. They're at one server, and are read at the same
// time, so that it gets as many retries as it can. Simulated waits are never cut short, as real
// ones are.
fn run_on_pages(pages: Int) -> CommandResult {
  for shop in 0..pages * page_size {
    for survey in surveys.Survey.all { add_visit(Visit { month: 12, survey, shop: "{shop}" }) }
  }

  one_server = ["OWN", "PARTNER"].map(survey => "{survey}_SURVEY_URL={peer_address("both")}")
  var result: CommandResult? = none
  with_settings(one_server + secrets(), only_a.text(), () => {
    result = run_command("plan.json 2026-12")
  })

  result else panic("the scene was run")
}

test "a survey that's busy once for each of 150 pages is read" {
  Peers.first_replies = [503]
  result = run_on_pages(150)
  expect result.exit_code == 0 and result.stdout.contains("local, 1,200 shops")
}

table Trouble | status: Int {
  dropped     | 0
  too_many    | 429
  crashed     | 500
  bad_gateway | 502
  busy        | 503
  late        | 504
}

type Troubles = List<Trouble> where it.size <= 3

test "every page gets its four tries, however the pages before it went" (troubles: Troubles) {
  set_time_limit(120s)
  Peers.first_replies = troubles.map(trouble => trouble.status)
  result = run_on_pages(40)
  expect result.exit_code == 0 and result.stdout.contains("local, 320 shops")
  expect Peers.tries.all((_, tries) => tries == troubles.size + 1)
}

test "no page gets a fifth try" (troubles: [Trouble; 4]) {
  Peers.first_replies = troubles.map(trouble => trouble.status)
  result = run_on_pages(1)
  expect result.exit_code == 3 and result.stdout == ""
  expect Peers.tries.values().max() == 4
}

test "a reply that isn't a page is refused" {
  with_small_country(() => {
    set_peer_behavior(each("own", "partner"), Behavior {
      body: each("<html>", `{}`, `{"total": 1`),
    })

    result = run_command("plan.json 2026-12")
    expect result.exit_code == 3 and result.stdout == ""
  })
}

test "a survey that sends the same page forever is refused" {
  with_small_country(() => {
    set_peer_behavior("own", Behavior {
      body: `{"total": 9, "records": [{"id": "a"}], "next": "0"}`,
    })

    expect run_command("plan.json 2026-12") == CommandResult {
      exit_code: 3,
      stderr: "basics: can't read the own survey for 2026-12: it sent the same record twice\n",
    }
  })
}

test "whatever fails, a report is whole or the run says that it isn't" {
  with_small_country(() => {
    result = simulate(() => run_command("plan.json 2026-12"))
    match result.exit_code {
      1 => expect result.stdout == sample_report
      2 => expect result.stdout == "" and result.stderr.contains("plan.json")
      3 => expect result.stdout == "" and result.stderr.contains("can't read the")
      137 => expect sample_report.starts_with(result.stdout)  // The simulation killed it.
      else => {
        expect result.exit_code == 4 and result.stderr.contains("the report is incomplete")
        expect sample_report.starts_with(result.stdout)
      }
    }
  })
}

test "a report that can't be printed is an error" {
  with_small_country(() => {
    process = start_command("plan.json 2026-12")
    process.close_output()
    expect process.wait_for_exit(1m) == 4
  })
}
