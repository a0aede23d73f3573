// The two parts of a change, and the markets that the real one leaves out.
import json
import server/scenarios { Peers, run_command }
import ./fake_surveys { FakeSurveys, add_prices, add_visit }
import ./outputs { printed }
import ../main { with_plan }
import ../samples { SamplePlan, SampleRules, Visit, a_and_b, district_with, usual_range }

with scenarios
with Peers = FakeSurveys {}

test "other shops can't turn a district's unchanged records into a real change" {
  // B's shops set the usual price, so A's 3.900 is a mistake in just one of the months.
  (november, december) = each((900, 1000), (1000, 900))
  for (month, usual) in [(11, november), (12, december)] {
    for shop in 0..5 {
      add_visit(Visit { month, day: 10, market: "B", shop: "{shop} in {month}", fils: usual })
    }

    add_prices(month, "A", [1, 2, 3], day: 1)
    add_prices(month, "A", [1, 2, 3], fils: 3900, day: 20)
  }

  with_plan(SamplePlan { ..a_and_b, per_person: "1 kg" }.text(), () => {
    report = json.parse(run_command("plan.json 2026-12 --json").stdout)
    expect report.at("districts").item(0).at("changes").json()
      == `[{"people":1,"real_fils":null,"real_percent":null,"from_shops_visited_fils":null}]`
  })
}

test "which of a shop's packages was priced last can show as a real change" {
  for (month, small_bag_day) in [(11, 5), (12, 8)] {
    add_prices(month, "A", [1, 2, 3], day: small_bag_day)
    for shop in ["1", "2", "3"] {
      add_visit(Visit { month, shop, package: "5 kg", fils: 4000 })
    }
  }

  report = printed(SamplePlan {})
  expect report.row("Change since", "A")
    == ["A", "1", "2.400", "0.000", "+0.600", "+25.0%", "3.000"]
  expect report.reasons() == ["duplicate", "duplicate", "duplicate"] and report.text.exit_code == 0
}

test "the largest basket is reported, even when the two parts of its change pull apart" {
  set_time_limit(120s)
  largest = SamplePlan {
    household_sizes: [30],
    items: List.filled_by(250, i => "{i}"),
    priced_per: "1 g",
    per_person: "100000 kg",
    per_household: "100000 kg",
    rules: SampleRules { min_shops: 1, unit_mistake_factor: 1000 },
  }

  // One shop is seen both times, and goes the opposite way from the others.
  (first, second, sign) = each(("10000", "20", "+"), ("20", "10000", "-"))
  for (month, same, others) in [("2026-11", first, second), ("2026-12", second, first)] {
    for item in 0..250 {
      Peers.add_partner("{month}-10", "A", "same", "{item}", "1 g", same)
      for shop in 0..2 {
        Peers.add_partner("{month}-10", "A", "{shop} in {month}", "{item}", "1 g", others)
      }
    }
  }

  with_plan(largest.text(), () => {
    expect run_command("plan.json 2026-12").stdout.contains("  {sign}15469000000000000.000  ")
    expect run_command("plan.json 2026-12 --json").stdout
      .contains("\"from_shops_visited_fils\": {sign.trim_prefix("+")}15469000000000000000\n")
  })
}

// ## Markets that are left out

const four_markets = SamplePlan {
  range: usual_range,
  districts: [district_with("A", ["A1", "A2", "A3", "A4"])],
}

test "a rise isn't put down to the shops visited without naming the market that was left out" {
  for market in ["A1", "A2"] { add_prices(11, market, [1, 2, 3]) }
  add_prices(12, "A1", [1, 2, 4], fils: 2000)
  add_prices(12, "A2", [1, 2, 3])

  report = printed(four_markets)
  expect report.source("rice") == "local, 6 shops; change without A1"
  expect report.row("Change since", "A")
    == ["A", "1", "3.000", "+1.500", "0.000", "0.0%", "4.500", "a market left out for 1 of 1 items"]
  expect report.left_out() == `[{"item":"rice","markets":["A1"]}]`
}

test "a new market is left out too, but not a thin one, nor any if there's no month before" {
  has_november = each(true, false)
  if has_november {
    for market in ["A1", "A2"] { add_prices(11, market, [1, 2, 3], ["rice", "sugar"]) }
    add_prices(11, "A4", [1], ["rice", "sugar"])
  }

  add_prices(12, "A1", [1, 2, 4], fils: 2000)
  add_prices(12, "A1", [1, 2, 3], ["sugar"])
  add_prices(12, "A2", [1, 2, 3], ["rice", "sugar"])
  add_prices(12, "A3", [1, 2, 3], fils: 1500)
  add_prices(12, "A4", [1], ["rice", "sugar"])

  report = printed(SamplePlan { ..four_markets, items: ["rice", "sugar"] })
  expect report.totals() == [7500] and report.source("sugar") == "local, 6 shops"
  if has_november {
    note = "a market left out for 1 of 2 items"
    expect report.row("Change since", "A")
      == ["A", "1", "6.000", "+1.500", "0.000", "0.0%", "7.500", note]
    expect report.source("rice") == "local, 9 shops; change without A1, A3"
    expect report.left_out() == `[{"item":"rice","markets":["A1","A3"]}]`
  } else {
    expect report.source("rice") == "local, 9 shops" and not report.text.stdout.contains("left out")
    expect report.left_out() == "[]"
  }
}

// The shops of a market that are visited in a month.
table Round | first: Int | last: Int {
  usual     | 1          | 3
  full      | 1          | 4
  swapped   | 2          | 4
  thin      | 1          | 2
  missed    | 1          | 0
}

type Level = Int where 500 <= it <= 5000

// A market's shops all ask one price in a month, so it makes no difference which are visited.
test "a rise or a fall is only put down to the shops visited if a market is named as left out" (
  markets: [[(Round, Level); 2]; 4],
) {
  for at, months in markets {
    for i, (round, fils) in months {
      for shop in round.first..=round.last {
        add_visit(Visit { month: 11 + i, market: "A{at + 1}", shop: "{shop}", fils })
      }
    }
  }

  report = printed(four_markets)
  change = report.document().at("districts").item(0).at("changes").item(0).json()
  if json.parse(change).at("from_shops_visited_fils").opt_int() is some(fils) and fils != 0 {
    expect report.source("rice").contains("; change without A")
    expect report.row("Change since", "A").last() == "a market left out for 1 of 1 items"
    expect report.left_out().contains("rice")
  }
}
