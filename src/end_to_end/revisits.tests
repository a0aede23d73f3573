// What --revisit adds to the report.
import server/scenarios { CommandResult, Peers, run_command }
import ./fake_surveys { DrawnVisit, FakeSurveys, Price, add_prices, add_visit }
import ./outputs { printed }
import ./small_country { add_december, add_november, small_country }
import ../main { with_plan }
import ../plan { SameShop }
import ../samples {
  SamplePlan, SampleRules, Visit, a_and_b, district, district_with, ranged_a, ranged_a_and_b,
  usual_range,
}

with scenarios
with Peers = FakeSurveys {}

test "one visit can give a total and a real change, and then there's no shop to revisit" {
  add_prices(11, "A", [1, 2, 3, 4, 5], ["rice", "sugar"])
  add_prices(12, "A", [1, 2], ["rice", "sugar"])
  add_prices(12, "A", [3])
  is_revisited = each(false, true)
  if is_revisited { add_prices(12, "A", [4], ["rice", "sugar"]) }

  report = printed(SamplePlan { ..ranged_a, items: ["rice", "sugar"] }, "--revisit")
  expect report.revisit("districts") == [`{"name":"A","total":true,"real_change":true,"gaps":[]}`]
  if is_revisited {
    expect report.revisit("shops") == []
    expect report.text.stdout.contains(
      "\n\nShops to revisit\nThere are none.\n\nAfter these visits\n"
    )
    expect report.totals() == [6000] and report.json.exit_code == 0
  } else {
    expect report.revisit("shops")
      == [`{"market":"A","survey":"own","code":"4","items":["rice","sugar"]}`]
    expect report.totals() == [none] and report.json.exit_code == 1
  }
}

test "a mistyped shop and a paired one are listed, and a disputed one gives no real change" {
  add_prices(11, "A", [1, 2, 3])
  paired = Visit { month: 11, survey: :partner, shop: "P9", fils: 5000 }
  add_visit(paired)
  for i, fils in [1000, 0, 1_000_000] { add_visit(Visit { month: 12, shop: "{i + 1}", fils }) }

  is_disputed = each(false, true)
  if is_disputed { add_visit(Visit { ..paired, day: 20, fils: 6001 }) }

  same_shops = [SameShop { own: "4", partner: "P9" }]
  report = printed(SamplePlan { ..ranged_a, same_shops }, "--revisit")
  expect report.revisit("shops") == [
    `{"market":"A","survey":"own","code":"3","items":["rice"]}`,
    `{"market":"A","survey":"own","code":"4","items":["rice"]}`,
  ]
  expect report.revisit("districts") == [
    `{"name":"A","total":true,"real_change":REAL,"gaps":[]}`.replace("REAL", "{not is_disputed}"),
  ]
}

test "a visit helps the district that borrows from its market, and not the next one" {
  for market in ["A", "B", "C"] {
    for month in [11, 12] { add_prices(month, market, [1, 2, 3]) }
  }

  add_prices(11, "A", [1, 2, 3], ["sugar"])
  add_prices(12, "A", [1, 2], ["sugar"])
  chain = SamplePlan {
    items: ["rice", "sugar"],
    range: usual_range,
    districts: [
      district("A"),
      district("B", nearby: [("A", 10)]),
      district("C", nearby: [("B", 10)]),
    ],
    rules: SampleRules { max_borrowed_percent: 50 },
  }

  report = printed(chain, "--revisit")
  expect report.revisit("shops") == [`{"market":"A","survey":"own","code":"3","items":["sugar"]}`]
  expect report.revisit("districts") == [
    `{"name":"A","total":true,"real_change":true,"gaps":[]}`,
    `{"name":"B","total":true,"real_change":true,"gaps":[]}`,
    `{"name":"C","total":false,"real_change":false,"gaps":[{"item":"sugar","source":"missing","market":"C","more_shops":3}]}`,
  ]
}

test "a shop is listed for an unusable size, or if it only narrows a gap" {
  for market in ["A", "B"] {
    add_prices(11, market, [1])
    add_prices(12, market, [2])
  }

  add_visit(Visit { month: 12, shop: "3", package: "1 bag" })
  report = printed(ranged_a_and_b, "--revisit")
  expect report.revisit("shops") == [
    `{"market":"A","survey":"own","code":"1","items":["rice"]}`,
    `{"market":"A","survey":"own","code":"3","items":["rice"]}`,
    `{"market":"B","survey":"own","code":"1","items":["rice"]}`,
  ]
  expect report.revisit("districts") == [
    `{"name":"A","total":true,"real_change":false,"gaps":[]}`,
    `{"name":"B","total":false,"real_change":false,"gaps":[{"item":"rice","source":"missing","market":"B","more_shops":1}]}`,
  ]
}

test "a shop that has run out counts at its last price, and isn't listed" {
  add_prices(11, "A", [1, 2, 3])
  add_prices(12, "A", [1, 2, 3], day: 1)
  for shop in ["1", "2", "3"] { add_visit(Visit { month: 12, day: 28, shop, fils: none }) }

  report = printed(SamplePlan {}, "--revisit")
  expect report.row("Change since", "A") == ["A", "1", "3.000", "0.000", "0.000", "0.0%", "3.000"]
  expect report.reasons() == ["no_price", "no_price", "no_price"]
  expect report.revisit("shops") == [] and report.text.exit_code == 0
}

test "a size with four decimals is unreadable in our survey, so only the partner's shop is listed" {
  add_prices(12, "A", [1, 2])
  pound = Visit { month: 12, shop: "3", package: "0.4536 kg", fils: 454 }
  add_visit(pound)
  add_visit(Visit { ..pound, survey: :partner })

  report = printed(SamplePlan {}, "--revisit")
  expect report.reasons() == ["unreadable", "unusable_size"]
  expect report.totals() == [none] and report.text.exit_code == 1
  expect report.revisit("shops")
    == [`{"market":"A","survey":"partner","code":"3","items":["rice"]}`]
}

test "a district with no markets has nulls in its gaps" {
  report = printed(SamplePlan { ..ranged_a, districts: [district_with("A", [])] }, "--revisit")
  expect report.document().at("revisit").json()
    == `{"shops":[],"districts":[{"name":"A","total":false,"real_change":false,"gaps":[{"item":"rice","source":"missing","market":null,"more_shops":null}]}]}`
}

test "the rest of the report is the same with or without --revisit" (
  visits: List<(DrawnVisit, Price)>,
) {
  add_november()
  add_december()
  for (visit, price) in visits { _ = visit.add(price.fils) }
  add_prices(11, "A", [1, 2, 3])

  policy = each("{small_country}", a_and_b.text())
  with_plan(policy, () => {
    for form in ["--set-aside", "--json"] {
      plain = run_command("plan.json 2026-12 {form}")
      result = run_command("plan.json 2026-12 {form} --revisit")
      expect result.stdout != plain.stdout
      expect CommandResult { ..result, stdout: without_revisits(result.stdout) } == plain
    }
  })
}

fn without_revisits(output: Str) -> Text {
  if output.cut_text(",\n  \"revisit\": ") is (rest, some(_)) { return "{rest}\n}\n" }
  output.split_text("\n\n")
    .filter(part => not (part.starts_with("Shops to revisit") or part.starts_with("After these")))
    .join("\n\n")
}
