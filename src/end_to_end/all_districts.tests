// The cost for all districts.
import json
import server/scenarios { Peers, run_command, write_file }
import ./fake_surveys { DrawnVisit, FakeSurveys, Price, add_prices }
import ./outputs { Printed, printed }
import ../main { with_plan }
import ../plan
import ../samples { SampleDistrict, SamplePlan, district }

with scenarios
with Peers = FakeSurveys {}

const two_sizes = SamplePlan { household_sizes: [1, 4] }

fn printed_for(items: List<Text>, households: [Int]) -> Printed {
  districts =
    List.filled_by(households.size, i => district(["A", "B", "C"][i], households: households[i]))
  printed(SamplePlan { ..two_sizes, items, districts })
}

const average_of_a_and_b = `{"districts":["A","B"],"households":400,"household_sizes":[1,4],"total_fils":[5850,23400],"items":[{"name":"rice","cost_fils":[3300,13200],"borrowed_in":[]},{"name":"sugar","cost_fils":[2550,10200],"borrowed_in":[]}]}`

test "the cost for all districts is weighted by their households" {
  add_prices(12, "A", [1, 2, 3], ["rice"], fils: 1000)
  add_prices(12, "A", [1, 2, 3], ["sugar"], fils: 800)
  add_prices(12, "B", [1, 2, 3], ["rice"], fils: 1400)
  add_prices(12, "B", [1, 2, 3], ["sugar"], fils: 1000)
  report = printed_for(["rice", "sugar"], [300, 100])
  expect report.all_districts() == average_of_a_and_b
  expect report.last_row() == "All districts 5.850 23.400 2 of 2 districts, 400 of 400 households"
  expect report.json.exit_code == 0 and report.text.exit_code == 0

  after_districts = """
    7.200    28.800

    All districts  1 person  4 people
    rice              3.300    13.200
    sugar             2.550    10.200
    Total             5.850    23.400

    Records for 2026-12
    """
  expect report.text.stdout.contains(after_districts)
  expect report.text.stdout.contains("those with a total this month, weighted by households.\n")
}

test "a district with no total is left out of the cost for all districts" {
  add_prices(12, "A", [1, 2, 3], ["rice"], fils: 1000)
  add_prices(12, "A", [1, 2, 3], ["sugar"], fils: 800)
  add_prices(12, "B", [1, 2, 3], ["rice"], fils: 1400)
  add_prices(12, "B", [1, 2, 3], ["sugar"], fils: 1000)
  add_prices(12, "C", [1, 2, 3], ["rice"], fils: 2000)
  report = printed_for(["rice", "sugar"], [300, 100, 600])
  expect report.all_districts() == average_of_a_and_b
  expect report.last_row() == "All districts 5.850 23.400 2 of 3 districts, 400 of 1000 households"
  expect report.json.exit_code == 1 and report.text.exit_code == 1
}

test "if no district has a total, there's no cost for all districts" {
  add_prices(12, "A", [1, 2, 3], ["rice"], fils: 1000)
  add_prices(12, "B", [1, 2, 3], ["rice"], fils: 1400)
  add_prices(12, "C", [1, 2, 3], ["rice"], fils: 2000)
  report = printed_for(["rice", "sugar"], [300, 100, 600])
  expect report.all_districts()
    == `{"districts":[],"households":0,"household_sizes":[1,4],"total_fils":[null,null],"items":[{"name":"rice","cost_fils":[null,null],"borrowed_in":[]},{"name":"sugar","cost_fils":[null,null],"borrowed_in":[]}]}`
  expect report.last_row() == "All districts - - 0 of 3 districts, 0 of 1000 households"
  expect report.json.exit_code == 1 and report.text.exit_code == 1

  no_costs = """
    All districts  1 person  4 people
    rice                  -         -
    sugar                 -         -
    Total                 -         -
    """
  expect report.text.stdout.contains("\n\n{no_costs}\n\n")
}

test "the total for all districts is rounded up" {
  add_prices(12, "A", [1, 2, 3], ["rice"], fils: 1000)
  add_prices(12, "B", [1, 2, 3], ["rice"], fils: 1001)
  report = printed_for(["rice"], [9, 1])
  expect json.parse(report.all_districts()).at("total_fils").json() == "[3001,12002]"
  expect report.last_row() == "All districts 3.001 12.002 2 of 2 districts, 10 of 10 households"
  expect report.json.exit_code == 0 and report.text.exit_code == 0
}

// B and C can borrow from A.
const near_a: List<SampleDistrict> = [
  district("A", households: 100),
  district("B", nearby: [("A", 10)], households: 900),
  district("C", nearby: [("A", 10)], households: 500),
]

test "the cost for all districts says where it's borrowed, in the districts that count" {
  items: List<Text> = ["rice", "sugar", "oil", "meat"]
  for (market, sold) in [("A", 4), ("B", 3), ("C", 2)] {
    for item in items[..sold] {
      fils = if item == "meat" { 9000 } else { 100 }
      add_prices(12, market, [1, 2, 3], [item], fils)
    }
  }

  report = printed(SamplePlan { ..two_sizes, items, districts: near_a })
  expect report.last_row()
    == "All districts 27.900 111.600 2 of 3 districts, 1000 of 1500 households; 1 of 4 items borrowed somewhere"
  expect report.json.exit_code == 1 and report.text.exit_code == 1

  labeled = """
    All districts  1 person  4 people  Source
    rice              0.300     1.200
    sugar             0.300     1.200
    oil               0.300     1.200
    meat             27.000   108.000  BORROWED in B
    Total            27.900   111.600
    """
  expect report.text.stdout.contains("\n\n{labeled}\n\n")

  average = json.parse(report.all_districts())
  expect List.filled_by(4, i => average.at("items").item(i).at("borrowed_in").json())
    == ["[]", "[]", "[]", `["B"]`]
}

// The lender's own district sells nothing else, so it doesn't count. Its price can only reach the
// cost for all districts by being borrowed.
test "an item's cost for all districts is labeled just when a borrowed price is part of it" (
  sells_rice: [Bool; 2],
  sells_sugar: [Bool; 2],
) {
  items: List<Text> = ["rice", "sugar", "oil", "salt"]
  add_prices(12, "A", [1, 2, 3], fils: 2000)
  for i, market in ["B", "C"] {
    add_prices(12, market, [1, 2, 3], items[2..])
    if sells_rice[i] { add_prices(12, market, [1, 2, 3]) }
    if sells_sugar[i] { add_prices(12, market, [1, 2, 3], ["sugar"]) }
  }

  report = printed(SamplePlan { ..two_sizes, items, districts: near_a })
  average = json.parse(report.all_districts())
  rice = average.at("items").item(0)
  is_borrowed = rice.at("cost_fils").item(0).opt_int() is some(fils) and fils != 3000
  expect report.row("All districts", "rice").any(cell => cell.contains("BORROWED")) == is_borrowed
  expect report.last_row().ends_with("; 1 of 4 items borrowed somewhere") == is_borrowed
  expect (rice.at("borrowed_in").json() != "[]") == is_borrowed
}

test "every other figure is the same with or without households" (
  visits: List<(DrawnVisit, Price)>,
  households: [plan.Households; 2],
) {
  add_prices(11, "A", [1, 2, 3])
  for (visit, price) in visits { _ = visit.add(price.fils) }

  plain = SamplePlan { ..two_sizes, districts: [district("A"), district("B")] }
  weighted = SamplePlan {
    ..two_sizes,
    districts: [district("A", households: households[0]), district("B", households: households[1])],
  }

  with_plan(plain.text(), () => {
    for form in ["--set-aside", "--json"] {
      write_file("plan.json", plain.text())
      before = run_command("plan.json 2026-12 --revisit {form}")
      write_file("plan.json", weighted.text())
      after = run_command("plan.json 2026-12 --revisit {form}")
      expect after.stdout != before.stdout
      expect after.exit_code == before.exit_code and after.stderr == before.stderr
      expect words_by_line(without_average(after.stdout)) == words_by_line(before.stdout)
    }
  })
}

fn without_average(output: Str) -> Text {
  if output.cut_text("\n  \"all_districts\": ") is (start, some(rest)) {
    return start + (rest.cut_text("\n  \},").1 else panic("the records come after it"))
  }

  added_rules = ["- The cost for all districts ", "- Its total is "]
  output.split('\n')
    .filter(line => not added_rules.any(rule => line.starts_with(rule)))
    .join("\n")
    .split_text("\n\n")
    .filter(part => not part.starts_with("All districts"))
    .map(part => part.cut_text("\nAll districts").0)
    .join("\n\n")
}

// The row for all districts can widen the first table's columns.
fn words_by_line(output: Str) -> List<Text> {
  output.lines().map(line => line.words().list().join(" "))
}
