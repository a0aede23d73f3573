// Runs the command on a sample plan, and reads back what it printed.
import json
import server/scenarios { CommandResult, run_command }
import ../main { with_plan }
import ../samples { SamplePlan }

// Both forms of the report for 2026-12.
pub data Printed { text: CommandResult, json: CommandResult }

pub fn printed(sample: SamplePlan, options: Str = "") -> Printed {
  var both: Printed? = none
  with_plan(sample.text(), () => {
    both = Printed {
      text: run_command("plan.json 2026-12 {options}"),
      json: run_command("plan.json 2026-12 --json {options}"),
    }
  })

  both else panic("the scene was run")
}

// ## The JSON

pub fn Printed.document(self) -> json.Doc { json.parse(@json.stdout) }

// Returns each district's total for one person.
pub fn Printed.totals(self) -> List<Int?> {
  @document()
    .at("districts")
    .items()
    .map(district => district.at("current").at("total_fils").item(0).opt_int())
}

// Returns how many shops each district's first price is from.
pub fn Printed.shops(self) -> List<Int> {
  @document()
    .at("districts")
    .items()
    .map(district => district.at("current").at("items").item(0).at("shops").opt_int() else 0)
}

// Returns a district's real change for one person, in fils and as a percentage.
pub fn Printed.real_change(self, district: Size) -> Text {
  document = @document()
  change = document.at("districts").item(district).at("changes").item(0)
  "{change.at("real_fils").json()}, {change.at("real_percent").json()}%"
}

// Returns the reason for each of the month's records that was set aside.
pub fn Printed.reasons(self) -> List<Text> {
  @document().at("records").item(0).at("set_aside").items().map(row => row.at("reason").text())
}

// Returns the survey and the id of each of the month's likely unit mistakes.
pub fn Printed.mistakes(self) -> List<Text> {
  @document().at("records").item(0).at("set_aside").items().filter_map(row => {
    if row.at("reason").text() != "unit_mistake" { return none }
    "{row.at("survey").text()} {row.at("id").text()}"
  })
}

// Returns the JSON of the first district's `left_out_of_change`.
pub fn Printed.left_out(self) -> Text {
  @document().at("districts").item(0).at("left_out_of_change").json()
}

pub fn Printed.all_districts(self) -> Text { @document().at("all_districts").json() }

// Returns the JSON of each of the `shops` or the `districts`.
pub fn Printed.revisit(self, list: Str) -> List<Text> {
  @document().at("revisit").at(list).items().map(entry => entry.json())
}

// ## The text

// Returns the cells of a row that aren't empty.
pub fn Printed.row(self, heading: Str, name: Str) -> List<Text> {
  section = @text.stdout.split_text("\n\n").first_where(part => part.starts_with(heading))
    else panic("the report has that table")
  row = section.split('\n').first_where(line => line.starts_with("{name}  "))
    else panic("the table has that row")
  row.split_text("  ").map(cell => "{cell.trim()}").filter(cell => not cell.is_empty())
}

// Returns where the district A's price for the item is from.
pub fn Printed.source(self, item: Str) -> Text { @row("A  ", item).last() else "" }

// Returns the last row of the first table, with one space between its words.
pub fn Printed.last_row(self) -> Text {
  (table_of_totals, _) = @text.stdout.cut_text("\n\nChange since")
  (table_of_totals.lines().last() else "").words().list().join(" ")
}

// ## The warnings

// Returns the warnings, once it has checked that standard error, the text and the JSON agree.
pub fn Printed.warnings(self) -> List<Text> {
  expect @text.stderr == @json.stderr and @text.exit_code == @json.exit_code
  logged = @text.stderr.lines().map(line => "{line.trim_prefix("basics: warning: ")}")

  opening = logged.map(warning => "- {warning}\n").join("")
  expect @text.stdout.starts_with(
    if logged.is_empty() { "Cost of the basket" } else { "Warnings\n{opening}\nCost of the basket" }
  )
  expect @document().at("warnings").decode<List<Text>>() == logged
  logged
}

pub fn Printed.warnings_about(self, words: Str) -> List<Text> {
  @warnings().filter(warning => warning.contains(words))
}
