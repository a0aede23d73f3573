// The report as tables, for people to read.
import unicode { Align }
import ./bills
import ./costings { Costing }
import ./intake { Month, Reason }
import ./money
import ./plan { Plan, Rules }
import ./pricing { DistrictPrice }
import ./reports { DistrictReport, Report }
import ./surveys { Survey }

pub fn render(report: Report, lists_set_aside: Bool) -> Text {
  var sections: List<Text> = [totals(report)]
  for district in report.districts { sections.push(items(report.policy, district)) }
  sections.push(record_counts(report.current))
  if lists_set_aside { sections.push(set_aside(report.current)) }
  sections.push(stated(report.policy.rules))
  sections.join("\n")
}

fn totals(report: Report) -> Text {
  var rows: List<List<Text>> = [["District"] + household_headings(report.policy) + ["Notes"]]
  for district in report.districts {
    amounts = district.current.bills.map(bill => amount(bill.total))
    rows.push([district.name] + amounts + [note(district.current)])
  }

  "Cost of the basket in {report.current.month}, in dinars\n"
    + columns(rows, 1, report.policy.household_sizes.size)
}

fn items(policy: Plan, district: DistrictReport) -> Text {
  costing = district.current
  var rows: List<List<Text>> = [
    [district.name, "Per", "Price"] + household_headings(policy) + ["Source"],
  ]
  for i, item in policy.basket {
    found = costing.prices[i]
    costs = costing.bills.map(bill => amount(bill.costs[i]))
    rows.push([item.name, "{item.priced_per}", amount(found?.price)] + costs + [source(found)])
  }

  rows.push(["Total", "", ""] + costing.bills.map(bill => amount(bill.total)) + [note(costing)])
  columns(rows, 2, 2 + policy.household_sizes.size)
}

fn record_counts(month: Month) -> Text {
  var rows: List<List<Text>> = [
    ["Records for {month.month}"] + Survey.all.map(survey => "{survey}"),
    ["used"] + Survey.all.map(survey => "{month.used_from(survey)}"),
  ]
  for reason in Reason.all {
    counts = Survey.all.map(
      survey => month.set_aside.count(row => row.survey == survey and row.reason == reason)
    )
    if counts.sum() > 0 {
      rows.push(["{reason.label}"] + counts.map(count => "{count}"))
    }
  }

  columns(rows, 1, Survey.all.size)
}

fn set_aside(month: Month) -> Text {
  rows: List<List<Text>> =
    month.set_aside.map(row => ["{row.survey}", row.id, "{row.reason.label}", row.detail])
  "Set aside for {month.month}\n" + unicode.format_table(rows, [])
}

fn stated(rules: Rules) -> Text {
  """
    Rules
    - A price {rules.unit_mistake_factor} or more times above or below the usual one is a likely unit mistake.
    - A market's median takes {rules.min_shops.with_noun("shop", "shops")}. A district's price is the median of its markets'.
    - A gap is filled from the nearest market within {rules.max_borrow_km} km that has a median of its own.
    - There's no total if a price is missing, or more than {rules.max_borrowed_percent}% of them are borrowed.

    """
}

fn household_headings(policy: Plan) -> List<Text> {
  policy.household_sizes.map(people => people.with_noun("person", "people"))
}

fn amount(fils: Int?) -> Text { fils.map(known => money.dinars(known)) else "-" }

fn source(price: DistrictPrice?) -> Text {
  found = price else return "MISSING"
  shops = found.shops.with_noun("shop", "shops")
  match found.source {
    :local => "local, {shops}"
    :borrowed(lender) => "BORROWED from {lender.market}, {lender.km} km, {shops}"
  }
}

// Says why there's no total, or how much of one is borrowed.
fn note(costing: Costing) -> Text {
  size = costing.prices.size
  borrowed = bills.borrowed_count(costing.prices)
  match costing.gap {
    some(:missing(count)) => "no total: {count} of {size} missing"
    some(:too_many_borrowed(count)) => "no total: {count} of {size} borrowed"
    none => if borrowed > 0 { "{borrowed} of {size} borrowed" } else { "" }
  }
}

// Lines up a table, with the columns from `first_number` to `last_number` aligned right.
fn columns(rows: [List<Text>], first_number: Size, last_number: Size) -> Text {
  alignments =
    List.filled_by(last_number + 1, i => if i < first_number { Align.left } else { Align.right })
  unicode.format_table(rows, alignments)
}
