// The report as tables, for people to read.
import ./averages { Average }
import ./bills
import ./changes { PercentChange }
import ./costings { Costing }
import ./debts { Debtor }
import ./intake { Month, Reason }
import ./money
import ./outlooks { Outlook }
import ./plan { Plan }
import ./pricing { DistrictPrice }
import ./reports { DistrictReport, Report }
import ./revisits
import ./surveys { Survey }
import ./tables { Column, left, right }

pub fn render(report: Report, lists_set_aside: Bool = false, lists_revisits: Bool = false) -> Text {
  var sections = List<Text>()
  warnings = report.warnings().map(warning => "- {warning}\n")
  if not warnings.is_empty() { sections.push("Warnings\n" + warnings.join("")) }

  average = averages.of_districts(report)
  sections += [totals(report, average), monthly_changes(report)]
  if lists_revisits {
    chosen = revisits.choose(report)
    sections += [shops_to_revisit(report.policy, chosen.shops), after_visits(chosen.outlooks)]
  }

  for district in report.districts { sections.push(items(report.policy, district)) }
  if average is some(found) { sections.push(average_items(report.policy, found)) }
  for month in [report.months.current, report.months.previous] {
    sections.push(record_counts(month))
    if lists_set_aside { sections.push(set_aside(month)) }
  }

  sections.push(stated(report.policy, average is not none))
  sections.join("\n")
}

// ## Sections

fn totals(report: Report, average: Average?) -> Text {
  columns = [left("District")] + household_columns(report.policy) + [left("Notes")]
  var rows = List<List<Text>>()
  for district in report.districts {
    costing = district.all_shops.current
    rows.push(
      [district.name] + costing.bills.map(bill => amount(bill.total)) + [costing_note(costing)]
    )
  }

  if average is some(found) {
    note = average_note(found, report.districts.size)
    rows.push(["All districts"] + found.bills.map(bill => amount(bill.total)) + [note])
  }

  "Cost of the basket in {report.months.current.month}, in dinars\n"
    + tables.with_headings(columns, rows)
}

fn monthly_changes(report: Report) -> Text {
  previous = "{report.months.previous.month}"
  current = "{report.months.current.month}"
  figures: List<Text> = ["People", previous, "Shops visited", "Real change", "%", current]
  columns = [left("District")] + figures.map(heading => right(heading)) + [left("Notes")]
  var rows = List<List<Text>>()
  for district in report.districts {
    notes = change_notes(district, previous)
    for i, people in report.policy.household_sizes {
      change = district.change(i)
      rows.push([
        if i == 0 { district.name } else { "" },
        "{people}",
        amount(district.all_shops.previous.bills[i].total),
        signed_amount(change?.from_shops_visited),
        signed_amount(change?.real),
        signed_percent(district.real_percent(i)),
        amount(district.all_shops.current.bills[i].total),
        if i == 0 { notes } else { "" },
      ])
    }
  }

  "Change since {previous}, in dinars\n" + tables.with_headings(columns, rows)
}

fn shops_to_revisit(policy: Plan, shops: [Debtor]) -> Text {
  proved require every debtor in shops { debtor.fits(policy.basket.size) }

  if shops.is_empty() { return "Shops to revisit\nThere are none.\n" }
  columns = [left("Market"), left("Survey"), left("Code"), left("Items")]
  var rows = List<List<Text>>()
  for debtor in shops {
    shop = debtor.shop
    rows.push([shop.market, "{shop.survey}", shop.code, debtor.item_names(policy).join(", ")])
  }

  "Shops to revisit\n" + tables.with_headings(columns, rows)
}

// A district has a row for each of its gaps.
fn after_visits(districts: [Outlook]) -> Text {
  words: List<Text> = ["District", "Total", "Real change", "Gap", "Source", "Market"]
  columns = words.map(heading => left(heading)) + [right("More shops")]
  var rows = List<List<Text>>()
  for outlook in districts {
    summary = [outlook.name] + [outlook.total, outlook.real_change].map(has => yes_or_no(has))
    if outlook.gaps.is_empty() { rows.push(summary) }
    for i, gap in outlook.gaps {
      more_shops = gap.more_shops.map(count => "{count}") else "-"
      start: List<Text> = if i == 0 { summary } else { ["", "", ""] }
      rows.push(start + [gap.item, "{gap.source}", gap.market else "-", more_shops])
    }
  }

  """
    After these visits
    This supposes that each listed shop gives every price that it owes, as its latest visit, and asks
    the same as the month before if it had a price then. It also supposes that those prices are
    believed, and that no other price's standing changes.
    {tables.with_headings(columns, rows)}
    """
}

fn items(policy: Plan, district: DistrictReport) -> Text {
  proved require district.fits(policy)

  costing = district.all_shops.current
  columns = [left(district.name), left("Per"), right("Price"), right("Real change")]
    + household_columns(policy)
    + [left("Source")]
  var rows = List<List<Text>>()
  for i, item in policy.basket {
    price: List<Text> = [
      "{item.priced_per}",
      amount(costing.prices[i]?.price),
      signed_percent(district.item_percent(i)),
    ]
    costs = costing.bills.map(bill => amount(bill.costs[i]))
    rows.push([item.name] + price + costs + [item_source(district, i)])
  }

  rows.push(
    ["Total", "", "", ""] + costing.bills.map(bill => amount(bill.total)) + [costing_note(costing)]
  )
  tables.with_headings(columns, rows)
}

fn average_items(policy: Plan, average: Average) -> Text {
  proved require average.fits(policy)

  sources: List<Column> = if borrowed_items(average) > 0 { [left("Source")] } else { [] }
  columns = [left("All districts")] + household_columns(policy) + sources
  var rows = List<List<Text>>()
  for i, item in policy.basket {
    costs = average.bills.map(bill => amount(bill.costs[i]))
    rows.push([item.name] + costs + [average_source(average.borrowed_in[i])])
  }

  rows.push(["Total"] + average.bills.map(bill => amount(bill.total)))
  tables.with_headings(columns, rows)
}

fn record_counts(month: Month) -> Text {
  columns = [left("Records for {month.month}")] + Survey.all.map(survey => right("{survey}"))
  var rows: List<List<Text>> = [["used"] + Survey.all.map(survey => "{month.used_from(survey)}")]
  for reason in Reason.all {
    counts = Survey.all.map(
      survey => month.set_aside.count(row => row.survey == survey and row.reason == reason)
    )
    if counts.sum() > 0 {
      rows.push(["{reason.label}"] + counts.map(count => "{count}"))
    }
  }

  tables.with_headings(columns, rows)
}

fn set_aside(month: Month) -> Text {
  rows: List<List<Text>> =
    month.set_aside.map(row => ["{row.survey}", row.id, "{row.reason.label}", row.detail])
  "Set aside for {month.month}\n" + tables.without_headings(rows)
}

const stated_average = """
  - The cost for all districts is the average of those with a total this month, weighted by households.
  - Its total is rounded up to a fils, and its items are rounded up or down so that they add up to it.

  """

fn stated(policy: Plan, has_average: Bool) -> Text {
  rules = policy.rules
  """
    Rules
    - A price {rules.unit_mistake_factor} or more times above or below the usual one is a likely unit mistake.
    {stated_ranges(policy)}- A market's median takes {rules.min_shops.with_noun("shop", "shops")}. A district's price is the median of its markets'.
    - A gap is filled from the nearest market within {rules.max_borrow_km} km that has a median of its own.
    - There's no total if a price is missing, or more than {rules.max_borrowed_percent}% of them are borrowed.
    - A real change follows the same rules, with only the shops that were seen in both months.
    {if has_average { stated_average } else { "" }}
    """
}

// Returns a line for each item that has a range.
fn stated_ranges(policy: Plan) -> Text {
  sentences = policy.basket.filter_map(item => {
    range = try item.plausible_fils
    prices = "{money.dinars(range.min)} to {money.dinars(range.max)} per {item.priced_per}"
    "- For {item.name}, a likely unit mistake is instead any price outside {prices}."
  })

  tables.safe_lines(sentences)
}

// ## Sources and notes

// Says where a district's price for an item is from, and then what its real change rests on.
fn item_source(district: DistrictReport, item_index: Size) -> Text {
  proved require item_index < district.all_shops.current.prices.size
  proved require item_index < district.same_shops.current.prices.size
  proved require item_index < district.left_out.size

  var labels: List<Text> = [price_source(district.all_shops.current.prices[item_index])]
  if district.same_shops.current.prices[item_index]?.source is some(:borrowed(lender)) {
    labels.push("change BORROWED from {lender.market}")
  }

  left_out = district.left_out[item_index]
  if not left_out.is_empty() { labels.push("change without {left_out.join(", ")}") }
  labels.join("; ")
}

fn price_source(price: DistrictPrice?) -> Text {
  found = price else return "MISSING"
  shops = found.shops.with_noun("shop", "shops")
  match found.source {
    :local(_) => "local, {shops}"
    :borrowed(lender) => "BORROWED from {lender.market}, {lender.km} km, {shops}"
  }
}

fn average_source(borrowed_in: [Text]) -> Text {
  if borrowed_in.is_empty() { "" } else { "BORROWED in {borrowed_in.join(", ")}" }
}

// Says why there's no total, or how much of one is borrowed.
fn costing_note(costing: Costing) -> Text {
  size = costing.prices.size
  borrowed = bills.borrowed_count(costing.prices)
  match costing.why_no_total {
    some(:missing(count)) => "{count} of {size} missing, so no total"
    some(:too_many_borrowed(count)) => "{count} of {size} borrowed, so no total"
    none => if borrowed > 0 { "{borrowed} of {size} borrowed" } else { "" }
  }
}

// Says how many districts and households the average speaks for, and how much of it is borrowed.
fn average_note(average: Average, planned_districts: Int) -> Text {
  districts = "{average.districts.size} of {planned_districts} districts"
  counted = "{districts}, {average.households} of {average.planned_households} households"
  borrowed = borrowed_items(average)
  if borrowed == 0 { return counted }
  "{counted}; {borrowed} of {average.borrowed_in.size} items borrowed somewhere"
}

fn borrowed_items(average: Average) -> Int {
  average.borrowed_in.count(districts => not districts.is_empty())
}

fn change_notes(district: DistrictReport, previous_month: Str) -> Text {
  labeled = [
    (previous_month, costing_note(district.all_shops.previous)),
    ("same shops", costing_note(district.same_shops.current)),
  ]
  var notes = labeled.filter(pair => pair.1 != "").map(((label, text)) => "{label}: {text}")

  // A district has a real change for every household size, or for none.
  partly_compared = district.left_out.count(markets => not markets.is_empty())
  if partly_compared > 0 and district.change(0) is not none {
    notes.push("a market left out for {partly_compared} of {district.left_out.size} items")
  }

  notes.join("; ")
}

// ## Headings and cells

fn household_columns(policy: Plan) -> List<Column> {
  policy.household_sizes.map(people => right(people.with_noun("person", "people")))
}

fn amount(fils: Int?) -> Text { fils.map(known => money.dinars(known)) else "-" }

fn signed_amount(fils: i128?) -> Text {
  change = fils else return "-"
  if change > 0 { "+{money.dinars(change)}" } else { money.dinars(change) }
}

fn signed_percent(percent: PercentChange?) -> Text {
  change = percent else return "-"
  if change > 0 { "+{change}%" } else { "{change}%" }
}

fn yes_or_no(answer: Bool) -> Text {
  if answer { "yes" } else { "no" }
}
