import ./samples { SamplePlan, Visit, district_with, usual_range }

// Returns a report with a local price, a borrowed one, a duplicate and mistakes, under these names.
fn text_with_names(district: Str, market: Str, item: Str) -> Text {
  sample = SamplePlan {
    household_sizes: [1, 4, 7],
    items: [item],
    per_person: "1 kg",
    range: usual_range,
    districts: [
      district_with(district, [market]),
      district_with("Borrower", [], nearby: [(market, 12)]),
    ],
  }

  visits = [11, 12].flat_map(month => List.filled_by(7, i => {
    Visit { month, market, shop: "{i % 3}", item, fils: if i < 4 { 1000 } else { 1 } }
  }))

  render(samples.report_on(sample, visits), lists_set_aside: true)
}

// Leaves out the warnings and the rules.
fn tables_in(report: Str) -> Str {
  (_, some(rest)) = report.cut_text("Cost of the basket") else panic("every report has that table")
  rest.cut_text("\nRules\n").0
}

// By Unicode's rules, a line runs the way of its first letter, and numbers go the way of the last
// letter before them. The mark U+200E counts as a Latin letter.
fn runs_left_to_right(line: Str) -> Bool {
  var has_begun = false, is_after_arabic = false
  for c in line.chars {
    match c {
      'a'..='z' | 'A'..='Z' | '\u{200e}' => {
        has_begun = true
        is_after_arabic = false
      }
      '\u{600}'..='\u{6ff}' => {
        if not has_begun { return false }
        is_after_arabic = true
      }
      '0'..='9' => if is_after_arabic { return false }
      else => {}
    }
  }

  true
}

test "a district with an Arabic name has each total under its own household size" {
  row = tables_in(text_with_names("إربد", "Ramtha", "rice")).lines()[2]
  expect row.ends_with("1.000     4.000     7.000")
  expect runs_left_to_right(row)
}

table Word    | text: Str {
  latin       | "Ramtha"
  accented    | "ʿAjlūn"
  arabic      | "البادية"
  two_arabic  | "الشمالية الغربية"
  in_brackets | "(أرز)"
  with_mark   | "إربد\u{200f}"
}

type Words = List<Word> where 1 <= it.size <= 3

fn name_of(words: Words) -> Text { words.map(word => word.text).join(" ") }

test "whatever the names, figures keep their places and names are whole" (
  district: Words,
  market: Words,
  item: Words,
) {
  names = [name_of(district), name_of(market), name_of(item)]
  report = text_with_names(names[0], names[1], names[2])
  for line in report.lines() { expect runs_left_to_right(line) }

  // A mark inside a name would change the order of its words.
  for name in names {
    expect tables_in(report).contains(name.replace("\u{200f}", ""))
  }
}

// Returns the two sections on revisits, for one shop that owes two items.
fn revisits_on(district: Str, market: Str, code: Str, item: Str) -> Text {
  sample = SamplePlan {
    items: [item, "7 spices"],
    range: usual_range,
    districts: [district_with(district, [market]), district_with("Badia", [])],
  }

  visits = sample.items.map(name => Visit { month: 11, market, shop: code, item: name })
  report = samples.report_on(sample, visits)
  render(report, lists_revisits: true).split_text("\n\n").list()[3..5].join("\n\n")
}

test "the shops to revisit and the outlooks follow the table of changes" {
  expect revisits_on("Irbid", "Ramtha", "R1", "rice") == """
    Shops to revisit
    Market  Survey  Code  Items
    Ramtha  own     r1    rice, 7 spices

    After these visits
    This supposes that each listed shop gives every price that it owes, as its latest visit, and asks
    the same as the month before if it had a price then. It also supposes that those prices are
    believed, and that no other price's standing changes.
    District  Total  Real change  Gap       Source   Market  More shops
    Irbid     no     no           rice      missing  Ramtha           2
                                  7 spices  missing  Ramtha           2
    Badia     no     no           rice      missing  -                -
                                  7 spices  missing  -                -
    """
}

test "whatever an item's name, the table for all districts runs from left to right" (item: Words) {
  name = name_of(item)
  districts = [samples.district("A", households: 5)]
  visits = ["1", "2", "3"].map(shop => Visit { month: 12, shop, item: name })
  report = samples.report_on(SamplePlan { items: [name], range: usual_range, districts }, visits)
  (_, some(rest)) =
    render(report).cut_text("\n\nAll districts") else panic("the plan has households")
  row = rest.lines()[1]
  expect row.contains(name.replace("\u{200f}", "")) and row.ends_with("3.000")
  expect runs_left_to_right(row)
}

test "whatever their names, the markets that a change leaves out run from left to right" (
  name: Words,
) {
  names = ["Old town", name_of(name), "7 hills"]
  var visits = ["1", "2", "3"].map(shop => Visit { month: 11, market: "Old town", shop })
  for market in names {
    visits += ["1", "2", "3"].map(shop => Visit { month: 12, market, shop })
  }

  districts = [district_with("A", names.map(market => market[..]))]
  text = render(samples.report_on(SamplePlan { range: usual_range, districts }, visits))
  for line in text.lines() { expect runs_left_to_right(line) }
  expect text.replace("\u{200e}", "")
    .contains("; change without {names[1].replace("\u{200f}", "")}, 7 hills\n")
}

test "a shop's code can't send control codes to the terminal" {
  text = revisits_on("Irbid", "Ramtha", "\u{1b}[2j", "rice")
  expect text.contains("[2j") and not text.contains("\u{1b}")
}

test "whatever the names, the sections on revisits run from left to right" (names: [Words; 4]) {
  (district, market, code, item) =
    (name_of(names[0]), name_of(names[1]), name_of(names[2]), name_of(names[3]))
  text = revisits_on(district, market, code, item)
  for line in text.lines() { expect runs_left_to_right(line) }
  for name in [district, market, plan.key(code), item] {
    expect text.contains(name.replace("\u{200f}", ""))
  }
}
