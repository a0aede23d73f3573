// Makes small plans and reports, for the tests of what to revisit.
import time
import ./changes { BothMonths }
import ./intake
import ./plan { Plan }
import ./reports { Report }
import ./surveys { Record, Row, Survey }

// One person needs 3 kg of each item, which is believed from 0.400 to 6.000. `districts` and `rest`
// are JSON, and `rest` begins with a comma.
pub fn plan_text(items: [Str], districts: Str, rest: Str = "") -> Text {
  terms = `"priced_per": "1 kg", "per_person": "3 kg", "plausible_fils": {"min": 400, "max": 6000}`
  basket = items.map(item => "\{\"name\": \"{item}\", {terms}\}").join(", ")
  "\{\"household_sizes\": [1], \"basket\": [{basket}], \"districts\": {districts}{rest}\}"
}

pub data Visit {
  month: Int,
  day: Int = 5,
  survey: Survey = :own,
  market: Text = "A",
  shop: Text = "1",
  item: Text = "rice",
  package: Text = "1 kg",
  fils: Int = 1000,
}

fn Visit.row(self, id: Int) -> Row {
  date = time.Date.of(2026, @month, @day) else panic("that's a date")
  record = Record {
    date,
    market: @market,
    shop: @shop,
    item: @item,
    package: @package,
    fils: @fils,
  }

  Row { survey: @survey, id: "{id}", content: :record(record) }
}

// Returns the report for December 2026.
pub fn report_on(policy: Plan, visits: [Visit]) -> Report {
  months = [11, 12].map(number => {
    month = time.YearMonth.parse("2026-{number}") else panic("that's a month")
    in_month = visits.filter(visit => visit.month == number)
    intake.assemble(policy, month, List.filled_by(in_month.size, i => in_month[i].row(i)))
  })

  reports.build(policy, BothMonths { previous: months[0], current: months[1] })
}
