// Makes small plans, visits and reports, for any module's tests.
import json { Json }
import time
import ./changes { BothMonths }
import ./intake
import ./plan { Km, Market, Nearby, Plan, SameShop }
import ./reports { Report }
import ./surveys { Record, Row, Survey }

// ## Plans

// What a plan's file says, which needn't be valid. All of its items have the same amounts and
// range.
pub data SamplePlan {
  household_sizes: List<Int> = [1],
  items: List<Text> = ["rice"],
  priced_per: Text = "1 kg",
  per_person: Text = "3 kg",
  per_household: Text? = none,
  range: SampleRange? = none,
  districts: List<SampleDistrict> = [district("A")],
  same_shops: List<SameShop> = [],
  rules: SampleRules? = none,
}

pub data SampleRange is Json { min: Int, max: Int }

pub const usual_range = SampleRange { min: 400, max: 6000 }

pub data SampleDistrict is Json {
  name: Text,
  households: Int? = none,
  markets: List<Market>,
  nearby: List<Nearby> = [],
}

// A rule that's none is left out of the file, and so has the program's own default.
pub data SampleRules is Json {
  min_shops: Int? = none,
  unit_mistake_factor: Int? = none,
  max_borrow_km: Int? = none,
  max_borrowed_percent: Int? = none,
}

data SampleItem is Json {
  name: Text,
  priced_per: Text,
  per_person: Text,
  per_household: Text?,
  plausible_fils: SampleRange?,
}

data PlanFile is Json {
  household_sizes: List<Int>,
  basket: List<SampleItem>,
  districts: List<SampleDistrict>,
  same_shops: List<SameShop>,
  rules: SampleRules?,
}

// A district with one market, of its own name.
pub fn district(name: Str, nearby: [(Str, Km)] = [], households: Int? = none) -> SampleDistrict {
  district_with(name, [name], nearby, households)
}

pub fn district_with(
  name: Str,
  markets: [Str],
  nearby: [(Str, Km)] = [],
  households: Int? = none,
) -> SampleDistrict {
  SampleDistrict {
    name,
    households,
    markets: markets.map(market => Market { name: "{market}" }),
    nearby: nearby.map(((market, km)) => Nearby { market: "{market}", km }),
  }
}

pub fn SamplePlan.text(self) -> Text {
  basket = @items.map(name => SampleItem {
    name,
    priced_per: @priced_per,
    per_person: @per_person,
    per_household: @per_household,
    plausible_fils: @range,
  })

  json.encode(PlanFile {
    household_sizes: @household_sizes,
    basket,
    districts: @districts,
    same_shops: @same_shops,
    rules: @rules,
  })
}

pub fn SamplePlan.decoded(self) -> Plan { plan.decode(@text()) }

// These are the plans that most tests start from. One person needs 3 kg of rice.
pub const a_and_b = SamplePlan { districts: [district("A"), district("B")] }
pub const ranged_a_and_b = SamplePlan { ..a_and_b, range: usual_range }
pub const ranged_a = SamplePlan { range: usual_range }

// ## Visits and reports

// One record of a survey, in 2026.
pub data Visit {
  month: Int,
  day: Int = 5,
  survey: Survey = :own,
  market: Text = "A",
  shop: Text = "1",
  item: Text = "rice",
  package: Text = "1 kg",
  fils: Int? = 1000,
}

pub fn Visit.date(self) -> time.Date {
  time.Date.of(2026, @month, @day) else panic("that's a date")
}

fn Visit.row(self, id: Int) -> Row {
  record = Record {
    date: @date(),
    market: @market,
    shop: @shop,
    item: @item,
    package: @package,
    fils: @fils,
  }

  Row { survey: @survey, id: "{id}", content: :record(record) }
}

// Returns the report for December 2026.
pub fn report_on(sample: SamplePlan, visits: [Visit]) -> Report {
  policy = sample.decoded()
  months = [11, 12].map(number => {
    month = time.YearMonth.parse("2026-{number}") else panic("that's a month")
    in_month = visits.filter(visit => visit.month == number)
    intake.assemble(policy, month, List.filled_by(in_month.size, i => in_month[i].row(i)))
  })

  reports.build(policy, BothMonths { previous: months[0], current: months[1] })
}
