// All that the command reports, before it's put into words.
import ./changes { BothMonths, Change, Percent }
import ./costings { Costing }
import ./intake { Month }
import ./plan { Plan }

pub data DistrictReport {
  name: Text,
  all_shops: BothMonths<Costing>,
  same_shops: BothMonths<Costing>,
}

pub data Report { policy: Plan, months: BothMonths<Month>, districts: List<DistrictReport> }

pub fn build(take policy: Plan, take months: BothMonths<Month>) -> Report {
  previous = all_shop_costings(policy, months.previous)
  current = all_shop_costings(policy, months.current)
  by_item = List.filled_by(policy.basket.size, i => {
    BothMonths { previous: months.previous.by_item[i], current: months.current.by_item[i] }
  })

  same = changes.same_shop_costings(policy, by_item)

  districts = List.filled_by(policy.districts.size, i => {
    DistrictReport {
      name: policy.districts[i].name,
      all_shops: BothMonths { previous: previous[i], current: current[i] },
      same_shops: BothMonths { previous: same.previous[i], current: same.current[i] },
    }
  })

  Report { policy, months, districts }
}

fn all_shop_costings(policy: Plan, month: Month) -> List<Costing> {
  by_item = month.by_item.map(cleaned => cleaned.kept.map((_, quote) => quote.shop_price()))
  costings.for_districts(policy, by_item)
}

pub fn Report.has_every_total(self) -> Bool {
  @districts.all(district => district.all_shops.current.gap is none)
}

// `household` is a position in the plan's household sizes.
pub fn DistrictReport.change(self, household: Size) -> Change? {
  changes.split(totals(@all_shops, household), totals(@same_shops, household))
}

pub fn DistrictReport.real_percent(self, household: Size) -> Percent? {
  changes.percent(totals(@same_shops, household))
}

// `item` is a position in the basket.
pub fn DistrictReport.item_percent(self, item: Size) -> Percent? {
  changes.percent(BothMonths {
    previous: @same_shops.previous.prices[item]?.price,
    current: @same_shops.current.prices[item]?.price,
  })
}

fn totals(costed: BothMonths<Costing>, household: Size) -> BothMonths<Int?> {
  BothMonths {
    previous: costed.previous.bills[household].total,
    current: costed.current.bills[household].total,
  }
}
