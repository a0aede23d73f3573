// All that the command reports, before it's put into words.
import ./costings { Costing }
import ./intake { Month }
import ./plan { Plan }

pub data DistrictReport { name: Text, current: Costing }
pub data Report { policy: Plan, current: Month, districts: List<DistrictReport> }

pub fn build(take policy: Plan, take current: Month) -> Report {
  now = costings.for_districts(
    policy,
    current.by_item.map(shops => shops.map((_, quote) => quote.shop_price())),
  )
  districts = List.filled_by(policy.districts.size, i => {
    DistrictReport { name: policy.districts[i].name, current: now[i] }
  })

  Report { policy, current, districts }
}

pub fn Report.has_every_total(self) -> Bool {
  @districts.all(district => district.current.gap is none)
}
