import ./surveys { Record }

const sample_plan = `
  {
    "household_sizes": [1],
    "basket": [
      {"name": "rice", "also_called": ["أرز"], "priced_per": "1 kg", "per_person": "3 kg"},
      {"name": "eggs", "priced_per": "30 pieces", "per_person": "20 pieces"}
    ],
    "districts": [{"name": "Irbid", "markets": [{"name": "Ramtha", "also_called": ["Ar-Ramtha"]}]}],
    "same_shops": [{"own": "R1", "partner": "P9"}]
  }
  `

const december = time.YearMonth { year: 2026, month: 12 }

fn rice() -> Record {
  Record {
    date: december.first_day(),
    market: "Ramtha",
    shop: "R1",
    item: "rice",
    package: "1 kg",
    fils: 900,
  }
}

fn assembled(records: [(Survey, Record)]) -> Month {
  rows = List.filled_by(records.size, i => Row {
    survey: records[i].0,
    id: "{i}",
    content: :record(records[i].1),
  })

  assemble(plan.decode(sample_plan), december, rows)
}

// Returns why a lone record is set aside.
fn why(record: Record) -> Text {
  [only] = assembled([(:own, record)]).set_aside else return "used"
  "{only.reason.label}: {only.detail}"
}

test "names are matched, and packages are converted" {
  month = assembled([
    (:own, Record { ..rice(), item: "أرز", market: " ar-ramtha", package: "5 kg", fils: 4250 }),
    (:partner, Record { ..rice(), item: "EGGS", package: "1 dozen", fils: 1500 }),
  ])
  expect month.by_item.map(
    cleaned => cleaned.kept.map((_, quote) => "{quote.shop.market} {quote.price}")
  ) == [["Ramtha 850"], ["Ramtha 3750"]]
  expect month.used_from(:own) == 1 and month.used_from(:partner) == 1
}

test "a shop that both surveys visit counts once, but equal codes alone are different shops" {
  month = assembled([
    (:own, rice()),
    (:own, Record { ..rice(), shop: "r1 ", fils: 950 }),
    (:partner, Record { ..rice(), shop: "P9" }),
    (:partner, rice()),
  ])
  expect month.by_item[0].kept.map((shop, _) => "{shop.survey} {shop.code}")
    == ["own r1", "partner r1"]
  expect month.set_aside.map(row => (row.id, row.reason)) == [("1", :duplicate), ("2", :duplicate)]
}

test "each record that can't be used says why" {
  expect why(rice()) == "used"
  expect why(Record { ..rice(), fils: each<Int?>(none, 0, -1) }) == "no price: rice in Ramtha"
  expect why(Record { ..rice(), item: "tea" }) == "not in the basket: tea"
  expect why(Record { ..rice(), market: "Amman" }) == "unknown market: Amman"
  expect why(Record { ..rice(), shop: " " }) == "unreadable: the shop is blank"
  expect why(Record { ..rice(), date: time.Date { year: 2025, month: 12, day: 1 } })
    == "dated in another month: 2025-12-01"
}

test "a size isn't guessed, or converted between measures" {
  package = each("1 bag", "1 l")
  expect why(Record { ..rice(), package })
    == "unusable package size: {package} of rice, which is priced per 1 kg"
}

test "a price that's out of range, before or after it's converted, is a unit mistake" {
  expect why(Record { ..rice(), fils: 10_000_000 }) == "used"
  expect why(Record { ..rice(), fils: Int.max_value() }).starts_with("likely unit mistake")
  expect why(Record { ..rice(), package: "1 g", fils: 10_001 })
    == "likely unit mistake: rice in Ramtha at 10.001 per 0.001 kg"
}
