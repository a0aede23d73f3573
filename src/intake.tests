import ./surveys { Record }

const sample_plan = `
  {
    "household_sizes": [1],
    "basket": [
      {"name": "rice", "also_called": ["أرز"], "priced_per": "1 kg", "per_person": "3 kg"},
      {"name": "eggs", "priced_per": "30 pieces", "per_person": "20 pieces"}
    ],
    "districts": [{"name": "Irbid", "markets": [{"name": "Ramtha", "also_called": ["Ar-Ramtha"]}]}],
    "same_shops": [{"own": "R1", "partner": "P9"}]
  }
  `

const december = time.YearMonth { year: 2026, month: 12 }

fn rice() -> Record {
  Record {
    date: december.first_day(),
    market: "Ramtha",
    shop: "R1",
    item: "rice",
    package: "1 kg",
    fils: 900,
  }
}

fn assembled(records: [(Survey, Record)]) -> Month {
  rows = List.filled_by(records.size, i => Row {
    survey: records[i].0,
    id: "{i}",
    content: :record(records[i].1),
  })

  assemble(plan.decode(sample_plan), december, rows)
}

// Returns why a lone record is set aside.
fn why(record: Record) -> Text {
  [only] = assembled([(:own, record)]).set_aside else return "used"
  "{only.reason.label}: {only.detail}"
}

test "names are matched, and packages are converted" {
  month = assembled([
    (:own, Record { ..rice(), item: "أرز", market: " ar-ramtha", package: "5 kg", fils: 4250 }),
    (:partner, Record { ..rice(), item: "EGGS", package: "1 dozen", fils: 1500 }),
  ])
  expect month.by_item.map(
    cleaned => cleaned.kept.map((_, quote) => "{quote.shop.market} {quote.price}")
  ) == [["Ramtha 850"], ["Ramtha 3750"]]
  expect month.used_from(:own) == 1 and month.used_from(:partner) == 1
}

test "a shop that both surveys visit counts once, but equal codes alone are different shops" {
  month = assembled([
    (:own, rice()),
    (:own, Record { ..rice(), shop: "r1 ", fils: 950 }),
    (:partner, Record { ..rice(), shop: "P9" }),
    (:partner, rice()),
  ])
  expect month.by_item[0].kept.map((shop, _) => "{shop.survey} {shop.code}")
    == ["own r1", "partner r1"]
  expect month.set_aside.map(row => (row.id, row.reason)) == [("1", :duplicate), ("2", :duplicate)]
}

test "each record that can't be used says why" {
  expect why(rice()) == "used"
  expect why(Record { ..rice(), fils: each<Int?>(none, 0, -1) }) == "no price: rice in Ramtha"
  expect why(Record { ..rice(), item: "tea" }) == "not in the basket: tea"
  expect why(Record { ..rice(), market: "Amman" }) == "unknown market: Amman"
  expect why(Record { ..rice(), shop: " " }) == "unreadable: the shop is blank"
  expect why(Record { ..rice(), date: time.Date { year: 2025, month: 12, day: 1 } })
    == "dated in another month: 2025-12-01"
}

test "a record that's set aside has its market or its shop, as it's matched" {
  eggs = Record { ..rice(), shop: "P9", item: "eggs", package: "30 pc" }
  month = assembled([
    (:own, Record { ..rice(), item: "tea" }),
    (:own, Record { ..rice(), market: " AMMAN" }),
    (:partner, Record { ..eggs, fils: none }),
  ])
  shop = Shop { survey: :own, market: "Ramtha", code: "r1" }
  expect month.set_aside.map(row => row.subject) == [:whole_row, :market("amman"), :price(shop, 1)]
  expect month.shops_set_aside(:no_price).map(shops => shops.keys()) == [[], [shop]]
  expect month.shops_set_aside(:unit_mistake).all(shops => shops.is_empty())
}

test "a size isn't guessed, or converted between measures" {
  package = each("1 bag", "1 l")
  expect why(Record { ..rice(), package })
    == "unusable package size: {package} of rice, which is priced per 1 kg"
}

test "a price that's out of range, before or after it's converted, is a unit mistake" {
  expect why(Record { ..rice(), fils: 10_000_000 }) == "used"
  expect why(Record { ..rice(), fils: Int.max_value() }).starts_with("likely unit mistake")
  expect why(Record { ..rice(), package: "1 g", fils: 10_001 })
    == "likely unit mistake: rice in Ramtha at 10.001 per 0.001 kg"
}

table Digits | zero: Int {
  western    | 0x30
  arabic     | 0x660
  persian    | 0x6f0
}

const invisible = "\u{61c}\u{200b}\u{200c}\u{200d}\u{200e}\u{200f}\u{202a}\u{202b}\u{202c}\u{202d}\u{202e}\u{2066}\u{2067}\u{2068}\u{2069}\u{feff}"

// One way to type a name: its digits, and invisible marks with their positions.
data Typing { digits: Digits, marks: List<(u8, u8)> }

// The spaces around the name show that a mark doesn't stop them from being trimmed.
fn Typing.typed(self, name: Str) -> Text {
  var chars = " {name} ".char_list().map(c => {
    digit = c.to_digit(10) else return c
    Char.of(u32(@digits.zero + digit)) else panic("that's a digit")
  })

  marks = invisible.char_list()
  for (mark, at) in @marks {
    chars.insert(at % (chars.size + 1), marks[mark % marks.size])
  }

  chars.map(c => "{c}").join("")
}

test "however a name or a code is typed, it means what it looks like" (
  in_plan: Typing,
  in_own: Typing,
  in_partner: Typing,
  number: u16,
) {
  policy = plan.decode(
    sample_plan
      .replace("أرز", in_plan.typed("Rice {number}"))
      .replace("Ar-Ramtha", in_plan.typed("Souq {number}"))
      .replace("R1", in_plan.typed("R{number}"))
      .replace("P9", in_plan.typed("P{number}"))
  )
  visits: List<(Survey, Typing, Text)> = [
    (:own, in_own, "R{number}"),
    (:own, in_partner, "R{number}"),
    (:partner, in_partner, "P{number}"),
    (:own, in_own, "R{Int(number) + 1}"),
    (:own, in_own, ""),
  ]
  rows = List.filled_by(visits.size, i => {
    (survey, typing, code) = visits[i]
    record = Record {
      ..rice(),
      item: typing.typed("Rice {number}"),
      market: typing.typed("Souq {number}"),
      shop: typing.typed(code),
    }

    Row { survey, id: "{i}", content: :record(record) }
  })

  month = assemble(policy, december, rows)
  expect month.by_item[0].kept.map((shop, _) => shop.code) == ["r{number}", "r{Int(number) + 1}"]
  expect month.set_aside.map(row => row.reason) == [:unreadable, :duplicate, :duplicate]
}
