// Proves, from the surveys' records, that visiting different shops is never a real price change.
import time
import ./changes { BothMonths }
import ./cleaning { Quote }
import ./intake
import ./plan { Plan }
import ./reports
import ./surveys { Record, Row }

// All that the surveys sent for a month.
pub data Surveyed { month: time.YearMonth, rows: List<Row> }

// If the shops that were seen in both months have the same records in both, then every district's
// two same-shop costings are equal, whatever other shops were visited and whatever they asked.
pub proof fn are_never_a_real_change(policy: Plan, previous: Surveyed, current: Surveyed) {
  require rows_are_repeated(policy, previous, current)
    and rows_are_repeated(policy, current, previous)

  claim if intake.assemble(policy, previous.month, previous.rows) returns before
      and intake.assemble(policy, current.month, current.rows) returns after
      and reports.build(policy, BothMonths { previous: before, current: after }) returns report {
    every district in report.districts {
      district.same_shops.previous == district.same_shops.current
    }
  }

  prove every i in 0..policy.basket.size {
    changes.asked_the_same(quotes_for(i, policy, previous), quotes_for(i, policy, current))
  } by {
    repeated_rows_give_repeated_quotes(i, policy, previous, current)
    repeated_rows_give_repeated_quotes(i, policy, current, previous)
  }

  if intake.assemble(policy, previous.month, previous.rows) returns before
      and intake.assemble(policy, current.month, current.rows) returns after {
    prove every i in 0..policy.basket.size {
      before.by_item[i].quotes == quotes_for(i, policy, previous)
        and after.by_item[i].quotes == quotes_for(i, policy, current)
    }
  }
}

// If a record's shop is in the other month too, then so is the record, on the same day of that
// month.
pub spec fn rows_are_repeated(policy: Plan, one: Surveyed, other: Surveyed) -> Bool {
  every row in one.rows {
    if row.content is :record(record)
        and is_in(record.date, one.month)
        and intake.shop_of(row, policy) is some(shop)
        and other.rows.any(visit => intake.shop_of(visit, policy) == shop) {
      other.rows.any(twin => is_twin(twin, row.survey, record, other.month))
    }
  }
}

spec fn is_twin(twin: Row, survey: surveys.Survey, record: Record, month: time.YearMonth) -> Bool {
  twin.survey == survey
    and twin.content is :record(repeat)
    and repeat == Record { ..record, date: repeat.date }
    and is_in(repeat.date, month)
    and repeat.date.day == record.date.day
}

spec fn is_in(date: time.Date, month: time.YearMonth) -> Bool {
  date.year == month.year and date.month == month.month
}

spec fn quotes_for(item_index: Int, policy: Plan, surveyed: Surveyed) -> [Quote] {
  intake.quotes_for(item_index, policy, surveyed.month, surveyed.rows)
}

spec fn quotes_are_repeated(quotes: [Quote], others: [Quote]) -> Bool {
  every quote in quotes {
    if others.any(other => other.shop == quote.shop) {
      others.any(other => is_repeat(other, quote))
    }
  }
}

spec fn is_repeat(a: Quote, b: Quote) -> Bool {
  a.shop == b.shop and a.price == b.price and a.survey == b.survey and a.date.day == b.date.day
}

spec fn are_in_one_month(quotes: [Quote]) -> Bool {
  every a in quotes {
    every b in quotes { a.date.year == b.date.year and a.date.month == b.date.month }
  }
}

proof fn repeated_rows_give_repeated_quotes(
  item_index: Size,
  policy: Plan,
  one: Surveyed,
  other: Surveyed,
) {
  require rows_are_repeated(policy, one, other)

  claim are_in_one_month(quotes_for(item_index, policy, one))
  claim quotes_are_repeated(
    quotes_for(item_index, policy, one),
    quotes_for(item_index, policy, other),
  )

  quotes = quotes_for(item_index, policy, one)
  others = quotes_for(item_index, policy, other)
  prove every quote in quotes {
    one.rows.any(row => intake.read_as(row, policy, one.month) == (item_index, quote))
  }

  prove every quote in others {
    other.rows.any(row => intake.read_as(row, policy, other.month) == (item_index, quote))
  }

  prove every row in other.rows {
    if intake.read_as(row, policy, other.month) is some((at, quote)) and at == item_index {
      others.has(quote)
    }
  }

  // Go back from a quote to its row, across to that row's twin, and on to the twin's quote.
  prove every quote in quotes {
    if others.any(other_quote => other_quote.shop == quote.shop) {
      others.any(other_quote => is_repeat(other_quote, quote))
    }
  } by {
    if one.rows.first_where(row => intake.read_as(row, policy, one.month) == (item_index, quote))
          is some(row)
        and others.first_where(other_quote => other_quote.shop == quote.shop) is some(seen)
        and other.rows.first_where(
          visit => intake.read_as(visit, policy, other.month) == (item_index, seen)
        ) is some(visit) {
      prove intake.shop_of(visit, policy) == intake.shop_of(row, policy)
      prove row.content is :record(record) and is_in(record.date, one.month)
      if row.content is :record(record)
          and other.rows.first_where(twin => is_twin(twin, row.survey, record, other.month))
            is some(twin) {
        prove intake.read_as(twin, policy, other.month) is some((at, repeat))
          and at == item_index
          and is_repeat(repeat, quote)
          and others.has(repeat)
      }
    }
  }
}
