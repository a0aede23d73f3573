// The agency's own survey, which pages by a cursor and gives prices in fils.
import json { Json }
import time
import web
import ./amounts
import ./surveys { Api, Content, Page, Record, Row }

pub type OwnSurvey { api: Api }

// The token goes only to this URL's host.
pub fn at(url: Url) -> OwnSurvey {
  OwnSurvey { api: Api.new(url, web.bearer_from_env("OWN_SURVEY_TOKEN", url)) }
}

// The records are decoded one at a time, so that a bad one doesn't spoil its page.
data Reply is Json { total: Int, records: List<json.RawJson>, next: Text? }
data Identified is Json { id: Text }

data Fields is Json {
  date: time.Date,
  market: Text,
  shop: Text,
  item: Text,
  size: amounts.Number,
  unit: Text,
  fils: Int?,
}

pub fn OwnSurvey.rows_for(self, month: time.YearMonth) -> List<Row> {
  claim if succeeds {
    any surveys.read_pages(_) returned rows { result == rows }
  }

  var cursor: Text? = none
  surveys.read_pages(() => {
    reply = if cursor is some(after) {
      @api.get<Reply>("/prices?month={month}&cursor={after}")
    } else {
      @api.get<Reply>("/prices?month={month}")
    }

    cursor = reply.next
    rows = reply.records.map(raw => {
      Row { survey: :own, id: raw.decode<Identified>().id, content: content_of(raw) }
    })

    Page { total: reply.total, rows, is_last: cursor is none }
  })
}

fn content_of(raw: json.RawJson) -> Content {
  fields = raw.decode<Fields>() catch e { return :unreadable(e.text().unquoted()) }
  Fields { date, market, shop, item, size, unit, fils } = take fields
  package = "{size.text().without_trailing_zeros()} {unit}"
  :record(Record { date, market, shop, item, package, fils })
}
