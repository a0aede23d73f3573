// The partner's survey, which numbers its pages and gives prices in dinars, as text.
import json { Json }
import time
import web
import ./money { Dinars }
import ./surveys { Api, Content, Page, Record, Row }

pub type PartnerSurvey { api: Api }

// The key goes only to this URL's host.
pub fn at(url: Url) -> PartnerSurvey {
  auth = web.header_from_env("x-api-key", "PARTNER_SURVEY_KEY", url)
  PartnerSurvey { api: Api.new(url, auth) }
}

// The results are decoded one at a time, so that a bad one doesn't spoil its page.
data Reply is Json { count: Int, pages: Int, results: List<json.RawJson> }
data Identified is Json { id: Int }

data Fields is Json {
  date: time.Date,
  market: Text,
  outlet: Text,
  commodity: Text,
  package: Text,
  price: Text?,
  currency: Text,
}

pub fn PartnerSurvey.rows_for(self, month: time.YearMonth) -> List<Row> {
  claim if succeeds {
    any surveys.read_pages(_) returned rows { result == rows }
  }

  var number = 0
  surveys.read_pages(() => {
    number += 1
    reply =
      @api.get<Reply>("/observations?from={month.first_day()}&to={month.last_day()}&page={number}")
    rows = reply.results.map(raw => {
      Row { survey: :partner, id: "{raw.decode<Identified>().id}", content: content_of(raw) }
    })

    Page { total: reply.count, rows, is_last: number >= reply.pages }
  })
}

fn content_of(raw: json.RawJson) -> Content {
  fields = raw.decode<Fields>() catch e { return :unreadable(e.text().unquoted()) }
  Fields { date, market, outlet, commodity, package, price, currency } = take fields
  if currency != "JOD" {
    return :unreadable("the currency is {currency}, and not JOD")
  }

  var fils: Int? = none
  if price is some(text) and not text.is_blank() {
    dinars = Dinars.read(text.trim()) else return :unreadable("{text} isn't a price in dinars")
    fils = dinars.units
  }

  :record(Record { date, market, shop: outlet, item: commodity, package, fils })
}
