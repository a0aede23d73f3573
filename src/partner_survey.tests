const bottle = `{"id": 7, "date": "2028-02-03", "market": "Ramtha", "outlet": "P1", "commodity": "Oil", "package": "1.5 l", "price": "2.75", "currency": "JOD"}`

fn edited(from: Str, to: Str) -> Content {
  content_of(json.RawJson.read_json(bottle.replace(from, to)) else panic("that's JSON"))
}

test "dinars become fils exactly" {
  expect edited("2.75", "2.75") is :record(Record { fils: some(2750), .. })
  expect edited("2.75", " 0.005 ") is :record(Record { fils: some(5), .. })
  expect edited("2.75", "3") is :record(Record { fils: some(3000), .. })
}

test "a blank price is no price, and not zero" {
  expect edited(`"2.75"`, each("null", `""`)) is :record(Record { fils: none, .. })
}

test "a price that isn't plainly dinars is unreadable" {
  price = each("2,750", "2.7505", "n/a")
  expect edited("2.75", price) == :unreadable("{price} isn't a price in dinars")
  expect edited("JOD", "USD") == :unreadable("the currency is USD, and not JOD")
}

test "it asks for each page of the whole month" {
  var http = web.FakeHttp {
    replies: [bottle, bottle.replace(": 7", ": 8")].map(result => {
      web.reply(200, "\{\"count\": 2, \"pages\": 2, \"results\": [{result}]\}")
    }),
  }

  survey = PartnerSurvey { api: Api.new("https://partner.example") }
  with Http = edit http {
    expect survey.rows_for(time.YearMonth { year: 2028, month: 2 }).map(row => row.id) == ["7", "8"]
  }

  expect http.sent.map(call => "{call.url}") == [
    "https://partner.example/observations?from=2028-02-01&to=2028-02-29&page=1",
    "https://partner.example/observations?from=2028-02-01&to=2028-02-29&page=2",
  ]
}
