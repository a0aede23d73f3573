const sack = `{"id": "v1", "date": "2026-12-03", "market": "Ramtha", "shop": "R1", "item": "rice", "size": 4.5, "unit": "kg", "fils": 4250}`

fn reply(total: Int, records: [Str], next: Str) -> web.SendResult {
  web.reply(200, "\{\"total\": {total}, \"records\": [{records.join(", ")}], \"next\": {next}\}")
}

fn december_rows() -> List<Row> {
  survey = OwnSurvey { api: Api.new("https://own.example/v1") }
  survey.rows_for(time.YearMonth { year: 2026, month: 12 })
}

test "it follows the cursor, and a bad record doesn't spoil its page" {
  bad = sack.replace("v1", "v2").replace("4250", "4.25")
  var http = web.FakeHttp { replies: [reply(2, [sack], `"a&b"`), reply(2, [bad], "null")] }
  with Http = edit http {
    rows = december_rows()
    expect rows.map(row => row.id) == ["v1", "v2"]
    expect rows[0].content is :record(Record { package: "4.5 kg", fils: some(4250), .. })
    expect rows[1].content is :unreadable(why) and why.contains("fils")
  }

  expect http.sent.map(call => "{call.url}") == [
    "https://own.example/v1/prices?month=2026-12",
    "https://own.example/v1/prices?month=2026-12&cursor=a%26b",
  ]
  expect http.sent.all(call => call.header("accept") == "application/json")
}

test "a null size and unit, or a blank price, is unreadable" {
  (from, to) =
    each((`4.5, "unit": "kg", "fils": 4250`, `null, "unit": null, "fils": null`), ("4250", `""`))
  raw = json.RawJson.read_json(sack.replace(from, to)) else panic("that's JSON")
  expect content_of(raw) is :unreadable(_)
}

test "a record with no id can't be counted, so the survey is refused" {
  with Http = web.FakeHttp { replies: [reply(1, [`{"item": "rice"}`], "null")] } {
    expect december_rows() fails json.Error { path: "id", .. }
  }
}
