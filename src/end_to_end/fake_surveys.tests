// Both surveys' servers, on a simulated network, and the ways to give them records.
import json
import server/scenarios { FakeResponse, PeerRequest, Peers, peer_address }
import ../money
import ../plan { SameShop }
import ../samples { Visit }
import ../surveys

with Peers = FakeSurveys {}

pub const page_size = 4

// Each survey's records, as their month and their JSON. The next calls get the `refusals` as
// statuses. Every call whose query has the name and value in `broken_page` gets a 503. Each page
// gets the statuses in `first_replies` before it's sent, where 0 is a dropped connection.
pub shared type FakeSurveys {
  pub own: List<(Text, Text)> = [],
  pub partner: List<(Text, Text)> = [],
  pub refusals: List<Int> = [],
  pub broken_page: (Text, Text)? = none,
  pub broken_calls: Int = 0,
  pub first_replies: List<Int> = [],
  pub tries: Map<Text, Int> = Map(),
}

pub FakeSurveys is Peers {
  fn respond(edit self, request: PeerRequest) -> FakeResponse {
    if @refusals.pop() is some(status) { return FakeResponse { status } }
    if @broken_page is some((name, value)) and request.query.get(name) == value {
      @broken_calls += 1
      return FakeResponse { status: 503 }
    }

    edit tries = @tries.get_or_insert("{request.query}", 0)
    tries += 1
    if @first_replies.get(tries - 1) is some(status) { return FakeResponse { status } }

    token = request.header("authorization")
    key = request.header("x-api-key")
    if request.peer == "own" or (request.peer == "both" and request.route.has("prices")) {
      expect key is none  // Neither survey ever sees the other's secret.
      if token != "Bearer own-secret" { return FakeResponse { status: 401 } }
      own_page(@own, request.query)
    } else {
      expect token is none
      if key != "partner-secret" { return FakeResponse { status: 401 } }
      partner_page(@partner, request.query)
    }
  }
}

fn in_month(records: [(Text, Text)], month: Str) -> List<Text> {
  records.filter(record => record.0 == month).map(record => record.1)
}

fn own_page(all: [(Text, Text)], query: Map<Text, Text>) -> FakeResponse {
  records = in_month(all, query["month"])
  start = (query.get("cursor") else "0").to_int() else panic("a cursor is one that was sent")
  end = min(start + page_size, records.size)
  var page = json.object().put("total", records.size).raw_list("records", records[start..end])
  if end < records.size { page = page.put("next", "{end}") }
  FakeResponse { body: page.finish() }
}

fn partner_page(all: [(Text, Text)], query: Map<Text, Text>) -> FakeResponse {
  records = in_month(all, query["from"][..7])
  start = ((query["page"].to_int() else panic("a page is a number")) - 1) * page_size
  page = json.object()
    .put("count", records.size)
    .put("pages", records.size.ceil_div(page_size))
    .raw_list("results", records[start..].first_items(page_size))
  FakeResponse { body: page.finish() }
}

// ## The settings that lead to them

pub fn secrets() -> List<Text> {
  ["OWN_SURVEY_TOKEN=own-secret", "PARTNER_SURVEY_KEY=partner-secret"]
}

pub fn urls() -> List<Text> {
  ["OWN_SURVEY_URL={peer_address("own")}", "PARTNER_SURVEY_URL={peer_address("partner")}"]
}

// ## Adding records

pub fn FakeSurveys.add_own(
  edit self,
  date: Str,
  market: Str,
  shop: Str,
  item: Str,
  package: Str,
  fils: Int?,
) {
  (size, some(unit)) = package.cut(' ') else panic("a package has a size and a unit")
  record = json.object()
    .put("id", "v{@own.size}")
    .put("date", date)
    .put("market", market)
    .put("shop", shop)
    .put("item", item)
    .raw("size", size)
    .put("unit", unit)
    .raw("fils", fils.map(known => "{known}") else "null")
  @own.push((date[..7], record.finish()))
}

pub fn FakeSurveys.add_partner(
  edit self,
  date: Str,
  market: Str,
  shop: Str,
  item: Str,
  package: Str,
  price: Str,
) {
  record = json.object()
    .put("id", @partner.size)
    .put("date", date)
    .put("market", market)
    .put("outlet", shop)
    .put("commodity", item)
    .put("package", package)
    .put("price", price)
    .put("currency", "JOD")
  @partner.push((date[..7], record.finish()))
}

pub fn add_visit(visit: Visit) {
  Visit { market, shop, item, package, fils, .. } = visit
  date = "{visit.date()}"
  dinars = fils.map(known => money.dinars(known)) else ""
  match visit.survey {
    :own => Peers.add_own(date, market, shop, item, package, fils)
    :partner => Peers.add_partner(date, market, shop, item, package, dinars)
  }
}

// Each of these shops of ours asks the same for a kilogram of each item.
pub fn add_prices(
  month: Int,
  market: Str,
  shops: [Int],
  items: [Text] = ["rice"],
  fils: Int = 1000,
  day: Int = 5,
) {
  for shop in shops {
    for item in items {
      add_visit(Visit { month, day, market, shop: "{shop}", item, fils })
    }
  }
}

pub fn numbered(shops: Size) -> List<Int> { List.filled_by(shops, i => i + 1) }

// ## Drawn records

pub type Code = Int where 1 <= it <= 3
pub type Day = Int where 1 <= it <= 2

// A visit in December. There are few shops and days, so that repeats and ties are common.
pub data DrawnVisit { survey: surveys.Survey, is_in_a: Bool, code: Code, day: Day }

// Records this price for a kilogram of rice, and returns the record's survey and id.
pub fn DrawnVisit.add(self, fils: Int) -> Text {
  market = if @is_in_a { "A" } else { "B" }
  add_visit(Visit { month: 12, day: @day, survey: @survey, market, shop: "{@code}", fils })
  if @survey == :own { "own v{Peers.own.size - 1}" } else { "partner {Peers.partner.size - 1}" }
}

pub const drawn_pair = SameShop { own: "1", partner: "2" }

// Returns which of its market's shops it was, if the plan has that pair.
pub fn DrawnVisit.paired_shop(self) -> Text {
  if @survey == :partner and @code == 2 { "own 1" } else { "{@survey} {@code}" }
}

// The last is set aside before it's compared with anything, since it's over 10,000 dinars.
pub table Price | fils: Int {
  absent        | 0
  low           | 1
  tiny          | 50
  fair          | 1000
  high          | 1_000_000
  over_limit    | 10_000_001
}
