// What the two surveys have in common: their records, their calls and the checks on their pages.
import json { Json }
import time
import web

pub type Survey = own | partner

// One price from one visit to a shop, in the survey's own words. `fils` is the package's price, or
// none if the shop didn't have the item.
pub data Record { date: time.Date, market: Text, shop: Text, item: Text, package: Text, fils: Int? }

pub type Content = record(Record) | unreadable(why: Text)
pub data Row { survey: Survey, id: Text, content: Content }

// `total` is the number of rows on all of the month's pages together.
pub data Page { total: Int, rows: List<Row>, is_last: Bool }

pub table Incomplete | message: LogLine {
  total_changed      | "its records changed while they were being read, so try again"
  repeated_id        | "it sent the same record twice"
  empty_page         | "it sent an empty page before the last one"
  too_many           | "it sent more records than it said it has"
  too_few            | "it sent fewer records than it said it has"
}

pub Incomplete is Shown {
  fn text(self) -> LogLine { @message }
}

// The client is private, so that every call is made by `get`, which retries it.
pub type Api { client: web.Client }

pub fn Api.new(url: Url, take auth: web.Auth? = none) -> Api {
  Api { client: web.Client { site: web.site(url), auth } }
}

// Reading changes nothing, so a call that fails can be made again. The client's own retries can't
// see that a page's JSON was cut short, and have a budget that a long, busy survey uses up.
pub fn Api.get<T: Json + Owned>(self, path: Url) -> T {
  retry = web.Retry {
    max_attempts: 4,
    first_delay: 1s,
    statuses: [429, 500, 502, 503, 504],
    retry_truncated: true,
  }

  // With `truncate_body`, a refusal is retried even if its own body breaks off. But a page that's
  // too large is then returned in part, as `truncated`.
  call = web.Request {
    headers: [("accept", "application/json")],
    timeout: 30s,
    decompress: true,
    allow_close_delimited: true,
    truncate_body: true,
  }

  outcome = web.with_retries(call, retry, () => {
    // Without `once`, the client would resend a lost call by itself, and so give it a fifth try.
    sent = @client.send(path, web.Request { ..call, effect: :once })
    if sent is :response(reply) and reply.ok() {
      if reply.truncated { return :too_large(reply.status, :body) }
      if reply.maybe_truncated and is_cut_short<T>(reply.body) {
        return :truncated(reply.status, :ended_early)
      }
    }

    sent
  })

  outcome.require_success(call).parse_json<T>()
}

// If a reply has no length, and just ends when its connection closes, then only its JSON can show
// that it was broken off. What came is then the start of an object, and may end inside a character.
fn is_cut_short<T: Json + Owned>(body: [u8]) -> Bool {
  text = body.trim_partial_char().utf8() else return false
  start = text.trim_prefix("\u{feff}").trim_start()
  (start.is_empty() or start.starts_with("\{"))
    and json.find_read_error<T>(body)?.cause == :not_json
}

// Returns every row of a month, or fails, since a part of a survey would skew the medians without
// anyone noticing. Each page has to bring new rows, so a server can't keep this going in circles.
pub fn read_pages<E>(next_page: fn() -> Page fails E) -> List<Row> {
  // The result is all of every page, up to the one that says it's the last. It has as many
  // different rows as each page said there are.
  claim if succeeds { fetch never failed }
  claim if succeeds {
    result == fetch.calls.flat_map(call => call.result?.rows else [])
  }

  claim if succeeds { result.all_distinct(row => row.id) }
  claim if succeeds { last fetch(_) returned page and page.is_last }
  claim if succeeds {
    every fetch(_) returned page { page.total == result.size }
  }

  var rows = List<Row>(), ids = Set<Text>()
  var page = fetch(next_page)
  total = page.total
  loop {
    invariant rows + page.rows == fetch.calls.flat_map(call => call.result?.rows else [])
    invariant if page.total == total {
      every fetch(_) returned earlier { earlier.total == total }
    }

    if page.total != total { fail Incomplete.total_changed }
    spec before = rows
    for done, row in page.rows {
      invariant rows == before + page.rows[..done]

      if not ids.add(row.id) { fail Incomplete.repeated_id }
      rows.push(row)
    }

    if rows.size > total { fail Incomplete.too_many }
    if page.is_last { break }
    if page.rows.is_empty() { fail Incomplete.empty_page }
    page = fetch(next_page)
  }

  if rows.size < total { fail Incomplete.too_few }
  rows
}

// A claim can name this function's calls, and can't name a callback's.
fn fetch<E>(next_page: fn() -> Page fails E) -> Page { next_page() }
