// Reads pages that each have a total and these ids, and returns the ids.
fn read_ids(pages: [(Int, Str)]) -> Text {
  var sent = 0
  rows = read_pages(() => {
    (total, ids) = pages[sent]
    sent += 1
    on_page = ids.words().map(id => Row { survey: :own, id, content: :unreadable("") })
    Page { total, rows: on_page, is_last: sent == pages.size }
  })

  rows.map(row => row.id).join(" ")
}

test "every page is read" {
  expect read_ids([(3, "a b"), (3, "c")]) == "a b c"
  expect read_ids([(2, "a b"), (2, "")]) == "a b"
  expect read_ids([(0, "")]) == ""
}

test "pages that don't add up to the whole survey are refused" {
  expect read_ids([(3, "a b"), (4, "c d")]) fails Incomplete.total_changed
  expect read_ids([(4, "a b"), (4, "b c")]) fails Incomplete.repeated_id
  expect read_ids([(2, "a"), (2, ""), (2, "b")]) fails Incomplete.empty_page
  expect read_ids([(1, "a b"), (1, "c")]) fails Incomplete.too_many
  expect read_ids([(3, "a b")]) fails Incomplete.too_few
}

type PageSize = Int where 1 <= it <= 5

test "a whole survey is accepted, however it's split into pages" (sizes: List<PageSize>) {
  var pages = List<Text>(), sent = 0
  for size in sizes {
    pages.push(List.filled_by(size, i => "{sent + i}").join(" "))
    sent += size
  }

  if pages.is_empty() or each(true, false) { pages.push("") }
  expect read_ids(pages.map(ids => (sent, ids[..]))) == List.filled_by(sent, i => "{i}").join(" ")
}
