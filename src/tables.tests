test "each column is aligned as it says, and an empty last cell adds no spaces" {
  rows: List<List<Text>> = [["rice", "1.000", ""], ["cooking gas", "12.500", "local"], ["Total"]]
  expect with_headings([left("Item"), right("Price"), left("Source")], rows) == """
    Item          Price  Source
    rice          1.000
    cooking gas  12.500  local
    Total

    """
}

test "an Arabic name is marked in a table, and not in a sentence" {
  expect without_headings([["إربد, 12 km", "3"]]) == "\u{200e}إربد\u{200e}, 12 km\u{200e}  3\n"
  expect safe_lines(["For أرز\u{1b}, 3"]) == "For أرز\u{fffd}, 3\n"
}
