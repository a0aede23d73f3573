// Lines up the text report's tables. Any cell may hold a name from the plan or a survey, which may
// be in Arabic or have control codes in it.
import unicode { Align }

pub data Column { heading: Text, align: Align }

pub fn left(take heading: Text) -> Column { Column { heading, align: :left } }
pub fn right(take heading: Text) -> Column { Column { heading, align: :right } }

// A row may stop short of the last columns.
pub fn with_headings(columns: [Column], take rows: List<List<Text>>) -> Text {
  rows.insert(0, columns.map(column => column.heading))
  left_to_right(unicode.format_table(rows, columns.map(column => column.align)))
}

// Every column is aligned left.
pub fn without_headings(rows: [List<Text>]) -> Text {
  left_to_right(unicode.format_table(rows, []))
}

// Puts each sentence on a line, and makes it as safe to print as a cell is.
pub fn safe_lines(sentences: [Text]) -> Text {
  rows: List<List<Text>> = sentences.map(sentence => [sentence])
  unicode.format_table(rows, [])
}

// ## Arabic names

const left_to_right_mark = "\u{200e}"

// Figures that follow an Arabic name are shown from right to left, and so under the wrong headings.
// An invisible mark on each side of the name stops that. They go in last, since format_table would
// drop them.
fn left_to_right(lined_up: Str) -> Text {
  lined_up.split('\n')
    .map(line => line.split_text("  ").map(cell => marked(cell)).join("  "))
    .join("\n")
}

// A name may be followed by a comma, and then a distance or another name.
fn marked(cell: Str) -> Text {
  if cell.is_ascii() { return cell }
  left_to_right_mark + cell.replace(",", "{left_to_right_mark},") + left_to_right_mark
}
