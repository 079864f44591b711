// The log's first line, which says where each column is. Every row is read by it.
import csv
import unicode

pub table Column | title: Literal {
  time           | "time"
  speed          | "speed_kn"
  power          | "power_kw"
  wind_speed     | "wind_kn"
  wind_angle     | "wind_deg"
  draft          | "draft_m"
}

// The number that the audit and messages give a line. The header is line 1.
pub fn line_number(lines_since_header: Size) -> Size { lines_since_header + 2 }

pub type HeaderError = not_csv | lacks(Column) | repeats(Column) | later_differs(line_number: Int)

HeaderError is Shown {
  fn text(self) -> LogLine {
    match self {
      :not_csv => "the first line isn't a CSV header"
      :lacks(column) => "the header has no column {column.title}"
      :repeats(column) => "the header has the column {column.title} twice"
      :later_differs(line) => "line {line}: a later header has different columns from the first"
    }
  }
}

pub const byte_order_mark = "\u{feff}"

// Each list has an item for each of the header's cells.
pub type Layout {
  pub readonly columns: List<Column?>,  // none for a cell that isn't needed
  pub readonly titles: List<Text>,      // folded, for a later header to be compared with
}

pub fn Layout.from_header(header: [u8]) -> Layout {
  cells = cells_of(header) else fail HeaderError.not_csv
  columns = cells.map(cell => column_named(cell))
  for column in Column.all {
    count = columns.count(each => each == column)
    if count == 0 { fail HeaderError.lacks(column) }
    if count > 1 { fail HeaderError.repeats(column) }
  }

  // Reading the line drops one byte-order mark. A second counts as part of the first title, though
  // the CSV library skips it.
  var titles = cells.map(cell => folded(cell))
  if header.starts_with(byte_order_mark) { titles[0].insert(0, byte_order_mark) }
  Layout { columns, titles }
}

// A cell without its capitals, its quotes or the spaces around it. A log may have a header for
// each row, so the usual cell is copied just once.
pub fn folded(cell: Str) -> Text {
  lower = unicode.lower(cell.trim_chars("\"").trim())
  if lower.has('"') { lower.replace("\"", "").trim() } else { lower }
}

fn column_named(title: Str) -> Column? {
  Column.all.first_where(column => column.title == title.trim())
}

// Each line is read alone, so that a stray quote can't swallow the lines after it.
pub fn cells_of(line: [u8]) -> List<Text>? {
  var rows = csv.rows(line.trim_end().utf8_lossy(), ',') catch csv.ParseError(_) { return none }
  rows.pop()
}
