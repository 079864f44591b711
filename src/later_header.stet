// Finds a joined export's header that differs from the log's first.
//
// If an export has no last line break, the next one's header shares a line with its last row, and
// nothing marks where the row ends. So a line with no valid reading is judged from its end:
// - If it ends with the first header, what comes before must be nothing, or pass for a row, as
//   "…,13.5" does. Anything else, such as "local_" or "ship,", is the start of another header.
// - If it doesn't, it has another header if one of its cells names a needed column.
import unicode
import ./first_header { Column, HeaderError, Layout, byte_order_mark, folded, line_number }

// Every piece of the log is read by the first header, so none may have another. This is given the
// pieces in the file's order, and counts their lines so that it can name the first such header.
pub type HeaderCheck { lines_before: Size = 0 }

pub fn HeaderCheck.new() -> HeaderCheck { HeaderCheck {} }

// `other_header` is the first of the piece's lines that has one, counting from 0.
pub fn HeaderCheck.next_piece(edit self, line_count: Size, other_header: Int?) {
  if other_header is some(line) {
    fail HeaderError.later_differs(line_number(@lines_before + line))
  }

  @lines_before += line_count
}

// Takes a line that has no valid reading.
pub fn is_other_header(first: Layout, line: [u8]) -> Bool {
  // This is only for speed, since a whole export may be unreadable.
  lower = line.lower_ascii()
  if not Column.all.any(column => lower.contains(column.title)) { return false }

  // A byte-order mark shows where an export began.
  line.utf8_lossy()
    .split_text(byte_order_mark)
    .any(part => has_other_header(first, folded_cells(part)))
}

fn has_other_header(first: Layout, take cells: List<Text>) -> Bool {
  if not ends_with_header(cells, first.titles) { return names_a_column(first, cells) }

  before = without_headers(cells, first.titles)
  not (before == [""] or passes_for_row(first, before))
}

// A line that a row and a header share needn't be valid CSV, so `cells_of` can't cut it.
fn folded_cells(line: Str) -> List<Text> {
  are_quotes_paired = line.count("\"") % 2 == 0
  var cells = List<Text>(), start: Size = 0, is_quoted = false
  for at, byte in line.bytes {
    if byte == '"' {
      is_quoted = are_quotes_paired and not is_quoted
    } else if byte == ',' and not is_quoted {
      cells.push(folded(line[start..at]))
      start = at + 1
    }
  }

  cells.push(folded(line[start..]))
  cells
}

// The header's first title may be on the end of a cell.
fn ends_with_header(cells: [Text], titles: [Text]) -> Bool {
  shared = Size.of(cells.size - titles.size) else return false
  cells[shared].ends_with(titles[0]) and cells[shared + 1..] == titles[1..]
}

// The header may be there several times, since an export may have had no rows.
fn without_headers(take cells: List<Text>, titles: [Text]) -> List<Text> {
  while ends_with_header(cells, titles) {
    shared = cells.size - titles.size
    cells[shared] = copy cells[shared].trim_suffix(titles[0]).trim()
    cells.truncate(shared + 1)
  }

  cells
}

// A row, whole or cut short, ends with a value. Or else it has one somewhere, isn't too long, and
// doesn't end with what looks like the start of a title.
fn passes_for_row(first: Layout, cells: [Text]) -> Bool {
  if is_value(cells[cells.size - 1]) { return true }
  if cells.size > first.columns.size or not cells.any(cell => is_value(cell)) { return false }

  // A column that isn't needed may hold any words.
  last = cells.find_last_where(cell => not cell.is_empty()) else panic("one of them is a value")
  not cells[last].ends_with("_") and (first.columns[last] is none or not is_word(cells[last]))
}

// Whether a cell is one of the six names, or has one that was joined onto a row. A note such as
// "on time" has none, unless a header's worth of words runs on past the row's end.
fn names_a_column(first: Layout, cells: [Text]) -> Bool {
  for index, cell in cells {
    column = Column.all.first_where(each => cell.ends_with(each.title)) else continue
    before = cell.trim_suffix(column.title)
    if before.is_empty() or is_value(before) { return true }

    is_row_end = index == first.columns.size - 1
    if is_row_end and cells[index..].count(each => is_word(each)) >= Column.all.size { return true }
  }

  false
}

const in_times = ascii_set("0123456789-+:. tz")

// A number, or a time that may be cut short.
fn is_value(cell: Str) -> Bool {
  cell.to_float() is not none or (cell.get(4) == '-' and cell.skip(0, in_times) == cell.size)
}

// What loggers write in place of a number.
const placeholders: [Str] = ["nan", "na", "n/a", "null", "none"]

fn is_word(cell: Str) -> Bool {
  cell.chars.any(char => unicode.is_letter(char))
    and not is_value(cell)
    and not placeholders.has(cell)
}
