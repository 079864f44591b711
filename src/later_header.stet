// Tells the header of a joined export from a line that's only unreadable. After an export with no
// last line break, the header shares a line, and its first name is on the end of a cell.
import unicode
import ./first_header { Column, Layout, byte_order_mark, folded }

// Whether a line with no valid reading has a header that differs from the log's first.
pub fn is_other_header(first: Layout, line: [u8]) -> Bool {
  // This is only for speed, since a whole export may be unreadable.
  lower = line.lower_ascii()
  if not Column.all.any(column => lower.contains(column.title)) { return false }

  // A byte-order mark shows where an export began.
  line.utf8_lossy()
    .split_text(byte_order_mark)
    .any(part => has_other_header(first, folded_cells(part)))
}

// A line that a row and a header share needn't be valid CSV, so `cells_of` can't cut it.
fn folded_cells(line: Str) -> List<Text> {
  are_quotes_paired = line.count("\"") % 2 == 0
  var cells = List<Text>(), start: Size = 0, is_quoted = false
  for at, byte in line.bytes {
    if byte == '"' {
      is_quoted = are_quotes_paired and not is_quoted
    } else if byte == ',' and not is_quoted {
      cells.push(folded(line[start..at]))
      start = at + 1
    }
  }

  cells.push(folded(line[start..]))
  cells
}

fn has_other_header(first: Layout, take cells: List<Text>) -> Bool {
  if not remove_titles(edit cells, first.titles) { return has_name(first, cells) }

  // An export may have had only its header.
  while remove_titles(edit cells, first.titles) {}
  not (cells == [""] or is_row(first, cells))
}

// If the cells end with these titles, leaves only what came before them.
fn remove_titles(edit cells: List<Text>, titles: [Text]) -> Bool {
  shared = Size.of(cells.size - titles.size) else return false
  if cells[shared + 1..] != titles[1..] { return false }

  before = cells[shared].strip_suffix(titles[0]) else return false
  cells[shared] = copy before.trim()
  cells.truncate(shared + 1)
  true
}

// Whether these cells are a row, whole or cut short. If they aren't, they're part of the header
// that follows them, as "local_" is of "local_time", and "ship," is of "ship,time".
fn is_row(first: Layout, cells: [Text]) -> Bool {
  if is_value(cells[cells.size - 1]) { return true }
  if cells.size > first.columns.size or not cells.any(cell => is_value(cell)) { return false }

  // A column that isn't needed may hold any words.
  last = cells.find_last_where(cell => not cell.is_empty()) else panic("one of them is a value")
  not cells[last].ends_with("_") and (first.columns[last] is none or not is_word(cells[last]))
}

// Whether a cell is one of the six names, or has one that was joined onto a row. A note such as
// "on time" has none, unless a header's worth of words runs on past the row's end.
fn has_name(first: Layout, cells: [Text]) -> Bool {
  for index, cell in cells {
    column = Column.all.first_where(each => cell.ends_with(each.title)) else continue
    before = cell.trim_suffix(column.title)
    if before.is_empty() or is_value(before) { return true }

    is_row_end = index == first.columns.size - 1
    if is_row_end and cells[index..].count(each => is_word(each)) >= Column.all.size { return true }
  }

  false
}

const in_times = ascii_set("0123456789-+:. tz")

// A number, or a time that may be cut short.
fn is_value(cell: Str) -> Bool {
  cell.to_float() is not none or (cell.get(4) == '-' and cell.skip(0, in_times) == cell.size)
}

// What loggers write in place of a number.
const placeholders: [Str] = ["nan", "na", "n/a", "null", "none"]

fn is_word(cell: Str) -> Bool {
  cell.chars.any(char => unicode.is_letter(char))
    and not is_value(cell)
    and not placeholders.has(cell)
}
