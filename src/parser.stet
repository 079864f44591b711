// Parses the log as it's read, a block of lines at a time and a column at a time. A cell that the
// vector code doubts is read alone, and a line that is still in doubt goes to the CSV library.
import masks
import ./cells {
  Breaks, Doubts, Minutes, Offset, Offsets, RowCount, TimeShape, Values, Window, block_lines,
  block_rows, lanes, margin, window_size,
}
import ./log_format { Batch, Column, Layout, parse_minute, parse_value }

pub type Parser {
  layout: Layout,
  window: Box<Window> = Box.of([0; window_size]),
  filled: End = 1,           // the offset where the text ends
  long_line: List<u8> = [],  // the start of a line that didn't fit in the window
  block: Block = Block {},
  batch: Batch = Batch.new(),
}

type End = Int where 1 <= it <= 65_536

pub fn Parser.new(take layout: Layout) -> Parser {
  var parser = Parser { layout }
  parser.window[margin] = '\n'
  parser
}

// Makes room for the readings in this many bytes, unless their lines are unusually short.
pub fn Parser.reserve(edit self, bytes: Size) { @batch.reserve(bytes / 36) }

// Has `read` put up to `most` more bytes in the window, and returns how many it put there.
pub fn Parser.read_with<E>(edit self, most: Size, read: fn(edit [u8]) -> Size fails E) -> Size {
  start = margin + @filled
  count = read(edit @window[start..min(start + most, window_size)])
  @filled += count
  @parse_window()
  count
}

pub fn Parser.add(edit self, text: [u8]) {
  var at: Size = 0
  while at < text.size {
    at += @read_with(text.size - at, (edit space) => {
      space.copy_from(text[at..at + space.size])
      space.size
    })
  }
}

// The last line needs no line ending.
pub fn Parser.finish(take self) -> Batch {
  if @filled > 1 or not @long_line.is_empty() { @add("\n") }
  take @batch
}

pub fn parse_lines(layout: Layout, text: [u8]) -> Batch {
  var parser = Parser.new(layout)
  parser.add(text)
  parser.finish()
}

// Parses the whole lines in the window, and moves what's left to its front.
fn Parser.parse_window(edit self) {
  var start: Size = 1
  if not @long_line.is_empty() and @window[margin + 1..margin + @filled].find('\n') is some(size) {
    @long_line.extend(@window[margin + 1..margin + 1 + size])
    @batch.add_line(@layout, @long_line.take())
    start = size + 2
  }

  loop {
    count = cells.find_breaks(@window, start, @filled, edit @block.breaks)
    if count == 0 { break }
    @block.read(@layout, @window, count)
    @keep_block(start, count)
    start = Int(@block.breaks[count - 1]) + 1
  }

  if start == 1 and margin + @filled == window_size {
    @long_line.extend(@window[margin + 1..])
    start = @filled
  }

  @window.copy_items(margin + start, margin + 1, @filled - start)
  @filled -= start - 1
}

// Adds the block's lines to the batch. The first of them begins at the offset `start`.
fn Parser.keep_block(edit self, start: Size, count: Size) {
  var kept: Size = 0
  each_doubt(@block.irregular, count, line => {
    @block.copy_to(edit @batch, kept, line)
    from = if line == 0 { start } else { Int(@block.breaks[line - 1]) + 1 }
    text = @window[margin + from..margin + Int(@block.breaks[line])]
    @batch.add_line(@layout, text)
    kept = line + 1
  })

  @block.copy_to(edit @batch, kept, count)
}

// Visits the doubtful lines among a block's first `count`.
inline fn each_doubt(doubts: Doubts, count: Size, visit: fn(Size)) {
  if doubts == [0; block_rows] { return }
  for row, doubtful in doubts {
    each_lane(row, doubtful, line => if line < count { visit(line) })
  }
}

inline fn each_lane(row: Size, mask: u16, visit: fn(Size)) {
  var left = u64(mask)
  while left != 0 {
    visit(row * lanes + masks.first_set_bit(left))
    left = masks.clear_first_set_bit(left)
  }
}

type Block {
  breaks: Breaks = [0; block_lines + 64],
  ends: Offsets = [0; block_lines],  // of the cells in the column that's being read
  openers: Offsets = [0; block_lines],
  minutes: Minutes = [0; block_lines],
  values: [Values; 5] = [[0; block_lines]; 5],  // in the order of Column's sensors
  irregular: Doubts = [0; block_rows],          // the lines that are left to the CSV library
  shape: TimeShape? = none,
}

fn Block.copy_to(self, edit batch: Batch, start: Size, end: Size) {
  batch.add_columns(
    @minutes[start..end],
    @values[0][start..end],
    @values[1][start..end],
    @values[2][start..end],
    @values[3][start..end],
    @values[4][start..end],
  )
}

// Reads the `count` lines that end at `breaks`.
fn Block.read(edit self, layout: Layout, text: Window, count: Size) {
  rows = count.ceil_div(lanes)
  @irregular = [0; block_rows]
  @ends.copy_from(@breaks[..block_lines])
  @ends[count..].fill(@breaks[count - 1])  // The spare lanes read the last line again.

  // In a block that mixes its line endings, the odd ones may be left to the CSV library.
  if text[margin + Int(@ends[0]) - 1] == '\r' {
    for edit end in @ends { end -= u16(text[margin + Int(end) - 1] == '\r') }
  }

  for index, column in reverse layout.columns {
    opener: u8 = if index == 0 { '\n' } else { ',' }
    match column {
      some(:time) => @read_times(text, opener, rows)
      some(sensor) => @read_values(text, opener, rows, Int(sensor) - 1)
      none => {
        doubts = cells.skip_cells(text, opener, rows, @ends, edit @openers)
        each_doubt(doubts, block_lines, line => @give_up(line))
      }
    }

    @ends = @openers
  }
}

fn Block.give_up(edit self, line: Size) {
  @irregular[line / lanes] |= u16(1) << (line % lanes)
  @openers[line] = @ends[line]
}

const in_quotes = ascii_set_where(c => c is not '"' | '\n')
const unquoted = ascii_set_where(c => c is not ',' | '"' | '\r' | '\n')

// Finds a line's cell, and returns it without its quotes. If it isn't in ASCII, has a quote inside
// it or lacks its opener, this gives up on the line.
fn Block.find_cell(edit self, text: Window, opener: u8, line: Size) -> (Size, Size)? {
  last = margin + Int(@ends[line])
  is_quoted = text[last - 1] == '"'
  end = last - Int(is_quoted)
  allowed = if is_quoted { in_quotes } else { unquoted }
  var start = end
  while allowed.has(text[start - 1]) { start -= 1 }

  before = start - 1 - Int(is_quoted)
  if text[before] != opener or (is_quoted and text[start - 1] != '"') {
    @give_up(line)
    return none
  }

  @openers[line] = u16(before - margin)
  (start, end)
}

fn Block.read_values(edit self, text: Window, opener: u8, rows: RowCount, sensor: Size) {
  places = places_before(text, @ends[0])
  doubts = cells.read_values(text, opener, places, rows, @ends, edit @openers, edit @values[sensor])
  each_doubt(doubts, block_lines, line => {
    if @find_cell(text, opener, line) is some((start, end)) {
      @values[sensor][line] = parse_value(text[start..end])
    }
  })
}

// Guesses how many digits a column has after its point, from the cell that ends here.
fn places_before(text: Window, end: Offset) -> Int {
  for places in 1..=3 {
    byte = text[margin + Int(end) - 1 - places]
    if byte == '.' { return places }
    if not byte.is_digit() { break }
  }

  0
}

fn Block.read_times(edit self, text: Window, opener: u8, rows: RowCount) {
  var start: RowCount = 0
  loop {
    var (row, doubts) = @read_known_times(text, start, rows)
    if doubts == 0 { return }

    // It's usually a new day, whose shape the rest of the row will have too.
    last = row * lanes + doubts.bit_width() - 1
    if @read_time(text, opener, last) {
      cell = text[margin + Int(@openers[last])..margin + Int(@ends[last])]
      if TimeShape.of(cell, @minutes[last]) is some(shape) {
        @shape = shape
        doubts &= @read_known_times(text, row, row + 1).1
      }
    }

    each_lane(row, doubts, line => if line != last { _ = @read_time(text, opener, line) })
    start = row + 1
  }
}

fn Block.read_known_times(
  edit self,
  text: Window,
  start: RowCount,
  rows: RowCount,
) -> (RowCount, u16) {
  shape = @shape else return (start, if start < rows { 0xffff } else { 0 })
  cells.read_times(text, shape, start, rows, @ends, edit @openers, edit @minutes)
}

// Returns false if it gave up on the line.
fn Block.read_time(edit self, text: Window, opener: u8, line: Size) -> Bool {
  (start, end) = @find_cell(text, opener, line) else return false
  @minutes[line] = parse_minute(text[start..end]) else {
    @give_up(line)
    return false
  }

  true
}
