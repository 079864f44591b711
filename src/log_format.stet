// Reads the log, which is CSV with a header and one reading on each line. A bad reading never
// stops the run: its line is set aside, and a bad cell becomes `missing`.
import time
import ./first_header { Layout, cells_of }
import ./later_header { is_other_header }
import ./readings { Minute, Reading, Readings, Thousandths, missing, thousandths_of }
import ./text_lines { is_blank, reading_count }

// What some lines of the log held. They're numbered from 0, and blank ones hold nothing.
pub type Batch {
  pub readonly readings: Readings = Readings.new(),
  pub readonly unreadable_lines: List<Int> = [],
  pub readonly line_count: Size = 0,
  pub readonly other_header: Int? = none,  // the first unreadable line that has one
}
  claim every line: Int { @times_listed(line) <= Int(0 <= line < @line_count) }

pub Batch is Equal

pub spec fn Batch.times_listed(self, line: Int) -> Int {
  @readings.line.count_of(line) + @unreadable_lines.count_of(line)
}

// How many readings it has, whether or not they could be read.
pub spec fn Batch.size(self) -> Int { @readings.size() + @unreadable_lines.size }

// Each of these lines that isn't blank is one reading, under its own number, and there's no other.
pub spec fn Batch.is_of(self, lines: [List<u8>]) -> Bool {
  opaque

  @line_count == lines.size
    and @size() == reading_count(lines)
    and every number, line in lines { @times_listed(number) == Int(not is_blank(line)) }
}

pub proof fn adds_lines(before: Batch, after: Batch, earlier: [List<u8>], lines: [List<u8>]) {
  require before.is_of(earlier),
    after.has_added(before, lines.size, lines.all(line => not is_blank(line)))
  require lines.size == 1 or lines.all(line => not is_blank(line))
  claim after.is_of(earlier + lines)
}

// It has `count` more lines than it had `before`, which are all readings or all blank.
pub spec fn Batch.has_added(self, before: Batch, count: Int, are_readings: Bool) -> Bool {
  @line_count == before.line_count + count
    and @size() == before.size() + (if are_readings { count } else { 0 })
    and every line: Int {
      @times_listed(line)
        == before.times_listed(line) + Int(are_readings and before.line_count <= line < @line_count)
    }
}

pub fn Batch.new() -> Batch {
  claim result.is_of([])

  Batch {}
}

pub fn Batch.reserve(edit self, readings: Size) { @readings.reserve(readings) }

pub fn Batch.into_parts(take self) -> (Readings, List<Int>) {
  (take @readings, take @unreadable_lines)
}

// Takes any line, through the CSV library. The module `parser` is faster on usual ones.
pub fn Batch.add_line(edit self, layout: Layout, line: [u8]) {
  claim @has_added(old self, 1, not is_blank(line))

  number = @line_count
  @line_count += 1
  if line.trim().is_empty() { return }
  match parse_line(layout, line, number) {
    some(reading) => @readings.push(reading)
    none => {
      @unreadable_lines.push(number)
      if @other_header is none and is_other_header(layout, line) { @other_header = number }
    }
  }
}

// Adds a line for each of these readings.
pub fn Batch.add_columns(
  edit self,
  minute: [Minute],
  speed: [Thousandths],
  power: [Thousandths],
  wind_speed: [Thousandths],
  wind_angle: [Thousandths],
  draft: [Thousandths],
) {
  claim @has_added(old self, minute.size, true)
  claim @readings.minute == old @readings.minute + minute
  claim @unreadable_lines == old @unreadable_lines

  @readings.extend_from(@line_count, minute, speed, power, wind_speed, wind_angle, draft)
  @line_count += minute.size
}

// Adds a line for each of these readings, and returns the lines that they had.
pub fn Batch.add_renumbered(edit self, take more: Readings) -> List<Int> {
  @add_columns(more.minute, more.speed, more.power, more.wind_speed, more.wind_angle, more.draft)
  more.into_lines()
}

// Returns none if the line has the wrong number of cells, or no valid time.
fn parse_line(layout: Layout, line: [u8], number: Int) -> Reading? {
  claim if result is some(reading) { reading.line == number }

  cells = try cells_of(line)
  if cells.size != layout.columns.size { return none }

  var values: [Thousandths; 6] = [missing; 6], minute: Minute? = none
  for index, column in layout.columns {
    match column {
      some(:time) => minute = parse_minute(cells[index])
      some(sensor) => values[Int(sensor)] = parse_value(cells[index])
      none => {}
    }
  }

  reading_of(number, try minute, values)
}

// `values` is in the order of Column's cases.
fn reading_of(line: Int, minute: Minute, values: [Thousandths; 6]) -> Reading {
  [_, speed, power, wind_speed, wind_angle, draft] = values
  Reading { line, minute, speed, power, wind_speed, wind_angle, draft }
}

// Takes RFC 3339. It may have a space for its T, and without a zone it's UTC and needs no seconds.
pub fn parse_minute(cell: [u8]) -> Minute? {
  var text = copy cell.trim()
  if text.get(10) == ' ' { text[10] = 'T' }
  if text.size == 16 { text.extend(":00") }
  moment = try (time.parse(text) else time.parse(concat([text, "Z"])))
  Minute.of(moment.ms().floor_div(60_000))
}

// Rounds to the nearest thousandth.
pub fn parse_value(cell: [u8]) -> Thousandths {
  number = cell.trim().to_float() else return missing
  thousandths_of(number)
}
