import random
import ./samples { header }

// The plain version, which sends every line through the CSV library.
fn plain_parse(layout: Layout, text: [u8]) -> Batch {
  var batch = Batch.new()
  if text.is_empty() { return batch }
  for line in (text.strip_suffix("\n") else text).split('\n') { batch.add_line(layout, line) }
  batch
}

fn any_digits(edit rng: random.Rng, most: Int) -> Text {
  List.filled_by(rng.below(most + 1), _ => "{[0, 9, rng.below(10)][rng.below(3)]}").join("")
}

fn any_cell(edit rng: random.Rng, column: Column?) -> Text {
  if column != :time {
    sign = ["", "", "-", "+"][rng.below(4)]
    return "{sign}{any_digits(edit rng, 8)}{if rng.chance(0.7) { ".{any_digits(edit rng, 5)}" } else { "" }}"
  }

  date = ["2026-01-31", "2026-01-30", "2026-02-30", "1969-12-31", "4999-12-31"][rng.below(5)]
  clock = "{[0, 9, 23, 24][rng.below(4)].zero_pad(2)}:{rng.between(55, 60)}"
  ending = ["", "Z", ":00", ":59Z", ":60Z", ":61", ":30.5Z", ":00-03:30"][rng.below(8)]
  "{date}{["T", " ", "t"][rng.below(3)]}{clock}{ending}"
}

test "the quick paths read what the plain version does" (seed: u32) {
  var rng = random.new(seed), titles = "{header},note".split(',').list()
  rng.shuffle(edit titles)
  layout = Layout.from_header(titles.join(","))

  var text = List<u8>()
  for _ in 0..40 {
    text.extend(layout.columns.map(column => any_cell(edit rng, column)).join(","))
    text.extend(["\n", "\r\n"][rng.below(2)])
  }

  for _ in 0..rng.below(30) {
    at = rng.below(text.size)
    text[at] = [rng.bytes(1)[0], "\n\r,\"-.e :/".bytes[rng.below(10)]][rng.below(2)]
  }

  text.truncate(text.size - rng.below(4))
  expect parse_lines(layout, text) == plain_parse(layout, text)
}

// How one logger writes a column. Most cells follow it, so that whole rows take the vector code.
data Habit { column: Column?, places: Int, is_signed: Bool, is_quoted: Bool, ending: Str }

const notes: [Str] = ["", "7", "at sea", "S\u{e3}o Lu\u{ed}s", `"a, b"`, `""`, `"5"" swell"`]
const endings: [Str] = ["", ":00Z", ":SS", ":SSZ", ":SS+08:00", ":SS.SSSZ", ":SS.SSSSSS-03:30"]

fn Habit.cell(self, edit rng: random.Rng, minute: Int) -> Text {
  text = match @column {
    none => return "{notes[rng.below(notes.size)]}"
    some(:time) =>
      "{Moment.from_ms(minute * 60_000)}"[..16] + @ending.replace("SS", rng.below(60).zero_pad(2))
    some(_) => {
      size = F64(rng.below(10.pow(rng.between(1, 6)))) / F64(10.pow(@places))
      (if @is_signed and rng.chance(0.5) { -size } else { size }).to_fixed(@places)
    }
  }

  if @is_quoted { "\"{text}\"" } else { text }
}

test "the vector code reads a logger's lines as the plain version does" (seed: u32) {
  var rng = random.new(seed), titles = "{header}{",note".repeat(rng.below(3))}".split(',').list()
  rng.shuffle(edit titles)
  layout = Layout.from_header(titles.join(","))
  habits = layout.columns.map(column => Habit {
    column,
    places: rng.below(5),
    is_signed: rng.chance(0.2),
    is_quoted: rng.chance(if column == :time { 0.5 } else { 0.1 }),
    ending: endings[rng.below(endings.size)],
  })

  // The ends of the range of times, an ordinary midnight, and one with a leap second.
  var minute = [-100, 1_593_626_300, 29_453_700, 24_720_400][rng.below(4)], text = List<u8>()
  crlf_share = [0.0, 0.0, 0.5, 1.0][rng.below(4)]
  for _ in 0..[20, 100, 300][rng.below(3)] {
    minute += [1, 1, 1, 1, 1, 1, 0, -3, 97][rng.below(9)]
    cells = habits.map(habit => {
      if rng.chance(0.01) { any_cell(edit rng, habit.column) } else { habit.cell(edit rng, minute) }
    })

    text.extend(cells.join(","))
    text.extend(if rng.chance(crlf_share) { "\r\n" } else { "\n" })
  }

  for _ in 0..rng.below(20) {
    at = rng.below(text.size)
    text[at] = [rng.bytes(1)[0], "\n\r,\"-.e :/2469".bytes[rng.below(14)]][rng.below(2)]
  }

  // It's read in pieces that end anywhere.
  var parser = Parser.new(layout)
  for piece in text.chunks(rng.between(50, 2 * text.size)) { parser.add(piece) }
  expect parser.finish() == plain_parse(layout, text)
}

test "each byte of a usual line is checked" {
  layout = Layout.from_header("{header},note")
  line = each(
    "2016-12-31T23:59:50Z,12.25,6000,9.5,-5,11.125,a\n",
    "\"2026-01-01 09:00:00.5+08:00\",12,123456,.5,359.0,7,\"a,b\"\n",
  )
  var text = copy line.repeat(20).bytes
  at = 17 * line.size + each(0..line.size)
  text[at] = each("\n\r,\"-.:036x".bytes.list())
  expect parse_lines(layout, text) == plain_parse(layout, text)
}

test "a line may be longer than the window, and lines may be very short" {
  layout = Layout.from_header("{header},note")
  usual = "2026-01-01T00:00:00Z,12.25,6000,10,-5,11.5,"
  long = usual + "x".repeat(each(65_534, 65_535, 65_536, 140_000) - usual.size)
  text = "{long}\n{usual}\n{"\n".repeat(700)}{usual}\nx\n{long}"
  batch = parse_lines(layout, text)
  expect batch.readings.line == [0, 1, 702, 704]
  expect batch == plain_parse(layout, text)
}

test "a line that begins with a space is still a reading, unless it's blank" {
  layout = Layout.from_header(header)
  usual = "2026-01-01T00:00:00Z,12.25,6000,10,-5,11.5\n"
  (odd, readings) = each((" {usual}", 41), ("\n", 40), (" \t\r\n", 40))
  before = each(0, 1, 16, 17, 39, 40)
  text = usual.repeat(before) + odd + usual.repeat(40 - before)
  batch = parse_lines(layout, text)
  expect batch.readings.size() == readings and batch == plain_parse(layout, text)
}

test "usual lines take the quick path" {
  line = each(
    "2026-01-01T00:00:00Z,12.25,6000,10,-5,11.5,\n",
    "\"2026-01-01T08:00:00+08:00\",12.25,6000,10,-5,11.5,\"rain, then fog\"\r\n",
  )
  var parser = Parser.new(Layout.from_header("{header},note"))
  parser.add(line.repeat(lanes))
  expect parser.block.irregular == [0; block_rows]

  // The lines are still in the window, and the first cells' openers are the last that were found.
  var ends = copy parser.block.ends, openers = copy ends, minutes = copy parser.block.minutes
  shape = parser.block.shape else panic("a time was read")
  for edit end in ends[..lanes] { end += u16(line.find_or_end(',') + 1) }
  expect cells.read_times(parser.window, shape, 0, 1, ends, edit openers, edit minutes) == (1, 0)
  expect minutes[lanes - 1] == 29_453_760

  var values = copy parser.block.values[0]
  for edit end in ends[..lanes] { end += 6 }
  places = each(0..=3)
  expect cells.read_values(parser.window, ',', places, 1, ends, edit openers, edit values)[0] == 0
  expect values[lanes - 1] == 12_250
}
