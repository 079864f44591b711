// Words the audit's rows. Each part of a row is looked up in a table and stored as a whole word,
// whose spare bytes the next part overwrites.
import ./outcomes { Code, Outcomes, blank, hundredths, rejected }
import ./verdict { Verdict }

pub const header = "line,verdict,corrected_kw,excess_percent\n"

// The slow way, for a group that has a number outside the tables.
fn fallback_row(line: Int, code: Code, corrected_kw: F32) -> Text {
  if code == blank { return "" }
  if code >= rejected { return "{line}{rejection(Verdict.all[code - rejected])}" }
  "{line},used,{corrected_kw.to_fixed(2)}{last_cell(code)}"
}

fn rejection(verdict: Verdict) -> Text { ",{verdict.name},,\n" }

fn last_cell(code: Int) -> Text { ",{(F64(code) / 100.0).to_fixed(2)}\n" }

// Rows are written in groups, whose line numbers are the same but for the last two digits.
const group = 100

// No row is longer than this, with its spare bytes.
const room = 48

// Returns a CSV row for each line that isn't blank.
pub fn text_of(outcomes: Outcomes, first_line: Size) -> List<u8> {
  count = outcomes.codes.size
  var text = List<u8>(), buffer = [u8(0); group * room], start: Size = 0
  text.reserve_exact(28 * count)
  while start < count {
    line = first_line + start
    end = min(start + group - line % group, count)
    (codes, corrected_kw) = (outcomes.codes[start..end], outcomes.corrected_kw[start..end])
    if put_group(edit buffer, line, codes, corrected_kw) is some(size) {
      text.extend(buffer[..size])
    } else {
      for at, code in codes { text.extend(fallback_row(line + at, code, corrected_kw[at])) }
    }

    start = end
  }

  text
}

// Returns the size of the rows, or none if one of their numbers is outside the tables.
simd fn put_group(
  edit out: [u8; group * room],
  first_line: Size,
  codes: [Code],
  corrected_kw: [F32],
) -> Size? {
  require first_line % group + codes.size <= group, corrected_kw.size == codes.size

  if not (group <= first_line < group * 100_000_000) { return none }
  lead = word_of("{first_line / group}")
  lead_size = size_of(lead)
  heads = used_heads[first_line % group..first_line % group + codes.size]

  var kw = [u32(0); group]
  for i in 0..codes.size { kw[i] = u32(hundredths(corrected_kw[i], 1 << 30)) }

  var at: Size = 0
  for i, code in codes {
    edit row = out[at..at + room]
    row.store_le64(0, lead)
    row.store_le64(lead_size, heads[i])
    if code < rejected {
      tens = try kw_tens.get(Int(kw[i] / 1000))
      last = try last_cells.get(Int(code) - lowest_code)
      tens_end = lead_size + 8 + size_of(tens)
      row.store_le32(lead_size + 8, tens)
      row.store_le32(tens_end, kw_units[kw[i] % 1000])
      row.store_le64(tens_end + 4, last)
      at += tens_end + 4 + size_of(last)
    } else if code != blank {
      ending = rejections[code - rejected]
      row[lead_size + 2..lead_size + 34].copy_from(ending.bytes)
      at += lead_size + 2 + ending.size
    }
  }

  at
}

// A word has its first character in its lowest byte, and zeros after its last.
fn word_of(text: Str) -> u64 { text.bytes.load_le64_padded() }

inline fn size_of(word: u64) -> Int { 8 - word.leading_zeros() / 8 }

// A used reading's row, such as "1234,used,5049.00,10.00", has the parts "12", "34,used,", "504",
// "9.00" and ",10.00\n".
const used_heads: List<u64> = List.filled_by(group, line => word_of("{line.zero_pad(2)},used,"))
const kw_tens: List<u32> = List.filled_by(10_000, n => if n == 0 { 0 } else { u32(word_of("{n}")) })

const kw_units: List<u32> =
  List.filled_by(1000, n => u32(word_of("{n / 100}.{(n % 100).zero_pad(2)}")))

// These go from -40% to 150%, as a used reading's excess does.
const lowest_code = -4000
const last_cells: List<u64> = List.filled_by(19_001, n => word_of(last_cell(lowest_code + n)))

type Rejection { bytes: [u8; 32], size: Int where 0 <= it <= 32 }

const rejections: List<Rejection> = Verdict.all.map(verdict => padded(rejection(verdict)))

fn padded(text: Str) -> Rejection {
  var bytes = [u8(0); 32]
  bytes[..text.size].copy_from(text)
  Rejection { bytes, size: text.size }
}
