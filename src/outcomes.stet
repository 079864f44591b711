// What became of each line of a piece, in six bytes, which is all that an audit keeps of the log.
import cpu/simd512
import ./correct { Corrections }
import ./logbook { Logbook }
import ./verdict { Verdict }

// For a used reading, it's the excess in hundredths of a percent, which `implausible_power` keeps
// far below `rejected`. For any other, it's `rejected` plus the verdict's number.
pub type Code = i16
pub const rejected: Code = 30_000
pub const blank: Code = 31_000

// `corrected_kw` means something only for a used reading.
pub data Outcomes { codes: List<Code>, corrected_kw: List<F32> }
  where corrected_kw.size == codes.size

// Each line is blank until it's recorded, apart from those that the logbook dropped.
pub fn Outcomes.new(logbook: Logbook) -> Outcomes {
  claim result.codes.size == logbook.line_count
  claim never panics

  var codes = List.filled(logbook.line_count, blank)
  for line in logbook.unreadable_lines { codes[line] = code_of(:unreadable, 0.0) }
  for line in logbook.duplicate_lines { codes[line] = code_of(:duplicate, 0.0) }
  Outcomes { codes, corrected_kw: List.filled(logbook.line_count, F32(0)) }
}

// Rounds as `to_fixed(2)` does. An F32 times 100 is exact as an F64, and so is adding a half to it.
pub inline fn hundredths(size: F32, most: Int) -> Int {
  require most >= 0

  (F64(size) * 100.0 + 0.5).to_int_clamped(0, most)
}

pub inline fn code_of(verdict: Verdict, excess: F32) -> Code {
  size = i16(hundredths((excess * 100.0).abs(), rejected - 1))
  signed = if excess < 0.0 { -size } else { size }
  if verdict is :used { signed } else { rejected + i16(Int(verdict)) }
}

// Records the readings that came from `lines`.
pub simd fn Outcomes.record(edit self, lines: [Int], verdicts: [Verdict], numbers: Corrections) {
  require verdicts.size == lines.size

  simd512.enable()

  var start: Size = 0
  while start < lines.size {
    count = consecutive_count(lines[start..])
    (first, end) = (lines[start], start + count)
    @corrected_kw[first..first + count].copy_from(numbers.corrected_kw[start..end])
    encode(verdicts[start..end], numbers.excess[start..end], edit @codes[first..first + count])
    start = end
  }
}

inline fn consecutive_count(lines: [Int]) -> Size {
  for index in 1..lines.size {
    if lines[index] -% lines[index - 1] != 1 { return index }
  }

  lines.size
}

inline fn encode(verdicts: [Verdict], excess: [F32], edit codes: [Code]) {
  require excess.size == verdicts.size, codes.size == verdicts.size

  for i in 0..codes.size { codes[i] = code_of(verdicts[i], excess[i]) }
}
