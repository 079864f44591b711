// What the claims mean by a text's lines. None of this runs.

// The last line needs no line break.
pub spec fn lines_of(text: [u8]) -> [List<u8>] {
  decreases text.size

  if text.is_empty() { return [] }
  end = text.find_where(byte => byte == '\n') else return [text]
  [text[..end]] + lines_of(text[end + 1..])
}

pub spec fn is_blank(line: [u8]) -> Bool {
  every byte in line { byte is ' ' | '\t' | '\n' | '\r' | 12 }
}

// Each line that isn't blank is a reading.
pub spec fn reading_count(lines: [List<u8>]) -> Int { lines.count(line => not is_blank(line)) }

pub spec fn has_no_break(text: [u8]) -> Bool {
  every byte in text { byte != '\n' }
}

pub spec fn is_whole_lines(text: [u8]) -> Bool { text.is_empty() or text[text.size - 1] == '\n' }

pub proof fn lines_join(first: [u8], second: [u8]) {
  require is_whole_lines(first)
  decreases first.size
  claim lines_of(first + second) == lines_of(first) + lines_of(second)

  if first.find_where(byte => byte == '\n') is some(end) { lines_join(first[end + 1..], second) }
}
