// Why the pieces of a file have each of its lines once.
part of log_file

// The first offset from `from` on where a line begins, or else `end`.
spec fn next_line(contents: [u8], from: Int, end: Int) -> Int {
  decreases end - from
  claim min(from, end) <= result <= end
  claim result == end or contents.get(result - 1) == '\n'
  claim every at in from..result { contents.get(at - 1) != '\n' }

  if from >= end { return end }
  if contents.get(from - 1) == '\n' { from } else { next_line(contents, from + 1, end) }
}

// `bytes` are those before the offsets from `at` on.
proof fn searches_ahead(contents: [u8], at: Int, end: Int, bytes: [u8]) {
  require at + bytes.size <= end, every i, byte in bytes { contents.get(at - 1 + i) == byte }
  decreases bytes.size
  claim next_line(contents, at, end)
    == if bytes.find('\n') is some(offset) {
      at + offset
    } else {
      next_line(contents, at + bytes.size, end)
    }

  if bytes.size > 0 { searches_ahead(contents, at + 1, end, bytes[1..]) }
}

// The lines that begin in `from..to`.
spec fn Body.lines_in(self, contents: [u8], from: Int, to: Int) -> [List<u8>] {
  (first, last) = (next_line(contents, from, @end), next_line(contents, to, @end))
  if 0 <= first <= last <= contents.size { lines_of(contents[first..last]) } else { [] }
}

proof fn shares_join(body: Body, contents: [u8], from: Int, middle: Int, to: Int) {
  require 0 <= from <= middle <= to, body.end <= contents.size
  claim body.lines_in(contents, from, to)
    == body.lines_in(contents, from, middle) + body.lines_in(contents, middle, to)

  first = next_line(contents, from, body.end)
  cut = next_line(contents, middle, body.end)
  last = next_line(contents, to, body.end)
  if cut < body.end {
    text_lines.lines_join(contents[first..cut], contents[cut..last])
  }
}

// The first `count` pieces have the lines that begin in their shares of the bytes, and no others.
proof fn pieces_tile(body: Body, contents: [u8], count: Int) {
  require 0 <= count, body.end <= contents.size
  decreases count
  claim range_list(0, count).sum(index => reading_count(body.piece_lines(contents, index)))
    == reading_count(body.lines_in(contents, body.start, body.start + count * body.piece_bytes))

  if count > 0 {
    pieces_tile(body, contents, count - 1)
    shares_join(
      body,
      contents,
      body.start,
      body.start + (count - 1) * body.piece_bytes,
      body.start + count * body.piece_bytes,
    )
  }
}

proof fn pieces_have_every_line(body: Body, count: Int) {
  require count == (body.end - body.start).ceil_div(body.piece_bytes)
  claim every contents: List<u8> {
    if body.is_within(contents) {
      range_list(0, count).sum(index => reading_count(body.piece_lines(contents, index)))
        == reading_count(lines_of(contents[body.start..body.end]))
    }
  } by {
    if body.is_within(contents) { pieces_tile(body, contents, count) }
  }
}
