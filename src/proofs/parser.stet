// Why the parser's blocks are the lines of its text.
part of parser

spec fn between(window: Window, start: Int, end: Int) -> [u8] {
  if 0 <= start <= end <= 65_536 { window[margin + start..margin + end] } else { [] }
}

spec fn line_at(window: Window, start: Int, breaks: [Offset], line: Int) -> [u8] {
  between(window, start_of(line, start, breaks), breaks.get(line) else 0)
}

spec fn block_of(window: Window, start: Int, breaks: [Offset]) -> [List<u8>] {
  range_list(0, breaks.size).map(line => line_at(window, start, breaks, line))
}

proof fn block_is_lines(window: Window, start: Int, breaks: [Offset]) {
  require 0 <= start <= 65_536, cells.are_first_breaks(window, start, 65_536, breaks)
  decreases breaks.size

  spec text = between(window, start, start_of(breaks.size, start, breaks))
  claim is_whole_lines(text) and lines_of(text) == block_of(window, start, breaks)

  if breaks.last() is some(last) {
    earlier = breaks[..breaks.size - 1]
    from = start_of(earlier.size, start, earlier)
    line = between(window, from, last)
    block_is_lines(window, start, earlier)
    text_lines.lines_join(between(window, start, from), line + ['\n'])
    prove block_of(window, start, breaks) == block_of(window, start, earlier) + [line]
  }
}
