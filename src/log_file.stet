// Hands out the log in pieces of whole lines, any of which can be asked for again.
part proofs/log_file

import cores
import io
import streams
import system
import ./first_header { HeaderError, Layout }
import ./later_header { HeaderCheck }
import ./log_format { Batch }
import ./logbook { Logbook }
import ./parser { Parser }
import ./shrinking
import ./text_lines { lines_of, reading_count }

// A piece's readings fit in a core's own cache.
const usual_piece_bytes = 512 * 1024

// A file is read again as it's needed. A pipe can't be, so its pieces are kept.
pub type Log = file(Body) | held(List<Logbook>)

// The file from the end of its header up to the size that it had when it was opened.
pub type Body { file: io.File, layout: Layout, start: Size, end: Size, piece_bytes: PieceBytes }
type PieceBytes = Size where it > 0

// The contents have room for it, and it starts where a line does.
spec fn Body.is_within(self, contents: [u8]) -> Bool {
  @start <= @end <= contents.size and (@start == @end or contents.get(@start - 1) == '\n')
}

// Every read of the file has agreed with these contents, so it hasn't been seen to change.
spec fn Body.is_read_from(self, contents: [u8]) -> Bool {
  io.holds(@file.name, contents) and @is_within(contents)
}

// A piece has the lines that begin in its share of the bytes.
spec fn Body.piece_lines(self, contents: [u8], index: Int) -> [List<u8>] {
  @lines_in(contents, @start + index * @piece_bytes, @start + (index + 1) * @piece_bytes)
}

// These four take what the file holds, which means nothing to a log that's held.
pub spec fn Log.is_read_from(self, contents: [u8]) -> Bool {
  if self is :file(body) { body.is_read_from(contents) }
}

pub spec fn Log.fits(self, contents: [u8]) -> Bool {
  if self is :file(body) { body.is_within(contents) }
}

pub spec fn Log.size(self, contents: [u8]) -> Int {
  match self {
    :file(body) => reading_count(lines_of(contents.slice(body.start, body.end) else []))
    :held(pieces) => pieces.sum(piece => piece.size())
  }
}

pub spec fn Log.piece_size(self, contents: [u8], index: Int) -> Int {
  match self {
    :file(body) => reading_count(body.piece_lines(contents, index))
    :held(pieces) => if pieces.get(index) is some(piece) { piece.size() } else { 0 }
  }
}

pub fn Log.open(take file: io.File, piece_bytes: PieceBytes = usual_piece_bytes) -> Log {
  var reader = file.reader()
  end = reader.size() else return Log.hold(reader)
  layout = read_header(edit reader) catch io.Error(e) { fail shrinking.explained(e, file, end) }
  :file(Body { file, layout, start: reader.position(), end, piece_bytes })
}

pub fn Log.hold(take reader: io.Reader) -> Log {
  layout = read_header(edit reader)
  (held, _) = cores.fold_stream(
    Stream { reader, lines: streams.LineReader.new_batching(system.no_limit, usual_piece_bytes) },
    Stream.next,
    :in_order,
    Held {},
    text => {
      batch = parser.parse_lines(layout, text)
      (batch.other_header, Logbook.new(batch))
    },
    (edit so_far, take parsed) => {
      (other_header, piece) = take parsed
      so_far.headers.next_piece(piece.line_count, other_header)
      so_far.pieces.push(piece)
    },
  )

  :held(take held.pieces)
}

type Held { pieces: List<Logbook> = [], headers: HeaderCheck = HeaderCheck.new() }

fn read_header(edit reader: io.Reader) -> Layout {
  Layout.from_header(reader.read_line() else fail HeaderError.not_csv)
}

type Stream { reader: io.Reader, lines: streams.LineReader }

fn Stream.next(edit self) -> List<u8>? {
  has_more = @lines.next(() => @reader.next()) catch streams.LineTooLong(_) {
    panic("lines have no limit")
  }

  if has_more { @lines.take_line_with_ending() } else { none }
}

pub fn Log.piece_count(self) -> Size {
  // Between them, the pieces have each of the log's readings.
  claim every contents: List<u8> {
    if @fits(contents) {
      range_list(0, result).sum(index => @piece_size(contents, index)) == @size(contents)
    }
  }

  match self {
    :file(body) => {
      count = (body.end - body.start).ceil_div(body.piece_bytes)
      proof pieces_have_every_line(body, count)
      count
    }
    :held(pieces) => pieces.size
  }
}

// A piece's lines are numbered from 0.
pub fn Log.piece(self, index: Size) -> Logbook {
  claim never uses files except [files.read]
  claim every contents: List<u8> {
    if succeeds and @is_read_from(contents) { result.size() == @piece_size(contents, index) }
  }

  match self {
    :file(body) => {
      batch = body.parse_piece(index)
      if batch.other_header is not none { body.check_headers_up_to(index, batch) }
      Logbook.new(batch)
    }
    :held(pieces) => pieces[index]
  }
}

// The failure for a piece that isn't what it was when it was first read.
pub fn Log.changed_error(self) -> io.Error {
  :file(body) = self else panic("a piece that's held can't change")
  body.file.error(:changed)
}

// A file's pieces are read in any order, so those before the `last` one are read again for this.
fn Body.check_headers_up_to(self, index: Size, last: Batch) {
  var headers = HeaderCheck.new()
  for earlier in 0..index {
    batch = @parse_piece(earlier)
    headers.next_piece(batch.line_count, batch.other_header)
  }

  headers.next_piece(last.line_count, last.other_header)
}

fn Body.parse_piece(self, index: Size) -> Batch {
  claim every contents: List<u8> {
    if succeeds and @is_read_from(contents) { result.is_of(@piece_lines(contents, index)) }
  }

  from = @start + index * @piece_bytes
  to = min(from + @piece_bytes, @end)
  start = @line_start(from, to)
  if start == to { return Batch.new() }

  end = @line_start(to, @end)
  prove every contents: List<u8> {
    if @is_read_from(contents) {
      start == next_line(contents, from, @end)
        and end == next_line(contents, from + @piece_bytes, @end)
    }
  }

  var lines = Parser.new(@layout), at = start
  lines.reserve(min(end - at, @piece_bytes))
  while at < end {
    invariant start <= at <= end and lines.has_read(lines.text())
    invariant every contents: List<u8> {
      if @is_read_from(contents) { lines.text() == contents[start..at] }
    }

    at += lines.read_with(end - at, (edit space) => {
      @read_exactly(at, edit space)
      space.size
    })
  }

  lines.finish()
}

// Returns the first offset in `from..to` where a line begins, or else `to`.
fn Body.line_start(self, from: Size, to: Size) -> Size {
  claim if succeeds { min(from, to) <= result <= to }
  claim every contents: List<u8> {
    if succeeds and io.holds(@file.name, contents) { result == next_line(contents, from, to) }
  }

  var buffer = [u8(0); 512], at = from
  while at < to {
    invariant from <= at
    invariant every contents: List<u8> {
      if io.holds(@file.name, contents) {
        next_line(contents, from, to) == next_line(contents, at, to)
      }
    }

    size = min(buffer.size, to - at)
    @read_exactly(at - 1, edit buffer[..size])
    found = buffer[..size].find('\n')
    prove every contents: List<u8> {
      if io.holds(@file.name, contents) {
        next_line(contents, at, to)
          == if found is some(offset) { at + offset } else { next_line(contents, at + size, to) }
      }
    } by {
      if io.holds(@file.name, contents) { searches_ahead(contents, at, to, buffer[..size]) }
    }

    if found is some(offset) { return at + offset }
    at += size
  }

  to
}

// Fails with `changed` if the file has become shorter.
fn Body.read_exactly(self, at: Size, edit into: [u8]) {
  claim every contents: List<u8> {
    if succeeds and io.holds(@file.name, contents) {
      every i, byte in into { contents.get(at + i) == byte }
    }
  }

  if @file.read_at(at, edit into) < into.size { fail @file.error(:changed) }
}
