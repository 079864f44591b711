// Hands out the log in pieces of whole lines, any of which can be asked for again.
import cores
import io
import streams
import system
import ./log_format { Batch, Layout }
import ./logbook { Logbook }
import ./parser { Parser }

// A piece's readings fit in a core's own cache.
const usual_piece_bytes = 512 * 1024

// A file is read again as it's needed. A pipe can't be, so its pieces are kept.
pub type Log = file(Body) | held(List<Logbook>)

// The file from the end of its header up to the size that it had when it was opened.
pub type Body { file: io.File, layout: Layout, start: Size, end: Size, piece_bytes: PieceBytes }
type PieceBytes = Size where it > 0

pub fn Log.open(take file: io.File, piece_bytes: PieceBytes = usual_piece_bytes) -> Log {
  var reader = file.reader()
  end = reader.size() else return Log.hold(reader)
  layout = read_header(edit reader)
  :file(Body { file, layout, start: reader.position(), end, piece_bytes })
}

pub fn Log.hold(take reader: io.Reader) -> Log {
  layout = read_header(edit reader)
  (pieces, _) = cores.fold_stream(
    Stream { reader, lines: streams.LineReader.new_batching(system.no_limit, usual_piece_bytes) },
    Stream.next,
    :in_order,
    List<Logbook>(),
    text => Logbook.new(parser.parse_lines(layout, text)),
    (edit pieces, take piece) => pieces.push(piece),
  )

  :held(pieces)
}

fn read_header(edit reader: io.Reader) -> Layout {
  Layout.from_header(reader.read_line() else fail log_format.HeaderError.not_csv)
}

type Stream { reader: io.Reader, lines: streams.LineReader }

fn Stream.next(edit self) -> List<u8>? {
  has_more = @lines.next(() => @reader.next()) catch streams.LineTooLong(_) {
    panic("lines have no limit")
  }

  if has_more { @lines.take_line_with_ending() } else { none }
}

pub fn Log.piece_count(self) -> Size {
  match self {
    :file(body) => (body.end - body.start).ceil_div(body.piece_bytes)
    :held(pieces) => pieces.size
  }
}

// A piece's lines are numbered from 0.
pub fn Log.piece(self, index: Size) -> Logbook {
  match self {
    :file(body) => Logbook.new(body.parse_piece(index))
    :held(pieces) => pieces[index]
  }
}

// The failure for a piece that isn't what it was when it was first read.
pub fn Log.changed_error(self) -> io.Error {
  :file(body) = self else panic("a piece that's held can't change")
  body.file.error(:changed)
}

// A piece has the lines that begin in its share of the bytes.
fn Body.parse_piece(self, index: Size) -> Batch {
  from = @start + index * @piece_bytes
  to = min(from + @piece_bytes, @end)
  var at = @line_start(from, to)
  if at == to { return Batch.new() }

  end = @line_start(to, @end)
  var lines = Parser.new(@layout)
  lines.reserve(min(end - at, @piece_bytes))
  while at < end {
    at += lines.read_with(end - at, (edit space) => {
      @read_exactly(at, edit space)
      space.size
    })
  }

  lines.finish()
}

// Returns the first offset in `from..to` where a line begins, or else `to`.
fn Body.line_start(self, from: Size, to: Size) -> Size {
  var buffer = [u8(0); 512]
  for at in from..to by buffer.size {
    size = min(buffer.size, to - at)
    @read_exactly(at - 1, edit buffer[..size])
    if buffer[..size].find('\n') is some(found) { return at + found }
  }

  to
}

// A file that has become shorter is `busy`, as it is for an io.Reader.
fn Body.read_exactly(self, at: Size, edit into: [u8]) {
  if @file.read_at(at, edit into) < into.size { fail @file.error(:busy) }
}
