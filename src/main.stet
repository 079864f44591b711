// The command line and the files. No other module uses a port.
import cli
import cores
import file_details
import io
import json { Json }
import streams
import system
import time
import ./advice { advise }
import ./assess { assess }
import ./audit { write_audit }
import ./log_format { Batch, Layout }
import ./logbook { Logbook }
import ./parser
import ./plan { Plan }
import ./report { report }
import ./ship { Ship }

// Reveals hull fouling in a ship's power log, and judges where cleaning pays.
data Options {
  ship: cli.File,
  log: cli.FileOrDash,
  plan: cli.File,
  today: time.Date?,  // judge as of this day, and not the clock's
  audit: cli.File?,   // write each reading's verdict and corrected power, as CSV
}

Options is cli.Cli {
  ship as "SHIP.json",
  log as "LOG.csv",
  plan as "PLAN.json",
  today as "--today DATE",
  audit as "--audit FILE"
}

type Failure =
  | bad_input(LogLine)
  | bad_usage(LogLine)
  | read_failed(LogLine)
  | write_failed(LogLine)

table exit_code(failure: Failure) -> u8 {
  :bad_input(_)    => 1
  :bad_usage(_)    => 2
  :read_failed(_)  => 2
  :write_failed(_) => 3
}

// Returns a reader for an input, unless --audit would overwrite it.
fn Options.reader(self, take input: io.File) -> io.Reader {
  if @audit is some(out) {
    target = file_details.metadata(out.path(), true) catch e {
      fail Failure.write_failed("{out}: {e.reason}")
    }

    if target is some(existing) and existing.is_same_file(file_details.metadata_of(input)) {
      fail Failure.bad_usage("--audit is one of the inputs")
    }
  }

  (take input).into_reader()
}

fn Options.read_json<T: Json + Owned>(self, file: cli.File) -> T {
  bytes = @reader(io.open(file.path())).read_all() catch io.Error(e) {
    fail Failure.read_failed("{file}: {e.reason}")
  }

  json.decode_strict<T>(bytes) catch e { fail Failure.bad_input("{file}: {e}") }
}

// The log after its header, which is handed out in pieces of whole lines.
type LogBody { file: io.Reader, lines: streams.LineReader }
data Piece { text: List<u8>, first_line: Size }

fn LogBody.next(edit self) -> Piece? {
  first_line = @lines.number + 2
  if not @lines.next(() => @file.next()) { return none }
  Piece { text: @lines.take_line_with_ending(), first_line }
}

fn parse_log(take file: io.Reader) -> Batch {
  header = file.read_line() else fail log_format.HeaderError.not_csv
  layout = Layout.from_header(header)
  (whole, _) = cores.fold_stream(
    LogBody { file, lines: streams.LineReader.new_batching(system.no_limit) },
    LogBody.next,
    :in_order,
    Batch {},
    piece => parser.parse_lines(layout, piece.text, piece.first_line),
    (edit whole, take batch) => whole.extend(batch),
  )

  whole
}

fn Options.open_log(self) -> io.Reader {
  if @log.path() is some(path) { return @reader(io.open(path)) }
  redirected = io.open_stdin() else return io.stdin()
  @reader(redirected)
}

fn Options.read_log(self) -> Batch {
  parse_log(@open_log()) catch e {
    fail match e {
      Failure(failure) => failure
      log_format.HeaderError(problem) => Failure.bad_input("{@log}: {problem}")
      streams.LineTooLong(_) => panic("lines have no limit")
      io.Error(cause) => Failure.read_failed("{@log}: {cause.reason}")
    }
  }
}

fn run(options: Options) {
  today = options.today else time.date(Clock.now())
  ship = options.read_json<Ship>(options.ship)
  if ship.last_cleaning() > today {
    fail Failure.bad_input("{options.ship}: the cleaning on {ship.last_cleaning()} is after today")
  }

  plan = options.read_json<Plan>(options.plan)
  if plan.is_too_long(today) {
    fail Failure.bad_input("{options.plan}: savings_until is more than ten years from today")
  }

  logbook = Logbook.new(options.read_log())
  assessment = assess(ship, logbook, today)
  if options.audit is some(out) {
    io.save_or_print(out.path(), add => write_audit(logbook, assessment.days, add)) catch e {
      fail Failure.write_failed("{out}: {e.reason}")
    }
  }

  advice = advise(ship, assessment.days, plan, today)
  io.write_stdout(report(ship, plan, assessment.tally, advice)) catch e {
    fail Failure.write_failed("the report is incomplete: {e}")
  }
}

fn main() -> u8 {
  options = cli.read<Options>("hull") catch e { return cli.report(e) }
  run(options) catch failure {
    message = match failure {
      :bad_input(line) | :bad_usage(line) | :read_failed(line) | :write_failed(line) => line
    }

    return io.report(exit_code(failure), "hull: {message}")
  }

  0
}
