// Saves the audit, and keeps it from destroying any other file. There are two checks: the file may
// not be an input, and it may hold nothing but an earlier audit.
import cli
import file_details
import io
import system { Disk }
import ./audit { write_audit }
import ./audit_rows
import ./failure { Failure }
import ./outcomes { Outcomes }

// Each input is checked as it's opened, before any of it is read.
pub fn refuse_if_input(out: cli.File, input: io.File) {
  target = file_details.metadata(out.path(), true) catch e {
    fail Failure.write_failed("{out}: {e.reason}")
  }

  if target is some(existing) and existing.is_same_file(file_details.metadata_of(input)) {
    fail Failure.bad_usage("--audit is one of the inputs")
  }
}

// What the file holds is checked only now that the log has been read, since `tee` may have been
// filling it.
pub fn save(out: cli.File, take outcomes: List<Outcomes>) {
  path = out.path()
  is_safe = is_safe_target(path) catch e {
    fail Failure.bad_usage("--audit would replace {out}, which can't be read: {e.reason}")
  }

  if not is_safe {
    fail Failure.bad_usage("--audit would replace {out}, which isn't an audit")
  }

  io.save_or_print(path, add => write_audit(outcomes.take(), add)) catch e {
    fail Failure.write_failed("{out}: {e.reason}")
  }
}

// Whether saving an audit here would destroy nothing, or only an earlier audit.
pub fn is_safe_target(path: Path) -> Bool {
  existing = io.stat(path) else return true
  existing.kind is not :file or existing.size == 0 or is_stream(path) or is_audit(path)
}

// A name such as /dev/stdout may lead to a file, but a save never replaces a file by such a link.
fn is_stream(path: Path) -> Bool {
  io.stat_no_follow(path)?.kind == :link and Disk.save_target(path) is :same
}

// The first line may have a byte-order mark or CR LF, as it does once a spreadsheet has saved it.
fn is_audit(path: Path) -> Bool {
  var reader = io.reader(path)
  room = 2 * audit_rows.header.size
  first_line = reader.read_line(room) catch io.Error { reason: :too_large, .. } { return false }
  first_line is some(line) and line == audit_rows.header.trim_end().bytes
}
