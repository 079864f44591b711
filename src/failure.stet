// The ways that a run can fail, and the exit code for each.

pub type Failure =
  | bad_input(LogLine)
  | bad_usage(LogLine)
  | read_failed(LogLine)
  | write_failed(LogLine)

pub table exit_code(failure: Failure) -> u8 {
  :bad_input(_)    => 1
  :bad_usage(_)    => 2
  :read_failed(_)  => 2
  :write_failed(_) => 3
}

pub fn Failure.message(self) -> LogLine {
  match self {
    :bad_input(line) | :bad_usage(line) | :read_failed(line) | :write_failed(line) => line
  }
}
