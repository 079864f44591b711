// Assesses one piece of the log without seeing the others, so that the log needn't be in memory.
//
// A verdict depends only on the readings near it in time. So a piece is cut into stretches at its
// long gaps, and the inside of each stretch is settled at once. The few readings at its ends are
// kept loose, to be judged when every piece's are known. That's right unless another piece has
// readings within the stretch. Such times are contested, and the piece is then surveyed again with
// those readings loose too.
import ./assess { Assessment, Judge }
import ./log_format { Batch }
import ./logbook { Logbook, Span }
import ./outcomes { Outcomes }
import ./readings { Minute, Readings, minutes_per_day }
import ./screen { max_reach, reach_from }

// It includes both ends.
pub data TimeRange { first: Minute, last: Minute } where first <= last

// Returns the part of `minutes` that's in this range.
pub fn TimeRange.span_in(self, minutes: [Minute]) -> Span {
  start = minutes.partition_point(minute => minute < @first)
  Span { start, end: start + minutes[start..].partition_point(minute => minute <= @last) }
}

fn range_of(minutes: [Minute], span: Span) -> TimeRange {
  TimeRange { first: minutes[span.start], last: minutes[span.end - 1] }
}

pub data Survey {
  reading_count: Size,
  stretches: List<TimeRange> = [],  // in order, and with every reading in one
  settled: List<TimeRange> = [],
  assessment: Assessment,            // of all but the readings that are left unsettled
  loose: Readings = Readings.new(),  // those, and the settled ones that they depend on
  outcomes: Outcomes? = none,        // for an audit, of the same lines as the assessment
}

// `contested` must be in order, with no overlaps.
pub fn Survey.new(
  judge: Judge,
  piece: Logbook,
  contested: [TimeRange],
  is_audited: Bool,
) -> Survey {
  tested claim result.assessment.tally.total() + result.unsettled_count() == piece.size()

  var survey = Survey { reading_count: piece.size(), assessment: Assessment.new(piece) }
  if is_audited { survey.outcomes = Outcomes.new(piece) }

  minutes = piece.readings.minute
  var start: Size = 0
  while start < minutes.size {
    end = stretch_end(minutes, start)
    stretch = range_of(minutes, Span { start, end })
    survey.stretches.push(stretch)
    for range in touching(contested, stretch) {
      within = range.span_in(minutes[..end])
      survey.settle(judge, piece.readings, Span { start, end: max(within.start, start) })
      survey.loose.extend(piece.readings, max(within.start, start), within.end)
      start = within.end
    }

    survey.settle(judge, piece.readings, Span { start, end })
    start = end
  }

  survey
}

spec fn Survey.unsettled_count(self) -> Int {
  @loose.minute.count(minute => @settled.all(range => minute < range.first or minute > range.last))
}

// A stretch ends at a gap of over a day, which may well be some other piece's.
fn stretch_end(minutes: [Minute], start: Size) -> Size {
  var last = start
  loop {
    limit = Int(minutes[last]) + minutes_per_day
    near = minutes[last + 1..].first_items(minutes_per_day).partition_point(each => each <= limit)
    if near == 0 { return last + 1 }
    last += near
  }
}

fn touching(ranges: [TimeRange], target: TimeRange) -> [TimeRange] {
  later = ranges[ranges.partition_point(range => range.last < target.first)..]
  later[..later.partition_point(range => range.first <= target.last)]
}

// Assesses the readings whose verdicts depend on nothing outside `span`, and keeps the others.
fn Survey.settle(edit self, judge: Judge, readings: Readings, span: Span) {
  proved require logbook.rises(readings.minute)

  if span.size() < 4 * max_reach {
    @loose.extend(readings, span.start, span.end)
    return
  }

  inside = Span {
    start: span.start + reach_from(readings, span.start, :later),
    end: span.end - reach_from(readings, span.end - 1, :earlier),
  }

  @assessment.add(judge, readings, inside, edit @outcomes)
  @settled.push(range_of(readings.minute, inside))
  @loose.extend(readings, span.start, inside.start + reach_from(readings, inside.start - 1, :later))
  @loose.extend(readings, inside.end - reach_from(readings, inside.end, :earlier), span.end)
}

// Whether it settled readings in a stretch that turned out to be contested.
pub fn Survey.is_upset_by(self, contested: [TimeRange]) -> Bool {
  @stretches.any(stretch => {
    not touching(@settled, stretch).is_empty() and not touching(contested, stretch).is_empty()
  })
}

// Returns the times where stretches overlap, in order.
pub fn contested_times(surveys: [Survey]) -> List<TimeRange> {
  var stretches = surveys.flat_map(survey => survey.stretches)
  stretches.sort_by_int(stretch => stretch.first)

  var contested = List<TimeRange>(), reached: Minute? = none
  for stretch in stretches {
    if reached is some(end) and stretch.first <= end {
      last = min(stretch.last, end)
      if edit contested.last() is some(previous) and stretch.first <= previous.last {
        previous.last = max(previous.last, last)
      } else {
        contested.push(TimeRange { first: stretch.first, last })
      }
    }

    reached = max(reached else 0, stretch.last)
  }

  contested
}

// Every piece's loose readings, as one log. Its lines are numbered by their places in `origins`.
pub type Seams {
  pub readonly logbook: Logbook,
  pub readonly unsettled: List<Span>,
  origins: List<List<Int>>,  // for each piece, the lines that were loose
}

// Takes the loose readings out of the surveys, none of which may be upset.
pub fn Seams.gather(edit surveys: [Survey]) -> Seams {
  var all = Batch.new()
  all.reserve(surveys.sum(survey => survey.loose.size()))
  var origins = List<List<Int>>()
  for edit survey in surveys {
    origins.push(all.add_renumbered(replace(edit survey.loose, Readings.new())))
  }

  logbook = Logbook.new(all)
  var settled = surveys.flat_map(survey => survey.settled)
  settled.sort_by_int(range => range.first)

  var unsettled = List<Span>(), start: Size = 0
  for range in settled {
    span = range.span_in(logbook.readings.minute)
    unsettled.push(Span { start, end: span.start })
    start = span.end
  }

  unsettled.push(Span { start, end: logbook.readings.size() })
  Seams { logbook, unsettled, origins }
}

// Completes each piece's outcomes with those of its unsettled lines.
pub fn Seams.hand_back(self, found: Outcomes, edit pieces: [Outcomes]) {
  var at: Size = 0
  for index, lines in @origins {
    edit piece = pieces[index]
    for line in lines {
      if found.codes[at] != outcomes.blank {
        piece.codes[line] = found.codes[at]
        piece.corrected_kw[line] = found.corrected_kw[at]
      }

      at += 1
    }
  }
}
