// Assesses one piece of the log without seeing the others, so that the log needn't be in memory.
//
// A verdict depends only on the readings near it in time. So a piece is cut into stretches at its
// long gaps, and the inside of each stretch is settled at once. The few readings at its ends are
// kept loose, to be judged when every piece's are known. That's right unless another piece has
// readings within the stretch. Such times are contested, and the piece is then surveyed again with
// those readings loose too.
part proofs/survey

import ./assess { Assessment, Judge }
import ./logbook { Logbook, rises }
import ./outcomes { Outcomes }
import ./readings { Minute, Readings, Span, minutes_per_day }
import ./screen { max_reach, reach_from }

// It includes both ends.
pub data TimeRange { first: Minute, last: Minute } where first <= last

pub spec fn TimeRange.has(self, minute: Minute) -> Bool { @first <= minute <= @last }

pub spec fn covers(ranges: [TimeRange], minute: Minute) -> Bool {
  any range in ranges { range.has(minute) }
}

pub spec fn in_order(ranges: [TimeRange]) -> Bool {
  every later in 0..ranges.size {
    every earlier in 0..later { ranges[earlier].last < ranges[later].first }
  }
}

// Returns the part of `minutes` that's in this range.
pub fn TimeRange.span_in(self, minutes: [Minute]) -> Span {
  proved require rises(minutes)
  claim result.end <= minutes.size
  claim every at, minute in minutes {
    (at < result.start) == (minute < @first) and (at < result.end) == (minute <= @last)
  }

  start = minutes.partition_point(minute => minute < @first)
  Span { start, end: start + minutes[start..].partition_point(minute => minute <= @last) }
}

fn range_of(minutes: [Minute], span: Span) -> TimeRange {
  TimeRange { first: minutes[span.start], last: minutes[span.end - 1] }
}

pub data Survey {
  reading_count: Size,
  minutes: ProofOnly<List<Minute>>,  // of all the piece's readings
  stretches: List<TimeRange> = [],   // in order, and with every reading in one
  settled: List<TimeRange> = [],
  assessment: Assessment,            // of all but the readings that are left unsettled
  loose: Readings = Readings.new(),  // those, and the settled ones that they depend on
  outcomes: Outcomes? = none,        // for an audit, of the same lines as the assessment
}

// Each of the piece's readings is counted, or else is loose for the seams to count.
pub spec fn Survey.is_sound(self) -> Bool {
  opaque

  in_order(@settled)
    and @assessment.tally.total() + @minutes.size == @reading_count + @assessment.judged.size
    and every minute: Minute {
      @minutes.count_of(minute) <= 1
        and @accounts_for(minute, @minutes.count_of(minute))
        and if @minutes.count_of(minute) > 0 or covers(@settled, minute) {
          covers(@stretches, minute)
        }
    }
}

// A minute that the piece has `count` times is judged if it's settled, and otherwise is loose.
pub spec fn Survey.accounts_for(self, minute: Minute, count: Int) -> Bool {
  judged = @assessment.minutes().count_of(minute)
  loose = @loose.minute.count_of(minute)
  if covers(@settled, minute) {
    judged == count and loose <= count
  } else {
    judged == 0 and loose == count
  }
}

pub spec fn Survey.stays_out_of(self, contested: [TimeRange]) -> Bool {
  every minute: Minute { not (covers(@settled, minute) and covers(contested, minute)) }
}

pub fn Survey.new(
  judge: Judge,
  piece: Logbook,
  contested: [TimeRange],
  is_audited: Bool,
) -> Survey {
  proved require in_order(contested)
  claim result.reading_count == piece.size() and result.minutes == piece.readings.minute
  claim result.is_sound() and result.stays_out_of(contested)

  minutes = piece.readings.minute
  var survey = Survey {
    reading_count: piece.size(),
    minutes: proof_only(minutes),
    assessment: Assessment.new(piece),
  }

  if is_audited { survey.outcomes = Outcomes.new(piece) }

  var start: Size = 0
  while start < minutes.size {
    // Each reading before `start` has been judged or kept loose.
    invariant survey.has_reached(start) and survey.stays_out_of(contested)
    invariant every minute: Minute {
      if minutes[..start].has(minute) or covers(survey.settled, minute) {
        covers(survey.stretches, minute)
      }
    }

    end = stretch_end(minutes, start)
    survey.add_stretch(judge, piece.readings, Span { start, end }, contested)
    start = end
  }

  survey
}

fn Survey.add_stretch(
  edit self,
  judge: Judge,
  readings: Readings,
  span: Span,
  contested: [TimeRange],
) {
  proved require @minutes == readings.minute,
    @has_reached(span.start),
    span.start < span.end <= @minutes.size
  proved require in_order(contested), @stays_out_of(contested)
  claim @minutes == old @minutes and @reading_count == old @reading_count
  claim @has_reached(span.end) and @stays_out_of(contested)
  claim @stretches == old @stretches + [range_of(readings.minute, span)]
  claim @has_settled_within(old @settled, span)

  stretch = range_of(readings.minute, span)
  @stretches.push(stretch)
  var start = span.start
  ranges = touching(contested, stretch)
  for at, range in ranges {
    invariant span.start <= start <= span.end and @has_reached(start) and @stays_out_of(contested)
    invariant every i in 0..at { start == span.end or ranges[i].last < readings.minute[start] }

    within = range.span_in(readings.minute[..span.end])
    first = max(within.start, start)

    @settle(judge, readings, Span { start, end: first })
    @keep_loose(readings, Span { start: first, end: within.end })
    start = within.end
  }

  @settle(judge, readings, Span { start, end: span.end })
}

// A stretch ends at a gap of over a day, which may well be some other piece's.
fn stretch_end(minutes: [Minute], start: Size) -> Size {
  claim start < result <= minutes.size

  var last = start
  loop {
    limit = Int(minutes[last]) + minutes_per_day
    near = minutes[last + 1..].first_items(minutes_per_day).partition_point(each => each <= limit)
    if near == 0 { return last + 1 }
    last += near
  }
}

fn touching(ranges: [TimeRange], target: TimeRange) -> [TimeRange] {
  proved require in_order(ranges)
  claim in_order(result)
  claim every minute: Minute {
    if target.has(minute) { covers(result, minute) == covers(ranges, minute) }
  }

  later = ranges[ranges.partition_point(range => range.last < target.first)..]
  later[..later.partition_point(range => range.first <= target.last)]
}

// Assesses the readings whose verdicts depend on nothing outside `span`, and keeps the others.
fn Survey.settle(edit self, judge: Judge, readings: Readings, span: Span) {
  proved require @minutes == readings.minute, @has_reached(span.start), span.end <= @minutes.size
  claim @minutes == old @minutes
    and @reading_count == old @reading_count
    and @stretches == old @stretches
  claim @has_reached(span.end) and @has_settled_within(old @settled, span)

  if span.size() < 4 * max_reach {
    @keep_loose(readings, span)
    return
  }

  inside = Span {
    start: span.start + reach_from(readings, span.start, :later),
    end: span.end - reach_from(readings, span.end - 1, :earlier),
  }

  @keep_loose(readings, Span { start: span.start, end: inside.start })
  @judge_inside(judge, readings, inside)
  @keep_loose(readings, Span { start: inside.end, end: span.end })
}

// Also keeps the readings at each end that bear on the verdicts of those outside.
fn Survey.judge_inside(edit self, judge: Judge, readings: Readings, inside: Span) {
  proved require @minutes == readings.minute,
    @has_reached(inside.start),
    inside.end <= @minutes.size
  proved require inside.size() >= 2 * max_reach
  claim @minutes == old @minutes
    and @reading_count == old @reading_count
    and @stretches == old @stretches
  claim @has_reached(inside.end) and @has_settled_within(old @settled, inside)

  head_end = inside.start + reach_from(readings, inside.start - 1, :later)
  tail_start = inside.end - reach_from(readings, inside.end, :earlier)
  @assessment.add(judge, readings, inside, edit @outcomes)
  @settled.push(range_of(readings.minute, inside))
  @loose.extend(readings, inside.start, head_end)
  @loose.extend(readings, tail_start, inside.end)
  prove every minute: Minute {
    @accounts_for(minute, @minutes[..inside.end].count_of(minute))
  } by {
    prove (old self).accounts_for(minute, @minutes[..inside.start].count_of(minute))
    split_count(@minutes, 0, inside.start, inside.end, minute)

    // The head and the tail don't overlap, so no reading is loose twice.
    split_count(@minutes, inside.start, head_end, inside.end, minute)
    split_count(@minutes, head_end, tail_start, inside.end, minute)
    prove covers(@settled, minute)
      == (covers(old @settled, minute) or range_of(readings.minute, inside).has(minute))
  }
}

fn Survey.keep_loose(edit self, readings: Readings, span: Span) {
  proved require @minutes == readings.minute, @has_reached(span.start)
  claim @minutes == old @minutes
    and @reading_count == old @reading_count
    and @stretches == old @stretches
  claim @has_reached(span.end) and @settled == old @settled

  @loose.extend(readings, span.start, span.end)
  prove every minute: Minute { @accounts_for(minute, @minutes[..span.end].count_of(minute)) }
}

// Whether it settled readings in a stretch that turned out to be contested.
pub fn Survey.is_upset_by(self, contested: [TimeRange]) -> Bool {
  proved require @is_sound(), in_order(contested)
  claim result or @stays_out_of(contested)

  @stretches.any(stretch => {
    not touching(@settled, stretch).is_empty() and not touching(contested, stretch).is_empty()
  })
}

// Whether two of the pieces have a stretch over this minute.
pub spec fn is_shared(surveys: [Survey], minute: Minute) -> Bool {
  surveys.count(survey => covers(survey.stretches, minute)) >= 2
}

// No piece has settled a time that's in another's stretch.
pub spec fn fit_together(surveys: [Survey]) -> Bool {
  every survey in surveys {
    survey.is_sound() and every minute: Minute {
      not (covers(survey.settled, minute) and is_shared(surveys, minute))
    }
  }
}

// Returns the times where stretches overlap, in order.
pub fn contested_times(surveys: [Survey]) -> List<TimeRange> {
  claim in_order(result)
  claim every minute: Minute {
    if is_shared(surveys, minute) { covers(result, minute) }
  }

  var stretches = surveys.flat_map(survey => survey.stretches)
  stretches.sort_by_int(stretch => stretch.first)
  prove every minute: Minute {
    surveys.count(survey => covers(survey.stretches, minute)) <= depth(stretches, minute)
  } by {
    each_piece_adds_depth(surveys, minute)
  }

  var contested = List<TimeRange>(), reached: Minute? = none
  for at, stretch in stretches {
    invariant every range in contested { at > 0 and range.first <= stretches[at - 1].first }
    invariant every minute: Minute {
      if depth(stretches[..at], minute) >= 1 { reached is some(end) and minute <= end }
    }

    invariant every minute: Minute {
      if depth(stretches[..at], minute) >= 2 { covers(contested, minute) }
    }

    if reached is some(end) and stretch.first <= end {
      add_range(edit contested, TimeRange { first: stretch.first, last: min(stretch.last, end) })
    }

    reached = max(reached else 0, stretch.last)
  }

  contested
}

fn add_range(edit ranges: List<TimeRange>, range: TimeRange) {
  proved require in_order(ranges), every each in ranges { each.first <= range.first }
  claim in_order(ranges) and every each in ranges { each.first <= range.first }
  claim every minute: Minute {
    covers(ranges, minute) == (covers(old ranges, minute) or range.has(minute))
  }

  if edit ranges.last() is some(previous) and range.first <= previous.last {
    previous.last = max(previous.last, range.last)
  } else {
    ranges.push(range)
  }
}
