// Why a survey accounts for each of its piece's readings.
part of survey

// What a survey has done with the readings before `end`, and that it has touched no others.
spec fn Survey.has_reached(self, end: Int) -> Bool {
  0 <= end <= @minutes.size
    and rises(@minutes)
    and in_order(@settled)
    and (every range in @settled { end > 0 and range.last <= @minutes[end - 1] })
    and @assessment.tally.total() + @minutes.size == @reading_count + @assessment.judged.size
    and every minute: Minute { @accounts_for(minute, @minutes[..end].count_of(minute)) }
}

// Splits the count of a minute at an index.
proof fn split_count(minutes: [Minute], start: Int, middle: Int, end: Int, minute: Minute) {
  require 0 <= start <= middle <= end <= minutes.size
  claim minutes[start..end].count_of(minute)
    == minutes[start..middle].count_of(minute) + minutes[middle..end].count_of(minute)
}

// Any time that's settled now, and wasn't `before`, is within the span.
spec fn Survey.has_settled_within(self, before: [TimeRange], span: Span) -> Bool {
  span.end <= @minutes.size and every minute: Minute {
    if covers(@settled, minute) and not covers(before, minute) {
      span.start < span.end and @minutes[span.start] <= minute <= @minutes[span.end - 1]
    }
  }
}

// How many of the ranges have this minute.
spec fn depth(ranges: [TimeRange], minute: Minute) -> Int {
  ranges.count(range => range.has(minute))
}

proof fn each_piece_adds_depth(surveys: [Survey], minute: Minute) {
  claim surveys.count(survey => covers(survey.stretches, minute))
    <= depth(surveys.flat_map(survey => survey.stretches), minute)
}
