// Joins the readings that the surveys left loose, so that the unsettled ones can be judged.
import ./assess { Assessment, Judge }
import ./log_format { Batch }
import ./logbook { Logbook, have_same_minutes }
import ./outcomes { Outcomes }
import ./readings { Minute, Readings, Span }
import ./survey { Survey, TimeRange, covers }

// Every piece's loose readings, as one log. Its lines are numbered by their places in `origins`.
pub type Seams {
  pub readonly logbook: Logbook,
  pub readonly settled: List<TimeRange>,
  origins: List<List<Int>>,  // for each piece, the lines that were loose
}
  claim @settled.sorted((a, b) => a.first < b.first)

pub spec fn loose_in(surveys: [Survey]) -> [Minute] {
  surveys.flat_map(survey => survey.loose.minute)
}

pub spec fn is_settled(surveys: [Survey], minute: Minute) -> Bool {
  any survey in surveys { covers(survey.settled, minute) }
}

// Takes the loose readings out of the surveys.
pub fn Seams.gather(edit surveys: [Survey]) -> Seams {
  claim result.logbook.size() == loose_in(old surveys).size
  claim have_same_minutes(result.logbook.readings.minute, loose_in(old surveys))
  claim every minute: Minute {
    covers(result.settled, minute) == is_settled(old surveys, minute)
  }

  claim every at, survey in old surveys { identical(surveys[at].assessment, survey.assessment) }

  var settled = surveys.flat_map(survey => survey.settled)
  prove every minute: Minute { covers(settled, minute) == is_settled(surveys, minute) }
  settled.sort_by_int(range => range.first)

  var all = Batch.new()
  all.reserve(surveys.sum(survey => survey.loose.size()))
  var origins = List<List<Int>>()
  for at, edit survey in surveys {
    invariant all.readings.minute == loose_in((old surveys)[..at])
      and all.unreadable_lines.is_empty()

    origins.push(all.add_renumbered(replace(edit survey.loose, Readings.new())))
  }

  Seams { logbook: Logbook.new(all), settled, origins }
}

// Judges the readings that no piece settled, and counts those that two pieces had as duplicates.
pub fn Seams.assess(self, judge: Judge, edit outcomes: Outcomes?) -> Assessment {
  claim result.tally.total() + @logbook.readings.size() == @logbook.size() + result.judged.size
  claim every minute: Minute {
    result.minutes().count_of(minute)
      == Int(@logbook.readings.minute.has(minute) and not covers(@settled, minute))
  }

  minutes = @logbook.readings.minute
  var assessment = Assessment.new(@logbook), start: Size = 0
  for at, range in @settled {
    invariant assessment.minutes() == unsettled(minutes[..start], @settled)
    invariant every i in start..minutes.size {
      every earlier in @settled[..at] { earlier.last < minutes[i] }
    }

    span = range.span_in(minutes)
    assessment.add(judge, @logbook.readings, Span { start, end: span.start }, edit outcomes)
    prove every minute in minutes[start..span.start] { not covers(@settled, minute) }
    prove unsettled(minutes[start..span.start], @settled) == minutes[start..span.start]
    prove every minute in minutes[span.start..span.end] { covers(@settled, minute) }
    prove unsettled(minutes[span.start..span.end], @settled).is_empty()
    prove minutes[..span.end]
      == minutes[..start] + minutes[start..span.start] + minutes[span.start..span.end]
    start = span.end
  }

  assessment.add(judge, @logbook.readings, Span { start, end: minutes.size }, edit outcomes)
  prove every minute: Minute { minutes.count_of(minute) == Int(minutes.has(minute)) }

  assessment
}

spec fn unsettled(minutes: [Minute], settled: [TimeRange]) -> [Minute] {
  minutes.filter(minute => not covers(settled, minute))
}

// Completes each piece's outcomes with those of its unsettled lines.
pub fn Seams.hand_back(self, found: Outcomes, edit pieces: [Outcomes]) {
  var at: Size = 0
  for index, lines in @origins {
    edit piece = pieces[index]
    for line in lines {
      if found.codes[at] != outcomes.blank {
        piece.codes[line] = found.codes[at]
        piece.corrected_kw[line] = found.corrected_kw[at]
      }

      at += 1
    }
  }
}
