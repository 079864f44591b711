// Joins the readings that the surveys left loose, so that the unsettled ones can be judged.
import ./log_format { Batch }
import ./logbook { Logbook, Span }
import ./outcomes { Outcomes }
import ./readings { Readings }
import ./survey { Survey }

// Every piece's loose readings, as one log. Its lines are numbered by their places in `origins`.
pub type Seams {
  pub readonly logbook: Logbook,
  pub readonly unsettled: List<Span>,
  origins: List<List<Int>>,  // for each piece, the lines that were loose
}

// Takes the loose readings out of the surveys, none of which may be upset.
pub fn Seams.gather(edit surveys: [Survey]) -> Seams {
  var all = Batch.new()
  all.reserve(surveys.sum(survey => survey.loose.size()))
  var origins = List<List<Int>>()
  for edit survey in surveys {
    origins.push(all.add_renumbered(replace(edit survey.loose, Readings.new())))
  }

  logbook = Logbook.new(all)
  var settled = surveys.flat_map(survey => survey.settled)
  settled.sort_by_int(range => range.first)

  var unsettled = List<Span>(), start: Size = 0
  for range in settled {
    span = range.span_in(logbook.readings.minute)
    unsettled.push(Span { start, end: span.start })
    start = span.end
  }

  unsettled.push(Span { start, end: logbook.readings.size() })
  Seams { logbook, unsettled, origins }
}

// Completes each piece's outcomes with those of its unsettled lines.
pub fn Seams.hand_back(self, found: Outcomes, edit pieces: [Outcomes]) {
  var at: Size = 0
  for index, lines in @origins {
    edit piece = pieces[index]
    for line in lines {
      if found.codes[at] != outcomes.blank {
        piece.codes[line] = found.codes[at]
        piece.corrected_kw[line] = found.corrected_kw[at]
      }

      at += 1
    }
  }
}
