// Assesses a whole log, a piece at a time on all cores.
import cores
import ./assess { Assessment, Judge }
import ./log_file { Log }
import ./outcomes { Outcomes }
import ./survey { Seams, Survey, TimeRange }

pub data Review {
  assessment: Assessment,
  outcomes: List<Outcomes>,  // for each piece if there's to be an audit, and otherwise empty
  loose_count: Size,         // how many readings were in memory together, which tests watch
}

pub fn Review.new(judge: Judge, log: Log, is_audited: Bool) -> Review {
  pieces = List.filled_by(log.piece_count(), index => index)
  var surveys = cores.map(pieces, index => Survey.new(judge, log.piece(index), [], is_audited))

  contested = survey.contested_times(surveys)
  upset = pieces.filter(index => surveys[index].is_upset_by(contested))
  again = cores.map(upset, index => survey_again(judge, log, index, surveys[index], contested))
  for at, corrected in take again { surveys[upset[at]] = corrected }

  seams = Seams.gather(edit surveys)
  var assessment = Assessment.new(seams.logbook)
  var found = if is_audited { some(Outcomes.new(seams.logbook)) } else { none }
  for span in seams.unsettled {
    assessment.add(judge, seams.logbook.readings, span, edit found)
  }

  for piece in surveys { assessment.merge(piece.assessment) }
  assessment.join_days()
  if assessment.tally.total() != surveys.sum(piece => piece.reading_count) {
    panic("each reading has one verdict")
  }

  var outcomes = List<Outcomes>()
  for piece in take surveys {
    if take piece.outcomes is some(kept) { outcomes.push(kept) }
  }

  if found is some(of_seams) { seams.hand_back(of_seams, edit outcomes) }
  Review { assessment, outcomes, loose_count: seams.logbook.size() }
}

// The contested times are only right if the piece still has the stretches that it `first` had.
fn survey_again(
  judge: Judge,
  log: Log,
  index: Size,
  first: Survey,
  contested: [TimeRange],
) -> Survey {
  again = Survey.new(judge, log.piece(index), contested, first.outcomes is not none)
  if again.stretches != first.stretches { fail log.changed_error() }
  again
}
