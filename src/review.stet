// Assesses a whole log, a piece at a time on all cores.
import cores
import ./assess { Assessment, Judge }
import ./log_file { Log }
import ./survey { Seams, Survey }

pub type Review {
  pub readonly assessment: Assessment,
  pub readonly surveys: List<Survey>,  // one for each piece
  pub readonly seams: Seams,
}

pub fn Review.new(judge: Judge, log: Log) -> Review {
  pieces = List.filled_by(log.piece_count(), index => index)
  var surveys = cores.map(pieces, index => Survey.new(judge, log.piece(index), []))

  contested = survey.contested_times(surveys)
  upset = pieces.filter(index => surveys[index].is_upset_by(contested))
  for at, again in take cores.map(upset, index => Survey.new(judge, log.piece(index), contested)) {
    if again.stretches != surveys[upset[at]].stretches { fail log.changed_error() }
    surveys[upset[at]] = again
  }

  seams = Seams.gather(edit surveys)
  var assessment = Assessment { tally: seams.logbook.tally_of_dropped() }
  for span in seams.unsettled { assessment.add(judge, seams.logbook.readings, span) }
  for piece in surveys { assessment.merge(piece.assessment) }
  assessment.join_days()
  if assessment.tally.total() != surveys.sum(piece => piece.reading_count) {
    panic("each reading has one verdict")
  }

  Review { assessment, surveys, seams }
}
