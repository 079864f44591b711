// Assesses a whole log, a piece at a time on all cores.
import cores
import ./assess { Assessment, Judge }
import ./log_file { Log }
import ./outcomes { Outcomes }
import ./survey { Seams, Survey }

pub data Review {
  assessment: Assessment,
  outcomes: List<Outcomes>,  // for each piece if there's to be an audit, and otherwise empty
  loose_count: Size,         // how many readings were in memory together
}

pub fn Review.new(judge: Judge, log: Log, is_audited: Bool) -> Review {
  pieces = List.filled_by(log.piece_count(), index => index)
  var surveys = cores.map(pieces, index => Survey.new(judge, log.piece(index), [], is_audited))

  contested = survey.contested_times(surveys)
  upset = pieces.filter(index => surveys[index].is_upset_by(contested))
  for at, again in take cores.map(
    upset,
    index => Survey.new(judge, log.piece(index), contested, is_audited),
  ) {
    if again.stretches != surveys[upset[at]].stretches { fail log.changed_error() }
    surveys[upset[at]] = again
  }

  seams = Seams.gather(edit surveys)
  var assessment = Assessment { tally: seams.logbook.tally_of_dropped() }
  var found = if is_audited { some(Outcomes.new(seams.logbook)) } else { none }
  for span in seams.unsettled {
    assessment.add(judge, seams.logbook.readings, span, edit found)
  }

  for piece in surveys { assessment.merge(piece.assessment) }
  assessment.join_days()
  if assessment.tally.total() != surveys.sum(piece => piece.reading_count) {
    panic("each reading has one verdict")
  }

  var outcomes = List<Outcomes>()
  for piece in take surveys {
    if take piece.outcomes is some(kept) { outcomes.push(kept) }
  }

  if found is some(of_seams) { seams.hand_back(of_seams, edit outcomes) }
  Review { assessment, outcomes, loose_count: seams.logbook.size() }
}
