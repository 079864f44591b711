// Assesses a whole log, a piece at a time on all cores.
part proofs/review

import cores
import ./assess { Assessment, Judge }
import ./log_file { Log }
import ./logbook
import ./outcomes { Outcomes }
import ./readings { Minute }
import ./seams { Seams, is_settled, loose_in }
import ./survey { Survey, TimeRange }

pub data Review {
  assessment: Assessment,
  outcomes: List<Outcomes>,  // for each piece if there's to be an audit, and otherwise empty
  loose_count: Size,         // how many readings were in memory together, which tests watch
}

pub fn Review.new(judge: Judge, log: Log, is_audited: Bool) -> Review {
  claim never uses files except [files.read]

  // The counts add up to the log's readings, unless the file changes while it's read.
  claim every contents: List<u8> {
    if succeeds and log.is_read_from(contents) {
      result.assessment.tally.total() == log.size(contents)
    }
  }

  // The harm: a minute or a day that counts twice, because two pieces had it.
  claim if succeeds {
    every minute: Minute { result.assessment.minutes().count_of(minute) <= 1 }
  }

  claim if succeeds { result.assessment.has_whole_days() }

  Review.of(judge, survey_pieces(judge, log, is_audited), is_audited)
}

// Returns a survey of each piece, none of which has settled a time that another piece has.
fn survey_pieces(judge: Judge, log: Log, is_audited: Bool) -> List<Survey> {
  claim if succeeds { survey.fit_together(result) }

  pieces = List.filled_by(log.piece_count(), index => index)
  var surveys = survey_each(judge, log, pieces, is_audited)
  spec first = surveys

  contested = survey.contested_times(surveys)
  upset = pieces.filter(index => surveys[index].is_upset_by(contested))
  again = survey_each_again(judge, log, upset, surveys, contested)
  prove every index, each in first { upset.has(index) or each.stays_out_of(contested) }
  for at, corrected in take again {
    invariant surveys.size == first.size
    invariant every index, each in surveys {
      each.is_sound()
        and each.stretches == first[index].stretches
        and (upset[at..].has(index) or each.stays_out_of(contested))
    }

    invariant every contents: List<u8> {
      if log.is_read_from(contents) {
        every index, each in surveys { each.reading_count == log.piece_size(contents, index) }
      }
    }

    surveys[upset[at]] = corrected
  }

  prove every contents: List<u8> {
    if log.is_read_from(contents) {
      surveys.sum(piece => piece.reading_count)
        == range_list(0, surveys.size).sum(index => log.piece_size(contents, index))
    }
  }

  prove every contents: List<u8> {
    if log.fits(contents) {
      range_list(0, surveys.size).sum(index => log.piece_size(contents, index))
        == log.size(contents)
    }
  }

  prove every minute: Minute {
    survey.is_shared(surveys, minute) == survey.is_shared(first, minute)
  }

  surveys
}

fn survey_each(judge: Judge, log: Log, pieces: [Int], is_audited: Bool) -> List<Survey> {
  claim if succeeds {
    result.size == pieces.size and every each in result { each.is_sound() }
  }

  claim every contents: List<u8> {
    if succeeds and log.is_read_from(contents) {
      every at in 0..pieces.size {
        result[at].reading_count == log.piece_size(contents, pieces[at])
      }
    }
  }

  cores.map(pieces, index => Survey.new(judge, log.piece(index), [], is_audited))
}

fn survey_each_again(
  judge: Judge,
  log: Log,
  upset: [Int],
  first: [Survey],
  contested: [TimeRange],
) -> List<Survey> {
  proved require survey.in_order(contested), every index in upset { 0 <= index < first.size }
  claim if succeeds { result.size == upset.size }
  claim if succeeds {
    every at in 0..upset.size { corrects(result[at], first[upset[at]], contested) }
  }

  claim every contents: List<u8> {
    if succeeds and log.is_read_from(contents) {
      every at in 0..upset.size {
        result[at].reading_count == log.piece_size(contents, upset[at])
      }
    }
  }

  cores.map(upset, index => survey_again(judge, log, index, first[index], contested))
}

spec fn corrects(again: Survey, first: Survey, contested: [TimeRange]) -> Bool {
  opaque

  again.is_sound() and again.stays_out_of(contested) and again.stretches == first.stretches
}

spec fn minutes_of(surveys: [Survey]) -> [Minute] { surveys.flat_map(each => each.minutes) }

fn Review.of(judge: Judge, take surveys: List<Survey>, is_audited: Bool) -> Review {
  proved require survey.fit_together(surveys)
  claim result.assessment.tally.total() == (old surveys).sum(piece => piece.reading_count)
  claim every minute: Minute {
    result.assessment.minutes().count_of(minute) == Int(minutes_of(old surveys).has(minute))
  }

  claim result.assessment.has_whole_days()

  spec given = surveys
  seams = Seams.gather(edit surveys)
  var found = if is_audited { some(Outcomes.new(seams.logbook)) } else { none }
  var assessment = seams.assess(judge, edit found)
  spec at_seams = assessment
  for at, piece in surveys {
    invariant assessment.minutes() == at_seams.minutes() + judged_by(given[..at])
    invariant assessment.tally.total()
      == at_seams.tally.total() + given[..at].sum(each => each.assessment.tally.total())

    assessment.merge(piece.assessment)
  }

  assessment.join_days()
  prove identical(given[..given.size], given)
  prove assessment.minutes() == at_seams.minutes() + judged_by(given)
  spec kept = seams.logbook.readings.minute
  prove every minute: Minute { kept.count_of(minute) == Int(kept.has(minute)) } by {
    logbook.rising_has_no_repeats(kept, minute)
  }

  proof totals_add_up(given)
  proof judges_each_minute_once(given, kept, at_seams.minutes())

  var outcomes = List<Outcomes>()
  for piece in take surveys {
    if take piece.outcomes is some(kept) { outcomes.push(kept) }
  }

  if found is some(of_seams) { seams.hand_back(of_seams, edit outcomes) }
  Review { assessment, outcomes, loose_count: seams.logbook.size() }
}

// The contested times are only right if the piece still has the stretches that it `first` had.
fn survey_again(
  judge: Judge,
  log: Log,
  index: Size,
  first: Survey,
  contested: [TimeRange],
) -> Survey {
  proved require survey.in_order(contested)
  claim if succeeds { corrects(result, first, contested) }
  claim every contents: List<u8> {
    if succeeds and log.is_read_from(contents) {
      result.reading_count == log.piece_size(contents, index)
    }
  }

  again = Survey.new(judge, log.piece(index), contested, first.outcomes is not none)
  if again.stretches != first.stretches { fail log.changed_error() }
  again
}
