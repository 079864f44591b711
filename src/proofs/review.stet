// Why the surveys and the seams between them judge each minute of the log once.
part of review

spec fn judged_by(surveys: [Survey]) -> [Minute] {
  surveys.flat_map(each => each.assessment.minutes())
}

// At most one piece has a minute that's settled, and it has judged it. Any other minute is loose in
// each piece that has it.
proof fn is_settled_or_loose(surveys: [Survey], minute: Minute) {
  require every each in surveys { each.is_sound() }
  require not (is_settled(surveys, minute) and survey.is_shared(surveys, minute))
  decreases surveys.size

  spec count = minutes_of(surveys).count_of(minute)
  spec judged = judged_by(surveys).count_of(minute)
  spec loose = loose_in(surveys).count_of(minute)
  spec stretches = surveys.count(each => survey.covers(each.stretches, minute))
  claim count <= stretches
  claim if is_settled(surveys, minute) {
    stretches == 1 and judged == count and loose <= count
  } else {
    judged == 0 and loose == count
  }

  if surveys.last() is some(last) {
    rest = surveys[..surveys.size - 1]
    prove last.accounts_for(minute, last.minutes.count_of(minute))
    is_settled_or_loose(rest, minute)
  }
}

proof fn totals_add_up(surveys: [Survey]) {
  require every each in surveys { each.is_sound() }
  decreases surveys.size
  claim surveys.sum(each => each.assessment.tally.total()) + minutes_of(surveys).size
    == surveys.sum(each => each.reading_count) + judged_by(surveys).size

  if surveys.size > 0 { totals_add_up(surveys[..surveys.size - 1]) }
}

// `kept` is the loose minutes without their repeats, and `at_seams` is those that weren't settled.
proof fn judges_each_minute_once(surveys: [Survey], kept: [Minute], at_seams: [Minute]) {
  require survey.fit_together(surveys)
  require every minute: Minute {
    kept.count_of(minute) == Int(loose_in(surveys).has(minute))
      and at_seams.count_of(minute) == Int(kept.has(minute) and not is_settled(surveys, minute))
  }

  spec judged = at_seams + judged_by(surveys)
  claim every minute: Minute {
    judged.count_of(minute) == Int(minutes_of(surveys).has(minute))
  }

  claim judged.size + loose_in(surveys).size == minutes_of(surveys).size + kept.size

  prove every minute: Minute {
    judged.count_of(minute) == Int(minutes_of(surveys).has(minute))
      and (judged + loose_in(surveys)).count_of(minute)
        == (minutes_of(surveys) + kept).count_of(minute)
  } by {
    count_of_positive(loose_in(surveys), minute)
    is_settled_or_loose(surveys, minute)
  }

  permutation_size(judged + loose_in(surveys), minutes_of(surveys) + kept)
}
