import io
import random
import system { FakeDisk }
import time
import ./assess { Day }
import ./audit { write_audit }
import ./correct { Corrections }
import ./readings { Span }
import ./samples { header, judge, logbook_of, review_of }
import ./verdict { Verdict }

data PlainReview { counts: List<Int>, days: List<Day>, audit: Text }

// The plain version, which judges the whole log at once, and counts a reading at a time.
fn plain_review(lines: [Text]) -> PlainReview {
  whole = logbook_of(lines.join(""))
  var rows = List<(Int, Verdict, Text)>(), days = List<Day>(), start: Size = 0
  for line in whole.unreadable_lines { rows.push((line, :unreadable, ",")) }
  for line in whole.duplicate_lines { rows.push((line, :duplicate, ",")) }
  for minutes in whole.readings.minute.chunks_by(minute => minute / 1440) {
    span = Span { start, end: start + minutes.size }
    date = time.date(Moment.from_ms(Int(minutes[0]) * 60_000))
    var numbers = Corrections {}, day = Day { date, used: 0, excess_sum: 0.0, clean_kw_sum: 0.0 }
    for i, verdict in judge().verdicts(whole.readings, span, edit numbers) {
      percent = (numbers.excess[i] * 100.0).round_to(2).to_fixed(2)
      cells = if verdict is :used { "{numbers.corrected_kw[i].to_fixed(2)},{percent}" } else { "," }
      rows.push((whole.readings.line[start + i], verdict, cells))
      if verdict is not :used { continue }
      day.used += 1
      day.excess_sum += F64(numbers.excess[i])
      day.clean_kw_sum += F64(numbers.clean_kw[i])
    }

    days.push(day)
    start = span.end
  }

  rows.sort_by(row => row.0)
  body = rows.map(((line, verdict, cells)) => "{line + 2},{verdict.name},{cells}\n").join("")
  PlainReview {
    counts: Verdict.all.map(verdict => rows.count(row => row.1 == verdict)),
    days,
    audit: "line,verdict,corrected_kw,excess_percent\n{body}",
  }
}

fn expect_plain_answers(lines: [Text], cuts: [Size]) -> Review {
  bounds = ([0] + cuts + [lines.size]).sorted()
  pieces = List.filled_by(cuts.size + 1, k => logbook_of(lines[bounds[k]..bounds[k + 1]].join("")))
  review = review_of(pieces)
  expect_as_plain(review, lines)
  review
}

fn expect_as_plain(review: Review, lines: [Text]) {
  var audit = List<u8>()
  write_audit(review.outcomes, bytes => audit.extend(bytes))
  plain = plain_review(lines)
  expect Verdict.all.map(verdict => Int(review.assessment.tally.count(verdict))) == plain.counts
  expect review.assessment.days == plain.days
  expect audit.utf8() == plain.audit
}

// Minute 0 is 20:00 on 2026-03-01. The sensors flicker, unless `power` stays the same.
fn line_at(minute: Int, power: Int, speed: Int = 11) -> Text {
  flicker = "00{minute.floor_mod(7)}"
  when = Moment.from_ms((29_539_920 + minute) * 60_000)
  "{when},{speed}.{flicker},{power},11.{flicker},0.{flicker},13.5\n"
}

fn cruise(minutes: Size) -> List<Text> { List.filled_by(minutes, at => line_at(at, 4600 + at % 9)) }

// It has stuck sensors, dropouts, maneuvers, gaps and lines that aren't readings.
fn any_voyage(edit rng: random.Rng, size: Size) -> List<Text> {
  var lines = List<Text>(), minute = 0
  while lines.size < size {
    is_stuck = rng.chance(0.4)
    speed = if rng.chance(0.1) { 12 } else { 11 }
    dropout_share = [0.0, 0.0, 0.05, 0.8][rng.below(4)]
    for _ in 0..[1, 4, 30, 59, 60, 61, 150][rng.below(7)] {
      power = 4600 + if is_stuck { 0 } else { rng.below(99) }
      lines.push(line_at(minute, if rng.chance(dropout_share) { 999_999 } else { power }, speed))
      minute += 1 + Int(rng.chance(0.05))
    }

    match rng.below(12) {
      0 => minute += [3, 1439, 1440, 5000][rng.below(4)]
      1 => lines.push(["\n", "noise\n", line_at(rng.below(minute), 4700)][rng.below(3)])
      else => {}
    }
  }

  lines
}

test "however a log is ordered and cut, its pieces give the plain version's answers" (seed: u32) {
  var rng = random.new(seed), lines = any_voyage(edit rng, rng.below(1500) + 1), cuts = List<Size>()
  for _ in 0..rng.below(3) {
    start = rng.below(lines.size)
    end = min(start + [1, 10, 300, 700][rng.below(4)], lines.size)
    var part = copy lines[start..end]
    match rng.below(4) {
      0 => part = part.map(line => line.replace(",46", ",47"))  // It's repeated, and differs.
      1 => rng.shuffle(edit part)
      else => lines.remove_range(start, end)
    }

    at = rng.below(lines.size + 1)
    lines.replace_range(at, at, part)
    if rng.chance(0.5) { cuts.push(min(at, lines.size)) }
  }

  for _ in 0..rng.below(4) { cuts.push(rng.below(lines.size + 1)) }
  _ = expect_plain_answers(lines, cuts.map(cut => min(cut, lines.size)))
}

test "a file that repeats itself gives the plain version's answers, and the same without an audit" (
  seed: u32,
) with Fs, Disk, FileInfo, FileControl = FakeDisk.new() {
  var rng = random.new(seed), lines = any_voyage(edit rng, 700)
  start = rng.below(lines.size)
  lines.append(copy lines[start..min(start + rng.below(100), lines.size)])
  io.save("log.csv", "{header}{["\n", "\r\n"][rng.below(2)]}{lines.join("").trim_end()}")
  log = Log.open(io.open("log.csv"), Size(rng.between(1000, 30_000)))
  audited = Review.new(judge(), log, true)
  expect_as_plain(audited, lines)

  quick = Review.new(judge(), log, false).assessment
  expect quick.tally == audited.assessment.tally and quick.days == audited.assessment.days
}

test "a stuck sensor is seen wherever a piece ends" {
  var lines = cruise(600)
  length = each(59, 60)
  start = 300 + each(-64, -60, -59, -58, -5, -1, 0, 1, 4, 5)
  for at in start..start + length { lines[at] = line_at(at, 4650) }
  review = expect_plain_answers(lines, [300])
  expect review.assessment.tally.count(:stuck_sensor) == if length == 60 { 60 } else { 0 }
}

test "a stuck sensor is seen though it drops out near the end of a piece" {
  var lines = cruise(600)
  start = 300 + each(-50, -30, -10)
  for at in start..start + 60 { lines[at] = line_at(at, 4650) }
  dropout = 300 + each(-7, -1, 0, 6)
  lines[dropout] = line_at(dropout, 999_999)
  expect expect_plain_answers(lines, [300]).assessment.tally.count(:stuck_sensor) == 59
}

test "a stuck speed, wind speed or wind angle is seen across the end of a piece" {
  var lines = cruise(600)
  (column, value) = each((1, "11.009"), (3, "11.009"), (4, "0.009"))
  start = 300 + each(-59, -30, -1)
  for edit line in lines[start..start + 60] {
    var cells: List<Text> = line.split(',').map(cell => copy cell)
    cells[column] = value
    line = cells.join(",")
  }

  expect expect_plain_answers(lines, [300]).assessment.tally.count(:stuck_sensor) == 60
}

test "a day that's split between pieces, or that two of them have, is one day" {
  day = cruise(840)[240..]
  review = match each(0..3) {
    0 => expect_plain_answers(day, [300])
    1 => expect_plain_answers(day[300..] + day[..300], [300])
    else => expect_plain_answers(day + day, [600])
  }

  expect review.assessment.days.map(each => ("{each.date}", Int(each.used)))
    == [("2026-03-02", 600)]
}

test "a late line is a neighbor of the readings that another piece had settled" {
  var lines = cruise(600)
  lines.remove(150)
  lines.push(line_at(150, 4600, speed: 13))
  expect expect_plain_answers(lines, [300]).assessment.tally.count(:maneuvering) == 11
}

test "only the ends of the pieces, and what two of them repeat, are kept in memory" {
  lines = cruise(900)
  expect expect_plain_answers(lines, [450]).loose_count == 40
  expect expect_plain_answers(lines[..450] + lines[420..], [450]).loose_count == 100
}

test "a piece whose times have changed since it was first read fails"
    with Fs, Disk, FileInfo, FileControl = FakeDisk.new() {
  io.save("log.csv", "{header}\n{cruise(10).join("")}")
  log = Log.open(io.open("log.csv"))
  first = Survey.new(judge(), log.piece(0), [], false)
  expect survey_again(judge(), log, 0, first, []).reading_count == 10

  io.open_to_write("log.csv").write_at(header.size + 1, "2025")
  expect survey_again(judge(), log, 0, first, []) fails io.Error { reason: :changed, .. }
}
