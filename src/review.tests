import io
import random
import system { FakeDisk }
import ./audit { write_audit }
import ./correct { Corrections }
import ./logbook { Logbook, Span }
import ./samples { header, judge, logbook_of, review_of }

// The plain version, which judges the whole log at once. Returns its assessment and its audit.
fn plain_review(lines: [Text]) -> (Assessment, Text) {
  whole = logbook_of(lines.join(""))
  var assessment = Assessment.new(whole), unkept: Outcomes? = none
  assessment.add(
    judge(),
    whole.readings,
    Span { start: 0, end: whole.readings.size() },
    edit unkept,
  )

  var rows = List<(Int, Text)>(), start: Size = 0
  for line in whole.unreadable_lines { rows.push((line, "unreadable,,")) }
  for line in whole.duplicate_lines { rows.push((line, "duplicate,,")) }
  for minutes in whole.readings.minute.chunks_by(minute => minute / 1440) {
    day = Span { start, end: start + minutes.size }
    var numbers = Corrections {}
    for i, verdict in judge().verdicts(whole.readings, day, edit numbers) {
      percent = (numbers.excess[i] * 100.0).round_to(2).to_fixed(2)
      cells = if verdict is :used { "{numbers.corrected_kw[i].to_fixed(2)},{percent}" } else { "," }
      rows.push((whole.readings.line[start + i], "{verdict.name},{cells}"))
    }

    start = day.end
  }

  body = rows.sorted().map(((line, cells)) => "{line + 2},{cells}\n").join("")
  (assessment, "line,verdict,corrected_kw,excess_percent\n{body}")
}

fn expect_plain_answers(lines: [Text], cuts: [Size]) -> Review {
  bounds = ([0] + cuts + [lines.size]).sorted()
  pieces = List.filled_by(cuts.size + 1, k => logbook_of(lines[bounds[k]..bounds[k + 1]].join("")))
  review = review_of(pieces)
  var audit = List<u8>()
  write_audit(review.outcomes, bytes => audit.extend(bytes))
  (assessment, text) = plain_review(lines)
  expect review.assessment.tally == assessment.tally
  expect review.assessment.days == assessment.days
  expect audit.utf8() == text
  review
}

// Minute 0 is 20:00 on 2026-03-01. The sensors flicker, unless `power` stays the same.
fn line_at(minute: Int, power: Int, speed: Int = 11) -> Text {
  flicker = "00{minute.floor_mod(7)}"
  when = Moment.from_ms((29_539_920 + minute) * 60_000)
  "{when},{speed}.{flicker},{power},11.{flicker},0.{flicker},13.5\n"
}

fn cruise(minutes: Size) -> List<Text> { List.filled_by(minutes, at => line_at(at, 4600 + at % 9)) }

// It has stuck sensors, maneuvers, gaps and lines that aren't readings.
fn any_voyage(edit rng: random.Rng, size: Size) -> List<Text> {
  var lines = List<Text>(), minute = 0
  while lines.size < size {
    is_stuck = rng.chance(0.4)
    speed = if rng.chance(0.1) { 12 } else { 11 }
    for _ in 0..[1, 4, 30, 59, 60, 61, 150][rng.below(7)] {
      lines.push(line_at(minute, 4600 + if is_stuck { 0 } else { rng.below(99) }, speed))
      minute += 1 + Int(rng.chance(0.05))
    }

    match rng.below(12) {
      0 => minute += [3, 1439, 1440, 5000][rng.below(4)]
      1 => lines.push(["\n", "noise\n", line_at(rng.below(minute), 4700)][rng.below(3)])
      else => {}
    }
  }

  lines
}

test "however a log is ordered and cut, its pieces give the plain version's answers" (seed: u32) {
  var rng = random.new(seed), lines = any_voyage(edit rng, rng.below(1500) + 1), cuts = List<Size>()
  for _ in 0..rng.below(3) {
    start = rng.below(lines.size)
    end = min(start + [1, 10, 300, 700][rng.below(4)], lines.size)
    var part = copy lines[start..end]
    match rng.below(4) {
      0 => part = part.map(line => line.replace(",46", ",47"))  // It's repeated, and differs.
      1 => rng.shuffle(edit part)
      else => lines.remove_range(start, end)
    }

    at = rng.below(lines.size + 1)
    lines.replace_range(at, at, part)
    if rng.chance(0.5) { cuts.push(min(at, lines.size)) }
  }

  for _ in 0..rng.below(4) { cuts.push(rng.below(lines.size + 1)) }
  _ = expect_plain_answers(lines, cuts.map(cut => min(cut, lines.size)))
}

test "a stuck sensor is seen wherever a piece ends" {
  var lines = cruise(600)
  length = each(59, 60)
  start = 300 + each(-64, -60, -59, -58, -5, -1, 0, 1, 4, 5)
  for at in start..start + length { lines[at] = line_at(at, 4650) }
  review = expect_plain_answers(lines, [300])
  expect review.assessment.tally.count(:stuck_sensor) == if length == 60 { 60 } else { 0 }
}

test "a late line is a neighbor of the readings that another piece had settled" {
  var lines = cruise(600)
  lines.remove(150)
  lines.push(line_at(150, 4600, speed: 13))
  expect expect_plain_answers(lines, [300]).assessment.tally.count(:maneuvering) == 11
}

test "only the ends of the pieces, and what two of them repeat, are kept in memory" {
  lines = cruise(900)
  expect expect_plain_answers(lines, [450]).loose_count == 40
  expect expect_plain_answers(lines[..450] + lines[420..], [450]).loose_count == 100
}

test "a piece whose times have changed since it was first read fails"
    with Fs, Disk, FileInfo, FileControl = FakeDisk.new() {
  io.save("log.csv", "{header}\n{cruise(10).join("")}")
  log = Log.open(io.open("log.csv"))
  first = Survey.new(judge(), log.piece(0), [], false)
  expect survey_again(judge(), log, 0, first, []).reading_count == 10

  io.open_to_write("log.csv").write_at(header.size + 1, "2025")
  expect survey_again(judge(), log, 0, first, []) fails io.Error { reason: :changed, .. }
}
