import random

data Row { verdict: Verdict?, corrected_kw: F32, excess: F32 }

// The wording, with none of the code's helpers.
fn Row.text(self, line: Int) -> Text {
  verdict = @verdict else return ""
  if verdict is not :used { return "{line},{verdict.name},,\n" }
  "{line},used,{@corrected_kw.to_fixed(2)},{(@excess * 100.0).round_to(2).to_fixed(2)}\n"
}

fn expect_plain_text(rows: [Row], first_line: Size) {
  codes =
    rows.map(row => row.verdict.map(verdict => outcomes.code_of(verdict, row.excess)) else blank)
  fast = text_of(Outcomes { codes, corrected_kw: rows.map(row => row.corrected_kw) }, first_line)
  expect fast.utf8() == List.filled_by(rows.size, at => rows[at].text(first_line + at)).join("")
}

test "rows are worded as the plain version words them" (seed: u32) {
  var rng = random.new(seed)
  digits = [8.0, 8.0, 13.0][rng.below(3)]
  rows = List.filled_by(rng.below(300), _ => Row {
    verdict: if rng.chance(0.7) { :used } else { Verdict.all.get(rng.below(16)) },
    corrected_kw: F32(10.0.pow(digits * rng.float() - 3.0)),
    excess: F32([1.5, -0.4][rng.below(2)] * rng.float().powi(4)),
  })

  expect_plain_text(rows, max(10.pow(rng.below(12)) - rng.below(200), 2))
}

test "ties, zeros and the largest numbers are worded as the plain version words them" {
  kw = each(F32(0.004), 0.005, 0.125, 9.995, 10.0, 100.0, 4590.375, 1e4, 99_999.99, 1e5, 1e9)
  excess = each(F32(0.0), -0.000_049, -0.000_051, 0.031_25, -0.031_25, 0.1, -0.1, -0.4, 1.0, 1.5)
  expect_plain_text([Row { verdict: :used, corrected_kw: kw, excess }], each(2, 200))
}
