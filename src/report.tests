import random

fn findings_of(verdicts: [Verdict], naming: Naming) -> Findings {
  healths = verdicts.map(verdict => {
    missed: Size = match verdict {
      :misses_steadily => 29
      :misses_occasionally => 7
      :healthy | :sometimes_weak | :steadily_weak => 0
    }

    // Each has a low firing, which is only listed for one that's sometimes weak.
    low: Size = if verdict is :sometimes_weak { 4 } else { 1 }
    bands = [Band { from_rpm: 900, judged: 30, missed, low }]
    Health { share: 0.25, strength: 1.0, judged: 30, missed, bands, verdict }
  })

  cycles = Cycles { valid: 32, wrong_count: 11, irregular: 12, uncounted: 13 }
  Findings { cycles, firings: 128, unjudged: [(:edge, 8), (:noisy, 0)], naming, healths }
}

test "the whole report with no marker" {
  expected = """
    Cycles: 32 valid, 11 discarded for a wrong tooth count, 12 for an impossible tooth time, 13 where the count of teeth was lost
    Firings: 128
      8 not judged at an end of the recording, or beside a discarded cycle

    Position  Share  Strength  Judged  Missed  Verdict
    A         25.0%      100%      30       0  ok
    B         25.0%      100%      30       0  is sometimes weak
    C         25.0%      100%      30       7  misses occasionally
    D         25.0%      100%      30       0  is steadily weak
    E         25.0%      100%      30      29  misses steadily

    Position  Speed (rpm)  Judged  Missed
    C             900-999      30       7
    E             900-999      30      29

    Position  Speed (rpm)  Judged  Low
    B             900-999      30    4

    One cylinder is sometimes weak.
    One cylinder misses occasionally.
    One cylinder is steadily weak.
    One cylinder misses steadily.
    Without the cycle marker, there's no telling which cylinder is which.
    """
  expect text(findings_of(Verdict.all, :no_marker)) == "{expected}\n"
}

test "with no names, no line begins with a number or puts one after `cylinder`" (
  verdicts: List<Verdict>,
  has_marker: Bool,
) {
  naming: Naming = if has_marker { :marker_is_off(40.0) } else { :no_marker }
  report = text(findings_of(verdicts, naming)).lower_ascii()
  for digit in 0..10 {
    expect not report.contains("\n{digit}") and not report.contains("cylinder {digit}")
  }
}

// Some strengths are within a few bits of where 119% turns to 120%.
test "an engine is passed as sound just if every row is ok and reads under 120%" (
  seed: u32,
  verdicts: List<Verdict>,
) {
  var rng = random.new(seed)
  faults = verdicts.first_items(rng.below(3))
  var findings = findings_of([Verdict.healthy, Verdict.healthy] + faults, :no_marker)
  edit healths = findings.healths else panic("there's a verdict")
  for edit health in healths {
    near_limit = F32.from_bits(F32(1.195).bits() - 2 + u32(rng.below(5)))
    health.strength = [1.0, near_limit, F32(3.0 * rng.float())][rng.below(3)]
  }

  report = text(findings)
  rows = report.lines()[5..][..2 + faults.size].map(line => line.words().list())
  is_uneven = rows.any(row => row[2].trim_suffix("%").to_int() is some(shown) and shown >= 120)
  expect report.contains("No weak cylinder") == (rows.all(row => row[5] == "ok") and not is_uneven)
  expect report.count("The pushes are uneven") == Int(is_uneven)
}

test "one cylinder's conclusion begins with its verdict" {
  (verdict, line) = each(
    (Verdict.healthy, "Cylinder 1 is ok."),
    (Verdict.sometimes_weak, "Cylinder 1 is sometimes weak."),
    (Verdict.misses_occasionally, "Cylinder 1 misses occasionally."),
    (Verdict.steadily_weak, "Cylinder 1 is steadily weak."),
    (Verdict.misses_steadily, "Cylinder 1 misses steadily."),
  )

  findings = findings_of([:healthy, verdict, :healthy], :numbered([2, 1, 3]))
  expect text(findings, 1).ends_with("\n\n{line}\n")
}

// An engine of up to 16 cylinders, in any order. About one is faulty, and one is strong.
fn any_findings(seed: u32) -> Findings {
  var rng = random.new(seed)
  count = 2 + rng.below(15)
  var numbers = List.filled_by(count, slot => slot + 1)
  rng.shuffle(edit numbers)
  verdicts = List.filled_by(count, _ => {
    if rng.below(count) == 0 { Verdict.all[rng.below(Verdict.all.size)] } else { Verdict.healthy }
  })

  var findings = findings_of(verdicts, :numbered(numbers))
  edit healths = findings.healths else panic("there's a verdict")
  for edit health in healths {
    near_limit = F32.from_bits(F32(1.195).bits() - 2 + u32(rng.below(5)))
    health.strength = if rng.below(count) == 0 { near_limit } else { F32(rng.float()) }
    health.share = F32(rng.float())
    health.bands.push(Band { from_rpm: 1000, judged: 9, missed: rng.below(2), low: rng.below(2) })
  }

  findings
}

// The columns are as wide as these lines need, whatever was in the table's others.
fn laid_out_again(lines: [Str]) -> Text {
  cells: List<List<Text>> = lines.map(line => {
    line.split_text("  ").filter(cell => not cell.is_blank()).map(cell => "{cell.trim()}")
  })

  unicode.format_table(cells, [:left, :right, :right, :right, :right])
}

// Crosses out the other cylinders in a full report, as a mechanic would.
fn crossed_out(full: Str, number: Int) -> Text {
  sections = full.split_text("\n\n").list()
  var kept = "{sections[0]}\n\n"
  for grid in sections[1..sections.size - 1] {
    own = grid.lines().filter(line => line.starts_with("Cylinder") or line.starts_with("{number} "))
    if own.size > 1 { kept += "{laid_out_again(own)}\n" }
  }

  ending = sections[sections.size - 1].lines()
  subject = "Cylinder {number} "
  kept += "{ending.first_where(line => line.starts_with(subject)) else "{subject}is ok."}\n"
  if ending.any(line => line.starts_with("Cylinder ") and not line.starts_with(subject)) {
    kept += "At least one other cylinder is faulty.\n"
  }

  for line in ending {
    if line.starts_with("The pushes are uneven") { kept += "{line}\n" }
  }

  kept
}

test "one cylinder's report is the full one with the others crossed out" (seed: u32) {
  findings = any_findings(seed)
  :numbered(numbers) = findings.naming else panic("it has names")
  for number in numbers {
    expect text(findings, number) == crossed_out(text(findings), number)
  }
}

test "another cylinder's wide figure doesn't widen one cylinder's table" {
  var findings = findings_of([:healthy, :healthy], :numbered([1, 2]))
  edit healths = findings.healths else panic("there's a verdict")
  healths[0].share = 1.0
  expect text(findings).contains("\n2          25.0%      100%      30       0  ok\n")
  expect text(findings, 2).contains("\n2         25.0%      100%      30       0  ok\n")
}

test "with no names or no verdict, choosing a cylinder changes nothing" (seed: u32) {
  named = any_findings(seed)
  findings = each(
    Findings { ..named, naming: :no_marker },
    Findings { ..named, naming: :marker_is_off(40.0) },
    Findings { ..named, healths: none },
  )

  expect text(findings, each(1, 2)) == text(findings)
}

test letters {
  0  => "A"
  25 => "Z"
  26 => "AA"
  53 => "BBB"
}
