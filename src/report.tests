import random

fn findings_of(verdicts: [Verdict], naming: Naming) -> Findings {
  healths = verdicts.map(verdict => {
    missed: Size = match verdict {
      :misses_steadily => 29
      :misses_occasionally => 7
      :healthy | :sometimes_weak | :steadily_weak => 0
    }

    // Each has a low firing, which is only listed for one that's sometimes weak.
    low: Size = if verdict is :sometimes_weak { 4 } else { 1 }
    bands = [Band { from_rpm: 900, judged: 30, missed, low }]
    Health { share: 0.25, strength: 1.0, judged: 30, missed, bands, verdict }
  })

  cycles = Cycles { valid: 32, wrong_count: 11, irregular: 12, uncounted: 13 }
  Findings { cycles, firings: 128, unjudged: [(:edge, 8), (:noisy, 0)], naming, healths }
}

test "the whole report with no marker" {
  expected = """
    Cycles: 32 valid, 11 discarded for a wrong tooth count, 12 for an impossible tooth time, 13 where the count of teeth was lost
    Firings: 128
      8 not judged at an end of the recording, or beside a discarded cycle

    Position  Share  Strength  Judged  Missed  Verdict
    A         25.0%      100%      30       0  ok
    B         25.0%      100%      30       0  is sometimes weak
    C         25.0%      100%      30       7  misses occasionally
    D         25.0%      100%      30       0  is steadily weak
    E         25.0%      100%      30      29  misses steadily

    Position  Speed (rpm)  Judged  Missed
    C             900-999      30       7
    E             900-999      30      29

    Position  Speed (rpm)  Judged  Low
    B             900-999      30    4

    One cylinder is sometimes weak.
    One cylinder misses occasionally.
    One cylinder is steadily weak.
    One cylinder misses steadily.
    Without the cycle marker, there's no telling which cylinder is which.
    """
  expect text(findings_of(Verdict.all, :no_marker)) == "{expected}\n"
}

test "with no names, no line begins with a number or puts one after `cylinder`" (
  verdicts: List<Verdict>,
  has_marker: Bool,
) {
  naming: Naming = if has_marker { :marker_is_off(40.0) } else { :no_marker }
  report = text(findings_of(verdicts, naming)).lower_ascii()
  for digit in 0..10 {
    expect not report.contains("\n{digit}") and not report.contains("cylinder {digit}")
  }
}

// Some strengths are within a few bits of where 119% turns to 120%.
test "an engine is passed as sound just if every row is ok and reads under 120%" (
  seed: u32,
  verdicts: List<Verdict>,
) {
  var rng = random.new(seed)
  faults = verdicts.first_items(rng.below(3))
  var findings = findings_of([Verdict.healthy, Verdict.healthy] + faults, :no_marker)
  edit healths = findings.healths else panic("there's a verdict")
  for edit health in healths {
    near_limit = F32.from_bits(F32(1.195).bits() - 2 + u32(rng.below(5)))
    health.strength = [1.0, near_limit, F32(3.0 * rng.float())][rng.below(3)]
  }

  report = text(findings)
  rows = report.lines()[5..][..2 + faults.size].map(line => line.words().list())
  is_uneven = rows.any(row => row[2].trim_suffix("%").to_int() is some(shown) and shown >= 120)
  expect report.contains("No weak cylinder") == (rows.all(row => row[5] == "ok") and not is_uneven)
  expect report.count("The pushes are uneven") == Int(is_uneven)
}

test letters {
  0  => "A"
  25 => "Z"
  26 => "AA"
  53 => "BBB"
}
