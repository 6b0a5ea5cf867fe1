// Puts the findings into a mechanic's words.
import unicode
import ./analysis { Findings }
import ./coasts { Place }
import ./cycles { Cycles }
import ./cylinders { Band, Health, Verdict, band_rpm, min_judged }
import ./naming { Naming }

table describe(verdict: Verdict) -> Str {
  :healthy             => "ok"
  :sometimes_weak      => "is sometimes weak"
  :misses_occasionally => "misses occasionally"
  :steadily_weak       => "is steadily weak"
  :misses_steadily     => "misses steadily"
}

const no_marker_caveat = "Without the cycle marker, there's no telling which cylinder is which.\n"

// From this percentage up, a strength is printed as 120% or more.
const uneven_percent = 119.5

const uneven_line = "The pushes are uneven: "
  + "either the strongest cylinders get too much fuel, or the others are weak.\n"

const other_fault_line = "At least one other cylinder is faulty.\n"

type Row { label: Text, health: Health }

// If a cylinder of the order is `chosen`, the report is about just that one. But findings with no
// names can't say which it is, and so get the full report.
pub fn text(findings: Findings, chosen: Int? = none) -> Text {
  // The tables and the conclusion only get rows that are rightly labeled.
  claim before share_table(heading, rows) { is_table_for(findings, chosen, heading, rows) }
  claim before miss_table(heading, rows) { is_table_for(findings, chosen, heading, rows) }
  claim before low_table(heading, rows) { is_table_for(findings, chosen, heading, rows) }
  claim before conclusion(rows, _) { are_rows_for(findings, rows) }

  // With no marker, the conclusion has no number in it, and the report ends by saying why.
  claim if findings.naming is :no_marker and findings.healths is not none {
    any conclusion returned words {
      has_no_digit(words) and result.ends_with(words.bytes + no_marker_caveat.bytes)
    }
  }

  // With names, a report on one cylinder ends with the conclusion for that cylinder.
  claim if chosen is some(number)
      and findings.naming is :numbered(numbers)
      and findings.healths is some(healths) {
    any conclusion_for_one(named, slot, engine) returned words {
      named == number
        and numbers.get(slot) == number
        and identical(engine, healths)
        and result.ends_with(words)
    }
  }

  // Asking for one cylinder never hides another's fault, or uneven pushes.
  claim if chosen is some(number)
      and findings.naming is :numbered(numbers)
      and findings.healths is some(healths) {
    (every slot, health in healths {
      if numbers.get(slot) != number and health.verdict is not :healthy {
        result.ends_with(other_fault_line)
          or result.ends_with(other_fault_line.bytes + uneven_line.bytes)
      }
    })
      and every health in healths {
        if 100.0 * F64(health.strength) >= 119.5 { result.ends_with(uneven_line) }
      }
  }

  counts = count_lines(findings)
  healths = findings.healths
    else return "{counts}\nNo verdict: it takes {min_judged} judged firings of each cylinder, "
      + "with at least half of the cylinders pushing.\n"

  (rows, ending) = if chosen is some(number) and findings.naming is :numbered(numbers) {
    slot = numbers.find(number) else panic("each cylinder of the order has a position")
    own: List<Row> = [Row { label: "{number}", health: healths[slot] }]
    (own, conclusion_for_one(number, slot, healths))
  } else {
    all = label_rows(healths, findings.naming)
    (all, conclusion(all, findings.naming) + caveat(findings.naming))
  }

  heading = if findings.naming is :numbered(_) { "Cylinder" } else { "Position" }
  sections = [
    counts,
    share_table(heading, rows),
    miss_table(heading, rows),
    low_table(heading, rows),
    ending,
  ]
  sections.filter(section => not section.is_empty()).join("\n")
}

// The counts that the Cycles line shares with the refusal of a recording that has no valid cycle.
pub fn cycle_counts(cycles: Cycles) -> Text {
  var line = "{cycles.valid} valid, {cycles.wrong_count} discarded for a wrong tooth count"
  if cycles.irregular > 0 { line += ", {cycles.irregular} for an impossible tooth time" }
  if cycles.uncounted > 0 {
    line += ", {cycles.uncounted} where the count of teeth was lost"
  }

  line
}

// Only a report tells where the marker was missing. The refusal says to check the marker anyway.
fn cycles_line(cycles: Cycles) -> Text {
  var line = "Cycles: {cycle_counts(cycles)}"
  if cycles.markerless > 0 { line += ", {cycles.markerless} where the marker was missing" }
  line + "\n"
}

fn coast_line(coast: Place) -> Text {
  "Coast: valid cycles {coast.cycles.first + 1}-{coast.cycles.end}, "
    + "from {coast.from_rpm.to_fixed(0)} to {coast.to_rpm.to_fixed(0)} rpm\n"
}

fn count_lines(findings: Findings) -> Text {
  var lines = findings.coast.map(coast => coast_line(coast)) else ""
  lines += cycles_line(findings.cycles)
  lines += "Firings: {findings.firings}\n"
  for (doubt, count) in findings.unjudged {
    if count > 0 { lines += "  {count} not judged {doubt.description}\n" }
  }

  lines
}

fn label_rows(healths: [Health], naming: Naming) -> List<Row> {
  claim are_labeled(result, healths, naming)

  :numbered(numbers) = naming else return List.filled_by(healths.size, slot => Row {
    label: letters(slot),
    health: healths[slot],
  })

  slots = List.filled_by(healths.size, slot => slot).sorted_by(slot => numbers[slot])
  slots.map(slot => Row { label: "{numbers[slot]}", health: healths[slot] })
}

// A to Z, and then AA, BB and so on. A number could be taken for a cylinder's.
fn letters(slot: Size) -> Text {
  claim has_no_digit(result)

  "{Char(u8('A') + u8(slot % 26))}".repeat(slot / 26 + 1)
}

fn percent(part: F32, places: u8) -> Text { "{(100.0 * F64(part)).to_fixed(places)}%" }

fn share_table(heading: Str, rows: [Row]) -> Text {
  var cells: List<List<Text>> = [[heading, "Share", "Strength", "Judged", "Missed", "Verdict"]]
  for row in rows {
    health = row.health
    cells.push([
      row.label,
      percent(health.share, 1),
      percent(health.strength, 0),
      "{health.judged}",
      "{health.missed}",
      describe(health.verdict),
    ])
  }

  unicode.format_table(cells, [:left, :right, :right, :right, :right])
}

fn miss_table(heading: Str, rows: [Row]) -> Text {
  speed_table(heading, rows, "Missed", band => band.missed)
}

fn low_table(heading: Str, rows: [Row]) -> Text {
  weak = rows.filter(row => row.health.verdict is :sometimes_weak)
  speed_table(heading, weak, "Low", band => band.low)
}

// It has a row for each band whose count isn't 0, and is empty if there are none.
fn speed_table(heading: Str, rows: [Row], column: Str, count: fn(Band) -> Size) -> Text {
  var cells: List<List<Text>> = [[heading, "Speed (rpm)", "Judged", column]]
  for row in rows {
    for band in row.health.bands {
      if count(band) == 0 { continue }
      speeds = "{band.from_rpm}-{band.from_rpm + band_rpm - 1}"
      cells.push([row.label, speeds, "{band.judged}", "{count(band)}"])
    }
  }

  if cells.size == 1 { "" } else { unicode.format_table(cells, [:left, :right, :right, :right]) }
}

fn conclusion(rows: [Row], naming: Naming) -> Text {
  // It has a line for each faulty cylinder, and for no other. Uneven pushes are never passed as
  // sound.
  claim result
    == if rows.any(row => 100.0 * F64(row.health.strength) >= 119.5) {
      fault_lines(rows, naming) + uneven_line.bytes
    } else if rows.all(row => row.health.verdict is :healthy) {
      "No weak cylinder was found.\n".bytes
    } else {
      fault_lines(rows, naming)
    }

  claim naming is :numbered(_) or has_no_digit(result)

  var lines = ""
  for i, row in rows {
    invariant lines == fault_lines(rows[..i], naming)

    if row.health.verdict is :healthy { continue }
    subject: Text = if naming is :numbered(_) { "Cylinder {row.label}" } else { "One cylinder" }
    lines += "{subject} {describe(row.health.verdict)}.\n"
  }

  if rows.any(row => is_too_strong(row.health)) { lines += uneven_line }
  if lines.is_empty() { "No weak cylinder was found.\n" } else { lines }
}

// `healths` are the whole engine's, and `slot` is where the cylinder with this number is among
// them.
fn conclusion_for_one(number: Int, slot: Size, healths: [Health]) -> Text {
  require slot < healths.size

  spec is_other_faulty = any other, health in healths {
    other != slot and health.verdict is not :healthy
  }

  spec is_uneven = any health in healths { 100.0 * F64(health.strength) >= 119.5 }

  claim result
    == verdict_line(number, healths[slot].verdict)
      + line_if(is_other_faulty, other_fault_line)
      + line_if(is_uneven, uneven_line)

  verdict = healths[slot].verdict
  var lines = "Cylinder {number} {if verdict is :healthy { "is ok" } else { describe(verdict) }}.\n"
  if is_any_faulty(healths[..slot]) or is_any_faulty(healths[slot + 1..]) {
    lines += other_fault_line
  }

  if healths.any(health => is_too_strong(health)) { lines += uneven_line }
  lines
}

fn is_any_faulty(healths: [Health]) -> Bool {
  healths.any(health => health.verdict is not :healthy)
}

fn is_too_strong(health: Health) -> Bool { 100.0 * F64(health.strength) >= uneven_percent }

fn caveat(naming: Naming) -> Text {
  match naming {
    :numbered(_) => ""
    :no_marker => no_marker_caveat
    :marker_is_off(degrees) => {
      "No cylinder is named, since the nearest firing is {degrees.to_fixed(0)} degrees from where "
        + "the marker puts it. Check --marker-angle.\n"
    }
  }
}

spec fn has_no_digit(words: [u8]) -> Bool {
  every byte in words { not ('0' <= byte <= '9') }
}

// Each health is beside its own cylinder's number. If there are no numbers, no label has a digit.
spec fn are_labeled(rows: [Row], healths: [Health], naming: Naming) -> Bool {
  rows.size == healths.size and every slot, health in healths {
    match naming {
      :numbered(numbers) => numbers.get(slot) is some(number) and any row in rows {
        row.label == signed_decimal(number) and identical(row.health, health)
      }
      else => has_no_digit(rows[slot].label) and identical(rows[slot].health, health)
    }
  }
}

spec fn are_rows_for(findings: Findings, rows: [Row]) -> Bool {
  findings.healths is some(healths) and are_labeled(rows, healths, findings.naming)
}

// Whether there's just one row, with this cylinder's number beside its own health.
spec fn is_only_row_for(findings: Findings, number: Int, rows: [Row]) -> Bool {
  findings.naming is :numbered(numbers)
    and findings.healths is some(healths)
    and rows.size == 1
    and rows[0].label == signed_decimal(number)
    and any slot, health in healths {
      numbers.get(slot) == number and identical(rows[0].health, health)
    }
}

spec fn is_table_for(findings: Findings, chosen: Int?, heading: Str, rows: [Row]) -> Bool {
  if chosen is some(number) and findings.naming is :numbered(_) {
    return is_only_row_for(findings, number, rows)
  }

  are_rows_for(findings, rows) and (findings.naming is :numbered(_) or heading == "Position")
}

spec fn fault_lines(rows: [Row], naming: Naming) -> [u8] {
  rows.flat_map(row => fault_line(row, naming))
}

spec fn fault_line(row: Row, naming: Naming) -> [u8] {
  if row.health.verdict is :healthy { return [] }
  subject = if naming is :numbered(_) {
    "Cylinder ".bytes + row.label.bytes
  } else {
    "One cylinder".bytes
  }

  subject + " ".bytes + describe(row.health.verdict).bytes + ".\n".bytes
}

spec fn verdict_line(number: Int, verdict: Verdict) -> [u8] {
  words = if verdict is :healthy { "is ok".bytes } else { describe(verdict).bytes }
  "Cylinder ".bytes + signed_decimal(number) + " ".bytes + words + ".\n".bytes
}

spec fn line_if(is_due: Bool, line: [u8]) -> [u8] {
  if is_due { line } else { [] }
}
