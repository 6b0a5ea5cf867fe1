// These tests run the real main on a simulated machine.
import server/scenarios { CommandResult, run_command, write_file }
import ./recording { Recording }
import ./simulator {
  Bus, Drive, add_tooth, all_sound, cut_out, drop_line, log_text, lose_tooth, move_markers, one_at,
  rev_to, rewrite, unmarked,
}

const usual = "run --coast coast --teeth 60 --order 1-5-3-6-2-4"
const single = "run --teeth 60 --order 1-5-3-6-2-4"

const advice = "no coast was found. While recording, rev from idle in neutral and let go, until the engine idles again"

const uneven = "The pushes are uneven: either the strongest cylinders get too much fuel, or the others are weak.\n"

const other_is_faulty = "At least one other cylinder is faulty.\n"

const no_names = "Without the cycle marker, there's no telling which cylinder is which.\n"

// Cylinder 2 is weak, and cylinder 5 misses three times.
fn faulty_drive(bus: Bus) -> Recording {
  bus.drive(Drive { to_rpm: 1400.0 }, (cycle, cylinder) => {
    if cylinder == 2 { 0.75 } else if cylinder == 5 and cycle is 5 | 33 | 35 { 0.0 } else { 1.0 }
  })
}

fn faulty_run(bus: Bus) -> Recording { lose_tooth(faulty_drive(bus), 2450) }

fn with_files(bus: Bus, run: Recording, scene: fn()) {
  scenarios.run(main, autostart: false, () => {
    write_file("coast", log_text(bus.coast()))
    write_file("run", log_text(run))
    scene()
  })
}

fn refused(exit_code: Int, message: Str) -> CommandResult {
  CommandResult { exit_code, stderr: "weakcyl: {message}\n" }
}

fn first_line(report: Str) -> Str { report.cut('\n').0 }

// Returns the lines of counts that a report begins with.
fn counts_of(report: Str) -> Str { report.cut_text("\n\n").0 }

// Returns the report from the end of the table of shares.
fn after_shares(report: Str) -> Text { report.split_text("\n\n").list()[2..].join("\n\n") }

// Reports and verdicts
// --------------------

test "the whole report of a run and a coast" with scenarios {
  expected = """
    Cycles: 39 valid, 1 discarded for a wrong tooth count
    Firings: 234
      14 not judged at an end of the recording, or beside a discarded cycle

    Cylinder  Share  Strength  Judged  Missed  Verdict
    1         17.6%      100%      36       0  ok
    2         13.5%       77%      37       0  is steadily weak
    3         17.6%      100%      37       0  ok
    4         17.6%      100%      36       0  ok
    5         16.2%       93%      37       3  misses occasionally
    6         17.5%      100%      37       0  ok

    Cylinder  Speed (rpm)  Judged  Missed
    5           1000-1099      11       1
    5           1300-1399       7       2

    Cylinder 2 is steadily weak.
    Cylinder 5 misses occasionally.
    """
  with_files(Bus {}, faulty_run(Bus {}), () => {
    expect run_command(usual) == CommandResult { stdout: "{expected}\n" }
  })
}

test "the whole report of a single recording" with scenarios {
  expected = """
    Coast: valid cycles 57-89, from 2158 to 871 rpm
    Cycles: 105 valid, 0 discarded for a wrong tooth count
    Firings: 630
      12 not judged at an end of the recording, or beside a discarded cycle
      216 not judged while the engine wasn't pushing
      9 not judged while the load was changing quickly

    Cylinder  Share  Strength  Judged  Missed  Verdict
    1         17.5%      100%      66       0  ok
    2         17.5%      100%      66       0  ok
    3         12.6%       72%      65       0  is steadily weak
    4         17.5%      100%      66       0  ok
    5         17.4%       99%      66       0  ok
    6         17.5%      100%      64       0  ok

    Cylinder 3 is steadily weak.
    """
  with_files(Bus {}, Bus {}.in_neutral(rev_to(2200.0), one_at(3, 0.7)), () => {
    expect run_command(single) == CommandResult { stdout: "{expected}\n" }
  })
}

test "a healthy engine is passed in 22 cycles, and gets no verdict in 21" with scenarios {
  (cycles, ending) = each((22, "\nNo weak cylinder was found.\n"), (21, "\nNo verdict: "))
  with_files(Bus {}, Bus {}.drive(Drive { cycles }, all_sound), () => {
    expect run_command(usual).stdout.contains(ending)
  })
}

test "a wheel with a gap gives the same verdicts" with scenarios {
  bus = Bus { missing: 2, gap_tooth: each(0, 3, 18, 31, 57) }
  with_files(bus, faulty_drive(bus), () => {
    report = run_command(usual.replace("60", "60-2")).stdout
    expect report.starts_with("Cycles: 40 valid")
    expect report.ends_with("\n\nCylinder 2 is steadily weak.\nCylinder 5 misses occasionally.\n")
  })
}

test "a cylinder that gets no fuel now and then is found under boost" with scenarios {
  drive = Drive { cycles: 50, from_rpm: 1550.0, to_rpm: 1550.0, joules: 990.0 }
  run = Bus { intake_bar: 2.0 }.drive(drive, (cycle, cylinder) => {
    if cylinder == 4 and cycle % 9 == 5 { 0.0 } else { 1.0 }
  })

  expected = """
    Cylinder  Speed (rpm)  Judged  Low
    4           1500-1599      48    5

    Cylinder 4 is sometimes weak.
    """
  with_files(Bus {}, run, () => {
    expect after_shares(run_command(usual).stdout) == "{expected}\n"
  })
}

test "with no marker, a cylinder at 65% in a third of its firings is sometimes weak"
    with scenarios {
  run = Bus {}.drive(Drive { cycles: 50, from_rpm: 950.0, to_rpm: 950.0 }, (cycle, cylinder) => {
    if cylinder == 3 and cycle % 3 == 0 { 0.65 } else { 1.0 }
  })

  expected = """
    Position  Speed (rpm)  Judged  Low
    C             900-999      48   16

    One cylinder is sometimes weak.
    Without the cycle marker, there's no telling which cylinder is which.
    """
  with_files(Bus {}, unmarked(run, 0), () => {
    expect after_shares(run_command(usual).stdout) == "{expected}\n"
  })
}

test "a cylinder at 68% only at speed is found beside one that's steadily weak" with scenarios {
  drive = Drive { cycles: 70, from_rpm: 1250.0, to_rpm: 1750.0 }
  run = Bus {}.drive(drive, (cycle, cylinder) => {
    if cylinder == 3 and cycle >= 52 { 0.68 } else if cylinder == 6 { 0.7 } else { 1.0 }
  })

  expected = """
    Cylinder  Speed (rpm)  Judged  Low
    3           1600-1699      17   17

    Cylinder 3 is sometimes weak.
    Cylinder 6 is steadily weak.
    """
  with_files(Bus {}, run, () => {
    expect after_shares(run_command(usual).stdout) == "{expected}\n"
  })
}

test "four cylinders of six at 40% aren't passed as sound" with scenarios {
  run = Bus {}.drive(Drive {}, (_, cylinder) => if cylinder is 1 | 6 { 1.0 } else { 0.4 })
  with_files(Bus {}, run, () => {
    report = run_command(usual).stdout
    expect report.count("  ok\n") == 6 and after_shares(report) == uneven
  })
}

test "uneven pushes come after the faults, and before the reason for no names" with scenarios {
  run = Bus {}.drive(Drive {}, (_, cylinder) => match cylinder {
    3 => 0.0
    2 => 1.4
    else => 1.0
  })

  with_files(Bus {}, unmarked(run, 0), () => {
    expect run_command(usual).stdout
      .ends_with("\n\nOne cylinder misses steadily.\n{uneven}{no_names}")
  })
}

// A report on one cylinder
// ------------------------

test "the whole report on one cylinder" with scenarios {
  expected = """
    Coast: valid cycles 57-89, from 2158 to 871 rpm
    Cycles: 105 valid, 0 discarded for a wrong tooth count
    Firings: 630
      12 not judged at an end of the recording, or beside a discarded cycle
      216 not judged while the engine wasn't pushing
      9 not judged while the load was changing quickly

    Cylinder  Share  Strength  Judged  Missed  Verdict
    3         12.6%       72%      65       0  is steadily weak

    Cylinder 3 is steadily weak.
    """
  with_files(Bus {}, Bus {}.in_neutral(rev_to(2200.0), one_at(3, 0.7)), () => {
    expect run_command("{single} --cylinder 3") == CommandResult { stdout: "{expected}\n" }
  })
}

test "a repaired cylinder is said to be ok, wherever the marker is" with scenarios {
  bus = Bus { order: [1, 3, 4, 2], marker_degrees: 200.0 }
  command = "run --teeth 60 --order 1-3-4-2 --marker-angle=200 --cylinder"
  with_files(bus, bus.in_neutral(rev_to(2200.0), all_sound), () => {
    expect after_shares(run_command("{command} 2").stdout) == "Cylinder 2 is ok.\n"

    write_file("run", log_text(bus.in_neutral(rev_to(2200.0), one_at(3, 0.7))))
    expect after_shares(run_command("{command} 2").stdout) == "Cylinder 2 is ok.\n{other_is_faulty}"
    expect after_shares(run_command("{command} 3").stdout) == "Cylinder 3 is steadily weak.\n"
  })
}

test "one cylinder gets only its own tables, and is told of the others' faults" with scenarios {
  run = Bus {}.drive(Drive { cycles: 45, from_rpm: 1350.0, to_rpm: 1350.0 }, (cycle, cylinder) => {
    match cylinder {
      4 if cycle is 8 | 20 | 32 => 0.0
      5 if cycle % 8 == 6 => 0.65
      else => 1.0
    }
  })

  misses = """
    Cylinder  Speed (rpm)  Judged  Missed
    4           1300-1399      43       3

    Cylinder 4 misses occasionally.
    """
  lows = """
    Cylinder  Speed (rpm)  Judged  Low
    5           1300-1399      43    5

    Cylinder 5 is sometimes weak.
    """
  with_files(Bus {}, run, () => {
    for (number, own) in [(4, misses), (5, lows), (1, "Cylinder 1 is ok.")] {
      expect after_shares(run_command("{usual} --cylinder {number}").stdout)
        == "{own}\n{other_is_faulty}"
    }
  })
}

test "uneven pushes are told of, whichever cylinder is asked for" with scenarios {
  run = Bus {}.drive(Drive {}, (_, cylinder) => match cylinder {
    3 => 0.0
    6 => 1.4
    else => 1.0
  })

  with_files(Bus {}, run, () => {
    for (number, verdicts) in [
      (2, "Cylinder 2 is ok.\n{other_is_faulty}"),
      (6, "Cylinder 6 is ok.\n{other_is_faulty}"),
      (3, "Cylinder 3 misses steadily.\n"),
    ] {
      expect run_command("{usual} --cylinder {number}").stdout.ends_with("\n\n{verdicts}{uneven}")
    }
  })
}

test "--cylinder doesn't change a report with no verdict or no names" with scenarios {
  (run, reason) = each(
    (Bus {}.drive(Drive { cycles: 15 }, all_sound), "No verdict"),
    (unmarked(faulty_run(Bus {}), 31), "Without the cycle marker"),
    (faulty_run(Bus { marker_degrees: 170.0 }), "Check --marker-angle"),
  )

  with_files(Bus {}, run, () => {
    full = run_command(usual)
    expect full.stdout.contains(reason)
    expect run_command("{usual} --cylinder 6") == full
  })
}

test "the help describes --cylinder" with scenarios {
  with_files(Bus {}, Recording(), () => {
    expect run_command("--help").stdout.contains("--cylinder N ")
  })
}

// Naming the cylinders
// --------------------

test "a marker between two firings names nothing until its angle is given" with scenarios {
  bus = Bus { marker_degrees: 170.0 }
  with_files(bus, faulty_run(bus), () => {
    unsure = run_command(usual).stdout
    expect unsure.contains("Check --marker-angle") and not unsure.contains("Cylinder")
    expect run_command("{usual} --marker-angle 170").stdout
      .ends_with("Cylinder 2 is steadily weak.\nCylinder 5 misses occasionally.\n")
  })
}

test "a report says how far the marker is from the nearest firing" with scenarios {
  bus = Bus { teeth: 36, marker_degrees: 53.0 }
  run = bus.drive(Drive { cycles: 30 }, one_at(5, 0.7))
  with_files(bus, run, () => {
    expect after_shares(run_command(usual.replace("60", "36")).stdout)
      == "One cylinder is steadily weak.\nNo cylinder is named, since the nearest firing is "
        + "53 degrees from where the marker puts it. Check --marker-angle.\n"
  })
}

test "with no marker, the firing order has no effect on the report" with scenarios {
  with_files(Bus {}, unmarked(faulty_run(Bus {}), 31), () => {
    report = run_command(usual).stdout
    expect report.contains("One cylinder is steadily weak.") and not report.contains("Cylinder")
    expect report.contains("Without the cycle marker")
    expect run_command(usual.replace("1-5-3-6-2-4", "6-1-2-3-4-5")).stdout == report
  })
}

test "an M in a comment isn't a marker, and a stray one names no cylinder" with scenarios {
  bare = unmarked(faulty_run(Bus {}), 31)
  with_files(Bus {}, bare, () => {
    unnamed = run_command(usual)
    write_file("run", "#M\n" + log_text(bare).replace("\n", " # M\n"))
    expect run_command(usual) == unnamed

    write_file("run", "M\n" + log_text(bare))
    expect run_command(usual) == refused(
      1,
      "run: no cycle can be used (0 valid, 0 discarded for a wrong tooth count). "
        + "Check --teeth, and that the marker comes once in two turns",
    )
  })
}

// Counting the cycles
// -------------------

test "glitches that cancel cost their cycle, and a time that stands out costs the firings near it"
    with scenarios {
  bus = Bus { teeth: 36 }
  var run = bus.drive(Drive { cycles: 45 }, one_at(2, 0.7))
  run = add_tooth(lose_tooth(run, 20 * 72 + 9), 20 * 72 + 48, 0.5)
  run = rewrite(run, (at, time) => [if at == 30 * 72 + 20 { 1.03 * time } else { time }])
  expected = """
    Cycles: 44 valid, 0 discarded for a wrong tooth count, 1 for an impossible tooth time
    Firings: 264
      14 not judged at an end of the recording, or beside a discarded cycle
      7 not judged near a tooth time that stands out
    """
  with_files(bus, run, () => {
    report = run_command(usual.replace("60", "36")).stdout
    expect counts_of(report) == expected
    expect after_shares(report) == "Cylinder 2 is steadily weak.\n"
  })
}

test "with no marker, a false tooth in the gap costs just its own cycle" with scenarios {
  bus = Bus { teeth: 36, missing: 2, gap_tooth: 10 }
  whole = unmarked(bus.in_neutral(rev_to(2200.0) + List.filled(200, 700.0), one_at(3, 0.7)), 0)
  with_files(bus, add_tooth(whole, 220 * 34 + 10, 0.8), () => {
    report = run_command(single.replace("60", "36-2")).stdout
    expect report.contains("\nCycles: 304 valid, 1 discarded for a wrong tooth count\n")
    expect after_shares(report) == "One cylinder is steadily weak.\n{no_names}"
    expect not report.contains("uneven")
  })
}

test "with no marker, the cycles beyond a long glitch are counted as lost" with scenarios {
  bus = Bus { teeth: 36 }
  var run = bus.drive(Drive { cycles: 50 }, one_at(3, 0.7))
  for _ in 0..8 { run = lose_tooth(run, 38 * 72 + 30) }
  with_files(bus, unmarked(run, 0), () => {
    report = run_command("{usual.replace("60", "36")} --cylinder 3").stdout
    expect first_line(report)
      == "Cycles: 38 valid, 0 discarded for a wrong tooth count, "
        + "11 where the count of teeth was lost"
    expect after_shares(report) == "One cylinder is steadily weak.\n{no_names}"
  })
}

// Keeps just the markers whose numbers, from 0, pass the test.
fn with_markers(recording: Recording, is_kept: fn(Int) -> Bool) -> Recording {
  var kept = Recording()
  numbers = List.filled_by(recording.markers.size, i => i).filter(number => is_kept(number))
  kept.add_all(recording.times, numbers.map(number => recording.markers[number]))
  kept
}

test "if the marker stops, the Cycles line says how much was left out" with scenarios {
  whole = Bus {}.drive(Drive { cycles: 150 }, (cycle, cylinder) => {
    if cylinder == 4 and cycle > 60 and cycle % 11 == 0 { 0.0 } else { 1.0 }
  })

  with_files(Bus {}, cut_out(whole, 0, 50 * 120), () => {
    marked_part = run_command(usual).stdout
    stopped = with_markers(cut_out(whole, 0, 150 * 120 - 30), number => number <= 50)
    write_file("run", log_text(stopped))
    expect run_command(usual).stdout
      == marked_part.replace("tooth count\n", "tooth count, 99 where the marker was missing\n")
  })
}

test "if the marker starts late or skips cycles, the Cycles line counts them" with scenarios {
  bus = Bus { missing: 2, gap_tooth: 8 }
  whole = bus.drive(Drive { cycles: 80 }, one_at(2, 0.7))
  patchy = with_markers(whole, number => number is not 0..=3 | 30..=40 | 61)
  with_files(bus, cut_out(patchy, 21, 80 * 116), () => {
    report = run_command(usual.replace("60", "60-2")).stdout
    expect first_line(report)
      == "Cycles: 62 valid, 2 discarded for a wrong tooth count, 15 where the marker was missing"
    expect after_shares(report) == "Cylinder 2 is steadily weak.\n"
  })
}

// Finding the coast
// -----------------

test "the best of three revs is used, and a discarded cycle isn't numbered" with scenarios {
  run = Bus {}.in_neutral(rev_to(1700.0) + rev_to(2200.0) + rev_to(1900.0), all_sound)
  with_files(Bus {}, lose_tooth(run, 1500), () => {
    report = run_command(single).stdout
    expect first_line(report) == "Coast: valid cycles 161-193, from 2164 to 881 rpm"
    expect report.contains("\nCycles: 314 valid, 1 discarded")
    expect after_shares(report) == "No weak cylinder was found.\n"
  })
}

test "a lost tooth splits the higher rev's coast, so the lower one's is used" with scenarios {
  run = Bus {}.in_neutral(rev_to(2200.0) + rev_to(1900.0), one_at(5, 0.0))
  with_files(Bus {}, lose_tooth(run, 73 * 120 + 50), () => {
    report = run_command(single).stdout
    expect first_line(report) == "Coast: valid cycles 161-184, from 1846 to 873 rpm"
    expect report.ends_with("\n\nCylinder 5 misses steadily.\n")
  })
}

test "a long, gentle slowdown isn't a coast, though its ratio is greater" with scenarios {
  hill = List.filled(20, 1900.0) + List.filled_by(100, i => 1900.0 - 12.0 * F64(i))
  run = Bus {}.in_neutral(rev_to(1900.0) + hill + List.filled(15, 700.0), one_at(2, 0.7))
  with_files(Bus {}, run, () => {
    report = run_command(single).stdout
    expect first_line(report) == "Coast: valid cycles 57-80, from 1860 to 894 rpm"
    expect after_shares(report) == "Cylinder 2 is steadily weak.\n"
  })
}

test "a slowdown isn't a coast without the idle before it and after it" with scenarios {
  pedal = each(rev_to(2200.0)[35..], rev_to(2200.0)[..85])
  with_files(Bus {}, Bus {}.in_neutral(pedal, all_sound), () => {
    expect run_command(single) == refused(1, "run: {advice}")
  })
}

test "with no marker, a rev outside the section that's studied isn't found" with scenarios {
  run = unmarked(Bus {}.in_neutral(rev_to(2200.0) + List.filled(120, 700.0), all_sound), 0)
  with_files(
    Bus {},
    rewrite(run, (at, time) => [if at == 105 * 120 { 1.0e5 } else { time }]),
    () => { expect run_command(single) == refused(1, "run: {advice}") },
  )
}

test "the Coast line comes even with no verdict" with scenarios {
  run = Bus {}.in_neutral(rev_to(1700.0)[34..46] + List.filled(22, 700.0), all_sound)
  with_files(Bus {}, run, () => {
    report = run_command(single).stdout
    expect report.starts_with("Coast: valid cycles ") and report.contains("\nNo verdict: ")
  })
}

test "a --coast file that stops slowing is searched" with scenarios {
  bus = Bus { missing: 2, gap_tooth: 18 }
  rev = bus.in_neutral(rev_to(2200.0), all_sound)
  with_files(bus, faulty_drive(bus), () => {
    write_file("coast", log_text(each(rev, unmarked(rev, 0))))
    report = run_command(usual.replace("60", "60-2")).stdout
    expect report.starts_with("Coast: valid cycles 57-89, from 2164 to 881 rpm\nCycles: 40 valid")
    expect report.ends_with("\n\nCylinder 2 is steadily weak.\nCylinder 5 misses occasionally.\n")
  })
}

test "with --coast, the running recording isn't searched" with scenarios {
  with_files(Bus {}, Bus {}.in_neutral(rev_to(2200.0), all_sound), () => {
    expect run_command(usual).stdout.starts_with("Cycles: 105 valid")

    write_file("coast", log_text(faulty_drive(Bus {})))
    expect run_command(usual) == refused(1, "coast: {advice}")
  })
}

// Lining up
// ---------

test "a coast that's found in another file is still lined up with the run" with scenarios {
  with_files(Bus {}, faulty_drive(Bus {}), () => {
    expected = after_shares(run_command(usual).stdout)
    write_file("coast", log_text(unmarked(Bus {}.in_neutral(rev_to(2200.0), all_sound), 31)))
    expect after_shares(run_command(usual).stdout) == expected
  })
}

test "with no marker, even a perfect wheel gets a verdict from its own coast" with scenarios {
  bus = Bus { tooth_error: 0.0 }
  with_files(bus, unmarked(bus.in_neutral(rev_to(2200.0), one_at(6, 0.7)), each(0, 31)), () => {
    expect after_shares(run_command(single).stdout) == "One cylinder is steadily weak.\n{no_names}"
  })
}

test "a perfect wheel gets no verdict from a coast with no marker" with scenarios {
  bus = Bus { tooth_error: 0.0 }
  expected = """
    Cycles: 25 valid, 0 discarded for a wrong tooth count
    Firings: 150
      12 not judged at an end of the recording, or beside a discarded cycle
      138 not judged because the coasting recording leaves these teeth uneven

    No verdict: it takes 20 judged firings of each cylinder, with at least half of the cylinders pushing.
    """
  with_files(bus, bus.drive(Drive { cycles: 25 }, all_sound), () => {
    write_file("coast", log_text(unmarked(bus.coast(), 17)))
    expect run_command(usual) == CommandResult { stdout: "{expected}\n" }
  })
}

test "a leak isn't taken for weak cylinders if the coast has no marker, or neither has"
    with scenarios {
  bus = Bus { leaks: [0.2, 0.0, 0.0, 0.0, 0.0, 0.0] }
  run = bus.drive(Drive { joules: 400.0 }, one_at(6, 0.0))
  with_files(bus, run, () => {
    marked = run_command(usual).stdout
    expect marked.ends_with("\n\nCylinder 6 misses steadily.\n")

    write_file("coast", log_text(unmarked(bus.coast(), 0)))
    expect run_command(usual).stdout == marked

    write_file("run", log_text(unmarked(run, 0)))
    expect run_command(usual).stdout.ends_with("\n\nOne cylinder misses steadily.\n{no_names}")
  })
}

test "the cycles after the marker moves by a tooth aren't judged, and change nothing"
    with scenarios {
  bus = Bus { teeth: 36 }
  run = bus.in_neutral(List.filled(120, 700.0), one_at(3, 0.0))
  command = usual.replace("60", "36")
  with_files(bus, cut_out(run, 0, 40 * 72), () => {
    before = run_command(command).stdout
    expect before.ends_with("\n\nCylinder 3 misses steadily.\n")

    write_file("run", log_text(move_markers(run, 41, -1)))
    report = run_command(command).stdout
    expect report.cut_text("\n\n").1 == before.cut_text("\n\n").1
    expect report.starts_with(
      "Cycles: 119 valid, 1 discarded for a wrong tooth count\nFirings: 714\n"
        + "  12 not judged at an end of the recording, or beside a discarded cycle\n"
        + "  474 not judged because the coasting recording leaves these teeth uneven\n\n"
    )

    write_file("run", log_text(move_markers(run, each(0, 15), 1)))
    expect run_command(command).stdout.contains("\nNo verdict: ")
  })
}

test "with no marker in either recording, the cycles after a dropped line aren't judged"
    with scenarios {
  bus = Bus { teeth: 36, missing: 1, gap_tooth: 17 }
  run = bus.drive(Drive { cycles: 70 }, one_at(6, 0.0))
  expected = """
    Cycles: 69 valid, 0 discarded for a wrong tooth count
    Firings: 414
      12 not judged at an end of the recording, or beside a discarded cycle
      114 not judged because the coasting recording leaves these teeth uneven
    """
  with_files(bus, drop_line(unmarked(run, 0), 50 * 70 + 30), () => {
    write_file("coast", log_text(unmarked(bus.coast(), 13)))
    report = run_command(usual.replace("60", "36-1")).stdout
    expect counts_of(report) == expected
    expect report.ends_with("\n\nOne cylinder misses steadily.\n{no_names}")
  })
}

// Refusals
// --------

test "a wrong command exits with 2" with scenarios {
  with_files(Bus {}, Recording(), () => {
    expect run_command(usual.replace("run", "x")) == refused(2, "\"x\": no such file or folder")
    expect run_command(usual.replace("60", "60-30"))
      == refused(2, "--teeth must be like 60 or 60-2")
    expect run_command(usual.replace("60", "17"))
      == refused(2, "--teeth must be at least 3 for each cylinder")
    expect run_command("{usual}-4")
      == refused(2, "--order must list two or more cylinders, each once, as in 1-3-4-2")
    for angle in ["721", "nan"] {
      expect run_command("{usual} --marker-angle {angle}").exit_code == 2
    }
  })
}

test "a --cylinder that isn't in the order exits with 2, whatever the recording" with scenarios {
  with_files(Bus {}, Recording(), () => {
    not_in_order = refused(2, "--cylinder must be one of the numbers in --order")
    expect run_command("{single.replace("1-5-3-6-2-4", "1-3-4-2")} --cylinder 5") == not_in_order
    for number in [0, 7, -1] {
      expect run_command("{usual} --cylinder {number}") == not_in_order
    }

    for word in ["A", "2.5", "1,2", "99999999999999999999", ""] {
      answer = run_command("{usual} --cylinder={word}")
      expect answer.exit_code == 2 and answer.stdout == ""
      expect first_line(answer.stderr).contains("--cylinder")
    }
  })
}

test "a recording that can't be used exits with 1" with scenarios {
  with_files(Bus {}, Bus { teeth: 58 }.drive(Drive {}, all_sound), () => {
    expect run_command(usual) == refused(
      1,
      "run: no cycle can be used (0 valid, 40 discarded for a wrong tooth count). "
        + "Check --teeth, and that the marker comes once in two turns",
    )

    write_file("run", "M\n1000\noops\n")
    expect run_command(usual) == refused(1, "run: line 3: expected a time in microseconds, or M")

    write_file("coast", ("M\n" + "1000\n".repeat(120)).repeat(20))
    expect run_command(usual) == refused(1, "coast: {advice}")
  })
}

test "a bad line's number counts the comments and blank lines before it" with scenarios {
  with_files(Bus {}, Recording(), () => {
    write_file("run", "# bus 12\nM\n1012.4 # first tooth\n\n1009,8\n")
    expect run_command(single) == refused(1, "run: line 5: expected a time in microseconds, or M")
  })
}

test "each reason to refuse a coast is given" with scenarios {
  bus = Bus {}
  with_files(bus, faulty_run(bus), () => {
    write_file("coast", log_text(bus.coast(9)))
    expect run_command(usual)
      == refused(1, "coast: a coasting recording needs 10 valid cycles in a row")

    write_file("coast", log_text(bus.coast(10)))
    expect run_command(usual)
      == refused(1, "coast: the engine has to lose over a third of its speed while it coasts")

    jerky = bus.coast_against(18, 2200.0, done => if done % 4.0 < 2.0 { 0.5 } else { 3.0 })
    write_file("coast", log_text(jerky))
    expect run_command(usual) == refused(
      1,
      "coast: too little of the coast is smooth, since something else dragged on the engine",
    )

    write_file("coast", "M\nM\n")
    expect run_command(usual) == refused(
      1,
      "coast: no cycle can be used (0 valid, 1 discarded for a wrong tooth count). "
        + "Check --teeth, and that the marker comes once in two turns",
    )
  })
}

test "an order for another engine is refused" with scenarios {
  (order, count, strength) = each(("1-5-4-2-6-3-7-8", 8, 0.7), ("1-3-4-2", 4, 0.0))
  run = Bus {}.drive(Drive {}, one_at(3, strength))
  with_files(Bus {}, run, () => {
    expect run_command(usual.replace("1-5-3-6-2-4", order)) == refused(
      1,
      "the engine seems to have 6 cylinders, but the order has {count}. "
        + "Check --order, and that both recordings are of this engine",
    )
  })
}

test "a single recording has its order, its lines and its cycles checked as usual" with scenarios {
  with_files(Bus {}, Bus {}.in_neutral(rev_to(2200.0), one_at(3, 0.7)), () => {
    expect run_command(single.replace("1-5-3-6-2-4", "1-3-4-2"))
      == refused(1, "the engine seems to have 6 cylinders, but the order has 4. Check --order")

    for text in ["M\n1000\noops\n", "M\n1000\nM\n", ""] {
      write_file("run", text)
      expect run_command(single) == run_command(usual)
    }
  })
}
