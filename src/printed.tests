// Runs the real main on generated edges, and checks the numbers that it prints against each other.
import random
import server/scenarios { run_command }
import ./main

// Holes about 1.6 mm apart and in no order, in micrometers. Some are missing, or measured twice.
fn shuffled_edge(edit rng: random.Rng) -> List<Int> {
  pitch = rng.between(1450, 1750)
  places = [0, 9] + List.filled_by(rng.below(8), _ => rng.below(10))
  var edge = places.map(place => place * pitch + rng.between(-60, 60))
  rng.shuffle(edit edge)
  edge
}

fn in_millimeters(micrometers: Int) -> Text {
  sign = if micrometers < 0 { "-" } else { "" }
  "{sign}{micrometers.abs() / 1000}.{(micrometers.abs() % 1000).zero_pad(3)}"
}

// The report's numbers: a row for each pitch that's shown, and one for each position.
data Printed { exit_code: Int, summary: Text, pitches: List<F64>, rows: List<List<F64>> }

fn numbers(line: Str) -> List<F64> { line.words().filter_map(word => word.to_float()) }

fn run_on(edge: [Int], min_pitch: Str) -> Printed {
  input = edge.map(in_millimeters).join(" ")
  result = run_command("-u 0.03 --min-pitch {min_pitch} --max-pitch 2.2", input: input)
  (summary, some(table)) = result.stdout.cut_text("Position") else panic("there are no residuals")
  pitch_lines =
    summary.trim_end().lines().filter(line => line.starts_with("Pitch  ") or line.starts_with(" "))
  Printed {
    exit_code: result.exit_code,
    summary: summary.trim_end(),  // Longer positions would pad the heading that follows.
    pitches: pitch_lines.map(line => numbers(line)[0]),
    rows: table.lines()[1..].map(numbers),
  }
}

// These are the widest four, but the first row with the lowest chi-square displaces the fourth.
fn Printed.pitches_owed_residuals(self) -> List<F64> {
  if @pitches.size <= 4 { return @pitches }

  tie_rows = @summary.lines().filter(line => line.starts_with(" ")).map(numbers)
  var best = 0
  for i, row in tie_rows {
    if row[4] < tie_rows[best][4] { best = i }
  }

  [@pitches[0], @pitches[1], @pitches[2], @pitches[max(best, 3)]]
}

// Expects the table to hold the residuals of just these pitches, from left to right.
fn Printed.check_residuals(self, pitches: [F64]) {
  expect @rows.all(row => row.size == 1 + 2 * pitches.size)
  for column, pitch in pitches {
    first_ideal = @rows[0][0] - @rows[0][2 * column + 2]
    var total = 0.0
    for row in @rows {
      (steps, residual) = (row[2 * column + 1] - 1.0, row[2 * column + 2])

      // Each number that's printed is within 0.00005 of the real one.
      expect (row[0] - residual).is_near(first_ideal + steps * pitch, 0.00005 * (steps + 2.001))
      total += residual
    }

    expect total.abs() <= 0.00005001 * F64(@rows.size)  // The ideal holes are centered.
  }
}

test "each position, less its residual, is its hole's ideal place" (seed: u32, has_half: Bool)
    with scenarios {
  var rng = random.new(seed)
  edge = shuffled_edge(edit rng)
  scenarios.run(main.main, autostart: false, () => {
    printed = run_on(edge, if has_half { "0.7" } else { "1.2" })
    expect printed.rows.map(row => row[0]) == edge.sorted().map(at => F64(at) / 1000.0)
    expect (printed.exit_code == 1) == (printed.pitches.size >= 2)
    expect printed.pitches.size >= if has_half { 2 } else { 1 }
    printed.check_residuals(printed.pitches_owed_residuals())
  })
}

test "the holes that are measured and missing are the ones that the table shows" (seed: u32)
    with scenarios {
  var rng = random.new(seed)
  edge = shuffled_edge(edit rng)
  scenarios.run(main.main, autostart: false, () => {
    printed = run_on(edge, "1.2")
    if printed.exit_code == 1 { return }  // A tie has no such line.

    var holes = printed.rows.map(row => row[1])
    holes.dedup()
    missing = holes[holes.size - 1] - F64(holes.size)
    expect printed.summary.contains("Holes         {holes.size} measured, {missing} missing\n")
  })
}

type Zero = Int where -999_999_999_000_000 <= it <= 999_999_999_000_000  // in micrometers

test "the ruler's zero changes nothing that's printed but the positions" (
  seed: u32,
  zero: Zero,
  has_half: Bool,
) with scenarios {
  var rng = random.new(seed)
  edge = shuffled_edge(edit rng)
  min_pitch = if has_half { "0.7" } else { "1.2" }
  scenarios.run(main.main, autostart: false, () => {
    before = run_on(edge, min_pitch)
    after = run_on(edge.map(at => at - zero), min_pitch)
    expect after.exit_code == before.exit_code and after.summary == before.summary
    expect after.rows.map(row => copy row[1..]) == before.rows.map(row => copy row[1..])
  })
}

test "each position is printed as it was given, at any zero and uncertainty" (
  seed: u32,
  zero: Zero,
  is_fine: Bool,
) with scenarios {
  var rng = random.new(seed)
  given = shuffled_edge(edit rng).sorted().map(at => in_millimeters(at - zero))
  (uncertainty, padding) = if is_fine { ("0.000001", "00000") } else { ("0.03", "0") }
  scenarios.run(main.main, autostart: false, () => {
    result = run_command("-u {uncertainty} --min-pitch 1.2 --max-pitch 2.2", input: given.join(" "))
    rows = result.stdout.lines().last_items(given.size)
    for i, row in rows { expect row.words().first() == given[i] + padding }
    expect rows.size == given.size
  })
}

// Like `shuffled_edge`, but of any length and with few holes, so that one often stands alone.
fn torn_edge(edit rng: random.Rng) -> List<Int> {
  pitch = rng.between(1450, 1750)
  length = rng.between(1, 12)
  places = [0, length] + List.filled_by(rng.below(5), _ => rng.below(length + 1))
  var edge = places.map(place => place * pitch + rng.between(-40, 40))
  rng.shuffle(edit edge)
  edge
}

// Applies the rule for a lone hole to the hole numbers in a chosen pitch's table.
fn Printed.lone_holes(self) -> List<F64> {
  var holes = @rows.map(row => row[1]), lone = List<F64>()
  holes.dedup()
  if holes.size < 3 { return [] }

  (first, last) = (holes[0], holes[holes.size - 1])
  if holes[1] - first > (last - first) / 2.0 { lone.push(first) }
  if last - holes[holes.size - 2] > (last - first) / 2.0 { lone.push(last) }
  lone
}

test "a chosen pitch's lone hole gets a warning at any zero, and nothing else does" (
  seed: u32,
  zero: Zero,
) with scenarios {
  var rng = random.new(seed)
  edges = List.filled_by(8, _ => torn_edge(edit rng).map(at => at - zero))
  scenarios.run(main.main, autostart: false, () => {
    for edge in edges {
      printed = run_on(edge, "1.2")
      lone_holes = if printed.exit_code == 1 { List<F64>() } else { printed.lone_holes() }
      expect printed.summary.count("stands alone") == lone_holes.size
      for hole in lone_holes {
        expect printed.summary.ends_with(
          "\n\nWarning: this pitch rests on hole {hole}, which stands alone beyond a long gap.\n"
            + "If it isn't a true hole, the pitch may be wrong."
        )
      }
    }
  })
}

// A few holes of a stamp that may be two or three times as coarse. Some are measured twice.
fn coarse_edge(edit rng: random.Rng) -> List<Int> {
  pitch = rng.between(1450, 1750) * rng.between(1, 3)
  places = [0, rng.between(1, 6)] + List.filled_by(rng.below(5), _ => rng.below(7))
  places.map(place => place * pitch + rng.between(-70, 70))
}

// Tries each number on the gaps between the hole numbers in a chosen pitch's table.
fn Printed.stride(self) -> Int? {
  var holes = @rows.map(row => row[1])
  holes.dedup()
  if holes.size < 3 { return none }

  for stride in reverse 2..30 {
    if holes.all(a => holes.all(b => (a - b).floor_mod(F64(stride)) == 0.0)) { return stride }
  }

  none
}

test "a chosen pitch is warned of just when its holes are all a multiple apart" (seed: u32)
    with scenarios {
  var rng = random.new(seed)
  edges = List.filled_by(8, _ => coarse_edge(edit rng))
  scenarios.run(main.main, autostart: false, () => {
    for edge in edges {
      printed = run_on(edge, "1.2")
      owed = if printed.exit_code == 1 { none } else { printed.stride() }
      expect printed.summary.count("a multiple of") == if owed is none { 0 } else { 1 }
      stride = owed else continue
      (_, some(rest)) = printed.summary.cut_text("a multiple of {stride} holes apart.\n")
        else panic("the warning gives another number")
      wider = numbers(rest)[0]
      expect wider.is_near(F64(stride) * printed.pitches[0], 0.00005001 * F64(stride + 1))
      expect wider > 2.2
    }
  })
}

test "a tie shows the residuals of its widest pitches and of the one that fits best" (seed: u32)
    with scenarios {
  var rng = random.new(seed)
  runs = List.filled_by(8, _ => (torn_edge(edit rng), in_millimeters(rng.between(150, 700))))
  scenarios.run(main.main, autostart: false, () => {
    for (edge, min_pitch) in runs {
      printed = run_on(edge, min_pitch)  // The range holds the pitch's half, so this is a tie.
      expect printed.pitches == printed.pitches.sorted().reversed()

      owed = printed.pitches_owed_residuals()
      names = owed.map(pitch => pitch.to_fixed(4)).join(", ")
      expect printed.summary.lines().last() == "Residuals at {names} mm, from left to right:"
      printed.check_residuals(owed)
    }
  })
}

// Counts quarters for as long as the next is at least as near, and spells the last.
fn catalog_value(gauge: F64) -> Text {
  var quarters = 0
  while gauge >= F64(quarters) / 4.0 + 0.125 { quarters += 1 }
  decimal = (F64(quarters) / 4.0).to_fixed(2)
  if quarters == 0 { return "0" }
  decimal.trim_prefix("0")
    .replace(".00", "")
    .replace(".25", "¼")
    .replace(".50", "½")
    .replace(".75", "¾")
}

// Works out a chosen pitch's catalog line from a straight line through its table's kept holes.
fn catalog_line(report: Str, uncertainty: F64) -> Text {
  (_, some(table)) = report.cut_text("Position") else panic("there are no residuals")
  rows = table.lines()[1..].filter(row => not row.contains("stray")).map(numbers)
  var mean_hole = 0.0, spread = 0.0, moment = 0.0
  for row in rows { mean_hole += row[1] / F64(rows.size) }
  for row in rows {
    spread += (row[1] - mean_hole).powi(2)
    moment += (row[1] - mean_hole) * row[0]
  }

  pitch = (moment / spread).clamp(1.2, 2.2)
  error = 20.0 * uncertainty / spread.sqrt() / (pitch * pitch)
  low = catalog_value(20.0 / pitch - 2.0 * error)
  high = catalog_value(20.0 / pitch + 2.0 * error)
  var line = "perf {low}"
  if high != low { line += " to {high}" }
  if table.contains("stray") { line += ", {table.count("stray")} set aside" }
  line + "\n"
}

test "--catalog gives the report's gauge and warnings, or the same output as without it" (seed: u32)
    with scenarios {
  var rng = random.new(seed)
  runs = List.filled_by(8, _ => {
    holes = if rng.below(2) == 0 { torn_edge(edit rng) } else { shuffled_edge(edit rng) }
    nicks = List.filled_by(rng.below(2), _ => rng.below(15_000))
    ((holes + nicks).map(in_millimeters).join(" "), F64(rng.between(15, 60)) / 1000.0, rng.below(3))
  })

  scenarios.run(main.main, autostart: false, () => {
    for (input, uncertainty, strays) in runs {
      options = "-u {uncertainty} --min-pitch 1.2 --max-pitch 2.2 --strays {strays}"
      plain = run_command(options, input: input)
      brief = run_command("{options} --catalog", input: input)
      if plain.exit_code != 0 {
        expect brief == plain
        continue
      }

      warnings = plain.stdout.split_text("\n\n").filter(part => part.starts_with("Warning"))
      expect brief.exit_code == 0 and brief.stdout == catalog_line(plain.stdout, uncertainty)
      expect brief.stderr == warnings.map(warning => "{warning}\n").join("\n")
    }
  })
}
