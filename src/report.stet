// Words an estimate for the terminal.
import unicode
import ./estimate { Fit }
import ./input { Input }
import ./numbering
import ./patterns
import ./reading
import ./rounding { rounding_room }
import ./ruler { Position }
import ./strays { Allowance }

const max_residual_tables = 4  // More wouldn't fit side by side in 80 columns.

pub data Report {
  input: read Input,
  lowest: i128,  // the position that the input's distances are from
  most_strays: Allowance,
}

pub fn Report.chosen(self, fit: Fit) -> Text {
  // The report has each of this pitch's warnings, and no others. `warnings` says which those are.
  claim before Report.warnings(_, warned) { identical(warned, fit) }
  claim any Report.warnings(_, _) returned warnings {
    every warning in warnings { result.contains(warning) }
  }

  claim never uses lone_hole_warning except [Report.warnings]
  claim never uses Report.stride_warning except [Report.warnings]

  var sections: List<Text> = [@summary(fit)]
  sections.append(@warnings(fit))
  sections.push(@residual_table([fit]))
  sections.join("\n")
}

fn Report.summary(self, fit: Fit) -> Text {
  pitch_error = rounded_up(fit.pitch_error(@input.uncertainty), @length_places())
  gauge_error = rounded_up(fit.gauge_error(@input.uncertainty), @gauge_places())
  (measured, missing) = (numbering.count_measured(fit.holes), numbering.count_missing(fit.holes))
  var summary = ""
  summary.add("Pitch         {@length(fit.pitch)} ± {pitch_error} mm\n")
  summary.add("Gauge         {@gauge(fit.gauge())} ± {gauge_error} holes in 2 cm\n")
  summary.add("Holes         {measured} measured, {missing} missing\n")
  if @counts_strays([fit]) { summary.add("Strays        {fit.aside.size} set aside\n") }
  summary.add("RMS residual  {@length(fit.rms_residual())} mm\n")
  summary.add("Chi-square    {chi_square_text(fit)}\n")
  summary
}

// Returns a chosen pitch's warnings, for its report or to go with its catalog line. Each ends with
// a newline.
pub fn Report.warnings(self, fit: Fit) -> List<Text> {
  // A lone hole is always warned of, and no other is.
  claim before lone_hole_warning(place) { patterns.is_lone(fit.holes, place) }
  claim every place: Int {
    if patterns.is_lone(fit.holes, place) { result.has(lone_hole_warning(place)) }
  }

  // So are holes that are all a multiple apart, by the largest such number.
  claim before Report.stride_warning(_, warned, stride) {
    identical(warned, fit) and patterns.is_largest_stride(fit.holes, stride)
  }

  claim if (any stride: Int { patterns.has_stride(fit.holes, stride) }) {
    any Report.stride_warning(_, _, _) returned warning { result.has(warning) }
  }

  var warnings = List<Text>()
  if not fit.is_within_noise { warnings.push(@poor_fit_warning()) }
  if fit.pitch == @input.range.low or fit.pitch == @input.range.high {
    warnings.push(range_end_warning)
  }

  if patterns.largest_stride(fit.holes) is some(stride) {
    warnings.push(@stride_warning(fit, stride))
  }

  if patterns.lone_place(fit.holes) is some(place) { warnings.push(lone_hole_warning(place)) }
  warnings
}

pub fn Report.tied(self, fits: [Fit]) -> Text {
  require not fits.is_empty()

  claim lone_hole_warning never called
  claim Report.stride_warning never called

  // The report has the residuals of the first pitch, which is the widest, and of one with the
  // lowest chi-square.
  claim any Report.residual_table(_, shown) returned residuals {
    result.contains(residuals)
      and (any fit in shown { identical(fit, fits[0]) })
      and any fit in shown { prints_lowest(fit, fits) }
  }

  heading = "No pitch chosen: {fits.size} pitches can't be told apart at this uncertainty.\n"
  var sections: List<Text> = [heading, @pitch_table(fits)]
  if not fits.any(fit => fit.is_within_noise) { sections.push(@poor_fit_warning()) }

  shown = pick_for_residuals(fits)
  pitches = shown.map(fit => @length(fit.pitch)).join(", ")
  sections.push("Residuals at {pitches} mm, from left to right:\n" + @residual_table(shown))
  sections.join("\n")
}

// Picks the widest pitches, but the lowest chi-square takes the last one's place if it isn't among
// them. With strays, that may be a rival's, and not the best reading's.
fn pick_for_residuals(fits: [Fit]) -> List<Fit> {
  lowest = lowest_chi_square_row(fits)
  if lowest < max_residual_tables { return copy fits.first_items(max_residual_tables) }
  fits.first_items(max_residual_tables - 1) + [fits[lowest]]
}

// Returns the first row with the lowest chi-square as printed. The hidden digits mustn't count,
// since a pitch and its fractions differ there by rounding alone.
fn lowest_chi_square_row(fits: [Fit]) -> Int {
  least = fits.min_by(fit => fit.chi_square) else panic("a tie has pitches")
  lowest = chi_square_text(least)
  fits.find_where(fit => chi_square_text(fit) == lowest) else panic("the least is one of the fits")
}

// Whether `fit` is one of the tie, and its chi-square prints the same as the lowest there.
spec fn prints_lowest(fit: Fit, fits: [Fit]) -> Bool {
  (any tied in fits { identical(tied, fit) }) and any least in fits {
    (every other in fits { not (other.chi_square < least.chi_square) })
      and chi_square_text(fit) == chi_square_text(least)
  }
}

// Strays are counted if any may be set aside, and a reading is sound.
fn Report.counts_strays(self, fits: [Fit]) -> Bool {
  @most_strays > 0 and fits.any(fit => fit.is_within_noise)
}

fn Report.poor_fit_warning(self) -> Text {
  warning = """
    Warning: poor fit. The residuals are larger than the uncertainty explains.
    Look for a stray position, or try a wider range of pitches.

    """

  if @most_strays == 0 { return warning }
  "{warning}Setting aside up to {@most_strays} wouldn't make it fit.\n"
}

const range_end_warning =
  "Warning: this pitch is at an end of the range. A better one may lie outside.\n"

// The wider pitch can't be in the range, or it would have tied.
fn Report.stride_warning(self, fit: Fit, stride: Int) -> Text {
  """
    Warning: the measured holes are all a multiple of {stride} holes apart.
    A pitch of {@length(F64(stride) * fit.pitch)} mm, which is outside the range, fits as well.

    """
}

fn lone_hole_warning(place: Int) -> Text {
  """
    Warning: this pitch rests on hole {place + 1}, which stands alone beyond a long gap.
    If it isn't a true hole, the pitch may be wrong.

    """
}

// The columns of a tie's rows, from left to right.
table Column   | heading: Str {
  pitch        | "Pitch (mm)"
  gauge        | "Gauge"
  missing      | "Missing"
  strays       | "Strays"
  rms_residual | "RMS residual"
  chi_square   | "Chi-square"
}

fn Report.pitch_table(self, fits: [Fit]) -> Text {
  columns = Column.all.filter(column => column != :strays or @counts_strays(fits))
  var lines: List<List<Text>> = [columns.map(column => copy column.heading)]
  for fit in fits { lines.push(columns.map(column => @pitch_cell(fit, column))) }
  right_aligned(lines)
}

fn Report.pitch_cell(self, fit: Fit, column: Column) -> Text {
  match column {
    :pitch => @length(fit.pitch)
    :gauge => @gauge(fit.gauge())
    :missing => "{numbering.count_missing(fit.holes)}"
    :strays => "{fit.aside.size}"
    :rms_residual => @length(fit.rms_residual())
    :chi_square => chi_square_text(fit)
  }
}

// Has a line for each position, and a pair of columns for each fit.
fn Report.residual_table(self, fits: [Fit]) -> Text {
  var heading: List<Text> = ["Position"]
  for _ in fits { heading.append(["Hole", "Residual"]) }

  var lines: List<List<Text>> = [heading]
  for i, distance in @input.distances {
    position = Position(@lowest + distance)
    var line: List<Text> = [ruler.format_position(position, @length_places())]
    for fit in fits { line.append(@hole_cells(fit, i)) }
    lines.push(line)
  }

  right_aligned(lines)
}

// Returns the hole and the residual of the position that's at `index` along the edge.
fn Report.hole_cells(self, fit: Fit, index: Int) -> List<Text> {
  if fit.aside.has(index) {
    return ["stray", with_sign(reading.stray_residual(@input, fit, index), @length_places())]
  }

  hole = fit.holes[index - fit.aside.count(stray => stray < index)]
  ["{hole.place + 1}", with_sign(hole.residual, @length_places())]
}

fn right_aligned(lines: [List<Text>]) -> Text {
  unicode.format_table(lines, List.filled(lines[0].size, unicode.Align.right))
}

// Lengths have at least four places, and enough to show a hundredth of the uncertainty.
fn Report.length_places(self) -> Int {
  for places in 4..8 {
    if @input.uncertainty >= F64.from_decimal(1, 2 - places) { return places }
  }

  8
}

fn Report.gauge_places(self) -> Int { @length_places() - 1 }

fn Report.length(self, millimeters: F64) -> Text { millimeters.to_fixed(@length_places()) }

fn Report.gauge(self, gauge: F64) -> Text { gauge.to_fixed(@gauge_places()) }

fn chi_square_text(fit: Fit) -> Text { fit.chi_square.to_fixed(1) }

// An error is rounded up, so that a long edge doesn't claim to be exact. One that only floats put
// over a printed value is that value.
fn rounded_up(error: F64, places: Int) -> Text {
  scale = F64.from_decimal(1, places)
  units = error * scale
  is_exact = units.is_near(units.round(), units * rounding_room)
  whole = if is_exact { units.round() } else { units.ceil() }
  (whole / scale).to_fixed(places)
}

// A number that rounds to zero gets no sign.
fn with_sign(number: F64, places: Int) -> Text {
  digits = number.abs().to_fixed(places)
  if digits == (0.0).to_fixed(places) { return digits }
  if number < 0.0 { "-{digits}" } else { "+{digits}" }
}
