// What several files of tests share.
import math
import ./catalog
import ./estimate { Estimate, Fit }
import ./input { Input }
import ./lineup
import ./noise { Edge }
import ./report { Report }
import ./ruler { Position }
import ./search { Length, PitchRange }
import ./strays { Allowance, estimate_with_strays }

pub const usual = PitchRange { low: 1.2, high: 2.2 }

pub fn position(micrometers: Int) -> Position { i128(micrometers) * 100_000_000_000_000_000 }

// Returns the chosen pitch, or a tie's best.
pub fn best_fit(found: Estimate) -> Fit {
  match found {
    :chosen(fit) => fit
    :tied(tie) => tie.best
    :unusable(problem) => panic("the edge was refused: {problem.message}")
  }
}

// Returns the best pitch and any rivals as they were found, widest first.
pub fn found_fits(found: Estimate) -> List<Fit> {
  :tied(tie) = found else return [best_fit(found)]
  (tie.rivals + [tie.best]).sorted_by(fit => -fit.pitch)
}

// Whether the uncertainty explains these errors of true holes, as it does on nearly every edge.
pub fn are_within_noise(errors: [F64], uncertainty: Length) -> Bool {
  mean = math.sum(errors) / F64(errors.size)
  chi_square = math.sum_of(errors, error => ((error - mean) / uncertainty).powi(2))
  chi_square <= Edge.of(errors.sorted(), uncertainty).noise_limit()
}

// The positions and the options for one run.
pub data Trial {
  positions: List<Position>,
  uncertainty: Length,
  range: PitchRange,
  most: Allowance = 0,
}

// The pitches are from `low` to `high`.
pub fn Trial.new(
  text: Str,
  uncertainty: Length = 0.03,
  low: Length = usual.low,
  high: Length = usual.high,
  most: Allowance = 0,
) -> Trial {
  positions = ruler.parse_positions(text)
  Trial { positions, uncertainty, range: PitchRange { low, high }, most }
}

pub fn Trial.input(self) -> Input { Input.of(@positions, @uncertainty, @range) }

pub fn Trial.estimate(self) -> Estimate { estimate_with_strays(@input(), @most) }

// Returns what a user would see: the one chosen pitch, or a tie's rows.
pub fn Trial.shown(self) -> List<Fit> {
  found = @estimate()
  :tied(tie) = found else return [best_fit(found)]
  lineup.rows(@input(), tie)
}

// Returns the pitches that are shown, rounded to that many places.
pub fn Trial.pitches(self, places: Int = 3) -> List<F64> {
  @shown().map(fit => fit.pitch.round_to(places))
}

pub fn Trial.report(self) -> Text {
  input = @input()
  report = Report { input, lowest: ruler.lowest(@positions), most_strays: @most }
  fits = @shown()
  if fits is [fit] { report.chosen(fit) } else { report.tied(fits) }
}

pub fn Trial.catalog_line(self) -> Text {
  :chosen(fit) = @estimate() else panic("no pitch was chosen")
  catalog.line(fit, @uncertainty)
}
