// Gives other tests the pitches that a user would see.
import ./estimate { Fit }
import ./lineup
import ./reading { Input }
import ./ruler { Position }
import ./search { Length, PitchRange }
import ./strays { Allowance, estimate_with_strays }

// Returns the one chosen pitch, or a tie's rows.
pub fn shown_fits(
  positions: [Position],
  uncertainty: Length,
  range: PitchRange,
  most: Allowance = 0,
) -> List<Fit> {
  match estimate_with_strays(positions, uncertainty, range, most) {
    :chosen(fit) => [fit]
    :tied(best, rivals) => lineup.rows(Input.of(positions, uncertainty, range), best, rivals)
    :unusable(problem) => panic("the edge was refused: {problem.message}")
  }
}
