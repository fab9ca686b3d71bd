// Picks the rows that a tie lists. Whether there's a tie has been decided by then.
import ./estimate { Fit }

// Returns the best reading and its rivals, widest pitch first.
pub fn listed(best: Fit, rivals: [Fit]) -> List<Fit> {
  claim result.size == rivals.size + 1
  claim every fit in result { fit.pitch <= result[0].pitch }

  (rivals + [best]).sorted_by(fit => -fit.pitch)
}
