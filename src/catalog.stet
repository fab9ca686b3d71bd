// Gives a gauge as a catalog prints it: to the nearest quarter, or as two if the ± leaves doubt.
import ./estimate { Fit }
import ./rounding { rounding_room }
import ./search { Length }

const fraction_signs: List<Text> = ["", "¼", "½", "¾"]

// Returns the line for a stock list, such as "perf 12¼ to 12¾, 1 set aside".
pub fn line(fit: Fit, uncertainty: Length) -> Text {
  (low, high) = bounds(fit.gauge(), fit.gauge_error(uncertainty))
  values = if low == high { value_text(low) } else { "{value_text(low)} to {value_text(high)}" }
  strays = if fit.aside.is_empty() { "" } else { ", {fit.aside.size} set aside" }
  "perf {values}{strays}\n"
}

// Returns the gauge minus and plus two standard errors, as whole numbers of quarters. They're
// floats, since the largest error that the options allow is too large for an Int.
fn bounds(gauge: F64, error: F64) -> (F64, F64) {
  require 0.0 <= gauge <= 1e8, 0.0 <= error <= 1e20  // The options allow 2e7 and 3e19 at most.

  // The quarter that's nearest to the gauge is never left out.
  claim result.0 <= nearest_quarters(gauge) <= result.1

  // An end that's really an exact middle may come out just under it, and the room carries it up.
  // It's never more than the error, so the lower end can't pass the gauge itself.
  room = min(gauge * rounding_room, error)
  (below, above) = (2.0 * error - room, 2.0 * error + room)
  prove 0.0 <= room <= error
  prove 0.0 <= below <= 3e20
  prove 0.0 <= above <= 4e20
  proof rounding_keeps_order(gauge - below, gauge)
  proof rounding_keeps_order(gauge, gauge + above)
  (nearest_quarters(gauge - below), nearest_quarters(gauge + above))
}

proof fn rounding_keeps_order(low: F64, high: F64) {
  require -1e21 <= low <= high <= 1e21

  claim nearest_quarters(low) <= nearest_quarters(high)
}

// An exact middle goes up, and a catalog has nothing under 0.
fn nearest_quarters(gauge: F64) -> F64 {
  claim if 0.0 <= gauge <= 1e8 { (result / 4.0 - gauge).abs() <= 0.125001 }

  if gauge <= 0.0 { 0.0 } else { (4.0 * gauge).round() }
}

fn value_text(quarters: F64) -> Text {
  whole = (quarters / 4.0).floor()
  rest = (quarters - 4.0 * whole).to_int(0, 3) else panic("the quarters are a whole number")
  if whole == 0.0 and rest > 0 { return fraction_signs[rest] }
  whole.to_fixed(0) + fraction_signs[rest]
}
