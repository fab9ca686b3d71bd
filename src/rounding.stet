// How far floats can put a result off, so that comparisons can leave room for it.

// Returns the most that rounding can move a sum of squares. Each residual is a difference between
// lengths as long as the edge, so it may be off by a few of the span's last bits.
pub fn score_rounding(hole_count: Int, span: F64, squares: F64) -> F64 {
  count = F64(hole_count)
  error = 4.0 * F64.epsilon() * span
  error * (2.0 * (count * squares).sqrt() + count * error)
}

// Floats put a gauge or an error off by a few times 1e-15 of itself, which matters when its true
// value is just where a rounding turns. This share covers that, and is far less than a report
// shows.
pub const rounding_room = 1e-12
