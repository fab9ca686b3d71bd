// Counts the measured and the missing holes, given how a pitch numbers them.
import ./circle { Hole }

// Returns the place of each ideal hole at which something was measured, once and in rising order.
pub fn measured_places(holes: [Hole]) -> List<Int> {
  var places = holes.map(hole => hole.place).sorted()
  places.dedup()
  places
}

// Counts the ideal holes at which something was measured, once or more.
pub fn count_measured(holes: [Hole]) -> Int { measured_places(holes).size }

// Counts the ideal holes, between the first and the last, at which nothing was measured.
pub fn count_missing(holes: [Hole]) -> Int {
  places = measured_places(holes)
  places[places.size - 1] - places[0] + 1 - places.size
}
