// Picks the rows that a tie lists. Whether there's a tie has been decided by then.
//
// Each zone gives its own rival. So one may be at a border, on the side of a dip whose bottom lies
// beyond it, and that dip may give another rival there.
import ./circle
import ./contest { Contest }
import ./estimate { Fit }
import ./reading { Row }
import ./search { Length }
import ./verdict { Span }

// Round positions can put two pitches exactly half a hole apart, so this has room for rounding.
const half_a_hole = 0.499999999

// Returns the best reading and one row for each other pitch, widest first.
pub fn listed(row: Row, best: Fit, rivals: [Fit]) -> List<Fit> {
  claim if not rivals.is_empty() { result.size >= 2 }
  claim every fit in result { fit.pitch <= result[0].pitch }

  contest = row.contest(best.candidate(), best.strays.map(stray => stray.index))
  moved = rivals.map(rival => placed(row, contest, rival))

  // They're all still distinct from the best, so they're only compared with each other.
  ranked = moved.sorted_by(fit => (fit.strays.size, fit.chi_square))
  (without_repeats(row, contest.edge.span, ranked) + [best]).sorted_by(fit => -fit.pitch)
}

// Moves the rival to where it fits best, unless that's just the best pitch again.
fn placed(row: Row, contest: Contest, rival: Fit) -> Fit {
  reached = refitted(row, rival)
  if contest.edge.is_distinct(contest.best, contest.reach, reached.pitch) { reached } else { rival }
}

// Goes to the pitch in the range that best fits the reading's own holes. If they're numbered or set
// aside differently there, it goes on from there. Each step has to gain more than rounding could,
// so two numberings that fit alike can't take turns forever.
fn refitted(row: Row, start: Fit) -> Fit {
  var fit = start
  while search.least_squares_pitch(fit.holes, fit.pitch) is some(pitch) {
    next = row.fit_at(row.range.nearest(pitch), start.strays.size)
    rounding = circle.rounding(fit.holes.size, search.span(row.offsets), fit.squares)
    if next.squares >= fit.squares - rounding { break }
    fit = next
  }

  fit
}

// Leaves out each fit that an earlier one, which is kept, stands for.
fn without_repeats(row: Row, span: Span, ranked: [Fit]) -> List<Fit> {
  // A tie may have 100,000 rivals, so each is compared only with those that have about its count of
  // holes along the edge.
  var kept = List<Fit>(), by_count = Map<Int, List<Int>>()
  for fit in ranked {
    count = (span / fit.pitch).floor().to_int() else panic("the edge is searchable")
    is_repeat = [count - 1, count, count + 1].any(near => {
      by_count.get(near) is some(indexes)
        and indexes.any(index => stands_for(row, span, kept[index], fit.pitch))
    })

    if is_repeat { continue }
    by_count.get_or_insert(count, []).push(kept.size)
    kept.push(fit)
  }

  kept
}

// Whether `pitch` is under half a hole from the fit's along `span`, and under six of the fit's
// standard errors.
fn stands_for(row: Row, span: Span, fit: Fit, pitch: Length) -> Bool {
  reach = row.edge_for(fit.strays.size).reach(fit.candidate(), search.place_spread(fit.holes))
  (span / pitch - span / fit.pitch).abs() < half_a_hole and (pitch - fit.pitch).abs() < reach
}
