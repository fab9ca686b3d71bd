// Picks the rows that a tie lists. Whether there's a tie has been decided by then.
//
// Each zone gives its own rival. So one may be at a border, on the side of a dip whose bottom lies
// beyond it, and that dip may give another rival there.
import ./contest { Contest }
import ./estimate { Fit, Tie }
import ./input { Input }
import ./line_fit
import ./noise { Span }
import ./reading
import ./rounding { score_rounding }
import ./search { Length }

// Round positions can put two pitches exactly half a hole apart, so this has room for rounding.
const half_a_hole = 0.499999999

// Returns the best reading and one row for each other pitch, widest first.
pub fn rows(input: Input, tie: Tie) -> List<Fit> {
  claim if not tie.rivals.is_empty() { result.size >= 2 }
  claim every fit in result { fit.pitch <= result[0].pitch }
  claim is_permutation(result, rival_rows(input, tie.contest, tie.rivals) + [tie.best])

  (rival_rows(input, tie.contest, tie.rivals) + [tie.best]).sorted_by(fit => -fit.pitch)
}

// Returns the rivals' rows, by fewest strays and then lowest chi-square.
fn rival_rows(input: Input, contest: Contest, rivals: [Fit]) -> List<Fit> {
  claim result.is_empty() == rivals.is_empty()
  claim every fit in result {
    any rival in rivals { identical(fit, placed(input, contest, rival)) }
  }

  claim has_no_repeat(input, contest.edge.span, result)
  claim every rival in rivals {
    has_row_for(input, contest.edge.span, result, placed(input, contest, rival))
  }

  // They're all still distinct from the best once they're placed, so it can't stand for any.
  moved = rivals.map(rival => placed(input, contest, rival))
  without_repeats(
    input,
    contest.edge.span,
    moved.sorted_by(fit => (fit.aside.size, fit.chi_square)),
  )
}

// Moves the rival to where it fits best, unless that's just the best pitch again.
fn placed(input: Input, contest: Contest, rival: Fit) -> Fit {
  claim identical(result, rival)
    or (input.range.has(result.pitch)
      and contest.is_distinct(result.pitch)
      and identical(result, reading.fit_at(input, result.pitch, rival.aside.size)))

  reached = refitted(input, rival)
  if contest.is_distinct(reached.pitch) { reached } else { rival }
}

// Goes to the pitch in the range that best fits the reading's own holes. If they're numbered or set
// aside differently there, it goes on from there. Each step has to gain more than rounding could,
// so two numberings that fit alike can't take turns forever.
fn refitted(input: Input, start: Fit) -> Fit {
  claim identical(result, start)
    or (input.range.has(result.pitch)
      and identical(result, reading.fit_at(input, result.pitch, start.aside.size)))

  var fit = start
  while line_fit.least_squares_pitch(fit.holes, fit.pitch) is some(pitch) {
    next = reading.fit_at(input, input.range.nearest(pitch), start.aside.size)
    rounding = score_rounding(fit.holes.size, search.span(input.offsets), fit.squares)
    if next.squares >= fit.squares - rounding { break }
    fit = next
  }

  fit
}

// Whether no fit is the same pitch as an earlier one.
spec fn has_no_repeat(input: Input, span: Span, fits: [Fit]) -> Bool {
  every later in 0..fits.size {
    every earlier in 0..later {
      not stands_for(input, span, fits[earlier], fits[later].pitch)
    }
  }
}

spec fn has_row_for(input: Input, span: Span, fits: [Fit], rival: Fit) -> Bool {
  any fit in fits {
    identical(fit, rival) or stands_for(input, span, fit, rival.pitch)
  }
}

// Leaves out each fit that an earlier one, which is kept, stands for.
fn without_repeats(input: Input, span: Span, ranked: [Fit]) -> List<Fit> {
  claim every fit in result {
    any given in ranked { identical(fit, given) }
  }

  claim has_no_repeat(input, span, result)
  claim every fit in ranked { has_row_for(input, span, result, fit) }

  // A tie may have 100,000 rivals, so each is compared only with those that have about its count of
  // holes along the edge.
  var kept = List<Fit>(), by_count = Map<Int, List<Int>>()
  for at, fit in ranked {
    invariant every other in kept {
      any given in ranked { identical(other, given) }
    }

    invariant has_no_repeat(input, span, kept)
    invariant every done in ranked[..at] { has_row_for(input, span, kept, done) }
    invariant every index, other in kept {
      whole_holes(span, other.pitch) returns _
        and by_count.get(whole_holes(span, other.pitch)) is some(indexes)
        and indexes.has(index)
    }

    count = whole_holes(span, fit.pitch)
    is_repeat = [count - 1, count, count + 1].any(near => {
      by_count.get(near) is some(indexes)
        and indexes.any(index => stands_for(input, span, kept[index], fit.pitch))
    })

    if is_repeat { continue }
    prove every other in kept {
      if is_near(span, other.pitch, fit.pitch) {
        count - 1 <= whole_holes(span, other.pitch) <= count + 1
      }
    } by {
      near_pitches_have_near_counts(span, other.pitch, fit.pitch)
    }

    prove every other in kept {
      if count - 1 <= whole_holes(span, other.pitch) <= count + 1 {
        not stands_for(input, span, other, fit.pitch)
      }
    }

    by_count.get_or_insert(count, []).push(kept.size)
    kept.push(fit)
  }

  kept
}

fn is_near(span: Span, first: Length, second: Length) -> Bool {
  (span / second - span / first).abs() < half_a_hole
}

fn whole_holes(span: Span, pitch: Length) -> Int {
  (span / pitch).floor().to_int(0, search.max_turns) else panic("the edge is searchable")
}

proof fn near_pitches_have_near_counts(span: Span, first: Length, second: Length) {
  claim if whole_holes(span, first) returns a {
    if whole_holes(span, second) returns b {
      if is_near(span, first, second) { b - 1 <= a <= b + 1 }
    }
  }

  near_numbers_have_near_floors(span / first, span / second)
}

proof fn near_numbers_have_near_floors(first: F64, second: F64) {
  claim if first.floor().to_int(0, search.max_turns) is some(a) {
    if second.floor().to_int(0, search.max_turns) is some(b) {
      if (second - first).abs() < half_a_hole { b - 1 <= a <= b + 1 }
    }
  }

  if -1.0 <= first.floor() <= 1e6 and -1.0 <= second.floor() <= 1e6 {
    prove -2.0 <= first <= 2e6 and -2.0 <= second <= 2e6
    prove if (second - first).abs() < half_a_hole { (second.floor() - first.floor()).abs() <= 1.6 }
  }
}

// Whether `pitch` is under half a hole from the fit's along `span`, and under six of the fit's
// standard errors.
fn stands_for(input: Input, span: Span, fit: Fit, pitch: Length) -> Bool {
  claim if result { is_near(span, fit.pitch, pitch) }

  reach =
    reading.edge_for(input, fit.aside.size).reach(fit.candidate(), line_fit.place_spread(fit.holes))
  is_near(span, fit.pitch, pitch) and (pitch - fit.pitch).abs() < reach
}
