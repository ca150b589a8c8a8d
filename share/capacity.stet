// Whether a board's limits leave room for a whole class.
import ./grid { Line, Square, square_count, squares }
import ./task { Places }

pub type Limits = List<Places?> where it.size == square_count

// Returns a number of students that the board can't exceed, or none if some line has no limit.
//
// If every line goes through one of a set of squares, each student needs one of that set's places.
// So this finds the set with the fewest. The board may fill up sooner, depending on who claims
// what.
pub fn most_students(limits: Limits) -> Int? {
  claim never panics
  claim every set in 0..set_count {
    if is_bottleneck(limits, set) { result is some(most) and most <= places_on(limits, set) }
  }

  claim if result is some(most) {
    any set in 0..set_count {
      is_bottleneck(limits, set) and most == places_on(limits, set)
    }
  }

  var fewest: Int? = none
  for next in 0..set_count {
    invariant every set in 0..next {
      if is_bottleneck(limits, set) { fewest is some(most) and most <= places_on(limits, set) }
    }

    invariant if fewest is some(most) {
      any set in 0..next {
        is_bottleneck(limits, set) and most == places_on(limits, set)
      }
    }

    if not is_bottleneck(limits, next) { continue }
    places = places_on(limits, next)
    fewest = min(places, fewest else places)
  }

  fewest
}

const set_count = 1 << square_count

// This has a bit for each square.
type SquareSet = Int where 0 <= it < set_count

// A square with no limit is left out of every set.
fn is_in(limits: Limits, set: SquareSet, square: Square) -> Bool {
  ((set >> square) & 1) == 1 and limits[square] is not none
}

// Whether every line goes through a square of this set.
fn is_bottleneck(limits: Limits, set: SquareSet) -> Bool {
  Line.all.all(
    line => is_in(limits, set, line.first)
      or is_in(limits, set, line.middle)
      or is_in(limits, set, line.last)
  )
}

fn places_on(limits: Limits, set: SquareSet) -> Int {
  squares.sum(square => if is_in(limits, set, square) { Int(limits[square] else 0) } else { 0 })
}

// ## What that means for a teacher
// These use none of the helpers above, so they'd notice a mistake in one.

// `on_line` has the number of students on each of `Line.all`.
spec fn students_at(on_line: [Size; 8], square: Square) -> Int {
  Line.all.sum(line => if line.has(square) { on_line[Int(line)] } else { 0 })
}

spec fn all_fit(limits: Limits, on_line: [Size; 8]) -> Bool {
  every square: Square {
    if limits[square] is some(limit) { students_at(on_line, square) <= limit }
  }
}

// The warning is never a false alarm, however the students share out the lines.
pub proof fn no_more_students_fit(limits: Limits, on_line: [Size; 8]) {
  require all_fit(limits, on_line)
  claim if most_students(limits) is some(most) { on_line.sum() <= most }

  prove every set in 0..set_count {
    if is_bottleneck(limits, set) { on_line.sum() <= places_on(limits, set) }
  } by {
    everyone_needs_a_place_in(limits, on_line, set)
  }
}

proof fn everyone_needs_a_place_in(limits: Limits, on_line: [Size; 8], set: SquareSet) {
  require all_fit(limits, on_line)
  claim if is_bottleneck(limits, set) { on_line.sum() <= places_on(limits, set) }

  spec used =
    squares.sum(square => if is_in(limits, set, square) { students_at(on_line, square) } else { 0 })
  prove every square in squares {
    if is_in(limits, set, square) { students_at(on_line, square) <= Int(limits[square] else 0) }
  }

  prove used <= places_on(limits, set)
  prove if is_bottleneck(limits, set) { on_line.sum() <= used }
}

// However few places some squares have between them, it's noticed if every line needs one.
pub proof fn no_shortage_is_missed(limits: Limits, is_chosen: [Bool; square_count]) {
  require squares.all(square => not is_chosen[square] or limits[square] is not none)
  require Line.all.all(
    line => is_chosen[line.first] or is_chosen[line.middle] or is_chosen[line.last]
  )
  claim most_students(limits) is some(most)
    and most
      <= squares.sum(square => if is_chosen[square] { Int(limits[square] else 0) } else { 0 })

  spec set = squares.sum(square => if is_chosen[square] { 1 << square } else { 0 })
  prove every square: Square { (((set >> square) & 1) == 1) == is_chosen[square] } by {
    cases square
  }

  prove every square: Square { is_in(limits, set, square) == is_chosen[square] }
  prove is_bottleneck(limits, set)
}

pub proof fn only_a_free_line_lifts_the_warning(limits: Limits) {
  claim (most_students(limits) is none) == (any line: Line {
    limits[line.first] is none and limits[line.middle] is none and limits[line.last] is none
  })

  prove every square: Square {
    is_in(limits, set_count - 1, square) == (limits[square] is not none)
  } by {
    cases square
  }

  prove if most_students(limits) is none { not is_bottleneck(limits, set_count - 1) }
}
