// Whether a board's limits leave room for a whole class.
import ./grid { Line, Square, square_count, squares }
import ./task { Places }

// Returns a number of students that the board can't exceed, or none if some line has no limit.
//
// If every line goes through one of a set of squares, each student needs one of that set's places.
// So this finds the set with the fewest. The board may fill up sooner, depending on who claims
// what.
pub fn most_students(limits: [Places?]) -> Int? {
  require limits.size == square_count

  var totals = List<Int>()
  for bits in 0..(1 << square_count) {
    chosen = squares.filter(square => ((bits >> square) & 1) == 1 and limits[square] is not none)
    if meets_every_line(chosen) {
      totals.push(chosen.sum(square => Int(limits[square] else 0)))
    }
  }

  totals.min()
}

fn meets_every_line(chosen: [Square]) -> Bool {
  Line.all.all(line => chosen.any(square => line.has(square)))
}
