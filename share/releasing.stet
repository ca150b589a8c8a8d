// When a teacher may release a student's line. The server refuses by the same function that the
// page disables its button by.
import ./grid { Square }
import ./progress { Progress }

pub table Obstacle | reason: Str {
  no_line          | "That student has no line to release."
  complete         | "They've completed this board, so their line has no place to free."
  closed           | "This board is closed. Reopen it to release a line."
  in_pile          | "They've handed in work that's waiting for you. Approve it or send it back before you release their line."
}

pub fn obstacle(student: Progress, is_board_open: Bool) -> Obstacle? {
  if student.line is none { return :no_line }
  if student.is_complete() { return :complete }
  if not is_board_open { return :closed }

  // Work can't be in the pile without a place, so a release would undo their hand-in.
  if grid.squares.any(square => student.marks[square] == :waiting) { return :in_pile }
  none
}

// The squares whose places a release would free.
pub fn freed(student: Progress) -> List<Square> {
  claim every square: Square {
    result.has(square) == (student.holds(square) and not student.switched_to(none).holds(square))
  }

  grid.squares.filter(square => student.is_on_line(square) and not student.is_approved(square))
}
