// A student on `line`, with these squares approved.
pub fn with_approved(line: Line?, squares: [Square]) -> Progress {
  var marks = [Mark.to_do; square_count]
  for square in squares { marks[square] = :approved }
  Progress { line, marks }
}

fn held(student: Progress) -> List<Int> { grid.squares.filter(square => student.holds(square)) }

test "a switch keeps approved squares, and the square that both lines share" {
  before = with_approved(:top_row, [0]).marked(1, :waiting).marked(2, :waiting)
  after = before.switched_to(:right_column)
  expect held(after) == [0, 2, 5, 8]
  expect after.marks[..3] == [:approved, :to_do, :waiting]
}

test "six approved squares don't complete a board if no three are in a line" {
  expect not with_approved(:top_row, [0, 1, 3, 5, 7, 8]).is_complete()
  expect not with_approved(:top_row, [0, 1]).marked(2, each(:waiting, :sent_back)).is_complete()
  expect with_approved(:rising_diagonal, [2, 4, 6]).is_complete()
}

test "an approval that finishes an earlier line frees the rest of the claimed one" {
  finished = with_approved(:right_column, [0, 1]).marked(5, :waiting).decided(2, :approved)
  expect finished.line == :top_row and finished.is_complete()
  expect held(finished) == [0, 1, 2] and finished.marks[5] == :to_do
}

test "an approval that finishes two lines at once leaves the student on their own" {
  own = each(Line.top_row, :right_column)
  expect with_approved(own, [0, 1, 5, 8]).decided(2, :approved).line == own
}
