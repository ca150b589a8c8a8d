import ./progress { with_approved }
import ./task { Task }

// Each square takes twice as long as the one before, so a total shows which were counted. The
// center has two places.
fn board(in_center: Int, student: Progress) -> Outlook {
  tasks =
    List.filled_by(9, id => Task { id, minutes: 1 << id, places: if id == 4 { 2 } else { none } })
  Outlook { tasks, taken: [30, 0, 0, 0, in_center, 0, 0, 0, 0], progress: student }
}

test "a full center blocks the four lines through it, but not before it's full" {
  expect board(1, Progress {}).blocked_lines().is_empty()
  full = board(2, Progress {})
  expect full.blocked_lines() == [:middle_row, :middle_column, :falling_diagonal, :rising_diagonal]
  expect full.blockers(:middle_row) == [4]
}

test "a full square doesn't block someone who holds it" {
  student = each(with_approved(:middle_row, []), with_approved(:top_row, [4]))
  expect board(2, student).blocked_lines().is_empty()
}

test "the work left counts squares that were sent back, but not approved or waiting ones" {
  seen = board(2, with_approved(:top_row, [0, 8]).marked(1, :waiting).marked(2, :sent_back))
  expect seen.squares_left(:top_row) == [2]
  expect seen.open_lines() == [:top_row, :bottom_row, :left_column, :right_column]
  expect seen.open_lines().map(line => seen.minutes_left(line)) == [4, 192, 72, 36]
}

test "lines can tie for the least work, but none has it if they all take the same" {
  var even = board(0, Progress {})
  for square in grid.squares { even.tasks[square].minutes = 20 }
  expect not Line.all.any(line => even.is_quickest(line))
  even.tasks[1].minutes = 19
  expect Line.all.filter(line => even.is_quickest(line)) == [:top_row, :middle_column]
}
