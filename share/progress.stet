// How far one student has got on one board. The places that they hold aren't saved anywhere else,
// but follow from this, so nobody can be left with part of a line.
import json { Json }
import ./grid { Line, Square, square_count }

// A square is `waiting` from when it's handed in until the teacher has decided. That's being in the
// teacher's *pile*, and has nothing to do with the waiting list. Saved data and the calls still use
// the word this way, in this mark, the query `reviews.waiting` and the field `TaughtBoard.waiting`.
pub type Mark = to_do | waiting | sent_back | approved

pub fn Mark.is_handed_in(self) -> Bool {
  claim result == (self != :to_do and self != :sent_back)

  self is :waiting | :approved
}

pub data Progress { line: Line? = none, marks: [Mark; square_count] = [Mark.to_do; square_count] }
  where pile_is_on_line(line, marks)

// A student and their teacher are sent the whole row.
pub Progress is Json

// Work is only in the pile where its student holds a place, so an approval never needs a new one.
fn pile_is_on_line(line: Line?, marks: [Mark; square_count]) -> Bool {
  grid.squares.all(square => marks[square] != :waiting or line?.has(square) == true)
}

pub fn Progress.is_on_line(self, square: Square) -> Bool {
  @line is some(line) and line.has(square)
}

pub fn Progress.is_approved(self, square: Square) -> Bool { @marks[square] == :approved }

pub fn Progress.holds(self, square: Square) -> Bool {
  claim result
    == (@marks[square] == :approved or (@line is some(line) and line.squares().has(square)))

  @is_on_line(square) or @is_approved(square)
}

// One approval can finish two lines, and then it's their own that counts.
pub fn Progress.finished_line(self) -> Line? {
  claim if result is some(line) {
    @has_finished(line)
  } else {
    every line: Line { not @has_finished(line) }
  }

  claim if @is_on_finished_line() { result == @line }

  if @is_on_finished_line() { return @line }
  Line.all.first_where(line => @has_finished(line))
}

fn Progress.has_finished(self, line: Line) -> Bool {
  @is_approved(line.first) and @is_approved(line.middle) and @is_approved(line.last)
}

pub fn Progress.is_on_finished_line(self) -> Bool {
  claim result == (@count_on_line(:approved) == 3)

  @line is some(line) and @has_finished(line)
}

pub fn Progress.is_complete(self) -> Bool {
  claim result == (any line: Line {
    every square: Square {
      if line.has(square) { @marks[square] == :approved }
    }
  })

  @finished_line() is not none
}

// Squares that were left behind have no bearing on what the student does next.
pub fn Progress.count_on_line(self, mark: Mark) -> Int {
  claim result
    == if @line is some(line) { line.squares().count(square => @marks[square] == mark) } else { 0 }

  grid.squares.count(square => @is_on_line(square) and @marks[square] == mark)
}

// Moves to another line, or to none. Work in the pile for a square that's left behind is no
// longer handed in, since approving it would take a place that the student has given up.
pub fn Progress.switched_to(self, line: Line?) -> Progress {
  claim result.line == line
  claim every square: Square {
    result.marks[square]
      == if @marks[square] == :waiting and not result.is_on_line(square) {
        Mark.to_do
      } else {
        @marks[square]
      }
  }

  var marks = @marks
  for square in 0..square_count {
    if @marks[square] == :waiting and line?.has(square) != true { marks[square] = :to_do }
  }

  Progress { line, marks }
}

// The squares that a switch to this line would take off the teacher's pile.
pub fn Progress.withdrawn_by(self, line: Line) -> List<Square> {
  claim result.is_empty() == (@switched_to(line).marks == @marks)

  grid.squares.filter(square => @marks[square] == :waiting and not line.has(square))
}

// Frees every unfinished square, for a student who leaves the class.
pub fn Progress.leaving(self) -> Progress {
  claim every square: Square { result.holds(square) == @is_approved(square) }
  claim result.count_on_line(:waiting) == 0

  @switched_to(@finished_line())
}

pub fn Progress.marked(self, square: Square, mark: Mark) -> Progress {
  require @is_on_line(square)
  claim result.line == @line
  claim every other: Square {
    result.marks[other] == if other == square { mark } else { @marks[other] }
  }

  var marks = @marks
  marks[square] = mark
  Progress { line: @line, marks }
}

// Gives a square the teacher's mark. Squares from earlier lines may then leave the board complete
// by a line other than the claimed one, whether an approval was given or taken back. The student
// moves to it, so that they don't sit on places which they no longer need.
pub fn Progress.decided(self, square: Square, mark: Mark) -> Progress {
  claim every other: Square {
    result.is_approved(other)
      == if other == square { mark == :approved } else { @is_approved(other) }
  }

  claim every other: Square {
    if result.holds(other) { other == square or @holds(other) }
  }

  claim if result.is_complete() { result.is_on_finished_line() } else { result.line == @line }

  // Nobody is moved off a line that they have just finished.
  claim if @line is some(own) and result.has_finished(own) { result.line == own }

  // Only this square's mark changes, unless the pile has work for a line that they no longer need.
  claim every other: Square {
    given = if other == square { mark } else { @marks[other] }
    if result.marks[other] != given {
      result.is_complete()
        and not result.is_on_line(other)
        and given == :waiting
        and result.marks[other] == :to_do
    }
  }

  // Nobody loses a place while they still have work to do, or sits on one once they're done.
  claim every other: Square {
    result.holds(other)
      == if result.is_complete() { result.is_approved(other) } else { @holds(other) }
  }

  marked = @marked(square, mark)
  if marked.finished_line() is some(line) { marked.switched_to(line) } else { marked }
}

// The other line that approving this square would move the student to, and the squares that would
// then leave the teacher's pile. It's none if they would keep their line.
pub fn Progress.move_on_approving(self, square: Square) -> (Line, List<Square>)? {
  require @is_on_line(square)

  spec after = @decided(square, :approved)
  claim (result is none) == (after.line == @line)
  claim if result is some((line, _)) { after.line == line and after.has_finished(line) }

  // No other square leaves the pile unless it's listed.
  claim every other: Square {
    (result is some((_, lost)) and lost.has(other))
      == (other != square and @marks[other] == :waiting and after.marks[other] != :waiting)
  }

  approved = @marked(square, :approved)
  line = try approved.finished_line()
  if line == @line { return none }
  (line, approved.withdrawn_by(line))
}

// Takes back the approval of a square that's off the student's line. It can't go back in the
// pile, since that approval was all that held its place.
pub fn Progress.without_approval(self, square: Square) -> Progress {
  require @is_approved(square) and not @is_on_line(square)
  claim result.line == @line
  claim every other: Square {
    result.marks[other] == if other == square { Mark.to_do } else { @marks[other] }
  }

  claim every other: Square { result.holds(other) == (@holds(other) and other != square) }

  // A student who has finished their line never finds that they have more to do.
  claim if @is_on_finished_line() { result.is_on_finished_line() }

  var marks = @marks
  marks[square] = :to_do
  Progress { line: @line, marks }
}

// Switching never costs a student a finished square or its place, and never earns them one.
pub proof fn a_switch_frees_only_unfinished_squares(before: Progress, line: Line, square: Square) {
  spec after = before.switched_to(line)
  claim (after.marks[square] == :approved) == (before.marks[square] == :approved)
  claim after.holds(square) == (line.has(square) or before.marks[square] == :approved)
}
