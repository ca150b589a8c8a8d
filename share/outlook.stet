// Which lines are open to a student, and what each would take. The server refuses a claim by the
// same function that the page warns by.
import ./grid { Line, Square, square_count }
import ./progress { Progress }
import ./task { Tasks, titles_of }

// How many students hold a place on each square.
pub type Taken = [Int; square_count]

// A board from where one student stands. The default progress is a newcomer's.
pub data Outlook { tasks: Tasks, taken: Taken, progress: Progress = Progress {} }

// A full square is no obstacle to someone who holds one of its places.
pub fn Outlook.is_out_of_reach(self, square: Square) -> Bool {
  claim result
    == not (@progress.holds(square)
      or @tasks[square].places is none
      or (@tasks[square].places is some(limit) and @taken[square] + 1 <= limit))

  @tasks[square].places is some(places) and @taken[square] >= places and not @progress.holds(square)
}

pub fn Outlook.is_open(self, line: Line) -> Bool {
  claim result == (every square: Square {
    if line.has(square) and not @progress.holds(square) and @tasks[square].places is some(places) {
      @taken[square] + 1 <= places
    }
  })

  // Whatever their classmates do, a student can finish the line that they have.
  claim if @progress.line == line { result }

  not line.squares().any(square => @is_out_of_reach(square))
}

pub fn Outlook.blocked_lines(self) -> List<Line> {
  claim every line: Line { result.has(line) != @is_open(line) }
  claim result.size + @open_lines().size == 8

  Line.all.filter(line => not @is_open(line))
}

pub fn Outlook.open_lines(self) -> List<Line> {
  claim every line: Line { result.has(line) == @is_open(line) }
  claim result.size == Line.all.count(line => @is_open(line))

  Line.all.filter(line => @is_open(line))
}

// Both the student and their teacher are warned of this.
pub fn Outlook.is_stranded(self) -> Bool {
  claim result == (every line: Line { not @is_open(line) })
  claim if result { @progress.line is none }

  @open_lines().is_empty()
}

pub fn Outlook.full_squares(self) -> List<Square> {
  claim every square: Square { result.has(square) == @is_out_of_reach(square) }

  grid.squares.filter(square => @is_out_of_reach(square))
}

pub fn Outlook.blockers(self, line: Line) -> List<Square> {
  claim every square: Square {
    result.has(square) == (line.has(square) and @is_out_of_reach(square))
  }

  // A student is never told that a line is blocked without being told why.
  claim result.is_empty() == @is_open(line)

  line.squares().filter(square => @is_out_of_reach(square))
}

// A square that's in the pile is the teacher's job.
spec fn Outlook.takes_work(self, line: Line, square: Square) -> Bool {
  line.has(square) and @progress.marks[square] != :approved and @progress.marks[square] != :waiting
}

// The squares that the student would still have to work on.
pub fn Outlook.squares_left(self, line: Line) -> List<Square> {
  claim every square: Square { result.has(square) == @takes_work(line, square) }
  claim result.size == grid.squares.count(square => @takes_work(line, square))

  line.squares().filter(square => @progress.marks[square] is :to_do | :sent_back)
}

pub fn Outlook.minutes_left(self, line: Line) -> Int {
  claim result == grid.squares.sum(square => if @takes_work(line, square) {
    Int(@tasks[square].minutes)
  } else {
    0
  })

  @squares_left(line).sum(square => Int(@tasks[square].minutes))
}

// Nobody gives up their places for a line, and then finds that it's more work than they were shown.
pub proof fn a_line_takes_the_work_that_was_shown(shown: Outlook, line: Line) {
  spec switched = Outlook { ..shown, progress: shown.progress.switched_to(line) }
  claim switched.squares_left(line) == shown.squares_left(line)
  claim switched.minutes_left(line) == shown.minutes_left(line)
}

// Lines may tie for this, but if all of the open ones do, none is singled out.
pub fn Outlook.is_quickest(self, line: Line) -> Bool {
  claim result
    == (@is_open(line)
      and not (any other: Line {
        @is_open(other) and @minutes_left(other) < @minutes_left(line)
      })
      and (any other: Line {
        @is_open(other) and @minutes_left(other) != @minutes_left(line)
      }))

  @is_open(line)
    and @open_lines().all(other => @minutes_left(line) <= @minutes_left(other))
    and @open_lines().any(other => @minutes_left(line) < @minutes_left(other))
}

pub fn Outlook.titles(self, squares: [Square]) -> List<Text> { titles_of(@tasks, squares) }
