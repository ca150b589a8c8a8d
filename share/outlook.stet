// Which lines are open to a student, and what each would take. The server refuses a claim by the
// same function that the page warns by.
import ./grid { Line, Square, square_count }
import ./progress { Progress }
import ./task { Tasks }

// How many students hold a place on each square.
pub type Taken = [Int; square_count]

// A board from where one student stands. The default progress is a newcomer's.
pub data Outlook { tasks: Tasks, taken: Taken, progress: Progress = Progress {} }

// A full square is no obstacle to someone who holds one of its places.
pub fn Outlook.is_out_of_reach(self, square: Square) -> Bool {
  @tasks[square].places is some(places) and @taken[square] >= places and not @progress.holds(square)
}

pub fn Outlook.is_open(self, line: Line) -> Bool {
  claim result == (every square: Square {
    if line.has(square) and not @progress.holds(square) and @tasks[square].places is some(places) {
      @taken[square] + 1 <= places
    }
  })

  // Whatever their classmates do, a student can finish the line that they have.
  claim if @progress.line == line { result }

  not line.squares().any(square => @is_out_of_reach(square))
}

pub fn Outlook.blocked_lines(self) -> List<Line> { Line.all.filter(line => not @is_open(line)) }

pub fn Outlook.open_lines(self) -> List<Line> { Line.all.filter(line => @is_open(line)) }

pub fn Outlook.full_squares(self) -> List<Square> {
  grid.squares.filter(square => @is_out_of_reach(square))
}

pub fn Outlook.blockers(self, line: Line) -> List<Square> {
  line.squares().filter(square => @is_out_of_reach(square))
}

// The squares that the student would still have to work on. One that's waiting is the teacher's
// job.
pub fn Outlook.squares_left(self, line: Line) -> List<Square> {
  line.squares().filter(square => @progress.marks[square] is :to_do | :sent_back)
}

pub fn Outlook.minutes_left(self, line: Line) -> Int {
  @squares_left(line).sum(square => Int(@tasks[square].minutes))
}

pub fn Outlook.titles(self, squares: [Square]) -> List<Text> {
  squares.map(square => Text(@tasks[square].title))
}
