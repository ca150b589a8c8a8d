// What the scenes share.
import calls { Edit, ExportCall, Seen }
import test_tabs { BrowserTab, css }
import server/scenarios { TestClient }
import ../share/grid { Line, Square }
import ../share/progress { Progress }
import ../share/task { Plan }
import ./account { joined }
import ./boards
import ./classes
import ./homework
import ./people { invited }
import ./releases
import ./responses
import ./reviews { Submission }
import ./waiting_list
import ./work

pub data Classroom { teacher: TestClient, id: Text, code: Text }

pub fn Classroom.new(teacher_name: Str = "Rivera") -> Classroom {
  (teacher, _) = invited(teacher_name, :teacher)
  id = teacher.send(Server.classes.start("Science 7B"))
  Classroom { code: teacher.send(Server.classes.details(id)).code, teacher, id }
}

// Has someone create an account and join the class.
pub fn Classroom.student(self, name: Str) -> TestClient {
  student = joined(name)
  student.send(Server.classes.join(@code))
  student
}

pub fn Classroom.id_of(self, name: Str) -> Text {
  students = @teacher.send(Server.classes.details(@id)).students
  students.first_where(student => student.name == name)?.id else panic("they aren't in the class")
}

// Publishes the example board, and returns its id. These are its minutes, and any limits:
//
//     30 Food web poster         45 Bottle terrarium (3)   20 Diary of a worm
//     25 Wolves of Yellowstone   40 Pond water lab (2)     35 Two-minute talk (4)
//     30 Backyard census         15 Energy pyramid         25 Letter to the mayor
pub fn Classroom.board(self) -> Text {
  board_id = @draft()
  @teacher.send(Server.boards.open(board_id))
  board_id
}

// The same board, where these squares have one place each and the rest have no limit.
pub fn Classroom.board_with_one_place(self, scarce: [Square]) -> Text {
  board_id = @board()
  @change(board_id, plan => {
    for square in grid.squares {
      plan.tasks[square].places = if scarce.has(square) { 1 } else { none }
    }
  })

  board_id
}

// Returns such a board, and Ann, who has its middle row.
pub fn Classroom.blocked_board(self, scarce: [Square] = [4]) -> (Text, TestClient) {
  (board_id, ann) = (@board_with_one_place(scarce), @student("Ann"))
  choose(ann, board_id, :middle_row)
  (board_id, ann)
}

pub fn Classroom.draft(self) -> Text {
  @teacher.send(Server.boards.create(@id, "Ecosystems", :example))
}

pub fn Classroom.overview(self, board_id: Str) -> boards.Overview {
  @teacher.send(Server.boards.overview(board_id))
}

pub fn Classroom.change(self, board_id: Str, make_edit: fn(edit Plan)) {
  saved = @overview(board_id).plan
  var edited = copy saved
  make_edit(edit edited)
  _ = @teacher.send(Server.boards.update(board_id, Edit.of(saved, edited)))
}

pub fn Classroom.submission(self, board_id: Str, name: Str, square: Square) -> Submission {
  papers = @teacher.send(Server.reviews.portfolio(board_id, @id_of(name))).papers
  papers.first_where(paper => paper.submission.square == square)?.submission
    else panic("it isn't handed in")
}

pub fn Classroom.review(
  self,
  board_id: Str,
  name: Str,
  square: Square,
  verdict: work.Verdict,
  comment: Str = "",
) {
  seen = Seen.of(@submission(board_id, name, square))
  @teacher.send(Server.reviews.decide(board_id, seen, verdict, comment))
}

// Has the student hand these squares in, and the teacher approve them.
pub fn Classroom.finish(self, board_id: Str, student: TestClient, squares: [Square]) {
  for square in squares {
    submit(student, board_id, square)
    @review(board_id, student.send(Server.account.my_name()), square, :approved)
  }
}

// Has the student claim the top row, get its first square approved, and switch to the bottom row.
pub fn Classroom.leave_top_left_approved(self, board_id: Str, student: TestClient) {
  choose(student, board_id, :top_row)
  @finish(board_id, student, [0])
  choose(student, board_id, :bottom_row)
}

pub fn progress_of(student: TestClient, board_id: Str) -> Progress {
  student.send(Server.homework.get(board_id)).progress
}

// The call that an up-to-date screen would make.
pub fn claiming(student: TestClient, board_id: Str, line: Line) -> ExportCall<()> {
  Server.homework.claim_line(board_id, line, Seen.of(progress_of(student, board_id)))
}

pub fn choose(student: TestClient, board_id: Str, line: Line) {
  student.send(claiming(student, board_id, line))
}

pub fn waiting_for(student: TestClient, board_id: Str, line: Line) -> ExportCall<()> {
  Server.waiting_list.join(board_id, line, Seen.of(progress_of(student, board_id)))
}

pub fn wait_for(student: TestClient, board_id: Str, line: Line) {
  student.send(waiting_for(student, board_id, line))
}

// The names on the teacher's waiting list, in order.
pub fn Classroom.waiters(self, board_id: Str) -> Text {
  @teacher.send(Server.waiting_list.waiters(board_id)).map(it => it.name).join(" ")
}

// The call from a screen that shows the student on this line.
pub fn Classroom.releasing(self, board_id: Str, name: Str, line: Line) -> ExportCall<()> {
  Server.releases.release(board_id, @id_of(name), Seen.of(line))
}

pub fn Classroom.release(self, board_id: Str, name: Str, line: Line) {
  @teacher.send(@releasing(board_id, name, line))
}

// The line that the student is told was released.
pub fn released(student: TestClient, board_id: Str) -> Line? {
  student.send(Server.homework.get(board_id)).released
}

pub fn handing_in(
  student: TestClient,
  board_id: Str,
  square: Square,
  text: Str = "Frogs eat flies.",
  giving_up: Line? = none,
) -> ExportCall<work.Response> {
  saved = student.send(Server.responses.get(board_id, square)).text
  Server.responses.hand_in(board_id, square, giving_up, Edit.of(saved, text))
}

pub fn submit(student: TestClient, board_id: Str, square: Square, text: Str = "Frogs eat flies.") {
  _ = student.send(handing_in(student, board_id, square, text))
}

// Returns what the person is told when this call is refused, or "accepted".
pub fn refusal<T: Owned>(person: TestClient, call: ExportCall<T>) -> Text {
  _ = person.send(call) catch error { return error.message }
  "accepted"
}

// ## Screens

// The screens where a teacher decides on cards.
pub type CardScreen = pile | anns_page

pub fn Classroom.address_of(self, board_id: Str, screen: CardScreen) -> Text {
  match screen {
    :pile => "/boards/{board_id}?show=review"
    :anns_page => "/boards/{board_id}/students/{@id_of("Ann")}"
  }
}

// With `is_behind`, the screen hears of nobody else's changes.
pub fn Classroom.open(
  self,
  board_id: Str,
  screen: CardScreen,
  is_behind: Bool = false,
) -> BrowserTab {
  if not is_behind { return @teacher.open_tab(@address_of(board_id, screen)) }
  tab = @teacher.open_tab("/")
  tab.set_network(:lost_request(1_000), only: "/_calls/live")
  tab.visit(@address_of(board_id, screen))
  tab
}

// The open question's heading and then its detail. This is empty if nothing is being asked.
pub fn question(tab: BrowserTab) -> Text { tab.texts(css("dialog h2, dialog p")).join(" ") }

// Reads back how nine squares are colored, a row at a time, as in "Aw! ... .x.". An `o` is a square
// that's still to do.
pub fn drawing(tab: BrowserTab, selector: Str) -> Text {
  shades = [
    ("full", "x"), ("approved", "A"), ("waiting", "w"), ("sent-back", "!"), ("mine", "o"),
    ("free", "."),
  ]
  var drawn = ""
  for number in 1..=9 {
    shade = shades.first_where(
      ((name, _)) => tab.count(css("{selector}:nth-of-type({number}).is-{name}")) == 1
    )
    drawn.add(shade?.1 else "?")
    if number is 3 | 6 { drawn.add(" ") }
  }

  drawn
}
