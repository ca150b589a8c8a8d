// Who may see and do what. Queries and mutations get their rows from these functions, and don't
// test the user themselves.
import calls
import server/backend { User }
import server/private_rows
import ../share/grid { Square }
import ../share/progress { Progress }
import ./join_code
import ./roles { Role }
import ./state { Board, Class, State }
import ./work { Work }

// ## What the claims mean by each kind of person
// These read the rows for themselves, so a claim that uses one would notice a mistake below.

pub spec fn is_teacher_of(db: State, user: User, board_id: Str) -> Bool {
  user.role > Role.student.rank()
    and db.boards.row(board_id) is some(board)
    and db.classes.row(board.class_id)?.teacher_id == user.id
}

pub spec fn is_student_of(db: State, student_id: Str, board_id: Str) -> Bool {
  db.boards.row(board_id) is some(board) and db.roster.row((board.class_id, student_id)) is not none
}

pub spec fn may_read(db: State, user: User, board_id: Str) -> Bool {
  is_student_of(db, user.id, board_id) and db.boards.row(board_id)?.stage != :draft
}

pub spec fn may_work(db: State, user: User, board_id: Str) -> Bool {
  is_student_of(db, user.id, board_id) and db.boards.row(board_id)?.stage == :open
}

// ## Teachers

pub fn may_teach(user: User) -> Bool { user.role >= Role.teacher.rank() }

pub fn check_may_teach(user: User) {
  if not may_teach(user) { fail calls.forbidden("Only a teacher can do that.") }
}

// The classes that the user teaches, with their ids.
pub fn taught_classes(db: State, user: User) -> List<(Text, Class)> {
  if not may_teach(user) { return [] }
  db.classes.all_with_key(it => it.teacher, user.id).to_list()
}

pub fn taught_class(db: State, user: User, id: Str) -> Class {
  if may_teach(user) and db.classes.get(id) is some(class) and class.teacher_id == user.id {
    return class
  }

  fail calls.not_found("That isn't one of your classes.")
}

pub fn taught_board(db: State, user: User, id: Str) -> Board {
  if may_teach(user) and db.boards.get(id) is some(board) and db.teaches(user.id, board.class_id) {
    return board
  }

  fail calls.not_found("That isn't one of your boards.")
}

pub fn taught_progress(db: State, user: User, board_id: Str, student_id: Str) -> Progress {
  board = taught_board(db, user, board_id)
  if not db.roster.has((board.class_id, student_id)) {
    fail calls.not_found("That student isn't in this class.")
  }

  db.progress_of(board_id, student_id)
}

// ## Students

// Whoever has a class's code may join it. This returns its id.
pub fn class_to_join(db: State, user: User, typed_code: Str) -> Text {
  (id, _) = db.classes.find(it => it.code, join_code.tidy(typed_code))
    else fail calls.invalid("No class has that code. Check it with your teacher.", field: "code")

  if db.teaches(user.id, id) { fail calls.invalid("That's your own class.", field: "code") }
  id
}

// The classes that the user is a student in, with their ids.
pub fn joined_classes(db: State, user: User) -> List<(Text, Class)> {
  db.roster
    .all_with_key(it => it.student, user.id)
    .keys()
    .filter_map(((id, _)) => some((id, try db.classes.get(id))))
}

pub fn is_assigned(db: State, user: User, board: Board) -> Bool {
  board.stage != :draft and db.roster.has((board.class_id, user.id))
}

// A student gets the same answer for a draft as for a board that doesn't exist.
pub fn assigned_board(db: State, user: User, id: Str) -> Board {
  if db.boards.get(id) is some(board) and is_assigned(db, user, board) { return board }
  fail calls.not_found("That board isn't in any of your classes.")
}

pub fn board_to_work_on(db: State, user: User, id: Str) -> Board {
  board = assigned_board(db, user, id)
  if board.stage == :closed { fail calls.forbidden("Your teacher has closed this board.") }
  board
}

// ## Written work
// These are the only ways for a query or a mutation to look inside it, as main.stet claims.

// Only a claim can call this.
pub spec fn saved_work(db: State, board_id: Str, student_id: Str, square: Square) -> Work {
  stored = db.work.row((board_id, student_id, square)) else return Work {}
  stored.read(private_rows.read_as(stored.owner)) else Work {}
}

pub fn own_work(db: State, user: User, board_id: Str, square: Square) -> Work {
  claim before private_rows.read_as(owner) { owner == user.id }

  stored = db.work.get((board_id, user.id, square)) else return Work {}
  stored.read(private_rows.read_as(user.id)) else panic("work is saved under its owner")
}

// This includes writing that isn't handed in, which reviews.stet leaves out of what it shows.
pub fn taught_work(db: State, user: User, board_id: Str, student_id: Str, square: Square) -> Work {
  claim if succeeds { db.teaches_board(user.id, board_id) }

  _ = taught_board(db, user, board_id)
  stored = db.work.get((board_id, student_id, square)) else return Work {}
  stored.read(private_rows.read_as(student_id)) else panic("work is saved under its owner")
}
