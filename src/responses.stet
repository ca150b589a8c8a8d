// Writing a response for a square, and handing it in.
import calls { Edit }
import unicode
import server/backend { Tx, User }
import server/private_rows { Private }
import ../share/grid { Square }
import ./access
import ./state { State }
import ./work { Response, Review, Work }

pub data OwnWork { text: Response, handed_in: Moment?, is_late: Bool, reviews: List<Review> }

export query get(user: User, db: State, id: Text, square: Square) -> OwnWork {
  board = access.assigned_board(db, user, id)
  saved = access.own_work(db, user, id, square)
  OwnWork {
    text: saved.text,
    handed_in: saved.handed_in,
    is_late: saved.is_late(board.plan.due),
    reviews: saved.reviews,
  }
}

// Keeps unfinished writing, which the teacher doesn't see.
export mutation save(
  user: User,
  edit db: State,
  id: Text,
  square: Square,
  change: Edit<Response>,
) -> Response {
  saved = work_to_edit(db, user, id, square)
  text = change.over(saved.text)
  db.work.put((id, user.id, square), Private(user.id, Work { ..saved, text }))
  text
}

export mutation hand_in(
  user: User,
  edit db: State,
  edit tx: Tx,
  id: Text,
  square: Square,
  change: Edit<Response>,
) -> Response {
  saved = work_to_edit(db, user, id, square)
  text = change.over(saved.text)
  if unicode.trim(text).is_empty() {
    fail calls.invalid("Write your response before you hand it in.")
  }

  db.work.put((id, user.id, square), Private(user.id, saved.handing_in(text, tx.now)))
  db.progress.put((id, user.id), db.progress_of(id, user.id).marked(square, :waiting))
  text
}

fn work_to_edit(db: State, user: User, board_id: Str, square: Square) -> Work {
  _ = access.board_to_work_on(db, user, board_id)
  progress = db.progress_of(board_id, user.id)
  if progress.marks[square].is_handed_in() {
    fail calls.invalid("You've already handed this square in.")
  }

  if not progress.is_on_line(square) {
    fail calls.invalid("This square isn't on your line. Claim a line through it first.")
  }

  access.own_work(db, user, board_id, square)
}

// Takes a response off the teacher's pile, so that it can be edited. The square keeps its place.
export mutation take_back(user: User, edit db: State, id: Text, square: Square) {
  _ = access.board_to_work_on(db, user, id)
  progress = db.progress_of(id, user.id)
  if progress.marks[square] != :waiting {
    fail calls.invalid("This square isn't waiting for your teacher any more.")
  }

  db.progress.put((id, user.id), progress.marked(square, :to_do))
}
