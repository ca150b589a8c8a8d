// Writing a response for a square, and handing it in.
import calls { Edit }
import server/backend { Now, Tx, User }
import server/private_rows { Private }
import ../share/blank { looks_blank }
import ../share/grid { Line, Square, squares }
import ./access
import ./state { State }
import ./work { Response, Review, Work }

pub data OwnWork { text: Response, handed_in: Moment?, is_late: Bool, reviews: List<Review> }

export query get(user: User, db: State, id: Text, square: Square) -> OwnWork {
  claim succeeds == access.may_read(db, user, id)
  claim if succeeds {
    own = access.saved_work(db, id, user.id, square)
    result.text == own.text and result.reviews == own.reviews
  }

  board = access.assigned_board(db, user, id)
  saved = access.own_work(db, user, id, square)
  OwnWork {
    text: saved.text,
    handed_in: saved.handed_in,
    is_late: saved.is_late(board.plan.due),
    reviews: saved.reviews,
  }
}

pub spec fn needs_warning(
  db: State,
  user: User,
  now: Moment,
  board_id: Str,
  square: Square,
) -> Bool {
  own = access.saved_work(db, board_id, user.id, square)
  db.boards.row(board_id) is some(board)
    and board.plan.due is some(due)
    and due < now
    and db.progress_of(board_id, user.id).marks[square] == :waiting
    and not own.is_late(due)
    and own.reviews.is_empty()
}

// The squares to warn a student of before they take one back or switch away from it. The page asks
// as they press, since it's the server's clock that makes work late, and not their device's.
export query would_turn_late(user: User, db: State, now: Now, id: Text) -> List<Square> {
  claim succeeds == access.may_read(db, user, id)
  claim if succeeds {
    identical(result, squares.filter(square => needs_warning(db, user, now, id, square)))
  }

  due = access.assigned_board(db, user, id).plan.due
  marks = db.progress_of(id, user.id).marks
  var found = List<Square>()
  for done, square in squares {
    invariant identical(found, squares[..done].filter(it => needs_warning(db, user, now, id, it)))

    saved = access.own_work(db, user, id, square)
    if marks[square] == :waiting and saved.would_turn_late(due, now) { found.push(square) }
  }

  found
}

spec fn may_write(db: State, user: User, board_id: Str, square: Square) -> Bool {
  had = db.progress_of(board_id, user.id)
  access.may_work(db, user, board_id)
    and had.line?.has(square) == true
    and had.marks[square] is :to_do | :sent_back
}

// Keeps unfinished writing, which the teacher doesn't see.
export mutation save(
  user: User,
  edit db: State,
  id: Text,
  square: Square,
  change: Edit<Response>,
) -> Response {
  claim succeeds
    == (may_write(old db, user, id, square)
      and change.over(access.saved_work(old db, id, user.id, square).text) returns _)
  claim if succeeds {
    had = access.saved_work(old db, id, user.id, square)
    result == change.over(had.text)
      and access.saved_work(db, id, user.id, square) == Work { ..had, text: result }
  }

  claim if fails { identical(db, old db) }
  claim identical(db, State { ..old db, work: db.work })
  claim db.work.differs_only_at((old db).work, (id, user.id, square))

  saved = work_to_edit(db, user, id, square)
  text = change.over(saved.text)
  db.work.put((id, user.id, square), Private(user.id, Work { ..saved, text }))
  text
}

// Handing in a square ends a wait for a line that it isn't on. `giving_up` is the line whose wait
// the student has agreed to lose, so a screen that didn't know to ask them is refused.
export mutation hand_in(
  user: User,
  edit db: State,
  edit tx: Tx,
  id: Text,
  square: Square,
  giving_up: Line?,
  change: Edit<Response>,
) -> Response {
  spec wanted = (old db).wanted_line(id, user.id)
  spec ends_wait = wanted?.has(square) == false

  // `over` only returns if they began from the writing that's saved.
  claim succeeds
    == (may_write(old db, user, id, square)
      and change.over(access.saved_work(old db, id, user.id, square).text) returns typed
      and not looks_blank(typed)
      and (not ends_wait or giving_up == wanted))
  claim if fails {
    identical(db, old db)
  } else {
    db.progress_of(id, user.id) == (old db).progress_of(id, user.id).marked(square, :waiting)
  }

  claim if succeeds {
    had = access.saved_work(old db, id, user.id, square)
    result == change.over(had.text)
      and access.saved_work(db, id, user.id, square) == had.handing_in(result, tx.now)
  }

  claim if succeeds {
    db.wanted_line(id, user.id) == if ends_wait { none } else { wanted }
  }

  claim db.differs_only_for(State { ..old db, waits: db.waits }, id, user.id)
  claim db.waits.differs_only_at((old db).waits, (id, user.id))
  claim db.work.differs_only_at((old db).work, (id, user.id, square))

  // For the rules' proofs. They ask only this much, since older responses may have nothing to see.
  claim if succeeds { not result.is_blank() }
  claim if (old db).has_every_response() { db.has_every_response() }

  saved = work_to_edit(db, user, id, square)
  text = change.over(saved.text)
  if looks_blank(text) {
    fail calls.invalid("Write your response before you hand it in.")
  }

  if db.wanted_line(id, user.id) is some(wanted) and not wanted.has(square) {
    if giving_up != wanted {
      fail calls.invalid(
        "You're waiting for {wanted.named()}, and handing this in would end that. Nothing has changed."
      )
    }

    db.waits.remove((id, user.id))
  }

  db.work.put((id, user.id, square), Private(user.id, saved.handing_in(text, tx.now)))
  db.progress.put((id, user.id), db.progress_of(id, user.id).marked(square, :waiting))
  text
}

fn work_to_edit(db: State, user: User, board_id: Str, square: Square) -> Work {
  _ = access.board_to_work_on(db, user, board_id)
  progress = db.progress_of(board_id, user.id)
  if progress.marks[square].is_handed_in() {
    fail calls.invalid("You've already handed this square in.")
  }

  if not progress.is_on_line(square) {
    fail calls.invalid("This square isn't on your line. Claim a line through it first.")
  }

  access.own_work(db, user, board_id, square)
}

// Takes a response off the teacher's pile, so that it can be edited. The square keeps its place.
export mutation take_back(user: User, edit db: State, id: Text, square: Square) {
  spec had = (old db).progress_of(id, user.id)
  claim succeeds == (access.may_work(old db, user, id) and had.marks[square] == :waiting)
  claim if fails {
    identical(db, old db)
  } else {
    db.progress_of(id, user.id) == had.marked(square, :to_do)
  }

  claim identical(db.work, (old db).work) and db.differs_only_for(old db, id, user.id)

  _ = access.board_to_work_on(db, user, id)
  progress = db.progress_of(id, user.id)
  if progress.marks[square] != :waiting {
    fail calls.invalid("This square isn't waiting for your teacher any more.")
  }

  db.progress.put((id, user.id), progress.marked(square, :to_do))
}
