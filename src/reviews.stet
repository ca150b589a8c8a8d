// What students have handed in, and their teacher's decisions about it.
import calls { Seen }
import server/backend { Tx, User }
import server/private_rows { Private }
import ../share/grid { Square, squares }
import ../share/progress { Mark, Progress }
import ./access
import ./account
import ./classes
import ./state { State }
import ./work { Comment, Response, Review, Verdict, Work }

// All that a decision depends on. `text` is empty unless the square is handed in.
pub data Submission {
  student_id: Text,
  square: Square,
  mark: Mark,
  text: Response,
  review_count: Int,
}

// One student's work on one square, as their teacher sees it.
pub data Paper {
  submission: Submission,
  student_name: Text,
  handed_in: Moment?,
  is_late: Bool,
  reviews: List<Review>,
}

pub data Standing { key id: Text, name: Text, progress: Progress }
pub data Portfolio { name: Text, progress: Progress, papers: List<Paper> }

export query standings(user: User, db: State, id: Text) -> List<Standing> {
  board = access.taught_board(db, user, id)
  classes.students_in(db, board.class_id).map(student => Standing {
    id: student.id,
    name: student.name,
    progress: db.progress_of(id, student.id),
  })
}

// The one that has waited longest comes first.
export query waiting(user: User, db: State, id: Text) -> List<Paper> {
  _ = access.taught_board(db, user, id)
  var pile = List<Paper>()
  for ((_, student_id), progress) in db.progress.all().under(id).to_list() {
    for square in squares {
      if progress.marks[square] == :waiting { pile.push(paper(db, user, id, student_id, square)) }
    }
  }

  pile.sorted_by(it => it.handed_in else Moment.epoch())
}

export query portfolio(user: User, db: State, id: Text, student_id: Text) -> Portfolio {
  progress = access.taught_progress(db, user, id, student_id)
  papers = squares.map(square => paper(db, user, id, student_id, square))
  Portfolio {
    name: account.name_of(db, student_id),
    progress,
    papers: papers.filter(it => it.submission.mark.is_handed_in() or not it.reviews.is_empty()),
  }
}

fn paper(db: State, user: User, board_id: Str, student_id: Str, square: Square) -> Paper {
  due = access.taught_board(db, user, board_id).plan.due
  saved = access.taught_work(db, user, board_id, student_id, square)
  mark = db.progress_of(board_id, student_id).marks[square]

  // Until they hand it in, a student's writing is their own.
  text: Response = if mark.is_handed_in() { saved.text } else { "" }
  Paper {
    submission: Submission { student_id, square, mark, text, review_count: saved.reviews.size },
    student_name: account.name_of(db, student_id),
    handed_in: saved.handed_in,
    is_late: saved.is_late(due),
    reviews: saved.reviews,
  }
}

// Returns none if the verdict doesn't apply to such a square.
table mark_after(mark: Mark, verdict: Verdict) -> Mark? {
  :waiting  | :approved  => Mark.approved
  :waiting  | :sent_back => Mark.sent_back
  :approved | :reopened  => Mark.waiting
  _         | _          => none
}

// Whether the teacher's screen shows the square as it is now.
spec fn is_up_to_date(db: State, board_id: Str, shown: Submission) -> Bool {
  saved = access.saved_work(db, board_id, shown.student_id, shown.square)
  shown.mark == db.progress_of(board_id, shown.student_id).marks[shown.square]
    and shown.text == saved.text
    and shown.review_count == saved.reviews.size
}

// This works on a closed board too, so that a teacher can close it first and then finish reviewing.
export mutation decide(
  user: User,
  edit db: State,
  edit tx: Tx,
  id: Text,
  seen: Seen<Submission>,
  verdict: Verdict,
  comment: Comment,
) {
  spec shown = seen.value
  spec had = (old db).progress_of(id, shown.student_id)
  spec applies = match verdict {
    :approved => shown.mark == :waiting
    :sent_back => shown.mark == :waiting and not comment.is_blank()
    :reopened => shown.mark == :approved and had.line?.has(shown.square) == true
  }

  // So a teacher never approves a response other than the one that they were shown.
  claim succeeds
    == (access.is_teacher_of(old db, user, id)
      and access.is_student_of(old db, shown.student_id, id)
      and is_up_to_date(old db, id, shown)
      and applies)
  claim if fails {
    identical(db, old db)
  } else {
    db.progress_of(id, shown.student_id) == match verdict {
      :approved => had.approving(shown.square)
      :sent_back => had.marked(shown.square, :sent_back)
      :reopened => had.marked(shown.square, :waiting)
    }
  }

  claim if succeeds {
    was = access.saved_work(old db, id, shown.student_id, shown.square)
    now = access.saved_work(db, id, shown.student_id, shown.square)
    now == Work { ..was, reviews: now.reviews }
      and now.reviews
        == was.reviews + [Review { verdict, comment, response: shown.text, at: tx.now }]
  }

  claim db.differs_only_for(old db, id, shown.student_id)
  claim db.work.differs_only_at((old db).work, (id, shown.student_id, shown.square))

  Submission { student_id, square, .. } = seen.value
  progress = access.taught_progress(db, user, id, student_id)
  seen.check_unchanged(
    paper(db, user, id, student_id, square).submission,
    message: "That work has been changed or taken back since you saw it, so nothing was decided.",
  )

  mark = mark_after(progress.marks[square], verdict)
    else fail calls.invalid("That decision doesn't fit the square as it is now.")
  if not progress.is_on_line(square) {
    fail calls.invalid("The student has moved to another line, so they keep this approval.")
  }

  if verdict == :sent_back and comment.is_blank() {
    fail calls.invalid("Write a comment, so that they know what to change.")
  }

  var reviewed = access.taught_work(db, user, id, student_id, square)
  reviewed.reviews.push(Review { verdict, comment, response: reviewed.text, at: tx.now })
  db.work.put((id, student_id, square), Private(student_id, reviewed))
  db.progress.put(
    (id, student_id),
    if mark == :approved { progress.approving(square) } else { progress.marked(square, mark) },
  )
}
