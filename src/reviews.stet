// What students have handed in, and their teacher's decisions about it.
import calls { Seen }
import server/backend { Request, Tx, User }
import server/private_rows { Private }
import ../share/blank { looks_blank }
import ../share/grid { Square, squares }
import ../share/progress { Mark, Progress }
import ./access
import ./account
import ./classes
import ./places
import ./state { State, database }
import ./waiting_list
import ./work { Comment, Response, Review, Verdict, Work }

// All that a decision depends on. `text` is empty unless the square is handed in.
pub data Submission {
  student_id: Text,
  square: Square,
  mark: Mark,
  is_on_line: Bool,  // Off their line, taking an approval back frees its place.
  text: Response,
  review_count: Int,
}

// One student's work on one square, as their teacher sees it.
pub data Paper {
  submission: Submission,
  student_name: Text,
  handed_in: Moment?,
  is_late: Bool,
  reviews: List<Review>,
}

pub data Standing { key id: Text, name: Text, progress: Progress }
pub data Portfolio { name: Text, progress: Progress, papers: List<Paper> }

export query standings(user: User, db: State, id: Text) -> List<Standing> {
  board = access.taught_board(db, user, id)
  classes.students_in(db, board.class_id).map(student => Standing {
    id: student.id,
    name: student.name,
    progress: db.progress_of(id, student.id),
  })
}

// The same as `classes.accounts`, for a screen that has a board's id.
export query accounts(user: User, request: Request, id: Text) -> classes.Accounts {
  classes.accounts_of(database.read(request, db => {
    classes.students_in(db, access.taught_board(db, user, id).class_id)
  }))
}

// The one that has waited longest comes first.
export query waiting(user: User, db: State, id: Text) -> List<Paper> {
  _ = access.taught_board(db, user, id)
  papers(db, user, id, squares_in_pile(db.progress.all().under(id).to_list()))
    .sorted_by(it => it.handed_in else Moment.epoch())
}

fn squares_in_pile(rows: [((Text, Text), Progress)]) -> List<(Text, Square)> {
  var found = List<(Text, Square)>()
  for ((_, student_id), progress) in rows {
    for square in squares {
      if progress.marks[square] == :waiting { found.push((student_id, square)) }
    }
  }

  found
}

export query portfolio(user: User, db: State, id: Text, student_id: Text) -> Portfolio {
  progress = access.taught_progress(db, user, id, student_id)
  all_nine = papers(db, user, id, squares.map(square => (student_id, square)))
  Portfolio {
    name: account.name_of(db, student_id),
    progress,
    papers: all_nine.filter(it => it.submission.mark.is_handed_in() or not it.reviews.is_empty()),
  }
}

// What a teacher should be shown of one square.
pub spec fn shown_paper(db: State, board_id: Str, student_id: Str, square: Square) -> Paper {
  saved = access.saved_work(db, board_id, student_id, square)
  progress = db.progress_of(board_id, student_id)
  (mark, is_on_line) = (progress.marks[square], progress.line?.has(square) == true)
  text: Response = if mark is :to_do | :sent_back { "" } else { saved.text }
  Paper {
    submission: Submission {
      student_id,
      square,
      mark,
      is_on_line,
      text,
      review_count: saved.reviews.size,
    },
    student_name: db.names.row(student_id) else "",
    handed_in: saved.handed_in,
    is_late: db.boards.row(board_id) is some(board) and saved.is_late(board.plan.due),
    reviews: saved.reviews,
  }
}

pub spec fn shown_papers(db: State, board_id: Str, keys: [(Text, Square)]) -> [Paper] {
  keys.map(key => shown_paper(db, board_id, key.0, key.1))
}

fn papers(db: State, user: User, board_id: Str, keys: [(Text, Square)]) -> List<Paper> {
  proved require access.is_teacher_of(db, user, board_id)
  claim succeeds
  claim if succeeds { identical(result, shown_papers(db, board_id, keys)) }

  keys.map(((student_id, square)) => paper(db, user, board_id, student_id, square))
}

pub fn paper(db: State, user: User, board_id: Str, student_id: Str, square: Square) -> Paper {
  claim succeeds == access.is_teacher_of(db, user, board_id)
  claim if succeeds {
    identical(result, shown_paper(db, board_id, student_id, square))
  }

  due = access.taught_board(db, user, board_id).plan.due
  saved = access.taught_work(db, user, board_id, student_id, square)
  progress = db.progress_of(board_id, student_id)
  (mark, is_on_line) = (progress.marks[square], progress.is_on_line(square))

  // Until they hand it in, a student's writing is their own.
  text: Response = if mark.is_handed_in() { saved.text } else { "" }
  Paper {
    submission: Submission {
      student_id,
      square,
      mark,
      is_on_line,
      text,
      review_count: saved.reviews.size,
    },
    student_name: account.name_of(db, student_id),
    handed_in: saved.handed_in,
    is_late: saved.is_late(due),
    reviews: saved.reviews,
  }
}

// Returns none if the verdict doesn't apply to such a square.
table mark_after(mark: Mark, verdict: Verdict) -> Mark? {
  :waiting  | :approved  => Mark.approved
  :waiting  | :sent_back => Mark.sent_back
  :approved | :reopened  => Mark.waiting
  _         | _          => none
}

// This works on a closed board too, so that a teacher can close it first and then finish reviewing.
export mutation decide(
  user: User,
  edit db: State,
  edit tx: Tx,
  id: Text,
  seen: Seen<Submission>,
  verdict: Verdict,
  comment: Comment,
) {
  spec shown = seen.value
  spec key = (id, shown.student_id)
  spec had = (old db).progress_of(id, shown.student_id)

  // So a teacher never approves a response other than the one that they were shown.
  claim succeeds
    == (access.is_teacher_of(old db, user, id)
      and access.is_student_of(old db, shown.student_id, id)
      and is_up_to_date(old db, id, shown)
      and applies(had, shown, verdict, comment))
  claim if fails { identical(db, old db) }

  // The student gets the verdict's progress. A place that this frees can lead to their own move.
  claim if succeeds {
    decided = after_verdict(had, shown, verdict)
    waiting_list.was_moved(old db, db, key, decided)
      or (db.progress.row(key) == decided and db.releases.row(key) == (old db).releases.row(key))
  }

  // It adds one review, and only costs the student their turn for a reason.
  claim if succeeds {
    review = Review { verdict, comment, response: shown.text, at: tx.now }
    adds_review(old db, db, id, shown, review)
  }

  claim if succeeds { only_ends_wait_for_a_reason(old db, db, key) }

  // The freed places go to the waiting list, and no other classmate or writing is touched.
  claim if succeeds {
    waiting_list.is_served(db, id) and places.new_places_fit(old db, db)
  }

  claim waiting_list.only_moves_others(old db, db, id, shown.student_id)
  claim db.work.differs_only_at((old db).work, (id, shown.student_id, shown.square))

  // For the rules' proofs.
  claim db.keeps_responses_since(old db)

  Submission { student_id, square, .. } = seen.value
  progress = access.taught_progress(db, user, id, student_id)
  seen.check_unchanged(
    paper(db, user, id, student_id, square).submission,
    message: "That work has been changed or taken back since you saw it, so nothing was decided.",
  )

  mark = mark_after(progress.marks[square], verdict)
    else fail calls.invalid("That decision doesn't fit the square as it is now.")
  decided = if progress.is_on_line(square) {
    progress.decided(square, mark)
  } else {
    take_back_off_line(progress, square)
  }

  if verdict == :sent_back and looks_blank(comment) {
    fail calls.invalid("Write a comment, so that they know what to change.")
  }

  var reviewed = access.taught_work(db, user, id, student_id, square)
  reviewed.reviews.push(Review { verdict, comment, response: reviewed.text, at: tx.now })
  db.work.put((id, student_id, square), Private(student_id, reviewed))
  db.progress.put((id, student_id), decided)
  waiting_list.follow_decision(edit db, id, student_id)
  waiting_list.serve(edit db, id)
}

fn take_back_off_line(progress: Progress, square: Square) -> Progress {
  left = progress.without_approval(square)

  // Only an earlier version could leave a student complete by a line that isn't their own.
  if progress.is_complete() and not left.is_complete() {
    fail calls.invalid(
      "This square completes their board, so decide on a square of their own line first."
    )
  }

  left
}

// ## What `decide`'s claims mean

// Whether the teacher's screen shows the square as it is now.
spec fn is_up_to_date(db: State, board_id: Str, shown: Submission) -> Bool {
  saved = access.saved_work(db, board_id, shown.student_id, shown.square)
  progress = db.progress_of(board_id, shown.student_id)
  shown.mark == progress.marks[shown.square]
    and shown.is_on_line == (progress.line?.has(shown.square) == true)
    and shown.text == saved.text
    and shown.review_count == saved.reviews.size
}

// Whether this verdict can be given to the square as it's shown.
spec fn applies(had: Progress, shown: Submission, verdict: Verdict, comment: Comment) -> Bool {
  match verdict {
    :approved => shown.mark == :waiting
    :sent_back => shown.mark == :waiting and not looks_blank(comment)
    :reopened => shown.mark == :approved
      and (shown.is_on_line
        or had.is_on_finished_line()
        or not had.is_complete()
        or had.without_approval(shown.square).is_complete())
  }
}

spec fn after_verdict(had: Progress, shown: Submission, verdict: Verdict) -> Progress {
  match verdict {
    :approved => had.decided(shown.square, :approved)
    :sent_back => had.decided(shown.square, :sent_back)
    :reopened if shown.is_on_line => had.decided(shown.square, :waiting)
    :reopened => had.without_approval(shown.square)
  }
}

// Short of completing the board, a verdict changes neither the student's line nor another square.
pub proof fn a_verdict_goes_no_further(had: Progress, shown: Submission, verdict: Verdict) {
  require shown.is_on_line == had.is_on_line(shown.square)
  require had.marks[shown.square] == if verdict == :reopened { Mark.approved } else { :waiting }

  spec now = after_verdict(had, shown, verdict)
  claim now.is_on_finished_line()
    or (now.line == had.line
      and squares.all(square => square == shown.square or now.marks[square] == had.marks[square])
      and squares.all(square => now.marks[square] != :waiting or had.is_on_line(square))
      and (now.marks[shown.square] != :to_do
        or (had.is_approved(shown.square) and not had.is_on_line(shown.square))))

  // So a released student is still without a line, and is rightly told so.
  claim if had.line is none and not had.is_complete() { now.line is none and not now.is_complete() }
}

// The square's work has this review after its others, and is otherwise as it was.
spec fn adds_review(
  was: State,
  db: State,
  board_id: Str,
  shown: Submission,
  added: Review,
) -> Bool {
  had = access.saved_work(was, board_id, shown.student_id, shown.square)
  now = access.saved_work(db, board_id, shown.student_id, shown.square)
  now == Work { ..had, reviews: now.reviews } and now.reviews == had.reviews + [added]
}

// A student only loses their turn by completing the board, or by having other work put in the pile.
spec fn only_ends_wait_for_a_reason(was: State, db: State, key: (Text, Text)) -> Bool {
  wait = was.waits.row(key) else return true
  now = db.progress_of(key.0, key.1)
  if now.is_complete() {
    db.waits.row(key) is none
  } else if squares.any(square => now.marks[square] == :waiting and not wait.line.has(square)) {
    db.waits.row(key) is none and db.notices.row(key)?.ending == :approval_taken_back
  } else {
    db.waits.row(key) == wait or now.line == wait.line
  }
}
