// The tests behind `State.rules`. Each is given the data as it was before a change and as it is
// after, and is true if the change is allowed.
import server/private_rows { Private }
import ../share/grid { squares }
import ../share/progress { Progress }
import ./places
import ./state { Notice, State }
import ./waiting_list
import ./work { Work }

pub fn classes_are_their_teachers(
  before: State,
  after: State,
  user_id: Str,
  is_teacher: Bool,
) -> Bool {
  after.classes.all_old_rows(before.classes, class => class.teacher_id == user_id)
    and after.classes.all_new_values(
      before.classes,
      class => class.teacher_id,
      id => id == user_id and is_teacher,
    )
}

pub fn students_join_by_themselves(before: State, after: State, user_id: Str) -> Bool {
  after.roster.all_changes(before.roster, ((class_id, student_id), _, joined) => {
    if joined is none { return before.teaches(user_id, class_id) }
    student_id == user_id and not after.teaches(student_id, class_id)
  })
}

pub fn boards_are_their_teachers(before: State, after: State, user_id: Str) -> Bool {
  after.boards.all_old_rows(before.boards, board => before.teaches(user_id, board.class_id))
    and after.boards.all_new_values(
      before.boards,
      board => board.class_id,
      id => after.teaches(user_id, id),
    )
}

pub fn published_tasks_stay_put(before: State, after: State) -> Bool {
  after.boards.all_changes(before.boards, (_, old_board, new_board) => {
    was = old_board else return true
    now = new_board else return was.stage != :open
    was.stage == :draft
      or (now.stage != :draft
        and now.class_id == was.class_id
        and now.plan.has_same_order(was.plan))
  })
}

// No screen would show what was left behind, so nothing else would notice it.
pub fn deleting_leaves_nothing(before: State, after: State) -> Bool {
  after.boards.all_changes(before.boards, (id, _, board) => {
    board is not none
      or (after.progress.count_under(id) == 0
        and after.work.count_under(id) == 0
        and after.waits.count_under(id) == 0
        and after.notices.count_under(id) == 0
        and after.releases.count_under(id) == 0)
  })
    and after.classes.all_changes(before.classes, (id, _, class) => {
      class is not none
        or (after.roster.count_under(id) == 0 and after.boards.count_by(it => it.class, id) == 0)
    })
}

// A teacher can't take a place or hand work in for a student. The next rule says when they may free
// one.
pub fn students_act_for_themselves(before: State, after: State, user_id: Str) -> Bool {
  after.progress.all_changes(before.progress, ((board_id, student_id), old_row, new_row) => {
    board = before.boards.get(board_id) else return false
    if student_id == user_id
        and board.stage == :open
        and before.roster.has((board.class_id, user_id)) {
      return true
    }

    was = old_row else Progress {}
    unmoved = before_move(before, after, board_id, student_id)
    if unmoved == was { return true }

    now = unmoved else new_row else Progress {}
    before.teaches(user_id, board.class_id) and squares.all(square => {
      (was.holds(square) or not now.holds(square))
        and (was.marks[square].is_handed_in() or not now.marks[square].is_handed_in())
    })
  })
}

// Sending a square back leaves its place with the student, and so does taking an approval back on
// their line. The next rule covers an approval that's off it.
pub fn students_keep_their_places(before: State, after: State, user_id: Str) -> Bool {
  after.progress.all_changes(before.progress, ((board_id, student_id), old_row, new_row) => {
    board = after.boards.get(board_id) else return true
    if student_id == user_id or not after.roster.has((board.class_id, student_id)) { return true }

    was = old_row else Progress {}
    now = before_move(before, after, board_id, student_id) else new_row else Progress {}
    now.is_on_finished_line()
      or is_release(before, after, board_id, student_id, user_id)
      or (now.line == was.line and squares.all(square => {
        not was.marks[square].is_handed_in()
          or now.marks[square] != :to_do
          or is_approved_off_line(was, square)
      }))
  })
}

pub fn an_approval_off_the_line_goes_alone(before: State, after: State) -> Bool {
  after.progress.all_changes(before.progress, ((board_id, student_id), old_row, new_row) => {
    was = old_row else return true
    now = before_move(before, after, board_id, student_id) else new_row else return true
    lost = squares.first_where(
      square => is_approved_off_line(was, square) and not now.is_approved(square)
    ) else return true
    now.line == was.line
      and now.is_complete() == was.is_complete()
      and now.marks[lost] == :to_do
      and squares.all(square => square == lost or now.marks[square] == was.marks[square])
  })
}

fn is_approved_off_line(student: Progress, square: grid.Square) -> Bool {
  student.is_approved(square) and not student.is_on_line(square)
}

// They can't switch any more, so a place on an unfinished square would be lost to the class. An
// earlier version may have saved such a row, which can still be worked on.
pub fn finishers_hold_nothing_unfinished(before: State, after: State) -> Bool {
  after.progress.all_changes(before.progress, (_, old_row, new_row) => {
    is_stuck(old_row else Progress {}) or not is_stuck(new_row else Progress {})
  })
}

fn is_stuck(student: Progress) -> Bool {
  student.is_complete() and not student.is_on_finished_line()
}

// This is also what keeps approved squares, and so their places, through a switch.
pub fn approvals_are_the_teachers(before: State, after: State, user_id: Str) -> Bool {
  after.progress.all_changes(before.progress, ((board_id, _), old_row, new_row) => {
    was = old_row else Progress {}
    now = new_row else return not after.boards.has(board_id)
    changed = squares.first_where(square => was.is_approved(square) != now.is_approved(square))
      else return true
    before.teaches_board(user_id, board_id)
      and was.marks[changed].is_handed_in()
      and squares.all(
        square => square == changed or was.is_approved(square) == now.is_approved(square)
      )
  })
}

// This looks inside anyone's work. main.stet claims that it's only reached through `State.rules`.
fn work_in(stored: Private<Work>) -> Work {
  stored.read(private_rows.read_as(stored.owner)) else Work {}
}

pub fn responses_are_the_students(before: State, after: State, user_id: Str) -> Bool {
  has_responses = after.progress.all_changes(
    before.progress,
    ((board_id, student_id), _, new_row) => {
      now = new_row else return true
      squares.all(square => {
        not now.marks[square].is_handed_in()
          or (after.work.get((board_id, student_id, square)) is some(stored)
            and not work_in(stored).text.is_blank())
      })
    },
  )

  has_responses
    and after.work.all_changes(before.work, ((board_id, student_id, square), old_row, new_row) => {
      now = new_row else return not after.boards.has(board_id)
      is_unchanged = old_row is some(was) and work_in(was).text == work_in(now).text
      is_locked = before.progress_of(board_id, student_id).marks[square].is_handed_in()
      now.owner == student_id and (is_unchanged or (student_id == user_id and not is_locked))
    })
}

// These times decide whether a square is late, so even a hand-in can't choose them.
pub fn only_handing_in_sets_the_time(
  before: State,
  after: State,
  user_id: Str,
  changed_at: Moment,
) -> Bool {
  after.work.all_changes(before.work, ((board_id, student_id, square), old_row, new_row) => {
    now = work_in(new_row else return not after.boards.has(board_id))
    was = if old_row is some(stored) { work_in(stored) } else { Work {} }
    if now.handed_in == was.handed_in and now.first_try == was.first_try { return true }

    student_id == user_id
      and not before.progress_of(board_id, student_id).marks[square].is_handed_in()
      and after.progress_of(board_id, student_id).marks[square] == :waiting
      and now.handed_in == changed_at
      and now.first_try == if was.reviews.is_empty() { some(changed_at) } else { was.first_try }
  })
}

pub fn reviews_are_the_teachers(before: State, after: State, user_id: Str) -> Bool {
  after.work.all_changes(before.work, ((board_id, student_id, square), old_row, new_row) => {
    now = work_in(new_row else return true)
    was = if old_row is some(stored) { work_in(stored) } else { Work {} }
    if now.reviews == was.reviews { return true }

    // The teacher is shown a review's copy of the response, so it mustn't be of unfinished writing.
    added = now.reviews.last() else return false
    now.reviews[..now.reviews.size - 1] == was.reviews
      and before.teaches_board(user_id, board_id)
      and before.progress_of(board_id, student_id).marks[square].is_handed_in()
      and added.response == was.text
  })
}

// Either a claim or a lower limit could overfill a task, so this looks at both tables.
pub fn places_suffice(before: State, after: State) -> Bool {
  claims_fit = after.progress.all_changes(before.progress, ((board_id, _), old_row, new_row) => {
    (was, now) = (old_row else Progress {}, new_row else Progress {})
    squares.all(
      square => was.holds(square) or not now.holds(square) or fits(after, board_id, square)
    )
  })

  claims_fit and after.boards.all_changes(before.boards, (board_id, old_board, new_board) => {
    now = new_board else return true
    squares.all(square => {
      (old_board is some(was) and was.plan.tasks[square].places == now.plan.tasks[square].places)
        or fits(after, board_id, square)
    })
  })
}

fn fits(saved: State, board_id: Str, square: grid.Square) -> Bool {
  board = saved.boards.get(board_id) else return false
  places = board.plan.tasks[square].places else return true
  saved.places_taken(board_id, square) <= places
}

// ## Releasing a line

// Whether the teacher has taken this student's line on an open board, left all of their marks, and
// told them.
fn is_release(before: State, after: State, board_id: Str, student_id: Str, user_id: Str) -> Bool {
  (was, now) = (before.progress_of(board_id, student_id), after.progress_of(board_id, student_id))
  was.line is not none
    and now.line is none
    and now.marks == was.marks
    and not was.is_complete()
    and before.teaches_board(user_id, board_id)
    and before.boards.get(board_id)?.stage == :open
    and after.releases.get((board_id, student_id)) == was.line
}

pub fn messages_follow_releases(before: State, after: State, user_id: Str) -> Bool {
  after.releases.all_changes(before.releases, ((board_id, student_id), _, new_row) => {
    if new_row is not none {
      return is_release(before, after, board_id, student_id, user_id)
    }

    student_id == user_id
      or after.progress_of(board_id, student_id).line is not none
      or not after.boards.has(board_id)
  })
}

// So whatever gives a student a line has to clear their message.
pub fn released_students_have_no_line(before: State, after: State) -> Bool {
  after.releases.all_changes(before.releases, (key, _, _) => is_told_rightly(after, key))
    and after.progress.all_changes(
      before.progress,
      (key, _, _) => is_told_rightly(after, key) or not is_told_rightly(before, key),
    )
}

fn is_told_rightly(saved: State, key: (Text, Text)) -> Bool {
  student = saved.progress_of(key.0, key.1)
  not saved.releases.has(key) or (student.line is none and not student.is_complete())
}

// ## The waiting list

// If the waiting list has moved this student, returns their progress with that move undone. The
// rules above test that, so they apply to the action itself, even if it led to its student's move.
//
// It only counts as a move if it's to the line that they were waiting for, on an open board.
// Undoing it leaves their marks as they are, so those rules would notice if it had changed one.
fn before_move(before: State, after: State, board_id: Str, student_id: Str) -> Progress? {
  spec had = before.progress_of(board_id, student_id)
  spec has = after.progress_of(board_id, student_id)
  claim (result is not none)
    == (waiting_list.was_moved(before, after, (board_id, student_id), has)
      and squares.all(square => has.marks[square] != :waiting or had.is_on_line(square)))
  claim if result is some(undone) { undone.line == had.line and undone.marks == has.marks }

  wanted = try before.wanted_line(board_id, student_id)
  now = after.progress_of(board_id, student_id)
  unmoved = now.switched_to(before.progress_of(board_id, student_id).line)
  is_move = now.line == wanted
    and unmoved.marks == now.marks
    and not now.is_complete()
    and after.boards.get(board_id)?.stage == :open
    and after.has_student(board_id, student_id)
    and after.wanted_line(board_id, student_id) is none
    and after.notices.get((board_id, student_id)) == Notice { line: wanted, ending: :moved }
    and not after.releases.has((board_id, student_id))
  if is_move { unmoved } else { none }
}

// So nobody's turn changes unless they ask for another line.
pub fn students_wait_their_turn(before: State, after: State, user_id: Str) -> Bool {
  after.waits.all_changes(before.waits, ((board_id, student_id), old_row, new_row) => {
    now = new_row else return true
    board = before.boards.get(board_id) else return false
    student_id == user_id
      and board.stage == :open
      and before.roster.has((board.class_id, user_id))
      and old_row?.line != now.line
      and before.waits.all().under(board_id).values().all(other => other.turn < now.turn)
  })
}

// An admin ends a student's waits by disabling them.
pub fn nobody_loses_a_wait_untold(
  before: State,
  after: State,
  user_id: Str,
  is_admin: Bool,
) -> Bool {
  after.waits.all_changes(before.waits, (key, old_row, new_row) => {
    (board_id, student_id) = key
    was = old_row else return true
    if new_row is not none or student_id == user_id or is_admin { return true }
    if before_move(before, after, board_id, student_id) is not none { return true }

    before.teaches_board(user_id, board_id)
      and (after.notices.get(key)?.line == was.line
        or not after.has_student(board_id, student_id)
        or after.progress_of(board_id, student_id).is_complete())
  })
}

pub fn notices_follow_waits(before: State, after: State, user_id: Str) -> Bool {
  after.notices.all_changes(before.notices, ((board_id, student_id), _, new_row) => {
    now = new_row else return student_id == user_id or not after.has_student(board_id, student_id)
    before.wanted_line(board_id, student_id) == now.line
      and after.wanted_line(board_id, student_id) is none
      and (now.ending != :moved or after.progress_of(board_id, student_id).line == now.line)
  })
}

// A wait can become wrong by a change to itself, to its student's progress or to the class.
pub fn waiters_may_wait(before: State, after: State) -> Bool {
  after.waits.all_changes(before.waits, (key, _, _) => may_wait(after, key))
    and after.progress.all_changes(
      before.progress,
      (key, _, _) => may_wait(after, key) or not may_wait(before, key),
    )
    and after.roster.all_changes(before.roster, ((class_id, student_id), _, joined) => {
      joined is not none
        or after.boards
          .all_with_key(it => it.class, class_id)
          .keys()
          .all(board_id => not after.waits.has((board_id, student_id)))
    })
}

// This is true of someone who isn't waiting.
fn may_wait(saved: State, key: (Text, Text)) -> Bool {
  wait = saved.waits.get(key) else return true
  student = saved.progress_of(key.0, key.1)
  saved.has_student(key.0, key.1)
    and not student.is_complete()
    and squares.all(square => student.marks[square] != :waiting or wait.line.has(square))
}

// A line can open by a change to who holds which place, or to the board's limits or stage.
pub fn waiters_are_blocked(before: State, after: State) -> Bool {
  after.waits.all_changes(before.waits, ((board_id, student_id), _, new_row) => {
    wait = new_row else return true
    not could_be_moved(after, board_id, student_id, wait.line)
  })
    and after.boards.all_changes(before.boards, (board_id, _, _) => is_served(after, board_id))
    and after.progress.all_changes(before.progress, ((board_id, _), old_row, new_row) => {
      (was, now) = (old_row else Progress {}, new_row else Progress {})
      squares.all(square => was.holds(square) == now.holds(square)) or is_served(after, board_id)
    })
}

fn is_served(saved: State, board_id: Str) -> Bool {
  claim result == waiting_list.is_served(saved, board_id)

  saved.waits.all()
    .under(board_id)
    .to_list()
    .all((((_, student_id), wait)) => not could_be_moved(saved, board_id, student_id, wait.line))
}

fn could_be_moved(saved: State, board_id: Str, student_id: Str, line: grid.Line) -> Bool {
  claim result
    == (saved.boards.row(board_id)?.stage == :open
      and places.has_room(saved, board_id, student_id, line))

  board = saved.boards.get(board_id) else return false
  student = saved.progress_of(board_id, student_id)
  board.stage == :open and line.squares().all(square => {
    student.holds(square)
      or board.plan.tasks[square].has_room_for(saved.places_taken(board_id, square) + 1)
  })
}
