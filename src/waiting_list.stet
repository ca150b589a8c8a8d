// Each board's list of the students who are waiting for a blocked line.
import calls { Seen }
import server/backend { User }
import ../share/grid { Line, Square }
import ../share/outlook { Outlook }
import ../share/progress { Progress }
import ./access
import ./account
import ./state { Board, Ending, State, Wait }

pub type Notice = state.Notice

// The board's waiting students, by id, from the front of the list.
fn in_order(db: State, board_id: Str) -> List<(Text, Wait)> {
  db.waits.all()
    .under(board_id)
    .to_list()
    .map((((_, student_id), wait)) => (student_id, wait))
    .sorted_by(((_, wait)) => wait.turn)
}

// ## What people see

// `needs` has the full tasks that block their line.
pub data Waiter { key id: Text, name: Text, line: Line, needs: List<Square> }

export query waiters(user: User, db: State, id: Text) -> List<Waiter> {
  board = access.taught_board(db, user, id)
  in_order(db, id).map(((student_id, wait)) => Waiter {
    id: student_id,
    name: account.name_of(db, student_id),
    line: wait.line,
    needs: db.outlook_of(id, board, student_id).blockers(wait.line),
  })
}

// `ahead` is how many earlier students need one of the same full tasks. It never says who.
pub data Position { line: Line, ahead: Int }

pub fn position_of(db: State, user: User, board_id: Str, board: Board) -> Position? {
  own = try db.waits.get((board_id, user.id))
  needs = db.outlook_of(board_id, board, user.id).blockers(own.line)
  ahead = in_order(db, board_id).count(((student_id, wait)) => {
    theirs = db.progress_of(board_id, student_id)
    wait.turn < own.turn and needs.any(square => wait.line.has(square) and not theirs.holds(square))
  })

  Position { line: own.line, ahead }
}

// ## Joining and leaving

// What a move would give up depends on the student's progress, so this is refused if that isn't
// what they saw.
// allow(mass-assignment): `seen` is only compared, and never saved.
export mutation join(user: User, edit db: State, id: Text, line: Line, seen: Seen<Progress>) {
  board = access.board_to_work_on(db, user, id)
  if db.wanted_line(id, user.id) == line { return }

  now = db.outlook_of(id, board, user.id)
  seen.check_unchanged(
    now.progress,
    message: "Your board has changed since you saw it. Look again before you choose.",
  )

  if now.progress.is_complete() { fail calls.invalid("You've already completed this board.") }
  if now.is_open(line) {
    fail calls.invalid("That line is open to you, so there's no need to wait for it.")
  }

  withdrawn = now.progress.withdrawn_by(line)
  if not withdrawn.is_empty() {
    titles = now.titles(withdrawn).join("” and “")
    fail calls.invalid(
      "You can't wait for that line while your teacher has “{titles}” to review, since moving would take your work off their pile."
    )
  }

  last_turn = db.waits.all().under(id).values().map(wait => wait.turn).max() else 0
  db.waits.put((id, user.id), Wait { line, turn: last_turn + 1 })
  db.notices.remove((id, user.id))
}

// This works on a closed board too.
export mutation leave(user: User, edit db: State, id: Text) {
  _ = access.assigned_board(db, user, id)
  if not db.waits.has((id, user.id)) {
    fail calls.invalid("You aren't on the waiting list any more.")
  }

  db.waits.remove((id, user.id))
}

export mutation take_off(user: User, edit db: State, id: Text, student_id: Text) {
  _ = access.taught_board(db, user, id)
  line = db.wanted_line(id, student_id)
    else fail calls.invalid("That student isn't on the waiting list any more.")
  end_and_tell(edit db, id, student_id, line, :taken_off)
}

fn end_and_tell(edit db: State, board_id: Str, student_id: Str, line: Line, ending: Ending) {
  db.waits.remove((board_id, student_id))
  db.notices.put((board_id, student_id), Notice { line, ending })
}

// A screen that's out of date doesn't dismiss a notice that it never showed.
// allow(mass-assignment): `seen` is only compared, and never saved.
export mutation dismiss(user: User, edit db: State, id: Text, seen: Seen<Notice>) {
  _ = access.assigned_board(db, user, id)
  seen.check_unchanged(db.notices.get((id, user.id)) else return)
  db.notices.remove((id, user.id))
}

// ## What other changes do to a wait

// A decision can complete the board, or put a square back in the pile.
pub fn follow_decision(edit db: State, board_id: Str, student_id: Str) {
  line = db.wanted_line(board_id, student_id) else return
  decided = db.progress_of(board_id, student_id)
  if decided.is_complete() {
    db.waits.remove((board_id, student_id))
  } else if not decided.withdrawn_by(line).is_empty() {
    end_and_tell(edit db, board_id, student_id, line, :approval_taken_back)
  }
}

pub fn end_all_waits(edit db: State, student_id: Str) {
  for key in db.waits.all_with_key(it => it.student, student_id).keys() { db.waits.remove(key) }
}

// ## Getting the line

// Moves waiting students to their lines, until nobody can be moved. Each mutation that can free or
// add a place ends with this, so that nobody can claim in between.
pub fn serve(edit db: State, board_id: Str) {
  board = db.boards.get(board_id) else return
  if board.stage != :open { return }

  // A move may free a place for someone who was passed over, so each search begins at the front.
  while first_movable(db, board_id, board) is some((student_id, wait)) {
    move(edit db, board_id, student_id, wait.line)
  }
}

fn first_movable(db: State, board_id: Str, board: Board) -> (Text, Wait)? {
  newcomer = Outlook { tasks: board.plan.tasks, taken: db.taken(board_id) }
  in_order(db, board_id).first_where(((student_id, wait)) => {
    Outlook { ..newcomer, progress: db.progress_of(board_id, student_id) }.is_open(wait.line)
  })
}

fn move(edit db: State, board_id: Str, student_id: Str, line: Line) {
  db.progress.put((board_id, student_id), db.progress_of(board_id, student_id).switched_to(line))
  end_and_tell(edit db, board_id, student_id, line, :moved)
}
