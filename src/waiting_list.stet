// Each board's list of the students who are waiting for a blocked line.
import calls { Seen }
import server/backend { User }
import ../share/grid { Line, Square }
import ../share/progress { Progress }
import ./access
import ./account
import ./state { Board, State, Wait }

// The board's waiting students, by id, from the front of the list.
fn in_order(db: State, board_id: Str) -> List<(Text, Wait)> {
  db.waits.all()
    .under(board_id)
    .to_list()
    .map((((_, student_id), wait)) => (student_id, wait))
    .sorted_by(((_, wait)) => wait.turn)
}

// ## What people see

// `needs` has the full tasks that block their line.
pub data Waiter { key id: Text, name: Text, line: Line, needs: List<Square> }

export query waiters(user: User, db: State, id: Text) -> List<Waiter> {
  board = access.taught_board(db, user, id)
  in_order(db, id).map(((student_id, wait)) => Waiter {
    id: student_id,
    name: account.name_of(db, student_id),
    line: wait.line,
    needs: db.outlook_of(id, board, student_id).blockers(wait.line),
  })
}

// `ahead` is how many earlier students need one of the same full tasks. It never says who.
pub data Position { line: Line, ahead: Int }

pub fn position_of(db: State, user: User, board_id: Str, board: Board) -> Position? {
  own = try db.waits.get((board_id, user.id))
  needs = db.outlook_of(board_id, board, user.id).blockers(own.line)
  ahead = in_order(db, board_id).count(((student_id, wait)) => {
    theirs = db.progress_of(board_id, student_id)
    wait.turn < own.turn and needs.any(square => wait.line.has(square) and not theirs.holds(square))
  })

  Position { line: own.line, ahead }
}

// ## Joining and leaving

// What a move would give up depends on the student's progress, so this is refused if that isn't
// what they saw.
// allow(mass-assignment): `seen` is only compared, and never saved.
export mutation join(user: User, edit db: State, id: Text, line: Line, seen: Seen<Progress>) {
  board = access.board_to_work_on(db, user, id)
  if db.wanted_line(id, user.id) == line { return }

  now = db.outlook_of(id, board, user.id)
  seen.check_unchanged(
    now.progress,
    message: "Your board has changed since you saw it. Look again before you choose.",
  )

  if now.progress.is_complete() { fail calls.invalid("You've already completed this board.") }
  if now.is_open(line) {
    fail calls.invalid("That line is open to you, so there's no need to wait for it.")
  }

  withdrawn = now.progress.withdrawn_by(line)
  if not withdrawn.is_empty() {
    titles = now.titles(withdrawn).join("” and “")
    fail calls.invalid(
      "You can't wait for that line while your teacher has “{titles}” to review, since moving would take your work off their pile."
    )
  }

  last_turn = db.waits.all().under(id).values().map(wait => wait.turn).max() else 0
  db.waits.put((id, user.id), Wait { line, turn: last_turn + 1 })
}

// This works on a closed board too.
export mutation leave(user: User, edit db: State, id: Text) {
  _ = access.assigned_board(db, user, id)
  if not db.waits.has((id, user.id)) {
    fail calls.invalid("You aren't on the waiting list any more.")
  }

  db.waits.remove((id, user.id))
}
