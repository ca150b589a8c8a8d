// A board from a student's side, and claiming a line on it.
import calls { Seen }
import server/backend { User }
import ../share/grid { Line, Square }
import ../share/outlook { Outlook, Taken }
import ../share/progress { Progress }
import ../share/task { Plan }
import ./access
import ./state { Board, State }

// This says how many places are taken, and never by whom.
pub data Homework {
  id: Text,
  class_name: Text,
  plan: Plan,
  is_closed: Bool,
  taken: Taken,
  progress: Progress,
}

export query get(user: User, db: State, id: Text) -> Homework {
  Homework(db, user, id, access.assigned_board(db, user, id))
}

pub fn Homework.new(db: State, user: User, id: Str, board: Board) -> Homework {
  Homework {
    id,
    class_name: db.class_name(board.class_id),
    plan: board.plan,
    is_closed: board.stage == :closed,
    taken: db.taken(id),
    progress: db.progress_of(id, user.id),
  }
}

// Claims a first line, or switches to another. What a switch gives up depends on the student's
// progress, so it's refused if that isn't what they saw.
// allow(mass-assignment): `seen` is only compared, and never saved.
export mutation claim_line(user: User, edit db: State, id: Text, line: Line, seen: Seen<Progress>) {
  board = access.board_to_work_on(db, user, id)
  seen.check_unchanged(
    db.progress_of(id, user.id),
    message: "Your board has changed since you saw it. Look again before you choose.",
  )
  take_line(edit db, id, board.plan, user.id, line)
}

fn take_line(edit db: State, board_id: Str, plan: Plan, student_id: Str, line: Line) {
  // The rules would all hold if every claim were refused, so this says exactly when one works.
  spec had = (old db).progress_of(board_id, student_id)
  claim succeeds
    == (not had.is_complete() and every square: Square {
      if line.has(square) and not had.holds(square) and plan.tasks[square].places is some(places) {
        (old db).places_taken(board_id, square) < places
      }
    })

  // It takes all three places, or changes nothing.
  claim if fails {
    identical(db, old db)
  } else {
    every square: Square {
      db.progress_of(board_id, student_id).holds(square)
        == (line.has(square) or had.is_approved(square))
    }
  }

  now = Outlook {
    tasks: plan.tasks,
    taken: db.taken(board_id),
    progress: db.progress_of(board_id, student_id),
  }

  if now.progress.is_complete() { fail calls.invalid("You've already completed this board.") }
  if not now.is_open(line) {
    full = now.titles(now.blockers(line)).join("” or “")
    fail calls.invalid(
      "That line is blocked, since there's no place left on “{full}”. Nothing of yours has changed."
    )
  }

  db.progress.put((board_id, student_id), now.progress.switched_to(line))
}
