// A board from a student's side, and claiming a line on it.
import calls { Seen }
import server/backend { User }
import ../share/grid { Line, Square }
import ../share/outlook { Taken }
import ../share/progress { Progress }
import ../share/task { Plan }
import ./access
import ./places
import ./state { Board, State }
import ./waiting_list { Notice, Position }

// This says how many places are taken, and never by whom.
pub data Homework {
  id: Text,
  class_name: Text,
  plan: Plan,
  is_closed: Bool,
  taken: Taken,
  progress: Progress,
  wait: Position?,
  notice: Notice?,
  released: Line?,
}

export query get(user: User, db: State, id: Text) -> Homework {
  claim succeeds == access.may_read(db, user, id)

  // The page works out its lines from these, and `claim_line` goes by the same rows.
  claim if succeeds {
    db.boards.row(id) is some(board)
      and result.plan == board.plan
      and result.is_closed != access.may_work(db, user, id)
      and result.progress == db.progress_of(id, user.id)
      and result.released == db.releases.row((id, user.id))
      and every square: Square { result.taken[square] == db.places_taken(id, square) }
  }

  Homework(db, user, id, access.assigned_board(db, user, id))
}

pub fn Homework.new(db: State, user: User, id: Str, board: Board) -> Homework {
  Homework {
    id,
    class_name: db.class_name(board.class_id),
    plan: board.plan,
    is_closed: board.stage == :closed,
    taken: db.taken(id),
    progress: db.progress_of(id, user.id),
    wait: waiting_list.position_of(db, user, id, board),
    notice: db.notices.get((id, user.id)),
    released: db.releases.get((id, user.id)),
  }
}

// Claims a first line, or switches to another. What a switch gives up depends on the student's
// progress, so it's refused if that isn't what they saw.
// allow(mass-assignment): `seen` is only compared, and never saved.
export mutation claim_line(user: User, edit db: State, id: Text, line: Line, seen: Seen<Progress>) {
  // The rules would all hold if every claim were refused, so this says exactly when one works.
  spec had = (old db).progress_of(id, user.id)
  spec has_room = (old db).boards.row(id) is some(saved) and every square: Square {
    if line.has(square)
        and not had.holds(square)
        and saved.plan.tasks[square].places is some(places) {
      (old db).places_taken(id, square) < places
    }
  }

  claim succeeds
    == (access.may_work(old db, user, id)
      and seen.value == had
      and not had.is_complete()
      and has_room)

  // It takes all three places, or changes nothing.
  claim if fails {
    identical(db, old db)
  } else {
    now = db.progress_of(id, user.id)
    every square: Square {
      now.holds(square) == (now.is_on_line(square) or had.is_approved(square))
    }
  }

  // A waiting student keeps their turn, unless the places that they free lead to their own move.
  spec key = (id, user.id)
  claim if succeeds {
    waiting_list.was_moved(old db, db, key, had.switched_to(line))
      or (db.progress.row(key) == had.switched_to(line)
        and db.waits.row(key) == (old db).waits.row(key)
        and db.notices.row(key) == (old db).notices.row(key))
  }

  // The places that they free go to the waiting list.
  claim if succeeds {
    waiting_list.is_served(db, id) and places.new_places_fit(old db, db)
  }

  // Once they have a line, they're no longer told of a release.
  claim if succeeds { db.releases.row(key) is none }

  // Nobody gets a place that isn't there.
  claim every square: Square {
    if succeeds and line.has(square) and not had.holds(square) {
      db.boards.row(id) is some(saved)
        and saved.plan.tasks[square].has_room_for(db.places_taken(id, square))
    }
  }

  // A switch costs nobody their writing, and touches no classmate whom the list doesn't move.
  claim identical(db.work, (old db).work)
    and waiting_list.only_moves_others(old db, db, id, user.id)

  // For the rules' proofs.
  claim db.keeps_responses_since(old db)

  board = access.board_to_work_on(db, user, id)
  now = db.outlook_of(id, board, user.id)
  seen.check_unchanged(
    now.progress,
    message: "Your board has changed since you saw it. Look again before you choose.",
  )

  if now.progress.is_complete() { fail calls.invalid("You've already completed this board.") }
  if not now.is_open(line) {
    full = now.titles(now.blockers(line)).join("” or “")
    fail calls.invalid(
      "That line is blocked, since there's no place left on “{full}”. Nothing of yours has changed."
    )
  }

  db.progress.put((id, user.id), now.progress.switched_to(line))
  db.releases.remove((id, user.id))
  proof places.a_switch_fits(old db, db, (id, user.id), line)
  waiting_list.serve(edit db, id)
}
