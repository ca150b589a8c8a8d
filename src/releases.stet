// A teacher's release of a student's line, which gets its unfinished places back for the class.
import calls { Seen }
import server/backend { User }
import ../share/grid { Line }
import ../share/releasing
import ./access
import ./state { State }
import ./waiting_list

// The student keeps their turn, if they're waiting for another line.
// allow(mass-assignment): `seen` is only compared, and never saved.
export mutation release(user: User, edit db: State, id: Text, student_id: Text, seen: Seen<Line>) {
  board = access.taught_board(db, user, id)
  progress = access.taught_progress(db, user, id, student_id)
  if releasing.obstacle(progress, board.stage == :open) is some(obstacle) {
    fail calls.invalid(obstacle.reason)
  }

  line = progress.line else panic("having no line is an obstacle")
  seen.check_unchanged(
    line,
    message: "They've changed line since you saw it, so nothing was released.",
  )

  db.progress.put((id, student_id), progress.switched_to(none))
  db.releases.put((id, student_id), line)
  waiting_list.serve(edit db, id)
}

// A screen that's out of date doesn't dismiss the message about another line.
// allow(mass-assignment): `seen` is only compared, and never saved.
export mutation dismiss(user: User, edit db: State, id: Text, seen: Seen<Line>) {
  _ = access.assigned_board(db, user, id)
  seen.check_unchanged(db.releases.get((id, user.id)) else return)
  db.releases.remove((id, user.id))
}
