// A teacher's release of a student's line, which gets its unfinished places back for the class.
import calls { Seen }
import server/backend { User }
import ../share/grid { Line, Square }
import ../share/releasing
import ./access
import ./places
import ./state { State }
import ./waiting_list

// The student keeps their turn, if they're waiting for another line.
// allow(mass-assignment): `seen` is only compared, and never saved.
export mutation release(user: User, edit db: State, id: Text, student_id: Text, seen: Seen<Line>) {
  spec key = (id, student_id)
  spec had = (old db).progress_of(id, student_id)

  // Only the class's own teacher releases a line, and only the one that they were shown.
  claim succeeds
    == (access.is_teacher_of(old db, user, id)
      and access.is_student_of(old db, student_id, id)
      and (old db).boards.row(id)?.stage == :open
      and had.line == seen.value
      and not had.is_complete()
      and every square: Square { had.marks[square] != :waiting })

  // They're left with no line and told so, unless the freed places lead to their own move.
  claim if fails {
    identical(db, old db)
  } else {
    waiting_list.was_moved(old db, db, key, had)
      or (db.progress.row(key) is some(now)
        and now.line is none
        and db.releases.row(key) == seen.value
        and db.waits.row(key) == (old db).waits.row(key)
        and db.notices.row(key) == (old db).notices.row(key))
  }

  // It never costs them an approval, a hand-in, their writing or their feedback.
  claim db.progress_of(id, student_id).marks == had.marks and identical(db.work, (old db).work)

  // The freed places go to the waiting list, and no other classmate is touched.
  claim if succeeds {
    waiting_list.is_served(db, id) and places.new_places_fit(old db, db)
  }

  claim waiting_list.only_moves_others(old db, db, id, student_id)

  // For the rules' proofs.
  claim db.keeps_responses_since(old db)

  board = access.taught_board(db, user, id)
  progress = access.taught_progress(db, user, id, student_id)
  if releasing.obstacle(progress, board.stage == :open) is some(obstacle) {
    fail calls.invalid(obstacle.reason)
  }

  line = progress.line else panic("having no line is an obstacle")
  seen.check_unchanged(
    line,
    message: "They've changed line since you saw it, so nothing was released.",
  )

  db.progress.put((id, student_id), progress.switched_to(none))
  db.releases.put((id, student_id), line)
  waiting_list.serve(edit db, id)
}

// A screen that's out of date doesn't dismiss the message about another line.
// allow(mass-assignment): `seen` is only compared, and never saved.
export mutation dismiss(user: User, edit db: State, id: Text, seen: Seen<Line>) {
  _ = access.assigned_board(db, user, id)
  seen.check_unchanged(db.releases.get((id, user.id)) else return)
  db.releases.remove((id, user.id))
}
