// Each board's list of the students who are waiting for a blocked line.
import calls { Seen }
import server/backend { User }
import ../share/grid { Line, Square }
import ../share/outlook { Outlook }
import ../share/progress { Progress }
import ./access
import ./account
import ./places { a_switch_fits, has_room, holders, is_within_limit, new_places_fit }
import ./state { Board, Ending, State, Wait }

pub type Notice = state.Notice

// The board's waiting students, by id, from the front of the list.
fn in_order(db: State, board_id: Str) -> List<(Text, Wait)> {
  claim every entry in result { db.waits.row((board_id, entry.0)) == entry.1 }
  claim every student_id: Text {
    if db.waits.row((board_id, student_id)) is some(wait) { result.has((student_id, wait)) }
  }

  claim every later in 0..result.size {
    every earlier in 0..later { result[earlier].1.turn <= result[later].1.turn }
  }

  db.waits.all()
    .under(board_id)
    .to_list()
    .map((((_, student_id), wait)) => (student_id, wait))
    .sorted_by(((_, wait)) => wait.turn)
}

// ## What people see

// `needs` has the full tasks that block their line.
pub data Waiter { key id: Text, name: Text, line: Line, needs: List<Square> }

export query waiters(user: User, db: State, id: Text) -> List<Waiter> {
  claim succeeds == access.is_teacher_of(db, user, id)

  board = access.taught_board(db, user, id)
  in_order(db, id).map(((student_id, wait)) => Waiter {
    id: student_id,
    name: account.name_of(db, student_id),
    line: wait.line,
    needs: db.outlook_of(id, board, student_id).blockers(wait.line),
  })
}

// `ahead` is how many earlier students need one of the same full tasks. It never says who.
pub data Position { line: Line, ahead: Int }

pub fn position_of(db: State, user: User, board_id: Str, board: Board) -> Position? {
  own = try db.waits.get((board_id, user.id))
  needs = db.outlook_of(board_id, board, user.id).blockers(own.line)
  ahead = in_order(db, board_id).count(((student_id, wait)) => {
    theirs = db.progress_of(board_id, student_id)
    wait.turn < own.turn and needs.any(square => wait.line.has(square) and not theirs.holds(square))
  })

  Position { line: own.line, ahead }
}

// ## Joining and leaving

// What a move would give up depends on the student's progress, so this is refused if that isn't
// what they saw.
// allow(mass-assignment): `seen` is only compared, and never saved.
export mutation join(user: User, edit db: State, id: Text, line: Line, seen: Seen<Progress>) {
  spec had = (old db).progress_of(id, user.id)
  spec is_repeat = (old db).waits.row((id, user.id))?.line == line
  spec may_join = seen.value == had
    and not had.is_complete()
    and not has_room(old db, id, user.id, line)
    and every square: Square {
      if had.marks[square] == :waiting { line.has(square) }
    }

  claim succeeds == (access.may_work(old db, user, id) and (is_repeat or may_join))
  claim if fails or is_repeat { identical(db, old db) }
  claim if succeeds { db.waits.row((id, user.id))?.line == line }

  // Waiting holds no place, and touches no classmate.
  claim identical(db, State { ..old db, waits: db.waits, notices: db.notices })
  claim db.waits.differs_only_at((old db).waits, (id, user.id))

  board = access.board_to_work_on(db, user, id)
  if db.wanted_line(id, user.id) == line { return }

  now = db.outlook_of(id, board, user.id)
  seen.check_unchanged(
    now.progress,
    message: "Your board has changed since you saw it. Look again before you choose.",
  )

  if now.progress.is_complete() { fail calls.invalid("You've already completed this board.") }
  if now.is_open(line) {
    fail calls.invalid("That line is open to you, so there's no need to wait for it.")
  }

  withdrawn = now.progress.withdrawn_by(line)
  if not withdrawn.is_empty() {
    titles = now.titles(withdrawn).join("” and “")
    fail calls.invalid(
      "You can't wait for that line while your teacher has “{titles}” to review, since moving would take your work off their pile."
    )
  }

  last_turn = db.waits.all().under(id).values().map(wait => wait.turn).max() else 0
  db.waits.put((id, user.id), Wait { line, turn: last_turn + 1 })
  db.notices.remove((id, user.id))
}

// This works on a closed board too.
export mutation leave(user: User, edit db: State, id: Text) {
  claim succeeds
    == (access.may_read(old db, user, id) and (old db).waits.row((id, user.id)) is not none)
  claim if fails { identical(db, old db) } else { db.waits.row((id, user.id)) is none }
  claim db.waits.differs_only_at((old db).waits, (id, user.id))

  _ = access.assigned_board(db, user, id)
  if not db.waits.has((id, user.id)) {
    fail calls.invalid("You aren't on the waiting list any more.")
  }

  db.waits.remove((id, user.id))
}

export mutation take_off(user: User, edit db: State, id: Text, student_id: Text) {
  claim succeeds
    == (access.is_teacher_of(old db, user, id) and (old db).waits.row((id, student_id)) is not none)
  claim if fails { identical(db, old db) } else { db.waits.row((id, student_id)) is none }
  claim if succeeds { db.notices.row((id, student_id))?.ending == :taken_off }
  claim db.waits.differs_only_at((old db).waits, (id, student_id))

  _ = access.taught_board(db, user, id)
  line = db.wanted_line(id, student_id)
    else fail calls.invalid("That student isn't on the waiting list any more.")
  end_and_tell(edit db, id, student_id, line, :taken_off)
}

fn end_and_tell(edit db: State, board_id: Str, student_id: Str, line: Line, ending: Ending) {
  db.waits.remove((board_id, student_id))
  db.notices.put((board_id, student_id), Notice { line, ending })
}

// A screen that's out of date doesn't dismiss a notice that it never showed.
// allow(mass-assignment): `seen` is only compared, and never saved.
export mutation dismiss(user: User, edit db: State, id: Text, seen: Seen<Notice>) {
  _ = access.assigned_board(db, user, id)
  seen.check_unchanged(db.notices.get((id, user.id)) else return)
  db.notices.remove((id, user.id))
}

// ## What other changes do to a wait

// A decision can complete the board, or put a square back in the pile.
pub fn follow_decision(edit db: State, board_id: Str, student_id: Str) {
  line = db.wanted_line(board_id, student_id) else return
  decided = db.progress_of(board_id, student_id)
  if decided.is_complete() {
    db.waits.remove((board_id, student_id))
  } else if not decided.withdrawn_by(line).is_empty() {
    end_and_tell(edit db, board_id, student_id, line, :approval_taken_back)
  }
}

pub fn end_all_waits(edit db: State, student_id: Str) {
  claim identical(db, State { ..old db, waits: db.waits })
  claim every key: (Text, Text) {
    db.waits.row(key) == if key.1 == student_id { none } else { (old db).waits.row(key) }
  }

  keys = db.waits.all_with_key(it => it.student, student_id).keys()
  for done, key in keys {
    invariant every other: (Text, Text) {
      db.waits.row(other) == if keys[..done].has(other) { none } else { (old db).waits.row(other) }
    }

    db.waits.remove(key)
  }
}

// ## Getting the line

// Moves waiting students to their lines, until nobody can be moved. Each mutation that can free or
// add a place ends with this, so that nobody can claim in between.
pub fn serve(edit db: State, board_id: Str) {
  claim is_served(db, board_id)
  claim differs_by_moves(old db, db) and keeps_other_boards(old db, db, board_id)

  board = db.boards.get(board_id) else return
  if board.stage != :open { return }

  // A move may free a place for someone who was passed over, so each search begins at the front.
  loop {
    invariant differs_by_moves(old db, db) and keeps_other_boards(old db, db, board_id)

    move(edit db, board_id, first_movable(db, board_id, board) else return)
  }
}

pub fn serve_each(edit db: State, board_ids: [Text]) {
  claim every board_id in board_ids { is_served(db, board_id) }
  claim differs_by_moves(old db, db)
  claim every key: (Text, Text) { board_ids.has(key.0) or is_untouched(old db, db, key) }

  for done, board_id in board_ids {
    invariant every i in 0..done { is_served(db, board_ids[i]) }
    invariant differs_by_moves(old db, db)
    invariant every key: (Text, Text) { board_ids.has(key.0) or is_untouched(old db, db, key) }

    serve(edit db, board_id)
  }
}

fn first_movable(db: State, board_id: Str, board: Board) -> Text? {
  proved require db.boards.row(board_id) == board and board.stage == :open
  claim if result is some(student_id) {
    is_next(db, board_id, student_id)
  } else {
    is_served(db, board_id)
  }

  newcomer = Outlook { tasks: board.plan.tasks, taken: db.taken(board_id) }
  in_order(db, board_id)
    .first_where(((student_id, wait)) => {
      Outlook { ..newcomer, progress: db.progress_of(board_id, student_id) }.is_open(wait.line)
    })?.0
}

fn move(edit db: State, board_id: Str, student_id: Str) {
  // Nobody gets a place while a student who waited earlier could be moved instead.
  proved require is_next(db, board_id, student_id)
  claim differs_by_moves(old db, db) and keeps_other_boards(old db, db, board_id)

  line = db.wanted_line(board_id, student_id) else panic("they're waiting")
  had = db.progress_of(board_id, student_id)
  if had.is_complete()
      or not had.withdrawn_by(line).is_empty()
      or not db.has_student(board_id, student_id) {
    panic("State.invariants keeps such a student off the list")
  }

  db.progress.put((board_id, student_id), had.switched_to(line))
  db.releases.remove((board_id, student_id))
  end_and_tell(edit db, board_id, student_id, line, :moved)
  proof a_switch_fits(old db, db, (board_id, student_id), line)
  prove was_moved(old db, db, (board_id, student_id), had)
}

// ## What the claims mean

// Whether the student is waiting, on an open board, for a line that has every place they lack.
pub spec fn is_movable(db: State, board_id: Str, student_id: Str) -> Bool {
  db.waits.row((board_id, student_id)) is some(wait)
    and db.boards.row(board_id)?.stage == :open
    and has_room(db, board_id, student_id, wait.line)
}

// They can be moved, and nobody who is ahead of them can.
spec fn is_next(db: State, board_id: Str, student_id: Str) -> Bool {
  is_movable(db, board_id, student_id)
    and db.waits.row((board_id, student_id)) is some(own)
    and every other: Text {
      if db.waits.row((board_id, other)) is some(theirs) and theirs.turn < own.turn {
        not is_movable(db, board_id, other)
      }
    }
}

// The student now has the line that they were waiting for, and every mark that's in `had`.
pub spec fn was_moved(was: State, db: State, key: (Text, Text), had: Progress) -> Bool {
  was.waits.row(key) is some(wait)
    and db.progress.row(key) is some(now)
    and now.line == wait.line
    and now.marks == had.marks
    and not now.is_complete()
    and db.boards.row(key.0)?.stage == :open
    and access.is_student_of(db, key.1, key.0)
    and db.waits.row(key) is none
    and db.notices.row(key) == Notice { line: wait.line, ending: :moved }
    and db.releases.row(key) is none
}

pub spec fn is_untouched_or_moved(was: State, db: State, key: (Text, Text)) -> Bool {
  is_untouched(was, db, key) or was_moved(was, db, key, was.progress_of(key.0, key.1))
}

pub spec fn is_untouched(was: State, db: State, key: (Text, Text)) -> Bool {
  db.progress.row(key) == was.progress.row(key)
    and db.waits.row(key) == was.waits.row(key)
    and db.notices.row(key) == was.notices.row(key)
    and db.releases.row(key) == was.releases.row(key)
}

pub spec fn is_served(db: State, board_id: Str) -> Bool {
  every student_id: Text { not is_movable(db, board_id, student_id) }
}

// All that differs from `was` is moves, and none has overfilled a task.
spec fn differs_by_moves(was: State, db: State) -> Bool {
  identical(db, State {
    ..was,
    progress: db.progress,
    waits: db.waits,
    notices: db.notices,
    releases: db.releases,
  })
    and (every key: (Text, Text) { is_untouched_or_moved(was, db, key) })
    and new_places_fit(was, db)
    and every board_id: Text {
      every square: Square {
        if is_within_limit(was, board_id, square) { is_within_limit(db, board_id, square) }
      }
    }
}

spec fn keeps_other_boards(was: State, db: State, board_id: Str) -> Bool {
  (every key: (Text, Text) { key.0 == board_id or is_untouched(was, db, key) })
    and every other: Text {
      every square: Square {
        other == board_id or holders(db, other, square) == holders(was, other, square)
      }
    }
}

// Nothing differs from `was`, apart from this student's rows for this board, written work, and
// classmates whom the board's list has moved.
pub spec fn only_moves_others(was: State, db: State, board_id: Str, student_id: Str) -> Bool {
  identical(db, State {
    ..was,
    progress: db.progress,
    work: db.work,
    waits: db.waits,
    notices: db.notices,
    releases: db.releases,
  })
    and every key: (Text, Text) {
      is_untouched(was, db, key)
        or (key.0 == board_id and (key.1 == student_id or is_untouched_or_moved(was, db, key)))
    }
}
