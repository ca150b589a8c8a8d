// What the claims mean by a place, and why a claim, a move or an edit overfills no task. None of
// this runs. `rules.places_suffice` is the rule that it helps to prove.
//
// A student only gains a place by switching to a line that has room, which `a_switch_fits` covers.
// An edit can't set a limit below the places that are taken, which `boards.save` tests.
import ../share/grid { Line, Square }
import ../share/progress { Progress }
import ./state { State }

// The same as `State.places_taken`, but counted from the rows and not their index, which suits a
// proof.
pub spec fn holders(db: State, board_id: Str, square: Square) -> Int {
  rows = db.progress.contents().filter((key, row) => key.0 == board_id and row.holds(square))
  min(rows.size(), 1 << 50)
}

// Whether the line has every place that the student lacks.
pub spec fn has_room(db: State, board_id: Str, student_id: Str, line: Line) -> Bool {
  db.boards.row(board_id) is some(board) and every square: Square {
    if line.has(square)
        and not db.progress_of(board_id, student_id).holds(square)
        and board.plan.tasks[square].places is some(places) {
      holders(db, board_id, square) < places
    }
  }
}

pub spec fn is_within_limit(db: State, board_id: Str, square: Square) -> Bool {
  db.boards.row(board_id) is some(board)
    and if board.plan.tasks[square].places is some(places) {
      holders(db, board_id, square) <= places
    }
}

// Nobody has been given a place that isn't there.
pub spec fn new_places_fit(was: State, db: State) -> Bool {
  every key: (Text, Text) {
    every square: Square {
      if db.progress.row(key)?.holds(square) == true
          and was.progress.row(key)?.holds(square) != true {
        is_within_limit(db, key.0, square)
      }
    }
  }
}

// A switch to a line that has room overfills nothing, whether it's a claim or a move.
pub proof fn a_switch_fits(was: State, db: State, key: (Text, Text), line: Line) {
  spec had = was.progress_of(key.0, key.1)

  require has_room(was, key.0, key.1, line) and identical(db.boards, was.boards)
  require db.progress.row(key) == had.switched_to(line)
  require db.progress.differs_only_at(was.progress, key)

  claim new_places_fit(was, db)
  claim every board_id: Text {
    every square: Square {
      (board_id == key.0 or holders(db, board_id, square) == holders(was, board_id, square))
        and if is_within_limit(was, board_id, square) { is_within_limit(db, board_id, square) }
    }
  }

  prove every board_id: Text {
    every square: Square {
      is_new = board_id == key.0 and line.has(square) and not had.holds(square)
      holders(db, board_id, square) == holders(was, board_id, square)
        or (board_id == key.0
          and holders(db, board_id, square)
            <= holders(was, board_id, square) + if is_new { 1 } else { 0 })
    }
  } by {
    holders_after_put(was, db, key, had.switched_to(line), board_id, square)
  }
}

// Saving one student's progress only adds to the count of a square that they didn't hold.
pub proof fn holders_after_put(
  was: State,
  db: State,
  key: (Text, Text),
  now: Progress,
  board_id: Str,
  square: Square,
) {
  require db.progress.row(key) == now and db.progress.differs_only_at(was.progress, key)

  spec held = key.0 == board_id and was.progress.row(key)?.holds(square) == true
  spec holds = key.0 == board_id and now.holds(square)
  claim if held == holds {
    holders(db, board_id, square) == holders(was, board_id, square)
  } else {
    holders(db, board_id, square) <= holders(was, board_id, square) + if holds { 1 } else { 0 }
  }

  spec before = was.progress.contents().filter((k, row) => k.0 == board_id and row.holds(square))
  spec after = db.progress.contents().filter((k, row) => k.0 == board_id and row.holds(square))
  prove after == if holds { before.with_entry(key, now) } else { before.without(key) }
  prove after.size() == before.size() + (if holds { 1 } else { 0 }) - (if held { 1 } else { 0 })
}
