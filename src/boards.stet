// Making boards, publishing them and closing them.
import calls { Edit, Seen }
import server/backend { Tx, User }
import ../share/blank { looks_blank }
import ../share/grid { Square, square_count }
import ../share/outlook { Taken }
import ../share/task { BoardTitle, Plan }
import ./access
import ./example_board
import ./names
import ./places
import ./state { Board, State }
import ./waiting_list

pub type Stage = state.Stage

// A board as its teacher sees it.
pub data Overview {
  id: Text,
  class_name: Text,
  class_size: Int,
  plan: Plan,
  stage: Stage,
  taken: Taken,
}

export query overview(user: User, db: State, id: Text) -> Overview {
  claim succeeds == access.is_teacher_of(db, user, id)

  // The page works out the teacher's warnings from these.
  claim if succeeds {
    db.boards.row(id) is some(saved)
      and result.plan == saved.plan
      and result.class_size == db.roster.count_under(saved.class_id)
      and every square: Square { result.taken[square] == db.places_taken(id, square) }
  }

  board = access.taught_board(db, user, id)
  Overview {
    id,
    class_name: db.class_name(board.class_id),
    class_size: db.roster.count_under(board.class_id),
    plan: board.plan,
    stage: board.stage,
    taken: db.taken(id),
  }
}

pub type Template = blank | example

export mutation create(
  user: User,
  edit db: State,
  edit tx: Tx,
  class_id: Text,
  title: BoardTitle,
  template: Template,
) -> Text {
  _ = access.taught_class(db, user, class_id)
  names.check<BoardTitle>(title, field: "title")
  plan = match template {
    :blank => Plan.blank(title)
    :example => example_board.plan(title)
  }

  add_draft(edit db, edit tx, class_id, plan)
}

// The copy is a draft, with places of its own and no due date.
export mutation copy_to(user: User, edit db: State, edit tx: Tx, id: Text, class_id: Text) -> Text {
  original = access.taught_board(db, user, id)
  _ = access.taught_class(db, user, class_id)
  add_draft(edit db, edit tx, class_id, Plan { ..original.plan, due: none })
}

fn add_draft(edit db: State, edit tx: Tx, class_id: Str, plan: Plan) -> Text {
  id = tx.new_id()
  if db.boards.has(id) { panic("a new id isn't in use") }
  save(edit db, id, Board { class_id, plan })
  id
}

export mutation update(user: User, edit db: State, id: Text, change: Edit<Plan>) -> Plan {
  // The rule about places goes by the saved limits, so it wouldn't notice if one were dropped here.
  claim if succeeds {
    (old db).boards.row(id) is some(was)
      and result == change.over(was.plan)
      and db.boards.row(id) is some(now)
      and now.plan == result
      and now.stage == was.stage
  }

  // Any places that it adds go to the waiting list.
  claim if succeeds {
    waiting_list.is_served(db, id)
      and places.new_places_fit(old db, db)
      and every square: Square { places.is_within_limit(db, id, square) }
  }

  // It touches no other board, no writing, and no student whom the list doesn't move.
  claim every key: (Text, Text) {
    waiting_list.is_untouched(old db, db, key)
      or (key.0 == id and waiting_list.is_untouched_or_moved(old db, db, key))
  }

  claim identical(db.work, (old db).work) and db.boards.differs_only_at((old db).boards, id)

  // For the rules' proofs.
  claim db.keeps_responses_since(old db)

  board = access.taught_board(db, user, id)
  plan = change.over(board.plan)
  if not plan.has_same_order(board.plan) {
    fail calls.invalid("Tasks can't change squares in an edit.")
  }

  check_new_names(board, plan)
  save(edit db, id, Board { ..board, plan })
  waiting_list.serve(edit db, id)
  plan
}

// Only what's changed is tested, so that an older title or name doesn't hold up an edit.
fn check_new_names(board: Board, plan: Plan) {
  claim if succeeds { board.stage == :draft or plan.has_text_in_every_name() }

  if plan.title != board.plan.title { names.check<BoardTitle>(plan.title, field: "title") }
  if board.stage == :draft { return }
  for square in 0..square_count {
    name = plan.tasks[square].title
    if name != board.plan.tasks[square].title and looks_blank(name) {
      fail calls.invalid("Every task on a published board needs a name.")
    }
  }
}

// Saves a board's tasks, unless a limit would take a place from a student who has one.
fn save(edit db: State, id: Str, board: Board) {
  for square in 0..square_count {
    (limited, taken) = (board.plan.tasks[square], db.places_taken(id, square))
    if not limited.has_room_for(taken) {
      fail calls.invalid(
        "{taken} students already have a place on “{limited.title}”, so it needs at least {taken}."
      )
    }
  }

  db.boards.put(id, board)
}

export mutation move_task(user: User, edit db: State, id: Text, task_id: Int, before: Int?) {
  var board = access.taught_board(db, user, id)
  if board.stage != :draft {
    fail calls.invalid("Tasks can't move once a board is published.")
  }

  board.plan.move_task(task_id, before)
  save(edit db, id, board)
}

// Publishes a draft, or reopens a board that was closed.
export mutation open(user: User, edit db: State, id: Text) {
  board = access.taught_board(db, user, id)
  if board.stage == :draft and not board.plan.is_ready_to_publish() {
    fail calls.invalid("Name all nine tasks before you publish the board.")
  }

  db.boards.put(id, Board { ..board, stage: :open })
  waiting_list.serve(edit db, id)
}

export mutation close(user: User, edit db: State, id: Text) {
  board = access.taught_board(db, user, id)
  if board.stage == :draft { fail calls.invalid("This board hasn't been published yet.") }
  db.boards.put(id, Board { ..board, stage: :closed })
}

// A teacher who thinks that they're deleting a draft mustn't delete their students' work.
export mutation delete(user: User, edit db: State, id: Text, seen: Seen<Stage>) {
  // The rules let a teacher delete any of their closed boards, with all of its work.
  claim db.boards.differs_only_at((old db).boards, id)

  board = access.taught_board(db, user, id)
  if board.stage == :open { fail calls.invalid("Close this board before you delete it.") }
  seen.check_unchanged(board.stage)
  _ = db.work.remove_range(:under(id))
  _ = db.progress.remove_range(:under(id))
  _ = db.waits.remove_range(:under(id))
  _ = db.notices.remove_range(:under(id))
  _ = db.releases.remove_range(:under(id))
  db.boards.remove(id)
}
