// What each person's first screen lists.
import server/backend { User }
import ../share/grid { Square }
import ../share/outlook { Outlook }
import ../share/task { Kind }
import ./access
import ./account
import ./boards { Stage }
import ./homework { Homework }
import ./state { Board, State }

pub data TaughtClass { key id: Text, name: Text, code: Text, size: Int, boards: List<TaughtBoard> }

pub data TaughtBoard {
  key id: Text,
  title: Text,
  stage: Stage,
  due: Moment?,
  complete: Int,  // students
  waiting: Int,   // squares in the pile
  kinds: List<Kind>,
  full: List<Square>,
  blocked_lines: Int,
}

// Each class's newest board comes first.
export query teaching(user: User, db: State) -> List<TaughtClass> {
  access.taught_classes(db, user).map(((id, class)) => TaughtClass {
    id,
    name: class.name,
    code: class.code,
    size: db.roster.count_under(id),
    boards: db.boards
      .all_with_key(it => it.class, id)
      .reversed()
      .map(row => summarize(db, row.key(), row.value())),
  })
}

fn summarize(db: State, id: Text, board: Board) -> TaughtBoard {
  students = db.roster.all()
    .under(board.class_id)
    .keys()
    .map(((_, student_id)) => db.progress_of(id, student_id))
  newcomer = Outlook { tasks: board.plan.tasks, taken: db.taken(id) }
  TaughtBoard {
    id,
    title: board.plan.title,
    stage: board.stage,
    due: board.plan.due,
    complete: students.count(progress => progress.is_complete()),
    waiting: students.sum(progress => progress.count_on_line(:waiting)),
    kinds: board.plan.tasks.map(it => it.kind),
    full: newcomer.full_squares(),
    blocked_lines: newcomer.blocked_lines().size,
  }
}

pub data JoinedClass { key id: Text, name: Text, teacher: Text }
pub data Learning { classes: List<JoinedClass> = [], boards: List<Homework> = [] }

// The board that's due soonest comes first, and those with no due date come last.
export query learning(user: User, db: State) -> Learning {
  var mine = Learning {}
  for (id, class) in access.joined_classes(db, user) {
    mine.classes.push(JoinedClass {
      id,
      name: class.name,
      teacher: account.name_of(db, class.teacher_id),
    })

    for (board_id, board) in db.boards.all_with_key(it => it.class, id).to_list() {
      if access.is_assigned(db, user, board) {
        mine.boards.push(Homework(db, user, board_id, board))
      }
    }
  }

  mine.boards.sort_by(it => (it.plan.due is none, it.plan.due else Moment.epoch()))
  mine
}
