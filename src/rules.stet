// The tests behind `State.rules`. Each is given the data as it was before a change and as it is
// after, and is true if the change is allowed.
import ./state { State }

pub fn classes_are_their_teachers(
  before: State,
  after: State,
  user_id: Str,
  is_teacher: Bool,
) -> Bool {
  after.classes.all_old_rows(before.classes, class => class.teacher_id == user_id)
    and after.classes.all_new_values(
      before.classes,
      class => class.teacher_id,
      id => id == user_id and is_teacher,
    )
}

pub fn students_join_by_themselves(before: State, after: State, user_id: Str) -> Bool {
  after.roster.all_changes(before.roster, ((class_id, student_id), _, joined) => {
    if joined is none { return before.teaches(user_id, class_id) }
    student_id == user_id and not after.teaches(student_id, class_id)
  })
}

pub fn boards_are_their_teachers(before: State, after: State, user_id: Str) -> Bool {
  after.boards.all_old_rows(before.boards, board => before.teaches(user_id, board.class_id))
    and after.boards.all_new_values(
      before.boards,
      board => board.class_id,
      id => after.teaches(user_id, id),
    )
}

pub fn published_tasks_stay_put(before: State, after: State) -> Bool {
  after.boards.all_changes(before.boards, (_, old_board, new_board) => {
    was = old_board else return true
    now = new_board else return was.stage != :open
    was.stage == :draft
      or (now.stage != :draft
        and now.class_id == was.class_id
        and now.plan.has_same_order(was.plan))
  })
}
