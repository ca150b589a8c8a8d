// Who may see and do what. Queries and mutations get their rows from these functions, and don't
// test the user themselves.
import calls
import server/backend { User }
import ./roles { Role }
import ./state { Class, State }

pub fn may_teach(user: User) -> Bool { user.role >= Role.teacher.rank() }

pub fn check_may_teach(user: User) {
  if not may_teach(user) { fail calls.forbidden("Only a teacher can do that.") }
}

// The classes that the user teaches, with their ids.
pub fn taught_classes(db: State, user: User) -> List<(Text, Class)> {
  if not may_teach(user) { return [] }
  db.classes.all_with_key(it => it.teacher, user.id).to_list()
}
