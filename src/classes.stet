// Classes, and who is in them.
import calls { Edit }
import server/backend { After, Request, Tx, User }
import ../share/grid { Square }
import ./access
import ./account
import ./join_code
import ./names
import ./state { Class, Enrollment, State, database }
import ./waiting_list

pub type ClassName = state.ClassName
pub type TypedCode = Text where it.size <= 40, "That's too long to be a class code."

pub data ClassSummary { key id: Text, name: ClassName }
pub data Student { key id: Text, name: Text }
pub data ClassDetails { name: ClassName, code: Text, students: List<Student> }

export query details(user: User, db: State, id: Text) -> ClassDetails {
  class = access.taught_class(db, user, id)
  ClassDetails { name: class.name, code: class.code, students: students_in(db, id) }
}

pub fn students_in(db: State, class_id: Str) -> List<Student> {
  db.roster.all()
    .under(class_id)
    .keys()
    .map(((_, id)) => Student { id, name: account.name_of(db, id) })
}

pub data Account { email: Text, is_disabled: Bool }
pub type Accounts = Map<Text, Account>  // by student

// A query that takes `db` can't read accounts, and one that doesn't is only brought up to date
// every two seconds. So accounts have queries of their own, and the rest of a screen changes at
// once.
export query accounts(user: User, request: Request, id: Text) -> Accounts {
  accounts_of(database.read(request, db => {
    _ = access.taught_class(db, user, id)
    students_in(db, id)
  }))
}

pub fn accounts_of(students: [Student]) -> Accounts {
  everyone = database.members()
  Map.of(students, student => {
    member = everyone.get(student.id) else panic("an account that has been used is never removed")
    (student.id, Account { email: member.name, is_disabled: member.disabled })
  })
}

export query taught(user: User, db: State) -> List<ClassSummary> {
  access.taught_classes(db, user).map(((id, class)) => ClassSummary { id, name: class.name })
}

// A transaction can't draw a random code, so that's done before it.
export mutation start(_user: User, name: ClassName) -> After<NewClass, Text> {
  names.check<ClassName>(name, field: "name")
  After(NewClass { name, code: join_code.random() })
}

data NewClass { name: ClassName, code: Text }

NewClass is backend.Change {
  fn save(self, user: User, edit db: State, edit tx: Tx) -> Text {
    access.check_may_teach(user)
    id = tx.new_id()
    db.classes.insert(id, Class { name: @name, teacher_id: user.id, code: @code })
    id
  }
}

export mutation change_code(_user: User, id: Text) -> After<NewCode, ()> {
  After(NewCode { class_id: id, code: join_code.random() })
}

data NewCode { class_id: Text, code: Text }

NewCode is backend.Change {
  fn save(self, user: User, edit db: State, edit _tx: Tx) {
    class = access.taught_class(db, user, @class_id)
    db.classes.put(@class_id, Class { ..class, code: @code })
  }
}

export mutation rename(user: User, edit db: State, id: Text, change: Edit<ClassName>) -> ClassName {
  class = access.taught_class(db, user, id)
  name = change.over(class.name)
  names.check<ClassName>(name)
  db.classes.put(id, Class { ..class, name })
  name
}

export mutation delete(user: User, edit db: State, id: Text) {
  _ = access.taught_class(db, user, id)
  if db.boards.count_by(it => it.class, id) > 0 {
    fail calls.invalid("This class still has boards. Delete those first.")
  }

  _ = db.roster.remove_range(:under(id))
  db.classes.remove(id)
}

export mutation join(user: User, edit db: State, edit tx: Tx, code: TypedCode) {
  key = (access.class_to_join(db, user, code), user.id)
  if not db.roster.has(key) { db.roster.insert(key, Enrollment { joined: tx.now }) }
}

// How many of a student's squares removing them would take out of the teacher's piles.
export query squares_in_piles(user: User, db: State, id: Text, student_id: Text) -> Int {
  _ = access.taught_class(db, user, id)
  db.boards
    .all_with_key(it => it.class, id)
    .keys()
    .sum(board_id => db.progress_of(board_id, student_id).count_on_line(:waiting))
}

spec fn holds_only_approved(db: State, board_id: Str, student_id: Str) -> Bool {
  left = db.progress.row((board_id, student_id)) else return true
  every square: Square { left.holds(square) == left.is_approved(square) }
}

// This frees the student's unfinished squares, and ends their waits. Their work stays, in case they
// join again.
export mutation remove_student(user: User, edit db: State, id: Text, student_id: Text) {
  claim succeeds == (access.may_teach(user) and (old db).teaches(user.id, id))
  claim every board_id: Text {
    if succeeds and db.boards.row(board_id)?.class_id == id {
      not access.is_student_of(db, student_id, board_id)
        and holds_only_approved(db, board_id, student_id)
    }
  }

  // The rules let a teacher remove anyone, so they wouldn't notice if a classmate went too.
  claim db.roster.differs_only_at((old db).roster, (id, student_id))

  // The places that they free go to the waiting lists of the class's boards.
  claim every board_id: Text {
    if succeeds and db.boards.row(board_id)?.class_id == id { waiting_list.is_served(db, board_id) }
  }

  // It touches no other class, no board's tasks and no writing.
  claim every key: (Text, Text) {
    waiting_list.is_untouched(old db, db, key)
      or (succeeds and db.boards.row(key.0)?.class_id == id)
  }

  claim identical(db.boards, (old db).boards) and identical(db.work, (old db).work)

  // For the rules' proofs, which need to know that no wait or hand-in is added.
  claim db.keeps_responses_since(old db)
  claim every key: (Text, Text) {
    db.waits.row(key) is none or db.waits.row(key) == (old db).waits.row(key)
  }

  _ = access.taught_class(db, user, id)
  db.roster.remove((id, student_id))
  board_ids = db.boards.all_with_key(it => it.class, id).keys()
  for done, board_id in board_ids {
    invariant every key: (Text, Text) {
      if key.1 == student_id and board_ids[..done].has(key.0) {
        has_left(old db, db, key)
      } else {
        waiting_list.is_untouched(old db, db, key)
      }
    }

    db.waits.remove((board_id, student_id))
    db.notices.remove((board_id, student_id))
    progress = db.progress.get((board_id, student_id)) else continue
    db.progress.put((board_id, student_id), progress.leaving())
  }

  waiting_list.serve_each(edit db, board_ids)
}

// What a removal does to its student's rows for one board.
spec fn has_left(was: State, db: State, key: (Text, Text)) -> Bool {
  db.progress.row(key) == was.progress.row(key)?.leaving()
    and db.waits.row(key) is none
    and db.notices.row(key) is none
    and db.releases.row(key) == was.releases.row(key)
}
