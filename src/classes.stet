// A teacher's classes.
import server/backend { After, Tx, User }
import ./access
import ./join_code
import ./state { Class, State }

pub type ClassName = state.ClassName

pub data ClassSummary { key id: Text, name: ClassName, code: Text }

export query taught(user: User, db: State) -> List<ClassSummary> {
  access.taught_classes(db, user)
    .map(((id, class)) => ClassSummary { id, name: class.name, code: class.code })
}

// A transaction can't draw a random code, so that's done before it.
export mutation start(_user: User, name: ClassName) -> After<NewClass, Text> {
  After(NewClass { name, code: join_code.random() })
}

data NewClass { name: ClassName, code: Text }

NewClass is backend.Change {
  fn save(self, user: User, edit db: State, edit tx: Tx) -> Text {
    access.check_may_teach(user)
    id = tx.new_id()
    db.classes.insert(id, Class { name: @name, teacher_id: user.id, code: @code })
    id
  }
}
