// What the scenes share.
import calls { ExportCall }
import server/scenarios { TestClient }
import ./account { joined }
import ./classes
import ./people { invited }

pub data Classroom { teacher: TestClient, id: Text, code: Text }

pub fn Classroom.new(teacher_name: Str = "Rivera") -> Classroom {
  (teacher, _) = invited(teacher_name, :teacher)
  id = teacher.send(Server.classes.start("Science 7B"))
  Classroom { code: teacher.send(Server.classes.details(id)).code, teacher, id }
}

// Has someone create an account and join the class.
pub fn Classroom.student(self, name: Str) -> TestClient {
  student = joined(name)
  student.send(Server.classes.join(@code))
  student
}

pub fn Classroom.id_of(self, name: Str) -> Text {
  students = @teacher.send(Server.classes.details(@id)).students
  students.first_where(student => student.name == name)?.id else panic("they aren't in the class")
}

// Returns what the person is told when this call is refused, or "accepted".
pub fn refusal<T: Owned>(person: TestClient, call: ExportCall<T>) -> Text {
  _ = person.send(call) catch error { return error.message }
  "accepted"
}
