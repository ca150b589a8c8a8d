// What a teacher puts on a board. A form shows the message that follows each `where`.
import ./blank { looks_blank }
import ./grid { Square, square_count }

pub type BoardTitle = Text
  where not it.is_blank() and it.char_count() <= 80, "Enter a title of up to 80 characters."

// This may be blank until the board is published.
pub type TaskTitle = Text where it.char_count() <= 60, "Keep the name to 60 characters."

pub type Instructions = Text where it.char_count() <= 1_000, "Keep this to 1,000 characters."
pub type Minutes = Int where 1 <= it <= 600, "Enter from 1 to 600 minutes."
pub type Places = Int where 1 <= it <= 999, "Enter from 1 to 999 places, or leave it blank."
pub type Needs = Text where it.char_count() <= 60, "Keep this to 60 characters."

pub table Kind  | label: Str {
  writing       | "Write"
  reading       | "Read"
  solving       | "Solve"
  making        | "Make"
  investigating | "Investigate"
  presenting    | "Present"
}

pub data Task {
  key id: Int,  // This follows the task when it's moved to another square.
  title: TaskTitle = "",
  instructions: Instructions = "",
  kind: Kind = :writing,
  minutes: Minutes = 20,
  places: Places? = none,  // With none, any number of students may do it.
  needs: Needs = "",       // the materials or the class time that it takes
}

pub type Tasks = List<Task> where it.size == square_count, "A board has nine tasks."

pub fn titles_of(tasks: Tasks, squares: [Square]) -> List<Text> {
  squares.map(square => Text(tasks[square].title))
}

// All of a board that its teacher writes.
pub data Plan {
  title: BoardTitle,
  introduction: Instructions = "",
  due: Moment? = none,
  tasks: Tasks,
}

pub fn Plan.blank(title: BoardTitle) -> Plan {
  Plan { title, tasks: List.filled_by(square_count, id => Task { id }) }
}

// Publishing a draft takes a name with something to see on every square.
pub fn Plan.is_ready_to_publish(self) -> Bool { not @tasks.any(task => looks_blank(task.title)) }

// What's true of every published board that's saved. It asks less, since an earlier version
// published names with nothing to see.
pub fn Plan.has_text_in_every_name(self) -> Bool { @tasks.all(task => not task.title.is_blank()) }

pub fn Plan.has_same_order(self, other: Plan) -> Bool {
  grid.squares.all(square => @tasks[square].id == other.tasks[square].id)
}

// Puts a task just before another, or last.
pub fn Plan.move_task(edit self, id: Int, before: Int?) {
  var tasks: List<Task> = @tasks
  moved = tasks.remove(tasks.find_where(task => task.id == id) else return)
  tasks.insert(tasks.find_where(task => task.id == before) else tasks.size, moved)
  @tasks = tasks
}

pub fn Task.has_room_for(self, students: Int) -> Bool {
  claim result == (@places is none or (@places is some(limit) and students <= limit))

  students <= (@places else students)
}
