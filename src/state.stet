// What the server saves, and the rules that it follows. Rows are held in memory, and each change is
// synced to a log on disk before the reply is sent.
import json { Json }
import server/members
import server/private_rows { Private }
import server/saved_state
import server/store
import ../share/grid { Line, Square, square_count }
import ../share/outlook { Outlook, Taken }
import ../share/progress { Progress }
import ../share/task { Plan }
import ./access
import ./places
import ./roles { Role }
import ./rules
import ./work { Work }

// A form shows the message that follows each `where`.
pub type UserName = Text
  where not it.is_blank() and it.char_count() <= 100, "Enter a name of up to 100 characters."

pub type ClassName = Text
  where not it.is_blank() and it.char_count() <= 60, "Enter a name of up to 60 characters."

pub data Class { name: ClassName, teacher_id: Text, code: Text }
pub data ClassIndexes { teacher: store.Index<Text>, code: store.Index<Text> }

pub ClassIndexes is store.Indexes<Text, Class> {
  fn add_keys(edit self, _id: Text, class: Class) {
    @teacher.add(class.teacher_id)
    @code.add_unique(class.code)
  }
}

pub data Enrollment { joined: Moment }
pub data RosterIndexes { student: store.Index<Text> }

pub RosterIndexes is store.Indexes<(Text, Text), Enrollment> {
  fn add_keys(edit self, key: (Text, Text), _enrollment: Enrollment) { @student.add(key.1) }
}

// Students can't see a draft, and can only read a board that's closed.
pub type Stage = draft | open | closed

pub data Board { class_id: Text, plan: Plan, stage: Stage = :draft }
  where stage == :draft or plan.has_text_in_every_name()

pub data BoardIndexes { class: store.Index<Text> }

pub BoardIndexes is store.Indexes<Text, Board> {
  fn add_keys(edit self, _id: Text, board: Board) { @class.add(board.class_id) }
}

// `place` has a key for each board and square where the student holds a place. Counting those keys
// is the only record of how many places are taken.
pub data ProgressIndexes { place: store.Index<(Text, Int)> }

pub ProgressIndexes is store.Indexes<(Text, Text), Progress> {
  fn add_keys(edit self, key: (Text, Text), progress: Progress) {
    claim every place: (Text, Int) {
      @place.has(place)
        == ((old @place).has(place)
          or (place.0 == key.0 and 0 <= place.1 < square_count and progress.holds(place.1)))
    }

    for square in 0..square_count {
      if progress.holds(square) { @place.add((key.0, square)) }
    }
  }
}

// A student's entry on a board's waiting list, which is in order of `turn`. It holds no place.
pub data Wait { line: Line, turn: Int }

pub data WaitIndexes { student: store.Index<Text> }

pub WaitIndexes is store.Indexes<(Text, Text), Wait> {
  fn add_keys(edit self, key: (Text, Text), _wait: Wait) { @student.add(key.1) }
}

// Tells a student how their wait for a line ended, until they dismiss it or wait again.
pub data Notice { line: Line, ending: Ending }
pub type Ending = moved | taken_off | approval_taken_back

// A student is sent the whole row.
pub Notice is Json

pub type State {
  // By user id. Only a teacher is shown email addresses as well.
  pub names: store.Table<Text, UserName> = store.Table(),
  pub classes: store.Table<Text, Class, store.InMemory, ClassIndexes> = store.Table(),
  pub boards: store.Table<Text, Board, store.InMemory, BoardIndexes> = store.Table(),

  // By class and student.
  pub roster: store.Table<(Text, Text), Enrollment, store.InMemory, RosterIndexes> = store.Table(),

  // By board and student.
  pub progress: store.Table<(Text, Text), Progress, store.InMemory, ProgressIndexes> =
    store.Table(),

  // By board, student and square. Each row's owner is its student.
  pub work: store.Table<(Text, Text, Int), Private<Work>> = store.Table(),

  // Both are by board and student.
  pub waits: store.Table<(Text, Text), Wait, store.InMemory, WaitIndexes> = store.Table(),
  pub notices: store.Table<(Text, Text), Notice> = store.Table(),

  // By board and student, the line that they're told was released. This isn't a Notice, since they
  // may have both, and waiting for a line doesn't clear it.
  pub releases: store.Table<(Text, Text), Line> = store.Table(),
}

pub State is store.Tables

// ## Questions about the rows
// The rules and the mutations share these, so only their own claims would notice a mistake in one.

pub fn State.teaches(self, user_id: Str, class_id: Str) -> Bool {
  claim result == (@classes.row(class_id) is some(class) and class.teacher_id == user_id)

  @classes.get(class_id)?.teacher_id == user_id
}

pub fn State.teaches_board(self, user_id: Str, board_id: Str) -> Bool {
  claim result
    == (@boards.row(board_id) is some(saved)
      and @classes.row(saved.class_id)?.teacher_id == user_id)

  @boards.get(board_id) is some(board) and @teaches(user_id, board.class_id)
}

pub fn State.has_student(self, board_id: Str, student_id: Str) -> Bool {
  claim result == access.is_student_of(self, student_id, board_id)

  @boards.get(board_id) is some(board) and @roster.has((board.class_id, student_id))
}

pub fn State.progress_of(self, board_id: Str, student_id: Str) -> Progress {
  claim if @progress.row((board_id, student_id)) is some(saved) {
    result == saved
  } else {
    result.line is none and every square: Square { result.marks[square] == :to_do }
  }

  @progress.get((board_id, student_id)) else Progress {}
}

pub fn State.places_taken(self, board_id: Str, square: Square) -> Int {
  claim result == places.holders(self, board_id, square)
  claim result == min(@progress.rows_with(it => it.place, (board_id, square)).size(), 1 << 50)

  @progress.count_by(it => it.place, (board_id, square))
}

pub fn State.taken(self, board_id: Str) -> Taken {
  claim every square: Square { result[square] == @places_taken(board_id, square) }
  claim every square: Square { result[square] == places.holders(self, board_id, square) }

  var taken = [0; square_count]
  for square in 0..square_count { taken[square] = @places_taken(board_id, square) }
  taken
}

pub fn State.outlook_of(self, board_id: Str, board: Board, student_id: Str) -> Outlook {
  Outlook {
    tasks: board.plan.tasks,
    taken: @taken(board_id),
    progress: @progress_of(board_id, student_id),
  }
}

pub fn State.wanted_line(self, board_id: Str, student_id: Str) -> Line? {
  claim result == @waits.row((board_id, student_id))?.line

  @waits.get((board_id, student_id))?.line
}

// Nothing differs from `was`, apart from this student's progress on this board, and written work.
pub spec fn State.differs_only_for(self, was: State, board_id: Str, student_id: Str) -> Bool {
  identical(self, State { ..was, progress: @progress, work: @work })
    and @progress.differs_only_at(was.progress, (board_id, student_id))
}

pub fn State.class_name(self, class_id: Str) -> Text {
  @classes.get(class_id)?.name else panic("a class isn't deleted while it has boards")
}

// ## The store and its rules

// Every square that's handed in has a response. The rule about responses looks at the rows
// themselves, so its proof needs it spelled out that there is one.
pub spec fn State.has_every_response(self) -> Bool {
  every key: (Text, Text) {
    every square: Square {
      if @progress.row(key) is some(saved) and saved.marks[square].is_handed_in() {
        @work.row((key.0, key.1, square)) is not none
          and not access.saved_work(self, key.0, key.1, square).text.is_blank()
      }
    }
  }
}

pub proof fn a_new_store_has_every_response() { claim State {}.has_every_response() }

// The rule about responses is proved from `has_every_response`, so each change has to keep that.
// If a mutation has claims and ends with the waiting list's moves, the proof needs this among them.
pub spec fn State.keeps_responses_since(self, was: State) -> Bool {
  @hands_in_nothing_since(was) and if was.has_every_response() { @has_every_response() }
}

spec fn State.hands_in_nothing_since(self, was: State) -> Bool {
  every key: (Text, Text) {
    every square: Square {
      if @progress.row(key) is some(now) and now.marks[square].is_handed_in() {
        was.progress.row(key) is some(had) and had.marks[square].is_handed_in()
      }
    }
  }
}

pub const database = saved_state.Database<State>.new()

// Users sign in with an email address that they've shown is theirs. Their session is in a cookie.
pub const store_options: saved_state.Options = saved_state.Options {
  members: members.Options {
    token_transport: :cookie,
    names: :confirmed_emails,
    // This lets one admin remove another who has left.
    top_role: Role.admin.rank(),
  },
}

pub State is saved_state.Stored {
  keeps_members = true
  keeps_jobs = true
  staff_role = Role.teacher.rank()  // The lowest rank for an export that takes `Staff`.

  // This runs after every change, whichever mutation, job or sign-up made it. If a rule is broken,
  // nothing is saved. rules.stet has what each one tests, and state.tests breaks each on purpose.
  fn rules(before: State, after: State, edit tx: saved_state.Tx) {
    // A new table won't compile until it's listed here. Give it a rule too.
    State {
      names,
      classes: _,
      boards: _,
      roster: _,
      progress: _,
      work: _,
      waits: _,
      notices: _,
      releases: _,
    } = after

    is_teacher = tx.role >= Role.teacher.rank()

    only_own_name = names.all_changes(before.names, (member_id, _, _) => member_id == tx.user_id)
    tx.guard_rule("only a teacher can set someone else's name", only_own_name or is_teacher)

    kept_classes = tx.keeps_rule(
      "only a teacher has a class, and only they change it",
      rules.classes_are_their_teachers(before, after, tx.user_id, is_teacher),
    )
    proved require kept_classes

    kept_roster = tx.keeps_rule(
      "a student joins a class by themselves, and only its teacher removes them",
      rules.students_join_by_themselves(before, after, tx.user_id),
    )
    proved require kept_roster

    kept_boards = tx.keeps_rule(
      "only a class's teacher changes its boards",
      rules.boards_are_their_teachers(before, after, tx.user_id),
    )
    proved require kept_boards

    kept_tasks = tx.keeps_rule(
      "a published board keeps its tasks in their squares, until it's closed and deleted",
      rules.published_tasks_stay_put(before, after),
    )
    proved require kept_tasks

    kept_tidy = tx.keeps_rule(
      "a deleted board leaves no work behind, and a deleted class no boards or students",
      rules.deleting_leaves_nothing(before, after),
    )
    proved require kept_tidy

    kept_claims = tx.keeps_rule(
      "only a student of the class takes places and hands in, for themselves, on an open board",
      rules.students_act_for_themselves(before, after, tx.user_id),
    )
    proved require kept_claims

    kept_lines = tx.keeps_rule(
      "until they switch, finish or leave, a student keeps their hand-ins, and their line unless it's released",
      rules.students_keep_their_places(before, after, tx.user_id),
    )
    proved require kept_lines

    kept_turns = tx.keeps_rule(
      "a student joins a waiting list by themselves, at the back, on an open board",
      rules.students_wait_their_turn(before, after, tx.user_id),
    )
    proved require kept_turns

    kept_waits = tx.keeps_rule(
      "only a student, their teacher or a move ends their wait, and they're told if it wasn't them",
      rules.nobody_loses_a_wait_untold(before, after, tx.user_id, tx.role >= Role.admin.rank()),
    )
    proved require kept_waits

    kept_notices = tx.keeps_rule(
      "a notice is of a wait that has just ended, and stays until its student drops it or leaves",
      rules.notices_follow_waits(before, after, tx.user_id),
    )
    proved require kept_notices

    kept_releases = tx.keeps_rule(
      "a student is only told of a real release, and until they dismiss it or have a line",
      rules.messages_follow_releases(before, after, tx.user_id),
    )
    proved require kept_releases

    kept_the_rest = tx.keeps_rule(
      "taking an approval back off a student's line frees that place, and changes nothing else",
      rules.an_approval_off_the_line_goes_alone(before, after),
    )
    proved require kept_the_rest

    kept_finishers = tx.keeps_rule(
      "a student whose board is complete is on a finished line, and holds no unfinished square",
      rules.finishers_hold_nothing_unfinished(before, after),
    )
    proved require kept_finishers

    kept_approvals = tx.keeps_rule(
      "only the teacher gives or takes back an approval, one handed-in square at a time",
      rules.approvals_are_the_teachers(before, after, tx.user_id),
    )
    proved require kept_approvals

    kept_reviews = tx.keeps_rule(
      "only the teacher adds a review, of a response that's handed in, and none is ever changed",
      rules.reviews_are_the_teachers(before, after, tx.user_id),
    )
    proved require kept_reviews

    kept_times = tx.keeps_rule(
      "only a student's handing a square in sets when it was handed in",
      rules.only_handing_in_sets_the_time(before, after, tx.user_id, tx.now),
    )
    proved require kept_times

    // This one's proof rests on what earlier changes have saved, so it has a line of its own.
    has_responses = rules.responses_are_the_students(before, after, tx.user_id)

    tx.guard_rule(
      "a handed-in square has its student's response, which stays as it was handed in",
      has_responses,
    )
    if not tx.skips_proof {
      proved require if before.has_every_response() { has_responses and after.has_every_response() }
    }
  }

  // This is true of all the rows, and a new version tests it on the rows that it starts with.
  fn invariants(before: State, after: State, edit checks: saved_state.Checks) {
    kept_places = checks.keeps_rule(
      "no task has more students than places",
      rules.places_suffice(before, after),
    )
    proved require kept_places

    kept_waiters = checks.keeps_rule(
      "whoever waits is in the class, isn't complete, and has nothing in the pile off that line",
      rules.waiters_may_wait(before, after),
    )
    proved require kept_waiters

    kept_released = checks.keeps_rule(
      "whoever is told of a release has no line, and isn't complete",
      rules.released_students_have_no_line(before, after),
    )
    proved require kept_released

    kept_moving = checks.keeps_rule(
      "on an open board, nobody is left waiting for a line that's open to them",
      rules.waiters_are_blocked(before, after),
    )
    proved require kept_moving
  }
}
