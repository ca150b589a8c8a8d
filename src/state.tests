// These tests break each rule on purpose. The mutations never do, so nothing else would notice if a
// rule were weakened or removed.
import ../share/grid { Line }
import ../share/progress { Mark, with_approved }
import ../share/task { Task }
import ./work { Review }

// Rivera teaches science to Ann and Bo, and has one open board. Okafor is another teacher.
fn school() -> State {
  var saved = State {}
  saved.classes.insert("science", Class { name: "Science", teacher_id: "rivera", code: "A" })
  for student in ["ann", "bo"] { enroll(edit saved, student) }
  saved.boards.insert("pond", pond())
  saved
}

// Its center has one place.
fn pond() -> Board {
  tasks =
    List.filled_by(9, id => Task { id, title: "Task {id}", places: if id == 4 { 1 } else { none } })
  Board { class_id: "science", plan: Plan { title: "Pond", tasks }, stage: :open }
}

fn enroll(edit saved: State, student: Str) {
  saved.roster.put(("science", student), Enrollment { joined: Moment.epoch() })
}

fn delete_class(edit saved: State) {
  _ = saved.roster.remove_range(:under("science"))
  saved.classes.remove("science")
}

fn set_stage(edit saved: State, stage: Stage) {
  saved.boards.put("pond", Board { ..pond(), stage })
}

// Every change here is made at this time.
const noon = Moment.epoch() + 12h

fn State.allows(self, user_id: Str, make_edit: fn(edit State)) -> Bool {
  role = if user_id == "rivera" or user_id == "okafor" { Role.teacher } else { Role.student }
  var after = copy self, tx = saved_state.fake_tx(user_id, noon, role.rank())
  make_edit(edit after)
  saved_state.run_rules(self, after, edit tx)
  tx.broken_rule is none
}

// Returns those of the two teachers, two students and a stranger who may make this edit.
fn State.who_may(self, make_edit: fn(edit State)) -> Text {
  ["rivera", "okafor", "ann", "bo", "mal"].filter(id => @allows(id, make_edit)).join(" ")
}

test "only a teacher can set someone else's name" {
  expect school().who_may(db => db.names.put("ann", "Ann")) == "rivera okafor ann"
}

test "only a teacher has a class, and only they change it" {
  art = Class { name: "Art", teacher_id: "okafor", code: "B" }
  expect school().who_may(db => db.classes.put("art", art)) == "okafor"
  expect school().who_may(db => db.classes.put("art", Class { ..art, teacher_id: "ann" })) == ""
  expect school().who_may(db => db.classes.put("science", art)) == ""
  var emptied = school()
  emptied.boards.remove("pond")
  expect emptied.who_may(db => delete_class(edit db)) == "rivera"
}

test "a student joins a class by themselves, and only its teacher removes them" {
  expect school().who_may(db => enroll(edit db, "mal")) == "mal"
  expect school().who_may(db => enroll(edit db, "rivera")) == ""
  expect school().who_may(db => db.roster.remove(("science", "ann"))) == "rivera"
}

test "only a class's teacher changes its boards" {
  expect school().who_may(db => db.boards.put("another", pond())) == "rivera"
  expect school().who_may(db => set_stage(edit db, :closed)) == "rivera"
}

test "a published board keeps its tasks in their squares, until it's closed and deleted" {
  var saved = school(), shuffled = pond()
  shuffled.plan.tasks.swap(0, 8)
  expect saved.who_may(db => db.boards.put("pond", shuffled)) == ""
  expect saved.who_may(db => set_stage(edit db, :draft)) == ""
  expect saved.who_may(db => db.boards.remove("pond")) == ""
  set_stage(edit saved, :closed)
  expect saved.who_may(db => db.boards.remove("pond")) == "rivera"
}

// ## Places and work

fn put_on(edit saved: State, student: Str, line: Line?) {
  saved.progress.put(("pond", student), saved.progress_of("pond", student).switched_to(line))
}

fn mark_anns(edit saved: State, square: Square, mark: Mark) {
  saved.progress.put(("pond", "ann"), saved.progress_of("pond", "ann").marked(square, mark))
}

fn write_anns(edit saved: State, square: Square, text: work.Response, owner: Str = "ann") {
  saved.work.put(("pond", "ann", square), Private(owner, Work { text }))
}

// Ann has the middle row and has written all of it, but has only handed in squares 3 and 4.
fn under_way() -> State {
  var saved = school()
  put_on(edit saved, "ann", :middle_row)
  for square in 3..=5 { write_anns(edit saved, square, "Frogs") }
  for square in 3..=4 { mark_anns(edit saved, square, :waiting) }
  saved
}

test "only a student of the class takes places and hands in, for themselves, on an open board" {
  var saved = under_way()
  expect saved.who_may(db => put_on(edit db, "bo", :top_row)) == "bo"
  expect saved.who_may(db => put_on(edit db, "mal", :top_row)) == ""
  expect saved.who_may(db => mark_anns(edit db, 5, :waiting)) == "ann"
  set_stage(edit saved, each(:draft, :closed))
  expect saved.who_may(db => put_on(edit db, "bo", :top_row)) == ""
}

test "until they switch, finish or leave, a student keeps their hand-ins, and their line unless it's released" {
  var saved = under_way()
  expect saved.who_may(db => put_on(edit db, "ann", none)) == "ann"
  expect saved.who_may(db => mark_anns(edit db, 3, :to_do)) == "ann"
  expect saved.allows("rivera", db => mark_anns(edit db, 3, :sent_back))
  for leaver in ["ann", "bo"] {
    may_free_anns = saved.allows("rivera", db => {
      db.roster.remove(("science", leaver))
      put_on(edit db, "ann", none)
    })

    expect may_free_anns == (leaver == "ann")
  }

  // With the top corners approved, and the bottom right, only the center finishes a line.
  for square in [0, 2, 8] { write_anns(edit saved, square, "Frogs") }
  nearly = with_approved(:middle_row, [0, 2, 8]).marked(3, :waiting).marked(4, :waiting)
  saved.progress.put(("pond", "ann"), nearly)
  expect saved.who_may(db => db.progress.put(("pond", "ann"), nearly.decided(4, :approved)))
    == "rivera"
  expect saved.who_may(
    db => db.progress.put(("pond", "ann"), nearly.decided(3, :approved).leaving())
  ) == ""
}

fn release_anns(edit saved: State, told: Line = :middle_row) {
  put_on(edit saved, "ann", none)
  saved.releases.put(("pond", "ann"), told)
}

test "only the teacher releases a line, on an open board, and it costs no hand-in or approval" {
  var saved = under_way()
  expect saved.who_may(db => release_anns(edit db)) == ""
  mark_anns(edit saved, 3, :sent_back)
  mark_anns(edit saved, 4, :approved)
  expect saved.who_may(db => release_anns(edit db)) == "rivera"
  expect saved.who_may(db => {
    mark_anns(edit db, 4, :to_do)
    release_anns(edit db)
  }) == ""

  var closed = copy saved
  set_stage(edit closed, :closed)
  expect closed.who_may(db => release_anns(edit db)) == ""
  saved.progress.put(("pond", "ann"), with_approved(:middle_row, [3, 4, 5]))
  expect saved.who_may(db => release_anns(edit db)) == ""
}

test "a student is only told of a real release, and until they dismiss it or have a line" {
  var saved = school()
  expect saved.who_may(db => release_anns(edit db)) == ""
  put_on(edit saved, "ann", :middle_row)
  expect saved.who_may(db => put_on(edit db, "ann", none)) == "ann"
  expect saved.who_may(db => release_anns(edit db, told: :top_row)) == ""
  expect saved.who_may(db => db.releases.put(("pond", "ann"), :middle_row)) == ""

  release_anns(edit saved)
  expect saved.who_may(db => db.releases.remove(("pond", "ann"))) == "ann"
  expect saved.who_may(db => put_on(edit db, "ann", :top_row)) == ""
  expect saved.who_may(db => {
    put_on(edit db, "ann", :top_row)
    db.releases.remove(("pond", "ann"))
  }) == "ann"
}

test "taking an approval back off a student's line frees that place, and changes nothing else" {
  var saved = school()
  for square in 0..9 { write_anns(edit saved, square, "Frogs") }
  saved.progress.put(("pond", "ann"), with_approved(:bottom_row, [0, 1, 6]))
  expect saved.who_may_give_ann(with_approved(:bottom_row, [1, 6])) == "rivera"
  expect saved.who_may_give_ann(with_approved(:bottom_row, [6])) == ""
  expect saved.who_may_give_ann(with_approved(:bottom_row, [1, 6]).marked(7, :sent_back)) == ""
  sent_back = with_approved(:top_row, [1, 6]).marked(0, :sent_back).switched_to(:bottom_row)
  expect saved.who_may_give_ann(sent_back) == ""

  // She has finished two lines, and stays on her own.
  saved.progress.put(("pond", "ann"), with_approved(:bottom_row, [0, 2, 5, 6, 7, 8]))
  expect saved.who_may_give_ann(with_approved(:bottom_row, [2, 5, 6, 7, 8])) == "rivera"
  expect saved.who_may_give_ann(with_approved(:right_column, [2, 5, 6, 7, 8])) == ""

  // An earlier version left her complete by the top row, but on the right column.
  saved.progress.put(("pond", "ann"), with_approved(:right_column, [0, 1, 2, 3]))
  expect saved.who_may_give_ann(with_approved(:right_column, [0, 1, 2])) == "rivera"
  expect saved.who_may_give_ann(with_approved(:right_column, [1, 2, 3])) == ""
}

fn State.who_may_give_ann(self, progress: Progress) -> Text {
  @who_may(db => db.progress.put(("pond", "ann"), progress))
}

test "a student whose board is complete is on a finished line, and holds no unfinished square" {
  var saved = school()
  for square in [0, 1, 2, 5, 8] { write_anns(edit saved, square, "Frogs") }
  saved.progress.put(("pond", "ann"), with_approved(:right_column, [0, 1]).marked(2, :waiting))
  expect saved.who_may(db => mark_anns(edit db, 2, :approved)) == ""

  saved.progress.put(("pond", "ann"), with_approved(:right_column, [0, 1, 2, 5, 8]))
  expect saved.who_may(db => mark_anns(edit db, 5, :waiting)) == ""
  expect saved.who_may(db => mark_anns(edit db, 2, :waiting)) == "rivera"

  // A row that was saved before this rule isn't frozen by it.
  mark_anns(edit saved, 5, :sent_back)
  expect saved.who_may(db => mark_anns(edit db, 5, :waiting)) == "ann"
}

test "only the teacher gives or takes back an approval, one handed-in square at a time" {
  var saved = under_way()
  expect saved.who_may(db => mark_anns(edit db, 3, :approved)) == "rivera"
  expect saved.who_may(db => mark_anns(edit db, 5, :approved)) == ""
  expect saved.who_may(db => db.progress.put(("pond", "ann"), with_approved(:middle_row, [3, 4])))
    == ""

  mark_anns(edit saved, 3, :approved)
  expect saved.who_may(db => mark_anns(edit db, 3, :waiting)) == "rivera"
  expect saved.who_may(db => db.progress.put(("pond", "ann"), Progress { line: :top_row })) == ""
  expect saved.who_may(db => db.progress.remove(("pond", "ann"))) == ""
}

test "a handed-in square has its student's response, which stays as it was handed in" {
  var saved = under_way()
  expect saved.who_may(db => write_anns(edit db, 5, "Newts")) == "ann"
  expect saved.who_may(db => write_anns(edit db, 5, "Newts", owner: "bo")) == ""
  expect saved.who_may(db => write_anns(edit db, 4, "Newts")) == ""
  expect saved.who_may(db => db.work.remove(("pond", "ann", 4))) == ""
  write_anns(edit saved, 5, " ")
  expect saved.who_may(db => mark_anns(edit db, 5, :waiting)) == ""
}

fn review_anns(edit saved: State, square: Square, reviews: [Review]) {
  saved.work.put(("pond", "ann", square), Private("ann", Work { text: "Frogs", reviews }))
}

test "only the teacher adds a review, of a response that's handed in, and none is ever changed" {
  var saved = under_way()
  first = Review {
    verdict: :sent_back,
    comment: "Say more.",
    response: "Frogs",
    at: Moment.epoch(),
  }

  second = Review { ..first, verdict: :approved }
  expect saved.who_may(db => review_anns(edit db, 4, [first])) == "rivera"
  expect saved.who_may(db => review_anns(edit db, 5, [first])) == ""
  expect saved.who_may(db => review_anns(edit db, 4, [Review { ..first, response: "Newts" }])) == ""

  review_anns(edit saved, 4, [first])
  expect saved.who_may(db => review_anns(edit db, 4, [first, second])) == "rivera"
  expect saved.who_may(db => review_anns(edit db, 4, [second, second])) == ""
  expect saved.who_may(db => review_anns(edit db, 4, [second])) == ""
  expect saved.who_may(db => review_anns(edit db, 4, [])) == ""
}

fn save_anns(edit saved: State, square: Square, hers: Work) {
  saved.work.put(("pond", "ann", square), Private("ann", hers))
}

test "nobody clears or moves the time of a hand-in, wherever the square stands" {
  var saved = under_way()
  late = Work { text: "Frogs", handed_in: noon - 1h, first_try: noon - 1h }
  save_anns(edit saved, 4, late)
  mark_anns(edit saved, 4, each(:to_do, :waiting, :sent_back, :approved))
  for time in [none, some(noon - 5h), some(noon)] {
    for changed in [
      Work { ..late, first_try: time },
      Work { ..late, handed_in: time },
      Work { ..late, handed_in: time, first_try: time },
    ] {
      expect saved.who_may(db => save_anns(edit db, 4, changed)) == ""
    }
  }

  expect saved.who_may(db => db.work.remove(("pond", "ann", 4))) == ""

  // Nor can a square that has no writing yet begin with a time.
  expect saved.who_may(db => save_anns(edit db, 0, late)) == ""
}

// Returns those who may save Ann's center square, and make it wait, in one change.
fn State.who_may_hand_in(self, hers: Work) -> Text {
  @who_may(db => {
    save_anns(edit db, 4, hers)
    mark_anns(edit db, 4, :waiting)
  })
}

test "only a student's handing a square in sets when it was handed in" {
  var saved = under_way()
  late = Work { text: "Frogs", handed_in: noon - 1h, first_try: noon - 1h }
  again = Work { text: "Frogs", handed_in: noon, first_try: noon }
  save_anns(edit saved, 4, late)

  // Taking an approval back makes a square wait too, but isn't a hand-in.
  mark_anns(edit saved, 4, :approved)
  expect saved.who_may_hand_in(late) == "rivera" and saved.who_may_hand_in(again) == ""

  mark_anns(edit saved, 4, :to_do)
  expect saved.who_may_hand_in(again) == "ann"
  for time in [none, some(noon - 5h)] {
    expect saved.who_may_hand_in(Work { ..again, first_try: time }) == ""
    expect saved.who_may_hand_in(Work { ..again, handed_in: time }) == ""
  }

  // After a review, the first try stays as it was.
  reviews = [Review { verdict: :sent_back, comment: "Say more.", response: "Frogs", at: noon }]
  save_anns(edit saved, 4, Work { ..late, reviews })
  expect saved.who_may_hand_in(Work { ..late, handed_in: noon, reviews }) == "ann"
  expect saved.who_may_hand_in(Work { ..again, reviews }) == ""
}

test "a deleted board leaves no work behind, and a deleted class no boards or students" {
  var saved = under_way()
  set_stage(edit saved, :closed)
  forgotten = each("nothing", "work", "progress", "waits", "notices", "releases", "board", "roster")
  queue(edit saved, "bo", :middle_row, 1)
  tell(edit saved, "ann", :top_row, :taken_off)
  saved.releases.put(("pond", "bo"), :top_row)
  if forgotten == "board" { saved.boards.put("another", pond()) }
  is_allowed = saved.allows("rivera", db => {
    if forgotten != "work" { _ = db.work.remove_range(:under("pond")) }
    if forgotten != "progress" { _ = db.progress.remove_range(:under("pond")) }
    if forgotten != "waits" { _ = db.waits.remove_range(:under("pond")) }
    if forgotten != "notices" { _ = db.notices.remove_range(:under("pond")) }
    if forgotten != "releases" { _ = db.releases.remove_range(:under("pond")) }
    if forgotten != "roster" { _ = db.roster.remove_range(:under("science")) }
    db.boards.remove("pond")
    db.classes.remove("science")
  })

  expect is_allowed == (forgotten == "nothing")
}

test "no task has more students than places" {
  var saved = under_way(), limited = pond()
  expect saved.who_may(db => put_on(edit db, "bo", :middle_column)) == ""

  // Ann's approved square keeps its place after she has moved on.
  mark_anns(edit saved, 4, :approved)
  put_on(edit saved, "ann", :top_row)
  expect saved.who_may(db => put_on(edit db, "bo", :middle_column)) == ""

  limited.plan.tasks[0].places = 1
  expect saved.who_may(db => db.boards.put("pond", limited)) == "rivera"
  put_on(edit saved, "bo", :left_column)
  expect saved.who_may(db => db.boards.put("pond", limited)) == ""
}

// ## The waiting list

fn queue(edit saved: State, student: Str, line: Line, turn: Int) {
  saved.waits.put(("pond", student), Wait { line, turn })
}

test "a student joins a waiting list by themselves, at the back, on an open board" {
  var saved = under_way()
  enroll(edit saved, "cy")
  queue(edit saved, "cy", :middle_row, 5)
  expect saved.who_may(db => queue(edit db, "bo", :middle_row, 6)) == "bo"
  expect saved.who_may(db => queue(edit db, "bo", :middle_row, 5)) == ""
  expect saved.who_may(db => queue(edit db, "mal", :middle_row, 6)) == ""

  queue(edit saved, "bo", :middle_row, 4)
  expect saved.who_may(db => queue(edit db, "bo", :middle_column, 6)) == "bo"
  expect saved.who_may(db => queue(edit db, "bo", :middle_column, 4)) == ""
  expect saved.who_may(db => queue(edit db, "bo", :middle_row, 6)) == ""
  set_stage(edit saved, :closed)
  expect saved.who_may(db => queue(edit db, "bo", :middle_column, 6)) == ""
}

// Ends a student's wait, with a notice.
fn tell(edit saved: State, student: Str, line: Line, ending: Ending) {
  saved.waits.remove(("pond", student))
  saved.notices.put(("pond", student), Notice { line, ending })
}

test "only a student, their teacher or a move ends their wait, and they're told if it wasn't them" {
  var saved = under_way()
  queue(edit saved, "bo", :middle_row, 1)
  expect saved.who_may(db => db.waits.remove(("pond", "bo"))) == "bo"
  expect saved.who_may(db => tell(edit db, "bo", :middle_row, :taken_off)) == "rivera bo"
}

test "a notice is of a wait that has just ended, and stays until its student drops it or leaves" {
  var saved = under_way()
  expect saved.who_may(db => tell(edit db, "bo", :middle_row, :taken_off)) == ""
  queue(edit saved, "bo", :middle_row, 1)
  expect saved.who_may(db => tell(edit db, "bo", :top_row, :taken_off)) == ""
  expect saved.who_may(db => tell(edit db, "bo", :middle_row, :moved)) == ""
  notice = Notice { line: :middle_row, ending: :taken_off }
  expect saved.who_may(db => db.notices.put(("pond", "bo"), notice)) == ""
  tell(edit saved, "bo", :middle_row, :taken_off)
  expect saved.who_may(db => db.notices.remove(("pond", "bo"))) == "bo"
}

test "whoever waits is in the class, isn't complete, and has nothing in the pile off that line" {
  var saved = school()
  put_on(edit saved, "bo", :middle_row)
  for square in 0..3 { write_anns(edit saved, square, "Frogs") }
  saved.progress.put(("pond", "ann"), with_approved(:top_row, [1, 2]))
  queue(edit saved, "ann", :middle_row, 1)
  expect saved.who_may(db => mark_anns(edit db, 0, :waiting)) == ""
  expect saved.who_may(db => db.roster.remove(("science", "ann"))) == ""

  queue(edit saved, "ann", :falling_diagonal, 1)
  expect saved.who_may(db => mark_anns(edit db, 0, :waiting)) == "ann"
  mark_anns(edit saved, 0, :waiting)
  expect saved.who_may(db => queue(edit db, "ann", :middle_row, 2)) == ""
  expect saved.who_may(db => mark_anns(edit db, 0, :approved)) == ""
}

fn move_to(edit saved: State, student: Str, line: Line) {
  put_on(edit saved, student, line)
  tell(edit saved, student, line, :moved)
}

fn add_place(edit saved: State) {
  var roomier = saved.boards.get("pond") else panic("there's a board")
  roomier.plan.tasks[4].places = 2
  saved.boards.put("pond", roomier)
}

test "on an open board, nobody is left waiting for a line that's open to them" {
  var saved = under_way()
  expect saved.who_may(db => queue(edit db, "bo", :top_row, 1)) == ""
  queue(edit saved, "bo", :middle_row, 1)
  expect saved.who_may(db => put_on(edit db, "ann", :top_row)) == ""
  expect saved.who_may(db => add_place(edit db)) == ""

  set_stage(edit saved, :closed)
  expect saved.who_may(db => add_place(edit db)) == "rivera"
  put_on(edit saved, "ann", :top_row)
  expect saved.who_may(db => set_stage(edit db, :open)) == ""
}

// Returns those who may give the center another place, and move Bo to this line.
fn State.who_may_move_bo(self, line: Line) -> Text {
  @who_may(db => {
    add_place(edit db)
    move_to(edit db, "bo", line)
  })
}

test "someone else only moves a student to the line that they wait for, with all of their work" {
  var saved = under_way()
  put_on(edit saved, "bo", :top_row)
  expect saved.who_may_move_bo(:falling_diagonal) == ""
  queue(edit saved, "bo", :falling_diagonal, 1)
  expect saved.who_may_move_bo(:falling_diagonal) == "rivera"
  expect saved.who_may(db => move_to(edit db, "bo", :falling_diagonal)) == ""
  expect saved.who_may(db => {
    put_on(edit db, "ann", :bottom_row)
    move_to(edit db, "bo", :falling_diagonal)
  }) == "ann"

  expect saved.who_may(db => {
    put_on(edit db, "bo", :bottom_row)
    tell(edit db, "bo", :falling_diagonal, :taken_off)
  }) == "bo"

  var closed = copy saved
  set_stage(edit closed, :closed)
  expect closed.who_may_move_bo(:falling_diagonal) == ""

  saved.progress.put(("pond", "bo"), Progress { line: :top_row }.marked(2, :waiting))
  expect saved.who_may_move_bo(:falling_diagonal) == ""
}
