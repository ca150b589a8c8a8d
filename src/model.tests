// Compares the server with a plain model of the brief, over long runs of random steps. The model
// keeps its own list of who has each place, which the server doesn't.
import calls { Edit, Seen }
import random
import server/scenarios { TestClient }
import ../share/grid { Line, Square }
import ../share/outlook { Outlook }
import ../share/progress { Mark, Progress }
import ../share/task { Places }
import ./boards
import ./classes
import ./classroom { Classroom, refusal }
import ./homework
import ./main { play }
import ./releases
import ./responses
import ./reviews { Submission }
import ./waiting_list { Notice, Position }
import ./work { Verdict }

// These are in the order of `Line.all`.
const lines = [
  [0, 1, 2],
  [3, 4, 5],
  [6, 7, 8],
  [0, 3, 6],
  [1, 4, 7],
  [2, 5, 8],
  [0, 4, 8],
  [2, 4, 6],
]

const minutes = [30, 45, 20, 25, 40, 35, 30, 15, 25]
const names = ["Ann", "Bo", "Cy", "Di"]

// A step's weight is how often it's drawn. On a crowded board they mostly switch and wait, since
// there's little waiting once students have work in the pile or are complete.
table Kind        | weight: Int | crowded_weight: Int {
  choose          | 9           | 40
  write           | 8           | 4
  hand_in         | 30          | 16
  take_back       | 10          | 14
  approve         | 35          | 12
  send_back       | 10          | 10
  unapprove       | 5           | 20
  set_limit       | 5           | 15
  close           | 2           | 2
  reopen          | 12          | 12
  remove          | 1           | 4
  join            | 6           | 20
  wait            | 0           | 60
  leave           | 0           | 5
  take_off        | 0           | 10
  dismiss         | 0           | 5
  release         | 4           | 12
  dismiss_release | 2           | 5
}

data Step { kind: Kind, who: Int, square: Square, line: Int, limit: Places?, text: Text }

// ## The model

type Pupil {
  is_enrolled: Bool = true,
  line: Int? = none,
  places: Set<Int> = Set(),
  marks: [Mark; 9] = [Mark.to_do; 9],
  texts: List<Text> = List.filled(9, ""),
  review_counts: [Int; 9] = [0; 9],
  notice: Notice? = none,
  released: Line? = none,
}

fn Pupil.has_finished(self, line: Int) -> Bool { lines[line].all(it => @marks[it] == :approved) }

fn Pupil.has_on_line(self, square: Int) -> Bool { @line is some(own) and lines[own].has(square) }

fn Pupil.finished_line(self) -> Int? {
  if @line is some(own) and @has_finished(own) { return own }
  [0, 1, 2, 3, 4, 5, 6, 7].first_where(line => @has_finished(line))
}

fn Pupil.move_to(edit self, line: Int?) {
  @line = line
  if line is not none { @released = none }
  for square in 0..9 {
    if line is some(wanted) and lines[wanted].has(square) {
      @places.add(square)
    } else if @marks[square] != :approved {
      @places.swap_remove(square)
      if @marks[square] == :waiting { @marks[square] = :to_do }
    }
  }
}

fn Pupil.has_pile_off(self, line: Int) -> Bool {
  grid.squares.any(square => @marks[square] == :waiting and not lines[line].has(square))
}

data Entry { who: Int, line: Int }

type Model {
  pupils: List<Pupil> = List.filled(4, Pupil {}),
  limits: List<Places?> = [2, 3, none, none, 2, 1, 99, none, 2],
  is_open: Bool = true,
  queue: List<Entry> = [],
  move_count: Int = 0,
}

fn Model.taken(self, square: Int) -> Int { @pupils.count(pupil => pupil.places.has(square)) }

fn Model.has_room(self, who: Int, line: [Int]) -> Bool {
  line.all(square => @pupils[who].places.has(square) or @taken(square) < (@limits[square] else 99))
}

fn Model.wanted(self, who: Int) -> Int? { @queue.first_where(entry => entry.who == who)?.line }

fn Model.needs(self, entry: Entry) -> List<Square> {
  grid.squares.filter(
    square => lines[entry.line].has(square) and not @has_room(entry.who, [square])
  )
}

fn Model.position(self, who: Int) -> Position? {
  at = try @queue.find_where(entry => entry.who == who)
  own = @needs(@queue[at])
  ahead = @queue[..at].count(entry => @needs(entry).any(square => own.has(square)))
  Position { line: Line.all[@queue[at].line], ahead }
}

fn Model.accepts(self, step: Step) -> Bool {
  pupil = @pupils[step.who]
  (mark, may_work) = (pupil.marks[step.square], pupil.is_enrolled and @is_open)
  match step.kind {
    :choose => may_work and pupil.finished_line() is none and @has_room(step.who, lines[step.line])
    :write | :hand_in => may_work and pupil.places.has(step.square) and mark is :to_do | :sent_back
    :take_back => may_work and mark == :waiting
    :approve | :send_back => mark == :waiting
    :unapprove => pupil.is_enrolled and mark == :approved
    :set_limit => @taken(step.square) <= (step.limit else 99)
    :close | :reopen | :remove | :join => true
    :wait => may_work
      and pupil.finished_line() is none
      and not @has_room(step.who, lines[step.line])
      and not pupil.has_pile_off(step.line)
    :leave | :take_off => @wanted(step.who) is not none
    :dismiss | :dismiss_release => pupil.is_enrolled
    :release => may_work
      and pupil.line == step.line
      and pupil.finished_line() is none
      and not pupil.marks.has(:waiting)
  }
}

fn Model.apply(edit self, step: Step) {
  @change_pupil(step)
  @change_wait(step)
  while @is_open
      and @queue.first_where(entry => @has_room(entry.who, lines[entry.line])) is some(entry) {
    @pupils[entry.who].move_to(entry.line)
    @end_wait(entry.who, Notice { line: Line.all[entry.line], ending: :moved })
    @move_count += 1
  }
}

fn Model.end_wait(edit self, who: Int, notice: Notice?) {
  @queue.retain(entry => entry.who != who)
  @pupils[who].notice = notice
}

fn Model.change_wait(edit self, step: Step) {
  who = step.who
  if step.kind is :dismiss | :remove { @pupils[who].notice = none }
  if step.kind == :wait and @wanted(who) != step.line {
    @end_wait(who, none)
    @queue.push(Entry { who, line: step.line })
  }

  line = @wanted(who) else return
  if step.kind is :leave | :remove or @pupils[who].finished_line() is not none {
    @end_wait(who, none)
  } else if step.kind == :take_off {
    @end_wait(who, Notice { line: Line.all[line], ending: :taken_off })
  } else if @pupils[who].has_pile_off(line) {
    told = Notice { line: Line.all[line], ending: :approval_taken_back }
    @end_wait(who, if step.kind == :hand_in { none } else { told })
  }
}

fn Model.change_pupil(edit self, step: Step) {
  edit pupil = @pupils[step.who]
  if step.kind is :write | :hand_in { pupil.texts[step.square] = step.text }
  if step.kind is :approve | :send_back | :unapprove { pupil.review_counts[step.square] += 1 }
  match step.kind {
    :choose => pupil.move_to(step.line)
    :write | :wait | :leave | :take_off | :dismiss => {}
    :unapprove if not pupil.has_on_line(step.square) => {
      pupil.marks[step.square] = :to_do
      pupil.places.swap_remove(step.square)
    }
    :hand_in | :unapprove => pupil.marks[step.square] = :waiting
    :take_back => pupil.marks[step.square] = :to_do
    :send_back => pupil.marks[step.square] = :sent_back
    :approve => pupil.marks[step.square] = :approved
    :set_limit => @limits[step.square] = step.limit
    :close | :reopen => @is_open = step.kind == :reopen
    :remove => {
      pupil.is_enrolled = false
      pupil.move_to(pupil.finished_line())
    }
    :join => pupil.is_enrolled = true
    :release => {
      pupil.move_to(none)
      pupil.released = Line.all[step.line]
    }
    :dismiss_release => pupil.released = none
  }

  if pupil.finished_line() is some(line) { pupil.move_to(line) }
}

// Most steps are about a square that they'd work on, or hardly anyone would complete the board.
fn Model.draw_step(self, edit dice: random.Rng, bag: [Kind]) -> Step {
  var step = random_step(edit dice, bag)

  // Likewise, the teacher's screen usually shows the right line.
  if step.kind == :release and dice.below(4) > 0 {
    step.line = @pupils[step.who].line else step.line
  }

  workable = grid.squares.filter(square => @accepts(Step { ..step, square }))
  if workable.is_empty() or dice.below(3) == 0 { return step }
  Step { ..step, square: workable[dice.below(workable.size)] }
}

fn random_step(edit dice: random.Rng, bag: [Kind]) -> Step {
  Step {
    kind: bag[dice.below(bag.size)],
    who: dice.below(names.size),
    square: dice.below(9),
    line: dice.below(8),
    limit: Places.of(dice.below(4)),
    text: "Answer {dice.below(1_000)}",
  }
}

// ## The server

data School { room: Classroom, board_id: Text, students: List<TestClient>, ids: List<Text> }

fn School.submission(self, model: Model, who: Int, square: Square) -> Submission {
  pupil = model.pupils[who]
  mark = pupil.marks[square]
  text: Text = if mark is :waiting | :approved { pupil.texts[square] } else { "" }
  Submission {
    student_id: @ids[who],
    square,
    mark,
    is_on_line: pupil.has_on_line(square),
    text,
    review_count: pupil.review_counts[square],
  }
}

fn Pupil.progress(self) -> Progress {
  Progress { line: @line.map(line => Line.all[line]), marks: @marks }
}

// Each call says that its sender saw what the model has, so it's refused if the server differs.
fn School.send(self, model: Model, step: Step) -> Text {
  (id, teacher, student) = (@board_id, @room.teacher, @students[step.who])
  pupil = model.pupils[step.who]
  match step.kind {
    :choose => refusal(
      student,
      Server.homework.claim_line(id, Line.all[step.line], Seen.of(pupil.progress())),
    )
    :write => refusal(
      student,
      Server.responses.save(id, step.square, Edit.of(pupil.texts[step.square], step.text)),
    )
    :hand_in => refusal(
      student,
      Server.responses.hand_in(
        id,
        step.square,
        model.position(step.who)?.line,
        Edit.of(pupil.texts[step.square], step.text),
      ),
    )
    :take_back => refusal(student, Server.responses.take_back(id, step.square))
    :approve => @decide(model, step, :approved)
    :send_back => @decide(model, step, :sent_back)
    :unapprove => @decide(model, step, :reopened)
    :set_limit => {
      @room.change(id, plan => plan.tasks[step.square].places = step.limit) catch e {
        return e.message
      }

      "accepted"
    }
    :close => refusal(teacher, Server.boards.close(id))
    :reopen => refusal(teacher, Server.boards.open(id))
    :remove => refusal(teacher, Server.classes.remove_student(@room.id, @ids[step.who]))
    :join => refusal(student, Server.classes.join(@room.code))
    :wait =>
      refusal(student, Server.waiting_list.join(id, Line.all[step.line], Seen.of(pupil.progress())))
    :leave => refusal(student, Server.waiting_list.leave(id))
    :take_off => refusal(teacher, Server.waiting_list.take_off(id, @ids[step.who]))
    :dismiss => {
      shown = pupil.notice else Notice { line: :top_row, ending: :moved }
      refusal(student, Server.waiting_list.dismiss(id, Seen.of(shown)))
    }
    :release =>
      refusal(teacher, Server.releases.release(id, @ids[step.who], Seen.of(Line.all[step.line])))
    :dismiss_release =>
      refusal(student, Server.releases.dismiss(id, Seen.of(pupil.released else Line.top_row)))
  }
}

fn School.decide(self, model: Model, step: Step, verdict: Verdict) -> Text {
  seen = Seen.of(@submission(model, step.who, step.square))
  refusal(@room.teacher, Server.reviews.decide(@board_id, seen, verdict, "I've read it."))
}

fn School.compare(self, model: Model, who: Int) {
  (id, teacher, pupil) = (@board_id, @room.teacher, model.pupils[who])
  expect @room.overview(id).taken == grid.squares.map(it => model.taken(it))

  pile = teacher.send(Server.reviews.waiting(id)).map(it => it.submission)
  expect pile.size == model.pupils.sum(it => it.marks.count(mark => mark == :waiting))
  for square in grid.squares {
    expect pile.has(@submission(model, who, square)) == (pupil.marks[square] == :waiting)
  }

  expect teacher.send(Server.waiting_list.waiters(id))
      .map(it => (it.id, it.line, it.needs.sorted()))
    == model.queue.map(it => (@ids[it.who], Line.all[it.line], model.needs(it)))

  if not pupil.is_enrolled {
    expect @students[who].send(Server.homework.get(id)) fails e and e.kind is :not_found
    return
  }

  board = @students[who].send(Server.homework.get(id))
  expect board.progress == pupil.progress() and board.is_closed != model.is_open
  expect board.wait == model.position(who) and board.notice == pupil.notice
  expect board.released == pupil.released
  expect board.progress.is_complete() == (pupil.finished_line() is not none)
  shown = Outlook { tasks: board.plan.tasks, taken: board.taken, progress: board.progress }
  for i, line in Line.all {
    to_do = lines[i].filter(square => pupil.marks[square] is :to_do | :sent_back)
    expect shown.is_open(line) == model.has_room(who, lines[i])
    expect shown.minutes_left(line) == to_do.sum(square => minutes[square])
  }
}

// Takes random steps on both, drawing each one's kind from the bag. Returns the model as it ends
// up, the kinds of step that worked, and whether anyone completed the board on the way.
fn run(take model: Model, seed: Int, bag: [Kind], step_count: Int) -> (Model, Set<Kind>, Bool) {
  room = Classroom()
  (board_id, students) = (room.board(), names.map(name => room.student(name)))
  school = School { board_id, students, ids: names.map(name => room.id_of(name)), room }
  var dice = random.new(seed), accepted = Set<Kind>(), has_winner = false
  room.change(board_id, plan => {
    for square in 0..9 { plan.tasks[square].places = model.limits[square] }
  })

  for _ in 0..step_count {
    step = model.draw_step(edit dice, bag)
    answer = school.send(model, step)

    // A saved rule would refuse most bad steps too, but its mutation should get there first.
    expect (answer == "accepted") == model.accepts(step) and answer != "Something went wrong."
    waiters = model.queue.map(entry => entry.who)
    if model.accepts(step) {
      model.apply(step)
      accepted.add(step.kind)
    }

    school.compare(model, step.who)
    for who in waiters {
      if model.wanted(who) is none { school.compare(model, who) }
    }

    if model.pupils[step.who].finished_line() is not none { has_winner = true }
  }

  (model, accepted, has_winner)
}

test "the server agrees with a plain model" with scenarios {
  set_time_limit(5m)
  seed = each(0..8)
  play(() => {
    bag = Kind.all.flat_map(kind => List.filled(kind.weight, kind))
    (_, accepted, has_winner) = run(Model {}, seed, bag, 600)
    expect has_winner and Kind.all.all(kind => accepted.has(kind) or kind.weight == 0)
  })
}

test "the server agrees with the model on a crowded board, where students often wait"
    with scenarios {
  set_time_limit(5m)
  seed = each(0..8)
  play(() => {
    bag = Kind.all.flat_map(kind => List.filled(kind.crowded_weight, kind))
    crowded = Model { limits: [2, 1, 2, 1, 1, 2, 2, 2, 1] }
    (model, accepted, _) = run(crowded, seed, bag, 1_200)
    expect model.move_count >= 10 and accepted.size == Kind.all.size
  })
}
