import calls { Edit, Seen }
import server/access_test { Customer }
import server/request_search
import server/scenarios { TestClient, anonymous }
import server/two_worlds
import ./account { joined, signed_in }
import ./classroom {
  Classroom, choose, claiming, handing_in, refusal, submit, wait_for, waiting_for,
}
import ./main { play }
import ./people { id_of, invited }
import ./classes
import ./boards
import ./releases
import ./responses
import ./reviews
import ./home
import ./homework
import ./waiting_list

// This fails if a user can see or change what's another's, or use what's only for staff. It finds
// each export by itself, so only what's meant to be shared is listed.
test "each route keeps users apart" with scenarios {
  set_time_limit(5m)
  access_test.run(play, set_up_users, [
    :shared("/_calls/account/join"),
    :shared("/_calls/reset/*"),
    // The next test has these.
    :untested("/_calls/boards/*"),
    :untested("/_calls/classes/*"),
    :untested("/_calls/home/*"),
    :untested("/_calls/homework/*"),
    :untested("/_calls/releases/*"),
    :untested("/_calls/responses/*"),
    :untested("/_calls/reviews/*"),
    :untested("/_calls/waiting_list/*"),
  ])
}

// Teachers are staff to the test above, which lets them see anything. Here each customer is a
// classroom, so teachers are kept apart too.
test "each route keeps classrooms apart" with scenarios {
  set_time_limit(5m)
  access_test.run(play, set_up_classroom, [
    :shared("/_calls/account/join"),
    :shared("/_calls/reset/*"),
    :shared_input("POST /_calls/classes/join", "code"),  // A class's code works for whoever has it.
    // This test puts the leaver in a second class too, which they rightly keep. home.tests checks
    // that the class which they left goes.
    :outlives_removal("/_calls/home/learning"),
    :untested("/_calls/people/*"),  // The test above has these.
  ])
}

// Each of the next five plays a scene twice, changing only a secret, and fails if any route then
// sends an outsider something different.
test "only teachers can tell what someone's email address is" with scenarios {
  set_time_limit(5m)
  two_worlds.run(play, worlds => {
    (admin, (bo, _)) = (signed_in("admin"), invited("bo"))
    class_id = admin.send(Server.classes.start("Art"))
    bo.send(Server.classes.join(admin.send(Server.classes.details(class_id)).code))
    id = small_board(admin, class_id)
    choose(bo, id, :top_row)
    for name in ["Di", "Ed"] {
      classmate = joined(name)
      classmate.send(Server.classes.join(admin.send(Server.classes.details(class_id)).code))
      choose(classmate, id, :middle_row)
    }

    wait_and_leave(bo, id)
    work_on_top_row(bo, id)
    _ = worlds.secretly_either(
      owner: admin,
      outsiders: [bo, anonymous()],
      () => admin.post_call(Server.people.invite("Ann", "ann@example.com", :student)),
      () => admin.post_call(Server.people.invite("Ann", "amy@example.com", :student)),
    )
  })
}

test "nobody else can tell what a student has written but not handed in" with scenarios {
  set_time_limit(5m)
  two_worlds.run(play, worlds => {
    room = Classroom()
    (id, ann) = (small_board(room.teacher, room.id), room.student("Ann"))
    choose(ann, id, :top_row)
    submit(ann, id, 0, "Frogs")
    room.review(id, "Ann", 0, :sent_back, "Say more.")
    _ = worlds.secretly_either(
      owner: ann,
      outsiders: [copy room.teacher, room.student("Bo")],
      () => ann.post_call(Server.responses.save(id, 0, Edit.of("Frogs", "Newts"))),
      () => ann.post_call(Server.responses.save(id, 0, Edit.of("Frogs", "Toads"))),
    )

    _ = room.submission(id, "Ann", 0)
  })
}

test "only their own teacher can tell that a student has handed something in" with scenarios {
  set_time_limit(5m)
  two_worlds.run(play, worlds => {
    room = Classroom()
    (id, ann, bo) = (small_board(room.teacher, room.id), room.student("Ann"), room.student("Bo"))
    for student in [copy ann, copy bo] { choose(student, id, :top_row) }
    call = handing_in(ann, id, 0)
    admin = signed_in("admin")
    _ = worlds.secretly(owner: ann, outsiders: [copy bo, copy admin], () => ann.post_call(call))

    fill_center(room, id)
    wait_and_leave(bo, id)
    work_on_top_row(bo, id)
    _ = small_board(admin, admin.send(Server.classes.start("Art")))
  })
}

test "a student can't tell which classmate has a place" with scenarios {
  set_time_limit(5m)
  two_worlds.run(play, worlds => {
    room = Classroom()
    (id, ann, bo, cy) = (
      small_board(room.teacher, room.id),
      room.student("Ann"),
      room.student("Bo"),
      room.student("Cy"),
    )
    call = claiming(ann, id, :middle_row)
    _ = worlds.secretly_either(
      owner: room.teacher,
      outsiders: [copy cy],
      () => ann.post_call(call),
      () => bo.post_call(call),
    )

    choose(room.student("Di"), id, :middle_row)
    expect refusal(cy, call).contains("blocked")
    wait_and_leave(cy, id)
    choose(cy, id, :top_row)
    work_on_top_row(cy, id)
  })
}

test "a student can't tell which classmate is waiting ahead of them" with scenarios {
  set_time_limit(5m)
  two_worlds.run(play, worlds => {
    room = Classroom()
    (id, ann, bo, cy) = (
      small_board(room.teacher, room.id),
      room.student("Ann"),
      room.student("Bo"),
      room.student("Cy"),
    )
    fill_center(room, id)
    call = waiting_for(ann, id, :middle_row)
    _ = worlds.secretly_either(
      owner: room.teacher,
      outsiders: [copy cy],
      () => ann.post_call(call),
      () => bo.post_call(call),
    )

    choose(cy, id, :top_row)
    work_on_top_row(cy, id)
    wait_for(cy, id, :middle_column)
    expect cy.send(Server.homework.get(id)).wait?.ahead == 1
  })
}

fn fill_center(room: Classroom, board_id: Str) {
  for name in ["Di", "Ed"] { choose(room.student(name), board_id, :middle_row) }
}

// Only a blocked line can be waited for, so two_worlds can't make up these calls.
fn wait_and_leave(student: TestClient, board_id: Str) {
  wait_for(student, board_id, :middle_row)
  student.send(Server.waiting_list.leave(board_id))
}

// An Edit has to begin from what's saved, so two_worlds can't make up the calls in these two.
fn work_on_top_row(student: TestClient, board_id: Str) {
  for square in [0, 1] { submit(student, board_id, square, "Worms") }
  student.send(Server.responses.take_back(board_id, 0))
  _ = student.send(Server.responses.save(board_id, 2, Edit.of("", "Worms")))
}

// Varying each text of the example board would send more than a test may.
fn small_board(teacher: TestClient, class_id: Str) -> Text {
  _ = teacher.send(
    Server.account.rename(Edit.of(teacher.send(Server.account.my_name()), "Dr. Lee"))
  )
  class_name = teacher.send(Server.classes.details(class_id)).name
  _ = teacher.send(Server.classes.rename(class_id, Edit.of(class_name, "Biology")))
  board_id = teacher.send(Server.boards.create(class_id, "Color", :blank))
  plan = teacher.send(Server.boards.overview(board_id)).plan
  var filled = copy plan
  for square in 0..9 { filled.tasks[square].title = "Paint" }
  filled.tasks[4].places = 2
  _ = teacher.send(Server.boards.update(board_id, Edit.of(plan, filled)))
  teacher.send(Server.boards.open(board_id))
  board_id
}

// List what a lower role may use after `except`, so that a route that's added later is refused too.
const only_for_admins =
  "/_calls/people/* except /_calls/people/list /_calls/people/invite /_calls/people/withdraw"

// This is called for each of two users, on one server. If the test can't make an export work, it
// prints a line to add here, and `stet release` waits for that.
fn set_up_users(name: Str) -> Customer {
  (user, signed_out, admin) = (joined(name), joined("old-{name}"), signed_in("admin"))
  expect signed_out.post("/_calls/sign_out", "").status() == 204
  ((clerk, _), (leaver, leaver_id)) =
    (invited("clerk-{name}", :teacher), invited("left-{name}", :teacher))
  Customer {
    people: [user],
    staff: [copy admin, copy clerk],  // They may see every user's data.
    staff_only: ["/_calls/people/*", "/_calls/account/rename"],
    refused: [(signed_out, "/_calls/account/my_name"), (clerk, only_for_admins)],
    leavers: [(leaver, admin.new_call(Server.people.set_disabled(leaver_id, true)))],
  }
}

fn set_up_classroom(name: Str) -> Customer {
  ((teacher, _), (leaver, leaver_id)) =
    (invited("teacher-{name}", :teacher), invited("left-{name}"))
  (student, rival) = (joined(name), joined("rival-{name}"))
  teacher.send(Server.classes.delete(teacher.send(Server.classes.start("Old class of {name}"))))
  _ = teacher.send(Server.account.rename(Edit.of("teacher-{name}", "Teacher of {name}")))
  _ = teacher.send(Server.account.rename(Edit.of("Teacher of {name}", "teacher-{name}")))
  class_id = teacher.send(Server.classes.start("New class of {name}"))
  _ = teacher.send(
    Server.classes.rename(class_id, Edit.of("New class of {name}", "Class of {name}"))
  )
  teacher.send(Server.classes.change_code(class_id))
  code = teacher.send(Server.classes.details(class_id)).code
  for person in [copy student, copy rival, copy leaver] { person.send(Server.classes.join(code)) }

  unwanted = teacher.send(Server.boards.create(class_id, "Old board of {name}", :blank))
  teacher.send(Server.boards.delete(unwanted, Seen.of(boards.Stage.draft)))
  board_id = teacher.send(Server.boards.create(class_id, "Board of {name}", :example))
  plan = teacher.send(Server.boards.overview(board_id)).plan
  var scarce = copy plan
  scarce.tasks[1].places = 1
  scarce.due = Moment.epoch()
  _ = teacher.send(Server.boards.update(board_id, Edit.of(plan, scarce)))
  teacher.send(Server.boards.open(board_id))
  teacher.send(Server.boards.close(board_id))
  teacher.send(Server.boards.open(board_id))
  teacher.send(
    Server.boards.move_task(teacher.send(Server.boards.copy_to(board_id, class_id)), 0, 2)
  )
  choose(student, board_id, :bottom_row)
  standings = teacher.send(Server.reviews.standings(board_id))
  idle = standings.first_where(it => it.name == name) else panic("they're in the class")
  teacher.send(Server.releases.release(board_id, idle.id, Seen.of(grid.Line.bottom_row)))
  student.send(Server.releases.dismiss(board_id, Seen.of(grid.Line.bottom_row)))
  choose(student, board_id, :top_row)
  _ = student.send(Server.responses.save(board_id, 0, Edit.of("", "Notes by {name}")))
  for square in 0..3 { submit(student, board_id, square, "Essay by {name}") }
  student.send(Server.responses.take_back(board_id, 0))
  seen = Seen.of(teacher.send(Server.reviews.waiting(board_id))[0].submission)
  teacher.send(Server.reviews.decide(board_id, seen, :approved, "Good, {name}"))
  approved = Seen.of(reviews.Submission { ..seen.value, mark: :approved, review_count: 1 })
  teacher.send(Server.reviews.decide(board_id, approved, :reopened, ""))
  _ = student.send(Server.home.learning())
  wait_for(rival, board_id, :top_row)
  rival.send(Server.waiting_list.leave(board_id))
  wait_for(rival, board_id, :top_row)
  waiter = teacher.send(Server.waiting_list.waiters(board_id))[0]
  teacher.send(Server.waiting_list.take_off(board_id, waiter.id))
  notice = waiting_list.Notice { line: :top_row, ending: :taken_off }
  rival.send(Server.waiting_list.dismiss(board_id, Seen.of(notice)))
  wait_for(rival, board_id, :top_row)
  Customer {
    leavers: [(leaver, teacher.new_call(Server.classes.remove_student(class_id, leaver_id)))],
    people: [teacher, student, rival],
  }
}

// A search takes over ten seconds, so this names its seeds.
test "no request breaks a rule" with scenarios {
  set_time_limit(10m)
  request_search.run(
    play,
    request_search.Seed(each(1, 2, 3, 4, 7, 8)),
    set_up_classroom,
    except: account_writes,
  )
}

// Nobody in a classroom can make these work, so the next test has them.
const account_writes: [Str] = [
  "POST /_calls/people/set_disabled",
  "POST /_calls/people/set_role",
  "POST /_calls/people/withdraw",
]

test "no request breaks a rule while an admin changes people's accounts" with scenarios {
  set_time_limit(10m)
  request_search.run(play, request_search.Seed(each(5, 6, 9, 10, 11, 12)), set_up_school)
}

fn set_up_school(name: Str) -> Customer {
  var school = set_up_classroom(name)
  (admin, (helper, helper_id)) = (signed_in("admin"), invited("helper-{name}"))
  class_id = admin.send(Server.classes.start("Club of {name}"))
  joining = Server.classes.join(admin.send(Server.classes.details(class_id)).code)
  helper.send(joining)
  admin.send(Server.classes.remove_student(class_id, helper_id))
  helper.send(joining)
  admin.send(Server.people.set_role(helper_id, :teacher))
  for is_disabled in [true, false] {
    admin.send(Server.people.set_disabled(helper_id, is_disabled))
  }

  for guest in ["gone", "due"] {
    admin.send(Server.people.invite("{guest}-{name}", "{guest}-{name}@example.com", :student))
  }

  admin.send(Server.people.withdraw(id_of(admin, "gone-{name}")))
  school.people.insert(0, admin)
  school
}
