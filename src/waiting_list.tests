// Unless a test says otherwise, the center has one place, which Ann has, and no other task a limit.
import tasks
import server/scenarios { TestClient, kill, start, wait }
import ./account { joined, signed_in }
import ./boards
import ./classes
import ./classroom {
  Classroom, choose, claiming, handing_in, progress_of, refusal, submit, wait_for, waiting_for,
}
import ./homework
import ./main { play }
import ./people
import ./reviews
import ./work

with scenarios

fn position(student: TestClient, board_id: Str) -> Position? {
  student.send(Server.homework.get(board_id)).wait
}

test "waiting holds no place, and only asking for another line costs a student their turn" {
  play(() => {
    room = Classroom()
    ((id, _), ben, cy) = (room.blocked_board(), room.student("Ben"), room.student("Cy"))
    for student in [copy cy, copy ben] { wait_for(student, id, :middle_row) }
    expect room.overview(id).taken == [0, 0, 0, 1, 1, 1, 0, 0, 0]

    for line in [Line.top_row, :bottom_row] { choose(cy, id, line) }
    wait_for(cy, id, :middle_row)
    expect room.waiters(id) == "Cy Ben"
    wait_for(cy, id, :middle_column)
    expect room.waiters(id) == "Ben Cy" and progress_of(cy, id).line == :bottom_row
    expect position(cy, id) == Position { line: :middle_column, ahead: 1 }
  })
}

test "a student is only behind those who lack a place on one of the same full tasks" {
  play(() => {
    room = Classroom()
    (id, ann) = room.blocked_board([1, 4])
    (ben, cy, dee) = (room.student("Ben"), room.student("Cy"), room.student("Dee"))
    choose(ben, id, :top_row)
    for student in [copy ben, copy ann] { wait_for(student, id, :middle_column) }
    wait_for(cy, id, :top_row)
    wait_for(dee, id, :middle_column)
    expect [ben, ann, cy, dee].map(student => position(student, id)?.ahead else -1) == [0, 0, 1, 3]
    expect room.teacher.send(Server.waiting_list.waiters(id)).map(it => it.needs)
      == [[4], [1], [1], [1, 4]]
  })
}

test "a wait is refused for an open line, from an old screen, or with other work in the pile" {
  play(() => {
    room = Classroom()
    ((id, ann), ben) = (room.blocked_board(), room.student("Ben"))
    is_open = "That line is open to you, so there's no need to wait for it."
    expect refusal(ben, waiting_for(ben, id, :top_row)) == is_open
    expect refusal(ann, waiting_for(ann, id, :middle_column)) == is_open

    stale = waiting_for(ben, id, :middle_row)
    choose(ben, id, :top_row)
    expect refusal(ben, stale).starts_with("Your board has changed since you saw it.")

    submit(ben, id, 0)
    wait_for(ben, id, :falling_diagonal)
    expect refusal(ben, waiting_for(ben, id, :middle_row))
      == "You can't wait for that line while your teacher has “Food web poster” to review, since moving would take your work off their pile."
    expect position(ben, id)?.line == :falling_diagonal
  })
}

test "only the class waits and only its teacher sees who, and a closed board can still be left" {
  play(() => {
    room = Classroom()
    ((id, _), ben) = (room.blocked_board(), room.student("Ben"))
    (call, leaving) = (waiting_for(ben, id, :middle_row), Server.waiting_list.leave(id))
    for other in [joined("Mal"), copy room.teacher] {
      expect refusal(other, call) == "That board isn't in any of your classes."
    }

    ben.send(call)
    expect refusal(ben, Server.waiting_list.waiters(id)) == "That isn't one of your boards."
    room.teacher.send(Server.boards.close(id))
    expect room.waiters(id) == "Ben"
    ben.send(leaving)
    expect room.waiters(id) == "" and position(ben, id) is none
    expect refusal(ben, leaving) == "You aren't on the waiting list any more."
    expect refusal(ben, call) == "Your teacher has closed this board."
  })
}

// ## Waits that end without a move

fn notice(student: TestClient, board_id: Str) -> Notice? {
  student.send(Server.homework.get(board_id)).notice
}

test "work in the pile that's off the wanted line ends a wait, whoever puts it there" {
  play(() => {
    room = Classroom()
    ((id, _), ben) = (room.blocked_board(), room.student("Ben"))
    choose(ben, id, :bottom_row)
    wait_for(ben, id, :middle_row)
    for agreed in [none, some(Line.middle_column)] {
      expect refusal(ben, handing_in(ben, id, 6, giving_up: agreed))
        == "You're waiting for the middle row, and handing this in would end that. Nothing has changed."
    }

    _ = ben.send(handing_in(ben, id, 6, giving_up: :middle_row))
    expect room.waiters(id) == "" and notice(ben, id) is none
    expect refusal(ben, waiting_for(ben, id, :middle_row)).contains("“Backyard census” to review")
    room.review(id, "Ben", 6, :approved)
    wait_for(ben, id, :middle_row)

    room.review(id, "Ben", 6, :reopened)
    expect room.submission(id, "Ben", 6).mark == :waiting and room.waiters(id) == ""
    expect notice(ben, id) == Notice { line: :middle_row, ending: :approval_taken_back }

    // That square is on the rising diagonal, so nothing about it ends a wait for that.
    wait_for(ben, id, :rising_diagonal)
    for verdict in [work.Verdict.approved, :reopened] { room.review(id, "Ben", 6, verdict) }
    expect room.waiters(id) == "Ben" and notice(ben, id) is none
  })
}

test "completing the board ends a wait, with nothing to dismiss" {
  play(() => {
    room = Classroom()
    ((id, _), ben) = (room.blocked_board(), room.student("Ben"))
    choose(ben, id, :top_row)
    room.finish(id, ben, [1, 2])
    wait_for(ben, id, :falling_diagonal)
    room.finish(id, ben, [0])
    expect room.waiters(id) == "" and notice(ben, id) is none
  })
}

test "students leave the list as they're disabled, removed or taken off, and a copy has nobody" {
  play(() => {
    room = Classroom()
    ((id, _), admin) = (room.blocked_board(), signed_in("admin"))
    students = ["Ben", "Cy", "Dee", "Eve"].map(name => room.student(name))
    for student in students { wait_for(student, id, :middle_row) }
    [ben, _, dee, eve] = students else panic("there are four")
    choose(ben, id, :top_row)
    wait_for(ben, id, :middle_row)
    expect room.waiters(id) == "Ben Cy Dee Eve"
    wait_for(ben, id, :middle_column)
    expect room.waiters(id) == "Cy Dee Eve Ben"

    for is_disabled in [true, false] {
      admin.send(Server.people.set_disabled(room.id_of("Cy"), is_disabled))
    }

    room.teacher.send(Server.classes.remove_student(room.id, room.id_of("Dee")))
    dee.send(Server.classes.join(room.code))
    taking_off = Server.waiting_list.take_off(id, room.id_of("Eve"))
    for other in [Classroom("Okafor").teacher, copy admin, copy ben] {
      expect refusal(other, taking_off) == "That isn't one of your boards."
    }

    room.teacher.send(taking_off)
    expect refusal(room.teacher, taking_off) == "That student isn't on the waiting list any more."
    expect notice(eve, id) == Notice { line: :middle_row, ending: :taken_off }
    expect room.waiters(id) == "Ben" and notice(dee, id) is none
    expect room.waiters(room.teacher.send(Server.boards.copy_to(id, room.id))) == ""

    room.teacher.send(Server.boards.close(id))
    room.teacher.send(Server.boards.delete(id, Seen.of(boards.Stage.closed)))
  })
}

test "being removed ends a student's waits in that class, and being disabled in every class" {
  play(() => {
    (science, art) = (Classroom(), Classroom("Okafor"))
    ((id, ann), ben) = (science.blocked_board(), science.student("Ben"))
    for student in [copy ann, copy ben] { student.send(Server.classes.join(art.code)) }
    art_boards = [art.board_with_one_place([4]), art.board_with_one_place([4])]
    for board_id in art_boards { choose(ann, board_id, :middle_row) }
    wait_for(ben, id, :middle_row)
    for board_id in art_boards { wait_for(ben, board_id, :middle_row) }
    art.teacher.send(Server.classes.remove_student(art.id, art.id_of("Ben")))
    expect art_boards.all(it => art.waiters(it) == "") and science.waiters(id) == "Ben"

    ben.send(Server.classes.join(art.code))
    wait_for(ben, art_boards[0], :middle_row)
    signed_in("admin").send(Server.people.set_disabled(art.id_of("Ben"), true))
    expect art.waiters(art_boards[0]) == "" and science.waiters(id) == ""
  })
}

test "a student who joins just as they're disabled isn't left on the list" {
  set_time_limit(2m)
  play(() => {
    room = Classroom()
    ((id, _), ben, admin) = (room.blocked_board(), room.student("Ben"), signed_in("admin"))
    joining = waiting_for(ben, id, :middle_row)
    disabling = Server.people.set_disabled(room.id_of("Ben"), true)
    simulate(only: [], () => {
      replies = tasks.map_index(2, i => if i == 0 {
        admin.post_call(disabling)
      } else {
        ben.post_call(joining)
      })

      expect replies[0].status() == 200 and room.waiters(id) == ""
    })
  })
}

test "a screen that's out of date doesn't dismiss a newer notice" {
  play(() => {
    room = Classroom()
    ((id, _), ben) = (room.blocked_board(), room.student("Ben"))
    for line in [Line.middle_row, :middle_column] {
      wait_for(ben, id, line)
      room.teacher.send(Server.waiting_list.take_off(id, room.id_of("Ben")))
    }

    newer = Notice { line: :middle_column, ending: :taken_off }
    expect ben.send(Server.waiting_list.dismiss(id, Seen.of(Notice {
      ..newer,
      line: :middle_row,
    }))) fails _

    expect notice(ben, id) == newer
    ben.send(Server.waiting_list.dismiss(id, Seen.of(newer)))
    expect notice(ben, id) is none
  })
}

// ## Getting the line

fn lines_of(students: [TestClient], board_id: Str) -> List<Line?> {
  students.map(student => progress_of(student, board_id).line)
}

test "a freed place goes to the front of the list, and not to a claim that races for it" {
  set_time_limit(2m)
  play(() => {
    room = Classroom()
    (id, ann) = room.blocked_board()
    (ben, cy, dee) = (room.student("Ben"), room.student("Cy"), room.student("Dee"))
    choose(ben, id, :top_row)
    wait_for(ben, id, :falling_diagonal)
    wait_for(cy, id, :middle_column)
    expect position(ben, id)?.ahead == 0 and position(cy, id)?.ahead == 1
    expect room.waiters(id) == "Ben Cy"

    calls = [claiming(ann, id, :bottom_row), claiming(dee, id, :rising_diagonal)]
    expect refusal(dee, calls[1]).starts_with("That line is blocked")
    simulate(only: [], () => {
      replies = tasks.map_index(2, i => [copy ann, copy dee][i].post_call(calls[i]))
      expect replies[0].status() == 200 and replies[1].contains("That line is blocked")
      expect lines_of([ann, ben, cy, dee], id) == [:bottom_row, :falling_diagonal, none, none]
      expect position(cy, id) == Position { line: :middle_column, ahead: 0 }
    })

    expect refusal(dee, calls[1]).starts_with("That line is blocked")
    kill()
    start([])
    expect room.waiters(id) == "Cy"
    expect notice(ben, id) == Notice { line: :falling_diagonal, ending: :moved }
  })
}

test "of students who join as the place is freed, one gets it or none waits for an open line" {
  set_time_limit(2m)
  play(() => {
    room = Classroom()
    (id, ann) = room.blocked_board()
    people = [ann, room.student("Ben"), room.student("Cy"), room.student("Dee")]
    (switching, joining) = (claiming(ann, id, :top_row), waiting_for(people[1], id, :middle_row))
    simulate(only: [], () => {
      replies =
        tasks.map_index(4, i => people[i].post_call(if i == 0 { switching } else { joining }))
      joined_count = replies[1..].count(reply => reply.status() == 200)
      expect replies[0].status() == 200
      expect replies.count(reply => reply.contains("That line is open")) == 3 - joined_count
      moved = lines_of(people, id).count(line => line == :middle_row)
      expect moved == min(joined_count, 1)
      expect people.count(student => position(student, id) is not none) == joined_count - moved
    })
  })
}

test "a switch and its moves are saved together, even if the server crashes or its disk fails" {
  set_time_limit(3m)
  play(() => {
    room = Classroom()
    ((id, ann), ben) = (room.blocked_board(), room.student("Ben"))
    wait_for(ben, id, :middle_column)
    call = claiming(ann, id, :top_row)
    _ = simulate(() => ann.post_call(call))
    expect (lines_of([ann, ben], id), room.waiters(id), notice(ben, id)?.ending) is (
      [some(:middle_row), none],
      "Ben",
      none,
    ) | ([some(:top_row), some(:middle_column)], "", some(:moved))
  })
}

test "a move frees places for someone who was passed over, ahead of those behind them" {
  play(() => {
    room = Classroom()
    (id, _) = room.blocked_board([1, 4])
    (ben, cy, dee) = (room.student("Ben"), room.student("Cy"), room.student("Dee"))
    choose(ben, id, :top_row)
    wait_for(cy, id, :top_row)
    wait_for(ben, id, :falling_diagonal)
    wait_for(dee, id, :top_row)
    expect position(ben, id)?.ahead == 0 and position(dee, id)?.ahead == 1
    room.teacher.send(Server.classes.remove_student(room.id, room.id_of("Ann")))
    expect lines_of([ben, cy, dee], id) == [:falling_diagonal, :top_row, none]
    expect room.waiters(id) == "Dee"
  })
}

test "nothing is set aside for a student who is passed over, and students are never swapped" {
  play(() => {
    room = Classroom()
    (id, ann) = room.blocked_board([1, 4])
    (ben, cy) = (room.student("Ben"), room.student("Cy"))
    (dee, eve) = (room.student("Dee"), room.student("Eve"))
    choose(ben, id, :top_row)
    wait_for(cy, id, :middle_column)
    wait_for(dee, id, :falling_diagonal)
    choose(ann, id, :bottom_row)
    expect lines_of([cy, dee], id) == [none, :falling_diagonal] and room.waiters(id) == "Cy"

    choose(ben, id, :left_column)
    choose(eve, id, :top_row)
    wait_for(dee, id, :top_row)
    wait_for(eve, id, :middle_row)
    expect lines_of([cy, dee, eve], id) == [none, :falling_diagonal, :top_row]
    expect room.waiters(id) == "Cy Dee Eve"
  })
}

test "a higher limit moves a student with their approvals and their pile, even past the due date" {
  is_lifted = each(false, true)
  play(() => {
    room = Classroom()
    ((id, _), ben, due) = (room.blocked_board(), room.student("Ben"), Clock.now() + 1m)
    room.change(id, plan => plan.due = due)
    choose(ben, id, :top_row)
    room.finish(id, ben, [1])
    submit(ben, id, 0)
    (had, pile) = (progress_of(ben, id), room.teacher.send(Server.reviews.waiting(id)))
    wait(2m)
    wait_for(ben, id, :falling_diagonal)
    room.change(id, plan => plan.tasks[4].places = if is_lifted { none } else { 2 })
    expect progress_of(ben, id) == Progress { line: :falling_diagonal, marks: had.marks }
    expect room.teacher.send(Server.reviews.waiting(id)) == pile and not pile[0].is_late
  })
}

test "nobody joins or is moved on a closed board, and reopening it serves the list" {
  play(() => {
    room = Classroom()
    ((id, ann), ben, cy) = (room.blocked_board(), room.student("Ben"), room.student("Cy"))
    room.finish(id, ann, [4])
    choose(ann, id, :top_row)
    wait_for(ben, id, :middle_row)
    room.teacher.send(Server.boards.close(id))
    expect refusal(cy, waiting_for(cy, id, :middle_column)) == "Your teacher has closed this board."
    room.review(id, "Ann", 4, :reopened)
    expect progress_of(ben, id).line is none and room.waiters(id) == "Ben"
    room.teacher.send(Server.boards.open(id))
    expect progress_of(ben, id).line == :middle_row and room.waiters(id) == ""
  })
}

test "an approval that completes a board by another line frees its places for the list" {
  play(() => {
    room = Classroom()
    id = room.board_with_one_place([4])
    (ann, ben, cy) = (room.student("Ann"), room.student("Ben"), room.student("Cy"))
    choose(ann, id, :top_row)
    room.finish(id, ann, [0, 1])
    choose(ann, id, :rising_diagonal)
    submit(ann, id, 2)
    wait_for(ben, id, :middle_row)
    room.review(id, "Ann", 2, :approved)
    expect lines_of([ann, ben], id) == [:top_row, :middle_row]
      and progress_of(ann, id).is_complete()
    expect refusal(ann, waiting_for(ann, id, :middle_column))
      == "You've already completed this board."
    expect refusal(cy, waiting_for(cy, id, :bottom_row)).starts_with("That line is open to you")
  })
}

test "a student's own switch, or the loss of their approval, can lead to their own move" {
  is_taken_back = each(false, true)
  play(() => {
    room = Classroom()
    ((id, ann), ben) = (room.blocked_board([1, 4]), room.student("Ben"))
    if is_taken_back {
      room.finish(id, ann, [4])
      choose(ann, id, :bottom_row)
    }

    choose(ben, id, :top_row)
    wait_for(ann, id, :top_row)
    wait_for(ben, id, :middle_row)
    if is_taken_back { room.review(id, "Ann", 4, :reopened) } else { choose(ann, id, :bottom_row) }
    expect lines_of([ann, ben], id) == [:top_row, :middle_row] and room.waiters(id) == ""
  })
}
