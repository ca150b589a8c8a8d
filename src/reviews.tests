import tasks
import server/scenarios { wait }
import ../share/progress { with_approved }
import ./boards
import ./classroom { Classroom, choose, claiming, progress_of, refusal, submit }
import ./main { play }
import ./responses

with scenarios

test "an approved square and its place are kept through a switch, and count on a later line" {
  play(() => {
    room = Classroom()
    (id, ann, bo) = (room.board(), room.student("Ann"), room.student("Bo"))
    room.change(id, plan => plan.tasks[4].places = 1)
    choose(ann, id, :middle_row)
    room.finish(id, ann, [4])
    choose(ann, id, :top_row)
    expect room.overview(id).taken == [1, 1, 1, 0, 1, 0, 0, 0, 0]
    expect refusal(bo, claiming(bo, id, :middle_row)).contains("blocked")

    room.finish(id, ann, [0, 1])
    expect not progress_of(ann, id).is_complete()
    choose(ann, id, :middle_column)
    room.finish(id, ann, [7])
    expect progress_of(ann, id).is_complete()
    expect refusal(ann, claiming(ann, id, :bottom_row)) == "You've already completed this board."
  })
}

test "a response isn't approved if it has been rewritten since the teacher read it" {
  play(() => {
    room = Classroom()
    (id, ann) = (room.board(), room.student("Ann"))
    choose(ann, id, :top_row)
    submit(ann, id, 0, "A careful answer")
    approving = Server.reviews.decide(id, Seen.of(room.submission(id, "Ann", 0)), :approved, "")
    ann.send(Server.responses.take_back(id, 0))
    expect refusal(room.teacher, approving).starts_with("That work has been changed or taken back")
    submit(ann, id, 0, "Rubbish")
    expect refusal(room.teacher, approving).starts_with("That work has been changed or taken back")
  })
}

test "when an approval, a switch and a classmate's claim race, only one student gets the place" {
  set_time_limit(2m)
  play(() => {
    room = Classroom()
    (id, ann, bo) = (room.board(), room.student("Ann"), room.student("Bo"))
    room.change(id, plan => plan.tasks[4].places = 1)
    choose(ann, id, :middle_row)
    submit(ann, id, 4)
    approving = Server.reviews.decide(id, Seen.of(room.submission(id, "Ann", 4)), :approved, "")
    racers = [
      (room.teacher, approving),
      (ann, claiming(ann, id, :top_row)),
      (bo, claiming(bo, id, :middle_row)),
    ]
    simulate(only: [], () => {
      worked = tasks.map_index(3, i => racers[i].0.post_call(racers[i].1).status() == 200)
      expect worked is [true, false, false] | [false, true, _]
      expect progress_of(ann, id).holds(4) == worked[0]
        and progress_of(bo, id).holds(4) == worked[2]
    })
  })
}

test "work is sent back with a reason, and a rewrite after the due date isn't late" {
  play(() => {
    room = Classroom()
    (id, ann, due) = (room.board(), room.student("Ann"), Clock.now() + 1m)
    room.change(id, plan => plan.due = due)
    choose(ann, id, :top_row)
    submit(ann, id, 0, "Frogs")
    expect room.review(id, "Ann", 0, :sent_back) fails e
      and e.message.starts_with("Write a comment")
    room.review(id, "Ann", 0, :sent_back, "Say more.")
    expect room.review(id, "Ann", 0, :approved) fails e
      and e.message.starts_with("That decision doesn't fit")

    wait(2m)
    submit(ann, id, 0, "Frogs and newts")
    expect room.teacher.send(Server.reviews.waiting(id)) is [again]
      and not again.is_late
      and again.reviews[0].response == "Frogs"
  })
}

test "a square that loses its approval waits again, unless the student has moved on" {
  play(() => {
    room = Classroom()
    (id, ann) = (room.board(), room.student("Ann"))
    choose(ann, id, :top_row)
    room.finish(id, ann, [0, 1, 2])
    room.review(id, "Ann", 2, :reopened)
    expect progress_of(ann, id).marks[2] == :waiting
    choose(ann, id, :bottom_row)
    room.review(id, "Ann", 1, :reopened)
    expect progress_of(ann, id) == with_approved(:bottom_row, [0])
  })
}

test "taking an approval back after a switch frees the only place for a classmate" {
  play(() => {
    room = Classroom()
    (id, ann, ben) = (room.board(), room.student("Ann"), room.student("Ben"))
    room.change(id, plan => plan.tasks[0].places = 1)
    room.leave_top_left_approved(id, ann)
    submit(ann, id, 6)
    expect refusal(ben, claiming(ben, id, :top_row)).contains("blocked")

    room.review(id, "Ann", 0, :reopened)
    expect progress_of(ann, id) == Progress { line: :bottom_row }.marked(6, :waiting)
    expect room.teacher.send(Server.reviews.waiting(id)).map(it => it.submission.square) == [6]
    kept = ann.send(Server.responses.get(id, 0))
    expect kept.text == "Frogs eat flies."
    expect kept.reviews.map(it => it.verdict) == [:approved, :reopened]

    choose(ben, id, :top_row)
    expect refusal(ann, claiming(ann, id, :top_row)).contains("blocked")
  })
}

test "only their teacher takes back a finisher's spare approval, once, even on a closed board" {
  play(() => {
    room = Classroom()
    (id, ann) = (room.board(), room.student("Ann"))
    room.leave_top_left_approved(id, ann)
    room.finish(id, ann, [6, 7, 8])
    room.teacher.send(Server.boards.close(id))
    taking_back = Server.reviews.decide(id, Seen.of(room.submission(id, "Ann", 0)), :reopened, "")
    expect refusal(Classroom("Okafor").teacher, taking_back) == "That isn't one of your boards."

    room.teacher.send(taking_back)
    expect progress_of(ann, id) == with_approved(:bottom_row, [6, 7, 8])
    expect room.overview(id).taken == [0, 0, 0, 0, 0, 0, 1, 1, 1]
    expect refusal(room.teacher, taking_back).starts_with("That work has been changed")
    expect ann.send(Server.responses.get(id, 0)).reviews.size == 2
  })
}

test "an approval isn't taken back if it has left the student's line, or rejoined it, unseen" {
  play(() => {
    room = Classroom()
    (id, ann) = (room.board(), room.student("Ann"))
    choose(ann, id, :top_row)
    room.finish(id, ann, [0])
    for line in [grid.Line.bottom_row, :left_column] {
      taking_back = Server.reviews.decide(id, Seen.of(room.submission(id, "Ann", 0)), :reopened, "")
      choose(ann, id, line)
      expect refusal(room.teacher, taking_back).starts_with("That work has been changed")
    }
  })
}

test "when taking an approval back races with two claims of its place, only one student gets it" {
  set_time_limit(2m)
  play(() => {
    room = Classroom()
    (id, ann, ben) = (room.board(), room.student("Ann"), room.student("Ben"))
    room.change(id, plan => plan.tasks[0].places = 1)
    room.leave_top_left_approved(id, ann)
    taking_back = Server.reviews.decide(id, Seen.of(room.submission(id, "Ann", 0)), :reopened, "")
    racers = [
      (room.teacher, taking_back),
      (ann, claiming(ann, id, :top_row)),
      (ben, claiming(ben, id, :top_row)),
    ]
    simulate(only: [], () => {
      worked = tasks.map_index(3, i => racers[i].0.post_call(racers[i].1).status() == 200)
      expect worked is [false, true, false] | [true, false, _]
      expect progress_of(ann, id).holds(0) == worked[1]
        and progress_of(ben, id).holds(0) == worked[2]
    })
  })
}

test "a student whom an earlier version of the app left complete off their own line stays complete" {
  stuck = with_approved(:right_column, [0, 1, 2, 3])
  expect take_back_off_line(stuck, 3) == with_approved(:right_column, [0, 1, 2])
  expect take_back_off_line(stuck, 0) fails e and e.message.starts_with("This square completes")
}

test "if an approval finishes two lines, the teacher can still take one back on the claimed line" {
  play(() => {
    room = Classroom()
    (id, ann) = (room.board(), room.student("Ann"))
    choose(ann, id, :top_row)
    room.finish(id, ann, [0, 1])
    choose(ann, id, :right_column)
    room.finish(id, ann, [5, 8, 2])
    expect progress_of(ann, id).line == :right_column
    room.review(id, "Ann", 8, :reopened)
    expect progress_of(ann, id).marks[8] == :to_do and progress_of(ann, id).is_complete()
  })
}

test "a square that loses its approval on a board that stays complete frees its place" {
  play(() => {
    room = Classroom()
    (id, ann, bo) = (room.board(), room.student("Ann"), room.student("Bo"))
    room.change(id, plan => plan.tasks[5].places = 1)
    choose(ann, id, :top_row)
    room.finish(id, ann, [0, 1])
    choose(ann, id, :right_column)
    room.finish(id, ann, [5, 8, 2])
    room.review(id, "Ann", 5, :reopened)
    expect refusal(bo, claiming(bo, id, :middle_row)) == "accepted"

    // The top row is now what completes her board, so that's where approvals can be taken back.
    room.review(id, "Ann", 0, :reopened)
    expect not progress_of(ann, id).is_complete()
  })
}

test "a student who is removed loses the board, and has their approved squares if they return" {
  play(() => {
    room = Classroom()
    (id, ann) = (room.board(), room.student("Ann"))
    choose(ann, id, :middle_row)
    room.finish(id, ann, [4])
    submit(ann, id, 5)
    room.teacher.send(Server.classes.remove_student(room.id, room.id_of("Ann")))
    expect room.overview(id).taken == [0, 0, 0, 0, 1, 0, 0, 0, 0]
    expect room.teacher.send(Server.reviews.waiting(id)).is_empty()
    expect refusal(ann, Server.responses.get(id, 4)) == "That board isn't in any of your classes."

    ann.send(Server.classes.join(room.code))
    expect progress_of(ann, id).marks[3..6] == [:to_do, :approved, :to_do]
  })
}

test "nobody else can read the pile or approve from it, even the student" {
  play(() => {
    room = Classroom()
    (id, ann) = (room.board(), room.student("Ann"))
    choose(ann, id, :top_row)
    submit(ann, id, 0)
    seen = Seen.of(room.submission(id, "Ann", 0))
    for other in [ann, Classroom("Okafor").teacher] {
      answers = [
        refusal(other, Server.reviews.waiting(id)),
        refusal(other, Server.reviews.standings(id)),
        refusal(other, Server.reviews.accounts(id)),
        refusal(other, Server.reviews.portfolio(id, room.id_of("Ann"))),
        refusal(other, Server.reviews.decide(id, seen, :approved, "")),
      ]

      expect answers.all(answer => answer == "That isn't one of your boards.")
    }
  })
}

test "a refused decision doesn't tell a teacher whether they've guessed unfinished writing" {
  play(() => {
    room = Classroom()
    (id, ann) = (room.board(), room.student("Ann"))
    choose(ann, id, :top_row)
    submit(ann, id, 0, "Frogs")
    room.review(id, "Ann", 0, :sent_back, "Say more.")
    _ = ann.send(Server.responses.save(id, 0, calls.Edit.of("Frogs", "Newts")))
    for text in ["Newts", "Toads"] {
      guess = Seen.of(Submission { ..room.submission(id, "Ann", 0), text })
      expect refusal(room.teacher, Server.reviews.decide(id, guess, :approved, ""))
        == "That work has been changed or taken back since you saw it, so nothing was decided."
    }
  })
}
