import tasks
import server/scenarios { wait }
import ./classroom { Classroom, choose, claiming, progress_of, refusal, submit }
import ./main { play }
import ./responses

with scenarios

test "an approved square and its place are kept through a switch, and count on a later line" {
  play(() => {
    room = Classroom()
    (id, ann, bo) = (room.board(), room.student("Ann"), room.student("Bo"))
    room.change(id, plan => plan.tasks[4].places = 1)
    choose(ann, id, :middle_row)
    room.finish(id, ann, [4])
    choose(ann, id, :top_row)
    expect room.overview(id).taken == [1, 1, 1, 0, 1, 0, 0, 0, 0]
    expect refusal(bo, claiming(bo, id, :middle_row)).contains("blocked")

    room.finish(id, ann, [0, 1])
    expect not progress_of(ann, id).is_complete()
    choose(ann, id, :middle_column)
    room.finish(id, ann, [7])
    expect progress_of(ann, id).is_complete()
    expect refusal(ann, claiming(ann, id, :bottom_row)) == "You've already completed this board."
  })
}

test "a response isn't approved if it has been rewritten since the teacher read it" {
  play(() => {
    room = Classroom()
    (id, ann) = (room.board(), room.student("Ann"))
    choose(ann, id, :top_row)
    submit(ann, id, 0, "A careful answer")
    approving = Server.reviews.decide(id, Seen.of(room.submission(id, "Ann", 0)), :approved, "")
    ann.send(Server.responses.take_back(id, 0))
    expect refusal(room.teacher, approving).starts_with("That work has been changed or taken back")
    submit(ann, id, 0, "Rubbish")
    expect refusal(room.teacher, approving).starts_with("That work has been changed or taken back")
  })
}

test "when an approval, a switch and a classmate's claim race, only one student gets the place" {
  set_time_limit(2m)
  play(() => {
    room = Classroom()
    (id, ann, bo) = (room.board(), room.student("Ann"), room.student("Bo"))
    room.change(id, plan => plan.tasks[4].places = 1)
    choose(ann, id, :middle_row)
    submit(ann, id, 4)
    approving = Server.reviews.decide(id, Seen.of(room.submission(id, "Ann", 4)), :approved, "")
    racers = [
      (room.teacher, approving),
      (ann, claiming(ann, id, :top_row)),
      (bo, claiming(bo, id, :middle_row)),
    ]
    simulate(only: [], () => {
      worked = tasks.map_index(3, i => racers[i].0.post_call(racers[i].1).status() == 200)
      expect worked is [true, false, false] | [false, true, _]
      expect progress_of(ann, id).holds(4) == worked[0]
        and progress_of(bo, id).holds(4) == worked[2]
    })
  })
}

test "work is sent back with a reason, and a rewrite after the due date isn't late" {
  play(() => {
    room = Classroom()
    (id, ann, due) = (room.board(), room.student("Ann"), Clock.now() + 1m)
    room.change(id, plan => plan.due = due)
    choose(ann, id, :top_row)
    submit(ann, id, 0, "Frogs")
    expect room.review(id, "Ann", 0, :sent_back) fails e
      and e.message.starts_with("Write a comment")
    room.review(id, "Ann", 0, :sent_back, "Say more.")
    expect room.review(id, "Ann", 0, :approved) fails e
      and e.message.starts_with("That decision doesn't fit")

    wait(2m)
    submit(ann, id, 0, "Frogs and newts")
    expect room.teacher.send(Server.reviews.waiting(id)) is [again]
      and not again.is_late
      and again.reviews[0].response == "Frogs"
  })
}

test "an approval can be taken back until the student has moved on" {
  play(() => {
    room = Classroom()
    (id, ann) = (room.board(), room.student("Ann"))
    choose(ann, id, :top_row)
    room.finish(id, ann, [0, 1, 2])
    room.review(id, "Ann", 2, :reopened)
    expect progress_of(ann, id).marks[2] == :waiting
    choose(ann, id, :bottom_row)
    expect room.review(id, "Ann", 1, :reopened) fails e
      and e.message.ends_with("they keep this approval.")
  })
}

test "if an approval finishes two lines, the teacher can still take one back on the claimed line" {
  play(() => {
    room = Classroom()
    (id, ann) = (room.board(), room.student("Ann"))
    choose(ann, id, :top_row)
    room.finish(id, ann, [0, 1])
    choose(ann, id, :right_column)
    room.finish(id, ann, [5, 8, 2])
    expect progress_of(ann, id).line == :right_column
    room.review(id, "Ann", 8, :reopened)
    expect progress_of(ann, id).marks[8] == :to_do and progress_of(ann, id).is_complete()
  })
}

test "a square that loses its approval on a board that stays complete frees its place" {
  play(() => {
    room = Classroom()
    (id, ann, bo) = (room.board(), room.student("Ann"), room.student("Bo"))
    room.change(id, plan => plan.tasks[5].places = 1)
    choose(ann, id, :top_row)
    room.finish(id, ann, [0, 1])
    choose(ann, id, :right_column)
    room.finish(id, ann, [5, 8, 2])
    room.review(id, "Ann", 5, :reopened)
    expect refusal(bo, claiming(bo, id, :middle_row)) == "accepted"

    // The top row is now what completes her board, so that's where approvals can be taken back.
    room.review(id, "Ann", 0, :reopened)
    expect not progress_of(ann, id).is_complete()
  })
}

test "a student who is removed loses the board, and has their approved squares if they return" {
  play(() => {
    room = Classroom()
    (id, ann) = (room.board(), room.student("Ann"))
    choose(ann, id, :middle_row)
    room.finish(id, ann, [4])
    submit(ann, id, 5)
    room.teacher.send(Server.classes.remove_student(room.id, room.id_of("Ann")))
    expect room.overview(id).taken == [0, 0, 0, 0, 1, 0, 0, 0, 0]
    expect room.teacher.send(Server.reviews.waiting(id)).is_empty()
    expect refusal(ann, Server.responses.get(id, 4)) == "That board isn't in any of your classes."

    ann.send(Server.classes.join(room.code))
    expect progress_of(ann, id).marks[3..6] == [:to_do, :approved, :to_do]
  })
}

test "nobody else can read the pile or approve from it, even the student" {
  play(() => {
    room = Classroom()
    (id, ann) = (room.board(), room.student("Ann"))
    choose(ann, id, :top_row)
    submit(ann, id, 0)
    seen = Seen.of(room.submission(id, "Ann", 0))
    for other in [ann, Classroom("Okafor").teacher] {
      answers = [
        refusal(other, Server.reviews.waiting(id)),
        refusal(other, Server.reviews.standings(id)),
        refusal(other, Server.reviews.accounts(id)),
        refusal(other, Server.reviews.portfolio(id, room.id_of("Ann"))),
        refusal(other, Server.reviews.decide(id, seen, :approved, "")),
      ]

      expect answers.all(answer => answer == "That isn't one of your boards.")
    }
  })
}

test "a refused decision doesn't tell a teacher whether they've guessed unfinished writing" {
  play(() => {
    room = Classroom()
    (id, ann) = (room.board(), room.student("Ann"))
    choose(ann, id, :top_row)
    submit(ann, id, 0, "Frogs")
    room.review(id, "Ann", 0, :sent_back, "Say more.")
    _ = ann.send(Server.responses.save(id, 0, calls.Edit.of("Frogs", "Newts")))
    for text in ["Newts", "Toads"] {
      guess = Seen.of(Submission { ..room.submission(id, "Ann", 0), text })
      expect refusal(room.teacher, Server.reviews.decide(id, guess, :approved, ""))
        == "That work has been changed or taken back since you saw it, so nothing was decided."
    }
  })
}
