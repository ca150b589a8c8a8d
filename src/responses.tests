import server/scenarios { wait }
import ./account { joined, signed_in }
import ./classroom { Classroom, choose, handing_in, progress_of, refusal, submit }
import ./main { play }
import ./boards
import ./people

with scenarios

test "a square is handed in once, with a written response, and only on the student's line" {
  play(() => {
    room = Classroom()
    (id, ann) = (room.board(), room.student("Ann"))
    expect refusal(ann, handing_in(ann, id, 0)).starts_with("This square isn't on your line.")
    choose(ann, id, :top_row)
    expect refusal(ann, handing_in(ann, id, 4)).starts_with("This square isn't on your line.")
    for blank in ["", " \n", "\u{a0}", "\u{85}\u{2028}\u{3000}\u{feff}", "\u{200b}", " \u{2060} "] {
      expect refusal(ann, handing_in(ann, id, 0, blank))
        == "Write your response before you hand it in."
    }

    submit(ann, id, 0, "First")
    expect refusal(ann, handing_in(ann, id, 0)) == "You've already handed this square in."
    expect refusal(ann, Server.responses.save(id, 0, Edit.of("First", "Second")))
      == "You've already handed this square in."
    ann.send(Server.responses.take_back(id, 0))
    expect refusal(ann, Server.responses.take_back(id, 0))
      == "This square isn't waiting for your teacher any more."
    submit(ann, id, 0, "Second")
  })
}

test "switching away from a waiting square frees it, and keeps what was written" {
  play(() => {
    room = Classroom()
    (id, ann) = (room.board(), room.student("Ann"))
    choose(ann, id, :top_row)
    for square in 0..=1 { submit(ann, id, square, "Moss") }
    choose(ann, id, :left_column)
    expect progress_of(ann, id).marks[..2] == [:waiting, :to_do]
    expect room.overview(id).taken[1] == 0 and ann.send(Server.responses.get(id, 1)).text == "Moss"
  })
}

test "writing from one device doesn't overwrite newer writing from another" {
  play(() => {
    room = Classroom()
    (id, ann) = (room.board(), room.student("Ann"))
    choose(ann, id, :top_row)
    stale = handing_in(ann, id, 0, "From school")
    _ = ann.send(Server.responses.save(id, 0, Edit.of("", "From home")))
    expect ann.send(stale) fails e and e.code == "changed_elsewhere"
  })
}

test "work after the due date is accepted as late, until the board is closed" {
  play(() => {
    room = Classroom()
    (id, ann) = (room.board(), room.student("Ann"))
    due = Clock.now() + 1m
    room.change(id, plan => plan.due = due)
    choose(ann, id, :top_row)
    submit(ann, id, 0)
    wait(2m)
    submit(ann, id, 1)
    expect [0, 1, 2].map(square => ann.send(Server.responses.get(id, square)).is_late)
      == [false, true, false]

    room.teacher.send(Server.boards.close(id))
    for (person, reason) in [
      (ann, "Your teacher has closed this board."),
      (joined("Mal"), "That board isn't in any of your classes."),
    ] {
      expect refusal(person, Server.responses.hand_in(id, 2, none, Edit.of("", "Worms"))) == reason
      expect refusal(person, Server.responses.save(id, 2, Edit.of("", "Worms"))) == reason
      expect refusal(person, Server.responses.take_back(id, 0)) == reason
    }
  })
}

test "a disabled student can't read their work or hand in more, and keeps their places" {
  play(() => {
    room = Classroom()
    (id, ann) = (room.board(), room.student("Ann"))
    choose(ann, id, :top_row)
    submit(ann, id, 0)
    next = handing_in(ann, id, 1)
    signed_in("admin").send(Server.people.set_disabled(room.id_of("Ann"), true))
    expect ann.send(Server.responses.get(id, 0)) fails e and e.kind is :signed_out
    expect ann.send(next) fails e and e.kind is :signed_out
    expect room.overview(id).taken == [1, 1, 1, 0, 0, 0, 0, 0, 0]
  })
}
