// The center has one place, and no other task a limit. Ann has it, on the middle row.
import tasks
import server/scenarios { TestClient }
import ./account { joined, signed_in }
import ./boards
import ./classes
import ./classroom {
  Classroom, choose, claiming, handing_in, progress_of, refusal, released, submit, wait_for,
}
import ./homework
import ./main { play }
import ./responses
import ./reviews
import ./waiting_list

with scenarios

test "a release frees a line on one board, and its student can claim it again, even when overdue" {
  play(() => {
    room = Classroom()
    ((id, ann), ben, other) = (room.blocked_board(), room.student("Ben"), room.board())
    choose(ann, other, :top_row)
    room.change(id, plan => plan.due = Moment.epoch())
    room.release(id, "Ann", :middle_row)
    expect progress_of(ann, id).line is none and room.overview(id).taken == [0; 9]
    expect progress_of(ann, other).line == :top_row

    choose(ann, id, :middle_row)
    expect refusal(ben, claiming(ben, id, :falling_diagonal)).starts_with("That line is blocked")
    room.release(id, "Ann", :middle_row)
    choose(ben, id, :falling_diagonal)
  })
}

test "only the class's teacher releases a line, if there is one, on an open board" {
  play(() => {
    room = Classroom()
    ((id, ann), ben, _) = (room.blocked_board(), room.student("Ben"), room.student("Cy"))
    call = room.releasing(id, "Ann", :middle_row)
    for other in [copy ann, ben, Classroom("Okafor").teacher, signed_in("admin"), joined("Mal")] {
      expect refusal(other, call) == "That isn't one of your boards."
    }

    expect refusal(room.teacher, room.releasing(id, "Cy", :middle_row))
      == "That student has no line to release."
    room.teacher.send(Server.boards.close(id))
    expect refusal(room.teacher, call) == "This board is closed. Reopen it to release a line."
    expect progress_of(ann, id).line == :middle_row

    room.teacher.send(Server.boards.open(id))
    room.teacher.send(call)
    expect progress_of(ann, id).line is none
    room.teacher.send(Server.classes.remove_student(room.id, room.id_of("Ann")))
    expect refusal(room.teacher, call) == "That student isn't in this class."
  })
}

test "a release never undoes a hand-in, and works once the teacher has decided on it" {
  play(() => {
    room = Classroom()
    (id, ann) = room.blocked_board()
    call = room.releasing(id, "Ann", :middle_row)
    for square in [3, 4] { submit(ann, id, square) }
    room.review(id, "Ann", 4, :approved)
    pile = room.teacher.send(Server.reviews.waiting(id))
    expect refusal(room.teacher, call).starts_with("They've handed in work that's waiting for you.")
    expect room.teacher.send(Server.reviews.waiting(id)) == pile

    room.review(id, "Ann", 3, :sent_back, "Say more.")
    written = [3, 4].map(square => ann.send(Server.responses.get(id, square)))
    room.teacher.send(call)
    expect [3, 4].map(square => ann.send(Server.responses.get(id, square))) == written
    expect room.overview(id).taken == [0, 0, 0, 0, 1, 0, 0, 0, 0]

    // With no line, her approval is off it, so taking that back frees its place.
    room.review(id, "Ann", 4, :reopened)
    expect room.overview(id).taken == [0; 9]
  })
}

test "a student whose board is complete stays on their finished line" {
  play(() => {
    room = Classroom()
    (id, ann) = room.blocked_board()
    room.finish(id, ann, [3, 4, 5])
    expect refusal(room.teacher, room.releasing(id, "Ann", :middle_row))
      == "They've completed this board, so their line has no place to free."
    expect progress_of(ann, id).is_on_finished_line()
  })
}

test "the freed places go to the waiting list, and a released student keeps their turn" {
  bens_line = each(Line.top_row, :bottom_row)
  play(() => {
    room = Classroom()
    ((id, ann), ben, cy) = (room.blocked_board([1, 4]), room.student("Ben"), room.student("Cy"))
    choose(ben, id, bens_line)
    if bens_line == :bottom_row { choose(cy, id, :top_row) }
    wait_for(ann, id, :top_row)
    wait_for(ben, id, :falling_diagonal)
    room.release(id, "Ann", :middle_row)
    expect progress_of(ben, id).line == :falling_diagonal

    // If Ben had the top row, his move opens it for her.
    hers = (progress_of(ann, id).line, room.waiters(id), released(ann, id))
    if bens_line == :top_row {
      expect hers == (some(Line.top_row), "", none)
    } else {
      expect hers == (none, "Ann", some(Line.middle_row))
    }
  })
}

test "the message outlasts a wait, its notice and a removal, but not a move to a line" {
  play(() => {
    room = Classroom()
    ((id, ann), ben) = (room.blocked_board(), room.student("Ben"))
    room.release(id, "Ann", :middle_row)
    choose(ben, id, :middle_row)
    room.teacher.send(Server.classes.remove_student(room.id, room.id_of("Ann")))
    ann.send(Server.classes.join(room.code))
    wait_for(ann, id, :middle_column)
    room.teacher.send(Server.waiting_list.take_off(id, room.id_of("Ann")))
    board = ann.send(Server.homework.get(id))
    expect board.released == :middle_row and board.notice?.ending == :taken_off

    wait_for(ann, id, :middle_column)
    room.release(id, "Ben", :middle_row)
    expect progress_of(ann, id).line == :middle_column and released(ann, id) is none

    // Ben's message goes with the board.
    room.teacher.send(Server.boards.close(id))
    room.teacher.send(Server.boards.delete(id, Seen.of(boards.Stage.closed)))
  })
}

test "a message can be dismissed on a closed board, but not from a screen that showed another" {
  play(() => {
    room = Classroom()
    (id, ann) = room.blocked_board()
    room.release(id, "Ann", :middle_row)
    choose(ann, id, :top_row)
    room.release(id, "Ann", :top_row)
    room.teacher.send(Server.boards.close(id))
    expect ann.send(Server.releases.dismiss(id, Seen.of(Line.middle_row))) fails _
    expect released(ann, id) == :top_row
    for _ in 0..2 { ann.send(Server.releases.dismiss(id, Seen.of(Line.top_row))) }
    expect released(ann, id) is none
  })
}

test "a release, its message and its moves are saved together, even if the server or its disk fails" {
  set_time_limit(3m)
  play(() => {
    room = Classroom()
    ((id, ann), ben) = (room.blocked_board(), room.student("Ben"))
    wait_for(ben, id, :middle_column)
    call = room.releasing(id, "Ann", :middle_row)
    _ = simulate(() => room.teacher.post_call(call))
    expect (progress_of(ann, id).line, released(ann, id), progress_of(ben, id).line) is (
      some(:middle_row),
      none,
      none,
    ) | (none, some(:middle_row), some(:middle_column))
  })
}

test "a release that races with a switch never takes the new line" {
  set_time_limit(2m)
  play(() => {
    room = Classroom()
    (id, ann) = room.blocked_board()
    calls = [room.releasing(id, "Ann", :middle_row), claiming(ann, id, :top_row)]
    simulate(only: [], () => {
      replies = tasks.map_index(2, i => [copy room.teacher, copy ann][i].post_call(calls[i]))
      if replies[0].status() == 200 {
        expect replies[1].contains("Your board has changed") and progress_of(ann, id).line is none
      } else {
        expect replies[0].contains("changed line") and progress_of(ann, id).line == :top_row
      }
    })
  })
}

test "of a release and a hand-in that race, just one works" {
  set_time_limit(2m)
  play(() => {
    room = Classroom()
    (id, ann) = room.blocked_board()
    (releasing, handing) = (room.releasing(id, "Ann", :middle_row), handing_in(ann, id, 4))
    simulate(only: [], () => {
      replies = tasks.map_index(2, i => if i == 0 {
        room.teacher.post_call(releasing)
      } else {
        ann.post_call(handing)
      })

      hers = progress_of(ann, id)
      if replies[0].status() == 200 {
        expect replies[1].contains("isn't on your line") and hers.line is none
      } else {
        expect replies[0].contains("waiting for you") and hers.marks[4] == :waiting
      }
    })
  })
}
