import tasks
import server/scenarios { anonymous, kill, start }
import ./account { joined }
import ./classroom { Classroom, choose, claiming, progress_of, refusal }
import ./main { play }
import ./classes
import ./boards

with scenarios

test "a blocked line takes none of its places, and the student keeps the ones that they had" {
  play(() => {
    room = Classroom()
    (id, cy) = (room.board(), room.student("Cy"))
    for name in ["Ann", "Bo"] { choose(room.student(name), id, :middle_row) }
    choose(cy, id, :right_column)
    expect refusal(cy, claiming(cy, id, :middle_column))
      == "That line is blocked, since there's no place left on “Pond water lab”. Nothing of yours has changed."
    expect room.overview(id).taken == [0, 0, 1, 2, 2, 3, 0, 0, 1]
  })
}

test "of four students who race for the last place, one gets a line and the rest get nothing" {
  set_time_limit(2m)
  play(() => {
    room = Classroom()
    id = room.board()
    choose(room.student("Ann"), id, :middle_row)
    students = ["Bo", "Cy", "Di", "Ed"].map(name => room.student(name))
    lines: [Line] = [:middle_row, :middle_column, :falling_diagonal, :rising_diagonal]
    simulate(only: [], () => {
      replies = tasks.map_index(
        4,
        i => students[i].post_call(Server.homework.claim_line(id, lines[i], Seen.of(Progress {}))),
      )
      expect replies.count(reply => reply.status() == 200) == 1
      taken = room.overview(id).taken
      expect taken[4] == 2 and taken.sum() == 6
    })
  })
}

test "a switch keeps a full square that both lines share, and frees one that's left behind" {
  play(() => {
    room = Classroom()
    (id, ann, bo) = (room.board(), room.student("Ann"), room.student("Bo"))
    room.change(id, plan => plan.tasks[4].places = 1)
    choose(ann, id, :middle_row)
    choose(ann, id, :middle_column)
    expect refusal(bo, claiming(bo, id, :middle_row)).contains("blocked")
    choose(ann, id, :top_row)
    choose(bo, id, :middle_row)
    expect room.overview(id).taken == [1, 1, 1, 1, 1, 1, 0, 0, 0]
  })
}

test "a limit can't go below the places that are taken, and removing a student frees theirs" {
  play(() => {
    room = Classroom()
    id = room.board()
    for name in ["Ann", "Bo"] { choose(room.student(name), id, :middle_row) }
    expect room.change(id, plan => plan.tasks[3].places = 1) fails e
      and e.message
        == "2 students already have a place on “Wolves of Yellowstone”, so it needs at least 2."
    room.teacher.send(Server.classes.remove_student(room.id, room.id_of("Bo")))
    room.change(id, plan => plan.tasks[3].places = 1)
  })
}

test "a switch from a screen that's out of date is refused" {
  play(() => {
    room = Classroom()
    (id, ann) = (room.board(), room.student("Ann"))
    stale = claiming(ann, id, :top_row)
    choose(ann, id, :middle_row)
    expect refusal(ann, stale).starts_with("Your board has changed since you saw it.")
    expect progress_of(ann, id).line == :middle_row
  })
}

test "only a student of the class can claim a line, and only while the board is open" {
  play(() => {
    room = Classroom()
    (id, ann) = (room.draft(), room.student("Ann"))
    call = Server.homework.claim_line(id, :top_row, Seen.of(Progress {}))
    unknown = "That board isn't in any of your classes."
    expect refusal(ann, call) == unknown and refusal(ann, Server.homework.get(id)) == unknown

    room.teacher.send(Server.boards.open(id))
    for other in [joined("Mal"), copy room.teacher] {
      expect refusal(other, call) == unknown and refusal(other, Server.homework.get(id)) == unknown
    }

    expect anonymous().send(call) fails e and e.kind is :signed_out
    room.teacher.send(Server.boards.close(id))
    expect refusal(ann, call) == "Your teacher has closed this board."
    room.teacher.send(Server.boards.open(id))
    ann.send(call)
  })
}

test "a claim is saved whole or not at all, even if the server crashes or its disk fails" {
  set_time_limit(3m)
  play(() => {
    room = Classroom()
    (id, ann) = (room.board(), room.student("Ann"))
    (call, same_call) = (claiming(ann, id, :middle_row), ann.with_header("idempotency-key", "k1"))
    _ = simulate(() => same_call.post_call(call))
    expect room.overview(id).taken.sum() is 0 | 3

    same_call.send(call)
    kill()
    start([])
    expect room.overview(id).taken == [0, 0, 0, 1, 1, 1, 0, 0, 0]
  })
}
