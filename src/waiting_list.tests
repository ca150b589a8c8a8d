// Unless a test says otherwise, the center has one place, which Ann has, and no other task a limit.
import server/scenarios { TestClient }
import ./account { joined }
import ./boards
import ./classroom { Classroom, choose, progress_of, refusal, submit, wait_for, waiting_for }
import ./homework
import ./main { play }

with scenarios

// Returns a board where these squares have one place, and Ann, who has its middle row.
pub fn blocked_board(room: Classroom, scarce: [Square] = [4]) -> (Text, TestClient) {
  (id, ann) = (room.board_with_one_place(scarce), room.student("Ann"))
  choose(ann, id, :middle_row)
  (id, ann)
}

fn position(student: TestClient, board_id: Str) -> Position? {
  student.send(Server.homework.get(board_id)).wait
}

test "waiting holds no place, and only asking for another line costs a student their turn" {
  play(() => {
    room = Classroom()
    ((id, _), ben, cy) = (blocked_board(room), room.student("Ben"), room.student("Cy"))
    for student in [copy cy, copy ben] { wait_for(student, id, :middle_row) }
    expect room.overview(id).taken == [0, 0, 0, 1, 1, 1, 0, 0, 0]

    for line in [Line.top_row, :bottom_row] { choose(cy, id, line) }
    wait_for(cy, id, :middle_row)
    expect room.waiters(id) == "Cy Ben"
    wait_for(cy, id, :middle_column)
    expect room.waiters(id) == "Ben Cy" and progress_of(cy, id).line == :bottom_row
    expect position(cy, id) == Position { line: :middle_column, ahead: 1 }
  })
}

test "a student is only behind those who lack a place on one of the same full tasks" {
  play(() => {
    room = Classroom()
    (id, ann) = blocked_board(room, [1, 4])
    (ben, cy, dee) = (room.student("Ben"), room.student("Cy"), room.student("Dee"))
    choose(ben, id, :top_row)
    for student in [copy ben, copy ann] { wait_for(student, id, :middle_column) }
    wait_for(cy, id, :top_row)
    wait_for(dee, id, :middle_column)
    expect [ben, ann, cy, dee].map(student => position(student, id)?.ahead else -1) == [0, 0, 1, 3]
    expect room.teacher.send(Server.waiting_list.waiters(id)).map(it => it.needs)
      == [[4], [1], [1], [1, 4]]
  })
}

test "a wait is refused for an open line, from an old screen, or with other work in the pile" {
  play(() => {
    room = Classroom()
    ((id, ann), ben) = (blocked_board(room), room.student("Ben"))
    is_open = "That line is open to you, so there's no need to wait for it."
    expect refusal(ben, waiting_for(ben, id, :top_row)) == is_open
    expect refusal(ann, waiting_for(ann, id, :middle_column)) == is_open

    stale = waiting_for(ben, id, :middle_row)
    choose(ben, id, :top_row)
    expect refusal(ben, stale).starts_with("Your board has changed since you saw it.")

    submit(ben, id, 0)
    wait_for(ben, id, :falling_diagonal)
    expect refusal(ben, waiting_for(ben, id, :middle_row))
      == "You can't wait for that line while your teacher has “Food web poster” to review, since moving would take your work off their pile."
    expect position(ben, id)?.line == :falling_diagonal
  })
}

test "only the class waits and only its teacher sees who, and a closed board can still be left" {
  play(() => {
    room = Classroom()
    ((id, _), ben) = (blocked_board(room), room.student("Ben"))
    (call, leaving) = (waiting_for(ben, id, :middle_row), Server.waiting_list.leave(id))
    for other in [joined("Mal"), copy room.teacher] {
      expect refusal(other, call) == "That board isn't in any of your classes."
    }

    ben.send(call)
    expect refusal(ben, Server.waiting_list.waiters(id)) == "That isn't one of your boards."
    room.teacher.send(Server.boards.close(id))
    expect room.waiters(id) == "Ben"
    ben.send(leaving)
    expect room.waiters(id) == "" and position(ben, id) is none
    expect refusal(ben, leaving) == "You aren't on the waiting list any more."
    expect refusal(ben, call) == "Your teacher has closed this board."
  })
}
