import server/scenarios
import ./classroom { Classroom, refusal }
import ./main { play }
import ./classes

with scenarios

test "a board isn't published, or left published, with a task that has no name" {
  play(() => {
    room = Classroom()
    draft = room.draft()
    room.change(draft, plan => plan.tasks[8].title = " ")
    expect refusal(room.teacher, Server.boards.open(draft))
      == "Name all nine tasks before you publish the board."
    expect refusal(room.teacher, Server.boards.close(draft))
      == "This board hasn't been published yet."
    expect room.change(room.board(), plan => plan.tasks[8].title = " ") fails e
      and e.message == "Every task on a published board needs a name."
  })
}

test "tasks move only while the board is a draft" {
  play(() => {
    room = Classroom()
    id = room.draft()
    room.teacher.send(Server.boards.move_task(id, 4, 1))
    room.teacher.send(Server.boards.move_task(id, 0, none))
    expect room.overview(id).plan.tasks.map(it => it.id) == [4, 1, 2, 3, 5, 6, 7, 8, 0]

    room.teacher.send(Server.boards.open(id))
    expect refusal(room.teacher, Server.boards.move_task(id, 4, none))
      == "Tasks can't move once a board is published."
    expect room.change(id, plan => plan.tasks.swap(0, 1)) fails e
      and e.message == "Tasks can't change squares in an edit."
  })
}

test "a copy is a draft with the same tasks and no due date" {
  play(() => {
    room = Classroom()
    id = room.board()
    room.change(id, plan => plan.due = Moment.epoch())
    other_class = room.teacher.send(Server.classes.start("Science 7C"))
    copied = room.overview(room.teacher.send(Server.boards.copy_to(id, other_class)))
    expect copied.class_name == "Science 7C" and copied.stage == :draft and copied.plan.due is none
    expect copied.plan.tasks == room.overview(id).plan.tasks
  })
}

test "a board isn't deleted while it's open or from a stale screen, nor a class that has one" {
  play(() => {
    room = Classroom()
    id = room.board()
    expect refusal(room.teacher, Server.boards.delete(id, Seen.of(Stage.open)))
      == "Close this board before you delete it."
    expect refusal(room.teacher, Server.classes.delete(room.id))
      == "This class still has boards. Delete those first."
    room.teacher.send(Server.boards.close(id))
    expect refusal(room.teacher, Server.boards.delete(id, Seen.of(Stage.draft)))
      .contains("changed since")
    room.teacher.send(Server.boards.delete(id, Seen.of(Stage.closed)))
    room.teacher.send(Server.classes.delete(room.id))
  })
}

test "nobody but the class's teacher can make, open, copy or change a board" {
  play(() => {
    (room, elsewhere) = (Classroom(), Classroom("Okafor"))
    id = room.draft()
    plan = room.overview(id).plan
    for other in [room.student("Ann"), copy elsewhere.teacher] {
      answers = [
        refusal(other, Server.boards.create(room.id, "Mine", :blank)),
        refusal(other, Server.boards.overview(id)),
        refusal(other, Server.boards.copy_to(id, elsewhere.id)),
        refusal(other, Server.boards.copy_to(elsewhere.draft(), room.id)),
        refusal(other, Server.boards.update(id, Edit.of(plan, plan))),
        refusal(other, Server.boards.move_task(id, 0, none)),
        refusal(other, Server.boards.open(id)),
        refusal(other, Server.boards.close(id)),
        refusal(other, Server.boards.delete(id, Seen.of(Stage.draft))),
      ]

      expect answers.all(answer => answer.starts_with("That isn't one of your"))
    }
  })
}
