import test_tabs { css }
import server/scenarios
import ./account { joined }
import ./classroom { Classroom, choose, drawing, submit }
import ./main { play }
import ./boards
import ./classes

with scenarios, test_tabs

test "a teacher's first screen has each board's figures, and folds away those that are over" {
  play(() => {
    room = Classroom()
    room.teacher.send(Server.boards.close(room.board()))
    (id, ann, bo, _) = (room.board(), room.student("Ann"), room.student("Bo"), room.student("Cy"))
    _ = room.draft()
    for student in [copy ann, copy bo] { choose(student, id, :middle_row) }
    room.finish(id, ann, [3, 4, 5])
    for square in [3, 4] { submit(bo, id, square) }

    tab = room.teacher.open_tab("/")
    expect tab.is_visible("3 students · Code {room.code}") and tab.is_visible("1 closed board")
    expect tab.texts(css("section > .board-cards .badge"))
      == ["Draft", "Open", "2 to review", "4 lines blocked"]
    expect tab.texts(css("section > .board-cards .next-step")) == ["1 of 3 complete"]
    expect drawing(tab, ".board-card:nth-child(2) i") == "... .x. ..."
  })
}

test "a teacher fills a blank board, which can't be published until it's full" {
  play(() => {
    tab = Classroom().teacher.open_tab("/")
    expect tab.is_visible("This class has no boards yet.")
    tab.click("New board for Science 7B")
    tab.type("Title", "Fractions")
    tab.click("Make the board")
    for number in 1..=8 { tab.type("Name of task {number}", "Problem {number}") }
    tab.click("Save")
    tab.click("Publish")
    expect tab.has_text(css("body"), "Name all nine tasks before you publish the board.")

    tab.click("Edit")
    tab.type("Name of task 9", "Problem 9")
    tab.click("Save")
    tab.click("Publish")
    expect tab.is_visible("Open") and tab.texts(css(".task-title"))[8] == "Problem 9"
    tab.visit("/")
    expect tab.texts(css(".board-card .badge")) == ["Open"]
  })
}

test "a student's first screen has their published boards, with what's due soonest first" {
  play(() => {
    (room, ann) = (Classroom(), joined("Ann"))
    _ = (room.draft(), Classroom("Okafor").board())
    tab = ann.open_tab("/")
    expect tab.is_visible("Ask your teacher for your class code, and type it below.")
    tab.type("Class code", room.code)
    tab.click("Join the class")
    expect tab.is_visible("You have nothing to do right now.")
      and tab.texts(css(".my-classes small")) == ["Rivera"]

    (undated, urgent, finished, due) = (room.board(), room.board(), room.board(), Clock.now() - 1h)
    room.change(urgent, plan => plan.due = due)
    for id in [copy urgent, copy finished] { choose(ann, id, :top_row) }
    room.finish(finished, ann, [0, 1, 2])
    for square in [0, 1] { submit(ann, urgent, square) }
    room.review(urgent, "Ann", 0, :sent_back, "Say more.")
    for name in ["Bo", "Cy"] { choose(room.student(name), undated, :middle_row) }

    tab.reload()
    expect tab.texts(css(".next-step")) == ["2 tasks to do · 50 min", "Pick your line"]
    expect tab.texts(css(".badges")) == ["1 sent back", "4 lines blocked", "Complete"]
    expect tab.texts(css(".due"))[0].starts_with("Was due Mon, Mar 1")
    expect drawing(tab, ".board-card:has(.danger) i") == "!wo ... ..."
  })
}

test "a student who is removed from one class loses it and its boards, and keeps their others" {
  play(() => {
    (left, kept) = (Classroom(), Classroom("Okafor"))
    (ann, _, kept_board) = (left.student("Ann"), left.board(), kept.board())
    ann.send(Server.classes.join(kept.code))
    left.teacher.send(Server.classes.remove_student(left.id, left.id_of("Ann")))
    mine = ann.send(Server.home.learning())
    expect mine.classes.map(it => it.id) == [kept.id]
      and mine.boards.map(it => it.id) == [kept_board]
  })
}

test "a closed board stays in its teacher's view until it's reviewed, with no warning of blocks" {
  play(() => {
    room = Classroom()
    (id, ann) = (room.board(), room.student("Ann"))
    for student in [copy ann, room.student("Bo")] { choose(student, id, :middle_row) }
    submit(ann, id, 4)
    room.teacher.send(Server.boards.close(id))
    tab = room.teacher.open_tab("/")
    expect tab.texts(css("section > .board-cards .badge")) == ["Closed", "1 to review"]
    expect ["value", "max"].map(name => tab.attribute(css("progress"), name) else "") == ["0", "2"]
    room.review(id, "Ann", 4, :approved)
    tab.reload()
    expect tab.is_visible("1 closed board")
  })
}

test "a student's closed boards move down, with the last one due first" {
  play(() => {
    room = Classroom()
    (early, late, ann, now) = (room.board(), room.board(), room.student("Ann"), Clock.now())
    room.change(early, plan => plan.due = now)
    room.change(late, plan => {
      plan.title = "Fractions"
      plan.due = now + 24h
    })

    for name in ["Bo", "Cy"] { choose(room.student(name), early, :middle_row) }
    tab = ann.open_tab("/")
    expect drawing(tab, ".board-card:first-child i") == "... .x. ..."
    for id in [early, late] { room.teacher.send(Server.boards.close(id)) }
    tab.reload()
    expect tab.is_visible("You have nothing to do right now.") and tab.count(css(".is-full")) == 0
    expect tab.texts(css("section h3")) == ["Fractions", "Ecosystems"]
    expect tab.texts(css(".badges")) == ["Closed", "Closed"]
  })
}

test "a student's complete board has no other badge once it's closed" {
  play(() => {
    room = Classroom()
    (id, ann) = room.blocked_board()
    room.finish(id, ann, [3, 4, 5])
    room.teacher.send(Server.boards.close(id))
    expect ann.open_tab("/").texts(css(".board-card .badge")) == ["Complete"]
  })
}
