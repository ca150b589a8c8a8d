// The teacher's screen for one board.
import test_tabs { css }
import server/scenarios { wait }
import ./classroom { Classroom, choose, question }
import ./main { play }
import ./classes

with scenarios, test_tabs

test "a teacher sees who holds each limited place, and is warned as lines become blocked" {
  play(() => {
    room = Classroom()
    id = room.board()
    choose(room.student("Ann"), id, :middle_row)
    tab = room.teacher.open_tab("/boards/{id}")
    expect tab.texts(css(".places")) == ["3 of 3 left", "Last place", "3 of 4 left"]
    expect tab.count(css(".alert")) == 0

    choose(room.student("Bo"), id, :middle_column)
    wait(2s)
    expect tab.texts(css(".places")) == ["2 of 3 left", "Full", "3 of 4 left"]
    expect tab.texts(css(".holders")) == ["Bo", "Ann, Bo", "Ann"]
    expect tab.texts(css(".tile .count")).map(text => text[..1]).join("") == "010121010"
    expect tab.texts(css(".alert")) == [
      "“Pond water lab” is full, which blocks 4 of the 8 lines for anyone without a place there.",
    ]
  })
}

test "a teacher is told by name about a student for whom no line is left" {
  play(() => {
    room = Classroom()
    (id, ann, _) = (room.board(), room.student("Ann"), room.student("Bo"))
    room.change(id, plan => {
      for square in [0, 4, 8] { plan.tasks[square].places = 1 }
    })

    choose(ann, id, :falling_diagonal)
    expect room.teacher.open_tab("/boards/{id}")
      .has_text(css(".alert.danger"), "No line is left for Bo.")
  })
}

test "a teacher arranges a draft, publishes it, closes it, copies it and deletes it" {
  play(() => {
    room = Classroom()
    (id, ann) = (room.draft(), room.student("Ann"))
    tab = room.teacher.open_tab("/boards/{id}")
    tab.press_in(css(".board li:first-child button"), "enter")
    for key in ["arrowright", "enter"] { tab.press(key) }
    expect tab.texts(css(".task-title"))[..2] == ["Bottle terrarium", "Food web poster"]
    tab.click("Publish")
    expect room.overview(id).plan.tasks[0].title == "Bottle terrarium"

    choose(ann, id, :top_row)
    room.finish(id, ann, [0])
    for button in ["Close board", "Close it", "More", "Copy to Science 7B"] { tab.click(button) }
    expect tab.address() != "/boards/{id}" and tab.is_visible("Draft")

    tab.visit("/boards/{id}")
    for button in ["More", "Delete board", "Delete it"] { tab.click(button) }
    expect tab.address() == "/"
    expect room.overview(id) fails e and e.kind is :not_found
  })
}

test "a teacher edits a board, and is warned as they type limits that leave a student out" {
  play(() => {
    room = Classroom()
    for name in ["Ann", "Bo"] { _ = room.student(name) }
    id = room.draft()
    tab = room.teacher.open_tab("/boards/{id}")
    tab.click("Edit")
    tab.type("Name of task 1", "Owl pellets")
    tab.type("Due (optional)", "2027-03-05T15:30")
    tab.type("Places on task 1", "1")
    expect tab.count(css(".alert")) == 0
    tab.type("Places on task 9", "4")
    expect tab.has_text(
      css(".alert"),
      "at most 7 students can get one, and perhaps fewer. This class has 2.",
    )

    tab.type("Minutes for task 1", "0")
    tab.click("Save")
    expect tab.is_visible("Enter from 1 to 600 minutes.")
    tab.type("Minutes for task 1", "90")
    tab.click("Save")
    expect tab.texts(css(".task-title"))[0] == "Owl pellets"
      and tab.texts(css(".minutes"))[0] == "1 h 30 min"
    expect tab.texts(css(".tile .badge"))
      == ["1 place", "3 places", "2 places", "4 places", "4 places"]
    expect tab.has_text(css(".due"), "Due Fri, Mar 5, 3:30")
  })
}

test "a place that was used by a student who has left is still accounted for" {
  play(() => {
    room = Classroom()
    (id, ann) = (room.board(), room.student("Ann"))
    for student in [copy ann, room.student("Bo")] { choose(student, id, :middle_row) }
    room.finish(id, ann, [4])
    room.teacher.send(Server.classes.remove_student(room.id, room.id_of("Ann")))
    tab = room.teacher.open_tab("/boards/{id}")
    expect tab.texts(css(".is-full .holders")) == ["Bo, 1 who left"]

    tab.click("Edit")
    expect tab.texts(css(".task-forms small"))
      == ["1 student has a place.", "2 students have a place.", "1 student has a place."]
    tab.type("Places on task 5", "1")
    tab.click("Save")
    expect tab.has_text(css("form"), "2 students already have a place on “Pond water lab”")
  })
}

test "the warning about limits turns red once the class has outgrown them" {
  play(() => {
    room = Classroom()
    id = room.draft()
    room.change(id, plan => {
      for square in [0, 4, 8] { plan.tasks[square].places = 1 }
    })

    for name in ["Ann", "Bo", "Cy"] { _ = room.student(name) }
    tab = room.teacher.open_tab("/boards/{id}/edit")
    expect tab.has_text(css(".alert.warning"), "at most 3 students")
    _ = room.student("Di")
    wait(1s)
    expect tab.has_text(css(".alert.danger"), "This class has 4.")
  })
}

test "a draft's own screen warns that its limits are too low for the class" {
  play(() => {
    room = Classroom()
    id = room.draft()
    room.change(id, plan => {
      for square in [0, 4, 8] { plan.tasks[square].places = 1 }
    })

    for name in ["Ann", "Bo", "Cy", "Di"] { _ = room.student(name) }
    expect room.teacher.open_tab("/boards/{id}").texts(css(".alert.danger")) == [
      "Every line has a limited task, so at most 3 students can get one, and perhaps fewer. This class has 4.",
    ]
  })
}

test "a student who has moved on is still named on the place that their approval keeps" {
  play(() => {
    room = Classroom()
    (id, ann) = (room.board(), room.student("Ann"))
    choose(ann, id, :middle_row)
    room.finish(id, ann, [4])
    choose(ann, id, :bottom_row)
    expect room.teacher.open_tab("/boards/{id}").texts(css(".tile:nth-child(5) .holders"))
      == ["Ann"]
  })
}

test "a teacher who backs out of an edit, a closing or a deletion changes nothing, and can reopen" {
  play(() => {
    room = Classroom()
    id = room.board()
    for name in ["Ann", "Bo"] { choose(room.student(name), id, :middle_row) }
    (before, tab) = (room.overview(id), room.teacher.open_tab("/boards/{id}/edit"))
    tab.type("Places on task 5", "9")
    for button in ["Cancel", "Close board", "Cancel"] { tab.click(button) }
    expect room.overview(id) == before

    for button in ["Close board", "Close it"] { tab.click(button) }
    expect tab.count(css(".alert")) == 0
    for button in ["More", "Delete board"] { tab.click(button) }
    expect question(tab).contains("All of your students' work on it is deleted too")
    for button in ["Cancel", "Reopen"] { tab.click(button) }
    expect room.overview(id) == before and tab.count(css(".alert")) == 1
  })
}
