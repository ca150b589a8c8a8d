// What the screens show of a waiting list. Ann has the center's one place, on the middle row.
import test_tabs { BrowserTab, css }
import server/scenarios { kill, start, wait }
import ./boards
import ./classroom { Classroom, choose, drawing, progress_of, question, submit, wait_for }
import ./main { play }
import ./reviews
import ./waiting_list

with scenarios, test_tabs

test "a student is told what a move would give up before they wait, and can leave the list" {
  screen = each("", "/4")  // The board offers these lines, and so does its center square.
  play(() => {
    room = Classroom()
    ((id, _), ben) = (room.blocked_board(), room.student("Ben"))
    tab = ben.open_tab("/homework/{id}{screen}")
    tab.click("Wait for the middle row")
    expect question(tab).contains("moved to it automatically. You have no place to give up.")
    tab.click("Cancel")
    expect room.waiters(id) == ""

    choose(ben, id, :top_row)
    room.finish(id, ben, [1])
    wait(1s)
    tab.click("Wait for the falling diagonal")
    expect question(tab).contains("You'll then give up your place on “Diary of a worm”. You keep")
    tab.click("Wait for it")
    expect tab.texts(css(".wait strong"))
      == ["Waiting for the falling diagonal · nobody ahead of you"]
    expect tab.texts(css(".line:has(.warning) strong")) == ["Falling diagonal"]

    tab.click("Wait for the middle row")
    expect question(tab).contains("stop waiting for the falling diagonal, and go to the back")
    tab.click("Cancel")
    tab.click("Leave the list")
    expect room.waiters(id) == "" and tab.count(css(".wait")) == 0
  })
}

test "a student with other work in the pile is told why they can't wait, and isn't asked" {
  play(() => {
    room = Classroom()
    ((id, _), ben) = (room.blocked_board(), room.student("Ben"))
    choose(ben, id, :bottom_row)
    submit(ben, id, 6)
    tab = ben.open_tab("/homework/{id}")
    tab.click("Wait for the middle row")
    expect tab.has_text(css("body"), "while your teacher has “Backyard census” to review")
    expect not tab.is_visible("Wait for it") and room.waiters(id) == ""
  })
}

test "both screens show a wait, and then a move until it's dismissed, even after a restart" {
  dismissed_on = each("board", "first screen")
  play(() => {
    room = Classroom()
    ((id, ann), ben, cy) = (room.blocked_board(), room.student("Ben"), room.student("Cy"))
    choose(ben, id, :top_row)
    wait_for(ben, id, :falling_diagonal)
    wait_for(cy, id, :middle_column)
    (cys_board, cys_home) = (cy.open_tab("/homework/{id}"), cy.open_tab("/"))
    behind = "Waiting for the middle column · 1 student ahead of you"
    expect cys_board.is_visible(behind) and cys_home.is_visible(behind)

    choose(ann, id, :bottom_row)
    wait(1s)
    first = "Waiting for the middle column · nobody ahead of you"
    expect cys_board.is_visible(first) and cys_home.is_visible(first)

    kill()
    start([])
    (board, home) = (ben.open_tab("/homework/{id}"), ben.open_tab("/"))
    moved = "You got the line that you were waiting for, and were moved to the falling diagonal."
    expect board.is_visible(moved) and home.is_visible(moved)
    expect drawing(board, ".tile") == "o.. .o. ..o"
    if dismissed_on == "board" {
      board.click("Dismiss")
    } else {
      home.click("Dismiss the notice about Ecosystems")
    }

    wait(1s)
    expect board.count(css(".wait")) == 0 and home.count(css(".wait")) == 0
  })
}

test "both screens say that the teacher ended a wait, until the student waits again" {
  is_taken_off = each(false, true)
  play(() => {
    room = Classroom()
    ((id, _), ben) = (room.blocked_board(), room.student("Ben"))
    choose(ben, id, :bottom_row)
    room.finish(id, ben, [6])
    wait_for(ben, id, :middle_row)
    tabs = [ben.open_tab("/homework/{id}"), ben.open_tab("/")]
    told = if is_taken_off {
      room.teacher.send(Server.waiting_list.take_off(id, room.id_of("Ben")))
      "Your teacher took you off the waiting list for the middle row."
    } else {
      room.review(id, "Ben", 6, :reopened)
      "Your wait for the middle row ended, since your teacher took back an approval"
    }

    wait(1s)
    expect tabs.all(tab => tab.has_text(css(".wait"), told))
    wait_for(ben, id, :rising_diagonal)
    wait(1s)
    expect not tabs.any(tab => tab.has_text(css("main"), told))
  })
}

test "Dismiss is stopped once if a newer notice has taken the place of the one that was read" {
  play(() => {
    room = Classroom()
    ((id, _), ben) = (room.blocked_board(), room.student("Ben"))
    taking_off = Server.waiting_list.take_off(id, room.id_of("Ben"))
    wait_for(ben, id, :middle_row)
    room.teacher.send(taking_off)
    tab = ben.open_tab("/")
    tab.hide()
    wait_for(ben, id, :middle_column)
    room.teacher.send(taking_off)
    tab.show()
    wait(2s)
    tab.click("Dismiss the notice about Ecosystems")
    expect tab.has_text(css(".wait"), "for the middle column.")
      and tab.has_text(css("body"), "has changed since")
    tab.click("Dismiss the notice about Ecosystems")
    expect tab.count(css(".wait")) == 0
  })
}

test "a student still sees their wait on a closed board, and can leave it" {
  play(() => {
    room = Classroom()
    ((id, _), ben) = (room.blocked_board(), room.student("Ben"))
    wait_for(ben, id, :middle_row)
    room.teacher.send(Server.boards.close(id))
    tab = ben.open_tab("/")
    expect tab.is_visible("Waiting for the middle row · nobody ahead of you")
    tab.visit("/homework/{id}")
    expect tab.has_text(css(".wait"), "Nobody is moved unless the board is reopened.")
    tab.click("Leave the list")
    expect room.waiters(id) == ""
  })
}

test "on a closed board, a student who is told that nobody is ahead may still not get the place" {
  play(() => {
    room = Classroom()
    ((id, _), ben, cy) = (room.blocked_board(), room.student("Ben"), room.student("Cy"))
    for student in [copy ben, copy cy] { wait_for(student, id, :middle_column) }
    room.teacher.send(Server.boards.close(id))
    tab = cy.open_tab("/homework/{id}")
    expect tab.is_visible("Waiting for the middle column · 1 student ahead of you")

    room.change(id, plan => plan.tasks[4].places = 2)
    wait(1s)
    expect room.waiters(id) == "Ben Cy"
    expect tab.is_visible("Waiting for the middle column · nobody ahead of you")

    room.teacher.send(Server.boards.open(id))
    expect progress_of(ben, id).line == :middle_column and room.waiters(id) == "Cy"
  })
}

test "a move gives up a line that was claimed while waiting, with no second question" {
  play(() => {
    room = Classroom()
    ((id, ann), ben) = (room.blocked_board([0, 4]), room.student("Ben"))
    tab = ben.open_tab("/homework/{id}")
    tab.click("Wait for the middle column")
    expect question(tab).contains("You have no place to give up.")
    tab.click("Wait for it")
    tab.click("Claim the top row")
    expect question(tab) == "" and progress_of(ben, id).line == :top_row
    expect room.waiters(id) == "Ben" and room.overview(id).taken[0] == 1

    choose(ann, id, :bottom_row)
    expect progress_of(ben, id).line == :middle_column and room.overview(id).taken[0] == 0
  })
}

// ## Handing in while waiting

test "a student is asked before a hand-in ends their wait, and a move keeps all that they typed" {
  way_back = each("same screen", "board", "reload")
  play(() => {
    room = Classroom()
    ((id, _), ben) = (room.blocked_board(), room.student("Ben"))
    choose(ben, id, :top_row)
    wait_for(ben, id, :falling_diagonal)
    tab = ben.open_tab("/homework/{id}/0")
    tab.type("Your response", "Frogs")
    tab.click("Hand in")
    pile = room.teacher.send(Server.reviews.waiting(id))
    expect pile.size == 1 and room.waiters(id) == "Ben"

    tab.visit("/homework/{id}/2")
    tab.type("Your response", "Dear diary")
    tab.click("Save for later")
    tab.click("Hand in")
    expect question(tab).contains("isn't on the falling diagonal, so handing it in ends your wait")
    tab.click("Cancel")
    tab.type("Your response", "Dear diary, I ate a leaf")
    room.change(id, plan => plan.tasks[4].places = 2)
    wait(1s)
    expect progress_of(ben, id).line == :falling_diagonal
    expect room.teacher.send(Server.reviews.waiting(id)) == pile
    expect tab.has_text(css(".wait"), "moved to the falling diagonal")
    expect tab.screen().contains("I ate a leaf")

    if way_back == "reload" { tab.reload() }
    if way_back == "board" { tab.click(css("a.back")) }
    tab.click("Switch to the top row")
    tab.click(css("dialog button", text: "Switch"))
    if way_back == "board" { tab.click(css(".tile:nth-of-type(3)")) }
    expect tab.value("Your response") == "Dear diary, I ate a leaf"
  })
}

test "a student who accepts the question hands the square in, and is off the list" {
  play(() => {
    room = Classroom()
    ((id, _), ben) = (room.blocked_board(), room.student("Ben"))
    choose(ben, id, :bottom_row)
    wait_for(ben, id, :middle_row)
    tab = ben.open_tab("/homework/{id}/6")
    tab.type("Your response", "Nine ants")
    tab.click("Hand in")
    tab.click("Hand it in")
    expect room.submission(id, "Ben", 6).text == "Nine ants" and room.waiters(id) == ""
    expect tab.address() == "/homework/{id}" and tab.count(css(".wait")) == 0
  })
}

test "a move withdraws that question if it's open, and the student keeps their typing" {
  play(() => {
    room = Classroom()
    ((id, ann), ben) = (room.blocked_board(), room.student("Ben"))
    choose(ben, id, :bottom_row)
    wait_for(ben, id, :middle_row)
    tab = ben.open_tab("/homework/{id}/6")
    tab.type("Your response", "Nine ants")
    tab.click("Hand in")
    choose(ann, id, :top_row)
    wait(1s)
    expect tab.count(css("dialog")) == 0
    expect progress_of(ben, id).line == :middle_row and progress_of(ben, id).marks[6] == :to_do
    tab.click("Switch to the bottom row")
    tab.click(css("dialog button", text: "Switch"))
    expect tab.value("Your response") == "Nine ants"
  })
}

// ## The teacher's board

test "the teacher sees who is waiting in order, and how many need each full task" {
  play(() => {
    room = Classroom()
    (id, _) = room.blocked_board([1, 3, 4, 8])
    tab = room.teacher.open_tab("/boards/{id}")
    expect tab.is_visible("Nobody is waiting for a line.")

    (ben, cy, dee) = (room.student("Ben"), room.student("Cy"), room.student("Dee"))
    choose(ben, id, :top_row)
    wait_for(dee, id, :falling_diagonal)
    for student in [copy ben, copy cy] { wait_for(student, id, :middle_column) }
    wait(3s)
    expect tab.texts(css(".waiters strong")) == ["Dee", "Ben", "Cy"]
    expect tab.texts(css(".waiters .email"))
      == ["Dee@example.com", "Ben@example.com", "Cy@example.com"]
    expect tab.texts(css(".wanted")) == ["Falling diagonal", "Middle column", "Middle column"]

    // Ben has the top middle already, nobody wants the middle left, and the last square has room.
    expect tab.texts(css(".tile:has(.demand) .task-title"))
      == ["Bottle terrarium", "Wolves of Yellowstone", "Pond water lab"]
    expect tab.texts(css(".demand")) == ["1 waiting", "0 waiting", "3 waiting"]

    tab.click("Take Ben off the list")
    expect question(tab).contains("Ben signs in as Ben@example.com.")
    tab.click("Cancel")
    expect room.waiters(id) == "Dee Ben Cy"
    tab.click("Take Ben off the list")
    tab.click("Take them off")
    expect tab.texts(css(".waiters strong")) == ["Dee", "Cy"]
    expect tab.texts(css(".turn")) == ["1", "2"]
    expect tab.texts(css(".demand")) == ["1 waiting", "0 waiting", "2 waiting"]
  })
}

test "taking a student off ends their new wait, if they ask for another line during the question" {
  play(() => {
    room = Classroom()
    ((id, _), ben) = (room.blocked_board(), room.student("Ben"))
    wait_for(ben, id, :middle_row)
    tab = room.teacher.open_tab("/boards/{id}")
    tab.click("Take Ben off the list")
    wait_for(ben, id, :middle_column)
    wait(2s)
    tab.click("Take them off")
    expect room.waiters(id) == "" and tab.is_visible("Nobody is waiting for a line.")
    expect ben.open_tab("/").texts(css(".wait span"))
      == ["Your teacher took you off the waiting list for the middle column."]
  })
}
