// A student's screen for one board. classroom.tests has the minutes and limits that these use.
import test_tabs { css }
import server/scenarios { wait }
import ./boards
import ./classroom { Classroom, choose, drawing, question, submit }
import ./main { play }

with scenarios, test_tabs

test "a student sees what each line would take, and claims one, whatever the network does" {
  play(() => {
    room = Classroom()
    id = room.board()
    tab = room.student("Ann").open_tab("/homework/{id}")
    expect tab.texts(css(".lines h2")) == ["Pick your line"]
    expect tab.has_text(css("main"), "Show what you've learned about how living things depend")
    times = ["35", "40", "10", "25", "40", "20", "35", "30"]
    expect tab.texts(css(".line small"))
      == times.map(minutes => "3 tasks to do · 1 h {minutes} min")
    expect tab.texts(css(".line:has(.quickest) strong")) == ["Bottom row"]

    tab.hover("Claim the rising diagonal")
    expect tab.texts(css(".is-previewed .task-title"))
      == ["Diary of a worm", "Pond water lab", "Backyard census"]
    tab.set_network(each(:ok, :lost_request(1), :lost_reply(1)))
    tab.click("Claim the rising diagonal")
    wait(20s)
    expect drawing(tab, ".tile") == "..o .o. o.." and not tab.has_text(css("body"), "changed since")
    expect ["x1", "y1", "x2", "y2"].map(name => tab.attribute(css(".stroke line"), name) else "")
      == ["0", "2", "2", "0"]
    expect room.overview(id).taken[4] == 1
  })
}

test "a student is warned as a classmate blocks lines, and sees them open again" {
  play(() => {
    room = Classroom()
    (id, bo) = (room.board(), room.student("Bo"))
    tab = room.student("Ann").open_tab("/homework/{id}")
    for student in [copy bo, room.student("Cy")] { choose(student, id, :middle_row) }
    wait(1s)
    expect tab.is_visible(
      "Just blocked: the middle row, the middle column, the falling diagonal, and the rising diagonal."
    )
    expect tab.texts(css(".alert")) == ["“Pond water lab” is full, so 4 lines are blocked."]
    expect tab.texts(css(".places")) == ["3 of 3 left", "Full", "2 of 4 left"]
    expect tab.texts(css(".places.danger")) == ["Full"]
    expect drawing(tab, ".tile") == "... .x. ..."
      and drawing(tab, ".line:nth-child(2) i") == "... oxo ..."
    expect tab.is_visible("4 of 8 open") and not tab.is_visible("Claim the middle row")

    choose(bo, id, :bottom_row)
    wait(1s)
    expect tab.is_visible("8 of 8 open") and tab.count(css(".alert")) == 0
  })
}

test "of two students who both see the last place, the second is told that it has gone" {
  play(() => {
    room = Classroom()
    id = room.board()
    room.change(id, plan => {
      for square in [0, 4, 8] { plan.tasks[square].places = 1 }
    })

    (ann, bo) = (
      room.student("Ann").open_tab("/homework/{id}"),
      room.student("Bo").open_tab("/homework/{id}"),
    )
    bo.set_network(:late_request(2s))
    bo.click("Claim the middle row")
    ann.click("Claim the falling diagonal")
    wait(5s)
    expect bo.has_text(css("body"), "there's no place left on “Pond water lab”")
    expect bo.has_text(css(".alert"), "are full, so every line is blocked.")
    expect drawing(bo, ".tile") == "x.. .x. ..x" and drawing(ann, ".tile") == "o.. .o. ..o"
    expect ann.is_visible("8 of 8 open") and bo.is_visible("0 of 8 open")
  })
}

test "a student is told what a switch keeps and gives up, and goes on to complete the board" {
  play(() => {
    room = Classroom()
    (id, ann) = (room.board(), room.student("Ann"))
    choose(ann, id, :middle_row)
    room.finish(id, ann, [4])
    submit(ann, id, 3)
    tab = ann.open_tab("/homework/{id}")
    expect drawing(tab, ".tile") == "... wAo ..."
    expect tab.texts(css(".tile .badge")) == ["3 of 3 left", "Handed in", "Approved", "To do"]
    expect tab.texts(css(".line small"))[1..5] == [
      "1 task to do · 35 min",
      "3 tasks to do · 1 h 10 min",
      "2 tasks to do · 1 h",
      "2 tasks to do · 1 h",
    ]

    tab.click("Switch to the middle column")
    expect question(tab).contains(
      "You keep your approval for “Pond water lab”. You give up your place on “Two-minute talk”, and someone else may take it. “Wolves of Yellowstone” will no longer be handed in."
    )
    tab.click(css("dialog button", text: "Switch"))
    expect drawing(tab, ".tile") == ".o. .A. .o."

    room.finish(id, ann, [1])
    submit(ann, id, 7)
    wait(1s)
    expect tab.is_visible("All handed in") and not tab.is_visible("Three in a row!")
    room.review(id, "Ann", 7, :approved)
    wait(1s)
    expect tab.is_visible("Three in a row!") and tab.count(css(".line")) == 0
  })
}

test "only a newly blocked line is announced, and the least work is on one that's open" {
  play(() => {
    room = Classroom()
    (id, ann) = (room.board(), room.student("Ann"))
    room.change(id, plan => {
      for square in [4, 7] { plan.tasks[square].places = 1 }
    })

    choose(ann, id, :top_row)
    choose(room.student("Bo"), id, :middle_row)
    tab = ann.open_tab("/homework/{id}")
    expect tab.count(css(".toast")) == 0
    choose(room.student("Cy"), id, :bottom_row)
    wait(1s)
    expect tab.is_visible("Just blocked: the bottom row.")
    expect tab.texts(css(".alert")) == [
      "“Pond water lab” and “Energy pyramid” are full, so 5 lines are blocked. Your own line is safe.",
    ]
    expect tab.texts(css(".line:has(.quickest) strong")) == ["Right column"]
  })
}

test "each blocked line names its own full tasks, and the student's line is marked as theirs" {
  play(() => {
    room = Classroom()
    (id, ann) = (room.board(), room.student("Ann"))
    room.change(id, plan => {
      for square in [0, 4, 7, 8] { plan.tasks[square].places = 1 }
    })

    choose(ann, id, :top_row)
    choose(room.student("Bo"), id, :middle_column)
    tab = ann.open_tab("/homework/{id}")
    expect tab.texts(css(".line[aria-current] strong")) == ["Top row"]
    expect tab.texts(css(".line .badge"))
      == ["Yours", "Blocked", "Blocked", "Blocked", "Blocked", "Blocked"]
    expect tab.texts(css(".is-blocked small"))[..3] == [
      "“Pond water lab” is full",
      "“Energy pyramid” is full",
      "“Pond water lab” and “Energy pyramid” are full",
    ]

    choose(room.student("Cy"), id, :right_column)
    stranded = room.student("Di").open_tab("/homework/{id}")
    expect tab.is_visible(css(".alert.warning")) and stranded.is_visible(css(".alert.danger"))
  })
}

test "a switch only warns of what's left behind, and nothing changes unless the student agrees" {
  play(() => {
    room = Classroom()
    (id, ann) = (room.board(), room.student("Ann"))
    choose(ann, id, :middle_row)
    for square in [3, 4] { submit(ann, id, square) }
    room.review(id, "Ann", 3, :sent_back, "Say more.")
    tab = ann.open_tab("/homework/{id}")
    tab.click("Switch to the middle column")
    expect question(tab)
      == "Switch to the middle column? You give up your place on “Two-minute talk”, and someone else may take it. Any writing that you've saved is kept, in case you switch back."
    tab.click("Cancel")
    expect drawing(tab, ".tile") == "... !wo ..."

    tab.click("Switch to the middle column")
    tab.click(css("dialog button", text: "Switch"))
    expect drawing(tab, ".tile") == ".o. .w. .o."
  })
}

test "a closed board shows a student their work, but offers no lines or changes" {
  play(() => {
    room = Classroom()
    (id, ann) = (room.board(), room.student("Ann"))
    choose(ann, id, :top_row)
    submit(ann, id, 0, "Frogs")
    room.teacher.send(Server.boards.close(id))
    tab = ann.open_tab("/homework/{id}")
    expect tab.texts(css(".alert")) == ["Your teacher has closed this board."]
    expect drawing(tab, ".tile") == "woo ... ..." and tab.count(css(".line")) == 0
    tab.visit("/homework/{id}/0")
    expect tab.texts(css(".response")) == ["Frogs"] and not tab.is_visible("Take it back to edit")
  })
}
