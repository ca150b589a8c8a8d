// The teacher's pile of work to review, and their view of each student.
import calls { Edit }
import test_tabs { BrowserTab, css }
import server/scenarios { wait }
import ./boards
import ./classroom { Classroom, choose, drawing, progress_of, question, submit }
import ./main { play }
import ./responses
import ./work { Verdict }

with scenarios, test_tabs

test "a teacher works through the pile, oldest first, a square at a time" {
  play(() => {
    room = Classroom()
    (id, ann, bo, due) = (room.board(), room.student("Ann"), room.student("Bo"), Clock.now() + 1m)
    room.change(id, plan => plan.due = due)
    for student in [copy ann, copy bo] { choose(student, id, :top_row) }
    submit(bo, id, 2, "Dear diary")
    wait(2m)
    submit(ann, id, 0, "Frogs")

    tab = room.teacher.open_tab("/boards/{id}")
    tab.click("To review (2)")
    expect tab.texts(css(".response")) == ["Dear diary", "Frogs"]
    expect tab.texts(css(".paper:has(.badge.danger) a")) == ["Ann"]
    tab.click("Send back Food web poster by Ann")
    expect tab.is_visible("Write a comment, so that they know what to change.")
    tab.type("Comment on Food web poster by Ann", "Add six more.")
    tab.click("Send back Food web poster by Ann")
    wait(1s)
    tab.set_network(:lost_reply(1))
    tab.click("Approve Diary of a worm by Bo")
    wait(20s)
    expect tab.is_visible("Nothing is waiting for you.")
    expect ann.send(Server.responses.get(id, 0)).reviews.map(it => it.comment) == ["Add six more."]
    expect bo.send(Server.responses.get(id, 2)).reviews.map(it => it.verdict) == [:approved]
  })
}

test "a teacher looks over one student's work, and takes back an approval on their line" {
  play(() => {
    room = Classroom()
    (id, ann) = (room.board(), room.student("Ann"))
    tab = room.open(id, :anns_page)
    expect tab.is_visible("No line yet") and tab.is_visible("Nothing has been handed in yet.")
    choose(ann, id, :top_row)
    room.finish(id, ann, [0])
    choose(ann, id, :bottom_row)
    room.finish(id, ann, [7])
    wait(2s)
    expect tab.texts(css("h3")) == ["Food web poster", "Energy pyramid"]
    expect tab.is_visible("Bottom row · 1 of 3 approved")
    expect tab.is_visible("Take back approval of Food web poster by Ann")
    tab.click("Take back approval of Energy pyramid by Ann")
    expect drawing(tab, ".mini i") == "A.. ... owo"
  })
}

test "a teacher is asked before taking an approval back off the line, and the student sees it" {
  is_closed = each(false, true)
  play(() => {
    room = Classroom()
    (id, ann) = (room.board(), room.student("Ann"))
    room.leave_top_left_approved(id, ann)
    if is_closed { room.teacher.send(Server.boards.close(id)) }
    tab = room.open(id, :anns_page)
    tab.click("Take back approval of Food web poster by Ann")
    expect question(tab)
      .contains("“Food web poster” isn't on Ann's line, so their place on it will be freed")
    tab.click("Cancel")
    expect drawing(tab, ".mini i") == "A.. ... ooo"

    for button in ["Take back approval of Food web poster by Ann", "Take it back"] {
      tab.click(button)
    }

    expect drawing(tab, ".mini i") == "... ... ooo" and standing(tab) == ["No longer handed in"]
    hers = ann.open_tab("/homework/{id}/0")
    expect hers.texts(css(".feedback strong")) == ["Approval taken back", "Approved"]
    expect hers.texts(css(".response")) == ["Frogs eat flies."]
  })
}

test "an approval stays if its student switches back while the teacher is being asked" {
  play(() => {
    room = Classroom()
    (id, ann) = (room.board(), room.student("Ann"))
    room.leave_top_left_approved(id, ann)
    tab = room.open(id, :anns_page)
    tab.click("Take back approval of Food web poster by Ann")
    choose(ann, id, :top_row)
    wait(2s)
    tab.click("Take it back")
    expect progress_of(ann, id).is_approved(0) and tab.has_text(css("body"), "has changed since")
  })
}

test "the table counts a student as complete only when their three approvals are in a line" {
  play(() => {
    room = Classroom()
    id = room.board()
    tab = room.teacher.open_tab("/boards/{id}?show=students")
    expect tab.is_visible("Nobody has joined this class yet.")
    (_, _, bo, ann) =
      (room.student("Di"), room.student("Cy"), room.student("Bo"), room.student("Ann"))
    for student in [copy ann, copy bo] { choose(student, id, :top_row) }
    room.finish(id, ann, [0, 1, 2])
    room.finish(id, bo, [0, 1])
    choose(bo, id, :bottom_row)
    room.finish(id, bo, [8])
    for square in [6, 7] { submit(bo, id, square) }
    wait(2s)

    expect tab.texts(css(".stats dd")) == ["2", "1", "1"]
    expect tab.texts(css("tbody td")).chunks(5).map(row => row.join("|")) == [
      "Ann Ann@example.com|Complete|Top row|3 of 3|0",
      "Bo Bo@example.com|Working|Bottom row|1 of 3|2",
      "Cy Cy@example.com|No line yet||0 of 3|0",
      "Di Di@example.com|No line yet||0 of 3|0",
    ]
    expect drawing(tab, "tr:has(.status.primary) .mini i") == "AA. ... wwA"
    tab.click("Ann")
    expect tab.is_visible("Top row · complete")
  })
}

test "a student's page has each verdict on a square, but not the rewrite that they're working on" {
  play(() => {
    room = Classroom()
    (id, ann) = (room.board(), room.student("Ann"))
    choose(ann, id, :top_row)
    submit(ann, id, 0, "Frogs")
    for verdict in [Verdict.approved, :reopened, :sent_back] {
      room.review(id, "Ann", 0, verdict, "Hmm.")
    }

    _ = ann.send(Server.responses.save(id, 0, Edit.of("Frogs", "Newts")))
    tab = room.open(id, :anns_page)
    expect tab.texts(css(".feedback strong"))
      == ["Sent back for another try", "Approval taken back", "Approved"]
    expect tab.texts(css(".paper .badge")) == ["Sent back"] and not tab.screen().contains("Newts")
  })
}

test "a student's page says where a square stands, at each step that it can take" {
  play(() => {
    room = Classroom()
    (id, ann) = (room.board(), room.student("Ann"))
    choose(ann, id, :top_row)
    tab = room.open(id, :anns_page)
    submit(ann, id, 0)
    expect standing(tab) == ["Handed in"]
    ann.send(Server.responses.take_back(id, 0))
    expect standing(tab).is_empty()
    submit(ann, id, 0)
    room.review(id, "Ann", 0, :sent_back, "Say more.")
    expect standing(tab) == ["Handed in", "Sent back"]
    submit(ann, id, 0)
    expect standing(tab) == ["Handed in"]
    ann.send(Server.responses.take_back(id, 0))
    expect standing(tab) == ["No longer handed in"]
    room.finish(id, ann, [0])
    expect standing(tab) == ["Handed in", "Approved"]
    room.review(id, "Ann", 0, :reopened)
    expect standing(tab) == ["Handed in"]
    choose(ann, id, :bottom_row)
    expect standing(tab) == ["No longer handed in"]
  })
}

// What the top of a card says once it has caught up, without the address or the time.
fn standing(tab: BrowserTab) -> List<Text> {
  wait(2s)
  tab.texts(css(".paper > .row small:not(.email), .paper > .row .end"))
    .map(text => if text.starts_with("Handed in") { Text("Handed in") } else { text })
}
