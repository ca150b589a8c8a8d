// The questions that a teacher is asked before a decision or a removal that would cost a student.
import test_tabs { BrowserTab, css }
import server/scenarios { wait }
import ./classroom { Classroom, choose, progress_of, submit }
import ./main { play }
import ./responses

with scenarios, test_tabs

// This is empty if nothing is being asked.
fn question(tab: BrowserTab) -> Text { tab.texts(css("dialog h2, dialog p")).join(" ") }

// ## Sending a square back

test "a teacher is asked before sending a square back on a closed board, and the student sees it" {
  play(() => {
    room = Classroom()
    (id, ann) = (room.board_with_one_place([4]), room.student("Ann"))
    choose(ann, id, :top_row)
    room.finish(id, ann, [0, 1])
    submit(ann, id, 2)
    tab = room.teacher.open_tab("/boards/{id}?show=review")
    for button in ["Close board", "Close it"] { tab.click(button) }
    tab.type("Comment on Diary of a worm by Ann", "Add a date")
    tab.click("Send back Diary of a worm by Ann")
    expect question(tab)
      == "Send this back on a closed board? Ann can't hand it in again unless you reopen the board."
    tab.click("Cancel")
    expect progress_of(ann, id).marks[2] == :waiting
    expect tab.value("Comment on Diary of a worm by Ann") == "Add a date"

    for button in ["Send back Diary of a worm by Ann", "Send it back"] { tab.click(button) }
    expect ann.send(Server.responses.get(id, 2)).reviews.map(it => it.comment) == ["Add a date"]
    expect ann.open_tab("/").texts(css(".board-card .badge")) == ["Closed", "1 sent back"]

    tab.click("Reopen")
    submit(ann, id, 2)
    wait(2s)
    tab.type("Comment on Diary of a worm by Ann", "And a place")
    tab.click("Send back Diary of a worm by Ann")
    expect question(tab) == "" and progress_of(ann, id).marks[2] == :sent_back
  })
}
