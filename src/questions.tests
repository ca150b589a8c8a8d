// The questions that a teacher is asked before a decision or a removal that would cost a student.
import test_tabs { BrowserTab, css }
import server/scenarios { wait }
import ./boards
import ./classroom { Classroom, choose, handing_in, progress_of, refusal, submit }
import ./main { play }
import ./responses

with scenarios, test_tabs

// This is empty if nothing is being asked.
fn question(tab: BrowserTab) -> Text { tab.texts(css("dialog h2, dialog p")).join(" ") }

// ## Sending a square back

test "a teacher is asked before sending a square back on a closed board, and the student sees it" {
  play(() => {
    room = Classroom()
    (id, ann) = (room.board_with_one_place([4]), room.student("Ann"))
    choose(ann, id, :top_row)
    room.finish(id, ann, [0, 1])
    submit(ann, id, 2)
    tab = room.teacher.open_tab("/boards/{id}?show=review")
    for button in ["Close board", "Close it"] { tab.click(button) }
    tab.type("Comment on Diary of a worm by Ann", "Add a date")
    tab.click("Send back Diary of a worm by Ann")
    expect question(tab)
      == "Send this back on a closed board? Ann can't hand it in again unless you reopen the board."
    tab.click("Cancel")
    expect progress_of(ann, id).marks[2] == :waiting
    expect tab.value("Comment on Diary of a worm by Ann") == "Add a date"

    for button in ["Send back Diary of a worm by Ann", "Send it back"] { tab.click(button) }
    expect ann.send(Server.responses.get(id, 2)).reviews.map(it => it.comment) == ["Add a date"]
    expect ann.open_tab("/").texts(css(".board-card .badge")) == ["Closed", "1 sent back"]

    tab.click("Reopen")
    submit(ann, id, 2)
    wait(2s)
    tab.type("Comment on Diary of a worm by Ann", "And a place")
    tab.click("Send back Diary of a worm by Ann")
    expect question(tab) == "" and progress_of(ann, id).marks[2] == :sent_back
  })
}

// With `is_behind`, the screen hears of nobody else's changes.
fn open_cards(room: Classroom, board_id: Str, is_in_pile: Bool, is_behind: Bool) -> BrowserTab {
  screen: Text = if is_in_pile { "?show=review" } else { "/students/{room.id_of("Ann")}" }
  tab = room.teacher.open_tab("/")
  if is_behind { tab.set_network(:lost_request(1_000), only: "/_calls/live") }
  tab.visit("/boards/{board_id}{screen}")
  tab
}

test "Send back asks just when the student couldn't hand it in again, and always shows them" {
  set_time_limit(2m)
  (is_in_pile, is_behind, ends_closed) = (each(true, false), each(false, true), each(false, true))
  play(() => {
    room = Classroom()
    (id, ann) = (room.board(), room.student("Ann"))
    choose(ann, id, :top_row)
    for square in [0, 1] { submit(ann, id, square) }
    if not ends_closed { room.teacher.send(Server.boards.close(id)) }
    tab = open_cards(room, id, is_in_pile, is_behind)
    room.teacher.send(if ends_closed { Server.boards.close(id) } else { Server.boards.open(id) })
    wait(2s)
    if is_in_pile {
      expect tab.is_visible("Reopen") == (ends_closed != is_behind)
    }

    tab.type("Comment on Bottle terrarium by Ann", "Say more.")
    tab.click("Send back Bottle terrarium by Ann")
    was_asked = question(tab) != ""
    if was_asked { tab.click("Send it back") }
    expect ann.open_tab("/").texts(css(".board-card .badge")).has("1 sent back")
    expect was_asked == (refusal(ann, handing_in(ann, id, 1)) != "accepted")

    wait(2s)
    tab.click("Approve Food web poster by Ann")
    expect question(tab) == "" and progress_of(ann, id).is_approved(0)
  })
}

test "a Send back that can't work isn't asked about" {
  play(() => {
    room = Classroom()
    (id, ann) = (room.board(), room.student("Ann"))
    choose(ann, id, :top_row)
    submit(ann, id, 0, "A careful answer")
    tab = open_cards(room, id, true, false)
    ann.send(Server.responses.take_back(id, 0))
    submit(ann, id, 0, "Rubbish")
    room.teacher.send(Server.boards.close(id))
    wait(2s)
    for (comment, reason) in [("Say more.", "has changed since"), (" ", "Write a comment")] {
      tab.type("Comment on Food web poster by Ann", comment)
      tab.click("Send back Food web poster by Ann")
      expect question(tab) == "" and tab.has_text(css(".form-error"), reason)
    }
  })
}
