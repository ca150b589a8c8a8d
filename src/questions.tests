// The questions that a teacher is asked before a decision or a removal that would cost a student.
import random
import test_tabs { BrowserTab, css }
import server/scenarios { TestClient, wait }
import ../share/grid { Line, squares }
import ./account { joined }
import ./boards
import ./classroom {
  CardScreen, Classroom, choose, handing_in, progress_of, question, refusal, submit, wait_for,
}
import ./classes
import ./main { play }
import ./responses
import ./reviews

with scenarios, test_tabs

// ## Sending a square back

test "a teacher is asked before sending a square back on a closed board, and the student sees it" {
  play(() => {
    room = Classroom()
    (id, ann) = (room.board_with_one_place([4]), room.student("Ann"))
    choose(ann, id, :top_row)
    room.finish(id, ann, [0, 1])
    submit(ann, id, 2)
    tab = room.open(id, :pile)
    for button in ["Close board", "Close it"] { tab.click(button) }
    tab.type("Comment on Diary of a worm by Ann", "Add a date")
    tab.click("Send back Diary of a worm by Ann")
    expect question(tab)
      == "Send this back on a closed board? Ann can't hand it in again unless you reopen the board."
    tab.click("Cancel")
    expect progress_of(ann, id).marks[2] == :waiting
    expect tab.value("Comment on Diary of a worm by Ann") == "Add a date"

    for button in ["Send back Diary of a worm by Ann", "Send it back"] { tab.click(button) }
    expect ann.send(Server.responses.get(id, 2)).reviews.map(it => it.comment) == ["Add a date"]
    expect ann.open_tab("/").texts(css(".board-card .badge")) == ["Closed", "1 sent back"]

    tab.click("Reopen")
    submit(ann, id, 2)
    wait(2s)
    tab.type("Comment on Diary of a worm by Ann", "And a place")
    tab.click("Send back Diary of a worm by Ann")
    expect question(tab) == "" and progress_of(ann, id).marks[2] == :sent_back
  })
}

test "Send back asks just when the student couldn't hand it in again, and always shows them" {
  set_time_limit(2m)
  screen = each(CardScreen.pile, :anns_page)
  (is_behind, ends_closed) = (each(false, true), each(false, true))
  play(() => {
    room = Classroom()
    (id, ann) = (room.board(), room.student("Ann"))
    choose(ann, id, :top_row)
    for square in [0, 1] { submit(ann, id, square) }
    if not ends_closed { room.teacher.send(Server.boards.close(id)) }
    tab = room.open(id, screen, is_behind: is_behind)
    room.teacher.send(if ends_closed { Server.boards.close(id) } else { Server.boards.open(id) })
    wait(2s)
    if screen == :pile {
      expect tab.is_visible("Reopen") == (ends_closed != is_behind)
    }

    tab.type("Comment on Bottle terrarium by Ann", "Say more.")
    tab.click("Send back Bottle terrarium by Ann")
    was_asked = question(tab) != ""
    if was_asked { tab.click("Send it back") }
    expect ann.open_tab("/").texts(css(".board-card .badge")).has("1 sent back")
    expect was_asked == (refusal(ann, handing_in(ann, id, 1)) != "accepted")

    wait(2s)
    tab.click("Approve Food web poster by Ann")
    expect question(tab) == "" and progress_of(ann, id).is_approved(0)
  })
}

test "a Send back that can't work isn't asked about" {
  play(() => {
    room = Classroom()
    (id, ann) = (room.board(), room.student("Ann"))
    choose(ann, id, :top_row)
    submit(ann, id, 0, "A careful answer")
    tab = room.open(id, :pile)
    ann.send(Server.responses.take_back(id, 0))
    submit(ann, id, 0, "Rubbish")
    room.teacher.send(Server.boards.close(id))
    wait(2s)
    for (comment, reason) in [("Say more.", "has changed since"), (" ", "Write a comment")] {
      tab.type("Comment on Food web poster by Ann", comment)
      tab.click("Send back Food web poster by Ann")
      expect question(tab) == "" and tab.has_text(css(".form-error"), reason)
    }
  })
}

// ## Approving

// Ann has two of the top row approved, and all of the rising diagonal in the pile. Ben waits for
// the middle row.
fn crossing_lines(room: Classroom) -> (Text, TestClient, TestClient) {
  (id, ann, ben) = (room.board_with_one_place([4]), room.student("Ann"), room.student("Ben"))
  choose(ann, id, :top_row)
  room.finish(id, ann, [0, 1])
  choose(ann, id, :rising_diagonal)
  for square in [2, 4, 6] { submit(ann, id, square) }
  wait_for(ben, id, :middle_row)
  (id, ann, ben)
}

fn pile_size(room: Classroom, board_id: Str) -> Int {
  room.teacher.send(Server.reviews.waiting(board_id)).size
}

test "a teacher is asked before an approval that moves a student off their line" {
  screen = each(CardScreen.pile, :anns_page)
  play(() => {
    room = Classroom()
    (id, ann, ben) = crossing_lines(room)
    tab = room.open(id, screen)
    tab.type("Comment on Diary of a worm by Ann", "Lovely.")
    tab.click("Approve Diary of a worm by Ann")
    expect question(tab)
      == "Approve this and move Ann to the top row? This completes the top row, so Ann would leave the line that they claimed. “Pond water lab” and “Backyard census” would leave your pile. Taking the approval back won't restore their line."
    tab.click("Cancel")
    expect pile_size(room, id) == 3 and room.waiters(id) == "Ben"
    expect tab.value("Comment on Diary of a worm by Ann") == "Lovely."

    for button in ["Approve Diary of a worm by Ann", "Approve it"] { tab.click(button) }
    expect progress_of(ann, id).line == :top_row and progress_of(ann, id).is_complete()
    expect pile_size(room, id) == 0 and progress_of(ben, id).line == :middle_row
    expect ann.send(Server.responses.get(id, 2)).reviews.map(it => it.comment) == ["Lovely."]
  })
}

test "nothing is asked if the approval finishes the student's own line as well" {
  play(() => {
    room = Classroom()
    (id, ann, _) = crossing_lines(room)
    tab = room.open(id, :pile)
    for title in ["Pond water lab", "Backyard census", "Diary of a worm"] {
      tab.click("Approve {title} by Ann")
      expect question(tab) == ""
      wait(2s)
    }

    expect progress_of(ann, id).line == :rising_diagonal and progress_of(ann, id).is_complete()
  })
}

test "a screen that hasn't heard of the student's switch still asks" {
  play(() => {
    room = Classroom()
    (id, ann) = (room.board(), room.student("Ann"))
    choose(ann, id, :top_row)
    room.finish(id, ann, [0, 1])
    submit(ann, id, 2)
    tab = room.open(id, :anns_page, is_behind: true)
    choose(ann, id, :rising_diagonal)
    wait(2s)
    expect tab.is_visible("Top row · 2 of 3 approved")
    tab.click("Approve Diary of a worm by Ann")
    expect question(tab)
      == "Approve this and move Ann to the top row? This completes the top row, so Ann would leave the line that they claimed. Taking the approval back won't restore their line."
  })
}

test "while the question is open, a rewrite stops the approval once, and a card that moves doesn't" {
  is_rewritten = each(true, false)
  play(() => {
    room = Classroom()
    (id, ann, _) = crossing_lines(room)
    ann.send(Server.responses.take_back(id, 2))
    submit(ann, id, 2)
    tab = room.open(id, :pile)
    tab.click("Approve Diary of a worm by Ann")
    ann.send(Server.responses.take_back(id, if is_rewritten { 2 } else { 4 }))
    if is_rewritten { submit(ann, id, 2, "Rubbish") }
    wait(200ms)
    tab.click("Approve it")
    if is_rewritten {
      expect pile_size(room, id) == 3 and tab.has_text(css(".form-error"), "has changed since")
      for button in ["Approve Diary of a worm by Ann", "Approve it"] { tab.click(button) }
    }

    expect progress_of(ann, id).is_complete()
  })
}

test "an approval is still saved if the teacher moves on while the page finds out whether to ask" {
  play(() => {
    room = Classroom()
    (id, ann, _) = crossing_lines(room)
    tab = room.open(id, :pile)
    tab.set_network(:late_reply(3s), only: "reviews/standings")
    tab.click("Approve Pond water lab by Ann")
    tab.click("Board")
    expect not progress_of(ann, id).is_approved(4)
    wait(5s)
    expect progress_of(ann, id).is_approved(4)
  })
}

// ## Removing a student

test "the question before a removal counts the student's squares in that class's piles" {
  play(() => {
    (room, ann, ben) = (Classroom(), joined("Ann"), joined("Ben"))
    other_id = room.teacher.send(Server.classes.start("Science 7C"))
    other_code = room.teacher.send(Server.classes.details(other_id)).code
    other = Classroom { ..room, id: other_id, code: other_code }
    for code in [room.code, other.code] { ann.send(Server.classes.join(code)) }
    ben.send(Server.classes.join(room.code))
    ids = [room, room, other].map(it => it.board_with_one_place([4]))
    for id in ids {
      choose(ann, id, :top_row)
      submit(ann, id, 0)
    }

    submit(ann, ids[0], 1)
    choose(ben, ids[0], :top_row)
    room.finish(ids[0], ben, [0])

    tab = room.teacher.open_tab("/classes/{room.id}")
    tab.click("Remove Ann")
    expect question(tab)
      == "Remove Ann? Ann signs in as Ann@example.com. Their unfinished places are freed, and their work is kept. 3 squares that are waiting for your review will no longer be handed in, and may be late if handed in again. They can join again unless you change the code."
    tab.click("Cancel")
    expect ids.map(id => pile_size(room, id)) == [2, 1, 1]
    tab.click("Remove Ben")
    expect question(tab)
      == "Remove Ben? Ben signs in as Ben@example.com. Their unfinished places are freed, and their work is kept. They can join again unless you change the code."
  })
}

// ## Any position

// Has the student try a few lines, leaving each of their squares as it falls.
fn wander(room: Classroom, board_id: Str, name: Str, student: TestClient, edit dice: random.Rng) {
  for _ in 0..4 {
    line = Line.all[dice.below(8)]
    choose(student, board_id, line)
    for square in line.squares() {
      if progress_of(student, board_id).marks[square].is_handed_in() or dice.below(6) == 0 {
        continue
      }

      submit(student, board_id, square)
      would_complete = progress_of(student, board_id).decided(square, :approved).is_complete()
      match dice.below(6) {
        0..=2 if not would_complete => room.review(board_id, name, square, :approved)
        3 => room.review(board_id, name, square, :sent_back, "Say more.")
        else => {}
      }
    }
  }
}

test "an approval asks just when it changes the student's line, and names all that leaves the pile" {
  set_time_limit(3m)
  play(() => {
    room = Classroom()
    (ann, tab) = (room.student("Ann"), room.teacher.open_tab("/"))
    var dice = random.new(3), losses = Set<Int>(), unasked_finishes = 0
    for _ in 0..40 {
      id = room.board()
      titles = room.overview(id).plan.tasks.map(it => it.title)
      wander(room, id, "Ann", ann, edit dice)
      tab.visit(room.address_of(id, :anns_page))
      for square in squares {
        before = progress_of(ann, id)
        if before.marks[square] != :waiting { continue }
        tab.click("Approve {titles[square]} by Ann")
        asked = question(tab)
        if asked != "" {
          expect progress_of(ann, id) == before
          tab.click("Approve it")
        }

        after = progress_of(ann, id)
        lost = squares.filter(it => before.marks[it] == :waiting and after.marks[it] == :to_do)
        expect after.is_approved(square) and (asked != "") == (after.line != before.line)
        expect squares.filter(it => asked.contains(titles[it])) == lost
        if after.line != before.line {
          expect asked.contains("completes the {(after.line?.title else "").lower_ascii()}")
          expect asked.contains("your pile") == (not lost.is_empty())
          losses.add(lost.size)
        } else if after.is_complete() {
          unasked_finishes += 1
        }

        wait(1s)
      }
    }

    expect losses.size == 3 and unasked_finishes > 0
  })
}

test "the question before a removal counts exactly the squares that then leave the piles" {
  set_time_limit(3m)
  play(() => {
    room = Classroom()
    (ann, bo) = (room.student("Ann"), room.student("Bo"))
    var dice = random.new(1), counts = Set<Int>()
    for _ in 0..12 {
      ann.send(Server.classes.join(room.code))
      tab = room.teacher.open_tab("/classes/{room.id}")
      ids = List.filled_by(dice.below(4), _ => room.board_with_one_place([]))
      for id in ids {
        wander(room, id, "Ann", ann, edit dice)
        wander(room, id, "Bo", bo, edit dice)
        if dice.below(2) == 0 { room.teacher.send(Server.boards.close(id)) }
      }

      before = ids.sum(id => pile_size(room, id))
      tab.click("Remove Ann")
      asked = question(tab)
      tab.click("Remove")
      lost = before - ids.sum(id => pile_size(room, id))
      expect asked.contains("no longer be handed in") == (lost > 0)
      expect lost == 0
        or asked.contains(if lost == 1 { " 1 square that's " } else { " {lost} squares " })
      counts.add(min(lost, 2))
      tab.close()
    }

    expect counts.size == 3
  })
}
