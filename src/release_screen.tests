// What the screens show of a release. Ann has the center's one place, on the middle row.
import test_tabs { BrowserTab, css }
import server/scenarios { kill, start, wait }
import ./account { signed_in }
import ./boards
import ./classroom {
  Classroom, choose, claiming, drawing, progress_of, question, refusal, released, submit, wait_for,
}
import ./main { play }
import ./people

with scenarios, test_tabs

// ## The student's screens

const told =
  "Your teacher released your line, the middle row. You keep your approvals and your writing."

test "both screens say which line was released until that's dismissed, even after a restart" {
  dismissed_on = each("board", "first screen")
  play(() => {
    room = Classroom()
    (id, ann) = room.blocked_board()
    room.release(id, "Ann", :middle_row)
    kill()
    start([])
    (board, home) = (ann.open_tab("/homework/{id}"), ann.open_tab("/"))
    expect board.is_visible(told) and home.is_visible(told)
    expect home.texts(css(".released strong")) == ["Ecosystems"]
    if dismissed_on == "board" {
      board.click("Dismiss the message about your line")
    } else {
      home.click("Dismiss the message about your line on Ecosystems")
    }

    wait(1s)
    expect board.count(css(".released")) == 0 and home.count(css(".released")) == 0
    board.click("Claim the middle row")
    expect drawing(board, ".tile") == "... ooo ..."
  })
}

test "a released student keeps all that they typed, and a new line clears the message" {
  way_back = each("same screen", "board", "reload")
  play(() => {
    room = Classroom()
    (id, ann) = room.blocked_board()
    tab = ann.open_tab("/homework/{id}/3")
    tab.type("Your response", "Wolves")
    tab.click("Save for later")
    tab.type("Your response", "Wolves eat elk")
    room.release(id, "Ann", :middle_row)
    wait(1s)
    expect tab.is_visible(told) and tab.screen().contains("eat elk")

    if way_back == "reload" { tab.reload() }
    if way_back == "board" { tab.click(css("a.back")) }
    tab.click("Claim the left column")
    expect tab.count(css(".released")) == 0
    if way_back == "board" { tab.click(css(".tile:nth-of-type(4)")) }
    expect tab.value("Your response") == "Wolves eat elk"
  })
}

test "a disabled student's line can be released, and they're told once they're back" {
  play(() => {
    room = Classroom()
    ((id, _), ben, admin) = (room.blocked_board(), room.student("Ben"), signed_in("admin"))
    admin.send(Server.people.set_disabled(room.id_of("Ann"), true))
    room.release(id, "Ann", :middle_row)
    choose(ben, id, :rising_diagonal)

    admin.send(Server.people.set_disabled(room.id_of("Ann"), false))
    tab = signed_in("Ann").open_tab("/")
    expect tab.is_visible(told) and tab.texts(css(".next-step")) == ["Pick your line"]
  })
}

test "a release leaves an earlier notice about a wait, and each is dismissed by itself" {
  play(() => {
    room = Classroom()
    ((id, ann), ben) = (room.blocked_board(), room.student("Ben"))
    wait_for(ben, id, :middle_row)
    choose(ann, id, :top_row)
    room.release(id, "Ben", :middle_row)
    tab = ben.open_tab("/homework/{id}")
    expect tab.has_text(css(".wait"), "moved to the middle row") and tab.is_visible(told)
    tab.click(css(".wait button"))
    expect tab.count(css(".wait")) == 0 and tab.is_visible(told)
  })
}

// ## The teacher's page for a student

test "the teacher is asked before a release, which frees that line and no other board's" {
  play(() => {
    room = Classroom()
    ((id, ann), ben, other) = (room.blocked_board(), room.student("Ben"), room.board())
    choose(ann, other, :top_row)
    expect refusal(ben, claiming(ben, id, :falling_diagonal)).starts_with("That line is blocked")

    tab = room.open(id, :anns_page)
    tab.click("Release line")
    expect question(tab).starts_with(
      "Release Ann's line, the middle row? Ann signs in as Ann@example.com. Their place on “Wolves of Yellowstone”, “Pond water lab”, and “Two-minute talk” will be freed"
    )
    tab.click("Cancel")
    expect progress_of(ann, id).line == :middle_row and released(ann, id) is none

    tab.click("Release line")
    tab.click("Release it")
    expect tab.is_visible("No line yet") and not tab.is_visible("Release line")
    tab.click(css("a.back"))
    expect tab.texts(css("tr:has(.row-link[href$='{room.id_of("Ann")}']) .status"))
      == ["No line yet"]
    choose(ben, id, :falling_diagonal)
    expect progress_of(ann, other).line == :top_row
  })
}

test "an approved square isn't in the question, and keeps its place for the student's next line" {
  play(() => {
    room = Classroom()
    ((id, ann), ben) = (room.blocked_board(), room.student("Ben"))
    room.finish(id, ann, [4])
    tab = room.open(id, :anns_page)
    tab.click("Release line")
    expect question(tab).contains("place on “Wolves of Yellowstone” and “Two-minute talk” will be")
    tab.click("Release it")
    expect drawing(tab, ".portrait i") == "... .A. ..."
    expect refusal(ben, claiming(ben, id, :middle_column)).starts_with("That line is blocked")

    choose(ann, id, :falling_diagonal)
    wait(1s)
    expect tab.is_visible("Falling diagonal · 1 of 3 approved")
  })
}

test "a release also frees a place whose approval is taken back while the question is open" {
  play(() => {
    room = Classroom()
    ((id, ann), ben) = (room.blocked_board(), room.student("Ben"))
    room.finish(id, ann, [4])
    wait_for(ben, id, :middle_column)
    tab = room.open(id, :anns_page)
    tab.click("Release line")
    expect question(tab)
      == "Release Ann's line, the middle row? Ann signs in as Ann@example.com. Their place on “Wolves of Yellowstone” and “Two-minute talk” will be freed, and someone else may take it. They keep their approvals and their writing, and will see that you released their line."
    room.review(id, "Ann", 4, :reopened)
    room.review(id, "Ann", 4, :sent_back, "Say more.")
    wait(2s)
    tab.click("Release it")
    expect progress_of(ann, id).line is none and progress_of(ben, id).line == :middle_column
  })
}

test "a release is refused if the student switches while it's asked about or on its way" {
  is_on_its_way = each(false, true)
  play(() => {
    room = Classroom()
    (id, ann) = room.blocked_board()
    tab = room.open(id, :anns_page)
    tab.click("Release line")
    if is_on_its_way {
      tab.set_network(:late_request(5s))
      tab.click("Release it")
    }

    choose(ann, id, :top_row)
    wait(10s)
    if not is_on_its_way { tab.click("Release it") }
    expect tab.has_text(
      css("body"),
      "They've changed line since you saw it, so nothing was released.",
    )
    expect progress_of(ann, id).line == :top_row and released(ann, id) is none

    // The next question is about her new line.
    tab.set_network(:ok)
    wait(10s)
    tab.click("Release line")
    expect question(tab).contains("the top row?")
    tab.click("Release it")
    expect released(ann, id) == :top_row
  })
}

test "the button says why a line can't be released" {
  play(() => {
    room = Classroom()
    (id, ann) = room.blocked_board()
    tab = room.open(id, :anns_page)
    room.teacher.send(Server.boards.close(id))
    expect is_disabled_since(tab, "This board is closed.")
    room.teacher.send(Server.boards.open(id))
    submit(ann, id, 3)
    expect is_disabled_since(tab, "They've handed in work that's waiting for you.")

    tab.click("Approve Wolves of Yellowstone by Ann")
    expect not tab.is_disabled("Release line") and tab.count(css(".release small")) == 0
    room.finish(id, ann, [4, 5])
    expect is_disabled_since(tab, "They've completed this board")
  })
}

fn is_disabled_since(tab: BrowserTab, reason: Str) -> Bool {
  wait(1s)
  tab.is_disabled("Release line") and tab.has_text(css(".release"), reason)
}
