// What the screens show of a release. Ann has the center's one place, on the middle row.
import test_tabs { css }
import server/scenarios { kill, start, wait }
import ./account { signed_in }
import ./classroom { Classroom, choose, drawing, wait_for }
import ./main { play }
import ./people
import ./waiting_list { blocked_board }

with scenarios, test_tabs

// ## The student's screens

const told =
  "Your teacher released your line, the middle row. You keep your approvals and your writing."

test "both screens say which line was released until that's dismissed, even after a restart" {
  dismissed_on = each("board", "first screen")
  play(() => {
    room = Classroom()
    (id, ann) = blocked_board(room)
    room.release(id, "Ann", :middle_row)
    kill()
    start([])
    (board, home) = (ann.open_tab("/homework/{id}"), ann.open_tab("/"))
    expect board.is_visible(told) and home.is_visible(told)
    expect home.texts(css(".released strong")) == ["Ecosystems"]
    if dismissed_on == "board" {
      board.click("Dismiss the message about your line")
    } else {
      home.click("Dismiss the message about your line on Ecosystems")
    }

    wait(1s)
    expect board.count(css(".released")) == 0 and home.count(css(".released")) == 0
    board.click("Claim the middle row")
    expect drawing(board, ".tile") == "... ooo ..."
  })
}

test "a released student keeps all that they typed, and a new line clears the message" {
  way_back = each("same screen", "board", "reload")
  play(() => {
    room = Classroom()
    (id, ann) = blocked_board(room)
    tab = ann.open_tab("/homework/{id}/3")
    tab.type("Your response", "Wolves")
    tab.click("Save for later")
    tab.type("Your response", "Wolves eat elk")
    room.release(id, "Ann", :middle_row)
    wait(1s)
    expect tab.is_visible(told) and tab.screen().contains("eat elk")

    if way_back == "reload" { tab.reload() }
    if way_back == "board" { tab.click(css("a.back")) }
    tab.click("Claim the left column")
    expect tab.count(css(".released")) == 0
    if way_back == "board" { tab.click(css(".tile:nth-of-type(4)")) }
    expect tab.value("Your response") == "Wolves eat elk"
  })
}

test "a disabled student's line can be released, and they're told once they're back" {
  play(() => {
    room = Classroom()
    ((id, _), ben, admin) = (blocked_board(room), room.student("Ben"), signed_in("admin"))
    admin.send(Server.people.set_disabled(room.id_of("Ann"), true))
    room.release(id, "Ann", :middle_row)
    choose(ben, id, :rising_diagonal)

    admin.send(Server.people.set_disabled(room.id_of("Ann"), false))
    tab = signed_in("Ann").open_tab("/")
    expect tab.is_visible(told) and tab.texts(css(".next-step")) == ["Pick your line"]
  })
}

test "a release leaves an earlier notice about a wait, and each is dismissed by itself" {
  play(() => {
    room = Classroom()
    ((id, ann), ben) = (blocked_board(room), room.student("Ben"))
    wait_for(ben, id, :middle_row)
    choose(ann, id, :top_row)
    room.release(id, "Ben", :middle_row)
    tab = ben.open_tab("/homework/{id}")
    expect tab.has_text(css(".wait"), "moved to the middle row") and tab.is_visible(told)
    tab.click(css(".wait button"))
    expect tab.count(css(".wait")) == 0 and tab.is_visible(told)
  })
}
