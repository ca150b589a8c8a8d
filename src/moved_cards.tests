// A press on a card that has just moved decides nothing, since it may have been meant for another.
import test_tabs { BrowserTab, css }
import server/scenarios { TestClient, wait }
import ./classroom { Classroom, choose, progress_of, submit }
import ./main { play }
import ./responses

with scenarios, test_tabs

const has_moved = "This card has just moved, so nothing was decided. Check it, and press again."

fn hand_in_top_left(room: Classroom, board_id: Str, name: Str) -> TestClient {
  student = room.student(name)
  choose(student, board_id, :top_row)
  submit(student, board_id, 0)
  student
}

fn names_in_pile(tab: BrowserTab) -> Text { tab.texts(css(".paper a")).join(" ") }

test "a press on a card that has slid into another's place approves nobody" {
  play(() => {
    room = Classroom()
    id = room.board_with_one_place([4])
    students = ["Ann", "Bo", "Cy", "Di"].map(name => hand_in_top_left(room, id, name))
    tab = room.teacher.open_tab("/boards/{id}?show=review")
    tab.resize(1280, 760)
    students[0].send(Server.responses.take_back(id, 0))
    expect test_tabs.becomes_true(2s, () => names_in_pile(tab) == "Bo Cy Di")
    wait(200ms)
    tab.click("Approve Food web poster by Cy")
    expect students.all(student => not progress_of(student, id).is_approved(0))
    expect tab.is_visible(has_moved)

    wait(2s)
    tab.click("Approve Food web poster by Bo")
    expect progress_of(students[1], id).is_approved(0) and names_in_pile(tab) == "Cy Di"
  })
}

test "the teacher's own approval moves the cards below it, which keep their comments" {
  play(() => {
    room = Classroom()
    id = room.board_with_one_place([4])
    (_, bo) = (hand_in_top_left(room, id, "Ann"), hand_in_top_left(room, id, "Bo"))
    tab = room.teacher.open_tab("/boards/{id}?show=review")
    tab.type("Comment on Food web poster by Bo", "Say more.")
    _ = hand_in_top_left(room, id, "Cy")
    expect test_tabs.becomes_true(2s, () => names_in_pile(tab) == "Ann Bo Cy")
    wait(200ms)
    tab.click("Approve Food web poster by Ann")
    expect names_in_pile(tab) == "Bo Cy"

    wait(200ms)
    tab.click("Send back Food web poster by Bo")
    expect progress_of(bo, id).marks[0] == :waiting and tab.is_visible(has_moved)
    expect tab.value("Comment on Food web poster by Bo") == "Say more."
    wait(2s)
    tab.click("Send back Food web poster by Bo")
    expect bo.send(Server.responses.get(id, 0)).reviews.map(it => (it.verdict, it.comment))
      == [(:sent_back, "Say more.")]
  })
}
