// The warnings that a student gets before on-time work can become late.
import test_tabs { BrowserTab, css }
import server/scenarios { TestClient, wait }
import ./classroom { Classroom, choose, progress_of, question, submit }
import ./main { play }
import ./responses

with scenarios, test_tabs

// Returns a board's id, and Ann, who has its top row.
fn due_in(room: Classroom, time_left: Duration) -> (Text, TestClient) {
  (id, ann, due) = (room.board(), room.student("Ann"), Clock.now() + time_left)
  room.change(id, plan => plan.due = due)
  choose(ann, id, :top_row)
  (id, ann)
}

fn takes_back_unasked(tab: BrowserTab) -> Bool {
  tab.click("Take it back to edit")
  tab.count(css("dialog")) == 0 and tab.is_visible("Hand in")
}

test "a student is asked before taking on-time work back, once the due date has passed" {
  set_time_limit(2m)
  play(() => {
    (id, ann) = due_in(Classroom(), 1h)
    submit(ann, id, 0)
    wait(10m)
    tab = ann.open_tab("/homework/{id}/0")
    expect takes_back_unasked(tab)
    wait(10m)
    tab.click("Hand in")

    wait(39m)
    tab.visit("/homework/{id}/0")
    wait(2m)
    tab.click("Take it back to edit")
    expect question(tab).contains("It will be late if you hand it in again.")
    tab.click("Cancel")
    expect progress_of(ann, id).marks[0] == :waiting
    expect not ann.send(Server.responses.get(id, 0)).is_late

    for button in ["Take it back to edit", "Take it back", "Hand in"] { tab.click(button) }
    again = ann.send(Server.responses.get(id, 0))
    expect again.is_late and again.text == "Frogs eat flies."
  })
}

test "a student isn't asked about a square that's already late, or that has been reviewed" {
  play(() => {
    room = Classroom()
    (id, ann) = due_in(room, 1m)
    for square in [0, 1] { submit(ann, id, square) }
    room.review(id, "Ann", 1, :sent_back, "Say more.")
    wait(2m)
    for square in [1, 2] {
      submit(ann, id, square, "Newts")
      expect takes_back_unasked(ann.open_tab("/homework/{id}/{square}"))
    }
  })
}

test "a student isn't asked if the due date has been put off or removed" {
  is_removed = each(false, true)
  play(() => {
    room = Classroom()
    (id, ann) = due_in(room, 1m)
    submit(ann, id, 0)
    wait(2m)
    (tab, tomorrow) = (ann.open_tab("/homework/{id}/0"), Clock.now() + 24h)
    room.change(id, plan => plan.due = if is_removed { none } else { tomorrow })
    expect takes_back_unasked(tab)
  })
}

test "a take-back just before the due date asks nothing, even if it arrives after that" {
  play(() => {
    room = Classroom()
    ((id, ann), due) = (room.blocked_board(), Clock.now() + 1m)
    room.change(id, plan => plan.due = due)
    submit(ann, id, 4)
    tab = ann.open_tab("/homework/{id}/4")

    // The page resends a request that's merely late, so each try is lost for ten seconds instead.
    tab.set_network(:lost_request(1_000), only: "responses/take_back")
    wait(due - 5s - Clock.now())
    tab.click("Take it back to edit")
    wait(due + 5s - Clock.now())
    expect question(tab) == "" and progress_of(ann, id).marks[4] == :waiting
    expect not ann.send(Server.responses.get(id, 4)).is_late

    tab.set_network(:ok)
    wait(10s)
    expect question(tab) == "" and progress_of(ann, id).marks[4] == :to_do
    tab.click("Hand in")
    expect ann.send(Server.responses.get(id, 4)).is_late
  })
}

const switch_warning =
  "The due date has passed, so “Food web poster” will be late if handed in again."

fn question_before(tab: BrowserTab, button: Str) -> Text {
  tab.click(button)
  asked = question(tab)
  tab.click("Cancel")
  asked
}

test "the question before a switch warns of just the on-time, unreviewed work that it gives up" {
  screen = each("", "/6")  // The board offers both lines, and so does its bottom left square.
  play(() => {
    room = Classroom()
    (id, ann) = due_in(room, 1m)
    for square in [0, 1] { submit(ann, id, square) }
    room.review(id, "Ann", 1, :sent_back, "Say more.")
    tab = ann.open_tab("/homework/{id}{screen}")
    expect not question_before(tab, "Switch to the bottom row").contains("late")

    wait(2m)
    expect question_before(tab, "Switch to the bottom row").contains(switch_warning)
    expect not question_before(tab, "Switch to the left column").contains("late")

    // A rewrite and a late square add nothing.
    for square in [1, 2] { submit(ann, id, square) }
    wait(2s)
    expect question_before(tab, "Switch to the bottom row").contains(switch_warning)
    expect not question_before(tab, "Switch to the left column").contains("late")
  })
}

test "the question before a switch is asked again if the due date passes while it's open" {
  play(() => {
    (id, ann) = due_in(Classroom(), 1m)
    submit(ann, id, 0)
    tab = ann.open_tab("/homework/{id}")
    tab.click("Switch to the bottom row")
    wait(2m)
    tab.click(css("dialog button", text: "Switch"))
    expect question(tab).contains(switch_warning) and progress_of(ann, id).line == :top_row
    tab.click(css("dialog button", text: "Switch"))
    expect progress_of(ann, id).line == :bottom_row
  })
}
