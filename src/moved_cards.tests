// A press on a card that has just moved decides nothing, since it may have been meant for another.
import random
import test_tabs { BrowserTab, css }
import server/scenarios { TestClient, wait }
import ../share/grid { Square }
import ../share/progress { Mark }
import ./classroom { CardScreen, Classroom, choose, progress_of, submit }
import ./main { play }
import ./responses

with scenarios, test_tabs

const has_moved = "This card has just moved, so nothing was decided. Check it, and press again."

fn hand_in_top_left(room: Classroom, board_id: Str, name: Str) -> TestClient {
  student = room.student(name)
  choose(student, board_id, :top_row)
  submit(student, board_id, 0)
  student
}

fn names_in_pile(tab: BrowserTab) -> Text { tab.texts(css(".paper a")).join(" ") }

test "a press on a card that has slid into another's place approves nobody" {
  play(() => {
    room = Classroom()
    id = room.board_with_one_place([4])
    students = ["Ann", "Bo", "Cy", "Di"].map(name => hand_in_top_left(room, id, name))
    tab = room.open(id, :pile)
    tab.resize(1280, 760)
    students[0].send(Server.responses.take_back(id, 0))
    expect test_tabs.becomes_true(2s, () => names_in_pile(tab) == "Bo Cy Di")
    wait(200ms)
    tab.click("Approve Food web poster by Cy")
    expect students.all(student => not progress_of(student, id).is_approved(0))
    expect tab.is_visible(has_moved)

    wait(2s)
    tab.click("Approve Food web poster by Bo")
    expect progress_of(students[1], id).is_approved(0) and names_in_pile(tab) == "Cy Di"
  })
}

test "the teacher's own approval moves the cards below it, which keep their comments" {
  play(() => {
    room = Classroom()
    id = room.board_with_one_place([4])
    (_, bo) = (hand_in_top_left(room, id, "Ann"), hand_in_top_left(room, id, "Bo"))
    tab = room.open(id, :pile)
    tab.type("Comment on Food web poster by Bo", "Say more.")
    _ = hand_in_top_left(room, id, "Cy")
    expect test_tabs.becomes_true(2s, () => names_in_pile(tab) == "Ann Bo Cy")
    wait(200ms)
    tab.click("Approve Food web poster by Ann")
    expect names_in_pile(tab) == "Bo Cy"

    wait(200ms)
    tab.click("Send back Food web poster by Bo")
    expect progress_of(bo, id).marks[0] == :waiting and tab.is_visible(has_moved)
    expect tab.value("Comment on Food web poster by Bo") == "Say more."
    wait(2s)
    tab.click("Send back Food web poster by Bo")
    expect bo.send(Server.responses.get(id, 0)).reviews.map(it => (it.verdict, it.comment))
      == [(:sent_back, "Say more.")]
  })
}

test "a card that has moved while the teacher was on another screen is stopped just after Back" {
  play(() => {
    room = Classroom()
    id = room.board()
    (ann, bo) = (hand_in_top_left(room, id, "Ann"), hand_in_top_left(room, id, "Bo"))
    tab = room.open(id, :pile)
    tab.click("Ann")
    ann.send(Server.responses.take_back(id, 0))
    wait(5s)

    // Back shows the pile as it was, until the server has answered.
    tab.back()
    expect names_in_pile(tab) == "Bo"
    tab.click("Approve Food web poster by Bo")
    expect not progress_of(bo, id).is_approved(0) and tab.is_visible(has_moved)
  })
}

// This runs in Chromium. If the page is scrolled to its end, a card that leaves pulls down those
// above it.
test "a press where a card's Approve was approves that card or nothing, wherever the page is scrolled" {
  // `next` is whose button is in that place afterwards.
  (is_at_end, aimed, leaver, next) =
    each((false, "Ann", 0, "Bo"), (false, "Ann", 3, "Ann"), (true, "Di", 3, "Cy"))
  play(() => {
    room = Classroom()
    id = room.board_with_one_place([4])
    names = ["Ann", "Bo", "Cy", "Di"]
    students = names.map(name => hand_in_top_left(room, id, name))
    tab = room.open(id, :pile)
    tab.resize(1280, 760)
    if is_at_end { tab.scroll_by(css("h1"), 0.0, 5_000.0) }
    wait(2s)
    box = tab.bounding_box("Approve Food web poster by {aimed}")
    students[leaver].send(Server.responses.take_back(id, 0))
    expect test_tabs.becomes_true(2s, () => tab.count(css(".paper")) == 3)
    wait(200ms)
    expect tab.bounding_box("Approve Food web poster by {next}").overlaps(box)
    tab.click("Approve Food web poster by {next}")
    approved =
      [0, 1, 2, 3].filter(i => progress_of(students[i], id).is_approved(0)).map(i => names[i])
    expect approved.join(" ") == if next == aimed { aimed } else { "" }
    expect tab.is_visible(has_moved) == (next != aimed)
  })
}

// ## Any change, and any decision

data Card { name: Text, student: TestClient, square: Square }

// Has a card come, go or lose its turn. No response changes, so only a move can stop a press.
fn Card.disturb(self, room: Classroom, board_id: Str, comes_back: Bool) {
  match progress_of(@student, board_id).marks[@square] {
    :to_do | :sent_back => submit(@student, board_id, @square)
    :approved => room.review(board_id, @name, @square, :reopened)
    :waiting => {
      @student.send(Server.responses.take_back(board_id, @square))
      if comes_back { submit(@student, board_id, @square) }
    }
  }
}

fn review_count(cards: [Card], board_id: Str) -> Int {
  cards.sum(card => card.student.send(Server.responses.get(board_id, card.square)).reviews.size)
}

// The cards on the screen, from the top.
fn labels(tab: BrowserTab) -> List<Text> {
  List.filled_by(tab.count(css(".paper")), i => tab.name_of(css(".paper:nth-of-type({i + 1})")))
}

test "a press is stopped just when the cards down to it have changed in the last second" {
  set_time_limit(8m)
  screen = each(CardScreen.pile, :anns_page)
  play(() => {
    room = Classroom()
    (ann, bo, tab) = (room.student("Ann"), room.student("Bo"), room.teacher.open_tab("/"))
    cards = [("Ann", ann), ("Bo", bo)][..if screen == :pile { 2 } else { 1 }].flat_map(
      ((name, student)) => [0, 1, 2].map(square => Card { name, student, square })
    )
    var dice = random.new(1), stopped = Set<Text>(), decided = Set<Text>()
    for _ in 0..40 {
      id = room.board_with_one_place([])
      for student in [copy ann, copy bo] { choose(student, id, :top_row) }
      for card in cards {
        mark = [Mark.to_do, :waiting, :approved][dice.below(3)]
        if mark != :to_do { submit(card.student, id, card.square) }
        if mark == :approved { room.review(id, card.name, card.square, :approved) }
      }

      tab.visit(room.address_of(id, screen))
      aimed_at = labels(tab)

      // A hidden tab gets all of the changes at once.
      tab.hide()
      for card in cards {
        if dice.below(3) == 0 { card.disturb(room, id, dice.below(2) == 0) }
      }

      hidden_until = Clock.now()
      tab.show()
      (shown, delay) = (labels(tab), [200ms, 900ms, 1s][dice.below(3)])
      if shown.is_empty() { continue }
      at = dice.below(shown.size)
      buttons = tab.texts(css(".paper:nth-of-type({at + 1}) button"))
      button = copy buttons[dice.below(buttons.size)]
      if button == "Send back" { tab.type("Comment on {shown[at]}", "Say more.") }
      before = review_count(cards, id)

      // The cards moved at some time during `show`, which can take half a second.
      wait(if delay < 1s { max(hidden_until + delay - Clock.now(), 0s) } else { delay })
      tab.click(css(".paper:nth-of-type({at + 1}) button", text: button))

      // A card that comes last, below all that were there, has taken no other's place.
      is_stopped =
        delay < 1s and not shown.starts_with(aimed_at) and not aimed_at.starts_with(shown[..at + 1])
      expect review_count(cards, id) == if is_stopped { before } else { before + 1 }
      expect tab.is_visible(has_moved) == is_stopped
      if is_stopped { stopped.add(button) } else { decided.add(button) }
    }

    button_count = if screen == :pile { 2 } else { 3 }
    expect stopped.size == button_count and decided.size == button_count
  })
}
