// How the screens fit on a phone. This runs in Chromium, since it needs a layout.
import calls { Edit }
import test_tabs { BrowserTab, css }
import server/scenarios { TestClient }
import ../share/task { Task }
import ./account
import ./classes
import ./classroom { Classroom, choose, progress_of, submit, wait_for }
import ./main { play }
import ./boards
import ./waiting_list

test "every screen fits a phone, even if each text is one long word" with scenarios, test_tabs {
  set_time_limit(3m)
  play(() => {
    (room, word) = (Classroom(), "w".repeat(60))
    (id, student, waiter) = (room.board(), room.student(word), room.student("m".repeat(60)))
    _ = room.teacher.send(Server.account.rename(Edit.of("Rivera", word)))
    _ = room.teacher.send(Server.classes.rename(room.id, Edit.of("Science 7B", word)))
    room.change(id, plan => {
      plan.title = word
      plan.introduction = word
      for square in 0..9 {
        plan.tasks[square] = Task {
          id: square,
          title: word,
          instructions: word,
          needs: word,
          places: 1,
        }
      }
    })

    draft = room.teacher.send(Server.boards.copy_to(id, room.id))
    choose(student, id, :falling_diagonal)
    for square in [0, 4] { submit(student, id, square, word) }
    room.review(id, word, 0, :sent_back, word)

    wait_for(waiter, id, :middle_row)
    expect too_wide(waiter, ["/", "/homework/{id}", "/homework/{id}/4"]) == []
    room.teacher.send(Server.waiting_list.take_off(id, room.id_of("m".repeat(60))))
    expect too_wide(waiter, ["/", "/homework/{id}", "/homework/{id}/4"]) == []
    wait_for(waiter, id, :middle_row)

    expect too_wide(student, [
      "/",
      "/account",
      "/homework/{id}",
      "/homework/{id}/0",
      "/homework/{id}/1",
      "/homework/{id}/4",
    ]) == []
    expect too_wide(room.teacher, [
      "/",
      "/people",
      "/classes/{room.id}",
      "/boards/{draft}",
      "/boards/{id}",
      "/boards/{id}/edit",
      "/boards/{id}?show=review",
      "/boards/{id}?show=students",
      "/boards/{id}/students/{room.id_of(word)}",
    ]) == []

    // A table, a list or a dialog could cut an address off without making the page any wider.
    (tab, email) = (room.teacher.open_tab("/"), css(".email", text: "{word}@example.com"))
    tab.resize(390, 800)
    for address in ["/boards/{id}?show=students", "/classes/{room.id}"] {
      tab.visit(address)
      box = tab.bounding_box(email)
      expect box.x + box.width <= 390.0 and not tab.overflows_horizontally(email)
    }

    expect question_fits(tab, "Remove {word}")

    tab.visit("/boards/{id}")
    for part in [".waiters strong", ".waiters .email", ".wanted", ".waiters button"] {
      box = tab.bounding_box(css(part))
      expect box.x + box.width <= 390.0 and not tab.overflows_horizontally(css(part))
    }

    room.review(id, word, 4, :sent_back, word)
    tab.visit("/boards/{id}/students/{room.id_of(word)}")
    expect question_fits(tab, "Release line")
    for button in ["Release line", "Release it"] { tab.click(button) }
    expect progress_of(student, id).line is none
    expect too_wide(student, ["/", "/homework/{id}", "/homework/{id}/4"]) == []
  })
}

test "the questions before a decision or a removal fit a phone" with scenarios, test_tabs {
  set_time_limit(3m)
  play(() => {
    (room, word) = (Classroom(), "w".repeat(59))
    (id, student) = (room.board(), room.student(word))
    room.change(id, plan => {
      for square in 0..9 { plan.tasks[square].title = "{word}{square}" }
    })

    choose(student, id, :top_row)
    room.finish(id, student, [0, 1])
    choose(student, id, :rising_diagonal)
    for square in [2, 4, 6] { submit(student, id, square) }
    room.teacher.send(Server.boards.close(id))

    (tab, about) = (room.open(id, :pile), "{word}2 by {word}")
    tab.resize(390, 800)
    tab.type("Comment on {about}", "Say more.")
    for button in ["Approve {about}", "Send back {about}"] { expect question_fits(tab, button) }
    tab.visit("/classes/{room.id}")
    expect question_fits(tab, "Remove {word}")
  })
}

fn question_fits(tab: BrowserTab, button: Str) -> Bool {
  tab.click(button)
  box = tab.bounding_box(css("dialog"))
  is_cut_off = tab.overflows_horizontally(css("dialog"))
  tab.click("Cancel")
  not is_cut_off
    and box.x >= 0.0
    and box.x + box.width <= 390.0
    and box.y >= 0.0
    and box.y + box.height <= 800.0
}

fn too_wide(person: TestClient, addresses: [Text]) -> List<Text> {
  tab = person.open_tab("/")
  tab.resize(390, 800)
  addresses.filter(address => {
    tab.visit(address)
    tab.overflows_horizontally(css("html"))
  })
}
