// What tells a teacher which student is which, and who is disabled.
import test_tabs { css }
import server/scenarios { TestClient, wait }
import ./account { joined_with_mailbox, signed_in }
import ./classes
import ./classroom { Classroom, choose, question, submit }
import ./main { play }
import ./people

with scenarios, test_tabs

// Their addresses are ann@example.com and ann2@example.com.
fn two_anns(room: Classroom) -> List<TestClient> {
  ["ann", "ann2"].map(mailbox => {
    student = joined_with_mailbox("Ann", mailbox)
    student.send(Server.classes.join(room.code))
    student
  })
}

test "the class list, and the question before a removal, tell two Anns apart" {
  (row, removed, kept) = each((1, "ann", "ann2"), (2, "ann2", "ann"))
  play(() => {
    room = Classroom()
    tab = room.teacher.open_tab("/classes/{room.id}")
    _ = two_anns(room)
    wait(3s)
    expect tab.texts(css(".roster .email")) == ["ann@example.com", "ann2@example.com"]
    tab.click(css(".roster li:nth-child({row}) button"))
    expect question(tab).contains("Ann signs in as {removed}@example.com. Their unfinished")
    tab.click(css("dialog button", text: "Remove"))
    expect tab.texts(css(".roster .email")) == ["{kept}@example.com"]
  })
}

test "the Students table, the review cards and each one's own page tell two Anns apart" {
  set_time_limit(2m)
  play(() => {
    room = Classroom()
    (id, anns) = (room.board(), two_anns(room))

    // The second to join hands in first, so the pile's order isn't the class's.
    choose(anns[1], id, :bottom_row)
    submit(anns[1], id, 6, "Newts")
    choose(anns[0], id, :top_row)
    submit(anns[0], id, 0, "Frogs")

    tab = room.open(id, :pile)
    expect tab.texts(css(".paper .email, .paper .response"))
      == ["ann2@example.com", "Newts", "ann@example.com", "Frogs"]

    for (email, line, response) in [
      ("ann@example.com", "Top row", "Frogs"),
      ("ann2@example.com", "Bottom row", "Newts"),
    ] {
      tab.visit("/boards/{id}?show=students")
      tab.type(css("input[type=search]"), email)
      wait(1s)
      expect tab.texts(css("tbody td")).join("|") == "Ann {email}|Working|{line}|0 of 3|1"
      tab.click("Ann")
      expect tab.texts(css(".portrait .email")) == [email]
      expect tab.texts(css(".paper .email, .paper .response")) == [email, response]
    }
  })
}

test "neither Ann is sent the other's address" {
  play(() => {
    room = Classroom()
    (id, anns) = (room.board(), two_anns(room))
    for ann in anns {
      choose(ann, id, :top_row)
      submit(ann, id, 0)
    }

    for i, others_email in ["ann2@example.com", "ann@example.com"] {
      tab = anns[i].open_tab("/")
      for link in [".board-card", ".tile:nth-of-type(1)"] { tab.click(css(link)) }
      expect tab.received_text().contains("Frogs")
        and not tab.received_text().contains(others_email)
    }
  })
}

test "a disabled student is marked, and keeps their places, until they're enabled" {
  play(() => {
    (room, admin) = (Classroom(), signed_in("admin"))
    (id, ann, _) = (room.board(), room.student("Ann"), room.student("Bo"))
    choose(ann, id, :top_row)
    list = room.teacher.open_tab("/classes/{room.id}")
    students_table = room.teacher.open_tab("/boards/{id}?show=students")
    for is_disabled in [true, false] {
      admin.send(Server.people.set_disabled(room.id_of("Ann"), is_disabled))
      wait(3s)
      marked: List<Text> = if is_disabled { ["Ann@example.com"] } else { [] }
      for tab in [list, students_table] {
        expect tab.is_visible("Disabled") == is_disabled
        expect tab.texts(css(".badge + .email")) == marked
      }

      expect room.overview(id).taken == [1, 1, 1, 0, 0, 0, 0, 0, 0]
    }
  })
}
