// What tells a teacher which student is which, and who is disabled.
import test_tabs { css }
import server/scenarios { TestClient, wait }
import ./account { joined_with_mailbox, signed_in }
import ./classes
import ./classroom { Classroom, choose }
import ./main { play }
import ./people

with scenarios, test_tabs

// Their addresses are ann@example.com and ann2@example.com.
fn two_anns(room: Classroom) -> List<TestClient> {
  ["ann", "ann2"].map(mailbox => {
    student = joined_with_mailbox("Ann", mailbox)
    student.send(Server.classes.join(room.code))
    student
  })
}

test "the class list, and the question before a removal, tell two Anns apart" {
  (row, removed, kept) = each((1, "ann", "ann2"), (2, "ann2", "ann"))
  play(() => {
    room = Classroom()
    tab = room.teacher.open_tab("/classes/{room.id}")
    _ = two_anns(room)
    wait(3s)
    expect tab.texts(css(".roster .email")) == ["ann@example.com", "ann2@example.com"]
    tab.click(css(".roster li:nth-child({row}) button"))
    expect tab.has_text(css("dialog"), "Ann signs in as {removed}@example.com. Their unfinished")
    tab.click(css("dialog button", text: "Remove"))
    expect tab.texts(css(".roster .email")) == ["{kept}@example.com"]
  })
}

test "a disabled student is marked, and keeps their places, until they're enabled" {
  play(() => {
    (room, admin) = (Classroom(), signed_in("admin"))
    (id, ann, _) = (room.board(), room.student("Ann"), room.student("Bo"))
    choose(ann, id, :top_row)
    list = room.teacher.open_tab("/classes/{room.id}")
    for is_disabled in [true, false] {
      admin.send(Server.people.set_disabled(room.id_of("Ann"), is_disabled))
      wait(3s)
      marked: List<Text> = if is_disabled { ["Ann@example.com"] } else { [] }
      expect list.is_visible("Disabled") == is_disabled
      expect list.texts(css(".roster li:has(.badge) .email")) == marked
      expect room.overview(id).taken == [1, 1, 1, 0, 0, 0, 0, 0, 0]
    }
  })
}
