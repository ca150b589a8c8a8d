import test_tabs { css }
import server/scenarios { wait }
import ./account { joined, signed_in }
import ./classroom { Classroom, refusal }
import ./main { play }
import ./people { invited }

with scenarios

test "a teacher starts a class, and students join it with its code" with test_tabs {
  play(() => {
    teacher = invited("Rivera", :teacher).0.open_tab("/")
    teacher.click("New class")
    teacher.type("Class name", "Science 7B")
    teacher.click("Start the class")
    expect teacher.is_visible("0 students")
    code = copy teacher.texts(css(".class-code"))[0]

    for name in ["Zed", "Ann"] {
      student = joined(name).open_tab("/")
      student.type("Class code", "AAAA-AAAA")
      student.click("Join the class")
      expect student.is_visible("No class has that code. Check it with your teacher.")
      student.type("Class code", code.lower_ascii().replace("-", " "))
      student.click("Join the class")
    }

    wait(2s)
    expect teacher.texts(css(".roster li > div > span")) == ["Ann", "Zed"]
      and teacher.is_visible("2 students")
  })
}

test "a student who is removed can't come back once the code has changed" with test_tabs {
  play(() => {
    room = Classroom()
    (ann, _) = (room.student("Ann"), room.student("Bo"))
    tab = room.teacher.open_tab("/classes/{room.id}")
    for button in ["Remove Ann", "Remove", "Change the code", "Change it"] { tab.click(button) }
    expect tab.texts(css(".roster li > div > span")) == ["Bo"]
    expect refusal(ann, Server.classes.join(room.code)).starts_with("No class has that code.")
  })
}

test "a teacher renames a class, and deletes it" with test_tabs {
  play(() => {
    room = Classroom()
    tab = room.teacher.open_tab("/classes/{room.id}")
    tab.type("Class name", "Biology")
    tab.click("Rename")
    expect tab.texts(css("h1")) == ["Biology"]
    tab.click("Delete class")
    tab.click("Delete")
    expect tab.address() == "/" and not tab.is_visible("Biology")
  })
}

test "joining twice is harmless, and a teacher can't join their own class" {
  play(() => {
    room = Classroom()
    room.student("Ann").send(Server.classes.join(room.code))
    expect refusal(room.teacher, Server.classes.join(room.code)) == "That's your own class."
    expect room.teacher.send(Server.classes.details(room.id)).students.size == 1
  })
}

test "a student can't start a class" with test_tabs {
  play(() => {
    ann = joined("Ann")
    expect not ann.open_tab("/").is_visible("New class")
    expect refusal(ann, Server.classes.start("Mine")) == "Only a teacher can do that."
  })
}

test "nobody but its teacher can look at a class or change it" {
  play(() => {
    room = Classroom()
    for other in [room.student("Ann"), invited("Okafor", :teacher).0, signed_in("admin")] {
      answers = [
        refusal(other, Server.classes.details(room.id)),
        refusal(other, Server.classes.accounts(room.id)),
        refusal(other, Server.classes.change_code(room.id)),
        refusal(other, Server.classes.rename(room.id, Edit.of("Science 7B", "Mine"))),
        refusal(other, Server.classes.squares_in_piles(room.id, room.id_of("Ann"))),
        refusal(other, Server.classes.remove_student(room.id, room.id_of("Ann"))),
        refusal(other, Server.classes.delete(room.id)),
      ]

      expect answers.all(answer => answer == "That isn't one of your classes.")
    }
  })
}

test "a teacher who loses that role loses their classes, until they have it again" {
  play(() => {
    (room, admin) = (Classroom(), signed_in("admin"))
    (id, teacher_id) = (room.board(), copy admin.send(Server.people.list())[1].id)
    admin.send(Server.people.set_role(teacher_id, :student))
    expect room.teacher.send(Server.classes.taught()).is_empty()
    expect room.teacher.send(Server.classes.details(room.id)) fails e and e.kind is :not_found
    expect room.overview(id) fails e and e.kind is :not_found
    admin.send(Server.people.set_role(teacher_id, :teacher))
    expect room.overview(id).class_name == "Science 7B"
  })
}
