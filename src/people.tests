import test_tabs { css, open_tab, role }
import server/scenarios { TestClient, anonymous, checkpoint }
import ./account { mailed_code, signed_in }
import ./classroom { Classroom }
import ./main { play }
import ./people
import ./reset
import ./roles { Role }

// Returns someone whom the admin has invited, and their account's id.
pub fn invited(name: Str, role: Role = :student) -> (TestClient, Text) {
  (admin, since) = (signed_in("admin"), checkpoint())
  admin.send(Server.people.invite(name, "{name.lower_ascii()}@example.com", role))
  anonymous().send(Server.reset.set_password(mailed_code(name, since), "a-password"))
  (signed_in(name), id_of(admin, name))
}

pub fn id_of(staff: TestClient, name: Str) -> Text {
  everyone = staff.send(Server.people.list())
  copy (everyone.first_where(it => it.email.equals_no_case_ascii("{name}@example.com"))
    else panic("not listed")).id
}

test "an admin invites someone as a teacher, demotes them, and disables them"
    with scenarios, test_tabs {
  play(() => {
    (office, since) = (signed_in("admin").open_tab("/account"), checkpoint())
    office.click("People")
    office.type("Their name", "ann")
    office.type("Their email", "ann@example.com")
    office.type("Their role", "teacher")
    office.click("Invite")
    anonymous().send(Server.reset.set_password(mailed_code("ann", since), "a-password"))

    ann = signed_in("ann")
    expect ann.send(Server.people.list()).size == 2
    office.click("Change ann@example.com")
    office.click("Make student")
    expect ann.send(Server.people.list()) fails e and e.kind is :forbidden
    office.click("Change ann@example.com")
    office.click("Disable")
    expect ann.send(Server.people.list()) fails e and e.kind is :signed_out
  })
}

test "a teacher can't give a role, or change their equals or an admin" with scenarios {
  play(() => {
    ((ann, _), _) = (invited("ann", :teacher), invited("bo", :teacher))
    inviting = Server.people.invite("cy", "cy@example.com", :teacher)
    expect ann.send(inviting) fails e and e.kind is :forbidden
    for person in ann.send(Server.people.list()) {
      expect ann.send(Server.people.set_disabled(person.id, true)) fails e and e.kind is :forbidden
    }
  })
}

test "an admin can disable another, even the first, but not themselves" with scenarios {
  play(() => {
    ((ann, ann_id), first) = (invited("ann", :admin), signed_in("admin"))
    ann.send(Server.people.set_disabled(id_of(ann, "admin"), true))
    expect first.send(Server.people.list()) fails e and e.kind is :signed_out
    expect ann.send(Server.people.set_disabled(ann_id, true)) fails e and e.kind is :forbidden
  })
}

test "a teacher is only offered to withdraw an invitation, whose link then stops working"
    with scenarios, test_tabs {
  play(() => {
    ((teacher, _), _) = (invited("ann", :teacher), invited("bo"))
    (tab, since) = (teacher.open_tab("/people"), checkpoint())
    expect tab.texts(css("select[name=role] option")) == ["student"]
    teacher.send(Server.people.invite("cy", "cy@example.com", :student))
    code = mailed_code("cy", since)
    tab.reload()
    expect tab.is_visible("bo@example.com") and not tab.is_visible("Change bo@example.com")
    tab.click("Change cy@example.com")
    expect tab.texts(role(:menuitem)) == ["Withdraw the invitation"]
    tab.click("Withdraw the invitation")
    expect anonymous().send(Server.reset.set_password(code, "a-password")) fails _
  })
}

test "only an admin disables or enables a student, and not even their own teacher"
    with scenarios, test_tabs {
  play(() => {
    room = Classroom()
    (teacher, _, ann_id) = (room.teacher, room.student("Ann"), room.id_of("Ann"))
    expect teacher.send(Server.people.set_disabled(ann_id, true)) fails e and e.kind is :forbidden

    tab = signed_in("admin").open_tab("/people")
    for button in ["Change Ann@example.com", "Disable"] { tab.click(button) }
    expect teacher.send(Server.people.set_disabled(ann_id, false)) fails e and e.kind is :forbidden
    teachers_tab = teacher.open_tab("/people")
    expect teachers_tab.is_visible("Disabled")
      and not teachers_tab.is_visible("Change Ann@example.com")

    for button in ["Change Ann@example.com", "Enable"] { tab.click(button) }
    expect teacher.send(Server.people.list()).map(it => it.is_disabled) == [false, false, false]
  })
}

test "a teacher can't let a disabled invitee back in by inviting them afresh"
    with scenarios, test_tabs {
  play(() => {
    ((teacher, _), admin) = (invited("ann", :teacher), signed_in("admin"))
    inviting = Server.people.invite("cy", "cy@example.com", :student)
    teacher.send(inviting)
    id = id_of(admin, "cy")
    admin.send(Server.people.set_disabled(id, true))
    expect not teacher.open_tab("/people").is_visible("Change cy@example.com")
    expect teacher.send(Server.people.withdraw(id)) fails e and e.kind is :forbidden
    expect teacher.send(inviting) fails e and e.code == "taken"

    admin.send(Server.people.withdraw(id))
    expect teacher.send(inviting) succeeds
  })
}
