// The first press on a response that was rewritten on the teacher's screen is stopped.
import test_tabs { css }
import server/scenarios { wait }
import ./classroom { Classroom, choose, progress_of, submit }
import ./main { play }
import ./responses

with scenarios, test_tabs

const has_changed =
  "That wasn't saved, because this has changed since you opened it. Please check it and try again."

test "an old rewrite still stops a press, after the teacher has decided on something else" {
  set_time_limit(2m)
  gap = each(11m, 3h)
  play(() => {
    room = Classroom()
    (id, ann, bo) = (room.board_with_one_place([4]), room.student("Ann"), room.student("Bo"))
    for student in [copy ann, copy bo] {
      choose(student, id, :top_row)
      submit(student, id, 0, "A careful answer")
    }

    tab = room.teacher.open_tab("/boards/{id}?show=review")
    ann.send(Server.responses.take_back(id, 0))
    submit(ann, id, 0, "Rubbish")
    wait(gap)
    expect tab.texts(css(".response")) == ["A careful answer", "Rubbish"]
    tab.click("Approve Food web poster by Bo")
    expect progress_of(bo, id).is_approved(0)
    wait(2s)
    tab.click("Approve Food web poster by Ann")
    expect not progress_of(ann, id).is_approved(0) and tab.is_visible(has_changed)
    tab.click("Approve Food web poster by Ann")
    expect progress_of(ann, id).is_approved(0)
  })
}
