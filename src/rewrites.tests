// The first press on a response that was rewritten on the teacher's screen is stopped.
import random
import test_tabs { BrowserTab, css }
import server/scenarios { TestClient, wait }
import ./classroom { CardScreen, Classroom, choose, progress_of, submit }
import ./main { play }
import ./responses

with scenarios, test_tabs

const has_changed =
  "That wasn't saved, because this has changed since you opened it. Please check it and try again."

fn have_sent_back(tab: BrowserTab, ann: TestClient, board_id: Str) {
  submit(ann, board_id, 0, "Frogs")
  wait(2s)
  tab.type("Comment on Food web poster by Ann", "Say more.")
  tab.click("Send back Food web poster by Ann")
}

test "Approve is stopped once if the response has changed under the teacher's eyes" {
  play(() => {
    room = Classroom()
    (id, ann) = (room.board(), room.student("Ann"))
    choose(ann, id, :top_row)
    submit(ann, id, 0, "A careful answer")
    tab = room.open(id, :pile)
    tab.hide()
    ann.send(Server.responses.take_back(id, 0))
    submit(ann, id, 0, "Rubbish")
    tab.show()
    tab.click("Approve Food web poster by Ann")
    expect tab.has_text(css("body"), "has changed since")
      and not progress_of(ann, id).is_approved(0)
    tab.click("Approve Food web poster by Ann")
    expect progress_of(ann, id).is_approved(0)
  })
}

test "Approve is stopped once if a response left the screen and came back rewritten" {
  set_time_limit(2m)
  screen = each(CardScreen.pile, :anns_page)
  (was_sent_back, switches) = (each(false, true), each(false, true))
  play(() => {
    room = Classroom()
    (id, ann) = (room.board(), room.student("Ann"))
    choose(ann, id, :top_row)
    tab = room.open(id, screen)
    if was_sent_back { have_sent_back(tab, ann, id) }
    submit(ann, id, 0, "A careful answer")
    wait(2s)
    if switches {
      choose(ann, id, :bottom_row)
    } else {
      ann.send(Server.responses.take_back(id, 0))
    }

    wait(2s)
    choose(ann, id, :top_row)
    submit(ann, id, 0, "Rubbish")
    wait(2s)
    tab.click("Approve Food web poster by Ann")
    expect not progress_of(ann, id).is_approved(0)
      and tab.has_text(css("body"), "has changed since")
    tab.click("Approve Food web poster by Ann")
    expect progress_of(ann, id).is_approved(0)
  })
}

// On a student's own page a card stays after it's sent back, so there the rewrite is a change to
// it.
test "Approve isn't stopped for a first response, or in the pile for a rewrite that was asked for" {
  (screen, was_sent_back) =
    each<(CardScreen, Bool)>((:pile, false), (:anns_page, false), (:pile, true))
  play(() => {
    room = Classroom()
    (id, ann) = (room.board(), room.student("Ann"))
    choose(ann, id, :top_row)
    tab = room.open(id, screen)
    if was_sent_back { have_sent_back(tab, ann, id) }
    submit(ann, id, 0, "A careful answer")
    wait(2s)
    tab.click("Approve Food web poster by Ann")
    expect progress_of(ann, id).is_approved(0)
  })
}

test "a teacher can still read their comment on a response that's taken back under them" {
  has_decided = each(false, true)
  play(() => {
    room = Classroom()
    (id, ann) = (room.board(), room.student("Ann"))
    choose(ann, id, :top_row)
    tab = room.open(id, :pile)
    have_sent_back(tab, ann, id)
    expect not tab.screen().contains("Say more.")
    submit(ann, id, 0)
    wait(2s)
    expect tab.value("Comment on Food web poster by Ann") == ""
    tab.type("Comment on Food web poster by Ann", "Much better.")
    if has_decided {
      tab.set_network(:late_request(2s))
      tab.click("Approve Food web poster by Ann")
    }

    ann.send(Server.responses.take_back(id, 0))
    wait(5s)
    expect tab.count(css(".paper")) == 0 and tab.screen().contains("Much better.")
    expect tab.screen().contains("so nothing was decided") == has_decided
  })
}

test "an old rewrite still stops a press, after the teacher has decided on something else" {
  set_time_limit(2m)
  gap = each(11m, 3h)
  play(() => {
    room = Classroom()
    (id, ann, bo) = (room.board_with_one_place([4]), room.student("Ann"), room.student("Bo"))
    for student in [copy ann, copy bo] {
      choose(student, id, :top_row)
      submit(student, id, 0, "A careful answer")
    }

    tab = room.open(id, :pile)
    ann.send(Server.responses.take_back(id, 0))
    submit(ann, id, 0, "Rubbish")
    wait(gap)
    expect tab.texts(css(".response")) == ["A careful answer", "Rubbish"]
    tab.click("Approve Food web poster by Bo")
    expect progress_of(bo, id).is_approved(0)
    wait(2s)
    tab.click("Approve Food web poster by Ann")
    expect not progress_of(ann, id).is_approved(0) and tab.is_visible(has_changed)
    tab.click("Approve Food web poster by Ann")
    expect progress_of(ann, id).is_approved(0)
  })
}

test "a reload forgets a rewrite, so the first press after it works" {
  play(() => {
    room = Classroom()
    (id, ann) = room.blocked_board()
    submit(ann, id, 4, "A careful answer")
    tab = room.open(id, :pile)
    ann.send(Server.responses.take_back(id, 4))
    submit(ann, id, 4, "Rubbish")
    wait(2s)
    tab.reload()
    expect tab.texts(css(".response")) == ["Rubbish"]
    tab.click("Approve Pond water lab by Ann")
    expect progress_of(ann, id).is_approved(4)
  })
}

type Step = rewrite | pause | look_elsewhere | press

test "a press is stopped once for a rewrite, whatever comes between, and at no other time" {
  set_time_limit(8m)
  screen = each(CardScreen.pile, :anns_page)
  play(() => {
    room = Classroom()
    (ann, tab) = (room.student("Ann"), room.teacher.open_tab("/"))
    var dice = random.new(1), stop_count = 0
    for _ in 0..4 {
      id = room.board()
      titles = room.overview(id).plan.tasks.map(it => it.title)
      choose(ann, id, :top_row)
      var undecided: List<Int> = [0, 1, 2], unwarned = Set<Int>()
      for square in undecided { submit(ann, id, square, "Frogs") }
      tab.visit(room.address_of(id, screen))
      while not undecided.is_empty() {
        square = copy undecided[dice.below(undecided.size)]
        match Step.all[dice.below(Step.all.size)] {
          :rewrite => {
            // A second rewrite may bring back the first wording.
            was = ann.send(Server.responses.get(id, square)).text
            ann.send(Server.responses.take_back(id, square))
            submit(ann, id, square, if was == "Frogs" { "Newts" } else { "Frogs" })
            unwarned.add(square)
          }
          :pause => wait(11m)
          :look_elsewhere => {
            tab.click(if screen == :pile { "Board" } else { "Classes" })
            if screen == :pile { tab.click("To review ({undecided.size})") } else { tab.back() }
          }
          :press => {
            about: Text = "{titles[square]} by Ann"
            tab.type("Comment on {about}", "I've read it.")
            tab.click("{["Approve", "Send back"][dice.below(2)]} {about}")
            is_stopped = progress_of(ann, id).marks[square] == :waiting
            expect is_stopped == unwarned.has(square)
            if is_stopped {
              expect tab.is_visible(has_changed)
                and tab.value("Comment on {about}") == "I've read it."
              unwarned.swap_remove(square)
              stop_count += 1
            } else {
              undecided.retain(it => it != square)
            }
          }
        }

        wait(2s)
      }
    }

    expect stop_count >= 5
  })
}

test "a rewrite stops just one press, even if that comes at once" {
  play(() => {
    room = Classroom()
    (id, ann) = (room.board(), room.student("Ann"))
    choose(ann, id, :top_row)
    submit(ann, id, 0, "A careful answer")
    tab = room.open(id, :pile)
    ann.send(Server.responses.take_back(id, 0))
    expect test_tabs.becomes_true(2s, () => tab.count(css(".paper")) == 0)
    submit(ann, id, 0, "Rubbish")
    expect test_tabs.becomes_true(2s, () => tab.is_visible("Rubbish"))
    tab.click("Approve Food web poster by Ann")
    expect not progress_of(ann, id).is_approved(0) and tab.is_visible(has_changed)
    tab.click("Approve Food web poster by Ann")
    expect progress_of(ann, id).is_approved(0)
  })
}

test "a rewrite that the server stops, since the screen is behind, isn't stopped a second time" {
  play(() => {
    room = Classroom()
    (id, ann) = (room.board(), room.student("Ann"))
    choose(ann, id, :top_row)
    submit(ann, id, 0, "A careful answer")
    tab = room.open(id, :pile, is_behind: true)
    ann.send(Server.responses.take_back(id, 0))
    submit(ann, id, 0, "Rubbish")
    tab.set_network(:ok)
    expect tab.is_visible("A careful answer")
    tab.click("Approve Food web poster by Ann")
    expect tab.is_visible("Rubbish")
    expect not progress_of(ann, id).is_approved(0)
      and tab.has_text(css(".form-error"), "has been changed or taken back")
    tab.click("Approve Food web poster by Ann")
    expect progress_of(ann, id).is_approved(0)
  })
}
