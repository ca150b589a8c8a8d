// The screen where a student writes a response.
import test_tabs { css }
import server/scenarios { wait }
import ./boards
import ./classroom { Classroom, choose, drawing, submit }
import ./main { play }
import ./responses

with scenarios, test_tabs

test "a student starts a response at school, and hands it in from home though the reply is lost" {
  play(() => {
    room = Classroom()
    (id, ann) = (room.board(), room.student("Ann"))
    school = ann.open_tab("/homework/{id}")
    school.click(css(".tile:nth-of-type(2)"))
    expect school.texts(css("h1")) == ["Bottle terrarium"] and school.count(css("textarea")) == 0
    expect school.texts(css(".line strong")) == ["Top row", "Middle column"]
    school.click("Claim the top row")
    school.click("Hand in")
    expect school.is_visible("Write your response before you hand it in.")
    school.type("Your response", "Gravel,\nthen  moss")
    expect school.is_visible("3 words")
    school.click("Save for later")

    home = ann.open_tab("/homework/{id}/1", browser: "phone")
    expect home.value("Your response") == "Gravel,\nthen  moss"
    home.set_network(:lost_reply(1))
    home.click("Hand in")
    wait(20s)
    home.visit("/homework/{id}")
    expect drawing(home, ".tile") == "owo ... ..."
    expect room.submission(id, "Ann", 1).text == "Gravel,\nthen  moss"
  })
}

test "a student reads why a square was sent back, rewrites it, and takes it back to edit" {
  play(() => {
    room = Classroom()
    (id, ann) = (room.board(), room.student("Ann"))
    choose(ann, id, :top_row)
    submit(ann, id, 0, "Frogs")
    room.review(id, "Ann", 0, :sent_back, "What do they eat?")
    tab = ann.open_tab("/homework/{id}/0")
    expect tab.texts(css(".comment")) == ["What do they eat?"]
      and tab.value("Your response") == "Frogs"
    tab.type("Your response", "Frogs eat flies")
    tab.reload()
    tab.click("Hand in")
    expect tab.address() == "/homework/{id}"

    tab.visit("/homework/{id}/0")
    expect tab.texts(css(".response")) == ["Frogs eat flies"]
    tab.click("Take it back to edit")
    expect tab.value("Your response") == "Frogs eat flies"
  })
}

test "a student who is typing when the board closes is told, and can still read their words" {
  play(() => {
    room = Classroom()
    (id, ann) = (room.board(), room.student("Ann"))
    choose(ann, id, :top_row)
    tab = ann.open_tab("/homework/{id}/0")
    tab.type("Your response", "Half an answer")
    room.teacher.send(Server.boards.close(id))
    wait(5s)
    expect tab.is_visible("Your teacher has closed this board.") and not tab.is_visible("Hand in")
    expect tab.screen().contains("Half an answer")
  })
}

test "a student sees that a square was late, and its newest feedback first" {
  play(() => {
    room = Classroom()
    (id, ann, due) = (room.board(), room.student("Ann"), Clock.now() - 24h)
    room.change(id, plan => plan.due = due)
    choose(ann, id, :top_row)
    submit(ann, id, 0, "Frogs")
    room.review(id, "Ann", 0, :sent_back, "Say more.")
    submit(ann, id, 0, "Frogs and newts")
    room.review(id, "Ann", 0, :approved, "Much better.")
    tab = ann.open_tab("/homework/{id}/0")
    expect tab.texts(css(".badge")) == ["Approved", "Late"]
    expect tab.texts(css(".comment")) == ["Much better.", "Say more."]
    tab.click("The response at that time")
    expect tab.texts(css("details p")) == ["Frogs"] and not tab.is_visible("Take it back to edit")
    expect ann.send(Server.responses.take_back(id, 0)) fails e and e.kind is :invalid
  })
}

test "a square that was left behind isn't shown as handed in, and has no lines once they're done" {
  play(() => {
    room = Classroom()
    (id, ann) = (room.board(), room.student("Ann"))
    choose(ann, id, :middle_row)
    submit(ann, id, 4, "Algae")
    choose(ann, id, :top_row)
    tab = ann.open_tab("/homework/{id}/4")
    expect tab.has_text(css("main"), "You'll need: A microscope at lunchtime")
    expect tab.texts(css(".response")) == ["Algae"] and not tab.has_text(css("main"), "Handed in")
    expect tab.count(css(".line")) == 4
    room.finish(id, ann, [0, 1, 2])
    wait(2s)
    expect tab.count(css(".line")) == 0
  })
}
