// Text with nothing to see is refused wherever blank text is.
import calls { Edit, Seen }
import test_tabs { css }
import server/scenarios { anonymous, wait }
import ./account { signed_in }
import ./boards
import ./classes
import ./classroom { Classroom, choose, handing_in, progress_of, refusal, submit }
import ./home
import ./main { play, play_on }

with scenarios

test "text with nothing to see is refused with the message for blank text" {
  text: Text = each("\u{ad}", "\u{200e}", "\u{3164}", "\u{0}", "\u{ad} \u{200e} \u{3164} \u{0}")
  play(() => {
    room = Classroom()
    (id, ann, teacher) = (room.board_with_one_place([4]), room.student("Ann"), room.teacher)
    choose(ann, id, :top_row)
    expect refusal(ann, handing_in(ann, id, 0, text))
      == "Write your response before you hand it in."
    submit(ann, id, 0)
    expect room.review(id, "Ann", 0, :sent_back, text) fails e
      and e.message == "Write a comment, so that they know what to change."
    expect refusal(teacher, Server.classes.start(text)) == "Enter a name of up to 60 characters."
    expect refusal(teacher, Server.boards.create(room.id, text, :blank))
      == "Enter a title of up to 80 characters."
    expect room.change(id, plan => plan.tasks[0].title = text) fails e
      and e.message == "Every task on a published board needs a name."
    expect refusal(anonymous(), Server.account.join(text, "bo@example.com", "a-password", none))
      == "Enter a name of up to 100 characters."
  })
}

test "a response with anything to see is saved as it was typed" {
  text: Text = each("Frog\u{ad}spawn", ".", "蛙")
  play(() => {
    room = Classroom()
    (id, ann) = (room.board_with_one_place([4]), room.student("Ann"))
    choose(ann, id, :top_row)
    submit(ann, id, 0, text)
    expect room.submission(id, "Ann", 0).text == text
  })
}

// The last version that accepted such text saved these files in a scene. Rivera's class is named
// U+3164, and so is the student bo@example.com. Its open board is titled U+200E, and the last task
// is named U+0000. Ann has the top row, and has handed in U+00AD for top left.
const older_header: [u8] = embed "older_data/state.0"
const older_journal: [u8] = embed "older_data/state.1"
const older_end: [u8] = embed "older_data/state.end"

fn play_on_older_data(scene: fn(Classroom, Text)) {
  files: [(Str, [u8])] = [
    ("data/state.0", older_header),
    ("data/state.1", older_journal),
    ("data/state.end", older_end),
  ]
  play_on(files, () => {
    teacher = signed_in("rivera")
    class = copy teacher.send(Server.home.teaching())[0]
    expect class.name == "\u{3164}"
    scene(Classroom { teacher, id: class.id, code: class.code }, class.boards[0].id)
  })
}

test "a saved response with nothing to see can be sent back and rewritten" with test_tabs {
  play_on_older_data((room, id) => {
    (tab, ann) = (room.teacher.open_tab("/boards/{id}?show=review"), signed_in("ann"))
    expect room.submission(id, "Ann", 0).text == "\u{ad}"
    tab.type("Comment on Food web poster by Ann", "Write something.")
    tab.click("Send back Food web poster by Ann")
    expect progress_of(ann, id).marks[0] == :sent_back
    submit(ann, id, 0, "Frogs")
    expect room.submission(id, "Ann", 0).text == "Frogs"
  })
}

test "saved names with nothing to see stop no other work, and can be replaced" with test_tabs {
  play_on_older_data((room, id) => {
    (ann, teacher) = (signed_in("ann"), room.teacher)
    room.finish(id, ann, [1])
    room.review(id, "Ann", 0, :approved)
    choose(signed_in("bo"), id, :bottom_row)
    for call in [
      Server.boards.close(id),
      Server.boards.open(id),
      Server.classes.change_code(room.id),
    ] {
      teacher.send(call)
    }

    _ = teacher.send(Server.boards.copy_to(id, room.id))
    tab = teacher.open_tab("/boards/{id}/edit")
    tab.type("Places on task 5", "7")
    tab.click("Save")
    expect room.overview(id).plan.tasks[4].places == 7

    tab.click("Edit")
    tab.type("Title", "Ponds")
    tab.type("Name of task 9", "Letter")
    tab.click("Save")
    tab.visit("/classes/{room.id}")
    tab.type("Class name", "Biology")
    tab.click("Rename")
    board = room.overview(id)
    expect board.class_name == "Biology"
      and board.plan.title == "Ponds"
      and board.plan.tasks[8].title == "Letter"
  })
}
