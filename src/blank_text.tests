// Text with nothing to see is refused wherever blank text is.
import calls { Edit, Seen }
import random
import test_tabs { css }
import server/scenarios { TestClient, anonymous }
import ../share/blank { looks_blank }
import ./account { signed_in }
import ./boards
import ./classes
import ./classroom { Classroom, choose, handing_in, progress_of, refusal, submit }
import ./home
import ./people
import ./main { play, play_on }

with scenarios

test "text with nothing to see is refused with the message for blank text" {
  text: Text = each("\u{ad}", "\u{200e}", "\u{3164}", "\u{0}", "\u{ad} \u{200e} \u{3164} \u{0}")
  play(() => {
    room = Classroom()
    (id, ann, teacher) = (room.board_with_one_place([4]), room.student("Ann"), room.teacher)
    choose(ann, id, :top_row)
    expect refusal(ann, handing_in(ann, id, 0, text))
      == "Write your response before you hand it in."
    submit(ann, id, 0)
    expect room.review(id, "Ann", 0, :sent_back, text) fails e
      and e.message == "Write a comment, so that they know what to change."
    expect refusal(teacher, Server.classes.start(text)) == "Enter a name of up to 60 characters."
    expect refusal(teacher, Server.boards.create(room.id, text, :blank))
      == "Enter a title of up to 80 characters."
    expect room.change(id, plan => plan.tasks[0].title = text) fails e
      and e.message == "Every task on a published board needs a name."
    expect refusal(anonymous(), Server.account.join(text, "bo@example.com", "a-password", none))
      == "Enter a name of up to 100 characters."
  })
}

test "a response with anything to see is saved as it was typed" {
  text: Text = each("Frog\u{ad}spawn", ".", "蛙")
  play(() => {
    room = Classroom()
    (id, ann) = (room.board_with_one_place([4]), room.student("Ann"))
    choose(ann, id, :top_row)
    submit(ann, id, 0, text)
    expect room.submission(id, "Ann", 0).text == text
  })
}

// These are from Unicode's lists of control characters, White_Space and
// Default_Ignorable_Code_Point.
const unseen_ranges: [(u32, u32)] = [
  (0x0, 0x20), (0x7f, 0xa0), (0xad, 0xad), (0x34f, 0x34f), (0x61c, 0x61c), (0x115f, 0x1160),
  (0x1680, 0x1680), (0x17b4, 0x17b5), (0x180b, 0x180f), (0x2000, 0x200f), (0x2028, 0x202f),
  (0x205f, 0x206f), (0x3000, 0x3000), (0x3164, 0x3164), (0xfe00, 0xfe0f), (0xfeff, 0xfeff),
  (0xffa0, 0xffa0), (0xfff0, 0xfff8), (0x1bca0, 0x1bca3), (0x1d173, 0x1d17a), (0xe0000, 0xe0fff),
]

test "exactly those characters have nothing to see" {
  for code in u32(0)..=0x10ffff {
    c = Char.of(code) else continue
    expect looks_blank("{c}") == unseen_ranges.any(((first, last)) => first <= code <= last)
  }
}

// Every call that refuses blank text, and what it says.
table Entry     | message: Str {
  response      | "Write your response before you hand it in."
  comment       | "Write a comment, so that they know what to change."
  new_class     | "Enter a name of up to 60 characters."
  renamed_class | "Enter a name of up to 60 characters."
  new_board     | "Enter a title of up to 80 characters."
  retitled      | "Enter a title of up to 80 characters."
  draft_title   | "Enter a title of up to 80 characters."
  renamed_task  | "Every task on a published board needs a name."
  published     | "Name all nine tasks before you publish the board."
  new_account   | "Enter a name of up to 100 characters."
  invitation    | "Enter a name of up to 100 characters."
  own_name      | "Enter a name of up to 100 characters."
}

fn Entry.enter(self, room: Classroom, ann: TestClient, email: Str, text: Str) {
  (id, teacher) = (room.board_with_one_place([]), room.teacher)
  choose(ann, id, :top_row)
  match self {
    :response => submit(ann, id, 0, text)
    :comment => {
      submit(ann, id, 0)
      room.review(id, "Ann", 0, :sent_back, text)
    }
    :new_class => _ = teacher.send(Server.classes.start(text))
    :renamed_class =>
      _ = teacher.send(Server.classes.rename(room.id, Edit.of(room.overview(id).class_name, text)))
    :new_board => _ = teacher.send(Server.boards.create(room.id, text, :blank))
    :retitled => room.change(id, plan => plan.title = text)
    :draft_title => room.change(room.draft(), plan => plan.title = text)
    :renamed_task => room.change(id, plan => plan.tasks[4].title = text)
    :published => {
      draft = room.draft()
      room.change(draft, plan => plan.tasks[4].title = text)
      teacher.send(Server.boards.open(draft))
    }
    :new_account => anonymous().send(Server.account.join(text, email, "a-password", none))
    :invitation => teacher.send(Server.people.invite(text, email, :student))
    :own_name =>
      _ = teacher.send(Server.account.rename(Edit.of(teacher.send(Server.account.my_name()), text)))
  }
}

fn unseen_text(edit dice: random.Rng) -> Text {
  var text = ""

  // White space alone can't be passed for most of these parameters.
  while text.is_blank() or dice.below(2) == 0 {
    (first, last) = unseen_ranges[dice.below(unseen_ranges.size)]
    text.push_char(
      Char.of(first + u32(dice.below(last - first + 1))) else panic("it's a character")
    )
  }

  text
}

test "each call refuses any text with nothing to see, and accepts it with one character more" {
  set_time_limit(2m)
  entry = Entry.all[each(0..Entry.all.size)]
  play(() => {
    room = Classroom()
    ann = room.student("Ann")
    var dice = random.new(Int(entry))

    // A braille blank and a lone accent are hard to see, but are on none of those lists.
    for i, seen in [".", "蛙", "\u{2800}", "\u{301}", "\u{fffd}"] {
      (email, unseen) = ("new{i}@example.com", unseen_text(edit dice))
      expect entry.enter(room, ann, email, unseen) fails e and e.message == entry.message
      entry.enter(room, ann, email, "{unseen}{seen}{unseen_text(edit dice)}")
    }
  })
}

test "a form shows the refusal, as it does for blank text" with test_tabs {
  text: Text = each(" ", "\u{3164}")
  play(() => {
    room = Classroom()
    (id, tab) = (room.board(), room.teacher.open_tab("/"))
    forms: [(Text, Str, Str, Str, Entry)] = [
      ("/", "New class", "Class name", "Start the class", :new_class),
      ("/", "New board for Science 7B", "Title", "Make the board", :new_board),
      ("/classes/{room.id}", "Class name", "Class name", "Rename", :renamed_class),
      ("/boards/{id}", "Edit", "Title", "Save", :retitled),
      (
        "/account",
        "The name that students see",
        "The name that students see",
        "Change name",
        :own_name,
      ),
    ]
    for (address, opener, field, button, entry) in forms {
      tab.visit(address)
      tab.click(opener)
      tab.type(field, text)
      tab.click(button)
      expect tab.texts(css(".field-error, .form-error")) == [entry.message]
    }
  })
}

// The last version that accepted such text saved these files in a scene. Rivera's class is named
// U+3164, and so is the student bo@example.com. Its open board is titled U+200E, and the last task
// is named U+0000. Ann has the top row, and has handed in U+00AD for top left.
const older_header: [u8] = embed "older_data/state.0"
const older_journal: [u8] = embed "older_data/state.1"
const older_end: [u8] = embed "older_data/state.end"

fn play_on_older_data(scene: fn(Classroom, Text)) {
  files: [(Str, [u8])] = [
    ("data/state.0", older_header),
    ("data/state.1", older_journal),
    ("data/state.end", older_end),
  ]
  play_on(files, () => {
    teacher = signed_in("rivera")
    class = copy teacher.send(Server.home.teaching())[0]
    expect class.name == "\u{3164}"
    scene(Classroom { teacher, id: class.id, code: class.code }, class.boards[0].id)
  })
}

test "a saved response with nothing to see can be sent back and rewritten" with test_tabs {
  play_on_older_data((room, id) => {
    (tab, ann) = (room.open(id, :pile), signed_in("ann"))
    expect room.submission(id, "Ann", 0).text == "\u{ad}"
    tab.type("Comment on Food web poster by Ann", "Write something.")
    tab.click("Send back Food web poster by Ann")
    expect progress_of(ann, id).marks[0] == :sent_back
    submit(ann, id, 0, "Frogs")
    expect room.submission(id, "Ann", 0).text == "Frogs"
  })
}

test "saved names with nothing to see stop no other work, and can be replaced" with test_tabs {
  play_on_older_data((room, id) => {
    (ann, teacher) = (signed_in("ann"), room.teacher)
    room.finish(id, ann, [1])
    room.review(id, "Ann", 0, :approved)
    choose(signed_in("bo"), id, :bottom_row)
    for call in [
      Server.boards.close(id),
      Server.boards.open(id),
      Server.classes.change_code(room.id),
    ] {
      teacher.send(call)
    }

    _ = teacher.send(Server.boards.copy_to(id, room.id))
    tab = teacher.open_tab("/boards/{id}/edit")
    tab.type("Places on task 5", "7")
    tab.click("Save")
    expect room.overview(id).plan.tasks[4].places == 7

    tab.click("Edit")
    tab.type("Title", "Ponds")
    tab.type("Name of task 9", "Letter")
    tab.click("Save")
    tab.visit("/classes/{room.id}")
    tab.type("Class name", "Biology")
    tab.click("Rename")
    board = room.overview(id)
    expect board.class_name == "Biology"
      and board.plan.title == "Ponds"
      and board.plan.tasks[8].title == "Letter"
  })
}
