# Three in a Row Homework

A homework choice board. A teacher fills a three-by-three board with tasks, and limits the places on those that need scarce materials or class time. Each student claims a row, a column or a diagonal, and hands in a written response for each square, which the teacher approves or sends back. Students see which lines are open and how much work each would take, are warned as lines become blocked, and keep their approved squares if they switch. They can wait for a blocked line, and are moved to it in turn when it opens. A teacher can release an idle student's line, which frees its unfinished places.

## Starting it

    ADMIN_EMAIL=you@example.com ADMIN_PASSWORD=choose-one stet run --watch

1. Open http://127.0.0.1:8081 and sign in. The admin can teach, and makes other teachers under People.
2. Start a class, make a board (there's an example to start from) and publish it.
3. In another browser, create a student's account and type the class code. `stet run` prints the mail that it would send.

This needs Node 22.15 or later. `stet prove` and `stet test --scripts` run the checks, which also use Chromium and Python 3.

## Limits
- **Nothing is set aside for a student who is waiting.** If their line needs two full tasks and only one comes free, they're passed over, and someone else can take that place. They keep their turn.
- **Waiting students are never swapped.** If each of two holds the place that the other wants, both go on waiting, until one switches or the teacher adds a place.
- **Unsaved typing stays in a shared computer's browser,** even after a sign-out. Another account isn't shown it, but the browser's own tools could reach it.
- **Between two devices, the last take-back, close or reopen wins.** So a delayed request to take a response back can undo a newer hand-in, and a delayed Close or Reopen can undo a newer one.
- **A card that has moved is only held for one second.** That's when other cards came, went or changed order above it, or one that left below it pulled the page down. A later press decides the card that's under it, and so does one after any other movement, such as your own scrolling or a card above it growing taller.
- **Text only counts as blank if it's all white space, control characters and Unicode's default ignorable characters.** Text with anything else in it is accepted and saved as typed, even if that's hard to see, like a braille blank (U+2800) or a lone accent.

## What's proved, and what's only tested
NOTES.md has the rules, and any open questions. Below, the *pile* is the work that's waiting for the teacher's review. A *move* is the waiting list's switching a student to the line that they waited for, and a *notice* tells them how their wait ended. A *release* is a teacher's use of "Release line".

The proofs take Stet's store and its sign-in on trust, and say nothing of a call that panics. None of them covers the screens.

**Proved of every change that the server can save** (src/rules.stet), and checked again at each save
- No task gets more students than places, whether by a claim or by a lower limit.
- Only a student of the class takes a place or hands a square in, for themselves, on an open board. Here and below, a move counts as the student's own switch. It only happens on an open board, and it undoes no approval or hand-in.
- Nobody else takes a student off their line or puts a handed-in square back to "to do". The exceptions are a release, an approval that's taken back off their line, completing the board, being removed from the class, and the board's deletion.
- Taking an approval back off a student's line makes that square "to do" and frees its place. Their line, their other squares and whether their board is complete all stay as they were.
- Only the class's teacher releases a line, on an open board, and never once the student is complete. It undoes no approval or hand-in, and leaves the student a message that names the line.
- Only a release leaves that message. It stays until the student dismisses it or has a line, or the board is deleted. A student who has a line never has the message.
- A student who has completed a board holds no unfinished square, unless an older version of the app left them so.
- Only the class's teacher gives an approval or takes one back, for one of a student's handed-in squares at a time. So a switch never loses one.
- Only the teacher adds a review, of a response that's handed in, and no review is ever changed.
- Only a student's handing a square in sets when it counts as handed in, and they can't choose that time. Once a square has been reviewed, the time that decides whether it's late is fixed.
- A handed-in square has a response, which only its student writes, and which doesn't change while it's handed in. The proof assumes that this was true of the data that the server started with, as it is of a new site.
- Only a class's teacher changes it or its boards, or removes a student. Nobody can put someone else in a class, or join their own.
- On an open board, nobody is left waiting for a line that's open to them.
- A student joins a waiting list only by themselves, at the back, on an open board. Their turn only changes if they ask for another line.
- Nobody waits once they're out of the class or complete, or while they have a square in the pile that's off the line they want.
- Only the student, their teacher, an admin or a move ends a wait. After a move or a teacher's action, the student has a notice, unless they're complete or out of the class. While they're in the class, only they remove it. This rule lets an admin end a wait with no notice.
- A deleted board leaves no work, approvals, waits, notices or messages behind, and a deleted class no boards or students.

**Proved of the calls that the page makes today.** A call that's added later would need proofs of its own.
- Claiming a line, saving a response, handing it in, taking it back and a teacher's decision each work exactly when they should. That covers who is asking, a closed board and, except for taking back, a screen that's out of date. Each saves what was asked for, touches no other student except to move one who is waiting, and changes nothing if it's refused.
- After a claim, a student holds their line and their approved squares, and nothing else. If they're waiting, they keep their turn or are moved.
- Joining a waiting list, leaving it and taking a student off it each work exactly when they should. None touches another student's wait, joining takes no place, and asking again for the same line changes nothing.
- A move gives a student all of the line that they asked for, and overfills no task. Their approvals, their squares in the pile, their writing and its times stay as they were.
- The waiting list always moves the earliest student who can be moved. That's proved of the one function that moves students. No proof stops other code from moving someone out of turn, though none does today.
- A hand-in or a Send back is refused if its text counts as blank. Which characters count is only tested, though for every one in Unicode.
- A hand-in ends a wait exactly when its square is off the wanted line. Such a hand-in is refused unless the page says that the student agreed. Disabling a student ends all of their waits.
- A teacher's decision only costs a student their turn by completing their board, or by putting a square in the pile that's off their wanted line. In the second case they get a notice with the reason, as they do when they're moved or taken off the list, even if their teacher is an admin.
- A decision only works if the page sends the response as it's now saved, and is right about whether the square is on the student's line. That doesn't show that the teacher noticed a rewrite. The stop that warns them of one is only tested.
- Only an admin disables or enables an account.
- Once the due date has passed, the squares that the server lists for the warning of lateness are exactly the student's that are in the pile, on time and never reviewed.
- A release works exactly when the class's own teacher asks, the board is open, the page names the student's present line, and the student isn't complete and has nothing in the pile. A refusal changes nothing.
- A release leaves the student with no line and with their turn on the waiting list, unless the freed places lead to their own move. Their approvals, writing and feedback stay as they were. It touches no other board, and no classmate except to move one who is waiting.
- Removing a student leaves them holding only their approved squares, on each of the class's boards, and removes nobody else.
- An edit that's accepted saves the tasks and limits that were typed. Deleting a board deletes no other.
- Opening a board works only for its teacher, and for the class once it's published. They're sent the saved tasks and the true number of places taken.
- The four queries that read written work give it to nobody but its student and their teacher, and to the teacher only once it's handed in. Not even their refusals give it away (src/privacy.stet). That doesn't cover how long a reply takes, or what's said when a change is refused. A review keeps a copy of the response that it was about, which the teacher can still read.

**Proved of the board's logic** (share/). That the page passes it the right values, and words its answers rightly, is only tested.
- A line is open exactly when every place that the student lacks on it is free, which is the test that a claim has to pass. Their own line is never blocked, and a blocked line has a full task to name.
- The work that a line would take is the minutes of its squares that aren't handed in or approved, and is the same after switching to it. "Least work" marks just the open lines with the fewest minutes, unless they all tie.
- A board is complete exactly when three approved squares are in a straight line.
- A teacher's decision on a square of the student's line leaves their line, places and other squares alone, unless the board is then complete. In that case they're on a finished line, their own if it's one, and hold only approved squares.
- The question before a release names exactly the tasks whose places it would free, as things stand when it's asked. If an approval changes while the question is open, the release isn't refused for that, and may free other places than those named.
- The squares that the question before an approval names are exactly the others that it would take out of the pile, as things stand when it's asked. There's a question exactly when the student's line would change, and it has the finished line that they'd move to.
- The teacher's warning that "at most" so many students can get a line appears exactly when every line has a limited task. No more than that can fit, though fewer may, depending on who claims what. If every line needs one of some limited tasks, the number is no higher than their places added up.

**Only tested**
- All that the screens show, including the questions before a switch, a release, a wait or a hand-in that ends one, an approval that moves a student, a Send back on a closed board or a removal, and before taking a response or an approval back, each student's address and "Disabled" mark, the toast for a blocked line, the stops before deciding on a rewritten response or a card that has just moved, and how they fit a phone.
- The lists on the first screen, the table of students, and which squares are in the teacher's pile, in what order.
- How many squares the question before a removal counts.
- That a name or a title with nothing to see is refused, and that older data which has such text can still be used.
- The order of the teacher's waiting list, how many need each full task, and how many are ahead of a student.
- That a removal costs no classmate their turn, that a notice or a release's message is shown and can be dismissed, and that unsaved typing outlasts a move or a release.
- That nothing else leaks, such as who has a place, who is waiting or someone's email address.
- That the other calls accept a valid request, such as editing, copying or closing a board.
- That a teacher who has lost that role can't edit their classes or boards. The rules for every change only ask whose class it is.
- That a teacher can't let a disabled invitee back in by withdrawing the invitation and sending another.
- That a published task's wording stays with its square. Only its hidden id is proved to stay there.
- Lateness as people see it, accounts, lost replies and restarts.
- Races, in five to eleven simulated orders each, and with 30 students against the built server.

src/model.tests compares the server with a plain model over thousands of random steps by a teacher and four students. src/access.tests searches for requests that break a rule or show someone else's data. It can't set a password or try a disabled account, so other tests cover those. It can't tell whose squares a warning of lateness lists, which is proved instead. And it only tries waiting for the two lines that are blocked in its set-up.

## Finding your way
- share/ has the board's logic, which the server and the page both use. Start with progress.stet.
- src/ is the server. state.stet and rules.stet have the data and its rules, access.stet says who may see what, waiting_list.stet moves the students who wait, releases.stet frees an idle student's line, and privacy.stet proves that for written work. The tests of the screens are here too, since they run against the real server.
- site/src/ is the page, with a folder for students and one for teachers. There, moved_cards.stet and rewrites.stet stop a press on a card that has just moved or changed.
- src/older_data/ is a small store that an earlier version saved, which src/blank_text.tests opens.
- test/ has the scripts that run the built server. play.sh starts Chromium through scripts/chromium_with_own_profile.sh, which says why.

The page uses Stet's look, data_table, sortable, dialog, toasts, tabs, menus, relative_time, drafts, avatar and icons. It leaves out tooltips, so that the reason for a block can be read on a phone, and `typing.saver`, which rests on the module `offline`. The board is a CSS grid and not a data table, since its rows aren't records. The waiting list is a plain numbered list, like the class list, since sorting or filtering would hide the order that it's there to show.

Any admin can demote or disable any other. Invitations and forgotten passwords go by mail, so nobody learns another's password.

## Putting it online
Stet's pages are experimental, and `stet doc KNOWN.pages` lists their known bugs.

Data from before the waiting list or the "Release line" button opens as it is, but an earlier version won't open data that this one has saved.

For a hosting service, run `stet release --verify --target x86_64-linux-gnu` and then `stet deploy docker`, which adds a Dockerfile and out/backup. Ship everything in out/, and give it these settings. `stet doc DEPLOY BACKUPS` has the rest.
- HOST=0.0.0.0 serves other machines, and PORT is 8080 by default. HOSTS lists the names that people call it by, separated by commas, such as notes.example.com or a router's nas.lan or nas.fritz.box. The server refuses any other, apart from an address or a local name such as localhost.
- STET_BEHIND_PROXY=https says that a proxy in front of it handles TLS. With no proxy, as on a local network, set it to `none`. Passwords and cookies then travel unencrypted.
- DATA is the folder that it saves in, which has to be on a disk that lasts. After the first start, set DATA_THERE=1, so that it won't start empty if that disk is missing. Back it up with `out/backup --from FOLDER --to NEW_FOLDER`, and never with cp.
- ADMIN_EMAIL and ADMIN_PASSWORD add an admin. Use an address that's yours, since its mail can reset the password. If no admin can sign in, a new address adds another.
- SMTP is the mail relay's HOST:PORT, and SMTP_LOGIN is user:password@HOST if it needs a login. MAIL_FROM is the sender's address, and SITE_URL is where a mail's links lead.
