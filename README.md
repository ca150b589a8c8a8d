# Three in a Row Homework

A homework choice board. A teacher fills a three-by-three board with tasks, and limits the places on those that need scarce materials or class time. Each student claims a row, a column or a diagonal, and hands in a written response for each square, which the teacher approves or sends back. Students see which lines are open and how much work each would take, are warned as lines become blocked, and keep their approved squares if they switch. They can wait for a blocked line, and are moved to it in turn when it opens. A teacher can release an idle student's line, which frees its unfinished places.

## Starting it

    ADMIN_EMAIL=you@example.com ADMIN_PASSWORD=choose-one stet run --watch

1. Open http://127.0.0.1:8081 and sign in. The admin can teach, and makes other teachers under People.
2. Start a class, make a board (there's an example to start from) and publish it.
3. In another browser, create a student's account and type the class code. `stet run` prints the mail that it would send.

This needs Node 22.15 or later. `stet prove` and `stet test --scripts` run the checks, which also use Chromium and Python 3.

## Four limits
- **Nothing is set aside for a student who is waiting.** If their line needs two full tasks and only one comes free, they're passed over, and someone else can take that place. They keep their turn.
- **Waiting students are never swapped.** If each of two holds the place that the other wants, both go on waiting, until one switches or the teacher adds a place.
- **Unsaved typing stays in a shared computer's browser,** even after a sign-out. Another account isn't shown it, but the browser's own tools could reach it.
- **Between two devices, the last take-back, close or reopen wins.** So a delayed request to take a response back can undo a newer hand-in, and a delayed Close or Reopen can undo a newer one.

## What's proved, and what's only tested
NOTES.md has the rules, and any open questions.

**Proved of every change that the server can save** (src/rules.stet), and checked again at each save
- No task gets more students than places, whether by a claim or by a lower limit.
- Only a student of the class takes a place or hands a square in, for themselves, on an open board. Here and below, a move by the waiting list counts as the student's own switch. That's a move to the line that they were waiting for, on an open board, which changes none of their squares' marks.
- Nobody else moves a student off their line or puts a handed-in square back to "to do", unless that leaves them on a finished line, they're out of the class, or the board is deleted. There are two exceptions. One is a release, below. The other is an approval that's taken back off their line. That square becomes "to do" and frees its place, and their line, their other squares and whether their board is complete all stay as they were.
- Only the class's teacher releases a line, on an open board, and never once the student is complete. That changes none of their squares' marks, so it costs no approval or hand-in, and it leaves them a message that names the line.
- That message comes from nothing but a release. It stays until its student dismisses it or has a line, or the board is deleted, and no change leaves one with a student who has a line.
- No change leaves a student with a complete board and a place on an unfinished square, unless an earlier release had left them so.
- Only the class's teacher gives an approval or takes one back, for one of a student's handed-in squares at a time. So a switch never loses one.
- Only the teacher adds a review, of a response that's handed in, and no review is ever changed.
- Only a student's handing a square in changes when it counts as handed in, and only to the time of that change. Once a square has been reviewed, the time that decides whether it's late is fixed.
- A handed-in square has a response, which only its student writes, and which doesn't change while it's handed in. This proof starts from a store where every such square has one, as a new store does.
- Only a class's teacher changes it or its boards, or removes a student. Nobody can put someone else in a class, or join their own.
- No change to a board, to who holds its places or to a wait leaves anyone waiting on an open board for a line that's open to them.
- A student joins a waiting list only by themselves, at the back, on an open board, and their turn only changes if they ask for another line.
- No change leaves someone waiting who is out of the class, is complete, or has a square in the pile that's off their wanted line.
- Only the student, their teacher, an admin or a move ends a wait. Unless it was the student or an admin, they then have a notice, or are complete or out of the class. While they're in the class, only they remove a notice.
- A deleted board leaves no work, approvals, waits, notices or messages behind, and a deleted class no boards or students.

**Proved of the calls that the page makes**
- Exactly when each of these works: claiming a line, saving a response, handing it in, taking it back, and a teacher's decision. That covers who is asking, a closed board and, except for taking back, a stale screen. Each saves what was asked for, touches no other student except to move one who is waiting, and changes nothing if it's refused.
- After a claim, a student holds their line and their approved squares, and nothing else. If they're waiting, they keep their turn or are moved.
- Exactly when joining a waiting list, leaving it and taking a student off it work. None touches another student's wait, joining takes no place, and asking again for the same line changes nothing.
- Each move is of the earliest student who can be moved. It gives them all of the line that they asked for, overfills no task, and leaves their approvals, their squares in the pile, their writing and its times as they were. Each move also checks that its student is still allowed to wait, which the rules above ensure.
- A hand-in ends a wait exactly when its square is off the wanted line, and is refused unless the page says that the student agreed to that. Disabling a student ends all of their waits.
- A decision only costs a student their turn by completing their board, or by putting a square in the pile that's off their wanted line. That square, a move and being taken off each leave a notice with the reason, even if their teacher is an admin.
- A decision only works on the response that the teacher's screen says it showed, and only if that screen was right about whether the square is on the student's line.
- Only one call disables or enables an account, and it refuses anyone but an admin.
- The query behind the warning of lateness lists exactly the student's squares that are waiting, on time and never reviewed, once the due date has passed.
- Exactly when a release works: for the class's own teacher, on an open board, of the line that their screen says it showed, if the student isn't complete and has nothing in the pile. A refusal changes nothing.
- A release leaves the student with no line and with their turn on the waiting list, unless the freed places lead to their own move. Their approvals, writing and feedback stay as they were. It touches no other board, and no classmate except to move one who is waiting.
- Removing a student leaves them with only their approved squares, on each of the class's boards, and removes nobody else.
- An edit that's accepted saves the tasks and limits that were typed. Deleting a board deletes no other.
- The query for one board answers just its teacher, or on the students' side just the class, once it's published. It sends the saved tasks and the true number of places taken.
- The four queries that read written work give none of it away to anyone but its student and their teacher, or to the teacher before it's handed in, even by a refusal (src/privacy.stet). That leaves out timing, and what a mutation's refusal shows. A review does keep a copy of the response that it was about.

**Proved of the board's logic** (share/). That the page passes it the right values, and words its answers rightly, is only tested.
- A line is open exactly when every place that the student lacks on it is free, which is the test that a claim has to pass. Their own line is never blocked, and a blocked line has a full task to name.
- The work that a line would take is the minutes of its squares that aren't handed in or approved, and is the same after switching to it. "Least work" marks just the open lines with the fewest minutes, unless they all tie.
- A board is complete exactly when three approved squares are in a straight line.
- A teacher's decision on a square of the student's line leaves their line, places and other squares alone, unless the board is then complete. In that case they're on a finished line, their own if it's one, and hold only approved squares.
- The tasks in the question before a release are exactly those whose places it frees.
- The teacher's warning about limits has a number exactly when every line has a limited task. No more students than that can get a line, and it's no higher than the places on any set of squares that every line crosses. Fewer may fit, depending on who claims what.

**Only tested**
- All that the screens show, including the questions before a switch, a release, a wait or a hand-in that ends one, and before taking a response or an approval back, each student's address and "Disabled" mark, the toast for a blocked line, the stop before approving a rewritten response, and how they fit a phone.
- The lists on the first screen, the table of students, and which squares are in the teacher's pile, in what order.
- The order of the teacher's waiting list, how many need each full task, and how many are ahead of a student.
- That a removal costs no classmate their turn, that a notice or a release's message is shown and can be dismissed, and that unsaved typing outlasts a move or a release.
- That nothing else leaks, such as who has a place, who is waiting or someone's email address.
- That the other calls accept a valid request, such as editing, copying or closing a board.
- That a teacher who has lost that role can't edit their classes or boards. The rules go by whose class it is.
- That a teacher can't let a disabled invitee back in by withdrawing the invitation and sending another.
- That a published task's wording stays with its square. Only its id is proved to.
- Lateness as people see it, accounts, lost replies and restarts.
- Races, in five to eleven simulated orders each, and with 30 students against the built server.

src/model.tests compares the server with a plain model over thousands of random steps by a teacher and four students. In src/access.tests, the search for a request that breaks a rule can't set a password, which needs a mailed link, and the access test has no record to try a disabled account on. Scenes cover both. Nor can it tell whose squares a warning of lateness lists, which is proved instead, and it only tries a wait for the two lines that are blocked in its set-up.

The proofs take Stet's store and its sign-in on trust, and say nothing of a call that panics.

## Finding your way
- share/ has the board's logic, which the server and the page both use. Start with progress.stet.
- src/ is the server. state.stet and rules.stet have the data and its rules, access.stet says who may see what, waiting_list.stet moves the students who wait, releases.stet frees an idle student's line, and privacy.stet proves that for written work. The tests of the screens are here too, since they run against the real server.
- site/src/ is the page, with a folder for students and one for teachers.
- test/ has the scripts that run the built server. play.sh starts Chromium through scripts/chromium_with_own_profile.sh, which says why.

The page uses Stet's look, data_table, sortable, dialog, toasts, tabs, menus, relative_time, drafts, avatar and icons. It leaves out tooltips, so that the reason for a block can be read on a phone, and `typing.saver`, which rests on the module `offline`. The board is a CSS grid and not a data table, since its rows aren't records. The waiting list is a plain numbered list, like the class list, since sorting or filtering would hide the order that it's there to show.

Any admin can demote or disable any other. Invitations and forgotten passwords go by mail, so nobody learns another's password.

## Putting it online
Stet's pages are experimental, and `stet doc KNOWN.pages` lists their known bugs.

Data from before the waiting list or the "Release line" button opens as it is, but an earlier release won't open data that this one has saved.

For a hosting service, run `stet release --verify --target x86_64-linux-gnu` and then `stet deploy docker`, which adds a Dockerfile and out/backup. Ship everything in out/, and give it these settings. `stet doc DEPLOY BACKUPS` has the rest.
- HOST=0.0.0.0 serves other machines, and PORT is 8080 by default. HOSTS lists the names that people call it by, separated by commas, such as notes.example.com or a router's nas.lan or nas.fritz.box. The server refuses any other, apart from an address or a local name such as localhost.
- STET_BEHIND_PROXY=https says that a proxy in front of it handles TLS. With no proxy, as on a local network, set it to `none`. Passwords and cookies then travel unencrypted.
- DATA is the folder that it saves in, which has to be on a disk that lasts. After the first start, set DATA_THERE=1, so that it won't start empty if that disk is missing. Back it up with `out/backup --from FOLDER --to NEW_FOLDER`, and never with cp.
- ADMIN_EMAIL and ADMIN_PASSWORD add an admin. Use an address that's yours, since its mail can reset the password. If no admin can sign in, a new address adds another.
- SMTP is the mail relay's HOST:PORT, and SMTP_LOGIN is user:password@HOST if it needs a login. MAIL_FROM is the sender's address, and SITE_URL is where a mail's links lead.
