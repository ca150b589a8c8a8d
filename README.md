# Three in a Row Homework

This is a web app in which a teacher sets homework and each student chooses which part of it to do. The teacher fills a three-by-three board with tasks, and limits the places on those that need scarce materials or class time. Each student claims a *line*, which is a row, a column or a diagonal. They hand in a written response for each of its squares, and it stays in the teacher's *pile* until it's approved or sent back.

Students see which lines are open and how much work each would take, are warned as lines become blocked, and keep their approved squares if they switch. They can join a waiting list for a blocked line, and are *moved* to it in turn when it opens. A teacher can *release* an idle student's line, which frees its unfinished places.

## From starting the server to a first approved square
You need Stet, and Node 22.15 or later. Run this in the project's folder, and leave it running:

    ADMIN_EMAIL=teacher@example.com ADMIN_PASSWORD=choose-one stet run --watch

**As the teacher,** open http://127.0.0.1:8081.
1. Sign in as `teacher@example.com`, with the password `choose-one`. This account is the admin, who can teach, and can make other teachers under People.
2. Press **New class**, type `Science 7B`, and press **Start the class**. Note the class code that it shows.
3. Go to **Classes** and press **New board**. Type the title `Ecosystems`, start from **An example, about ecosystems**, and press **Make the board**.
4. Press **Save** to keep the example's tasks, and then **Publish**.

**As a student,** open the same address in a private window or another browser.

5. Press **Create an account**. Enter `ann@example.com`, the name `Ann` and the password `frogs-eat-flies`, and press **Join**.
6. No mail is sent from your own machine, so look in the server's terminal, which prints it. Enter the code from that mail, and press **Join** again.
7. Type the class code, press **Join the class**, and open **Ecosystems**.
8. Press **Claim** beside "Top row", and open **Food web poster**. Type `Frogs eat flies.` and press **Hand in**.

**As the teacher again,**

9. Open the board's **To review (1)** tab, and press **Approve**. The top left square on Ann's board now says "Approved".

Ctrl-C stops the server. It keeps what you've done in the folder data/.

## Limits
- **Nothing is set aside for a student who is waiting.** If their line needs two full tasks and only one comes free, they're passed over, and someone else can take that place. They keep their turn.
- **Waiting students are never swapped.** If each of two holds the place that the other wants, both go on waiting, until one switches or the teacher adds a place.
- **Unsaved typing stays in a shared computer's browser,** even after a sign-out. Another account isn't shown it, but the browser's own tools could reach it.
- **Between two devices, the last take-back, close or reopen wins.** So a delayed request to take a response back can undo a newer hand-in, and a delayed Close or Reopen can undo a newer one.
- **A card that has moved is only held for one second.** That's when other cards came, went or changed order above it, or one that left below it pulled the page down. A later press decides the card that's under it, and so does one after any other movement, such as your own scrolling or a card above it growing taller.
- **Text only counts as blank if it's all white space, control characters and Unicode's default ignorable characters.** Text with anything else in it is accepted and saved as typed, even if that's hard to see, like a braille blank (U+2800) or a lone accent.

## What's proved, and what's only tested
A rule that's *proved* holds for every input, and one that's *tested* has been tried on many. `stet prove` checks the proofs, and `stet test --scripts` runs the tests, which also need Chromium and Python 3. NOTES.md lists the app's rules.

The proofs take Stet's store and its sign-in on trust, and say nothing of a call that panics. None of them covers the screens.

### The four main rules
All four of the rules in SPEC.md are proved.
1. **Claiming a line takes all of its needed places or none.** A claim works exactly when a student of the class asks from an up-to-date screen, the board is open, they haven't completed it, and every place that they lack is free. They then hold their line and their approved squares, and nothing else. A claim that's refused changes nothing.
2. **Two students can't both get the last place.** No change that the server can save gives a task more students than places, whether by a claim, a move or a lower limit. This relies on the store's making one change at a time, so races are tested as well.
3. **A switch frees only unfinished squares.** An approved square keeps its approval and its place. Only the class's teacher can give an approval or take one back, for one handed-in square at a time.
4. **A board is complete only with three approved squares in a line,** and it always is then. This is proved of the function that both the server and the page ask.

### Also proved of every change that the server can save
These are in src/rules.stet, and are checked again at each save. A move counts as the student's own switch.
- **Students act for themselves.** Only they join a class, take a place, hand work in or join a waiting list, and the last three only on an open board. Only a class's teacher changes it or its boards, removes a student, adds a review or releases a line.
- **Nobody else takes a student's line or undoes their hand-in,** except by a release, by taking an approval back off their line, by completing their board, by removing them or by deleting the board. A release undoes no approval or hand-in, and the student is told of it.
- **Reviews and hand-ins aren't tampered with.** No review is ever changed, and nobody chooses the time of a hand-in. A handed-in square has its student's response, which stays as it is. That last proof assumes that the data which the server started with had every response, as a new site's does.
- **The waiting list keeps its turns.** Students join at the back, and on an open board nobody is left waiting for a line that's open to them. If someone else ends a wait, the student is told, unless they're complete or out of the class. This rule lets an admin end a wait without telling them.
- **Nothing is left behind.** A deleted board or class takes its rows with it. A student who is complete holds no unfinished square, unless an earlier version of the app left them so.

### Also proved of the calls that the page makes today
A call that's added later would need proofs of its own.
- **The main calls work exactly when they should.** Those are saving, handing in and taking back a response, deciding on one, releasing a line, and joining, leaving or being taken off a waiting list. Each saves what was asked for. The three for the waiting list touch no classmate's wait, and the others touch no classmate except to move one who is waiting. Taking back doesn't check for a screen that's out of date.
- **A decision only works on the response as it's now saved.** That doesn't show that the teacher noticed a rewrite. The stop that warns them of one is only tested.
- **The waiting list moves the earliest student who can be moved,** to all of the line that they asked for, with their approvals, hand-ins and writing. That's proved of the one function that moves students. No proof stops other code from moving someone out of turn, though none does today.
- **Written work is private.** src/privacy.stet proves that the four queries which read it give it only to its student and, once it's handed in, to their teacher, and that their refusals give nothing away. That doesn't cover how long a reply takes, or what's said when a change is refused. A review keeps a copy of the response that it was about, which the teacher can still read.
- **A board opens only for its teacher, and for the class once it's published,** with the saved tasks and the true number of places taken. An edit that's accepted saves the tasks and limits that were typed.
- **A removed student holds only their approved squares,** and nobody else is removed with them. Only an admin disables or enables an account, and disabling a student ends all of their waits.
- **A blank hand-in or Send back is refused.** Which characters count as blank is only tested, though for every one in Unicode.
- **The warning of lateness is given the right squares.** Once the due date has passed, those are the student's that are in the pile, on time and never reviewed.

### Also proved of the board's logic
This is in share/. That the page passes it the right values, and words its answers rightly, is only tested.
- A line is shown as open by the same test that a claim has to pass. A student's own line is never blocked, and a blocked line has a full task to name.
- The work that's shown for a line is the same after switching to it. "Least work" marks just the open lines with the fewest minutes, unless they all tie.
- The question before a release names exactly the places that it would free, and the one before an approval exactly the other squares that would leave the pile. Both go by how things stand when they're asked, which may change before the answer.
- The warning that "at most" so many students can get a line appears exactly when every line has a limited task. No more than that can fit, though fewer may, depending on who claims what.

### Only tested
- Everything on the screens is only tested. That includes each question, the stops for a rewritten response and a card that has just moved, unsaved typing, and how it all fits a phone.
- So are the lists and their counts: the first screens, the table of students, what's in the pile and in what order, the waiting list's order and who is ahead, and the squares that the question before a removal counts.
- Tests alone show that nothing else leaks, such as who has a place, who is waiting or someone's email address.
- Tests alone show that the other calls accept a valid request, that a removal costs no classmate their turn, that a name with nothing to see is refused, and that older data with such a name can still be used.
- The proved rules only ask whose class it is. So it's only tested that a teacher who has lost that role can't edit their classes, and that a teacher can't let a disabled invitee back in by inviting them again.
- A published task's hidden id is proved to stay in its square, but that its wording stays with it is only tested.
- Accounts, lateness as people see it, lost replies and restarts are only tested. So are races, in five to eleven simulated orders each, and with 30 students against the built server.

src/model.tests compares the server with a plain model over thousands of random steps by a teacher and four students. src/access.tests searches for requests that break a rule or show someone else's data. It can't set a password or try a disabled account, so other tests cover those. It can't tell whose squares a warning of lateness lists, which is proved instead. And it only tries waiting for the two lines that are blocked in its set-up.

## Finding your way
AGENTS.md says what to keep in mind when you change the code.
- share/ has the board's logic, which the server and the page both use. Start with progress.stet.
- src/ is the server. state.stet and rules.stet have the data and its rules, access.stet says who may see what, and places.stet has the argument that no task is overfilled. The tests of the screens are here too, since they run against the real server.
- site/src/ is the page, with a folder for students and one for teachers. There, papers.stet draws the teacher's cards, and questions.stet, moved_cards.stet and rewrites.stet have what may hold up a decision on one.
- src/older_data/ is a small store that an earlier version saved, which src/blank_text.tests opens.
- test/ has the scripts that run the built server. play.sh starts Chromium through scripts/chromium_with_own_profile.sh, which says why.

The page uses Stet's look, data_table, sortable, dialog, toasts, tabs, menus, relative_time, drafts, avatar and icons. It leaves out tooltips, so that the reason for a block can be read on a phone, and `typing.saver`, which rests on the module `offline`. The board is a CSS grid and not a data table, since its rows aren't records. The waiting list is a plain numbered list, like the class list, since sorting or filtering would hide the order that it's there to show.

## Putting it online
Stet's pages are experimental, and this app has only been tried in Chromium.

Data from before the waiting list or the "Release line" button opens as it is, but a version from back then won't open data that this one has saved.

Any admin can demote or disable any other. Invitations and forgotten passwords go by mail, so nobody learns another's password.

For a hosting service, run `stet release --verify --target x86_64-linux-gnu` and then `stet deploy docker`, which adds a Dockerfile and out/backup. Ship everything in out/, and give it these settings. `stet help deploy` lists the other ways to run it.
- HOST=0.0.0.0 serves other machines, and PORT is 8080 by default. HOSTS lists the names that people call it by, separated by commas, such as notes.example.com or a router's nas.lan or nas.fritz.box. The server refuses any other, apart from an address or a local name such as localhost.
- STET_BEHIND_PROXY=https says that a proxy in front of it handles TLS. With no proxy, as on a local network, set it to `none`. Passwords and cookies then travel unencrypted.
- DATA is the folder that it saves in, which has to be on a disk that lasts. After the first start, set DATA_THERE=1, so that it won't start empty if that disk is missing. Back it up with `out/backup --from FOLDER --to NEW_FOLDER`, and never with cp.
- ADMIN_EMAIL and ADMIN_PASSWORD add an admin. Use an address that's yours, since its mail can reset the password. If no admin can sign in, a new address adds another.
- SMTP is the mail relay's HOST:PORT, and SMTP_LOGIN is user:password@HOST if it needs a login. MAIL_FROM is the sender's address, and SITE_URL is where a mail's links lead.
