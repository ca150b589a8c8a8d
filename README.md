# Three in a Row Homework

A homework choice board. A teacher fills a three-by-three board with tasks, and limits the places on those that need scarce materials or class time. Each student claims a row, a column or a diagonal, and hands in a written response for each square, which the teacher approves or sends back. Students see which lines are open and how much work each would take, are warned as lines become blocked, and keep their approved squares if they switch.

## Starting it

    ADMIN_EMAIL=you@example.com ADMIN_PASSWORD=choose-one stet run --watch

1. Open http://127.0.0.1:8081 and sign in. The admin can teach, and makes other teachers under People.
2. Start a class, make a board (there's an example to start from) and publish it.
3. In another browser, create a student's account and type the class code. `stet run` prints the mail that it would send.

This needs Node 22.15 or later. `stet prove` and `stet test --scripts` run the checks, which also use Chromium and Python 3.

## What's proved, and what's only tested
NOTES.md has the rules, and the questions that the brief left open.

**Proved of every change that the server can save**
- No task gets more students than places, whether by a claim or by a lower limit.
- Only a student of the class takes a place or hands a square in, for themselves, on an open board.
- Only the class's teacher gives an approval or takes one back, for one of a student's handed-in squares at a time. So a switch never loses one. Deleting a board deletes its approvals too.
- Only a class's teacher changes it or its boards, or removes a student. Nobody can put someone else in a class.

**Proved of the function that decides.** That it's given the right board and student is only tested.
- Once it has passed the checks for a closed board and a stale screen, a claim works exactly when the student hasn't completed the board and every place that they lack is free. They then hold their line and their approved squares, and nothing else. A claim that's refused changes nothing.
- A board is complete exactly when three approved squares are in a straight line.
- A student's own line is never blocked.
- Written work is only opened for its student or their teacher, or by the check below.

**Checked on every save, and not proved:** a handed-in square has a response, which only its student writes, and which doesn't change while it's handed in.

**Only tested:** all that the screens show, including the work left and the warnings; what each query reveals, including that a teacher can't see writing before it's handed in; that a teacher approves the response that they read; that published tasks stay in their squares; lateness; accounts; and races, lost replies and restarts. The proofs take Stet's store on trust.

## Finding your way
- share/ has the board's logic, which the server and the page both use. Start with progress.stet.
- src/ is the server. state.stet and rules.stet have the data and its rules, and access.stet says who may see what. The tests of the screens are here too, since they run against the real server.
- site/src/ is the page, with a folder for students and one for teachers.

The page uses Stet's look, data_table, sortable, dialog, toasts, tabs, menus, relative_time, drafts, avatar and icons. It leaves out tooltips, so that the reason for a block can be read on a phone, and `typing.saver`, which rests on the module `offline`. The board is a CSS grid and not a data table, since its rows aren't records.

Any admin can demote or disable any other. Invitations and forgotten passwords go by mail, so nobody learns another's password.

## Putting it online
Stet's pages are experimental, and `stet doc KNOWN.pages` lists their known bugs.

For a hosting service, run `stet release --verify --target x86_64-linux-gnu` and then `stet deploy docker`, which adds a Dockerfile and out/backup. Ship everything in out/, and give it these settings. `stet doc DEPLOY BACKUPS` has the rest.
- HOST=0.0.0.0 serves other machines, and PORT is 8080 by default. HOSTS lists the names that people call it by, separated by commas, such as notes.example.com or a router's nas.lan or nas.fritz.box. The server refuses any other, apart from an address or a local name such as localhost.
- STET_BEHIND_PROXY=https says that a proxy in front of it handles TLS. With no proxy, as on a local network, set it to `none`. Passwords and cookies then travel unencrypted.
- DATA is the folder that it saves in, which has to be on a disk that lasts. After the first start, set DATA_THERE=1, so that it won't start empty if that disk is missing. Back it up with `out/backup --from FOLDER --to NEW_FOLDER`, and never with cp.
- ADMIN_EMAIL and ADMIN_PASSWORD add an admin. Use an address that's yours, since its mail can reset the password. If no admin can sign in, a new address adds another.
- SMTP is the mail relay's HOST:PORT, and SMTP_LOGIN is user:password@HOST if it needs a login. MAIL_FROM is the sender's address, and SITE_URL is where a mail's links lead.
