# Notes

## Open questions
There are none.

## Rules that must always hold

### Who may see and do what
- A **visitor** can only create an account, sign in or reset a password. A new account is a student's.
- A **student** joins a class with its code. They see its published boards, how many places are taken, and their own work. They're never told who has a place or who is waiting, and never see a classmate's email address, writing or feedback.
- A **teacher** starts classes. Only a class's own teacher sees its code, its students, its waiting lists and what they've handed in, or changes its boards. Teachers also see the list of accounts, and can invite students and withdraw those invitations.
- An **admin** is a teacher who also gives out roles. That doesn't open anyone else's class to them.
- Nobody but an admin disables or enables an account, or withdraws the invitation of someone who is disabled. Withdrawing it frees the address, so a teacher could let them back in by inviting them again.
- Nobody but the student sees writing that they haven't handed in.
- Nobody is a student in their own class.

### Places and lines
- Claiming a line takes every place that it needs, or none of them.
- No task ever has more students than places. So two students can't both get the last one, and a limit can't be lowered below the places that are taken.
- A student holds a place on the squares of their line and on their approved squares, and nowhere else. So their own line never becomes blocked.
- A switch keeps every approved square, and frees only unfinished ones.
- A board is complete when three approved squares are in a row, a column or a diagonal, and only then. Its student is then on a finished line, and holds no unfinished square.
- A student keeps their line and what they've handed in until they take it back, switch, complete the board or are removed, or the board is deleted. A move by the waiting list is their own switch, agreed in advance. The two exceptions are a release, and an approval that's taken back off their line. That frees the one place, and changes neither their line nor whether their board is complete.
- A published board has nine named tasks, which stay in their squares.

### The waiting list
- Each board has one. Only a student of the class who isn't complete joins it, for themselves, on an open board, for one line that's blocked for them. They join at the back, and waiting holds no place.
- On an open board, nobody is left waiting for a line that's open to them, and nobody gets a place while a student who waited earlier could be moved instead.
- The list moves a student only to the line that they asked for, with all of its places or none, and never overfills a task. It moves nobody on a closed board.
- Moves are saved together with the change that caused them. The other rules apply to that change itself, and then to each move.
- A move never loses an approval or any writing, takes work off the teacher's pile or changes when it was handed in.
- Nobody waits while they have a square in the teacher's pile that's off the line they want, or once they're complete, removed or disabled.
- Only the student or the class's teacher takes someone off the list.

### Releasing a line
- Only the class's own teacher releases a line, on an open board, and only the one that they were shown.
- A line isn't released once its student is complete, or while they have work in the teacher's pile. Any hand-in counts, even "." or a disabled student's.
- A release leaves the student with no line, and frees only that line's unfinished places. It never loses an approval or any writing, or takes work off the teacher's pile.
- The student is told which line was released, until they dismiss that or have a line again.

### Work and reviews
- Only a student of the class claims a line or hands in work, only for themselves, and only while the board is open.
- A square is handed in only with a written response, and only while it's on the student's line.
- Nothing but a student's handing in a square changes when it counts as handed in.
- Only the class's teacher approves a square or takes an approval back, one square at a time. Only a square that's handed in can be approved.
- Only the class's teacher adds a review, and nobody changes or removes one, short of deleting its board.
- The teacher never approves a response other than the one that they were shown.
- A response that's rewritten while it's on the teacher's screen is never decided on the first press. That press is stopped once, however long ago the rewrite was and whatever they've decided since. The stop lasts through a visit to another screen, but not a reload.
- For one second after a card moves because others came, went or changed order, a press on it decides nothing and says why. That goes for every decision, in the pile and on a student's page, and for a new card that takes another's place.
- Cancelling a question, or a press that's stopped, changes nobody's work, line or place, and keeps a typed comment.

## Other rules that a user would notice

### Lines
- The work that a line would take is the teacher's minutes for its squares that aren't handed in or approved.
- A square that's handed in but not yet approved is unfinished, so switching away takes it off the teacher's pile. The student is told first, and keeps what they wrote.
- Three approved squares in a line complete the board even if the student has claimed another line. The finished line becomes theirs, as if they had switched to it, and they can't claim again. If an approval finishes their own line as well, they stay on that.

### Handing in and reviewing
- A student can take a response back to edit it until the teacher has decided. The square keeps its place.
- Sending a square back takes a comment. It keeps its place, and each review keeps the response that it was about. The student's first screen has a "sent back" badge until their board is complete, even if it's closed.
- Taking an approval back depends on where the square is:
  - On the student's line, it goes back in the pile. If another finished line still completes the board, they move to that line instead, and the square's place is freed with no further review.
  - Off their line, it becomes "to do". They keep their writing, and see in the feedback that the approval was taken back.
  - If an earlier version of the app left them complete by a line that isn't their own, an approval off their line that the completion needs can't be taken back until a decision on their own line has moved them.
  - A removed student has no page, so theirs can only be taken back if they join again. Until then it keeps its place, and the teacher has to raise the limit to make room.
- After the due date, work is still accepted until the board is closed. A square is marked late if the first response that the teacher gets to review was handed in after that date, by the server's clock. So a rewrite after a review doesn't make it late, but on-time work that was never reviewed becomes late if it's handed in again after that date.
- Blank text is refused as a hand-in, a send-back comment, a person's or a class's name, a board's title and a published task's name. Such text that an earlier version saved can still be used, and its board edited, copied and reopened, but a draft's tasks need real names before it's published.
- A response has up to 10,000 characters, and a comment or a task's instructions up to 1,000.

### Questions
- A student is asked before they:
  - wait for a line, and told that they'll be moved automatically and which places they'd give up.
  - hand in a square that's off their wanted line. If their screen didn't know of that wait, the hand-in is refused.
  - take back or switch away from work that would then be late, once the due date has passed.
- A teacher is asked before they:
  - give an approval that would move a student off their claimed line. The question names the line that it completes and the tasks that would leave the pile, and says that taking the approval back won't restore their line.
  - send a square back on a closed board, and told that it can't be handed in again unless the board is reopened.
  - take an approval back off the student's line, and told that the place will be freed.
  - release a line, and told the line and the tasks whose places would be freed.
  - take a student off the waiting list.
  - remove a student. If they have work in the pile, the question says how many squares, on all of the class's boards, will no longer be handed in, and that those may be late if handed in again.
- A question, and whether there is one, goes by how things stand at the press. For an approval, a Send back, a removal and lateness, that's on the server. Only the question before a switch is asked again, if the due date passes while it's open. So a move or a release can free a place that wasn't named, "Take off" ends whichever wait the student has by then, and a take-back that's pressed just before the due date asks nothing.

### Waiting for a line
- A waiting student keeps their line, and can claim or switch without losing their turn. Waiting for a different line sends them to the back, and asking again for the same line changes nothing.
- When places are freed or added, or the board is reopened, the earliest student whose line is open to them is moved, even after the due date. That's repeated from the front until nobody can be.
- A hand-in or a taken-back approval ends a wait if it puts a square in the pile that's off the wanted line.
- A student can leave the list, and their teacher can take them off it, even on a closed board.
- A waiting student sees their wanted line, and how many students ahead of them lack a place on one of the full tasks that block it. So "nobody ahead" promises no place. On a closed board, a task that's been given another place isn't full, though an earlier student gets it on reopening.
- The teacher's board shows the list in order, with each student's wanted line. Each full task shows how many of them need a place on it.
- If a student is moved, or their teacher's action ends their wait while they're in the class and not complete, they have a notice until they dismiss it, wait again or are removed. Being disabled leaves no notice, even if the admin who did it is their teacher.

### Releases
- "Release line" is on the teacher's page for a student who has a line. When a release isn't allowed, it's disabled and says why. It works on a disabled student, after the due date, and on a student who has left that line and come back to it.
- A released student keeps their feedback, their unsaved typing and their turn on the waiting list, and can claim any open line at once, even the same one. The freed places go to the waiting list first, which may lead to the student's own move.
- The message about a release outlasts waiting for a line, and being removed and joining again. It and any notice about a wait are shown side by side, on the board, its squares and the student's first screen. Neither is mailed.

### Boards, classes and accounts
- A teacher can reword a published board and change its limits, but can't make it a draft again. A reworded task keeps its approvals, even if it becomes a different task, and students aren't told.
- A closed board can still be read and reviewed, and can be reopened.
- Only a draft or a closed board can be deleted, and its work goes with it. Only a class with no boards can be deleted.
- A copy of a board is a draft, with no due date, places of its own and an empty waiting list.
- Removing a student from a class frees their unfinished places. Their work is there if they join again, which they can until the code is changed.
- A disabled student keeps their places until their teacher releases their line or removes them. The class list and the Students table mark them "Disabled".
- A class has one teacher. If they lose that role, it waits until they have it again, and its open boards still take work that nobody can review.
- A teacher can change their own name. A student who creates an account chooses theirs, and an invited student has the name that their inviter typed. Once a student has joined, nobody can correct it.
- Two students can have the same name. So their teacher sees each one's email address by their name in the class list, the Students table, the review cards, the waiting list, the student's page and the questions before removing them, releasing their line or taking them off the list. On a screen that's already open, a new student's address or a "Disabled" mark can take two seconds to appear.
