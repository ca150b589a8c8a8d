# Notes

## Open questions
There are none.

## Rules that must always hold

### Who may see and do what
- A **visitor** can only create an account, sign in or reset a password. A new account is a student's.
- A **student** joins a class with its code. They see its published boards, how many places are taken, and their own work. They're never told who has a place or who is waiting, and never see a classmate's email address, writing or feedback.
- A **teacher** starts classes. Only a class's own teacher sees its code, its students, its waiting lists and what they've handed in, or changes its boards. Teachers also see the list of accounts, and can invite students and withdraw those invitations.
- An **admin** is a teacher who also gives out roles. That doesn't open anyone else's class to them.
- Nobody but an admin disables or enables an account, or withdraws the invitation of someone who is disabled. Withdrawing it frees the address, so a teacher could let them back in by inviting them again.
- Nobody but the student sees writing that they haven't handed in.
- Nobody is a student in their own class.

### Places
- Claiming a line takes every place that it needs, or none of them.
- No task ever has more students than places. So two students can't both get the last one, and a limit can't be lowered below the places that are taken.
- A student holds a place on the squares of their line and on their approved squares, and nowhere else.
- A student whose board is complete is on a finished line, and holds no unfinished square.
- A student's own line never becomes blocked.
- A student keeps their line and what they've handed in until they take it back, switch, complete the board or are removed, or the board is deleted. The exception is an approved square off their line, whose approval the teacher may take back. A move by the waiting list is their own switch, agreed in advance. A release by their teacher takes their line, but nothing that they've handed in.
- Taking an approval back off the student's line frees that one place, and changes neither their line nor whether their board is complete.

### The waiting list
- Each board has one. Only a student of the class who isn't complete joins it, for themselves, on an open board, for one line that's blocked for them. They join at the back, and waiting holds no place.
- On an open board, nobody is left waiting for a line that's open to them, and nobody gets a place while a student who waited earlier could be moved instead.
- The list moves a student only to the line that they asked for, with all of its places or none, and never overfills a task. It moves nobody on a closed board.
- Moves are saved together with the change that caused them. The other rules apply to that change itself, and then to each move.
- A move never loses an approval or any writing, takes work off the teacher's pile or changes when it was handed in.
- Nobody waits while they have a square in the teacher's pile that's off the line they want, or once they're complete, removed or disabled.
- Only the student or the class's teacher takes someone off the list.

### Releasing a line
- Only the class's own teacher releases a line, on an open board, and only the one that they were shown.
- A line isn't released while its student has work in the teacher's pile, since that would undo the hand-in. Any hand-in counts, even "." or a disabled student's, so the teacher approves it or sends it back first.
- Nor is the line of a student whose board is complete. It has no place to free, and they couldn't claim another.
- A release leaves the student with no line, and frees only that line's unfinished places. It never loses an approval or any writing, or takes work off the teacher's pile.
- The student is told which line was released, until they dismiss that or have a line again.

### Work
- A switch keeps every approved square, and frees only unfinished ones.
- Only a student of the class claims a line or hands in work, only for themselves, and only while the board is open.
- A square is handed in only with a written response, and only while it's on the student's line.
- Nothing but a student's handing in a square changes when it counts as handed in.
- Only the class's teacher approves a square or takes an approval back, one square at a time. Only a square that's handed in can be approved.
- Only the class's teacher adds a review, and nobody changes or removes one, short of deleting its board.
- The teacher never approves a response other than the one that they were shown.
- A response that's rewritten while it's on the teacher's screen is never decided on the first press, and nor is a card that has just moved.
- Cancelling a question, or a press that's stopped, changes nobody's work, line or place.
- A board is complete when three approved squares are in a row, a column or a diagonal, and only then.
- A published board has nine named tasks, which stay in their squares.

## Other rules that a user would notice
- The work that a line would take is the teacher's minutes for its squares that aren't handed in or approved.
- A square that's handed in but not yet approved is unfinished. Switching away from it frees its place and takes it off the teacher's pile. The student is told first, and keeps what they wrote.
- An approved square goes on using its place after a switch, since the materials or the class time have been spent.
- Three approved squares in a line complete the board even if the student has claimed another line. The finished line becomes theirs, as if they had switched to it.
- The teacher is asked before an approval that would move a student off their claimed line. The question names the line that it completes and the tasks that would leave the pile, and says that taking the approval back won't restore their line.
- If one approval finishes both the claimed line and another, the student stays on the claimed one. If the teacher then takes back an approval on it that the other line doesn't need, they move to that line. The square's place is freed, and it isn't reviewed again.
- Text is blank if it has only white space, control characters and Unicode's default ignorable characters. That's refused as a hand-in, a send-back comment, a person's or a class's name, a board's title and a published task's name.
- Such text that an earlier release saved still opens and can be used. A board that has it can be edited, copied and reopened, but a draft's tasks need real names before it's published.
- A student can take a response back to edit it until the teacher has decided. The square keeps its place.
- For one second after a card moves because others came, went or changed order, a press on it decides nothing and says why. Its typed comment stays. That goes for every decision, in the pile and on a student's page, and for a new card that takes another's place.
- If a response is rewritten while it's on the teacher's screen, their next decision on it is stopped once, however long ago that was and whatever they've decided since. That lasts through a visit to another screen, but not a reload.
- Sending a square back takes a comment. It keeps its place, and each review keeps the response that it was about.
- On a closed board, Send back asks first, and says that the student can't hand it in again unless the board is reopened. Their first screen has its "sent back" badge on a closed board too.
- If an approval is taken back on the student's line, the square waits for review again, unless the board is still complete.
- The teacher is asked before taking an approval back off the student's line, and told that the place will be freed. The square becomes "to do" and doesn't enter the pile. The student keeps their writing, and sees in the feedback that the approval was taken back.
- An earlier release could leave a student complete by a line that isn't their own. An approval off their line that the completion needs can't be taken back until a decision on their own line has moved them.
- After the due date, work is still accepted, and is marked late. Only closing the board stops it.
- A square is late if the first response that the teacher gets to review was handed in after the due date. A rewrite after a review doesn't make it late.
- So on-time work that was never reviewed becomes late if it's taken back and handed in again after the due date. Once that date has passed, the student is asked before taking such a square back, and the question before a switch that gives one up warns of it too. That goes by the server's clock. If the date passes while the question before a switch is open, it's asked again with the warning.
- A take-back that's pressed just before the due date asks nothing, even if it arrives after it. The next hand-in is then late.
- A student who has completed a board can't claim another line on it.
- Before a student joins the waiting list, they're told that they'll be moved automatically, and which places they'd give up. They keep their line meanwhile, and can claim or switch without losing their turn.
- The places that they're told they'd give up are those that they hold then. If they claim a line afterwards they aren't asked again, and a move gives up its places.
- Waiting for a different line sends them to the back, and asking again for the same line changes nothing.
- When places are freed or added, or the board is reopened, the earliest student whose line is open to them is moved. That's repeated from the front until nobody can be. Anyone who is passed over keeps their turn, and the due date makes no difference.
- Handing in a square that's off the wanted line ends the wait, and the student is asked first. If their screen didn't know of that wait, the hand-in is refused. A taken-back approval that puts such a square in the pile ends the wait too.
- A student can leave the list, and their teacher can take them off it, even on a closed board. The teacher is asked first. If the student asks for another line while that question is open, it's the new wait that ends.
- A waiting student sees their wanted line, and how many students ahead of them need a place on one of the full tasks that block it. Someone who already has a place on a task doesn't need one.
- So being told that nobody is ahead promises no place. On a closed board, a place that's been added isn't full, though an earlier student gets it when the board is reopened.
- If they're moved, or their teacher's action ends their wait while they're in the class and not complete, they're told until they dismiss it, wait again or are removed. That's on the board, its squares and their first screen. No mail is sent.
- A student isn't told that their wait ended when they were disabled, even if the admin who did it is their teacher. Once they're enabled, they're just not on the list.
- The teacher's board shows the list in order, with each student's name, address and wanted line. Each full task shows how many of them need a place on it.
- "Release line" is on the teacher's page for a student who has a line. It asks first, with the student's name and address, the line, and the tasks whose places would be freed. If the board is closed or complete, or the student has work in the pile, it's disabled and says why.
- A release is refused if the student is no longer on the line that the question named. One who has left that line and come back to it is released. Being disabled and the due date make no difference.
- If an approval changes while that question is open, the release can free a place that it didn't name.
- A released student keeps their feedback, their unsaved typing and their turn on the waiting list, and can claim any open line at once, even the same one. The freed places go to the waiting list first, which may lead to the student's own move.
- The message about a release is on the board, its squares and the student's first screen, beside any notice about a wait. Waiting for a line doesn't clear it, and it's still there if they're removed and join again. No mail is sent.
- A teacher can reword a published board and change its limits, but can't make it a draft again.
- Rewording a task keeps its approvals, even if it becomes a different task, and students aren't told.
- A closed board can still be read and reviewed, and can be reopened.
- Only a draft or a closed board can be deleted, and its work goes with it. Only a class with no boards can be deleted.
- A copy of a board is a draft, with no due date, places of its own and an empty waiting list.
- Removing a student from a class frees their unfinished places. Their work is there if they join again, which they can until the code is changed.
- If they have work in the pile, the question before removing them says how many squares, on all of the class's boards, will no longer be handed in, and that those may be late if handed in again.
- That question, and those before an approval or a Send back, go by how things stand on the server as they're asked. They aren't asked again if that changes. Cancelling keeps a typed comment.
- A removed student's approval can only be taken back if they join again, since until then they have no page. The square keeps its place, so the teacher has to raise the limit to make room.
- A disabled student keeps their places until their teacher releases their line or removes them. The class list and the Students table mark them "Disabled".
- A class has one teacher. If they lose that role, it waits until they have it again, and its open boards still take work that nobody can review.
- A teacher can change their own name. A student who creates an account chooses theirs, and an invited student has the name that their inviter typed. Once a student has joined, nobody can correct it.
- Two students can have the same name. So their teacher sees each one's email address by their name in the class list, the Students table, the review cards, the waiting list, the student's page and the questions before removing them, releasing their line or taking them off the list. On a screen that's already open, a new student's address or a "Disabled" mark can take two seconds to appear.
- A response has up to 10,000 characters, and a comment or a task's instructions up to 1,000.
- Unsaved typing stays in the browser after a sign-out. Another account isn't shown it, but the browser's own tools could reach it.
- If someone takes a response back, or closes or reopens a board, from two devices, the request that arrives last wins. So a delayed one can undo a newer hand-in or reopening.
