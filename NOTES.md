# Notes

## Open questions
The brief leaves these open. Each says what the app does for now.

- **Is a square that's handed in, but not yet approved, "unfinished"?** Yes. Switching away from it frees its place and takes it off the teacher's pile. The student is told first, and keeps what they wrote.
- **Does an approved square go on using its place?** Yes, even after a switch, since the materials or the class time have been spent.
- **What if three approved squares line up, but not on the line that the student has claimed?** That completes the board too. The finished line becomes theirs, as if they had switched to it.
- **What if one approval finishes both the claimed line and another?** They stay on the claimed one. If the teacher then takes back an approval that the other line doesn't need, the board is still complete, so they move to that line. The square's place is freed, and it isn't reviewed again.
- **What happens at the due date?** Work is still accepted, and is marked late. Only closing the board stops it.
- **Who takes over when a teacher leaves?** Nobody. A class has one teacher, and it waits until they have that role again. Its open boards still take work that nobody can review. An admin could instead hand the class on.
- **May any teacher disable any student?** Yes, even in someone else's class, and they can also let back in a student whom an admin disabled. This could be left to admins.
- **Should a disabled student keep their places?** They do, and the class list doesn't show that they're disabled. Their teacher has to remove them to free the places.
- **How does a teacher tell two students with one name apart?** They can't. Students choose their names as they join, and nobody can correct one. The class's screens could show email addresses.
- **Can an approval that was given by mistake always be undone?** No. Once the student switches away from that square, it and its place are theirs, unless it's on their line again.
- **Is work that was on time late if it's taken back, and handed in again after the due date?** Yes, unless it had been reviewed, and the student isn't warned. The first hand-in could count instead.
- **Does rewording a published task cancel its approvals?** No, even if it becomes a different task, and students aren't told.
- **Are computers shared?** The app assumes that losing typing is worse than leaving it, so unsaved typing stays in the browser after a sign-out. Another account isn't shown it, but the browser's own tools could reach it. `erase_unsent_at_sign_out` would erase it.
- **Which wins if someone acts from two devices at once?** For taking a response back, and for closing or reopening a board, it's the request that arrives last. So a delayed one can undo a newer hand-in or reopening. Refusing it would take a saved revision for each.

## Rules that must always hold

### Who may see and do what
- A **visitor** can only create an account, sign in or reset a password. A new account is a student's.
- A **student** joins a class with its code. They see its published boards, how many places are taken, and their own work. They're never told who has a place, and never see a classmate's writing or feedback.
- A **teacher** starts classes. Only a class's own teacher sees its code, its students and what they've handed in, or changes its boards. Teachers also see the list of accounts, and can invite or disable students.
- An **admin** is a teacher who also gives out roles. That doesn't open anyone else's class to them.
- Nobody but the student sees writing that they haven't handed in.
- Nobody is a student in their own class.

### Places
- Claiming a line takes every place that it needs, or none of them.
- No task ever has more students than places. So two students can't both get the last one, and a limit can't be lowered below the places that are taken.
- A student holds a place on the squares of their line and on their approved squares, and nowhere else.
- A student whose board is complete is on a finished line, and holds no unfinished square.
- A student's own line never becomes blocked.
- A student keeps their line and what they've handed in until they take it back, switch, complete the board or are removed, or the board is deleted.

### Work
- A switch keeps every approved square, and frees only unfinished ones.
- Only a student of the class claims a line or hands in work, only for themselves, and only while the board is open.
- A square is handed in only with a written response, and only while it's on the student's line.
- Only the class's teacher approves a square or takes an approval back, one square at a time. Only a square that's handed in can be approved.
- Only the class's teacher adds a review, and nobody changes or removes one, short of deleting its board.
- The teacher never approves a response other than the one that they were shown.
- A board is complete when three approved squares are in a row, a column or a diagonal, and only then.
- A published board has nine named tasks, which stay in their squares.

## Other rules that a user would notice
- The work that a line would take is the teacher's minutes for its squares that aren't handed in or approved.
- A response that's only spaces, even zero-width ones, can't be handed in.
- A student can take a response back to edit it until the teacher has decided. The square keeps its place.
- If a response is rewritten while it's on the teacher's screen, their next decision on it is stopped once.
- Sending a square back takes a comment. It keeps its place, and each review keeps the response that it was about.
- A teacher can take an approval back only while that square is on the student's line. It then waits for review again, unless the board is still complete.
- A square is late if the first response that the teacher gets to review was handed in after the due date. A rewrite doesn't make it late.
- A student who has completed a board can't claim another line on it.
- A teacher can reword a published board and change its limits, but can't make it a draft again.
- A closed board can still be read and reviewed, and can be reopened.
- Only a draft or a closed board can be deleted, and its work goes with it. Only a class with no boards can be deleted.
- A copy of a board is a draft, with no due date and places of its own.
- Removing a student from a class frees their unfinished places. Their work is there if they join again, which they can until the code is changed.
- A teacher can change their own name, and a student can't.
- A response has up to 10,000 characters, and a comment or a task's instructions up to 1,000.
