# Notes

## Open questions
The brief leaves these open. Each says what the app does for now.

- **Is a square that's handed in, but not yet approved, "unfinished"?** Yes. Switching away from it frees its place and takes it off the teacher's pile. The student is told first, and keeps what they wrote.
- **Does an approved square go on using its place?** Yes, even after a switch, since the materials or the class time have been spent.
- **What if three approved squares line up, but not on the line that the student has claimed?** That completes the board too. The finished line becomes theirs, as if they had switched to it.
- **What happens at the due date?** Work is still accepted, and is marked late. Only closing the board stops it.
- **Who takes over when a teacher leaves?** Nobody. A class has one teacher, and it waits until they have that role again.

## Rules that must always hold

### Who may see and do what
- A **visitor** can only create an account, sign in or reset a password. A new account is a student's.
- A **student** joins a class with its code. They see its published boards, how many places are left, and their own work. They never see a classmate's name, line, writing or feedback.
- A **teacher** starts classes. Only a class's own teacher sees its code, its students and what they've handed in, or changes its boards. Teachers also see the list of accounts, and can invite or disable students.
- An **admin** is a teacher who also gives out roles. That doesn't open anyone else's class to them.
- Nobody but the student sees writing that they haven't handed in.
- Nobody is a student in their own class.

### Places
- Claiming a line takes every place that it needs, or none of them.
- No task ever has more students than places. So two students can't both get the last one, and a limit can't be lowered below the places that are taken.
- A student holds a place on the squares of their line and on their approved squares, and nowhere else.
- A student's own line never becomes blocked.

### Work
- A switch keeps every approved square, and frees only unfinished ones.
- Only a student of the class claims a line or hands in work, only for themselves, and only while the board is open.
- A square is handed in only with a written response, and only while it's on the student's line.
- Only the class's teacher approves a square or takes an approval back, one square at a time. Only a square that's handed in can be approved.
- The teacher never approves a response other than the one that they were shown.
- A board is complete when three approved squares are in a row, a column or a diagonal, and only then.
- A published board has nine named tasks, which stay in their squares.

## Other rules that a user would notice
