# Reviews

## 2027-01-08, of commit 7427586, after "Release line"
I found one small bug. I found no lost writing, leak, overfilled task or panic.

### Bug: after ten minutes, a rewritten response can be approved with no stop
- **Input.** Ann and Bo each hand in the top left square as "A careful answer". The teacher opens "To review", and leaves it on the screen. Ann takes hers back and hands in "Rubbish". Eleven minutes later the teacher presses Approve on Bo's card, and then on Ann's.
- **Right answer.** The press on Ann's card is stopped once. NOTES.md says "If a response is rewritten while it's on the teacher's screen, their next decision on it is stopped once", with no time limit. A teacher who reads the pile, teaches a lesson and then approves from memory relies on that.
- **What it did.** The first press approved "Rubbish", with no message. The card did show the new text. The press is stopped if only nine minutes have passed, or if Ann's card is pressed first. Seen in a scene, with the real page and server.

### For the owner to decide
I saw each of these, and each could hurt someone. The likeliest to matter come first.
1. **A mistaken approval can cost a student their line, and taking it back doesn't restore that.** Ann has top left and top middle approved, switches to the rising diagonal, and hands in all three of its squares on time. The teacher approves top right, which completes the top row. Her other two squares leave the pile with no warning to the teacher, and Ben, who was waiting, gets the center's one place. The teacher takes the approval back and sends the square back. Ann is left on the top row with no word of why. The diagonal is blocked for her, and bottom left is late when she hands it in again after the due date.
2. **Removing a student undoes their hand-ins, though the question only says "their work is kept".** Ann hands in on time, is removed after the due date, and joins again. Her writing is there, but the square is "to do", and is late when she hands it in again. A release is refused to prevent just this.
3. **Any hand-in holds off a release,** even "." or a disabled student's. The teacher has to send it back first. The ticket doesn't list this refusal, and it's the first open question in NOTES.md.
4. **A take-back can make work late with no warning.** Pressed five seconds before the due date, and arriving five seconds after it, it asks nothing. The next hand-in is late.
5. **A release can free a place that its question didn't name.** Ann has the center approved, so the question names her other two tasks. While it's open, the teacher takes that approval back and sends the square back, from another screen. "Release it" then frees the center too.
6. **On a closed board, "nobody ahead of you" can mislead.** Ben and then Cy wait for the center. The teacher closes the board and adds one place. Cy is told that nobody is ahead, but when the board is reopened Ben gets the place.

These are as NOTES.md says, and the owner has already accepted them:
- A delayed take-back undoes a newer hand-in.
- A removed student's approval keeps its place, and can't be taken back.
- A demoted teacher's board still takes work, and not even an admin can close it.
- A disabled student keeps their places, and a reworded task keeps its approvals.

### Tried, and found nothing
- **Releases:** by a visitor and a classmate, with a lost reply and then a new claim and a restart, with Back pressed during the question, and of a student who is waiting.
- **Unsaved typing** through a release or a move: with a save or a hand-in on its way, a question open, a second device or a closed tab. The next account on that browser isn't shown it.
- **The teacher's screens:** editing a board while its tasks are moved or it's changed elsewhere, deleting a draft that has since been published, double-clicking Approve, and inviting or withdrawing over someone else's account.
- **Odd input:** the longest responses and names, control characters, and due dates that are half typed, at a clock change or in the year 9999. The release's question and message fit a phone.
- **The built server:** 5,400 random requests for changes, from 30 students at once and their teacher on six connections. The places added up, nobody was left waiting for an open line, and the board read the same after a kill. With 200 boards, the first screen's queries took about 10 ms.

I didn't try timing leaks, a real mail relay, data from an older version, or any browser but Chromium.
