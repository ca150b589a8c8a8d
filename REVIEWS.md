# Reviews
Each is of the code as it was then. Both bugs below have since been fixed, and the owner has settled every case. NOTES.md has the rules.

## 2027-01-08, of commit 7427586, after "Release line"
I found one small bug. I found no lost writing, leak, overfilled task or panic.

### Bug: after ten minutes, a rewritten response can be approved with no stop
- **Input.** Ann and Bo each hand in the top left square as "A careful answer". The teacher opens "To review", and leaves it on the screen. Ann takes hers back and hands in "Rubbish". Eleven minutes later the teacher presses Approve on Bo's card, and then on Ann's.
- **Right answer.** The press on Ann's card is stopped once. NOTES.md says "If a response is rewritten while it's on the teacher's screen, their next decision on it is stopped once", with no time limit. A teacher who reads the pile, teaches a lesson and then approves from memory relies on that.
- **What it did.** The first press approved "Rubbish", with no message. The card did show the new text. The press is stopped if only nine minutes have passed, or if Ann's card is pressed first. Seen in a scene, with the real page and server.

### For the owner to decide
I saw each of these, and each could hurt someone. The likeliest to matter come first.
1. **A mistaken approval can cost a student their line, and taking it back doesn't restore that.** Ann has top left and top middle approved, switches to the rising diagonal, and hands in all three of its squares on time. The teacher approves top right, which completes the top row. Her other two squares leave the pile with no warning to the teacher, and Ben, who was waiting, gets the center's one place. The teacher takes the approval back and sends the square back. Ann is left on the top row with no word of why. The diagonal is blocked for her, and bottom left is late when she hands it in again after the due date.
2. **Removing a student undoes their hand-ins, though the question only says "their work is kept".** Ann hands in on time, is removed after the due date, and joins again. Her writing is there, but the square is "to do", and is late when she hands it in again. A release is refused to prevent just this.
3. **Any hand-in holds off a release,** even "." or a disabled student's. The teacher has to send it back first. The ticket doesn't list this refusal, and it's the first open question in NOTES.md.
4. **A take-back can make work late with no warning.** Pressed five seconds before the due date, and arriving five seconds after it, it asks nothing. The next hand-in is late.
5. **A release can free a place that its question didn't name.** Ann has the center approved, so the question names her other two tasks. While it's open, the teacher takes that approval back and sends the square back, from another screen. "Release it" then frees the center too.
6. **On a closed board, "nobody ahead of you" can mislead.** Ben and then Cy wait for the center. The teacher closes the board and adds one place. Cy is told that nobody is ahead, but when the board is reopened Ben gets the place.

These are as NOTES.md says, and the owner has already accepted them:
- A delayed take-back undoes a newer hand-in.
- A removed student's approval keeps its place, and can't be taken back.
- A demoted teacher's board still takes work, and not even an admin can close it.
- A disabled student keeps their places, and a reworded task keeps its approvals.

### Tried, and found nothing
- **Releases:** by a visitor and a classmate, with a lost reply and then a new claim and a restart, with Back pressed during the question, and of a student who is waiting.
- **Unsaved typing** through a release or a move: with a save or a hand-in on its way, a question open, a second device or a closed tab. The next account on that browser isn't shown it.
- **The teacher's screens:** editing a board while its tasks are moved or it's changed elsewhere, deleting a draft that has since been published, double-clicking Approve, and inviting or withdrawing over someone else's account.
- **Odd input:** the longest responses and names, control characters, and due dates that are half typed, at a clock change or in the year 9999. The release's question and message fit a phone.
- **The built server:** 5,400 random requests for changes, from 30 students at once and their teacher on six connections. The places added up, nobody was left waiting for an open line, and the board read the same after a kill. With 200 boards, the first screen's queries took about 10 ms.

I didn't try timing leaks, a real mail relay, data from an older version, or any browser but Chromium.

## 2027-01-08, a second review, of commit 4bf524a
The code is the same as above, so that bug and those cases still stand. I looked where that review didn't, mostly with the built server and Chromium, and found one more bug. I found no lost writing, leak, overfilled task or panic.

### Bug: a press on one student's Approve can approve the next student's unread response
- **Input.** Ann, Bo, Cy and Di hand in one line each for the same task, in that order, and Cy's is "Rubbish". The teacher opens "To review" in a window of 1280 by 760, which shows Ann's and Bo's responses and not Cy's. They point at Bo's Approve. Ann's card then leaves the pile, and the teacher's click lands 0.2 seconds later. I saw it with each of two causes: Ann takes her response back, or the teacher has just approved hers on a connection that takes a second to answer.
- **Right answer.** Bo's is approved, or nothing is. NOTES.md says "The teacher never approves a response other than the one that they were shown", and Cy's was off the screen until a moment before the click.
- **What it did.** Cy's card moved up under the pointer, and "Rubbish" was approved, with no message. Bo's stayed in the pile, so it looks as if the click had missed. Taking an approval back doesn't always undo its harm (case 1 above).
- **Its limits.** The two cards have to be about the same height. With one more line in Cy's response, the click approved nothing. A true double-click or double tap approves only one card.

### For the owner to decide
I saw each of these. The likeliest to matter come first.
1. **Sending a square back on a closed board is a dead end, and nobody is warned.** Ann has two squares approved and the third handed in. The teacher closes the board, which says that they can still review, and sends the third back with "Add a date". Ann can't rewrite it, and her first screen says "You have nothing to do right now", with no "sent back" badge. The teacher can't approve it after all. The only way on is to reopen the board for the whole class.
2. **An invited student never chooses their name,** though NOTES.md says "A student chooses theirs as they join". A teacher invites "Anne Smiht". She's only asked for a password, and after that nobody can correct the name.
3. **"You have no place to give up" can stop being true.** Ann has no line, and is told that as she agrees to wait for the middle column. She then claims the top row, with the only place on top left, and is asked nothing. When the center comes free she's moved, and loses that place.
4. **"Take them off" can end a wait that the teacher didn't choose.** While the question is open about Ann, who waits for the middle row, she asks for the top row instead. That new wait is ended.

These are as README.md and NOTES.md say:
- A student who waits for a line with two full tasks can be passed over, while being told that nobody is ahead. The first place to come free went to a later claim, so the second was no use to them.
- Two students who each want the other's place both go on waiting.
- After a sign-out, unsaved typing can be read in the browser's storage. It isn't on any screen, even after Back.
- A student who is disabled and then enabled is off the waiting list, with no notice.

### Tried, and found nothing
- **Stored data:** data from before the waiting list opens unchanged, and that older version then refuses to open it. A journal that's cut short or has one bit changed is refused, and a second server on the same folder waits.
- **Mail,** through a small SMTP relay on this machine that refused, deferred or hung on some addresses. Ninety students behind one proxy address got their codes within ten seconds, joined and signed in.
- **Accounts:** demoting a teacher whose pile is open, two admins demoting each other at once, a restart with a disabled admin's or a student's address as ADMIN_EMAIL, and a session that ends in the middle of a response.
- **Typing:** an old draft at school beside a newer save from home, a reload during a save, a removal while writing, a comment with two Anns in the pile and their cards reordered, and an editor's draft restored after its tasks were moved.
- **The stop before approving a rewrite** held through a hidden tab, an outage, a restart, closing the board and renaming the task.
- **The editor:** odd numbers of places, a two-digit year, a partly cleared due date, and three moves and then Publish on a slow connection.
- **Size:** 120 students with 360 of the longest responses in the pile, each sent back twice. It opened in about three seconds, and an approval took 0.2. One square took 120 reviews of the longest response, and eleven tabs of one browser all loaded.

I didn't try timing leaks, a relay with TLS or a login, out/backup, or any browser but Chromium.
