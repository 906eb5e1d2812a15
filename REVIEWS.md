# Reviews

## 2027-01-09, at 4bbe980
I found two bugs in how a child's sheet is drawn on a phone, and one small mismatch with NOTES.md. I found no wrong standing, lost data or leak. The families below are those in src/school.tests.

### What I tried
- **The built server.** 3,000 random answers, calls for brothers and sisters, removals, marks and undos all matched a separate model of NOTES.md. Of two calls at once for the same children, 100 times, just one was saved, with one mail. Five kills during a stream of calls left none half saved, and lost none that was confirmed.
- **Input, mail and size.** A stranger, a guardian at the desk, a disabled account, odd addresses, titles, choices and dates, and a relay that refuses ten of forty addresses. With 120 notices for 1,000 children, the desk loads in under 0.1 s.
- **The page, in Chromium.** A call with a tick through a reload, Back, closing the sheet, a double press, a slow or lost reply, going offline, a restart, a cancellation, midnight and the caller's removal. A door list whose rows move under the finger, and one left open overnight. Long choices at widths from 360 to 1,200 pixels. There was no Japanese font, so the widths below are of English text.

### Bugs
1. **On a phone, the sheet cuts off the guardians' answers, so that different ones look the same.**
   - Input: a notice with a door offers "Will be collected by grandmother" and "Will be collected by grandfather". Yuko answers the first for Hana, and Ken the second. Reception opens Hana's sheet from the door list, 375 pixels wide.
   - Right: each whole answer under its guardian's name. NOTES.md says that the sheet shows that, and reception needs it to settle the call.
   - Seen: both lines read "Will be collected by …". The door list's row doesn't give the answers, so who said what is only in the history, below the decision form.
2. **On a phone, a mark or a long choice makes the sheet wider than the screen, and it can open with the child's name out of sight.**
   - Input: a notice with a door offers "Will be collected by a grandparent". Yuko answers that for Ren, and he's checked out. Reception opens his sheet from the door list, 375 pixels wide.
   - Right: the sheet fits, and shows whose it is and the whole mark, as the board and the door list do.
   - Seen: it opens scrolled sideways. Ren's name, Yuko's name and the words "Checked out" are off its left edge, and each line of the history has lost its start. The Going home template's own "Will be collected" is enough to overflow it at 360 pixels. So is an unmarked child who is settled on "Walks to the station with friends and takes the 21:10 train", where the phone numbers and the decision form run off the right edge.
3. **A reload puts back a form in which a child had been ticked.** This is harmless, and NOTES.md may be what should change.
   - Input: on Hana's sheet, pick Collected and Yuko, tick "Also for Ren", type a note, untick Ren, and reload.
   - Right, by NOTES.md: "a reload doesn't put back a form in which anyone has been ticked".
   - Seen: the choice, the caller and the note come back, with Ren unticked.

### For the owner to decide
I saw each of these. They follow NOTES.md, but could hurt someone.
- **Should the door list show a former guardian's message as if it still held?** Yuko answers Collected for Hana. Ken writes "I'll collect her at the back gate", reception reads it, and Ken is then removed. Hana's row still has that message beside "Check out: Collected", and doesn't say who wrote it or that he's no longer a guardian.
- **Should the form warn that one note goes to every ticked child's guardians?** With Ren ticked on Hana's sheet, Ken reads the note "Ren has a hospital visit", though he isn't Ren's guardian. The field only says "Note, which the guardians will see".
- **Should guardians be mailed when a deadline is brought forward, or when they become the guardian of a child on an open notice?** Moving 20:00 to 19:10 at 19:00 mailed nobody. Nor was Ken told of Ren's unanswered notice when he was made Ren's guardian.
- **Should the other guardians be mailed when one takes back their call?** Yuko phones Collected, which Ken is mailed about. She then presses Walks home. Hana is settled on that, and Ken, who hasn't answered, gets no mail.
- **Should an unsent message survive going from the board to the same notice's door list?** It's dropped with no warning.

Setting the clock back over midnight still reopens a notice, and counts the answer of a guardian who was removed in between. An earlier ticket settled that with no change.
