# Reviews

## 2027-01-09, at 4899315
This is the same code as in the review below, whose findings are still open, so I looked elsewhere. I found three more bugs, all on the page, and no wrong standing, lost data or leak.

### What I tried
- **The other screens, in Chromium with the built server.** A new notice through a reload, Back and a double press. The child picker, the roster, People, invitations and their links, and two people editing one child or deadline. A guardian's page whose buttons move as another answers. The screens in Japanese, searches in kana and kanji, and typing with an IME during a live update. Widths from 375 to 1,200 pixels, with English text, since there's still no Japanese font.
- **Accounts.** Demoting, disabling or removing someone whose page is open, two families sharing a browser, and two admins demoting each other at once, 30 times.
- **Running it.** An upgrade from b69d7e9, which has no door, with held mail and pages left open. A journal cut short, a missing data folder, and two servers on one folder. The page with 1,000 children and 2,000 guardians, and scrolling to each of 300 on the board and the door list.

### Bugs
1. **A second tap, just over half a second after the first, checks out another child or reverses a guardian's answer.** A quicker one is dropped. It depends on where the finger lands.
   - Input at the door: Aoi, Mei, Mio, Taro and Yui are settled on Walks home, and Hana is silent. At 390 by 844 pixels, reception opens Hana's sheet from the door list, picks Collected and Yuko, and taps the lower edge of "Record decision" twice, 0.6 seconds apart.
   - Input from a guardian: a notice offers "Walks home" and "Will be collected by a grandparent". At 375 pixels wide, Yuko taps the top quarter of the second choice twice, 0.6 seconds apart.
   - Right: only Hana's decision, and only Yuko's first answer. Two taps on "Check out" that are as far apart mark just one child, since NOTES.md has the door guard against that for 0.7 seconds.
   - Seen at the door: the sheet closes, and the second tap checks Taro out. His guardian is mailed "Your child has been checked out", while the only confirmation is "Recorded for Hana."
   - Seen by the guardian: her answer's badge pushes the choices down, and the second tap records Walks home. Hana is agreed on that.
2. **On a phone, a child's page squeezes out who their guardians are.**
   - Input: invite Ken Sato, ken@example.com, 090-2222-2222, as Hana's father. Look at Hana's page, 375 pixels wide.
   - Right: his name, relation and address can be read. This is where reception would see that it had invited the wrong address.
   - Seen: his name runs down six lines, as "K e n S at o", and his relation and address are cut to "F…". Even a guardian who has accepted shows only "Mother · y…".
3. **Two refusals are in English on the Japanese page.**
   - Input: in Japanese, a guardian opens /desk, as on signing in where reception left off. Or reception opens /desk/notices/x or /children/x.
   - Right: Japanese, as README.md says, and as an unknown address such as /nope gets.
   - Seen: "You don't have permission to do that." and "There's nothing here."

### For the owner to decide
I saw each of these. No rule forbids them, but they could hurt someone.
- **Should disabling an admin end the invitations that they sent?** Bo invites a second address of his own as an admin, and is then disabled. He accepts that invitation afterward, is an admin again, and can disable the one who disabled him.
- **Should a guardian who hasn't accepted their invitation count as reachable?** Hana's only guardian is invited at a mistyped address. A new notice gives no "you'll need to phone" warning, the board says "Waiting for Yuko", the sheet says "Hasn't answered", and a reminder counts her as reminded. The wrong address gets each mail, including "Your child has been checked out".
- **Should hiragana and katakana readings search and sort as one?** The field takes either. With やまだ はなこ and ヤマダ タロウ in one class, a search for やまだ finds only the first on the roster, the board, the door list and the picker, and アオキ is listed after わたなべ. Nor does 山田花子 find 山田 花子.
- **Should a child who has left still be awaited on a notice that was sent for a later day?** Sora leaves 20 days before one. He's counted as silent, his row doesn't say that he has left, his mother is reminded, and he can't be taken off it.
- **Should reception be warned when a guardian can't get or act on its mail?** Adding a child after the deadline mails "There's a new notice", which their guardian can't answer. With SMTP set but no MAIL_FROM, a reminder reports three guardians reminded, and only the server's log says that no mail can go.

## 2027-01-09, at 4bbe980
I found two bugs in how a child's sheet is drawn on a phone, and one small mismatch with NOTES.md. I found no wrong standing, lost data or leak. The families below are those in src/school.tests.

### What I tried
- **The built server.** 3,000 random answers, calls for brothers and sisters, removals, marks and undos all matched a separate model of NOTES.md. Of two calls at once for the same children, 100 times, just one was saved, with one mail. Five kills during a stream of calls left none half saved, and lost none that was confirmed.
- **Input, mail and size.** A stranger, a guardian at the desk, a disabled account, odd addresses, titles, choices and dates, and a relay that refuses ten of forty addresses. With 120 notices for 1,000 children, the desk loads in under 0.1 s.
- **The page, in Chromium.** A call with a tick through a reload, Back, closing the sheet, a double press, a slow or lost reply, going offline, a restart, a cancellation, midnight and the caller's removal. A door list whose rows move under the finger, and one left open overnight. Long choices at widths from 360 to 1,200 pixels. There was no Japanese font, so the widths below are of English text.

### Bugs
1. **On a phone, the sheet cuts off the guardians' answers, so that different ones look the same.**
   - Input: a notice with a door offers "Will be collected by grandmother" and "Will be collected by grandfather". Yuko answers the first for Hana, and Ken the second. Reception opens Hana's sheet from the door list, 375 pixels wide.
   - Right: each whole answer under its guardian's name. NOTES.md says that the sheet shows that, and reception needs it to settle the call.
   - Seen: both lines read "Will be collected by …". The door list's row doesn't give the answers, so who said what is only in the history, below the decision form.
2. **On a phone, a mark or a long choice makes the sheet wider than the screen, and it can open with the child's name out of sight.**
   - Input: a notice with a door offers "Will be collected by a grandparent". Yuko answers that for Ren, and he's checked out. Reception opens his sheet from the door list, 375 pixels wide.
   - Right: the sheet fits, and shows whose it is and the whole mark, as the board and the door list do.
   - Seen: it opens scrolled sideways. Ren's name, Yuko's name and the words "Checked out" are off its left edge, and each line of the history has lost its start. The Going home template's own "Will be collected" is enough to overflow it at 360 pixels. So is an unmarked child who is settled on "Walks to the station with friends and takes the 21:10 train", where the phone numbers and the decision form run off the right edge.
3. **A reload puts back a form in which a child had been ticked.** This is harmless, and NOTES.md may be what should change.
   - Input: on Hana's sheet, pick Collected and Yuko, tick "Also for Ren", type a note, untick Ren, and reload.
   - Right, by NOTES.md: "a reload doesn't put back a form in which anyone has been ticked".
   - Seen: the choice, the caller and the note come back, with Ren unticked.

### For the owner to decide
I saw each of these. They follow NOTES.md, but could hurt someone.
- **Should the door list show a former guardian's message as if it still held?** Yuko answers Collected for Hana. Ken writes "I'll collect her at the back gate", reception reads it, and Ken is then removed. Hana's row still has that message beside "Check out: Collected", and doesn't say who wrote it or that he's no longer a guardian.
- **Should the form warn that one note goes to every ticked child's guardians?** With Ren ticked on Hana's sheet, Ken reads the note "Ren has a hospital visit", though he isn't Ren's guardian. The field only says "Note, which the guardians will see".
- **Should guardians be mailed when a deadline is brought forward, or when they become the guardian of a child on an open notice?** Moving 20:00 to 19:10 at 19:00 mailed nobody. Nor was Ken told of Ren's unanswered notice when he was made Ren's guardian.
- **Should the other guardians be mailed when one takes back their call?** Yuko phones Collected, which Ken is mailed about. She then presses Walks home. Hana is settled on that, and Ken, who hasn't answered, gets no mail.
- **Should an unsent message survive going from the board to the same notice's door list?** It's dropped with no warning.

Setting the clock back over midnight still reopens a notice, and counts the answer of a guardian who was removed in between. An earlier ticket settled that with no change.
