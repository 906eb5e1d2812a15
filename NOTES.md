# Notes

## Open questions about the spec
None.

## Rules that must always hold
Who may see and do what:
- **A guardian** sees only the notices that concern their children, and in those only their own children's rows and messages. They answer and write for those children alone, and only in their own name.
- **Reception** sees every child and notice. Only reception keeps the roster, says who is whose guardian, sends notices, records decisions, and makes or undoes marks. It can't answer in a guardian's name, though someone at reception may be a guardian too.
- **An admin** can do all that reception can, and gives out roles.
- **Anyone else** sees nothing. Nobody can join without an invitation.
- Only reception sees another person's phone number or email address.

Answers:
1. A guardian sees a notice once, with a row for each of their children that it concerns.
2. One guardian's answer is enough.
3. If two guardians' current answers differ, the child is unsettled until they match or reception decides.
4. A later answer never overrides another guardian's, whether that was given here or by phone.
5. A child is settled only when all current answers match, or reception has recorded a decision since the last one.
6. Each child on a notice is counted exactly once, as agreed, unsettled or silent.
7. Nobody decides over an answer or a message that they haven't been shown, and nobody answers over a decision that they haven't been shown.
8. An answer, a decision or a message is never edited or removed, and nor is a name removed from a history.
9. A notice's words and choices never change once it's sent, and every answer or decision is one of those choices.
10. Nothing is added to a closed notice.
11. Without a decision since the last answer, a child is never settled against any guardian's last word, whether given here or by phone.
12. Nothing that a former guardian said settles or unsettles a child on a notice that wasn't closed when they were removed.
13. A decision names only a current guardian, and a withdrawal only a former one.
14. A disabled account is nobody's guardian.
15. A removal never changes a child's outcome without their remaining guardians being mailed, apart from whoever made it.
16. Choosing a class chooses every enrolled child in it, however its name was typed.
17. No reminder goes to a guardian once none of their children on that notice is silent and unmarked.

The door:

18. A child is checked out only on the choice that they're settled on at that moment, and is never marked over an answer or a message that reception hasn't been shown.
19. While a mark stands, nobody answers or decides for that child on that notice.
20. Only reception makes or undoes a mark, and neither is ever edited or removed from the history.
21. A mark never changes how a child stands, or the board's counts.
22. Each child on a notice with a door is counted exactly once, as still here, checked out or absent.

One call for brothers and sisters:

23. One press records the call for the sheet's child and every ticked child, or for none of them.
24. Nothing is recorded for a brother or sister whom reception didn't tick.

Taps:

25. A double tap never records anything but what its first tap did.
26. A guardian who answers for two children in quick succession never loses the second answer without being told.

Accounts:

27. Once an admin is disabled or demoted, no invitation that was waiting then gives reception's or an admin's access, unless an admin gives that role again.

Messages:

28. Reception is never shown a former guardian's message as a current guardian's.

## Other rules
- Dates and times are Japan's, whatever the device's time zone.
- A new notice's day is from today to 366 days after it. A notice that an earlier release accepted for a later day stays.
- A notice is about one day, and has a deadline no later than that day. After the deadline guardians can't answer, and are told to phone. Reception can still decide, and anyone can still write, until the notice closes at the end of its day.
- A message is about one child on one notice. All of that child's guardians see it, including one who is added later, and they see a decision's note too.
- A row on the board or the door list shows the latest message from a guardian, with who wrote it. There and on the sheet, a message says "no longer a guardian" while its writer isn't that child's guardian, even on a closed notice. Reception's replies never do, and nor does a guardian's own page. The label has no bearing on what's unread.
- At any width from 360 pixels, the sheet and the board's counts by choice fit the screen, and each answer and call shows whole, whatever the choices are.
- A guardian sees the names and answers of their child's other guardians. They can change their own phone number, and only reception changes a name.
- A notice has from two to six choices, and no two may differ only in case, width or spacing.
- Class names that differ only in case, width or spacing are one class, by the same test as choices. So 小5 and 小５ are one, though a space where there was none, as in 小 5, makes another. A class has one button, one suggestion and one entry in each filter, and sorts as one. Those show one of its children's spellings, and each child's own row shows theirs.
- A guardian can give 50 answers and write 50 messages about one child on one notice, and is then told to phone. A press that records nothing isn't counted.
- Reception's unsent message about a child is kept while that notice's board or door list stays open, and is there again when their sheet is reopened. It's cleared once it's sent. Leaving that screen drops it, with no warning. A decision's note isn't kept.
- Reception's reply or decision marks the messages before it as read. Undoing a mark doesn't.
- What a guardian said by phone stands until they answer, phone again or stop being a guardian. A call doesn't remove their earlier answer.
- The last decision settles the child until any later answer, even one that agrees with it. After that, the child is agreed only if all current answers and all the calls that stand match, so a lone answer against a call leaves them unsettled. A decision with "Someone else" has to match only while it's the last one.
- Picking a guardian under "Who you spoke with" offers an unticked box for each of their other children on the notice, even one who has a mark. Picking another person clears the ticks, and "Someone else" offers none. Each ticked child gets an ordinary decision in their own history, with the same choice, caller and note. Each of their guardians gets one mail about the call.
- Ticking a child shows their guardians' answers and calls, and their messages, since rule 7 covers them too and the decision marks those messages as read. Anything that then comes in about a ticked child stops one press, with that child's name.
- If a ticked child has a mark, or the caller is no longer their guardian, the whole press is refused with that child's name, and the form keeps what was typed. A ticked child stays listed until they're unticked, even if the caller has stopped being their guardian. While anyone is ticked the form stays too, even if the sheet's child is marked or the notice closes, and a press says why it's refused. Closing the sheet drops the ticks. A reload doesn't put back a form in which anyone is ticked, but may put back one in which nobody is ticked any more.
- An unsettled child's row and sheet show every call that stands, and whom it was with. However the child stands, their sheet shows each guardian's answer and their call that stands, under their name. A call that has been taken back is only in the history.
- Pressing one's own answer again records nothing, unless it differs from the last decision, or from any decision since that answer that hasn't been withdrawn. It's then an answer like any other, so it ends the last decision.
- Removing a guardian withdraws all their answers and calls on notices that aren't closed. The child stands as though those had never been recorded, so an earlier decision can settle them again. The history keeps them, and adding the guardian back doesn't restore them.
- Disabling an account, or withdrawing its invitation, also removes it as a guardian. Enabling it doesn't put that back.
- When an admin who has joined is disabled or demoted, every waiting invitation to reception or admin drops to the guardian role, whoever sent it. Demoting one who is disabled counts, and disabling them again doesn't. The admin who did it is shown each name and address, until they dismiss that. The links still work, no guardianship changes, and enabling the admin again gives nothing back.
- An address that has an account, even one that's only invited, can't be given a new invitation. Sending the old one again changes nothing but its link.
- A child who has left gets no new notices, and their guardians still see the earlier ones.
- A template fills in only the fields of a new notice that haven't been typed in, ticked or unticked.
- Only its button sends a notice, or adds children to one. Enter in a field doesn't.
- Until a notice closes, reception can move its deadline, add children to it, or cancel it. A cancelled notice counts as closed, and stays listed until its day is over.
- A guardian is mailed when a notice is sent or cancelled, when another's answer makes their child unsettled, and when reception decides, replies, reminds them, or makes or undoes a mark. A mail has the notice's title, and no child's name, answer or message, and doesn't go to whoever made the change.
- When ending a guardianship changes a child's outcome, the remaining guardians are mailed, even after the deadline. The outcome is silent, unsettled, or settled on a particular choice, whether that's agreed or decided. For one removal, disabled account or withdrawn invitation, each gets one mail for each notice. It doesn't say that anyone was removed.
- Reminders go only to the guardians of silent children who have no mark, at most once in ten minutes.
- A mail is checked again when it's about to go, since it may have been held up. It's dropped if the notice's day has passed, or none of the children that it was for is still that guardian's. A reminder goes only if guardians can still answer, and one of those children is still theirs, still silent and unmarked. If only a mark is in its way, it waits, and goes if that's undone in time. A mail about a mark is dropped if that mark has been undone, even if the child has been marked again. Once a notice is cancelled, only the cancellation goes.
- A notice has a door if "Check children out at the door" was ticked when it was sent, and that never changes. Only the Going home template ticks it. A notice from an earlier release has none.
- On such a notice's own day, before or after its deadline, reception can mark a settled child as checked out, or any child as absent. That's refused if the child has a mark or an unread message, or if anything has been added to their history since the screen showed it. Each notice's marks are its own.
- While a mark stands, guardians see it with its time and any choice, and are told to phone until the notice closes. Even a press on their own answer is refused, and the child isn't among the replies that need them. Messages and removals go on, and the mark keeps the choice that it recorded.
- Until a notice closes, reception can undo a mark from a screen that's up to date, even over an unread message. Decisions and marks are then accepted again, and so are answers until the deadline.
- The door list has those still here first and the marked last, each in the board's order. It can be read before the notice's day and after it closes. A row shows a decision's note only while that decision settles the child.
- On the day of a notice with a door, the desk shows how many children are still here, unless it's cancelled.
- The door list can't be sorted. A press on a button that has only just changed is dropped, with a notice.
- A *moment* below is 0.8 seconds, so that it covers any tap that begins within 0.7.
- On every screen, a second tap within a moment of the first and within 24 pixels of it does nothing, even if the first loaded another page or was refused. Quick taps on one link, box or paging button all count. A mouse's second click is dropped if another button or row has come under it.
- For a moment after a sheet closes, however it's closed, and after a mark or an undo, the door list's buttons and the board's reminder are disabled.
- For a moment after a guardian's own answer has moved the buttons, a tap counts only if it lands on the button that was there before. Otherwise they're told that it wasn't recorded.
