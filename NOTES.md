# Notes
A child's *history* is all that has been recorded about them on one notice. A *decision* is what reception records after a phone call, and it's that guardian's *call* if it names one. A guardian's *last word* is their latest answer or call. A *mark* says that a child is checked out or absent.

## Rules that must always hold

### Who may see and do what
- A guardian sees only the notices that concern their children, each once, with a row for each of those children and no other. They answer and write for those children alone, and only in their own name.
- Reception sees every child and notice. Only reception keeps the roster, says who is whose guardian, changes a name, sends notices, records decisions, and makes or undoes marks. It can't answer in a guardian's name, though someone at reception may be a guardian too.
- Only reception sees another person's phone number or email address.
- An admin can do all that reception can, and gives out roles.
- Anyone else sees nothing, and nobody can join without an invitation.
- Once an admin is disabled or demoted, no invitation that was waiting then gives reception's or an admin's access, unless an admin gives that role again.

### How a child stands
- One guardian's answer is enough. If two guardians' current answers differ, the child is unsettled until they match or reception decides.
- A later answer never overrides another guardian's, whether that was given here or by phone. A child is settled only when reception has decided since the last answer, or when all current answers and last words match.
- Each child on a notice is counted exactly once as agreed, unsettled or silent. If it has a door, they're also counted exactly once as still here, checked out or absent.

### What's recorded
- A notice's words and choices, and whether it has a door, never change once it's sent. Every answer or decision is one of those choices.
- Nothing in a history is ever edited or removed, including a name, and nothing is added to a closed notice.
- Reception never decides or marks over an answer or a message that it hasn't been shown, and no guardian answers over a decision that they haven't been shown.
- One press records a call for the sheet's child and every ticked brother or sister, or for none of them, and never for a child who wasn't ticked.
- Choosing a class chooses every enrolled child in it, however its name was typed.

### The door
- A child is checked out only on the choice that they're settled on at that moment.
- While a mark stands, nobody answers or decides for that child on that notice.
- A mark never changes how a child stands, or the board's counts.

### Former guardians
- Nothing that a former guardian said settles or unsettles a child on a notice that wasn't closed when they were removed.
- A decision names only a current guardian, and a withdrawal only a former one.
- A disabled account is nobody's guardian.
- Reception is never shown a former guardian's message as a current guardian's.

### Mail
- A removal never changes a child's outcome without their remaining guardians being mailed, apart from whoever made it.
- No reminder goes to a guardian once none of their children on that notice is silent and unmarked.

### Taps
- A double tap never records anything but what its first tap did.
- A guardian who answers for two children in quick succession never loses the second answer without being told.

## Other rules

### Notices
- Dates and times are Japan's, whatever the device's time zone.
- A notice is about one day, from today to 366 days after it, and has a deadline no later than that day. Guardians can answer up to and including the deadline, and are then told to phone. Reception can still decide, and anyone can still write, until the notice closes at the end of its day.
- A notice has from two to six choices, and no two may differ only in case, width or spacing.
- A notice has a door if "Check children out at the door" was ticked when it was sent. Only the Going home template ticks that.
- A template fills in only the fields that haven't been typed in, ticked or unticked.
- Only its button sends a notice, or adds children to one. Enter in a field doesn't.
- Until a notice closes, reception can move its deadline, add children to it, or cancel it. A cancelled notice counts as closed, and stays listed until its day is over.

### Answers and calls
- A guardian's call stands until they answer, phone again or stop being a guardian. It doesn't remove their earlier answer. A decision with "Someone else" stands only while it's the last one.
- The last decision settles the child until any later answer, even one that agrees with it. After that, the current answers have to match each call that stands, so a lone answer against a call leaves the child unsettled.
- Pressing one's own answer again records nothing, unless it differs from the last decision, or from any decision since that answer that hasn't been withdrawn. It's then an answer like any other.
- Another guardian's answer doesn't put a guardian's screen out of date, so two who answer at once are both heard.
- A guardian can give 50 answers and write 50 messages about one child on one notice, and is then told to phone. A press that records nothing isn't counted.
- A guardian sees the names and answers of their child's other guardians.
- An unsettled child's row and sheet show every call that stands, and whom it was with. However the child stands, their sheet shows each guardian's answer and their call that stands, under their name. A call that has been taken back is only in the history.
- At any width from 360 pixels, the sheet and the board's counts by choice fit the screen, and each answer and call shows whole, whatever the choices are.

### One call for brothers and sisters
- Picking a guardian under "Who you spoke with" offers an unticked box for each of their other children on the notice, even one who has a mark. "Someone else" offers none. Picking another person clears the ticks, and so does closing the sheet.
- Each ticked child gets an ordinary decision in their own history, with the same choice, caller and note. Each of their guardians gets one mail about the call.
- Ticking a child shows their guardians' answers, calls and messages. Anything that then comes in about them stops one press, with their name.
- If a ticked child has a mark, or the caller is no longer their guardian, the whole press is refused with that child's name, and the form keeps what was typed. The child stays listed until they're unticked.
- While anyone is ticked the form stays, even if the sheet's child is marked or the notice closes, and a press says why it's refused.
- A reload doesn't put back a form in which anyone is ticked, but may put back one in which nobody is ticked any more.

### Messages
- A message is about one child on one notice. All of that child's guardians see it, including one who is added later, and they see a decision's note too.
- A guardian's message is unread until reception marks it as read, replies or decides. Undoing a mark doesn't read it.
- A row on the board or the door list shows the latest message from a guardian, with who wrote it. There and on the sheet, a message says "no longer a guardian" while its writer isn't that child's guardian, even on a closed notice. Reception's replies never do, and nor does a guardian's own page.
- Reception's unsent message about a child, unlike a decision's note, is there again when their sheet is reopened. It's kept until it's sent, or until reception leaves that board or door list.

### The door
- On the notice's own day, before or after its deadline, reception can mark a settled child as checked out, or any child as absent. That's refused if the child has a mark or an unread message, or if anything has been added to their history since the screen showed it. Each notice's marks are its own.
- While a mark stands, guardians see it with its time and any choice, and are told to phone until the notice closes. Even a press on their own answer is refused, and the child isn't among the replies that need them. They can still write, and the mark keeps its choice even if a guardian is removed.
- Until a notice closes, reception can undo a mark from a screen that's up to date, even over an unread message. Decisions and marks are then accepted again, and so are answers until the deadline.
- The door list has those still here first and the marked last, each in the board's order, and can't be sorted. It can be read before the notice's day and after it closes. A row shows a decision's note only while that decision settles the child.
- On the day of a notice with a door, the desk shows how many children are still here, unless it's cancelled.

### Children and classes
- Class names that differ only in case, width or spacing are one class. So 小5 and 小５ are one, though a space where there was none, as in 小 5, makes another. A class has one button, one suggestion and one entry in each filter, and sorts as one. Those show one of its children's spellings, and each child's own row shows theirs.
- A child who has left gets no new notices, and their guardians still see the earlier ones.

### Guardians and accounts
- Removing a guardian withdraws all their answers and calls on notices that aren't closed. The child stands as though those had never been recorded, so an earlier decision can settle them again. The history keeps them, and adding the guardian back doesn't restore them.
- Disabling an account, or withdrawing its invitation, also removes it as a guardian. Enabling it doesn't put that back.
- An address that has an account, even one that's only invited, can't be given a new invitation. Sending the old one again changes nothing but its link.
- A guardian can change their own phone number.
- When an admin who has joined is disabled or demoted, every waiting invitation to reception or admin drops to the guardian role, whoever sent it, and its link still works. Demoting one who is disabled counts, and disabling them again doesn't. The admin who did it is shown each name and address, until they dismiss that. Enabling the admin again gives nothing back.

### Mail
- A guardian is mailed when a notice is sent or cancelled, when another's answer makes their child unsettled, and when reception decides, replies, reminds them, or makes or undoes a mark. A mail has the notice's title, and no child's name, answer or message, and doesn't go to whoever made the change.
- The mail about a removal goes even after the deadline, once to each guardian for each notice, and doesn't say that anyone was removed. The *outcome* that has to have changed is silent, unsettled, or settled on a particular choice, whether that's agreed or decided.
- Reception can send a notice's reminder at most once in ten minutes.
- A mail that was held up goes only if it's still true: the notice's day hasn't passed, one of the children that it was for is still that guardian's, and any mark that it tells of hasn't been undone, even to be made again. Once a notice is cancelled, only the cancellation goes. A reminder also needs guardians to be able to answer, and one of those children to be silent and unmarked. If only a mark is in its way, it waits, and goes if that's undone in time.

### Taps
- A tap is guarded for 0.8 seconds, which covers any that begins within 0.7, in three ways:
  - On every screen, a second tap within 24 pixels of the first does nothing, even if the first loaded another page or was refused. Quick taps on one link, box or paging button all count. A mouse's second click is dropped if another button or row has come under it.
  - After a guardian's own answer has moved the buttons, a tap counts only if it lands on the button that was there before. Otherwise they're told that it wasn't recorded.
  - After a sheet closes, however it's closed, and after a mark or an undo, the door list's buttons and the board's reminder are disabled.
- On the door list, a press on a button that has only just changed is dropped, with a notice.
