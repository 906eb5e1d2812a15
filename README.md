# One Reply for Each Child

A message board for a Japanese cram school, in Japanese and English. Reception sends a notice with a choice, such as whether a child will walk home or be collected. Any one of a child's guardians can answer, and add a message. If two of them differ, the child is marked as unsettled and the others are mailed. Reception sees the agreed, unsettled and silent children as the answers come, and records what's decided by phone, with one press for brothers and sisters. If a notice has a door, reception marks each child as checked out or absent on its door list, and their guardians are mailed. NOTES.md has the rules.

    ADMIN_EMAIL=you@example.com ADMIN_PASSWORD=a-long-password stet run --watch

Open http://127.0.0.1:8081 and sign in. Add a child under Children, invite their guardians from the child's page, and send a notice from the Desk. With no mail settings, `stet run` prints each mail, including the invitations' links. Nobody can join without one. Admins invite colleagues under People, and can demote or disable each other.

**When an admin leaves, look through People.** Disabling or demoting them drops every waiting invitation to the guardian role, and you can give each role again. But it changes no account that has already joined, so a second address of theirs that has accepted keeps its role. Nor does it end anyone else's guardianship, or cover an admin who left under an earlier release.

It needs Node 22.15 or later, and `stet test` needs Chromium too.

## What's proved
`stet prove` shows these of the server, for every input. A child's *history* is all that has been recorded about them on one notice. A *mark* says that they're checked out or absent. A guardian's *last word* is their latest answer or phone call.

- **How a child stands.** They're settled only if all current answers match, or reception has decided since the last one. One answer is enough, unless it contradicts a call that still stands. They're never settled against a guardian's current answer or last word, unless reception decided so after it and nobody's current answer is later. Whatever has been withdrawn makes no difference.
- **The history.** It's read whole and in order. Each decision, message, mark and undo that's accepted goes at its end, as it was given. Nothing in it is edited or removed, and nobody's name is removed.
- **Rows and counts.** The board has one row for each child on the notice. A guardian gets each of their notices for today or later once, with a row for each of their own children on it, and no other. Each row's standing and mark follow from the child's history. The board, the desk and the door list count each child once, in the right group.
- **Answers.** An answer is accepted exactly when it's from the child's guardian, by the deadline, for one of the choices, for a child with no mark, and from a screen that's up to date. It also has to be within the guardian's allowance, or be a repeat. A decision that the screen hasn't shown makes it out of date, but another guardian's answer doesn't.
- **Repeats.** An accepted answer is recorded, unless it's a repeat. That's when it's the guardian's current answer, and agrees with the last decision and with any other since that answer, leaving out withdrawn ones. A repeat is already their last word. Until they speak again or are removed, only a new decision can settle the child on anything else.
- **Decisions.** A decision is accepted exactly when reception makes it before the notice closes, for one of the choices, naming a current guardian or nobody. The child has to have no mark, and nothing new in their history since the screen was drawn.
- **One call for brothers and sisters.** It's accepted exactly when it would be for each child alone, every extra child is the caller's, and nobody is listed twice. It then adds the same decision once to each of their histories, and to no other.
- **Marks.** A mark is accepted exactly when reception makes it on the day of a notice that has a door and isn't cancelled. The child has to have no mark, no unread message, and nothing new in their history since the screen was drawn. A message is unread until reception reads, replies or decides. A check-out also has to be on the choice that they're settled on. So no child is checked out against a guardian's last word, unless reception has decided so since.
- **Undoing a mark.** That's accepted exactly when reception does it before the notice closes, a mark stands, and the screen has shown the whole history. Neither a mark nor an undo changes how the child stands.
- **Former guardians.** Once a guardian is removed, none of their answers or calls counts on a notice that wasn't closed. Only a former guardian's are withdrawn. Disabling an account or withdrawing its invitation removes it as everyone's guardian, and a disabled account can't be made one.
- **A former guardian's messages.** In the rows that the board, the door list and the sheet are sent, an entry in the history is flagged exactly when it's a guardian's message, and its writer isn't now that child's guardian.
- **Who is mailed.** After a decision, a mail is queued for each guardian of each child that it's for. When a removal changes a child's outcome, one is queued for each remaining guardian. Neither has to go to whoever made the change. The second is proved of the one function that removing, disabling and withdrawing an invitation all call.
- **Mail that was held up.** No mail about a notice goes without a check that it's still due. A reminder is due exactly when guardians can still answer, and one of its children is still silent, unmarked and that guardian's. Any other mail is due until the notice's day is over, if one of its children is still theirs, and any mark that it names still stands. Once a notice is cancelled, only the cancellation is due. A mail that the relay has begun to take can't be called back.
- **Notices.** Unless it's cancelled, a notice is open up to and including its deadline, and closes at midnight in Japan at the end of its day. Nothing is added to a closed one. Its words, its choices and whether it has a door never change. A new one is for a day at most 366 days away. All of this goes by the server's clock, so setting that back can reopen a notice.
- **Who can change what.** Only a child's guardian answers for them, in their own name and within their allowance. Only reception decides, makes or undoes a mark, withdraws a former guardian's answers, sends a notice, or changes the roster or a name. Only an admin raises someone's role, apart from the admin that ADMIN_EMAIL adds.
- **An admin who leaves.** When one who has joined is disabled or demoted, each invitation that was waiting for reception or admin is given the guardian role in the same change.
- **Who can read what.** A child's saved details and history open only for their guardians and reception, and a phone number only for its owner and reception. The code that sends mail learns only whether a guardian's own child is silent, and where in their history a mark is. The proof doesn't follow what's done with anything once it's been read.

Where these stop:
- **They take Stet's store and sign-in on trust,** including that a refused change saves nothing.
- **They end at the server's reply.** That the page shows it, tells the server truly how much it has shown, and lists just the ticked children is only tested.
- **In a reply, a row's standing, mark and flags and the counts are proved.** The rest is only tested: that a guardian's page has no flags, the words of a notice and its choices, the names, answers, calls, messages and times in a row, and which notices the desk and the earlier pages list.
- **They end where a mail is handed to the queue.** That it's then saved and sent, that each guardian gets just one and nobody else gets any, and that a held mail is checked against the latest data and the right mark are only tested.
- **They don't say that every proper request works.** That's proved of answers, decisions, marks and undos, and only tested of the rest, such as loading a screen, sending a message or removing a guardian.
- **Today's date in Japan comes from one function,** which the code and most of these rules share. That it changes at midnight is proved for closing a notice, until the year 10000, and tested at the door.
- **They say nothing of what an earlier release saved,** except that a history has no gap in its numbering. That's proved of every change, and a new release refuses to start if it finds one.

Each rule in src/state.stet is also checked at run time on every change, and no change may skip the proofs.

## What's only tested
- That no reply tells a guardian about another family's child or notice, or another guardian's phone number or address. Scenes are played with each secret and without it, and every reply is compared.
- That visitors see nothing, that the desk refuses guardians, and who may demote or disable whom.
- That a guardian's allowance is 50 answers and 50 messages, and which entries use it up. The code and its rule share both.
- That a class is one class, however its name is typed.
- That an invitation changes no account that's already there.
- That an invitation drops only when an admin leaves, that nothing else about anyone changes with it, that its link then gives only a guardian's access, and that the admin is told.
- The rest of who is mailed about what, including that the others are mailed when an answer unsettles a child, and that a reminder which a mark has stopped waits for an undo.
- That the board and the desk show which messages are unread.
- Two people acting at once, lost replies, crashes, restarts, and a notice or a call for 1,000 children.
- Everything on the page, including that a double tap records only once, the label on a former guardian's message, and that long choices fit from 360 pixels. The taps are emulated in Chromium, and haven't been tried on a real phone. A second tap that comes before a new page's script was only tried by hand. No native speaker has reviewed the Japanese, and it hasn't been seen in a Japanese font.

## The code
- src/ is the server. Start with standing.stet, which works out how a child stands. rows.stet and state.stet have the saved data, change_rules.stet has its rules, and access.stet says who may see what. marks.stet works out which mark stands. inbox.stet serves guardians, with presses.stet saying what a press means, and desk.stet, door.stet and notices.stet serve reception. alerts.stet has the mail about notices. threads.stet is only for proofs, and says what a saved history is.
- site/ is the page. Each file has a table of its own words, which site/catalogs/ja.json translates. taps.stet keeps a tap from pressing a button that has just come under the finger.
- The page uses Stet's data table, dialogs, menus, tabs, toasts and comboboxes. The door list has the table's search and filter, but no sorting or column chooser, so the marked stay last and no message can be hidden. The page leaves out widgets/relative_time, since someone on the phone needs the time on the clock, and not "2 hours ago".

## Putting it online
Stet's pages are experimental, and `stet doc KNOWN.pages` lists their known bugs.

For a hosting service, run `stet release --verify --target x86_64-linux-gnu` and then `stet deploy docker`, which adds a Dockerfile and out/backup. Ship everything in out/, and give it these settings. `stet doc DEPLOY BACKUPS` has the rest.
- HOST=0.0.0.0 serves other machines, and PORT is 8080 by default. HOSTS lists the names that people call it by, separated by commas, such as notes.example.com or a router's nas.lan or nas.fritz.box. The server refuses any other, apart from an address or a local name such as localhost.
- STET_BEHIND_PROXY=https says that a proxy in front of it handles TLS. With no proxy, as on a local network, set it to `none`. Passwords and cookies then travel unencrypted.
- DATA is the folder that it saves in, which has to be on a disk that lasts. After the first start, set DATA_THERE=1, so that it won't start empty if that disk is missing. Back it up with `out/backup --from FOLDER --to NEW_FOLDER`, and never with cp.
- ADMIN_EMAIL and ADMIN_PASSWORD add an admin. Use an address that's yours, since its mail can reset the password. If no admin can sign in, a new address adds another.
- SMTP is the mail relay's HOST:PORT, and SMTP_LOGIN is user:password@HOST if it needs a login. MAIL_FROM is the sender's address, and SITE_URL is where a mail's links lead.
