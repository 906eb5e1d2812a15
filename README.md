# One Reply for Each Child

A message board for a Japanese cram school, in Japanese and English. Reception sends a notice with a choice, such as whether a child will walk home or be collected. Any one of a child's guardians can answer, and add a message. If two of them differ, the child is marked as unsettled and the others are mailed. Reception sees the agreed, unsettled and silent children as the answers come, and records what's decided by phone, with one press for brothers and sisters. If a notice has a door, reception marks each child as checked out or absent on its door list, and their guardians are mailed. NOTES.md has the rules.

    ADMIN_EMAIL=you@example.com ADMIN_PASSWORD=a-long-password stet run --watch

Open http://127.0.0.1:8081 and sign in. Add a child under Children, invite their guardians from the child's page, and send a notice from the Desk. With no mail settings, `stet run` prints each mail, including the invitations' links. Nobody can join without one. Admins invite colleagues under People, and can demote or disable each other.

It needs Node 22.15 or later, and `stet test` needs Chromium too.

## What's proved
`stet prove` shows these for every input.
- **How a child stands, given their history.** They're settled only if all current answers match, or reception has decided since the last one. One answer is enough, unless it contradicts a call that still stands. A child is never settled against a guardian's current answer or their last word, here or by phone, unless reception decided so after it and nobody's current answer is later. They stand just as if what has been withdrawn weren't in their history.
- **The history.** It's read whole and in order, and a new entry goes at its end. Each decision and message that's accepted is recorded as it was given.
- **The standings and counts that are served.** A notice's board has one row for each of its children. A guardian gets each of their notices for today or later once, and any notice that they get has one row for each of their own children on it, and no other. Each row's standing and mark are those of the child's saved history. The figures on the board, the desk and the door list count each child once, in the right group. The rest of a row, such as its names, answers, calls and the time of its mark, is only tested, and so is which notices the desk and the earlier pages list.
- **Presses.** A guardian's press that's accepted is recorded, unless it repeats their answer and differs neither from the last decision nor from any since that answer that hasn't been withdrawn. A dropped press is already their last word. Until they speak again or are removed, only a decision that's recorded after it can settle the child on anything else.
- **What's accepted.** An answer, or a decision for one child, is accepted exactly when it comes from the right person, in time, for one of the choices, for a child with no mark, from a screen that's up to date. An answer also has to be a repeat, or within the guardian's allowance. A decision also has to name a current guardian, or nobody. So nobody answers over a decision, or decides over anything, that came after the revision that their page sent. That the page sends the revision that it showed is only tested, and so is that any other proper call is accepted.
- **One call for brothers and sisters.** A press that's accepted adds the same decision once to the history of the sheet's child and of each child that it lists, and changes no other history. It's accepted exactly when the decision is a proper one for the sheet's child, nobody is listed twice, and each listed child is the caller's, is on the notice, has no mark and has nothing after the revision that the page sent. A mail is queued for each of their guardians, apart from whoever pressed. That a refused press saves nothing rests on the store. That each guardian gets only one mail is only tested, and so is that the page lists just the ticked children, and shows their answers and messages.
- **The door.** A mark is accepted exactly when reception makes it on the day of a notice that has a door and isn't cancelled, from a screen that's up to date, for a child with no mark and no unread message. A check-out also has to be on the choice that they're settled on. So no child is checked out against a guardian's last word, unless reception has decided so since. A message is unread until reception reads, replies or decides. An undo is accepted exactly when reception makes it, a mark stands, the screen is up to date and the notice isn't closed. Each is recorded as it was given, and neither changes how the child stands. Which day it is in Japan comes from one function that the code and these claims share, and that's tested at midnight.
- **Former guardians.** Any change that removes a guardian leaves none of their answers or calls counting on a notice that isn't closed. A decision names only a current guardian, and a withdrawal only a former one. Disabling an account or withdrawing its invitation ends all its guardianships, no other code does either, and a disabled account isn't made a guardian.
- **Mail about a removal.** Wherever removing a guardian, disabling an account or withdrawing an invitation changes a child's outcome, a mail is queued for each of that child's remaining guardians, apart from whoever did it. That's proved of the one function that all three call. That the mail then goes, that it goes once, and that nobody else gets it are only tested.
- **Mail that was held up.** Each try at a mail about a notice first asks whether it's still due. A reminder is due exactly when guardians can still answer, and one of the children that it was for is still silent, unmarked and that guardian's. Nothing about a cancelled notice is due but the cancellation. Otherwise a mail is due until the notice's day is over, if one of those children is still theirs, and any mark that it names still stands. That it's asked of the latest data, that a mark's mail names the right mark, and that a reminder waits for an undo are only tested, and a mail that the relay has begun to take can't be called back.
- **When a notice is open.** Unless it's cancelled, it's open up to and including its deadline, and closes at midnight in Japan at the end of its day. That holds until the year 10000, and goes by the server's clock, so setting that back can reopen one.
- **What any mutation can save.** Only a child's guardian answers for them, in their own name and while the notice is open, and only reception decides, records a withdrawal, or makes or undoes a mark. No answer, decision, message, mark or undo is edited or removed, and no name is removed. While a mark stands, nobody answers or decides for that child on that notice. A mark is made only on the day of a notice with a door, never over another or over an unread message, and a check-out only on the child's settled choice. Whether a notice has a door never changes. Each answer and decision is one of the notice's choices, and those never change. Nothing is added to a closed notice. No new notice is for a day that's more than 366 days after today. No guardian goes over their allowance for a child on a notice. Only reception changes the roster or a name, or sends notices. Only an admin raises someone's role, apart from the admin that ADMIN_EMAIL adds.
- **Who can open a saved row.** A child's details and history open only for their guardians and reception, and a phone number only for its owner and reception. That doesn't follow a copy once it's been read. The mail, which goes with nobody signed in, learns only whether a guardian's own child is silent, and where in their history a standing mark is.

The proofs take Stet's store and sign-in on trust, and end at what a query returns. Those that read a saved history rest on its entries being numbered with no gap. That's proved of every change, and checked on the saved rows when a new release first starts, which it refuses to do if there's a gap. The other rules say nothing of rows that an earlier release saved. Each rule in src/state.stet is also checked at run time on every change, and no change may skip the proofs.

## What's only tested
- That no reply tells a guardian about another family's child or notice, or another guardian's phone number or address. Scenes are played with each secret and without it, and every reply is compared.
- That visitors see nothing, that the desk refuses guardians, and who may demote or disable whom.
- That a guardian's allowance is 50 answers and 50 messages, and which entries use it up. The code and its rule share both.
- That a class is one class, however its name is typed.
- That an invitation changes no account that's already there.
- The rest of who is mailed about what, including marks and undos, and that the board and the desk show which messages are unread.
- Two people acting at once, lost replies, crashes, restarts, and a notice or a call for 1,000 children.
- Everything on the page. No native speaker has reviewed the Japanese, and it hasn't been seen in a Japanese font.

## The code
- src/ is the server. Start with standing.stet, which works out how a child stands. rows.stet and state.stet have the saved data, change_rules.stet has its rules, and access.stet says who may see what. marks.stet works out which mark stands. inbox.stet serves guardians, with presses.stet saying what a press means, and desk.stet, door.stet and notices.stet serve reception. alerts.stet has the mail about notices. threads.stet is only for proofs, and says what a saved history is.
- site/ is the page. Each file has a table of its own words, which site/catalogs/ja.json translates.
- The page uses Stet's data table, dialogs, menus, tabs, toasts and comboboxes. The door list has the table's search and filter, but no sorting or column chooser, so the marked stay last and no message can be hidden. The page leaves out widgets/relative_time, since someone on the phone needs the time on the clock, and not "2 hours ago".

## Putting it online
Stet's pages are experimental, and `stet doc KNOWN.pages` lists their known bugs.

For a hosting service, run `stet release --verify --target x86_64-linux-gnu` and then `stet deploy docker`, which adds a Dockerfile and out/backup. Ship everything in out/, and give it these settings. `stet doc DEPLOY BACKUPS` has the rest.
- HOST=0.0.0.0 serves other machines, and PORT is 8080 by default. HOSTS lists the names that people call it by, separated by commas, such as notes.example.com or a router's nas.lan or nas.fritz.box. The server refuses any other, apart from an address or a local name such as localhost.
- STET_BEHIND_PROXY=https says that a proxy in front of it handles TLS. With no proxy, as on a local network, set it to `none`. Passwords and cookies then travel unencrypted.
- DATA is the folder that it saves in, which has to be on a disk that lasts. After the first start, set DATA_THERE=1, so that it won't start empty if that disk is missing. Back it up with `out/backup --from FOLDER --to NEW_FOLDER`, and never with cp.
- ADMIN_EMAIL and ADMIN_PASSWORD add an admin. Use an address that's yours, since its mail can reset the password. If no admin can sign in, a new address adds another.
- SMTP is the mail relay's HOST:PORT, and SMTP_LOGIN is user:password@HOST if it needs a login. MAIL_FROM is the sender's address, and SITE_URL is where a mail's links lead.
