# One Reply for Each Child

This is a message board for a Japanese cram school, in Japanese and English. Reception sends a notice with a choice, such as whether a child will walk home or be collected, and any one of the child's guardians can answer it. If two guardians answer differently, the child is *unsettled* until they agree or reception records a decision made by phone. At the end of the evening, reception checks each child out at the door, and their guardians are mailed.

SPEC.md is the owner's brief, and NOTES.md has the rules in full.

## Try it
You need Stet, and Node 22.15 or later. Start the server from this folder. It saves in data/, and prints each mail in place of sending it.

    ADMIN_EMAIL=you@example.com ADMIN_PASSWORD=a-long-password stet run

1. Open http://127.0.0.1:8080, and press English if the page is in Japanese. Sign in with that address and password. You're an admin, so you can do all that reception does.
2. Press **Children** and **Add a child**. Enter the name Hana and the class Grade 5, and press **Add**.
3. Press **Add a guardian**, enter Yuko and yuko@example.com, and press **Send invitation**. Invite Ken at ken@example.com too, as the father. The server prints a link for each of them.
4. Press **Desk** and **New notice**, which already asks how the children will get home today. Press **Grade 5**, and set **Time** to 23:59, since the deadline has to be later than it is now in Japan. Press **Send notice**.
5. Open Yuko's link, set a password such as a-long-password, and press **Sign in with it**. Sign in as yuko@example.com, and answer **Walks home**.
6. Do the same with Ken's link and address, but answer **Will be collected**. Hana is now unsettled, and the server prints a mail to Yuko.
7. Press **Account** and **Sign out**, sign in as yourself again, and open the notice. Its board counts one unsettled child, and shows both answers.
8. Say that you've phoned Yuko, and she agrees with Ken. Press **Hana**, pick **Will be collected** and **Yuko**, and press **Record decision**. Hana now counts as agreed.
9. Press **Door list**, and then **Check out: Will be collected**. Hana is checked out, and the server prints a mail to each guardian.

Nobody can join without an invitation. Admins invite their colleagues under People, and can demote or disable each other.

**When an admin leaves, look through People.** Disabling or demoting them drops every waiting invitation to the guardian role, and you can give each role again. But it changes no account that has already joined, so a second address of theirs that has accepted keeps its role. Nor does it end anyone else's guardianship, or cover an admin who left under an earlier release.

## What's proved
`stet prove` shows what follows of the server, for every input. A child's *history* is all that has been recorded about them on one notice.

These are the brief's promises:
- **A guardian gets each of their notices for today or later once,** with a row for each of their own children on it, and no other. A child's saved details and history open only for their guardians and reception.
- **One guardian's answer is enough,** unless it contradicts a phone call that still stands.
- **A child is settled only if all current answers match, or reception has decided since the last one.**
- **A later answer never silently overrides another guardian's.** No child is settled against a guardian's current answer, or the last thing that they said here or by phone, unless reception has decided so since.
- **Reception's counts have each child once,** as agreed, unsettled or silent, just as their history has them.
- **Reception can record a decision made by phone,** but never over something that it hasn't been shown. A decision or an answer is accepted exactly when it meets the conditions in NOTES.md. It's then added to the history, unless it only repeats the guardian's own answer.

These are proved too:
- Nothing in a history is edited or removed, a notice's words and choices never change, and nothing is added to a closed notice.
- Only a child's guardian answers for them. Only reception decides, marks children at the door, sends notices or changes the roster, and only an admin raises a role, apart from the admin that ADMIN_EMAIL adds.
- A child is checked out only on the choice that they're settled on, and never over an unread message.
- A call for brothers and sisters is recorded once for each listed child, and for no other.
- Once a guardian is removed, none of their answers or calls counts on a notice that wasn't closed, and their messages are flagged in what reception's screens are sent.
- A decision, or a removal that changes a child's outcome, queues a mail for each of the child's guardians but whoever made it. No mail about a notice goes without a check that it's still due.
- When an admin who has joined is disabled or demoted, each waiting invitation to a higher role is given the guardian role.

The proofs end at the server's reply and at the mail queue, and don't follow what's done with a row once it's been read. They take Stet's store and sign-in on trust, including that a refused change saves nothing. They go by the server's clock, and most share one function with the code for the date in Japan. Of what an earlier release saved, the server checks only that no history has a gap.

## What's only tested
`stet test --scripts` runs the real page against the real server, and needs Chromium. It's the only check of these:
- That no reply tells a guardian about another family's child or notice, or another guardian's phone number or address. That visitors see nothing, that the desk refuses guardians, and who may demote or disable whom.
- The names, answers, messages and times in a row, which messages show as unread, and which notices the desk and the earlier pages list.
- That proper requests work, other than answers, decisions, marks and their undoing.
- The rest of who is mailed, such as when an answer unsettles a child, and that each mail goes once and is checked against the latest data.
- That a guardian gets 50 answers and 50 messages, that a class is one class however it's typed, and the other rules about invitations.
- Two people acting at once, lost replies, crashes, restarts, and a notice or a call for 1,000 children.
- Everything on the page, including the example above, that a double tap records only once, and that the page tells the server truly what it has shown and who is ticked.

Taps are emulated in Chromium, and haven't been tried on a real phone. A second tap that comes before a new page's script was only tried by hand. No native speaker has reviewed the Japanese, and it hasn't been seen in a Japanese font.

## Known limits
- A guardian who hasn't accepted their invitation looks like any other on the board, and is mailed. So check the child's page for a mistyped address, which would get even "Your child has been checked out".
- Nobody is mailed when a deadline is brought forward, when they become the guardian of a child on an open notice, or when another guardian takes back their call without unsettling the child.
- Reception isn't warned when its mail is of no use. A child who is added after the deadline brings a mail that their guardians can't answer, and if the mail settings are incomplete, only the server's log says that no reminder went.
- One note goes to the guardians of every ticked brother and sister, so it shouldn't say anything that's private to one child.
- A child can't be taken off a notice. One who has left the school still counts as silent there, and their guardians are reminded.
- Hiragana and katakana are searched and sorted apart, and 山田花子 doesn't find 山田 花子.
- Reception's unsent message is dropped with no warning when it leaves the screen, even to go from the board to the same notice's door list.
- Two refusals are in English on the Japanese page: "You don't have permission to do that." and "There's nothing here."
- Setting the server's clock back over midnight reopens a closed notice, and counts the answer of a guardian who was removed in between.

## The code
The server is in src/, and the page is in site/. AGENTS.md says where to start. What these documents and the page call a child's history, the server's code calls a *thread*.

The page uses Stet's data table, dialogs, menus, tabs, toasts and comboboxes. The door list has the table's search and filter, but no sorting or column chooser, so the marked stay last and no message can be hidden. The page leaves out widgets/relative_time, since someone on the phone needs the time on the clock, and not "2 hours ago".

## Putting it online
Stet's pages are experimental, and `stet doc KNOWN.pages` lists their known bugs.

For a hosting service, run `stet release --verify --target x86_64-linux-gnu` and then `stet deploy docker`, which adds a Dockerfile and out/backup. Ship everything in out/, and give it these settings. `stet doc DEPLOY BACKUPS` has the rest.
- HOST=0.0.0.0 serves other machines, and PORT is 8080 by default. HOSTS lists the names that people call it by, separated by commas, such as notes.example.com or a router's nas.lan or nas.fritz.box. The server refuses any other, apart from an address or a local name such as localhost.
- STET_BEHIND_PROXY=https says that a proxy in front of it handles TLS. With no proxy, as on a local network, set it to `none`. Passwords and cookies then travel unencrypted.
- DATA is the folder that it saves in, which has to be on a disk that lasts. After the first start, set DATA_THERE=1, so that it won't start empty if that disk is missing. Back it up with `out/backup --from FOLDER --to NEW_FOLDER`, and never with cp.
- ADMIN_EMAIL and ADMIN_PASSWORD add an admin. Use an address that's yours, since its mail can reset the password. If no admin can sign in, a new address adds another.
- SMTP is the mail relay's HOST:PORT, and SMTP_LOGIN is user:password@HOST if it needs a login. MAIL_FROM is the sender's address, and SITE_URL is where a mail's links lead.
