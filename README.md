# Ashby Fold Library's opening roster

A sign-up sheet for a village library that opens only when enough volunteers come. Volunteers sign a ruled monthly form. A session is stamped Open once it has a keyholder and a desk helper, and the public notice for the door is made from those stamps. The branch is invented, and its name and time zone are in share/branch.stet.

- **The public** sees each week's hours, ready to print, and when the library next opens.
- **Volunteers** sign and withdraw. Lines that would open the library are highlighted, and whoever withdraws is first told if that closes it and how many reserved books are due. "Move here" swaps their line for one in another role. They're emailed when someone else opens, closes or changes their session, or ends their request for cover. Someone who can't come can ask for cover instead, and stays on the line until it's taken. Those who could take it are emailed, and say yes or no under "Can you help?" in My sessions, or take the line on the sheet.
- **The librarian** clears people for roles, puts up each month's sheet and counts the reserved books. From a session's menu she moves anyone to another role, and asks for cover for anyone, or for a missing keyholder or desk helper. Her desk shows what's short, how each request is getting on, whom to ring, and whether the paper on the door is still true.

## Starting it

    ADMIN_EMAIL=you@example.com ADMIN_PASSWORD='a long password' stet run --watch

Open http://127.0.0.1:8081, press Volunteers, and sign in with those two settings as the librarian. Then put up the sheet, or load the sample village, which the desk can remove again. Until then, the public's hours say that they're a sample. To try it as a volunteer, create an account in another browser, and clear it under People. With no mail settings, each email is printed, including the code to join. `stet test` runs the tests. Both commands need Node 22.15 or later, and the tests of printing and layout need Chromium. `stet test --scripts` also prints the notice on A4, which needs Python 3.

## Limits that you might meet

- Opening takes two people, even if the keyholder is cleared for the desk too.
- A move is one press, unless it would close the library. Then it asks first, as withdrawing does.
- A withdrawal whose warning changed while it was open may take a second press, even if the warning has changed back.
- People can sign, move and withdraw until a session ends, and its last stamp is the one that's kept. If a keyholder withdraws five minutes before closing, the sheet says "Stayed closed" for good.
- The librarian can write in, move or remove any name, without that person's say.
- Once you have a role or a line, only a librarian can change your name. Until then you can take any. Two people may share a name, so the librarian goes by the email address.
- A no can't be taken back, other than by getting a line on that session. It stops that session's requests being emailed to you, but you can still say yes.
- A request is only emailed when it's made. Nobody is reminded, and the librarian finds it on her desk once it's within two weeks.
- Other people's changes can still shift a list under the pointer. On the desk, the keyboard's focus stays with its session, and each list to ring gives its date. In People, a change of roles moves no row.
- The librarian types in the counts of reserved books. Nothing is read from a catalogue, and a count doesn't move when its session closes.
- A week of up to 14 sessions prints on one A4 page, with margins of up to half an inch, and its hours are at least 16 points. Called-off sessions count toward the 14, and a fuller week may take a second page. A long reason is printed smaller, so that it's whole.
- The check of the paper on the door compares only open hours. The paper can still give an old reason for closing, or say "Not arranged yet" or "Sample hours", without being called out of date.
- Removing the sample can close sessions that real people have signed for, and doesn't list them first. Sessions that are over keep their invented names and stamps, with no warning.
- We set no limit of our own on emails or on joining. A keyholder who signs and withdraws again and again emails the others each time, and so does one who asks for cover and cancels. Anyone with an address can join the waiting list, and can be marked as left but not deleted.
- Someone's emails about a session's changes reach the mail relay one at a time, and one that goes out of date on the way is dropped or followed by a true one. Delays beyond the relay are out of our hands, so an inbox can still get them out of order. That can also happen if the relay has all of an email, and only accepts it after the server has stopped or has waited ten minutes.
- A time on a night when the clocks change takes its later reading, so "open now" can be an hour out for a session that starts or ends between 1 and 2am.

## What's proved, and what's tested

A *coming* session is one that's still to end, and one that's *going ahead* isn't called off. The proofs stop at the server's replies, so all that the page shows is only tested. They trust Stet's store, its time zone data, and its sign-in to say who is calling and to keep others out of the librarian's calls.

### Proved of every change
These are also checked before each change is saved.
- Nobody is put on a line in a role that they aren't cleared for, or whose lines are full. Nobody keeps a coming line after losing its role.
- Only a librarian adds, moves or removes someone else's name. The one exception is a volunteer who takes the very line of someone who wants cover.
- Only a librarian edits someone else's details, clears anyone, or changes the timetable or a count of books.
- Only a librarian changes the name of someone who has a role, or a line on any session, past or coming.
- Only a librarian asks for help or cancels that. A volunteer asks for cover, cancels and says no only for themselves.
- Asking, cancelling and saying no never change a session's names, stamp or count of books. No other change brings back a request, or drops one that's still needed.
- Even a librarian changes just one of a session's names at a time, except when cover takes a line, or lines go because their roles were taken away.
- A session keeps its names when it's called off, put back or has its books counted. Only a blank one is removed.
- A session ends when the branch's clock shows its closing time, and never changes after that. The proof leaves out a closing time that the clocks skip in spring.
- Every volunteer, and everyone on a line, has saved details, so looking up a name for the sheet can't fail.
- Sessions that are going ahead never overlap.

When a new release starts, it checks the last two on what's already saved. The others say nothing of what an earlier release saved.

### Proved of the sheet and the notice
- A session is stamped Open exactly when it has a keyholder and a desk helper and isn't called off. That's always at least two people.
- A month's sheet has each of its sessions, with the true stamp, count of books and requests, and the right person on each line. That the name shown there is that person's is only tested.
- A role is highlighted exactly when the session is coming and one more signature in that role would open the library. The role then has a blank line.
- A session's row offers someone just the lines that they could sign, the moves that they could make and the requests that they could take. That the sheet gives each reader their own offers is only tested.
- A week's notice lists exactly that week's open sessions, and those that are called off. From today on, a day is marked as not arranged exactly when its month has no sheet.
- The notice is marked as a sample whenever one of the sample's people has a role. That the mark comes and goes with the sample is only tested.
- The next opening is the first coming session that's stamped Open. The public is only told that there's none if that's so.

### Proved of what people do
- **Signing,** or being written in, is accepted exactly when the session is coming and going ahead, the person is cleared for the role and isn't on the session, and the role has a blank line.
- **Withdrawing** from a coming session is accepted exactly when the page sends back a true warning: whether it closes the library, and how many books are due. It has to be a cleared volunteer's own name, or be done by a librarian.
- **Moving** is accepted exactly when the session is coming and going ahead, the name is still in the role that the page showed, and the person is cleared for the new role, which has a blank line. It has to be their own name, or be done by a librarian. A move that closes the library also needs a true warning.
- A move that's refused changes nothing. One that's accepted leaves the name in just the new role, and says that it opened the library exactly when it did.
- Signing, withdrawing and moving change that one name, and end any request or no that this settles. Nothing else on the roster changes.
- **Asking** is accepted exactly when the session is coming and going ahead, and has that name on that line or, for help, nobody in that role. It has to be a cleared volunteer's own line, or be done by a librarian. They can cancel a request exactly while it stands. Neither changes anything else on the roster, and asking twice sends no second email.
- **Cover** gets a line exactly when its request stands, and they're cleared for it and aren't on the session. The stamp and every other line stay as they were.
- **A no** is accepted exactly from someone who is being asked, or from a librarian for someone who could have a line on that session. It changes nothing else.
- **Taking a role away,** or marking someone as having left, removes exactly the lines on the list that the librarian confirmed, and what that list says of each is true. Removing the sample shows no such list.
- **Clearing someone** gives them that one role, and nobody else any. Welcoming someone back gives no role, and adding someone replaces nobody.
- **Your details** are saved as you or a librarian typed them, unless they had changed since the form was opened, or it's a name that only a librarian may change.
- **Calling a session off,** putting it back or counting its books changes nothing else about any session, except that calling it off ends its requests. A session is only removed if the count of books that the librarian was shown is still true.

### Proved of what people can find out
- A volunteer with no role gets the same refusal whatever is on the roster, if they open the sheet or My sessions, or try to sign, withdraw, move, ask, cancel, take a line or say no.
- An email about a change tells someone with no role only their own line, the session's stamp or why it's called off, and whether it's still on the sheet.
- Another person's no makes no difference to a session's row, as a volunteer gets it. That no other reply gives it away is only tested.
- Another person's phone number makes no difference to a volunteer's sheet, My sessions or account.
- The notice and the next opening read nobody's saved name or phone number. A reason for calling a session off is public as it was typed, even if it has a name in it.
- Only two functions in src/access.stet can read a saved name or phone number, apart from the rule that compares an old name with a new one.

### Kept in other ways
- Nobody can have two lines in a session, because its lines are saved by person.
- Whenever a session is changed or read from disk, it's checked to have no request for a name that has left its line, for a role that has a name, or while it's called off. It's also checked that nobody on it is marked as having said no.

### Only tested
- all that the page shows, including that it shows a warning before it sends one back
- that the librarian's valid changes are accepted, when she adds or clears someone, marks them as having left, welcomes them back, changes the timetable or counts books
- that a count of books is saved as she typed it, and ruling a sheet from the usual week
- that someone who has left can't sign in, and the rest of accounts
- that signing says that it opened the library only when it did
- which day is today at the branch, the time that the library is "open until", the order of every list, and which of the two desk lines a name is on
- who is emailed, the rest of what emails say, and that the last one is up to date
- that email addresses stay hidden, and that no other reply gives anything away
- which sessions My sessions lists, who is on the list to ring, the desk's figures and requests, the check of the paper on the door, and which counts go with the sample
- that the notice fits one page, which is tried in Chromium alone
- races, lost replies and restarts

## Finding your way

Start with src/session.stet, which says what a session's signatures add up to, and when its requests end. src/state.stet has what's saved, src/rules.stet what every change has to keep, src/invariants.stet what's always true of the rows, and src/access.stet who may see them. src/privacy.stet has the proofs that replies hide what they should. Most other files in src/ export one feature to the screens in site/src/. NOTES.md has the rules in words, and the open questions.

The page uses Stet's look, dialogs, menus, toasts and icons, and extra/data_table for the lists of people, of requests and of closed sessions. It leaves out:
- extra/data_table for the roster and the notice. They're documents, which have to keep their order and print as ruled paper, and have nothing to sort, filter or page.
- widgets/combobox for writing someone in. The librarian needs to see everyone's number at once, to ring down the list.
- widgets/tabs for months and weeks, which are links, so that each has an address.

## Putting it online
For a hosting service, run `stet release --verify --target x86_64-linux-gnu` and then `stet deploy docker`, which adds a Dockerfile and out/backup. Ship everything in out/, and give it these settings. `stet doc DEPLOY BACKUPS` has the rest.
- HOST=0.0.0.0 serves other machines, and PORT is 8080 by default. HOSTS lists the names that people call it by, separated by commas, such as notes.example.com or a router's nas.lan or nas.fritz.box. The server refuses any other, apart from an address or a local name such as localhost.
- STET_BEHIND_PROXY=https says that a proxy in front of it handles TLS. With no proxy, as on a local network, set it to `none`. Passwords and cookies then travel unencrypted.
- DATA is the folder that it saves in, which has to be on a disk that lasts. After the first start, set DATA_THERE=1, so that it won't start empty if that disk is missing. Back it up with `out/backup --from FOLDER --to NEW_FOLDER`, and never with cp.
- ADMIN_EMAIL and ADMIN_PASSWORD add a librarian. Use an address that's yours, since its mail can reset the password. If no librarian can sign in, a new address adds another. A librarian can appoint others, and any of them can demote or remove the rest.
- SMTP is the mail relay's HOST:PORT, and SMTP_LOGIN is user:password@HOST if it needs a login. MAIL_FROM is the sender's address, and SITE_URL is where a mail's links lead.
