# Ashby Fold Library's opening roster

A sign-up sheet for a village library that opens only when enough volunteers come. Volunteers sign a ruled monthly form. A session is stamped Open once it has a keyholder and a desk helper, and the public notice for the door is made from those stamps. The branch is invented, and its name and time zone are in share/branch.stet.

- **The public** sees each week's hours, ready to print, and when the library next opens.
- **Volunteers** sign and withdraw. Lines that would open the library are highlighted, and whoever withdraws is first told if that closes it and how many reserved books are due. "Move here" swaps their line for one in another role. They're emailed when someone else opens, closes or changes their session. Someone who can't come can ask for cover instead, and stays on the line until it's taken. Those who could take it are emailed, and say yes or no under "Can you help?" in My sessions, or take the line on the sheet.
- **The librarian** clears people for roles, puts up each month's sheet and counts the reserved books. From a session's menu she moves anyone to another role, and asks for cover for anyone, or for a missing keyholder or desk helper. Her desk shows what's short, how each request is getting on, whom to ring, and whether the paper on the door is still true.

## Starting it

    ADMIN_EMAIL=you@example.com ADMIN_PASSWORD='a long password' stet run --watch

Open http://127.0.0.1:8081, press Volunteers, and sign in with those two settings as the librarian. Then put up the sheet, or load the sample village, which the desk can remove again. Until then, the public's hours say that they're a sample. To try it as a volunteer, create an account in another browser, and clear it under People. With no mail settings, each email is printed, including the code to join. `stet test` runs the tests. Both commands need Node 22.15 or later, and the tests of printing need Chromium.

## Limits that you might meet

- Opening takes two people, even if the keyholder is cleared for the desk too.
- A move is one press, unless it would close the library. Then it asks first, as withdrawing does.
- People can sign, move and withdraw until a session ends, and its last stamp is the one that's kept. If a keyholder withdraws five minutes before closing, the sheet says "Stayed closed" for good.
- The librarian can write in, move or remove any name, without that person's say.
- Once you have a role or a line, only a librarian can change your name. Until then you can take any. Two people may share a name, so the librarian goes by the email address.
- A no can't be taken back, other than by getting a line on that session. It stops that session's requests being emailed to you, but you can still say yes.
- A request is only emailed when it's made. Nobody is reminded, and the librarian finds it on her desk once it's within two weeks.
- The librarian types in the counts of reserved books. Nothing is read from a catalogue, and a count doesn't move when its session closes.
- The check of the paper on the door compares only open hours. The paper can still give an old reason for closing, or say "Not arranged yet" or "Sample hours", without being called out of date.
- Removing the sample can close sessions that real people have signed for, and doesn't list them first. Sessions that are over keep their invented names and stamps, with no warning.
- We set no limit of our own on emails or on joining. A keyholder who signs and withdraws again and again emails the others each time, and so does one who asks for cover and cancels. Anyone with an address can join the waiting list, and can be marked as left but not deleted.
- A time on a night when the clocks change takes its later reading, so "open now" can be an hour out for a session that starts or ends between 1 and 2am.

## What's proved, and what's tested

These are proved for every change that the server can make, and are also checked before each is saved:
- Nobody is put on a line in a role that they aren't cleared for, or on a role whose lines are full. Nobody keeps a coming line after losing its role.
- Apart from a librarian, nobody adds, moves or removes another's name, edits another's details, clears anyone, or changes the timetable or a count of books. The one exception is a volunteer who takes exactly the line of someone whose request for cover stands.
- Apart from a librarian, nobody asks for help or cancels that, or asks for cover, cancels or says no for someone else.
- Asking, cancelling and saying no never come with a change to that session's names, count of books or calling off. So they can't change its stamp, and no such change brings a request back or drops one that's still needed.
- Only a librarian changes the name of someone who has a role, or a line on any session, past or coming.
- Even a librarian changes at most one name at a time on a session that's on the sheet, apart from lines that go with their roles, and cover taking a line. Calling a session off, putting it back or counting its books keeps its names, and only a blank one is removed.
- A session is saved as ending when the branch's clock shows its closing time, and never changes after that. A time that the clocks skip in spring is left out of the proof.
- Every volunteer and every name on a line has a contact, so looking up a name for the sheet can't fail.
- Sessions that are going ahead never overlap.

The last two are also checked on the saved rows when a new release starts. The others say nothing of rows that were saved before.

Two rules are checked whenever a session is changed or read from disk. It has no request for a name that has left its line, for a role that has a name, or while it's called off. And nobody who is on it is marked as having said no.

These are proved of the calls that the page makes:
- A session counts as open exactly when it has a keyholder and a desk helper and isn't called off. That's always at least two people.
- A month's sheet has each of its sessions, with its true stamp, count of books, lines and standing requests. A role is picked out as the missing one exactly when the session is still to end and one more signature in it would open the library. It then has a free line.
- A row offers the person it's drawn for just the lines that signing would give them and the moves that they could make, and asks them about just the requests that they could take. That the sheet draws it for its caller is only tested.
- A week's notice has exactly the open sessions of the seven days from its Monday, and as closures exactly those that are called off. It marks as not arranged exactly those of the days, from today on, whose month has no sheet.
- Every week's notice is marked as a sample whenever one of the sample's people is cleared for a role. That it's marked for just as long as the sample is loaded is only tested.
- The next opening that the public is told of is the first open session that's still to end, and they're only told that there's none if that's so.
- Someone who is cleared, and isn't yet on a coming session that's going ahead, always gets a free line in that role, whether they sign or are written in.
- A cleared volunteer's own withdrawal, or any by a librarian, goes through exactly when the session is still to end and the warning that comes back with it is true: whether it closes the library, and how many books are due.
- Signing or withdrawing changes that one line, and nothing else on the roster but the requests and the no that it settles.
- A volunteer's own move, or any by a librarian, goes through exactly when the session is going ahead and still to end, the name is on the line that the page showed, and the new role is another that they're cleared for, with a blank line. If it closes the library, it also has to come with a warning that says so, and has the true count of books.
- A move that's refused changes nothing. One that's accepted leaves the name in just the new role, changes nothing else on the roster but the requests that it settles, and replies that it opened the library exactly when it did.
- A librarian's request, or a cleared volunteer's for their own line, is accepted exactly when its session is going ahead and still to end, and has that name on that line or, for help, nobody in that role. They can cancel it exactly while it stands. Neither changes anything else on the roster, and repeating a request that stands changes nothing and queues no email.
- Someone gets a line as cover, whether they take it or are written in, exactly when its request stands, they're cleared for it and they aren't on the session. The stamp and every other line stay as they were.
- A no is accepted exactly from someone who is being asked, or from a librarian for someone who could have a line on that session. It changes nothing else.
- When a role is taken away or someone leaves, the lines that go are exactly those on the list that the librarian confirmed, and what it says of each is true. Removing the sample village shows no such list.
- Clearing someone gives them that one role, and nobody else any. Welcoming someone back gives no role, and adding someone replaces nobody.
- An up-to-date edit of your own details, or a librarian's of anyone's, is saved as it was typed, unless it changes a name that only a librarian may.
- Calling a session off, putting it back or counting its books changes nothing else about any session, except that calling it off ends its requests. One is only removed if the count of books that the librarian was shown is still true.

These are proved about what people can find out:
- Someone who isn't cleared gets the same refusal from the sheet, their own sessions, signing, withdrawing, moving, asking, cancelling, taking a line over and saying no, whatever is on the roster.
- Another person's no makes no difference to the row that's drawn for a volunteer. That it shows in none of their replies is only tested.
- For someone with no role, an email's account of a session depends only on their own line, its stamp and whether it's still on the sheet.
- Another person's phone number makes no difference to a volunteer's sheet, their own sessions or their account.
- The compiler checks that only two functions in src/access.stet can read a saved name or phone number, apart from the rule that compares an old name with a new one, and that the notice and the next opening read none.

Nobody can have two lines in a session, because its lines are saved by person.

The proofs stop at the server's replies. They trust Stet's store, its time zone data, and its sign-in to say who is calling and to keep others out of the librarian's calls. Everything else is only tested:
- all that the page shows, including that it shows a warning before it sends one back
- which day is today at the branch, the time that the library is "open until", the order of the sheet's and the notice's lists, and the spelling of names
- that email addresses stay hidden, and that no other reply gives anything away
- ruling a sheet from the usual week, and that the librarian's valid changes to the timetable are accepted
- who is emailed about a request, the order of the list to ring, and which of the two desk lines a name is shown on after cover or a move
- accounts, the rest of the emails, which counts go with the sample, the desk's figures and its list of requests, the check of the paper on the door, and which sessions "My sessions" lists
- races, lost replies and restarts

## Finding your way

Start with src/session.stet, which says what a session's signatures add up to, and when its requests end. src/state.stet has what's saved, src/rules.stet what every change has to keep, src/invariants.stet what's always true of the rows, and src/access.stet who may see them. src/privacy.stet has the proofs that replies hide what they should. Most other files in src/ export one feature to the screens in site/src/. NOTES.md has the rules in words, and the open questions.

The page uses Stet's look, dialogs, menus, toasts and icons, and extra/data_table for the lists of people, of requests and of closed sessions. It leaves out:
- extra/data_table for the roster and the notice. They're documents, which have to keep their order and print as ruled paper, and have nothing to sort, filter or page.
- widgets/combobox for writing someone in. The librarian needs to see everyone's number at once, to ring down the list.
- widgets/tabs for months and weeks, which are links, so that each has an address.

## Putting it online
For a hosting service, run `stet release --verify --target x86_64-linux-gnu` and then `stet deploy docker`, which adds a Dockerfile and out/backup. Ship everything in out/, and give it these settings. `stet doc DEPLOY BACKUPS` has the rest.
- HOST=0.0.0.0 serves other machines, and PORT is 8080 by default. HOSTS lists the names that people call it by, separated by commas, such as notes.example.com or a router's nas.lan or nas.fritz.box. The server refuses any other, apart from an address or a local name such as localhost.
- STET_BEHIND_PROXY=https says that a proxy in front of it handles TLS. With no proxy, as on a local network, set it to `none`. Passwords and cookies then travel unencrypted.
- DATA is the folder that it saves in, which has to be on a disk that lasts. After the first start, set DATA_THERE=1, so that it won't start empty if that disk is missing. Back it up with `out/backup --from FOLDER --to NEW_FOLDER`, and never with cp.
- ADMIN_EMAIL and ADMIN_PASSWORD add a librarian. Use an address that's yours, since its mail can reset the password. If no librarian can sign in, a new address adds another. A librarian can appoint others, and any of them can demote or remove the rest.
- SMTP is the mail relay's HOST:PORT, and SMTP_LOGIN is user:password@HOST if it needs a login. MAIL_FROM is the sender's address, and SITE_URL is where a mail's links lead.
