# Ashby Fold Library's opening roster

This is a sign-up sheet for a village library that opens only when enough volunteers come. Volunteers sign a ruled monthly form, and a session is stamped Open once it has a keyholder and a desk helper. The public notice for the door is made from those stamps. Someone who can't come can withdraw, after being told whether that closes the library, or ask for cover. The librarian clears people for roles, and her desk shows what's short and whom to ring.

The branch is invented. Its name and time zone are in share/branch.stet.

## Opening the library for the first time

Start the server with this command, which needs Node 22.15 or later.

    ADMIN_EMAIL=you@example.com ADMIN_PASSWORD='a long password' stet run --watch

1. Open http://127.0.0.1:8081, press **Volunteers**, and sign in with that address and password. You are the librarian.
2. Under **People**, press **Add a volunteer**, and add Kit with no email address. Press **Keyholder** on his row.
3. Under **Roster**, press **Put up the sheet**. If this month has no sessions left, put up next month's.
4. Press **Write in** on the first session's keyholder line, and write in Kit. The session now needs a desk helper.
5. Open the same address in a private window, press **Volunteers** and then **Create an account**, and join as Dee. With no mail settings, the email with her code is printed where the server is running.
6. As the librarian, go back to **People**, and press **Desk helper** on Dee's row.
7. Dee's window now shows the sheet. Press **Sign here to open**, and the session is stamped Open.
8. Press **Notice**. It says when the library next opens, and that week's notice has the session's hours, ready to print.

To look around a fuller roster instead, press **Load the sample village** at step 3. The desk can remove it again.

## Limits that you might meet

- **The list to ring** wrongly says "Nobody else is cleared for this line." once its line is filled. "Can't" sends someone to the bottom of it, so a second press there notes the next person's no, which can't be undone. It doesn't tell two people with one name apart, and nor do the menus. Only the sheet shows that a move would open the library.
- **Changes made elsewhere** can shift a list under the pointer, and removing a session or withdrawing can then take a second press. An old page may say "The library will still open." of a session that has closed. Someone who withdraws isn't told that the helper who stays wants cover.
- **Emails** have no limit, and delays at the mail relay or beyond it can still leave an out-of-date one last. Nobody is emailed when everyone says no to a request, or on behalf of a volunteer who has no address.
- **The desk's check of the paper on the door** compares only open hours, so it misses an old reason for closing. If you print two weeks in a row, it asks about just the second. The printed sheet leaves out a week that's over, unless you unfold it.
- **Removing the sample** can close sessions that real people have signed for, without listing them. It removes an invented person even if you've renamed them, and leaves past invented openings on the notice with no warning.
- **A session keeps its last stamp,** so a keyholder who withdraws or moves at 12.55pm leaves a 10am – 1pm session as "Stayed closed". On a night when the clocks change, "open now" can be an hour out for a session that starts or ends between 1 and 2am.
- **A data file that's cut short** after the server is killed can start without its last changes, and only the log says so.

## What's proved, and what's only tested

`stet prove` proves the following of the server. It trusts Stet's store, time zone data and sign-in, and it doesn't cover what an earlier release saved.

- A session is stamped Open exactly when it has a keyholder and a desk helper and isn't called off. A week's notice lists exactly that week's open sessions, along with those that are called off.
- Nobody is put on a line in a role that they aren't cleared for, or whose lines are full.
- Only a librarian adds, moves or removes someone else's name, apart from a volunteer who takes a line that wants cover. Only a librarian clears people, or changes the timetable or a count of books.
- Signing, withdrawing, moving, asking for cover and taking it are accepted exactly when their rules allow, and change no other line. A withdrawal, or a move that closes the library, needs a true warning from the page.
- Sessions that are going ahead never overlap, and one that has ended never changes.
- Someone with no role gets the same refusal from the sheet, whatever is on it. Another person's phone number makes no difference to a volunteer's sheet, and the notice reads no saved name or number.

Everything that the page shows is only tested, including that it shows a warning before it sends one back. So are accounts, who is emailed, most of what emails say, the desk and its lists, that other replies give nothing away, and races, lost replies and restarts. The notice's fit on one A4 page is tested in Chromium alone, for weeks of up to 14 sessions.

`stet test` runs the tests, and `stet test --scripts` also prints the notice. They need Node and Chromium, and printing needs Python 3.

## Finding your way

NOTES.md has the rules in words, and AGENTS.md says where things are in the code.

The page uses Stet's look, dialogs, menus, toasts and icons, and extra/data_table for the lists of people, of requests and of closed sessions. It leaves out:
- extra/data_table for the roster and the notice. They're documents, which have to keep their order and print as ruled paper, and have nothing to sort, filter or page.
- widgets/combobox for writing someone in. The librarian needs to see everyone's number at once, to ring down the list.
- widgets/tabs for months and weeks, which are links, so that each has an address.

## Putting it online
For a hosting service, run `stet release --verify --target x86_64-linux-gnu` and then `stet deploy docker`, which adds a Dockerfile and out/backup. Ship everything in out/, and give it these settings. `stet doc DEPLOY BACKUPS` has the rest.
- HOST=0.0.0.0 serves other machines, and PORT is 8080 by default. HOSTS lists the names that people call it by, separated by commas, such as notes.example.com or a router's nas.lan or nas.fritz.box. The server refuses any other, apart from an address or a local name such as localhost.
- STET_BEHIND_PROXY=https says that a proxy in front of it handles TLS. With no proxy, as on a local network, set it to `none`. Passwords and cookies then travel unencrypted.
- DATA is the folder that it saves in, which has to be on a disk that lasts. After the first start, set DATA_THERE=1, so that it won't start empty if that disk is missing. Back it up with `out/backup --from FOLDER --to NEW_FOLDER`, and never with cp.
- ADMIN_EMAIL and ADMIN_PASSWORD add a librarian. Use an address that's yours, since its mail can reset the password. If no librarian can sign in, a new address adds another. A librarian can appoint others, and any of them can demote or remove the rest.
- SMTP is the mail relay's HOST:PORT, and SMTP_LOGIN is user:password@HOST if it needs a login. MAIL_FROM is the sender's address, and SITE_URL is where a mail's links lead.
