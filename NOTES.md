# Notes

## Open questions
None.

## Rules that must always hold
**Who sees what**
- The public sees hours, and never a name, a phone number, a count of reserved books or a request.
  Someone who has joined sees no more until the librarian clears them for a role.
- A cleared volunteer sees the roster and its names. A phone number, an email address and a no are
  only for that person and the librarians.

**Who does what**
- Only the librarian clears people for roles, sets the timetable, counts the reserved books, and asks
  for help or cancels that.
- A volunteer signs, moves, withdraws, asks for cover, cancels and says no only for themselves, apart
  from taking a line as cover. The librarian may do those for anyone, without their say, and every
  other rule binds her as it does them.
- While someone has a role, or a line on any session, past or coming, only a librarian can change
  their name. Everyone can change their own phone number.
- Clearing someone never puts another person under the librarian's next press, and she's always told
  whom she cleared.

**Lines**
- A session has one line for a keyholder, two for desk helpers and one for a trainee, and nobody has
  two of them. If two people claim the last line, or the same cover, only one gets it, and the other
  is told.
- Nobody is down for a role that they aren't cleared for, in any session that's still to end.
- Signing, moving or withdrawing leaves everyone else's lines as they were.
- A move is all or nothing. It goes from the line where the page showed the name to a blank line of
  another role, on a session that's going ahead. A line that wants cover isn't blank.
- Every volunteer and every name on a line has a contact, even after they've left.

**Sessions**
- A session is stamped Open exactly when it has a keyholder and a desk helper, who are two people,
  and isn't called off. A trainee never counts.
- A blank line is pointed out exactly when one signature on it would open the library. Whoever moves
  is told that they opened it only if they did.
- People can sign, move and withdraw until a session's closing time by the branch's clock. After
  that it never changes.
- Sessions that are going ahead never overlap.
- A session keeps its names when it's called off, and only one with no names can be removed.

**Warnings**
- Nothing below is done until the person has been told what it will do. If that's no longer true
  when they confirm, they're told again.
  - Withdrawing tells them whether it closes the library, and how many reserved books are due.
  - So does a move that closes it, though one that has stopped closing it just goes through. Any
    other move is one press.
  - Taking a role away lists exactly the lines that go with it, even on sessions that are called
    off, and which sessions that closes.
  - Removing a session gives its count of books.
- Until a session ends, a withdrawal whose warning has stayed true throughout is never refused.

**Requests**
- A request is only made on a session that's going ahead and still to end. Cover is for a name
  that's on a line, and help is for a keyholder or a desk helper where the session has none.
- A name that wants cover stays on its line, and still counts. Cover takes exactly that line, and
  only while the request stands.
- Asking, cancelling, saying no and taking over a line never change a stamp, the notice or any other
  line.
- A request for cover ends when that name leaves the line, and one for help when the role has a
  name. Both end when the session is called off, removed or over, and never come back by themselves.
- Whoever stays on a session that's going ahead is told when someone else has ended their request
  for cover, if they have an email address.
- A no covers every request on its session, now or later, and doesn't stop a yes. Only getting a
  line on the session, or its removal, wipes it.

**The notice**
- The notice lists exactly the sessions that are stamped Open, and the next opening is the first of
  those that's still to end.
- From today on, a day whose month has no sheet says "Not arranged yet". Every other day shows its
  hours or "Closed", and never repeats a line of explanation.
- Whenever the sample is loaded, the public's hours say that they're a sample: for every week, above
  the next opening, and on paper.
- Any week of up to 14 sessions, counting those that are called off, prints on one A4 page inside
  half-inch margins. Nothing is cut off, hours are at least 16 points, and a long reason is smaller.

**Emails**
- A slow relay never leaves anyone with an out-of-date last email about a change. The exception is
  one that the relay has all of, and only accepts after the server has stopped or waited ten minutes.

## Other rules that a user would notice
**The sheet**
- Every date and time is the branch's own, wherever the reader is. A time on a night when the clocks
  change takes its later reading.
- A sheet can go up for this month or the next twelve. It's ruled from the usual week as that stands
  then, without the sessions that have already ended.
- A session's hours can't be edited. The librarian calls it off, with a public reason of up to 60
  characters, and adds another.
- The librarian types in each count of books, which stays with its session if that closes.
- "Move here" is on a highlighted line whenever a signature there would open the library, even if
  the move wouldn't. Someone who moves to the desk goes after whoever is there.
- The sample can only be loaded before any sheet is up, and counts as loaded while any of its people
  is on the list and hasn't left. Removing it leaves the sheets, real names, any count that the
  librarian has saved, and the sessions that are over.

**The notice and the desk**
- "We're open now, until…" runs through any open sessions that follow straight on.
- The notice only says that a week's hours haven't been arranged when all seven of its days say so.
- The desk covers two weeks. It checks this week's paper on the door, and any later week's that has
  gone up early.
- On the desk, the focus stays with its session's button when other rows come or go. If that button
  goes, Enter opens no other session's list.

**People**
- Each role is cleared separately, so a keyholder isn't a desk helper unless cleared as one too.
- A row in People shows the person as they are now. A new standing doesn't move, add or remove a row
  until the librarian changes the search, filter or order, or opens People afresh. Turning the page
  isn't such a change.
- Someone who has left loses every role and their sign-in, and comes back with no roles. They can't
  be made a librarian until they're back. Only the sample's people are ever deleted.
- If a new name is refused, a phone number that was sent with it isn't saved either.
- Two people may share a name, but not an email address, even one that's only invited.
- Someone who is added without an email address can't be given a sign-in later. They join as a new
  person.

**Requests**
- A request asks everyone who is cleared for its role and isn't on the session, however far ahead it
  is. Repeating one that stands changes nothing.
- A yes to cover is to one person's line in one role, and is accepted from an old page if they have
  cancelled and then asked again. A yes to help is ordinary signing, so it works while a line is
  free, even if the request has ended.
- Cancelling a request that has ended is refused, and so is "I can't" from someone who is no longer
  asked. The librarian can note a no for anyone on a list to ring, even before there's a request.

**Emails**
- Nobody is emailed about their own change or request. A librarian who puts her own session back on
  is told by the page that she has no request for cover.
- Someone is emailed when another person changes their line or their session's stamp, or ends their
  request for cover. A librarian is emailed whenever someone else closes a session.
- That email describes the session as it is when it's sent, even if it has been removed, so earlier
  changes share it. It tells anyone who is expected whether they have a request for cover. None is
  sent once the session's hours are over.
- A request is emailed once, when it's made, to those whom it asks then. It isn't sent to anyone who
  has said no or can't take the line by the time that it goes. Cancelling and asking again emails
  them again, in place of any email that hadn't gone.
- An email that goes out of date while the relay is taking it is dropped if it still can be. Either
  way a true one follows, if one is still due, even when the later change was the reader's own.
