# Notes

## Open questions
None.

## Rules that must always hold
**Who sees what**
- The public sees hours, and never a name, a phone number or a count of reserved books.
- Someone who has joined sees no more than the public until the librarian clears them for a role.
- A cleared volunteer sees the roster and its names. Only the librarian sees anyone else's phone
  number or email address.
- The public, and anyone who isn't cleared, see nothing of a request for cover or help.
- Only the person and the librarians can tell who has said no.

**Who does what**
- Only the librarian clears people for roles, sets the timetable and counts the reserved books.
- Clearing someone never puts another person under her next press, and she's always told whom she
  cleared.
- A volunteer writes in, moves and removes only their own name, apart from taking a line as cover.
  The librarian may write in, move or remove any name, and every other rule binds her as it does them.
- Once someone has a role, or a line on any session, past or coming, only a librarian can change
  their name. A librarian can change anyone's, and everyone can change their own phone number.
- Two people may share a name, and the librarian goes by the email address.
- A volunteer asks for cover, cancels that and says no only for themselves. A librarian can for
  anyone, and only a librarian asks for help or cancels that.

**The roster**
- Nobody is down for a role that they aren't cleared for, in any session that's still to end.
- Nobody has two lines in one session.
- A session has one line for a keyholder, two for desk helpers and one for a trainee. If two people
  claim the last line, only one gets it, and the other is told.
- A session is stamped Open exactly when it has a keyholder and a desk helper, and the librarian
  hasn't called it off. A trainee never counts.
- Opening takes two people, even if the keyholder is cleared for the desk too.
- Signing, moving and withdrawing last until a session ends, and its last stamp is the one that's
  kept.
- The notice lists exactly the sessions that are stamped Open, and the next opening is the first of
  those that's still to end.
- The notice never calls a coming day Closed before its month's sheet is up. From today on, such a
  day says "Not arranged yet". Every other day shows its hours or "Closed".
- Whenever the sample is loaded, the public's hours say that they're a sample: for every week, above
  the next opening, and on the printed notice.
- Any week of up to 14 sessions prints on one A4 page, whatever its reasons, and with the sample's
  warning. Nothing is cut off, and hours are at least 16 points.
- A day on the notice never repeats a line of explanation, on paper or on screen.
- A blank line is pointed out exactly when one signature on it would open the library.
- Nobody withdraws without first being told whether that closes the library, and how many reserved
  books are due then. If either has changed by the time they confirm, they're told again.
- Until a session ends, a withdrawal whose warning has stayed true is never refused. If it changed
  while it was open, that may take a second press, even if it has changed back.
- Signing, moving or withdrawing leaves everyone else's lines as they were, even when the librarian
  does it.
- The lines that go with a role are exactly those that the librarian was shown, including any on a
  session that's called off.
- A session ends at its closing time by the branch's clock, and after that it never changes.
- Sessions that are going ahead never overlap.
- A session keeps its names when it's called off, and only one with no names on it can be removed.
  The librarian is first told its count of books, and asked again if that has changed.
- Every volunteer and every name on a line has a contact, even after they've left.

**Moves**
- A move is all or nothing. One that's accepted leaves the name on just the new line, and one that's
  refused changes nothing.
- A move is from the line where the page showed the name, to a blank line of another role that the
  person is cleared for, on a session that's going ahead and still to end. A line that wants cover
  isn't blank.
- Nobody closes the library by a move without first being told so, and how many reserved books are
  due then. Any other move is one press.
- Whoever makes a move is told that it opened the library only if it did.

**Requests**
- A request is only made on a session that's going ahead and still to end. Cover is for a name
  that's on a line, and help is for a keyholder or a desk helper where the session has none.
- A name that wants cover stays on its line, and still counts.
- A volunteer only displaces someone whose request for cover still stands, and then takes exactly
  that line. So does anyone whom the librarian writes in as the cover.
- Taking a line as cover is the one exception to the rules that volunteers remove only their own
  names, and that names change one at a time. Every other rule binds it. If two people take it at
  once, only one gets it, and the other is told.
- Asking, cancelling, saying no and taking over a line never change a stamp, the notice or any other
  line.
- A request for cover ends when that name leaves the line, and one for help when the role has a
  name. Both end when the session is called off, removed or over. An ended request never comes back
  by itself.
- Whoever stays on a session that's going ahead is told when someone else has ended their request
  for cover, if they have an email address.
- A no covers every request on its session, now or later, and doesn't stop a yes. Only getting a
  line on the session, or its removal, wipes it. There's no Undo.

**Emails**
- A slow relay never leaves anyone with an out-of-date last email about a change.

## Other rules that a user would notice
- Every date and time is the branch's own, wherever the reader is. A time on a night when the clocks
  change takes its later reading.
- The librarian types in the counts of books. Nothing is read from a catalogue, and a count doesn't
  move to another session when one closes.
- A sheet can go up for this month or the next twelve. It's ruled from the usual week as that stands
  then, without the sessions that have already ended.
- "Move here" is on a highlighted line whenever a signature there would open the library, even if
  the move wouldn't.
- A move that has come to close the library since the page was drawn is refused, and so is a closing
  one whose count of books has changed. One that no longer closes it just goes through.
- Someone who moves to the desk goes after whoever is there, however early they signed.
- A session's hours can't be edited. The librarian calls it off and adds another.
- "We're open now, until…" runs through any open sessions that follow straight on.
- The notice only says that a week's hours haven't been arranged when all seven of its days say so.
- The reason for calling a session off is public.
- On the desk, the focus stays with its session's button when other rows come or go. If that button
  goes, Enter opens no other session's list.
- The desk checks this week's paper on the door, and any later week's that has gone up early. It
  compares only open hours, so a changed reason doesn't put the paper out of date.
- Each role is cleared separately, so a keyholder isn't a desk helper unless cleared as one too.
- A row in People shows the person's roles and standing as they are now. A new standing, whatever
  caused it, doesn't move, add or remove a row until the librarian changes the search, filter or
  order, or opens People afresh. Turning the page isn't such a change.
- Taking away a role takes its coming lines with it, after the librarian has seen which sessions that
  closes. Someone who has left loses every role and their sign-in, and comes back with no roles.
  They can't be made a librarian until they're back.
- If a new name is refused, a phone number that was sent with it isn't saved either. Someone who has
  lost every role, and is on no line, can change their name again.
- Two people can't share an email address, even while it's only invited. The second is refused, and
  can be added without one.
- Someone who is added without an email address can't sign in, and can't be given a sign-in later.
  They join as a new person.
- We set no limit of our own on emails or on joining.
- Nobody is emailed about their own change. A librarian is emailed whenever someone else closes a
  session.
- An email about a change describes its session as it is when it's sent, even if it has been
  removed. Changes that come before it's sent share that one email, and none is sent once the
  session's hours are over.
- An email that goes out of date while the relay is taking it is dropped if it still can be. Either
  way a true one follows, if one is still due, even when the later change was the reader's own.
- An email about a change to a session that's going ahead tells anyone who is on it whether they have
  a request for cover. Someone whose request is cancelled for them gets that email too. A librarian
  who puts her own session back on is told by the page that she has none.
- A request asks everyone who is cleared for its role and isn't on the session, however far ahead it
  is. Repeating one that stands changes nothing.
- When a request is made, each of them who has an address gets one email of its own, unless they
  made it or have said no. It isn't sent if, by then, they've said no or can't take the line. Someone
  who is only cleared or comes off the session later isn't emailed.
- Cancelling and asking again emails people again, in place of any email that hadn't gone.
- A yes is to one person's line in one role. It's accepted from an old page if they have cancelled
  and then asked again for that same line.
- Saying yes to a request for help is ordinary signing, so it works while a line is free, even if the
  request has ended.
- Cancelling a request that has ended is refused, and so is "I can't" from someone who is no longer
  asked. The librarian can note a no for anyone on a list to ring, even before there's a request.
- The sample can only be loaded before any sheet is up. Removing it lists no sessions first. It
  leaves the sheets, real names, any count that the librarian has saved, and the sessions that are
  over.
- The sample counts as loaded while any of its people is on the list and hasn't left.
