# Notes

## Open questions
- **May two people have the same name?** They can. Someone who has no role or line yet can take any
  name, even a volunteer's, up to the moment that they're cleared. So the librarian has to go by the
  email address when she clears them. We could warn her when a name is already in use.

## Rules that must always hold
**Who sees what**
- The public sees hours, and never a name, a phone number or a count of reserved books.
- Someone who has joined sees no more than the public until the librarian clears them for a role.
- A cleared volunteer sees the roster and its names. Only the librarian sees anyone else's phone
  number or email address.

**Who does what**
- Only the librarian clears people for roles, sets the timetable and counts the reserved books.
- A volunteer writes in and removes only their own name. The librarian may write in or remove any
  name, and every other rule binds her as it does them.
- Once someone has a role, or a line on any session, past or coming, only a librarian can change
  their name. A librarian can change anyone's, and everyone can change their own phone number.

**The roster**
- Nobody is down for a role that they aren't cleared for, in any session that's still to end.
- Nobody has two lines in one session.
- A session has one line for a keyholder, two for desk helpers and one for a trainee. If two people
  claim the last line, only one gets it, and the other is told.
- A session is stamped Open exactly when it has a keyholder and a desk helper, and the librarian
  hasn't called it off. A trainee never counts.
- Opening takes two people, even if the keyholder is cleared for the desk too.
- Signing and withdrawing last until a session ends, and its last stamp is the one that's kept.
- The notice lists exactly the sessions that are stamped Open, and the next opening is the first of
  those that's still to end.
- The notice never calls a coming day Closed before its month's sheet is up. From today on, such a
  day says "Not arranged yet". Every other day shows its hours or "Closed".
- Whenever the sample is loaded, the public's hours say that they're a sample: for every week, above
  the next opening, and on the printed notice.
- A blank line is pointed out exactly when one signature on it would open the library.
- Nobody withdraws without first being told whether that closes the library, and how many reserved
  books are due then. If either has changed by the time they confirm, they're told again.
- Until a session ends, a withdrawal whose warning is still true is never refused.
- Signing or withdrawing leaves everyone else's lines as they were, even when the librarian does it.
- The lines that go with a role are exactly those that the librarian was shown, including any on a
  session that's called off.
- A session ends at its closing time by the branch's clock, and after that it never changes.
- Sessions that are going ahead never overlap.
- A session keeps its names when it's called off, and only one with no names on it can be removed.
  The librarian is first told its count of books, and asked again if that has changed.
- Every volunteer and every name on a line has a contact, even after they've left.

## Other rules that a user would notice
- Every date and time is the branch's own, wherever the reader is. A time on a night when the clocks
  change takes its later reading.
- The librarian types in the counts of books. Nothing is read from a catalogue, and a count doesn't
  move to another session when one closes.
- A sheet can go up for this month or the next twelve. It's ruled from the usual week as that stands
  then, without the sessions that have already ended.
- A session's hours can't be edited. The librarian calls it off and adds another.
- "We're open now, until…" runs through any open sessions that follow straight on.
- The notice only says that a week's hours haven't been arranged when all seven of its days say so.
- The reason for calling a session off is public.
- The desk checks this week's paper on the door, and any later week's that has gone up early. It
  compares only open hours, so a changed reason doesn't put the paper out of date.
- Each role is cleared separately, so a keyholder isn't a desk helper unless cleared as one too.
- Taking away a role takes its coming lines with it, after the librarian has seen which sessions that
  closes. Someone who has left loses every role and their sign-in, and comes back with no roles.
  They can't be made a librarian until they're back.
- If a new name is refused, a phone number that was sent with it isn't saved either. Someone who has
  lost every role, and is on no line, can change their name again.
- Two people can't share an email address, even while it's only invited. The second is refused, and
  can be added without one.
- Someone who is added without an email address can't sign in, and can't be given a sign-in later.
  They join as a new person.
- We set no limit of our own on emails or on joining.
- Nobody is emailed about their own change. A librarian is emailed whenever someone else closes a
  session.
- An email describes its session as it is when it's sent, even if it has been removed. Changes that
  come before it's sent share that one email, and none is sent once the session's hours are over.
- The sample can only be loaded before any sheet is up. Removing it lists no sessions first. It
  leaves the sheets, real names, any count that the librarian has saved, and the sessions that are
  over.
- The sample counts as loaded while any of its people is on the list and hasn't left.
