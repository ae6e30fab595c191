# Notes

## Open questions
- **May the librarian write a name in for someone?** The brief only has volunteers signing for
  themselves. We let her, since some will say yes on the phone and some have no email. She can take
  any name off too. Every other rule binds her as it does them.
- **Is a keyholder who is trained for the desk enough alone?** We say no. People take one role in a
  session, so opening takes two people.
- **How late may someone sign or withdraw?** Until the session ends, so that the notice stays true
  when a keyholder is taken ill at ten past ten.

## Rules that must always hold
**Who sees what**
- The public sees hours, and never a name, a phone number or a count of reserved books.
- Someone who has joined sees no more than the public until the librarian clears them for a role.
- A cleared volunteer sees the roster and its names. Only the librarian sees anyone else's phone
  number or email address.

**Who does what**
- Only the librarian clears people for roles, sets the timetable and counts the reserved books.
- A volunteer writes in and removes only their own name.

**The roster**
- Nobody is down for a role that they aren't cleared for, in any session that's still to end.
- Nobody has two lines in one session.
- A session has one line for a keyholder, two for desk helpers and one for a trainee. If two people
  claim the last line, only one gets it, and the other is told.
- A session is stamped Open exactly when it has a keyholder and a desk helper, and the librarian
  hasn't called it off. A trainee never counts.
- The notice lists exactly the sessions that are stamped Open.
- A blank line is pointed out exactly when one signature on it would open the library.
- Nobody withdraws without first being told whether that closes the library, and how many reserved
  books are due then. If either has changed by the time they confirm, they're told again.
- A session that has ended never changes.
