# Reviews

## 9 January 2027, after moves were added (202a1d5)

**Tried on the built server,** with a stand-in mail relay: strangers and forged warnings, a repeated
move across a kill and restart, 60 four-way races for one line, slow and refused mail, a restart with
mail waiting, odd names and addresses, invitations that meet joining or leaving, and 13 months of
sheets with 205 volunteers. **Tried in scenes:** double presses, a session that changes under an open
dialog, a page left open past closing time, the calendar's two ends, a phone, printing and the
sample. The notice always agreed with the roster, nothing leaked or panicked, and the slowest call
that I timed took 13 ms. I found two small bugs, and neither is in moving itself.

### Bugs
1. **An out-of-date email can arrive after the true one, and nothing corrects it.**
   - Input: Kit is the keyholder and Eve is at the desk. The relay takes 20 seconds to answer RCPT for
     the next email to Eve, and is quick otherwise. The librarian takes Eve's name off, and writes it
     back in 10 seconds later.
   - Right answer: Eve's last email says that the library will open and that she's down as desk
     helper. NOTES.md says that an email describes its session as it is when it's sent, and that
     changes before then share it.
   - What it did: that email reached the relay at 10 seconds. At 20 seconds came "As things stand, the
     library won't open. Your name isn't on it.", and no more. If Eve believes it and stays at home,
     Kit is alone in a session that's stamped Open. It works the other way too: Kit signed and
     withdrew 4 seconds later, and Eve's last email said "The library will open." of a closed session.
     The Date headers are in the right order, so only an inbox that goes by arrival shows it last.
2. **The list to ring says that nobody is cleared, when its line has just been filled.**
   - Input: Eve is alone at Tuesday's desk, and Kit, Ada and Dee are keyholders. On her desk, the
     librarian presses "Find a keyholder". While that list is open, Ada signs the line.
   - Right answer: it says that the line is filled, or closes. Kit and Dee are still cleared, and
     the session is now Open.
   - What it did: it said "Nobody else is cleared for this line.", which reads as if the session can't
     open. It still offered "Ask them all", which was then refused. The test at src/desk.tests:156
     expects that sentence.

### For the owner to decide
I saw each of these. They follow the rules as written, but could hurt someone.
- **Nobody is pointed to a move that would open the library.** Dee and Eve are at the desk, and Dee is
  the only keyholder. The librarian's desk says "Nobody to ask" and "Nobody else is cleared for this
  line", and Dee's My sessions says that nothing is waiting on her. Only the sheet offers the move.
- **Someone can lose their request for cover without being told.** If the librarian moves Dee, who
  has asked for cover, the request ends. The session is then Open on the key of someone who can't
  come, and her email doesn't mention the request. If the librarian cancels one, nobody is emailed.
- **Two people with one name can't be told apart where it matters.** The librarian is meant to go by
  the email address, but her list to ring has none, and the menu said "Move Ann Smith to keyholder"
  twice.
- **A move at 12.55pm records a 10am – 1pm session as "Stayed closed"** for good, if it was the
  keyholder's. README.md says this of withdrawing.
- **Removing the sample** closed a session that Kit had signed for, with no list first, and left the
  week's past invented openings on the public notice with no warning. It also deleted one of its
  people whom the librarian had renamed as a real volunteer.
- **The printed sheet leaves out the sessions of a week that's over,** unless it's unfolded first.
- **The desk says that the paper on the door "agrees with the roster"** when its reason for closing
  has changed.
- **Emails have no limit.** A keyholder who withdrew and signed ten times caused 30. When one with 365
  lines left, the helper who shared them got 365.
- **A no that the librarian notes for the wrong person** keeps that session's requests from being
  emailed to them. The last ticket settled that there's no Undo.
- **At 2.15am on 28 March** the public was told "We're open now, until 1.30am.", for a session that
  ends in the hour that the clocks skip.

## 9 January 2027, a second look (4a8f758)

**Tried on the built server, and in Chromium:** lists that shift under the pointer or the focus, real
A4 pages in light and dark, a shared computer, a sign-in that ends under an open form, 40 races of two
librarians demoting each other, a changed ADMIN_EMAIL, an upgrade from ed290a1's data, two servers on
one folder, and data that's linked, missing or cut short. **Tried in scenes:** two edits of one count,
withdrawing offline, expired codes and invitations, midnight, printing several weeks, and who is left
untold. The notice always agreed with the roster. I found four bugs, all in the page. Only the first
saves anything wrong.

### Bugs
1. **Clearing a newcomer for two roles can give the second to someone else, unseen.**
   - Input: Ann and Bob are waiting. Under People, the librarian filters Standing to "Waiting". She
     presses Ann's "Desk helper", and 0.7 seconds later the spot beside it where Ann's "Keyholder" was.
   - Right answer: Ann gets both roles, or at least the librarian is told whom she has cleared. Anyone
     can join, and clearing is all that keeps a stranger from the roster.
   - What it did: Ann's row went at the first press, and Bob's took its place. Bob became a keyholder,
     and could read the sheet. His row then went too, and the page said only "No results".
2. **The desk's "Find a keyholder" turns into another session's button.**
   - Input: under "Closed, as things stand", the focus is on "Find a keyholder" for Wednesday
     13 January. Eve's signature opens a Tuesday session. Three seconds later the librarian presses Enter.
   - Right answer: Wednesday's list to ring, since she hasn't moved the focus.
   - What it did: it opened Thursday's. So did a click 0.15 seconds after such a change. Only the date
     under the list's title warns her before she writes someone in for the wrong day.
3. **A confirmation that's true is refused as out of date.**
   - Input: the librarian has the sheet open. In another tab, a blank session's count goes from 0 to 7.
     Ten minutes later she chooses "Remove it from the sheet", is told of 7 books, and confirms.
   - Right answer: it's removed. NOTES.md has her asked again if the count that she was told has changed.
   - What it did: "That wasn't saved, because this has changed since you opened it." A second try worked.
     Dee's withdrawal got the same refusal when Eve had signed and withdrawn while it was open, though
     NOTES.md says that one "whose warning is still true is never refused".
4. **The notice for the door runs onto a second page.**
   - Input: all seven usual sessions of a week are Open. Call off Monday's, Wednesday's and Thursday's
     for "Boiler repairs", and print on A4 from Chromium. With two called off it fits. Other fonts may
     move that edge.
   - Right answer: one page, since SPEC.md has it "ready to print for the door".
   - What it did: "hours may change", the address and "Correct on…" were alone on page 2, with the border
     through the first. A week that's all called off does the same, and gives Tuesday's reason twice.

### For the owner to decide
I saw each of these too.
- **Calling a session off and putting it back loses a request for cover.** Kit had said that he couldn't
  come. The session was Open on his key again, and his email didn't say that the request had ended.
- **A desk helper can unknowingly leave a session to someone who can't come.** Dee wanted cover. Eve's My
  sessions didn't show that, and told her "The library will still open." Her withdrawal emailed nobody.
- **Nobody is emailed when everyone who was emailed a request says no.** Neither Kit nor the librarian
  was, and the next morning the public was told that the library was open.
- **Nobody is emailed on behalf of a volunteer who has no address.** Eve's signature opened a session on
  Cal's key, and no mail went, even to the librarian, who would have to ring him.
- **Printing two weeks in a row asks about just the second,** and the question names no week. If the first
  is a later week than this one, the desk then never mentions its paper.
- **An old page said "The library will still open." of a session that had closed,** and the withdrawal
  was accepted, since it closed nothing.
- **A data file that's cut short after a kill can start without its last changes,** with only a line in
  the log. One that lacks anything saved before the last clean stop is refused. That's Stet's store.
