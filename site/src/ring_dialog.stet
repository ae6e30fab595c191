// The people whom the librarian could ask to fill a line.
import widgets/dialog
import widgets/toasts
import ../../share/duty { Duty }
import ../../share/slot { Slot }
import ../../share/words
import ../../src/ringing { Candidate }

pub view RingDialog(slot: Slot, duty: Duty, on.close) {
  live candidates = Server.ringing.candidates(slot, duty)

  action write_in(candidate: Candidate) {
    skip if running

    has_opened = await Server.ringing.write_in(slot, duty, candidate.id)
    news = if has_opened { "That opens the library." } else { "" }
    toasts.show("{candidate.name} is down for {words.session(slot)}. {news}", kind: :success)
    await on.close()
  }

  <dialog.Dialog aria-label="Find a {duty.noun}" on.close={on.close()}>
    <div class="stack">
      <hgroup>
        <h2>"Find a {duty.noun}"</h2>
        <p>{words.session(slot)}</p>
      </hgroup>
      if @candidates is some(found) {
        if found.is_empty() { <p class="empty">"Nobody else is cleared for this line."</p> }
        <ul class="list">
          for candidate in found {
            <CandidateRow candidate={candidate} on.choose={write_in(candidate)}/>
          }
        </ul>
      }
      <div class="row"><button class="end" on.click={on.close()}>"Close"</button></div>
    </div>
  </dialog.Dialog>
}

view CandidateRow(candidate: Candidate, on.choose) {
  <li>
    <div>
      {candidate.name}
      " "
      <small>"{candidate.sessions_that_month.with_noun("session", "sessions")} that month"</small>
    </div>
    if not candidate.phone.is_blank() {
      <a href="tel:{candidate.phone.replace(" ", "")}">{candidate.phone}</a>
    }
    <button aria-label="Write in {candidate.name}" on.click={on.choose()}>"Write in"</button>
  </li>
}
