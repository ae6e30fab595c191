// The people whom the librarian could ask to fill a line, or to take one over.
import widgets/dialog
import widgets/toasts
import ../../share/slot { Slot }
import ../../share/vacancy { Vacancy }
import ../../share/words
import ../../src/ringing { Candidate }
import ../../src/roster { Row }
import ./requests

pub view RingDialog(row: Row, vacancy: Vacancy, on.close) {
  live candidates = Server.ringing.candidates(row.slot, vacancy)
  live title = match vacancy {
    :blank(duty) => "Find a {duty.noun}"
    :cover(request) => "Find {requests.wanted(row, request)}"
  }

  action write_in(candidate: Candidate) {
    skip if running

    slot = row.slot
    var news = ""
    match vacancy {
      :cover(request) => await Server.ringing.write_in_cover(slot, request, candidate.id)
      :blank(duty) => if await Server.ringing.write_in(slot, duty, candidate.id) {
        news = words.opens_library
      }
    }

    toasts.show("{candidate.name} is down for {words.session(slot)}. {news}", kind: :success)
    await on.close()
  }

  <dialog.Dialog style.width="36rem" aria-label={@title} on.close={on.close()}>
    <div class="stack">
      <hgroup>
        <h2>{@title}</h2>
        <p>{words.session(row.slot)}</p>
      </hgroup>
      if @candidates is some(found) {
        if found.is_empty() { <p class="empty">"Nobody else is cleared for this line."</p> }
        <ul class="list">
          for candidate in found {
            <CandidateRow slot={row.slot} candidate={candidate} on.choose={write_in(candidate)}/>
          }
        </ul>
      }
      <div class="row">
        if row.may_ask.first_where(it => Vacancy.of(it) == vacancy) is some(request) {
          <button on.click={await requests.ask(row.slot, request)}>"Ask them all"</button>
        } else if row.requests.any(it => Vacancy.of(it) == vacancy) {
          <span class="muted">"The roster is asking them too."</span>
        }
        <button class="end" on.click={on.close()}>"Close"</button>
      </div>
    </div>
  </dialog.Dialog>
}

view CandidateRow(slot: Slot, candidate: Candidate, on.choose) {
  <li class="candidate">
    <div>
      {candidate.name}
      " "
      if candidate.has_said_no { <span class="badge warning">"Said no"</span> " " }
      <small>"{candidate.sessions_that_month.with_noun("session", "sessions")} that month"</small>
    </div>
    if not candidate.phone.is_blank() {
      <a href="tel:{candidate.phone.replace(" ", "")}">{candidate.phone}</a>
    }
    <span class="row end">
      if not candidate.has_said_no {
        <button
          class="ghost"
          aria-label="Note that {candidate.name} can't"
          on.click={await Server.ringing.note_no(slot, candidate.id)}
        >
          "Can't"
        </button>
      }
      <button aria-label="Write in {candidate.name}" on.click={on.choose()}>"Write in"</button>
    </span>
  </li>
}
