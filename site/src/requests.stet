// Asking for cover or for help, and how a request shows on its line.
import widgets/toasts
import ../../share/request { Request }
import ../../share/slot { Slot }
import ../../share/vacancy { Vacancy }
import ../../share/words
import ../../src/asking
import ../../src/covering
import ../../src/roster { Row, Signature }
import ./ring_dialog { RingDialog }

pub fn cover_for(signature: Signature) -> Request {
  Request { duty: signature.duty, cover_for: signature.person_id }
}

// The name on the line that this would cover, or none if it's for help.
pub fn name_in(row: Row, request: Request) -> Text? {
  row.signatures.first_where(signature => cover_for(signature) == request)?.name
}

// Gives "cover for Kit" or "a keyholder".
pub fn wanted(row: Row, request: Request) -> Text {
  name_in(row, request).map(name => "cover for {name}") else "a {request.duty.noun}"
}

pub fn ask(slot: Slot, request: Request) {
  await Server.asking.ask(slot, request)
  toasts.show(match request.cover_for {
    some(_) => "Cover is wanted for {words.session(slot)}. The name stays until someone takes it."
    none => words.help_wanted(request.duty, slot)
  })
}

pub fn take_over(slot: Slot, request: Request) {
  await Server.covering.take_over(slot, request)
  toasts.show(words.thanks_for_signing(slot), kind: :success)
}

// The mark on a line whose request stands. People are offered cover here for just their own line,
// or the librarian's sheet would have an offer under every name.
pub view RequestNote(row: Row, request: Request, is_mine: Bool = false) {
  if row.requests.has(request) {
    <div class="request">
      <b class="wanted">
        if request.cover_for is none { "Help wanted" } else { "Cover wanted" }
      </b>
      if request.cover_for is not none and row.asked_of_me.has(request) {
        " "
        <button
          class="link screen-only"
          aria-label="Take the line as {wanted(row, request)}, {words.session(row.slot)}"
          on.click={await take_over(row.slot, request)}
        >
          "Take the line"
        </button>
      }
      if row.may_manage and request.cover_for is not none {
        " " <FindButton row={row} request={request}/>
      }
      if row.may_cancel.has(request) { " " <CancelButton row={row} request={request}/> }
    </div>
  } else if is_mine and row.may_ask.has(request) {
    <div class="request">
      <button
        class="link screen-only"
        aria-label="Ask for cover, {words.session(row.slot)}"
        on.click={await ask(row.slot, request)}
      >
        "Ask for cover"
      </button>
    </div>
  }
}

pub view FindButton(row: Row, request: Request) {
  var is_ringing = false

  <button
    class="link screen-only"
    aria-label="Find {wanted(row, request)}, {words.session(row.slot)}"
    on.click={@is_ringing = true}
  >
    "Find someone"
  </button>
  if @is_ringing {
    <RingDialog row={row} vacancy={Vacancy.of(request)} on.close={@is_ringing = false}/>
  }
}

pub view CancelButton(row: Row, request: Request) {
  <button
    class="link screen-only"
    aria-label="Cancel asking for {wanted(row, request)}, {words.session(row.slot)}"
    on.click={await Server.asking.cancel(row.slot, request)}
  >
    "Cancel"
  </button>
}
