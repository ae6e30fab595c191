// The librarian's buttons on a session's row.
import calls
import editing { Draft }
import icons { Icon }
import widgets/dialog
import widgets/menus
import widgets/toasts
import ../../share/words
import ../../src/planning { BookCount }
import ../../src/roster { Row }
import ./layout { Field }
import ./moves
import ./requests

pub view SessionMenu(row: Row) {
  live when = words.session(row.slot)
  live decision = calls.deciding_on(row.reserved_books)
  var is_calling_off = false

  action remove() {
    skip if running

    detail = words.for_collection(row.reserved_books)
    if await dialog.confirm(
      "Remove {@when}?",
      detail: detail,
      accept: "Remove",
      is_destructive: true,
    ) {
      await Server.planning.remove(row.slot, @decision.seen)
    }
  }

  // Calling it off ended any request of her own, and she isn't emailed about her own change.
  fn put_back() {
    await Server.planning.put_back(row.slot)
    if row.signatures.any(it => it.is_mine) {
      toasts.show("{@when} is back on. {words.no_request}", duration: 15s)
    }
  }

  <menus.Menu class="ghost icon small screen-only" aria-label="Change {@when}">
    view label() { <Icon name={icons.ellipsis_vertical}/> }
    for request in row.may_ask key "{request}" {
      <menus.MenuItem on.click={await requests.ask(row.slot, request)}>
        "Ask for {requests.wanted(row, request)}"
      </menus.MenuItem>
    }
    for signature in row.signatures {
      for duty in signature.may_move_to key duty {
        <menus.MenuItem on.click={await moves.move(signature, duty)}>
          "Move {signature.name} to {duty.noun}"
        </menus.MenuItem>
      }
    }
    if row.called_off is none {
      <menus.MenuItem on.click={@is_calling_off = true}>"Call it off"</menus.MenuItem>
    } else {
      <menus.MenuItem on.click={await put_back()}>"Put it back on"</menus.MenuItem>
    }
    if row.signatures.is_empty() {
      <menus.MenuItem on.click={remove()}>"Remove it from the sheet"</menus.MenuItem>
    }
  </menus.Menu>
  if @is_calling_off {
    <CallOffDialog row={row} on.close={@is_calling_off = false}/>
  }
}

view CallOffDialog(row: Row, on.close) {
  <dialog.Dialog aria-label="Call off this session?" on.close={on.close()}>
    <form
      on.submit={
        await Server.planning.call_off(row.slot, form)
        on.close()
      }
    >
      <hgroup><h2>"Call off this session?"</h2><p>{words.session(row.slot)}</p></hgroup>
      <p>{words.for_collection(row.reserved_books)}</p>
      <Field label="Reason" name="reason" required placeholder="Bank holiday"/>
      <p class="muted">"The reason goes on the public notice, so leave names out of it."</p>
      <footer>
        <button class="danger">"Call off"</button>
        <button type="button" on.click={on.close()}>"Cancel"</button>
      </footer>
    </form>
  </dialog.Dialog>
}

pub view BooksButton(row: Row) {
  var is_editing = false

  <button
    class="plain recount"
    aria-label="{row.reserved_books} reserved: {words.session(row.slot)}"
    on.click={@is_editing = true}
  >
    "{row.reserved_books}"
  </button>
  if @is_editing { <BooksDialog row={row} on.close={@is_editing = false}/> }
}

view BooksDialog(row: Row, on.close) {
  var draft = Draft<BookCount>.of(row.reserved_books)

  <dialog.Dialog aria-label="Reserved books" on.close={on.close()}>
    <form
      edits={edit @draft}
      key="{row.slot}"
      on.submit={
        await Server.planning.set_books(row.slot, form)
        on.close()
      }
    >
      <hgroup><h2>"Reserved books"</h2><p>{words.session(row.slot)}</p></hgroup>
      <Field label="Due for collection" type="number" value={edit @draft} required autofocus/>
      <footer>
        <button class="primary">"Save"</button>
        <button type="button" on.click={on.close()}>"Cancel"</button>
      </footer>
    </form>
  </dialog.Dialog>
}
