// Says what will happen if a name comes off, and asks whether to go ahead.
import calls
import icons { Icon }
import widgets/dialog
import widgets/toasts
import ../../share/words
import ../../src/roster { Row, Signature }
import ../../src/withdrawing { Warning }
import ./requests

pub view WithdrawDialog(row: Row, signature: Signature, warning: Warning, on.close) {
  live decision = calls.deciding_on(warning)
  live title = if signature.is_mine { "Take your name off?" } else { "Take {signature.name} off?" }
  live cover = requests.cover_for(signature)

  <dialog.AlertDialog aria-label={@title} on.close={on.close()}>
    <form
      on.submit={
        await Server.withdrawing.withdraw(@decision.seen)
        toasts.show("The name is off {words.session(warning.slot)}.")
      }
    >
      <hgroup>
        <h2>{@title}</h2>
        <p>"{warning.duty.title} on {words.session(warning.slot)}"</p>
      </hgroup>
      <div class="alert consequence" class.danger={warning.closes_library} role="status">
        <Icon name={if warning.closes_library { icons.door_closed_locked } else { icons.info }}/>
        <div>
          <p><b>{outcome(warning.closes_library, row.is_open)}</b></p>
          <p>{words.for_collection(warning.reserved_books)}</p>
        </div>
      </div>
      if row.requests.has(@cover) {
        <p>"Cover has been asked for, and nobody has taken the line yet."</p>
      } else if row.may_ask.has(@cover) {
        <p>
          "Or keep the name on until someone else takes the line. "
          <button
            type="button"
            class="link"
            on.click={
              await requests.ask(row.slot, @cover)
              on.close()
            }
          >
            "Ask for cover instead"
          </button>
        </p>
      }
      <footer>
        <button class={if warning.closes_library { "danger" } else { "primary" }}>
          if warning.closes_library { "Withdraw and close it" } else { "Withdraw" }
        </button>
        <button type="button" autofocus on.click={on.close()}>"Keep the name on"</button>
      </footer>
    </form>
  </dialog.AlertDialog>
}

table outcome(closes_library: Bool, is_open: Bool) -> Str {
  true  | _     => words.closes_library
  false | true  => "The library will still open."
  false | false => "The library isn't down to open, so this closes nothing."
}
