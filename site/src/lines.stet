// What's on one line of the form: a name, or a blank that may be waiting for one.
import icons { Icon }
import widgets/toasts
import ../../share/duty { Duty }
import ../../share/slot { Slot }
import ../../share/words
import ../../src/roster { Row, Signature }
import ../../src/signing
import ./moves
import ./ring_dialog { RingDialog }
import ./withdraw_dialog { WithdrawDialog }

pub view SignedLine(row: Row, signature: Signature) {
  live is_struck = row.called_off is not none
  var is_asking = false

  if signature.warning is some(warning) {
    <button
      class="plain name"
      class.mine={signature.is_mine}
      class.struck={@is_struck}
      aria-label="Take off {signature.name}, {words.session(row.slot)}"
      on.click={@is_asking = true}
    >
      <span>{signature.name}</span>
      <Icon name={icons.eraser} class="eraser"/>
    </button>
    if @is_asking {
      <WithdrawDialog
        row={row}
        signature={signature}
        warning={warning}
        on.close={@is_asking = false}
      />
    }
  } else {
    <span class="name" class.mine={signature.is_mine} class.struck={@is_struck}>
      {signature.name}
    </span>
  }
}

// The next free line for a role. A volunteer signs it, and the librarian looks for someone to.
// Either can move to it from a line of their own.
pub view BlankLine(row: Row, duty: Duty) {
  live is_deciding = row.deciding_duty == duty
  live mover = row.signatures.first_where(it => it.is_mine and it.may_move_to.has(duty))
  var is_ringing = false

  if row.may_manage and row.called_off is none {
    prompt = if @is_deciding { "Find someone" } else { "Write in" }
    <BlankButton row={row} duty={duty} prompt={prompt} on.click={@is_ringing = true}/>
    if @is_ringing {
      <RingDialog row={row} vacancy={:blank(duty)} on.close={@is_ringing = false}/>
    }
  } else if row.may_sign.has(duty) {
    prompt = if @is_deciding { "Sign here to open" } else { "Sign here" }
    <BlankButton row={row} duty={duty} prompt={prompt} on.click={await sign(row.slot, duty)}/>
  } else if @is_deciding and @mover is none {
    <span class="blank deciding">"One more opens us"</span>
  }
  if @mover is some(mine) {
    " "
    <BlankButton row={row} duty={duty} prompt="Move here" on.click={await moves.move(mine, duty)}/>
  }
}

view BlankButton(row: Row, duty: Duty, prompt: Str, ...button) {
  <button
    class="plain blank"
    class.deciding={row.deciding_duty == duty}
    aria-label="{prompt}: {duty.noun}, {words.session(row.slot)}"
    ...
  >
    {prompt}
  </button>
}

pub fn sign(slot: Slot, duty: Duty) {
  has_opened = await Server.signing.sign(slot, duty)
  thanks = if has_opened { words.thanks_for_opening(slot) } else { words.thanks_for_signing(slot) }
  toasts.show(thanks, kind: :success)
}
