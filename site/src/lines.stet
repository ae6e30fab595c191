// What's on one line of the form: a name, or a blank that may be waiting for one.
import widgets/toasts
import ../../share/duty { Duty }
import ../../share/slot { Slot }
import ../../share/words
import ../../src/roster { Row, Signature }
import ../../src/signing

pub view SignedLine(row: Row, signature: Signature) {
  <span class="name" class.mine={signature.is_mine} class.struck={row.called_off is not none}>
    {signature.name}
  </span>
}

// The next free line for a role.
pub view BlankLine(row: Row, duty: Duty) {
  live is_deciding = row.deciding_duty == duty
  live prompt = if @is_deciding { "Sign here to open" } else { "Sign here" }

  if row.may_sign.has(duty) {
    <button
      class="plain blank"
      class.deciding={@is_deciding}
      aria-label="{@prompt}: {duty.noun}, {words.session(row.slot)}"
      on.click={await sign(row.slot, duty)}
    >
      {@prompt}
    </button>
  } else if @is_deciding {
    <span class="blank deciding">"One more opens us"</span>
  }
}

pub fn sign(slot: Slot, duty: Duty) {
  has_opened = await Server.signing.sign(slot, duty)
  news = if has_opened { "You've opened the library on" } else { "You're down for" }
  toasts.show("Thank you! {news} {words.session(slot)}.", kind: :success)
}
