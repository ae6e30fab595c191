// Moving a name to another role on its session.
import widgets/dialog
import widgets/toasts
import ../../share/duty { Duty }
import ../../share/words
import ../../src/moving
import ../../src/roster { Signature }

// It's one press, unless it would close the library.
pub fn move(signature: Signature, to: Duty) {
  shown = signature.warning else return
  when = words.session(shown.slot)
  if shown.closes_library {
    is_confirmed = await dialog.confirm(
      "Move {signature.name} to {to.noun} on {when}?",
      detail: "{words.closes_library} {words.for_collection(shown.reserved_books)}",
      accept: "Move and close it",
      is_destructive: true,
    )
    if not is_confirmed { return }
  }

  has_opened = await Server.moving.move(shown, to)
  news = match (signature.is_mine, has_opened) {
    (true, true) => words.thanks_for_opening(shown.slot)
    (true, false) => "Thank you! You're down as {to.noun} on {when}."
    (false, true) => "{signature.name} is down as {to.noun} on {when}. {words.opens_library}"
    (false, false) => "{signature.name} is down as {to.noun} on {when}."
  }

  toasts.show(news, kind: :success)
}
