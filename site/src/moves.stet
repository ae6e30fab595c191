// Moving a name to another role on its session.
import widgets/dialog
import widgets/toasts
import ../../share/duty { Duty }
import ../../share/words
import ../../src/moving
import ../../src/roster { Signature }

// It's one press, unless it would close the library.
pub fn move(signature: Signature, to: Duty) {
  shown = signature.warning else return
  when = words.session(shown.slot)
  if shown.closes_library {
    is_confirmed = await dialog.confirm(
      "Move {signature.name} to {to.noun} on {when}?",
      detail: "This will close the library. {words.books_due(shown.reserved_books)} for collection then.",
      accept: "Move and close it",
      is_destructive: true,
    )
    if not is_confirmed { return }
  }

  has_opened = await Server.moving.move(shown, to)
  news = match (signature.is_mine, has_opened) {
    (true, true) => "Thank you! You've opened the library on {when}."
    (true, false) => "Thank you! You're down as {to.noun} on {when}."
    (false, true) => "{signature.name} is down as {to.noun} on {when}. That opens the library."
    (false, false) => "{signature.name} is down as {to.noun} on {when}."
  }

  toasts.show(news, kind: :success)
}
