// Signing in and out. Either one ends this browser's session, which may be a guest's only way to
// their seat, so they're warned first. app.stet claims that no other code does either.
import widgets/dialog
import ../../src/account

pub fn sign_out(is_seated_guest: Bool) {
  if await may_end_session(is_seated_guest) { Server.sign_out("/") }
}

// This is only offered to a page that has no session, but it ends any that another tab has begun.
pub fn sign_in(email: Text, password: Text) {
  if await may_end_session(false) { await Server.account.sign_in(email, password) }
}

fn may_end_session(is_seated_guest: Bool) -> Bool {
  if not is_seated_guest and last_arrival() == @known_arrival { return true }
  warning = "You'll need your seat key to get back to your seat. Without it, the seat is lost."
  await dialog.confirm("Sign out?", warning, accept: "Sign out anyway")
}

// ## Other tabs
// A page's calls go on being made as whoever it was loaded for, so the server can't tell it that a
// guest has since sat down in another tab. That tab leaves word on the device instead.

var known_arrival = last_arrival()

fn last_arrival() -> Text? { Storage.get(:device, "guest.arrival") }

pub fn note_guests_arrival() {
  _ = Storage.set(:device, "guest.arrival", "{Clock.now()}")
  @known_arrival = last_arrival()
}
