// Ending a session, which may be a guest's only way to their seat. app.stet claims that nothing
// else does.
import widgets/dialog

const warning = "You'll need your seat key to get back to your seat. Without it, the seat is lost."

pub fn sign_out(is_seated_guest: Bool) {
  if not is_seated_guest or await dialog.confirm("Sign out?", warning, accept: "Sign out anyway") {
    Server.sign_out("/")
  }
}
