// Creating an account, for a visitor or for a guest.
//
// The page calls twice: the first call mails a code, and the second brings it. Without that, a
// stranger could take someone's address, and be made a host by an admin who goes by it.
import calls
import server/backend { Password, Session, User }
import server/email_codes
import server/members
import ../share/names { UserName }
import ./access
import ./account_mail
import ./state { database, State }

// This goes for an invitation too.
pub fn check_can_create(name: UserName) {
  names.check_new_user_name(name)
  account_mail.check_can_send()
}

pub fn for_visitor(
  edit session: Session,
  name: UserName,
  email: Text,
  password: Password,
  code: Text?,
) {
  check_can_create(name)
  backend.sign_up_with_code(edit session, email, password, code, database, (draft, user) => {
    draft.state.names.insert(user.id, name)
  })
}

// Makes the guest's own user an account, so that they keep their seat. Only someone who has the
// mailed code can learn that an address is taken.
pub fn for_guest(
  edit session: Session,
  user: User,
  name: UserName,
  email: Text,
  password: Password,
  code: Text?,
) {
  access.check_is_guest(database.state(), user)
  check_can_create(name)
  typed = code else return email_codes.request(session.request, email, database)
  if not email_codes.is_valid(email, typed, database) {
    fail calls.invalid("That code is wrong or has expired.", field: "code")
  }

  (caller, login) = (user.http_caller(), members.Login(email, password))
  session.response = members.upgrade_guest(session.request, caller, login, database, (draft, _) => {
    email_codes.confirm(edit draft.tx, user.owner(), typed, database)
    stay_on(edit draft.state, draft.tx.user_id, name)
    backend.signed_in(user.id)
  }) catch failure {
    if failure.server_kind() is not :name_taken { fail failure }
    fail calls.invalid(taken_message, field: "email")
  }
}

const taken_message =
  "That address already has an account or an invitation, so you're still a guest."

pub fn stay_on(edit db: State, user_id: Text, name: UserName) {
  // No seat, seat's name or guess changes, and each seat is still the same user's.
  claim identical(db, State { ..old db, names: db.names, guest_seats: db.guest_seats })
  claim every key: (Text, Text) {
    db.guest_seats.row(key)?.taster_id == (old db).guest_seats.row(key)?.taster_id
  }

  // They have an account, so no key moves their seat.
  claim db.has_account(user_id)

  db.names.insert(user_id, name)
  id = db.guest_evening(user_id) else return
  _ = db.guest_seats.update((id, user_id), seat => { seat.key_hash = none })
}
