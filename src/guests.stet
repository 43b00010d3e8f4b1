// Guests, who walk in with a door code and a name, and have no account.
import server/backend { Session }
import server/members
import ./access
import ./door_code
import ./seat_names
import ./seats
import ./state { database, UserName }

// Signs a visitor in as a guest, if that code and name would give them a seat. Returns false for a
// wrong code.
//
// Each try makes another guest, and nobody can reach one whose reply was lost. So this reserves
// nothing, and the guest then takes their seat by `seats.join`.
export mutation walk_in(edit session: Session, code: Text, name: UserName) -> Bool by anyone {
  safe to repeat

  db = database.state()
  (id, evening) = db.evenings.find(it => it.code, door_code.tidy(code)) else return false
  seats.check_takes_newcomers(evening)
  seat_names.check_free(db, id, name)
  session.response = members.sign_up_as_guest(
    session.request,
    members.allow_guests(),
    database,
    (_, guest) => { backend.signed_in(guest.id) },
  )
  true
}
