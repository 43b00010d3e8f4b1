// Walking in as a guest, from the front page to their first seat key. The steps are below, in
// order:
// 1. WalkInForm has the server sign the visitor in as a guest, which loads the page afresh.
// 2. The home screen's TakeSeatForm calls `resume`, to get back what they typed.
// 3. It passes that to `sit_down`, which takes their seat and asks for their key.
//
// A guest who is left with no seat, as when their name has just been taken, does the last step
// again from TakeSeatForm. src/door.stet is the server's side.
import calls
import router
import ../../share/names { UserName }
import ../../src/guests { OwnSeat, Who }
import ./layout { Field }
import ./seat_key
import ./session

pub const wrong_code_message = "No evening has that code. Check it with your host."

// What a visitor has typed at the door.
pub data Knock { code: Text, name: UserName }

// ## Being signed in

pub view WalkInForm() {
  action walk_in(code: Text, name: UserName) {
    skip if running

    keep(Knock { code, name })
    is_right = await Server.guests.walk_in(code, name) catch error {
      // An earlier try got through, or another tab has signed in.
      if error.code == "already_signed_in" { return Nav.reload() }
      if error.kind is not :uncertain { keep(none) }

      // Signing in loads this address afresh, so the code will be waiting for them.
      if error.code == "accounts_only" { router.replace("/?code={code}") }
      fail error
    }

    if not is_right {
      keep(none)
      fail calls.invalid(wrong_code_message, field: "code")
    }
  }

  <div class="card stack sign-in">
    <h1>"Tasting tonight?"</h1>
    // allow(unchecked-edit): The code comes from a link, and no saved value is replaced.
    <form on.submit={walk_in(form)}>
      <Field
        label="Door code"
        name="code"
        value={router.query("code") else ""}
        required
        autocomplete="off"
        autocapitalize="characters"
      />
      <Field label="Your name" name="name" required autocomplete="given-name"/>
      <button class="primary">"Walk in"</button>
    </form>
    <p class="muted">"You don't need an account."</p>
  </div>
}

// ## Across the reload

// If the browser allows no storage, TakeSeatForm asks for these again.
fn keep(knock: Knock?) {
  _ = Storage.set(:tab, "knock.code", knock?.code)
  _ = Storage.set(:tab, "knock.name", knock?.name)
}

// Returns what was kept, just once, and only for a guest who has yet to sit down.
pub fn resume(who: Who) -> Knock? {
  code = try Storage.get(:tab, "knock.code")
  name = try UserName.of(try Storage.get(:tab, "knock.name"))
  keep(none)
  if who is :guest(none) { Knock { code, name } } else { none }
}

// ## Sitting down

// Returns the evening's id, or none for a wrong code. `seat` is any that the guest already has.
pub fn sit_down(seat: OwnSeat?, code: Text, name: UserName?) -> Text? {
  needs_key = seat?.has_key != true

  // Their other tabs are told first, as the reply may be lost.
  if seat is none { session.note_guests_arrival() }
  id = try await Server.guests.take_seat(code, name)
  if needs_key { seat_key.renew() }
  id
}
