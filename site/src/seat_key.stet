// A guest's seat key: getting one, and using it on another phone.
import calls
import router
import widgets/dialog
import widgets/toasts
import ../../src/guests { OwnSeat }
import ../../src/seat_keys
import ./layout { Field }
import ./session

// The server can't show a key twice, and the page doesn't store it.
var new_key: Text? = none

var is_renewing = false

pub fn renew() { @is_renewing = true }

// In an action, the first press after a reload would be refused as a repeat of one whose reply was
// lost, though that one's key was never shown.
task fetch_key {
  run while @is_renewing

  @new_key = await Server.seat_keys.renew() catch error {
    @is_renewing = false
    fail error
  }

  @is_renewing = false
}

// If the server can't be told, the key stays on the screen for another try.
fn note_written(key: Text) {
  if not await Server.seat_keys.note_written(key) {
    toasts.show("That key has since been replaced, so it won't work.", kind: :error)
  }

  @new_key = none
}

pub view NewKeyDialog() {
  key = @new_key else return

  <dialog.AlertDialog aria-label="Your seat key" on.close={@new_key = none}>
    <h2>"Write down your seat key"</h2>
    <p class="seat-key">"{key[..4]} {key[4..8]} {key[8..]}"</p>
    <p>
      "If your battery goes flat, enter it on another phone to return to your seat. Keep it to yourself. It won't be shown again, and nobody can look it up for you."
    </p>
    <footer>
      <button class="primary" on.click={await note_written(key)}>"I've written it down"</button>
    </footer>
  </dialog.AlertDialog>
}

pub view KeyCard() {
  <div class="card stack">
    <h2>"Your seat key"</h2>
    <p class="muted">
      "It returns you to your seat from another phone. Getting a new one ends the old one."
    </p>
    <button on.click={renew()}>"Get a new key"</button>
  </div>
}

// For a guest who has no key that they've written down, unless one is on the screen.
pub view KeyReminder(seat: OwnSeat) {
  if @new_key is not none or (seat.has_key and not seat.is_key_unwritten) { return }
  <div class="alert warning row">
    <span>
      if seat.has_key {
        "You haven't written down your latest seat key, and no earlier one works."
      } else {
        "You have no seat key yet, so only this phone can reach your seat."
      }
    </span>
    <button class="end" disabled={@is_renewing} on.click={renew()}>"Get my key"</button>
  </div>
}

pub view UseKeyForm() {
  var is_open = false

  action use_key(key: Text) {
    skip if running

    id = await Server.seat_keys.use_key(key) catch error {
      if error.code != "already_signed_in" { fail error }
      fail calls.invalid("This phone is already signed in. Reload, and sign out if that isn't you.")
    }

    session.note_guests_arrival()

    // Signing in loads the page afresh, at this address.
    router.replace("/evenings/{id}")
  }

  if not @is_open {
    <button class="link" on.click={@is_open = true}>"I have a seat key"</button>
    return
  }

  <form class="card sign-in" data-never-store="" on.submit={use_key(form)}>
    <Field
      label="Seat key"
      name="key"
      required
      autocomplete="off"
      autocapitalize="characters"
      spellcheck="false"
      autofocus
    />
    <button class="primary">"Return to my seat"</button>
  </form>
}
