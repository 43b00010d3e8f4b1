// A guest's seat key: getting one, and using it on another phone.
import calls
import router
import widgets/dialog
import ../../src/seat_keys
import ./layout { Field }
import ./signing_out

// The server can't show a key twice, and the page doesn't store it.
var new_key: Text? = none

pub action renew() {
  skip if running

  @new_key = await Server.seat_keys.renew()
}

pub view NewKeyDialog() {
  key = @new_key else return

  <dialog.AlertDialog aria-label="Your seat key" on.close={@new_key = none}>
    <h2>"Write down your seat key"</h2>
    <p class="seat-key">"{key[..4]} {key[4..8]} {key[8..]}"</p>
    <p>
      "If your battery goes flat, enter it on another phone to return to your seat. Keep it to yourself. It won't be shown again, and nobody can look it up for you."
    </p>
    <footer>
      <button class="primary" on.click={@new_key = none}>"I've written it down"</button>
    </footer>
  </dialog.AlertDialog>
}

pub view KeyCard() {
  <div class="card stack">
    <h2>"Your seat key"</h2>
    <p class="muted">
      "It returns you to your seat from another phone. Getting a new one ends the old one."
    </p>
    <button on.click={renew()}>"Get a new key"</button>
  </div>
}

// For a guest whose phone went away between their taking a seat and getting its key.
pub view KeyReminder() {
  if renew.running { return }
  <div class="alert warning row">
    <span>"You have no seat key yet, so only this phone can reach your seat."</span>
    <button class="end" on.click={renew()}>"Get my key"</button>
  </div>
}

pub view UseKeyForm() {
  var is_open = false

  action use_key(key: Text) {
    skip if running

    id = await Server.seat_keys.use_key(key) catch error {
      if error.code != "already_signed_in" { fail error }
      fail calls.invalid("This phone is already signed in. Reload, and sign out if that isn't you.")
    }

    signing_out.note_guests_arrival()

    // Signing in loads the page afresh, at this address.
    router.replace("/evenings/{id}")
  }

  if not @is_open {
    <button class="link" on.click={@is_open = true}>"I have a seat key"</button>
    return
  }

  <form class="card sign-in" data-never-store="" on.submit={use_key(form)}>
    <Field
      label="Seat key"
      name="key"
      required
      autocomplete="off"
      autocapitalize="characters"
      spellcheck="false"
      autofocus
    />
    <button class="primary">"Return to my seat"</button>
  </form>
}
