// What the screens share.
import avatar { Avatar }
import icons { Icon }
import widgets/dialog
import widgets/toasts
import ../../share/direction { plain_name, shown_name }
import ../../src/account
import ../../src/guests
import ./seat_key { KeyReminder, NewKeyDialog }
import ./session { sign_out }
import ./sign_in { SignInAgain }

// Goes around every screen.
pub view Layout(children: view()) {
  <title>"How Far Dare You Taste"</title>
  if Server.session_ended { <SignInAgain/> }

  // An invisible screen keeps its typing and its scroll position.
  <div class.signed-out={Server.session_ended}>children()</div>
  <dialog.ConfirmDialog/>
  <toasts.ToastList/>

  // The last title wins, and the screen's may be private.
  if Server.session_ended { <title>"Sign in again"</title> }
}

// Goes around the screens that a visitor can see, and says what the app is.
pub view Doorway(children: view()) {
  <div class="doorway">
    <aside class="dark">
      <Icon name={icons.wine}/>
      <p class="name">"How far dare you taste?"</p>
      <p>
        "A blind tasting contest. Name the country and play it safe, or go on to the region and the village, and risk what you've earned."
      </p>
    </aside>
    <main class="stack">children()</main>
  </div>
}

// Goes around the screens for someone who is signed in, with an account or as a guest.
pub view Shell(children: view()) in Layout {
  live who = await Server.guests.who()
  live name: Text = match @who {
    :account(name) => name
    :guest(seat) => seat?.name else "You"
  }

  live is_host = await Server.account.is_host()

  task live { await Server.follow_changes() }

  <div class="shell">
    <header>
      <a class="brand" href="/"><Icon name={icons.wine}/>"How Far Dare You Taste"</a>
      <div class="row end tools">
        if @is_host {
          <a class="button ghost" href="/people" aria-label="People">
            <Icon name={icons.users}/>
            <span class="wide-only">"People"</span>
          </a>
        }
        if @who is :guest(some(_)) {
          <a class="button ghost" href="/account" aria-label="Seat key">
            <Icon name={icons.key_round}/>
            <span class="wide-only">"Seat key"</span>
          </a>
        }
        <a class="button ghost" href="/account" aria-label="Your account">
          <Avatar name={plain_name(@name)}/>
          <span class="wide-only own-name">{shown_name(@name)}</span>
        </a>
        <button
          class="ghost"
          aria-label="Sign out"
          on.click={await sign_out(@who is :guest(some(_)))}
        >
          <Icon name={icons.log_out}/>
        </button>
      </div>
    </header>
    <main class="flow">
      if @who is :guest(some(seat)) { <KeyReminder seat={seat}/> }
      children()
    </main>
    <NewKeyDialog/>
  </div>
}

// An input and its label. If what's typed is refused, Stet puts the reason after the label, inside
// the div.
pub view Field(label: Str, ...input) {<div><label>{label} <input .../></label></div>}
