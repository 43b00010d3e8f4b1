// The forms for signing in, which loads the page afresh, at the same address.
import ./layout { Field }
import ./new_account_form { NewAccountForm }
import ./seat_key { UseKeyForm }
import ./session

pub view SignInForm() {
  var is_creating = false

  <div class="card stack sign-in">
    <h1>
      if @is_creating { "A new account" } else { "Have an account?" }
    </h1>
    if @is_creating {
      <NewAccountForm/>
    } else {
      <form on.submit={await session.sign_in(form)}>
        <Field label="Email" name="email" type="email" required autocomplete="username"/>
        <Field
          label="Password"
          name="password"
          type="password"
          required
          autocomplete="current-password"
        />
        <button class="primary">"Sign in"</button>
        // This loads a new page, so that SignInAgain doesn't stay over it.
        <a href="/forgot-password" rel="external">"Forgot your password?"</a>
      </form>
    }
    <button on.click={@is_creating = not @is_creating}>
      if @is_creating { "Back" } else { "Create an account" }
    </button>
  </div>
}

// For a session that ends while a screen is open. The same person signs in with no reload.
pub view SignInAgain() {
  // Escape does nothing, since there's no screen to go back to.
  <dialog aria-label="Sign in again" class="sign-in-again" on.cancel={}>
    <SignInForm/>
    <UseKeyForm/>

    // This follows the form so that it doesn't get the focus, where a typed space would press it.
    <div class="row">
      <p>"Your session has ended."</p>
      <button class="end" on.click={Nav.reload()}>"Continue as a visitor"</button>
    </div>
  </dialog>
}
