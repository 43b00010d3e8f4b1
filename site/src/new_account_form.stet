// Creating an account, as a visitor or as a guest. It loads the page afresh, at the same address.
import calls
import ../../share/names { UserName }
import ../../src/account
import ../../src/guests
import ./layout { Field }

// The server first answers by mailing a code. The form is then sent again with that.
pub view NewAccountForm(is_guest: Bool = false) {
  var needs_code = false

  fn send(name: UserName, email: Text, password: Text, code: Text?) {
    if is_guest {
      await Server.guests.create_account(name, email, password, code)
    } else {
      await Server.account.join(name, email, password, code)
    }
  }

  action create(name: UserName, email: Text, password: Text, code: Text?) {
    skip if running

    await send(name, email, password, code) catch error {
      if error.kind is :uncertain and code is not none {
        fail calls.invalid("Your account may have been created. If you can't sign in, try again.")
      }

      fail error
    }

    if code is none { @needs_code = true }
  }

  <form on.submit={create(form)}>
    <Field
      label="Email"
      name="email"
      type="email"
      required
      readonly={@needs_code}
      autocomplete="username"
      autofocus={not is_guest}
    />
    <Field label="Name" name="name" required autocomplete="name"/>
    <Field label="Password" name="password" type="password" required autocomplete="new-password"/>
    <fieldset name="code">
      if @needs_code {
        <p role="status">"We've emailed you a code."</p>
        <Field label="Code" name="code" required autocomplete="one-time-code" autofocus/>
      }
    </fieldset>
    <button class="primary">"Join"</button>
    if is_guest and @needs_code {
      <button type="button" on.click={@needs_code = false}>"Use another address"</button>
    }
  </form>
}
