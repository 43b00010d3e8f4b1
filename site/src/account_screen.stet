// A user's own account.
import editing { Draft }
import widgets/toasts
import ../../share/names { UserName }
import ../../src/account
import ../../src/guests
import ./layout { Field, Shell }
import ./name_fields { show_user_name }
import ./new_account_form { NewAccountForm }
import ./seat_key { KeyCard }

view AccountScreen() at "/account" in Shell {
  live who = await Server.guests.who()

  <title>"Your account"</title>
  <h1>"Your account"</h1>
  <div class="columns">
    match @who {
      :account(name) => {
        <NameForm name={name}/>
        <PasswordForm/>
      }
      :guest(seat) => {
        if seat is not none { <KeyCard/> }
        <StayOnCard/>
      }
    }
  </div>
}

view StayOnCard() {
  <div class="card stack">
    <h2>"Create an account"</h2>
    <p class="muted">
      "You'll keep your seat, its name and your guesses, and can go to other evenings. Your password will take the place of your seat key."
    </p>
    <NewAccountForm is_guest/>
  </div>
}

view NameForm(name: UserName) {
  var draft = Draft.of(name).preset((edit field) => show_user_name(edit field, name))

  <form
    class="card"
    edits={edit @draft}
    key={1}
    on.submit={
      await Server.account.rename(form)
      toasts.show("Your name has been changed.", kind: :success)
    }
  >
    <Field label="Name" value={edit @draft} required autocomplete="name"/>
    <p class="muted">
      "Each new seat starts with this name. The seats that you already have keep theirs."
    </p>
    <footer><button>"Save name"</button></footer>
  </form>
}

view PasswordForm() {
  <form
    class="card"
    on.submit={
      await Server.account.change_password(form)
      form.reset()
      toasts.show("Your password has been changed.", kind: :success)
    }
  >
    <Field
      label="Current password"
      name="old_password"
      type="password"
      required
      autocomplete="current-password"
    />
    <Field
      label="New password"
      name="new_password"
      type="password"
      required
      autocomplete="new-password"
    />
    <footer><button>"Change password"</button></footer>
  </form>
}
