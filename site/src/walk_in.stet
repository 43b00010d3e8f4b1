// Walking in as a guest. The server first signs the visitor in, which loads the page afresh, and
// the home screen then takes their seat. What they typed is kept in the tab meanwhile.
import calls
import router
import ../../share/names { UserName }
import ../../src/guests
import ./layout { Field }

pub const wrong_code_message = "No evening has that code. Check it with your host."

pub data Knock { code: Text, name: UserName }

pub fn kept_knock() -> Knock? {
  code = try Storage.get(:tab, "knock.code")
  Knock { code, name: try UserName.of(try Storage.get(:tab, "knock.name")) }
}

// If the browser allows no storage, the home screen asks for these again.
pub fn keep(knock: Knock?) {
  _ = Storage.set(:tab, "knock.code", knock?.code)
  _ = Storage.set(:tab, "knock.name", knock?.name)
}

pub view WalkInForm() {
  action walk_in(code: Text, name: UserName) {
    skip if running

    keep(Knock { code, name })
    is_right = await Server.guests.walk_in(code, name) catch error {
      // An earlier try got through, or another tab has signed in.
      if error.code == "already_signed_in" { return Nav.reload() }
      if error.kind is not :uncertain { keep(none) }

      // Signing in loads this address afresh, so the code will be waiting for them.
      if error.code == "accounts_only" { router.replace("/?code={code}") }
      fail error
    }

    if not is_right {
      keep(none)
      fail calls.invalid(wrong_code_message, field: "code")
    }
  }

  <div class="card stack sign-in">
    <h1>"Tasting tonight?"</h1>
    // allow(unchecked-edit): The code comes from a link, and no saved value is replaced.
    <form on.submit={walk_in(form)}>
      <Field
        label="Door code"
        name="code"
        value={router.query("code") else ""}
        required
        autocomplete="off"
        autocapitalize="characters"
      />
      <Field label="Your name" name="name" required autocomplete="given-name"/>
      <button class="primary">"Walk in"</button>
    </form>
    <p class="muted">"You don't need an account."</p>
  </div>
}
