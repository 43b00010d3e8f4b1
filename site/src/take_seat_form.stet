// Where someone who is signed in enters a door code. A walk-in passes through here too, and
// walk_in.stet tells that story.
import calls
import router
import ../../share/names { UserName }
import ../../src/guests { Who }
import ../../src/seats
import ./layout { Field }
import ./walk_in { Knock }

pub view TakeSeatForm(code: Text, who: Who) {
  var is_name_refused = false
  var knock: Knock? = none
  live needs_name = @is_name_refused or who is :guest(none)

  fn send(typed_code: Text, name: UserName?) -> Text? {
    match who {
      :account(_) => await Server.seats.join(typed_code, name)
      :guest(seat) => await walk_in.sit_down(seat, typed_code, name)
    }
  }

  action take_seat(code: Text, name: UserName?) {
    skip if running

    found = await send(code, name) catch error {
      if error.field == "name" {
        @is_name_refused = true
        await next_draw()  // The message goes under the field.
      }

      fail error
    }

    id = found else fail calls.invalid(walk_in.wrong_code_message, field: "code")
    router.push("/evenings/{id}")
  }

  // The fields show what was typed, in case the seat is refused.
  task finish_walking_in {
    kept = walk_in.resume(who) else return
    @knock = kept
    take_seat(kept.code, kept.name)
  }

  <div class="door dark">
    <div>
      <p class="invitation">"Tasting tonight?"</p>
      <p>"Enter the code that your host gave you."</p>
    </div>
    // allow(unchecked-edit): The code comes from a link, and no saved value is replaced.
    <form class="row" on.submit={take_seat(form)}>
      <div>
        <input
          name="code"
          aria-label="Door code"
          placeholder="Door code"
          value={@knock?.code else code}
          required
          autocomplete="off"
          autocapitalize="characters"
        />
      </div>
      <fieldset name="name">
        if @needs_name {
          <Field
            label="Your name for this evening"
            name="name"
            value={@knock?.name}
            autocomplete="off"
            autofocus
          />
        }
      </fieldset>
      <button class="gold">"Take a seat"</button>
    </form>
  </div>
}
