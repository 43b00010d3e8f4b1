// Where a taster changes their seat's name, until the first bottle is poured.
import editing { Draft }
import widgets/toasts
import ../../share/names { UserName }
import ../../src/seat_names
import ./layout { Field }
import ./name_fields { show_user_name }

pub view SeatNameForm(evening_id: Text, name: UserName) {
  var draft = Draft.of(name).preset((edit field) => show_user_name(edit field, name))

  <form
    class="card"
    edits={edit @draft}
    key={evening_id}
    on.submit={
      await Server.seat_names.rename(evening_id, form)
      toasts.show("Your name for this evening has been changed.", kind: :success)
    }
  >
    <Field label="Your name for this evening" value={edit @draft} required autocomplete="off"/>
    <p class="muted">"You can change it until the first bottle is poured."</p>
    <footer><button>"Save name"</button></footer>
  </form>
}
