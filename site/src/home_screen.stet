// The first screen, which lists a person's evenings.
import calls
import icons { Icon }
import locale
import router
import widgets/dialog
import ../../share/direction { shown_name }
import ../../share/names { UserName }
import ../../src/account
import ../../src/evenings { Summary }
import ../../src/guests { Who }
import ../../src/seats
import ./badges { PhaseBadge }
import ./layout { Field, Shell }
import ./seat_key
import ./session
import ./stakes { StakesOptions }
import ./walk_in

// The link that a host hands out has the evening's door code in it.
view HomeScreen(code: Text = "") at "/" in Shell {
  live summaries = await Server.evenings.mine()
  live is_host = await Server.account.is_host()
  live who = await Server.guests.who()
  var is_planning = false

  if @who is :guest(some(seat)) and seat.is_removed {
    <p class="alert warning">"The host has removed you from your evening."</p>
  }
  <JoinForm code={code} who={@who}/>
  if @who is :guest(_) {
    <p class="muted">"To go to other evenings, " <a href="/account">"create an account"</a> "."</p>
  }
  <header>
    <h1>"Your evenings"</h1>
    if @is_host {
      <button class="primary" on.click={@is_planning = true}>
        <Icon name={icons.plus}/>
        "Plan an evening"
      </button>
    }
  </header>
  if @summaries.is_empty() {
    <p class="empty">"The evenings that you host or taste at will be listed here."</p>
  }
  <ul class="evenings">
    for summary in @summaries { <EveningCard summary={summary}/> }
  </ul>
  if @is_planning { <PlanDialog on.close={@is_planning = false}/> }
}

view JoinForm(code: Text, who: Who) {
  var is_name_refused = false
  var knock: walk_in.Knock? = none
  live needs_name = @is_name_refused or who is :guest(none)

  fn take_seat(typed_code: Text, name: UserName?) -> Text? {
    if who is :account(_) { return await Server.seats.join(typed_code, name) }
    if who is :guest(none) { session.note_guests_arrival() }  // first, as the reply may be lost
    await Server.guests.take_seat(typed_code, name)
  }

  action join(code: Text, name: UserName?) {
    skip if running

    needs_key = who is :guest(seat) and seat?.has_key != true
    found = await take_seat(code, name) catch error {
      if error.field == "name" {
        @is_name_refused = true
        await next_draw()  // The message goes under the field.
      }

      fail error
    }

    id = found else fail calls.invalid(walk_in.wrong_code_message, field: "code")
    if needs_key { seat_key.renew() }
    router.push("/evenings/{id}")
  }

  task finish_walking_in {
    kept = walk_in.kept_knock() else return
    walk_in.keep(none)
    if who is :guest(none) {
      @knock = kept
      join(kept.code, kept.name)
    }
  }

  <div class="door dark">
    <div>
      <p class="invitation">"Tasting tonight?"</p>
      <p>"Enter the code that your host gave you."</p>
    </div>
    // allow(unchecked-edit): The code comes from a link, and no saved value is replaced.
    <form class="row" on.submit={join(form)}>
      <div>
        <input
          name="code"
          aria-label="Door code"
          placeholder="Door code"
          value={@knock?.code else code}
          required
          autocomplete="off"
          autocapitalize="characters"
        />
      </div>
      <fieldset name="name">
        if @needs_name {
          <Field
            label="Your name for this evening"
            name="name"
            value={@knock?.name}
            autocomplete="off"
            autofocus
          />
        }
      </fieldset>
      <button class="gold">"Take a seat"</button>
    </form>
  </div>
}

view EveningCard(summary: Summary) {
  live host = if summary.is_host { "you" } else { shown_name(summary.host) }

  <li class="card stack">
    <h2><a href="/evenings/{summary.id}">{summary.details.title}</a></h2>
    <p class="muted">"{locale.date(summary.details.date)} · Hosted by {@host}"</p>
    <p class="row">
      <PhaseBadge phase={summary.phase}/>
      {summary.taster_count.with_noun("taster", "tasters")}
    </p>
  </li>
}

view PlanDialog(on.close) {
  var today = locale.local_date(Clock.now())

  <dialog.Dialog aria-label="Plan an evening" on.close={on.close()}>
    <h2>"Plan an evening"</h2>
    // allow(unchecked-edit): This makes a new evening, and only suggests a date and stakes.
    <form
      on.submit={
        id = await Server.evenings.plan(form)
        router.push("/evenings/{id}/tree")
      }
    >
      <Field label="Title" name="title" placeholder="Friday in the barrel room" required autofocus/>
      <Field label="Date" name="date" type="date" value={@today} required/>
      <label>"Stakes" <select name="stakes" value="classic"><StakesOptions/></select></label>
      <footer>
        <button type="button" on.click={on.close()}>"Cancel"</button>
        <button class="primary">"Create the evening"</button>
      </footer>
    </form>
  </dialog.Dialog>
}
