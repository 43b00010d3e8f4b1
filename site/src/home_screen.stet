// The first screen, which lists a person's evenings.
import icons { Icon }
import locale
import router
import widgets/dialog
import ../../share/direction { shown_name }
import ../../src/account
import ../../src/evenings { Summary }
import ../../src/guests
import ./badges { PhaseBadge }
import ./layout { Field, Shell }
import ./stakes { StakesOptions }
import ./take_seat_form { TakeSeatForm }

// The link that a host hands out has the evening's door code in it.
view HomeScreen(code: Text = "") at "/" in Shell {
  live summaries = await Server.evenings.mine()
  live is_host = await Server.account.is_host()
  live who = await Server.guests.who()
  var is_planning = false

  if @who is :guest(some(seat)) and seat.is_removed {
    <p class="alert warning">"The host has removed you from your evening."</p>
  }
  <TakeSeatForm code={code} who={@who}/>
  if @who is :guest(_) {
    <p class="muted">"To go to other evenings, " <a href="/account">"create an account"</a> "."</p>
  }
  <header>
    <h1>"Your evenings"</h1>
    if @is_host {
      <button class="primary" on.click={@is_planning = true}>
        <Icon name={icons.plus}/>
        "Plan an evening"
      </button>
    }
  </header>
  if @summaries.is_empty() {
    <p class="empty">"The evenings that you host or taste at will be listed here."</p>
  }
  <ul class="evenings">
    for summary in @summaries { <EveningCard summary={summary}/> }
  </ul>
  if @is_planning { <PlanDialog on.close={@is_planning = false}/> }
}

view EveningCard(summary: Summary) {
  live host = if summary.is_host { "you" } else { shown_name(summary.host) }

  <li class="card stack">
    <h2><a href="/evenings/{summary.id}">{summary.details.title}</a></h2>
    <p class="muted">"{locale.date(summary.details.date)} · Hosted by {@host}"</p>
    <p class="row">
      <PhaseBadge phase={summary.phase}/>
      {summary.taster_count.with_noun("taster", "tasters")}
    </p>
  </li>
}

view PlanDialog(on.close) {
  var today = locale.local_date(Clock.now())

  <dialog.Dialog aria-label="Plan an evening" on.close={on.close()}>
    <h2>"Plan an evening"</h2>
    // allow(unchecked-edit): This makes a new evening, and only suggests a date and stakes.
    <form
      on.submit={
        id = await Server.evenings.plan(form)
        router.push("/evenings/{id}/tree")
      }
    >
      <Field label="Title" name="title" placeholder="Friday in the barrel room" required autofocus/>
      <Field label="Date" name="date" type="date" value={@today} required/>
      <label>"Stakes" <select name="stakes" value="classic"><StakesOptions/></select></label>
      <footer>
        <button type="button" on.click={on.close()}>"Cancel"</button>
        <button class="primary">"Create the evening"</button>
      </footer>
    </form>
  </dialog.Dialog>
}
