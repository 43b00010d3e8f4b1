// The first screen, which lists a person's evenings.
import icons { Icon }
import locale
import widgets/dialog
import ../../src/account
import ../../src/evenings { Summary }
import ./layout { Field, Shell }
import ./stakes { StakesOptions }

view HomeScreen() at "/" in Shell {
  live summaries = await Server.evenings.mine()
  live is_host = await Server.account.is_host()
  var is_planning = false

  <header>
    <h1>"Your evenings"</h1>
    if @is_host {
      <button class="primary" on.click={@is_planning = true}>
        <Icon name={icons.plus}/>
        "Plan an evening"
      </button>
    }
  </header>
  if @summaries.is_empty() {
    <p class="empty">"The evenings that you host or taste at will be listed here."</p>
  }
  <ul class="evenings">
    for summary in @summaries { <EveningCard summary={summary}/> }
  </ul>
  if @is_planning { <PlanDialog on.close={@is_planning = false}/> }
}

view EveningCard(summary: Summary) {
  <li class="card stack">
    <h2>{summary.details.title}</h2>
    <p class="muted">"{locale.date(summary.details.date)} · Hosted by {summary.host}"</p>
  </li>
}

view PlanDialog(on.close) {
  var today = locale.local_date(Clock.now())

  <dialog.Dialog aria-label="Plan an evening" on.close={on.close()}>
    <h2>"Plan an evening"</h2>
    // allow(unchecked-edit): This makes a new evening, and only suggests a date and stakes.
    <form
      on.submit={
        _ = await Server.evenings.plan(form)
        on.close()
      }
    >
      <Field label="Title" name="title" placeholder="Friday in the barrel room" required autofocus/>
      <Field label="Date" name="date" type="date" value={@today} required/>
      <label>"Stakes" <select name="stakes" value="classic"><StakesOptions/></select></label>
      <footer>
        <button type="button" on.click={on.close()}>"Cancel"</button>
        <button class="primary">"Create the evening"</button>
      </footer>
    </form>
  </dialog.Dialog>
}
