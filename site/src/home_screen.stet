// The first screen, which lists a person's evenings.
import calls
import icons { Icon }
import locale
import router
import widgets/dialog
import ../../src/account
import ../../src/evenings { Summary }
import ../../src/seats
import ./badges { PhaseBadge }
import ./layout { Field, Shell }
import ./stakes { StakesOptions }

// The link that a host hands out has the evening's door code in it.
view HomeScreen(code: Text = "") at "/" in Shell {
  live summaries = await Server.evenings.mine()
  live is_host = await Server.account.is_host()
  var is_planning = false

  <JoinForm code={code}/>
  <header>
    <h1>"Your evenings"</h1>
    if @is_host {
      <button class="primary" on.click={@is_planning = true}>
        <Icon name={icons.plus}/>
        "Plan an evening"
      </button>
    }
  </header>
  if @summaries.is_empty() {
    <p class="empty">"The evenings that you host or taste at will be listed here."</p>
  }
  <ul class="evenings">
    for summary in @summaries { <EveningCard summary={summary}/> }
  </ul>
  if @is_planning { <PlanDialog on.close={@is_planning = false}/> }
}

view JoinForm(code: Text) {
  var needs_name = false

  action join(code: Text, name: account.UserName?) {
    skip if running

    found = await Server.seats.join(code, name) catch error {
      if error.code == "name_taken" {
        @needs_name = true
        await next_draw()  // The message goes under the field.
      }

      fail error
    }

    id = found
      else fail calls.invalid("No evening has that code. Check it with your host.", field: "code")
    router.push("/evenings/{id}")
  }

  <div class="door dark">
    <div>
      <p class="invitation">"Tasting tonight?"</p>
      <p>"Enter the code that your host gave you."</p>
    </div>
    // allow(unchecked-edit): The code comes from a link, and no saved value is replaced.
    <form class="row" on.submit={join(form)}>
      <div>
        <input
          name="code"
          aria-label="Door code"
          placeholder="Door code"
          value={code}
          required
          autocomplete="off"
          autocapitalize="characters"
        />
      </div>
      <fieldset name="name">
        if @needs_name {
          <Field label="Your name for this evening" name="name" autocomplete="off" autofocus/>
        }
      </fieldset>
      <button class="gold">"Take a seat"</button>
    </form>
  </div>
}

view EveningCard(summary: Summary) {
  live host = if summary.is_host { "you" } else { summary.host }

  <li class="card stack">
    <h2><a href="/evenings/{summary.id}">{summary.details.title}</a></h2>
    <p class="muted">"{locale.date(summary.details.date)} · Hosted by {@host}"</p>
    <p class="row">
      <PhaseBadge phase={summary.phase}/>
      {summary.taster_count.with_noun("taster", "tasters")}
    </p>
  </li>
}

view PlanDialog(on.close) {
  var today = locale.local_date(Clock.now())

  <dialog.Dialog aria-label="Plan an evening" on.close={on.close()}>
    <h2>"Plan an evening"</h2>
    // allow(unchecked-edit): This makes a new evening, and only suggests a date and stakes.
    <form
      on.submit={
        id = await Server.evenings.plan(form)
        router.push("/evenings/{id}/tree")
      }
    >
      <Field label="Title" name="title" placeholder="Friday in the barrel room" required autofocus/>
      <Field label="Date" name="date" type="date" value={@today} required/>
      <label>"Stakes" <select name="stakes" value="classic"><StakesOptions/></select></label>
      <footer>
        <button type="button" on.click={on.close()}>"Cancel"</button>
        <button class="primary">"Create the evening"</button>
      </footer>
    </form>
  </dialog.Dialog>
}
