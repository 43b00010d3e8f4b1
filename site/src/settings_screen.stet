// Where the host changes an evening's details, and ends or deletes it.
import calls
import editing { Draft }
import router
import widgets/dialog
import widgets/toasts
import ../../src/evenings { Summary }
import ./evening_layout { EveningLayout }
import ./layout { Field }
import ./stakes { StakesOptions }

view SettingsScreen(id: Text) at "/evenings/{id}/settings" in EveningLayout {
  live evening = await Server.evenings.as_host(id)

  if @evening.phase is :finished {
    <p class="empty">"This evening has ended, so nothing in it can be changed."</p>
  } else {
    <div class="columns">
      <DetailsForm evening={@evening}/>
      <div>
        if @evening.phase is :preparing { <Delete evening={@evening}/> } else { <Finish id={id}/> }
      </div>
    </div>
  }
}

view DetailsForm(evening: Summary) {
  var draft = Draft.of(evening.details)
  live has_begun = evening.phase is not :preparing

  // Locking the field doesn't take back a choice that hadn't been saved.
  task show_fixed_stakes {
    restart on @has_begun

    if @has_begun { @draft.stakes.set(evening.details.stakes) }
  }

  <form
    class="card"
    edits={edit @draft}
    key={evening.id}
    on.submit={
      await Server.evenings.change(evening.id, form)
      toasts.show("The evening's details have been saved.", kind: :success)
    }
  >
    <Field label="Title" value={edit @draft.title} required/>
    <Field label="Date" type="date" value={edit @draft.date} required/>
    <label>
      "Stakes"
      <select value={edit @draft.stakes} disabled={@has_begun}><StakesOptions/></select>
      if @has_begun {
        <small>"These were fixed when the first bottle was poured."</small>
      }
    </label>
    <footer><button class="primary">"Save"</button></footer>
  </form>
}

view Finish(id: Text) {
  <div class="card stack">
    <h2>"Last orders"</h2>
    <p class="muted">{ending}</p>
    <FinishButton id={id}/>
  </div>
}

const ending = "The standings become final, and any bottles that you haven't poured stay secret."

pub view FinishButton(id: Text, ...button) {
  action finish() {
    skip if running

    if await dialog.confirm("End the evening?", ending, accept: "End it") {
      await Server.evenings.finish(id)
      router.push("/evenings/{id}/standings")
    }
  }

  <button on.click={finish()} ...>"End the evening"</button>
}

view Delete(evening: Summary) {
  live decision = calls.deciding_on(evening.details)

  action delete() {
    skip if running

    question = "Delete “{evening.details.title}”?"
    if await dialog.confirm(
      question,
      "This can't be undone.",
      accept: "Delete",
      is_destructive: true,
    ) {
      await Server.evenings.delete(evening.id, @decision.seen)
      router.replace("/")
    }
  }

  <div class="card stack">
    <h2>"Called off?"</h2>
    <p class="muted">
      "Until you pour the first bottle, you can delete the evening with its tree and bottles."
    </p>
    <button class="danger" on.click={delete()}>"Delete the evening"</button>
  </div>
}
