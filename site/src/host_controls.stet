// What the host can do with a bottle.
import calls
import icons { Icon }
import locale
import router
import widgets/dialog
import widgets/menus
import ../../share/direction { shown_name }
import ../../src/cellar { Record }
import ../../src/evenings { Summary }
import ../../src/flight { ShownBottle, ShownWine }
import ../../src/serving
import ./bottle_forms { EditBottleDialog }

pub view HostControls(evening: Summary, bottle: ShownBottle, wine: ShownWine) {
  live number = bottle.number
  live decision = calls.deciding_on(Record { number: @number, contents: wine.contents })
  var is_editing = false

  action pour() {
    skip if running

    detail = "Tasters will see the tree and can guess. The stakes will be fixed, and places can't be renamed or removed."
    if evening.phase is not :preparing
        or await dialog.confirm("Begin the tasting?", detail, accept: "Pour it") {
      await Server.serving.pour(evening.id, @decision.seen)
    }
  }

  action unveil() {
    skip if running

    if await dialog.confirm(
      "Reveal bottle {@number}?",
      last_look(bottle, wine),
      accept: "Reveal it",
    ) {
      await Server.serving.reveal_bottle(evening.id, @decision.seen)
      router.push("/evenings/{evening.id}/bottles/{@number}")
    }
  }

  action set_aside() {
    skip if running

    detail = "It won't be revealed, and nobody will score for it. This can't be undone."
    if await dialog.confirm(
      "Set bottle {@number} aside?",
      detail,
      accept: "Set aside",
      is_destructive: true,
    ) {
      await Server.serving.set_aside(evening.id, @decision.seen)
    }
  }

  action remove() {
    skip if running

    if await dialog.confirm("Remove bottle {@number}?", accept: "Remove", is_destructive: true) {
      await Server.cellar.remove(evening.id, @decision.seen)
    }
  }

  if evening.phase is :finished or bottle.stage is not (:waiting | :poured) { return }
  <div class="row controls">
    if bottle.stage is :waiting {
      <button aria-label="Pour bottle {@number}" on.click={pour()}>
        <Icon name={icons.wine}/>"Pour"
      </button>
    } else {
      <button class="primary" aria-label="Reveal bottle {@number}" on.click={unveil()}>
        <Icon name={icons.eye}/>"Reveal"
      </button>
    }
    <menus.Menu class="ghost icon end" aria-label="More for bottle {@number}">
      view label() { <Icon name={icons.ellipsis}/> }
      <menus.MenuItem on.click={@is_editing = true}>"Correct the origin or label"</menus.MenuItem>
      if bottle.stage is :waiting {
        <menus.MenuItem on.click={remove()}>"Remove the bottle"</menus.MenuItem>
      } else {
        <menus.MenuItem on.click={set_aside()}>"Set it aside"</menus.MenuItem>
      }
    </menus.Menu>
  </div>
  if @is_editing {
    <EditBottleDialog
      evening_id={evening.id}
      number={@number}
      wine={wine}
      on.close={@is_editing = false}
    />
  }
}

// What the host should check before a reveal, which can't be undone.
fn last_look(bottle: ShownBottle, wine: ShownWine) -> Text {
  thinking = bottle.roll_call.thinking.map(taster => shown_name(taster.name))
  waiting = if thinking.is_empty() {
    "Everyone has guessed."
  } else {
    "Still to guess: {locale.list(thinking)}."
  }

  "It will be scored as {wine.origin}, and that's final. {waiting}"
}
