// What the host can do with a bottle.
import calls
import icons { Icon }
import widgets/dialog
import widgets/menus
import ../../src/cellar { Record }
import ../../src/flight { ShownBottle, ShownWine }
import ./bottle_forms { EditBottleDialog }

pub view HostControls(evening_id: Text, bottle: ShownBottle, wine: ShownWine) {
  live number = bottle.number
  live decision = calls.deciding_on(Record { number: @number, contents: wine.contents })
  var is_editing = false

  action remove() {
    skip if running

    if await dialog.confirm("Remove bottle {@number}?", accept: "Remove", is_destructive: true) {
      await Server.cellar.remove(evening_id, @decision.seen)
    }
  }

  <div class="row controls">
    <menus.Menu class="ghost icon end" aria-label="More for bottle {@number}">
      view label() { <Icon name={icons.ellipsis}/> }
      <menus.MenuItem on.click={@is_editing = true}>"Correct the origin or label"</menus.MenuItem>
      <menus.MenuItem on.click={remove()}>"Remove the bottle"</menus.MenuItem>
    </menus.Menu>
  </div>
  if @is_editing {
    <EditBottleDialog
      evening_id={evening_id}
      number={@number}
      wine={wine}
      on.close={@is_editing = false}
    />
  }
}
