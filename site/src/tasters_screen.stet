// The host's list of tasters, and the code that lets people in.
import avatar { Avatar }
import browser
import icons { Icon }
import widgets/dialog
import widgets/toasts
import ../../share/direction { plain_name, shown_name }
import ../../src/evenings
import ../../src/seats { Taster }
import ./evening_layout { EveningLayout }

view TastersScreen(id: Text) at "/evenings/{id}/tasters" in EveningLayout {
  live evening = await Server.evenings.summary(id)
  live is_open = @evening.phase is not :finished
  live tasters = await Server.seats.guest_list(id)

  <div class="columns">
    <div class="wide stack">
      <h2>{@tasters.seated.size.with_noun("taster", "tasters")}</h2>
      if @tasters.seated.is_empty() {
        <p class="empty">"Nobody has taken a seat yet. Give your guests the door code."</p>
      }
      <ul class="list">
        for taster in @tasters.seated {
          <TasterRow
            evening_id={id}
            taster={taster}
            is_seated
            is_guest={@tasters.guest_ids.has(taster.id)}
            is_open={@is_open}
          />
        }
        for taster in @tasters.removed {
          <TasterRow
            evening_id={id}
            taster={taster}
            is_seated={false}
            is_guest={@tasters.guest_ids.has(taster.id)}
            is_open={@is_open}
          />
        }
      </ul>
    </div>
    if @is_open and @evening.code is some(code) {
      <Door
        evening_id={id}
        code={code}
        is_closed={@evening.is_door_closed}
        is_accounts_only={@evening.is_accounts_only}
      />
    }
  </div>
}

view TasterRow(evening_id: Text, taster: Taster, is_seated: Bool, is_guest: Bool, is_open: Bool) {
  action remove() {
    skip if running

    detail = "They'll drop out of the standings, and the door code won't let them back in."
    if await dialog.confirm(
      "Remove {shown_name(taster.name)}?",
      detail,
      accept: "Remove",
      is_destructive: true,
    ) {
      await Server.seats.set_seat(evening_id, taster.id, :removed)
    }
  }

  <li>
    <Avatar name={plain_name(taster.name)}/>
    <div class="taster">{shown_name(taster.name)}</div>
    if is_guest { <span class="badge">"Guest"</span> }
    if not is_seated { <span class="badge">"Removed"</span> }
    if is_open and is_seated {
      <button class="ghost small" aria-label="Remove {plain_name(taster.name)}" on.click={remove()}>
        "Remove"
      </button>
    } else if is_open {
      <button
        class="ghost small"
        aria-label="Let {plain_name(taster.name)} back"
        on.click={await Server.seats.set_seat(evening_id, taster.id, :seated)}
      >
        "Let back"
      </button>
    }
  </li>
}

view Door(evening_id: Text, code: Text, is_closed: Bool, is_accounts_only: Bool) {
  live is_ticked =
    Server.seats.set_accounts_only.pending_for(evening_id)?.is_on else is_accounts_only

  action copy_link() {
    skip if running

    if await Clipboard.write("{window.origin}/?code={code}") {
      toasts.show("The link has been copied.", kind: :success)
    } else {
      toasts.show("Your browser didn't allow copying.", kind: :error)
    }
  }

  <aside class="card stack">
    <h2>"Door code"</h2>
    <p class="door-code">{code}</p>
    <p class="muted">
      if is_closed {
        "The door is closed, so this code gives nobody a new seat."
      } else {
        "Tasters enter this code, or follow a link that enters it for them."
      }
    </p>
    <button on.click={copy_link()}><Icon name={icons.link}/>"Copy the link"</button>
    <button on.click={await Server.seats.set_door(evening_id, not is_closed)}>
      <Icon name={if is_closed { icons.door_open } else { icons.door_closed }}/>
      if is_closed { "Open the door" } else { "Close the door" }
    </button>
    <label>
      <input
        type="checkbox"
        checked={@is_ticked}
        on.change={Server.seats.set_accounts_only(evening_id, checked)}
      />
      "Accounts only"
    </label>
    <p class="muted">
      if @is_ticked {
        "Newcomers have to sign in or create an account. Seated guests carry on."
      } else {
        "Newcomers can walk in as guests, with just this code and a name."
      }
    </p>
  </aside>
}
