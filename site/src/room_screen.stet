// The big screen, for a projector or a television. It follows the evening by itself.
import browser
import icons { Icon }
import ../../src/evenings
import ../../src/flight
import ../../src/places
import ../../src/room { Glass }
import ./bottle_art { BottleArt }
import ./fitted_reveal { FittedReveal }
import ./ladder { Ladder }
import ./layout { Layout }
import ./roll_call { RollCallList, tally }
import ./winners { Winners }

view RoomScreen(id: Text) at "/room/{id}" in Layout {
  // It calls as the host, and these are the only queries that give a host's own secrets.
  claim never uses flight.list
  claim never uses flight.one

  live evening = await Server.evenings.as_host(id)
  live current = await Server.room.now(id)
  live all = await Server.places.list(id)
  live open_code = if @evening.is_door_closed { none } else { @evening.code }

  task live { await Server.follow_changes() }

  <title>{@evening.details.title}</title>
  <div class="room dark">
    <header>
      <h1><Icon name={icons.wine}/>{@evening.details.title}</h1>
      if @evening.phase is :tasting {
        if @open_code is some(code) {
          need = if @evening.is_accounts_only { "Accounts only" } else { "No account needed" }
          <p>"{need} · Door code " <b>{code}</b></p>
        } else {
          <p>{door_is_closed}</p>
        }
      }
    </header>
    <main>
      if @evening.phase is :preparing {
        <Welcome open_code={@open_code} is_accounts_only={@evening.is_accounts_only}/>
      } else if @evening.phase is :finished {
        if @current.standings.rows.any(row => row.total > 0) {
          <Winners final={@current.standings}/>
        } else {
          <p class="notice">"Nobody scored this evening"</p>
        }
      } else if @current.latest is some(outcome) {
        <FittedReveal
          key={outcome.number}
          outcome={outcome}
          stakes={@evening.details.stakes}
          all={@all}
        />
      } else if @current.glasses.is_empty() {
        <p class="notice">"Waiting for the next bottle"</p>
      } else {
        <Glasses glasses={@current.glasses} room_for={2}/>
      }
    </main>
    <aside>
      if @current.latest is not none {
        <Glasses glasses={@current.glasses} room_for={1}/>
      }
      <Ladder current={@current.standings}/>
    </aside>
  </div>
}

const door_is_closed = "The door is closed"

view Welcome(open_code: Text?, is_accounts_only: Bool) {
  var address = ""

  // Only the browser knows the address that people reach this site by.
  task find_address { @address = window.origin }

  <div class="welcome">
    <h2>"How far dare you taste?"</h2>
    if open_code is some(code) {
      if is_accounts_only {
        <p>"Sign in at " <b>{@address}</b> " and enter"</p>
        <p class="door-code">{code}</p>
        <p>"This evening is for accounts only. You can create one there."</p>
      } else {
        <p>"Go to " <b>{@address}</b> " and enter your name and this code"</p>
        <p class="door-code">{code}</p>
        <p>"You don't need an account."</p>
      }
    } else {
      <p class="notice">{door_is_closed}</p>
    }
  </div>
}

// Each bottle has a card if there's room for them all, and otherwise they share one.
view Glasses(glasses: List<Glass>, room_for: Int) {
  if glasses.size <= room_for {
    for glass in glasses { <InTheGlass glass={glass}/> }
  } else {
    <Flight glasses={glasses}/>
  }
}

const flight_size = 6

view Flight(glasses: List<Glass>) {
  <div class="flight">
    <h2>"Guesses so far"</h2>
    <ul>
      for glass in glasses[..min(flight_size, glasses.size)] {
        <li>
          <b>"Bottle {glass.number}"</b>
          <span>"{glass.roll_call.guessed.size}/{roll_call.head_count(glass.roll_call)}"</span>
        </li>
      }
    </ul>
    if glasses.size > flight_size { <p>"and {glasses.size - flight_size} more"</p> }
  </div>
}

view InTheGlass(glass: Glass) {
  <div class="glass">
    <BottleArt number={glass.number} stage={:poured}/>
    <div>
      <h2>"Where is bottle {glass.number} from?"</h2>
      <p>{tally(glass.roll_call)}</p>
      <div class="names" style.--tasters={roll_call.head_count(glass.roll_call)}>
        <RollCallList roll={glass.roll_call}/>
      </div>
    </div>
  </div>
}
