// The big screen, for a projector or a television. It follows the evening by itself.
import browser
import icons { Icon }
import ../../src/evenings
import ../../src/flight
import ../../src/places
import ../../src/room { Glass }
import ../../src/standings { Standings }
import ./badges { Climb }
import ./bottle_art { BottleArt }
import ./layout { Layout }
import ./marked_tree { MarkedTree }
import ./result_views { Origin }
import ./roll_call { RollCallList, tally }
import ./winners { Winners }

view RoomScreen(id: Text) at "/room/{id}" in Layout {
  // It calls as the host, and these are the only queries that give a host's own secrets.
  claim never uses flight.list
  claim never uses flight.one

  live evening = await Server.evenings.as_host(id)
  live current = await Server.room.now(id)
  live all = await Server.places.list(id)
  live code = @evening.code else ""

  task live { await Server.follow_changes() }

  <title>{@evening.details.title}</title>
  <div class="room dark">
    <header>
      <h1><Icon name={icons.wine}/>{@evening.details.title}</h1>
      if @evening.phase is :tasting { <p>"Door code " <b>{@code}</b></p> }
    </header>
    <main>
      if @evening.phase is :preparing {
        <Welcome code={@code}/>
      } else if @evening.phase is :finished {
        <Winners final={@current.standings}/>
      } else if @current.latest is some(outcome) {
        <Origin outcome={outcome} all={@all}/>
        <div
          class="fitted"
          style.--rows={marked_tree.row_count(outcome)}
          style.--pins={outcome.marks.size}
        >
          <MarkedTree
            key={outcome.number}
            outcome={outcome}
            stakes={@evening.details.stakes}
            all={@all}
          />
        </div>
      } else {
        for glass in @current.glasses { <InTheGlass glass={glass}/> }
      }
    </main>
    <aside>
      if @current.latest is not none {
        for glass in @current.glasses { <InTheGlass glass={glass}/> }
      }
      <Ladder current={@current.standings}/>
    </aside>
  </div>
}

view Welcome(code: Text) {
  var address = ""

  // Only the browser knows the address that people reach this site by.
  task find_address { @address = window.origin }

  <div class="welcome">
    <h2>"How far dare you taste?"</h2>
    <p>"Sign in at " <b>{@address}</b> " and enter"</p>
    <p class="door-code">{code}</p>
  </div>
}

view InTheGlass(glass: Glass) {
  <div class="glass">
    <BottleArt number={glass.number} stage={:poured}/>
    <div>
      <h2>"Where is bottle {glass.number} from?"</h2>
      <p>{tally(glass.roll_call)}</p>
      <div class="names"><RollCallList roll={glass.roll_call}/></div>
    </div>
  </div>
}

// No more than this can be read from across a room. Everyone has the rest on their phone.
const ladder_size = 12

view Ladder(current: Standings) {
  live has_scores = not current.bottles.is_empty()
  live shown = current.rows[..min(ladder_size, current.rows.size)]

  <div class="ladder">
    <h2>
      if @has_scores { "Standings" } else { "At the table" }
    </h2>
    <ol style.--rows={@shown.size}>
      for row in @shown key row.taster.id {
        <li class.first={@has_scores and row.rank == 1}>
          if @has_scores { <span class="rank">{row.rank}</span> }
          <span class="taster">{row.taster.name}</span>
          <Climb ranks={row.climb}/>
          if @has_scores { <b class="total">{row.total}</b> }
        </li>
      }
    </ol>
    if current.rows.size > ladder_size { <p>"and {current.rows.size - ladder_size} more"</p> }
  </div>
}
