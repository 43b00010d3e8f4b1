// The standings on the big screen, as large as their panel allows. The room that they need depends
// on the names and the fonts, so this measures them.
import browser
import ../../share/direction { shown_name }
import ../../src/standings { Standings }
import ./badges { Climb }
import ./top_scores { TopScores }

// No more than this can be read from across a room. Everyone has the rest on their phone.
const max_rows = 12

// Percentages of the screen's usual text size.
const smallest = 50
const largest = 200

pub view Ladder(current: Standings) {
  var size = 100
  var space = (0, 0)
  live has_scores = not current.bottles.is_empty()
  live shown = current.rows[..min(max_rows, current.rows.size)]

  fn measure(frame: HTMLElement) {
    ResizeObserver(_ => @space = (frame.client_width, frame.client_height)).observe(frame)
  }

  task fit {
    restart on current, @space

    var best = smallest, too_large = largest + 1
    while too_large - best > 1 {
      candidate = (best + too_large) / 2
      @size = candidate
      await next_draw()
      if has_room(document.element("div#ladder")) {
        best = candidate
      } else {
        too_large = candidate
      }
    }

    @size = best
  }

  <div class="ladder">
    <h2>
      if @has_scores { "Standings" } else { "At the table" }
    </h2>
    <div id="ladder" style.--size={@size} class.enlarged={@size > 100} on.mount={measure(element)}>
      if @has_scores { <div class="above"><TopScores current={current}/></div> }
      <ol>
        for row in @shown key row.taster.id {
          <li class.first={@has_scores and row.rank == 1}>
            if @has_scores { <span class="rank">{row.rank}</span> }
            <span class="taster">{shown_name(row.taster.name)}</span>
            <Climb ranks={row.climb}/>
            if @has_scores { <b class="total">{row.total}</b> }
          </li>
        }
      </ol>
      if current.rows.size > max_rows { <p>"and {current.rows.size - max_rows} more"</p> }
    </div>
  </div>
}

fn has_room(frame: HTMLElement) -> Bool {
  frame.scroll_height <= frame.client_height and frame.scroll_width <= frame.client_width
}
