// A reveal on the big screen. Nobody scrolls a projector, and the room that it needs depends on the
// names and the fonts, so this tries tighter and tighter layouts until one fits.
import browser
import ../../share/scoring { Stakes }
import ../../share/tree { Place }
import ../../src/results { Result }
import ./marked_tree { GatheredTree, MarkedTree }
import ./result_views { Origin }

// Everyone has the rest on their phone.
const max_pins = 24

// Percentages of the screen's usual text size. Any less couldn't be read from across a room.
const sizes: List<Int> = [110, 100, 90, 80, 75, 70, 65, 60, 55, 50]

data Layout { size: Int, is_gathered: Bool, pins: Int }

// The best come first. The last ones are only needed for very long names.
fn layouts(guesses: Int) -> List<Layout> {
  pins = min(guesses, max_pins)
  var all = List<Layout>()
  for is_gathered in [false, true] {
    for size in sizes { all.push(Layout { size, is_gathered, pins }) }
  }

  for fewer in reverse 1..pins { all.push(Layout { ..all[all.size - 1], pins: fewer }) }
  all
}

pub view FittedReveal(outcome: Result, stakes: Stakes, all: List<Place>) {
  var layout = layouts(outcome.marks.size)[0]
  var space = (0, 0)

  // The best scores come first.
  live shown = Result { ..outcome, marks: outcome.marks[..min(@layout.pins, outcome.marks.size)] }
  live left_out = outcome.marks.size - @shown.marks.size

  fn measure(frame: HTMLElement) {
    ResizeObserver(_ => @space = (frame.client_width, frame.client_height)).observe(frame)
  }

  task fit {
    restart on outcome.marks, @space

    for candidate in layouts(outcome.marks.size) {
      @layout = candidate
      await next_draw()
      frame = document.element("div#reveal")
      if frame.scroll_height <= frame.client_height { return }
    }
  }

  <div
    id="reveal"
    style.--size={@layout.size}
    class.tight={@layout.is_gathered}
    on.mount={measure(element)}
  >
    <div class="heading"><Origin outcome={outcome} all={all}/></div>
    <div class="fitted">
      if @layout.is_gathered {
        <GatheredTree outcome={@shown} stakes={stakes} all={all}/>
      } else {
        <MarkedTree outcome={@shown} stakes={stakes} all={all}/>
      }
      if @left_out > 0 {
        <p>"and {@left_out.with_noun("more guess", "more guesses")}"</p>
      }
    </div>
  </div>
}
