// Measuring the big screen, which nobody can scroll.
import test_tabs { BrowserTab, css }

// The displays that it has to fit.
pub table Display | width: Int | height: Int {
  large           | 1920       | 1080
  small           | 1280       | 720
  narrow          | 1024       | 768
}

pub fn Display.show(self, tab: BrowserTab) { tab.resize(@width, @height) }

// Expects each match to be wholly on the display.
pub fn check_inside(tab: BrowserTab, selector: Str, display: Display) {
  for box in tab.bounding_boxes(css(selector)) {
    expect box.x >= 0.0 and box.x + box.width <= F64(display.width)
    expect box.y >= 0.0 and box.y + box.height <= F64(display.height)
  }
}

// Expects no two matches to overlap.
pub fn check_apart(tab: BrowserTab, selector: Str) {
  boxes = tab.bounding_boxes(css(selector))
  for i, box in boxes { expect not boxes[..i].any(other => other.overlaps(box)) }
}
